$ --case 12
TOMORROW'S FOOTPRINTS
Case 12: The Last of the Mings

The telegram said SOMETHING DREADFUL WILL HAVE HAPPENED TO THE VASE STOP COME
YESTERDAY. So here you are at Foregone Manor, a day early, and the evidence
has got here first.

Whatever you EXAMINE today has to be true at six tomorrow evening, even if
it's only that a thing is unharmed. Whatever you don't examine is free. When
you've seen as much as you dare, SLEEP. (HELP lists the commands.)

Three sealed photographs came with the telegram, taken tomorrow at 9:40, 10:20
and 11:15. EXAMINE PHOTO 1, 2 or 3, and that moment has to come true as well.

HALL
Black and white tiles, a doormat that stops short of saying WELCOME, and a
grandfather clock.
Lying about just now: the key and the hat.
Exits: kitchen (south), parlour (east), study (west), bathroom (up).
Tomorrow shimmers about the hall floor, the clock and the doormat.

[today, hall]
> examine the mess on my hands
There are jammy footprints on the hall floor.
* Noted, and now it has to come true. (1 clue)

[today, hall]
> sleep
TOMORROW

Nine o'clock. The house is spotless, the family is out until six, and no
criminal has turned up. It dawns on you who is going to have to do it all.

Each action takes five minutes. At noon the cat will wreck something wherever
he's loose, and just now he's in the kitchen with the cake. NOTES shows what
has to come true, HINT suggests how, and FINISH skips to the evening.

Has to come true by six:
  - There are jammy footprints on the hall floor.

HALL
Black and white tiles, a doormat that stops short of saying WELCOME, and a
grandfather clock.
Lying about just now: the key and the hat.
Exits: kitchen (south), parlour (east), study (west), bathroom (up).

[9:00, hall]
> west
You walk into the study.
Lying about just now: the ink.
Exits: hall (east).

[9:05, study]
> take ink
You pick up the ink.

[9:10, study]
> bathroom
You walk into the hall.
You walk into the bathroom.
Lying about just now: the mop, the jug and the duck.
Exits: hall (down).

[9:20, bathroom]
> write -5
You write 5 on the mirror in ink, in your most sinister handwriting.

[9:25, bathroom]
> write 1½
You write 1 on the mirror in ink, in your most sinister handwriting.

[9:30, bathroom]
> write 3.14
You write 3:14 on the mirror in ink, in your most sinister handwriting.

[9:35, bathroom]
> wait 2.25
You stand about, looking shrewd, until 2:25.
The cat, whom you left at large in the kitchen, wakes at noon and lunches on
the cake.

[2:25, bathroom]
> wait until 5:55
You stand about, looking shrewd, until 5:55.

[5:55, bathroom]
> hint
Still to come true: There are jammy footprints on the hall floor.
SPILL some there, DANCE in it, and WIPE your FEET. The jam is in the kitchen.
It's getting late. If there isn't time before six, UNDO your way back.

[5:55, bathroom]
> mop mirror
You mop the mirror, destroying evidence like a professional.

Six o'clock. The family comes home, and you gather them in the parlour.

THE CLOSING REPORT

Paradoxes:
- You saw: There are jammy footprints on the hall floor.
  But now: The hall floor is clean.
    Nothing that you did changed it.

Never examined, and so nobody's business:
- Somebody has been eating the cake.

You examined 1 detail, and found 1 of tomorrow's 8 traces.
1 paradox. Time has a ladder in it. The Yard will darn it, and stop the cost
from your wages.

That was case 12. To try it again, start the game with --case 12.
> undo
