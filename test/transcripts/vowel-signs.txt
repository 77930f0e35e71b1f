$ --case 12
TOMORROW'S FOOTPRINTS
Case 12: The Last of the Mings

The telegram said SOMETHING DREADFUL WILL HAVE HAPPENED TO THE VASE STOP COME
YESTERDAY. So here you are at Foregone Manor, a day early, and the evidence
has got here first.

Whatever you EXAMINE today has to be true at six tomorrow evening, even if
it's only that a thing is unharmed. Whatever you don't examine is free. When
you've seen as much as you dare, SLEEP. (HELP lists the commands.)

Three sealed photographs came with the telegram, taken tomorrow at 9:40, 10:20
and 11:15. EXAMINE PHOTO 1, 2 or 3, and that moment has to come true as well.

HALL
Black and white tiles, a doormat that stops short of saying WELCOME, and a
grandfather clock.
Lying about just now: the key and the hat.
Exits: kitchen (south), parlour (east), study (west), bathroom (up).
Tomorrow shimmers about the hall floor, the clock and the doormat.

[today, hall]
> sleep
TOMORROW

Nine o'clock. The house is spotless, the family is out until six, and no
criminal has turned up. It dawns on you who is going to have to do it all.

Each action takes five minutes. At noon the cat will wreck something wherever
he's loose, and just now he's in the kitchen with the cake. NOTES shows what
has to come true, HINT suggests how, and FINISH skips to the evening.

Your notebook is empty, so tomorrow is entirely free.

HALL
Black and white tiles, a doormat that stops short of saying WELCOME, and a
grandfather clock.
Lying about just now: the key and the hat.
Exits: kitchen (south), parlour (east), study (west), bathroom (up).

[9:00, hall]
> west
You walk into the study.
Lying about just now: the ink.
Exits: hall (east).

[9:05, study]
> take ink
You pick up the ink.

[9:10, study]
> bathroom
You walk into the hall.
You walk into the bathroom.
Lying about just now: the mop, the jug and the duck.
Exits: hall (down).

[9:20, bathroom]
> write नमस्ते
You write नमस्ते on the mirror in ink, in your most sinister handwriting.

[9:25, bathroom]
> x mirror
The mirror says नमस्ते, in ink.

[9:25, bathroom]
> write Sorry, aunt!
You write SORRY AUNT on the mirror in ink, in your most sinister handwriting.

[9:30, bathroom]
> quit
You leave tomorrow to fend for itself.

That was case 12. To try it again, start the game with --case 12.
