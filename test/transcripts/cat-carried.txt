$ --case 57
TOMORROW'S FOOTPRINTS
Case 57: The Last of the Mings

The telegram said SOMETHING DREADFUL WILL HAVE HAPPENED TO THE VASE STOP COME
YESTERDAY. So here you are at Foregone Manor, a day early, and the evidence
has got here first.

Whatever you EXAMINE today has to be true at six tomorrow evening, even if
it's only that a thing is unharmed. Whatever you don't examine is free. When
you've seen as much as you dare, SLEEP. (HELP lists the commands.)

Three sealed photographs came with the telegram, taken tomorrow at 9:35, 10:10
and 10:45. EXAMINE PHOTO 1, 2 or 3, and that moment has to come true as well.

HALL
Black and white tiles, a doormat that stops short of saying WELCOME, and a
grandfather clock.
Lying about just now: the key and the hat.
Exits: kitchen (south), parlour (east), study (west), bathroom (up).
Tomorrow shimmers about the hall floor and the clock.

[today, hall]
> kitchen
KITCHEN
Cook has left the anniversary cake on the table, beside a teapot built for
forty.
Lying about just now: the flour, the jam, the kipper and the cat.
Exits: hall (north), garden (east).
Tomorrow shimmers about the kitchen floor.

[today, kitchen]
> x cake
The cake is untouched.
* Noted, and now it has to come true. (1 clue)

[today, kitchen]
> x photo 1
Photograph 1 shows you in the study at 9:35.
  - You're carrying the cat. Your shoes are clean.
  - The study floor is clean.
  - The ruby is in the safe.
  - The portrait is clean-shaven.
  - The window is whole.
* Noted, and now it has to come true.

[today, kitchen]
> sleep
TOMORROW

Nine o'clock. The house is spotless, the family is out until six, and no
criminal has turned up. It dawns on you who is going to have to do it all.

Each action takes five minutes. At noon the cat will wreck something wherever
he's loose, and just now he's in the kitchen with the cake. NOTES shows what
has to come true, HINT suggests how, and FINISH skips to the evening.

True now, and has to be true at six:
  - The cake is untouched.
Photograph 1 shows you in the study at 9:35.
  - You're carrying the cat. Your shoes are clean.
  - The study floor is clean.
  - The ruby is in the safe.
  - The portrait is clean-shaven.
  - The window is whole.

HALL
Black and white tiles, a doormat that stops short of saying WELCOME, and a
grandfather clock.
Lying about just now: the key and the hat.
Exits: kitchen (south), parlour (east), study (west), bathroom (up).

[9:00, hall]
> hint
Photograph 1 is due at 9:35, in the study. Still to come true:
  - You're carrying the cat. Your shoes are clean.
Mind the cat, who's loose in the kitchen, and will get at the cake at noon.
TAKE him before then. He's needed for photograph 1.

[9:00, hall]
> south
You walk into the kitchen.
Lying about just now: the flour, the jam, the kipper and the cat.
Exits: hall (north), garden (east).

[9:05, kitchen]
> take cat
You pick up the cat.

[9:10, kitchen]
> study
You walk into the hall.
You walk into the study.
Lying about just now: the ink.
Exits: hall (east).

[9:20, study]
> hint
Photograph 1 is due at 9:35, in the study. The rest of it is true for now.

[9:20, study]
> wait until 9:35
You stand about, looking shrewd, until 9:35.
* Click. Photograph 1 came out just as you saw it.
* Every clue holds. FINISH when you're ready.

[9:35, study]
> finish
Six o'clock. The family comes home, and you gather them in the parlour.

THE CLOSING REPORT

True because you left well alone:
- The cake is untouched.

The photographs, explained:
- Photograph 1 shows you in the study at 9:35.
    At 9:20: You stand about, looking shrewd, until 9:35.

You examined 1 detail, and found 0 of tomorrow's 6 traces.
You opened 1 of the 3 photographs.
No paradoxes. Time holds, though you didn't lean on it much. You remain a
Constable.

That was case 57. To try it again, start the game with --case 57.
