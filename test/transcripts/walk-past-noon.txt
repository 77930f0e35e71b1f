$ --case 12
TOMORROW'S FOOTPRINTS
Case 12: The Last of the Mings

The telegram said SOMETHING DREADFUL WILL HAVE HAPPENED TO THE VASE STOP COME
YESTERDAY. So here you are at Foregone Manor, a day early, and the evidence
has got here first.

Whatever you EXAMINE today has to be true at six tomorrow evening, even if
it's only that a thing is unharmed. Whatever you don't examine is free. When
you've seen as much as you dare, SLEEP. (HELP lists the commands.)

Three sealed photographs came with the telegram, taken tomorrow at 9:40, 10:20
and 11:15. EXAMINE PHOTO 1, 2 or 3, and that moment has to come true as well.

HALL
Black and white tiles, a doormat that stops short of saying WELCOME, and a
grandfather clock.
Lying about just now: the key and the hat.
Exits: kitchen (south), parlour (east), study (west), bathroom (up).
Tomorrow shimmers about the hall floor, the clock and the doormat.

[today, hall]
> sleep
TOMORROW

Nine o'clock. The house is spotless, the family is out until six, and no
criminal has turned up. It dawns on you who is going to have to do it all.

Each action takes five minutes. At noon the cat will wreck something wherever
he's loose, and just now he's in the kitchen with the cake. NOTES shows what
has to come true, HINT suggests how, and FINISH skips to the evening.

Your notebook is empty, so tomorrow is entirely free.

HALL
Black and white tiles, a doormat that stops short of saying WELCOME, and a
grandfather clock.
Lying about just now: the key and the hat.
Exits: kitchen (south), parlour (east), study (west), bathroom (up).

[9:00, hall]
> go to study
You walk into the study.
Lying about just now: the ink.
Exits: hall (east).

[9:05, study]
> wait until 11:50
You stand about, looking shrewd, until 11:50.

[11:50, study]
> go to garden
You walk into the hall.
You walk into the kitchen.
The cat, whom you left at large in the kitchen, wakes at noon and lunches on
the cake.
You walk into the garden.
Lying about just now: the flowerpot and the gnome.
Exits: parlour (north), kitchen (west).

[12:05, garden]
> undo
On reflection, you never did that. It's 11:50 again.

[11:50, study]
> quit
You leave tomorrow to fend for itself.

That was case 12. To try it again, start the game with --case 12.
