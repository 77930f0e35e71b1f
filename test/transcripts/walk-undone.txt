$ --case 12
TOMORROW'S FOOTPRINTS
Case 12: The Last of the Mings

The telegram said SOMETHING DREADFUL WILL HAVE HAPPENED TO THE VASE STOP COME
YESTERDAY. So here you are at Foregone Manor, a day early, and the evidence
has got here first.

Whatever you EXAMINE today has to be true at six tomorrow evening, even if
it's only that a thing is unharmed. Whatever you don't examine is free. When
you've seen as much as you dare, SLEEP. (HELP lists the commands.)

Three sealed photographs came with the telegram, taken tomorrow at 9:40, 10:20
and 11:15. EXAMINE PHOTO 1, 2 or 3, and that moment has to come true as well.

HALL
Black and white tiles, a doormat that stops short of saying WELCOME, and a
grandfather clock.
Lying about just now: the key and the hat.
Exits: kitchen (south), parlour (east), study (west), bathroom (up).
Tomorrow shimmers about the hall floor, the clock and the doormat.

[today, hall]
> sleep
TOMORROW

Nine o'clock. The house is spotless, the family is out until six, and no
criminal has turned up. It dawns on you who is going to have to do it all.

Each action takes five minutes. At noon the cat will wreck something wherever
he's loose, and just now he's in the kitchen with the cake. NOTES shows what
has to come true, HINT suggests how, and FINISH skips to the evening.

Your notebook is empty, so tomorrow is entirely free.

HALL
Black and white tiles, a doormat that stops short of saying WELCOME, and a
grandfather clock.
Lying about just now: the key and the hat.
Exits: kitchen (south), parlour (east), study (west), bathroom (up).

[9:00, hall]
> go to kitchen
You walk into the kitchen.
Lying about just now: the flour, the jam, the kipper and the cat.
Exits: hall (north), garden (east).

[9:05, kitchen]
> go to garden
You walk into the garden.
Lying about just now: the flowerpot and the gnome.
Exits: parlour (north), kitchen (west).

[9:10, garden]
> step in pond
You wade into the pond with an air of authority. Your shoes are now wet.

[9:15, garden]
> go to bathroom
You walk into the kitchen, leaving wet footprints.
You walk into the hall, leaving wet footprints, which use up the last of the
water.
You walk into the bathroom.
Lying about just now: the mop, the jug and the duck.
Exits: hall (down).

[9:30, bathroom]
> undo
On reflection, you never did that. It's 9:15 again.

[9:15, garden]
> inventory
You're carrying nothing but your notebook. Your shoes are wet.

[9:15, garden]
> undo
On reflection, you never did that. It's 9:10 again.

[9:10, garden]
> undo
On reflection, you never did that. It's 9:05 again.

[9:05, kitchen]
> x floor
The kitchen floor is clean.

[9:05, kitchen]
> quit
You leave tomorrow to fend for itself.

That was case 12. To try it again, start the game with --case 12.
