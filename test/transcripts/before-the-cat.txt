$ --case 2
TOMORROW'S FOOTPRINTS
Case 2: The Affair of the Wandering Ruby

The telegram said SOMETHING DREADFUL WILL HAVE HAPPENED TO THE SAFE STOP COME
YESTERDAY. So here you are at Foregone Manor, a day early, and the evidence
has got here first.

Whatever you EXAMINE today has to be true at six tomorrow evening, even if
it's only that a thing is unharmed. Whatever you don't examine is free. When
you've seen as much as you dare, SLEEP. (HELP lists the commands.)

Three sealed photographs came with the telegram, taken tomorrow at 9:35, 10:15
and 11:35. EXAMINE PHOTO 1, 2 or 3, and that moment has to come true as well.

HALL
Black and white tiles, a doormat that stops short of saying WELCOME, and a
grandfather clock.
Lying about just now: the key and the hat.
Exits: kitchen (south), parlour (east), study (west), bathroom (up).
Tomorrow shimmers about the hall floor, the clock and the doormat.

[today, hall]
> x photo 3
Photograph 3 shows you in the kitchen at 11:35.
  - You're carrying the poker, the flour and the jug. Your shoes are clean.
  - The kitchen floor is clean.
  - The cake is untouched.
  - There is nothing in the teapot.
* Noted, and now it has to come true.

[today, hall]
> go to kitchen
KITCHEN
Cook has left the anniversary cake on the table, beside a teapot built for
forty.
Lying about just now: the flour, the jam, the kipper and the cat.
Exits: hall (north), garden (east).
Tomorrow shimmers about the kitchen floor, the cake and the teapot.

[today, kitchen]
> x cake
Somebody has been eating the cake.
* Noted, and now it has to come true. (1 clue)

[today, kitchen]
> sleep
TOMORROW

Nine o'clock. The house is spotless, the family is out until six, and no
criminal has turned up. It dawns on you who is going to have to do it all.

Each action takes five minutes. At noon the cat will wreck something wherever
he's loose, and just now he's in the kitchen with the cake. NOTES shows what
has to come true, HINT suggests how, and FINISH skips to the evening.

Has to come true by six:
  - Somebody has been eating the cake.
Photograph 3 shows you in the kitchen at 11:35.
  - You're carrying the poker, the flour and the jug. Your shoes are clean.
  - The kitchen floor is clean.
  - The cake is untouched.
  - There is nothing in the teapot.

HALL
Black and white tiles, a doormat that stops short of saying WELCOME, and a
grandfather clock.
Lying about just now: the key and the hat.
Exits: kitchen (south), parlour (east), study (west), bathroom (up).

[9:00, hall]
> go to bathroom
You walk into the bathroom.
Lying about just now: the mop, the jug and the duck.
Exits: hall (down).

[9:05, bathroom]
> take jug
You pick up the jug.

[9:10, bathroom]
> go to hall
You walk into the hall.
Lying about just now: the key and the hat.
Exits: kitchen (south), parlour (east), study (west), bathroom (up).

[9:15, hall]
> go to parlour
You walk into the parlour.
Lying about just now: the poker and the coal.
Exits: garden (south), hall (west).

[9:20, parlour]
> take poker
You pick up the poker.

[9:25, parlour]
> go to garden
You walk into the garden.
Lying about just now: the flowerpot and the gnome.
Exits: parlour (north), kitchen (west).

[9:30, garden]
> go to kitchen
You walk into the kitchen.
Lying about just now: the flour, the jam, the kipper and the cat.
Exits: hall (north), garden (east).

[9:35, kitchen]
> take flour
You pick up the flour.

[9:40, kitchen]
> wait until 1:00
You stand about, looking shrewd, until 1:00.
The cat, whom you left at large in the kitchen, wakes at noon and lunches on
the cake.
* Just as you saw it: the cake.
* Click. Photograph 3 came out just as you saw it.
* Every clue holds. FINISH when you're ready.

[1:00, kitchen]
> finish
Six o'clock. The family comes home, and you gather them in the parlour.

THE CLOSING REPORT

The clues, explained:
- Somebody has been eating the cake.
    At 12:00: The cat, whom you left at large in the kitchen, wakes at noon
    and lunches on the cake.

The photographs, explained:
- Photograph 3 shows you in the kitchen at 11:35.
    At 9:40: You stand about, looking shrewd, until 1:00.

You examined 1 detail, and found 1 of tomorrow's 10 traces.
You opened 1 of the 3 photographs.
No paradoxes. Time holds, though you didn't lean on it much. You remain a
Constable.

That was case 2. To try it again, start the game with --case 2.
