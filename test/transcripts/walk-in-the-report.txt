$ --case 109
TOMORROW'S FOOTPRINTS
Case 109: The Fall of the Anniversary Cake

The telegram said SOMETHING DREADFUL WILL HAVE HAPPENED TO THE CAKE STOP COME
YESTERDAY. So here you are at Foregone Manor, a day early, and the evidence
has got here first.

Whatever you EXAMINE today has to be true at six tomorrow evening, even if
it's only that a thing is unharmed. Whatever you don't examine is free. When
you've seen as much as you dare, SLEEP. (HELP lists the commands.)

Three sealed photographs came with the telegram, taken tomorrow at 9:50, 10:20
and 10:50. EXAMINE PHOTO 1, 2 or 3, and that moment has to come true as well.

HALL
Black and white tiles, a doormat that stops short of saying WELCOME, and a
grandfather clock.
Lying about just now: the key and the hat.
Exits: kitchen (south), parlour (east), study (west), bathroom (up).
Tomorrow shimmers about the clock.

[today, hall]
> go to kitchen
KITCHEN
Cook has left the anniversary cake on the table, beside a teapot built for
forty.
Lying about just now: the flour, the jam, the kipper and the cat.
Exits: hall (north), garden (east).
Tomorrow shimmers about the kitchen floor and the cake.

[today, kitchen]
> x floor
There are wet footprints on the kitchen floor.
* Noted, and now it has to come true. (1 clue)

[today, kitchen]
> go to hall
HALL
Black and white tiles, a doormat that stops short of saying WELCOME, and a
grandfather clock.
Lying about just now: the key and the hat.
Exits: kitchen (south), parlour (east), study (west), bathroom (up).
Tomorrow shimmers about the clock.

[today, hall]
> x floor
The hall floor is clean.
* Noted, and now it has to come true. (2 clues)

[today, hall]
> sleep
TOMORROW

Nine o'clock. The house is spotless, the family is out until six, and no
criminal has turned up. It dawns on you who is going to have to do it all.

Each action takes five minutes. At noon the cat will wreck something wherever
he's loose, and just now he's in the kitchen with the cake. NOTES shows what
has to come true, HINT suggests how, and FINISH skips to the evening.

True now, and has to be true at six:
  - The hall floor is clean.
Has to come true by six:
  - There are wet footprints on the kitchen floor.

HALL
Black and white tiles, a doormat that stops short of saying WELCOME, and a
grandfather clock.
Lying about just now: the key and the hat.
Exits: kitchen (south), parlour (east), study (west), bathroom (up).

[9:00, hall]
> go to garden
You walk into the kitchen.
You walk into the garden.
Lying about just now: the flowerpot and the gnome.
Exits: parlour (north), kitchen (west).

[9:10, garden]
> step in pond
You wade into the pond with an air of authority. Your shoes are now wet.

[9:15, garden]
> go to study
You walk into the kitchen, leaving wet footprints.
You walk into the hall, leaving wet footprints, which use up the last of the
water.
You walk into the study.
Lying about just now: the ink.
Exits: hall (east).
* Just as you saw it: the kitchen floor.
* Time creaks. That's not how you saw the hall floor.

[9:30, study]
> finish
Six o'clock. The family comes home, and you gather them in the parlour.

THE CLOSING REPORT

The clues, explained:
- There are wet footprints on the kitchen floor.
    At 9:10: You wade into the pond with an air of authority. Your shoes are
    now wet.
    At 9:15: You walk into the kitchen, leaving wet footprints.

Paradoxes:
- You saw: The hall floor is clean.
  But now: There are wet footprints on the hall floor.
    At 9:10: You wade into the pond with an air of authority. Your shoes are
    now wet.
    At 9:20: You walk into the hall, leaving wet footprints, which use up the
    last of the water.

Never examined, and so nobody's business:
- Somebody has been eating the cake.

You examined 2 details, and found 1 of tomorrow's 5 traces.
1 paradox. Time has a ladder in it. The Yard will darn it, and stop the cost
from your wages.

That was case 109. To try it again, start the game with --case 109.
