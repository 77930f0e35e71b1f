$ --case 12
TOMORROW'S FOOTPRINTS
Case 12: The Last of the Mings

The telegram said SOMETHING DREADFUL WILL HAVE HAPPENED TO THE VASE STOP COME
YESTERDAY. So here you are at Foregone Manor, a day early, and the evidence
has got here first.

Whatever you EXAMINE today has to be true at six tomorrow evening, even if
it's only that a thing is unharmed. Whatever you don't examine is free. When
you've seen as much as you dare, SLEEP. (HELP lists the commands.)

Three sealed photographs came with the telegram, taken tomorrow at 9:40, 10:20
and 11:15. EXAMINE PHOTO 1, 2 or 3, and that moment has to come true as well.

HALL
Black and white tiles, a doormat that stops short of saying WELCOME, and a
grandfather clock.
Lying about just now: the key and the hat.
Exits: kitchen (south), parlour (east), study (west), bathroom (up).
Tomorrow shimmers about the hall floor, the clock and the doormat.

[today, hall]
> x photo 1
Photograph 1 shows you in the parlour at 9:40.
  - You're carrying the mop. Your shoes are clean.
  - The parlour floor is clean.
  - The vase is smashed.
  - There is nothing in the piano.
  - There is nothing in the fireplace.
* Noted, and now it has to come true.

[today, hall]
> sleep
TOMORROW

Nine o'clock. The house is spotless, the family is out until six, and no
criminal has turned up. It dawns on you who is going to have to do it all.

Each action takes five minutes. At noon the cat will wreck something wherever
he's loose, and just now he's in the kitchen with the cake. NOTES shows what
has to come true, HINT suggests how, and FINISH skips to the evening.

Photograph 1 shows you in the parlour at 9:40.
  - You're carrying the mop. Your shoes are clean.
  - The parlour floor is clean.
  - The vase is smashed.
  - There is nothing in the piano.
  - There is nothing in the fireplace.

HALL
Black and white tiles, a doormat that stops short of saying WELCOME, and a
grandfather clock.
Lying about just now: the key and the hat.
Exits: kitchen (south), parlour (east), study (west), bathroom (up).

[9:00, hall]
> hint
Photograph 1 is due at 9:40, in the parlour. Still to come true:
  - You're carrying the mop. Your shoes are clean.
  - The vase is smashed.

[9:00, hall]
> x photo 2
That photograph stays sealed.

[9:00, hall]
> go to bathroom
You walk into the bathroom.
Lying about just now: the mop, the jug and the duck.
Exits: hall (down).

[9:05, bathroom]
> take mop
You pick up the mop.

[9:10, bathroom]
> go to hall
You walk into the hall.
Lying about just now: the key and the hat.
Exits: kitchen (south), parlour (east), study (west), bathroom (up).

[9:15, hall]
> go to parlour
You walk into the parlour.
Lying about just now: the poker and the coal.
Exits: garden (south), hall (west).

[9:20, parlour]
> hint
Photograph 1 is due at 9:40, in the parlour. Still to come true:
  - The vase is smashed.

[9:20, parlour]
> sing
You sing an aria, and attempt the top C, which is too much for the vase. Six
centuries of Ming come to an end.

[9:25, parlour]
> wait until 9:40
You stand about, looking shrewd, until 9:40.
* Click. Photograph 1 came out just as you saw it.
* Every clue holds for now, but the cat is loose in the kitchen, and noon is
still to come.

[9:40, parlour]
> notes
Photograph 1 came out just as you saw it.

[9:40, parlour]
> x photo 1
Photograph 1 shows you in the parlour at 9:40.
  - You're carrying the mop. Your shoes are clean.
  - The parlour floor is clean.
  - The vase is smashed.
  - There is nothing in the piano.
  - There is nothing in the fireplace.

[9:40, parlour]
> finish
Six o'clock. The family comes home, and you gather them in the parlour.

THE CLOSING REPORT

The photographs, explained:
- Photograph 1 shows you in the parlour at 9:40.
    At 9:20: You sing an aria, and attempt the top C, which is too much for
    the vase. Six centuries of Ming come to an end.
    At 9:25: You stand about, looking shrewd, until 9:40.

Never examined, and so nobody's business:
- The vase is smashed.
- Somebody has been eating the cake.

You examined 0 details, and found 0 of tomorrow's 8 traces.
You opened 1 of the 3 photographs.
No paradoxes. Time holds, though you didn't lean on it much. You remain a
Constable.

That was case 12. To try it again, start the game with --case 12.
