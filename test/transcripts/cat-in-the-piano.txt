$ --case 107
TOMORROW'S FOOTPRINTS
Case 107: The Defacing of Great-Aunt Agatha

The telegram said SOMETHING DREADFUL WILL HAVE HAPPENED TO THE PORTRAIT STOP
COME YESTERDAY. So here you are at Foregone Manor, a day early, and the
evidence has got here first.

Whatever you EXAMINE today has to be true at six tomorrow evening, even if
it's only that a thing is unharmed. Whatever you don't examine is free. When
you've seen as much as you dare, SLEEP. (HELP lists the commands.)

Three sealed photographs came with the telegram, taken tomorrow at 10:15,
10:55 and 11:35. EXAMINE PHOTO 1, 2 or 3, and that moment has to come true as
well.

HALL
Black and white tiles, a doormat that stops short of saying WELCOME, and a
grandfather clock.
Lying about just now: the key and the hat.
Exits: kitchen (south), parlour (east), study (west), bathroom (up).
Tomorrow shimmers about the hall floor and the clock.

[today, hall]
> kitchen
KITCHEN
Cook has left the anniversary cake on the table, beside a teapot built for
forty.
Lying about just now: the flour, the jam, the kipper and the cat.
Exits: hall (north), garden (east).
Tomorrow shimmers about the kitchen floor.

[today, kitchen]
> x cake
The cake is untouched.
* Noted, and now it has to come true. (1 clue)

[today, kitchen]
> x photo 1
Photograph 1 shows you in the parlour at 10:15.
  - You're carrying nothing but your notebook. Your shoes are clean.
  - The parlour floor is clean.
  - The vase is whole.
  - The cat is in the piano.
  - There is nothing in the fireplace.
* Noted, and now it has to come true.

[today, kitchen]
> sleep
TOMORROW

Nine o'clock. The house is spotless, the family is out until six, and no
criminal has turned up. It dawns on you who is going to have to do it all.

Each action takes five minutes. At noon the cat will wreck something wherever
he's loose, and just now he's in the kitchen with the cake. NOTES shows what
has to come true, HINT suggests how, and FINISH skips to the evening.

True now, and has to be true at six:
  - The cake is untouched.
Photograph 1 shows you in the parlour at 10:15.
  - You're carrying nothing but your notebook. Your shoes are clean.
  - The parlour floor is clean.
  - The vase is whole.
  - The cat is in the piano.
  - There is nothing in the fireplace.

HALL
Black and white tiles, a doormat that stops short of saying WELCOME, and a
grandfather clock.
Lying about just now: the key and the hat.
Exits: kitchen (south), parlour (east), study (west), bathroom (up).

[9:00, hall]
> hint
Photograph 1 is due at 10:15, in the parlour. Still to come true:
  - The cat is in the piano.
Mind the cat, who's loose in the kitchen, and will get at the cake at noon.
TAKE him before then. He's needed for photograph 1.

[9:00, hall]
> south
You walk into the kitchen.
Lying about just now: the flour, the jam, the kipper and the cat.
Exits: hall (north), garden (east).

[9:05, kitchen]
> take cat
You pick up the cat.

[9:10, kitchen]
> parlour
You walk into the hall.
You walk into the parlour.
Lying about just now: the poker and the coal.
Exits: garden (south), hall (west).

[9:20, parlour]
> put cat in piano
You put the cat in the piano. He thinks it over, and falls asleep.

[9:25, parlour]
> finish
Six o'clock. The family comes home, and you gather them in the parlour.

THE CLOSING REPORT

True because you left well alone:
- The cake is untouched.

The photographs, explained:
- Photograph 1 shows you in the parlour at 10:15.
    At 9:20: You put the cat in the piano. He thinks it over, and falls
    asleep.
    At 9:25: You stand about, looking shrewd, until 6:00.

Never examined, and so nobody's business:
- The cat is in the piano.

You examined 1 detail, and found 0 of tomorrow's 8 traces.
You opened 1 of the 3 photographs.
No paradoxes. Time holds, though you didn't lean on it much. You remain a
Constable.

That was case 107. To try it again, start the game with --case 107.
