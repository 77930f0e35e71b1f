$ --case 169
TOMORROW'S FOOTPRINTS
Case 169: The Writing on the Glass

The telegram said SOMETHING DREADFUL WILL HAVE HAPPENED TO THE MIRROR STOP
COME YESTERDAY. So here you are at Foregone Manor, a day early, and the
evidence has got here first.

Whatever you EXAMINE today has to be true at six tomorrow evening, even if
it's only that a thing is unharmed. Whatever you don't examine is free. When
you've seen as much as you dare, SLEEP. (HELP lists the commands.)

Three sealed photographs came with the telegram, taken tomorrow at 9:20, 10:15
and 10:35. EXAMINE PHOTO 1, 2 or 3, and that moment has to come true as well.

HALL
Black and white tiles, a doormat that stops short of saying WELCOME, and a
grandfather clock.
Lying about just now: the key and the hat.
Exits: kitchen (south), parlour (east), study (west), bathroom (up).
Tomorrow shimmers about the hall floor and the clock.

[today, hall]
> x doormat
There is nothing under the doormat.
* Noted, and now it has to come true. (1 clue)

[today, hall]
> x photo 1
Photograph 1 shows you in the hall at 9:20.
  - You're carrying nothing but your notebook. Your shoes are clean.
  - The hall floor is clean.
  - The clock is ticking.
  - The jam is under the doormat.
* Noted, and now it has to come true.

[today, hall]
> sleep
TOMORROW

Nine o'clock. The house is spotless, the family is out until six, and no
criminal has turned up. It dawns on you who is going to have to do it all.

Each action takes five minutes. At noon the cat will wreck something wherever
he's loose, and just now he's in the kitchen with the cake. NOTES shows what
has to come true, HINT suggests how, and FINISH skips to the evening.

True now, and has to be true at six:
  - There is nothing under the doormat.
Photograph 1 shows you in the hall at 9:20.
  - You're carrying nothing but your notebook. Your shoes are clean.
  - The hall floor is clean.
  - The clock is ticking.
  - The jam is under the doormat.

HALL
Black and white tiles, a doormat that stops short of saying WELCOME, and a
grandfather clock.
Lying about just now: the key and the hat.
Exits: kitchen (south), parlour (east), study (west), bathroom (up).

[9:00, hall]
> south
You walk into the kitchen.
Lying about just now: the flour, the jam, the kipper and the cat.
Exits: hall (north), garden (east).

[9:05, kitchen]
> take jam
You pick up the jam.

[9:10, kitchen]
> north
You walk into the hall.
Lying about just now: the key and the hat.
Exits: kitchen (south), parlour (east), study (west), bathroom (up).

[9:15, hall]
> put jam under doormat
You put the jam under the doormat, where nobody would ever think to look.
* Time creaks. That's not how you saw the doormat.
* Click. Photograph 1 came out just as you saw it.

[9:20, hall]
> notes
Has to come true by six:
  - There is nothing under the doormat.
Photograph 1 came out just as you saw it.

[9:20, hall]
> take jam
You help yourself to the jam under the doormat.
* Just as you saw it: the doormat.
* Every clue holds for now, but the cat is loose in the kitchen, and noon is
still to come.

[9:25, hall]
> notes
True now, and has to be true at six:
  - There is nothing under the doormat.
Photograph 1 came out just as you saw it.

[9:25, hall]
> finish
Six o'clock. The family comes home, and you gather them in the parlour.

THE CLOSING REPORT

The clues, explained:
- There is nothing under the doormat.
    At 9:20: You help yourself to the jam under the doormat.

The photographs, explained:
- Photograph 1 shows you in the hall at 9:20.
    At 9:15: You put the jam under the doormat, where nobody would ever think
    to look.

Never examined, and so nobody's business:
- Somebody has been eating the cake.

You examined 1 detail, and found 0 of tomorrow's 6 traces.
You opened 1 of the 3 photographs.
No paradoxes. Time holds, though you didn't lean on it much. You remain a
Constable.

That was case 169. To try it again, start the game with --case 169.
