$ --case 12
TOMORROW'S FOOTPRINTS
Case 12: The Last of the Mings

The telegram said SOMETHING DREADFUL WILL HAVE HAPPENED TO THE VASE STOP COME
YESTERDAY. So here you are at Foregone Manor, a day early, and the evidence
has got here first.

Whatever you EXAMINE today has to be true at six tomorrow evening, even if
it's only that a thing is unharmed. Whatever you don't examine is free. When
you've seen as much as you dare, SLEEP. (HELP lists the commands.)

Three sealed photographs came with the telegram, taken tomorrow at 9:40, 10:20
and 11:15. EXAMINE PHOTO 1, 2 or 3, and that moment has to come true as well.

HALL
Black and white tiles, a doormat that stops short of saying WELCOME, and a
grandfather clock.
Lying about just now: the key and the hat.
Exits: kitchen (south), parlour (east), study (west), bathroom (up).
Tomorrow shimmers about the hall floor, the clock and the doormat.

[today, hall]
> x clock
The clock has stopped at 10:55.
* Noted, and now it has to come true. (1 clue)

[today, hall]
> x photo 1
Photograph 1 shows you in the parlour at 9:40.
  - You're carrying the mop. Your shoes are clean.
  - The parlour floor is clean.
  - The vase is smashed.
  - There is nothing in the piano.
  - There is nothing in the fireplace.
* Noted, and now it has to come true.

[today, hall]
> x photo 2
Photograph 2 shows you in the study at 10:20.
  - You're carrying the mop. Your shoes are clean.
  - The study floor is clean.
  - The ruby is in the safe.
  - The portrait is clean-shaven.
  - The window is whole.
* Noted, and now it has to come true.

[today, hall]
> sleep
TOMORROW

Nine o'clock. The house is spotless, the family is out until six, and no
criminal has turned up. It dawns on you who is going to have to do it all.

Each action takes five minutes. At noon the cat will wreck something wherever
he's loose, and just now he's in the kitchen with the cake. NOTES shows what
has to come true, HINT suggests how, and FINISH skips to the evening.

Has to come true by six:
  - The clock has stopped at 10:55.
Photograph 1 shows you in the parlour at 9:40.
  - You're carrying the mop. Your shoes are clean.
  - The parlour floor is clean.
  - The vase is smashed.
  - There is nothing in the piano.
  - There is nothing in the fireplace.
Photograph 2 shows you in the study at 10:20.
  - You're carrying the mop. Your shoes are clean.
  - The study floor is clean.
  - The ruby is in the safe.
  - The portrait is clean-shaven.
  - The window is whole.

HALL
Black and white tiles, a doormat that stops short of saying WELCOME, and a
grandfather clock.
Lying about just now: the key and the hat.
Exits: kitchen (south), parlour (east), study (west), bathroom (up).

[9:00, hall]
> go to parlour
You walk into the parlour.
Lying about just now: the poker and the coal.
Exits: garden (south), hall (west).

[9:05, parlour]
> take poker
You pick up the poker.

[9:10, parlour]
> finish
Six o'clock. The family comes home, and you gather them in the parlour.

THE CLOSING REPORT

Paradoxes:
- You saw: The clock has stopped at 10:55.
  But now: The clock is ticking.
    Nothing that you did changed it.
- Photograph 1 shows you in the parlour at 9:40.
  You saw: You're carrying the mop. Your shoes are clean.
  But then: You're carrying the poker. Your shoes are clean.
  You saw: The vase is smashed.
  But then: The vase is whole.
- Photograph 2 shows you in the study at 10:20.
  But you were in the parlour.

Never examined, and so nobody's business:
- Somebody has been eating the cake.

You examined 1 detail, and found 1 of tomorrow's 8 traces.
You opened 2 of the 3 photographs.
3 paradoxes. Time gives way. It will be Tuesday until further notice, and your
name is on the form.

That was case 12. To try it again, start the game with --case 12.
