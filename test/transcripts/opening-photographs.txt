$ --case 12
TOMORROW'S FOOTPRINTS
Case 12: The Last of the Mings

The telegram said SOMETHING DREADFUL WILL HAVE HAPPENED TO THE VASE STOP COME
YESTERDAY. So here you are at Foregone Manor, a day early, and the evidence
has got here first.

Whatever you EXAMINE today has to be true at six tomorrow evening, even if
it's only that a thing is unharmed. Whatever you don't examine is free. When
you've seen as much as you dare, SLEEP. (HELP lists the commands.)

Three sealed photographs came with the telegram, taken tomorrow at 9:40, 10:20
and 11:15. EXAMINE PHOTO 1, 2 or 3, and that moment has to come true as well.

HALL
Black and white tiles, a doormat that stops short of saying WELCOME, and a
grandfather clock.
Lying about just now: the key and the hat.
Exits: kitchen (south), parlour (east), study (west), bathroom (up).
Tomorrow shimmers about the hall floor, the clock and the doormat.

[today, hall]
> x photo
Which photograph: 1, 2 or 3?

[today, hall]
> x photo 4
Which photograph: 1, 2 or 3?

[today, hall]
> x all
There are jammy footprints on the hall floor.
The clock has stopped at 10:55.
The ink is under the doormat.
* Noted, and now it has to come true. (3 clues)

[today, hall]
> notes
At six tomorrow evening:
  - There are jammy footprints on the hall floor.
  - The clock has stopped at 10:55.
  - The ink is under the doormat.

[today, hall]
> examine photograph 3
Photograph 3 shows you in the hall at 11:15.
  - You're carrying the jam and the mop. Your shoes are clean.
  - There are sooty footprints on the hall floor.
  - The clock has stopped at 10:55.
  - The ink is under the doormat.
* Noted, and now it has to come true.

[today, hall]
> x photo 1
Photograph 1 shows you in the parlour at 9:40.
  - You're carrying the mop. Your shoes are clean.
  - The parlour floor is clean.
  - The vase is smashed.
  - There is nothing in the piano.
  - There is nothing in the fireplace.
* Noted, and now it has to come true.

[today, hall]
> x photo 1
Photograph 1 shows you in the parlour at 9:40.
  - You're carrying the mop. Your shoes are clean.
  - The parlour floor is clean.
  - The vase is smashed.
  - There is nothing in the piano.
  - There is nothing in the fireplace.
* Noted, and now it has to come true.

[today, hall]
> notes
At six tomorrow evening:
  - There are jammy footprints on the hall floor.
  - The clock has stopped at 10:55.
  - The ink is under the doormat.
Photograph 1 shows you in the parlour at 9:40.
  - You're carrying the mop. Your shoes are clean.
  - The parlour floor is clean.
  - The vase is smashed.
  - There is nothing in the piano.
  - There is nothing in the fireplace.
Photograph 3 shows you in the hall at 11:15.
  - You're carrying the jam and the mop. Your shoes are clean.
  - There are sooty footprints on the hall floor.
  - The clock has stopped at 10:55.
  - The ink is under the doormat.

[today, hall]
> quit
You leave tomorrow to fend for itself.

That was case 12. To try it again, start the game with --case 12.
