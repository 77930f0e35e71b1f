$ --case 12
TOMORROW'S FOOTPRINTS
Case 12: The Last of the Mings

The telegram said SOMETHING DREADFUL WILL HAVE HAPPENED TO THE VASE STOP COME
YESTERDAY. So here you are at Foregone Manor, a day early, and the evidence
has got here first.

Whatever you EXAMINE today has to be true at six tomorrow evening, even if
it's only that a thing is unharmed. Whatever you don't examine is free. When
you've seen as much as you dare, SLEEP. (HELP lists the commands.)

Three sealed photographs came with the telegram, taken tomorrow at 9:40, 10:20
and 11:15. EXAMINE PHOTO 1, 2 or 3, and that moment has to come true as well.

HALL
Black and white tiles, a doormat that stops short of saying WELCOME, and a
grandfather clock.
Lying about just now: the key and the hat.
Exits: kitchen (south), parlour (east), study (west), bathroom (up).
Tomorrow shimmers about the hall floor, the clock and the doormat.

[today, hall]
> x clock key
One thing at a time, please.

[today, hall]
> x clock and floor
One thing at a time, please.

[today, hall]
> bathroom
BATHROOM
A mirror, and a claw-footed bath that looks ready to make a run for it.
Lying about just now: the mop, the jug and the duck.
Exits: hall (down).
Tomorrow shimmers about the bathroom floor.

[today, bathroom]
> examine the writing on the floor
One thing at a time, please.

[today, bathroom]
> x bath room
Examine what? LOOK lists what's here.

[today, bathroom]
> examine the bath room floor
Examine what? LOOK lists what's here.

[today, bathroom]
> kitchen
KITCHEN
Cook has left the anniversary cake on the table, beside a teapot built for
forty.
Lying about just now: the flour, the jam, the kipper and the cat.
Exits: hall (north), garden (east).

[today, kitchen]
> crack the teapot
I can't tell what you want to crack, or how. HELP has examples.

[today, kitchen]
> parlour
PARLOUR
Kept for best. The piano, the fireplace and the Ming vase are not on speaking
terms.
Lying about just now: the poker and the coal.
Exits: garden (south), hall (west).
Tomorrow shimmers about the parlour floor and the vase.

[today, parlour]
> examine all the Ming
Examine what? LOOK lists what's here.

[today, parlour]
> x everything wet
Examine what? LOOK lists what's here.

[today, parlour]
> examine the prints on the poker
One thing at a time, please.

[today, parlour]
> x the mess on my shoes
One thing at a time, please.

[today, parlour]
> x the poker from the fireplace
One thing at a time, please.

[today, parlour]
> force the piano
I can't tell what you want to force, or how. HELP has examples.

[today, parlour]
> notes
Your notebook is empty, so tomorrow is entirely free.

[today, parlour]
> x the mess on the vase
The vase is smashed.
* Noted, and now it has to come true. (1 clue)

[today, parlour]
> open piano
There is nothing in the piano.
* Noted, and now it has to come true. (2 clues)

[today, parlour]
> examine everything in the room
There are jammy footprints on the parlour floor.
The vase is smashed.
There is nothing in the piano.
There is nothing in the fireplace.
* Noted, and now it has to come true. (4 clues)

[today, parlour]
> hall
HALL
Black and white tiles, a doormat that stops short of saying WELCOME, and a
grandfather clock.
Lying about just now: the key and the hat.
Exits: kitchen (south), parlour (east), study (west), bathroom (up).
Tomorrow shimmers about the hall floor, the clock and the doormat.

[today, hall]
> x the hands of the clock
The clock has stopped at 10:55.
* Noted, and now it has to come true. (5 clues)

[today, hall]
> sleep
TOMORROW

Nine o'clock. The house is spotless, the family is out until six, and no
criminal has turned up. It dawns on you who is going to have to do it all.

Each action takes five minutes. At noon the cat will wreck something wherever
he's loose, and just now he's in the kitchen with the cake. NOTES shows what
has to come true, HINT suggests how, and FINISH skips to the evening.

True now, and has to be true at six:
  - There is nothing in the piano.
  - There is nothing in the fireplace.
Has to come true by six:
  - The vase is smashed.
  - There are jammy footprints on the parlour floor.
  - The clock has stopped at 10:55.

HALL
Black and white tiles, a doormat that stops short of saying WELCOME, and a
grandfather clock.
Lying about just now: the key and the hat.
Exits: kitchen (south), parlour (east), study (west), bathroom (up).

[9:00, hall]
> x clock key
One thing at a time, please.

[9:00, hall]
> quit
You leave tomorrow to fend for itself.

That was case 12. To try it again, start the game with --case 12.
