$ --case 12
TOMORROW'S FOOTPRINTS
Case 12: The Last of the Mings

The telegram said SOMETHING DREADFUL WILL HAVE HAPPENED TO THE VASE STOP COME
YESTERDAY. So here you are at Foregone Manor, a day early, and the evidence
has got here first.

Whatever you EXAMINE today has to be true at six tomorrow evening, even if
it's only that a thing is unharmed. Whatever you don't examine is free. When
you've seen as much as you dare, SLEEP. (HELP lists the commands.)

Three sealed photographs came with the telegram, taken tomorrow at 9:40, 10:20
and 11:15. EXAMINE PHOTO 1, 2 or 3, and that moment has to come true as well.

HALL
Black and white tiles, a doormat that stops short of saying WELCOME, and a
grandfather clock.
Lying about just now: the key and the hat.
Exits: kitchen (south), parlour (east), study (west), bathroom (up).
Tomorrow shimmers about the hall floor, the clock and the doormat.

[today, hall]
> x photo 1
Photograph 1 shows you in the parlour at 9:40.
  - You're carrying the mop. Your shoes are clean.
  - The parlour floor is clean.
  - The vase is smashed.
  - There is nothing in the piano.
  - There is nothing in the fireplace.
* Noted, and now it has to come true.

[today, hall]
> x photo 2
Photograph 2 shows you in the study at 10:20.
  - You're carrying the mop. Your shoes are clean.
  - The study floor is clean.
  - The ruby is in the safe.
  - The portrait is clean-shaven.
  - The window is whole.
* Noted, and now it has to come true.

[today, hall]
> x photo 3
Photograph 3 shows you in the hall at 11:15.
  - You're carrying the jam and the mop. Your shoes are clean.
  - There are sooty footprints on the hall floor.
  - The clock has stopped at 10:55.
  - The ink is under the doormat.
* Noted, and now it has to come true.

[today, hall]
> x all
There are jammy footprints on the hall floor.
The clock has stopped at 10:55.
The ink is under the doormat.
* Noted, and now it has to come true. (3 clues)

[today, hall]
> go to study
STUDY
Great-Aunt Agatha's portrait keeps one eye on the safe and the other on the
window.
Lying about just now: the ink.
Exits: hall (east).
Tomorrow shimmers about the portrait.

[today, study]
> x all
The study floor is clean.
The ruby is in the safe.
The portrait has a moustache of soot.
The window is whole.
* Noted, and now it has to come true. (7 clues)

[today, study]
> go to parlour
PARLOUR
Kept for best. The piano, the fireplace and the Ming vase are not on speaking
terms.
Lying about just now: the poker and the coal.
Exits: garden (south), hall (west).
Tomorrow shimmers about the parlour floor and the vase.

[today, parlour]
> x all
There are jammy footprints on the parlour floor.
The vase is smashed.
There is nothing in the piano.
There is nothing in the fireplace.
* Noted, and now it has to come true. (11 clues)

[today, parlour]
> go to kitchen
KITCHEN
Cook has left the anniversary cake on the table, beside a teapot built for
forty.
Lying about just now: the flour, the jam, the kipper and the cat.
Exits: hall (north), garden (east).

[today, kitchen]
> x all
The kitchen floor is clean.
The cake is untouched.
There is nothing in the teapot.
* Noted, and now it has to come true. (14 clues)

[today, kitchen]
> go to bathroom
BATHROOM
A mirror, and a claw-footed bath that looks ready to make a run for it.
Lying about just now: the mop, the jug and the duck.
Exits: hall (down).
Tomorrow shimmers about the bathroom floor.

[today, bathroom]
> x all
There is jam spilt all over the bathroom floor.
The mirror is whole, and blank.
There is nothing in the bath.
* Noted, and now it has to come true. (17 clues)

[today, bathroom]
> go to garden
GARDEN
The path winds between the pond, the prize begonias and a statue of the late
Colonel.
Lying about just now: the flowerpot and the gnome.
Exits: parlour (north), kitchen (west).
Tomorrow shimmers about the begonias.

[today, garden]
> x all
The garden path is clean.
The begonias are flattened.
There is nothing in the pond.
There is nothing on the statue.
* Noted, and now it has to come true. (21 clues)

[today, garden]
> sleep
TOMORROW

Nine o'clock. The house is spotless, the family is out until six, and no
criminal has turned up. It dawns on you who is going to have to do it all.

Each action takes five minutes. At noon the cat will wreck something wherever
he's loose, and just now he's in the kitchen with the cake. NOTES shows what
has to come true, HINT suggests how, and FINISH skips to the evening.

True now, and has to be true at six:
  - The study floor is clean.
  - The ruby is in the safe.
  - The window is whole.
  - There is nothing in the piano.
  - There is nothing in the fireplace.
  - The kitchen floor is clean.
  - The cake is untouched.
  - There is nothing in the teapot.
  - The mirror is whole, and blank.
  - There is nothing in the bath.
  - The garden path is clean.
  - There is nothing in the pond.
  - There is nothing on the statue.
Has to come true by six:
  - There are jammy footprints on the hall floor.
  - The clock has stopped at 10:55.
  - The ink is under the doormat.
  - The portrait has a moustache of soot.
  - There are jammy footprints on the parlour floor.
  - The vase is smashed.
  - There is jam spilt all over the bathroom floor.
  - The begonias are flattened.
Photograph 1 shows you in the parlour at 9:40.
  - You're carrying the mop. Your shoes are clean.
  - The parlour floor is clean.
  - The vase is smashed.
  - There is nothing in the piano.
  - There is nothing in the fireplace.
Photograph 2 shows you in the study at 10:20.
  - You're carrying the mop. Your shoes are clean.
  - The study floor is clean.
  - The ruby is in the safe.
  - The portrait is clean-shaven.
  - The window is whole.
Photograph 3 shows you in the hall at 11:15.
  - You're carrying the jam and the mop. Your shoes are clean.
  - There are sooty footprints on the hall floor.
  - The clock has stopped at 10:55.
  - The ink is under the doormat.

HALL
Black and white tiles, a doormat that stops short of saying WELCOME, and a
grandfather clock.
Lying about just now: the key and the hat.
Exits: kitchen (south), parlour (east), study (west), bathroom (up).

[9:00, hall]
> go to the parlour
You walk into the parlour.
Lying about just now: the poker and the coal.
Exits: garden (south), hall (west).

[9:05, parlour]
> step in the fireplace
You stand in the fireplace, like an early Father Christmas. Your shoes are now
sooty.

[9:10, parlour]
> go to the hall
You walk into the hall, leaving sooty footprints.
Lying about just now: the key and the hat.
Exits: kitchen (south), parlour (east), study (west), bathroom (up).

[9:15, hall]
> go to the bathroom
You walk into the bathroom, leaving sooty footprints, which use up the last of
the soot.
Lying about just now: the mop, the jug and the duck.
Exits: hall (down).

[9:20, bathroom]
> take the mop
You pick up the mop.

[9:25, bathroom]
> go to the hall
You walk into the hall.
Lying about just now: the key and the hat.
Exits: kitchen (south), parlour (east), study (west), bathroom (up).

[9:30, hall]
> go to the parlour
You walk into the parlour.
Lying about just now: the poker and the coal.
Exits: garden (south), hall (west).

[9:35, parlour]
> hit the vase with the mop
You hit the vase with the mop. Six centuries of Ming come to an end.
* Just as you saw it: the vase.
* Click. Photograph 1 came out just as you saw it.

[9:40, parlour]
> go to the hall
You walk into the hall.
Lying about just now: the key and the hat.
Exits: kitchen (south), parlour (east), study (west), bathroom (up).

[9:45, hall]
> go to the kitchen
You walk into the kitchen.
Lying about just now: the flour, the jam, the kipper and the cat.
Exits: hall (north), garden (east).

[9:50, kitchen]
> take the cat
You pick up the cat.

[9:55, kitchen]
> go to the garden
You walk into the garden.
Lying about just now: the flowerpot and the gnome.
Exits: parlour (north), kitchen (west).

[10:00, garden]
> drop the cat
You put down the cat.

[10:05, garden]
> go to the kitchen
You walk into the kitchen.
Lying about just now: the flour, the jam and the kipper.
Exits: hall (north), garden (east).

[10:10, kitchen]
> go to the hall
You walk into the hall.
Lying about just now: the key and the hat.
Exits: kitchen (south), parlour (east), study (west), bathroom (up).

[10:15, hall]
> go to the study
You walk into the study.
Lying about just now: the ink.
Exits: hall (east).
* Click. Photograph 2 came out just as you saw it.

[10:20, study]
> take the ink
You pick up the ink.

[10:25, study]
> go to the hall
You walk into the hall.
Lying about just now: the key and the hat.
Exits: kitchen (south), parlour (east), study (west), bathroom (up).

[10:30, hall]
> put the ink under the doormat
You put the ink under the doormat, where nobody would ever think to look.
* Just as you saw it: the doormat.

[10:35, hall]
> wait until 10:55
You stand about, looking shrewd, until 10:55.

[10:55, hall]
> stop the clock
You catch hold of the pendulum. The clock coughs, and stops at 10:55.
* Just as you saw it: the clock.

[11:00, hall]
> go to the kitchen
You walk into the kitchen.
Lying about just now: the flour, the jam and the kipper.
Exits: hall (north), garden (east).

[11:05, kitchen]
> take the jam
You pick up the jam.

[11:10, kitchen]
> go to the hall
You walk into the hall.
Lying about just now: the key and the hat.
Exits: kitchen (south), parlour (east), study (west), bathroom (up).
* Click. Photograph 3 came out just as you saw it.

[11:15, hall]
> go to the bathroom
You walk into the bathroom.
Lying about just now: the jug and the duck.
Exits: hall (down).

[11:20, bathroom]
> spread the jam on the bathroom floor
You spread jam over the bathroom floor, with care. Your shoes are now jammy.
* Just as you saw it: the bathroom floor.

[11:25, bathroom]
> go to the hall
You walk into the hall, leaving jammy footprints.
Lying about just now: the key and the hat.
Exits: kitchen (south), parlour (east), study (west), bathroom (up).
* Just as you saw it: the hall floor.

[11:30, hall]
> go to the parlour
You walk into the parlour, leaving jammy footprints, which use up the last of
the jam.
Lying about just now: the poker and the coal.
Exits: garden (south), hall (west).
* Just as you saw it: the parlour floor.

[11:35, parlour]
> take the coal
You pick up the coal.

[11:40, parlour]
> go to the hall
You walk into the hall.
Lying about just now: the key and the hat.
Exits: kitchen (south), parlour (east), study (west), bathroom (up).

[11:45, hall]
> go to the study
You walk into the study.
Exits: hall (east).

[11:50, study]
> draw on the portrait with the coal
You give Great-Aunt Agatha's portrait a moustache of soot, and curl the ends.
* Just as you saw it: the portrait.

[11:55, study]
> finish
Six o'clock. The family comes home, and you gather them in the parlour.

THE CLOSING REPORT

The clues, explained:
- The vase is smashed.
    At 9:35: You hit the vase with the mop. Six centuries of Ming come to an
    end.
- The ink is under the doormat.
    At 10:30: You put the ink under the doormat, where nobody would ever think
    to look.
- The clock has stopped at 10:55.
    At 10:55: You catch hold of the pendulum. The clock coughs, and stops at
    10:55.
- There is jam spilt all over the bathroom floor.
    At 11:20: You spread jam over the bathroom floor, with care. Your shoes
    are now jammy.
- There are jammy footprints on the hall floor.
    At 11:20: You spread jam over the bathroom floor, with care. Your shoes
    are now jammy.
    At 11:25: You walk into the hall, leaving jammy footprints.
- There are jammy footprints on the parlour floor.
    At 11:20: You spread jam over the bathroom floor, with care. Your shoes
    are now jammy.
    At 11:30: You walk into the parlour, leaving jammy footprints, which use
    up the last of the jam.
- The portrait has a moustache of soot.
    At 11:50: You give Great-Aunt Agatha's portrait a moustache of soot, and
    curl the ends.
- The begonias are flattened.
    At 12:00: The cat, whom you left at large in the garden, wakes at noon and
    has a good roll in the flowerbed. The begonias are flattened, and will not
    be going to the county show.

True because you left well alone:
- The study floor is clean.
- The ruby is in the safe.
- The window is whole.
- There is nothing in the piano.
- There is nothing in the fireplace.
- The kitchen floor is clean.
- The cake is untouched.
- There is nothing in the teapot.
- The mirror is whole, and blank.
- There is nothing in the bath.
- The garden path is clean.
- There is nothing in the pond.
- There is nothing on the statue.

The photographs, explained:
- Photograph 1 shows you in the parlour at 9:40.
    At 9:35: You hit the vase with the mop. Six centuries of Ming come to an
    end.
- Photograph 2 shows you in the study at 10:20.
    At 10:15: You walk into the study.
- Photograph 3 shows you in the hall at 11:15.
    At 9:05: You stand in the fireplace, like an early Father Christmas. Your
    shoes are now sooty.
    At 9:10: You walk into the hall, leaving sooty footprints.
    At 10:30: You put the ink under the doormat, where nobody would ever think
    to look.
    At 10:55: You catch hold of the pendulum. The clock coughs, and stops at
    10:55.
    At 11:10: You walk into the hall.

You examined 21 details, and found 8 of tomorrow's 8 traces.
You opened 3 of the 3 photographs.
No paradoxes. Every trace is found and caused, and the camera cannot lie. You
are made Commissioner of Foregone Conclusions.

That was case 12. To try it again, start the game with --case 12.
