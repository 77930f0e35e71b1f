$ --case 12
TOMORROW'S FOOTPRINTS
Case 12: The Last of the Mings

The telegram said SOMETHING DREADFUL WILL HAVE HAPPENED TO THE VASE STOP COME
YESTERDAY. So here you are at Foregone Manor, a day early, and the evidence
has got here first.

Whatever you EXAMINE today has to be true at six tomorrow evening, even if
it's only that a thing is unharmed. Whatever you don't examine is free. When
you've seen as much as you dare, SLEEP. (HELP lists the commands.)

Three sealed photographs came with the telegram, taken tomorrow at 9:40, 10:20
and 11:15. EXAMINE PHOTO 1, 2 or 3, and that moment has to come true as well.

HALL
Black and white tiles, a doormat that stops short of saying WELCOME, and a
grandfather clock.
Lying about just now: the key and the hat.
Exits: kitchen (south), parlour (east), study (west), bathroom (up).
Tomorrow shimmers about the hall floor, the clock and the doormat.

[today, hall]
> help
Any time
  LOOK, EXAMINE CLOCK (or X CLOCK), X FLOOR, X ALL, X POKER
  GO TO KITCHEN, or NORTH, SOUTH, EAST, WEST, UP, DOWN
  MAP, NOTES, INVENTORY, HINT, HELP, QUIT
Today
  EXAMINE PHOTO 1, 2 or 3 opens a photograph, which then has to come true
  SLEEP ends the investigation
Tomorrow, for example
  TAKE KEY, DROP KEY, PUT HAT ON STATUE, OPEN SAFE
  KICK VASE, HIT WINDOW WITH POKER, THROW KIPPER AT CAKE
  SPILL FLOUR, DRAW ON PORTRAIT WITH INK, WRITE BOO ON MIRROR WITH JAM
  STEP IN POND, WIPE FEET, MOP FLOOR, RUN BATH
  STOP CLOCK, SET CLOCK TO 3:15, WIND CLOCK, WAIT UNTIL 10:30
  SING, DANCE, PLAY PIANO, EAT CAKE, FEED CAT
  UNDO takes back an action
  FINISH lets the day run out, and brings the report

[today, hall]
> map
           bathroom
              | (upstairs)
  study ---- hall ---- parlour
              |           |
           kitchen ---- garden

[today, hall]
> x poker
A stout iron poker, which no safe or vase could argue with.
Just now: The poker is in the parlour.

[today, hall]
> inventory
You're carrying nothing but your notebook. Your shoes are clean.

[today, hall]
> hint
EXAMINE what shimmers, in each room. The more of tomorrow's traces you find,
the better your report, and the busier your day.

[today, hall]
> take key
Today you only look. There'll be time for that after you SLEEP.

[today, hall]
> undo
What you've seen can't be unseen.

[today, hall]
> finish
There's tomorrow to get through first. SLEEP when you're ready.

[today, hall]
> xyzzy
I don't know how to "xyzzy". HELP lists some things to try.

[today, hall]
> 
Type a command, or HELP.

[today, hall]
> sleep
TOMORROW

Nine o'clock. The house is spotless, the family is out until six, and no
criminal has turned up. It dawns on you who is going to have to do it all.

Each action takes five minutes. At noon the cat will wreck something wherever
he's loose, and just now he's in the kitchen with the cake. NOTES shows what
has to come true, HINT suggests how, and FINISH skips to the evening.

Your notebook is empty, so tomorrow is entirely free.

HALL
Black and white tiles, a doormat that stops short of saying WELCOME, and a
grandfather clock.
Lying about just now: the key and the hat.
Exits: kitchen (south), parlour (east), study (west), bathroom (up).

[9:00, hall]
> sleep
Not on duty. To let the day run out, FINISH.

[9:00, hall]
> undo
You haven't done anything yet.

[9:00, hall]

That was case 12. To try it again, start the game with --case 12.
