$ --case 12
TOMORROW'S FOOTPRINTS
Case 12: The Last of the Mings

The telegram said SOMETHING DREADFUL WILL HAVE HAPPENED TO THE VASE STOP COME
YESTERDAY. So here you are at Foregone Manor, a day early, and the evidence
has got here first.

Whatever you EXAMINE today has to be true at six tomorrow evening, even if
it's only that a thing is unharmed. Whatever you don't examine is free. When
you've seen as much as you dare, SLEEP. (HELP lists the commands.)

Three sealed photographs came with the telegram, taken tomorrow at 9:40, 10:20
and 11:15. EXAMINE PHOTO 1, 2 or 3, and that moment has to come true as well.

HALL
Black and white tiles, a doormat that stops short of saying WELCOME, and a
grandfather clock.
Lying about just now: the key and the hat.
Exits: kitchen (south), parlour (east), study (west), bathroom (up).
Tomorrow shimmers about the hall floor, the clock and the doormat.

[today, hall]
> x xyzzy in the bath room
Examine what? LOOK lists what's here.

[today, hall]
> x photo 1 in the bath room
Which photograph: 1, 2 or 3?

[today, hall]
> x vase and key
One thing at a time, please.

[today, hall]
> x vase
You'd have to be in the parlour for that.

[today, hall]
> x everything wet upstairs
For this room, just EXAMINE FLOOR or EXAMINE ALL. For another, GO there first.

[today, hall]
> x everything wet in the study
You'd have to be in the study for that.

[today, hall]
> x the hall floor and the study floor
One thing at a time, please.

[today, hall]
> x jar on the floor
One thing at a time, please.

[today, hall]
> quit the hall
That can't be taken back. If you mean it, just type QUIT.

[today, hall]
> notes
Your notebook is empty, so tomorrow is entirely free.

[today, hall]
> sleep
TOMORROW

Nine o'clock. The house is spotless, the family is out until six, and no
criminal has turned up. It dawns on you who is going to have to do it all.

Each action takes five minutes. At noon the cat will wreck something wherever
he's loose, and just now he's in the kitchen with the cake. NOTES shows what
has to come true, HINT suggests how, and FINISH skips to the evening.

Your notebook is empty, so tomorrow is entirely free.

HALL
Black and white tiles, a doormat that stops short of saying WELCOME, and a
grandfather clock.
Lying about just now: the key and the hat.
Exits: kitchen (south), parlour (east), study (west), bathroom (up).

[9:00, hall]
> set clock to 3½
Try SET CLOCK TO 3:15.

[9:00, hall]
> set vase to -3
Set what?

[9:00, hall]
> stop clock at 3
You can WAIT UNTIL 3, or SET CLOCK TO 3.

[9:00, hall]
> fill the jug upstairs
The jug never runs dry. For a flood, RUN BATH.

[9:00, hall]
> wait 10 hours
The day runs from nine in the morning until six.

[9:00, hall]
> quit
You leave tomorrow to fend for itself.

That was case 12. To try it again, start the game with --case 12.
