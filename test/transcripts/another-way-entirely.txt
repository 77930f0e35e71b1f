$ --case 12
TOMORROW'S FOOTPRINTS
Case 12: The Last of the Mings

The telegram said SOMETHING DREADFUL WILL HAVE HAPPENED TO THE VASE STOP COME
YESTERDAY. So here you are at Foregone Manor, a day early, and the evidence
has got here first.

Whatever you EXAMINE today has to be true at six tomorrow evening, even if
it's only that a thing is unharmed. Whatever you don't examine is free. When
you've seen as much as you dare, SLEEP. (HELP lists the commands.)

Three sealed photographs came with the telegram, taken tomorrow at 9:40, 10:20
and 11:15. EXAMINE PHOTO 1, 2 or 3, and that moment has to come true as well.

HALL
Black and white tiles, a doormat that stops short of saying WELCOME, and a
grandfather clock.
Lying about just now: the key and the hat.
Exits: kitchen (south), parlour (east), study (west), bathroom (up).
Tomorrow shimmers about the hall floor, the clock and the doormat.

[today, hall]
> x clock
The clock has stopped at 10:55.
* Noted, and now it has to come true. (1 clue)

[today, hall]
> x floor
There are jammy footprints on the hall floor.
* Noted, and now it has to come true. (2 clues)

[today, hall]
> west
STUDY
Great-Aunt Agatha's portrait keeps one eye on the safe and the other on the
window.
Lying about just now: the ink.
Exits: hall (east).
Tomorrow shimmers about the portrait.

[today, study]
> x portrait
The portrait has a moustache of soot.
* Noted, and now it has to come true. (3 clues)

[today, study]
> parlour
PARLOUR
Kept for best. The piano, the fireplace and the Ming vase are not on speaking
terms.
Lying about just now: the poker and the coal.
Exits: garden (south), hall (west).
Tomorrow shimmers about the parlour floor and the vase.

[today, parlour]
> x vase
The vase is smashed.
* Noted, and now it has to come true. (4 clues)

[today, parlour]
> sleep
TOMORROW

Nine o'clock. The house is spotless, the family is out until six, and no
criminal has turned up. It dawns on you who is going to have to do it all.

Each action takes five minutes. At noon the cat will wreck something wherever
he's loose, and just now he's in the kitchen with the cake. NOTES shows what
has to come true, HINT suggests how, and FINISH skips to the evening.

Has to come true by six:
  - The clock has stopped at 10:55.
  - There are jammy footprints on the hall floor.
  - The portrait has a moustache of soot.
  - The vase is smashed.

HALL
Black and white tiles, a doormat that stops short of saying WELCOME, and a
grandfather clock.
Lying about just now: the key and the hat.
Exits: kitchen (south), parlour (east), study (west), bathroom (up).

[9:00, hall]
> hint
Still to come true: The clock has stopped at 10:55.
WAIT UNTIL then in the hall, and STOP it. Or SET it with the key, which is
cheating.

[9:00, hall]
> set clock to 10:55
You unlock the clock, stop it, and shamelessly move its hands to 10:55.
* Just as you saw it: the clock.

[9:05, hall]
> south
You walk into the kitchen.
Lying about just now: the flour, the jam, the kipper and the cat.
Exits: hall (north), garden (east).

[9:10, kitchen]
> take cat
You pick up the cat.

[9:15, kitchen]
> take jam
You pick up the jam.

[9:20, kitchen]
> parlour
You walk into the hall.
You walk into the parlour.
Lying about just now: the poker and the coal.
Exits: garden (south), hall (west).

[9:30, parlour]
> take coal
You pick up the coal.

[9:35, parlour]
> put cat in piano
You put the cat in the piano. He thinks it over, and falls asleep.

[9:40, parlour]
> play piano
You play the piano, and the cat inside it takes the top part, which is too
much for the vase. Six centuries of Ming come to an end.
* Just as you saw it: the vase.

[9:45, parlour]
> study
You walk into the hall.
You walk into the study.
Lying about just now: the ink.
Exits: hall (east).

[9:55, study]
> throw coal at portrait
You throw the coal at the portrait. By a million-to-one chance, the splash of
soot is a perfect moustache.
* Just as you saw it: the portrait.

[10:00, study]
> east
You walk into the hall.
Lying about just now: the key and the hat.
Exits: kitchen (south), parlour (east), study (west), bathroom (up).

[10:05, hall]
> hint
Still to come true: There are jammy footprints on the hall floor.
SPILL some there, DANCE in it, and WIPE your FEET. You have the jam.

[10:05, hall]
> spill jam
You spread jam over the hall floor, with care. Your shoes are now jammy.

[10:10, hall]
> dance
You tango through the spilt jam until nothing is left of it but footprints.
* Just as you saw it: the hall floor.
* Every clue holds. FINISH when you're ready.

[10:15, hall]
> finish
Six o'clock. The family comes home, and you gather them in the parlour.

THE CLOSING REPORT

The clues, explained:
- The clock has stopped at 10:55.
    At 9:00: You unlock the clock, stop it, and shamelessly move its hands to
    10:55.
- The vase is smashed.
    At 9:40: You play the piano, and the cat inside it takes the top part,
    which is too much for the vase. Six centuries of Ming come to an end.
- The portrait has a moustache of soot.
    At 9:55: You throw the coal at the portrait. By a million-to-one chance,
    the splash of soot is a perfect moustache.
- There are jammy footprints on the hall floor.
    At 10:10: You tango through the spilt jam until nothing is left of it but
    footprints.

Never examined, and so nobody's business:
- The cat is in the piano.

You examined 4 details, and found 4 of tomorrow's 8 traces.
No paradoxes. Time holds. You name yourself as the culprit, and are promoted
to Inspector.

That was case 12. To try it again, start the game with --case 12.
