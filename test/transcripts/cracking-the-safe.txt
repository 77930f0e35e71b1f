$ --case 2
TOMORROW'S FOOTPRINTS
Case 2: The Affair of the Wandering Ruby

The telegram said SOMETHING DREADFUL WILL HAVE HAPPENED TO THE SAFE STOP COME
YESTERDAY. So here you are at Foregone Manor, a day early, and the evidence
has got here first.

Whatever you EXAMINE today has to be true at six tomorrow evening, even if
it's only that a thing is unharmed. Whatever you don't examine is free. When
you've seen as much as you dare, SLEEP. (HELP lists the commands.)

Three sealed photographs came with the telegram, taken tomorrow at 9:35, 10:15
and 11:35. EXAMINE PHOTO 1, 2 or 3, and that moment has to come true as well.

HALL
Black and white tiles, a doormat that stops short of saying WELCOME, and a
grandfather clock.
Lying about just now: the key and the hat.
Exits: kitchen (south), parlour (east), study (west), bathroom (up).
Tomorrow shimmers about the hall floor, the clock and the doormat.

[today, hall]
> west
STUDY
Great-Aunt Agatha's portrait keeps one eye on the safe and the other on the
window.
Lying about just now: the ink.
Exits: hall (east).
Tomorrow shimmers about the safe and the portrait.

[today, study]
> x safe
There is nothing in the safe.
* Noted, and now it has to come true. (1 clue)

[today, study]
> x window
The window is whole.
* Noted, and now it has to come true. (2 clues)

[today, study]
> sleep
TOMORROW

Nine o'clock. The house is spotless, the family is out until six, and no
criminal has turned up. It dawns on you who is going to have to do it all.

Each action takes five minutes. At noon the cat will wreck something wherever
he's loose, and just now he's in the kitchen with the cake. NOTES shows what
has to come true, HINT suggests how, and FINISH skips to the evening.

True now, and has to be true at six:
  - The window is whole.
Has to come true by six:
  - There is nothing in the safe.

HALL
Black and white tiles, a doormat that stops short of saying WELCOME, and a
grandfather clock.
Lying about just now: the key and the hat.
Exits: kitchen (south), parlour (east), study (west), bathroom (up).

[9:00, hall]
> hint
Still to come true: There is nothing in the safe.
First OPEN the safe, with the key or the poker.

[9:00, hall]
> west
You walk into the study.
Lying about just now: the ink.
Exits: hall (east).

[9:05, study]
> take ruby
The safe is locked. You could OPEN it with the key, or less nicely with the
poker.

[9:05, study]
> open safe
You'd need the key, or else the poker.

[9:05, study]
> parlour
You walk into the hall.
You walk into the parlour.
Lying about just now: the poker and the coal.
Exits: garden (south), hall (west).

[9:15, parlour]
> take poker
You pick up the poker.

[9:20, parlour]
> study
You walk into the hall.
You walk into the study.
Lying about just now: the ink.
Exits: hall (east).

[9:30, study]
> crack the safe
You reason with the safe, using the poker, until the lock gives way.

[9:35, study]
> hint
Still to come true: There is nothing in the safe.
First TAKE the ruby, which is there now.

[9:35, study]
> take ruby
You help yourself to the ruby in the safe.
* Just as you saw it: the safe.
* Every clue holds for now, but the cat is loose in the kitchen, and noon is
still to come.

[9:40, study]
> sing
You sing an aria, and attempt the top C, which is too much for the window. The
window leaves its frame, in instalments.
* Time creaks. That's not how you saw the window.

[9:45, study]
> hint
Still to come true: The window is whole.
There's no mending that, unless you UNDO your way back.

[9:45, study]
> undo
On reflection, you never did that. It's 9:40 again.

[9:40, study]
> finish
Six o'clock. The family comes home, and you gather them in the parlour.

THE CLOSING REPORT

The clues, explained:
- There is nothing in the safe.
    At 9:35: You help yourself to the ruby in the safe.

True because you left well alone:
- The window is whole.

Never examined, and so nobody's business:
- Somebody has been eating the cake.

You examined 2 details, and found 1 of tomorrow's 10 traces.
No paradoxes. Time holds, though you didn't lean on it much. You remain a
Constable.

That was case 2. To try it again, start the game with --case 2.
