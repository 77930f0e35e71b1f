# Tomorrow's Footprints

A detective game for the terminal. You reach Foregone Manor a day before the incident, and its
traces are already there. Whatever you examine has to come true. Then you sleep, live the day, and
cause it all in any way you like. The closing report explains each clue by what you really did, and
lists your paradoxes.

## Playing

    stet build                     # writes tmp/main
    tmp/main                       # a random case
    tmp/main --case 12             # one of the cases, from 1 to 9999
    tmp/main --case 12 --solution  # a spoiler: one day that leaves all of its traces

Type one command on each line. `help` lists them, and `hint` helps if you're stuck. Here's a short
game of case 12, in which the detective examines two things and leaves the rest free:

    examine clock
    go to the parlour
    examine vase
    sleep
    east
    sing
    west
    wait until 10:55
    kick the clock
    finish

Its report begins:

    The clues, explained:
    - The vase is smashed.
        At 9:05: You sing an aria, and attempt the top C, which is too much for
        the vase. Six centuries of Ming come to an end.
    - The clock has stopped at 10:55.
        At 10:55: You give the clock a thoughtful kick. The clock coughs, and
        stops at 10:55.

On the second day, `go to garden` walks you all the way there, at five minutes a room, and dirty
shoes mark the floors on the way. One `undo` takes back the whole walk.

The more of the case's traces you examine, the higher the rank you can earn.

If you dare, `examine photo 1`, 2 or 3 on the first day. Each photograph shows a moment of tomorrow:
your room, what you're carrying, and every detail there. Once it's opened, that moment has to come
true as well. The top rank, Commissioner, takes all three. NOTES.md has the finer rules.

There are two limits to know of:

- An action that reaches six brings the report and can't be undone, even if it was misread.
- A point between digits goes on the mirror as a colon, so `write 3.14` gives 3:14.

## What's proved

These rules share three gaps, which are only tested: how a line is split into words and what each
word means, that the second day's commands and the report use these rules, and all that's printed.

### Commands

- A line that's refused changes nothing in the game, including the time. Looking, examining, notes
  and hints take no time and move nothing. That a sensible line is accepted is only tested.
- A line is taken for `sleep`, `finish` or `quit` only if no word follows its verb but "please" and
  those of "the day", "to bed" and "to sleep". That other verbs aren't taken for them is only tested.

### Clues

- A detail becomes a clue just when you examine it, in its room, on the first day. No command
  removes a clue or changes what it demands.
- A typed line makes a clue only if it has a verb for examining, names that detail (or says "floor"
  or "all", with no direction), and names no other room, no other fitting, no item and not your
  shoes. It's only tested that a line is refused for naming a floor or a jar as well, for "bath
  room", or for a describing word with "all", and that `crack` and `force` never examine.
- Photographs aside, the paradoxes are exactly the clues that the house doesn't bear out. So an
  unexamined detail is never one, and two days that agree on the examined details have the same ones.

### Photographs

- A photograph has to come true just when you've opened it on the first day, and it can't be sealed
  again. Opening it makes no clue of its details.
- A typed line opens one only if it has a verb for examining, and then just "photo" or "photograph"
  and that number, apart from words such as "the" and "please".
- A photograph is judged once its time has come. It's right just if the camera sees you in its room,
  with the same things carried, the same stain on your shoes, and every detail there as it shows.
  Those that you opened and that failed are paradoxes, and no others are.
- The camera sees every action begun before its time and no other. Each room of a long walk counts
  by itself, and the cat's mischief shows only once it has happened. No later action changes what the
  camera saw. That the cat strikes at noon, and when a walk's later rooms begin, are only tested.
- The warning about the cat never advises leaving him for later while a photograph that shows him,
  carried or in a hiding place, is still due. Which photograph it names is only tested.

### The second day

- An action changes details only in the room where it ends, or on a long walk, in the rooms that it
  enters. On his turn, the cat changes one detail at most, in the room where he's loose.
- No action mends what's smashed, flattened or eaten. A hiding place holds one item at most.
- A long walk leaves the house, footprints and all, as the rooms of its route do one by one, and ends
  at the same time. It takes five minutes a room, and is refused just if it would end after six.
  Which route it takes, and that this leads where you asked, are only tested.
- Taking back an action leaves the day exactly as it was before, even after a long walk.

### The report

- The event that explains a clue did change that detail to how it ended up, and nothing changed it
  afterward. If no event explains it, the detail was the same all day.
- Footprints can always be traced to an event that dirtied your shoes with their stain, and the
  shoes were neither cleaned nor dirtied again in between. Which actions dirty them is only tested.
- The top two ranks take every trace and no paradox, and Commissioner all three photographs too.
  Any paradox ranks below every game without one, and doing better never ranks lower. Counting the
  traces, photographs and paradoxes for it is only tested.

## What's only tested

- Every one of the 9,999 cases is solved with no paradox, by examining everything and then typing
  its own day as commands, both with no photograph opened and with all three.
- Which actions are allowed, what each does, the time it takes, and the cat's turn at noon agree
  with a separate model of the rules, src/rulebook.tests. That's tried on every case's day, and on
  a thousand random days with `undo`.
- The report prints those paradoxes and ranks, and on a thousand random days it tells just the
  events that the model blames. Only some of the actions' stories have their wording checked.
- Every case's photographs show the moments that the model gives. On two thousand random days with
  `undo`, they come out as the model says, and the report tells just the events that it blames.
  Twenty whole games, in test/transcripts, are checked word for word.
- What hints and notes say of photographs. The advice to take the cat is tried from every room
  before noon, and doesn't cost the photograph that's due, if he's loose at that moment. On five
  hundred random days, it names the earliest due photograph that shows him.
- In five hundred cases, the case's own day meets every demand that the notes make at dawn.
- A wait, a photograph or a setting of the clock is refused for a fraction or a negative number.
- Every accent and vowel sign in Unicode stays with its letter on the mirror, and splits no word.
- On three thousand random days, each piece of advice about a clue works when it's typed in, and
  ruins no other clue for good, unless the cat or the hour gets in the way and the hint warned of
  that.
- With every detail examined and no photograph opened, every case is solved by following one hint
  after another from nine o'clock, seeing to the cat first and taking the first way that's
  offered.
- Two traces are described in the same words only if they count as the same.
- How a line is understood as an action, the shimmer, and the exit codes.

## What's checked at run time

- Each time a case starts, its clues are made by playing its day. If an action were refused, the
  game would stop with an error.
- If a step of a long walk were refused on the way, the game would stop with an error.
- A message on the mirror has no small letters or punctuation, apart from a colon.

## The code

In src/, `manor`, `house`, `actions` and `day` are the world and its rules, and `laws` has the terms
for claims about them. `cases` makes up a day, `notebook` and `photos` judge another against it, and
`report` tells the result. `vocabulary` and `commands` read what's typed, `game` answers it with the
help of `hints`, and only `main` reads or prints. To change a rule, change rulebook.tests too.
