# Tomorrow's Footprints

A detective game for the terminal. You reach Foregone Manor a day before the incident, and its
traces are already there. Whatever you examine has to come true. Then you sleep, live the day, and
cause it all in any way you like. The closing report explains each clue by what you really did, and
lists your paradoxes.

## Playing

    stet build                     # writes tmp/main
    tmp/main                       # a random case
    tmp/main --case 12             # one of the cases, from 1 to 9999
    tmp/main --case 12 --solution  # a spoiler: one day that leaves all of its traces

Type one command on each line. `help` lists them, and `hint` helps if you're stuck. Here's a short
game of case 12, in which the detective examines two things and leaves the rest free:

    examine clock
    go to the parlour
    examine vase
    sleep
    east
    sing
    west
    wait until 10:55
    kick the clock
    finish

Its report begins:

    The clues, explained:
    - The vase is smashed.
        At 9:05: You sing an aria, and attempt the top C, which is too much for
        the vase. Six centuries of Ming come to an end.
    - The clock has stopped at 10:55.
        At 10:55: You give the clock a thoughtful kick. The clock coughs, and
        stops at 10:55.

The more of the case's traces you examine, the higher the rank you can earn. NOTES.md has the finer
rules.

## What's proved

- A detail becomes a clue just when you examine it, in its room, on the first day. No command
  removes a clue or changes what it demands.
- The paradoxes are exactly the clues that the house doesn't bear out. So an unexamined detail is
  never one, and two days that agree on the examined details have the same paradoxes.
- The event that's picked to explain a clue did change that detail to how it ended up, and nothing
  changed it afterward. If no event is picked, the detail was the same all day.
- A line that's refused changes nothing in the game, including the time.

## What's only tested

- Every one of the 9,999 cases is solved with no paradox, by examining everything and then typing
  its own day as commands. Each time a case starts, its clues are made by playing that day.
- The report prints those paradoxes and events, and traces footprints to what dirtied your shoes.
- Two traces are described in the same words only if they count as the same.
- How a line is understood, what each action does, the cat, `undo` and a few of the hints.

## The code

In src/, `manor`, `house`, `actions` and `day` are the world and its rules. `cases` makes up a day,
`notebook` judges another against it, and `report` tells the result. `vocabulary` and `commands`
read what's typed, `game` answers it, and only `main` reads or prints.
