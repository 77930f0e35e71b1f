# Tomorrow's Footprints

This is a detective game for the terminal, in which you find the evidence first and commit the crime
afterward. You reach Foregone Manor a day before the incident, and the footprints and broken china
are already there. Whatever you examine has to come true. Then you sleep, live the next day, and
cause it all in any way you like. The closing report explains each clue by what you really did,
however silly that was.

## A first game

You need the Stet toolchain. Build the game, and start it:

    stet build                     # writes tmp/main
    tmp/main                       # a random case
    tmp/main --case 12             # one of the cases, from 1 to 9999
    tmp/main --case 12 --solution  # a spoiler: one day that solves the case

Type one command on each line. `help` lists the commands, `notes` shows what has to come true, and
`hint` helps if you're stuck. To watch a short game, in which the detective examines two things and
then brings them about, paste this into your shell:

```sh
tmp/main --case 12 <<END
examine clock
go to the parlour
examine vase
sleep
east
sing
west
wait until 10:55
kick the clock
finish
END
```

Its closing report begins:

    The clues, explained:
    - The vase is smashed.
        At 9:05: You sing an aria, and attempt the top C, which is too much for
        the vase. Six centuries of Ming come to an end.
    - The clock has stopped at 10:55.
        At 10:55: You give the clock a thoughtful kick. The clock coughs, and
        stops at 10:55.

## How to play

The house has six rooms. Each has some **fittings**, which are things that stay put, such as the
clock and the vase. Some fittings, such as the teapot, are hiding places for an **item**, which is
anything that you can carry. A room's floor and its fittings are its **details**. A **trace** is a
change that tomorrow leaves on a detail, such as wet footprints or a stopped clock.

### The first day

Today you only look, for as long as you like, and you can go straight to any room. A **shimmer** is
the game's sign that a detail has a trace that you haven't examined yet, as in "Tomorrow shimmers
about the vase".

A detail that you examine becomes a **clue**: at six tomorrow evening, it has to be just as you saw
it. That goes even for a vase that you found whole, and you can't unsee it. A clue that doesn't come
true is a **paradox**. Details that you never examine are free, but the more traces you find, the
higher the rank that you can earn. When you've seen enough, type `sleep`.

### The second day

Tomorrow runs from nine until six. Each action, such as `take key` or `step in pond`, takes five
minutes, while looking, notes and hints take none. `go to garden` walks you all the way there as one
action, at five minutes a room, and dirty shoes mark the floors on the way. At noon the cat damages
one thing in the room where he's loose, unless you're carrying him or have put him away.

Nothing that's smashed, flattened or eaten can be mended. But until the report is given, `undo`
takes back your actions one at a time, with no penalty. `finish` lets the day run out, and brings
the report, which lists any paradoxes and gives your rank.

### Photographs

Each case comes with three sealed photographs, whose times the opening gives. If you dare, type
`examine photo 1`, 2 or 3 on the first day. A photograph shows one moment of tomorrow: your room,
your shoes, what you're carrying, and every detail there. Once you've opened it, that moment has to
come true as well, and even carrying something extra spoils it. The top rank, Commissioner, takes
every trace, all three photographs and no paradox.

### Two limits

- An action that reaches six brings the report and can't be undone, even if it was misread.
- A point between digits goes on the mirror as a colon, so `write 3.14` gives 3:14.

NOTES.md has the finer rules.

## What's proved

Stet's prover has shown that these rules hold for every input. The next section says what they
leave out.

**Refusals and undoing are free.** A refused line changes nothing, including the time. Looking,
examining, notes and hints take no time and move nothing. Taking back an action, even a long walk,
leaves the day exactly as it was. A line is taken for `sleep`, `finish` or `quit` only if its verb
asks for one of those, or it says to go to bed or to sleep, and any other words are among those of
"please", "the day", "to bed" and "to sleep".

**You're bound only by what you ask to see.** A detail becomes a clue just when you examine it in
its room on the first day, and nothing removes or changes a clue. The line has to have a verb for
examining, and either name that detail, or say "floor" or "all" with no direction. It can't name
another room, another fitting, an item or your shoes. A photograph binds you, for good, just when
you open it on the first day, with a line that asks for that photograph and nothing else. Opening it
makes no clues.

**Any way of getting there counts.** A clue is a paradox just if the house doesn't bear it out, so
two days that agree on the details you examined are judged alike on their clues. An opened
photograph is a paradox just if its time has come, and the camera saw a different room, different
things carried, a different stain on your shoes, or a difference in one of the room's details. The
camera sees every action begun before that time and no other, and the cat's mischief only once it
has happened. No later action changes what it saw.

**The house behaves.** An action changes details only in the room where it ends, or in those that a
long walk enters. On his turn, the cat changes one detail at most, in the room where he's loose. No
action mends what's ruined or eaten, and a hiding place holds one item at most. A long walk leaves
the house and the time as its rooms would one by one. It takes five minutes a room, and is refused
just if it would end after six.

**The right event gets the blame.** The event that explains a clue did change that detail to how it
ended up, and nothing changed it afterward. If no event explains it, it was the same all day.
Footprints can always be traced to an event that put their stain on your shoes, which were neither
cleaned nor dirtied again in between.

**A hint doesn't keep the cat from his photograph.** It never advises leaving him for later while a
photograph that shows him, carried or in a hiding place, is still due.

**The ranks are fair.** The top two take every trace and no paradox, and Commissioner takes all
three photographs too. A game with a paradox ranks below every game without one, and doing better
never ranks lower.

## What's only tested

**Reading and printing.** The proofs take on trust how a line is split into words and what each word
means. They also leave out everything that's printed, the exit codes, and whether the second day's
commands and the report make proper use of the proved rules. Tests cover these, and check the whole
games in test/transcripts word for word. Only some of the actions' stories have their wording
checked.

It's only tested that a sensible line is accepted and taken for the right command. So are the finer
refusals, such as those for a fraction, for "bath room", or for examining a fitting along with the
floor or a jar. The mirror is tried with every letter and accent in Unicode.

**Solving a case.** Each of the 9,999 cases is solved by examining everything and typing its
solution, both with no photograph opened and with all three. With none opened, each is also solved
by following one hint after another.

**What actions do.** Which actions are allowed, what they do, how long they take, the route of a
walk and the cat's turn at noon are compared with a separate model of the rules, on every case's day
and on a thousand random ones. Thousands more random days check how photographs come out, and which
events the report tells. Counting the traces, photographs and paradoxes for a rank is only tested
too.

**Hints, notes and the shimmer.** On three thousand random days, each piece of advice about a clue
works when it's typed in, and ruins no other clue for good, unless the hint warned of the cat or the
hour. The rest of what hints say of photographs and the cat is only tested, and so are what the
notes demand and what shimmers.

Three more things are checked as the game runs, and would stop it with an error: that the case's own
day can be played, that no step of a long walk is refused on the way, and that a message on the
mirror has no small letters from a to z, and no ASCII punctuation but a colon.

## The code

The modules are in src/. A module's own tests are at its end, or in a .tests file of the same name.

| Modules | What they do |
|-|-|
| `manor`, `house`, `hours` | They describe the rooms and things, their state at one moment, and times of day. |
| `actions`, `day`, `laws` | `actions`, with its parts `messes` and `damage`, says what each action does. `day` keeps the time and a diary, and `laws` has the terms for claims about both. |
| `cases` | It makes up a case by playing a day. |
| `notebook`, `photos`, `report` | The first two judge your day against what you saw, and `report` tells the result. |
| `vocabulary`, `commands` | They read a line. `commands` finds the verb, and hands the rest to one of its parts. |
| `hints`, `ways`, `cat` | `hints` puts a hint together, with advice on a clue from `ways` and a warning from `cat`. |
| `prose`, `screens`, `layout` | They put things into words, and fit those to the terminal. |
| `game`, `main` | `game` answers each line, and only `main` reads or prints. |

The parts of `commands` are in src/commands/. `examining`, `deeds`, `writing` and `times` each read
one kind of line. They rely on `mentions` for what the line names, and on `floors` for whether a
floor is a second detail. `spelling` turns an action back into a line, and `terms` is for claims.

A few test files have no module. rulebook.tests is the separate model, so to change a rule, change
it there too. misreadings.tests and camera.tests play whole games, to try misleading lines and
photographs. helpers.tests and player.tests hold what other tests share. test/run.sh plays the built
game. To check a change, run:

    stet prove --thorough
    stet test --thorough --scripts
