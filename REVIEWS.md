# Reviews

## 2027-01-07, after long walks (a0b21dc)

### Bug: a hint says to leave the cat until after a photograph that needs him

Type this into `tmp/main --case 57`:

    kitchen
    x cake
    x photo 1
    sleep
    hint

**What it did.** The hint contradicts itself:

    Photograph 1 is due at 9:35, in the study. Still to come true:
      - You're carrying the cat. Your shoes are clean.
    Mind the cat, who's loose in the kitchen, and will get at the cake at noon.
    TAKE him before then. Leave that until photograph 1 has come out.

Doing as it says (`west`, `wait until 9:35`, `kitchen`, `take cat`, `finish`) fails the photograph,
and the game ends with one paradox and a fine.

**The right answer.** It shouldn't say to leave him, since the photograph can only come true if he's
taken first. `south`, `take cat`, `study`, `wait until 9:35`, `finish` ends with no paradox. Rule 8 in
NOTES.md says that a hint's advice can be followed and ruins no other clue for good. The wording does
match the line there that begins "While a photograph is due", but that line is meant to protect the
photograph, and overlooks one that shows him carried.

**How often.** With every detail examined and all three photographs opened, 887 of the 9,999 cases
give this advice at nine o'clock though a photograph shows him carried. In case 13, it's the third.

### For the owner to decide

- **A misread last action can't be undone.** Rule 6 excuses a misreading because `undo` takes it
  back, but an action that reaches six brings the report at once. In case 57, type `kitchen`,
  `x cake`, `sleep`, `south`, `take cat`, `wait until 5:55`, `knock the jam off the cake`. The cake
  is squashed, and the game ends with a paradox. Long walks can do this from 5:45: in the hall at
  5:50, `go out of the garden` walks to the garden and ends the game.
- **A few lines bind, for good, a detail that wasn't meant.** In the bathroom, `examine the writing
  on the floor` binds the mirror, and `examine the bath room floor` the bath. In the parlour,
  `examine all the Ming` binds the whole room. `x photo (-2)` opens photograph 2. And `x clock and
  floor` binds just the clock, with no word about the floor.
- **Some messages are mangled on the mirror.** `write नमस्ते` gives नमस त, `write İstanbul` gives
  I STANBUL, and `write 3.14` gives 3:14. No case's clue is affected.

### Tried, with nothing found

- All 9,999 solutions, with everything examined and opened. Each makes a Commissioner.
- 4,000 random days, each played with long walks, room by room, and with every walk undone and
  repeated. The reports were the same, told only of actions that were played, and added up.
- A long walk through noon at an odd minute, its undo, and walks that end at 6:00 and at 6:01.
- Nearly every Unicode character on the mirror, invalid UTF-8, CR LF, no last newline, wrong
  options, and the game's own output as its input.
- A 5 MB word, an 80 MB line, and 100,000 walks and undos. None took over two seconds.

## 2027-01-07, a second look (15866fc)

The code is the same as in the review above, so its bug is still open.

### Bug: the notes say that a detail "has to stay so" when a photograph needs it changed

Type this into `tmp/main --case 169`:

    x doormat
    x photo 1
    sleep

**What it did.** The list at dawn, and `notes`, make two demands that can't both be met:

    True now, and has to stay so:
      - There is nothing under the doormat.
    Photograph 1 shows you in the hall at 9:20.
      - You're carrying nothing but your notebook. Your shoes are clean.
      - The hall floor is clean.
      - The clock is ticking.
      - The jam is under the doormat.

The case looks impossible. Leaving the doormat alone, as told, fails the photograph and brings a
paradox and a fine.

**The right answer.** It shouldn't say that the doormat has to stay empty. By NOTES.md, a clue only
has to be true at six, and here every winning day has to fill the doormat and empty it again.
`south`, `take jam`, `north`, `put jam under doormat`, `take jam`, `finish` ends with no paradox.
The owner's cases have this heading word for word, but no photograph contradicts it in them.

**How often.** With every detail examined and all three photographs opened, the list at dawn
contradicts itself in 237 of the 9,999 cases, always about a hiding place.

### Bug: a hint also says to leave the cat when a photograph shows him in a hiding place

This is akin to the first review's bug, but no photograph here shows him carried, so a fix for just
that would miss it. Type this into `tmp/main --case 107`:

    kitchen
    x cake
    x photo 1
    sleep
    hint

**What it did.**

    Photograph 1 is due at 10:15, in the parlour. Still to come true:
      - The cat is in the piano.
    Mind the cat, who's loose in the kitchen, and will get at the cake at noon.
    TAKE him before then. Leave that until photograph 1 has come out.

Doing as it says (`east`, `wait until 10:15`, `kitchen`, `take cat`, `finish`) fails the photograph.

**The right answer.** By rule 8 it shouldn't say to leave him, since he has to be taken to get into
the piano. `south`, `take cat`, `parlour`, `put cat in piano`, `finish` ends with no paradox.

**How often.** With everything examined and opened, 85 cases do this at nine o'clock, on top of the
887 above. Another is case 346, where it's the third photograph.

### For the owner to decide

- **More lines bind, for good, a detail that wasn't meant.** On the first day, `examine the prints
  on the poker` and `x the mess on my shoes` bind the room's floor. `crack the teapot` and `force
  the piano` bind those, where other attempts to touch things are refused.
- **A fraction in a wait is misread.** At 9:00, `wait .5 hours` waits until 2:00, and `wait 1½
  hours` until 10:00. `undo` takes these back, unless they reach six.

### Tried, with nothing found

- 2,000 games of 1,100 random lines, made from the game's own words. None crashed or printed a line
  that was too wide, and each had the same report once the lines that did nothing were left out.
- 21,000 random ways of asking to walk, against a build from before long walks (57a858b). Each
  answer was the same, or else the old refusal had become a walk along just the route that it named.
- The owner's 13 cases, through the built program.
- Play on a real terminal and through pipes, with a line sent in pieces, Ctrl-D, Ctrl-C, a stop and
  resume, non-blocking or closed input, a byte-order mark and NUL bytes. Output to a full disk ends
  the game with a message and exit code 101.

## Since those reviews

Their three bugs are fixed, and the owner has decided the rest. README.md gives the two limits that
stay.
