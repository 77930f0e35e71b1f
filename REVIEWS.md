# Reviews

## 2027-01-07, after long walks (a0b21dc)

### Bug: a hint says to leave the cat until after a photograph that needs him

Type this into `tmp/main --case 57`:

    kitchen
    x cake
    x photo 1
    sleep
    hint

**What it did.** The hint contradicts itself:

    Photograph 1 is due at 9:35, in the study. Still to come true:
      - You're carrying the cat. Your shoes are clean.
    Mind the cat, who's loose in the kitchen, and will get at the cake at noon.
    TAKE him before then. Leave that until photograph 1 has come out.

Doing as it says (`west`, `wait until 9:35`, `kitchen`, `take cat`, `finish`) fails the photograph,
and the game ends with one paradox and a fine.

**The right answer.** It shouldn't say to leave him, since the photograph can only come true if he's
taken first. `south`, `take cat`, `study`, `wait until 9:35`, `finish` ends with no paradox. Rule 8 in
NOTES.md says that a hint's advice can be followed and ruins no other clue for good. The wording does
match the line there that begins "While a photograph is due", but that line is meant to protect the
photograph, and overlooks one that shows him carried.

**How often.** With every detail examined and all three photographs opened, 887 of the 9,999 cases
give this advice at nine o'clock though a photograph shows him carried. In case 13, it's the third.

### For the owner to decide

- **A misread last action can't be undone.** Rule 6 excuses a misreading because `undo` takes it
  back, but an action that reaches six brings the report at once. In case 57, type `kitchen`,
  `x cake`, `sleep`, `south`, `take cat`, `wait until 5:55`, `knock the jam off the cake`. The cake
  is squashed, and the game ends with a paradox. Long walks can do this from 5:45: in the hall at
  5:50, `go out of the garden` walks to the garden and ends the game.
- **A few lines bind, for good, a detail that wasn't meant.** In the bathroom, `examine the writing
  on the floor` binds the mirror, and `examine the bath room floor` the bath. In the parlour,
  `examine all the Ming` binds the whole room. `x photo (-2)` opens photograph 2. And `x clock and
  floor` binds just the clock, with no word about the floor.
- **Some messages are mangled on the mirror.** `write नमस्ते` gives नमस त, `write İstanbul` gives
  I STANBUL, and `write 3.14` gives 3:14. No case's clue is affected.

### Tried, with nothing found

- All 9,999 solutions, with everything examined and opened. Each makes a Commissioner.
- 4,000 random days, each played with long walks, room by room, and with every walk undone and
  repeated. The reports were the same, told only of actions that were played, and added up.
- A long walk through noon at an odd minute, its undo, and walks that end at 6:00 and at 6:01.
- Nearly every Unicode character on the mirror, invalid UTF-8, CR LF, no last newline, wrong
  options, and the game's own output as its input.
- A 5 MB word, an 80 MB line, and 100,000 walks and undos. None took over two seconds.
