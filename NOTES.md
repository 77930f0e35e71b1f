# Notes

## Rules that must always hold
1. Every case can be solved, with every detail examined and all three photographs opened. Its clues come from a day that I could really play, by typing ordinary commands.
2. Any day that leaves the traces I saw, and bears out the photographs I opened, counts as much as any other, however I went about it.
3. A detail that I never examined can't cause a paradox, except at the moment of an opened photograph that shows it. A photograph that I never opened can't cause one.
4. Every clue that I examined has to come true, just as I saw it. If one doesn't, the report lists it as a paradox.
5. The report explains each clue by what really happened on my day, and never by something that I took back or that was later covered up. For a photograph, that goes up to its moment.
6. A command that's refused or misunderstood costs me nothing: no time passes and nothing changes. A misread action that `undo` takes back doesn't break this rule, and nor does one that reaches six, though it can't be undone.
7. A line makes clues only of the details that it names, in the room that I'm in.
8. A hint's advice can be followed when it's given, and ruins no other clue for good. If the cat or six o'clock may get in the way, the hint says so.
9. A photograph is judged by its own moment alone. Any way of getting there counts, and nothing afterward can mend or spoil it, except `undo`.
10. A long walk leaves the same footprints, and ends at the same time, as its rooms typed one by one.
11. One `undo` after a walk puts everything back as it was before I set out.
12. A hint never tells me to leave the cat until after a photograph that shows him.
13. A line that names a detail along with an item or my shoes binds nothing.
14. A fraction or a negative number is never taken for a whole number.

## Other rules

### Clues
- A clue is just what its sentence says, such as the stain of the footprints, the minute on the clock, or the words on the mirror. Where a loose item lies is never a clue, but what's in, on or under a fitting is.
- Only six o'clock counts for a clue. A trace that was made and then wiped away is no use, and a mess that was cleaned up in time does no harm.
- Nothing is bound by the shimmer, by the opening telegram, or by examining on the second day.

### Examining
- On either day, examining a detail together with another detail, an item or my shoes is refused, even in "examine the ruby in the safe" or "open the piano with the poker". Water, mud and soot count as items, and so does a bottle, jar, sack or bag.
- A mess, prints or a puddle means the floor, even in "the mess on my hands", unless it's on a fitting, when it means that fitting. So "the mess on the vase" is one detail, and "the footprints around the pond" are two. Along with a fitting, "the floor", "the ground" and "the tiles" are always a second.
- A line that would make a clue is refused if it names another room, or gives a direction along with a floor or "all", as in "examine the floor upstairs" or "look down at the floor". "The path" is always the garden's.
- Examining is refused if the line has "bath room" as two words, or if it would take in the whole room but has a describing word, as in "examine everything wet".
- `open` or `unlock` examines any hiding place but the safe. `crack` and `force` only open the safe, and never examine anything, even a photograph.

### Reading other lines
- Word order mostly doesn't count: in an action with an item and a fitting, the item is used on the fitting. So "knock the jam off the cake" squashes the cake with the jam.
- An action is refused if it's aimed at another room or in a direction, or if it names the floor and then a fitting near it. A walk is refused if it names two places to go. Stamping on a fitting is stepping in it, and stepping around one is refused.
- `sleep`, `finish` and `quit` can't be taken back, so they're refused if the line speaks of anything else, as in "quit the hall".
- A wait, a photograph or a setting of the clock is refused if a number has a minus sign, any dash or a point just before it, even in "photo-2" or "-(2)", or if the line has a numeral other than 0 to 9, such as ½. A point between digits is a colon, so "wait 2.25" waits until 2:25.

### Messages on the mirror
- A message is all that's left of the line once the mirror and the pigment are taken out, so "write sorry on the wall" writes SORRY ON THE WALL.
- Capitals and punctuation don't count. A message isn't a number, so `write -5` gives 5, and `write 1½` gives 1.
- An accent or vowel sign stays with its letter and never splits a word, and nor does a zero-width joiner or non-joiner. One that has no letter is dropped, and so is an invisible one at the end of a word.

### Time and long walks
- An action happens at the time shown, and can be begun until 5:59. But a long walk, which is one to a room that isn't next door, is refused if it would end after six.
- A long walk goes the shortest way, and by the kitchen if the parlour would be as short.
- It tells each room on a line of its own, with the cat's mischief in its turn, and then what's lying about and the exits for the last room. The starred remarks come once, at the end, and compare before the walk with after it.
- For the camera and the report, each of its rooms is an action of its own, begun when that room's five minutes began. So the report tells just the sentence for the room that matters.

### Items and damage
- An item can be used if it's carried or lying in the room. There's no limit on what's carried, and ink, jam and the like never run out.
- A kick or something hard breaks glass or stops the clock, and anything squashes the cake or the begonias. The key, hat, flour, kipper and duck are soft. Singing breaks the room's glass, and so does playing the piano with something in it.
- What's thrown at an empty hiding place lands in it, unless that's the safe. The cat can't be thrown, but if he's at hand he follows a thrown kipper, as a hard blow.
- The clock can also be stopped by hand. With the key, it can be set to any time or started again.
- The cat has his turn at noon even if the day was finished earlier. Depending on the room, he stops the clock, breaks the window, vase or mirror, nibbles the cake, or flattens the begonias.

### Messes
- Standing in the pond or the bath wets the shoes. The fireplace gives soot, the begonias mud and the cake jam, and those last two are flattened.
- Dirty shoes mark the next two floors, and new footprints replace old ones.
- Ink, jam and the like leave a moustache on the portrait, and a spill if they're spread on anything else. Running the bath floods the floor.
- A spill dirties the shoes of whoever makes it or walks in, and stays until it's mopped, covered by another or danced into footprints.
- The mop cleans floors, the portrait and the mirror, and the jug rinses the last two.

### Photographs
- If a case's solution has N lines, photograph K is taken at the time shown after the first K×N/4, rounded down.
- A photograph can be opened in any room, as "photo" or "photograph", by `look at`, `open` or any other verb for examining. The line is refused unless 1, 2 or 3 follows, with no other words but "at", "the", "my", "sealed", "number" and "please". On the second day I can look again at an opened one, and the rest stay sealed.
- Opening a photograph doesn't stop its details from shimmering, or count them as traces found.
- The action that reaches or passes a photograph's time says how it came out, and undoing that action makes it due again. `finish` counts as a wait until six, and the report may tell it as one, but only the report says how its photographs came out.
- `notes`, and the list at dawn, end with the opened photographs in order: whole while due, and then just how each came out. Until each has come out right, nothing says that every clue holds or that tomorrow is free.

### Hints
- On the first day, a hint speaks only of whether anything still shimmers.
- On the second, if a photograph has failed, a hint names the earliest and says to undo. Otherwise, while any is due, it lists what isn't yet true of the earliest.
- Once every opened photograph has come out right, a hint is about one unmet clue, with floors last, and after 5:10 it warns that time may run out. Following it may undo another clue that can be made again, such as a clean floor.
- Unless a photograph has failed, a hint also warns if the cat is set to spoil a clue or an opened photograph. The first of these that fits gives its advice:
  - If he can't be reached before noon, it says to undo until there's time.
  - If a due photograph shows him, carried or in a hiding place of its room, it says that he's needed for the earliest that does. It says to take him if that's the next one due, and else that taking him may spoil an earlier one.
  - If no photograph is due, it says to take him.
  - If he can still be reached after the last one that's due, it says to take him, but to leave that until then.
  - Otherwise it says that taking him may spoil a photograph.

### The report and the rank
- The report traces footprints to the last thing that dirtied the shoes. A dance in a spill counts as that, so it explains its own footprints.
- A trace isn't covered up by another that's just like it. If wet footprints are trodden over with wet footprints, the report tells of the first.
- A photograph that came out right is explained by my last action before it, and by the events that the report would have told for its details had the day ended then, each once and in order. A failed one is one paradox, listed after the others, with the room that I was in if that was wrong, or else each sentence that differed. If I opened any, the tally says how many.
- The rank depends only on the number of paradoxes, how many of the case's traces were examined, and how many photographs were opened. Three paradoxes or more is a disgrace, and one or two bring a fine. With none, finding every trace makes a Chief Inspector, or a Commissioner with all three photographs. At least half makes an Inspector, and fewer a Constable. Finding none earns a rebuke, unless a photograph was opened, which makes a Constable.

### Leaving the game
- `quit`, or the end of the input, ends the game with no report and exit code 0. Nothing is saved. A wrong option or unreadable input exits with 2.
