# Notes

## Open questions
- **Does rule 14 reach the mirror?** `write -5` gives 5, and `write 1½` gives 1. Here a message isn't taken for a number, and its punctuation is dropped as ever.
- **Should "examine the mess on my hands", or "on me", be refused?** Those are neither items nor shoes, so here the line binds the floor.

## Rules that must always hold
1. Every case can be solved, with every detail examined and all three photographs opened. Its clues come from a day that I could really play, by typing ordinary commands.
2. Any day that leaves the traces I saw, and bears out the photographs I opened, counts as much as any other, however I went about it.
3. A detail that I never examined can't cause a paradox, except at the moment of an opened photograph that shows it. A photograph that I never opened can't cause one.
4. Every clue that I examined has to come true, just as I saw it. If one doesn't, the report lists it as a paradox.
5. The report explains each clue by what really happened on my day, and never by something that I took back or that was later covered up. For a photograph, that goes up to its moment.
6. A command that's refused or misunderstood costs me nothing: no time passes and nothing changes. A misread action that `undo` takes back doesn't break this rule, and nor does one that reaches six, though it can't be undone.
7. A line makes clues only of the details that it names, in the room that I'm in.
8. A hint's advice can be followed when it's given, and ruins no other clue for good. If the cat or six o'clock may get in the way, the hint says so.
9. A photograph is judged by its own moment alone. Any way of getting there counts, and nothing afterward can mend or spoil it, except `undo`.
10. A long walk leaves the same footprints, and ends at the same time, as its rooms typed one by one.
11. One `undo` after a walk puts everything back as it was before I set out.
12. A hint never tells me to leave the cat until after a photograph that shows him.
13. A line that names a detail along with an item or my shoes binds nothing.
14. A fraction or a negative number is never taken for a whole number.

## Other rules
- The details are each room's floor and fittings. Where a loose item lies is never a clue, but what's in, on or under a fitting is.
- A clue is just what its sentence says, such as the stain of the footprints, the minute on the clock, or the words on the mirror. Capitals and punctuation in a message don't count.
- Seeing that nothing happened is a clue too: a vase that was examined and found whole has to be whole at the end of the day.
- A detail's clue has to be true at six. A trace that was made and then wiped away doesn't count, and a mess that was cleaned up in time does no harm.
- On the first day, a shimmer marks each unexamined detail that the case changes. Neither the shimmer nor the opening telegram binds anything.
- The first day has no time limit, and the detective can go straight to any room, but can't touch anything or unsee a clue. Examining on the second day binds nothing.
- A line that would make a clue is refused if it names another room, or gives a direction along with a floor or "all", as in "examine the floor upstairs" or "look down at the floor". "The path" is always the garden's.
- A line that names the floor and then a fitting near it, as in "the footprints around the pond", is refused. A mess that's on a fitting means that fitting.
- On either day, examining a detail together with another detail, an item or my shoes is refused, even in "examine the ruby in the safe" or "open the piano with the poker". Water, mud and soot count as items, and so does a bottle, jar, sack or bag. "The mess on the vase" is one detail, and so are prints or a puddle there, but "the floor", "the ground" and "the tiles" are always a second.
- Examining is refused if the line has "bath room" as two words, or if it would take in the whole room but has a describing word, as in "examine everything wet".
- `open` or `unlock` examines any hiding place but the safe. `crack` and `force` only open the safe, and never examine anything, even a photograph.
- Word order mostly doesn't count: in an action with an item and a fitting, the item is used on the fitting. So "knock the jam off the cake" squashes the cake with the jam.
- A message is all that's left once the mirror and the pigment are taken out, so "write sorry on the wall" writes SORRY ON THE WALL.
- An accent or vowel sign stays with its letter and never splits a word, and nor does a zero-width joiner or non-joiner. One that has no letter is dropped, and so is an invisible one at the end of a word.
- An action is refused if it's aimed at another room or in a direction, and a walk if it names two places to go. Stamping on a fitting is stepping in it, and stepping around one is refused.
- `sleep`, `finish` and `quit` can't be taken back, so they're refused if the line speaks of anything else, as in "quit the hall".
- The second day runs from 9:00 to 6:00. An action happens at the time shown and takes five minutes. Looking, notes and hints take none.
- A wait, a photograph or a setting of the clock is refused if a number has a minus sign, any dash or a point just before it, even in "photo-2" or "-(2)", or if the line has a numeral other than 0 to 9, such as ½. A point between digits is a colon, so "wait 2.25" waits until 2:25.
- A walk to a room that isn't next door is one action, and takes five minutes for each room entered. It goes the shortest way, and by the kitchen if the parlour would be as short. It's refused if it would end after six, though a step next door, like any other action, can be begun until 5:59.
- A long walk tells each room on a line of its own, with the cat's mischief in its turn, and then what's lying about and the exits for the last room. The starred remarks come once, at the end, and compare before the walk with after it.
- An item can be used if it's carried or lying in the room. There's no limit on what's carried, a hiding place holds one item, and ink, jam and the like never run out.
- Dirty shoes mark the next two floors. New footprints replace old ones. A spill dirties the shoes of whoever makes it or walks in, and stays until it's mopped, covered by another or danced into footprints.
- The report traces footprints to the last thing that dirtied the shoes. A dance in a spill counts as that, so it explains its own footprints. Of a long walk, it tells just the sentence for the room that matters, at the time when that room's five minutes began.
- A trace isn't covered up by another that's just like it. If wet footprints are trodden over with wet footprints, the report tells of the first.
- Standing in the pond or the bath wets the shoes. The fireplace gives soot, the begonias mud and the cake jam, and those last two are flattened. Running the bath floods the floor.
- Ink, jam and the like leave a moustache on the portrait, and a spill if they're spread on anything else. The mop cleans floors, the portrait and the mirror, and the jug rinses the last two.
- A kick or something hard breaks glass or stops the clock, and anything squashes the cake or the begonias. The key, hat, flour, kipper and duck are soft. Singing breaks the room's glass, and so does playing the piano with something in it.
- What's thrown at an empty hiding place lands in it, unless that's the safe. The cat can't be thrown, but if he's at hand he follows a thrown kipper, as a hard blow.
- What's smashed, flattened or eaten can't be mended. `undo` takes back the second day's actions one at a time, with no penalty, until the report is given.
- The clock can be stopped by hand or by a blow. With the key, it can be set to any time or started again.
- At noon the cat damages one thing in the room where he's loose, even if the day was finished earlier: he stops the clock, breaks the window, vase or mirror, nibbles the cake, or flattens the begonias. He does nothing if he's carried or put away.
- Once every opened photograph has come out right, a hint is about one unmet clue, with floors last. If the cat is set to spoil any clue, it says to take him, or to undo until there's time to. After 5:10 it warns that time may run out. Following it may undo another clue that can be made again, such as a clean floor.
- The rank depends only on the number of paradoxes, how many of the case's traces were examined, and how many photographs were opened. Three paradoxes or more is a disgrace, and one or two bring a fine. With none, finding every trace makes a Chief Inspector, or a Commissioner with all three photographs. At least half makes an Inspector, and fewer a Constable. Finding none earns a rebuke, unless a photograph was opened, which makes a Constable.
- Each case has three sealed photographs, whose times the opening gives. If its solution has N lines, photograph K is taken at the time shown after the first K×N/4, rounded down. It shows my room, what `inventory` says, and every detail of that room.
- On the first day, in any room, `examine photo 2` opens a photograph and binds it for good. "Photograph" will do, and so will `look at`, `open` or any other verb for examining. The line is refused unless 1, 2 or 3 follows, with no other words but "at", "the", "my", "sealed", "number" and "please". `examine all` opens none. On the second day I can look again at an opened one, and the rest stay sealed.
- A photograph binds only its own moment. Its details don't become six o'clock clues, stop shimmering or count as traces found.
- At a photograph's time I have to be in its room, with every sentence true, so carrying something extra spoils it. The camera sees every action begun before that time, and none begun at it or later. For this, and for the report on it, each room of a long walk counts as an action, so it sees just the rooms whose five minutes had begun. It sees the cat's mischief only if its time is noon or later.
- The action that reaches or passes a photograph's time says how it came out, and undoing that action makes it due again. `finish` counts as a wait until six, and the report may tell it as one, but only the report says how its photographs came out.
- `notes`, and the list at dawn, end with the opened photographs in order: whole while due, and then just how each came out. Until one has come out right, nothing says that every clue holds or that tomorrow is free.
- If a photograph has failed, a hint names the earliest and says to undo. Otherwise, while any is due, it lists what isn't yet true of the earliest, and adds only a warning if the cat is set to spoil a clue or an opened photograph. The first day's hint never speaks of photographs.
- If the cat can't be reached before noon, the warning about him says to undo. Otherwise, if a due photograph shows him, carried or in a hiding place of its room, it says that he's needed for the earliest that does. It says to take him if that's the next one due, and else that taking him may spoil an earlier one.
- While photographs are due and none shows the cat, a hint says to take him only if he can still be reached after the last one that's due, and adds that it should be left until then. If he can only be reached sooner, it says that taking him may spoil a photograph.
- The report explains a photograph that came out right by my last action before it, and by the events that it would have told for its details had the day ended then, each once and in order. A failed one is one paradox, listed after the others, with the room that I was in if that was wrong, or else each sentence that differed. If I opened any, the tally says how many.
- `quit`, or the end of the input, ends the game with no report and exit code 0. Nothing is saved. A wrong option or unreadable input exits with 2.
