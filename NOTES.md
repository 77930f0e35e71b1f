# Notes

## Open questions
- **Does seeing that nothing happened count as a clue?** SPEC.md doesn't say. Here it does: a vase that was examined and found whole has to be whole at the end of the day.
- **When does a clue have to be true?** Here, at six in the evening, when the day ends. A trace that was made and then wiped away doesn't count, and a mess that was cleaned up in time does no harm.

## Rules that must always hold
1. Every case can be solved. Its clues come from a day that I could really play, by typing ordinary commands.
2. Any day that leaves the traces I saw counts as much as any other, however I went about it.
3. A detail that I never examined can't cause a paradox.
4. Every clue that I examined has to come true, just as I saw it. If one doesn't, the report lists it as a paradox.
5. The report explains each clue by what really happened on my day, and never by something that I took back or that was later covered up.
6. A command that's refused or misunderstood costs me nothing: no time passes and nothing changes.
