# Notes

## Open questions
- **Is typing the old words again "undoing" an edit?** Taken as no: only Undo is. The mark stays
  until someone confirms the pair, which is the safer mistake. Undo doesn't reach into an earlier run.
- **Is a sentence with no partner an "outstanding passage"?** Taken as yes, since the texts then
  don't say the same thing. Pinning it says that it's meant to stand alone.
- **Does a break last through realigning?** Taken as no: only pins bind it. Pin one of the broken
  sentences to keep it apart.

## Rules that must always hold
1. Every sentence belongs to exactly one pairing, even if its other side is empty, and pairings
   never cross. No pairing, pinning or breaking loses, repeats, moves or rewords a sentence.
2. Realigning respects every pin.
3. When a sentence is changed, its partner is marked for review.
4. A review mark clears only when someone confirms the pair or the edit is undone.
5. The saved list has every outstanding passage.
6. Saving changes nothing in a text but what I edited, and never silently overwrites someone
   else's work.
