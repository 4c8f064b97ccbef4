# Notes

## Rules that must always hold
1. Every sentence belongs to exactly one pairing, even if its other side is empty, and pairings
   never cross. No pairing, pinning or breaking loses, repeats, moves or rewords a sentence.
2. Realigning respects every pin.
3. When a sentence is changed, its partner is marked for review. Nothing else makes a mark, and a
   change of spacing alone is no change, wherever it's made.
4. A review mark clears only when someone confirms the pair or the edit is undone, by undo or `w`.
5. The saved list has every outstanding passage.
6. Saving changes nothing in a text but what was edited, with no exception for line breaks. It never
   silently overwrites someone else's work.
7. Nothing is written while the question about the folder is unanswered.
8. A pairing whose figures differ is outstanding, unless someone accepted those very figures in that
   pairing. Comparing and accepting figures change no text, pairing, pin or review mark.
9. After `w`, the sentence reads exactly as it did when it was last agreed. `w` changes the words of
   no other sentence, and not a byte of the other text.
10. If sentences are only reworded or deleted, and each is then put back with `w`, in any order, the
    file is byte for byte as it began.
11. Deleting, putting back, retyping or adding a sentence never joins its paragraph to another, or to
    a heading.
12. Renumbering alone never gives a sentence another's partner or Was wording, within the limits that
    README.md gives.

## Other rules
These are the ones that neither SPEC.md nor README.md gives.

### Sentences
- A sentence ends at a stop, a blank line, or a line break that doesn't look like wrapping. A stop ends
  nothing before a small letter, or in a common abbreviation, an initial, a label such as "1." or
  "Annex A.".
- A line break is never taken for wrapping beside a blank line, after ";" or ":", or before a line
  that has columns (a tab or three spaces between words) or begins with a label or a bullet. Nor is
  one after a line with columns, unless a small letter follows.
- Spacing is any white space, including wide, thin and no-break spaces, and a line with nothing else
  is a blank line. Closing a gap or opening a new one changes the words, as in `14<TAB>500` to `14500`,
  or `suit:` to `suit :`.
- In a heading, a tab sets off a title, so the list takes `Article 5<TAB>Reports are public.` for one.

### Pairings and marks
- The program never realigns by itself after the first pairing. An added sentence has no partner until
  a realigning or a pin gives it one, unless it was typed inside a pairing.
- Realigning judges a changed sentence by its last agreed wording. It may pair a broken pairing's
  sentences again, unless one of them is pinned.
- Confirming doesn't pin, and pinning doesn't confirm. A pinned pairing can be edited.
- A mark belongs to its sentence, and stays with it through a break or a realigning. A changed
  sentence also marks any new partner. Each pairing with a mark is then confirmed separately.
- Typing the old words again isn't an undo, so the mark stays. Undo doesn't reach into an earlier run.
- A deleted sentence leaves its file at the next save, but is shown until its pairing is confirmed.
- A sentence that's added has no earlier wording, even once it's reworded or deleted. If it's deleted,
  it shows as an empty "(deleted)", and realigning can pair it with a passage and mark that.

### Editing
- A change of spacing alone is saved, and the sentence stays one sentence, even if a line break was
  typed in it.
- Line breaks that an edit doesn't touch are saved as they were, LF or CR LF, with the spacing beside
  them. One that's deleted and typed again between the same two words counts as untouched.
- A break that a sentence already had doesn't divide it, whatever becomes of its lines, unless a stop
  that ends a sentence is put just before it. A new break divides a reworded sentence as it would in a
  file.
- Spacing that an edit leaves at either end of a sentence is saved. It's then part of the gap beside
  the sentence, which the edit box doesn't show.
- Adding or deleting a line leaves the spacing at both ends of the other lines alone. A sentence
  that's deleted from a line that has others takes one of the gaps beside it.
- An empty side has no spacing of its own, even if a confirmed deletion emptied it. What's written
  there, with Enter or `a`, begins a line if the other text begins one anywhere in what's missing up to
  there. The next sentence joins that line if their partners share one.

### Putting back a wording
- The old wording has the spacing that the sentence had just before its words were first changed.
- The sentence keeps its own mark. A sentence that the same edit added stays, and so does its
  partner's mark.
- `w` clears the mark of a former partner too, after a break or a realigning, unless that mark is also
  for another change, even a confirmed one.
- Spacing that a rewording here left at either end of the sentence goes, unless lines have been added
  or taken away there since. Spacing that was typed there by itself stays.
- After another program's rewording, the tabs between two sentences of one row come back too. Other
  spacing within a line only goes if it was left by taking away the words at that end. Spacing that
  the program changed at another time stays.
- Another program's new line breaks stay. If it has broken a line just where a sentence was deleted
  from the middle of it, that sentence comes back before the break.
- A deleted sentence follows a later change of the file's line endings or margins.
- A deleted sentence isn't put back into a line or a paragraph that's been added beside it, unless its
  old neighbor was taken into that too. Sentences that another program adds go before or after it,
  whichever keeps it with its own.

### Changes in another program
- All that another program did between two runs is one change, so a figure may move there between the
  sentences of one side without ending an acceptance. A change that's taken back there before a later
  run has saved it leaves no trace.
- Sentences stay divided as they were saved, however another program spaces or wraps them, and even
  if the file would divide otherwise. If one of them is reworded there, a neighbor that runs into it,
  with nothing between them that ends a sentence, counts as changed too. A line break beside a new
  word divides as it would in any file, but a word that only has a different figure isn't new.
- An unchanged paragraph keeps its own sentences, unless it has been moved past another. One that's
  only a heading, or only repeated sentences, also gives way to a sentence that's been moved past it.
  Otherwise a sentence that repeats is taken to be the copy that leaves the fewest sentences added or
  deleted.

### Figures
- A difference isn't a review mark, and it goes as soon as the figures agree.
- A figure never runs on from one sentence into the next.
- Full-width and Arabic commas, stops and separators count as commas and stops, and `’` as an
  apostrophe. The listing comma `、` always divides two figures.
- An acceptance outlasts a change in the order of the figures, or in how they're written. A change to
  a figure that matched ends it, and so does respacing that makes or unmakes a heading such as
  "Part II". Once it has ended, only undo or `f` brings it back.
- A pairing loses a sentence when that's deleted, and gains one if it's written again. Confirming
  the deletion doesn't end an acceptance that was given after it.
- An accepted passage that's also to review is in both parts of the list, and counts once.

### Opening, saving and leaving
- In telling whether a folder is for these texts, a sentence counts wherever it now stands and however
  it's spaced, but not as part of a longer one. One that was saved twice has to be there twice.
- The texts aren't taken to be in the other order if one of them is more like the text that was saved
  on its own side.
- If a text is changed elsewhere during a run, a save lists those passages too, but the panes only
  show them in the next run. `s` says that it was changed, or that it can't be read any more, but a
  save on the way out says neither.
- After `O`, the save asks again if there has been another change since the question.
- With nothing changed, Ctrl-C leaves without asking, even if the folder has no saved pairings.

### Older folders
src/older.stet lists their formats.
- A blank line that was saved as a sentence is dropped, unless it has a mark or a change. Then it's
  shown as "(deleted)" until it's confirmed.
- A mark that doesn't say what it's for is for the changed sentences that it's paired with when the
  folder is opened. If there are none, only `c` clears it.
- Spacing that a rewording left beside a sentence stays after `w`, if the folder has no record of it.
