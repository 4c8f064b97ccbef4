# Notes

## Open questions
- **Does a deleted sentence get its old spacing if another program has since put a line break there?**
  Taken as no, since that would join two paragraphs (rule 14). The break stays, after the sentence.
- **Is a tab "only a space" between a heading's number and further words?** Taken as no, so
  `Article 5<TAB>Reports are public.` is still a heading in the list.
- **Should `r` go by the words after a renumbering too?** Taken as no, since it works as before. It goes
  by numbers and lengths, so it can give a new article the translation that still has that number.

## Rules that must always hold
1. Every sentence belongs to exactly one pairing, even if its other side is empty, and pairings
   never cross. No pairing, pinning or breaking loses, repeats, moves or rewords a sentence.
2. Realigning respects every pin.
3. When a sentence is changed, its partner is marked for review. Nothing else makes a mark.
4. A review mark clears only when someone confirms the pair or the edit is undone, by undo or `w`.
5. The saved list has every outstanding passage.
6. Saving changes nothing in a text but what I edited, with no exception for line breaks. It never
   silently overwrites someone else's work.
7. A change of spacing alone neither makes nor clears a mark, wherever it's made.
8. Nothing is written while the question about the folder is unanswered.
9. A pairing whose figures differ is outstanding, unless someone accepted those very figures in that
   pairing.
10. Comparing and accepting figures change no text, pairing, pin or review mark.
11. After `w`, the sentence reads exactly as it did when it was last agreed.
12. `w` changes the words of no other sentence, and not a byte of the other text.
13. If I only reword or delete sentences, and then put each back with `w`, in any order, the file is
    byte for byte as it began.
14. Deleting, putting back, retyping or adding a sentence never joins its paragraph to another, or to
    a heading.
15. Renumbering alone never gives a sentence another's partner or Was wording, within the limits that
    README.md gives.

## Other rules
- A mark belongs to its sentence, and stays with it through a break or a realigning. A changed
  sentence also marks any new partner. Each pairing with a mark is then confirmed separately.
- Undo takes back any change, latest first, with just the marks that it made or cleared.
- Typing the old words again isn't an undo, so the mark stays until someone confirms the pair or
  presses `w`. Undo doesn't reach into an earlier run.
- Closing or opening a gap in a word changes the words, as in `14<TAB>500` to `14500`. So does a
  space that's put where there was none, as in `suit:` to `suit :`.
- With nothing changed, Ctrl-C leaves without asking, even if the folder has no saved pairings.
- A sentence that's added and then deleted is a change until it's confirmed. It shows as an empty
  "(deleted)", and realigning can pair it with a passage and mark that.
- Each save replaces outstanding.txt.
- A sentence with no partner is outstanding until it's pinned.
- A break lasts through realigning only if one of the broken sentences is pinned.
- Confirming doesn't pin, and pinning doesn't confirm. A pinned pairing can be edited, and breaking
  it takes away its pin.
- A deleted sentence leaves its file at the next save, but is shown until its pairing is confirmed.
- Line breaks that an edit doesn't touch are saved as they were, LF or CR LF, with the spacing beside
  them. One that's deleted and typed again between the same two words counts as untouched.
- A break that a sentence already had doesn't divide it, whatever becomes of its lines, unless a stop
  is put just before it. As anywhere, that stop ends nothing in an abbreviation or before a small
  letter, so `cod.` above `hake` stays one sentence. A new break divides a reworded sentence as it
  would in a file.
- A line break is never taken for wrapping beside a blank line, after ";" or ":", or before a line
  that has columns (a tab or three spaces between words) or begins with a label or a bullet. Nor is
  one after a line with columns, unless a small letter follows.
- Spacing is any white space, including wide, thin and no-break spaces, and a line with nothing else
  is a blank line. A change to it alone in the edit box is saved, and the sentence stays one
  sentence, even if a line break was typed in it.
- An older folder may have such a blank line as a sentence. It's dropped, unless it has a mark or a
  change, and then it's shown as "(deleted)" until it's confirmed.
- Spacing that an edit leaves at either end of a sentence is saved. It's then part of the gap beside
  the sentence, which the edit box doesn't show.
- Adding or deleting a line leaves the spacing at both ends of the other lines alone. A sentence
  that's deleted from a line that has others takes one of the gaps beside it.
- An empty side has no spacing of its own, even if a confirmed deletion emptied it. What's written
  there, with Enter or `a`, begins a line if the other text begins one anywhere in what's missing up to
  there. The next sentence joins that line if their partners share one.
- Sentences stay divided as they were saved, however another program spaces or wraps them, and even
  if the file would divide otherwise. If one of them is reworded there, a neighbor that runs into it,
  with nothing between them that ends a sentence, counts as changed too. A line break beside a new
  word divides as it would in any file, but a word that only has a different figure isn't new.
- In a text that was changed in another program, an unchanged paragraph keeps its own sentences,
  unless it has been moved past another. One that's only a heading, or only repeated sentences, also
  gives way to a sentence that's been moved past it. Otherwise a sentence that repeats is taken to be
  the copy that leaves the fewest sentences added or deleted. That isn't worked out in a stretch of
  over 1,000 sentences that are all repeated or changed, where a neighbor's partner may get the mark.
- A sentence ends at a stop, a blank line, or a line break that doesn't look like wrapping. Common
  abbreviations, initials and labels such as "1." don't end one, and nor does "Annex A.".
- An added sentence has no partner until a realigning or a pin gives it one, unless it was typed
  inside a pairing. The program never realigns by itself after the first pairing.
- Realigning judges a changed sentence by its last agreed wording. It looks about 240 sentences
  either way from where article numbers and figures lead, so a longer gap with none needs a pin.
- Picks take in any sentences that lie between two of them in one text.
- A text that wasn't edited here is never written. If a file that has to be written was changed by
  someone else, the save stops and asks. It asks again if there's another change before the answer.
- If a text is changed elsewhere during a run, a save says so and lists those passages too, but the
  panes only show them in the next run. If it can't be read any more, the save says that instead.
- If a signal or a lost terminal ends the program with unsaved changes, the texts are left alone,
  and copies go in the review folder as left-N.txt and right-N.txt. Unsaved pins, confirmations and a
  draft that's still being typed are lost.
- Once there has been a save, giving the texts in the other order is refused, unless one of them is
  more like the text saved on its own side.
- In telling whether a folder is for these texts, a sentence counts wherever it now stands and however
  it's spaced, but not as part of a longer one. One that was saved twice has to be there twice.
- Right-to-left text is paired and saved correctly, but isn't reordered on the screen.

### Putting back a wording
- The old wording has the spacing that the sentence had just before its words were first changed.
- The sentence keeps its own mark. A sentence that the same edit added stays, and so does its
  partner's mark.
- A sentence that was added and then reworded or deleted still has no earlier wording.
- `w` clears the mark of a former partner too, after a break or a realigning, unless that mark is also
  for another change, even a confirmed one.
- A mark in an older folder is for the changed sentences that it's paired with when the folder is
  opened. If there are none, only `c` clears it.
- Spacing that a rewording here left at either end of the sentence goes, unless lines have been added
  or taken away there since. Spacing that was typed there by itself stays, and so does any that an
  older folder has no record of.
- After another program's rewording, the tabs between two sentences of one row come back too. Other
  spacing within a line only goes if it was left by taking away the words at that end. That program's
  new lines stay, and so does spacing that it changed at another time.
- A deleted sentence follows a later change of the file's line endings or margins.
- A deleted sentence isn't put back into a line or a paragraph that's been added beside it, unless its
  old neighbor was taken into that too. Sentences that another program adds go before or after it,
  whichever keeps it with its own.

### Figures
- A difference isn't a review mark. A pin doesn't excuse it, `c` doesn't accept it, and it goes as soon
  as the figures agree.
- A pin shows as `═─#─═` while figures differ, and accepted figures stay picked out.
- Respacing that makes or unmakes a heading ends an acceptance, since "Part II" only has a figure at
  the start of a line.
- An acceptance lasts while the pairing has the same sentences and each side the same figures, in any
  order and however they're written. A change to a figure that matched ends it too. Once it has ended,
  only undo or `f` brings it back.
- A pairing loses a sentence when that's deleted, and gains one if it's written again. Confirming
  the deletion doesn't end an acceptance that was given after it.
- All that another program did between two runs is one change, so a figure may move there between the
  sentences of one side. As with a mark, a change that's taken back there before a later run has saved
  it leaves no trace.
- A figure never runs on from one sentence into the next.
- Full-width and Arabic commas, stops and separators count as commas and stops, and `’` as an
  apostrophe. The listing comma `、` always divides two figures.
- An accepted passage that's also to review is in both parts of the list, and counts once.
