# Reviews

## 2027-01-07, after `w` was added (f32e63a)
Everything here was seen in the built program, on a terminal. `\t` is a tab and `\n` a line break.

Tried, with nothing wrong:
- The ticket's seven cases, and `w` in a folder without the new fields.
- 2,500 random sessions of keys, restarts and outside changes. None panicked, and `w` on every
  sentence always gave back the original words and cleared their marks.
- Up to three rewordings in the edit box with odd spacing at both ends, and then `w`. All of some
  1,500 files came back byte for byte.
- Control characters, CR LF, a text behind a link, a text replaced during a run, a pairings.json cut
  short, SIGTERM, and keys or a paste while a dialog or no edit box is open.
- 30,000 sentences shuffled, replaced, renumbered, halved or emptied elsewhere. Each opened in about
  three seconds or less.

### Bugs, worst first
**1. After an outside change to a row's first or last column, `w` shifts its columns.** Make both texts
`Cod\t10\t20\n` and then the row below, with `\n`. Save and quit, change the left row in another
program, reopen, press `w` on it and save.

| The row | Changed elsewhere to | Saved after `w` |
|-|-|-|
| `\t14\t40` | `Ling\t14\t40` | `14\t40` |
| `Hake\t50\t60` | `\t55\t60` | `\tHake\t50\t60` |
| `12\t12\t30` | `\t12\t30` | `\t12\t12\t30` |
| `Hake\t50\t` | `Hake\t50\t60` | `Hake\t50` |

The row should be as it began. The ticket gives back "the tabs and line breaks that it had then",
also after a change in another program, and NOTES.md takes back the tabs of an emptied column. The same
four changes do come back exactly when they're typed in the edit box. Instead, in the first three the
figures stand under the wrong heads, the program says "The old wording is back.", and nothing is
outstanding. Prose is hit too: `\tReports are public.`, numbered elsewhere as
`1.\tReports are public.`, comes back without its tab.

**2. A deleted sentence comes back as part of the heading above it.** The left is
`Article 1\n\nReports are public. Fees are due in March.\n` and the right is
`Article 1\n\nLes rapports sont publics. Les droits sont dus en mars.\n`. Delete the English second
sentence and then the first, or delete that paragraph in another program after a save. Press `w` on
`Fees are due in March.` alone, as when just one of two amendments is dropped, and save.

It should be `Article 1\n\nFees are due in March.\n`, since the ticket has it come back "in its place,
set off from its neighbors". The file is `Article 1 Fees are due in March.\n`. The panes still show two
sentences, and once the other deletion is settled nothing is outstanding. Retyping the sentence does the
same. README.md only warns that a sentence may be left starting a paragraph.

**3. Putting back a paragraph takes away the next paragraph's break.** The left is
`Reports are public.\n\nFees are due in March.\n\nAppeals are free.\n` and the right is
`Les rapports sont publics.\n\nLes droits sont dus en mars. Les recours sont gratuits.\n`. Press `j`,
`d`, `w` and `s`.

The left should be as it began. `Appeals are free.` had its own break and was never edited, and rule 6
in NOTES.md says that saving changes nothing else, "with no exception for line breaks". The file is
`Reports are public.\n\nFees are due in March. Appeals are free.\n`, and nothing is outstanding.
Retyping the sentence does the same, and so does `w` after a deletion in another program.

**4. A long table that's pinned as one pairing takes minutes to open after an outside change.** The left
has 3,000 rows `Item{i}\t{i}\t5 %`, and the right the same with `Poste`. Pick the first and last rows on
both sides, pin them, save and quit. That's how to pair a schedule that each language sorts differently.
In another program change every `5 %` on the left to `6 %`, and reopen.

It should take seconds: without the pin it takes 0.1 s. It shows nothing for 300 s, and the next save
writes a pairings.json of 42 MB. It takes 16 s for 1,200 rows and 83 s for 2,000.

### For the owner to decide
README.md or NOTES.md allows each of these, but they could hurt.

- **Should `d` and then `w` give the file back as it was?** "As if I had typed it there" often doesn't,
  and nothing is outstanding afterward.
  - `Hake\tIt is allowed.\t40` comes back as `Hake\tIt is allowed. 40`, which loses a column.
  - A file's first line, or `Article 2` above `Fees`, comes back with a blank line after it.
  - The first of two sentences that share one partner comes back as a paragraph of its own.
  - In Chinese, `上诉免费。各方应：` comes back with a space before its second sentence.
- **Should `w` say when it leaves the same words twice?** If another program turns
  `…its catch to the Secretariat of the Commission\nwithin 30 days.` into
  `…its catch\nTwice within 30 days.`, the second line counts as added, and stays after the whole old
  sentence. A sentence that's deleted here and restored elsewhere is doubled too. Both stay outstanding.
- **Should `w` clear any mark in an older folder?** Change `public` to `secret`, break the pair and
  confirm the English alone. Pin the marked French into the next pairing, and change that pairing's
  English. `w` on it leaves the mark in a new folder. In an older one it clears it, and `secret` is
  never reviewed.
- **Should more differences in figures be caught?** None of these is outstanding: `Article IV bis` and
  `Article VI bis`, `⅔` and `¾`, `.5%` and `5 %`, `-5%` and `5 %`, `1.500` and `1500`, or
  `Pay 10 within 30 days.` and `Payer 30 sous 10 jours.` README.md doesn't warn of the first three. The
  other way, a paragraph that begins `Le Premier Ministre` is taken to have the figure 1.
- **Should these be kept?** A signal loses the draft in the edit box, and a save replaces any notes in
  outstanding.txt.

## 2027-01-07, a second look at the same code (59b53f6)
This looked where the review above didn't, in the built program, on a terminal. The bugs above weren't
tried again. "Elsewhere" means: save and quit, change the left text in another program, and reopen.

Tried, with nothing wrong:
- 250 random sessions in terminals as small as one cell, resized as they went, with paging and with
  Chinese, Arabic and combining marks. None panicked, and each reopened with no false change.
- Zero-width, direction and separator characters through the edit box, undo in the box, and a paste
  of 2,000 sentences, which takes under four seconds.
- Two revisers at once, a lost terminal and moving its copy back, SIGINT, SIGQUIT, texts that aren't
  UTF-8, and odd paths for the texts and the folder.
- Elsewhere, deleting one of 200 articles, or adding one of 3,000 numbered paragraphs, and renumbering.

### Bugs, worst first
**1. Adding an article elsewhere gives the later articles the wrong partners.** The left is `Article 1`,
`Reports are public.`, `Article 2`, `Fees are due in March.`, `Article 3` and `Appeals are free.`, with
blank lines between, and the right is its French. Elsewhere, put `Observers may attend.` first as a new
Article 1, and renumber the rest.

The three old sentences should keep their partners, unchanged and unmarked. Rule 3 in NOTES.md allows
no other mark, and README.md says that "only the sentences which differ count as changed, and that each
keeps its own partner". No paragraph was moved past another. The program gives:

| Left | Was | Partner |
|-|-|-|
| `Observers may attend.` | `Reports are public.` | `Les rapports sont publics.`, marked |
| `Reports are public.` | `Fees are due in March.` | `Les droits sont dus en mars.`, marked |
| `Fees are due in March.` | (added) | none |

`r` doesn't mend it, and takes away the partner of `Appeals are free.` too. `w` on the new sentence
replaces it with a second `Reports are public.` With one new article among 200 of three sentences each,
591 untouched sentences count as changed. It happens where each article is one paragraph, with a blank
line under its heading.

**2. Adding one numbered paragraph and dropping another elsewhere mispairs all those between.** The left
is `1. Reports are public.\n2. Fees are due in March.\n3. Appeals are free.\n`, and the right is its
French. Elsewhere, make it `1. Observers may attend.\n2. Reports are public.\n3. Fees are due in March.\n`.

One should be added and one deleted, and the other two should keep their partners, by the same sentence
of README.md. They do if the paragraph is only added. Instead `2. Reports are public.` stands beside
`2. Les droits sont dus en mars.`, with the Was wording `2. Fees are due in March.`, and nothing shows
as added or deleted. `w` on it saves `Fees are due in March.` twice and `Reports are public.` not at all.

With 300 paragraphs, all 300 get the wrong partner, and `r` mends none. Adding 40 paragraphs before 100,
and dropping none, also mispairs all 100, though adding 20 doesn't. NOTES.md only excuses a stretch of
over 1,000 sentences.

**3. Replacing a paragraph with `d` and then `a` runs it into the heading.** The left is
`Article 1\n\nReports are public.\n` and the right is `Article 1\n\nLes rapports sont publics.\n`. Press
`j`, `d` and `a`, type `Reports are secret.`, confirm both pairings, press `r` and save.

It should be `Article 1\n\nReports are secret.\n`, since the sentence was added to the paragraph at the
cursor, and the heading's line wasn't edited (rule 6). The file is `Article 1 Reports are secret.\n`.
The panes show two sentences, and nothing is outstanding. This is like bug 2 above, but by another key.

**4. The list puts passages under the wrong article or annex.** Give both texts these headings in turn,
each with a sentence under it, change those sentences and save.

| The passage is under | outstanding.txt says |
|-|-|
| `Article 5 bis`, after `Article 5` | `in Article 5` |
| `Annex A`, after those | `in Article 5` |
| `Annex D`, after `Annex C` | `in Annex C` |
| `Article 6`, after its paragraph `By 2030 Parties shall report.` | `in By 2030 Parties shall report.` |

It should name the right heading or none, since it sends a reviser to another provision. The line
numbers are right.

**5. Saving on the way out doesn't say that a text was changed elsewhere, or is gone.** Open a saved pair
and press `p`. Meanwhile change or delete the right text. Press `q` and then `s`.

NOTES.md has "a save says so", and "If it can't be read any more, the save says that instead". The
program exits with 0 and prints nothing. A change is in the list, but with the right text deleted the
list just says that 0 passages are outstanding.

**6. Figures with thin spaces or curly apostrophes keep a sentence from its translation.** The left is
only `The quota rises from 1,500,000 to 2,250,000 tonnes.` and the right is only
`Le quota passe de 1’500’000 à 2’250’000 tonnes.`, or the same with U+2009 for each `’`.

They should be paired, as they are with `'`, a space or U+202F. SPEC.md pairs by shared figures, and
README.md and NOTES.md make these the same figures. Each is left with no partner, also after `r`, and
also between sentences that are paired rightly.

### For the owner to decide
The documents allow each of these, or don't say, but they could hurt. The first two use the ticket's
two-sentence texts.

- **Should a pin still excuse a pairing that has since lost one side?** Press `j`, `p`, `d` and `c`. The
  French still says that fees are due, the English doesn't, and nothing is outstanding.
- **Should `r` say when it takes a passage off the list?** Press `j`, `d` and `c`, and the French has no
  partner. `r` then folds it into the pairing above, and nothing is outstanding. So it does with a
  sentence that's added and confirmed. A sentence that's reworded and confirmed while its pair is broken
  gets its partner back with no review.
- **Should `o` go to the end of the paragraph?** On the first of two sentences, it takes the second into
  the new paragraph.
- **Should the review folder be as private as the texts?** With both texts at mode 600, pairings.json
  has all their words at 644. A save also parts a text from its hard links.
- **Should a cut-short text be recognized when it comes back?** If it's opened and saved meanwhile, the
  restored sentences count as added, and their pins and partners stay with the deleted copies.
- **Should a third language be asked about?** An English and French folder opens at once with English and
  Spanish, and gives the French as the Spanish's Was wording.
- **Should these texts be read better?** Wrapping a Chinese sentence elsewhere divides it and marks its
  partner, though README.md says that wrapping makes no mark. Urdu's `۔` ends no sentence, and a lone CR
  ends no line.
- **Should undo have a limit?** In a treaty of 30,000 sentences, 3,000 confirmations take the program
  from 180 MB to 870 MB.
