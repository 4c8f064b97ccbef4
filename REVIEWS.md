# Reviews

## 2027-01-07, after `w` was added (f32e63a)
Everything here was seen in the built program, on a terminal. `\t` is a tab and `\n` a line break.

Tried, with nothing wrong:
- The ticket's seven cases, and `w` in a folder without the new fields.
- 2,500 random sessions of keys, restarts and outside changes. None panicked, and `w` on every
  sentence always gave back the original words and cleared their marks.
- Up to three rewordings in the edit box with odd spacing at both ends, and then `w`. All of some
  1,500 files came back byte for byte.
- Control characters, CR LF, a text behind a link, a text replaced during a run, a pairings.json cut
  short, SIGTERM, and keys or a paste while a dialog or no edit box is open.
- 30,000 sentences shuffled, replaced, renumbered, halved or emptied elsewhere. Each opened in about
  three seconds or less.

### Bugs, worst first
**1. After an outside change to a row's first or last column, `w` shifts its columns.** Make both texts
`Cod\t10\t20\n` and then the row below, with `\n`. Save and quit, change the left row in another
program, reopen, press `w` on it and save.

| The row | Changed elsewhere to | Saved after `w` |
|-|-|-|
| `\t14\t40` | `Ling\t14\t40` | `14\t40` |
| `Hake\t50\t60` | `\t55\t60` | `\tHake\t50\t60` |
| `12\t12\t30` | `\t12\t30` | `\t12\t12\t30` |
| `Hake\t50\t` | `Hake\t50\t60` | `Hake\t50` |

The row should be as it began. The ticket gives back "the tabs and line breaks that it had then",
also after a change in another program, and NOTES.md takes back the tabs of an emptied column. The same
four changes do come back exactly when they're typed in the edit box. Instead, in the first three the
figures stand under the wrong heads, the program says "The old wording is back.", and nothing is
outstanding. Prose is hit too: `\tReports are public.`, numbered elsewhere as
`1.\tReports are public.`, comes back without its tab.

**2. A deleted sentence comes back as part of the heading above it.** The left is
`Article 1\n\nReports are public. Fees are due in March.\n` and the right is
`Article 1\n\nLes rapports sont publics. Les droits sont dus en mars.\n`. Delete the English second
sentence and then the first, or delete that paragraph in another program after a save. Press `w` on
`Fees are due in March.` alone, as when just one of two amendments is dropped, and save.

It should be `Article 1\n\nFees are due in March.\n`, since the ticket has it come back "in its place,
set off from its neighbors". The file is `Article 1 Fees are due in March.\n`. The panes still show two
sentences, and once the other deletion is settled nothing is outstanding. Retyping the sentence does the
same. README.md only warns that a sentence may be left starting a paragraph.

**3. Putting back a paragraph takes away the next paragraph's break.** The left is
`Reports are public.\n\nFees are due in March.\n\nAppeals are free.\n` and the right is
`Les rapports sont publics.\n\nLes droits sont dus en mars. Les recours sont gratuits.\n`. Press `j`,
`d`, `w` and `s`.

The left should be as it began. `Appeals are free.` had its own break and was never edited, and rule 6
in NOTES.md says that saving changes nothing else, "with no exception for line breaks". The file is
`Reports are public.\n\nFees are due in March. Appeals are free.\n`, and nothing is outstanding.
Retyping the sentence does the same, and so does `w` after a deletion in another program.

**4. A long table that's pinned as one pairing takes minutes to open after an outside change.** The left
has 3,000 rows `Item{i}\t{i}\t5 %`, and the right the same with `Poste`. Pick the first and last rows on
both sides, pin them, save and quit. That's how to pair a schedule that each language sorts differently.
In another program change every `5 %` on the left to `6 %`, and reopen.

It should take seconds: without the pin it takes 0.1 s. It shows nothing for 300 s, and the next save
writes a pairings.json of 42 MB. It takes 16 s for 1,200 rows and 83 s for 2,000.

### For the owner to decide
README.md or NOTES.md allows each of these, but they could hurt.

- **Should `d` and then `w` give the file back as it was?** "As if I had typed it there" often doesn't,
  and nothing is outstanding afterward.
  - `Hake\tIt is allowed.\t40` comes back as `Hake\tIt is allowed. 40`, which loses a column.
  - A file's first line, or `Article 2` above `Fees`, comes back with a blank line after it.
  - The first of two sentences that share one partner comes back as a paragraph of its own.
  - In Chinese, `上诉免费。各方应：` comes back with a space before its second sentence.
- **Should `w` say when it leaves the same words twice?** If another program turns
  `…its catch to the Secretariat of the Commission\nwithin 30 days.` into
  `…its catch\nTwice within 30 days.`, the second line counts as added, and stays after the whole old
  sentence. A sentence that's deleted here and restored elsewhere is doubled too. Both stay outstanding.
- **Should `w` clear any mark in an older folder?** Change `public` to `secret`, break the pair and
  confirm the English alone. Pin the marked French into the next pairing, and change that pairing's
  English. `w` on it leaves the mark in a new folder. In an older one it clears it, and `secret` is
  never reviewed.
- **Should more differences in figures be caught?** None of these is outstanding: `Article IV bis` and
  `Article VI bis`, `⅔` and `¾`, `.5%` and `5 %`, `-5%` and `5 %`, `1.500` and `1500`, or
  `Pay 10 within 30 days.` and `Payer 30 sous 10 jours.` README.md doesn't warn of the first three. The
  other way, a paragraph that begins `Le Premier Ministre` is taken to have the figure 1.
- **Should these be kept?** A signal loses the draft in the edit box, and a save replaces any notes in
  outstanding.txt.
