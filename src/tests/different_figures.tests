// Showing a difference in figures, and accepting it with f.
import server/scenarios { read_file, write_file }
import ../alignment { Alignment }
import ../outstanding
import ../pairing { Pairing, Sentence }
import ../prose
import ./machine { press, quit, retyping, start_showing, with_texts }
import ./reviser { Reviser, share_a_row, writing }
import ./samples { mark_count }

// What's picked out on the screen, row by row.
fn Reviser.picked_out(edit self) -> List<Text> {
  @frame().runs().flat_map(row => row.filter(run => run.style.italic).map(run => Text(run.text)))
}

test "different figures are outstanding until they agree, even if pinned or confirmed" {
  var reviser = Reviser.of(samples.twelve_months, samples.eighteen_months)
  expect reviser.press("").contains("1 outstanding") and reviser.marked() == []
  expect not reviser.press("").contains("Figures")
  screen = reviser.press(each("n", "N"))
  expect screen.contains("Pairing 2 of 2") and share_a_row(screen, "Notice is", " ─#─ ")
  expect screen.lines().has("Figures differ: 12 | 18") and reviser.picked_out() == ["12", "18"]
  expect reviser.press("p").contains("═─#─═")
  expect reviser.press("c").contains("still differ") and reviser.outstanding() == [1]

  expect not reviser.press("l{writing("Le préavis est de 12 mois.")}").contains("Figures")
  expect reviser.marked() == [1]
  expect not reviser.press("c").contains("differ") and reviser.outstanding() == []
}

// Pairs paragraphs that are too unlike for the aligner.
fn Reviser.with_pairs(pairs: [(Text, Text)]) -> Reviser {
  pairings = pairs.map(((left, right)) => {
    Pairing.of([Sentence { space: "\n\n", text: left }], [Sentence { space: "\n\n", text: right }])
  })

  Reviser.starting_with(Alignment.from_pairings(pairings.map(pair => Frozen.of(pair))))
}

test "just the unmatched figures are picked out, in headings and changed sentences too" {
  var reviser =
    Reviser.with_pairs([("Part II", "第三章"), ("Send  30, 7 and 30.", "Envoyez 7, 30 et 14 500.")])
  expect reviser.picked_out() == ["II", "三", "30", "14 500"]
  expect reviser.press("").lines().has("Figures differ: II | 三")
  expect reviser.press("jl\r").lines().has("Figures differ: 30 | 14 500")
  expect reviser.press("\x15Déposez 7, 30 et 14 900.\r").contains("Déposez 7, 30 et 14 900.")
  expect reviser.picked_out() == ["II", "三", "30", "14 ", "900"]
}

test "a long line of figures wraps, and leaves room for the panes" {
  count = each(30, 400)
  numbers = List.filled_by(count, n => "{1000 + n}").join(", ")
  var reviser = Reviser.with_pairs([("See {numbers}.", "Voir 7.")])
  screen = reviser.press("")
  expect screen.contains("Figures differ: 1000; 1001") and screen.contains("Voir 7.")
  expect prose.wording(screen).contains("| 7") and screen.contains("1 outstanding")
  expect screen.contains("…") == (count == 400)
}

test "figures that are only written differently agree, and f does nothing to them" {
  left = [
    "Article 1",
    "The quota is 14,500 tonnes.",
    "The fee is 1,500.25 euros.",
    "Send 40 copies by 1 March.",
    "Notice is 30 days.",
  ]
  right = [
    "Article premier",
    "Le quota est de 14\u{a0}500 tonnes.",
    "Le droit est de 1500,25 euros.",
    "Avant le 1er mars, envoyez 40 copies.",
    "Le préavis est de ３０ jours.",
  ]
  var reviser = Reviser.of(left.join("\n\n"), right.join("\n\n"))
  expect share_a_row(reviser.press(""), "Pairing 1 of 5", "0 outstanding")
  expect reviser.press("{"j".repeat(each(0..5))}f").contains("No figures differ here.")
  expect reviser.press("u").contains("nothing to undo") and not reviser.app.has_unsaved_changes()
}

test "confirming doesn't accept figures, and accepting them doesn't confirm" {
  var reviser = Reviser.of("The quota is 14,500 tonnes.", "Le quota est de 14 500 tonnes.")
  _ = reviser.press(writing("The quota is 15,400 tonnes."))
  screen = reviser.press("l{writing("Le quota est de 15 500 tonnes.")}")
  expect ["1 outstanding", "─!─", "Figures differ: 15,400 | 15 500"].all(
    part => screen.contains(part)
  )

  confirmed = reviser.press("c")
  expect confirmed.contains("─#─") and confirmed.contains("Confirmed. The figures still differ.")
  expect reviser.marked() == [] and reviser.outstanding() == [0]

  expect reviser.press("uf").contains("─!─") and mark_count(reviser.app.paired()) == 2
  list = outstanding.report(reviser.app.paired(), reviser.app.file_names)
  expect list.lines()[0].ends_with(": 1") and list.count("Figures accepted: 15,400 | 15 500") == 2
  expect not reviser.press("c").contains("differ") and reviser.outstanding() == []
}

test "f accepts a difference or withdraws that, as one step of undo that has to be saved" {
  var reviser = Reviser.of(samples.in_words, samples.in_digits)
  expect reviser.outstanding() == [0]
  screen = reviser.press("f")
  expect screen.contains(" ─── ") and screen.lines().has("Figures accepted: (none) | 12")
  expect reviser.press("j").contains("unsaved, 0 outstanding") and reviser.picked_out() == ["12"]
  expect reviser.press("f").contains("Figures differ: (none) | 12") and reviser.outstanding() == [0]
  expect reviser.press("uj").contains("0 outstanding")
  expect reviser.press("uj").contains("1 outstanding") and not reviser.app.has_unsaved_changes()
}

test "an acceptance outlasts rewording, but not a new figure, even if that's changed back" {
  var reviser = Reviser.of(samples.in_words, samples.in_digits)
  (twelve, eighteen) = (writing("Le délai est de 12 mois."), writing("Le délai est de 18 mois."))
  expect reviser.press("fl{twelve}cj").contains("0 outstanding")
  expect reviser.press("{eighteen}cj").contains("1 outstanding")
  expect reviser.press("uuj").contains("0 outstanding")
  expect reviser.press("{eighteen}{twelve}cj").contains("1 outstanding")
}

test "breaking a pairing ends its acceptance, even if realigning makes it again" {
  var reviser = Reviser.of(
    "Vessels over 12 metres report within 30 days.",
    "Sont visés les navires de plus de 12 mètres. Le délai est de 60 jours.",
  )
  expect reviser.press("").contains("Figures differ: 30 | 60")
  expect share_a_row(reviser.press("fj"), "Pairing 1 of 1", "0 outstanding")
  expect not reviser.press("b").contains("Figures") and reviser.outstanding() == [0, 1, 2]
  list = outstanding.report(reviser.app.paired(), reviser.app.file_names)
  expect list.count("No partner") == 3 and not list.contains("Figures")
  expect reviser.press("r").contains("Figures differ: 30 | 60") and reviser.outstanding() == [0]
}

test "an acceptance stays with its own copy of a passage through pinning and realigning" {
  var reviser = Reviser.of("{samples.in_words}\n\n".repeat(3), "{samples.in_digits}\n\n".repeat(3))
  expect reviser.press("jfr").contains("Realigning changed nothing")
  _ = reviser.press(each("p", "pr", "ppr", " l p", "kbr", "kpjjbr"))
  expect reviser.outstanding() == [0, 2]
}

const notice_in_digits = "Le préavis est de 12 mois.\n"

// Accepts "twelve" against "12", presses the keys, saves and quits.
fn save_accepted(keys: Str) {
  write_file("en.txt", "Notice is twelve months.\n")
  write_file("fr.txt", notice_in_digits)
  editor = start_showing("1 outstanding")
  press(editor, "f{keys}s", "list of 0 outstanding")
  quit(editor)
}

test "an acceptance outlasts a realigning and a restart, and ends the list" with scenarios {
  with_texts(() => {
    save_accepted("r")
    expect read_file("review/outstanding.txt") is some(list)
      and list.ends_with("{notice_in_digits}  Figures accepted: (none) | 12\n")

    editor = start_showing("0 outstanding")
    press(editor, "l{retyping("préavis", "délai", " est de 12 mois.")}cs", "list of 0 outstanding")
    press(editor, "{retyping("12", "18", " mois.")}cs", "list of 1 outstanding")
    press(editor, "uus", "list of 0 outstanding")
    quit(editor)
  })
}

test "an acceptance outlasts rewrapping by another program, but not a new figure" with scenarios {
  with_texts(() => {
    save_accepted("")
    write_file("fr.txt", notice_in_digits.replace(" 12", "\n12"))
    quit(start_showing("0 outstanding"))

    write_file("fr.txt", notice_in_digits.replace(" 12", "\n18"))
    editor = start_showing("─!─")
    press(editor, "", "Figures differ: (none) | 18")
    press(editor, "cs", "list of 1 outstanding")
    quit(editor)

    write_file("fr.txt", notice_in_digits)
    quit(start_showing("Figures differ: (none) | 12"))
  })
}
