// What w does to the wording and the marks. The tests of spacing have what it does to the gaps.
import server/scenarios { write_file }
import ../alignment { Place }
import ./machine {
  expect_files, expect_in_list, leave_by, press, quit, retyping, save_texts, screen, start_showing,
  start_with, with_sentences, with_texts,
}
import ./reviser { Reviser, share_a_row, writing }
import ./samples { english, french, mark_count, outline, public_reports, rapports_publics, texts }

fn Reviser.with_reports() -> Reviser { Reviser.of(public_reports, rapports_publics) }

test "w puts back one sentence and leaves later work, as one step of undo" {
  var reviser = Reviser.with_reports()
  _ = reviser.press("{writing("Reports are secret.")}j{writing("Fees are due in April.")}")
  expect reviser.press("k").contains("2 outstanding")
  screen = reviser.press("w")
  expect share_a_row(screen, "   Reports are public.", " ───    Les rapports")
  expect reviser.app.cursor == Place { at: 0, side: :left } and reviser.outstanding() == [1]
  expect texts(reviser.app.paired())
    == ("Reports are public. Fees are due in April.", rapports_publics)
  expect reviser.press("u").contains("* Reports are secret.") and reviser.outstanding() == [0, 1]
  expect reviser.press("Uk").contains("1 outstanding")
}

test "w clears the marks of both partners, and the figures are compared again" {
  var reviser = Reviser.of(
    "Vessels over 12 metres report within 30 days.",
    "Sont visés les navires de plus de 12 mètres. Le délai est de 60 jours.",
  )
  _ = reviser.press("{each("", "f")}{writing("Vessels over 12 metres report within 60 days.")}")
  expect mark_count(reviser.app.paired()) == 2
  screen = reviser.press("wk")
  expect mark_count(reviser.app.paired()) == 0
  expect ["1 outstanding", "─#─", "Figures differ: 30 | 60"].all(part => screen.contains(part))
}

test "an acceptance outlasts w if the figures do" {
  var reviser = Reviser.of(samples.in_words, samples.in_digits)
  expect reviser.press("fl{writing("Le délai est de 12 mois.")}wj").contains("0 outstanding")
  expect reviser.press("{writing("Le délai est de 18 mois.")}fwj").contains("1 outstanding")
}

test "w does nothing to an unchanged sentence or an added one" {
  var reviser = Reviser.with_reports()
  expect reviser.press("w").contains("no earlier wording") and not reviser.app.has_unsaved_changes()
  expect reviser.press("u").contains("nothing to undo")
  expect reviser.press("aThey are free.\rw").contains("no earlier wording")
  expect reviser.text().contains("They are free.")
  _ = reviser.press("u")
  expect reviser.app.paired() == Reviser.with_reports().app.paired()
}

test "w does nothing to a marked partner, an empty side or an addition that was changed again" {
  var reviser = Reviser.with_reports()
  _ = reviser.press(each("\r too\rl", "dl", "aYes.\rl", "aYes.\r{writing("No.")}", "aYes.\rd"))
  number = reviser.app.history.now.number
  expect reviser.press("w").contains("no earlier wording")
    and reviser.app.history.now.number == number

  var empty = Reviser.of("", "")
  expect empty.press("w").contains("no earlier wording")
}

test "w clears the mark that typing the old words again doesn't" {
  var reviser = Reviser.with_reports()
  _ = reviser.press("{writing("Reports are secret.")}{writing("Reports are public.")}w")
  expect reviser.outstanding() == []
}

test "a partner stays marked for another changed sentence, and w leaves the sentence's own mark" {
  var reviser = Reviser.new()
  _ = reviser.press("jj\r too\rl\r bis\rj\r ter\rw")
  expect reviser.app.paired().pairings[2].left[0].is_marked
    and mark_count(reviser.app.paired()) == 3
  _ = reviser.press("kw")
  expect not reviser.app.paired().pairings[2].left[0].is_marked
    and mark_count(reviser.app.paired()) == 2
  _ = reviser.press("hw")
  expect reviser.outstanding() == [] and texts(reviser.app.paired()) == (english, french)
}

test "w leaves a sentence that the same edit added, with its partner's mark" {
  var reviser = Reviser.with_reports()
  _ = reviser.press("{writing("Reports are secret. Pay now.")}w")
  expect reviser.text() == "Reports are public. Pay now. Fees are due in March."
  expect mark_count(reviser.app.paired()) == 1
}

test "w clears a partner's mark after a break, whether or not they've been paired again" {
  var reviser = Reviser.with_reports()
  _ = reviser.press("{writing("Reports are secret.")}{each("b", "br")}w")
  expect reviser.marked() == []
}

test "w leaves a mark that's also for another change, which is now in another pairing" {
  var reviser = Reviser.of("Reports are public. Fees are due.", "Les rapports sont publics.")
  _ = reviser.press(" j l phk{writing("Reports are secret.")}bj lj p")
  _ = reviser.press("h{writing("Fees are waived.")}w")
  expect outline(reviser.app.paired()) == "1-0 1=1" and reviser.marked() == [0, 1]
  _ = reviser.press("kw")
  expect reviser.marked() == []
}

test "w leaves a mark that's also for an earlier change, which was confirmed by itself" {
  var reviser = Reviser.with_reports()
  _ = reviser.press("{writing("Reports are secret.")}bcr{writing("Reports are free.")}w")
  expect outline(reviser.app.paired()) == "1-1 1-1" and reviser.marked() == [0]
  expect reviser.text().starts_with("Reports are secret.")
}

test "w goes back to the last agreed wording in a later run, and has to be saved" with scenarios {
  with_texts(() => {
    edits = [("public", "secret"), ("secret", "free"), ("free", "short")].map(
      ((was, now)) => retyping(was, now, ".")
    )
    save_texts(public_reports, rapports_publics, "{edits[0]}c{edits[1]}{edits[2]}")
    editor = start_showing("Reports are short.")
    press(editor, "w", "Reports are secret.")
    press(editor, "k", "unsaved, 0 outstanding")
    press(editor, "q", "Save before quitting?")
    leave_by(editor, "s")
    expect_files(public_reports.replace("public", "secret"), rapports_publics)
  })
}

test "w undoes a change that was made in another program" with scenarios {
  with_texts(() => {
    save_texts(public_reports, rapports_publics)
    write_file("fr.txt", "{rapports_publics.replace("mars", "avril")}\n")
    editor = start_showing("1 sentence changed since")
    press(editor, "jlws", "list of 0 outstanding")
    quit(editor)
    expect_files(public_reports, rapports_publics)
  })
}

test "w brings back a sentence's tabs and line breaks, and keeps its pin" with scenarios {
  left = "1.\tEach Party shall report its catch\n\twithin 30 days."
  right = "1.\tChaque Partie déclare ses prises dans les 30 jours."
  with_sentences(left, right, editor => {
    press(editor, "p\r\x15\x7f\x151. Each Party reports within 60 days.\rs", "list of 1")
    expect_files("1. Each Party reports within 60 days.", right)
    press(editor, "ws", "list of 0 outstanding")
    expect screen(editor).contains("═══") and not screen(editor).contains("Figures")
    expect_files(left, right)
  })
}

test "w brings back a sentence that was deleted in an earlier run" with scenarios {
  with_texts(() => {
    save_texts(public_reports, rapports_publics, "d")
    editor = start_showing("(deleted)")
    press(editor, "ws", "list of 0 outstanding")
    press(editor, "k", "Pairing 1 of 2")
    quit(editor)
    expect_files(public_reports, rapports_publics)
  })
}

test "d and then w gives the file back, here or after another program's deletion" with scenarios {
  rows = "Cod\tNorth\t100\t\n\tHake\tIt is allowed.\t40\t"
  with_texts(() => {
    is_elsewhere = each(false, true)
    save_texts(rows, rows, if is_elsewhere { "" } else { "jjdkkd" })
    if is_elsewhere { write_file("en.txt", "Hake\tIt is allowed.") }
    editor = start_showing("(deleted)")
    press(editor, "wjjws", "list of 0 outstanding")
    quit(editor)
    expect_files(rows, rows)
  })
}

test "w after undoing a confirmed deletion gives back both spaces, and undo and redo follow it"
    with scenarios {
  left = "Article 1\n\nReports are public.  They are free."
  right = "Article 1\n\nLes rapports sont publics. Ils sont gratuits."
  with_sentences(left, right, editor => {
    press(editor, "jdcuws", "list of 0 outstanding")
    expect_files(left, right)
    press(editor, "us", "list of 1 outstanding")
    expect_files("Article 1\n\nThey are free.", right)
    press(editor, "Us", "list of 0 outstanding")
    expect_files(left, right)
  })
}

test "a pairing that's deleted on both sides and confirmed comes back by undo and w"
    with scenarios {
  left = "Reports are public.\r\n\r\nFees are due in March.\r\n\r\nAppeals are free.\r"
  right = "Les rapports sont publics.\nLes droits sont dus en mars.\nLes recours sont gratuits."
  with_sentences(left, right, editor => {
    press(editor, "jdldcs", "list of 0 outstanding")
    expect_files(
      "Reports are public.\r\n\r\nAppeals are free.\r",
      "Les rapports sont publics.\nLes recours sont gratuits.",
    )
    press(editor, "j", "Pairing 2 of 2")
    press(editor, "uwhws", "list of 0 outstanding")
    expect_files(left, right)
  })
}

test "an item that was added to a list elsewhere can be deleted, and the old letters put back"
    with scenarios {
  (left, right) = ("It covers:\n(a) cod;\n(b) hake.", "Il vise :\na) le cabillaud ;\nb) le merlu.")
  with_texts(() => {
    save_texts(left, right)
    editor = start_with("It covers:\n(a) sole;\n(b) cod;\n(c) hake.", right, "changed since")
    press(editor, "s", "list of 3 outstanding")
    expect_in_list("Added:   (a) sole;\n  fr.txt:1\n    (nothing)\n")
    expect_in_list("(b) cod;\n    Was:     (a) cod;\n  fr.txt:2\n    Review:  a) le cabillaud ;\n")
    expect_in_list("(c) hake.\n    Was:     (b) hake.\n  fr.txt:3\n    Review:  b) le merlu.\n")
    press(editor, "jdjwjws", "list of 1 outstanding")
    expect_files(left, right)
    expect_in_list("Deleted: \n  fr.txt:1\n    (nothing)\n")
    quit(editor)
  })
}
