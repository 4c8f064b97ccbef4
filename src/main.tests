// These tests run the real main on a simulated machine.
import tasks
import extra/tui
import server/scenarios {
  HostProcess, becomes_true, main_host, read_file, run_command, start_command, write_file,
}
import ./tests/samples { public_reports, rapports_publics }

const arguments = "en.txt fr.txt review"
const english = "Article 1\n\nIt lasts 10 years. Nobody may leave.\n"
const french = "Article 1\n\nIl dure 10 ans. Nul ne peut partir.\n"

fn with_texts(scene: fn()) {
  scenarios.run(main, autostart: false, () => {
    write_file("en.txt", english)
    write_file("fr.txt", french)
    scene()
  })
}

fn screen(editor: HostProcess) -> Text {
  var pane = tui.Pane.new(80, 24, 0)
  _ = pane.push(editor.terminal_output().bytes)
  pane.frame(0).text()
}

// Types the keys, and waits for the screen to show the text.
fn press(editor: HostProcess, keys: Str, expected: Str) {
  editor.type_text(keys)
  _ = becomes_true(5s, () => screen(editor).contains(expected))
  expect screen(editor).contains(expected)
}

fn start_showing(expected: Str, given: Str = arguments) -> HostProcess {
  editor = start_command(given, has_terminal: true)
  press(editor, "", expected)
  editor
}

fn start() -> HostProcess { start_showing("Article 1") }

fn leave_by(editor: HostProcess, keys: Str) {
  editor.type_text(keys)
  expect editor.wait_for_exit(5s) == 0
}

fn quit(editor: HostProcess) { leave_by(editor, "q") }

fn expect_in_list(text: Str) {
  expect read_file("review/outstanding.txt") is some(list) and list.contains(text)
}

test "it shows both texts until q is pressed" with scenarios {
  with_texts(() => {
    editor = start()
    press(editor, "", "Il dure 10 ans.")
    leave_by(editor, "qD")
  })
}

test "Ctrl-C isn't a success" with scenarios {
  with_texts(() => {
    editor = start()
    editor.type_text("\x03")
    expect editor.wait_for_exit(5s) == 130
  })
}

test "it says so if there's no terminal" with scenarios {
  with_texts(() => {
    ended = run_command(arguments)
    expect ended.exit_code == 1 and ended.stderr.contains("can't use the terminal")
  })
}

test "a text that's missing or isn't UTF-8 is refused" with scenarios {
  with_texts(() => {
    missing = run_command(arguments.replace("fr.txt", "es.txt"))
    expect missing.exit_code == 1 and missing.stderr.contains("es.txt")

    write_file("fr.txt", [0xe9])
    damaged = run_command(arguments)
    expect damaged.exit_code == 1 and damaged.stderr.contains("UTF-8")
  })
}

test "both texts and the list are saved, and the next run has the marks and pins" with scenarios {
  with_texts(() => {
    editor = start()
    press(editor, "pj\r\x15It lasts 20 years.\rjl\r Jamais.\rs", "Saved, with a list of 2")
    quit(editor)
    expect read_file("en.txt") == english.replace("10", "20")
    expect read_file("fr.txt") == french.replace("partir.", "partir. Jamais.")
    expect read_file("review/outstanding.txt") is some(list)
      and list.contains("Review:  Il dure 10")

    again = start()
    press(again, "", "═══")
    press(again, "", "2 outstanding")
    press(again, "ncncs", "Saved, with a list of 1")
    expect_in_list("1. Different figures")
    press(again, "nfs", "Saved, with a list of 0")
    quit(again)
  })
}

test "a change made between runs marks its partner" with scenarios {
  with_texts(() => {
    editor = start()
    press(editor, "s", "Saved")
    quit(editor)
    write_file("en.txt", english.replace("10", "20"))
    again = start()
    press(again, "", "1 sentence changed since")
    press(again, "", "!  Il dure 10 ans.")
    quit(again)
  })
}

test "quitting with unsaved changes asks first" with scenarios {
  with_texts(() => {
    editor = start()
    press(editor, "d{each("q", "\x03")}", "Save before quitting?")
    answer = each("s", "D")
    editor.type_text(answer)
    expect editor.wait_for_exit(5s) == 0
    expect (read_file("en.txt") == english) == (answer == "D")
  })
}

test "of two revisers at once, the second is asked before overwriting the first" with scenarios {
  with_texts(() => {
    (first, second) = (start(), start())
    press(first, "\r bis\rs", "Saved")
    press(second, "\r ter\rs", "Someone else has changed en.txt")
    expect read_file("en.txt") == english.replace("Article 1", "Article 1 bis")
    press(second, "k", "as left-1.txt and right-1.txt")
    expect read_file("review/left-1.txt") == english.replace("Article 1", "Article 1 ter")
    press(second, "sO", "Saved")
    expect read_file("en.txt") == english.replace("Article 1", "Article 1 ter")
    quit(first)
    quit(second)
  })
}

test "overwriting asks again if there's been another change since the question" with scenarios {
  with_texts(() => {
    editor = start()
    write_file("en.txt", english.replace("10", "20"))
    press(editor, "\r bis\rl\r bis\rs", "Someone else has changed en.txt in")

    (name, named) = each(("fr.txt", "en.txt and fr.txt in"), ("en.txt", "en.txt in"))
    write_file(name, "Written while the question was on the screen.")
    press(editor, "O", "Someone else has changed {named}")
    _ = tasks.sleep(1s)
    expect read_file(name) == "Written while the question was on the screen."

    press(editor, "O", "Saved")
    expect read_file("en.txt") == english.replace("Article 1", "Article 1 bis")
    expect read_file("fr.txt") == french.replace("Article 1", "Article 1 bis")
    quit(editor)
  })
}

test "a text that was only changed elsewhere isn't overwritten" with scenarios {
  with_texts(() => {
    editor = start()
    write_file("fr.txt", french.replace("10", "30"))
    press(editor, "\r bis\rs", "Saved")
    quit(editor)
    expect read_file("fr.txt") == french.replace("10", "30")
  })
}

test "the list has a passage that was changed elsewhere while the editor was open" with scenarios {
  with_texts(() => {
    editor = start()
    write_file("fr.txt", french.replace("10", "30"))
    press(editor, "s", "Saved")
    expect read_file("review/outstanding.txt") is some(list)
      and list.contains("Review:  It lasts 10 years.")
    press(editor, "", "list of 1 outstanding")
    press(editor, "", "fr.txt was changed elsewhere")
    quit(editor)
  })
}

test "a text that can't be read any more is reported, and the other is still saved" with scenarios {
  with_texts(() => {
    editor = start()
    write_file("fr.txt", [0xe9])
    press(editor, "\r bis\rs", "fr.txt is gone or can't be read")
    press(editor, "", "list of 1 outstanding")
    quit(editor)
    expect read_file("en.txt") == english.replace("Article 1", "Article 1 bis")
  })
}

test "damaged pairings are refused and left alone, and so is one file given twice" with scenarios {
  with_texts(() => {
    expect run_command("en.txt en.txt review").stderr.contains("the same file")
    write_file("review/pairings.json", "[")
    ended = run_command(arguments)
    expect ended.exit_code == 1 and ended.stderr.contains("pairings are damaged")
    expect read_file("review/pairings.json") == "["
  })
}

test "texts in the other order are refused, and so is one of the review folder's files"
    with scenarios {
  with_texts(() => {
    editor = start()
    press(editor, "s", "Saved")
    quit(editor)

    (given, reason) = each(
      ("fr.txt en.txt review", "in the other order"),
      ("en.txt review/outstanding.txt review", "the review folder's own files"),
      ("review/pairings.json fr.txt review", "the review folder's own files"),
    )
    ended = run_command(given)
    expect ended.exit_code == 1 and ended.stderr.contains(reason)
  })
}

test "a save that fails says so and doesn't quit, and the edit is still there to save"
    with scenarios {
  with_texts(() => {
    editor = start()
    main_host().edit_disk((edit disk) => disk.free_bytes = 0)
    press(editor, "\r bis\r{each("s", "qs")}", "Not saved: ")
    press(editor, "j", "unsaved, 1 outstanding")
    expect read_file("en.txt") == english

    main_host().edit_disk((edit disk) => disk.free_bytes = 1_000_000)
    press(editor, "s", "list of 1 outstanding")
    quit(editor)
    expect read_file("en.txt") == english.replace("Article 1", "Article 1 bis")
  })
}

test "after a save that stopped partway, undoing the edit still has to be saved" with scenarios {
  with_texts(() => {
    editor = start()
    write_file("review/outstanding.txt/in-the-way", "")
    press(editor, "\r bis\rs", "Not saved: ")
    expect read_file("en.txt") == english.replace("Article 1", "Article 1 bis")
    press(editor, "uq", "Save before quitting?")
    editor.type_text("D")
    expect editor.wait_for_exit(5s) == 0

    again = start()
    press(again, "", "1 sentence changed since")
    quit(again)
  })
}

test "copies that can't be saved aren't reported as kept" with scenarios {
  with_texts(() => {
    editor = start()
    write_file("en.txt", english.replace("10", "20"))
    press(editor, "\r bis\rs", "Someone else has changed")
    main_host().edit_disk((edit disk) => disk.free_bytes = 0)
    press(editor, "k", "couldn't be copied")
    editor.type_text("qD")
    expect editor.wait_for_exit(5s) == 0
  })
}

test "a signal keeps unsaved edits as copies, which are marked once they're put in place"
    with scenarios {
  with_texts(() => {
    write_file("review/left-1.txt", "An earlier copy.")
    editor = start()
    press(editor, "\r bis\r", "unsaved")
    editor.signal(each(:hup, :term))
    expect editor.wait_for_exit(10s) is not none
    expect read_file("en.txt") == english and read_file("review/left-1.txt") == "An earlier copy."

    write_file("en.txt", read_file("review/left-2.txt") else panic("there's no copy"))
    again = start()
    press(again, "", "Article 1 bis")
    press(again, "j", "1 outstanding")
    quit(again)
  })
}

// Opens the editor on two texts of one sentence each, and quits after `scene`, which has to save.
fn with_sentences(left: Str, right: Str, scene: fn(HostProcess)) {
  with_texts(() => {
    write_file("en.txt", "{left}\n")
    write_file("fr.txt", "{right}\n")
    editor = start_command(arguments, has_terminal: true)
    press(editor, "", "0 outstanding")
    scene(editor)
    quit(editor)
  })
}

fn expect_files(left: Str, right: Str) {
  expect read_file("en.txt") == "{left}\n" and read_file("fr.txt") == "{right}\n"
}

// The keys that open a sentence, type over `was` where it comes just before `ending`, and accept.
fn retyping(was: Str, now: Str, ending: Str = "") -> Text {
  "\r{"\x1b[D".repeat(ending.char_count())}{"\x7f".repeat(was.char_count())}{now}\r"
}

const english_clause = "1.\tEach Party shall report within 30 days."
const french_clause = "1.\tChaque Partie fait rapport dans les 30 jours."

test "an edited row keeps its columns, even an empty one" with scenarios {
  french_row = "Cabillaud\tNord\t\t14 500"
  with_sentences("Atlantic cod\tNorth\t\t14 500", french_row, editor => {
    press(editor, retyping("500", "900"), "!  Cabillaud")
    press(editor, "s", "list of 1 outstanding")
    expect_files("Atlantic cod\tNorth\t\t14 900", french_row)
  })
}

test "emptying a row's last column keeps the tabs before it" with scenarios {
  with_sentences("Cod\tNorth\t\t500", "Cabillaud\tNord\t\t500", editor => {
    press(editor, "{retyping("500", "")}s", "list of 1 outstanding")
    expect_files("Cod\tNorth\t\t", "Cabillaud\tNord\t\t500")
  })
}

test "the tab after a paragraph's number lasts through an edit and its undoing" with scenarios {
  with_sentences(english_clause, french_clause, editor => {
    press(editor, "l{retyping("30", "60", " jours.")}s", "list of 1 outstanding")
    expect_files(english_clause, "1.\tChaque Partie fait rapport dans les 60 jours.")
    press(editor, "us", "list of 0 outstanding")
    expect_files(english_clause, french_clause)
  })
}

test "two spaces are still two after a sentence is typed at the end" with scenarios {
  with_sentences("2.  Reports are public.", "2.  Les rapports sont publics.", editor => {
    press(editor, "\r They are free.\rs", "Saved")
    expect_files("2.  Reports are public. They are free.", "2.  Les rapports sont publics.")
  })
}

test "a wrapped sentence keeps its lines, whether or not it's edited" with scenarios {
  wrapped = "1.\tEach Party shall report its catch \n\twithin 30 days."
  with_sentences(wrapped, french_clause, editor => {
    press(editor, "\r\rs", "list of 0 outstanding")
    expect_files(wrapped, french_clause)
    press(editor, "{retyping("30", "60", " days.")}s", "list of 1 outstanding")
    expect_files("1.\tEach Party shall report its catch \n\twithin 60 days.", french_clause)
  })
}

test "a space that's typed in place of a tab is saved, and marks nothing" with scenarios {
  with_sentences(english_clause, french_clause, editor => {
    keys = retyping("\t", " ", "Each Party shall report within 30 days.")
    press(editor, "{keys}s", "list of 0 outstanding")
    expect_files("1. Each Party shall report within 30 days.", french_clause)
  })
}

test "an edit keeps a wide space" with scenarios {
  with_sentences("Article 4\tReports", "第四条\u{3000}报告", editor => {
    press(editor, "l{retyping("", "年度", "报告")}", "!  Article 4")
    press(editor, "s", "Saved")
    expect_files("Article 4\tReports", "第四条\u{3000}年度报告")
  })
}

test "a space that's typed in place of a wide one is saved, and marks nothing" with scenarios {
  with_sentences("Article 4\tReports", "第四条\u{3000}报告", editor => {
    press(editor, "l{retyping("\u{3000}", " ", "报告")}s", "list of 0 outstanding")
    expect_files("Article 4\tReports", "第四条 报告")
  })
}

test "a line break that's typed in place of a tab is saved, and marks nothing" with scenarios {
  with_sentences("Article 4\tReports", "Article 4\tRapports", editor => {
    press(editor, "{retyping("\t", "\n", "Reports")}s", "list of 0 outstanding")
    expect_files("Article 4\nReports", "Article 4\tRapports")
  })
}

test "an edited preamble keeps its three lines" with scenarios {
  left = """
    Considering the role of treaties in the history of international relations,
    Noting that the principle of good faith is universally recognized,
    Have agreed as follows:
    """
  right = """
    Considérant le rôle des traités dans l'histoire des relations internationales,
    Constatant que le principe de la bonne foi est universellement reconnu,
    Sont convenus de ce qui suit :
    """
  with_sentences(left, right, editor => {
    press(editor, "{retyping("follows", "below", ":")}s", "list of 1 outstanding")
    expect_files(left.replace("follows", "below"), right)
  })
}

test "a list of species keeps its lines through an edit and its undoing" with scenarios {
  (left, right) = ("Species covered\ncod\nhake\nsole", "Espèces visées\ncabillaud\nmerlu\nsole")
  with_sentences(left, right, editor => {
    press(editor, "{retyping("hake", "ling", "\nsole")}s", "list of 1 outstanding")
    expect_files("Species covered\ncod\nling\nsole", right)
    press(editor, "us", "list of 0 outstanding")
    expect_files(left, right)
  })
}

test "a wrapped sentence is still one when an edit leaves its line short" with scenarios {
  left = "The Secretariat shall send each report, within 30 days, to all the \r\n  Parties.\r\n"
  right = "Le Secrétariat envoie chaque rapport, dans les 30 jours, à toutes les Parties.\r\n"
  with_texts(() => {
    write_file("en.txt", left)
    write_file("fr.txt", right)
    editor = start_showing("0 outstanding")
    keys = retyping(", within 30 days,", "", " to all the \n  Parties.")
    press(editor, "{keys}s", "list of 1 outstanding")
    expect read_file("en.txt") == left.replace(", within 30 days,", "")
    expect read_file("review/outstanding.txt") is some(list)
      and list.contains("Changed: The Secretariat shall send each report to all the Parties.")
    press(editor, "c", "Confirmed. The figures still differ.")
    press(editor, "s", "list of 1 outstanding")
    expect_in_list("1. Different figures")
    press(editor, "fs", "list of 0 outstanding")
    quit(editor)

    again = start_showing("Pairing 1 of 1")
    press(again, "", "0 outstanding")
    quit(again)
  })
}

const warning = "Changes made elsewhere are only found after a save."

fn has_review_folder() -> Bool {
  main_host().edit_disk((edit disk) => disk.folders.any((name, _) => name.contains("review")))
}

test "quitting after just a look offers to save, so that a later change is marked" with scenarios {
  with_texts(() => {
    write_file("en.txt", "A party may not invoke its internal law.\n")
    write_file("fr.txt", "Une partie ne peut invoquer son droit interne.\n")
    for answer in ["D", "s"] {
      editor = start_showing("0 outstanding")
      press(editor, "q", warning)
      leave_by(editor, answer)
      expect has_review_folder() == (answer == "s")
    }

    write_file("en.txt", "A party may invoke its internal law.\n")
    quit(start_showing("!  Une partie ne peut"))
  })
}

table Deed    | keys: Str  | has_room: Bool {
  look        | "j"        | true
  reword      | "\r bis\r" | true
  undo        | "u"        | true
  save        | "s"        | true
  failed_save | "s"        | false
}

type Deeds = List<Deed> where it.size <= 4

test "q warns just when the folder has no pairings, whatever came before" (
  deeds: Deeds,
  has_folder: Bool,
) with scenarios {
  with_texts(() => {
    if has_folder { write_file("review/notes.txt", "Made by hand.") }
    editor = start()
    for deed in deeds {
      room = if deed.has_room { 1_000_000 } else { 0 }
      main_host().edit_disk((edit disk) => disk.free_bytes = room)
      editor.type_text(deed.keys)
      _ = tasks.sleep(1s)
    }

    editor.type_text("q")
    has_quit = editor.wait_for_exit(1s) is not none
    expect (not has_quit and screen(editor).contains(warning))
      == (read_file("review/pairings.json") is none)
    if not has_quit { leave_by(editor, "D") }
  })
}

// Opens these texts for the first time, presses the keys, saves and quits.
fn save_texts(left: Str, right: Str, keys: Str = "") {
  write_file("en.txt", "{left}\n")
  write_file("fr.txt", "{right}\n")
  editor = start_showing("0 outstanding")
  press(editor, "{keys}s", "Saved")
  quit(editor)
}

test "rewrapping and a no-break space from another program mark nothing" with scenarios {
  left = "The Secretariat shall inform the Parties.\n\nThe quota is 14 500 tonnes."
  right = "Le Secrétariat informe les Parties.\n\nLe quota est de 14 500 tonnes."
  with_texts(() => {
    save_texts(left, right)
    (figure, count) = each(("500", 0), ("900", 1))
    new_left = left.replace(" Parties.", "\nParties.").replace("500", figure)
    new_right = right.replace("14 500", "14\u{a0}500")
    write_file("en.txt", "{new_left}\n")
    write_file("fr.txt", "{new_right}\n")

    editor = start_showing("Le quota")
    press(editor, "c", "nothing to confirm here")
    press(editor, "j", "Pairing 2 of 2")
    press(editor, "s", "list of {count} outstanding")
    quit(editor)
    expect_files(new_left, new_right)
  })
}

test "a line with just a no-break space is a blank line, and is saved as it is" with scenarios {
  left = "Reports are public.\n\nThey are free."
  right = "Les rapports sont publics.\n\u{a0}\nIls sont gratuits."
  with_sentences(left, right, editor => {
    press(editor, "jl", "Pairing 2 of 2")
    press(editor, "{retyping("gratuits", "payants", ".")}s", "list of 1 outstanding")
    expect_files(left, right.replace("gratuits", "payants"))
  })
}

const reports = "Reports are public. They are free. Fees are waived. Copies are kept."

const rapports =
  "Les rapports sont publics. Ils sont gratuits. Les frais sont levés. Des copies sont gardées."

const question = "This review folder may belong to other texts"

fn all_files() -> Map<Text, List<u8>> { main_host().edit_disk((edit disk) => copy disk.files) }

test "it asks before opening other texts with a treaty's folder" with scenarios {
  with_texts(() => {
    save_texts(reports, rapports, "pjjj{retyping("kept", "filed", ".")}")
    write_file("may.txt", "Fishing is closed in May.\n")
    write_file("mai.txt", "La pêche est fermée en mai.\n")
    before = all_files()
    editor = start_showing(question, "may.txt mai.txt review")
    press(editor, "s\r", question)
    leave_by(editor, each("q", "\x1b"))
    expect all_files() == before

    again = start_showing("1 outstanding")
    press(again, "", "═══")
    quit(again)
  })
}

test "it only asks once neither text has half of its saved sentences" with scenarios {
  with_texts(() => {
    save_texts(reports, rapports)
    left = "{reports}\n".replace("public", "secret").replace("free", "dear")
    right = "{rapports}\n".replace("publics", "secrets").replace("gratuits", "chers")
    write_file("en.txt", left)
    write_file("fr.txt", right)
    for count in [2, 3] {
      editor = start_showing("changed since")
      press(editor, "j", "{count} outstanding")
      quit(editor)
      write_file("en.txt", left.replace("waived", "raised"))
    }

    write_file("fr.txt", right.replace("levés", "relevés"))
    asked = start_showing(question)
    press(asked, "G", "6 sentences changed since")
    press(asked, "j", "3 outstanding")
    quit(asked)
  })
}

// What has become of a saved sentence, with # for its name.
table Fate | text: Str                     | is_there: Bool {
  kept     | "The Clause # holds. "        | true
  respaced | "The\nClause\u{a0}# holds.\n" | true
  reworded | "The Clause # lapses. "       | false
  extended | "Not The Clause # holds. "    | false
  deleted  | ""                            | false
}

type Fates = List<Fate> where it.size <= 4

fn clauses(language: Str, fates: [Fate]) -> List<Text> {
  List.filled_by(fates.size, at => fates[at].text.replace("#", "{language}{at}"))
}

type Exit = key | interrupt | signal

test "it asks just when neither text is half there, and writes nothing until it's answered" (
  fates: [Fates; 2],
  is_reversed: Bool,
  exit: Exit,
) with scenarios {
  with_texts(() => {
    for at, name in ["en", "fr"] {
      write_file("{name}.txt", clauses(name, fates[at].map(_ => Fate.kept)).join(""))
    }

    leave_by(start_showing("outstanding"), "qs")
    for at, name in ["en", "fr"] {
      now = clauses(name, fates[at])
      write_file("{name}.txt", (if is_reversed { now.reversed() } else { now }).join(""))
    }

    before = all_files()
    if fates.all(own => own.is_empty())
        or fates.any(own => own.count(fate => fate.is_there) >= max(own.size.ceil_div(2), 1)) {
      return quit(start_showing("enter edit"))
    }

    editor = start_showing(question)
    press(editor, "s\rdpgyOk \r bis\rs", question)
    match exit {
      :key => editor.type_text("q")
      :interrupt => editor.type_text("\x03")
      :signal => editor.signal(:hup)
    }

    expect editor.wait_for_exit(10s) is not none and all_files() == before
  })
}

const notice_in_digits = "Le préavis est de 12 mois.\n"

// Accepts "twelve" against "12", presses the keys, saves and quits.
fn save_accepted(keys: Str) {
  write_file("en.txt", "Notice is twelve months.\n")
  write_file("fr.txt", notice_in_digits)
  editor = start_showing("1 outstanding")
  press(editor, "f{keys}s", "list of 0 outstanding")
  quit(editor)
}

test "an acceptance outlasts a realigning and a restart, and ends the list" with scenarios {
  with_texts(() => {
    save_accepted("r")
    expect read_file("review/outstanding.txt") is some(list)
      and list.ends_with("{notice_in_digits}  Figures accepted: (none) | 12\n")

    editor = start_showing("0 outstanding")
    press(editor, "l{retyping("préavis", "délai", " est de 12 mois.")}cs", "list of 0 outstanding")
    press(editor, "{retyping("12", "18", " mois.")}cs", "list of 1 outstanding")
    press(editor, "uus", "list of 0 outstanding")
    quit(editor)
  })
}

test "an acceptance outlasts rewrapping by another program, but not a new figure" with scenarios {
  with_texts(() => {
    save_accepted("")
    write_file("fr.txt", notice_in_digits.replace(" 12", "\n12"))
    quit(start_showing("0 outstanding"))

    write_file("fr.txt", notice_in_digits.replace(" 12", "\n18"))
    editor = start_showing("─!─")
    press(editor, "", "Figures differ: (none) | 18")
    press(editor, "cs", "list of 1 outstanding")
    quit(editor)

    write_file("fr.txt", notice_in_digits)
    quit(start_showing("Figures differ: (none) | 12"))
  })
}

test "w goes back to the last agreed wording in a later run, and has to be saved" with scenarios {
  with_texts(() => {
    edits = [("public", "secret"), ("secret", "free"), ("free", "short")].map(
      ((was, now)) => retyping(was, now, ".")
    )
    save_texts(public_reports, rapports_publics, "{edits[0]}c{edits[1]}{edits[2]}")
    editor = start_showing("Reports are short.")
    press(editor, "w", "Reports are secret.")
    press(editor, "k", "unsaved, 0 outstanding")
    press(editor, "q", "Save before quitting?")
    leave_by(editor, "s")
    expect_files(public_reports.replace("public", "secret"), rapports_publics)
  })
}

test "w undoes a change that was made in another program" with scenarios {
  with_texts(() => {
    save_texts(public_reports, rapports_publics)
    write_file("fr.txt", "{rapports_publics.replace("mars", "avril")}\n")
    editor = start_showing("1 sentence changed since")
    press(editor, "jlws", "list of 0 outstanding")
    quit(editor)
    expect_files(public_reports, rapports_publics)
  })
}

test "w brings back a sentence's tabs and line breaks, and keeps its pin" with scenarios {
  left = "1.\tEach Party shall report its catch\n\twithin 30 days."
  right = "1.\tChaque Partie déclare ses prises dans les 30 jours."
  with_sentences(left, right, editor => {
    press(editor, "p\r\x15\x7f\x151. Each Party reports within 60 days.\rs", "list of 1")
    expect_files("1. Each Party reports within 60 days.", right)
    press(editor, "ws", "list of 0 outstanding")
    expect screen(editor).contains("═══") and not screen(editor).contains("Figures")
    expect_files(left, right)
  })
}

test "w brings back a sentence that was deleted in an earlier run" with scenarios {
  with_texts(() => {
    save_texts(public_reports, rapports_publics, "d")
    editor = start_showing("(deleted)")
    press(editor, "ws", "list of 0 outstanding")
    press(editor, "k", "Pairing 1 of 2")
    quit(editor)
    expect_files(public_reports, rapports_publics)
  })
}

test "d and then w gives the file back, here or after another program's deletion" with scenarios {
  rows = "Cod\tNorth\t100\t\n\tHake\tIt is allowed.\t40\t"
  with_texts(() => {
    is_elsewhere = each(false, true)
    save_texts(rows, rows, if is_elsewhere { "" } else { "jjdkkd" })
    if is_elsewhere { write_file("en.txt", "Hake\tIt is allowed.") }
    editor = start_showing("(deleted)")
    press(editor, "wjjws", "list of 0 outstanding")
    quit(editor)
    expect_files(rows, rows)
  })
}
