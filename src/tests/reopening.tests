// Opening a review folder again, with texts that have been changed or aren't its own.
import tasks
import server/scenarios { main_host, read_file, run_command, write_file }
import ./machine {
  arguments, en_txt, expect_files, leave_by, press, quit, retyping, save_texts, start,
  start_showing, with_texts,
}

test "a change made between runs marks its partner" with scenarios {
  with_texts(() => {
    editor = start()
    press(editor, "s", "Saved")
    quit(editor)
    write_file("en.txt", en_txt.replace("10", "20"))
    again = start()
    press(again, "", "1 sentence changed since")
    press(again, "", "!  Il dure 10 ans.")
    quit(again)
  })
}

test "rewrapping and a no-break space from another program mark nothing" with scenarios {
  left = "The Secretariat shall inform the Parties.\n\nThe quota is 14 500 tonnes."
  right = "Le Secrétariat informe les Parties.\n\nLe quota est de 14 500 tonnes."
  with_texts(() => {
    save_texts(left, right)
    (figure, count) = each(("500", 0), ("900", 1))
    new_left = left.replace(" Parties.", "\nParties.").replace("500", figure)
    new_right = right.replace("14 500", "14\u{a0}500")
    write_file("en.txt", "{new_left}\n")
    write_file("fr.txt", "{new_right}\n")

    editor = start_showing("Le quota")
    press(editor, "c", "nothing to confirm here")
    press(editor, "j", "Pairing 2 of 2")
    press(editor, "s", "list of {count} outstanding")
    quit(editor)
    expect_files(new_left, new_right)
  })
}

test "damaged pairings are refused and left alone, and so is one file given twice" with scenarios {
  with_texts(() => {
    expect run_command("en.txt en.txt review").stderr.contains("the same file")
    write_file("review/pairings.json", "[")
    ended = run_command(arguments)
    expect ended.exit_code == 1 and ended.stderr.contains("pairings are damaged")
    expect read_file("review/pairings.json") == "["
  })
}

test "texts in the other order are refused, and so is one of the review folder's files"
    with scenarios {
  with_texts(() => {
    editor = start()
    press(editor, "s", "Saved")
    quit(editor)

    (given, reason) = each(
      ("fr.txt en.txt review", "in the other order"),
      ("en.txt review/outstanding.txt review", "the review folder's own files"),
      ("review/pairings.json fr.txt review", "the review folder's own files"),
    )
    ended = run_command(given)
    expect ended.exit_code == 1 and ended.stderr.contains(reason)
  })
}

const reports = "Reports are public. They are free. Fees are waived. Copies are kept."

const rapports =
  "Les rapports sont publics. Ils sont gratuits. Les frais sont levés. Des copies sont gardées."

const question = "This review folder may belong to other texts"

fn all_files() -> Map<Text, List<u8>> { main_host().edit_disk((edit disk) => copy disk.files) }

test "the program asks before opening other texts with a treaty's folder" with scenarios {
  with_texts(() => {
    save_texts(reports, rapports, "pjjj{retyping("kept", "filed", ".")}")
    write_file("may.txt", "Fishing is closed in May.\n")
    write_file("mai.txt", "La pêche est fermée en mai.\n")
    before = all_files()
    editor = start_showing(question, "may.txt mai.txt review")
    press(editor, "s\r", question)
    leave_by(editor, each("q", "\x1b"))
    expect all_files() == before

    again = start_showing("1 outstanding")
    press(again, "", "═══")
    quit(again)
  })
}

test "the question about the folder only comes once neither text has half of its saved sentences"
    with scenarios {
  with_texts(() => {
    save_texts(reports, rapports)
    left = "{reports}\n".replace("public", "secret").replace("free", "dear")
    right = "{rapports}\n".replace("publics", "secrets").replace("gratuits", "chers")
    write_file("en.txt", left)
    write_file("fr.txt", right)
    for count in [2, 3] {
      editor = start_showing("changed since")
      press(editor, "j", "{count} outstanding")
      quit(editor)
      write_file("en.txt", left.replace("waived", "raised"))
    }

    write_file("fr.txt", right.replace("levés", "relevés"))
    asked = start_showing(question)
    press(asked, "G", "6 sentences changed since")
    press(asked, "j", "3 outstanding")
    quit(asked)
  })
}

// What has become of a saved sentence, with # for its name.
table Fate | text: Str                     | is_there: Bool {
  kept     | "The Clause # holds. "        | true
  respaced | "The\nClause\u{a0}# holds.\n" | true
  reworded | "The Clause # lapses. "       | false
  extended | "Not The Clause # holds. "    | false
  deleted  | ""                            | false
}

type Fates = List<Fate> where it.size <= 4

fn clauses(language: Str, fates: [Fate]) -> List<Text> {
  List.filled_by(fates.size, at => fates[at].text.replace("#", "{language}{at}"))
}

type Exit = key | interrupt | signal

test "the folder is asked about just when neither text is half there, and nothing is written meanwhile" (
  fates: [Fates; 2],
  is_reversed: Bool,
  exit: Exit,
) with scenarios {
  with_texts(() => {
    for at, name in ["en", "fr"] {
      write_file("{name}.txt", clauses(name, fates[at].map(_ => Fate.kept)).join(""))
    }

    leave_by(start_showing("outstanding"), "qs")
    for at, name in ["en", "fr"] {
      now = clauses(name, fates[at])
      write_file("{name}.txt", (if is_reversed { now.reversed() } else { now }).join(""))
    }

    before = all_files()
    if fates.all(own => own.is_empty())
        or fates.any(own => own.count(fate => fate.is_there) >= max(own.size.ceil_div(2), 1)) {
      return quit(start_showing("enter edit"))
    }

    editor = start_showing(question)
    press(editor, "s\rdpgyOk \r bis\rs", question)
    match exit {
      :key => editor.type_text("q")
      :interrupt => editor.type_text("\x03")
      :signal => editor.signal(:hup)
    }

    expect editor.wait_for_exit(10s) is not none and all_files() == before
  })
}
