// Starting and quitting, on a simulated machine. The other tests of the whole program are in
// tests/.
import tasks
import server/scenarios { main_host, read_file, run_command, write_file }
import ./tests/machine {
  arguments, en_txt, leave_by, press, quit, screen, start, start_showing, with_texts,
}

// Only this file can name main.
pub fn on_machine(scene: fn()) { scenarios.run(main, autostart: false, scene) }

test "the program shows both texts until q is pressed" with scenarios {
  with_texts(() => {
    editor = start()
    press(editor, "", "Il dure 10 ans.")
    leave_by(editor, "qD")
  })
}

test "Ctrl-C isn't a success" with scenarios {
  with_texts(() => {
    editor = start()
    editor.type_text("\x03")
    expect editor.wait_for_exit(5s) == 130
  })
}

test "the program says so if there's no terminal" with scenarios {
  with_texts(() => {
    ended = run_command(arguments)
    expect ended.exit_code == 1 and ended.stderr.contains("can't use the terminal")
  })
}

test "a text that's missing or isn't UTF-8 is refused" with scenarios {
  with_texts(() => {
    missing = run_command(arguments.replace("fr.txt", "es.txt"))
    expect missing.exit_code == 1 and missing.stderr.contains("es.txt")

    write_file("fr.txt", [0xe9])
    damaged = run_command(arguments)
    expect damaged.exit_code == 1 and damaged.stderr.contains("UTF-8")
  })
}

test "quitting with unsaved changes asks first" with scenarios {
  with_texts(() => {
    editor = start()
    press(editor, "d{each("q", "\x03")}", "Save before quitting?")
    answer = each("s", "D")
    editor.type_text(answer)
    expect editor.wait_for_exit(5s) == 0
    expect (read_file("en.txt") == en_txt) == (answer == "D")
  })
}

const warning = "Changes made elsewhere are only found after a save."

fn has_review_folder() -> Bool {
  main_host().edit_disk((edit disk) => disk.folders.any((name, _) => name.contains("review")))
}

test "quitting after just a look offers to save, so that a later change is marked" with scenarios {
  with_texts(() => {
    write_file("en.txt", "A party may not invoke its internal law.\n")
    write_file("fr.txt", "Une partie ne peut invoquer son droit interne.\n")
    for answer in ["D", "s"] {
      editor = start_showing("0 outstanding")
      press(editor, "q", warning)
      leave_by(editor, answer)
      expect has_review_folder() == (answer == "s")
    }

    write_file("en.txt", "A party may invoke its internal law.\n")
    quit(start_showing("!  Une partie ne peut"))
  })
}

table Deed    | keys: Str  | has_room: Bool {
  look        | "j"        | true
  reword      | "\r bis\r" | true
  undo        | "u"        | true
  save        | "s"        | true
  failed_save | "s"        | false
}

type Deeds = List<Deed> where it.size <= 4

test "q warns just when the folder has no pairings, whatever came before" (
  deeds: Deeds,
  has_folder: Bool,
) with scenarios {
  with_texts(() => {
    if has_folder { write_file("review/notes.txt", "Made by hand.") }
    editor = start()
    for deed in deeds {
      room = if deed.has_room { 1_000_000 } else { 0 }
      main_host().edit_disk((edit disk) => disk.free_bytes = room)
      editor.type_text(deed.keys)
      _ = tasks.sleep(1s)
    }

    editor.type_text("q")
    has_quit = editor.wait_for_exit(1s) is not none
    expect (not has_quit and screen(editor).contains(warning))
      == (read_file("review/pairings.json") is none)
    if not has_quit { leave_by(editor, "D") }
  })
}
