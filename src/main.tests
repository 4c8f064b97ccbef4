// These tests run the real main on a simulated machine.
import extra/tui
import server/scenarios { HostProcess, becomes_true, run_command, start_command, write_file }

const arguments = "en.txt fr.txt"
const english = "Article 1\n\nIt lasts 10 years. Nobody may leave.\n"
const french = "Article 1\n\nIl dure 10 ans. Nul ne peut partir.\n"

fn with_texts(scene: fn()) {
  scenarios.run(main, autostart: false, () => {
    write_file("en.txt", english)
    write_file("fr.txt", french)
    scene()
  })
}

fn screen(editor: HostProcess) -> Text {
  var pane = tui.Pane.new(80, 24, 0)
  _ = pane.push(editor.terminal_output().bytes)
  pane.frame(0).text()
}

// Types the keys, and waits for the screen to show the text.
fn press(editor: HostProcess, keys: Str, expected: Str) {
  editor.type_text(keys)
  _ = becomes_true(5s, () => screen(editor).contains(expected))
  expect screen(editor).contains(expected)
}

fn start() -> HostProcess {
  editor = start_command(arguments, has_terminal: true)
  press(editor, "", "Article 1")
  editor
}

fn quit(editor: HostProcess) {
  editor.type_text("q")
  expect editor.wait_for_exit(5s) == 0
}

test "it shows both texts until q is pressed" with scenarios {
  with_texts(() => {
    editor = start()
    press(editor, "", "Il dure 10 ans.")
    quit(editor)
  })
}

test "Ctrl-C isn't a success" with scenarios {
  with_texts(() => {
    editor = start()
    editor.type_text("\x03")
    expect editor.wait_for_exit(5s) == 130
  })
}

test "it says so if there's no terminal" with scenarios {
  with_texts(() => {
    ended = run_command(arguments)
    expect ended.exit_code == 1 and ended.stderr.contains("can't use the terminal")
  })
}

test "a text that's missing or isn't UTF-8 is refused" with scenarios {
  with_texts(() => {
    missing = run_command(arguments.replace("fr.txt", "es.txt"))
    expect missing.exit_code == 1 and missing.stderr.contains("es.txt")

    write_file("fr.txt", [0xe9])
    damaged = run_command(arguments)
    expect damaged.exit_code == 1 and damaged.stderr.contains("UTF-8")
  })
}
