// Runs the real main on a simulated machine, with a terminal and files.
import extra/tui
import server/scenarios { HostProcess, becomes_true, read_file, start_command, write_file }
import ../main

pub const arguments = "en.txt fr.txt review"

// What en.txt and fr.txt hold at first.
pub const en_txt = "Article 1\n\nIt lasts 10 years. Nobody may leave.\n"
pub const fr_txt = "Article 1\n\nIl dure 10 ans. Nul ne peut partir.\n"

// Runs the scene on a machine that has those two texts.
pub fn with_texts(scene: fn()) {
  main.on_machine(() => {
    write_file("en.txt", en_txt)
    write_file("fr.txt", fr_txt)
    scene()
  })
}

pub fn screen(editor: HostProcess) -> Text {
  var pane = tui.Pane.new(80, 24, 0)
  _ = pane.push(editor.terminal_output().bytes)
  pane.frame(0).text()
}

// Types the keys, and waits for the screen to show the text.
pub fn press(editor: HostProcess, keys: Str, expected: Str) {
  editor.type_text(keys)
  _ = becomes_true(5s, () => screen(editor).contains(expected))
  expect screen(editor).contains(expected)
}

pub fn start_showing(expected: Str, given: Str = arguments) -> HostProcess {
  editor = start_command(given, has_terminal: true)
  press(editor, "", expected)
  editor
}

pub fn start() -> HostProcess { start_showing("Article 1") }

pub fn leave_by(editor: HostProcess, keys: Str) {
  editor.type_text(keys)
  expect editor.wait_for_exit(5s) == 0
}

pub fn quit(editor: HostProcess) { leave_by(editor, "q") }

pub fn expect_in_list(text: Str) {
  expect read_file("review/outstanding.txt") is some(list) and list.contains(text)
}

// Opens the editor on these texts, each with a line break at its end.
pub fn start_with(left: Str, right: Str, expected: Str = "0 outstanding") -> HostProcess {
  write_file("en.txt", "{left}\n")
  write_file("fr.txt", "{right}\n")
  start_showing(expected)
}

// Opens the editor on two texts that are in step, and quits after `scene`, which has to save.
pub fn with_sentences(left: Str, right: Str, scene: fn(HostProcess)) {
  with_texts(() => {
    editor = start_with(left, right)
    scene(editor)
    quit(editor)
  })
}

// Opens these texts for the first time, presses the keys, saves and quits.
pub fn save_texts(left: Str, right: Str, keys: Str = "") {
  editor = start_with(left, right)
  press(editor, "{keys}s", "Saved")
  quit(editor)
}

pub fn expect_files(left: Str, right: Str) {
  expect read_file("en.txt") == "{left}\n" and read_file("fr.txt") == "{right}\n"
}

// The keys that open a sentence, type over `was` where it comes just before `ending`, and accept.
pub fn retyping(was: Str, now: Str, ending: Str = "") -> Text {
  "\r{"\x1b[D".repeat(ending.char_count())}{"\x7f".repeat(was.char_count())}{now}\r"
}
