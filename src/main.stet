// in-step LEFT RIGHT
//
// A side-by-side editor that keeps two language versions of a text in step.
import cli
import io
import screen_io { ScreenIo }
import terminal
import extra/term_ui as ui
import ./alignment { Alignment }
import ./app { App }
import ./view

// Edits two language versions of a text, LEFT and RIGHT, side by side.
data Options { left: cli.File, right: cli.File }

Options is cli.Cli { left as "LEFT", right as "RIGHT" }

// How long the program has to finish after a signal such as SIGTERM.
const time_to_stop = 5s

// Takes over the terminal, runs the view until it ends, and then puts the terminal back.
fn run_on_screen(edit app: App) -> ui.Ending {
  (ending, received) = terminal.full_screen(time_to_stop, screen => with ScreenIo = screen.io() {
    ui.run(
      edit app,
      ui.Options { uses_mouse: false },
      (edit draft, edit provider) => with ui.View = edit provider { view.show(edit draft) },
    )
  })

  // If a signal stopped the program, it exits by that signal once main has returned.
  if received is some(signal) { Signals.exit_with_signal(signal) }
  ending
}

fn open(options: Options) -> App {
  paired = Alignment.of(io.read_text(options.left.path()), io.read_text(options.right.path()))
  App.new(paired, (options.left.text(), options.right.text()))
}

fn main() -> u8 {
  options = cli.read<Options>("in-step") catch e { return cli.report(e) }
  var app = open(options) catch e { return io.report(1, "in-step: {e}") }
  ending = run_on_screen(edit app) catch e {
    return io.report(1, "in-step: can't use the terminal: {e}")
  }

  match ending {
    :quit => 0
    :interrupted => 130  // as a shell reports Ctrl-C
  }
}
