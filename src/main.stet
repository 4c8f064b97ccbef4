// in-step LEFT RIGHT FOLDER
//
// A side-by-side editor that keeps two language versions of a text in step.
import cli
import io
import screen_io { ScreenIo }
import terminal
import extra/term_ui as ui
import ./app { App }
import ./view
import ./workspace { Workspace }

// Edits two language versions of a text, LEFT and RIGHT, side by side. Their pairings and the list
// of outstanding passages are saved in FOLDER.
data Options { left: cli.File, right: cli.File, folder: cli.File }

Options is cli.Cli { left as "LEFT", right as "RIGHT", folder as "FOLDER" }

// How long the program has to finish after a signal such as SIGTERM.
const time_to_stop = 5s

data State { app: App, files: Workspace }

// Nothing else writes a file.
claim never uses files except [files.read, Workspace.save, Workspace.save_copies]

// Only a key confirms, puts back, accepts, undoes or redoes.
claim never uses App.confirm except [view.show]
claim never uses App.put_back except [view.show]
claim never uses App.toggle_acceptance except [view.show]
claim never uses App.undo except [view.show]
claim never uses App.redo except [view.show]

fn open(options: Options) -> State {
  names = (Text(options.left.text()), Text(options.right.text()))
  files = Workspace.open(options.left.path(), options.right.path(), options.folder.path(), names)
  var app = App.new(files.opened, names)
  if files.outside_changes > 0 {
    changed = files.outside_changes.with_noun("sentence", "sentences")
    app.tell("{changed} changed since the last save. Press n to review, or r to realign.")
  }

  if files.may_be_other_texts { app.dialog = :other_texts }
  State { app, files }
}

fn save(edit state: State, request: view.SaveRequest) {
  claim state.app.history == old state.app.history
  claim before Workspace.save(_, paired, overwrites) {
    paired == (old state.app).paired() and overwrites == (request is :overwrite)
  }

  // It never reports a save, or quits, unless the save went through.
  claim before App.note_saved(_, _) { Workspace.save returned _ }
  claim before ui.quit() { Workspace.save returned _ }

  if request is :save_copies { return state.app.tell(save_copies(edit state)) }

  receipt = state.files.save(state.app.paired(), request is :overwrite) catch e {
    match e {
      workspace.Conflict(conflict) => state.app.dialog = :conflict(conflict.names.join(" and "))
      io.Error(problem) => state.app.fail_to_save("Not saved: {problem.unquoted()}")
    }

    return
  }

  state.app.note_saved(saved_notice(receipt))
  if request is :save_and_quit { ui.quit() }
}

fn saved_notice(receipt: workspace.Receipt) -> Text {
  listed = receipt.listed.with_noun("outstanding passage", "outstanding passages")
  var notice = "Saved, with a list of {listed}."
  for name in receipt.changed {
    notice.add("\n{name} was changed elsewhere. Reopen to see how.")
  }

  for name in receipt.unreadable {
    notice.add("\n{name} is gone or can't be read, so the list goes by what's shown here.")
  }

  notice
}

// Returns what to tell the reviser.
fn save_copies(edit state: State) -> Text {
  names = state.files.save_copies(state.app.paired()) catch e {
    return "Your unsaved texts couldn't be copied: {e.unquoted()}"
  }

  "Your unsaved texts are in the review folder, as {names}."
}

// Takes over the terminal, runs the view until it ends, and then puts the terminal back.
fn run_on_screen(edit state: State) -> ui.Ending {
  (ending, received) = terminal.full_screen(time_to_stop, screen => with ScreenIo = screen.io() {
    ui.run(edit state, ui.Options { uses_mouse: false }, (edit draft, edit provider) => {
      claim before save(_, request) { last view.show returned asked and asked == request }

      with ui.View = edit provider {
        if view.show(edit draft.app, draft.files.has_saved_pairings()) is some(request) {
          save(edit draft, request)
        }
      }
    })
  })

  // If a signal stopped the program, it exits by that signal once main has returned.
  if received is some(signal) { Signals.exit_with_signal(signal) }
  ending
}

fn main() -> u8 {
  options = cli.read<Options>("in-step") catch e { return cli.report(e) }
  var state = open(options) catch e { return io.report(1, "in-step: {e}") }
  code: u8 = {
    if run_on_screen(edit state) is :quit { return 0 }
    130  // as a shell reports Ctrl-C
  } catch e {
    io.report(1, "in-step: can't use the terminal: {e}")
  }

  // Nobody chose to save or to discard, so the texts stay as they were and the edits are kept too.
  if state.app.has_unsaved_changes() { io.print_error("in-step: {save_copies(edit state)}") }
  code
}
