import system { FakeDisk }
import ./alignment { Place }
import ./editing
import ./pairing { Side }
import ./tests/samples { Scraps, english, french, some_place, text_from }

with Fs, Disk, FileInfo, FileControl = FakeDisk.new()

fn open() -> Workspace {
  Workspace.open("en.txt", "fr.txt", "review", ("en.txt", "fr.txt"))
}

fn open_samples() -> Workspace {
  io.save("en.txt", english)
  io.save("fr.txt", french)
  open()
}

fn edited(files: Workspace) -> Alignment {
  var paired = copy files.opened.value
  editing.write(edit paired, Place { at: 1, side: :left }, "No catch.")
  editing.write(edit paired, Place { at: 5, side: :right }, "Elle paie.")
  paired
}

test "wherever the power fails in a save, each text is whole and each edit that got there is marked" {
  var files = open_samples()
  paired = edited(files)
  Disk.power_loss_after = each(0..40)
  _ = files.save(paired, false) catch _ {}
  Disk.restart(each(0..4))

  after = open().opened
  expect after.text(:left) == english or after.text(:left) == paired.text(:left)
  expect after.text(:right) == french or after.text(:right) == paired.text(:right)
  expect after.pairings[1].right[0].is_marked == (after.text(:left) != english)
  expect after.pairings[5].left[0].is_marked == (after.text(:right) != french)
}

test "a save that fails on a full disk can be tried again" {
  var files = open_samples()
  paired = edited(files)
  Fs.free_bytes = 0
  expect files.save(paired, false) fails io.Error { reason: :full, .. }
  Fs.free_bytes = 1_000_000
  _ = files.save(paired, false)
  expect open().opened.value == paired
}

test "a conflict in any file stops the save before it writes" {
  var files = open_samples()
  io.make_folders("review")
  name = each("fr.txt", "review/pairings.json")
  Fs.files[name] = copy "Theirs.".bytes
  expect files.save(edited(files), false) fails Conflict { .. }
  expect io.read_text("en.txt") == english and Fs.files[name] == "Theirs."
}

// The editor is open all along. Someone else writes straight to a text's file.
type Deed = edit_here | edit_elsewhere | confirm | save

data Step { deed: Deed, side: Side, choice: u8, typed: Scraps }

type Steps = List<Step> where it.size <= 6

test "a save's list is the one that the next run would make, whoever has changed the texts" (
  steps: Steps,
) {
  var files = open_samples()
  var paired = copy files.opened.value
  for step in steps + [Step { deed: :save, side: :left, choice: 0, typed: [] }] {
    place = some_place(paired, step.side, step.choice) else return
    match step.deed {
      :edit_here => editing.write(edit paired, place, text_from(step.typed))
      :edit_elsewhere => {
        var theirs = copy paired
        editing.write(edit theirs, place, text_from(step.typed))
        io.save(if step.side is :left { "en.txt" } else { "fr.txt" }, theirs.text(step.side))
      }
      :confirm => editing.confirm(edit paired, place.at)
      :save => {
        _ = files.save(paired, false) catch Conflict(_) { files.save(paired, true) }
        expect io.read_text("review/outstanding.txt")
          == outstanding.report(open().opened.value, ("en.txt", "fr.txt"))
      }
    }
  }
}
