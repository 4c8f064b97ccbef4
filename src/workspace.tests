import system { FakeDisk }
import ./alignment { Place }
import ./editing
import ./samples { english, french }

with Fs, Disk, FileInfo, FileControl = FakeDisk.new()

fn open() -> Workspace {
  Workspace.open("en.txt", "fr.txt", "review", ("en.txt", "fr.txt"))
}

fn open_samples() -> Workspace {
  io.save("en.txt", english)
  io.save("fr.txt", french)
  open()
}

fn edited(files: Workspace) -> Alignment {
  var paired = copy files.opened.value
  editing.write(edit paired, Place { at: 1, side: :left }, "No catch.")
  editing.write(edit paired, Place { at: 5, side: :right }, "Elle paie.")
  paired
}

test "wherever the power fails in a save, each text is whole and each edit that got there is marked" {
  var files = open_samples()
  paired = edited(files)
  Disk.power_loss_after = each(0..40)
  files.save(paired, false) catch _ {}
  Disk.restart(each(0..4))

  after = open().opened
  expect after.text(:left) == english or after.text(:left) == paired.text(:left)
  expect after.text(:right) == french or after.text(:right) == paired.text(:right)
  expect after.pairings[1].right[0].is_marked == (after.text(:left) != english)
  expect after.pairings[5].left[0].is_marked == (after.text(:right) != french)
}

test "a save that fails on a full disk can be tried again" {
  var files = open_samples()
  paired = edited(files)
  Fs.free_bytes = 0
  expect files.save(paired, false) fails io.Error { reason: :full, .. }
  Fs.free_bytes = 1_000_000
  files.save(paired, false)
  expect open().opened.value == paired
}

test "a conflict in any file stops the save before it writes" {
  var files = open_samples()
  io.make_folders("review")
  name = each("fr.txt", "review/pairings.json")
  Fs.files[name] = copy "Theirs.".bytes
  expect files.save(edited(files), false) fails Conflict { .. }
  expect io.read_text("en.txt") == english and Fs.files[name] == "Theirs."
}
