// The files: the two texts, and the review folder that has their pairings and the list.
import error
import file_changes { Snapshot }
import io
import json
import ./alignment { Alignment, contents }
import ./marks { keeps_marks }
import ./outside
import ./outstanding
import ./pairing { Side }
import ./saved

const pairings_name = "pairings.json"
const list_name = "outstanding.txt"

// Someone else has changed these files since they were read or saved here.
pub data Conflict { names: List<Text> }

// How many passages a save listed, and the names of the texts that it found had been changed
// elsewhere, or couldn't read.
pub data Receipt { listed: Int = 0, changed: List<Text> = [], unreadable: List<Text> = [] }

// A file, and what it held when it was last read or saved here.
data Tracked { path: Path, name: Text, seen: Frozen<Snapshot> }

// What someone else has put in each of the files that a save has to write.
data Theirs {
  left: Frozen<Snapshot>? = none,
  right: Frozen<Snapshot>? = none,
  pairings: Frozen<Snapshot>? = none,
}

pub type Workspace {
  left: Tracked,
  right: Tracked,
  pairings: Tracked,
  folder: Path,
  // What the last save found, which the reviser may then choose to overwrite.
  asked_about: Theirs = Theirs {},
  pub readonly opened: Frozen<Alignment>,
  // How many sentences had been changed elsewhere since the last save.
  pub readonly outside_changes: Int,
  // So few of the saved sentences were found that the folder may not be for these texts.
  pub readonly may_be_other_texts: Bool,
}
  // Only a save changes what has been seen of the texts.
  claim every pub method except [save] {
    @left.seen == old @left.seen
      and @right.seen == old @right.seen
      and @asked_about == old @asked_about
  }

pub fn Workspace.open(
  left_path: Path,
  right_path: Path,
  folder: Path,
  names: (Text, Text),
) -> Workspace {
  claim if succeeds {
    result.left.was_read(left_path) and result.right.was_read(right_path)
  }

  claim if succeeds { result.asked_about == Theirs {} }

  (left, right) = (io.read_text(left_path), io.read_text(right_path))
  if io.is_same_file(left_path, right_path) { fail error.other("the two texts are the same file") }
  for path in [left_path, right_path] {
    if io.is_same_file(path, "{folder}/{list_name}")
        or io.is_same_file(path, "{folder}/{pairings_name}") {
      fail error.other("a text is one of the review folder's own files")
    }
  }

  pairings_path: Path = "{folder}/{pairings_name}"
  snapshot = file_changes.snapshot(pairings_path)
  resumed = match snapshot.bytes {
    none => saved.Resumed { paired: Alignment.of(left, right) }
    some(contents) => saved.resume(contents, left, right) catch e {
      fail error.other(match e {
        json.Error(problem) => "the saved pairings are damaged: {problem}"
        saved.Swapped(_) => "this review folder has the texts in the other order"
      })
    }
  }

  Workspace {
    left: Tracked { path: left_path, name: names.0, seen: holding(left) },
    right: Tracked { path: right_path, name: names.1, seen: holding(right) },
    pairings: Tracked { path: pairings_path, name: pairings_name, seen: Frozen.of(snapshot) },
    folder,
    opened: Frozen.of(resumed.paired),
    outside_changes: resumed.changes,
    may_be_other_texts: resumed.may_be_other_texts,
  }
}

// The files can't all be replaced at once, so the order matters. Pairings are on the disk before a
// text changes, and the new ones go last. After a crash in between, the next run finds that a text
// differs from its pairings, and marks the partners again.
pub fn Workspace.save(edit self, paired: Alignment, overwrites: Bool) -> Receipt {
  // A text is only written if it was edited, and only over what was last seen there or what the
  // reviser chose to overwrite.
  claim before Snapshot.replace_if_unchanged(expected, path, bytes, _) {
    allowed = if overwrites { old @asked_about } else { Theirs {} }
    (old @left).may_replace(allowed.left, expected, path)
        and bytes == contents(paired, :left)
        and (old @left).seen.bytes != bytes
      or (old @right).may_replace(allowed.right, expected, path)
        and bytes == contents(paired, :right)
        and (old @right).seen.bytes != bytes
      or path == old @pairings.path
  }

  claim before io.save(path, _, _) { path == (old self).list_path() }
  claim never uses files except [
    files.read,
    io.make_folders,
    io.save,
    Snapshot.replace_if_unchanged,
  ]
  claim if fails Conflict {
    Snapshot.replace_if_unchanged never called and io.save never called
  }

  // A conflict doesn't count as having seen their work, so the next save stops too.
  claim if fails Conflict {
    (@left.seen, @right.seen, @pairings.seen) == old (@left.seen, @right.seen, @pairings.seen)
  }

  claim if not overwrites {
    (@left.seen == old @left.seen or @left.seen.bytes == contents(paired, :left))
      and (@right.seen == old @right.seen or @right.seen.bytes == contents(paired, :right))
  }

  // A save that succeeds leaves nothing out.
  claim if succeeds { (old @left).is_up_to_date(contents(paired, :left)) }
  claim if succeeds { (old @right).is_up_to_date(contents(paired, :right)) }
  claim if succeeds { was_written(old @pairings.path, saved.encode(paired)) }
  claim if succeeds {
    any Workspace.as_on_disk(_, given) returned found {
      given == paired and any io.save(_, list, _) returned _ {
        list == outstanding.report(found.0, (@left.name, @right.name))
      }
    }
  }

  (left, right) = (paired.text(:left), paired.text(:right))
  io.make_folders(@folder)

  // A text that wasn't edited here is left alone, whoever else has changed it.
  (is_left_edited, is_right_edited) = (not @left.held(left), not @right.held(right))
  theirs = Theirs {
    left: if is_left_edited { @left.changed_elsewhere() } else { none },
    right: if is_right_edited { @right.changed_elsewhere() } else { none },
    pairings: @pairings.changed_elsewhere(),
  }

  // Leave to overwrite only covers what the reviser was asked about, and not a later change.
  asked_about = replace(edit @asked_about, theirs)
  if theirs != Theirs {} and not (overwrites and theirs == asked_about) {
    files = [
      (@left.name, theirs.left),
      (@right.name, theirs.right),
      (@pairings.name, theirs.pairings),
    ]
    fail Conflict { names: files.filter(file => file.1 is not none).map(file => file.0) }
  }

  @left.seen = theirs.left else @left.seen
  @right.seen = theirs.right else @right.seen
  @pairings.seen = theirs.pairings else @pairings.seen

  @save_first_pairings()
  if is_left_edited { @left.save(left) }
  if is_right_edited { @right.save(right) }
  (current, receipt) = @as_on_disk(paired)
  io.save(@list_path(), outstanding.report(current, (@left.name, @right.name)))
  @pairings.save(saved.encode(paired))
  receipt
}

// Takes in what has been changed elsewhere, as the next run will. This is only for the list: in the
// editor, an undo would turn someone else's change into an edit to be saved over theirs.
fn Workspace.as_on_disk(self, paired: Alignment) -> (Alignment, Receipt) {
  claim keeps_marks(paired.pairings, result.0.pairings)
  claim if result.1.changed.is_empty() { result.0 == paired }

  var current = copy paired, receipt = Receipt {}
  for side in Side.all {
    file = if side is :left { @left } else { @right }

    // A text that can't be read mustn't keep the reviser's own work from being saved.
    text = io.read_text(file.path) catch _ {
      receipt.unreadable.push(file.name)
      continue
    }

    if file.held(text) { continue }
    receipt.changed.push(file.name)
    _ = outside.catch_up(edit current, side, text)
  }

  receipt.listed = outstanding.positions(current).size
  (current, receipt)
}

// Keeps edits that can't go in the texts themselves. If a copy is later moved over its text, the
// next run finds the edits and marks their partners. Returns the names of the copies.
pub fn Workspace.save_copies(edit self, paired: Alignment) -> Text {
  // The only file that it may replace is the pairings, and only if there are none.
  claim before Snapshot.replace_if_unchanged(expected, path, _, _) {
    path == old @pairings.path and expected.bytes is none
  }

  claim never uses files except [
    files.read,
    io.make_folders,
    io.save_new,
    Snapshot.replace_if_unchanged,
  ]

  io.make_folders(@folder)
  if not io.exists(@pairings.path) { @save_first_pairings() }

  var number = 1
  while io.exists("{@folder}/left-{number}.txt") or io.exists("{@folder}/right-{number}.txt") {
    number += 1
  }

  io.save_new("{@folder}/left-{number}.txt", paired.text(:left))
  io.save_new("{@folder}/right-{number}.txt", paired.text(:right))
  "left-{number}.txt and right-{number}.txt"
}

pub fn Workspace.has_saved_pairings(self) -> Bool { @pairings.seen.bytes is not none }

fn Workspace.list_path(self) -> Path { "{@folder}/{list_name}" }

fn Workspace.save_first_pairings(edit self) {
  if not @has_saved_pairings() { @pairings.save(saved.encode(@opened)) }
}

spec fn Tracked.may_replace(
  self,
  allowed: Frozen<Snapshot>?,
  expected: Snapshot,
  path: Path,
) -> Bool {
  path == @path
    and (expected == @seen.value or allowed is some(theirs) and expected == theirs.value)
}

spec fn Tracked.was_read(self, path: Path) -> Bool {
  @path == path
    and any io.read_text(from, _) returned text { from == path and @seen.bytes == text.bytes }
}

spec fn was_written(path: Path, text: [u8]) -> Bool {
  any Snapshot.replace_if_unchanged(_, written, bytes, _) returned _ {
    written == path and bytes == text
  }
}

spec fn Tracked.is_up_to_date(self, text: [u8]) -> Bool {
  @seen.bytes == text or was_written(@path, text)
}

fn holding(text: Str) -> Frozen<Snapshot> { Frozen.of(Snapshot { bytes: copy text.bytes }) }

fn Tracked.held(self, text: Str) -> Bool { @seen.bytes is some(bytes) and bytes == text.bytes }

// Returns what the file holds now, unless that's what was last seen.
fn Tracked.changed_elsewhere(self) -> Frozen<Snapshot>? {
  now = file_changes.snapshot(@path)
  if now.bytes == @seen.bytes { none } else { Frozen.of(now) }
}

fn Tracked.save(edit self, text: Str) {
  @seen.value.replace_if_unchanged(@path, text)
  @seen = holding(text)
}
