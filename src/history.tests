type Step = change | undo | redo

fn numbered(count: Int) -> Alignment { Alignment.of("Draft {count}", "") }

test "undo and redo walk along the versions, and a change drops those ahead" (steps: List<Step>) {
  var history = History.new(numbered(0)), drafts: List<Int> = [0], at = 0
  for count, step in steps {
    match step {
      :change => {
        history.record(numbered(count + 1), Place { at: count + 1, side: :left })
        drafts = drafts[..at + 1] + [count + 1]
        at += 1
      }
      :undo => {
        expect history.undo()?.at == if at > 0 { Size.of(drafts[at]) } else { none }
        at = max(at - 1, 0)
      }
      :redo => {
        expect history.redo()?.at == drafts.get(at + 1).map(draft => Size(draft))
        at = min(at + 1, drafts.size - 1)
      }
    }

    expect history.now.paired.value == numbered(drafts[at])
  }
}
