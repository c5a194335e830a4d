// What's true of the entries as they're written, and lemmas about where they stand.
part of transcript

spec fn begins_with(entries: [Entry], before: [Entry]) -> Bool {
  before.size <= entries.size and every at, entry in before { identical(entries[at], entry) }
}

spec fn has_no_line(entries: [Entry], first: Int, end: Int) -> Bool {
  0 <= first and end <= entries.size and every at in first..end { entries[at].content is not :line }
}

spec fn adds_no_line(entries: [Entry], before: [Entry]) -> Bool {
  begins_with(entries, before) and has_no_line(entries, before.size, entries.size)
}

// The lines among the entries are these rows', in this order.
spec fn are_lines_listed(entries: [Entry], entry_of: [Size], rows: [RowId]) -> Bool {
  (every row in rows { row < entry_of.size and is_line(entries, entry_of[row], row) })
    and (every later, row in rows {
      every earlier in 0..later { entry_of[rows[earlier]] < entry_of[row] }
    })
    and every at, entry in entries {
      entry.content is not :line or (rows.has(entry.row) and entry_of[entry.row] == at)
    }
}

proof fn walks_go_down(transcript: Transcript, merged: Story, path: [RowId]) {
  require lanes.is_in_order(merged, transcript.layout.order) and story.is_walk(merged.rows, path)
  require are_lines_listed(transcript.entries, transcript.entry_of, transcript.layout.order)
  claim transcript.goes_down(path)

  order = transcript.layout.order
  prove every at, row in path {
    transcript.line_of(row_before(path, at)) < transcript.line_of(row)
  } by {
    prove order.has(row)
    if order.find(row) is some(later) { prove order[..later].has(row_before(path, at)) }
  }
}

pub proof fn is_sorted_by_line(transcript: Transcript, path: [RowId]) {
  require transcript.goes_down(path)
  claim every later, row in path {
    every earlier in 0..=later {
      transcript.line_of(row_before(path, earlier)) < transcript.line_of(row)
    }
  } by {
    is_below_earlier(transcript, path, later)
  }

  claim every later, row in path {
    every earlier in 0..later { transcript.line_of(path[earlier]) < transcript.line_of(row) }
  } by {
    is_below_earlier(transcript, path, later)
    prove row_before(path, earlier + 1) == path[earlier]
  }
}

proof fn is_below_earlier(transcript: Transcript, path: [RowId], later: Int) {
  require transcript.goes_down(path) and 0 <= later < path.size
  claim every earlier in 0..=later {
    transcript.line_of(row_before(path, earlier)) < transcript.line_of(path[later])
  }

  if later > 0 { is_below_earlier(transcript, path, later - 1) }
}
