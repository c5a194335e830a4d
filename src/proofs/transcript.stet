// What's true of the entries as they're written, and lemmas about where they stand.
part of transcript

spec fn begins_with(entries: [Entry], before: [Entry]) -> Bool {
  before.size <= entries.size and every at, entry in before { identical(entries[at], entry) }
}

spec fn has_no_line(entries: [Entry], first: Int, end: Int) -> Bool {
  0 <= first and end <= entries.size and every at in first..end { entries[at].content is not :line }
}

// The lines among the entries are these rows', in this order.
spec fn are_lines_listed(entries: [Entry], entry_of: [Size], rows: [RowId]) -> Bool {
  (every row in rows { row < entry_of.size and is_line(entries, entry_of[row], row) })
    and (every later, row in rows {
      every earlier in 0..later { entry_of[rows[earlier]] < entry_of[row] }
    })
    and every at, entry in entries {
      entry.content is not :line or (rows.has(entry.row) and entry_of[entry.row] == at)
    }
}

spec fn is_turn(entry: Entry, row: RowId, turn: Turn) -> Bool {
  entry.row == row
    and entry.content is :turn(shown)
    and shown.kind == turn.kind
    and shown.from == turn.from
    and shown.to == turn.to
    and shown.hosts == turn.hosts
}

// The entries in `first..end` are these turns, in order.
spec fn are_turns(entries: [Entry], first: Int, end: Int, row: RowId, listed: [Turn]) -> Bool {
  0 <= first
    and end == first + listed.size
    and end <= entries.size
    and every at in first..end { is_turn(entries[at], row, listed[at - first]) }
}

spec fn has_turns(entries: [Entry], first: Int, row: RowId, listed: [Turn]) -> Bool {
  0 <= first and every turn in listed {
    any at in first..entries.size { is_turn(entries[at], row, turn) }
  }
}

spec fn is_one_of(entry: Entry, listed: [Turn]) -> Bool {
  any turn in listed { is_turn(entry, entry.row, turn) }
}

spec fn are_departures(entries: [Entry], first: Int, departures: Map<RowId, List<Turn>>) -> Bool {
  0 <= first and every at in first..entries.size {
    is_one_of(entries[at], departures.get(entries[at].row) else [])
  }
}

spec fn are_endings(
  entries: [Entry],
  first: Int,
  row: RowId,
  texts: Map<List<u8>, List<HostId>>,
) -> Bool {
  0 <= first and every at in first..entries.size {
    entries[at].row == row
      and entries[at].content is :unfinished(line)
      and texts.get(line.text) == line.hosts
  }
}

spec fn writers(endings: Endings, row: RowId, text: List<u8>) -> [HostId] {
  if endings.get(row) is some(texts) { texts.get(text) else [] } else { [] }
}

spec fn is_ending_of(entry: Entry, endings: Endings) -> Bool {
  entry.content is not :unfinished(_)
    or (entry.content is :unfinished(line)
      and endings.get(entry.row) is some(texts)
      and texts.get(line.text) == line.hosts)
}

spec fn all_have_hosts(endings: Endings) -> Bool {
  every _, texts in endings {
    every _, hosts in texts { not hosts.is_empty() }
  }
}

spec fn are_gathered(endings: Endings, paths: [List<RowId>], unfinished: [List<u8>]) -> Bool {
  all_have_hosts(endings) and every row: RowId {
    every text: List<u8> {
      hosts = writers(endings, row, text)
      if text.is_empty() {
        hosts.is_empty()
      } else {
        are_writing(hosts, paths, unfinished, row, text)
      }
    }
  }
}

// From `first` on, the entries are a row's line and all that stands above and below it.
spec fn is_block(entries: [Entry], first: Int, line: Int, row: RowId, found: Turns) -> Bool {
  are_turns(entries, first, line, row, found.at(:above(row)))
    and is_line(entries, line, row)
    and (every at in line + 1..entries.size {
      entries[at].content is :unfinished(_)
        or is_one_of(entries[at], found.at(:below(row, entries[at].row)))
    })
    and every entry_row: RowId {
      has_turns(entries, line + 1, entry_row, found.at(:below(row, entry_row)))
    }
}

spec fn is_placed(entries: [Entry], entry_of: [Size], at: Int, place: Place, turn: Turn) -> Bool {
  stands_at(entries, entry_of, at, place) and is_turn(entries[at], entries[at].row, turn)
}

// The turns among the entries are just those that were found beside these rows.
spec fn are_turns_listed(entries: [Entry], entry_of: [Size], rows: [RowId], found: Turns) -> Bool {
  (every at in 0..entries.size { is_accounted_for(entries, entry_of, rows, found, at) })
    and every place: Place {
      if rows.has(row_of(place)) { is_filled(entries, entry_of, found, place) }
    }
}

spec fn is_accounted_for(
  entries: [Entry],
  entry_of: [Size],
  rows: [RowId],
  found: Turns,
  at: Int,
) -> Bool {
  0 <= at < entries.size
    and (entries[at].content is not :turn(_) or any place: Place {
      rows.has(row_of(place))
        and stands_at(entries, entry_of, at, place)
        and is_one_of(entries[at], found.at(place))
    })
}

spec fn is_filled(entries: [Entry], entry_of: [Size], found: Turns, place: Place) -> Bool {
  every turn in found.at(place) {
    any at in 0..entries.size { is_placed(entries, entry_of, at, place, turn) }
  }
}

proof fn one_more_row(
  before: [Entry],
  lines_before: [Size],
  entries: [Entry],
  entry_of: [Size],
  rows: [RowId],
  row: RowId,
  found: Turns,
) {
  require row < lines_before.size and entry_of.size == lines_before.size and not rows.has(row)
  require every other, line in entry_of { other == row or line == lines_before[other] }
  require begins_with(entries, before) and is_block(entries, before.size, entry_of[row], row, found)
  require are_turns_listed(before, lines_before, rows, found)
  claim are_turns_listed(entries, entry_of, rows + [row], found)

  line = entry_of[row]
  prove has_no_line(entries, before.size, line) and has_no_line(entries, line + 1, entries.size)
  prove every at in 0..before.size {
    every place: Place {
      if rows.has(row_of(place)) and stands_at(before, lines_before, at, place) {
        stands_at(entries, entry_of, at, place)
      }
    }
  }

  prove every at in 0..entries.size { is_accounted_for(entries, entry_of, rows + [row], found, at) }
}

proof fn turns_are_shown(
  transcript: Transcript,
  merged: Story,
  paths: [List<RowId>],
  found: Turns,
) {
  require merged.has_paths(paths) and lanes.is_in_order(merged, transcript.layout.order)
  require are_turns_listed(transcript.entries, transcript.entry_of, transcript.layout.order, found)
  require every move: Move {
    turns.are_movers(found.hosts(move), transcript.layout, paths, move)
  }

  claim transcript.has_turns_of(paths)

  (entries, entry_of, layout) = (transcript.entries, transcript.entry_of, transcript.layout)
  prove every at, entry in entries {
    if entry.content is :turn(turn) {
      not turn.hosts.is_empty() and any move: Move {
        transcript.shows(at, move) and turns.are_movers(turn.hosts, layout, paths, move)
      }
    }
  } by {
    prove every place: Place {
      if stands_at(entries, entry_of, at, place)
          and is_one_of(entry, found.at(place))
          and entry.content is :turn(shown) {
        move = Move { place, kind: shown.kind, from: shown.from, to: shown.to }
        not shown.hosts.is_empty()
          and transcript.shows(at, move)
          and turns.are_movers(shown.hosts, layout, paths, move)
      }
    } by {
      turns.each_has_its_hosts(found, place)
    }
  }
}

proof fn walks_go_down(transcript: Transcript, merged: Story, path: [RowId]) {
  require lanes.is_in_order(merged, transcript.layout.order) and story.is_walk(merged.rows, path)
  require are_lines_listed(transcript.entries, transcript.entry_of, transcript.layout.order)
  claim transcript.goes_down(path)

  order = transcript.layout.order
  prove every at, row in path {
    transcript.line_of(row_before(path, at)) < transcript.line_of(row)
  } by {
    prove order.has(row)
  }
}

pub proof fn is_sorted_by_line(transcript: Transcript, path: [RowId]) {
  require transcript.goes_down(path)
  claim every later, row in path {
    every earlier in 0..=later {
      transcript.line_of(row_before(path, earlier)) < transcript.line_of(row)
    }
  }

  claim every later, row in path {
    every earlier in 0..later { transcript.line_of(path[earlier]) < transcript.line_of(row) }
  }
}

pub proof fn due_turns_are_in_place(
  shown: Transcript,
  merged: Story,
  paths: [List<RowId>],
  at: Int,
  host: HostId,
) {
  require merged.has_paths(paths)
    and shown.has_lines_of(merged, paths)
    and shown.has_turns_of(paths)
  require tracks.leaves_in_time(merged, shown.layout) and shown.turn_has(at, host)
  claim host < paths.size and any move: Move {
    shown.shows(at, move) and turns.makes(shown.layout, paths[host], move)
  }

  claim every move: Move {
    every step, row in paths[host] {
      if shown.shows(at, move)
          and turns.is_due(shown.layout, row_before(paths[host], step), row, move) {
        shown.line_of(row_before(paths[host], step)) < at < shown.line_of(row)
          and (move.kind == :rejoin or shown.is_nearest_line(row_before(paths[host], step), at))
      }
    }
  } by {
    due_turn_is_in_place(shown, merged, paths, at, move, row_before(paths[host], step), row)
  }
}

pub proof fn due_turn_is_in_place(
  shown: Transcript,
  merged: Story,
  paths: [List<RowId>],
  at: Int,
  move: Move,
  last: RowId,
  row: RowId,
) {
  require shown.has_lines_of(merged, paths)
    and shown.shows(at, move)
    and turns.is_due(shown.layout, last, row, move)
  require tracks.leaves_in_time(merged, shown.layout)
  require story.has_link(merged.rows, last, row) and shown.line_of(last) < shown.line_of(row)
  claim shown.line_of(last) < at < shown.line_of(row)
  claim move.kind == :rejoin or shown.is_nearest_line(last, at)
}
