// The story as a list to read: its lines, with an entry wherever hosts leave or rejoin.
part proofs/transcript

import ./fleet { HostId }
import ./lanes { Layout, max_columns }
import ./story { RowId, Story, row_before }
import ./tracks
import ./turns { Move, Place, Turn, TurnKind, Turns }

// Which columns have hosts on their way to a later row.
pub type OpenColumns = [Bool; max_columns]

// Some hosts have written this text, once masked, and no line break yet.
pub data Unfinished { text: List<u8>, hosts: List<HostId> }

pub type Content = line | turn(Box<Turn>) | unfinished(Box<Unfinished>)

// `row` is the line itself, the one that a branch or a rejoin leads to, or the one that a skip or
// an unfinished line follows. A branch may stand far above the row that it leads to.
pub data Entry { row: RowId, content: Content, above: OpenColumns, below: OpenColumns }

pub type EntryKind = line | turn(TurnKind) | unfinished

pub fn Entry.kind(self) -> EntryKind {
  match @content {
    :line => :line
    :turn(turn) => :turn(turn.kind)
    :unfinished(_) => :unfinished
  }
}

// `entry_of` finds a row's line in `entries`, and `stopped_at` counts the hosts for which it's the
// last so far. Both are indexed by RowId.
pub data Transcript {
  entries: List<Entry>,
  layout: Layout,
  entry_of: List<Size>,
  stopped_at: List<Size>,
  columns_used: Size,
}

pub fn last_row(path: [RowId]) -> RowId { path.last() else story.start }

// `paths` and `unfinished` are indexed by HostId.
pub fn Transcript.new(merged: Story, paths: [List<RowId>], unfinished: [List<u8>]) -> Transcript {
  proved require merged.has_paths(paths) and unfinished.size == paths.size
  claim result.has_head_counts(merged, paths) and result.has_lines_of(merged, paths)
  claim result.has_turns_of(paths) and result.has_endings_of(paths, unfinished)
  claim result.layout.has_main_lane() and lanes.are_heirs(merged, result.layout.heir)
  claim result.layout.runs_straight() and tracks.leaves_in_time(merged, result.layout)

  layout = tracks.separate(merged, lanes.arrange(merged, paths))
  found = Turns(layout, paths)
  endings = gather_unfinished(paths, unfinished)
  stopped_at = count_stopped(merged, paths)
  transcript = write(layout, found, endings, stopped_at, paths.size)
  prove every path in paths { transcript.goes_down(path) } by {
    walks_go_down(transcript, merged, path)
  }

  proof turns_are_shown(transcript, merged, paths, found)
  transcript
}

// The hosts that are in the middle of a line, by their last whole one and then by their text.
type Endings = Map<RowId, Map<List<u8>, List<HostId>>>

fn write(
  take layout: Layout,
  found: Turns,
  endings: Endings,
  take stopped_at: List<Size>,
  host_count: Size,
) -> Transcript {
  proved require layout.lists_every_row()
  claim identical(result.layout, layout) and result.stopped_at == stopped_at
  claim are_lines_listed(result.entries, result.entry_of, layout.order)
    and result.entry_of.size == layout.order.size

  claim are_turns_listed(result.entries, result.entry_of, layout.order, found)

  claim every entry in result.entries { is_ending_of(entry, endings) }

  var writer = Writer {}, entry_of = List.filled(layout.order.size, Size(0))
  writer.in_column[0] = host_count
  for at, row in layout.order {
    // The entries so far are the lines of the rows that are done, and the turns beside those.
    invariant are_lines_listed(writer.entries, entry_of, layout.order[..at])
    invariant are_turns_listed(writer.entries, entry_of, layout.order[..at], found)

    spec (entries_before, lines_before) = (writer.entries, entry_of)
    entry_of[row] = writer.add_row(row, layout.column[row], stopped_at[row], found, endings)
    proof one_more_row(
      entries_before,
      lines_before,
      writer.entries,
      entry_of,
      layout.order[..at],
      row,
      found,
    )
  }

  Transcript {
    entries: take writer.entries,
    layout,
    entry_of,
    stopped_at,
    columns_used: writer.columns_used,
  }
}

// Each row has one line, and each host's lines are in the order in which it said them.
pub spec fn Transcript.has_lines_of(self, merged: Story, paths: [List<RowId>]) -> Bool {
  @entry_of.size == merged.rows.size
    and lanes.is_in_order(merged, @layout.order)
    and are_lines_listed(@entries, @entry_of, @layout.order)
    and (every row, at in @entry_of { is_line(@entries, at, row) })
    and (every entry in @entries { entry.row < @entry_of.size or entry.content is not :line })
    and (every at, entry in @entries { entry.content is not :line or @line_of(entry.row) == at })
    and every path in paths { @goes_down(path) }
}

// Each turn has just the hosts whose paths take it, and no host's turn is left out.
pub spec fn Transcript.has_turns_of(self, paths: [List<RowId>]) -> Bool {
  (every at, entry in @entries {
    if entry.content is :turn(turn) {
      not turn.hosts.is_empty() and any move: Move {
        @shows(at, move) and turns.are_movers(turn.hosts, @layout, paths, move)
      }
    }
  })
    and every host, path in paths {
      every move: Move {
        if turns.makes(@layout, path, move) {
          any at in 0..@entries.size { @shows(at, move) and @turn_has(at, host) }
        }
      }
    }
}

// An unfinished line has just the hosts that have written that text after that line.
pub spec fn Transcript.has_endings_of(self, paths: [List<RowId>], unfinished: [List<u8>]) -> Bool {
  every entry in @entries {
    if entry.content is :unfinished(line) {
      not line.hosts.is_empty() and are_writing(line.hosts, paths, unfinished, entry.row, line.text)
    }
  }
}

spec fn are_writing(
  hosts: [HostId],
  paths: [List<RowId>],
  unfinished: [List<u8>],
  row: RowId,
  text: [u8],
) -> Bool {
  unfinished.size <= paths.size
    and fleet.is_ascending(hosts)
    and (every host in hosts {
      host < unfinished.size and unfinished[host] == text and end_of(paths[host]) == row
    })
    and every host, written in unfinished {
      if written == text and end_of(paths[host]) == row { hosts.has(host) }
    }
}

pub spec fn end_of(path: [RowId]) -> RowId { row_before(path, path.size) }

pub spec fn Transcript.shows(self, at: Int, move: Move) -> Bool {
  stands_at(@entries, @entry_of, at, move.place)
    and @entries[at].content is :turn(turn)
    and turn.is_for(move)
}

pub spec fn Transcript.turn_has(self, at: Int, host: Int) -> Bool {
  0 <= at < @entries.size
    and @entries[at].content is :turn(turn)
    and any member in turn.hosts { member == host }
}

// Any line between this row's and the entry is in a deeper lane, and in another column.
pub spec fn Transcript.is_nearest_line(self, row: RowId, at: Int) -> Bool {
  at <= @entries.size and every between in @line_of(row) + 1..at {
    @entries[between].content is not :line or turns.is_aside(@layout, @entries[between].row, row)
  }
}

// No other line comes between the entry and the one that it's above or below.
spec fn stands_at(entries: [Entry], entry_of: [Size], at: Int, place: Place) -> Bool {
  0 <= at < entries.size and row_of(place) < entry_of.size and match place {
    :above(row) =>
      entries[at].row == row and at < entry_of[row] and has_no_line(entries, at, entry_of[row])
    :below(row, entry_row) => entries[at].row == entry_row
      and entry_of[row] < at
      and has_no_line(entries, entry_of[row] + 1, at + 1)
  }
}

spec fn row_of(place: Place) -> RowId {
  match place {
    :above(row) | :below(row, _) => row
  }
}

pub spec fn Transcript.line_of(self, row: RowId) -> Int { @entry_of.get(row) else 0 }

pub spec fn Transcript.goes_down(self, path: [RowId]) -> Bool {
  every at, row in path { @line_of(row_before(path, at)) < @line_of(row) }
}

spec fn is_line(entries: [Entry], at: Int, row: Int) -> Bool {
  0 <= at < entries.size and entries[at].row == row and entries[at].content is :line
}

// The two numbers beside a line are how many hosts said it there, and how many have got no further.
pub spec fn Transcript.has_head_counts(self, merged: Story, paths: [List<RowId>]) -> Bool {
  lanes.are_head_counts(@layout.said, merged, paths)
    and are_stopped_counts(@stopped_at, merged, paths)
}

spec fn are_stopped_counts(stopped_at: [Size], merged: Story, paths: [List<RowId>]) -> Bool {
  stopped_at.size == merged.rows.size
    and every row, stopped in stopped_at { stopped == paths.count(path => end_of(path) == row) }
}

fn count_stopped(merged: Story, paths: [List<RowId>]) -> List<Size> {
  claim are_stopped_counts(result, merged, paths)

  var stopped_at = List.filled(merged.rows.size, Size(0))
  for path in paths { stopped_at[last_row(path)] += 1 }

  stopped_at
}

// The position in `entries` of a host's turn or unfinished line at this row, if it has one.
pub fn Transcript.find(self, host: HostId, row: RowId, kind: EntryKind) -> Int? {
  @entries.find_where(
    entry => entry.row == row and entry.kind() == kind and match entry.content {
      :line => false
      :turn(turn) => turn.hosts.has(host)
      :unfinished(line) => line.hosts.has(host)
    }
  )
}

// `in_column` counts the hosts that are on their way down each column.
type Writer {
  entries: List<Entry> = [],
  in_column: [Size; max_columns] = [0; max_columns],
  columns_used: Size = 1,
}

fn Writer.add(edit self, row: RowId, take content: Content) {
  claim @entries.size == old @entries.size + 1 and begins_with(@entries, old @entries)
  claim @entries[old @entries.size].row == row
    and identical(@entries[old @entries.size].content, content)

  above = @entries.last()?.below else [false; max_columns]
  var below = [false; max_columns]
  for column, hosts in @in_column { below[column] = hosts > 0 }
  @entries.push(Entry { row, content, above, below })
}

// Adds a row's line and all that stands beside it, and returns the line's position.
fn Writer.add_row(
  edit self,
  row: RowId,
  column: Size,
  stopped: Size,
  found: Turns,
  endings: Endings,
) -> Size {
  claim begins_with(@entries, old @entries)
    and is_block(@entries, old @entries.size, result, row, found)
  claim every at in old @entries.size..@entries.size { is_ending_of(@entries[at], endings) }

  if found.before.get(row) is some(arrivals) { @add_turns(row, arrivals) }
  line = @entries.size
  @in_column[column] -= stopped
  @add(row, :line)
  if endings.get(row) is some(texts) { @add_unfinished(row, texts) }
  if found.after.get(row) is some(departures) { @add_departures(departures) }
  prove are_turns(@entries, old @entries.size, line, row, found.at(:above(row)))
  line
}

fn Writer.add_turns(edit self, row: RowId, added: [Turn]) {
  claim begins_with(@entries, old @entries)
    and are_turns(@entries, old @entries.size, @entries.size, row, added)

  for turn in added {
    @in_column[turn.from] -= turn.hosts.size
    @in_column[turn.to] += turn.hosts.size
    @columns_used = max(@columns_used, turn.to + 1)
    @add(row, :turn(Box.of(turn)))
  }
}

fn Writer.add_departures(edit self, departures: Map<RowId, List<Turn>>) {
  claim begins_with(@entries, old @entries)
    and are_departures(@entries, old @entries.size, departures)
  claim every entry_row, leaving in departures {
    has_turns(@entries, old @entries.size, entry_row, leaving)
  }

  for entry_row, leaving in departures { @add_turns(entry_row, leaving) }
}

fn Writer.add_unfinished(edit self, row: RowId, texts: Map<List<u8>, List<HostId>>) {
  claim begins_with(@entries, old @entries) and are_endings(@entries, old @entries.size, row, texts)

  for text, hosts in texts { @add(row, :unfinished(Box.of(Unfinished { text, hosts }))) }
}

fn gather_unfinished(paths: [List<RowId>], unfinished: [List<u8>]) -> Endings {
  proved require unfinished.size == paths.size
  claim are_gathered(result, paths, unfinished)

  var endings: Endings = Map()
  for host, text in unfinished {
    invariant are_gathered(endings, paths, unfinished[..host])

    if text.is_empty() { continue }
    add_ending(edit endings, last_row(paths[host]), text, host)
  }

  endings
}

fn add_ending(edit endings: Endings, row: RowId, text: List<u8>, host: HostId) {
  claim every other_row: RowId {
    every other: List<u8> {
      writers(endings, other_row, other)
        == writers(old endings, other_row, other)
          + if other_row == row and other == text { [host] } else { [] }
    }
  }

  claim if all_have_hosts(old endings) { all_have_hosts(endings) }

  endings.get_or_insert(row, Map()).get_or_insert(text, []).push(host)
}
