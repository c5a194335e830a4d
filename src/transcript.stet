// The story as a list to read: its lines, with an entry wherever hosts leave or rejoin.
part proofs/transcript

import ./fleet { HostId }
import ./lanes { Layout, column_of, drawn_lanes }
import ./story { RowId, Story, row_before }
import ./turns { Turn, Turns }

// Which of the drawn lanes have hosts on their way to a later row.
pub type OpenLanes = [Bool; drawn_lanes]

// Some hosts have written this text, once masked, and no line break yet.
pub data Unfinished { text: List<u8>, hosts: List<HostId> }

pub type Content = line | turn(Box<Turn>) | unfinished(Box<Unfinished>)

// `row` is the line itself, the one that a branch or a rejoin leads to, or the one that a skip or
// an unfinished line follows. A branch may stand far above the row that it leads to.
pub data Entry { row: RowId, content: Content, above: OpenLanes, below: OpenLanes }

// `entry_of` finds a row's line in `entries`, and `stopped_at` counts the hosts for which it's the
// last so far. Both are indexed by RowId.
pub data Transcript {
  entries: List<Entry>,
  layout: Layout,
  entry_of: List<Size>,
  stopped_at: List<Size>,
  lanes_used: Size,
}

pub fn last_row(path: [RowId]) -> RowId { path.last() else story.start }

// `paths` and `unfinished` are indexed by HostId.
pub fn Transcript.new(merged: Story, paths: [List<RowId>], unfinished: [List<u8>]) -> Transcript {
  proved require merged.has_paths(paths)
  claim result.has_head_counts(merged, paths) and result.has_lines_of(merged, paths)

  layout = lanes.arrange(merged, paths)
  found = Turns(layout, paths)
  endings = gather_unfinished(paths, unfinished)
  stopped_at = count_stopped(merged, paths)
  transcript = write(layout, found, endings, stopped_at, paths.size)
  prove every path in paths { transcript.goes_down(path) } by {
    walks_go_down(transcript, merged, path)
  }

  transcript
}

// The hosts that are in the middle of a line, by their last whole one and then by their text.
type Endings = Map<RowId, Map<List<u8>, List<HostId>>>

fn write(
  take layout: Layout,
  found: Turns,
  endings: Endings,
  take stopped_at: List<Size>,
  host_count: Size,
) -> Transcript {
  proved require layout.lists_every_row()
  claim identical(result.layout, layout) and result.stopped_at == stopped_at
  claim are_lines_listed(result.entries, result.entry_of, layout.order)
    and result.entry_of.size == layout.order.size

  var writer = Writer {}, entry_of = List.filled(layout.order.size, Size(0))
  writer.in_lane[0] = host_count
  for at, row in layout.order {
    invariant entry_of.size == layout.order.size
      and are_lines_listed(writer.entries, entry_of, layout.order[..at])

    if found.before.get(row) is some(arrivals) { writer.add_turns(row, arrivals) }
    entry_of[row] = writer.entries.size
    writer.in_lane[column_of(layout.lane[row])] -= stopped_at[row]
    writer.add(row, :line)
    if endings.get(row) is some(texts) { writer.add_unfinished(row, texts) }
    if found.after.get(row) is some(departures) { writer.add_departures(departures) }
  }

  Transcript {
    entries: take writer.entries,
    layout,
    entry_of,
    stopped_at,
    lanes_used: writer.lanes_used,
  }
}

// Each row has one line, and each host's lines are in the order in which it said them.
pub spec fn Transcript.has_lines_of(self, merged: Story, paths: [List<RowId>]) -> Bool {
  @entry_of.size == merged.rows.size
    and (every row, at in @entry_of { is_line(@entries, at, row) })
    and (every entry in @entries { entry.row < @entry_of.size or entry.content is not :line })
    and (every at, entry in @entries { entry.content is not :line or @line_of(entry.row) == at })
    and every path in paths { @goes_down(path) }
}

pub spec fn Transcript.line_of(self, row: RowId) -> Int { @entry_of.get(row) else 0 }

pub spec fn Transcript.goes_down(self, path: [RowId]) -> Bool {
  every at, row in path { @line_of(row_before(path, at)) < @line_of(row) }
}

spec fn is_line(entries: [Entry], at: Int, row: Int) -> Bool {
  0 <= at < entries.size and entries[at].row == row and entries[at].content is :line
}

// The two numbers beside a line are how many hosts said it there, and how many have got no further.
pub spec fn Transcript.has_head_counts(self, merged: Story, paths: [List<RowId>]) -> Bool {
  lanes.are_head_counts(@layout.said, merged, paths)
    and are_stopped_counts(@stopped_at, merged, paths)
}

spec fn are_stopped_counts(stopped_at: [Size], merged: Story, paths: [List<RowId>]) -> Bool {
  stopped_at.size == merged.rows.size and every row, stopped in stopped_at {
    stopped == paths.count(path => row_before(path, path.size) == row)
  }
}

fn count_stopped(merged: Story, paths: [List<RowId>]) -> List<Size> {
  claim are_stopped_counts(result, merged, paths)

  var stopped_at = List.filled(merged.rows.size, Size(0))
  for host, path in paths {
    invariant are_stopped_counts(stopped_at, merged, paths[..host])

    stopped_at[last_row(path)] += 1
  }

  stopped_at
}

// The position in `entries` at which a host branches off to this row, if it does.
pub fn Transcript.find_branch(self, host: HostId, row: RowId) -> Int? {
  @entries[..@entry_of[row]].find_last_where(entry => {
    entry.row == row
      and entry.content is :turn(turn)
      and turn.kind == :branch
      and turn.hosts.has(host)
  })
}

// `in_lane` counts the hosts that are on their way down each drawn lane.
type Writer {
  entries: List<Entry> = [],
  in_lane: [Size; drawn_lanes] = [0; drawn_lanes],
  lanes_used: Size = 1,
}

fn Writer.add(edit self, row: RowId, take content: Content) {
  claim @entries.size == old @entries.size + 1 and begins_with(@entries, old @entries)
  claim @entries[old @entries.size].row == row
    and identical(@entries[old @entries.size].content, content)

  above = @entries.last()?.below else [false; drawn_lanes]
  var below = [false; drawn_lanes]
  for lane, hosts in @in_lane { below[lane] = hosts > 0 }
  @entries.push(Entry { row, content, above, below })
}

fn Writer.add_turns(edit self, row: RowId, added: [Turn]) {
  claim adds_no_line(@entries, old @entries)

  for turn in added {
    invariant adds_no_line(@entries, old @entries)

    @in_lane[column_of(turn.from)] -= turn.hosts.size
    @in_lane[column_of(turn.to)] += turn.hosts.size
    @lanes_used = max(@lanes_used, column_of(turn.to) + 1)
    @add(row, :turn(Box.of(turn)))
  }
}

fn Writer.add_departures(edit self, departures: Map<RowId, List<Turn>>) {
  claim adds_no_line(@entries, old @entries)

  for entry_row, leaving in departures {
    invariant adds_no_line(@entries, old @entries)

    @add_turns(entry_row, leaving)
  }
}

fn Writer.add_unfinished(edit self, row: RowId, texts: Map<List<u8>, List<HostId>>) {
  claim adds_no_line(@entries, old @entries)

  for text, hosts in texts {
    invariant adds_no_line(@entries, old @entries)

    @add(row, :unfinished(Box.of(Unfinished { text, hosts })))
  }
}

fn gather_unfinished(paths: [List<RowId>], unfinished: [List<u8>]) -> Endings {
  var endings = Map<RowId, Map<List<u8>, List<HostId>>>()
  for host, text in unfinished {
    if text.is_empty() { continue }
    endings.get_or_insert(last_row(paths[host]), Map()).get_or_insert(text, []).push(host)
  }

  endings
}
