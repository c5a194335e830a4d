// The story as a list to read: its lines, with an entry wherever hosts leave or rejoin.
import ./fleet { HostId }
import ./lanes { Layout, column_of, drawn_lanes }
import ./story { RowId, Story }
import ./turns { Turn, Turns }

// Which of the drawn lanes have hosts on their way to a later row.
pub type OpenLanes = [Bool; drawn_lanes]

// Some hosts have written this text, once masked, and no line break yet.
pub data Unfinished { text: List<u8>, hosts: List<HostId> }

pub type Content = line | turn(Box<Turn>) | unfinished(Box<Unfinished>)

// `row` is the line itself, the one that a branch or a rejoin leads to, or the one that a skip or
// an unfinished line follows. A branch may stand far above the row that it leads to.
pub data Entry { row: RowId, content: Content, above: OpenLanes, below: OpenLanes }

// `entry_of` finds a row's line in `entries`, and `stopped_at` counts the hosts for which it's the
// last so far. Both are indexed by RowId.
pub data Transcript {
  entries: List<Entry>,
  layout: Layout,
  entry_of: List<Size>,
  stopped_at: List<Size>,
  lanes_used: Size,
}

pub fn last_row(path: [RowId]) -> RowId { path.last() else story.start }

// `paths` and `unfinished` are indexed by HostId.
pub fn Transcript.new(merged: Story, paths: [List<RowId>], unfinished: [List<u8>]) -> Transcript {
  proved require merged.has_paths(paths)
  claim result.has_head_counts(merged, paths)

  layout = lanes.arrange(merged, paths)
  found = Turns(layout, paths)
  endings = gather_unfinished(paths, unfinished)
  stopped_at = count_stopped(merged, paths)

  var writer = Writer {}, entry_of = List.filled(merged.rows.size, Size(0))
  writer.in_lane[0] = paths.size
  for row in layout.order {
    if found.before.get(row) is some(arrivals) {
      for turn in arrivals { writer.add_turn(row, turn) }
    }

    entry_of[row] = writer.entries.size
    writer.in_lane[column_of(layout.lane[row])] -= stopped_at[row]
    writer.add(row, :line)
    if endings.get(row) is some(texts) {
      for text, hosts in texts {
        writer.add(row, :unfinished(Box.of(Unfinished { text, hosts })))
      }
    }

    if found.after.get(row) is some(departures) {
      for entry_row, leaving in departures {
        for turn in leaving { writer.add_turn(entry_row, turn) }
      }
    }
  }

  Transcript {
    entries: take writer.entries,
    layout,
    entry_of,
    stopped_at,
    lanes_used: writer.lanes_used,
  }
}

// The two numbers beside a line are how many hosts said it there, and how many have got no further.
pub spec fn Transcript.has_head_counts(self, merged: Story, paths: [List<RowId>]) -> Bool {
  lanes.are_head_counts(@layout.said, merged, paths)
    and are_stopped_counts(@stopped_at, merged, paths)
}

spec fn are_stopped_counts(stopped_at: [Size], merged: Story, paths: [List<RowId>]) -> Bool {
  stopped_at.size == merged.rows.size and every row, stopped in stopped_at {
    stopped == paths.count(path => story.row_before(path, path.size) == row)
  }
}

fn count_stopped(merged: Story, paths: [List<RowId>]) -> List<Size> {
  claim are_stopped_counts(result, merged, paths)

  var stopped_at = List.filled(merged.rows.size, Size(0))
  for host, path in paths {
    invariant are_stopped_counts(stopped_at, merged, paths[..host])

    stopped_at[last_row(path)] += 1
  }

  stopped_at
}

// The position in `entries` at which a host branches off to this row, if it does.
pub fn Transcript.find_branch(self, host: HostId, row: RowId) -> Int? {
  @entries[..@entry_of[row]].find_last_where(entry => {
    entry.row == row
      and entry.content is :turn(turn)
      and turn.kind == :branch
      and turn.hosts.has(host)
  })
}

// `in_lane` counts the hosts that are on their way down each drawn lane.
type Writer {
  entries: List<Entry> = [],
  in_lane: [Size; drawn_lanes] = [0; drawn_lanes],
  lanes_used: Size = 1,
}

fn Writer.add(edit self, row: RowId, take content: Content) {
  above = @entries.last()?.below else [false; drawn_lanes]
  var below = [false; drawn_lanes]
  for lane, hosts in @in_lane { below[lane] = hosts > 0 }
  @entries.push(Entry { row, content, above, below })
}

fn Writer.add_turn(edit self, row: RowId, turn: Turn) {
  @in_lane[column_of(turn.from)] -= turn.hosts.size
  @in_lane[column_of(turn.to)] += turn.hosts.size
  @lanes_used = max(@lanes_used, column_of(turn.to) + 1)
  @add(row, :turn(Box.of(turn)))
}

fn gather_unfinished(
  paths: [List<RowId>],
  unfinished: [List<u8>],
) -> Map<RowId, Map<List<u8>, List<HostId>>> {
  var endings = Map<RowId, Map<List<u8>, List<HostId>>>()
  for host, text in unfinished {
    if text.is_empty() { continue }
    endings.get_or_insert(last_row(paths[host]), Map()).get_or_insert(text, []).push(host)
  }

  endings
}
