// Arranges a story's rows from top to bottom, and in lanes from left to right. The busiest way
// through is lane 0, and a branch is one lane to the right of the row that it leaves.
import ./story { RowId, Story }

// Apart from `order`, these are indexed by RowId. `said` counts the hosts that have reached a row,
// and `heir` is the successor that carries on in its lane.
pub data Layout { order: List<RowId>, lane: List<Size>, heir: List<RowId?>, said: List<Size> }

pub fn arrange(merged: Story, paths: [List<RowId>]) -> Layout {
  proved require merged.has_paths(paths)
  claim are_head_counts(result.said, merged, paths)

  said = head_counts(merged, paths)
  heir = choose_heirs(merged, paths, said)
  reached = walk(merged, heir, _ => 0)
  lane = assign_lanes(merged, heir, reached)
  rejoins = find_rejoining(heir, lane, reached)

  // Outer lanes go first, so a lane goes on only when its branches have got as far as they can.
  // Within a lane dead ends go first, or hosts on their way to rejoin would be drawn through them.
  order = walk(merged, heir, row => 2 * lane[row] + if rejoins[row] { 0 } else { 1 })
  Layout { order, lane, heir, said }
}

// Each row's count is the number of hosts that have reached it, and every host is at the start.
pub spec fn are_head_counts(said: [Size], merged: Story, paths: [List<RowId>]) -> Bool {
  said.size == merged.rows.size
    and said[story.start] == paths.size
    and every row in 1..said.size { said[row] == paths.count(path => path.has(row)) }
}

fn head_counts(merged: Story, paths: [List<RowId>]) -> List<Size> {
  proved require merged.has_paths(paths)
  claim are_head_counts(result, merged, paths)

  var said = List.filled(merged.rows.size, Size(0))
  said[story.start] = paths.size
  for host, path in paths {
    invariant said.size == merged.rows.size and said[story.start] == paths.size
    invariant every row in 1..said.size { said[row] == paths[..host].count(done => done.has(row)) }

    spec before = said
    for at, row in path {
      invariant said.size == before.size
      invariant every other in 0..said.size {
        said[other] == before[other] + Int(path[..at].has(other))
      }

      said[row] += 1
    }
  }

  said
}

// The heir is the successor that leads to the largest head count, and then the one that most hosts
// took. Going by the hosts alone, two that died with one error would outvote a hundred that each
// said something of their own and went on.
fn choose_heirs(merged: Story, paths: [List<RowId>], said: [Size]) -> List<RowId?> {
  var traffic = Map<(RowId, RowId), Int>()
  for path in paths {
    var from = story.start
    for row in path {
      if merged.rows[from].next.size > 1 { traffic.increment((from, row)) }
      from = row
    }
  }

  var by_depth = List.filled_by(merged.rows.size, row => RowId(row))
  by_depth.sort_by_int(row => merged.rows[row].depth)
  var peak = copy said, heirs = List<RowId?>.filled(merged.rows.size, none)
  for row in reverse by_depth {
    next = merged.rows[row].next
    heir = if next.size == 1 {
      next[0]
    } else {
      next.min_by(to => (-peak[to], -traffic[(row, to)])) else continue
    }

    heirs[row] = heir
    peak[row] = max(peak[row], peak[heir])
  }

  heirs
}

// Lists each row after all that lead to it. Of the rows that could come next, it takes the one with
// the highest rank, and then the one that it reached last. A row's branches go before its heir.
fn walk(merged: Story, heir: [RowId?], rank: fn(RowId) -> Int) -> List<RowId> {
  var waiting_for = List.filled(merged.rows.size, 0)
  for row in merged.rows {
    for next in row.next { waiting_for[next] += 1 }
  }

  var order = List<RowId>(), ready: List<RowId> = [story.start]
  while ready.pop() is some(row) {
    order.push(row)
    for next in merged.rows[row].next { waiting_for[next] -= 1 }
    if heir[row] is some(next) and waiting_for[next] == 0 { add_by_rank(edit ready, next, rank) }
    for next in reverse merged.rows[row].next {
      if heir[row] != next and waiting_for[next] == 0 { add_by_rank(edit ready, next, rank) }
    }
  }

  if order.size != merged.rows.size { panic("a story has no cycles") }
  order
}

fn add_by_rank(edit ready: List<RowId>, row: RowId, rank: fn(RowId) -> Int) {
  ready.insert(ready.partition_point(other => rank(other) <= rank(row)), row)
}

// If a row can be reached from several lanes, the order decides which it gets its own from.
fn assign_lanes(merged: Story, heir: [RowId?], order: [RowId]) -> List<Size> {
  var lanes = List<Size?>.filled(merged.rows.size, none)
  fill_lane(edit lanes, heir, story.start, 0)
  for row in order {
    lane = lanes[row] else panic("a row gets its lane from one that leads to it")
    for next in merged.rows[row].next { fill_lane(edit lanes, heir, next, lane + 1) }
  }

  lanes.filter_map(lane => lane)
}

// Gives the lane to a row and its heirs, as far as one that already has a lane.
fn fill_lane(edit lanes: [Size?], heir: [RowId?], first: RowId, lane: Size) {
  var row = first
  while lanes[row] is none {
    lanes[row] = lane
    row = heir[row] else return
  }
}

// For each row, whether its heirs lead to a lane further left.
fn find_rejoining(heir: [RowId?], lane: [Size], order: [RowId]) -> List<Bool> {
  var rejoins = List.filled(order.size, false)
  for row in reverse order {
    rejoins[row] = heir[row] is some(next) and (lane[next] < lane[row] or rejoins[next])
  }

  rejoins
}
