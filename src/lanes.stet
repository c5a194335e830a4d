// Arranges a story's rows from top to bottom, and in lanes from left to right. The busiest way
// through is lane 0, and a branch is one lane to the right of the row that it leaves.
//
// A lane is how deeply a branch is nested, and a column is where it's drawn. `tracks` may give a
// branch another column than its lane's.
part proofs/lanes

import ./story { RowId, Story }

pub const max_columns = 6

// Where a lane is drawn unless something is in its way. Deeper lanes have the last column.
pub fn column_of(lane: Size) -> Size { min(lane, max_columns - 1) }

// Apart from `order`, the lists are indexed by RowId. `said` counts the hosts that have reached a
// row, `heir` is the successor that carries on in its lane, and `column` is where it's drawn.
// `bypass` has the column for hosts that go from one row to another around the first one's heir,
// and `early` has the steps at which hosts branch off as soon as they've said the first row.
pub data Layout {
  order: List<RowId>,
  lane: List<Size>,
  heir: List<RowId?>,
  said: List<Size>,
  column: List<Size>,
  bypass: Map<(RowId, RowId), Size> = Map(),
  early: Set<(RowId, RowId)> = Set(),
}

// The column that hosts come down, on their way from `last` to rejoin at `row`.
pub fn Layout.way(self, last: RowId, row: RowId) -> Size {
  @bypass.get((last, row)) else @column[last]
}

// A row is drawn straight above an heir that's in its lane.
pub spec fn Layout.runs_straight(self) -> Bool {
  every row in 0..@heir.size { @keeps_to_lane(@column, row) }
}

// If the row's heir is in its lane, the two have the same value.
pub spec fn Layout.keeps_to_lane(self, values: [Size], row: Int) -> Bool {
  if 0 <= row < @heir.size and @heir[row] is some(next) and @lane.get(next) == @lane.get(row) {
    values.get(next) == values.get(row)
  }
}

pub spec fn Layout.lists_every_row(self) -> Bool {
  has_no_repeats(@order)
    and (every row in @order { row < @order.size })
    and every row in 0..@order.size { @order.has(row) }
}

// The start is in the main lane, and so is the heir of any row that's in it.
pub spec fn Layout.has_main_lane(self) -> Bool { is_main_lane_whole(@lane, @heir) }

spec fn is_main_lane_whole(lane: [Size], heir: [RowId?]) -> Bool {
  lane.size == heir.size and lane.get(story.start) == 0 and every row, next in heir {
    if lane[row] == 0 and next is some(to) { lane.get(to) == 0 }
  }
}

pub fn arrange(merged: Story, paths: [List<RowId>]) -> Layout {
  proved require merged.has_paths(paths)
  claim are_head_counts(result.said, merged, paths)
  claim result.lists_every_row() and result.has_main_lane()
  claim is_in_order(merged, result.order) and are_heirs(merged, result.heir)

  said = head_counts(merged, paths)
  heir = choose_heirs(merged, paths, said)
  reached = walk(merged, heir, _ => 0)
  lane = assign_lanes(merged, heir, reached)
  rejoins = find_rejoining(heir, lane, reached)

  // Outer lanes go first, so a lane goes on only when its branches have got as far as they can.
  // Within a lane dead ends go first, so that fewer of them need a column of their own.
  order = walk(merged, heir, row => 2 * lane[row] + if rejoins[row] { 0 } else { 1 })
  Layout { order, column: lane.map(column_of), lane, heir, said }
}

// Each row's count is the number of hosts that have reached it, and every host is at the start.
pub spec fn are_head_counts(said: [Size], merged: Story, paths: [List<RowId>]) -> Bool {
  said.size == merged.rows.size
    and said[story.start] == paths.size
    and every row in 1..said.size { said[row] == paths.count(path => path.has(row)) }
}

fn head_counts(merged: Story, paths: [List<RowId>]) -> List<Size> {
  proved require merged.has_paths(paths)
  claim are_head_counts(result, merged, paths)

  var said = List.filled(merged.rows.size, Size(0))
  said[story.start] = paths.size
  for path in paths {
    invariant said.size == merged.rows.size and said[story.start] == paths.size

    spec before = said
    for at, row in path {
      invariant every other in 0..said.size {
        said[other] == before[other] + Int(path[..at].has(other))
      }

      said[row] += 1
    }
  }

  said
}

// A row has an heir if it has any successor, and the heir is one of those.
pub spec fn are_heirs(merged: Story, heirs: [RowId?]) -> Bool {
  heirs.size == merged.rows.size
    and every row in 0..heirs.size { is_heir(merged.rows[row].next, heirs[row]) }
}

spec fn is_heir(successors: [RowId], heir: RowId?) -> Bool {
  if heir is some(next) { successors.has(next) } else { successors.is_empty() }
}

// The heir is the successor that leads to the largest head count, and then the one that most hosts
// took. Going by the hosts alone, two that died with one error would outvote a hundred that each
// said something of their own and went on.
fn choose_heirs(merged: Story, paths: [List<RowId>], said: [Size]) -> List<RowId?> {
  claim are_heirs(merged, result)

  var traffic = Map<(RowId, RowId), Int>()
  for path in paths {
    var from = story.start
    for row in path {
      if merged.rows[from].next.size > 1 { traffic.increment((from, row)) }
      from = row
    }
  }

  by_depth = rows_by_depth(merged)
  var peak = copy said, heirs = List<RowId?>.filled(merged.rows.size, none)
  for at, row in reverse by_depth {
    invariant heirs.size == merged.rows.size and every other, heir in heirs {
      is_heir(merged.rows[other].next, heir) or (heir is none and by_depth[..at].has(other))
    }

    next = merged.rows[row].next
    heir = if next.size == 1 {
      next[0]
    } else {
      next.min_by(to => (-peak[to], -traffic[(row, to)])) else continue
    }

    heirs[row] = heir
    peak[row] = max(peak[row], peak[heir])
  }

  heirs
}

fn rows_by_depth(merged: Story) -> List<RowId> {
  claim every row in 0..merged.rows.size { result.has(row) }

  var rows = List.filled_by(merged.rows.size, row => RowId(row))
  rows.sort_by_int(row => merged.rows[row].depth)
  rows
}

// Every row is listed once, and after all that lead to it.
pub spec fn is_in_order(merged: Story, order: [RowId]) -> Bool {
  order.size == merged.rows.size
    and is_in_order_so_far(merged, order)
    and every row in 0..merged.rows.size { order.has(row) }
}

spec fn is_in_order_so_far(merged: Story, order: [RowId]) -> Bool {
  has_no_repeats(order) and every at, row in order { can_follow(merged, order[..at], row) }
}

spec fn has_no_repeats(rows: [RowId]) -> Bool {
  every later, row in rows {
    every earlier in 0..later { rows[earlier] != row }
  }
}

spec fn can_follow(merged: Story, listed: [RowId], row: RowId) -> Bool {
  row < merged.rows.size and every from in 0..merged.rows.size {
    if story.has_link(merged.rows, from, row) { listed.has(from) }
  }
}

// Lists each row after all that lead to it. Of the rows that could come next, it takes the one with
// the highest rank, and then the one that it reached last. A row's branches go before its heir.
fn walk(merged: Story, heir: [RowId?], rank: fn(RowId) -> Int) -> List<RowId> {
  proved require are_heirs(merged, heir)
  claim is_in_order(merged, result)

  var waiting_for = count_links(merged)
  var order = List<RowId>(), ready: List<RowId> = [story.start]
  while ready.pop() is some(row) {
    invariant is_in_order_so_far(merged, order) and are_ready(merged, order, ready)

    // A row waits for as many rows as lead to it and aren't listed yet.
    invariant are_awaited(merged, order, waiting_for)

    spec listed = order
    order.push(row)
    add_to_each(edit waiting_for, merged.rows[row].next, -1)
    proof lists_one_more(merged, listed, row)
    prove is_in_order_so_far(merged, order) and are_awaited(merged, order, waiting_for)
    prove are_ready(merged, order, ready)
    prove every next in merged.rows[row].next { not order.has(next) and not ready.has(next) }
    add_successors(edit ready, merged.rows[row].next, heir[row], waiting_for, rank)
    prove every next in merged.rows[row].next {
      if waiting_for[next] == 0 { can_follow(merged, order, next) }
    } by {
      none_awaited(merged, order, next)
    }
  }

  if order.size != merged.rows.size { panic("a story has no cycles") }
  proof pigeonhole_in_range(order, row => Int(row), 0, order.size)
  order
}

// For each row, how many lead to it.
fn count_links(merged: Story) -> List<Int> {
  claim are_awaited(merged, [], result)

  var links = List.filled(merged.rows.size, 0)
  for at, row in merged.rows {
    invariant links.size == merged.rows.size and every to, count in links {
      count == range_list(0, at).count(from => story.has_link(merged.rows, from, to))
    }

    add_to_each(edit links, row.next, 1)
  }

  links
}

fn add_to_each(edit counts: [Int], rows: [RowId], amount: Int) {
  proved require has_no_repeats(rows)
  claim every row, count in counts {
    count == (old counts)[row] + if rows.has(row) { amount } else { 0 }
  }

  for row in rows { counts[row] += amount }
}

// Adds those of a row's successors that wait for no other row.
fn add_successors(
  edit ready: List<RowId>,
  successors: [RowId],
  heir: RowId?,
  waiting_for: [Int],
  rank: fn(RowId) -> Int,
) {
  proved require has_no_repeats(ready) and has_no_repeats(successors)
  proved require every next in successors { next < waiting_for.size and not ready.has(next) }
  proved require if heir is some(next) { successors.has(next) }
  claim has_no_repeats(ready)
  claim every row in ready {
    (old ready).has(row) or (successors.has(row) and waiting_for[row] == 0)
  }

  if heir is some(next) and waiting_for[next] == 0 { add_by_rank(edit ready, next, rank) }
  for at, next in reverse successors {
    invariant has_no_repeats(ready) and every row in ready {
      (old ready).has(row)
        or (successors.has(row)
          and (heir == row or successors[at..].has(row))
          and waiting_for[row] == 0)
    }

    if heir != next and waiting_for[next] == 0 { add_by_rank(edit ready, next, rank) }
  }
}

fn add_by_rank(edit ready: List<RowId>, row: RowId, rank: fn(RowId) -> Int) {
  claim every other in ready { other == row or (old ready).has(other) }
  claim if has_no_repeats(old ready) and not (old ready).has(row) { has_no_repeats(ready) }

  ready.insert(ready.partition_point(other => rank(other) <= rank(row)), row)
}

// If a row can be reached from several lanes, the order decides which it gets its own from.
fn assign_lanes(merged: Story, heir: [RowId?], order: [RowId]) -> List<Size> {
  proved require are_heirs(merged, heir)
  claim is_main_lane_whole(result, heir)

  var lanes = List<Size?>.filled(merged.rows.size, none)
  fill_lane(edit lanes, heir, story.start, 0)
  spec main = lanes
  for row in order {
    invariant has_same_main_lane(lanes, main)

    lane = lanes[row] else panic("a row gets its lane from one that leads to it")
    for next in merged.rows[row].next { fill_lane(edit lanes, heir, next, lane + 1) }
  }

  lanes.map(lane => lane else panic("every row has a lane"))
}

// Gives the lane to a row and its heirs, as far as one that already has a lane.
fn fill_lane(edit lanes: [Size?], heir: [RowId?], first: RowId, lane: Size) {
  proved require heir.size == lanes.size
  claim first < lanes.size
    and lanes[first] is not none
    and is_filled_up_to(lanes, old lanes, heir, lane, none)

  var row = first
  while lanes[row] is none {
    invariant is_filled_up_to(lanes, old lanes, heir, lane, row)
    invariant row == first or (first < lanes.size and lanes[first] is not none)

    lanes[row] = lane
    row = heir[row] else return
  }
}

// For each row, whether its heirs lead to a lane further left.
fn find_rejoining(heir: [RowId?], lane: [Size], order: [RowId]) -> List<Bool> {
  var rejoins = List.filled(order.size, false)
  for row in reverse order {
    rejoins[row] = heir[row] is some(next) and (lane[next] < lane[row] or rejoins[next])
  }

  rejoins
}
