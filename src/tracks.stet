// Chooses the columns in which the lanes are drawn. Branches that rejoin share their lane's column,
// but a dead end needs one to itself, or hosts that pass by would seem to have said its lines.
part proofs/tracks

import ./lanes { Layout, column_of, max_columns }
import ./story { RowId, Story }
import ./turns { column, home, is_aside, position }

// Those who may share a column: the hosts that are passing down a lane, or those of the dead end
// that has this last row.
type Traffic = passing(Size) | dead_end(RowId)

// Some traffic needs a column from `start` to `end`, and would like `home`. Places go down the
// transcript, with one for the turns above each row, and one for its line and all that's below it.
type Track { home: Size, start: Size, end: Size }

fn above(at: Size) -> Size { 2 * at }

fn on_line(at: Size) -> Size { 2 * at + 1 }

// `all` is in order of their starts, and `latest` has positions in it.
type Tracks { all: List<Track> = [], latest: Map<Traffic, Size> = Map() }

// Returns the position of the track that now covers these places.
fn Tracks.cover(edit self, traffic: Traffic, lane: Size, start: Size, end: Size) -> Size {
  if @latest.get(traffic) is some(at) and @all[at].end >= start {
    @all[at].end = max(@all[at].end, end)
    return at
  }

  @latest[traffic] = @all.size
  @all.push(Track { home: column_of(lane), start, end })
  @all.size - 1
}

// Returns the layout with its dead ends drawn apart from all other traffic.
pub fn separate(merged: Story, take layout: Layout) -> Layout {
  proved require layout.lists_every_row()
  proved require lanes.is_in_order(merged, layout.order) and lanes.are_heirs(merged, layout.heir)
  claim has_same_lanes(result, old layout)
  claim result.runs_straight() and leaves_in_time(merged, result)

  ends = branch_ends(merged, layout)
  var stretches = stretches_of(layout)
  _ = add_early(merged, stretches, edit layout)

  // Sharing a column can make more hosts leave early, and then those need room too.
  loop {
    lay_tracks(merged, stretches, ends, edit layout)
    stretches = stretches_of(layout)
    if not add_early(merged, stretches, edit layout) { return layout }
  }
}

spec fn has_same_lanes(a: Layout, b: Layout) -> Bool {
  a.order == b.order and a.lane == b.lane and a.heir == b.heir and a.said == b.said
}

// Hosts wait to branch off only where no row that comes first could be taken for one of theirs.
pub spec fn leaves_in_time(merged: Story, layout: Layout) -> Bool {
  every last in 0..merged.rows.size {
    every row in merged.rows[last].next { is_in_time(layout, last, row) }
  }
}

spec fn is_in_time(layout: Layout, last: RowId, row: RowId) -> Bool {
  turns.lane_of(layout, last) >= turns.lane_of(layout, row)
    or layout.early.has((last, row))
    or turns.is_clear_between(layout, last, row)
}

// Returns whether it added any.
fn add_early(merged: Story, stretches: [Stretch], edit layout: Layout) -> Bool {
  proved require are_stretches(stretches, layout)
  claim identical(layout, Layout { ..old layout, early: layout.early })
  claim leaves_in_time(merged, layout)

  known = layout.early.size
  for last in 0..merged.rows.size {
    for row in merged.rows[last].next {
      if layout.lane[last] < layout.lane[row] and stretches[last].end < stretches[row].start {
        _ = layout.early.add((last, row))
      }
    }
  }

  layout.early.size > known
}

fn lay_tracks(merged: Story, stretches: [Stretch], ends: [RowId], edit layout: Layout) {
  proved require are_branch_ends(ends, layout)
  claim has_same_lanes(layout, old layout) and layout.runs_straight()

  var tracks = Tracks {}, track_of = List.filled(ends.size, Size(0))
  var bypasses = Map<(RowId, RowId), Size>()
  for at, row in layout.order {
    lane = layout.lane[row]
    own = traffic_to(layout, ends[row])
    track_of[row] = tracks.cover(own, lane, above(at), on_line(at))
    for next in merged.rows[row].next {
      (to, start, end) = (layout.lane[next], on_line(at), above(stretches[next].start))
      if layout.heir[row] != next and to <= lane {
        way = if to == lane { lane + 1 } else { lane }
        bypasses[(row, next)] = tracks.cover(:passing(column_of(way)), way, start, end)
      } else if layout.heir[row] == next or not layout.early.has((row, next)) {
        _ = tracks.cover(own, lane, start, end)
      } else {
        _ = tracks.cover(traffic_to(layout, ends[next]), to, start, end)
      }
    }
  }

  columns = assign_columns(tracks.all)
  for _, edit way in bypasses { way = columns[way] }
  layout.bypass = bypasses
  layout.column = ends.map(end => columns[track_of[end]])
}

spec fn are_branch_ends(ends: [RowId], layout: Layout) -> Bool {
  ends.size == layout.heir.size and every row in 0..ends.size { layout.keeps_to_lane(ends, row) }
}

// For each row, the last that its heirs lead to without leaving its lane.
fn branch_ends(merged: Story, layout: Layout) -> List<RowId> {
  proved require lanes.is_in_order(merged, layout.order) and lanes.are_heirs(merged, layout.heir)
  claim are_branch_ends(result, layout)

  var ends = List.filled(layout.order.size, story.start)
  for at, row in reverse layout.order {
    invariant ends.size == layout.order.size
      and every done in at..layout.order.size { layout.keeps_to_lane(ends, layout.order[done]) }

    ends[row] = if layout.heir[row] is some(next) and layout.lane[next] == layout.lane[row] {
      ends[next]
    } else {
      row
    }
  }

  ends
}

// Whose traffic a branch that ends at this row is.
fn traffic_to(layout: Layout, end: RowId) -> Traffic {
  if layout.heir[end] is none { :dead_end(end) } else { :passing(column_of(layout.lane[end])) }
}

// A track takes the nearest free column to its home, and looks to the right first. If there's none,
// it shares the one that will be free first. So no column is shared while another is free.
fn assign_columns(tracks: [Track]) -> List<Size> {
  var free_from = [Size(0); max_columns]
  beside_main = List.filled_by(max_columns - 1, at => Size(at + 1))
  tracks.map(track => {
    if track.home == 0 { return 0 }
    best = beside_main.min_by(drawn => {
      (max(free_from[drawn], track.start), drawn < track.home, (drawn - track.home).abs())
    }) else panic("there are columns beside the main one")

    free_from[best] = max(free_from[best], track.end + 1)
    best
  })
}

// The positions in `Layout.order` of a row, and of the next one that's no deeper, or that's drawn
// in its column.
type Stretch { start: Size, end: Size }

// The result is indexed by RowId.
fn stretches_of(layout: Layout) -> List<Stretch> {
  proved require layout.lists_every_row()
  claim are_stretches(result, layout)

  var stretches = List.filled(layout.order.size, Stretch { start: 0, end: 0 })
  var ends = [Size(layout.order.size); max_columns], next_in_column = copy ends
  for at, row in reverse layout.order {
    invariant every done in at..layout.order.size {
      is_stretch(stretches[layout.order[done]], layout, layout.order[done])
    }

    invariant every depth in 0..max_columns { is_next_in(layout, at, depth, ends[depth]) }
    invariant every drawn in 0..max_columns {
      is_next_in_column(layout, at, drawn, next_in_column[drawn])
    }

    (depth, drawn) = (column_of(layout.lane[row]), layout.column[row])
    stretches[row] = Stretch { start: at, end: min(ends[depth], next_in_column[drawn]) }
    for edit end in ends[depth..] { end = at }
    next_in_column[drawn] = at
  }

  stretches
}
