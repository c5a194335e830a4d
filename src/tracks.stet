// Chooses the columns in which the lanes are drawn. Branches that rejoin share their lane's column,
// but a dead end needs one to itself, or hosts that pass by would seem to have said its lines.
import ./lanes { Layout, column_of, drawn_lanes }
import ./story { RowId, Story }
import ./turns

// Those who may share a column: the hosts that are passing down a lane, or those of the dead end
// that has this last row.
type Traffic = passing(Size) | dead_end(RowId)

// Some traffic needs a column from `start` to `end`, and would like `home`. Places go down the
// transcript, with one for the turns above each row, and one for its line and all that's below it.
type Track { home: Size, start: Size, end: Size }

fn above(position: Size) -> Size { 2 * position }

fn on_line(position: Size) -> Size { 2 * position + 1 }

// `all` is in order of their starts, and `latest` has positions in it.
type Tracks { all: List<Track> = [], latest: Map<Traffic, Size> = Map() }

// Returns the position of the track that now covers these places.
fn Tracks.cover(edit self, traffic: Traffic, lane: Size, start: Size, end: Size) -> Size {
  if @latest.get(traffic) is some(at) and @all[at].end >= start {
    @all[at].end = max(@all[at].end, end)
    return at
  }

  @latest[traffic] = @all.size
  @all.push(Track { home: column_of(lane), start, end })
  @all.size - 1
}

// Returns the layout with its dead ends drawn apart from all other traffic.
pub fn separate(merged: Story, take layout: Layout) -> Layout {
  proved require layout.lists_every_row()
  proved require lanes.is_in_order(merged, layout.order) and lanes.are_heirs(merged, layout.heir)
  claim identical(result, Layout { ..layout, column: result.column, bypass: result.bypass })
  claim result.runs_straight()

  stretches = turns.stretches_of(layout)
  ends = branch_ends(merged, layout)
  var tracks = Tracks {}, track_of = List.filled(ends.size, Size(0))
  var bypasses = Map<(RowId, RowId), Size>()
  for at, row in layout.order {
    lane = layout.lane[row]
    own = traffic_to(layout, ends[row])
    track_of[row] = tracks.cover(own, lane, above(at), on_line(at))
    for next in merged.rows[row].next {
      (to, start, end) = (layout.lane[next], on_line(at), above(stretches[next].start))
      if layout.heir[row] != next and to <= lane {
        way = if to == lane { lane + 1 } else { lane }
        bypasses[(row, next)] = tracks.cover(:passing(column_of(way)), way, start, end)
      } else if layout.heir[row] == next or turns.is_clear(stretches, row, next) {
        _ = tracks.cover(own, lane, start, end)
      } else {
        _ = tracks.cover(traffic_to(layout, ends[next]), to, start, end)
      }
    }
  }

  columns = assign_columns(tracks.all)
  for _, edit way in bypasses { way = columns[way] }
  Layout { ..layout, column: ends.map(end => columns[track_of[end]]), bypass: bypasses }
}

// For each row, the last that its heirs lead to without leaving its lane.
fn branch_ends(merged: Story, layout: Layout) -> List<RowId> {
  proved require lanes.is_in_order(merged, layout.order) and lanes.are_heirs(merged, layout.heir)
  claim result.size == layout.heir.size
    and every row in 0..result.size { layout.keeps_to_lane(result, row) }

  var ends = List.filled(layout.order.size, story.start)
  for at, row in reverse layout.order {
    invariant ends.size == layout.order.size
      and every done in at..layout.order.size { layout.keeps_to_lane(ends, layout.order[done]) }

    ends[row] = if layout.heir[row] is some(next) and layout.lane[next] == layout.lane[row] {
      ends[next]
    } else {
      row
    }
  }

  ends
}

// Whose traffic a branch that ends at this row is.
fn traffic_to(layout: Layout, end: RowId) -> Traffic {
  if layout.heir[end] is none { :dead_end(end) } else { :passing(column_of(layout.lane[end])) }
}

// A track takes the nearest free column to its home, and looks to the right first. If there's none,
// it shares the one that will be free first. So no column is shared while another is free.
fn assign_columns(tracks: [Track]) -> List<Size> {
  var free_from = [Size(0); drawn_lanes]
  beside_main = List.filled_by(drawn_lanes - 1, at => Size(at + 1))
  tracks.map(track => {
    if track.home == 0 { return 0 }
    column = beside_main.min_by(column => {
      (max(free_from[column], track.start), column < track.home, (column - track.home).abs())
    }) else panic("there are lanes beside the main one")

    free_from[column] = max(free_from[column], track.end + 1)
    column
  })
}
