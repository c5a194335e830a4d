// Lemmas about the turns that were found.
part of turns

pub proof fn each_has_its_hosts(found: Turns, place: Place) {
  claim every turn in found.at(place) {
    not turn.hosts.is_empty()
      and turn.hosts == found.hosts(Move { place, kind: turn.kind, from: turn.from, to: turn.to })
  }
}

// The last move that's due of a host that says `row` straight after `last`, if any is.
pub spec fn last_move(layout: Layout, last: RowId, row: RowId) -> Move {
  to = column(layout, row)
  if lane_of(layout, last) < lane_of(layout, row) and not is_heir(layout, last, row) {
    place: Place = if layout.early.has((last, row)) { :below(last, row) } else { :above(row) }
    Move { place, kind: :branch, from: column(layout, last), to }
  } else {
    Move { place: :above(row), kind: :rejoin, from: way_of(layout, last, row), to }
  }
}
