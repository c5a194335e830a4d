// Finds where hosts branch off, skip ahead and rejoin.
part proofs/turns

import ./fleet { HostId }
import ./lanes { Layout, max_columns }
import ./story { RowId, row_before }

// Hosts branch off to say something else, or skip ahead by leaving lines out.
pub type TurnKind = branch | skip | rejoin

// Some hosts move from one column to another.
pub data Turn { kind: TurnKind, from: Size, to: Size, hosts: List<HostId> }

// A turn stands just above a row's line, or else below it, on the way to `entry_row`.
pub type Place = above(row: RowId) | below(row: RowId, entry_row: RowId)

// A turn and where it stands, without its hosts.
pub data Move { place: Place, kind: TurnKind, from: Int, to: Int }

// The turns just above and just below each row. Those below it are listed by their `Entry.row`.
pub type Turns {
  pub readonly before: Map<RowId, List<Turn>> = Map(),
  pub readonly after: Map<RowId, Map<RowId, List<Turn>>> = Map(),
}
  claim every _, turns in @before { are_distinct(turns) }
  claim every _, departures in @after {
    every _, turns in departures { are_distinct(turns) }
  }

pub spec fn Turns.at(self, place: Place) -> [Turn] {
  match place {
    :above(row) => @before.get(row) else []
    :below(row, entry_row) => if @after.get(row) is some(departures) {
      departures.get(entry_row) else []
    } else {
      []
    }
  }
}

pub spec fn Turn.is_for(self, move: Move) -> Bool {
  @kind == move.kind and @from == move.from and @to == move.to
}

// Each turn has some hosts, and no two are for the same move.
spec fn are_distinct(turns: [Turn]) -> Bool {
  every later, turn in turns {
    not turn.hosts.is_empty() and every earlier in 0..later {
      other = turns[earlier]
      other.kind != turn.kind or other.from != turn.from or other.to != turn.to
    }
  }
}

spec fn hosts_in(turns: [Turn], move: Move) -> [HostId] {
  if turns.find_where(turn => turn.is_for(move)) is some(at) { turns[at].hosts } else { [] }
}

pub spec fn Turns.hosts(self, move: Move) -> [HostId] { hosts_in(@at(move.place), move) }

pub spec fn is_clear_between(layout: Layout, last: RowId, row: RowId) -> Bool {
  every at in position(layout, last) + 1..position(layout, row) {
    is_aside(layout, layout.order[at], last)
  }
}

// The row is in a deeper lane than the other, and is drawn in a different column.
pub spec fn is_aside(layout: Layout, row: RowId, other: RowId) -> Bool {
  home(layout, row) > home(layout, other) and column(layout, row) != column(layout, other)
}

pub spec fn position(layout: Layout, row: RowId) -> Int { layout.order.find(row) else 0 }

pub spec fn lane_of(layout: Layout, row: RowId) -> Size { layout.lane.get(row) else 0 }

pub spec fn home(layout: Layout, row: RowId) -> Int { min(lane_of(layout, row), max_columns - 1) }

pub spec fn column(layout: Layout, row: RowId) -> Size { layout.column.get(row) else 0 }

spec fn way_of(layout: Layout, last: RowId, row: RowId) -> Size {
  layout.bypass.get((last, row)) else column(layout, last)
}

pub spec fn is_heir(layout: Layout, last: RowId, row: RowId) -> Bool {
  last < layout.heir.size and layout.heir[last] == row
}

// Whether a host that says `row` straight after `last` makes this move.
pub spec fn is_due(layout: Layout, last: RowId, row: RowId, move: Move) -> Bool {
  (from, to) = (lane_of(layout, last), lane_of(layout, row))
  goes_on = is_heir(layout, last, row)
  match move.kind {
    :branch => not goes_on
      and from < to
      and move.from == column(layout, last)
      and move.to == column(layout, row)
      and move.place
        == if layout.early.has((last, row)) { Place.below(last, row) } else { Place.above(row) }
    :skip => not goes_on
      and (from == to or (from > to and way_of(layout, last, row) != column(layout, last)))
      and move.from == column(layout, last)
      and move.to == way_of(layout, last, row)
      and move.place == Place.below(last, last)
    :rejoin => move.place == Place.above(row)
      and move.from == way_of(layout, last, row)
      and move.to == column(layout, row)
      and if goes_on { from != to } else { from >= to }
  }
}

pub spec fn makes(layout: Layout, path: [RowId], move: Move) -> Bool {
  any at, row in path { is_due(layout, row_before(path, at), row, move) }
}

// The hosts are just those whose paths make the move, each once.
pub spec fn are_movers(hosts: [HostId], layout: Layout, paths: [List<RowId>], move: Move) -> Bool {
  fleet.is_ascending(hosts)
    and (every host in hosts { host < paths.size and makes(layout, paths[host], move) })
    and every host, path in paths {
      if makes(layout, path, move) { hosts.has(host) }
    }
}

pub fn Turns.new(layout: Layout, paths: [List<RowId>]) -> Turns {
  proved require layout.lists_every_row() and every path in paths { story.is_simple(path) }
  claim every move: Move { are_movers(result.hosts(move), layout, paths, move) }

  var turns = Turns {}
  for host, path in paths {
    invariant every move: Move { are_movers(turns.hosts(move), layout, paths[..host], move) }

    turns.add_path(layout, path, host)
  }

  turns
}

fn Turns.add_path(edit self, layout: Layout, path: [RowId], host: HostId) {
  proved require story.is_simple(path)
  claim every move: Move {
    @hosts(move) == (old self).hosts(move) + if makes(layout, path, move) { [host] } else { [] }
  }

  var last = story.start
  for at, row in path {
    invariant last == row_before(path, at)

    @add_step(layout, last, row, host)

    last = row
  }
}

// A host stays in its lane until just before its next row, with two exceptions that leave at once.
// One skips rows of its own lane, or the rest of a dead end, and has to go around them. The other
// branches off to a row that's drawn only after the run has gone on, and would seem to have gone on
// with it.
fn Turns.add_step(edit self, layout: Layout, last: RowId, row: RowId, host: HostId) {
  claim every move: Move {
    @hosts(move)
      == (old self).hosts(move) + if is_due(layout, last, row, move) { [host] } else { [] }
  }

  (from, to) = (layout.lane[last], layout.lane[row])
  goes_on = layout.heir[last] == row
  if goes_on and from == to { return }

  (here, there) = (layout.column[last], layout.column[row])
  if from < to and not goes_on {
    place: Place = if layout.early.has((last, row)) { :below(last, row) } else { :above(row) }
    @add(Move { place, kind: :branch, from: here, to: there }, host)
    return
  }

  way = layout.way(last, row)
  if not goes_on and (from == to or way != here) {
    @add(Move { place: :below(last, last), kind: :skip, from: here, to: way }, host)
  }

  @add(Move { place: :above(row), kind: :rejoin, from: way, to: there }, host)
}

fn Turns.add(edit self, move: Move, host: HostId) {
  claim every other: Move {
    @hosts(other) == (old self).hosts(other) + if other == move { [host] } else { [] }
  }

  match move.place {
    :above(row) => add_to_turn(edit @before.get_or_insert(row, []), move, host)
    :below(row, entry_row) =>
      add_to_turn(edit @after.get_or_insert(row, Map()).get_or_insert(entry_row, []), move, host)
  }
}

fn add_to_turn(edit turns: List<Turn>, move: Move, host: HostId) {
  proved require are_distinct(turns)
  claim are_distinct(turns)
  claim every other: Move {
    is_same = other.kind == move.kind and other.from == move.from and other.to == move.to
    hosts_in(turns, other) == hosts_in(old turns, other) + if is_same { [host] } else { [] }
  }

  Move { kind, from, to, .. } = move
  match turns.find_where(turn => turn.kind == kind and turn.from == from and turn.to == to) {
    some(at) => turns[at].hosts.push(host)
    none => turns.push(Turn { kind, from, to, hosts: [host] })
  }
}
