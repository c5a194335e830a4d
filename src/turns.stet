// Finds where hosts branch off, skip ahead and rejoin.
import ./fleet { HostId }
import ./lanes { Layout, column_of, drawn_lanes }
import ./story { RowId }

// Hosts branch off to say something else, or skip ahead by leaving lines out.
pub type TurnKind = branch | skip | rejoin

// Some hosts move from one lane to another.
pub data Turn { kind: TurnKind, from: Size, to: Size, hosts: List<HostId> }

// The turns just above and just below each row. Those below it are listed by their `Entry.row`.
pub type Turns {
  pub readonly before: Map<RowId, List<Turn>> = Map(),
  pub readonly after: Map<RowId, Map<RowId, List<Turn>>> = Map(),
}

fn Turns.below(edit self, row: RowId, entry_row: RowId) -> edit List<Turn> {
  @after.get_or_insert(row, Map()).get_or_insert(entry_row, [])
}

// A host stays in its lane until just before its next row, with two exceptions that leave at once.
// One skips rows of its own lane, and has to go around them. The other branches off to a row that's
// drawn only after the run has gone on, and would seem to have gone on with it.
pub fn Turns.new(layout: Layout, paths: [List<RowId>]) -> Turns {
  stretches = stretches_of(layout)
  var turns = Turns {}
  for host, path in paths {
    var last = story.start
    for row in path {
      (from, to) = (layout.lane[last], layout.lane[row])
      is_heir = layout.heir[last] == row
      if from < to and not is_heir {
        if stretches[row].start <= stretches[last].end {
          add_to_turn(edit turns.before.get_or_insert(row, []), :branch, from, to, host)
        } else {
          add_to_turn(edit turns.below(last, row), :branch, from, to, host)
        }
      } else if from != to {
        add_to_turn(edit turns.before.get_or_insert(row, []), :rejoin, from, to, host)
      } else if not is_heir {
        add_to_turn(edit turns.below(last, last), :skip, from, from + 1, host)
        add_to_turn(edit turns.before.get_or_insert(row, []), :rejoin, from + 1, to, host)
      }

      last = row
    }
  }

  turns
}

// The positions in `Layout.order` of a row, and of the next one that's drawn in its lane or to the
// left of it.
type Stretch { start: Size, end: Size }

// The result is indexed by RowId.
fn stretches_of(layout: Layout) -> List<Stretch> {
  var stretches = List.filled(layout.order.size, Stretch { start: 0, end: 0 })
  var ends = [Size(layout.order.size); drawn_lanes]
  for at, row in reverse layout.order {
    column = column_of(layout.lane[row])
    stretches[row] = Stretch { start: at, end: ends[column] }
    for edit end in ends[column..] { end = at }
  }

  stretches
}

fn add_to_turn(edit turns: List<Turn>, kind: TurnKind, from: Size, to: Size, host: HostId) {
  match turns.find_where(turn => turn.kind == kind and turn.from == from) {
    some(at) => turns[at].hosts.push(host)
    none => turns.push(Turn { kind, from, to, hosts: [host] })
  }
}
