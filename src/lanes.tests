import random
import ./helpers { varied_runs }
import ./phrases { Key }

// Each letter is a line. Returns the rows from top to bottom, each as its line and its lane.
fn arranged(outputs: [Str]) -> Text {
  owned = outputs.map(output => output.bytes.map(letter => Key(letter)))
  merged = Story(owned.map(stream => stream[..]))
  layout = arrange(merged, owned.map(stream => merged.path(stream)))
  layout.order[1..].map(row => "{Char(u8(merged.rows[row].key))}{layout.lane[row]}").join(" ")
}

test "a branch comes straight after its fork, beside the lines that most hosts said" {
  expect arranged(["aXYd", "abcd", "abcd"]) == "a0 X1 Y1 b0 c0 d0"
  expect arranged(["abcd", "abcd", "aX"]) == "a0 X1 b0 c0 d0"
}

test "a branch of a branch is a lane further out" {
  expect arranged(["ab", "ab", "ab", "ab", "aXYb", "aXYb", "aXZ"]) == "a0 X1 Z2 Y1 b0"
}

test "the host that's furthest ahead carries on in the main lane" {
  expect arranged(["ab", "ab", "aXbcd"]) == "a0 X1 b0 c0 d0"
}

test "a dead end doesn't take the main lane from hosts that go on" {
  expect arranged(["E", "E", "Xab", "Yab", "Zab"]) == "E1 Y1 Z1 X0 a0 b0"
}

test "a dead end comes before a branch that rejoins, whichever host is first" {
  (first, second) = each(("aXYb", "aEF"), ("aEF", "aXYb"))
  expect arranged(["ab", "ab", first, second]) == "a0 E1 F1 X1 Y1 b0"
}

// The rows, in lanes further out than `fork`, that no host can reach except by leaving it.
fn own_rows_of_branches(merged: Story, layout: Layout, fork: RowId) -> List<RowId> {
  var own = List<RowId>()
  for row in layout.order {
    is_entered_elsewhere = layout.order.any(
      other => merged.rows[other].next.has(row) and other != fork and not own.has(other)
    )
    if layout.lane[row] > layout.lane[fork] and not is_entered_elsewhere { own.push(row) }
  }

  own
}

test "a line's own branches come before its lane goes on, and the main lane ends last" (seed: u64) {
  var rng = random.new(seed)
  for _ in 0..10 {
    runs = varied_runs(edit rng)
    merged = Story(runs.map(run => run[..]))
    layout = arrange(merged, runs.map(run => merged.path(run)))
    for at, fork in layout.order {
      below = layout.order[at + 1..]
      goes_on = below.find_where(row => layout.lane[row] <= layout.lane[fork]) else below.size
      expect own_rows_of_branches(merged, layout, fork).all(row => below[..goes_on].has(row))
    }

    expect layout.order.last().map(row => layout.lane[row]) == 0
  }
}
