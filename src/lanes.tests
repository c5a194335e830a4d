import ./phrases { Key }

// Each letter is a line. Returns the rows from top to bottom, each as its line and its lane.
fn arranged(outputs: [Str]) -> Text {
  owned = outputs.map(output => output.bytes.map(letter => Key(letter)))
  merged = Story(owned.map(stream => stream[..]))
  layout = arrange(merged, owned.map(stream => merged.path(stream)))
  layout.order[1..].map(row => "{Char(u8(merged.rows[row].key))}{layout.lane[row]}").join(" ")
}

test "a branch comes straight after its fork, beside the lines that most hosts said" {
  expect arranged(["aXYd", "abcd", "abcd"]) == "a0 X1 Y1 b0 c0 d0"
  expect arranged(["abcd", "abcd", "aX"]) == "a0 X1 b0 c0 d0"
}

test "a branch of a branch is a lane further out" {
  expect arranged(["ab", "ab", "ab", "ab", "aXYb", "aXYb", "aXZ"]) == "a0 X1 Z2 Y1 b0"
}

test "the host that's furthest ahead carries on in the main lane" {
  expect arranged(["ab", "ab", "aXbcd"]) == "a0 X1 b0 c0 d0"
}

test "a dead end doesn't take the main lane from hosts that go on" {
  expect arranged(["E", "E", "Xab", "Yab", "Zab"]) == "E1 Y1 Z1 X0 a0 b0"
}
