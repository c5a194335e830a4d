import ./helpers { Letter, keys_of }

// Each letter is a line, and a space is a blank one. Returns the last host's lines, with a dot in
// place of each that's on a row of its own.
fn shared_by_last(outputs: [Str]) -> Text {
  owned = outputs.map(output => output.bytes.map(letter => Key(letter - ' ')))
  streams = owned.map(stream => stream[..])
  last = streams.size - 1
  older_rows = Story(streams[..last]).rows.size
  var shown = ""
  for at, row in Story(streams).path(streams[last]) {
    shown.push_char(if row < older_rows { Char(outputs[last][at]) } else { '.' })
  }

  shown
}

test "a host rejoins after lines that it adds, changes or leaves out" {
  expect shared_by_last(["abcd", "abXYcd"]) == "ab..cd"
  expect shared_by_last(["abcd", "aXcd"]) == "a.cd"
  expect shared_by_last(["abcd", "ad"]) == "ad"
  expect shared_by_last(["abcd", "XbYd"]) == ".b.d"
}

test "a host can join another's branch" {
  expect shared_by_last(["abc", "aXYbc", "aZYbc"]) == "a.Ybc"
  expect shared_by_last(["abcd", "aXbcd", "abcYd", "aXbcYd"]) == "aXbcYd"
}

test "a line that comes early doesn't make a host skip what's between" {
  expect shared_by_last(["abcdefgz", "azbcdefgz"]) == "a.bcdefgz"
}

test "a repeated line doesn't put a host out of step" {
  expect shared_by_last(["aobocodo", "aoobocodo"]) == "ao.bocodo"
}

test "a blank line rejoins only with the line after it" {
  expect shared_by_last(["abc d", "aX Y"]) == "a..."
  expect shared_by_last(["a b", "aX b"]) == "a. b"
}

test "a host that has just rejoined is at the nearest such line" {
  story = Story([[1, 9, 2, 9, 3, 9], [1, 7, 9]])
  expect story.path([1, 7, 9]).last() == story.path([1, 9]).last()
}

test "every stream has a path, and there are no cycles" (outputs: List<List<Letter>>) {
  owned = outputs.map(keys_of)
  story = Story(owned.map(stream => stream[..]))
  for stream in owned {
    expect story.path(stream).map(row => story.rows[row].key) == stream
  }

  for id, row in story.rows {
    expect row.next.all(next => (story.rows[next].depth, next) > (row.depth, id))
    expect Set.of(row.next.map(next => story.rows[next].key)).size == row.next.size
  }
}
