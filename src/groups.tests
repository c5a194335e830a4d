import ./helpers { Letter, keys_of }

// Each letter is a line.
fn members_of(outputs: [Str]) -> List<List<HostId>> {
  streams = outputs.map(output => output.bytes.map(letter => Key(letter)))
  form(streams.map(stream => stream[..])).map(group => group.members)
}

expect members_of([]).is_empty()

test "hosts that are only behind stay in one group" {
  expect members_of(["ab", "", "abcd", "a", "abcd"]) == [[0, 1, 2, 3, 4]]
}

test "a host that rejoins stays in its own group" {
  expect members_of(["aXbc", "abc", "abc"]) == [[1, 2], [0]]
}

test "a host that's behind goes with the most hosts, and not with the one that's furthest" {
  expect members_of(["aXYZ", "a", "ab", "ab"]) == [[1, 2, 3], [0]]
}

test "of two groups that as many hosts agree with, the main one has got further, or is first" {
  expect members_of(["aX", "a", "abc"]) == [[1, 2], [0]]
  expect members_of(["aX", "a", "ab"]) == [[0, 1], [2]]
}

test "a host that's behind in a branch goes with the most hosts there" {
  expect members_of(["a", "a", "a", "a", "Xbb", "X", "Xc", "Xc"]) == [[0, 1, 2, 3], [5, 6, 7], [4]]
}

test "every member has said its group's departing line" (outputs: List<List<Letter>>) {
  owned = outputs.map(keys_of)
  streams = owned.map(stream => stream[..])
  groups = form(streams)
  for index, group in groups {
    expect group.members.size <= groups[0].members.size
    line = departure(streams, groups, index)
    expect (line is none) == (index == 0)
    if line is some(at) {
      expect group.members.all(member => streams[member].size > at)
    }
  }
}
