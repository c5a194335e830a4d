import ./helpers { Letter, keys_of }
import ./phrases { Key }

fn transcript_of(streams: [List<Key>], unfinished: [List<u8>]) -> (Story, Transcript) {
  merged = Story(streams.map(stream => stream[..]))
  transcript = Transcript(merged, streams.map(stream => merged.path(stream)), unfinished)
  (merged, transcript)
}

// Each letter is a line, and what follows a + is unfinished.
fn outline(outputs: [Str]) -> Text {
  (merged, transcript) = transcript_of(
    outputs.map(output => output.cut('+').0.bytes.map(letter => Key(letter))),
    outputs.map(output => copy (output.cut('+').1 else "").bytes),
  )
  transcript.entries[1..]
    .map(entry => match entry.content {
      :line => "{Char(u8(merged.rows[entry.row].key))}{transcript.layout.said[entry.row]}"
      :turn(turn) => "{turn.kind}{turn.hosts}"
      :unfinished(line) => "+{line.text.utf8_lossy()}{line.hosts}"
    })
    .join(" ")
}

test "it says who branches off, skips ahead and rejoins" {
  expect outline(["abc", "abc", "aXc"]) == "a3 branch[2] X1 b2 rejoin[2] c3"
  expect outline(["abc", "abc", "ac"]) == "a3 skip[2] b2 rejoin[2] c3"
  expect outline(["abc", "abc", "aX"]) == "a3 branch[2] X1 b2 c2"
}

test "unfinished lines are shown where they are, and make no branch" {
  expect outline(["ab", "a+y", "a+n", "a+y"]) == "a4 +y[1, 3] +n[2] b1"
}

test "hosts that are only behind make no turn" (output: List<Letter>, cuts: List<u8>) {
  streams = cuts.map(cut => keys_of(output.first_items(cut)))
  (_, transcript) = transcript_of(streams, streams.map(_ => List<u8>()))
  expect transcript.entries.all(entry => entry.content is :line)
  expect transcript.layout.lane.all(lane => lane == 0)
}

test "each host's lines are in order, and are counted once" (outputs: List<List<Letter>>) {
  streams = outputs.map(keys_of)
  (merged, transcript) = transcript_of(streams, streams.map(_ => List<u8>()))
  paths = streams.map(stream => merged.path(stream))
  for path in paths { expect path.map(row => transcript.entry_of[row]).is_sorted() }
  for row in 1..merged.rows.size {
    entry = transcript.entries[transcript.entry_of[row]]
    expect entry.row == row and entry.content is :line
    expect entry.above[column_of(transcript.layout.lane[row])]
    expect transcript.layout.said[row] == paths.count(path => path.has(row))
  }

  expect transcript.entries.last()?.below == [false; drawn_lanes]
}
