import random
import ./helpers { Letter, keys_of, varied_runs }
import ./phrases { Key }

fn transcript_of(streams: [List<Key>], unfinished: [List<u8>]) -> (Story, Transcript) {
  merged = Story(streams.map(stream => stream[..]))
  transcript = Transcript(merged, streams.map(stream => merged.path(stream)), unfinished)
  (merged, transcript)
}

// Each letter is a line, and what follows a + is unfinished.
fn outline(outputs: [Str]) -> Text {
  (merged, transcript) = transcript_of(
    outputs.map(output => output.cut('+').0.bytes.map(letter => Key(letter))),
    outputs.map(output => copy (output.cut('+').1 else "").bytes),
  )
  transcript.entries[1..]
    .map(entry => match entry.content {
      :line => "{Char(u8(merged.rows[entry.row].key))}{transcript.layout.said[entry.row]}"
      :turn(turn) => "{turn.kind}{turn.hosts}"
      :unfinished(line) => "+{line.text.utf8_lossy()}{line.hosts}"
    })
    .join(" ")
}

test "it says who branches off, skips ahead and rejoins" {
  expect outline(["abc", "abc", "aXc"]) == "a3 branch[2] X1 b2 rejoin[2] c3"
  expect outline(["abc", "abc", "ac"]) == "a3 skip[2] b2 rejoin[2] c3"
  expect outline(["abc", "abc", "aX"]) == "a3 branch[2] X1 b2 c2"
}

test "unfinished lines are shown where they are, and make no branch" {
  expect outline(["ab", "a+y", "a+n", "a+y"]) == "a4 +y[1, 3] +n[2] b1"
}

test "hosts that are only behind make no turn" (output: List<Letter>, cuts: List<u8>) {
  streams = cuts.map(cut => keys_of(output.first_items(cut)))
  (_, transcript) = transcript_of(streams, streams.map(_ => List<u8>()))
  expect transcript.entries.all(entry => entry.content is :line)
  expect transcript.layout.lane.all(lane => lane == 0)
}

test "each host's lines are in order, and are counted once" (outputs: List<List<Letter>>) {
  streams = outputs.map(keys_of)
  (merged, transcript) = transcript_of(streams, streams.map(_ => List<u8>()))
  paths = streams.map(stream => merged.path(stream))
  for path in paths { expect path.map(row => transcript.entry_of[row]).is_sorted() }
  for row in 1..merged.rows.size {
    entry = transcript.entries[transcript.entry_of[row]]
    expect entry.row == row and entry.content is :line
    expect entry.above[transcript.layout.column[row]]
    expect transcript.layout.said[row] == paths.count(path => path.has(row))
  }

  expect transcript.entries.last()?.below == [false; max_columns]
}

// Moves the runs a lane further out, by adding as many hosts that say something else first.
fn in_a_branch(runs: [List<Key>]) -> List<List<Key>> {
  (usual, other) = (Key(100 + 2 * runs.size), Key(101 + 2 * runs.size))
  List<List<Key>>.filled(runs.size, [usual]) + runs.map(run => List.filled(1, other) + run)
}

// Follows one host down the picture, as a reader would.
fn expect_true_to(transcript: Transcript, host: HostId, path: [RowId]) {
  layout = transcript.layout
  var column: Size = 0, last_said = story.start
  var nearest_in_column = [story.start; max_columns], nearest_in_lane = copy nearest_in_column
  for entry in transcript.entries {
    if entry.content is :line {
      nearest_in_column[layout.column[entry.row]] = entry.row
      nearest_in_lane[lanes.column_of(layout.lane[entry.row])] = entry.row
      if path.has(entry.row) {
        expect layout.column[entry.row] == column
        last_said = entry.row
      }
    } else if entry.content is :turn(turn) and turn.hosts.has(host) {
      expect turn.from == column
      if turn.kind != :rejoin {
        expect nearest_in_column[column] == last_said

        // Nor has its lane, or one nearer to the main one, gone on in the meantime.
        expect nearest_in_lane[..lanes.column_of(layout.lane[last_said]) + 1].all(
          row => transcript.entry_of[row] <= transcript.entry_of[last_said]
        )
      }

      column = turn.to
    }
  }
}

test "a host leaves its lane below the line that it had just said" (seed: u64) {
  var rng = random.new(seed)
  for depth in [0, 0, 0, 0, 0, 0, 1, max_columns - 2] {
    var runs = varied_runs(edit rng)
    varied = runs.size
    for _ in 0..depth { runs = in_a_branch(runs) }
    (merged, transcript) = transcript_of(runs, runs.map(_ => List<u8>()))
    for host in runs.size - varied..runs.size {
      expect_true_to(transcript, host, merged.path(runs[host]))
    }
  }
}
