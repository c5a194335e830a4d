// What a reader can rely on in the merged view. These follow from the claims on Fleet and Merge,
// and are worded without the rules that the code follows, so that they'd catch a mistake in those
// too.
part of merge

// A turn stands between two lines that each of its hosts said one after the other. Where a host
// branches off or skips ahead, the nearest line above in the lane that it leaves is the one that it
// had just said, and no lane to the left of that has gone on either.
pub proof fn turns_stand_where_hosts_turn(merge: Merge, at: Size, host: HostId) {
  spec shown = merge.transcript

  require shown.turn_has(at, host)

  claim host < merge.paths.size
    and shown.entries[at].content is :turn(turn)
    and any step, row in merge.paths[host] {
      last = story.row_before(merge.paths[host], step)
      shown.line_of(last) < at < shown.line_of(row)
        and if turn.kind == :rejoin {
          turn.to == turns.lane_of(shown.layout, row)
        } else {
          turn.from == turns.lane_of(shown.layout, last) and shown.is_nearest_line(last, at)
        }
    }

  transcript.due_turns_are_in_place(shown, merge.story, merge.paths, at, host)
}

// A host that changes lanes, or doesn't say the line that its lane goes on with, is shown turning.
pub proof fn no_turn_is_hidden(merge: Merge, host: HostId, step: Size) {
  require host < merge.paths.size and step < merge.paths[host].size

  spec shown = merge.transcript
  spec last = story.row_before(merge.paths[host], step)
  spec row = merge.paths[host][step]

  require not turns.is_heir(shown.layout, last, row)
    or turns.lane_of(shown.layout, last) != turns.lane_of(shown.layout, row)

  claim any at in shown.line_of(last) + 1..shown.line_of(row) { shown.turn_has(at, host) }

  move = turns.first_move(shown.layout, last, row)
  prove turns.is_due(shown.layout, last, row, move)
    and turns.makes(shown.layout, merge.paths[host], move)
  prove every at in 0..shown.entries.size {
    if shown.shows(at, move) { shown.line_of(last) < at < shown.line_of(row) }
  } by {
    transcript.due_turn_is_in_place(shown, merge.story, merge.paths, at, move, last, row)
  }
}
