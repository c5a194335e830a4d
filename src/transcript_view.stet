// Draws the transcript: head counts on the left, then the lanes, and then the lines.
import extra/tui { Frame, Run, Style }
import ./app { App }
import ./story
import ./transcript { Entry }
import ./turns { Turn, TurnKind }
import ./wording { behind_style, faint, lane_color, masked_runs, strong }

const count_width = 6
const lanes_start = 2 * count_width + 2

// The row of keys at the bottom is full at 80 columns, and a second one would shrink the panels.
const more_keys = "r rest  i ignore  I list ignored "

// `left` is how many columns of the text have been scrolled out of sight.
pub fn draw(edit frame: Frame, state: App, left: Size) {
  frame.put(0, 0, "said".pad_start(count_width) + "here".pad_start(count_width), faint)
  frame.put(max(frame.columns - more_keys.size, lanes_start), 0, more_keys, faint)
  entries = state.merge.transcript.entries
  height = max(frame.rows - 1, 0)

  // The cursor rests a third of the way down, so that what follows a fork is in sight.
  top = max(min(state.cursor - height / 3, entries.size - height), 0)
  text_start = lanes_start + 2 * state.merge.transcript.lanes_used
  leader = state.visited_group().map(index => state.merge.groups[index].leader)
  for offset, entry in entries[top..].first_items(height) {
    row = offset + 1
    draw_counts(edit frame, row, state, entry, top + offset == state.cursor)
    draw_lanes(edit frame, row, state, entry)

    // While a group is visited, what it didn't say fades.
    var runs = describe(state, entry)
    if leader is some(host) and not state.merge.hosts_of(entry).has(host) {
      for edit run in runs { run.style = faint }
    }

    // A frame of its own keeps a scrolled line off the lanes.
    var text = Frame((frame.columns - text_start, 1))
    text.put_row(if entry.content is :turn(_) { 0 } else { -left }, 0, runs)
    frame.put_frame(text_start, row, text)
  }
}

fn draw_counts(edit frame: Frame, row: Size, state: App, entry: Entry, is_at_cursor: Bool) {
  var said = "", here = "", here_style = behind_style
  match entry.content {
    :line => {
      said = "{state.merge.transcript.layout.said[entry.row]}"
      stopped = state.merge.transcript.stopped_at[entry.row]
      if stopped > 0 { here = "{stopped}" }
      if state.merge.story.rows[entry.row].next.is_empty() { here_style = strong }
    }
    :unfinished(line) => said = "{line.hosts.size}"
    :turn(_) => {}
  }

  frame.put(0, row, said.pad_start(count_width), Style { bold: true, reverse: is_at_cursor })
  frame.append(here.pad_start(count_width), Style { ..here_style, reverse: is_at_cursor })
  if is_at_cursor { frame.put(0, row, ">", Style { bold: true, reverse: true }) }
}

fn draw_lanes(edit frame: Frame, row: Size, state: App, entry: Entry) {
  for lane in 0..state.merge.transcript.lanes_used {
    if entry.above[lane] and entry.below[lane] {
      frame.put(lanes_start + 2 * lane, row, "│", Style { color: lane_color(lane) })
    }
  }

  lane = state.merge.transcript.layout.column[entry.row]
  match entry.content {
    :line => {
      is_end = state.merge.story.rows[entry.row].next.is_empty()
      mark = if is_end { "■" } else { "●" }
      frame.put(lanes_start + 2 * lane, row, mark, Style { color: lane_color(lane) })
    }
    :unfinished(_) => frame.put(lanes_start + 2 * lane, row, "┆", behind_style)
    :turn(turn) => draw_turn(edit frame, row, entry, turn)
  }
}

fn draw_turn(edit frame: Frame, row: Size, entry: Entry, turn: Turn) {
  (first, last) = (min(turn.from, turn.to), max(turn.from, turn.to))
  for lane in first..=last {
    glyph = junction(entry.above[lane], entry.below[lane], lane > first, lane < last)
    frame.put(lanes_start + 2 * lane, row, glyph, Style { color: lane_color(lane) })
    if lane < last { frame.append("─", Style { color: lane_color(last) }) }
  }
}

table junction(up: Bool, down: Bool, left: Bool, right: Bool) -> Str {
  _     | _     | false | false => "│"
  true  | true  | false | true  => "├"
  true  | true  | true  | false => "┤"
  true  | true  | true  | true  => "┼"
  true  | false | false | true  => "╰"
  true  | false | true  | false => "╯"
  false | true  | false | true  => "╭"
  false | true  | true  | false => "╮"
  _     | _     | _     | _     => "─"
}

fn describe(state: App, entry: Entry) -> List<Run> {
  match entry.content {
    :line if entry.row == story.start => [Run { text: "(start)", style: faint }]
    :line => {
      style = wording.line_style(state.merge.transcript.layout.column[entry.row])
      masked_runs(state.merge.text(state.fleet, entry.row), style)
    }
    :unfinished(line) =>
      masked_runs(line.text, behind_style) + [Run { text: " (unfinished)", style: faint }]
    :turn(turn) => {
      text = "{turn.hosts.size} {verb(turn.kind, turn.hosts.size == 1)}: {wording.some_names(state.fleet, turn.hosts)}"
      [Run { text, style: Style { dim: true, italic: true } }]
    }
  }
}

table verb(kind: TurnKind, is_one: Bool) -> Str {
  :branch | true  => "branches off"
  :branch | false => "branch off"
  :skip   | true  => "skips ahead"
  :skip   | false => "skip ahead"
  :rejoin | true  => "rejoins"
  :rejoin | false => "rejoin"
}
