// Draws the transcript: head counts on the left, then the graph in its columns, and then the lines.
import extra/tui { Frame, Run, Style }
import ./app { App }
import ./lists
import ./story
import ./transcript { Entry }
import ./turns { Turn, TurnKind }
import ./wording { behind_style, faint, column_color, masked_runs, strong }

const count_width = 6
const graph_start = 2 * count_width + 2

// Where a column of the graph starts on the screen.
fn cell_of(column: Size) -> Size { graph_start + 2 * column }

// The row of keys at the bottom is full at 80 columns, and a second one would shrink the panels.
const more_keys = "r rest  i ignore  I list ignored "

// `left` is how far the text is scrolled sideways.
pub fn draw(edit frame: Frame, state: App, left: Size) {
  frame.put(0, 0, "said".pad_start(count_width) + "here".pad_start(count_width), faint)
  frame.put(max(frame.columns - more_keys.size, graph_start), 0, more_keys, faint)
  entries = state.merge.transcript.entries
  height = max(frame.rows - 1, 0)

  // The cursor rests a third of the way down, so that what follows a fork is in sight.
  top = lists.first_visible(state.cursor, entries.size, height, rows_above: height / 3)
  text_start = cell_of(state.merge.transcript.columns_used)
  leader = state.visited_group().map(index => state.merge.groups[index].leader)
  for offset, entry in entries[top..].first_items(height) {
    row = offset + 1
    draw_counts(edit frame, row, state, entry, top + offset == state.cursor)
    draw_graph(edit frame, row, state, entry)

    // While a group is visited, what it didn't say fades.
    var runs = describe(state, entry)
    if leader is some(host) and not state.merge.hosts_of(entry).has(host) {
      for edit run in runs { run.style = faint }
    }

    scroll = if entry.content is :turn(_) { 0 } else { left }
    lists.clip_row(edit frame, text_start, row, (edit part) => part.put_row(-scroll, 0, runs))
  }
}

fn draw_counts(edit frame: Frame, row: Size, state: App, entry: Entry, is_at_cursor: Bool) {
  var said = "", here = "", here_style = behind_style
  match entry.content {
    :line => {
      said = "{state.merge.transcript.layout.said[entry.row]}"
      stopped = state.merge.transcript.stopped_at[entry.row]
      if stopped > 0 { here = "{stopped}" }
      if state.merge.story.rows[entry.row].next.is_empty() { here_style = strong }
    }
    :unfinished(line) => said = "{line.hosts.size}"
    :turn(_) => {}
  }

  frame.put(0, row, said.pad_start(count_width), Style { bold: true, reverse: is_at_cursor })
  frame.append(here.pad_start(count_width), Style { ..here_style, reverse: is_at_cursor })
  if is_at_cursor { frame.put(0, row, ">", Style { bold: true, reverse: true }) }
}

fn draw_graph(edit frame: Frame, row: Size, state: App, entry: Entry) {
  for column in 0..state.merge.transcript.columns_used {
    if entry.above[column] and entry.below[column] {
      frame.put(cell_of(column), row, "│", Style { color: column_color(column) })
    }
  }

  column = state.merge.transcript.layout.column[entry.row]
  match entry.content {
    :line => {
      is_end = state.merge.story.rows[entry.row].next.is_empty()
      mark = if is_end { "■" } else { "●" }
      frame.put(cell_of(column), row, mark, Style { color: column_color(column) })
    }
    :unfinished(_) => frame.put(cell_of(column), row, "┆", behind_style)
    :turn(turn) => draw_turn(edit frame, row, entry, turn)
  }
}

fn draw_turn(edit frame: Frame, row: Size, entry: Entry, turn: Turn) {
  (first, last) = (min(turn.from, turn.to), max(turn.from, turn.to))
  for column in first..=last {
    glyph = junction(entry.above[column], entry.below[column], column > first, column < last)
    frame.put(cell_of(column), row, glyph, Style { color: column_color(column) })
    if column < last { frame.append("─", Style { color: column_color(last) }) }
  }
}

table junction(up: Bool, down: Bool, left: Bool, right: Bool) -> Str {
  _     | _     | false | false => "│"
  true  | true  | false | true  => "├"
  true  | true  | true  | false => "┤"
  true  | true  | true  | true  => "┼"
  true  | false | false | true  => "╰"
  true  | false | true  | false => "╯"
  false | true  | false | true  => "╭"
  false | true  | true  | false => "╮"
  _     | _     | _     | _     => "─"
}

fn describe(state: App, entry: Entry) -> List<Run> {
  match entry.content {
    :line if entry.row == story.start => [Run { text: "(start)", style: faint }]
    :line => {
      style = wording.line_style(state.merge.transcript.layout.column[entry.row])
      masked_runs(state.merge.text(state.fleet, entry.row), style)
    }
    :unfinished(line) =>
      masked_runs(line.text, behind_style) + [Run { text: " (unfinished)", style: faint }]
    :turn(turn) => {
      text = "{turn.hosts.size} {verb(turn.kind, turn.hosts.size == 1)}: {wording.some_names(state.fleet, turn.hosts)}"
      [Run { text, style: Style { dim: true, italic: true } }]
    }
  }
}

table verb(kind: TurnKind, is_one: Bool) -> Str {
  :branch | true  => "branches off"
  :branch | false => "branch off"
  :skip   | true  => "skips ahead"
  :skip   | false => "skip ahead"
  :rejoin | true  => "rejoins"
  :rejoin | false => "rejoin"
}
