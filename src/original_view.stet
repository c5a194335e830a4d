// Shows one host's own output, as recovered from the merged transcript.
import extra/term_ui as ui
import extra/tui { Frame, Run }
import ./app { App }
import ./fleet { HostId }
import ./keys
import ./lists
import ./saving
import ./wording { behind_style, faint, strong }

const number_width = 7
const ignored_sign = "~"

// The names of the hosts that were chosen, and which of them is shown.
pub type Reader { names: List<Text>, shown: Size = 0, top: Size = 0, left: Size = 0 }

// Opens on the first chosen host, near the cursor. Returns none if no host is chosen.
pub fn Reader.open(state: App) -> Reader? {
  var reader = Reader { names: state.chosen_names() }
  if reader.names.is_empty() { return none }
  reader.scroll_to_cursor(state)
  reader
}

// A host's file may have been removed since the reader opened.
fn Reader.host(self, state: App) -> HostId? { state.fleet.find(@names[@shown]) }

fn Reader.scroll_to_cursor(edit self, state: App) {
  host = @host(state) else return
  lines_above = 3
  @top = max(state.merge.lines_up_to(host, state.entry().row) - 1 - lines_above, 0)
}

fn Reader.title(self, state: App) -> Text {
  title = " {@names[@shown]} as it wrote it ({@shown + 1} of {@names.size} chosen)"
  has_ignored =
    @host(state) is some(host) and state.merge.paths[host].size < state.fleet.hosts[host].keys.size
  if has_ignored { "{title}, with {ignored_sign} beside ignored lines" } else { title }
}

pub fn Reader.show(edit self, state: App, out: Path, edit notice: Text) {
  ui.label(@title(state), style: strong)
  if keys.direction('n', 'N', "next host") is some(direction) {
    @shown = app.step_round(@shown, @names.size, direction)
    @scroll_to_cursor(state)
  }

  host = @host(state) else return ui.column(height: :fill, () => ui.label(" Its file is gone."))
  ui.with_size((_, rows) => {
    last_top = max(line_count(state, host) - rows, 0)
    top = min(@top, last_top)
    ui.canvas((edit frame) => draw(edit frame, state, host, top, @left))
    if keys.movement(max(rows - 1, 1)) is some(movement) {
      @top = match movement {
        :by(lines) => (top + lines).clamp(0, last_top)
        :top => 0
        :end => Size.largest()  // It stays at the end as the output grows.
      }
    }
  })

  keys.scroll_sideways(edit @left)
  if ui.is_pressed(:char('s'), help: "save an exact copy") { notice = save(state, host, out) }
}

fn save(state: App, host: HostId, out: Path) -> Text {
  // The copy has every byte that the host wrote, under that host's name.
  claim before saving.save_output(_, saved_name, output) {
    saved_name == state.fleet.hosts[host].name and output == state.fleet.hosts[host].output()
  }

  name = state.fleet.hosts[host].name
  path = saving.save_output(out, name, state.merge.original(state.fleet, host)) catch e {
    return "Not saved: {e.unquoted()}"
  }

  "Saved the output of {name} in {path}"
}

fn line_count(state: App, host: HostId) -> Size {
  state.fleet.hosts[host].keys.size
    + if state.fleet.hosts[host].unfinished.is_empty() { 0 } else { 1 }
}

fn draw(edit frame: Frame, state: App, host: HostId, top: Size, left: Size) {
  for line in top..min(top + frame.rows, line_count(state, host)) {
    (sign, run) = describe(state, host, line)
    frame.put(0, line - top, sign + "{line + 1}".pad_start(number_width - sign.size), faint)
    lists.clip_row(edit frame, number_width + 1, line - top, (edit part) => {
      // `put_row` would drop a control character such as a form feed from the line's end.
      part.put(-left, 0, run.text, run.style)
    })
  }
}

// The sign beside a line, and its text, which has the color of its branch.
fn describe(state: App, host: HostId, line: Size) -> (Str, Run) {
  if line == state.fleet.hosts[host].keys.size {
    return ("", Run { text: visible(state.fleet.hosts[host].unfinished), style: behind_style })
  }

  text = visible(state.merge.original_line(state.fleet, host, line))
  row = state.merge.row_of(host, line) else return (ignored_sign, Run { text, style: faint })
  ("", Run { text, style: wording.line_style(state.merge.transcript.layout.column[row]) })
}

fn visible(line: [u8]) -> Text { line.utf8_lossy().replace("\r", "␍").replace("\x1b", "␛") }
