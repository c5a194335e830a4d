// What the lists on the screen draw alike.
import extra/tui { Frame }
import ./app { App }
import ./fleet { HostId }
import ./wording { strong }

// The first of `count` items to show in `height` rows, so that `rows_above` of them are above the
// cursor, unless it's near an end.
pub fn first_visible(cursor: Size, count: Size, height: Size, rows_above: Size) -> Size {
  max(min(cursor - rows_above, count - height), 0)
}

// `draw` gets the row from `start` on as a frame of its own, so text that it scrolls sideways stays
// off what's before that.
pub fn clip_row(edit frame: Frame, start: Size, row: Size, draw: fn(edit Frame)) {
  var part = Frame((frame.columns - start, 1))
  draw(edit part)
  frame.put_frame(start, row, part)
}

fn is_marked(state: App, host: HostId) -> Bool { state.marked.has(state.fleet.hosts[host].name) }

// Adds a star after what was last drawn, if there are some hosts and they're all marked.
pub fn append_star(edit frame: Frame, state: App, hosts: [HostId]) {
  if not hosts.is_empty() and hosts.all(host => is_marked(state, host)) {
    frame.append("*", strong)
  }
}

// A host's name, after a star if it's marked, or else after `no_star`.
pub fn starred_name(state: App, host: HostId, no_star: Str = "") -> Text {
  "{if is_marked(state, host) { "*" } else { no_star }}{state.fleet.hosts[host].name}"
}
