// Text and styles that several parts of the screen share.
import extra/tui { Color, Run, Style }
import ./fleet { Fleet, HostId }
import ./tallies { Tally }

pub const faint = Style { dim: true }
pub const strong = Style { bold: true }

// Being behind has a color of its own, which no branch has.
pub const behind_style = Style { color: :cyan }

pub table column_color(column: Size) -> Color {
  0    => :green
  1    => :yellow
  2    => :red
  else => :magenta
}

pub fn line_style(column: Size) -> Style {
  Style { color: if column == 0 { :usual } else { column_color(column) } }
}

pub fn host_count(count: Int) -> Text { count.with_noun("host", "hosts") }

pub fn line_count(count: Int) -> Text { count.with_noun("line", "lines") }

pub fn lines_on_hosts(tally: Tally) -> Text {
  "{line_count(tally.lines)} on {host_count(tally.hosts.size)}"
}

// The first few names.
pub fn some_names(hosts: Fleet, ids: [HostId]) -> Text {
  shown = ids.first_items(4)
  names = shown.map(id => copy hosts.hosts[id].name).join(" ")
  if shown.size < ids.size { "{names} and {ids.size - shown.size} more" } else { names }
}

// A masked line, with its labels set apart from what the hosts wrote.
pub fn masked_runs(masked: [u8], style: Style) -> List<Run> {
  text = masked.utf8_lossy()
  var runs = List<Run>(), rest = text[..]
  while rest.cut_text("‹") is (before, some(opened))
      and opened.cut_text("›") is (label, some(after)) {
    runs.push(Run { text: before, style })
    runs.push(Run { text: "‹{label}›", style: Style { ..style, dim: true, italic: true } })
    rest = after
  }

  runs.push(Run { text: rest, style })
  runs
}
