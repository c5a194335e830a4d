// The two panels below the transcript: every group, and the hosts that are chosen.
import extra/term_ui as ui
import extra/tui { Frame, Run, Style }
import ./app { App }
import ./fleet { HostId }
import ./lists
import ./masks
import ./story
import ./transcript { last_row }
import ./wording { behind_style, faint, host_count, column_color, masked_runs, strong }

pub fn show(state: App, rows: Size) {
  chosen = state.chosen()
  ui.row(height: :fixed(rows), () => {
    ui.panel("Groups, smallest first", width: :fill, () => {
      ui.canvas((edit frame) => draw_groups(edit frame, state))
    })

    ui.panel(title(state, chosen), width: :fill, () => {
      ui.canvas((edit frame) => draw_hosts(edit frame, state, chosen))
    })
  })
}

fn title(state: App, chosen: [HostId]) -> Text {
  there = state.visited().size
  picked = state.picked_count()
  is_all = chosen.size == there
  count = if is_all { host_count(there) } else { "{chosen.size} of {there}" }
  match state.visit {
    :entry => "Chosen: {count} on this line"
    :waiting => "Chosen: {count} waiting here"
    :group if is_all => "Chosen: the group of {count}"
    :group => "Chosen: {count} in the group"
    :rest if is_all and there < picked => "Chosen: {there} of {picked}, {picked - there} finished"
    :rest => "Chosen: {count} not done"
    :nobody => "The chosen hosts restarted or left"
  }
}

fn draw_groups(edit frame: Frame, state: App) {
  order = state.merge.smallest_first()
  visited = order.find_where(group => state.visited_group() == group)
  top = lists.first_visible(visited else 0, order.size, frame.rows, rows_above: frame.rows / 2)
  for row, group in order[top..].first_items(frame.rows) {
    is_visited = visited == top + row
    members = state.merge.groups[group].members
    size = "{members.size}".pad_start(4)
    frame.put(0, row, if is_visited { ">{size}" } else { " {size}" }, Style {
      bold: true,
      reverse: is_visited,
    })

    lists.append_star(edit frame, state, members)
    frame.put_row(7, row, describe_group(state, group))
  }
}

// A group's color and mark say whether it has rejoined the main lane.
fn describe_group(state: App, group: Size) -> List<Run> {
  line = state.merge.departures[group]
    else return [Run { text: "● the main group", style: Style { color: column_color(0) } }]
  layout = state.merge.transcript.layout
  path = state.merge.paths[state.merge.groups[group].leader]
  (before, row) = (last_row(path[..line]), path[line])
  has_rejoined = layout.lane[last_row(path)] == 0
  style = Style { color: if has_rejoined { :usual } else { column_color(1) } }

  var lead = ""
  if not state.merge.paths[state.merge.groups[0].leader].starts_with(path[..line]) {
    lead.add("also ")
  }

  if layout.lane[row] <= layout.lane[before] and layout.heir[before] != row {
    lead.add("skips to ")
  }

  [Run { text: if has_rejoined { "╯ " } else { "■ " }, style }, Run { text: lead, style: faint }]
    + masked_runs(state.merge.text(state.fleet, row), style)
}

fn draw_hosts(edit frame: Frame, state: App, chosen: [HostId]) {
  shown =
    chosen.first_items(if chosen.size > frame.rows { max(frame.rows - 1, 0) } else { frame.rows })
  name_width = shown.map(host => tui.display_width(state.fleet.hosts[host].name)).max() else 0
  for row, host in shown {
    frame.put(0, row, lists.starred_name(state, host, no_star: " "), strong)
    frame.put_row(name_width + 2, row, [own_words(state, host)])
  }

  if shown.size < chosen.size {
    frame.put(1, shown.size, "and {chosen.size - shown.size} more", faint)
  }
}

// What the host itself wrote at the cursor, or last of all if it's among the rest.
fn own_words(state: App, host: HostId) -> Run {
  end = last_row(state.merge.paths[host])
  row = if state.visit is :rest { end } else { state.entry().row }
  is_after_line = state.visit is :waiting | :rest or state.entry().content is :unfinished(_)
  if is_after_line and row == end and state.merge.is_mid_line[host] {
    return Run { text: masks.as_drawn(state.fleet.hosts[host].unfinished), style: behind_style }
  }

  if row == story.start or not state.merge.has_said(host, row) { return Run { text: "" } }

  line = state.merge.lines_up_to(host, row) - 1
  Run { text: masks.as_drawn(state.merge.original_line(state.fleet, host, line)) }
}
