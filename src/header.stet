// The top row of the screen: the counts, and a hint on the right.
import extra/term_ui as ui
import extra/tui { Run }
import ./app { App }
import ./wording { behind_style, faint, host_count, line_count, strong }

pub fn show(state: App, hint: Str) {
  counts = host_counts(state)
  ignored = state.merge.ignored_count(state.fleet)
  ui.with_size(height: :fixed(1), (columns, _) => {
    if ignored == 0 { return keep_hint_whole(counts, hint) }

    // With ignored lines, the counts can need the whole row.
    keep_counts_whole(counts + [Run { text: ", {line_count(ignored)} ignored" }], hint, columns)
  })
}

fn host_counts(state: App) -> List<Run> {
  behind = state.merge.hosts_where(host => state.merge.is_behind(host)).size
  done = state.merge.is_done.count(is_done => is_done)
  groups = state.merge.groups.size.with_noun("group", "groups")
  [
    Run { text: " {host_count(state.fleet.hosts.size)} in {groups}", style: strong },
    Run { text: if state.fleet.setup.done_rules.is_empty() { "" } else { ", {done} done" } },
    Run { text: if behind > 0 { ", {behind} behind" } else { "" }, style: behind_style },
    Run { text: if state.marked.is_empty() { "" } else { ", {state.marked.size} marked" } },
  ]
}

// The counts are cut short if both don't fit.
fn keep_hint_whole(counts: [Run], hint: Str) {
  ui.row(() => {
    ui.styled_text(counts, wraps: false, width: :fill)
    ui.label(hint, style: faint, align: :right)
  })
}

// The hint gets what room is left, if there is any.
fn keep_counts_whole(counts: [Run], hint: Str, columns: Int) {
  gap = 1
  ui.row(gap: gap, () => {
    ui.styled_text(counts, wraps: false, width: :fit)
    if counts.sum(run => run.text.size) + gap < columns {
      ui.label(hint, style: faint, align: :right, width: :fill)
    }
  })
}
