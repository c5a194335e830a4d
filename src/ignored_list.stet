// Lists the rules and the texts that each hides, since one that's too wide could hide an error.
import extra/term_ui as ui
import extra/tui { Frame, Run, Style }
import ./app { App }
import ./fleet { HostId }
import ./keys
import ./lists
import ./rules { Rule }
import ./tallies { Item }
import ./wording { faint, masked_runs, strong }

const count_width = 6
const text_start = count_width + 3

// `items` are as of this `App.revision`. They move as output arrives, so the cursor holds on to the
// `rule` and the `text` that it was on.
pub type IgnoredList {
  items: List<Item> = [],
  revision: Int? = none,
  cursor: Size = 0,
  rule: Size = 0,
  text: List<u8>? = none,
  left: Size = 0,
}

pub fn IgnoredList.new() -> IgnoredList { IgnoredList {} }

fn IgnoredList.refresh(edit self, state: App) {
  if @revision == state.revision { return }
  @revision = state.revision
  @items = tallies.list_ignored(state.fleet)
  texts = state.fleet.phrases.texts
  rule = min(@rule, state.fleet.setup.ignore_rules.size - 1)
  @move_to(
    state,
    @items.find_where(item => item.key is some(key) and @text == texts[key])
      else @items.find_where(item => item.rule == rule)
      else 0,
  )
}

// Moves the cursor as near as it can go.
fn IgnoredList.move_to(edit self, state: App, position: Int) {
  if @items.is_empty() { return }
  @cursor = position.clamp(0, @items.size - 1)
  @rule = @items[@cursor].rule
  @text = @items[@cursor].key.map(key => copy state.fleet.phrases.texts[key])
}

pub fn IgnoredList.show(edit self, edit state: App, edit notice: Text) {
  @refresh(state)
  if @items.is_empty() {
    missing = if state.fleet.setup.done_rules.is_empty() { "rules" } else { "rules for ignoring" }
    return ui.column(
      height: :fill,
      () => ui.label(" There are no {missing}. To add one, go back and press i on a line."),
    )
  }

  ui.label(" hosts   each rule, and the texts that it hides", style: faint)
  ui.with_size((_, rows) => {
    ui.canvas((edit frame) => @draw(edit frame, state))
    if keys.movement(max(rows - 1, 1)) is some(movement) {
      @move_to(state, match movement {
        :by(items) => @cursor + items
        :top => 0
        :end => @items.size - 1
      })
    }
  })

  keys.scroll_sideways(edit @left)
  if ui.is_pressed(:char(' '), help: "mark") { state.toggle_marks_of(@items[@cursor].tally.hosts) }
  if ui.is_pressed(:char('d'), help: "remove the rule") {
    rule = copy state.fleet.setup.ignore_rules[@rule]
    state.remove_ignore_rule(rule)
    notice = "Removed the rule {quoted(rule)}"
  }
}

// Quotes show where a rule's leading spaces begin, and that it's empty.
fn quoted(rule: Rule) -> Text { "'{rule.text}'" }

fn IgnoredList.draw(self, edit frame: Frame, state: App) {
  top = lists.first_visible(@cursor, @items.size, frame.rows, rows_above: frame.rows / 2)
  for row, item in @items[top..].first_items(frame.rows) {
    is_at_cursor = top + row == @cursor
    hosts = item.tally.hosts
    count = if item.key is none { "" } else { "{hosts.size}" }
    style = Style { bold: true, reverse: is_at_cursor }
    frame.put(0, row, if is_at_cursor { ">" } else { " " }, style)
    frame.append(count.pad_start(count_width - 1), style)
    lists.append_star(edit frame, state, hosts)
    lists.clip_row(edit frame, text_start, row, (edit part) => {
      part.put_row(-@left, 0, describe(state, item, part.columns + @left))
    })
  }
}

// A text is followed by as many names as fit in `width`.
fn describe(state: App, item: Item, width: Int) -> List<Run> {
  key = item.key else {
    rule = quoted(state.fleet.setup.ignore_rules[item.rule])
    return [Run { text: "{wording.lines_on_hosts(item.tally)} by {rule}", style: strong }]
  }

  masked = state.fleet.phrases.texts[key]
  var runs = if masked.is_empty() {
    [Run { text: "(blank)", style: faint }]
  } else {
    masked_runs(masked, Style {})
  }

  room = width - tui.display_width(runs.map(run => run.text[..]).join(""))
  runs.push(Run { text: names_within(state, item.tally.hosts, room), style: faint })
  runs
}

fn names_within(state: App, hosts: [HostId], width: Int) -> Text {
  var names = " "
  for host in hosts {
    longer = "{names} {lists.starred_name(state, host)}"
    if tui.display_width(longer) > width { break }
    names = longer
  }

  names
}
