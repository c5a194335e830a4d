// What the screen shows, and what each key does.
import extra/term_ui as ui
import extra/tui { Style }
import ./app { App }
import ./header
import ./ignored_list { IgnoredList }
import ./keys
import ./mask_dialog { MaskDialog }
import ./original_view { Reader }
import ./panels
import ./rule_dialog { RuleDialog }
import ./saving
import ./transcript_view
import ./wording { host_count, strong }

const max_panel_rows = 12

pub data Screen {
  app: App,
  out: Path,                     // the folder to save in
  warnings: List<Text> = [],     // about the folder
  notice: Text = "",             // about the last key
  left: Size = 0,                // how far the lines are scrolled sideways
  reader: Reader? = none,        // shown in place of the transcript
  ignored: IgnoredList? = none,  // and so is this
  mask_dialog: MaskDialog? = none,
  rule_dialog: RuleDialog? = none,
}

// This runs again after every key or timer, so change the state only inside a handler.
pub fn show(edit screen: Screen) {
  ui.intercept_keys(_ => {
    screen.notice.clear()
    false
  })

  if edit screen.reader is some(reader) {
    reader.show(screen.app, screen.out, edit screen.notice)
    if ui.is_pressed(:escape, help: "back") or ui.is_pressed(:enter) { screen.reader = none }
  } else if edit screen.ignored is some(list) {
    header.show(screen.app, "")
    list.show(edit screen.app, edit screen.notice)
    if ui.is_pressed(:char('w'), help: "save rules") {
      screen.notice = save_rules(screen.app, screen.out)
    }

    if ui.is_pressed(:escape, help: "back") { screen.ignored = none }
  } else {
    merged_view(edit screen)
  }

  warnings(screen.warnings)
  if not screen.notice.is_empty() { ui.label(screen.notice, style: strong) }
  if ui.is_pressed(:char('q'), help: "quit") { ui.quit() }
  ui.key_help()
}

fn merged_view(edit screen: Screen) {
  header.show(screen.app, if screen.app.is_following() { "following " } else { "End to follow " })
  ui.with_size((_, rows) => {
    panel_rows = min(rows / 3 + 1, max_panel_rows)
    ui.canvas((edit frame) => transcript_view.draw(edit frame, screen.app, screen.left))
    panels.show(screen.app, panel_rows)
    movement_keys(edit screen, max(rows - panel_rows - 2, 1))
  })

  visiting_keys(edit screen)
  saving_keys(edit screen)
  if ui.is_pressed(:enter, help: "original") { screen.reader = Reader.open(screen.app) }
  if ui.is_pressed(:char('m'), help: "masks") { screen.mask_dialog = MaskDialog {} }
  if edit screen.mask_dialog is some(dialog) and not dialog.show(edit screen.app) {
    screen.mask_dialog = none
  }

  ignoring_keys(edit screen)
}

fn movement_keys(edit screen: Screen, page: Int) {
  keys.scroll_sideways(edit screen.left)
  movement = keys.movement(page) else return
  match movement {
    :by(entries) => screen.app.move_to(screen.app.cursor + entries)
    :top => screen.app.move_to(0)
    :end => screen.app.follow()
  }
}

fn visiting_keys(edit screen: Screen) {
  if keys.direction('n', 'N', "group") is some(direction) { screen.app.visit_group(direction) }
  if keys.direction('b', 'B', "behind") is some(direction)
      and not screen.app.visit_waiting(direction) {
    screen.notice = "No host is behind."
  }

  if keys.direction('f', 'F', "fork") is some(direction) and not screen.app.visit_fork(direction) {
    screen.notice = "The transcript has no forks."
  }

  // The transcript's heading lists this key.
  if ui.is_pressed(:char('r')) {
    if not screen.app.visit_rest() {
      screen.notice = "r needs --done, with a rule for the last line of a good run."
    } else if screen.app.chosen().is_empty() {
      screen.notice = "Every host is done."
    }
  }

  if ui.is_pressed(:escape) { screen.app.end_visit() }
}

// The transcript's heading lists these keys.
fn ignoring_keys(edit screen: Screen) {
  if ui.is_pressed(:char('i')) {
    screen.rule_dialog = RuleDialog.open(screen.app)
    if screen.rule_dialog is none { screen.notice = "There's nothing to ignore here." }
  }

  if ui.is_pressed(:char('I')) { screen.ignored = IgnoredList() }
  if edit screen.rule_dialog is some(dialog)
      and not dialog.show(edit screen.app, edit screen.notice) {
    screen.rule_dialog = none
  }
}

fn saving_keys(edit screen: Screen) {
  if ui.is_pressed(:char(' '), help: "mark") { screen.app.toggle_marks() }
  if ui.is_pressed(:char('u')) { screen.app.clear_marks() }
  if ui.is_pressed(:char('s'), help: "save") { screen.notice = save_hosts(edit screen) }
}

// Returns what to tell the user. After a failure the marks stay, for another try.
fn save_hosts(edit screen: Screen) -> Text {
  claim before saving.save_hosts(_, names) { names == (old screen).app.names_to_save() }
  claim saving.save_hosts.calls.size <= 1
  claim if saving.save_hosts returned _ {
    screen.app.marked.is_empty()
  } else {
    identical(screen.app.marked, old screen.app.marked)
  }

  // While the rest are chosen, no host misses its second attempt without a word.
  claim if saving.save_hosts returned _ and (old screen).app.visit == :rest {
    missed = (old screen).app.count_not_done_outside((old screen).app.names_to_save())
    missed == 0 or result.starts_with("Careful: left out {missed} not done.")
  }

  names = screen.app.names_to_save()
  if names.is_empty() { return "No host is chosen." }
  path = saving.save_hosts(screen.out, names) catch e { return "Not saved: {e.unquoted()}" }
  left_out = if screen.app.visit is :rest { screen.app.count_not_done_outside(names) } else { 0 }
  screen.app.clear_marks()
  saved = "Saved {host_count(names.size)} in {path}"

  // The count comes first, since a long path is cut off at the edge of the screen.
  if left_out > 0 { "Careful: left out {left_out} not done. {saved}" } else { saved }
}

// Returns what to tell the user.
fn save_rules(state: App, out: Path) -> Text {
  claim before saving.save_rules(_, saved) { identical(saved, state.fleet.setup) }

  path = saving.save_rules(out, state.fleet.setup) catch e { return "Not saved: {e.unquoted()}" }
  "Saved the rules and masks in {path}"
}

fn warnings(all: [Text]) {
  first = all.first() else return
  count = if all.size > 1 { "{all.size} warnings, such as" } else { "Warning" }
  ui.label("{count}: {first}", style: Style { color: :red })
}
