// Lets the user edit a rule for the line at the cursor, and see what it would ignore.
import extra/term_ui as ui
import extra/tui { Style }
import ./app { App }
import ./rules { Rule }
import ./story
import ./tallies { Tally }
import ./wording { faint }

// What a rule would ignore as of one `App.revision`. It's kept, since it has to try every phrase.
type Preview { rule: Rule, revision: Int, tally: Tally }

// `draft` is the rule that's being typed.
pub type RuleDialog { draft: Text, preview: Preview? = none }

// Returns none unless the cursor is on a whole line, or on a branch that leads to one.
pub fn RuleDialog.open(state: App) -> RuleDialog? {
  entry = state.entry()
  match entry.kind() {
    :line | :turn(:branch) if entry.row != story.start => RuleDialog {
      draft: rules.exactly(state.merge.text(state.fleet, entry.row)),
    }
    else => none
  }
}

// Returns false when the user closes the dialog.
pub fn RuleDialog.show(edit self, edit state: App, edit notice: Text) -> Bool {
  var is_open = true
  ui.dialog("rule", "Ignore the lines that match", width: :percent(95), () => {
    is_entered = ui.text_input("draft", edit @draft, placeholder: "(blank lines)", max_rows: 4)
    {
      rule = Rule.parse(@draft)
      ui.label("This would also ignore {wording.lines_on_hosts(@tally(state, rule))}.")
      if is_entered {
        if not state.add_ignore_rule(rule) { notice = "That rule is already there." }
        is_open = false
      }
    } catch e {
      ui.label("Refused: {e.message(:ignore)}.", style: Style { color: :red })
    }

    ui.label(`* is any text, ? is one character, \ makes the next one plain`, style: faint)
    ui.label("Enter adds the rule, Esc adds nothing", style: faint)
    if ui.is_pressed(:escape) { is_open = false }
  })

  is_open
}

fn RuleDialog.tally(edit self, state: App, rule: Rule) -> Tally {
  if @preview is some(known) and known.rule == rule and known.revision == state.revision {
    return known.tally
  }

  tally = tallies.preview(state.fleet, rule)
  @preview = Preview { rule, revision: state.revision, tally }
  tally
}
