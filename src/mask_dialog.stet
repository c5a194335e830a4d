// Lets the user change what's masked. Each change applies at once, to all the output so far.
import extra/term_ui as ui
import ./app { App }
import ./masks { Kind, MaskSettings }
import ./patterns { Pattern }
import ./wording { faint }

// `draft` is the pattern that's being typed.
pub data MaskDialog { draft: Text = "" }

// Returns false when the user closes the dialog.
pub fn MaskDialog.show(edit self, edit state: App) -> Bool {
  var settings = copy state.fleet.setup.mask_settings, is_open = true
  ui.dialog("masks", "Details to mask", width: :fixed(60), () => {
    for kind in Kind.all { kind_checkbox(edit settings, kind) }
    settings.patterns.retain(pattern => is_kept(pattern))
    ui.separator()
    if ui.text_input(
      "pattern",
      edit @draft,
      placeholder: "Words to mask, such as pid=* or session *",
    ) {
      if Pattern.of(copy @draft.trim()) is some(pattern) { settings.patterns.push_unique(pattern) }
      @draft.clear()
    }

    ui.label("Tab moves, Space toggles, Enter adds, Esc closes", style: faint)
    if ui.is_pressed(:escape) { is_open = false }
  })

  if settings != state.fleet.setup.mask_settings { state.set_masks(settings) }
  is_open
}

fn kind_checkbox(edit settings: MaskSettings, kind: Kind) {
  var is_masked = settings.kinds.has(kind)
  ui.checkbox(kind.name, "{kind.name.pad_end(10)}{kind.example}", edit is_masked)
  settings.set(kind, is_masked)
}

fn is_kept(pattern: Str) -> Bool {
  var is_checked = true
  ui.checkbox("pattern {pattern}", pattern, edit is_checked)
  is_checked
}
