// Keys that mean the same on every screen.
import extra/term_ui as ui
import ./app { Direction }

const sideways_step = 16

pub type Movement = by(Int) | top | end

pub fn movement(page: Int) -> Movement? {
  if ui.is_pressed(:up) or ui.is_pressed(:char('k')) { return :by(-1) }
  if ui.is_pressed(:down) or ui.is_pressed(:char('j')) { return :by(1) }
  if ui.is_pressed(:page_up) { return :by(-page) }
  if ui.is_pressed(:page_down) { return :by(page) }
  if ui.is_pressed(:home) or ui.is_pressed(:char('g')) { return :top }
  if ui.is_pressed(:end) or ui.is_pressed(:char('G')) { :end } else { none }
}

pub fn scroll_sideways(edit left: Size) {
  if ui.is_pressed(:left) { left = max(left - sideways_step, 0) }
  if ui.is_pressed(:right) { left += sideways_step }
}

pub fn direction(forward: Char, back: Char, help: Str) -> Direction? {
  if ui.is_pressed(:char(forward), help: help) { return :forward }
  if ui.is_pressed(:char(back)) { :back } else { none }
}
