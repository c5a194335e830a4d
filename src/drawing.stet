// Works out what a terminal would show of a line.
//
// A line goes through `silent_codes`, `colors_and_erasures` and `last_version` in that order, and
// each is given what the one before has left. Each list of spans is in order.
import ./masking { Span }

// There's nothing to see in these.
pub const spaces = ascii_set(" \t\r")

const silent_starts = ascii_set("\x07\x0e\x0f\x1b")

// The codes that neither draw nor erase: the bell, a shift of character set, saving or restoring
// the cursor, the keypad's mode, and a window title or a link.
pub fn silent_codes(line: [u8]) -> List<Span> {
  from constants

  var codes = List<Span>(), at: Size = 0, can_title_end = true
  while line[at..].find_in(silent_starts) is some(offset) {
    start = at + offset
    at = start + 1
    if line[start] == 0x1b {
      match line.get(at) {
        some('7' | '8' | '=' | '>') => at += 1
        some(']') if can_title_end => at = title_end(line, at) else {
          // No later one ends either, so don't search the line again for each.
          can_title_end = false
          continue
        }
        else => continue
      }
    }

    codes.push(Span { start, end: at, label: "" })
  }

  codes
}

fn title_end(line: [u8], start: Size) -> Size? {
  for at in start..line.size {
    if line[at] == 0x07 or line[at - 1..=at] == "\x1b\\" { return at + 1 }
  }

  none
}

// The end of the control sequence that starts here, such as one that sets a color.
pub fn control_sequence(line: [u8], at: Size) -> Size? {
  if line[at..].starts_with("\x1b(B") { return at + 3 }
  if not line[at..].starts_with("\x1b[") { return none }
  var end = at + 2
  while line.get(end) is some(0x20..=0x3f) { end += 1 }
  if line.get(end) is some(0x40..=0x7e) { end + 1 } else { none }
}

expect control_sequence("\x1b[1;31mred", 0) == 7 and control_sequence("\x1b[1", 0) is none

// What a piece of a line does.
type Effect =
  | text
  | color
  | go_back
  | backspace
  | erase_line
  | erase_ahead
  | other_erasure  // such as \e[1K, which blanks the line up to the cursor
  | other

fn effect_of(sequence: [u8]) -> Effect {
  match sequence[1..] {
    "[G" | "[0G" | "[1G" => :go_back
    "[2K" => :erase_line
    "[K" | "[0K" => :erase_ahead
    "(B" => :color  // This is part of xterm's color reset.
    else => match sequence.last() {
      some('m') => :color
      some('K') => :other_erasure
      else => :other
    }
  }
}

// The code that starts here, if one does, and its end.
inline fn code_at(line: [u8], at: Size) -> (Effect, Size)? {
  match line[at] {
    '\r' => (:go_back, at + 1)
    0x08 => (:backspace, at + 1)
    0x1b if control_sequence(line, at) is some(end) => (effect_of(line[at..end]), end)
    else => none
  }
}

const code_starts = ascii_set("\r\x08\x1b")

// The code or the text that starts here, and its end.
fn piece_at(line: [u8], at: Size) -> (Effect, Size) {
  code_at(line, at)
    else (:text, at + 1 + (line[at + 1..].find_in(code_starts) else line.size - at - 1))
}

// Where the line has some text, with no code inside it.
type DrawnText { start: Size, end: Size }

// The colors, and all that's taken back or erased, with the codes that do it. A return isn't among
// them, since what's before it still shows unless something is drawn after it.
pub fn colors_and_erasures(line: [u8]) -> List<Span> {
  from constants

  var spans = List<Span>(), at: Size = 0
  if not line.has(0x1b) and not line.has(0x08) { return spans }

  // The text that has been drawn since the last return, and is still there.
  var drawn = List<DrawnText>()
  while at < line.size {
    (effect, end) = piece_at(line, at)
    match effect {
      :text => drawn.push(DrawnText { start: at, end })
      // What such an erasure blanks isn't followed, so it stays in the text. But like a color, the
      // code leaves the cursor where it is, so it mustn't part two words.
      :color | :other_erasure => cover(edit spans, at, end)
      :go_back => drawn.clear()
      :backspace => cover(edit spans, take_back(edit drawn, line) else at, end)
      :erase_line => {
        drawn.clear()
        cover(edit spans, 0, end)
      }
      :erase_ahead => cover(edit spans, if drawn.is_empty() { 0 } else { at }, end)
      :other => {}  // It may move the cursor, so it stays in the line to part two words.
    }

    at = end
  }

  spans
}

// Adds a span that ends after the others, and takes in those that it reaches.
fn cover(edit spans: List<Span>, start: Size, end: Size) {
  var joined = start
  while spans.last() is some(last) and last.end >= joined {
    joined = min(joined, last.start)
    _ = spans.pop()
  }

  spans.push(Span { start: joined, end, label: "" })
}

// Removes the last character that's drawn, if there is one, and returns where it started.
fn take_back(edit drawn: List<DrawnText>, line: [u8]) -> Size? {
  last = try drawn.pop()
  start = last.end - last_char_size(line[last.start..last.end])
  if start > last.start { drawn.push(DrawnText { start: last.start, end: start }) }
  start
}

// A byte that isn't UTF-8 is a character of its own.
fn last_char_size(text: [u8]) -> Size {
  for size in 2..=min(text.size, 4) {
    if text.decode_char(text.size - size) is some((_, length)) and length == size { return size }
  }

  1
}

// A progress bar goes back to the start of its line to redraw it. This returns the start and the
// end of the last version that has anything to see.
pub fn last_version(line: [u8]) -> (Size, Size) {
  // Dropping the spaces at the end saves a search for each \r among them.
  var rest = line
  while rest.last() is some(byte) and spaces.has(byte) { rest = rest[..rest.size - 1] }

  // Most of a line can be earlier versions, so search from its end. A \r is never inside a control
  // sequence, so the line can be read from any of them.
  while rest.find_last('\r') is some(at) {
    if last_version_from(rest, at) is some(version) { return version }
    rest = rest[..at]
  }

  last_version_from(rest, 0) else (0, 0)
}

// The same, reading forward from `start`, or none if there's nothing to see from there on.
fn last_version_from(line: [u8], start: Size) -> (Size, Size)? {
  var seen: (Size, Size)? = none, version_start = start, at = start
  while at < line.size {
    // Only a control character can start a code, and testing that first keeps plain text quick.
    if line[at] < ' ' and code_at(line, at) is some((effect, end)) {
      if effect is :go_back { version_start = end }
      at = end
    } else {
      if not spaces.has(line[at]) { seen = (version_start, at + 1) }
      at += 1
    }
  }

  seen
}
