// Finds the parts of a line that a terminal wouldn't show. Each list of spans is in order.
import ./masking { Span }

const silent_starts = ascii_set("\x07\x0e\x0f\x1b")

// The codes that neither draw nor erase: the bell, a shift of character set, saving or restoring
// the cursor, the keypad's mode, and a window title or a link.
pub fn silent_codes(line: [u8]) -> List<Span> {
  from constants

  var codes = List<Span>(), at: Size = 0, can_title_end = true
  while line[at..].find_in(silent_starts) is some(offset) {
    start = at + offset
    at = start + 1
    if line[start] == 0x1b {
      match line.get(at) {
        some('7' | '8' | '=' | '>') => at += 1
        some(']') if can_title_end => at = title_end(line, at) else {
          // No later one ends either, so don't search the line again for each.
          can_title_end = false
          continue
        }
        else => continue
      }
    }

    codes.push(Span { start, end: at, label: "" })
  }

  codes
}

fn title_end(line: [u8], start: Size) -> Size? {
  for at in start..line.size {
    if line[at] == 0x07 or line[at - 1..=at] == "\x1b\\" { return at + 1 }
  }

  none
}
