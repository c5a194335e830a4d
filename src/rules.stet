// Rules for the lines to ignore, and for those that end a good run. Each is a pattern for a whole
// masked line.
import glob
import system

// In `text`, * is any text, ? is one character, and a backslash makes the next character plain. No
// line that's shorter than `min_size` can match.
pub type Rule { pub readonly text: Text, min_size: Size }

// What a rule is for. This is also the name of its option, and its word in a rules file.
pub type Purpose = ignore | done

pub type Refusal = only_stars | line_break

pub table Refusal.message(self, purpose: Purpose) -> LogLine {
  :only_stars | :ignore => "a rule of stars alone would ignore every line"
  :only_stars | :done   => "a rule of stars alone would match every line"
  :line_break | _       => "a rule can't have a line break"
}

// These are always masked at the end of a line.
const spaces = ascii_set(" \t\r")

pub fn Rule.parse(typed: Str) -> Rule {
  var end: Size = 0, min_size: Size = 0, is_escaped = false
  for at, byte in typed.bytes {
    if byte == '\n' { fail Refusal.line_break }
    if byte == '\\' and not is_escaped and at + 1 < typed.size {
      is_escaped = true
      continue
    }

    if not spaces.has(byte) { end = at + 1 }
    if not spaces.has(byte) and (is_escaped or byte != '*') { min_size += 1 }
    is_escaped = false
  }

  text = typed[..end]
  if not text.is_empty() and text.bytes.all(byte => byte == '*') { fail Refusal.only_stars }
  Rule { text, min_size }
}

// What to type for a rule that matches just this line.
pub fn exactly(line: [u8]) -> Text {
  var text = ""
  for char in system.decode_file_name(line).chars {
    if char is '*' | '?' | '\\' { text.push('\\') }

    // Only the label of an odd pattern can have a line break.
    text.push_char(if char == '\n' { '?' } else { char })
  }

  text
}

// The position of the first rule that matches a masked line.
pub fn first_match(rules: [Rule], line: [u8]) -> Size? {
  claim if result is some(at) { at < rules.size }

  if rules.is_empty() { return none }
  if line.is_ascii() { return rules.find_where(rule => rule.matches(line)) }

  // A rule is text, so it has a byte that isn't UTF-8 as the command line does.
  text = system.decode_file_name(line)
  rules.find_where(rule => rule.matches(text))
}

// The sizes are compared first, so that a very long rule isn't read again for each short line.
fn Rule.matches(self, line: [u8]) -> Bool {
  line.size >= @min_size and glob.matches_wildcard(@text, line)
}
