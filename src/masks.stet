// Chooses which parts of a line to hide.
import glob
import ./drawing { spaces }
import ./masking { Masked, Span }
import ./shapes

// A label is what the transcript shows in place of the detail.
pub table Kind | label: Str   | example: Str               | is_default: Bool {
  host         | "‹host›"     | "any host's name"          | true
  time         | "‹time›"     | "2027-01-08 12:00:01"      | true
  duration     | "‹duration›" | "1m 3.5s"                  | true
  speed        | "‹speed›"    | "4,123 kB/s"               | true
  size         | "‹size›"     | "12.5 MB"                  | false
  address      | "‹address›"  | "10.0.0.12"                | false
  id           | "‹id›"       | "9f86d081, or a UUID"      | false
  number       | "‹number›"   | "4711, or a version"       | false
  redraw       | ""           | "colors and progress bars" | true
}

// Words to hide, in which * stands for any part of a word and ? for one character.
pub type Pattern = Text where not it.is_blank(), "a pattern can't be blank"

// What the user has chosen to hide.
pub data Choice { kinds: Set<Kind>, patterns: List<Pattern> = [] }

pub fn Choice.usual() -> Choice {
  Choice { kinds: Set.of(Kind.all.filter(kind => kind.is_default)) }
}

pub fn Choice.set(edit self, kind: Kind, is_masked: Bool) {
  if is_masked { _ = @kinds.add(kind) } else { _ = @kinds.swap_remove(kind) }
}

type WordPattern { words: List<Text>, label: Text }

// Every host's name is hidden in every host's output. If each hid only its own, a host named "mail"
// would differ from the rest when they all said "Setting up mail".
pub type Masks {
  kinds: List<Kind>,
  patterns: List<WordPattern>,
  host_names: Set<List<u8>>,
  longest_name: Size,
  // By byte: whether a name has it outside a word, as web-1 has the dash, and whether one starts
  // so.
  is_joiner: [Bool; 256],
  is_opener: [Bool; 256],
}

const word_breaks = ascii_set(" \t\r\x1b")

// A host doesn't know which user and port it was reached by, as in root@web1:2222. A name with more
// colons is an IPv6 address.
fn bare_name(name: Str) -> Str {
  place = name.cut_last('@').1 else name
  (host, some(port)) = place.cut(':') else return place
  if not port.is_empty() and port.bytes.all(byte => byte.is_digit()) { host } else { place }
}

pub fn Masks.new(choice: Choice, hosts: [Text]) -> Masks {
  var host_names = Set<List<u8>>(), is_joiner = [false; 256], is_opener = [false; 256]
  for name in hosts.map(name => name[..]) + hosts.map(name => bare_name(name)) {
    // Such a name can't be told from an exit code or a count, so it's left to the mask for numbers.
    if name.bytes.all(byte => byte.is_digit()) { continue }

    host_names.add(copy name.bytes)
    for at, byte in name.bytes {
      if shapes.is_word_at(name, at) { continue }
      is_joiner[byte] = true
      if at == 0 { is_opener[byte] = true }
    }

    // A host often calls itself by its name's first part, but an address has no such part.
    if name.get(0) is some(first) and first.is_letter() {
      host_names.add(copy name.cut('.').0.bytes)
    }
  }

  Masks {
    kinds: Kind.all.filter(kind => choice.kinds.has(kind)),
    patterns: choice.patterns.map(pattern => WordPattern {
      words: pattern.words().map(word => copy word),
      label: "‹{pattern.trim()}›",
    }),
    host_names,
    longest_name: hosts.map(name => name.size).max() else 0,
    is_joiner,
    is_opener,
  }
}

pub fn Masks.apply(self, line: [u8]) -> Masked {
  claim masking.restored(result.text, result.details) == line

  masking.hide(line, @spans(line))
}

// The line with all its details, much as a terminal would have left it.
pub fn as_drawn(line: [u8]) -> Text {
  Masks(Choice { kinds: Set.of([Kind.redraw]) }, []).apply(line).text.utf8_lossy()
}

// A silent code may come in the middle of anything, so the rest is looked for without those.
fn Masks.spans(self, line: [u8]) -> List<Span> {
  if not @kinds.has(:redraw) { return @plain_spans(line) }
  codes = drawing.silent_codes(line)
  if codes.is_empty() { return @drawn_spans(line) }
  with_gaps(@drawn_spans(without(line, codes)), codes)
}

// A color may change in the middle of a detail, and a backspace may correct one, so details are
// looked for in what those leave.
fn Masks.drawn_spans(self, line: [u8]) -> List<Span> {
  from self

  unseen = drawing.colors_and_erasures(line)
  if unseen.is_empty() { return @plain_spans(line) }
  with_gaps(@plain_spans(without(line, unseen)), unseen)
}

fn without(line: [u8], gaps: [Span]) -> List<u8> {
  var left = List<u8>(), done: Size = 0
  left.reserve(line.size)
  for gap in gaps {
    left.extend(line[done..gap.start])
    done = gap.end
  }

  left.extend(line[done..])
  left
}

// Moves spans from the line without these gaps to the whole line. A gap that's inside a span
// becomes part of it, and the others are spans of their own.
fn with_gaps(plain: [Span], gaps: [Span]) -> List<Span> {
  var spans = List<Span>(), rest = gaps, shift: Size = 0
  for span in plain {
    var start = span.start + shift
    while rest.first() is some(gap) and gap.start < span.end + shift {
      if gap.start <= start {
        add_span(edit spans, gap)
        start += gap.end - gap.start
      }

      shift += gap.end - gap.start
      rest = rest[1..]
    }

    add_span(edit spans, Span { start, end: span.end + shift, label: span.label })
  }

  for gap in rest { add_span(edit spans, gap) }
  spans
}

// Each span takes memory for as long as its line is kept, so one with no label joins the last.
fn add_span(edit spans: List<Span>, take span: Span) {
  if span.label.is_empty() and edit spans.last() is some(last) and last.end == span.start {
    last.end = span.end
  } else {
    spans.push(span)
  }
}

fn Masks.plain_spans(self, line: [u8]) -> List<Span> {
  from self

  hides_redraws = @kinds.has(:redraw)
  (start, end) = if hides_redraws { drawing.last_version(line) } else { (0, line.trim_end().size) }
  var spans = List<Span>()
  if start > 0 { spans.push(Span { start: 0, end: start, label: "" }) }

  shown = line[..end]
  var at = start, is_after_break = true
  while at < end {
    byte = shown[at]
    if byte == 0x1b and drawing.control_sequence(shown, at) is some(sequence_end) {
      if hides_redraws { spans.push(Span { start: at, end: sequence_end, label: "" }) }
      at = sequence_end
    } else if spaces.has(byte) {
      at += 1
    } else if @longest_match(shown, at, is_after_break) is some(span) {
      spans.push(span)
      at = span.end
    } else {
      at = max(shapes.word_end(shown, at), at + 1)
    }

    is_after_break = word_breaks.has(byte)
  }

  // Nobody could see a difference in the spaces at the end.
  if end < line.size { spans.push(Span { start: end, end: line.size, label: "" }) }
  spans
}

fn Masks.longest_match(self, line: [u8], at: Size, is_after_break: Bool) -> Span? {
  from self

  var best = Span { start: at, end: at, label: "" }
  if is_after_break {
    for pattern in @patterns {
      if pattern.match_end(line, at) is some(end) and end > best.end {
        best = Span { start: at, end, label: pattern.label }
      }
    }
  }

  if shapes.is_word_at(line, at) or @is_opener[line[at]] {
    for kind in @kinds {
      if @match_end(kind, line, at) is some(end)
          and end > best.end
          and not @cuts_a_name(line, at, end) {
        best = Span { start: at, end, label: kind.label }
      }
    }
  }

  if best.end > at { best } else { none }
}

fn Masks.match_end(self, kind: Kind, line: [u8], at: Size) -> Size? {
  match kind {
    :host => @host_name_end(line, at)
    :time => shapes.time(line, at)
    :duration => shapes.duration(line, at)
    :speed => shapes.speed(line, at)
    :size => shapes.size(line, at)
    :address => shapes.address(line, at)
    :id => shapes.id(line, at)
    :number => shapes.number(line, at)
    :redraw => none
  }
}

// The end of the longest name that starts here and doesn't stop in the middle of a word. A port
// may follow it.
fn Masks.host_name_end(self, line: [u8], at: Size) -> Size? {
  var found: Size? = none, end = at
  while end - at <= @longest_name {
    while shapes.is_word_at(line, end) { end += 1 }
    is_whole = line.get(end) == ':' or not shapes.continues_word(line, end)
    if is_whole and @host_names.has(line[at..end]) { found = end }
    if not @could_join(line, end) { break }
    end += 1
  }

  found
}

fn Masks.could_join(self, line: [u8], at: Size) -> Bool {
  line.get(at) is some(byte) and @is_joiner[byte]
}

// Whether a name starts after a space in `start..end` and goes on past it, as in "412 us-east-1".
fn Masks.cuts_a_name(self, line: [u8], start: Size, end: Size) -> Bool {
  if not @could_join(line, end) or not @kinds.has(:host) { return false }
  for at in start + 1..end {
    if line[at - 1] == ' ' and @host_name_end(line, at) is some(name_end) and name_end > end {
      return true
    }
  }

  false
}

fn WordPattern.match_end(self, line: [u8], at: Size) -> Size? {
  var end = at
  for word in @words {
    start = line.skip(end, spaces)
    end = start + (line[start..].find_in(word_breaks) else line.size - start)
    if end == start or not glob.matches_wildcard(word, line[start..end]) { return none }
  }

  end
}
