// Chooses which parts of a line to hide.
import ./drawing { spaces }
import ./gaps
import ./host_names { HostNames }
import ./masking { Masked, Span }
import ./patterns { Pattern, WordPattern, word_breaks }
import ./shapes

// A label is what the transcript shows in place of the detail.
pub table Kind | label: Str   | example: Str               | is_default: Bool {
  host         | "‹host›"     | "any host's name"          | true
  time         | "‹time›"     | "2027-01-08 12:00:01"      | true
  duration     | "‹duration›" | "1m 3.5s"                  | true
  speed        | "‹speed›"    | "4,123 kB/s"               | true
  size         | "‹size›"     | "12.5 MB"                  | false
  address      | "‹address›"  | "10.0.0.12"                | false
  id           | "‹id›"       | "9f86d081, or a UUID"      | false
  number       | "‹number›"   | "4711, or a version"       | false
  redraw       | ""           | "colors and progress bars" | true
}

// The masks that the user has switched on.
pub data MaskSettings { kinds: Set<Kind>, patterns: List<Pattern> = [] }

pub fn MaskSettings.usual() -> MaskSettings {
  MaskSettings { kinds: Set.of(Kind.all.filter(kind => kind.is_default)) }
}

pub fn MaskSettings.set(edit self, kind: Kind, is_masked: Bool) {
  if is_masked { _ = @kinds.add(kind) } else { _ = @kinds.swap_remove(kind) }
}

// The kinds are in the table's order, and of two details that are as long, the earlier kind's wins.
pub type Masks { kinds: List<Kind>, patterns: List<WordPattern>, names: HostNames }

pub fn Masks.new(settings: MaskSettings, hosts: [Text]) -> Masks {
  Masks {
    kinds: Kind.all.filter(kind => settings.kinds.has(kind)),
    patterns: settings.patterns.map(pattern => WordPattern(pattern)),
    names: HostNames(hosts),
  }
}

pub fn Masks.apply(self, line: [u8]) -> Masked {
  claim masking.restored(result.text, result.details) == line

  masking.hide(line, @spans_to_hide(line))
}

// The line with all its details, much as a terminal would have left it.
pub fn as_drawn(line: [u8]) -> Text {
  Masks(MaskSettings { kinds: Set.of([Kind.redraw]) }, []).apply(line).text.utf8_lossy()
}

// With redraws masked, a line goes through three passes. Each hides what it finds, and has the next
// look at what's left.
fn Masks.spans_to_hide(self, line: [u8]) -> List<Span> {
  if @kinds.has(:redraw) { @silent_code_pass(line) } else { @detail_pass(line) }
}

// A silent code may come in the middle of anything, even of another code.
fn Masks.silent_code_pass(self, line: [u8]) -> List<Span> {
  from self

  codes = drawing.silent_codes(line)
  if codes.is_empty() { return @erasure_pass(line) }
  gaps.put_back(@erasure_pass(gaps.leave_out(line, codes)), codes)
}

// A color may change in the middle of a detail, and a backspace may correct one.
fn Masks.erasure_pass(self, line: [u8]) -> List<Span> {
  from self

  unseen = drawing.colors_and_erasures(line)
  if unseen.is_empty() { return @detail_pass(line) }
  gaps.put_back(@detail_pass(gaps.leave_out(line, unseen)), unseen)
}

// Hides the details, and with redraws masked, any other codes and all but the last version.
fn Masks.detail_pass(self, line: [u8]) -> List<Span> {
  from self

  hides_redraws = @kinds.has(:redraw)
  (start, end) = if hides_redraws { drawing.last_version(line) } else { (0, line.trim_end().size) }
  var spans = List<Span>()
  if start > 0 { spans.push(Span { start: 0, end: start, label: "" }) }

  shown = line[..end]
  var at = start, is_after_break = true
  while at < end {
    byte = shown[at]
    if byte == 0x1b and drawing.control_sequence(shown, at) is some(sequence_end) {
      if hides_redraws { spans.push(Span { start: at, end: sequence_end, label: "" }) }
      at = sequence_end
    } else if spaces.has(byte) {
      at += 1
    } else if @longest_match(shown, at, is_after_break) is some(span) {
      spans.push(span)
      at = span.end
    } else {
      at = max(shapes.word_end(shown, at), at + 1)
    }

    is_after_break = word_breaks.has(byte)
  }

  // Nobody could see a difference in the spaces at the end.
  if end < line.size { spans.push(Span { start: end, end: line.size, label: "" }) }
  spans
}

fn Masks.longest_match(self, line: [u8], at: Size, is_after_break: Bool) -> Span? {
  from self

  var best = Span { start: at, end: at, label: "" }
  if is_after_break {
    for pattern in @patterns {
      if pattern.match_end(line, at) is some(end) and end > best.end {
        best = Span { start: at, end, label: pattern.label }
      }
    }
  }

  if shapes.is_word_at(line, at) or @names.is_opened_by(line[at]) {
    for kind in @kinds {
      if @match_end(kind, line, at) is some(end)
          and end > best.end
          and not (@kinds.has(:host) and @names.is_cut_by(line, at, end)) {
        best = Span { start: at, end, label: kind.label }
      }
    }
  }

  if best.end > at { best } else { none }
}

fn Masks.match_end(self, kind: Kind, line: [u8], at: Size) -> Size? {
  match kind {
    :host => @names.match_end(line, at)
    :time => shapes.time(line, at)
    :duration => shapes.duration(line, at)
    :speed => shapes.speed(line, at)
    :size => shapes.size(line, at)
    :address => shapes.address(line, at)
    :id => shapes.id(line, at)
    :number => shapes.number(line, at)
    :redraw => none
  }
}
