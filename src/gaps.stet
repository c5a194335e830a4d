// Lets a line be searched with some parts left out. Those gaps are spans of the line, in order.
import ./masking { Span }

pub fn leave_out(line: [u8], gaps: [Span]) -> List<u8> {
  var left = List<u8>(), done: Size = 0
  left.reserve(line.size)
  for gap in gaps {
    left.extend(line[done..gap.start])
    done = gap.end
  }

  left.extend(line[done..])
  left
}

// Moves spans from the line without these gaps to the whole line. A gap that's inside a span
// becomes part of it, and the others are spans of their own.
pub fn put_back(found: [Span], gaps: [Span]) -> List<Span> {
  var spans = List<Span>(), rest = gaps, shift: Size = 0
  for span in found {
    var start = span.start + shift
    while rest.first() is some(gap) and gap.start < span.end + shift {
      if gap.start <= start {
        add_span(edit spans, gap)
        start += gap.end - gap.start
      }

      shift += gap.end - gap.start
      rest = rest[1..]
    }

    add_span(edit spans, Span { start, end: span.end + shift, label: span.label })
  }

  for gap in rest { add_span(edit spans, gap) }
  spans
}

// Each span takes memory for as long as its line is kept, so one with no label joins the last.
fn add_span(edit spans: List<Span>, take span: Span) {
  if span.label.is_empty() and edit spans.last() is some(last) and last.end == span.start {
    last.end = span.end
  } else {
    spans.push(span)
  }
}
