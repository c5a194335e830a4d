// Splits a line into the text that hosts can share and the details that are one host's own, and
// puts it together again.

// A part of a line to hide, and the label that stands in for it.
pub data Span { start: Size, end: Size, label: Str }

// `original` is what the host wrote where the shared text has `start..end`.
pub data Detail { start: Size, end: Size, original: List<u8> }

pub data Masked { text: List<u8>, details: List<Detail> }

// What a shared text and a host's details stand for.
pub spec fn restored(text: [u8], details: [Detail]) -> [u8] {
  last = details.last() else return text
  if not last.start <= last.end <= text.size { return [] }
  restored(text[..last.start], details[..details.size - 1]) + last.original + text[last.end..]
}

// The spans have to be in order, and inside the line.
pub fn hide(line: [u8], spans: [Span]) -> Masked {
  // Nothing is lost, whatever is hidden.
  claim restored(result.text, result.details) == line

  var text = List<u8>(), details = List<Detail>(), done: Size = 0
  for span in spans {
    // What's been built so far stands for the part of the line that's done.
    invariant done <= line.size and restored(text, details) == line[..done]
    invariant if details.last() is some(last) { last.start <= last.end <= text.size }

    text.extend(line[done..span.start])
    start = text.size
    text.extend(span.label)
    details.push(Detail { start, end: text.size, original: copy line[span.start..span.end] })
    done = span.end
  }

  text.extend(line[done..])
  Masked { text, details }
}

pub fn restore(text: [u8], details: [Detail]) -> List<u8> {
  require details.all(detail => detail.start <= detail.end <= text.size)
  claim result == restored(text, details)

  var line = List<u8>(), done: Size = 0
  for detail in details {
    line.extend(text[done..detail.start])
    line.extend(detail.original)
    done = detail.end
  }

  line.extend(text[done..])
  line
}

test "a label stands in for each span, and the line comes back" {
  spans = [Span { start: 0, end: 4, label: "HOST" }, Span { start: 10, end: 11, label: "" }]
  masked = hide("web1 is up\r", spans)
  expect masked.text == "HOST is up"
  expect restore(masked.text, masked.details) == "web1 is up\r"
}
