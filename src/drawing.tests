import random

// If each search read all the earlier versions, this would pass stet's limit on a test's steps.
test "a progress bar's last version is found at once, however often it has been redrawn" {
  version = each("(Reading database ... 45%", "Receiving objects:  45% (540/1200)", "45%")
  unseen = each("", "\r", "  \r    \r", "\x1b[?25h", "\r\x1b[1A\x1b[1G")
  redraw = "\r{version}{unseen}"
  line = redraw.repeat(200_000)
  for at in 0..line.size by redraw.size {
    expect last_version(line[..at + redraw.size]) == (at + 1, at + 1 + version.size)
  }
}

// Some of these are parts of codes, so a return may cut a code short.
const pieces: List<Str> = [
  "\r", "\r", "\r", " ", "\t", "\x08", "45%", "é", "\x1b[1G", "\x1b[1A", "\x1b", "[", "\x1b[", "1",
  "G", "\x1b(", "B",
]

test "searching from the end finds the same version as reading the whole line" (seed: u64) {
  var rng = random.new(seed)
  for _ in 0..100 {
    line = List.filled_by(rng.below(16), _ => pieces[rng.below(pieces.size)]).join("")
    expect last_version(line) == (last_version_from(line, 0) else (0, 0))
  }
}
