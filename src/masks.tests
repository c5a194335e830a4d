import random
import ./helpers { with_silent_codes }

const hosts: List<Text> = ["web-1", "web-12", "db.example.com", "10.0.0.7"]

fn masked_by(settings: MaskSettings, line: [u8]) -> Text {
  Masks(settings, hosts).apply(line).text.utf8_lossy()
}

fn masked(line: [u8]) -> Text { masked_by(MaskSettings.usual(), line) }

fn masked_by_pattern(pattern: Pattern, line: [u8]) -> Text {
  masked_by(MaskSettings { kinds: Set(), patterns: [pattern] }, line)
}

test "host names, times, durations and speeds are hidden unless the user says otherwise" {
  line = "[12:00:01] web-12 fetched 5 MB from 10.1.1.1 in 3s (1,700 kB/s)"
  expect masked(line) == "[‹time›] ‹host› fetched 5 MB from 10.1.1.1 in ‹duration› (‹speed›)"
  expect masked_by(MaskSettings { kinds: Set() }, line) == line
  expect masked_by(MaskSettings { kinds: Set.of(Kind.all) }, line)
    == "[‹time›] ‹host› fetched ‹size› from ‹address› in ‹duration› (‹speed›)"
}

test "times and durations are hidden as common tools write them" {
  (line, expected) = each(
    ("ok (512µs)", "ok (‹duration›)"),                           // Go and Rust
    ("CPU: 850μs", "CPU: ‹duration›"),                           // systemd, with the Greek letter
    ("[09/Jan/2027:12:00:01 +0000] GET", "[‹time› +0000] GET"),  // nginx and Apache
    ("at 2027-01-09T12:00Z", "at ‹time›"),                       // ISO 8601, to the minute
  )
  expect masked(line) == expected
}

test "a name is hidden only as a whole" {
  expect masked("web-1, web-123, dbus, db, db.example.com")
    == "‹host›, web-123, dbus, ‹host›, ‹host›"
  expect masked("root@web-1:/backup_web-12.tar") == "root@‹host›:/backup_‹host›.tar"
  expect masked("web-1:22 and 10.0.0.7:22") == "‹host›:22 and ‹host›:22"
  expect masked("10 of 10.0.0.7 and 10.0.0.71") == "10 of ‹host› and 10.0.0.71"
}

test "a name is hidden beside punctuation that isn't ASCII" {
  (before, after) = each(
    ("‘", "’"),
    ("“", "”"),
    ("«\u{a0}", "\u{a0}»"),
    ("→", "…"),
    ("│", "│"),
    ("「", "」，"),
    ("✅", "🎉"),
  )
  expect masked("on {before}web-1{after} at {before}12:00{after}")
    == "on {before}‹host›{after} at {before}‹time›{after}"
}

test "a letter that isn't ASCII is part of a word" {
  line = each("édb", "dbé", "db\u{301}", "µdb", "дb db主")
  expect masked(line) == line
  expect masked(concat(["db", [u8(0xe9)]])) == "db\u{fffd}"
}

fn masked_with_name(name: Str, line: Str) -> Text {
  Masks(MaskSettings.usual(), [copy name]).apply(line).text.utf8_lossy()
}

test "a name is hidden whatever signs it has" {
  name = each("web+2", "db 3", "_spare", "[::1]", "web1(old)", "rack,4", "web–1", "root@web1")
  expect masked_with_name(name, "on {name} now") == "on ‹host› now"
}

test "a name isn't taken for a unit" {
  expect masked_with_name("us-east-1", "pid 412 us-east-1") == "pid 412 ‹host›"
  expect masked_with_name("ns-1", "try 5 ns-1") == "try 5 ‹host›"
  expect masked_with_name("us-east-1", "took 412 us-ish") == "took ‹duration›-ish"
}

const name_parts: List<Str> = [
  "web", "us", "s", "kB", "Jan", "1", "12", "é", "-", ".", ":", "_", "+", "/",
]

const neighbors: List<Str> = [
  "", "on", "5", "1m 5", "12:00", "Fri", "3s", "8 Jan", "‘", "(", "\x1b[1m",
]

test "any name that stands as a word is hidden, unless it's digits alone" (
  picks: List<u8>,
  before: u8,
  after: u8,
) {
  name = picks.first_items(5).map(pick => name_parts[pick % name_parts.size]).join("")
  if name.trim_chars(ascii_set("12")).is_empty() { return }
  line = "{neighbors[before % neighbors.size]} {name} {neighbors[after % neighbors.size]}"
  start = neighbors[before % neighbors.size].size + 1
  spans = Masks(MaskSettings.usual(), [name]).spans_to_hide(line)
  expect spans.any(span => span.start <= start and start + name.size <= span.end)
}

test "a host is hidden just as it would be without its user and its port" (seed: u64) {
  var rng = random.new(seed)
  parts = name_parts.filter(part => part != ":")
  name = List.filled_by(rng.between(1, 5), _ => parts[rng.below(parts.size)]).join("")
  words =
    [name, copy name.cut('.').0, "root", "2222"] + (neighbors + name_parts).map(word => copy word)
  line = List
    .filled_by(8, _ => copy words[rng.below(if rng.chance(0.5) { 4 } else { words.size })])
    .join(" ")
  for user in ["", "root@", "me@corp@"] {
    for port in ["", ":2222"] {
      expect masked_with_name("{user}{name}{port}", line) == masked_with_name(name, line)
    }
  }
}

test "only digits after a name's one colon are a port" {
  expect masked_with_name("root@fe80::1", "fe80::1 fe80: fe80") == "‹host› fe80: fe80"
  expect masked_with_name(each("web1:", "web1:ssh", "web1:22a", "web1:22:22"), "web1") == "web1"
  expect masked_with_name(each("root@", ":22", "root@:22"), "root : 22") == "root : 22"
}

test "hosts that are named by digits alone make no difference to any line" (seed: u64) {
  var rng = random.new(seed)
  numbers = List.filled_by(rng.between(1, 4), _ => rng.below(200).zero_pad(rng.between(1, 4)))
  words = numbers + numbers + fragments + [" ", " ", ":"]
  line = List.filled_by(rng.below(12), _ => copy words[rng.below(words.size)]).join("")
  settings = MaskSettings { kinds: Set.of(Kind.all.filter(_ => rng.chance(0.7))) }
  expect Masks(settings, hosts + numbers).apply(line).text.utf8_lossy() == masked_by(settings, line)
}

test "the usual masks leave versions and exit codes alone" {
  line = each("openssl 1.0.2s", "emacs (1:27.1-3)", "exit status 100", "linux-image-6.1.0-18")
  expect masked(line) == line
}

test "the usual masks leave ports and part numbers alone" {
  line = each("publishing 80:81", "chown 99:99", "part 1234-56-78")
  expect masked(line) == line
}

test "colors, redrawn text and spaces at the end are hidden" {
  expect masked("\x1b[1;32mweb-1\x1b[0m is up \x1b[0m\r") == "‹host› is up"
  expect masked("up\x1b[40Gweb-1") == "up‹host›"
  expect masked("10%\r55%\r100% done\r") == "100% done"
  expect masked("failed\r\x1b[m") == "failed" and masked("45%\r\x1b[K") == ""
  expect masked_by(MaskSettings { kinds: Set() }, "10%\r\x1b[1mok \r") == "10%\r\x1b[1mok"
}

test "a detail is hidden though its color changes in the middle" {
  settings = MaskSettings { ..MaskSettings.usual(), patterns: ["pid=*"] }
  line = "\x1b[36mpid\x1b[0m=12 on \x1b[01;31m\x1b[Kweb\x1b[m\x1b[K-1 took \x1b[1m3\x1b[0ms"
  expect masked_by(settings, line) == "‹pid=*› on ‹host› took ‹duration›"
}

test "a backspace takes back one character, and never a code" {
  expect masked("web-12\x1b[?25l\x08 e\u{301}\x08") == "‹host› e"
  expect masked(concat(["é", [u8(0xa9), 0x08, 0xe2, 0xa0, 0x08, 0x08]])) == "é"
  expect masked("failed\r\x08\x08") == "failed"
}

test "erasing ahead keeps what's been drawn since the return, even if that's spaces" {
  expect masked("45%\r  \x1b[01;31m\x1b[Kerror\x1b[m\x1b[K\r") == "  error"
}

test "a title or a link is hidden up to its end, and not at all if it has none" {
  expect masked("see \x1b]8;;file:///a\x1b\\web-1\x1b]8;;\x1b\\ now\x07") == "see ‹host› now"
  expect masked("\x1b]0;a\x07\x1b]0;on web-1\x0f \x1b]") == "\x1b]0;on ‹host› \x1b]"
  expect masked_by(MaskSettings { kinds: Set() }, "\x1b]0;a\x07\x1b7\x0f")
    == "\x1b]0;a\x07\x1b7\x0f"
}

test "a pattern hides whole words" {
  expect masked_by_pattern("pid=*", "start pid=12 rapid=3") == "start ‹pid=*› rapid=3"
  expect masked_by_pattern("session *", "session  a7 of session") == "‹session *› of session"
  expect masked_by_pattern("/tmp/*.deb", "got /tmp/x/1.deb") == "got ‹/tmp/*.deb›"
}

const fragments: List<Text> = [
  "web-1", "db", "12:00", ":01", "2027-01-08", "T", "Jan", "Fri", " ", "\r", "\x1b[", "m", "s", "1",
  ",000", ".", "-", "kB", "/s", "deadbeef", "pid=", "é", "‹host›",
]

const colors: List<Str> = ["", "", "\x1b[0m", "\x1b[1;31m", "\x1b[m\x1b[K", "\x1b(B\x1b[m"]

test "colors make no difference to a masked line, wherever they are" (seed: u64) {
  var rng = random.new(seed)
  settings = MaskSettings { kinds: Set.of(Kind.all), patterns: ["pid=*", "Jan ?"] }
  words = fragments.filter(fragment => not fragment.contains("\x1b"))
  line = List.filled_by(rng.below(12), _ => copy words[rng.below(words.size)]).join("")
  colored = line.chars.map(char => "{colors[rng.below(colors.size)]}{char}").join("")
  ended = colored + colors[rng.below(colors.size)]

  // Straight after a return, grep's reset would erase the line.
  unerased = ended.replace("\r\x1b[m\x1b[K", "\r\x1b[m")
  expect masked_by(settings, unerased) == masked_by(settings, line)
}

const redraws: List<Text> = ["\r", "\x08", "\x1b[1G", "\x1b[K", "\x1b[2K", "\x1b[1A", "\x1b[32m"]

test "codes that show nothing make no difference to a masked line, wherever they are" (seed: u64) {
  var rng = random.new(seed)
  settings = MaskSettings { kinds: Set.of(Kind.all), patterns: ["pid=*", "Jan ?"] }
  words = fragments + redraws
  line = List.filled_by(rng.below(12), _ => copy words[rng.below(words.size)]).join("")
  expect masked_by(settings, with_silent_codes(line, edit rng)) == masked_by(settings, line)
}

// What a program can do to the line that it's writing.
table Stroke  | spellings: List<Str> {
  draw        | ["web-", "1", "2", "db", "3s", "45%", "⠙", "é", "🎉", " ", "  ", "\t"]
  go_back     | ["\r", "\x1b[G", "\x1b[0G", "\x1b[1G"]
  backspace   | ["\x08"]
  erase_line  | ["\x1b[2K"]
  erase_ahead | ["\x1b[K", "\x1b[0K"]
  nothing     | ["\x1b[1m", "\x1b(B\x1b[m", "\x1b[m\x0f", "\x1b[1K", "\x1b]0;\r\x08\x07"]
}

// A plain model, which keeps the text that was drawn after each return.
test "a line reads as the last thing that was drawn, and not taken back or erased" (seed: u64) {
  var rng = random.new(seed)
  for _ in 0..20 {
    var line = "", versions: List<Text> = [""]
    for _ in 0..rng.below(16) {
      stroke = if rng.chance(0.4) { Stroke.draw } else { Stroke.all[rng.below(Stroke.all.size)] }
      written = stroke.spellings[rng.below(stroke.spellings.size)]
      line.add(written)
      last = versions.size - 1
      match stroke {
        :draw => versions[last].add(written)
        :go_back => versions.push("")
        :backspace => _ = versions[last].pop()
        :erase_line => versions = [""]
        :erase_ahead => if versions[last].is_empty() { versions = [""] }
        :nothing => {}
      }
    }

    left = versions.last_where(version => not version.is_blank()) else ""
    expect as_drawn(line) == left.trim_end() and masked(line) == masked(left)

    result = Masks(MaskSettings.usual(), hosts).apply(line)
    expect masking.restore(result.text, result.details) == line
    expect masked_by(MaskSettings { kinds: Set() }, line) == line.trim_end()
  }
}

test "any line can be masked and restored" (picks: List<u8>, kinds: List<Kind>, noise: List<u8>) {
  line = concat([picks.map(pick => fragments[pick % fragments.size]).join(""), noise])
  result =
    Masks(MaskSettings { kinds: Set.of(kinds), patterns: ["pid=*", "Jan ?"] }, hosts).apply(line)
  expect masking.restore(result.text, result.details) == line
}
