import ./masks { Kind, MaskSettings, Masks }

fn ignores(typed: Str, line: Str) -> Bool { first_match([Rule.parse(typed)], line) is not none }

test ignores {
  "Hit:*", "Hit:1 main"       => true
  "Hit:*", "Hit:"             => true
  "Hit:*", " Hit:1"           => false
  "Hit:*", "hit:1"            => false
  "Hit", "Hit:1"              => false
  "W: * old", "W: ‹host› old" => true
  "W: *", "W:"                => false
  "pid ??", "pid 17"          => true
  "pid ??", "pid 7"           => false
  "pid ?", "pid é"            => true
  `2 \* old`, "2 * old"       => true
  `2 \* old`, "2 very old"    => false
  `\a[b]`, "a[b]"             => true
  `C:\`, `C:\`                => true
  `C:\\ `, `C:\`              => true
  "  indented", "indented"    => false
  "done  \t", "done"          => true
  `done\ `, "done"            => true
  "", ""                      => true
  "  ", ""                    => true
  "", "a"                     => false
  `\*`, "*"                   => true
}

test "stars alone are refused, and so is a line break" {
  expect Rule.parse(each("*", "**", "** ", `*\ `)) fails :only_stars
  expect Rule.parse(each("a\nb", "a\\\n")) fails :line_break
}

test "a line goes to the first rule that matches it" {
  rules = [Rule.parse("Hit:2*"), Rule.parse("Hit:*")]
  expect ["Hit:2", "Hit:1", "Get:1"].map(line => first_match(rules, line)) == [0, 1, none]
}

test "many stars don't make a long line slow" {
  expect not ignores("*a*a*a*a*a*a*a*b", "a".repeat(100_000))
}

// Tries every way to read the rule.
fn matches_slowly(rule: [Char], line: [Char]) -> Bool {
  match rule {
    [] => line.is_empty()
    ['*', ..] =>
      matches_slowly(rule[1..], line) or (not line.is_empty() and matches_slowly(rule, line[1..]))
    ['?', ..] => not line.is_empty() and matches_slowly(rule[1..], line[1..])
    ['\\', plain, ..] => line.first() == plain and matches_slowly(rule[2..], line[1..])
    [plain, ..] => line.first() == plain and matches_slowly(rule[1..], line[1..])
  }
}

// Every text of up to `size` of these characters that doesn't end in a space.
fn texts_of(characters: Str, size: Size) -> List<Text> {
  var texts: List<Text> = [""]
  for _ in 0..size {
    texts = [Text()] + texts.flat_map(text => characters.char_list().map(char => "{char}{text}"))
  }

  texts.filter(text => not text.ends_with(" "))
}

test "every short rule matches what a slow reading of it does" {
  lines = texts_of(`a‹ *\`, 3)
  for typed in texts_of(`a‹ *?\`, 4) {
    rule = Rule.parse(typed) catch :only_stars {
      expect typed.replace("*", "").is_empty()
      continue
    }

    for line in lines {
      expect (first_match([rule], line) == 0) == matches_slowly(typed.char_list(), line.char_list())
    }
  }
}

const odd_bytes: List<u8> = ['a', ' ', '\t', '\r', '*', '?', '\\', 0x0c, 0x1b, 0xc3, 0xa9, 0xff]

fn masked_line(picks: [u8], kinds: [Kind]) -> List<u8> {
  line = picks.map(pick => odd_bytes[pick % odd_bytes.size])
  Masks(MaskSettings { kinds: Set.of(kinds) }, []).apply(line).text
}

test "the rule for a line matches that line and no other" (picks: List<u8>, kinds: List<Kind>) {
  line = masked_line(picks, kinds)
  rule = Rule.parse(exactly(line))
  expect first_match([rule], line) == 0
  for at in 0..min(picks.size, 8) {
    for pick in 0..odd_bytes.size {
      other = masked_line(picks[..at] + [u8(pick)] + picks[at + 1..], kinds)
      expect (first_match([rule], other) == 0) == (other == line)
    }
  }
}
