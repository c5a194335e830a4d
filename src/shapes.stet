// Recognizes the details that vary from host to host, such as times and addresses. Each function
// returns where the detail that starts at `at` ends, or none if there isn't one.

// How many more groups can follow the first in "1,000,000", "1h 2m 3s" or a UUID. With no limit, a
// long list of numbers would be scanned again from each of them.
const max_groups = 6

const digits = ascii_set("0123456789")
const letters = ascii_set_where(byte => byte.is_letter())
const hex_digits = ascii_set("0123456789abcdefABCDEF")

const weekdays: List<Text> = ["Mon", "Tue", "Wed", "Thu", "Fri", "Sat", "Sun"]
const months = "Jan Feb Mar Apr May Jun Jul Aug Sep Oct Nov Dec".words().map(word => copy word)

const time_units = """
  ns us ms s sec secs second seconds m min mins minute minutes h hour hours
  """.words()
  .map(word => copy word)

const size_units = "B bytes k K kB KB KiB M MB MiB G GB GiB T TB TiB".words().map(word => copy word)

// Whether this byte is part of a letter or a digit. What isn't ASCII counts as a letter, unless
// it's a sign, such as the curved quotes that many tools put around a name.
pub fn is_word_at(line: [u8], at: Size) -> Bool {
  byte = line.get(at) else return false
  if byte < 0x80 { return byte.is_letter() or byte.is_digit() }

  // Most scripts are known by a character's first byte, which is far quicker than decoding it.
  starts_letter(byte)
    or (byte < 0xc0 and at > 0 and starts_letter(line[at - 1]))
    or not is_sign_at(line, at)
}

// No sign begins with one of these bytes.
fn starts_letter(byte: u8) -> Bool { byte is 0xc4..=0xe1 | 0xe4..=0xee }

fn is_sign_at(line: [u8], at: Size) -> Bool {
  var start = at
  while start > max(at - 3, 0) and line[start] is 0x80..=0xbf { start -= 1 }
  (char, length) = line.decode_char(start) else return false
  at < start + length and is_sign(Int(char))
}

table is_sign(code: Int) -> Bool {
  0xaa or 0xb5 or 0xba               => false  // ª, µ and º
  0x80..=0xbf or 0xd7 or 0xf7        => true   // such as « and the space that doesn't break
  0x2000..=0x2bff                    => true   // quotes, dashes, arrows, boxes and check marks
  0x3000..=0x303f                    => true   // Chinese and Japanese punctuation
  0xff01..=0xff0f or 0xff1a..=0xff20 => true   // wide punctuation
  0xfe0f or 0x1f000..=0x1faff        => true   // emoji
  else                               => false
}

fn is_digit_at(line: [u8], at: Int) -> Bool { line.get(at) is some(byte) and byte.is_digit() }

// A dot or a colon between digits continues a word, so that no part of the version 1.0.2s is taken
// for a duration.
pub fn continues_word(line: [u8], at: Size) -> Bool {
  byte = line.get(at) else return false
  is_word_at(line, at)
    or (byte is '.' | ':' and is_digit_at(line, at - 1) and is_digit_at(line, at + 1))
}

pub fn word_end(line: [u8], at: Size) -> Size {
  var end = at
  while continues_word(line, end) { end += 1 }
  end
}

fn if_word_ends(line: [u8], end: Size) -> Size? {
  if continues_word(line, end) { none } else { end }
}

// In a form, 9 stands for any digit.
fn form(line: [u8], at: Size, wanted: [u8]) -> Size? {
  for offset, byte in wanted {
    found = try line.get(at + offset)
    if not (if byte == '9' { found.is_digit() } else { found == byte }) { return none }
  }

  at + wanted.size
}

fn digit_run(line: [u8], at: Size) -> Size? {
  if is_digit_at(line, at) { line.skip(at, digits) } else { none }
}

fn one_of(line: [u8], at: Size, words: [Text]) -> Size? {
  end = line.skip(at, letters)
  if end > at and words.any(word => line[at..end] == word) { end } else { none }
}

fn after_spaces(line: [u8], at: Size) -> Size? {
  end = line.skip(at, " ")
  if end > at { end } else { none }
}

// The digits after a decimal point or comma, if there are any.
fn with_fraction(line: [u8], at: Size) -> Size {
  if line.get(at) is some('.' | ',') { digit_run(line, at + 1) else at } else { at }
}

fn with_zone(line: [u8], at: Size) -> Size {
  form(line, at, "Z") else form(line, at, "+99:99") else form(line, at, "-99:99") else at
}

fn value(numeral: [u8]) -> Int { numeral.to_int() else panic("a form has matched its digits") }

// The hours have no limit, since a clock may show the time that has passed. A minute may have a
// leap second.
fn clock(line: [u8], at: Size) -> Size? {
  if (form(line, at, "99:99:99") else form(line, at, "9:99:99")) is some(seconds_end) {
    rest = line[seconds_end - 5..seconds_end]
    if value(rest[..2]) >= 60 or value(rest[3..]) > 60 { return none }
    return with_zone(line, with_fraction(line, seconds_end))
  }

  end = try form(line, at, "99:99")
  if value(line[at..at + 2]) < 60 and value(line[at + 3..end]) < 60 { end } else { none }
}

fn is_day(day: [u8]) -> Bool { 1 <= value(day) <= 31 }

fn is_date(month: [u8], day: [u8]) -> Bool { 1 <= value(month) <= 12 and is_day(day) }

fn year_first(line: [u8], at: Size) -> Size? {
  end = try (form(line, at, "9999-99-99") else form(line, at, "9999/99/99"))
  if is_date(line[at + 5..at + 7], line[at + 8..end]) { end } else { none }
}

// The month may come before the day or after it.
fn year_last(line: [u8], at: Size) -> Size? {
  end = try form(line, at, "99/99/9999")
  (first, second) = (line[at..at + 2], line[at + 3..at + 5])
  if is_date(first, second) or is_date(second, first) { end } else { none }
}

fn numeric_date(line: [u8], at: Size) -> Size? {
  end = try (year_first(line, at) else year_last(line, at))
  if form(line, end, "T") is some(start) { with_zone(line, try clock(line, start)) } else { end }
}

fn day_of_month(line: [u8], at: Size) -> Size? {
  end = try (form(line, at, "99") else form(line, at, "9"))
  if is_day(line[at..end]) { end } else { none }
}

// Such as "Jan  8" or "08 Jan 2027".
fn named_date(line: [u8], at: Size) -> Size? {
  if one_of(line, at, months) is some(month_end) {
    return day_of_month(line, try after_spaces(line, month_end))
  }

  month = try form(line, try day_of_month(line, at), " ")
  form(line, try one_of(line, month, months), " 9999")
}

// Such as "08/Jan/2027:12:00:01".
fn web_log_time(line: [u8], at: Size) -> Size? {
  month = try form(line, try day_of_month(line, at), "/")
  clock(line, try form(line, try one_of(line, month, months), "/9999:"))
}

fn date_or_clock(line: [u8], at: Size) -> Size? {
  end = numeric_date(line, at)
    else clock(line, at)
    else named_date(line, at)
    else web_log_time(line, at)
  if_word_ends(line, try end)
}

// A date, a time of day or both.
pub fn time(line: [u8], at: Size) -> Size? {
  var start = at
  if one_of(line, at, weekdays) is some(weekday_end) {
    start = try after_spaces(line, form(line, weekday_end, ",") else weekday_end)
  }

  end = try date_or_clock(line, start)
  next = after_spaces(line, end) else return end
  date_or_clock(line, next) else end
}

// Such as "1,024.5".
fn amount(line: [u8], at: Size) -> Size? {
  var end = try digit_run(line, at)
  for _ in 0..max_groups { end = form(line, end, ",999") else break }
  with_fraction(line, end)
}

// Where the unit would start, after an amount.
fn unit_start(line: [u8], at: Size) -> Size? {
  end = try amount(line, at)
  form(line, end, " ") else end
}

// Some tools write microseconds with the micro sign, and some with the Greek letter.
fn time_quantity(line: [u8], at: Size) -> Size? {
  unit = try unit_start(line, at)
  one_of(line, unit, time_units) else form(line, unit, "\u{b5}s") else form(line, unit, "\u{3bc}s")
}

// Such as "3s", "0m1.2s" or "1 minute 5 seconds".
pub fn duration(line: [u8], at: Size) -> Size? {
  var end = try time_quantity(line, at)

  // There's room for hours, minutes, seconds and milliseconds.
  for _ in 1..4 {
    end = time_quantity(line, form(line, end, " ") else end) else break
  }

  if_word_ends(line, end)
}

pub fn size(line: [u8], at: Size) -> Size? {
  if_word_ends(line, try one_of(line, try unit_start(line, at), size_units))
}

pub fn speed(line: [u8], at: Size) -> Size? {
  if_word_ends(line, try form(line, try size(line, at), "/s"))
}

// An IPv4 address, which a port may follow.
pub fn address(line: [u8], at: Size) -> Size? {
  var end = at
  for part in 0..4 {
    start = if part == 0 { end } else { try form(line, end, ".") }
    end = try digit_run(line, start)
    if end - start > 3 { return none }
  }

  if line.get(end) == ':' { end } else { if_word_ends(line, end) }
}

// Eight hexadecimal digits or more, with any groups that follow as in a UUID.
pub fn id(line: [u8], at: Size) -> Size? {
  var end = line.skip(at, hex_digits)
  if end - at < 8 { return none }
  for _ in 0..max_groups {
    group = form(line, end, "-") else break
    group_end = line.skip(group, hex_digits)
    if group_end - group < 4 { break }
    end = group_end
  }

  if_word_ends(line, end)
}

// An amount, or a version such as 1.2.3.
pub fn number(line: [u8], at: Size) -> Size? {
  var end = try amount(line, at)
  while line.get(end) == '.' { end = digit_run(line, end + 1) else break }
  if_word_ends(line, end)
}
