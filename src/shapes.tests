test "times" {
  text = each(
    "12:00",
    "9:05:01",
    "23:59:59.123",
    "2027-01-08",
    "2027-01-08T12:00:01Z",
    "2027-01-08 12:00:01,5",
    "2027-01-08T12:00:01+01:00",
    "08/01/2027",
    "Jan  8 12:00:01",
    "Fri Jan 18 12:00:01",
    "Fri, 08 Jan 2027 12:00:01",
  )
  expect time(text, 0) == text.size and time("{text}: up", 0) == text.size
}

test "versions and words aren't times" {
  expect time(each("1:27.1-3", "10:27.1", "00:11:22:33:44:55", "May fail", "Sun", "2027", ""), 0)
    is none
}

fn is_time(text: Str) -> Bool { time(text, 0) == text.size }

test "numbers are a time only if a clock or a calendar could show them" {
  for a in 0..100 {
    for b in 0..100 {
      (first, second) = (a.zero_pad(2), b.zero_pad(2))
      expect is_time("{first}:{second}") == (a < 60 and b < 60)
      expect is_time("36:{first}:{second}") == (a < 60 and b <= 60)

      (is_month_and_day, is_day_and_month) =
        (1 <= a <= 12 and 1 <= b <= 31, 1 <= a <= 31 and 1 <= b <= 12)
      expect is_time("2027-{first}-{second}") == is_month_and_day
      expect is_time("2027/{first}/{second}") == is_month_and_day
      expect is_time("{first}/{second}/2027") == (is_month_and_day or is_day_and_month)
    }

    expect is_time("Jan {a}") == (1 <= a <= 31) and is_time("{a} Jan 2027") == (1 <= a <= 31)
  }
}

test "durations" {
  text = each("3s", "1.5 s", "0m1.250s", "1min 3s", "1 minute 5 seconds", "1,200ms")
  expect duration(text, 0) == text.size and duration("{text} 4 left", 0) == text.size
}

expect duration(each("1.0.2s", "3 services", "3", "3s4"), 0) is none
expect size("1,024.5 kB free", 0) == 10 and size("3 Bugs", 0) is none
expect speed("4,123 kB/s)", 0) == 10 and speed("4 kB", 0) is none

expect address("10.0.0.12:22", 0) == 9
  and address(each("1.2.3", "1.2.3.4.5", "1.2.3.4444"), 0) is none

expect id("123e4567-e89b-12d3-a456-426614174000.", 0) == 36 and id("deadbeefs", 0) is none
expect number("1,200.5, then", 0) == 7 and number("4th", 0) is none

test "every byte of a character is part of a word, unless the character is a sign" {
  for code in 0x80..0x20000 {
    char = Char.of(u32(code)) else continue
    line = "a{char}a"
    for at in 1..line.size - 1 { expect is_word_at(line, at) != is_sign(code) }
  }
}
