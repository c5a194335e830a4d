// Lemmas about splitting output into lines.
part of fleet

proof fn lines_begin_alike(long: [List<u8>], long_end: [u8], short: [List<u8>], short_end: [u8]) {
  require not long_end.has('\n') and every line in long { not line.has('\n') }
  require not short_end.has('\n') and every line in short { not line.has('\n') }
  require (with_breaks(long) + long_end).starts_with(with_breaks(short) + short_end)
  claim short.is_prefix_of(long)
  decreases short.size

  if short.size > 0 {
    first_line_comes_first(short)
    first_lines_match(
      long[0],
      with_breaks(long[1..]) + long_end,
      short[0],
      with_breaks(short[1..]) + short_end,
    )
    lines_begin_alike(long[1..], long_end, short[1..], short_end)
  }
}

proof fn first_line_comes_first(lines: [List<u8>]) {
  require lines.size > 0
  claim with_breaks(lines) == lines[0] + "\n" + with_breaks(lines[1..])
}

proof fn first_lines_match(a: [u8], a_rest: [u8], b: [u8], b_rest: [u8]) {
  require not a.has('\n') and not b.has('\n')
  require (a + "\n" + a_rest).starts_with(b + "\n" + b_rest)
  claim a == b and a_rest.starts_with(b_rest)
}
