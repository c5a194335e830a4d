import ./helpers { rule_of }

test "each line means what its option does, and the rest are skipped" {
  lines: List<Str> = [
    "# apt",
    "",
    "  ",
    "ignore   linux-image-*",
    "ignore",
    "ignore #*",
    "ignore #* ",
    "ignore ",
    "mask size",
    "unmask duration",
    "mask id",
    "unmask id",
    "pattern pid=*",
    "pattern pid=*",
  ]
  expect parse(lines.join(each("\n", "\r\n"))) == Setup {
    choice: Choice {
      kinds: Set.of([Kind.host, :time, :speed, :size, :redraw]),
      patterns: ["pid=*"],
    },
    rules: [rule_of("  linux-image-*"), rule_of(""), rule_of("#*")],
  }
}

test "a wrong line is refused, with its number" {
  line = each(
    "mask colour",
    "mask",
    "mask  size",
    "pattern ",
    "ignore **",
    " ignore a",
    "ignore\ta",
    "hide a",
  )
  expect parse("# apt\n\nignore Hit:*\n{line}\nmask nothing\n") fails WrongLine { number: 4, .. }
}
