import ./helpers { rule_of }
import ./masks { MaskSettings }

test "each line means what its option does, and the rest are skipped" {
  lines: List<Str> = [
    "# apt",
    "",
    "  ",
    "ignore   linux-image-*",
    "ignore",
    "ignore #*",
    "ignore #* ",
    "ignore ",
    "done   ok *",
    "done",
    "done   ok * ",
    "mask size",
    "unmask duration",
    "mask id",
    "unmask id",
    "pattern pid=*",
    "pattern pid=*",
  ]
  expect parse(lines.join(each("\n", "\r\n"))) == Setup {
    mask_settings: MaskSettings {
      kinds: Set.of([Kind.host, :time, :speed, :size, :redraw]),
      patterns: ["pid=*"],
    },
    ignore_rules: [rule_of("  linux-image-*"), rule_of(""), rule_of("#*")],
    done_rules: [rule_of("  ok *"), rule_of("")],
  }
}

test "a wrong line is refused, with its number" {
  line = each(
    "mask colour",
    "mask",
    "mask  size",
    "pattern ",
    "ignore **",
    "done **",
    " ignore a",
    "ignore\ta",
    "hide a",
  )
  expect parse("# apt\n\nignore Hit:*\n{line}\nmask nothing\n") fails WrongLine { number: 4, .. }
}

const odd_bytes: List<u8> = ['a', ' ', '\t', '\r', '#', '*', '\\', 0x0c, 0xc3, 0xa9, 0xff]

// As it would come from the command line.
fn argument(picks: [u8]) -> Text {
  system.decode_file_name(picks.map(pick => odd_bytes[pick % odd_bytes.size]))
}

test "what's saved reads back the same" (
  kinds: List<Kind>,
  patterns: List<List<u8>>,
  typed: List<List<u8>>,
  typed_for_done: List<List<u8>>,
) {
  var setup = Setup { mask_settings: MaskSettings { kinds: Set.of(kinds) } }
  for picks in patterns {
    setup.mask_settings.patterns.push_unique("{argument(picks)}a")
  }

  for picks in typed {
    setup.ignore_rules.push_unique(Rule.parse(argument(picks)) catch :only_stars { continue })
  }

  for picks in typed_for_done {
    setup.done_rules.push_unique(Rule.parse(argument(picks)) catch :only_stars { continue })
  }

  expect parse(contents_for(setup)) == setup
}

test "a pattern that has a line break is saved as the same words" {
  setup = Setup {
    mask_settings: MaskSettings { kinds: Set(), patterns: ["pid\nignore a*", "b\r"] },
  }

  expect parse(contents_for(setup))
    == Setup { mask_settings: MaskSettings { kinds: Set(), patterns: ["pid ignore a*", "b"] } }
}
