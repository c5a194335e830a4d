// The file that keeps rules and masks for the next run. Each line means what an option does.
import system
import ./masks { MaskSettings, Kind }
import ./patterns { Pattern }
import ./rules { Rule }

// `rules` are for the lines to ignore.
pub data Setup { mask_settings: MaskSettings, rules: List<Rule> = [], done_rules: List<Rule> = [] }

pub fn Setup.usual() -> Setup { Setup { mask_settings: MaskSettings.usual() } }

// Every kind of mask is named, so the file doesn't depend on which are usual.
pub fn Setup.contents(self) -> List<u8> {
  var text = "# Rules and masks for chorus --rules\n"
  for kind in Kind.all {
    text.add(
      if @mask_settings.kinds.has(kind) { "mask {kind.name}\n" } else { "unmask {kind.name}\n" }
    )
  }

  // To a pattern, a line break is just the end of a word.
  for pattern in @mask_settings.patterns { text.add("pattern {pattern.replace("\n", " ")}\n") }
  for rule in @rules { text.add(line_for("ignore", rule)) }
  for rule in @done_rules { text.add(line_for("done", rule)) }
  system.raw_name_bytes(text)
}

fn line_for(word: Str, rule: Rule) -> Text {
  if rule.text.is_empty() { "{word}\n" } else { "{word} {rule.text}\n" }
}

pub data WrongLine { number: Int, problem: Text }

// The file changes the usual masks. Bytes that aren't UTF-8 are read as on the command line.
pub fn parse(contents: [u8]) -> Setup {
  var setup = Setup.usual()
  for at, line in system.decode_file_name(contents).lines() {
    if line.is_blank() or line.starts_with("#") { continue }
    if setup.apply(line) is some(problem) { fail WrongLine { number: at + 1, problem } }
  }

  setup
}

// Returns what's wrong with the line, if anything is.
fn Setup.apply(edit self, line: Str) -> Text? {
  (word, rest) = line.cut(' ')
  value = rest else ""
  match word {
    "ignore" => @rules.push_unique(Rule.parse(value) catch e { return "{e.message}" })
    "done" => @done_rules.push_unique(Rule.parse(value) catch e { return "{e.message_for_done()}" })
    "mask" | "unmask" => {
      kind = Kind.from_name(value)
        else return "\"{value}\" isn't one of {Kind.all.map(known => known.name).join(", ")}"

      @mask_settings.set(kind, word == "mask")
    }
    "pattern" => @mask_settings.patterns.push_unique(
      Pattern.of(copy value) else return "a pattern can't be blank"
    )
    else =>
      return "a line has to begin with ignore, done, mask, unmask or pattern, and then a space"
  }

  none
}
