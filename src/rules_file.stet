// The file that keeps rules and masks for the next run. Each line means what an option does.
import system
import ./masks { Kind }
import ./patterns { Pattern }
import ./rules { Purpose, Rule }
import ./setup { Setup }

// Every kind of mask is named, so the file doesn't depend on which are usual.
pub fn contents_for(setup: Setup) -> List<u8> {
  var text = "# Rules and masks for chorus --rules\n"
  for kind in Kind.all {
    word = if setup.mask_settings.kinds.has(kind) { "mask" } else { "unmask" }
    text.add("{word} {kind.name}\n")
  }

  // To a pattern, a line break is just the end of a word.
  for pattern in setup.mask_settings.patterns { text.add("pattern {pattern.replace("\n", " ")}\n") }
  for purpose in Purpose.all {
    for rule in setup.rules_for(purpose) { text.add(line_for(purpose, rule)) }
  }

  system.raw_name_bytes(text)
}

fn line_for(purpose: Purpose, rule: Rule) -> Text {
  if rule.text.is_empty() { "{purpose.name}\n" } else { "{purpose.name} {rule.text}\n" }
}

pub data WrongLine { number: Int, problem: Text }

// The file changes the usual masks. Bytes that aren't UTF-8 are read as on the command line.
pub fn parse(contents: [u8]) -> Setup {
  var setup = Setup.usual()
  for at, line in system.decode_file_name(contents).lines() {
    if line.is_blank() or line.starts_with("#") { continue }
    if apply(edit setup, line) is some(problem) { fail WrongLine { number: at + 1, problem } }
  }

  setup
}

// Returns what's wrong with the line, if anything is.
fn apply(edit setup: Setup, line: Str) -> Text? {
  (word, rest) = line.cut(' ')
  value = rest else ""
  if Purpose.from_name(word) is some(purpose) {
    setup.add_rule(purpose, value) catch e { return "{e.message(purpose)}" }
    return none
  }

  match word {
    "mask" | "unmask" => {
      kind = Kind.from_name(value)
        else return "\"{value}\" isn't one of {Kind.all.map(known => known.name).join(", ")}"

      setup.mask_settings.set(kind, word == "mask")
    }
    "pattern" => setup.mask_settings.patterns.push_unique(
      Pattern.of(copy value) else return "a pattern can't be blank"
    )
    else =>
      return "a line has to begin with ignore, done, mask, unmask or pattern, and then a space"
  }

  none
}
