import random
import ./fleet { Fleet }
import ./phrases { Key }
import ./rules { Rule }
import ./setup { Setup }

// web1, web2 and so on.
pub fn host_names(count: Size) -> List<Text> { List.filled_by(count, host => "web{host + 1}") }

// The hosts have written these outputs in the order of their names, where web10 is before web2.
// The rules are as for --ignore and --done.
pub fn fleet_of(outputs: [Text], ignore: [Text] = [], done: [Text] = []) -> Fleet {
  var fleet =
    Fleet(Setup { ..Setup.usual(), ignore_rules: rules_of(ignore), done_rules: rules_of(done) })
  _ = fleet.set_hosts(host_names(outputs.size))
  for host, output in outputs { fleet.append(host, output) }
  fleet
}

pub fn rule_of(typed: Str) -> Rule {
  Rule.parse(typed) catch e { panic("{e}") }
}

pub fn rules_of(typed: [Text]) -> List<Rule> { typed.map(rule => rule_of(rule)) }

// With so few different lines, generated hosts often agree. 0 is the blank line.
pub type Letter = Int where 0 <= it <= 3

pub fn keys_of(letters: [Letter]) -> List<Key> { letters.map(letter => Key(letter)) }

// A line that stands for a key, and that no usual mask changes.
pub fn line_for(key: Key) -> Text { "<{key}>" }

// What a host writes to say these lines.
pub fn output_for(run: [Key]) -> Text { run.map(key => "{line_for(key)}\n").join("") }

// Up to twelve hosts' lines. Each host copies an earlier one, and then adds, changes or leaves out
// lines, or stops early. So there are branches of branches, and branches that meet.
pub fn varied_runs(edit rng: random.Rng) -> List<List<Key>> {
  var runs: List<List<Key>> = [List.filled_by(rng.between(0, 6), line => Key(line + 1))]
  for _ in 0..rng.below(12) {
    var run = copy runs[rng.below(runs.size)]
    for _ in 0..rng.below(3) {
      at = rng.between(0, run.size)
      if rng.chance(0.4) { run.remove_range(at, rng.between(at, run.size)) }
      if rng.chance(0.3) { run.truncate(at) }
      for _ in 0..rng.below(4) { run.insert(at, Key(rng.below(16))) }
    }

    runs.push(run)
  }

  runs
}

const silent_codes: List<Str> = ["\x07", "\x0e", "\x0f", "\x1b7", "\x1b8", "\x1b=", "\x1b>"]

const title_parts: List<Str> = [
  "0;", "8;;", "root@web1", "é", " ", "\\", "\r", "\x08", "\x0f", "\x1b[2K", "\x1b]",
]

// A code for which a terminal shows nothing.
fn silent_code(edit rng: random.Rng) -> Text {
  if rng.chance(0.7) { return silent_codes[rng.below(silent_codes.size)] }
  title = List.filled_by(rng.below(5), _ => title_parts[rng.below(title_parts.size)]).join("")
  "\x1b]{title}{if rng.chance(0.5) { "\x07" } else { "\x1b\\" }}"
}

// Such codes may come anywhere, even inside a character or a control sequence.
pub fn with_silent_codes(output: [u8], edit rng: random.Rng) -> List<u8> {
  var coded = List<u8>()
  for at in 0..=output.size {
    while rng.chance(0.2) { coded.extend(silent_code(edit rng)) }
    if output.get(at) is some(byte) { coded.push(byte) }
  }

  coded
}
