import random
import ./fleet { Fleet }
import ./masks { Choice }
import ./phrases { Key }
import ./rules { Rule }

// Up to ten hosts, named h0, h1 and so on, that have written these outputs.
pub fn fleet_of(outputs: [Str]) -> Fleet {
  var fleet = Fleet(Choice.usual())
  _ = fleet.set_hosts(List.filled_by(outputs.size, host => "h{host}"))
  for host, output in outputs { fleet.append(host, output) }
  fleet
}

pub fn rule_of(typed: Str) -> Rule {
  Rule.parse(typed) catch e { panic("{e.message}") }
}

// With so few different lines, generated hosts often agree. 0 is the blank line.
pub type Letter = Int where 0 <= it <= 3

pub fn keys_of(letters: [Letter]) -> List<Key> { letters.map(letter => Key(letter)) }

// Up to twelve hosts' lines. Each host copies an earlier one, and then adds, changes or leaves out
// lines, or stops early. So there are branches of branches, and branches that meet.
pub fn varied_runs(edit rng: random.Rng) -> List<List<Key>> {
  var runs: List<List<Key>> = [List.filled_by(rng.between(0, 6), line => Key(line + 1))]
  for _ in 0..rng.below(12) {
    var run = copy runs[rng.below(runs.size)]
    for _ in 0..rng.below(3) {
      at = rng.between(0, run.size)
      if rng.chance(0.4) { run.remove_range(at, rng.between(at, run.size)) }
      if rng.chance(0.3) { run.truncate(at) }
      for _ in 0..rng.below(4) { run.insert(at, Key(rng.below(16))) }
    }

    runs.push(run)
  }

  runs
}
