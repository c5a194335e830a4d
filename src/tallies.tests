import random
import ./helpers { fleet_of, line_for, output_for, rule_of, varied_runs }
import ./merge { Merge }

// Each rule here is a beginning and a star.
const beginnings: List<Str> = ["<1", "<1>", "<2", "<3", "<12", "<"]

fn tally_slowly(outputs: [List<Text>], is_counted: fn(Str) -> Bool) -> Tally {
  var tally = Tally {}
  for host, lines in outputs {
    tally.lines += lines.count(line => is_counted(line))
    if lines.any(line => is_counted(line)) { tally.hosts.push(host) }
  }

  tally
}

test "each line is counted once, in the transcript or under its first rule" (seed: u64) {
  var rng = random.new(seed)
  runs = varied_runs(edit rng).first_items(10)
  var hosts = fleet_of(runs.map(run => output_for(run) + "<1 unfinished"))
  var outputs = runs.map(run => run.map(line_for))
  starts = List.filled_by(rng.below(4), _ => beginnings[rng.below(beginnings.size)])
  hosts.set_ignore_rules(starts.map(start => rule_of("{start}*")))
  restarted = rng.below(outputs.size)
  hosts.restart(restarted)
  outputs[restarted].clear()

  all_lines = outputs.flat_map(lines => copy lines)
  var expected = List<(Size, Text?, Tally)>()
  for rule in 0..starts.size {
    texts = Set.of(all_lines)
      .keys()
      .filter(line => starts.find_where(start => line.starts_with(start)) == rule)
      .sorted()
    expected.push((rule, none, tally_slowly(outputs, line => texts.has(line))))
    for count in 1..=outputs.size {
      for text in texts {
        tally = tally_slowly(outputs, line => line == text)
        if tally.hosts.size == count { expected.push((rule, copy text, tally)) }
      }
    }
  }

  items = list_ignored(hosts)
  expect items.map(
    item => (item.rule, item.key.map(key => hosts.phrases.texts[key].utf8_lossy()), item.tally)
  ) == expected

  merge = Merge(hosts)
  ignored = items.filter(item => item.key is none).sum(item => item.tally.lines)
  expect merge.ignored_count(hosts) == ignored
  expect merge.transcript.layout.said[1..].sum() + ignored == all_lines.size

  next = beginnings[rng.below(beginnings.size)]
  expect preview(hosts, rule_of("{next}*")) == tally_slowly(
    outputs,
    line => line.starts_with(next) and not starts.any(start => line.starts_with(start)),
  )
}
