import random
import ./helpers { fleet_of, line_for, output_for, rule_of, rules_of, varied_runs }
import ./masks { Kind, MaskSettings }

test "a row knows its hosts, and a host knows whether it's behind" {
  hosts = fleet_of(["a\nb\nc\n", "a\nb\nc\n", "a\n", "a\nfailed\n", ""])
  merge = Merge(hosts)
  expect merge.transcript.entries.map(entry => merge.hosts_of(entry))
    == [[0, 1, 2, 3, 4], [0, 1, 2, 3], [3], [3], [0, 1], [0, 1]]
  expect merge.hosts_where(host => merge.is_behind(host)) == [2, 4]
  expect merge.smallest_first().map(index => merge.groups[index].members) == [[3], [0, 1, 2, 4]]
}

const fragments: List<Str> = [
  "\n", "\n", "ok\n", "failed\n", "step", " ", "web1", "web2", "12:00", "3s", "\r", "\x1b[1m",
  "‹host›",
]

type Piece = fragment(u8) | byte(u8)

fn output_of(pieces: [Piece]) -> List<u8> {
  pieces.flat_map(piece => match piece {
    :fragment(pick) => copy fragments[pick % fragments.size].bytes
    :byte(byte) => [byte]
  })
}

type Outputs = [List<Piece>; 4]

fn whole_fleet(outputs: [List<u8>]) -> Fleet {
  var hosts = fleet_of(outputs.map(_ => ""))
  for host, output in outputs { hosts.append(host, output) }
  hosts
}

test "every host's output comes back exactly" (pieces: Outputs, kinds: List<Kind>) {
  outputs = pieces.map(host => output_of(host))
  var hosts = whole_fleet(outputs)
  for host, output in outputs { expect Merge(hosts).original(hosts, host) == output }
  hosts.set_masks(MaskSettings { kinds: Set.of(kinds), patterns: ["st*"] })
  for host, output in outputs { expect Merge(hosts).original(hosts, host) == output }
  hosts.set_ignore_rules([rule_of(""), rule_of("*ok"), rule_of("*‹*")])
  for host, output in outputs { expect Merge(hosts).original(hosts, host) == output }
}

test "hosts that stop at any byte of one output are one group" (
  pieces: List<Piece>,
  cuts: [u8; 4],
) {
  output = output_of(pieces)
  merge = Merge(whole_fleet(cuts.map(cut => copy output.first_items(cut))))
  expect merge.groups.size == 1
  expect not merge.transcript.entries.any(entry => entry.content is :turn(_))
}

test "the order of arrival doesn't matter" (pieces: Outputs, writes: List<(u8, u8)>) {
  outputs = pieces.map(host => output_of(host))
  var live = fleet_of(["", "", "", ""]), sent = [Size(0); 4]
  for (pick, size) in writes {
    host = pick % 4
    chunk = outputs[host][sent[host]..].first_items(size % 8)
    live.append(host, chunk)
    sent[host] += chunk.size
  }

  for host in reverse 0..4 { live.append(host, outputs[host][sent[host]..]) }
  (gradual, at_once) = (Merge(live), Merge(whole_fleet(outputs)))
  expect gradual.groups == at_once.groups and gradual.paths == at_once.paths
  expect gradual.transcript == at_once.transcript
}

// The head count at each place where the transcript has this line.
fn head_counts(hosts: Fleet, line: Str) -> List<Size> {
  merge = Merge(hosts)
  merge.transcript.layout.order
    .filter(row => merge.text(hosts, row) == line)
    .map(row => merge.transcript.layout.said[row])
}

test "a host that waited and went on rejoins, though others that waited gave up" {
  usual = "Start\nUnpack\nSet up\nDone\n"
  waiting = "Start\n" + "Waiting for lock\n".repeat(4)
  (failed, recovered) = ("{waiting}E: gave up\n", "{waiting}Unpack\nSet up\nDone\n")
  hosts = fleet_of([usual, usual, usual, failed, failed, recovered])
  expect head_counts(hosts, each("Unpack", "Set up", "Done")) == [4]
}

test "a host that retried and went on rejoins, though another retried much later" {
  (usual, late) = ("a\nb\nc\nd\n", "a\nb\nc\nRetry\nd\n")
  (failed, recovered) = ("a\nRetry\nE\n", "a\nRetry\nb\nc\nd\n")
  hosts = fleet_of([usual, usual, usual, late, late, failed, failed, recovered])
  expect head_counts(hosts, "b") == [6]
}

// A host says the run's lines in order. Before each of the `troubled` ones it may wait, and then
// give up. It may have got only part of the way.
fn troubled_output(edit rng: random.Rng, run: [Text], troubled: [Int]) -> Text {
  var lines = List<Text>()
  for at, line in run {
    if troubled.has(at) and rng.chance(0.5) {
      lines.grow_by(rng.between(1, 8), "Waiting to start {line}")
      if rng.chance(0.3) {
        lines.push("E: gave up")
        break
      }
    }

    lines.push(line)
  }

  if rng.chance(0.3) { lines.truncate(rng.between(0, lines.size)) }
  lines.map(line => "{line}\n").join("")
}

test "hosts that go on with a run share its lines, wherever others waited or gave up" (seed: u64) {
  var rng = random.new(seed)
  run = List.filled_by(rng.between(2, 12), step => "step {step}")

  // README.md's limits say why there's only one trouble unless most hosts had none.
  (of_most_hosts, troubles) =
    each((run.map(line => "{line}\n").join(""), 3), ("Connection refused\n", 1), ("", 1))
  troubled = List.filled_by(troubles, _ => rng.below(run.size))
  var outputs = List.filled(25, of_most_hosts)
  for _ in 0..8 {
    outputs.grow_by(rng.between(1, 3), troubled_output(edit rng, run, troubled))
  }

  hosts = fleet_of(outputs)
  for line in run {
    said = outputs.count(output => output.lines().has(line))
    if said > 0 { expect head_counts(hosts, line) == [said] }
  }
}

// Makes key 0's line a blank one, since those rejoin in a way of their own.
fn with_blanks(text: Str) -> Text { text.replace(line_for(0), "") }

fn rules_for(keys: [Key]) -> List<Text> { keys.map(key => with_blanks(line_for(key))) }

test "the picture is the one that there'd be if the ignored lines had never been written" (
  seed: u64,
) {
  var rng = random.new(seed)
  runs = varied_runs(edit rng)
  endings = runs.map(_ => if rng.chance(0.2) { line_for(rng.below(16)) } else { "" })
  ignored = List.filled_by(rng.below(6), _ => Key(rng.below(16)))
  var noisy = fleet_of(runs.map(_ => "")), quiet = fleet_of(runs.map(_ => ""))

  // The rules come after some hosts' output, and before the others'.
  rules_come_at = rng.below(runs.size)
  for host, run in runs {
    if host == rules_come_at { noisy.set_ignore_rules(rules_of(rules_for(ignored))) }

    noisy.append(host, with_blanks(output_for(run)) + endings[host])
    quiet.append(
      host,
      with_blanks(output_for(run.filter(key => not ignored.has(key)))) + endings[host],
    )
  }

  (sifted, plain) = (Merge(noisy), Merge(quiet))
  expect sifted.groups == plain.groups and sifted.departures == plain.departures
  expect sifted.paths == plain.paths and sifted.transcript == plain.transcript
  for row in plain.transcript.layout.order {
    expect sifted.text(noisy, row) == plain.text(quiet, row)
  }
}

fn is_done(output: Str, done: Str, ignored: Str) -> Bool {
  Merge(fleet_of([output], ignore: [ignored], done: [done])).is_done[0]
}

test is_done {
  "Start\nDone\n", "Done", "W:*"                => true
  "web1 took 7s \r\n", "‹host› took *", "W:*"   => true
  "Done\nE: hook failed\n", "Done", "W:*"       => false
  "Start\nDone", "Done", "W:*"                  => false
  "Done\nReboot? ", "Done", "W:*"               => false
  "\x1b[32mDone\n\x1b[0m", "Done", "W:*"        => true
  "", "", "W:*"                                 => false
  "Start\n\n", "", "W:*"                        => true
  "Done\nW: a\nW: b\n", "Done", "W:*"           => true
  "Done\nE: hook failed\nW: a\n", "Done", "W:*" => false
  "Done\nW: overwrite? ", "Done", "W:*"         => false
  "W: a\n", "Done", "W:*"                       => false
  "Start\nDone\n\n", "Done", ""                 => true
  "Start\nDone\n", "Done", "Done"               => true
}

test "done rules change only which hosts are done, and those aren't behind" (seed: u64) {
  var rng = random.new(seed)
  runs = varied_runs(edit rng)
  endings = runs.map(_ => if rng.chance(0.2) { line_for(rng.below(16)) } else { "" })
  good = List.filled_by(rng.below(8), _ => Key(rng.below(16)))
  ignored = List.filled_by(rng.below(6), _ => Key(rng.below(16)))
  outputs = List.filled_by(runs.size, host => with_blanks(output_for(runs[host])) + endings[host])
  plain = Merge(fleet_of(outputs, ignore: rules_for(ignored)))
  judged = Merge(fleet_of(outputs, ignore: rules_for(ignored), done: rules_for(good)))
  expect judged.groups == plain.groups and judged.departures == plain.departures
  expect judged.paths == plain.paths and judged.transcript == plain.transcript
  for host, run in runs {
    last = run.last_where(key => good.has(key) or not ignored.has(key))
    has_finished = endings[host].is_empty() and last is some(key) and good.has(key)
    expect judged.is_done[host] == has_finished and not plain.is_done[host]
    expect judged.is_behind(host) == (plain.is_behind(host) and not has_finished)
  }
}
