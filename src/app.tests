import random
import ./helpers { fleet_of, output_for, rule_of, varied_runs }

fn App.receive(edit self, host: Size, output: Str) {
  @update((edit hosts) => {
    hosts.append(host, output)
    true
  })
}

fn App.try_again(edit self, host: Size, output: Str) {
  @update((edit hosts) => {
    hosts.restart(host)
    hosts.append(host, output)
    true
  })
}

fn App.remove_host(edit self, name: Str) {
  names = @fleet.hosts.map(host => copy host.name).filter(other => other != name)
  @update((edit hosts) => hosts.set_hosts(names))
}

fn App.line(self) -> Text { @merge.text(@fleet, @entry().row).utf8_lossy() }

test "the cursor follows the end until it's moved" {
  var app = App(fleet_of(["a\n", "a\n"]))
  app.receive(0, "b\n")
  expect app.line() == "b"
  app.move_to(app.cursor - 1)
  app.receive(0, "c\n")
  expect app.line() == "a"
  app.follow()
  expect app.line() == "c"
}

test "the cursor stays on its line when a branch appears above it" {
  var app = App(fleet_of(["a\nb\nc\nd\n", ""]))
  app.move_to(3)
  app.receive(1, "a\nwarning\nb\n")
  expect app.line() == "c" and app.cursor == 6
}

test "the cursor stays on a fork when entries appear between it and its branch" {
  var app = App(fleet_of(["a\nb\nc\n", "a\nb\nc\n", "a\nb\nE\n", "a\nE\n", "a\n"]))
  expect app.visit_fork(:forward) and app.chosen() == [3]
  app.receive(4, each("half", "b\nhalf", "X\nb\n", "c\n"))
  expect app.entry().content is :turn(_) and app.chosen() == [3]
}

test "hosts that skip ahead stay chosen when another starts a line there" {
  var app = App(fleet_of(["a\nb\nc\n", "a\nb\nc\n", "a\nc\n", "a\n"]))
  expect app.visit_fork(:forward) and app.names_to_save() == ["web3"]
  app.receive(3, "half")
  expect app.names_to_save() == ["web3"]
}

test "hosts that rejoin stay chosen when others rejoin there from another lane" {
  usual = "a\nb\n"
  var app = App(fleet_of([usual, usual, usual, usual, "a\nX\nY\nb\n", "a\nX\nY\n", "a\nX\nZ\n"]))
  app.move_to(app.cursor - 1)
  expect app.names_to_save() == ["web5"]
  app.receive(6, "b\n")
  expect app.names_to_save() == ["web5"]
}

test "a host in the middle of a line stays chosen when another starts one" {
  var app = App(fleet_of(["a\n", "a\nRestart? "]))
  app.move_to(app.cursor)
  expect app.names_to_save() == ["web2"]
  app.receive(0, "Working")
  expect app.names_to_save() == ["web2"]
  app.receive(1, "no\n")
  expect app.names_to_save() == ["web2"] and app.line() == "Restart? no"
}

const arrivals: List<Str> = ["a\n", "b\n", "c\n", "d\n", "X\n", "\n", "half"]

fn App.receive_some(edit self, edit rng: random.Rng) {
  @receive(rng.below(@fleet.hosts.size), arrivals[rng.below(arrivals.size)])
}

test "whatever arrives, the cursor stays with a host that was chosen" (seed: u64) {
  var rng = random.new(seed)
  var app = App(fleet_of(List.filled(rng.between(2, 8), "")))
  for _ in 0..rng.below(30) { app.receive_some(edit rng) }
  app.move_to(rng.below(app.cursor + 1))
  (host, kind) = (app.chosen()[0], app.entry().kind())
  for _ in 0..10 {
    app.receive_some(edit rng)
    expect app.chosen().has(host) and (app.entry().kind() == kind or app.entry().kind() == :line)
  }
}

test "trying one failed host again doesn't choose the hosts that succeeded" {
  (usual, failed) = ("a\nb\nc\n", "a\nE\n")
  var app = App(fleet_of([usual, usual, usual, failed, failed]))
  app.visit_group(:forward)
  if each(true, false) { app.end_visit() }
  expect app.names_to_save() == ["web4", "web5"]
  app.try_again(3, usual)
  expect app.names_to_save() == ["web5"]
  app.try_again(4, usual)
  expect app.names_to_save().is_empty()
}

test "when hosts start again or go, the choice stays with the rest, or is nobody" (seed: u64) {
  var rng = random.new(seed)
  var app = App(fleet_of(List.filled(rng.between(2, 8), "")))
  for _ in 0..rng.below(40) { app.receive_some(edit rng) }
  app.move_to(rng.below(app.cursor + 1))
  match each(0..4) {
    0 => app.visit_group(:forward)
    1 => _ = app.visit_fork(:forward)
    2 => _ = app.visit_waiting(:forward)
    else => {}
  }

  var undisturbed = app.chosen_names()
  for _ in 0..app.fleet.hosts.size {
    host = rng.below(app.fleet.hosts.size)
    name = copy app.fleet.hosts[host].name
    undisturbed.retain(other => other != name)
    if rng.chance(0.7) {
      app.try_again(host, arrivals.filter(_ => rng.chance(0.5)).join(""))
    } else {
      app.remove_host(name)
    }

    // A host stops waiting if those that were ahead of it have gone.
    if app.visit is :waiting
        and undisturbed.first() is some(first)
        and app.fleet.find(first) is some(kept)
        and not app.merge.is_waiting(kept) {
      expect not app.chosen().has(kept)
      continue
    }

    chosen = app.chosen_names()
    expect chosen.any(other => undisturbed.has(other)) or (chosen + undisturbed).is_empty()
  }
}

test "after Esc, the choice stays with the line's hosts when the waiting ones start again" {
  var app = App(fleet_of(["a\n", "a\nb\n"]))
  expect app.visit_waiting(:forward) and app.chosen() == [0]
  app.end_visit()
  app.try_again(0, "a\n")
  expect app.chosen() == [1]
}

test "the cursor survives the loss of its host" {
  var app = App(fleet_of(["a\nb\nc\n"]))
  app.move_to(2)
  if each(true, false) { app.try_again(0, "") } else { app.remove_host("web1") }
  expect app.cursor == 0
}

const outputs: List<Text> = [
  "a\nb\nc\n", "a\nX\nb\nc\n", "a\nb\nY\n", "a\nX\nb\n", "a\n", "a\nb\nc\n", "a\nb\nc\nok? ",
]

test "groups are visited from the smallest up, at the line that sets each apart" {
  var app = App(fleet_of(outputs))
  app.visit_group(:forward)
  expect app.chosen() == [2] and app.line() == "Y"
  app.visit_group(:forward)
  expect app.chosen() == [1, 3] and app.line() == "X"
  app.visit_group(:forward)
  expect app.chosen() == [0, 4, 5, 6] and app.line() == "c"
  app.visit_group(:forward)
  expect app.chosen() == [2]
  app.visit_group(:back)
  expect app.chosen() == [0, 4, 5, 6]
}

test "a group stays chosen as the cursor moves, without the hosts that join it" {
  var app = App(fleet_of(outputs))
  app.visit_group(:forward)
  app.move_to(1)
  app.receive(4, "b\nY\n")
  expect app.chosen() == [2] and app.visited() == [2, 4]
  app.end_visit()
  expect app.chosen().size == 7
}

test "waiting hosts are visited from the furthest behind" {
  var app = App(fleet_of(outputs))
  expect app.visit_waiting(:forward) and app.chosen() == [4]
  expect app.visit_waiting(:forward) and app.chosen() == [3]
  expect app.visit_waiting(:forward) and app.chosen() == [6]
  expect app.visit_waiting(:forward) and app.chosen() == [4]

  // One that moves on isn't waiting there any more.
  app.receive(4, "b\nc\n")
  expect app.chosen().is_empty()
}

test "hosts that have finished aren't waiting because another is at a prompt" {
  var app = App(fleet_of(["done\n", "done\n", "done\nReboot? "]))
  expect app.visit_waiting(:forward) and app.names_to_save() == ["web3"]
}

test "a host that only resets its color after its last line isn't waiting" {
  var app = App(fleet_of(["\x1b[32mdone\n\x1b[0m"]))
  expect not app.visit_waiting(:forward)
}

// What may follow a host's last line break, and whether there's anything to see in it.
const endings: List<(Str, Bool)> = [
  ("", false),
  ("\x1b[0m", false),
  (" \r", false),
  ("ok? ", true),
  ("5%\r", true),
]

test "going round the waiting hosts finds each that's behind or mid-line, and no other" (
  seed: u64,
) {
  var rng = random.new(seed)
  runs = varied_runs(edit rng).first_items(10).map(output_for)
  ends = runs.map(_ => endings[rng.below(endings.size)])
  written = List.filled_by(runs.size, host => runs[host] + ends[host].0)
  var app = App(fleet_of(written)), found = Set<HostId>()
  for _ in runs {
    if app.visit_waiting(:forward) { found.extend(app.chosen()) }
  }

  entries = app.merge.transcript.entries
  for host, (_, is_mid_line) in ends {
    expect found.has(host) == (is_mid_line or app.merge.is_behind(host))
    expect entries.any(entry => entry.content is :unfinished(line) and line.hosts.has(host))
      == is_mid_line
  }
}

test "forks are visited in order" {
  var app = App(fleet_of(outputs))
  expect app.visit_fork(:forward) and app.chosen() == [1, 3]
  expect app.visit_fork(:forward) and app.chosen() == [2]
  expect app.visit_fork(:back) and app.chosen() == [1, 3]
}

test "there's nothing to visit without hosts" {
  var app = App(fleet_of([]))
  app.visit_group(:forward)
  expect not app.visit_waiting(:forward) and not app.visit_fork(:back) and app.chosen().is_empty()
}

test "the cursor stays on its line as rules come and go, or just above while that's ignored" {
  var app = App(fleet_of(["a\nnoise\nb\nc\nd\n"]))
  app.move_to(4)
  expect app.add_ignore_rule(rule_of("noise")) and app.line() == "c"
  expect app.add_ignore_rule(rule_of("c")) and app.line() == "b"
  app.remove_ignore_rule(rule_of("c"))
  expect app.line() == "c"
  app.move_to(app.cursor + 1)
  app.remove_ignore_rule(rule_of("noise"))
  expect app.line() == "d"
}

test "the cursor stays with an unfinished line that follows ignored ones" {
  var app = App(fleet_of(["a\nnoise\nok? "]))
  _ = app.add_ignore_rule(rule_of("noise*"))
  app.move_to(app.cursor)
  app.remove_ignore_rule(rule_of("noise*"))
  expect app.entry().kind() == :unfinished
  app.receive(0, "y\nb\n")
  expect app.line() == "ok? y"
  expect app.add_ignore_rule(rule_of("ok*")) and app.line() == "noise"
}

test "a rule that's already there isn't added again" {
  var app = App(fleet_of([]))
  expect app.add_ignore_rule(rule_of("a*")) and not app.add_ignore_rule(rule_of("a* "))
  expect app.fleet.setup.ignore_rules.size == 1
}
