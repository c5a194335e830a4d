import io
import random
import system { FakeDisk }
import ./helpers { host_names, rule_of, with_silent_codes }
import ./masks
import ./viewer {
  Viewer, chosen_on, cursor_line, ending_runs, failed_run, finished, number_at, panel_on,
  screen_after, upgrade, viewer,
}

with Fs, Disk, FileInfo, FileControl = FakeDisk.new()

test "keys move the cursor, and scroll sideways" {
  expect cursor_line(screen_after("gjjjk")).contains("2 branch off")
  expect cursor_line(screen_after("g\x1b[6~")).contains("done")
  expect screen_after("k").contains("End to follow") and screen_after("kG").contains("following")
  expect cursor_line(screen_after("gj\x1b[C")).ends_with("●    ‹time›")
}

test "a host's control characters don't reach the terminal" {
  var shown = viewer(["\x1b]0;title\x07\n"])
  expect shown.press("\r").contains("␛]0;title?")
  shown.screen.app.set_masks(masks.Choice { kinds: Set() })
  expect shown.press("\r").contains("?]0;title?")
}

test "s saves the chosen hosts" {
  expect screen_after("nns").contains("Saved 2 hosts in saved/hosts-1.txt")
  expect io.read("saved/hosts-1.txt") == "web3\nweb4\n"
}

test "s saves the marked hosts instead, each once, and then unmarks them" {
  var shown = viewer(upgrade)
  expect shown.press("n n b gf  ").contains("4 marked")
  expect shown.press("n").contains("*web5") and not shown.press("Gs").contains("marked")
  expect io.read("saved/hosts-1.txt") == "web3\nweb4\nweb5\nweb6\n"
  expect not shown.press(" u").contains("marked")
}

const choosing_keys: List<Str> = [
  "n", "N", "b", "f", "j", "k", "g", "G", "\x1b", " ", " ", "u", "s", "s",
]

test "whatever keys are pressed, a list has the hosts that were marked or shown as chosen" (
  picks: List<u8>,
) {
  run_as_written()
  var shown = viewer(upgrade, rows: 24), marked = Set<Text>(), lists = List<Text>()
  var chosen = chosen_on(shown.press(""))
  for pick in picks.first_items(30) {
    key = choosing_keys[pick % choosing_keys.size]
    expect not chosen.is_empty()
    if key == " " {
      names = Set.of(chosen)
      marked = if marked.has_all(names) { marked.difference(names) } else { marked.union(names) }
    }

    if key == "s" {
      lists.push(
        (if marked.is_empty() { copy chosen } else { marked.keys().sorted() }).join("\n") + "\n"
      )
    }

    if key == "s" or key == "u" { marked = Set() }
    chosen = chosen_on(shown.press(key))
  }

  expect Fs.files.size == lists.size
  for at, list in lists { expect io.read("saved/hosts-{at + 1}.txt") == list }
}

test "a fork's hosts are still the only ones chosen once their way is the main lane" {
  locked = "Start\nWaiting for lock\nUnpacking\n"
  var shown = viewer([locked, locked, "Start\nUnpacking\n", "Start\n", "Start\n"])
  _ = shown.press("f")
  for name in ["web4", "web5"] { shown.receive(name, "Unpacking\n") }
  expect shown.save() == ["web3"]
  screen = shown.press("")
  expect cursor_line(screen).ends_with("Start") and screen.contains("Chosen: 1 of 5 on this line")
  _ = shown.press("\x1b")
  expect shown.save() == ["web1", "web2", "web3", "web4", "web5"]
}

// web3 is chosen by n. Then two more meet its error, and three that are behind go in its group.
fn viewer_with_grown_group() -> Viewer {
  var outputs: List<Text> = ["Start\nUnpacking\n", "Start\nUnpacking\n", failed_run]
  outputs.grow_by(5, "Start\n")
  var shown = viewer(outputs)
  _ = shown.press("n")
  for name in ["web4", "web5"] { shown.receive(name, "E: no space\n") }
  shown
}

test "hosts that join a chosen group aren't chosen" {
  var shown = viewer_with_grown_group()
  expect shown.save() == ["web3"]
  screen = shown.press("")
  expect screen.contains("Chosen: 1 of 6 in the group")
  expect screen.contains("    2  ■ Unpacking") and screen.contains(">   6  ● the main group")
  expect shown.press(" ").contains("1 marked") and shown.save() == ["web3"]
  expect shown.press("nn").contains("the group of 6 hosts")
  expect shown.save() == ["web3", "web4", "web5", "web6", "web7", "web8"]
}

test "Enter shows just the chosen hosts, and closing it or the masks makes no new choice" {
  var shown = viewer_with_grown_group()
  expect shown.press("\r").contains("web3 as it wrote it (1 of 1 chosen)")
  for keys in ["n", "j", "\x1b", "m", "\x1b"] { _ = shown.press(keys) }
  expect shown.save() == ["web3"]
}

test "a host that catches up with the waiting ones isn't chosen" {
  halfway = "Start\nUnpacking\n"
  var shown = viewer(["{halfway}Done\n", halfway, halfway, "Start\n"])
  _ = shown.press("bb")
  expect shown.save() == ["web2", "web3"]
  shown.receive("web2", "Done\n")
  shown.receive("web4", "Unpacking\n")
  expect shown.save() == ["web3"] and shown.press("").contains("Chosen: 1 of 2 waiting here")
}

test "the choice is live while the cursor follows the end, and only then" {
  var shown = viewer(["Start\nDone\n", "Start\n"])
  shown.receive("web2", "Done\n")
  expect shown.save() == ["web1", "web2"]
  _ = shown.press("\x1b[A")
  shown.set_hosts(["web1", "web2", "web3"])
  shown.receive("web3", "Start\n")
  expect shown.save() == ["web1", "web2"]
  screen = shown.press("")
  expect cursor_line(screen).ends_with("Start") and number_at(cursor_line(screen), 0, 6) == 3
  expect screen.contains("Chosen: 2 of 3 on this line")
}

test "a chosen host that starts again or goes doesn't come back" {
  done = "Start\nDone\n"
  var shown = viewer([done, done, failed_run, failed_run, done])
  _ = shown.press("n")
  if each(true, false) {
    shown.empty_file("web3")
  } else {
    shown.set_hosts(["web1", "web2", "web4", "web5"])
    shown.set_hosts(["web1", "web2", "web3", "web4", "web5"])
  }

  shown.receive("web3", failed_run)
  expect shown.save() == ["web4"]
}

const arrivals: List<Str> = ["a\n", "a\n", "b\n", "c\n", "took 1s\n", "took 2s\n", "half"]

// Output arrives, a file is emptied, appears or goes, or the masks or the rules change. Returns the
// name of any host whose attempt that ended.
fn disturb(edit shown: Viewer, edit rng: random.Rng) -> Text? {
  name = "web{rng.between(1, 6)}"
  names = shown.screen.app.fleet.hosts.map(host => copy host.name)
  match rng.below(20) {
    _ if not names.has(name) => shown.set_hosts(names + [copy name])
    0 => {
      shown.empty_file(name)
      return name
    }
    1 => {
      shown.set_hosts(names.filter(other => other != name))
      return name
    }
    2 => {
      var choice = copy shown.screen.app.fleet.choice
      choice.set(:duration, rng.chance(0.5))
      shown.screen.app.set_masks(choice)
    }
    3 | 4 => {
      rule = rule_of(if rng.chance(0.5) { "a" } else { "took *" })
      if not shown.screen.app.add_rule(rule) { shown.screen.app.remove_rule(rule) }
    }
    else => shown.receive(name, arrivals[rng.below(arrivals.size)])
  }

  none
}

// The hosts that the visited group, line or fork has now.
fn names_there(state: App) -> List<Text> {
  hosts: List<Size> = match state.visit {
    :nobody => []
    :entry => state.merge.hosts_of(state.entry())
    :rest => state.merge.hosts_where(host => not state.merge.is_done[host])
    :waiting => state.merge.hosts_waiting_at(state.entry().row)
    :group => state.merge.groups[state.visited_group() else panic("it's a group")].members
  }

  hosts.map(host => copy state.fleet.hosts[host].name)
}

test "whatever happens after a choice, s saves those of its hosts that are still there" (
  seed: u64,
) {
  run_as_written()
  var rng = random.new(seed), shown = viewer(["", "", "", "", ""])
  var picked = List<Text>(), is_live = true
  for _ in 0..6 {
    for _ in 0..rng.below(12) {
      if disturb(edit shown, edit rng) is some(ended) { picked.retain(name => name != ended) }
    }

    there = names_there(shown.screen.app)
    chosen = there.filter(name => is_live or picked.has(name))
    expect shown.save() == chosen
    expect shown.press("").contains("Chosen: {chosen.size} of {there.size} ")
      == (chosen.size < there.size)

    keys: List<Str> = ["n", "N", "b", "B", "f", "F", "\x1b", "j", "k", "g", "G"]
    key = keys[rng.below(keys.size)]
    screen = shown.press(key)
    has_group = shown.screen.app.visited_group() is not none
    if screen.contains("No host is behind") or screen.contains("has no forks") { continue }
    if has_group and "jkgG".contains(key) { continue }
    picked = names_there(shown.screen.app)
    is_live = screen.contains("following") and not has_group
  }
}

test "a save that fails says so, and keeps the marks" {
  Fs.free_bytes = 0
  screen = screen_after("n s")
  expect screen.contains("Not saved") and screen.contains("1 marked") and Fs.files.is_empty()
}

test "an empty list isn't saved" {
  var shown = viewer([])
  expect shown.press("s").contains("No host is chosen.") and Fs.files.is_empty()
}

test "closing the list or the box makes no new choice" {
  var shown = viewer_with_grown_group()
  for keys in ["I", "j", "\x1b", "i", "\x1b"] { _ = shown.press(keys) }
  expect shown.save() == ["web3"]
}

test "the keys for ignoring are listed on a screen of 80 columns, and take no row from it" {
  screen = screen_after("gs")
  expect screen.contains("i ignore  I list ignored") and chosen_on(screen).size == 6
}

test "b finds a host at a prompt without those that are done on its line" {
  var shown = viewer(["Done\n", "Done\nReboot? ", "Done\nE: hook failed\n"], done: ["Done"])
  expect shown.press("b").contains("1 host waiting here") and shown.save() == ["web2"]
}

test "r chooses the hosts that aren't done, whatever their groups, and shows their last lines" {
  var shown = viewer(ending_runs, done: [finished])
  screen = shown.press(each("r", "gr", "nr", "br"))
  expect screen.contains("Chosen: 3 hosts not done")
  expect panel_on(screen) == ["web4 E: hook failed", "web5 Start", "web6 E: no space"]
  expect shown.save() == ["web4", "web5", "web6"]
}

test "the rest stay chosen after a move, and a host that finishes leaves them" {
  var shown = viewer(ending_runs, done: [finished])
  _ = shown.press(each("r\x1b[A", "r", "rgG"))
  shown.receive("web5", "Unpacking\n")
  expect panel_on(shown.press(""))[1] == "web5 Unpacking"
  shown.receive("web5", "web5 finished in 4s\n")
  expect shown.header() == "6 hosts in 2 groups, 4 done"
  expect shown.press("").contains("Chosen: 2 of 3, 1 finished") and shown.save() == ["web4", "web6"]
}

test "a host that's in the middle of a line, or has said nothing, isn't done" {
  var shown = viewer(["Start\nDone\n", "Start\nDone", "Start\nDone\nReboot? ", ""], done: ["Done"])
  expect shown.header().contains(", 1 done")
  expect panel_on(shown.press("r")) == ["web2 Done", "web3 Reboot?", "web4"]
  expect shown.save() == ["web2", "web3", "web4"]
  shown.receive("web2", "\n")
  expect shown.header().contains(", 2 done")
}

const three_endings: List<Text> = [
  "Start\nDone\n",
  "Start\nW: slow mirror\nDone\n",
  "Start\nNothing to do\n",
]

test "a host that went its own way and ended well isn't among the rest" {
  var shown = viewer(three_endings, done: ["Done"])
  expect shown.press("r").contains("3 hosts in 3 groups, 2 done") and shown.save() == ["web3"]
}

test "if every host is done, r says so and chooses nobody" {
  var shown = viewer(three_endings, done: ["Done", "Nothing to do"])
  expect shown.press(each("r", "nr")).contains("Every host is done.") and shown.save().is_empty()
  shown.receive("web1", "E: hook failed\n")
  expect shown.press("k \r").contains("Chosen: 0 of 1 not done") and shown.save().is_empty()
}

test "with no done rule, r says that it needs one and leaves the choice" {
  var shown = viewer(three_endings)
  expect panel_on(shown.press("n")) == ["web1 Done"]
  expect shown.press("r").contains("r needs --done") and shown.save() == ["web1"]
}

test "Space and Enter work on the rest, and Esc lets go of them" {
  var shown = viewer(ending_runs, done: [finished])
  expect shown.press("rg\r").contains("web4 as it wrote it (1 of 3 chosen)")
  expect shown.press("\x1b").contains("3 hosts not done") and shown.press(" ").contains("3 marked")
  expect shown.press("\x1b").contains("6 hosts on this line")
  expect shown.save() == ["web4", "web5", "web6"]
}

test "a host that stops being done isn't chosen until r is pressed again, and the title shows it" {
  var shown = viewer(ending_runs, done: [finished])
  _ = shown.press("r")
  shown.receive("web1", "E: hook failed\n")
  expect shown.press("").contains("Chosen: 3 of 4 not done")
  expect shown.save() == ["web4", "web5", "web6"]
  _ = shown.press("r")
  expect shown.save() == ["web1", "web4", "web5", "web6"]
}

test "the rest stay chosen when the cursor's host starts again, until they all have" {
  var shown = viewer(["Start\nDone\n", "Start\n", failed_run], done: ["Done"])
  _ = shown.press("nr")
  shown.empty_file("web3")
  expect shown.save() == ["web2"]
  shown.empty_file("web2")
  expect shown.press("").contains("restarted or left") and shown.save().is_empty()
}

test "codes that show nothing change nothing on the screen, and nor whom r chooses" (seed: u64) {
  var rng = random.new(seed)
  runs = ending_runs + ["Start\r\n5%\r\x1b[32mweb2 finished in 1s\x1b[m\r\n", "Start\nReboot? ", ""]
  outputs = List.filled_by(rng.between(1, 6), _ => copy runs[rng.below(runs.size)])
  var plain = viewer(outputs, done: [finished])
  var coded = viewer(outputs.map(_ => ""), done: [finished])
  for host, name in host_names(outputs.size) {
    coded.receive(name, with_silent_codes(outputs[host], edit rng))
  }

  for keys in ["", "b", "n", "r"] { expect coded.press(keys) == plain.press(keys) }
}

// Reads each host's exact copy from the end, for the done rules "b" and "took *".
fn names_not_done(state: App) -> List<Text> {
  ignores_a = state.fleet.sieve.rules.has(rule_of("a"))
  var names = List<Text>()
  for id, host in state.fleet.hosts {
    var output = state.merge.original(state.fleet, id).utf8_lossy()
    while ignores_a and output.ends_with("\na\n") { output.truncate(output.size - 2) }
    last = output.lines().last() else ""
    if not (output.ends_with("\n") and (last == "b" or last.starts_with("took "))) {
      names.push(host.name)
    }
  }

  names
}

test "whatever happens after r, s saves those of its hosts that still aren't done" (seed: u64) {
  run_as_written()
  var rng = random.new(seed), shown = viewer(["", "", "", "", ""], done: ["b", "took *"])
  for _ in 0..4 {
    var picked = names_not_done(shown.screen.app)
    _ = shown.press("r")
    expect shown.save() == picked
    for _ in 0..rng.below(16) {
      if disturb(edit shown, edit rng) is some(ended) { picked.retain(name => name != ended) }

      // Once they've all started again or gone, a move makes a new choice.
      if not picked.is_empty() { _ = shown.press("{Char("jkgG"[rng.below(4)])}") }
    }

    rest = names_not_done(shown.screen.app)
    expect shown.save() == rest.filter(name => picked.has(name))
    expect shown.header().contains(", {shown.screen.app.fleet.hosts.size - rest.size} done")
  }
}

test "while the rest are chosen, each host that isn't done is saved or counted as left out" (
  seed: u64,
) {
  run_as_written()
  var rng = random.new(seed), shown = viewer(["", "", "", "", ""], done: ["b", "took *"])
  keys: List<Str> = ["r", "r", "r", "n r", "b r", " ", "n", "j", "G", "\x1b"]
  for _ in 0..6 {
    _ = shown.press(keys[rng.below(keys.size)])
    for _ in 0..rng.below(12) { _ = disturb(edit shown, edit rng) }

    are_rest_chosen = shown.press("").lines().any(row => {
      row.contains("Chosen: ") and (row.contains("not done") or row.contains("finished"))
    })

    saved = shown.save()
    if saved.is_empty() { continue }
    missed = names_not_done(shown.screen.app).count(name => not saved.has(name))
    screen = shown.press("")
    if are_rest_chosen and missed > 0 {
      expect screen.contains("left out {missed} not done")
    } else {
      expect not screen.contains("left out")
    }
  }
}

type Step = key(u8) | write(u8, u8) | remove(u8) | resize(u8, u8)

const writes: List<Str> = ["unpack\n", "done\n", "failed\n", "\n", "half", "é\x1b[1m\r"]

test "no keys, output or window size can break it" (steps: List<Step>, has_rules: Bool) {
  var shown = if has_rules {
    viewer(upgrade, ignore: ["unpack", "", "*e*"], done: ["done"], rows: 24)
  } else {
    viewer(upgrade, rows: 24)
  }

  _ = shown.press("")
  for step in steps.first_items(40) {
    match step {
      :key(pick) => {
        events = shown.session.active_events()
        if not events.is_empty() { shown.session.send_event(events[pick % events.size]) }
      }
      :write(host, pick) => if host % 8 < shown.screen.app.fleet.hosts.size {
        shown.receive("web{host % 8 + 1}", writes[pick % writes.size])
      }
      :remove(count) => shown.set_hosts(host_names(count % 8))
      :resize(columns, rows) => shown.session.resize((columns % 100, rows % 30))
    }

    _ = shown.press("")
    expect shown.screen.app.cursor < shown.screen.app.merge.transcript.entries.size
  }
}
