// Choosing and saving the rest: the hosts that aren't done.
import random
import system { FakeDisk }
import ./app { App }
import ./helpers { rule_of }
import ./viewer { ending_runs, failed_run, finished, panel_on, viewer }

with Fs, Disk, FileInfo, FileControl = FakeDisk.new()

const three_endings: List<Text> = [
  "Start\nDone\n",
  "Start\nW: slow mirror\nDone\n",
  "Start\nNothing to do\n",
]

test "r chooses the hosts that aren't done, whatever their groups, and shows their last lines" {
  var shown = viewer(ending_runs, done: [finished])
  screen = shown.press(each("r", "gr", "nr", "br"))
  expect screen.contains("Chosen: 3 hosts not done")
  expect panel_on(screen) == ["web4 E: hook failed", "web5 Start", "web6 E: no space"]
  expect shown.save() == ["web4", "web5", "web6"]
}

test "a host that's in the middle of a line, or has said nothing, isn't done" {
  var shown = viewer(["Start\nDone\n", "Start\nDone", "Start\nDone\nReboot? ", ""], done: ["Done"])
  expect shown.header().contains(", 1 done")
  expect panel_on(shown.press("r")) == ["web2 Done", "web3 Reboot?", "web4"]
  expect shown.save() == ["web2", "web3", "web4"]
  shown.receive("web2", "\n")
  expect shown.header().contains(", 2 done")
}

test "a host that went its own way and ended well isn't among the rest" {
  var shown = viewer(three_endings, done: ["Done"])
  expect shown.press("r").contains("3 hosts in 3 groups, 2 done") and shown.save() == ["web3"]
}

test "if every host is done, r says so and chooses nobody" {
  var shown = viewer(three_endings, done: ["Done", "Nothing to do"])
  expect shown.press(each("r", "nr")).contains("Every host is done.") and shown.save().is_empty()
  shown.receive("web1", "E: hook failed\n")
  expect shown.press("k \r").contains("Chosen: 0 of 1 not done") and shown.save().is_empty()
}

test "with no done rule, r says that it needs one and leaves the choice" {
  var shown = viewer(three_endings)
  expect panel_on(shown.press("n")) == ["web1 Done"]
  expect shown.press("r").contains("r needs --done") and shown.save() == ["web1"]
}

test "Space and Enter work on the rest, and Esc lets go of them" {
  var shown = viewer(ending_runs, done: [finished])
  expect shown.press("rg\r").contains("web4 as it wrote it (1 of 3 chosen)")
  expect shown.press("\x1b").contains("3 hosts not done") and shown.press(" ").contains("3 marked")
  expect shown.press("\x1b").contains("6 hosts on this line")
  expect shown.save() == ["web4", "web5", "web6"]
}

test "the rest stay chosen after a move, and a host that finishes leaves them" {
  var shown = viewer(ending_runs, done: [finished])
  _ = shown.press(each("r\x1b[A", "r", "rgG"))
  shown.receive("web5", "Unpacking\n")
  expect panel_on(shown.press(""))[1] == "web5 Unpacking"
  shown.receive("web5", "web5 finished in 4s\n")
  expect shown.header() == "6 hosts in 2 groups, 4 done"
  expect shown.press("").contains("Chosen: 2 of 3, 1 finished") and shown.save() == ["web4", "web6"]
}

test "the rest stay chosen when the cursor's host starts again, until they all have" {
  var shown = viewer(["Start\nDone\n", "Start\n", failed_run], done: ["Done"])
  _ = shown.press("nr")
  shown.empty_file("web3")
  expect shown.save() == ["web2"]
  shown.empty_file("web2")
  expect shown.press("").contains("restarted or left") and shown.save().is_empty()
}

test "a host that stops being done isn't chosen until r is pressed again, and the title shows it" {
  var shown = viewer(ending_runs, done: [finished])
  _ = shown.press("r")
  shown.receive("web1", "E: hook failed\n")
  expect shown.press("").contains("Chosen: 3 of 4 not done")
  expect shown.save() == ["web4", "web5", "web6"]
  _ = shown.press("r")
  expect shown.save() == ["web1", "web4", "web5", "web6"]
}

// Reads each host's exact copy from the end, for the done rules "b" and "took *".
fn names_not_done(state: App) -> List<Text> {
  ignores_a = state.fleet.setup.ignore_rules.has(rule_of("a"))
  var names = List<Text>()
  for id, host in state.fleet.hosts {
    var output = state.merge.original(state.fleet, id).utf8_lossy()
    while ignores_a and output.ends_with("\na\n") { output.truncate(output.size - 2) }
    last = output.lines().last() else ""
    if not (output.ends_with("\n") and (last == "b" or last.starts_with("took "))) {
      names.push(host.name)
    }
  }

  names
}

test "whatever happens after r, s saves those of its hosts that still aren't done" (seed: u64) {
  run_as_written()
  var rng = random.new(seed), shown = viewer(["", "", "", "", ""], done: ["b", "took *"])
  for _ in 0..4 {
    var picked = names_not_done(shown.screen.app)
    _ = shown.press("r")
    expect shown.save() == picked
    for _ in 0..rng.below(16) {
      if shown.disturb(edit rng) is some(ended) { picked.retain(name => name != ended) }

      // Once they've all started again or gone, a move makes a new choice.
      if not picked.is_empty() { _ = shown.press("{Char("jkgG"[rng.below(4)])}") }
    }

    rest = names_not_done(shown.screen.app)
    expect shown.save() == rest.filter(name => picked.has(name))
    expect shown.header().contains(", {shown.screen.app.fleet.hosts.size - rest.size} done")
  }
}

test "while the rest are chosen, each host that isn't done is saved or counted as left out" (
  seed: u64,
) {
  run_as_written()
  var rng = random.new(seed), shown = viewer(["", "", "", "", ""], done: ["b", "took *"])
  keys: List<Str> = ["r", "r", "r", "n r", "b r", " ", "n", "j", "G", "\x1b"]
  for _ in 0..6 {
    _ = shown.press(keys[rng.below(keys.size)])
    for _ in 0..rng.below(12) { _ = shown.disturb(edit rng) }

    are_rest_chosen = shown.press("").lines().any(row => {
      row.contains("Chosen: ") and (row.contains("not done") or row.contains("finished"))
    })

    saved = shown.save()
    if saved.is_empty() { continue }
    missed = names_not_done(shown.screen.app).count(name => not saved.has(name))
    screen = shown.press("")
    if are_rest_chosen and missed > 0 {
      expect screen.contains("left out {missed} not done")
    } else {
      expect not screen.contains("left out")
    }
  }
}
