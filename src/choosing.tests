// Which hosts the keys choose and s saves, as output arrives. rest.tests has the same for r.
import io
import random
import system { FakeDisk }
import ./app { App }
import ./viewer {
  Viewer, chosen_on, cursor_line, failed_run, number_at, screen_after, upgrade, viewer,
}

with Fs, Disk, FileInfo, FileControl = FakeDisk.new()

test "s saves the chosen hosts" {
  expect screen_after("nns").contains("Saved 2 hosts in saved/hosts-1.txt")
  expect io.read("saved/hosts-1.txt") == "web3\nweb4\n"
}

test "s saves the marked hosts instead, each once, and then unmarks them" {
  var shown = viewer(upgrade)
  expect shown.press("n n b gf  ").contains("4 marked")
  expect shown.press("n").contains("*web5") and not shown.press("Gs").contains("marked")
  expect io.read("saved/hosts-1.txt") == "web3\nweb4\nweb5\nweb6\n"
  expect not shown.press(" u").contains("marked")
}

test "a save that fails says so, and keeps the marks" {
  Fs.free_bytes = 0
  screen = screen_after("n s")
  expect screen.contains("Not saved") and screen.contains("1 marked") and Fs.files.is_empty()
}

test "an empty list isn't saved" {
  var shown = viewer([])
  expect shown.press("s").contains("No host is chosen.") and Fs.files.is_empty()
}

const choosing_keys: List<Str> = [
  "n", "N", "b", "f", "j", "k", "g", "G", "\x1b", " ", " ", "u", "s", "s",
]

test "whatever keys are pressed, a list has the hosts that were marked or shown as chosen" (
  picks: List<u8>,
) {
  run_as_written()
  var shown = viewer(upgrade, rows: 24), marked = Set<Text>(), lists = List<Text>()
  var chosen = chosen_on(shown.press(""))
  for pick in picks.first_items(30) {
    key = choosing_keys[pick % choosing_keys.size]
    expect not chosen.is_empty()
    if key == " " {
      names = Set.of(chosen)
      marked = if marked.has_all(names) { marked.difference(names) } else { marked.union(names) }
    }

    if key == "s" {
      lists.push(
        (if marked.is_empty() { copy chosen } else { marked.keys().sorted() }).join("\n") + "\n"
      )
    }

    if key == "s" or key == "u" { marked = Set() }
    chosen = chosen_on(shown.press(key))
  }

  expect Fs.files.size == lists.size
  for at, list in lists { expect io.read("saved/hosts-{at + 1}.txt") == list }
}

test "the choice is live while the cursor follows the end, and only then" {
  var shown = viewer(["Start\nDone\n", "Start\n"])
  shown.receive("web2", "Done\n")
  expect shown.save() == ["web1", "web2"]
  _ = shown.press("\x1b[A")
  shown.set_hosts(["web1", "web2", "web3"])
  shown.receive("web3", "Start\n")
  expect shown.save() == ["web1", "web2"]
  screen = shown.press("")
  expect cursor_line(screen).ends_with("Start") and number_at(cursor_line(screen), 0, 6) == 3
  expect screen.contains("Chosen: 2 of 3 on this line")
}

test "a fork's hosts are still the only ones chosen once their way is the main lane" {
  locked = "Start\nWaiting for lock\nUnpacking\n"
  var shown = viewer([locked, locked, "Start\nUnpacking\n", "Start\n", "Start\n"])
  _ = shown.press("f")
  for name in ["web4", "web5"] { shown.receive(name, "Unpacking\n") }
  expect shown.save() == ["web3"]
  screen = shown.press("")
  expect cursor_line(screen).ends_with("Start") and screen.contains("Chosen: 1 of 5 on this line")
  _ = shown.press("\x1b")
  expect shown.save() == ["web1", "web2", "web3", "web4", "web5"]
}

test "a host that catches up with the waiting ones isn't chosen" {
  halfway = "Start\nUnpacking\n"
  var shown = viewer(["{halfway}Done\n", halfway, halfway, "Start\n"])
  _ = shown.press("bb")
  expect shown.save() == ["web2", "web3"]
  shown.receive("web2", "Done\n")
  shown.receive("web4", "Unpacking\n")
  expect shown.save() == ["web3"] and shown.press("").contains("Chosen: 1 of 2 waiting here")
}

test "b finds a host at a prompt without those that are done on its line" {
  var shown = viewer(["Done\n", "Done\nReboot? ", "Done\nE: hook failed\n"], done: ["Done"])
  expect shown.press("b").contains("1 host waiting here") and shown.save() == ["web2"]
}

test "a chosen host that starts again or goes doesn't come back" {
  done = "Start\nDone\n"
  var shown = viewer([done, done, failed_run, failed_run, done])
  _ = shown.press("n")
  if each(true, false) {
    shown.empty_file("web3")
  } else {
    shown.set_hosts(["web1", "web2", "web4", "web5"])
    shown.set_hosts(["web1", "web2", "web3", "web4", "web5"])
  }

  shown.receive("web3", failed_run)
  expect shown.save() == ["web4"]
}

// web3 is chosen by n. Then two more meet its error, and three that are behind go in its group.
fn viewer_with_grown_group() -> Viewer {
  var outputs: List<Text> = ["Start\nUnpacking\n", "Start\nUnpacking\n", failed_run]
  outputs.grow_by(5, "Start\n")
  var shown = viewer(outputs)
  _ = shown.press("n")
  for name in ["web4", "web5"] { shown.receive(name, "E: no space\n") }
  shown
}

test "hosts that join a chosen group aren't chosen" {
  var shown = viewer_with_grown_group()
  expect shown.save() == ["web3"]
  screen = shown.press("")
  expect screen.contains("Chosen: 1 of 6 in the group")
  expect screen.contains("    2  ■ Unpacking") and screen.contains(">   6  ● the main group")
  expect shown.press(" ").contains("1 marked") and shown.save() == ["web3"]
  expect shown.press("nn").contains("the group of 6 hosts")
  expect shown.save() == ["web3", "web4", "web5", "web6", "web7", "web8"]
}

test "Enter shows just the chosen hosts, and closing it or the masks makes no new choice" {
  var shown = viewer_with_grown_group()
  expect shown.press("\r").contains("web3 as it wrote it (1 of 1 chosen)")
  for keys in ["n", "j", "\x1b", "m", "\x1b"] { _ = shown.press(keys) }
  expect shown.save() == ["web3"]
}

test "closing the list or the box makes no new choice" {
  var shown = viewer_with_grown_group()
  for keys in ["I", "j", "\x1b", "i", "\x1b"] { _ = shown.press(keys) }
  expect shown.save() == ["web3"]
}

// The hosts that the visited group, line or fork has now.
fn names_there(state: App) -> List<Text> {
  hosts: List<Size> = match state.visit {
    :nobody => []
    :entry => state.merge.hosts_of(state.entry())
    :rest => state.merge.hosts_where(host => not state.merge.is_done[host])
    :waiting => state.merge.hosts_waiting_at(state.entry().row)
    :group => state.merge.groups[state.visited_group() else panic("it's a group")].members
  }

  hosts.map(host => copy state.fleet.hosts[host].name)
}

test "whatever happens after a choice, s saves those of its hosts that are still there" (
  seed: u64,
) {
  run_as_written()
  var rng = random.new(seed), shown = viewer(["", "", "", "", ""])
  var picked = List<Text>(), is_live = true
  for _ in 0..6 {
    for _ in 0..rng.below(12) {
      if shown.disturb(edit rng) is some(ended) { picked.retain(name => name != ended) }
    }

    there = names_there(shown.screen.app)
    chosen = there.filter(name => is_live or picked.has(name))
    expect shown.save() == chosen
    expect shown.press("").contains("Chosen: {chosen.size} of {there.size} ")
      == (chosen.size < there.size)

    keys: List<Str> = ["n", "N", "b", "B", "f", "F", "\x1b", "j", "k", "g", "G"]
    key = keys[rng.below(keys.size)]
    screen = shown.press(key)
    has_group = shown.screen.app.visited_group() is not none
    if screen.contains("No host is behind") or screen.contains("has no forks") { continue }
    if has_group and "jkgG".contains(key) { continue }
    picked = names_there(shown.screen.app)
    is_live = screen.contains("following") and not has_group
  }
}
