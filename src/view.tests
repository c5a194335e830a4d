import io
import random
import system { FakeDisk }
import ./helpers {
  fleet_of, host_names, line_for, output_for, rule_of, varied_runs, with_silent_codes,
}
import ./masks
import ./viewer {
  Viewer, apt_runs, chosen_on, cursor_line, ending_runs, entries_on, failed_run, finished,
  locked_run, number_at, panel_on, screen_after, transcript_on, upgrade, usual_run, viewer,
}

with Fs, Disk, FileInfo, FileControl = FakeDisk.new()

test "the transcript branches and rejoins, with a head count beside each line" {
  expect screen_after("").starts_with("""
     6 hosts in 3 groups, 1 behind                                        following
      said  here                                   r rest  i ignore  I list ignored
         6        ●   (start)
         6        ●   ‹host› starts at ‹time›
                  ├─╮ 2 branch off: web3 web4
         2        │ ● lock is held
                  ├─╯ 2 rejoin: web3 web4
         6        ●   unpack
                  ├─╮ 1 branches off: web5
         1     1  │ ■ disk is full
         5     1  ●   configure
         1        ┆   Restart? (unfinished)
    >    4     4  ■   done
    """)
}

// Whether the screen has these entries, in this order from the top.
fn has_in_order(screen: Str, wanted: [Str]) -> Bool {
  entries = entries_on(screen)
  places = wanted.filter_map(entry => entries.find_where(shown => shown == entry))
  places.size == wanted.size and places.is_sorted()
}

fn follows_on(screen: Str, last: Str) -> Bool {
  screen.contains("following")
    and entries_on(screen).last() == last
    and cursor_line(screen).words().filter(word => word.is_ascii()).join(" ") == "> {last}"
}

test "a host that failed at the start is drawn there, though another branch rejoins" {
  var shown = viewer([usual_run, usual_run, usual_run, locked_run, failed_run])
  screen = shown.press("")
  for (turn, line) in [
    ("1 branches off: web4", "1 Waiting for lock"),
    ("1 branches off: web5", "1 1 E: no space"),
  ] {
    expect has_in_order(screen, ["5 Start", turn, line, "4 Reading lists"])
  }

  expect follows_on(screen, "4 4 Done") and screen.contains("5 hosts in 3 groups")

  var visited = List<Text>()
  for keys in ["gf", "f"] {
    expect shown.press(keys).cut_text("Reading lists").0.contains("\n>")
    visited.append(shown.screen.app.chosen_names())
  }

  expect visited.sorted() == ["web4", "web5"]
}

test "a host that refused the connection is drawn before the first line" {
  (warned, refused) = each((4, 5), (5, 4))
  warned_run = "Warning: new key\n{usual_run}"
  var outputs: List<Text> = List.filled(5, usual_run)
  outputs[warned - 1] = warned_run
  outputs[refused - 1] = "Connection refused\n"
  var shown = viewer(outputs)
  screen = shown.press("")
  for (host, line) in [(warned, "1 Warning: new key"), (refused, "1 1 Connection refused")] {
    expect has_in_order(screen, ["5 (start)", "1 branches off: web{host}", line, "4 Start"])
  }
}

test "a branch that rejoins much later is drawn where it left" {
  var shown =
    viewer([usual_run, usual_run, usual_run, locked_run, "Start\nAlready up to date\nDone\n"])
  expect has_in_order(shown.press(""), [
    "5 Start",
    "1 branches off: web5",
    "1 Already up to date",
    "4 Reading lists",
    "4 Setting up",
    "1 rejoins: web5",
    "5 5 Done",
  ])
}

test "a branch of a branch is drawn where it left" {
  retried = "Start\nRetrying\nMirror ok\nFetching\nDone\n"
  var outputs: List<Text> = List.filled(5, "Start\nDone\n")
  outputs.extend([
    retried,
    retried,
    "Start\nRetrying\nSlow mirror\nMirror ok\nFetching\nDone\n",
    "Start\nRetrying\nGave up\n",
  ])
  var shown = viewer(outputs)
  screen = shown.press("")
  expect has_in_order(screen, ["4 Retrying", "1 branches off: web9", "1 1 Gave up", "3 Mirror ok"])
  expect follows_on(screen, "8 8 Done")
}

const late_failure = "Start\nReading lists\nUnpacking\nE: no space\n"

test "hosts that reach one error from different lines each branch off at their own" {
  var shown = viewer([usual_run, usual_run, usual_run, failed_run, late_failure])
  expect entries_on(shown.press("")) == [
    "5 (start)",
    "5 Start",
    "1 branches off: web4",
    "4 Reading lists",
    "4 Unpacking",
    "1 branches off: web5",
    "2 2 E: no space",
    "3 Setting up",
    "3 3 Done",
  ]

  // At its fork, a host is shown with what it went on to say.
  expect shown.press("gf").contains("web4 E: no space") and shown.screen.app.chosen() == [3]
  expect shown.press("f").contains("web5 E: no space") and shown.screen.app.chosen() == [4]
}

// The transcript's rows on the screen, from the first below "(start)".
fn picture_of(outputs: [Text]) -> Text {
  var shown = viewer(outputs)
  transcript_on(shown.press(""))[1..].join("\n")
}

test "a host that skips ahead is drawn beside another's failure" {
  (locked, failed) = ("Start\nW: lock held\nDone\n", "Start\nW: lock held\nE: gave up\n")
  outputs: List<Text> = [locked, locked, failed, "Start\nDone\n"]
  expect picture_of(outputs) == """
         4        ●     Start
                  ├─╮   1 skips ahead: web4
         3        ● │   W: lock held
                  ├─┼─╮ 1 branches off: web3
         1     1  │ │ ■ E: gave up
                  ├─╯   1 rejoins: web4
    >    3     3  ■     Done
    """
  expect App(fleet_of(outputs)).merge.groups.size == 3
}

test "a host that has yet to rejoin is drawn beside every line of another's failure" {
  (early, broken) =
    ("Start\nAlready up to date\nDone\n", "Start\nReading lists\ndpkg: error\nE: broken\n")
  expect picture_of([usual_run, usual_run, usual_run, early, broken]) == """
         5        ●     Start
                  ├─╮   1 branches off: web4
         1        │ ●   Already up to date
         4        ● │   Reading lists
                  ├─┼─╮ 1 branches off: web5
         1        │ │ ● dpkg: error
         1     1  │ │ ■ E: broken
         3        ● │   Unpacking
         3        ● │   Setting up
                  ├─╯   1 rejoins: web4
    >    4     4  ■     Done
    """
}

test "a host that gets out of a dead end goes around the rest of it" {
  (halfway, failed) = ("Start\nUnpacking\n", "Start\nRetrying\nE: gave up\n")
  outputs: List<Text> = [halfway, halfway, halfway, failed, failed, "Start\nRetrying\nDone\n"]
  expect picture_of(outputs + ["{halfway}Done\n", failed]) == """
         8        ●     Start
                  ├─╮   4 branch off: web4 web5 web6 web8
         4        │ ●   Retrying
                  │ ├─╮ 1 skips ahead: web6
         3     3  │ ■ │ E: gave up
         4     3  ●   │ Unpacking
                  ├───╯ 1 rejoins: web6
    >    2     2  ■     Done
    """
}

test "branches that rejoin share a lane, and a dead end has it when it's free" {
  (early, locked) = ("Start\nUp to date\nDone\n", "Start\nWaiting\nUnpacking\nDone\n")
  usual = "Start\nUnpacking\nDone\n"
  expect picture_of([usual, usual, early, locked, failed_run]) == """
         5        ●   Start
                  ├─╮ 1 branches off: web5
         1     1  │ ■ E: no space
                  ├─╮ 1 branches off: web4
         1        │ ● Waiting
                  ├─┤ 1 branches off: web3
         1        │ ● Up to date
                  ├─┤ 1 rejoins: web4
         3        ● │ Unpacking
                  ├─╯ 1 rejoins: web3
    >    4     4  ■   Done
    """
}

test "the cursor follows the run, and not an old error" {
  halfway = "Start\nReading lists\nUnpacking\n"
  locked = "Start\nWaiting for lock\nReading lists\nUnpacking\n"
  var shown = viewer([halfway, halfway, halfway, locked, failed_run])
  expect follows_on(shown.press(""), "4 4 Unpacking")
  shown.receive("web1", "Setting up\n")
  screen = shown.press("")
  expect follows_on(screen, "1 1 Setting up")
  expect has_in_order(screen, ["1 branches off: web5", "1 1 E: no space", "4 Reading lists"])
}

test "the numbers on the screen add up to what the hosts said" (seed: u64) {
  var rng = random.new(seed)
  runs = varied_runs(edit rng)
  var shown = viewer(runs.map(output_for))
  shown.session.resize((80, shown.screen.app.merge.transcript.entries.size + 20))
  screen = shown.press("")
  rows = transcript_on(screen)
  for key in 0..16 {
    said = rows.filter(row => row.ends_with(line_for(key)))
    expect said.sum(row => number_at(row, 0, 6))
      == runs.sum(run => run.count(other => other == key))
    expect said.sum(row => number_at(row, 6, 6)) == runs.count(run => run.last() == Size(key))
  }

  expect rows.sum(row => number_at(row, 6, 6)) == runs.size
}

test "keys move the cursor, and scroll sideways" {
  expect cursor_line(screen_after("gjjjk")).contains("2 branch off")
  expect cursor_line(screen_after("g\x1b[6~")).contains("done")
  expect screen_after("k").contains("End to follow") and screen_after("kG").contains("following")
  expect cursor_line(screen_after("gj\x1b[C")).ends_with("●    ‹time›")
}

test "a long transcript scrolls to the cursor" {
  output = List.filled_by(100, line => "line {line}\n").join("")
  var shown = viewer([output])
  expect shown.press("").contains("line 99") and not shown.press("g").contains("line 99")
}

test "a host's control characters don't reach the terminal" {
  var shown = viewer(["\x1b]0;title\x07\n"])
  expect shown.press("\r").contains("␛]0;title?")
  shown.screen.app.set_masks(masks.Choice { kinds: Set() })
  expect shown.press("\r").contains("?]0;title?")
}

test "n visits the smallest group, and shows its hosts' own words" {
  screen = screen_after("n")
  expect cursor_line(screen).contains("disk is full") and screen.contains("the group of 1 host")
  expect screen.contains(">   1  ■ disk is full") and screen.contains("    2  ╯ lock is held")
  expect screen_after("nngj").contains("web3 web3 starts at 10:02")
  expect screen_after("nngj\x1b").contains("6 hosts on this line")
}

test "a group's description says if it skips lines, or differs twice" {
  var shown =
    viewer(["a\nb\nc\n", "a\nb\nc\n", "a\nb\nc\n", "a\nc\n", "X\na\nb\nc\n", "X\na\nb\nY\n"])
  screen = shown.press("")
  expect screen.contains("1  ╯ skips to c") and screen.contains("1  ■ also Y")
}

test "b shows what a waiting host is in the middle of" {
  expect screen_after("b").contains("web6 Restart?")
  var shown = viewer(["a\n"])
  expect shown.press("b").contains("No host is behind.")
    and not shown.press("j").contains("No host")
}

test "s saves the chosen hosts" {
  expect screen_after("nns").contains("Saved 2 hosts in saved/hosts-1.txt")
  expect io.read("saved/hosts-1.txt") == "web3\nweb4\n"
}

test "s saves the marked hosts instead, each once, and then unmarks them" {
  var shown = viewer(upgrade)
  expect shown.press("n n b gf  ").contains("4 marked")
  expect shown.press("n").contains("*web5") and not shown.press("Gs").contains("marked")
  expect io.read("saved/hosts-1.txt") == "web3\nweb4\nweb5\nweb6\n"
  expect not shown.press(" u").contains("marked")
}

const choosing_keys: List<Str> = [
  "n", "N", "b", "f", "j", "k", "g", "G", "\x1b", " ", " ", "u", "s", "s",
]

test "whatever keys are pressed, a list has the hosts that were marked or shown as chosen" (
  picks: List<u8>,
) {
  run_as_written()
  var shown = viewer(upgrade, rows: 24), marked = Set<Text>(), lists = List<Text>()
  var chosen = chosen_on(shown.press(""))
  for pick in picks.first_items(30) {
    key = choosing_keys[pick % choosing_keys.size]
    expect not chosen.is_empty()
    if key == " " {
      names = Set.of(chosen)
      marked = if marked.has_all(names) { marked.difference(names) } else { marked.union(names) }
    }

    if key == "s" {
      lists.push(
        (if marked.is_empty() { copy chosen } else { marked.keys().sorted() }).join("\n") + "\n"
      )
    }

    if key == "s" or key == "u" { marked = Set() }
    chosen = chosen_on(shown.press(key))
  }

  expect Fs.files.size == lists.size
  for at, list in lists { expect io.read("saved/hosts-{at + 1}.txt") == list }
}

test "a fork's hosts are still the only ones chosen once their way is the main lane" {
  locked = "Start\nWaiting for lock\nUnpacking\n"
  var shown = viewer([locked, locked, "Start\nUnpacking\n", "Start\n", "Start\n"])
  _ = shown.press("f")
  for name in ["web4", "web5"] { shown.receive(name, "Unpacking\n") }
  expect shown.save() == ["web3"]
  screen = shown.press("")
  expect cursor_line(screen).ends_with("Start") and screen.contains("Chosen: 1 of 5 on this line")
  _ = shown.press("\x1b")
  expect shown.save() == ["web1", "web2", "web3", "web4", "web5"]
}

// web3 is chosen by n. Then two more meet its error, and three that are behind go in its group.
fn viewer_with_grown_group() -> Viewer {
  var outputs: List<Text> = ["Start\nUnpacking\n", "Start\nUnpacking\n", failed_run]
  outputs.grow_by(5, "Start\n")
  var shown = viewer(outputs)
  _ = shown.press("n")
  for name in ["web4", "web5"] { shown.receive(name, "E: no space\n") }
  shown
}

test "hosts that join a chosen group aren't chosen" {
  var shown = viewer_with_grown_group()
  expect shown.save() == ["web3"]
  screen = shown.press("")
  expect screen.contains("Chosen: 1 of 6 in the group")
  expect screen.contains("    2  ■ Unpacking") and screen.contains(">   6  ● the main group")
  expect shown.press(" ").contains("1 marked") and shown.save() == ["web3"]
  expect shown.press("nn").contains("the group of 6 hosts")
  expect shown.save() == ["web3", "web4", "web5", "web6", "web7", "web8"]
}

test "Enter shows just the chosen hosts, and closing it or the masks makes no new choice" {
  var shown = viewer_with_grown_group()
  expect shown.press("\r").contains("web3 as it wrote it (1 of 1 chosen)")
  for keys in ["n", "j", "\x1b", "m", "\x1b"] { _ = shown.press(keys) }
  expect shown.save() == ["web3"]
}

test "a host that catches up with the waiting ones isn't chosen" {
  halfway = "Start\nUnpacking\n"
  var shown = viewer(["{halfway}Done\n", halfway, halfway, "Start\n"])
  _ = shown.press("bb")
  expect shown.save() == ["web2", "web3"]
  shown.receive("web2", "Done\n")
  shown.receive("web4", "Unpacking\n")
  expect shown.save() == ["web3"] and shown.press("").contains("Chosen: 1 of 2 waiting here")
}

test "the choice is live while the cursor follows the end, and only then" {
  var shown = viewer(["Start\nDone\n", "Start\n"])
  shown.receive("web2", "Done\n")
  expect shown.save() == ["web1", "web2"]
  _ = shown.press("\x1b[A")
  shown.set_hosts(["web1", "web2", "web3"])
  shown.receive("web3", "Start\n")
  expect shown.save() == ["web1", "web2"]
  screen = shown.press("")
  expect cursor_line(screen).ends_with("Start") and number_at(cursor_line(screen), 0, 6) == 3
  expect screen.contains("Chosen: 2 of 3 on this line")
}

test "the panel's title fits when hundreds of hosts are chosen" {
  var shown = viewer(List.filled(200, ""))
  for name in host_names(195) { shown.receive(name, "Start\n") }
  _ = shown.press("j")
  for name in host_names(200)[195..] { shown.receive(name, "Start\n") }
  expect shown.press("").contains("Chosen: 195 of 200 on this line")
}

test "a chosen host that starts again or goes doesn't come back" {
  done = "Start\nDone\n"
  var shown = viewer([done, done, failed_run, failed_run, done])
  _ = shown.press("n")
  if each(true, false) {
    shown.empty_file("web3")
  } else {
    shown.set_hosts(["web1", "web2", "web4", "web5"])
    shown.set_hosts(["web1", "web2", "web3", "web4", "web5"])
  }

  shown.receive("web3", failed_run)
  expect shown.save() == ["web4"]
}

const arrivals: List<Str> = ["a\n", "a\n", "b\n", "c\n", "took 1s\n", "took 2s\n", "half"]

// Output arrives, a file is emptied, appears or goes, or the masks or the rules change. Returns the
// name of any host whose attempt that ended.
fn disturb(edit shown: Viewer, edit rng: random.Rng) -> Text? {
  name = "web{rng.between(1, 6)}"
  names = shown.screen.app.fleet.hosts.map(host => copy host.name)
  match rng.below(20) {
    _ if not names.has(name) => shown.set_hosts(names + [copy name])
    0 => {
      shown.empty_file(name)
      return name
    }
    1 => {
      shown.set_hosts(names.filter(other => other != name))
      return name
    }
    2 => {
      var choice = copy shown.screen.app.fleet.choice
      choice.set(:duration, rng.chance(0.5))
      shown.screen.app.set_masks(choice)
    }
    3 | 4 => {
      rule = rule_of(if rng.chance(0.5) { "a" } else { "took *" })
      if not shown.screen.app.add_rule(rule) { shown.screen.app.remove_rule(rule) }
    }
    else => shown.receive(name, arrivals[rng.below(arrivals.size)])
  }

  none
}

// The hosts that the visited group, line or fork has now.
fn names_there(state: App) -> List<Text> {
  hosts: List<Size> = match state.visit {
    :nobody => []
    :entry => state.merge.hosts_of(state.entry())
    :rest => state.merge.hosts_where(host => not state.merge.is_done[host])
    :waiting => state.merge.hosts_waiting_at(state.entry().row)
    :group => state.merge.groups[state.visited_group() else panic("it's a group")].members
  }

  hosts.map(host => copy state.fleet.hosts[host].name)
}

test "whatever happens after a choice, s saves those of its hosts that are still there" (
  seed: u64,
) {
  run_as_written()
  var rng = random.new(seed), shown = viewer(["", "", "", "", ""])
  var picked = List<Text>(), is_live = true
  for _ in 0..6 {
    for _ in 0..rng.below(12) {
      if disturb(edit shown, edit rng) is some(ended) { picked.retain(name => name != ended) }
    }

    there = names_there(shown.screen.app)
    chosen = there.filter(name => is_live or picked.has(name))
    expect shown.save() == chosen
    expect shown.press("").contains("Chosen: {chosen.size} of {there.size} ")
      == (chosen.size < there.size)

    keys: List<Str> = ["n", "N", "b", "B", "f", "F", "\x1b", "j", "k", "g", "G"]
    key = keys[rng.below(keys.size)]
    screen = shown.press(key)
    has_group = shown.screen.app.visited_group() is not none
    if screen.contains("No host is behind") or screen.contains("has no forks") { continue }
    if has_group and "jkgG".contains(key) { continue }
    picked = names_there(shown.screen.app)
    is_live = screen.contains("following") and not has_group
  }
}

test "a save that fails says so, and keeps the marks" {
  Fs.free_bytes = 0
  screen = screen_after("n s")
  expect screen.contains("Not saved") and screen.contains("1 marked") and Fs.files.is_empty()
}

test "an empty list isn't saved" {
  var shown = viewer([])
  expect shown.press("s").contains("No host is chosen.") and Fs.files.is_empty()
}

test "ignored lines set no host apart, and the header counts them" {
  var noisy = viewer(apt_runs), shown = viewer(apt_runs, ignore: ["Hit:*"])
  expect noisy.press("").starts_with(" 5 hosts in 4 groups  ")
  screen = shown.press("")
  expect screen.lines()[0]
    == " 5 hosts in 2 groups, 1 behind, 9 lines ignored".pad_end(70) + "following"
  expect entries_on(screen) == [
    "5 (start)",
    "5 1 Start",
    "4 Unpacking",
    "1 branches off: web3",
    "1 1 E: no space",
    "3 3 Done",
  ]

  expect shown.press("n").contains("web3 E: no space") and shown.save() == ["web3"]
  _ = shown.press("b")
  expect shown.save() == ["web4"]
}

test "the header's counts fit when there are hundreds of each" {
  var outputs = List.filled_by(100, host => "{"noise\n".repeat(100)}step {host}\n")
  outputs.grow_by(100, "")
  var shown = viewer(outputs, ignore: ["noise"])
  expect shown.press("g ")
    .contains("200 hosts in 100 groups, 100 behind, 200 marked, 10,000 lines ignored ")
}

test "a line is ignored only once it's whole" {
  var shown = viewer(["Start\nDone\n", "Start\nW: overwrite? "], ignore: ["W: *"])
  expect shown.press("").contains("W: overwrite? (unfinished)")
  expect shown.press("").starts_with(" 2 hosts in 1 group, 1 behind  ")
  shown.receive("web2", "y\nDone\n")
  expect shown.press("").starts_with(" 2 hosts in 1 group, 1 line ignored  ")
  expect entries_on(shown.press("")) == ["2 (start)", "2 Start", "2 2 Done"]
  shown.empty_file("web2")
  shown.receive("web2", "W: a\nW: a\n")
  expect shown.press("").starts_with(" 2 hosts in 1 group, 1 behind, 2 lines ignored  ")
  expect entries_on(shown.press("")) == ["2 1 (start)", "1 Start", "1 1 Done"]
}

test "closing the list or the box makes no new choice" {
  var shown = viewer_with_grown_group()
  for keys in ["I", "j", "\x1b", "i", "\x1b"] { _ = shown.press(keys) }
  expect shown.save() == ["web3"]
}

test "the keys for ignoring are listed on a screen of 80 columns, and take no row from it" {
  screen = screen_after("gs")
  expect screen.contains("i ignore  I list ignored") and chosen_on(screen).size == 6
}

test "the header counts the hosts that are done, and b passes over them" {
  var plain = viewer(ending_runs), shown = viewer(ending_runs, done: [finished])
  expect plain.header() == "6 hosts in 2 groups, 4 behind"
  expect shown.header() == "6 hosts in 2 groups, 3 done, 1 behind"
  expect shown.press("").lines()[1..] == plain.press("").lines()[1..]
  _ = shown.press("n")
  expect shown.save() == ["web6"]
  _ = shown.press("bb")
  expect shown.save() == ["web5"]
  shown.receive("web5", "Unpacking\nweb5 finished in 4s\n")
  expect shown.save().is_empty() and shown.press("b").contains("No host is behind.")
}

test "b finds a host at a prompt without those that are done on its line" {
  var shown = viewer(["Done\n", "Done\nReboot? ", "Done\nE: hook failed\n"], done: ["Done"])
  expect shown.press("b").contains("1 host waiting here") and shown.save() == ["web2"]
}

test "the header's counts fit when hundreds of hosts are done too" {
  var outputs = List.filled_by(100, host => "{"noise\n".repeat(100)}step {host}\n")
  outputs.grow_by(100, "")
  var shown = viewer(outputs, ignore: ["noise"], done: ["step *"])
  expect shown.press("g ")
    .contains("200 hosts in 100 groups, 100 done, 100 behind, 200 marked, 10,000 lines ignored")
}

test "r chooses the hosts that aren't done, whatever their groups, and shows their last lines" {
  var shown = viewer(ending_runs, done: [finished])
  screen = shown.press(each("r", "gr", "nr", "br"))
  expect screen.contains("Chosen: 3 hosts not done")
  expect panel_on(screen) == ["web4 E: hook failed", "web5 Start", "web6 E: no space"]
  expect shown.save() == ["web4", "web5", "web6"]
}

test "the rest stay chosen after a move, and a host that finishes leaves them" {
  var shown = viewer(ending_runs, done: [finished])
  _ = shown.press(each("r\x1b[A", "r", "rgG"))
  shown.receive("web5", "Unpacking\n")
  expect panel_on(shown.press(""))[1] == "web5 Unpacking"
  shown.receive("web5", "web5 finished in 4s\n")
  expect shown.header() == "6 hosts in 2 groups, 4 done"
  expect shown.press("").contains("Chosen: 2 of 3, 1 finished") and shown.save() == ["web4", "web6"]
}

test "a host that's in the middle of a line, or has said nothing, isn't done" {
  var shown = viewer(["Start\nDone\n", "Start\nDone", "Start\nDone\nReboot? ", ""], done: ["Done"])
  expect shown.header().contains(", 1 done")
  expect panel_on(shown.press("r")) == ["web2 Done", "web3 Reboot?", "web4"]
  expect shown.save() == ["web2", "web3", "web4"]
  shown.receive("web2", "\n")
  expect shown.header().contains(", 2 done")
}

const three_endings: List<Text> = [
  "Start\nDone\n",
  "Start\nW: slow mirror\nDone\n",
  "Start\nNothing to do\n",
]

test "a host that went its own way and ended well isn't among the rest" {
  var shown = viewer(three_endings, done: ["Done"])
  expect shown.press("r").contains("3 hosts in 3 groups, 2 done") and shown.save() == ["web3"]
}

test "if every host is done, r says so and chooses nobody" {
  var shown = viewer(three_endings, done: ["Done", "Nothing to do"])
  expect shown.press(each("r", "nr")).contains("Every host is done.") and shown.save().is_empty()
  shown.receive("web1", "E: hook failed\n")
  expect shown.press("k \r").contains("Chosen: 0 of 1 not done") and shown.save().is_empty()
}

test "with no done rule, r says that it needs one and leaves the choice" {
  var shown = viewer(three_endings)
  expect panel_on(shown.press("n")) == ["web1 Done"]
  expect shown.press("r").contains("r needs --done") and shown.save() == ["web1"]
}

test "Space and Enter work on the rest, and Esc lets go of them" {
  var shown = viewer(ending_runs, done: [finished])
  expect shown.press("rg\r").contains("web4 as it wrote it (1 of 3 chosen)")
  expect shown.press("\x1b").contains("3 hosts not done") and shown.press(" ").contains("3 marked")
  expect shown.press("\x1b").contains("6 hosts on this line")
  expect shown.save() == ["web4", "web5", "web6"]
}

test "a host that stops being done isn't chosen until r is pressed again, and the title shows it" {
  var shown = viewer(ending_runs, done: [finished])
  _ = shown.press("r")
  shown.receive("web1", "E: hook failed\n")
  expect shown.press("").contains("Chosen: 3 of 4 not done")
  expect shown.save() == ["web4", "web5", "web6"]
  _ = shown.press("r")
  expect shown.save() == ["web1", "web4", "web5", "web6"]
}

test "the rest stay chosen when the cursor's host starts again, until they all have" {
  var shown = viewer(["Start\nDone\n", "Start\n", failed_run], done: ["Done"])
  _ = shown.press("nr")
  shown.empty_file("web3")
  expect shown.save() == ["web2"]
  shown.empty_file("web2")
  expect shown.press("").contains("restarted or left") and shown.save().is_empty()
}

test "the rest are shown with their own words, and without ignored lines" {
  var shown = viewer(
    ["Done\nbye\n", "E: web2 gave up at 10:02\nbye\n", "bye\n"],
    ignore: ["bye"],
    done: ["Done"],
  )
  expect panel_on(shown.press("r")) == ["web2 E: web2 gave up at 10:02", "web3"]
}

test "r and the longest title of the rest fit on a screen of 80 columns" {
  var shown = viewer(List.filled(200, ""), done: ["Done"])
  expect shown.press("r").contains("r rest")
  for name in host_names(100) { shown.receive(name, "Done\n") }
  expect shown.press("").contains("Chosen: 100 of 200, 100 finished")
}

test "codes that show nothing change nothing on the screen, and nor whom r chooses" (seed: u64) {
  var rng = random.new(seed)
  runs = ending_runs + ["Start\r\n5%\r\x1b[32mweb2 finished in 1s\x1b[m\r\n", "Start\nReboot? ", ""]
  outputs = List.filled_by(rng.between(1, 6), _ => copy runs[rng.below(runs.size)])
  var plain = viewer(outputs, done: [finished])
  var coded = viewer(outputs.map(_ => ""), done: [finished])
  for host, name in host_names(outputs.size) {
    coded.receive(name, with_silent_codes(outputs[host], edit rng))
  }

  for keys in ["", "b", "n", "r"] { expect coded.press(keys) == plain.press(keys) }
}

// Reads each host's exact copy from the end, for the done rules "b" and "took *".
fn names_not_done(state: App) -> List<Text> {
  ignores_a = state.fleet.sieve.rules.has(rule_of("a"))
  var names = List<Text>()
  for id, host in state.fleet.hosts {
    var output = state.merge.original(state.fleet, id).utf8_lossy()
    while ignores_a and output.ends_with("\na\n") { output.truncate(output.size - 2) }
    last = output.lines().last() else ""
    if not (output.ends_with("\n") and (last == "b" or last.starts_with("took "))) {
      names.push(host.name)
    }
  }

  names
}

test "whatever happens after r, s saves those of its hosts that still aren't done" (seed: u64) {
  run_as_written()
  var rng = random.new(seed), shown = viewer(["", "", "", "", ""], done: ["b", "took *"])
  for _ in 0..4 {
    var picked = names_not_done(shown.screen.app)
    _ = shown.press("r")
    expect shown.save() == picked
    for _ in 0..rng.below(16) {
      if disturb(edit shown, edit rng) is some(ended) { picked.retain(name => name != ended) }

      // Once they've all started again or gone, a move makes a new choice.
      if not picked.is_empty() { _ = shown.press("{Char("jkgG"[rng.below(4)])}") }
    }

    rest = names_not_done(shown.screen.app)
    expect shown.save() == rest.filter(name => picked.has(name))
    expect shown.header().contains(", {shown.screen.app.fleet.hosts.size - rest.size} done")
  }
}

test "while the rest are chosen, each host that isn't done is saved or counted as left out" (
  seed: u64,
) {
  run_as_written()
  var rng = random.new(seed), shown = viewer(["", "", "", "", ""], done: ["b", "took *"])
  keys: List<Str> = ["r", "r", "r", "n r", "b r", " ", "n", "j", "G", "\x1b"]
  for _ in 0..6 {
    _ = shown.press(keys[rng.below(keys.size)])
    for _ in 0..rng.below(12) { _ = disturb(edit shown, edit rng) }

    are_rest_chosen = shown.press("").lines().any(row => {
      row.contains("Chosen: ") and (row.contains("not done") or row.contains("finished"))
    })

    saved = shown.save()
    if saved.is_empty() { continue }
    missed = names_not_done(shown.screen.app).count(name => not saved.has(name))
    screen = shown.press("")
    if are_rest_chosen and missed > 0 {
      expect screen.contains("left out {missed} not done")
    } else {
      expect not screen.contains("left out")
    }
  }
}

type Step = key(u8) | write(u8, u8) | remove(u8) | resize(u8, u8)

const writes: List<Str> = ["unpack\n", "done\n", "failed\n", "\n", "half", "é\x1b[1m\r"]

test "no keys, output or window size can break it" (steps: List<Step>, has_rules: Bool) {
  var shown = if has_rules {
    viewer(upgrade, ignore: ["unpack", "", "*e*"], done: ["done"], rows: 24)
  } else {
    viewer(upgrade, rows: 24)
  }

  _ = shown.press("")
  for step in steps.first_items(40) {
    match step {
      :key(pick) => {
        events = shown.session.active_events()
        if not events.is_empty() { shown.session.send_event(events[pick % events.size]) }
      }
      :write(host, pick) => if host % 8 < shown.screen.app.fleet.hosts.size {
        shown.receive("web{host % 8 + 1}", writes[pick % writes.size])
      }
      :remove(count) => shown.set_hosts(host_names(count % 8))
      :resize(columns, rows) => shown.session.resize((columns % 100, rows % 30))
    }

    _ = shown.press("")
    expect shown.screen.app.cursor < shown.screen.app.merge.transcript.entries.size
  }
}

test "a narrow header cuts its counts short, unless lines are ignored, and then it drops its hint" {
  var shown = viewer(["Start\nDone\n", "Start\nE: a\n", "Start\nE: b\n"], done: ["Done"])
  shown.session.resize((30, 24))
  expect shown.press("").lines()[0] == " 3 hosts in 3 group…following"
  _ = shown.screen.app.add_rule(rule_of("Start"))
  shown.session.resize((45, 24))
  expect shown.press("").lines()[0] == " 3 hosts in 3 groups, 1 done, 3 lines ignored"
  shown.session.resize((55, 24))
  expect shown.press("").lines()[0] == " 3 hosts in 3 groups, 1 done, 3 lines ignored following"
}
