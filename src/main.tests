// These tests run the real main on a fake terminal. Time is simulated, so waiting takes no time.
import file_details
import sockets { FakeSignals }
import system { FakeDisk, FakeEnv, FakeLog, FakeStdin, FakeStdout }
import tasks
import unix { FakeTerminal }
import extra/tui
import ./helpers { host_names }

fn disk_with_logs() -> FakeDisk {
  var disk = FakeDisk.new()
  for host in ["web1", "web2", "web3"] {
    disk.write_file("logs/{host}.log", "{host} pid=1{host}\n")
  }

  disk
}

with Env = FakeEnv { vars: Map(), arguments: ["logs"] },
  Fs, Disk, FileInfo, FileControl = disk_with_logs(),
  Log = FakeLog.new(),
  Signals = FakeSignals.new(),
  Stdin = FakeStdin { input: [], stays_open: true },
  Stdout, Console = FakeStdout.new(),
  Terminal = FakeTerminal.new()

const with_done_rule: List<Text> = ["runs", "--done", "Done"]
const two_failures: List<Str> = ["Start\nDone\n", "Start\nE: a\n", "Start\nE: b\n"]

const three_endings: List<Str> = [
  "Start\nDone\n",
  "Start\nW: slow mirror\nDone\n",
  "Start\nNothing to do\n",
]

// Fills the folder runs with files of these names and contents.
fn write_files(files: [(Str, Str)]) {
  io.make_folders("runs")
  for (name, output) in files { io.save("runs/{name}", output) }
}

// The same for hosts that are named web1, web2 and so on.
fn write_runs(outputs: [Str]) {
  for host, name in host_names(outputs.size) { write_files([("{name}.log", outputs[host])]) }
}

// Starts the program, takes the steps while it runs, and expects it to quit at q.
fn while_running<T: Owned, E>(arguments: List<Text>, steps: fn() -> T fails E) -> T {
  Env.arguments = arguments
  (exit_code, outcome) = tasks.all(
    () => main(),
    () => {
      _ = tasks.sleep(1s)
      found = steps()
      Stdin.after(0s, "q")
      found
    },
  )
  expect exit_code == 0
  outcome
}

// Types the keys, and returns what the terminal shows a second later.
fn press(keys: Str) -> Text {
  Stdin.after(0s, keys)
  _ = tasks.sleep(1s)
  var pane = tui.Pane.new(80, 24, 0)
  _ = pane.push(Stdout.out)
  pane.frame(0).text()
}

// Runs the program, and returns what the terminal shows after each of these is typed.
fn screens_after(arguments: List<Text>, typed: [Str]) -> List<Text> {
  while_running(arguments, () => typed.map(keys => press(keys)))
}

fn screen_after(arguments: List<Text>, keys: Str = "") -> Text {
  screens_after(arguments, [keys])[0]
}

// The arguments have commas between them, so that one can have spaces.
fn command_line(arguments: Str) -> List<Text> { arguments.split(',').map(word => copy word) }

// What the screen says about the last key.
fn notice_on(screen: Str) -> Text { screen.lines()[22].trim_end() }

// Whether the program exits with 2 and this message, before it takes the screen.
fn is_refused(arguments: List<Text>, message: Str) -> Bool {
  Env.arguments = arguments
  main() == 2 and Stdout.out.is_empty() and Log.lines.any(line => line.contains(message))
}

fn mode_of(path: Path) -> Int? {
  file_details.metadata(path, true).map(found => found.mode & 0o777)
}

// Starting and stopping.

test "q quits, and the terminal is put back" {
  // If the q were lost, the program would rightly keep running.
  run_as_written()
  Stdin.after(1s, "q")
  expect main() == 0 and Terminal.mode is :normal
  expect Stdout.out.contains("3 hosts")
}

test "Ctrl-C isn't a success" {
  run_as_written()
  Stdin.after(1s, "\x03")
  expect main() == 130
}

test "the terminal is put back after SIGTERM" {
  run_as_written()  // If the signal were lost, the program would rightly keep running.
  Signals.after(1s, :term)
  _ = main()
  expect Terminal.mode is :normal and Signals.exit_signal == :term
}

test "it says so if there's no terminal" {
  Terminal.attached = false
  expect main() == 1 and Log.lines.any(line => line.contains("can't use the terminal"))
}

test "it says so if there's no folder" {
  run_as_written()
  io.remove_tree("logs")
  expect main() == 1 and Log.lines.any(line => line.contains("no such file or folder"))
}

// The watched folder.

test "it shows output as it's written, and keeps it if the folder goes" {
  run_as_written()
  while_running(["logs"], () => {
    io.append_lines("logs/web2.log", "disk is full\n")
    expect press("").contains("disk is full")
    io.rename("logs", "moved")
    screen = press("")
    expect screen.contains("disk is full") and screen.contains("Warning: can't list logs")
  })
}

test "a host that stays quiet is only ever behind" {
  run_as_written()
  for host in ["web1", "web2"] { io.append_lines("logs/{host}.log", "done\n") }
  while_running(["logs", "-p", "pid=*"], () => {
    _ = tasks.sleep(10m)
    screen = press("")
    expect screen.contains("3 hosts in 1 group, 1 behind") and not screen.contains("branch")
  })
}

test "any stray file in the folder is a host" {
  run_as_written()
  write_files([
    ("web1.log", "Done\n"),
    ("web1.err", "E: x\n"),
    ("web4.log.1", "old\n"),
    ("nohup.out", ""),
  ])
  expect screen_after(with_done_rule, "rs").contains("4 hosts in 3 groups, 1 done, 1 behind")
  expect io.read("saved/hosts-1.txt") == "nohup\nweb1.err\nweb4.log.1\n"
}

test "pipes are left out, with a warning that lasts as long as they do" {
  run_as_written()
  write_runs(["Done\n"])
  file_details.make_pipe("runs/web2.log", 0o644)
  reason = "web2.log is left out: it isn't a regular file"
  while_running(["runs"], () => {
    screen = press("")
    expect screen.contains("1 host in 1 group") and screen.contains("Warning: {reason}")
    file_details.make_pipe("runs/web3.log", 0o644)
    expect press("").contains("2 warnings, such as: {reason}")
    for pipe in ["web2.log", "web3.log"] { io.remove("runs/{pipe}") }
    expect not press("").contains("left out")
  })
}

// Masks.

test "options choose the masks" {
  run_as_written()
  (arguments, expected) = each(
    ("logs", "in 3 groups"),
    ("logs,-p,pid=*", "in 1 group"),
    ("logs,-p,pid=*,--unmask,host", "in 3 groups"),
  )
  expect screen_after(command_line(arguments)).contains(expected)
}

test "exit codes aren't hidden by files that are named by numbers" {
  run_as_written()
  write_files([
    ("0.log", "exit status 0\n"),
    ("1.log", "exit status 0\n"),
    ("2.log", "exit status 1\n"),
  ])
  screen = screens_after(["runs"], ["", "ns"])[0]
  expect screen.contains("3 hosts in 2 groups")
  expect screen.contains("exit status 0") and screen.contains("exit status 1")
  expect io.read("saved/hosts-1.txt") == "2\n"
  expect screen_after(["runs", "--mask", "number"]).contains("3 hosts in 1 group")
}

test "exit codes aren't hidden by files that are named by a user and a number" {
  run_as_written()
  write_files([("root@7.log", "exit 7\n"), ("root@8.log", "exit 8\n")])
  expect screen_after(["runs"]).contains("2 hosts in 2 groups")
}

test "names that have more than digits are masked, though they start with one" {
  run_as_written()
  write_files([("10.0.0.1.log", "from 10.0.0.1\n"), ("7a.log", "from 7a\n")])
  screen = screen_after(["runs"])
  expect screen.contains("2 hosts in 1 group") and screen.contains("‹host›")
}

test "a host's name is masked without the user and the port that its file has" {
  run_as_written()
  write_files([
    ("root@web1.log", "Upgrading web1\n"),
    ("root@web2.example.com.log", "Upgrading web2\n"),
    ("web3:2222.log", "Upgrading web3\n"),
    ("admin@web4:22.log", "Upgrading web4\n"),
  ])

  expect screen_after(["runs"], "s").contains("4 hosts in 1 group")
  expect io.read("saved/hosts-1.txt")
    == "admin@web4:22\nroot@web1\nroot@web2.example.com\nweb3:2222\n"
}

test "a number after a time and a comma is masked with the time" {
  run_as_written()
  write_runs(["06:45:01,200,/health\n", "06:45:02,503,/health\n"])
  screen = screen_after(["runs"])
  expect screen.contains("2 hosts in 1 group") and screen.contains("■ ‹time›,/health\n")
}

// Terminal codes.

test "codes that show nothing set no host apart, and keep none from being done" {
  run_as_written()
  write_runs([
    "\x1b[32mDone\n\x1b(B\x1b[m",
    "\x1b[32mDone\n\x1b[m\x0f",
    "\x1b[32mDone\x1b[m\x0f\n",
    "\x1b7\x1b[0;24r\x1b8\x1b[1A\x1b[JDone\n",
    "\x1b]0;root@web5\x07Done\n\x07",
    "\x1b]0;x\x1b\\Done\n",
  ])

  masked = screen_after(with_done_rule, "r")
  expect masked.contains("6 hosts in 1 group, 6 done") and masked.contains("Every host is done.")
  unmasked = screen_after(with_done_rule + ["--unmask", "redraw"])
  expect unmasked.contains("6 hosts in 5 groups, 0 done")
}

test "a title that isn't ended on its line hides nothing" {
  run_as_written()
  write_runs(["\x1b]0;E: no space\nDone\n\x07", "Done\n"])
  screen = screen_after(with_done_rule)
  expect screen.contains("2 hosts in 2 groups, 2 done")
  expect screen.cut_text("Groups, smallest first").0.contains("E: no space")
}

test "progress that's redrawn or erased keeps no host from being done" {
  run_as_written()
  write_runs([
    "\x1b[1G\x1b[0K⠙\x1b[1G\x1b[0KDone\n",
    "⠙\x1b[G⠹\x1b[GDone\n",
    "Done\n⠙\x1b[1G\x1b[0K",
    "Done\n45%\r\x1b[K",
    "Done\n45%\x1b[2K\r",
    "Done\n45%\r",
    "Done\nReboot? \x1b[K",
  ])

  expect screens_after(with_done_rule, ["rs", "n\rnns"])[0].contains("7 hosts in 1 group, 5 done")
  expect io.read("saved/hosts-1.txt") == "web6\nweb7\n"
  expect io.read("saved/web3-1.log") == io.read("runs/web3.log")
}

test "a host is done by the last version of its line that has anything to see" {
  run_as_written()
  write_runs([
    "Receiving 10%\rReceiving 100%\r   \r\n",
    "5%\x1b[1GReceiving 100%\n",
    "Receiving 100%\rE: x\n",
  ])

  screen = screen_after(["runs", "--done", "Receiving 100%"], "rs")
  expect screen.contains("3 hosts in 2 groups, 2 done")
  expect io.read("saved/hosts-1.txt") == "web3\n"
}

test "what a backspace takes back sets no host apart" {
  run_as_written()
  write_runs([
    "Waiting |\x08/\x08-\x08web1 ok\n",
    "Waiting \x1b[1m⠙\x1b[m\x08web2 ok\n",
    "\x08Waiting 0/25\x08\x08\x08\x08    \x08\x08\x08\x08web3 ok\n",
    "Waiting |\x08web4 failed\n",
  ])

  screen = screen_after(with_done_rule, "ns")
  expect screen.contains("4 hosts in 2 groups")
  expect screen.contains("3     3  ■   Waiting ‹host› ok\n")
  expect screen.contains("1     1  │ ■ Waiting ‹host› failed\n")
  expect io.read("saved/hosts-1.txt") == "web4\n"
}

test "moving up a row isn't followed, and an error that's drawn over is hidden" {
  run_as_written()
  write_runs([
    "10%\n\x1b[1A\x1b[2KDone\n",
    "55%\n\x1b[1A\x1b[2KDone\n",
    "10%\n\x1b[1A\x1b[2KE: x\rDone\n",
  ])

  expect screen_after(with_done_rule, "ns").contains("3 hosts in 2 groups, 3 done")
  expect io.read("saved/hosts-1.txt") == "web2\n"
}

// Rules.

test "a rule has to match the whole line as it's masked" {
  run_as_written()
  write_runs(["Start\npid 17\nDone\n", "Start\nDone\n"])
  (arguments, expected) = each(
    ("-i,pid ‹number›", "in 2 groups"),
    ("-i,pid ‹number›,--mask,number", "in 1 group"),
    ("--ignore,pid ??", "in 1 group"),
    ("-i,pid", "in 2 groups"),
    ("-i,PID *", "in 2 groups"),
    ("-i,pid 17,--mask,number", "in 2 groups"),
    ("-i,--- *,-i,,-i,pid *", "in 1 group"),
  )
  expect screen_after(command_line("runs,{arguments}")).contains(expected)
}

test "a host is done if its last line matches any --done" {
  run_as_written()
  write_runs(three_endings)
  (arguments, expected) = each(
    ("--done,Done", "3 hosts in 3 groups, 2 done"),
    ("--done,Done,--done,Nothing to do", "3 hosts in 3 groups, 3 done"),
    ("--done,Start,--done,--- *", "3 hosts in 3 groups, 0 done"),
  )
  expect screen_after(command_line("runs,{arguments}")).contains(expected)
}

test "‹host› in a done rule is any watched host's name" {
  run_as_written()
  write_files([("db1.log", "db1 finished in 3s\n"), ("web2.log", "db1 finished in 4s\n")])
  screen = screen_after(["runs", "--done", "‹host› finished in *"])
  expect screen.contains("2 hosts in 1 group, 2 done")
}

test "a rule of stars alone stops it before it takes the screen" {
  expect is_refused(["logs", "-i", "**"], "stars alone")
}

test "a rule that's refused is reported under its own option" {
  (option, rule, message) = each(
    ("--done", "*", "--done: a rule of stars alone would match every line"),
    ("--done", "a\nb", "--done: a rule can't have a line break"),
    ("--ignore", "*", "--ignore: a rule of stars alone would ignore every line"),
  )
  expect is_refused(["logs", option, rule], message)
}

// Rules files.

test "the other options apply after a rules file" {
  run_as_written()
  io.save("apt.rules", "unmask host\npattern pid=*\nignore web1 *\n")
  (arguments, expected) = each(
    ("logs,--rules,apt.rules", "in 2 groups"),
    ("logs,--mask,host,--rules,apt.rules", "in 1 group"),
    ("logs,--rules,apt.rules,-i,web2*", "2 behind"),
  )
  expect screen_after(command_line(arguments)).contains(expected)
}

test "a second --rules replaces the first" {
  run_as_written()
  write_runs(["A\nDone\n", "B\nDone\n", "Done\n"])
  io.save("a", "ignore A\ndone Done\n")
  io.save("b", "ignore B\n")
  screens = screens_after(["runs", "--rules", "a", "--rules", "b"], ["", "I"])
  expect screens[0].starts_with(" 3 hosts in 2 groups, 1 line ignored  ")
  expect screens[1].contains("1 line on 1 host by 'B'") and screens[1].count(" by '") == 1
}

test "a rules file that's missing or wrong stops it before it takes the screen" {
  run_as_written()
  io.save("apt.rules", "# apt\n\nignore Hit:*\nmask colour\n")
  (file, message) = each(
    ("apt.rules", `apt.rules, line 4: "colour" isn't one of host, time`),
    ("gone.rules", `"gone.rules": no such file`),
  )
  expect is_refused(["logs", "--rules", file], message)
}

test "a done rule that's refused in a file is reported with its line" {
  run_as_written()
  io.save("apt.rules", "# apt\ndone **\n")
  expect is_refused(
    ["logs", "--rules", "apt.rules"],
    "apt.rules, line 2: a rule of stars alone would match",
  )
}

test "the next run can start with the rules and masks that w saved" {
  run_as_written()
  io.append_lines("logs/web1.log", "  linux-image-6\n\n# note\ngot 5 MB in 3s\n")
  (mask_sizes, look_around) = ("m\t\t\t\t ", ["", "m", "\x1b", "I"])
  first = screens_after(
    [
      "logs", "--unmask", "duration", "--pattern", "pid=*", "-i", "  linux-image-*", "-i", "", "-i",
      "#*",
    ],
    [mask_sizes, "\x1b"] + look_around + ["w", "w"],
  )
  expect first[7].contains("Saved the rules and masks in saved/rules-2.txt")
  expect io.read("saved/rules-1.txt") == io.read("saved/rules-2.txt")

  second = screens_after(["logs", "--rules", "saved/rules-1.txt"], look_around)
  expect second == first[2..6] and second[0].contains("got ‹size› in 3s")
  for rule in ["  linux-image-*", "", "#*"] {
    expect second[3].contains("1 line on 1 host by '{rule}'")
  }

  third = screen_after(["logs", "--rules", "saved/rules-1.txt", "--mask", "duration"])
  expect third.contains("got ‹size› in ‹duration›")
}

test "the next run can start with the done rules that w saved" {
  run_as_written()
  write_runs(three_endings)
  first = screen_after(with_done_rule + ["--done", "Nothing to do"], "Iw")
  expect first.contains("There are no rules for ignoring.")
  expect io.read_text("saved/rules-1.txt").ends_with("\ndone Done\ndone Nothing to do\n")
  expect screen_after(["runs", "--rules", "saved/rules-1.txt"]).contains("3 done")

  // A rule that's in the file already isn't added again.
  _ = screen_after(command_line("runs,--done,Bye,--done,Done,--rules,saved/rules-1.txt"), "Iw")
  expect io.read("saved/rules-2.txt") == io.read("saved/rules-1.txt") + "done Bye\n"
}

// Saving.

test "it saves in the folder that --out names" {
  run_as_written()
  _ = screens_after(["logs", "--out", "logs/again"], ["gs", "s"])
  expect io.read("logs/again/hosts-2.txt") == "web1\nweb2\nweb3\n"
}

test "it won't save among the hosts' files" {
  run_as_written()
  expect is_refused(["logs", "--out", "./logs/"], "choose another --out")
}

test "only its owner can read an exact copy, and lists and rules have the usual mode" {
  run_as_written()
  file_details.chmod("logs/web1.log", 0o600)
  file_details.chmod("logs/web2.log", 0o644)
  _ = screens_after(["logs"], ["g\rsns", "\x1b", "sIw"])
  expect mode_of("saved/web1-1.log") == 0o600 and mode_of("saved/web2-1.log") == 0o600
  expect mode_of("saved/hosts-1.txt") == 0o644 and mode_of("saved/rules-1.txt") == 0o644
}

test "the main group is the largest, even if it's a failure" {
  run_as_written()
  write_runs(["Refused\n", "Refused\n", "pid 1\n", "pid 2\n"])
  expect screens_after(["runs"], ["ns", "ns", "ns"])[2].contains(">   2  ● the main group")
  for at, list in ["web3\n", "web4\n", "web1\nweb2\n"] {
    expect io.read("saved/hosts-{at + 1}.txt") == list
  }
}

test "a host whose file is removed after r is saved only if it's marked" {
  run_as_written()
  write_runs(two_failures)
  (keys, header, notice, list) = each(
    ("r", "2 hosts in 2 groups, 1 done  ", "Saved 1 host in saved/hosts-1.txt", "web3\n"),
    (
      "r ",
      "2 hosts in 2 groups, 1 done, 2 marked",
      "Saved 2 hosts in saved/hosts-1.txt",
      "web2\nweb3\n",
    ),
  )
  while_running(with_done_rule, () => {
    _ = press(keys)
    io.remove("runs/web2.log")
    expect press("").contains(header)
    expect notice_on(press("s")) == notice and io.read("saved/hosts-1.txt") == list
  })
}

test "s says so if it leaves out a host that failed after r" {
  run_as_written()
  write_runs(two_failures)
  while_running(with_done_rule, () => {
    expect notice_on(press("rs")) == "Saved 2 hosts in saved/hosts-1.txt"
    io.append_lines("runs/web1.log", "E: hook failed\n")
    _ = press("")
    expect notice_on(press("s"))
      == "Careful: left out 1 not done. Saved 2 hosts in saved/hosts-2.txt"
    expect notice_on(press("rs")) == "Saved 3 hosts in saved/hosts-3.txt"
  })

  for list in 1..=2 { expect io.read("saved/hosts-{list}.txt") == "web2\nweb3\n" }
  expect io.read("saved/hosts-3.txt") == "web1\nweb2\nweb3\n"
}

test "s says so if it leaves out a host whose log was copied again after r" {
  run_as_written()
  write_runs(two_failures)
  while_running(with_done_rule, () => {
    _ = press("r")
    for output in ["", two_failures[1]] {
      io.save("runs/web2.log", output)
      _ = press("")
    }

    expect press("s").contains("left out 1 not done") and io.read("saved/hosts-1.txt") == "web3\n"
  })
}

test "s says so if earlier marks leave out one of the rest, however long the path" {
  run_as_written()
  write_runs(two_failures)
  out = each("saved", "x".repeat(100))
  screen = screen_after(with_done_rule + ["--out", out], "n rs")
  expect screen.contains("left out 1 not done") and io.read("./{out}/hosts-1.txt") == "web2\n"
}

test "s counts nobody as left out unless the rest are chosen" {
  run_as_written()
  write_runs(two_failures)
  screen = screen_after(with_done_rule, each("ns", "rns"))
  expect notice_on(screen) == "Saved 1 host in saved/hosts-1.txt"
  expect io.read("saved/hosts-1.txt") == "web2\n"
}
