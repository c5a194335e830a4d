import system { FakeDisk }
import ./helpers { rule_of }
import ./viewer { apt_runs, ending_runs, entries_on, finished, viewer }

with Fs, Disk, FileInfo, FileControl = FakeDisk.new()

test "ignored lines set no host apart, and the header counts them" {
  var noisy = viewer(apt_runs), shown = viewer(apt_runs, ignore: ["Hit:*"])
  expect noisy.press("").starts_with(" 5 hosts in 4 groups  ")
  screen = shown.press("")
  expect screen.lines()[0]
    == " 5 hosts in 2 groups, 1 behind, 9 lines ignored".pad_end(70) + "following"
  expect entries_on(screen) == [
    "5 (start)",
    "5 1 Start",
    "4 Unpacking",
    "1 branches off: web3",
    "1 1 E: no space",
    "3 3 Done",
  ]

  expect shown.press("n").contains("web3 E: no space") and shown.save() == ["web3"]
  _ = shown.press("b")
  expect shown.save() == ["web4"]
}

test "a line is ignored only once it's whole" {
  var shown = viewer(["Start\nDone\n", "Start\nW: overwrite? "], ignore: ["W: *"])
  expect shown.press("").contains("W: overwrite? (unfinished)")
  expect shown.press("").starts_with(" 2 hosts in 1 group, 1 behind  ")
  shown.receive("web2", "y\nDone\n")
  expect shown.press("").starts_with(" 2 hosts in 1 group, 1 line ignored  ")
  expect entries_on(shown.press("")) == ["2 (start)", "2 Start", "2 2 Done"]
  shown.empty_file("web2")
  shown.receive("web2", "W: a\nW: a\n")
  expect shown.press("").starts_with(" 2 hosts in 1 group, 1 behind, 2 lines ignored  ")
  expect entries_on(shown.press("")) == ["2 1 (start)", "1 Start", "1 1 Done"]
}

test "the header counts the hosts that are done, and b passes over them" {
  var plain = viewer(ending_runs), shown = viewer(ending_runs, done: [finished])
  expect plain.header() == "6 hosts in 2 groups, 4 behind"
  expect shown.header() == "6 hosts in 2 groups, 3 done, 1 behind"
  expect shown.press("").lines()[1..] == plain.press("").lines()[1..]
  _ = shown.press("n")
  expect shown.save() == ["web6"]
  _ = shown.press("bb")
  expect shown.save() == ["web5"]
  shown.receive("web5", "Unpacking\nweb5 finished in 4s\n")
  expect shown.save().is_empty() and shown.press("b").contains("No host is behind.")
}

test "the header's counts fit when there are hundreds of each" {
  var outputs = List.filled_by(100, host => "{"noise\n".repeat(100)}step {host}\n")
  outputs.grow_by(100, "")
  var shown = viewer(outputs, ignore: ["noise"])
  expect shown.press("g ")
    .contains("200 hosts in 100 groups, 100 behind, 200 marked, 10,000 lines ignored ")
}

test "the header's counts fit when hundreds of hosts are done too" {
  var outputs = List.filled_by(100, host => "{"noise\n".repeat(100)}step {host}\n")
  outputs.grow_by(100, "")
  var shown = viewer(outputs, ignore: ["noise"], done: ["step *"])
  expect shown.press("g ")
    .contains("200 hosts in 100 groups, 100 done, 100 behind, 200 marked, 10,000 lines ignored")
}

test "a narrow header cuts its counts short, unless lines are ignored, and then it drops its hint" {
  var shown = viewer(["Start\nDone\n", "Start\nE: a\n", "Start\nE: b\n"], done: ["Done"])
  shown.session.resize((30, 24))
  expect shown.press("").lines()[0] == " 3 hosts in 3 group…following"
  _ = shown.screen.app.add_ignore_rule(rule_of("Start"))
  shown.session.resize((45, 24))
  expect shown.press("").lines()[0] == " 3 hosts in 3 groups, 1 done, 3 lines ignored"
  shown.session.resize((55, 24))
  expect shown.press("").lines()[0] == " 3 hosts in 3 groups, 1 done, 3 lines ignored following"
}
