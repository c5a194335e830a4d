import system { FakeDisk }
import ./viewer { apt_runs, viewer }

with Fs, Disk, FileInfo, FileControl = FakeDisk.new()

// Ctrl-U empties the box.
const erase = "\x15"
const box_title = "Ignore the lines that match"

const kernel_runs: List<Text> = [
  "Start\nDone\n",
  "Start\nDone\n",
  "Start\nW: web3 has 2 * old kernels\nDone\n",
  "Start\nW: web4 has 2 very old kernels\nDone\n",
  "Start\nDone\n",
]

test "i offers a rule for just the cursor's line, and the choice gains nobody by it" {
  var shown = viewer(kernel_runs)
  screen = shown.press("ni")
  expect screen.contains(`W: ‹host› has 2 \* old kernels`) and screen.contains("1 line on 1 host")
  expect shown.press("{erase}W: * old kernels").contains("2 lines on 2 hosts")
  expect shown.press("\x1b").starts_with(" 5 hosts in 3 groups  ")
  expect not shown.press("").contains(box_title)
  added = shown.press("i\r")
  expect added.contains("5 hosts in 2 groups, 1 line ignored") and added.contains("1 of 4")
  expect shown.save() == ["web3"]
}

test "i takes a branch's first line, and nothing from any other entry but a whole line" {
  usual = "a\nb\nc\n"
  var shown = viewer([usual, usual, "a\nX*\nY\nb\nc\n", "a\nc\nok? "])
  _ = shown.press("g")
  var offered = List<Text>()
  for _ in shown.screen.app.merge.transcript.entries {
    screen = shown.press("i")
    expect screen.contains(box_title) != screen.contains("nothing to ignore")
    if screen.cut_text(box_title).1 is some(box) {
      offered.push(copy box.lines()[1].replace("│", "").trim())
      _ = shown.press("\x1b")
    }

    _ = shown.press("j")
  }

  expect offered == ["a", `X\*`, `X\*`, "Y", "b", "c"]
}

test "i ignores a blank line, or one that has odd characters" {
  line = each("", "*", "\tindented \x07 é?", `C:\`)
  var shown = viewer(["a\n{line}\nb\n", "a\nb\n", "a\nb\n"])
  expect shown.press("nix\x7f\r").contains("3 hosts in 1 group, 1 line ignored")
}

test "marks stay when a rule is added" {
  var shown = viewer(kernel_runs)
  expect shown.press("n ni\r").contains("2 groups, 1 marked") and shown.save() == ["web3"]
}

test "the box shows all of a rule that's wider than the screen" {
  var shown = viewer(["Warning: Permanently added 'web1' (ED25519) to the list of known hosts.\n"])
  box = shown.press("i").cut_text(box_title).1 else ""
  expect box.contains("Warning: Permanently") and box.contains("hosts.")
}

test "the box counts only lines that aren't ignored yet, as they arrive" {
  var shown = viewer(apt_runs, ignore: ["Hit:2*"])
  expect shown.press("i{erase}Hit:*").contains("5 lines on 5 hosts")
  shown.receive("web4", "Hit:3 backports\nHit:4 sec")
  expect shown.press("").contains("6 lines on 5 hosts")
  shown.empty_file("web4")
  expect shown.press("").contains("4 lines on 4 hosts")
  expect shown.press("{erase}Hit:2* \r").contains("That rule is already there.")
}

test "the box says why it refuses stars alone, and stays open" {
  var shown = viewer(apt_runs)
  screen = shown.press("i{erase}*\r")
  expect screen.contains(box_title) and screen.contains("stars alone would ignore every line")
  expect shown.screen.app.fleet.setup.ignore_rules.is_empty()
}
