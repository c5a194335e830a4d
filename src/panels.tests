import ./helpers { host_names }
import ./viewer { cursor_line, panel_on, screen_after, viewer }

test "n visits the smallest group, and shows its hosts' own words" {
  screen = screen_after("n")
  expect cursor_line(screen).contains("disk is full") and screen.contains("the group of 1 host")
  expect screen.contains(">   1  ■ disk is full") and screen.contains("    2  ╯ lock is held")
  expect screen_after("nngj").contains("web3 web3 starts at 10:02")
  expect screen_after("nngj\x1b").contains("6 hosts on this line")
}

test "a group's description says if it skips lines, or differs twice" {
  var shown =
    viewer(["a\nb\nc\n", "a\nb\nc\n", "a\nb\nc\n", "a\nc\n", "X\na\nb\nc\n", "X\na\nb\nY\n"])
  screen = shown.press("")
  expect screen.contains("1  ╯ skips to c") and screen.contains("1  ■ also Y")
}

test "b shows what a waiting host is in the middle of" {
  expect screen_after("b").contains("web6 Restart?")
  var shown = viewer(["a\n"])
  expect shown.press("b").contains("No host is behind.")
    and not shown.press("j").contains("No host")
}

test "the panel's title fits when hundreds of hosts are chosen" {
  var shown = viewer(List.filled(200, ""))
  for name in host_names(195) { shown.receive(name, "Start\n") }
  _ = shown.press("j")
  for name in host_names(200)[195..] { shown.receive(name, "Start\n") }
  expect shown.press("").contains("Chosen: 195 of 200 on this line")
}

test "the rest are shown with their own words, and without ignored lines" {
  var shown = viewer(
    ["Done\nbye\n", "E: web2 gave up at 10:02\nbye\n", "bye\n"],
    ignore: ["bye"],
    done: ["Done"],
  )
  expect panel_on(shown.press("r")) == ["web2 E: web2 gave up at 10:02", "web3"]
}

test "r and the longest title of the rest fit on a screen of 80 columns" {
  var shown = viewer(List.filled(200, ""), done: ["Done"])
  expect shown.press("r").contains("r rest")
  for name in host_names(100) { shown.receive(name, "Done\n") }
  expect shown.press("").contains("Chosen: 100 of 200, 100 finished")
}
