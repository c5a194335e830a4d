import ./viewer { items_on, viewer }

test "m changes the masks, and the groups follow" {
  var shown = viewer(["web1 pid=10\n", "web2 pid=11\n"], rows: 24)
  expect shown.press("m").contains("2 groups")
  expect shown.press("\x1b[Zpid=*\r").contains("1 group")
  expect shown.press("\x1b[Z ").contains("2 groups")
    and shown.screen.app.fleet.setup.mask_settings.patterns.is_empty()
  expect not shown.press("\x1b").contains("Details to mask")
  expect shown.press("m \x1b").contains("web1 pid=10") and not shown.press("").contains("‹host›")
}

test "a rule follows the masks that are changed in m" {
  var shown = viewer(["Start\npid 17\nDone\n", "Start\nDone\n"], ignore: ["pid ‹number›"])
  screen = shown.press("I")
  expect screen.contains("2 groups")
    and items_on(screen) == ["> 0 lines on 0 hosts by 'pid ‹number›'"]
  _ = shown.press("\x1b")
  expect shown.press("m{"\t".repeat(7)} ").contains("1 group,")
    and shown.press(" ").contains("2 groups")
}

test "a done rule follows the masks that are changed in m" {
  var shown = viewer(["exit 0\n", "exit 1\n"], done: ["exit 0"])
  expect shown.header() == "2 hosts in 2 groups, 1 done"
  expect shown.press("m{"\t".repeat(7)} ").contains("2 hosts in 1 group, 0 done")
  expect shown.press(" ").contains("2 hosts in 2 groups, 1 done")
}
