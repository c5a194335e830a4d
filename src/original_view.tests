import io
import system { FakeDisk }
import ./viewer { apt_runs, screen_after, upgrade, viewer }

with Fs, Disk, FileInfo, FileControl = FakeDisk.new()

test "Enter shows the chosen hosts' own output, one at a time" {
  expect screen_after("nn\r").starts_with("""
     web3 as it wrote it (1 of 2 chosen)
          1 web3 starts at 10:02
          2 lock is held
    """)
  expect screen_after("nn\rn").contains("web4 starts at 10:03")
  expect screen_after("b\r").contains("4 Restart?")
  expect screen_after("nn\r\r").contains("the group of 2 hosts")
}

test "a host's own output opens near the cursor, and scrolls" {
  var shown = viewer([List.filled_by(100, line => "line {line}.\n").join("")])
  expect shown.press("\r").contains("line 99.") and not shown.press("k").contains("line 99.")
  expect shown.press("g").contains("line 0.") and shown.press("G").contains("line 99.")
}

test "a host's own output opens near the cursor, though many lines before it are ignored" {
  var shown = viewer(["{"noise\n".repeat(100)}failed\n{"noise\n".repeat(100)}"], ignore: ["noise"])
  expect shown.press("\r").contains("101 failed")
}

test "a host's own output has its ignored lines, each with a sign" {
  var shown = viewer(apt_runs, ignore: ["Hit:*"])
  expect shown.press("\rn").starts_with("""
     web2 as it wrote it (2 of 3 chosen), with ~ beside ignored lines
          1 Start
    ~     2 Hit:1 updates
    ~     3 Hit:2 main
          4 Unpacking
          5 Done

    """)
  _ = shown.press("s")
  expect io.read("saved/web2-1.log") == apt_runs[1]
}

test "a host's own output shows a control character that ends a line" {
  var shown = viewer(["page one \x0c\n"])
  expect shown.press("\r").contains("1 page one ?\n")
}

test "the copy of a host's output is exact" {
  output = "\x1b[1mweb1\x1b[0m at 10:00 \r\n5%\r100%\n\nno line break"
  var shown = viewer([output])
  expect shown.press("\rs").contains("␛[1mweb1␛[0m at 10:00 ␍")
  expect io.read("saved/web1-1.log") == output
}

test "it says so if the shown host's file goes" {
  var shown = viewer(upgrade)
  _ = shown.press("n\r")
  shown.set_hosts(["web1"])
  expect shown.press("s").contains("Its file is gone.") and shown.press("\r").contains("1 host in")
}
