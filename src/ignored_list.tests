import system { FakeDisk }
import ./viewer { apt_runs, cursor_line, items_on, screen_after, viewer }

with Fs, Disk, FileInfo, FileControl = FakeDisk.new()

test "I lists each rule's texts, and Space marks their hosts" {
  var shown = viewer(apt_runs, ignore: ["Hit:2*", "Hit:*"])
  expect shown.press("I").starts_with("""
     5 hosts in 2 groups, 1 behind, 9 lines ignored
     hosts   each rule, and the texts that it hides
    >        4 lines on 4 hosts by 'Hit:2*'
         1   Hit:2 main  web2
         3   Hit:2 updates  web1 web3 web5
             5 lines on 5 hosts by 'Hit:*'
         1   Hit:1 mirror down  web4
         1   Hit:1 updates  web2
         3   Hit:1 main  web1 web3 web5

    """)
  expect cursor_line(shown.press("jjjj ")) == ">    1*  Hit:1 mirror down  *web4"
  expect shown.press("g ").contains("5 marked") and shown.press(" ").contains("1 marked")
  _ = shown.press("\x1b")
  expect shown.save() == ["web4"]
}

test "d removes the cursor's rule, or the one that its text is under" {
  var shown = viewer(apt_runs, ignore: ["Hit:2*", "Hit:*"])
  (keys, at_cursor) = each(("Id", "9 lines on 5 hosts"), ("Ijd", "Hit:2 main"))
  screen = shown.press(keys)
  expect screen.contains("9 lines on 5 hosts by 'Hit:*'")
    and cursor_line(screen).contains(at_cursor)
  expect shown.press("d").lines()[0] == " 5 hosts in 4 groups"
  expect shown.press("d j").contains("There are no rules.")
}

test "the list stays live, and its cursor stays with its text, or else its rule" {
  var shown = viewer(["Start\nDone\n", "Start\nW: overwrite? "], ignore: ["Start", "W: *"])
  expect items_on(shown.press("IG")).last() == "> 0 lines on 0 hosts by 'W: *'"
  shown.receive("web2", "y\nDone\n")
  expect cursor_line(shown.press("j")).contains("W: overwrite? y")
  shown.receive("web1", "W: b\n")
  expect items_on(shown.press(""))[3..] == ["1 W: b web1", "> 1 W: overwrite? y web2"]
  shown.empty_file("web1")
  shown.empty_file("web2")
  shown.receive("web2", "W: a\nW: a\n")
  expect items_on(shown.press(""))[1..] == ["> 2 lines on 1 host by 'W: *'", "1 W: a web2"]
}

test "the list scrolls both ways, and shows only whole names" {
  output = List.filled_by(100, line => "noise {line.zero_pad(2)} {"x".repeat(50)}\n").join("")
  var shown = viewer([output, output, output], ignore: ["noise *"])
  expect not shown.press("I").contains("noise 99")
  screen = shown.press("G")
  expect cursor_line(screen).contains("noise 99") and cursor_line(screen).ends_with("x  web1 web2")
  expect cursor_line(shown.press("\x1b[C")).ends_with("x  web1 web2 web3")
}

test "w says so if it can't save" {
  Fs.free_bytes = 0
  expect screen_after("Iw").contains("Not saved") and Fs.files.is_empty()
}
