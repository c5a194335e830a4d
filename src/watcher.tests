import system { FakeDisk }
import ./masks { Choice }
import ./merge { Merge }

with Fs, Disk, FileInfo, FileControl = FakeDisk.new()

type Watched { watcher: Watcher, hosts: Fleet }

fn watch() -> Watched {
  io.make_folders("logs")
  Watched { watcher: Watcher("logs"), hosts: Fleet(Choice.usual()) }
}

fn Watched.has_changed(edit self) -> Bool { @watcher.poll(edit @hosts) }

// Looks again, and returns each host's name and output.
fn Watched.outputs(edit self) -> List<Text> {
  _ = @has_changed()
  merge = Merge(@hosts)
  List.filled_by(
    @hosts.hosts.size,
    host => "{@hosts.hosts[host].name}={merge.original(@hosts, host).utf8_lossy()}",
  )
}

// Writes over the file in place, as the shell's > does.
fn overwrite(path: Path, contents: Str) {
  file = io.open_to_write(path)
  file.resize(0)
  file.add(contents)
}

test "it follows files as they appear, grow and go" {
  var watched = watch()
  expect not watched.has_changed()
  io.save("logs/b.example.com", "one\ntw")
  expect watched.outputs() == ["b.example.com=one\ntw"] and not watched.has_changed()

  io.open_to_write("logs/b.example.com").add("o\n")
  io.save("logs/a.log", "")
  expect watched.has_changed() and watched.outputs() == ["a=", "b.example.com=one\ntwo\n"]

  io.remove("logs/b.example.com")
  expect watched.has_changed() and watched.outputs() == ["a="]
}

test "a second attempt replaces the first" {
  var watched = watch()
  io.save("logs/a", "first\n")
  expect watched.outputs() == ["a=first\n"]

  second = each("", "2\n", "again\n", "a longer second attempt\n")
  if each(true, false) { overwrite("logs/a", second) } else { io.save("logs/a", second) }
  expect watched.has_changed() and watched.outputs() == ["a={second}"]
}

test "a large file is read whole" {
  var watched = watch()
  text = "a line of output\n".repeat(3000)
  io.save("logs/a", text)
  expect watched.outputs() == ["a={text}"]
  io.open_to_write("logs/a").add(text)
  expect watched.outputs() == ["a={text}{text}"]
}

test "it says which files it leaves out, apart from hidden ones and folders" {
  var watched = watch()
  io.make_folders("logs/saved")
  for name in [".swap", "a.log", "a.out", "b\nc"] { io.save("logs/{name}", "x") }
  expect watched.outputs() == ["a=x"]
  expect watched.watcher.warnings == [
    "a.out is left out: a.log is already that host's file",
    "b\nc is left out: its name couldn't be saved as one line",
  ]
}

test "a file that can't be read is a silent host until it can" {
  var watched = watch()
  io.save("logs/a", "x\n")
  Fs.denied = ["logs/a"]
  expect watched.outputs() == ["a="] and watched.watcher.warnings.size == 1
  Fs.denied = []
  expect watched.outputs() == ["a=x\n"] and watched.watcher.warnings.is_empty()
}
