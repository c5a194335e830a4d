import random
import system { FakeDisk }
import ./merge { Merge }
import ./setup { Setup }

with Fs, Disk, FileInfo, FileControl = FakeDisk.new()

type Watched { watcher: Watcher, hosts: Fleet }

fn watch() -> Watched {
  io.make_folders("logs")
  Watched { watcher: Watcher("logs"), hosts: Fleet(Setup.usual()) }
}

fn Watched.has_changed(edit self) -> Bool { @watcher.poll(edit @hosts) }

// Looks again, and returns each host's name and output.
fn Watched.outputs(edit self) -> List<Text> {
  _ = @has_changed()
  merge = Merge(@hosts)
  List.filled_by(
    @hosts.hosts.size,
    host => "{@hosts.hosts[host].name}={merge.original(@hosts, host).utf8_lossy()}",
  )
}

// Writes over the file in place, as the shell's > does.
fn overwrite(path: Path, contents: Str) {
  file = io.open_to_write(path)
  file.resize(0)
  file.add(contents)
}

test "it follows files as they appear, grow and go" {
  var watched = watch()
  expect not watched.has_changed()
  io.save("logs/b.example.com", "one\ntw")
  expect watched.outputs() == ["b.example.com=one\ntw"] and not watched.has_changed()

  io.open_to_write("logs/b.example.com").add("o\n")
  io.save("logs/a.log", "")
  expect watched.has_changed() and watched.outputs() == ["a=", "b.example.com=one\ntwo\n"]

  io.remove("logs/b.example.com")
  expect watched.has_changed() and watched.outputs() == ["a="]
}

test "a second attempt replaces the first" {
  var watched = watch()
  io.save("logs/a", "first\n")
  expect watched.outputs() == ["a=first\n"]

  second = each("", "2\n", "again\n", "a longer second attempt\n")
  if each(true, false) { overwrite("logs/a", second) } else { io.save("logs/a", second) }
  expect watched.has_changed() and watched.outputs() == ["a={second}"]
}

test "a second attempt replaces the first, though it ends the same way and is longer" {
  var watched = watch()
  rest = "a line of output\n".repeat(300)
  io.save("logs/a", "status 0\n{rest}")
  _ = watched.has_changed()
  overwrite("logs/a", "status 1\n{rest}done\n")
  expect watched.outputs()[0].starts_with("a=status 1")
}

test "a large file is read whole" {
  var watched = watch()
  text = "a line of output\n".repeat(3000)
  io.save("logs/a", text)
  expect watched.outputs() == ["a={text}"]
  io.open_to_write("logs/a").add(text)
  expect watched.outputs() == ["a={text}{text}"]
}

test "it says which files it leaves out, apart from hidden ones and folders" {
  var watched = watch()
  io.make_folders("logs/saved")
  for name in [".swap", "a.log", "a.out", "b\nc"] { io.save("logs/{name}", "x") }
  expect watched.outputs() == ["a=x"]
  expect watched.watcher.warnings == [
    "a.out is left out: a.log is already that host's file",
    "b\nc is left out: its name couldn't be saved as one line",
  ]
}

test "a file that can't be read is a silent host until it can" {
  var watched = watch()
  io.save("logs/a", "x\n")
  Fs.denied = ["logs/a"]
  expect watched.outputs() == ["a="] and watched.watcher.warnings.size == 1
  Fs.denied = []
  expect watched.outputs() == ["a=x\n"] and watched.watcher.warnings.is_empty()
}

table File | host: Str | path: Str {
  a_log    | "a"       | "a.log"
  a_out    | "a"       | "a.out"
  b        | "b"       | "b"
}

table Piece  | text: Str {
  nothing    | ""
  line       | "ok\n"
  named      | "a calls b at 12:00\r\n"
  half       | "fail"
  line_break | "\n"
}

type Step = add(File, Piece) | overwrite(File, Piece) | replace(File, Piece) | remove(File) | look

fn take_step(step: Step) {
  match step {
    :add(file, piece) => io.open_to_write("logs/{file.path}").add(piece.text)
    :overwrite(file, piece) => overwrite("logs/{file.path}", piece.text)
    :replace(file, piece) => io.save("logs/{file.path}", piece.text)
    :remove(file) => io.remove("logs/{file.path}")
    :look => {}
  }
}

// What the files hold now, as `outputs` words it.
fn outputs_on_disk() -> List<Text> {
  var outputs = Map<Text, Text>()
  for file in File.all {
    if io.exists("logs/{file.path}") and not outputs.has(file.host) {
      outputs[file.host] = "{file.host}={io.read_text("logs/{file.path}")}"
    }
  }

  outputs.values()
}

test "what's shown depends only on what the files hold now" (steps: List<Step>) {
  run_as_written()
  var watched = watch()
  for step in steps.first_items(30) {
    take_step(step)
    if step is :look { expect watched.outputs() == outputs_on_disk() }
  }

  var fresh = watch()
  expect watched.outputs() == outputs_on_disk() and fresh.outputs() == outputs_on_disk()
  (gradual, at_once) = (Merge(watched.hosts), Merge(fresh.hosts))
  expect gradual.groups == at_once.groups and gradual.transcript == at_once.transcript
}

test "a change to any byte of a long file is noticed" (seed: u64) {
  run_as_written()
  var rng = random.new(seed), watched = watch()
  line = "{"x".repeat(999)}\n"
  var contents = line.repeat(rng.between(1, 150))
  io.save("logs/a", contents)
  _ = watched.has_changed()

  at = rng.below(contents.size)
  contents = "{contents[..at]}!{contents[at + 1..]}{line.repeat(each(0, 1))}"
  overwrite("logs/a", contents)
  expect watched.outputs()[0].find('!') == "a=".size + at
  expect watched.outputs() == ["a={contents}"]
}

test "reads that fail lose no byte and repeat none" {
  var watched = watch(), written = ""
  faulty_round = each(0..2)
  for round in 0..2 {
    // This takes two reads, so one can fail after the other has worked.
    text = List.filled_by(20, line => "{round}.{line} {"x".repeat(4000)}\n").join("") + "half"
    io.open_to_write("logs/a").add(text)
    written.add(text)
    _ = if round == faulty_round {
      simulate(() => watched.has_changed() catch _ { false })
    } else {
      watched.has_changed()
    }

    if watched.hosts.hosts.size == 1 {
      expect written.bytes.starts_with(Merge(watched.hosts).original(watched.hosts, 0))
    }
  }

  expect watched.outputs() == ["a={written}"]
}
