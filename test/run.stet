// Types into the built program, PROGRAM, on a terminal of its own, and checks what it draws.
//
// It has 200 hosts write a million lines between them.
import exec
import file_details
import io
import net
import settings
import tasks
import extra/tui

// Plays the program's output on `screen`, which is a terminal emulator, until that shows `text`.
fn wait_for(terminal: net.Conn, edit screen: tui.Pane, text: Str) {
  while not screen.frame(0).text().contains(text) {
    output = tasks.limit_waits(60s, () => terminal.next()) catch _ { none }
    _ = screen.push(output else panic("it didn't show {text}, but {screen.frame(0).text()}"))
  }
}

const host_count = 200
const lines_per_host = 5000

fn host_name(host: Int) -> Text { "web-{host.zero_pad(3)}" }

fn output_of(host: Int) -> Text {
  List
    .filled_by(
      lines_per_host,
      line => "[12:00:{((line + host) % 60).zero_pad(2)}] {host_name(host)} sets up package {line}\r\n",
    )
    .join("")
}

fn start() -> exec.Child {
  program = settings.program("PROGRAM") else panic("PROGRAM isn't set")
  options = exec.Start {
    input: :terminal,
    output: :terminal,
    rows: 24,
    columns: 80,
    input_permit: exec.any_input(),
  }

  :started(child) = exec.start("{program} logs", options) else panic("it didn't start")
  child
}

fn quit(child: exec.Child, terminal: net.Conn) {
  terminal.add("q".bytes)

  // Read to the end, since it can't end while the terminal's buffer is full.
  while tasks.limit_waits(60s, () => terminal.next()) is not none {}
  if not exec.wait_for_end(child) is :exited(0) { panic("it didn't end cleanly") }
}

fn write_logs(output: fn(Int) -> Text) {
  io.make_folders("logs")
  for host in 0..host_count {
    io.save("logs/{host_name(host)}.log", output(host), durable: false)
  }
}

// How long it takes to start when no two hosts agree, and `separator` follows each of their lines.
fn time_to_start(separator: fn(Int) -> Text) -> Duration {
  write_logs(host => {
    List.filled_by(lines_per_host / 2, line => "{host} says {line}\n{separator(host)}\n").join("")
  })

  started = Clock.monotonic()
  child = start()
  terminal = Exec.stream(child, :input) else panic("it has no terminal")
  var screen = tui.Pane.new(80, 24, 0)
  wait_for(terminal, edit screen, "200 hosts in 200 groups")
  elapsed = Clock.monotonic() - started
  quit(child, terminal)
  elapsed
}

// The two times are compared with each other, so the machine's speed doesn't matter.
fn blank_lines_cost_no_more_than_others() {
  usual = time_to_start(host => "end of {host}")
  blank = time_to_start(_ => "")
  if blank > usual * 3 {
    panic("it took {blank} with blank lines, and {usual} without")
  }
}

fn failed_hosts_are_saved() {
  write_logs(output_of)
  child = start()
  terminal = Exec.stream(child, :input) else panic("it has no terminal")
  var screen = tui.Pane.new(80, 24, 0)
  wait_for(terminal, edit screen, "[‹time›] ‹host› sets up package 4999")

  // Two hosts fail, and the last ten are left behind.
  for host in 0..host_count - 10 {
    file = io.open_to_write("logs/{host_name(host)}.log")
    file.add(if host is 17 | 42 { "disk is full\n" } else { "done\n" })
  }

  wait_for(terminal, edit screen, "200 hosts in 2 groups, 10 behind")
  terminal.add("ns".bytes)
  wait_for(terminal, edit screen, "Saved 2 hosts in saved/hosts-1.txt")
  if io.read("saved/hosts-1.txt") != "web-017\nweb-042\n" { panic("it saved the wrong hosts") }

  terminal.add("\rs".bytes)
  wait_for(terminal, edit screen, "Saved the output of web-017")
  if io.read("saved/web-017-1.log") != io.read("logs/web-017.log") { panic("the copy isn't exact") }
  mode = file_details.metadata("saved/web-017-1.log", true)?.mode else panic("the copy is gone")
  if mode & 0o777 != 0o600 { panic("the copy isn't private") }
  quit(child, terminal)
}

// Each host draws its own spinner on every line. The first also writes very long lines of codes,
// which would take hours if each code had the line searched again.
fn terminal_codes_set_no_host_apart() {
  codes = [
    "\x1b]".repeat(1_000_000) + "\r",
    "é\x1b[m\x0f".repeat(1_000_000) + "\x08".repeat(1_000_000),
  ]
  write_logs(host => {
    spinner = "⠙\x1b[1G\x1b[0K".repeat(host % 3) + "|\x08".repeat(host % 2)
    lines = output_of(host).replace("[", "{spinner}[").replace("sets", "\x1b[1msets\x1b[m\x0f")
    (if host == 0 { codes.join("") } else { "" }) + lines
  })

  child = start()
  terminal = Exec.stream(child, :input) else panic("it has no terminal")
  var screen = tui.Pane.new(80, 24, 0)
  wait_for(terminal, edit screen, "200 hosts in 1 group ")
  wait_for(terminal, edit screen, "200   200  ■ [‹time›] ‹host› sets up package 4999")
  quit(child, terminal)
}

// `line` makes a line from its host's name and its number.
fn opens_as_one_group(line_count: Size, last_line: Str, line: fn(Str, Int) -> Text) {
  write_logs(host => List.filled_by(line_count, at => line(host_name(host), at) + "\n").join(""))
  child = start()
  terminal = Exec.stream(child, :input) else panic("it has no terminal")
  var screen = tui.Pane.new(80, 24, 0)
  wait_for(terminal, edit screen, "200 hosts in 1 group ")
  wait_for(terminal, edit screen, "200   200  ■ {last_line}")
  quit(child, terminal)
}

fn progress_bars_read_as_their_last_versions() {
  dpkg = List.filled_by(21, step => "(Reading database ... {5 * step}%\r").join("")
  opens_as_one_group(1500, "step 1499", (_, at) => "{dpkg}step {at}")

  git = List
    .filled_by(100, done => "Receiving objects: {"{done}".pad_start(3)}% ({12 * done}/1200)\r")
    .join("")
  opens_as_one_group(5000, "step 4999", (_, at) => {
    if at % 20 == 0 { "{git}step {at}" } else { "step {at}" }
  })

  short = List.filled_by(40, done => "{done}%\r").join("")
  opens_as_one_group(5000, "step 4999", (_, at) => "{short}step {at}")

  npm = "⠙\x1b[1G\x1b[0K".repeat(8)
  opens_as_one_group(2500, "step 2499", (_, at) => "{npm}step {at}")
}

fn plain_and_colored_lines_are_masked() {
  opens_as_one_group(5000, "Setting up package-4999 (1.2.3) on ‹host› ...", (host, at) => {
    "Setting up package-{at} (1.2.3) on {host} ..."
  })

  opens_as_one_group(5000, "[‹time›] ‹host› step 4999", (host, at) => {
    "\x1b[32m[12:00:00]\x1b[0m {host} \x1b[1mstep\x1b[m {at}"
  })
}

fn main() {
  failed_hosts_are_saved()
  terminal_codes_set_no_host_apart()
  blank_lines_cost_no_more_than_others()
  progress_bars_read_as_their_last_versions()
  plain_and_colored_lines_are_masked()
}
