// Tests of the screen as a whole. Each of its parts has its own, and viewer.tests has their
// helpers.
import random
import system { FakeDisk }
import ./helpers { host_names, with_silent_codes }
import ./masks
import ./viewer { chosen_on, cursor_line, ending_runs, finished, screen_after, upgrade, viewer }

with Fs, Disk, FileInfo, FileControl = FakeDisk.new()

test "keys move the cursor, and scroll sideways" {
  expect cursor_line(screen_after("gjjjk")).contains("2 branch off")
  expect cursor_line(screen_after("g\x1b[6~")).contains("done")
  expect screen_after("k").contains("End to follow") and screen_after("kG").contains("following")
  expect cursor_line(screen_after("gj\x1b[C")).ends_with("●    ‹time›")
}

test "a host's control characters don't reach the terminal" {
  var shown = viewer(["\x1b]0;title\x07\n"])
  expect shown.press("\r").contains("␛]0;title?")
  shown.screen.app.set_masks(masks.MaskSettings { kinds: Set() })
  expect shown.press("\r").contains("?]0;title?")
}

test "the keys for ignoring are listed on a screen of 80 columns, and take no row from it" {
  screen = screen_after("gs")
  expect screen.contains("i ignore  I list ignored") and chosen_on(screen).size == 6
}

test "codes that show nothing change nothing on the screen, and nor whom r chooses" (seed: u64) {
  var rng = random.new(seed)
  runs = ending_runs + ["Start\r\n5%\r\x1b[32mweb2 finished in 1s\x1b[m\r\n", "Start\nReboot? ", ""]
  outputs = List.filled_by(rng.between(1, 6), _ => copy runs[rng.below(runs.size)])
  var plain = viewer(outputs, done: [finished])
  var coded = viewer(outputs.map(_ => ""), done: [finished])
  for host, name in host_names(outputs.size) {
    coded.receive(name, with_silent_codes(outputs[host], edit rng))
  }

  for keys in ["", "b", "n", "r"] { expect coded.press(keys) == plain.press(keys) }
}

type Step = key(u8) | write(u8, u8) | remove(u8) | resize(u8, u8)

const writes: List<Str> = ["unpack\n", "done\n", "failed\n", "\n", "half", "é\x1b[1m\r"]

test "no keys, output or window size can break it" (steps: List<Step>, has_rules: Bool) {
  var shown = if has_rules {
    viewer(upgrade, ignore: ["unpack", "", "*e*"], done: ["done"], rows: 24)
  } else {
    viewer(upgrade, rows: 24)
  }

  _ = shown.press("")
  for step in steps.first_items(40) {
    match step {
      :key(pick) => {
        events = shown.session.active_events()
        if not events.is_empty() { shown.session.send_event(events[pick % events.size]) }
      }
      :write(host, pick) => if host % 8 < shown.screen.app.fleet.hosts.size {
        shown.receive("web{host % 8 + 1}", writes[pick % writes.size])
      }
      :remove(count) => shown.set_hosts(host_names(count % 8))
      :resize(columns, rows) => shown.session.resize((columns % 100, rows % 30))
    }

    _ = shown.press("")
    expect shown.screen.app.cursor < shown.screen.app.merge.transcript.entries.size
  }
}
