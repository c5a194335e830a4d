// What the screen's tests share: some runs to show, a viewer that needs no terminal, and ways to
// read its screen.
import io
import random
import extra/term_ui as ui
import ./app { App }
import ./helpers { fleet_of, rule_of }
import ./view { Screen }

pub const upgrade: List<Text> = [
  "web1 starts at 10:00\nunpack\nconfigure\ndone\n",
  "web2 starts at 10:01\nunpack\nconfigure\ndone\n",
  "web3 starts at 10:02\nlock is held\nunpack\nconfigure\ndone\n",
  "web4 starts at 10:03\nlock is held\nunpack\nconfigure\ndone\n",
  "web5 starts at 10:04\nunpack\ndisk is full\n",
  "web6 starts at 10:05\nunpack\nconfigure\nRestart? ",
]

pub const usual_run = "Start\nReading lists\nUnpacking\nSetting up\nDone\n"
pub const locked_run = "Start\nWaiting for lock\nReading lists\nUnpacking\nSetting up\nDone\n"
pub const failed_run = "Start\nE: no space\n"

pub const apt_runs: List<Text> = [
  "Start\nHit:1 main\nHit:2 updates\nUnpacking\nDone\n",
  "Start\nHit:1 updates\nHit:2 main\nUnpacking\nDone\n",
  "Start\nHit:1 main\nHit:2 updates\nUnpacking\nE: no space\n",
  "Start\nHit:1 mirror down\n",
  "Start\nHit:1 main\nHit:2 updates\nUnpacking\nDone\n",
]

pub const finished = "‹host› finished in *"

pub const ending_runs: List<Text> = [
  "Start\nUnpacking\nweb1 finished in 5s\n",
  "Start\nUnpacking\nweb2 finished in 7s\n",
  "Start\nUnpacking\nweb3 finished in 6s\n",
  "Start\nUnpacking\nweb4 finished in 9s\nE: hook failed\n",
  "Start\n",
  failed_run,
]

pub data Viewer { screen: Screen, session: ui.Session }

// With 40 rows, all of a short run is in sight.
pub fn viewer(outputs: [Text], ignore: [Text] = [], done: [Text] = [], rows: Int = 40) -> Viewer {
  screen = Screen { app: App(fleet_of(outputs, ignore, done)), out: "saved" }
  Viewer { screen, session: ui.Session((80, rows)) }
}

// Returns the text on the screen after these keys are typed.
pub fn Viewer.press(edit self, keys: Str) -> Text {
  @session.send_keys(keys)
  frame =
    @session.render((edit provider) => with ui.View = edit provider { view.show(edit @screen) })
  frame.text().lines().map(line => line.trim_end()).join("\n")
}

fn saved_count() -> Size {
  if io.exists("saved") { io.list_names("saved").size } else { 0 }
}

// Presses s, and returns the names in the list that it saved.
pub fn Viewer.save(edit self) -> List<Text> {
  lists = saved_count()
  _ = @press("s")
  if saved_count() == lists { return [] }
  io.read_text("saved/hosts-{lists + 1}.txt").lines().map(name => copy name)
}

// The counts at the top of the screen.
pub fn Viewer.header(edit self) -> Text { @press("").lines()[0].cut_text("  ").0.trim() }

pub fn Viewer.receive(edit self, name: Str, output: [u8]) {
  @screen.app.update((edit hosts) => {
    hosts.append(hosts.find(name) else panic("there's no {name}"), output)
    true
  })
}

pub fn Viewer.set_hosts(edit self, names: [Text]) {
  @screen.app.update((edit hosts) => hosts.set_hosts(names))
}

pub fn Viewer.empty_file(edit self, name: Str) {
  @screen.app.update((edit hosts) => {
    hosts.restart(hosts.find(name) else panic("there's no {name}"))
    true
  })
}

const arrivals: List<Str> = ["a\n", "a\n", "b\n", "c\n", "took 1s\n", "took 2s\n", "half"]

// Output arrives, a file is emptied, appears or goes, or the masks or the rules change. Returns the
// name of any host whose attempt that ended.
pub fn Viewer.disturb(edit self, edit rng: random.Rng) -> Text? {
  name = "web{rng.between(1, 6)}"
  names = @screen.app.fleet.hosts.map(host => copy host.name)
  match rng.below(20) {
    _ if not names.has(name) => @set_hosts(names + [copy name])
    0 => {
      @empty_file(name)
      return name
    }
    1 => {
      @set_hosts(names.filter(other => other != name))
      return name
    }
    2 => {
      var settings = copy @screen.app.fleet.setup.mask_settings
      settings.set(:duration, rng.chance(0.5))
      @screen.app.set_masks(settings)
    }
    3 | 4 => {
      rule = rule_of(if rng.chance(0.5) { "a" } else { "took *" })
      if not @screen.app.add_ignore_rule(rule) { @screen.app.remove_ignore_rule(rule) }
    }
    else => @receive(name, arrivals[rng.below(arrivals.size)])
  }

  none
}

// The screen for `upgrade`, in a window of the usual size.
pub fn screen_after(keys: Str) -> Text {
  var shown = viewer(upgrade, rows: 24)
  shown.press(keys)
}

pub fn cursor_line(screen: Str) -> Text {
  screen.lines().first_where(line => line.starts_with(">")) else ""
}

// The number in these columns of a row on the screen, or 0 if they're blank.
pub fn number_at(row: Str, first: Size, width: Size) -> Int {
  digits = row.char_list().filter_map(char => "{char}")[first..].first_items(width).join("")
  digits.replace(">", "").trim().to_int() else 0
}

// The transcript's rows, below its heading. Each is wider than its two counts.
pub fn transcript_on(screen: Str) -> List<Str> {
  screen.cut_text("Groups, smallest first").0.lines()[2..].filter(row => row.size > 12)
}

// The transcript's entries, each as its counts and its words.
pub fn entries_on(screen: Str) -> List<Text> {
  transcript_on(screen)
    .map(row => row.words().filter(word => word.is_ascii() and word != ">").join(" "))
}

// The rows in the panel of chosen hosts.
pub fn panel_on(screen: Str) -> List<Text> {
  rows = screen.lines().filter_map(row => row.cut_text("││").1)
  rows.map(row => copy row.trim_suffix("│").trim()).filter(row => not row.is_empty())
}

// The names in the panel of chosen hosts.
pub fn chosen_on(screen: Str) -> List<Text> {
  screen.cut_text("Chosen: ").1.map(panel => panel.lines().filter_map(row => {
    name = try (try row.cut_text("││").1).words().first()
    if name.trim_prefix("*").starts_with("web") { copy name.trim_prefix("*") } else { none }
  })) else []
}

// The rows of I's list, each as its words.
pub fn items_on(screen: Str) -> List<Text> {
  rows = screen.cut_text("space mark").0.lines()[2..]
  rows.map(row => row.words().list().join(" ")).filter(row => not row.is_empty())
}
