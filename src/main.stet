// chorus FOLDER
//
// Shows the merged output of many hosts, each of which writes to its own file in FOLDER.
import cli
import io
import screen_io { ScreenIo }
import system
import terminal
import extra/term_ui as ui
import ./app { App }
import ./fleet { Fleet }
import ./masks { Kind }
import ./original_view
import ./patterns { Pattern }
import ./rules { Purpose }
import ./rules_file
import ./saving
import ./setup { Setup }
import ./view { Screen }
import ./watcher { Watcher }

// No file is ever changed, replaced or removed.
claim never uses files except [files.read, io.make_folders, io.save_new, io.save_new_private]

// Every save goes through one of the three functions that claim what it holds.
claim never uses io.save_new except [saving.save_hosts, saving.save_output, saving.save_rules]

claim never uses io.save_new_private except [
  saving.save_hosts,
  saving.save_output,
  saving.save_rules,
]

claim never uses saving.save_hosts except [view.save_hosts]
claim never uses saving.save_output except [original_view.save]
claim never uses saving.save_rules except [view.save_rules]

// Merges the output of one command on many hosts. FOLDER has a file for each host.
data Options {
  folder: cli.File,
  out: cli.File?,  // save in this folder, and not in ./saved
  rules_file: cli.File?,  // start with the rules and masks in this file, as saved by I and then w
  mask: List<Kind>,  // mask this too, besides host, time, duration, speed and redraw
  unmask: List<Kind>,  // don't mask this
  pattern: List<Pattern>,  // mask these words, where * is any part of a word, as in 'pid=*'
  ignore: List<cli.AnyText>,  // leave out the lines that match, where * is any text, as in 'Hit:*'
  done: List<cli.AnyText>,  // a host is done when its last line matches, as in 'Finished in *'
}

Options is cli.Cli {
  folder as "FOLDER",
  out as "-o --out DIR",
  rules_file as "--rules FILE",
  mask as "-m --mask KIND",
  unmask as "-u --unmask KIND",
  pattern as "-p --pattern WORDS",
  ignore as "-i --ignore RULE",
  done as "--done RULE"
}

data RefusedRule { message: LogLine }

// The other options apply after the rules file.
fn Options.applied_to(self, take setup: Setup) -> Setup {
  for kind in @mask { setup.mask_settings.set(kind, true) }
  for kind in @unmask { setup.mask_settings.set(kind, false) }
  for pattern in @pattern { setup.mask_settings.patterns.push_unique(pattern) }
  add_rules(edit setup, :ignore, @ignore)
  add_rules(edit setup, :done, @done)
  setup
}

fn add_rules(edit setup: Setup, purpose: Purpose, typed: [cli.AnyText]) {
  for rule in typed {
    setup.add_rule(purpose, rule.text()) catch e {
      fail RefusedRule { message: "--{purpose.name}: {e.message(purpose)}" }
    }
  }
}

// How long the program has to finish after a signal such as SIGTERM.
const time_to_stop = 5s

const poll_interval = 250ms

// Keys wait while the folder is read, so after a slow look, rest for this many times as long.
const rest_factor = 4

// Returns how long to wait until the next look.
fn refresh(edit screen: Screen, edit files: Watcher) -> Duration {
  started = Clock.monotonic()
  var warnings = List<Text>()
  screen.app.update((edit hosts) => files.poll(edit hosts) catch e {
    warnings.push("can't list {e.unquoted()}")
    false
  })

  screen.warnings = warnings + files.warnings
  max(poll_interval, (Clock.monotonic() - started) * rest_factor)
}

// Takes over the terminal, runs the view until it ends, and then puts the terminal back.
fn run_on_screen(edit screen: Screen, edit files: Watcher) -> ui.Ending {
  var interval = poll_interval
  (ending, received) = terminal.full_screen(time_to_stop, taken => with ScreenIo = taken.io() {
    // `ui.run` would copy all the hosts' output at each key. With no mouse, text can be selected.
    ui.run_without_undo(ui.Options { uses_mouse: false }, (edit provider) => {
      with ui.View = edit provider {
        if ui.every("poll", interval) { interval = refresh(edit screen, edit files) }
        view.show(edit screen)
      }
    })
  })

  // If a signal stopped the program, it exits by that signal once main has returned.
  if received is some(signal) { Signals.exit_with_signal(signal) }
  ending
}

fn main() -> u8 {
  options = cli.read<Options>("chorus") catch e { return cli.report(e) }
  var setup = Setup.usual()
  if options.rules_file is some(file) {
    contents = io.read(file.path()) catch e { return io.report(2, "chorus: {e}") }
    setup = rules_file.parse(contents) catch e {
      return io.report(
        2,
        "chorus: {file.text()}, line {e.number}: {system.unquoted_line(e.problem)}",
      )
    }
  }

  setup = options.applied_to(setup) catch e { return cli.report(cli.invalid("chorus", e.message)) }

  out: Path = if options.out is some(folder) { folder.path() } else { "saved" }
  is_watched = io.is_same_file(out, options.folder.path()) catch e {
    return io.report(1, "chorus: {e}")
  }

  if is_watched {
    return cli.report(
      cli.invalid(
        "chorus",
        "a file saved in FOLDER would be taken for a host, so choose another --out",
      )
    )
  }

  var files = Watcher(options.folder.path()), hosts = Fleet(setup)
  _ = files.poll(edit hosts) catch e { return io.report(1, "chorus: {e}") }

  var screen = Screen { app: App(hosts), out, warnings: files.warnings }
  ending = run_on_screen(edit screen, edit files) catch e {
    return io.report(1, "chorus: can't use the terminal: {e}")
  }

  match ending {
    :quit => 0
    :interrupted => 130  // as a shell reports Ctrl-C
  }
}
