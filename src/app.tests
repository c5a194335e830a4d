import ./helpers { fleet_of }

fn App.receive(edit self, host: Size, output: Str) {
  @update((edit hosts) => {
    hosts.append(host, output)
    true
  })
}

fn App.line(self) -> Text { @merge.text(@fleet, @entry().row).utf8_lossy() }

test "the cursor follows the end until it's moved" {
  var app = App(fleet_of(["a\n", "a\n"]))
  app.receive(0, "b\n")
  expect app.line() == "b"
  app.move_to(app.cursor - 1)
  app.receive(0, "c\n")
  expect app.line() == "a"
  app.follow()
  expect app.line() == "c"
}

test "the cursor stays on its line when a branch appears above it" {
  var app = App(fleet_of(["a\nb\nc\nd\n", ""]))
  app.move_to(3)
  app.receive(1, "a\nwarning\nb\n")
  expect app.line() == "c" and app.cursor == 6
}

test "the cursor survives the loss of its host" {
  var app = App(fleet_of(["a\nb\nc\n"]))
  app.move_to(2)
  app.update((edit hosts) => {
    if each(true, false) { hosts.restart(0) } else { hosts.set_hosts([]) }
    true
  })

  expect app.cursor == 0
}
