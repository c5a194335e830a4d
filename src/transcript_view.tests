import random
import ./helpers { fleet_of, line_for, output_for, varied_runs }
import ./lanes { max_columns }
import ./viewer {
  cursor_line, entries_on, failed_run, locked_run, number_at, screen_after, transcript_on,
  usual_run, viewer,
}

// Whether the screen has these entries, in this order from the top.
fn has_in_order(screen: Str, wanted: [Str]) -> Bool {
  entries = entries_on(screen)
  places = wanted.filter_map(entry => entries.find_where(shown => shown == entry))
  places.size == wanted.size and places.is_sorted()
}

fn follows_on(screen: Str, last: Str) -> Bool {
  screen.contains("following")
    and entries_on(screen).last() == last
    and cursor_line(screen).words().filter(word => word.is_ascii()).join(" ") == "> {last}"
}

// The transcript's rows on the screen, from the first below "(start)".
fn picture_of(outputs: [Text]) -> Text {
  var shown = viewer(outputs)
  transcript_on(shown.press(""))[1..].join("\n")
}

test "the transcript branches and rejoins, with a head count beside each line" {
  expect screen_after("").starts_with("""
     6 hosts in 3 groups, 1 behind                                        following
      said  here                                   r rest  i ignore  I list ignored
         6        ●   (start)
         6        ●   ‹host› starts at ‹time›
                  ├─╮ 2 branch off: web3 web4
         2        │ ● lock is held
                  ├─╯ 2 rejoin: web3 web4
         6        ●   unpack
                  ├─╮ 1 branches off: web5
         1     1  │ ■ disk is full
         5     1  ●   configure
         1        ┆   Restart? (unfinished)
    >    4     4  ■   done
    """)
}

test "the numbers on the screen add up to what the hosts said" (seed: u64) {
  var rng = random.new(seed)
  runs = varied_runs(edit rng)
  var shown = viewer(runs.map(output_for))
  shown.session.resize((80, shown.screen.app.merge.transcript.entries.size + 20))
  screen = shown.press("")
  rows = transcript_on(screen)
  for key in 0..16 {
    said = rows.filter(row => row.ends_with(line_for(key)))
    expect said.sum(row => number_at(row, 0, 6))
      == runs.sum(run => run.count(other => other == key))
    expect said.sum(row => number_at(row, 6, 6)) == runs.count(run => run.last() == Size(key))
  }

  expect rows.sum(row => number_at(row, 6, 6)) == runs.size
}

test "a long transcript scrolls to the cursor" {
  output = List.filled_by(100, line => "line {line}\n").join("")
  var shown = viewer([output])
  expect shown.press("").contains("line 99") and not shown.press("g").contains("line 99")
}

test "a host that failed at the start is drawn there, though another branch rejoins" {
  var shown = viewer([usual_run, usual_run, usual_run, locked_run, failed_run])
  screen = shown.press("")
  for (turn, line) in [
    ("1 branches off: web4", "1 Waiting for lock"),
    ("1 branches off: web5", "1 1 E: no space"),
  ] {
    expect has_in_order(screen, ["5 Start", turn, line, "4 Reading lists"])
  }

  expect follows_on(screen, "4 4 Done") and screen.contains("5 hosts in 3 groups")

  var visited = List<Text>()
  for keys in ["gf", "f"] {
    expect shown.press(keys).cut_text("Reading lists").0.contains("\n>")
    visited.append(shown.screen.app.chosen_names())
  }

  expect visited.sorted() == ["web4", "web5"]
}

test "a host that refused the connection is drawn before the first line" {
  (warned, refused) = each((4, 5), (5, 4))
  warned_run = "Warning: new key\n{usual_run}"
  var outputs: List<Text> = List.filled(5, usual_run)
  outputs[warned - 1] = warned_run
  outputs[refused - 1] = "Connection refused\n"
  var shown = viewer(outputs)
  screen = shown.press("")
  for (host, line) in [(warned, "1 Warning: new key"), (refused, "1 1 Connection refused")] {
    expect has_in_order(screen, ["5 (start)", "1 branches off: web{host}", line, "4 Start"])
  }
}

test "a branch that rejoins much later is drawn where it left" {
  var shown =
    viewer([usual_run, usual_run, usual_run, locked_run, "Start\nAlready up to date\nDone\n"])
  expect has_in_order(shown.press(""), [
    "5 Start",
    "1 branches off: web5",
    "1 Already up to date",
    "4 Reading lists",
    "4 Setting up",
    "1 rejoins: web5",
    "5 5 Done",
  ])
}

test "a branch of a branch is drawn where it left" {
  retried = "Start\nRetrying\nMirror ok\nFetching\nDone\n"
  var outputs: List<Text> = List.filled(5, "Start\nDone\n")
  outputs.extend([
    retried,
    retried,
    "Start\nRetrying\nSlow mirror\nMirror ok\nFetching\nDone\n",
    "Start\nRetrying\nGave up\n",
  ])
  var shown = viewer(outputs)
  screen = shown.press("")
  expect has_in_order(screen, ["4 Retrying", "1 branches off: web9", "1 1 Gave up", "3 Mirror ok"])
  expect follows_on(screen, "8 8 Done")
}

const late_failure = "Start\nReading lists\nUnpacking\nE: no space\n"

test "hosts that reach one error from different lines each branch off at their own" {
  var shown = viewer([usual_run, usual_run, usual_run, failed_run, late_failure])
  expect entries_on(shown.press("")) == [
    "5 (start)",
    "5 Start",
    "1 branches off: web4",
    "4 Reading lists",
    "4 Unpacking",
    "1 branches off: web5",
    "2 2 E: no space",
    "3 Setting up",
    "3 3 Done",
  ]

  // At its fork, a host is shown with what it went on to say.
  expect shown.press("gf").contains("web4 E: no space") and shown.screen.app.chosen() == [3]
  expect shown.press("f").contains("web5 E: no space") and shown.screen.app.chosen() == [4]
}

test "the cursor follows the run, and not an old error" {
  halfway = "Start\nReading lists\nUnpacking\n"
  locked = "Start\nWaiting for lock\nReading lists\nUnpacking\n"
  var shown = viewer([halfway, halfway, halfway, locked, failed_run])
  expect follows_on(shown.press(""), "4 4 Unpacking")
  shown.receive("web1", "Setting up\n")
  screen = shown.press("")
  expect follows_on(screen, "1 1 Setting up")
  expect has_in_order(screen, ["1 branches off: web5", "1 1 E: no space", "4 Reading lists"])
}

test "a host that skips ahead is drawn beside another's failure" {
  (locked, failed) = ("Start\nW: lock held\nDone\n", "Start\nW: lock held\nE: gave up\n")
  outputs: List<Text> = [locked, locked, failed, "Start\nDone\n"]
  expect picture_of(outputs) == """
         4        ●     Start
                  ├─╮   1 skips ahead: web4
         3        ● │   W: lock held
                  ├─┼─╮ 1 branches off: web3
         1     1  │ │ ■ E: gave up
                  ├─╯   1 rejoins: web4
    >    3     3  ■     Done
    """
  expect App(fleet_of(outputs)).merge.groups.size == 3
}

test "a host that has yet to rejoin is drawn beside every line of another's failure" {
  (early, broken) =
    ("Start\nAlready up to date\nDone\n", "Start\nReading lists\ndpkg: error\nE: broken\n")
  expect picture_of([usual_run, usual_run, usual_run, early, broken]) == """
         5        ●     Start
                  ├─╮   1 branches off: web4
         1        │ ●   Already up to date
         4        ● │   Reading lists
                  ├─┼─╮ 1 branches off: web5
         1        │ │ ● dpkg: error
         1     1  │ │ ■ E: broken
         3        ● │   Unpacking
         3        ● │   Setting up
                  ├─╯   1 rejoins: web4
    >    4     4  ■     Done
    """
}

test "a host that gets out of a dead end goes around the rest of it" {
  (halfway, failed) = ("Start\nUnpacking\n", "Start\nRetrying\nE: gave up\n")
  outputs: List<Text> = [halfway, halfway, halfway, failed, failed, "Start\nRetrying\nDone\n"]
  expect picture_of(outputs + ["{halfway}Done\n", failed]) == """
         8        ●     Start
                  ├─╮   4 branch off: web4 web5 web6 web8
         4        │ ●   Retrying
                  │ ├─╮ 1 skips ahead: web6
         3     3  │ ■ │ E: gave up
         4     3  ●   │ Unpacking
                  ├───╯ 1 rejoins: web6
    >    2     2  ■     Done
    """
}

test "branches that rejoin share a lane, and a dead end has it when it's free" {
  (early, locked) = ("Start\nUp to date\nDone\n", "Start\nWaiting\nUnpacking\nDone\n")
  usual = "Start\nUnpacking\nDone\n"
  expect picture_of([usual, usual, early, locked, failed_run]) == """
         5        ●   Start
                  ├─╮ 1 branches off: web5
         1     1  │ ■ E: no space
                  ├─╮ 1 branches off: web4
         1        │ ● Waiting
                  ├─┤ 1 branches off: web3
         1        │ ● Up to date
                  ├─┤ 1 rejoins: web4
         3        ● │ Unpacking
                  ├─╯ 1 rejoins: web3
    >    4     4  ■   Done
    """
}

// The tests from here on read the columns off the screen, and follow each host down them as a
// reader would.

// For each entry, the sign in each column.
fn signs_of(state: App) -> List<List<Char>> {
  shown = state.merge.transcript
  var frame = Frame((40, shown.entries.size + 1))
  draw(edit frame, state, 0)
  frame.text().lines()[1..].map(row => {
    signs = "{row}{" ".repeat(40)}".char_list()
    List.filled_by(max_columns, column => {
      if column < shown.columns_used { signs[graph_start + 2 * column] } else { ' ' }
    })
  })
}

fn is_line(sign: Char) -> Bool { sign is '●' | '■' }

fn leads_up(sign: Char) -> Bool { sign is '●' | '■' | '│' | '├' | '┤' | '┼' | '╰' | '╯' }

fn leads_down(sign: Char) -> Bool { sign is '●' | '■' | '│' | '├' | '┤' | '┼' | '╭' | '╮' }

// Where a turn takes a host that comes down this column.
fn other_end(signs: [Char], column: Size) -> Size {
  left = signs.find_where(sign => sign is '├' | '╰' | '╭') else return column
  right = signs.find_where(sign => sign is '┤' | '╯' | '╮') else panic("a turn has two ends")
  expect column == left or column == right
  if column == left { right } else { left }
}

// A host is drawn through a line that it didn't say, on its way to `next`.
type Passing { line: Size, next: Size }

// `straight_on` has the line that hosts go on to from a line, if any do so without a turn. Lines
// are known by their entries' positions.
type Reading { passings: List<Passing> = [], straight_on: Map<Size, Size> = Map() }

// Expects a host's way down to be unbroken, and to go through each line that it said.
fn Reading.follow(edit self, state: App, signs: [List<Char>], host: Size) {
  entries = state.merge.transcript.entries
  var column: Size = 0, last: Size = 0
  for next in state.merge.paths[host].map(row => state.merge.transcript.entry_of[row]) {
    var has_turned = false, is_nearest_line = true
    for at in last + 1..next {
      expect leads_up(signs[at][column])
      if entries[at].content is :turn(turn) and turn.hosts.has(host) {
        expect turn.kind == :rejoin or is_nearest_line
        (column, has_turned) = (other_end(signs[at], column), true)
      } else if is_line(signs[at][column]) {
        @passings.push(Passing { line: at, next })
        is_nearest_line = false
      }

      expect leads_down(signs[at][column])
    }

    expect is_line(signs[next][column])
    if not has_turned { @straight_on[last] = next }
    last = next
  }
}

// The line that this one leads to without a turn.
fn Reading.end_of(self, line: Size) -> Size {
  var end = line
  while @straight_on.get(end) is some(next) { end = next }
  end
}

fn expect_clear_dead_ends(outputs: [Text]) {
  state = App(fleet_of(outputs))
  signs = signs_of(state)
  var reading = Reading {}
  for host in 0..outputs.size { reading.follow(state, signs, host) }

  for passing in reading.passings {
    end = reading.end_of(passing.line)
    if signs[end].has('■') and signs[passing.line].has(' ') {
      expect reading.end_of(passing.next) == end
    }
  }

  for at, row in signs {
    if row.has(' ') and row.find('■') is some(column) and signs.get(at + 1) is some(below) {
      expect not leads_up(below[column])
    }
  }
}

test "while a lane is free, only a dead end's own hosts are drawn through it" (seed: u64) {
  var rng = random.new(seed)

  // The more fleets are put together, the likelier the columns are to run out.
  for fleets in [1, 1, 1, 2, 4, 8] {
    var runs = varied_runs(edit rng)
    for _ in 1..fleets { runs.append(varied_runs(edit rng)) }
    expect_clear_dead_ends(runs.map(output_for))
  }
}

test "five dead ends fit beside the main lane at once, and a sixth shares a lane" {
  errors = each(5, 6)
  var outputs = List<Text>.filled(10, "Start\nUnpacking\nDone\n")
  for error in 0..errors {
    outputs.append(["Start\nE{error}\n", "Start\nUnpacking\nE{error}\n"])
  }

  expect_clear_dead_ends(outputs)
  signs = signs_of(App(fleet_of(outputs)))
  expect Set.of(signs.filter_map(row => row.find('■'))).size == max_columns
}

test "a host that has to leave a shared lane early is given room too" {
  // Each word is a host, and each letter is a line.
  runs = "dell delo fm nld bmcpld chlp g cng bcdefgh dee cdhg chmdf hbdpf fen felo hcdpe ceh cmh"
  expect_clear_dead_ends(runs.words().map(run => run.chars.map(line => "{line}\n").join("")))
}
