// These tests read the lanes off the screen, and follow each host down them as a reader would.
import random
import ./helpers { fleet_of, output_for, varied_runs }
import ./lanes { drawn_lanes }

// For each entry, the sign in each lane.
fn signs_of(state: App) -> List<List<Char>> {
  shown = state.merge.transcript
  var frame = Frame((40, shown.entries.size + 1))
  draw(edit frame, state, 0)
  frame.text().lines()[1..].map(row => {
    signs = "{row}{" ".repeat(40)}".char_list()
    List.filled_by(drawn_lanes, lane => {
      if lane < shown.lanes_used { signs[lanes_start + 2 * lane] } else { ' ' }
    })
  })
}

fn is_line(sign: Char) -> Bool { sign is '●' | '■' }

fn leads_up(sign: Char) -> Bool { sign is '●' | '■' | '│' | '├' | '┤' | '┼' | '╰' | '╯' }

fn leads_down(sign: Char) -> Bool { sign is '●' | '■' | '│' | '├' | '┤' | '┼' | '╭' | '╮' }

// Where a turn takes a host that comes down this lane.
fn other_end(signs: [Char], lane: Size) -> Size {
  left = signs.find_where(sign => sign is '├' | '╰' | '╭') else return lane
  right = signs.find_where(sign => sign is '┤' | '╯' | '╮') else panic("a turn has two ends")
  expect lane == left or lane == right
  if lane == left { right } else { left }
}

// A host is drawn through a line that it didn't say, on its way to `next`.
type Passing { line: Size, next: Size }

// `straight_on` has the line that hosts go on to from a line, if any do so without a turn. Lines
// are known by their entries' positions.
type Reading { passings: List<Passing> = [], straight_on: Map<Size, Size> = Map() }

// Expects a host's way down to be unbroken, and to go through each line that it said.
fn Reading.follow(edit self, state: App, signs: [List<Char>], host: Size) {
  entries = state.merge.transcript.entries
  var lane: Size = 0, last: Size = 0
  for next in state.merge.paths[host].map(row => state.merge.transcript.entry_of[row]) {
    var has_turned = false, is_nearest_line = true
    for at in last + 1..next {
      expect leads_up(signs[at][lane])
      if entries[at].content is :turn(turn) and turn.hosts.has(host) {
        expect turn.kind == :rejoin or is_nearest_line
        (lane, has_turned) = (other_end(signs[at], lane), true)
      } else if is_line(signs[at][lane]) {
        @passings.push(Passing { line: at, next })
        is_nearest_line = false
      }

      expect leads_down(signs[at][lane])
    }

    expect is_line(signs[next][lane])
    if not has_turned { @straight_on[last] = next }
    last = next
  }
}

// The line that this one leads to without a turn.
fn Reading.end_of(self, line: Size) -> Size {
  var end = line
  while @straight_on.get(end) is some(next) { end = next }
  end
}

fn expect_clear_dead_ends(outputs: [Text]) {
  state = App(fleet_of(outputs))
  signs = signs_of(state)
  var reading = Reading {}
  for host in 0..outputs.size { reading.follow(state, signs, host) }

  for passing in reading.passings {
    end = reading.end_of(passing.line)
    if signs[end].has('■') and signs[passing.line].has(' ') {
      expect reading.end_of(passing.next) == end
    }
  }

  for at, row in signs {
    if row.has(' ') and row.find('■') is some(lane) and signs.get(at + 1) is some(below) {
      expect not leads_up(below[lane])
    }
  }
}

test "while a lane is free, only a dead end's own hosts are drawn through it" (seed: u64) {
  var rng = random.new(seed)

  // The more fleets are put together, the likelier the lanes are to run out.
  for fleets in [1, 1, 1, 2, 4, 8] {
    var runs = varied_runs(edit rng)
    for _ in 1..fleets { runs.append(varied_runs(edit rng)) }
    expect_clear_dead_ends(runs.map(output_for))
  }
}

test "five dead ends fit beside the main lane at once, and a sixth shares a lane" {
  errors = each(5, 6)
  var outputs = List<Text>.filled(10, "Start\nUnpacking\nDone\n")
  for error in 0..errors {
    outputs.append(["Start\nE{error}\n", "Start\nUnpacking\nE{error}\n"])
  }

  expect_clear_dead_ends(outputs)
  signs = signs_of(App(fleet_of(outputs)))
  expect Set.of(signs.filter_map(row => row.find('■'))).size == drawn_lanes
}

test "a host that has to leave a shared lane early is given room too" {
  // Each word is a host, and each letter is a line.
  runs = "dell delo fm nld bmcpld chlp g cng bcdefgh dee cdhg chmdf hbdpf fen felo hcdpe ceh cmh"
  expect_clear_dead_ends(runs.words().map(run => run.chars.map(line => "{line}\n").join("")))
}
