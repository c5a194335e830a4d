// Merges the hosts' lines into a graph of rows, which branches where they differ and rejoins where
// they agree again.
//
// A row has at most one successor for each line. So what a host has said decides its path, and one
// that's behind another walks the very same rows.
import ./phrases { Key }

// A position in `Story.rows`.
pub type RowId = Size

// The row where every host begins. It stands for no line.
pub const start: RowId = 0

// `depth` says roughly how far into the run a row is. A link leads to a deeper row, or to a newer
// one that's as deep, so there are no cycles.
pub data Row { key: Key, depth: Int, next: List<RowId> = [] }

// The depth of one line. It's large so that a branch's rows can fit between two others.
const line_depth = 1 << 16

// What it costs, in lines, to rejoin at a row when the next line doesn't follow from it too.
const doubt = 2

// `by_key` has the rows for each line, in order of depth.
pub type Story { pub readonly rows: List<Row>, by_key: Map<Key, List<RowId>> }

// A host's next `own_lines` lines are a branch, and the one after them is `row`.
type Rejoin { own_lines: Size, row: RowId }

// Later streams are lined up with earlier ones, so the most usual should come first.
pub fn Story.new(streams: [[Key]]) -> Story {
  var story = Story { rows: [Row { key: phrases.blank, depth: 0 }], by_key: Map() }
  for stream in streams { story.add(stream) }
  story
}

// The row of each line in a stream that the story was made from, or in any beginning of one.
pub fn Story.path(self, stream: [Key]) -> List<RowId> {
  // The rows along a host's path spell out just what it said.
  claim result.size == stream.size
  claim every at, row in result { row < @rows.size and @rows[row].key == stream[at] }
  claim @follows(stream, result)

  var path = List<RowId>(), row = start
  for at, key in stream {
    invariant path.size == at and row == row_before(path, at) and @follows(stream, path)

    row = @step(row, key) else panic("the story has every host's lines")
    path.push(row)
  }

  path
}

spec fn row_before(path: [RowId], at: Int) -> Int {
  if 0 < at <= path.size { path[at - 1] } else { start }
}

spec fn Story.follows(self, stream: [Key], path: [RowId]) -> Bool {
  path.size <= stream.size
    and every at, row in path { @leads_to(row_before(path, at), stream[at], row) }
}

spec fn Story.leads_to(self, from: Int, key: Key, to: RowId) -> Bool {
  0 <= from < @rows.size
    and @rows[from].next.first_where(row => row < @rows.size and @rows[row].key == key) == to
}

// A host that's behind another is on no row that the other hasn't passed.
pub proof fn behind_is_on_the_same_path(story: Story, ahead: [Key], behind: [Key]) {
  require ahead.starts_with(behind)
  claim if story.path(ahead) returns long and story.path(behind) returns short {
    long.starts_with(short)
  }

  if story.path(ahead) returns long and story.path(behind) returns short {
    paths_match(story, ahead, long, behind, short, behind.size)
  }
}

proof fn paths_match(
  story: Story,
  a: [Key],
  a_path: [RowId],
  b: [Key],
  b_path: [RowId],
  count: Int,
) {
  require a.starts_with(b) and story.follows(a, a_path) and story.follows(b, b_path)
  require 0 <= count <= min(a_path.size, b_path.size)
  claim every at in 0..count { a_path[at] == b_path[at] }

  if count > 0 { paths_match(story, a, a_path, b, b_path, count - 1) }
}

fn Story.step(self, from: RowId, key: Key) -> RowId? {
  claim if result is some(row) { @leads_to(from, key, row) }

  for row in @rows[from].next {
    if @rows[row].key == key { return row }
  }

  none
}

fn Story.add(edit self, stream: [Key]) {
  var row = start, done: Size = 0
  while done < stream.size {
    if @step(row, stream[done]) is some(next) {
      row = next
      done += 1
    } else if @find_rejoin(row, stream[done..]) is some(rejoin) {
      room = @rows[rejoin.row].depth - @rows[row].depth
      spacing = min(room / (rejoin.own_lines + 1), line_depth)
      last = @add_branch(row, stream[done..done + rejoin.own_lines], spacing)
      @rows[last].next.push(rejoin.row)
      row = rejoin.row
      done += rejoin.own_lines + 1
    } else {
      _ = @add_branch(row, stream[done..], line_depth)
      return
    }
  }
}

// Returns the branch's last row, which is `from` if it has no lines.
fn Story.add_branch(edit self, from: RowId, keys: [Key], spacing: Int) -> RowId {
  var last = from
  for key in keys {
    row = @rows.size
    depth = @rows[last].depth + spacing
    @rows.push(Row { key, depth })
    @rows[last].next.push(row)
    edit same_key = @by_key.get_or_insert(key, [])
    same_key.insert(same_key.partition_point(other => @rows[other].depth <= depth), row)
    last = row
  }

  last
}

// Finds the nearest place where `rest` meets the story again, counting both the host's own lines
// and those that it skips. An ordinary diff won't do, since it lines up the two ends, and a host's
// end is only where it has got to.
fn Story.find_rejoin(self, from: RowId, rest: [Key]) -> Rejoin? {
  depth = @rows[from].depth
  var best: Rejoin? = none, best_cost = Int.max_value()
  for own_lines, key in rest {
    if own_lines > best_cost { break }
    row = @first_deeper(key, depth) else continue
    is_confirmed = rest.get(own_lines + 1) is some(next) and @step(row, next) is not none

    // Blank lines are everywhere, so one alone is no sign that hosts agree.
    if key == phrases.blank and not is_confirmed { continue }
    skipped = (@rows[row].depth - depth - 1) / line_depth
    cost = own_lines + skipped + if is_confirmed { 0 } else { doubt }
    if cost <= best_cost { (best, best_cost) = (Rejoin { own_lines, row }, cost) }
  }

  best
}

fn Story.first_deeper(self, key: Key, depth: Int) -> RowId? {
  rows = try @by_key.get(key)
  rows.get(rows.partition_point(row => @rows[row].depth <= depth))
}
