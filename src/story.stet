// Merges the hosts' lines into a graph of rows, which branches where they differ and rejoins where
// they agree again.
//
// A row has at most one successor for each line. So what a host has said decides its path, and one
// that's behind another walks the very same rows.
part proofs/story

import sorted { SortedMap }
import ./phrases { Key }

// A position in `Story.rows`.
pub type RowId = Size

// The row where every host begins. It stands for no line.
pub const start: RowId = 0

// `depth` says roughly how far into the run a row is. A link leads to a deeper row, or to a newer
// one that's as deep, so there are no cycles.
pub data Row { key: Key, depth: Int, next: List<RowId> = [] }

// The depth of one line. It's large so that a branch's rows can fit between two others.
const line_depth = 1 << 16

// What it costs, in lines, to rejoin at a row when the next line doesn't follow from it too.
const doubt = 2

// `by_key` has the rows in order of their line and depth. Only proofs have `trails`, the paths of
// the streams that have been added, and `trail`, the path so far of the one that's being added.
pub type Story {
  pub readonly rows: List<Row>,
  by_key: SortedMap<(Key, Int, RowId), ()>,
  trails: ProofOnly<List<List<RowId>>> = proof_only([]),
  trail: ProofOnly<List<RowId>> = proof_only([]),
}
  // The links are just the steps that streams have taken.
  claim is_walk(@rows, @trail) and every trail in @trails { is_walk(@rows, trail) }
  claim every from, row in @rows {
    every to in row.next {
      has_step(@trail, from, to) or any trail in @trails { has_step(trail, from, to) }
    }
  }
  claim @rows.size > 0 and @rows[start].depth == 0 and every row in @rows { row.depth >= 0 }
  // There are no cycles.
  claim every from, row in @rows {
    every to in row.next { to < @rows.size and is_earlier(@rows, from, to) }
  }
  // A row has at most one successor for each line.
  claim every row in @rows {
    every later in 0..row.next.size {
      every earlier in 0..later {
        key_at(@rows, row.next[earlier]) != key_at(@rows, row.next[later])
      }
    }
  }
  claim @by_key.is_valid() and every entry in @by_key.entries() {
    (key, depth, row) = entry.key
    key_at(@rows, row) == key and @rows[row].depth == depth
  }

spec fn key_at(rows: [Row], row: Int) -> Key? { rows.get(row)?.key }

spec fn is_earlier(rows: [Row], a: Int, b: Int) -> Bool {
  0 <= a < rows.size
    and 0 <= b < rows.size
    and (rows[a].depth < rows[b].depth or (rows[a].depth == rows[b].depth and a < b))
}

pub spec fn has_link(rows: [Row], from: Int, to: Int) -> Bool {
  0 <= from < rows.size and any next in rows[from].next { next == to }
}

pub spec fn is_walk(rows: [Row], path: [RowId]) -> Bool {
  every at, row in path { has_link(rows, row_before(path, at), row) }
}

pub spec fn has_step(path: [RowId], from: Int, to: Int) -> Bool {
  any at, row in path { row == to and row_before(path, at) == from }
}

spec fn spells(rows: [Row], path: [RowId], stream: [Key]) -> Bool {
  path.size == stream.size and every at, row in path { key_at(rows, row) == stream[at] }
}

pub spec fn Story.is_made_from(self, streams: [[Key]]) -> Bool {
  @trail.is_empty()
    and @trails.size == streams.size
    and every at, trail in @trails { spells(@rows, trail, streams[at]) }
}

// A host's next `own_lines` lines are a branch, and the one after them is `row`.
type Rejoin { own_lines: Size, row: RowId }

// Later streams are lined up with earlier ones, so the most usual should come first.
pub fn Story.new(streams: [[Key]]) -> Story {
  claim result.is_made_from(streams)

  var story = Story { rows: [Row { key: phrases.blank, depth: 0 }], by_key: SortedMap.new() }
  for stream in streams {
    story.add(stream)
    story.end_trail()
  }

  story
}

// The row of each line in a stream that the story was made from, or in any beginning of one.
pub fn Story.path(self, stream: [Key]) -> List<RowId> {
  proved require @has_path_for(stream)
  claim never panics

  // The rows along a host's path spell out just what it said.
  claim result.size == stream.size
  claim every at, row in result { row < @rows.size and @rows[row].key == stream[at] }
  claim @follows(stream, result)

  // No host is on a row twice.
  claim is_simple(result) by { never_comes_back(self, stream, result) }

  var path = List<RowId>(), row = start
  for at, key in stream {
    invariant path.size == at and row == row_before(path, at) and @follows(stream, path)

    proof goes_on(self, stream, path)
    row = @step(row, key) else panic("the story has every host's lines")
    path.push(row)
  }

  path
}

pub spec fn Story.has_path_for(self, stream: [Key]) -> Bool {
  any trail in @trails {
    stream.size <= trail.size and spells(@rows, trail[..stream.size], stream)
  }
}

pub spec fn Story.has_paths(self, paths: [List<RowId>]) -> Bool {
  every path in paths { is_walk(@rows, path) and is_simple(path) }
}

// Some host has taken each link.
pub spec fn Story.is_covered_by(self, paths: [List<RowId>]) -> Bool {
  every from, row in @rows {
    every to in row.next {
      any path in paths { has_step(path, from, to) }
    }
  }
}

// A path that leaves the start, and has no row twice.
pub spec fn is_simple(path: [RowId]) -> Bool {
  every later, row in path {
    row != start and every earlier in 0..later { path[earlier] != row }
  }
}

pub spec fn row_before(path: [RowId], at: Int) -> RowId {
  if 0 < at <= path.size { path[at - 1] } else { start }
}

pub spec fn Story.follows(self, stream: [Key], path: [RowId]) -> Bool {
  path.size <= stream.size
    and every at, row in path { @leads_to(row_before(path, at), stream[at], row) }
}

spec fn Story.leads_to(self, from: Int, key: Key, to: RowId) -> Bool {
  has_link(@rows, from, to) and key_at(@rows, to) == key
}

fn Story.step(self, from: RowId, key: Key) -> RowId? {
  claim if result is some(row) { @leads_to(from, key, row) }
  claim if result is none { @lacks_step(from, key) }

  for row in @rows[from].next {
    if @rows[row].key == key { return row }
  }

  none
}

spec fn Story.lacks_step(self, from: RowId, key: Key) -> Bool {
  from < @rows.size and every to in @rows[from].next { key_at(@rows, to) != key }
}

spec fn Story.is_at(self, row: RowId) -> Bool {
  row < @rows.size and row == row_before(@trail, @trail.size)
}

fn Story.extend_trail(edit self, to: RowId) {
  proved require has_link(@rows, row_before(@trail, @trail.size), to)
  claim @rows == old @rows and @trails == old @trails and @trail == old @trail + [to]

  @trail = proof_only(@trail + [to])
}

fn Story.end_trail(edit self) {
  claim @rows == old @rows and @trails == old @trails + [old @trail] and @trail.is_empty()

  (@trails, @trail) = (proof_only(@trails + [@trail]), proof_only([]))
}

fn Story.add(edit self, stream: [Key]) {
  proved require @trail.is_empty()
  claim @keeps_rows_of(old self) and spells(@rows, @trail, stream)

  var row = start, done: Size = 0
  while done < stream.size {
    invariant done <= stream.size
      and @keeps_rows_of(old self)
      and @is_at(row)
      and spells(@rows, @trail, stream[..done])

    if @step(row, stream[done]) is some(next) {
      @extend_trail(next)
      row = next
      done += 1
    } else if @find_rejoin(row, stream[done..]) is some(rejoin) {
      room = @rows[rejoin.row].depth - @rows[row].depth
      spacing = min(room / (rejoin.own_lines + 1), line_depth)
      last = @add_branch(row, stream[done..done + rejoin.own_lines], spacing)
      @link(last, rejoin.row)
      row = rejoin.row
      done += rejoin.own_lines + 1
    } else {
      _ = @add_branch(row, stream[done..], line_depth)
      return
    }
  }
}

fn Story.link(edit self, from: RowId, to: RowId) {
  proved require @is_at(from) and is_earlier(@rows, from, to) and @lacks_step(from, @rows[to].key)
  claim @trail == old @trail + [to]
  claim @rows.size == old @rows.size and @keeps_rows_of(old self)
  claim every at, row in @rows {
    row.next == (old @rows)[at].next + if at == from { [to] } else { [] }
  }

  @rows[from].next.push(to)
  @trail = proof_only(@trail + [to])
  prove has_link(@rows, from, to)
  prove every at, row in old @rows {
    every next in row.next { has_link(@rows, at, next) }
  }
}

spec fn Story.keeps_rows_of(self, before: Story) -> Bool {
  @trails == before.trails
    and before.rows.size <= @rows.size
    and every at, row in before.rows { @rows[at].key == row.key and @rows[at].depth == row.depth }
}

// Returns the branch's last row, which is `from` if it has no lines.
fn Story.add_branch(edit self, from: RowId, keys: [Key], spacing: Int) -> RowId {
  proved require @is_at(from) and spacing >= 0
  proved require keys.is_empty() or @lacks_step(from, keys[0])
  claim @keeps_rows_of(old self) and @is_at(result)
  claim (old @trail).is_prefix_of(@trail) and spells(@rows, @trail[old @trail.size..], keys)
  claim @rows[result].depth == @rows[from].depth + keys.size * spacing
  claim if keys.is_empty() {
    result == from and identical(self, old self)
  } else {
    @rows[result].next.is_empty()
  }

  var last = from
  for at, key in keys {
    // This is why a branch fits above the row that it rejoins.
    invariant @rows[last].depth == @rows[from].depth + at * spacing
    invariant if at == 0 {
      last == from and identical(self, old self)
    } else {
      @rows[last].next.is_empty()
    }

    row = @add_row(key, @rows[last].depth + spacing)
    @link(last, row)
    last = row
  }

  last
}

fn Story.add_row(edit self, key: Key, depth: Int) -> RowId {
  proved require depth >= 0
  claim result == old @rows.size and @rows == old @rows + [Row { key, depth }]
  claim @trails == old @trails and @trail == old @trail

  row = @rows.size
  @rows.push(Row { key, depth })
  _ = @by_key.put((key, depth, row), ())
  row
}

// Finds the nearest place where `rest` meets the story again, counting both the host's own lines
// and those that it skips. An ordinary diff won't do, since it lines up the two ends, and a host's
// end is only where it has got to.
fn Story.find_rejoin(self, from: RowId, rest: [Key]) -> Rejoin? {
  claim if result is some(rejoin) { @can_rejoin(from, rest, rejoin) }

  depth = @rows[from].depth
  var best: Rejoin? = none, best_cost = Int.max_value()
  for own_lines, key in rest {
    if own_lines > best_cost { break }
    row = @first_deeper(key, depth) else continue
    is_confirmed = rest.get(own_lines + 1) is some(next) and @step(row, next) is not none

    // Blank lines are everywhere, so one alone is no sign that hosts agree.
    if key == phrases.blank and not is_confirmed { continue }
    skipped = (@rows[row].depth - depth - 1) / line_depth
    cost = own_lines + skipped + if is_confirmed { 0 } else { doubt }
    if cost <= best_cost { (best, best_cost) = (Rejoin { own_lines, row }, cost) }
  }

  best
}

spec fn Story.can_rejoin(self, from: RowId, rest: [Key], rejoin: Rejoin) -> Bool {
  from < @rows.size
    and rejoin.own_lines < rest.size
    and key_at(@rows, rejoin.row) == rest[rejoin.own_lines]
    and @rows[rejoin.row].depth > @rows[from].depth
}

fn Story.first_deeper(self, key: Key, depth: Int) -> RowId? {
  claim if result is some(row) { key_at(@rows, row) == key and @rows[row].depth > depth }

  var later = @by_key.iter().at_least((key, depth + 1, start))
  (found, _, row) = (try later.next()).key
  if found == key { row } else { none }
}
