// Lemmas about a host that agrees with every other.
part of merge

spec fn run_together(a: [RowId], b: [RowId]) -> Bool {
  every at in 0..min(a.size, b.size) { a[at] == b[at] }
}

proof fn stays_in_the_main_lane(merge: Merge, path: [RowId], count: Int) {
  require story.is_walk(merge.story.rows, path)
    and story.is_simple(path)
    and 0 <= count <= path.size
  require every other in merge.paths { run_together(path, other) }
  claim every step in 0..count {
    turns.is_heir(merge.transcript.layout, story.row_before(path, step), path[step])
      and merge.transcript.layout.lane.get(path[step]) == 0
  }

  if count > 0 {
    stays_in_the_main_lane(merge, path, count - 1)
    last = story.row_before(path, count - 1)
    prove every to in merge.story.rows[last].next { to == path[count - 1] }
  }
}
