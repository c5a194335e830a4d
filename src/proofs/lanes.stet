// What the loops in `lanes` keep true.
part of lanes

spec fn are_ready(merged: Story, listed: [RowId], ready: [RowId]) -> Bool {
  has_no_repeats(ready)
    and every row in ready { not listed.has(row) and can_follow(merged, listed, row) }
}

// How many of the rows that lead to this one aren't listed.
spec fn awaited(merged: Story, listed: [RowId], row: Int) -> Int {
  range_list(0, merged.rows.size)
    .count(from => story.has_link(merged.rows, from, row) and not listed.has(from))
}

spec fn are_awaited(merged: Story, listed: [RowId], waiting_for: [Int]) -> Bool {
  waiting_for.size == merged.rows.size
    and every row, count in waiting_for { count == awaited(merged, listed, row) }
}

proof fn none_awaited(merged: Story, listed: [RowId], row: RowId) {
  require row < merged.rows.size and awaited(merged, listed, row) == 0
  claim can_follow(merged, listed, row)

  prove every from in 0..merged.rows.size { range_list(0, merged.rows.size)[from] == from }
}

proof fn lists_one_more(merged: Story, listed: [RowId], row: RowId) {
  require row < merged.rows.size and not listed.has(row)
  claim every to in 0..merged.rows.size {
    awaited(merged, listed + [row], to)
      == awaited(merged, listed, to) - Int(merged.rows[row].next.has(to))
  } by {
    count_differs_at(
      range_list(0, merged.rows.size),
      row,
      from => story.has_link(merged.rows, from, to) and not listed.has(from),
      from => story.has_link(merged.rows, from, to) and not (listed + [row]).has(from),
    )
  }
}

spec fn has_same_main_lane(lanes: [Size?], before: [Size?]) -> Bool {
  lanes.size == before.size and every row, lane in lanes { (lane == 0) == (before[row] == 0) }
}

// Some rows that had no lane now have this one, and each one's heir has a lane, or is `next`.
spec fn is_filled_up_to(
  lanes: [Size?],
  before: [Size?],
  heir: [RowId?],
  lane: Size,
  next: RowId?,
) -> Bool {
  lanes.size == before.size == heir.size and every row, now in lanes {
    now == before[row]
      or (before[row] is none
        and now == lane
        and (heir[row] is none
          or heir[row] == next
          or (heir[row] is some(to) and to < lanes.size and lanes[to] is not none)))
  }
}
