// What the loops in `tracks` keep true.
part of tracks

// `end` is the first position from `first` on whose row is no deeper than this.
spec fn is_next_in(layout: Layout, first: Int, depth: Int, end: Int) -> Bool {
  0 <= first <= end <= layout.order.size
    and (end == layout.order.size or home(layout, layout.order[end]) <= depth)
    and every at in first..end { home(layout, layout.order[at]) > depth }
}

// `end` is the first position from `first` on whose row is drawn in this column.
spec fn is_next_in_column(layout: Layout, first: Int, drawn: Int, end: Int) -> Bool {
  0 <= first <= end <= layout.order.size
    and (end == layout.order.size or column(layout, layout.order[end]) == drawn)
    and every at in first..end { column(layout, layout.order[at]) != drawn }
}

spec fn is_stretch(stretch: Stretch, layout: Layout, row: RowId) -> Bool {
  stretch.start == position(layout, row)
    and stretch.start < stretch.end <= layout.order.size
    and (stretch.end == layout.order.size or not is_aside(layout, layout.order[stretch.end], row))
    and every at in stretch.start + 1..stretch.end { is_aside(layout, layout.order[at], row) }
}

spec fn are_stretches(stretches: [Stretch], layout: Layout) -> Bool {
  every row in 0..stretches.size {
    row <= Size.largest() and is_stretch(stretches[row], layout, Size(row))
  }
}
