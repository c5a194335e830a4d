// Lemmas about the paths through a story.
part of story

proof fn never_comes_back(story: Story, stream: [Key], path: [RowId]) {
  require story.follows(stream, path)
  claim is_simple(path)

  prove every later in 0..path.size {
    every earlier in 0..=later {
      is_earlier(story.rows, row_before(path, earlier), path[later])
    }
  } by {
    goes_down(story, stream, path, later)
  }

  prove every later in 0..path.size { is_earlier(story.rows, row_before(path, 0), path[later]) }
  prove every later in 0..path.size {
    every earlier in 0..later {
      is_earlier(story.rows, row_before(path, earlier + 1), path[later])
    }
  }
}

proof fn goes_down(story: Story, stream: [Key], path: [RowId], later: Int) {
  require story.follows(stream, path) and 0 <= later < path.size
  claim every earlier in 0..=later {
    is_earlier(story.rows, row_before(path, earlier), path[later])
  }

  if later > 0 { goes_down(story, stream, path, later - 1) }
}

proof fn paths_match(
  story: Story,
  a: [Key],
  a_path: [RowId],
  b: [Key],
  b_path: [RowId],
  count: Int,
) {
  require a.starts_with(b) and story.follows(a, a_path) and story.follows(b, b_path)
  require 0 <= count <= min(a_path.size, b_path.size)
  claim every at in 0..count { a_path[at] == b_path[at] }

  if count > 0 { paths_match(story, a, a_path, b, b_path, count - 1) }
}
