// Lemmas about the paths through a story.
part of story

proof fn never_comes_back(story: Story, stream: [Key], path: [RowId]) {
  require story.follows(stream, path)
  claim is_simple(path)

  prove every later in 0..path.size {
    every earlier in 0..=later {
      is_earlier(story.rows, row_before(path, earlier), path[later])
    }
  } by {
    goes_down(story, stream, path, later)
  }
}

proof fn goes_down(story: Story, stream: [Key], path: [RowId], later: Int) {
  require story.follows(stream, path) and 0 <= later < path.size
  claim every earlier in 0..=later {
    is_earlier(story.rows, row_before(path, earlier), path[later])
  }

  if later > 0 { goes_down(story, stream, path, later - 1) }
}

pub proof fn paths_match(
  story: Story,
  a: [Key],
  a_path: [RowId],
  b: [Key],
  b_path: [RowId],
  count: Int,
) {
  require story.follows(a, a_path) and story.follows(b, b_path)
  require 0 <= count <= min(a_path.size, b_path.size) and every at in 0..count { a[at] == b[at] }
  claim every at in 0..count { a_path[at] == b_path[at] }

  if count > 0 { paths_match(story, a, a_path, b, b_path, count - 1) }
}

proof fn goes_on(story: Story, stream: [Key], path: [RowId]) {
  require story.has_path_for(stream) and story.follows(stream, path) and path.size < stream.size
  claim any to in story.rows[row_before(path, path.size)].next {
    key_at(story.rows, to) == stream[path.size]
  }

  if story.trails.find_where(
    trail => stream.size <= trail.size and spells(story.rows, trail[..stream.size], stream)
  ) is some(index) {
    trail = story.trails[index][..stream.size]
    paths_match(story, stream, trail, stream, path, path.size)
    prove story.leads_to(row_before(path, path.size), stream[path.size], trail[path.size])
  }
}

pub proof fn is_covered(story: Story, streams: [[Key]], paths: [List<RowId>]) {
  require story.is_made_from(streams)
  require every stream in streams {
    any path in paths { path.size == stream.size and story.follows(stream, path) }
  }

  claim story.is_covered_by(paths)

  prove every index, trail in story.trails {
    any path in paths { path == trail }
  } by {
    if paths.find_where(
      path => path.size == streams[index].size and story.follows(streams[index], path)
    ) is some(host) {
      paths_match(story, streams[index], trail, streams[index], paths[host], trail.size)
    }
  }
}
