// Everything that's worked out from the hosts' output. It's made afresh after each change, so it
// can't depend on the order in which the output arrived.
part promises, proofs/merge

import ./fleet { Fleet, HostId }
import ./groups { Group }
import ./lanes
import ./lineup
import ./masking
import ./phrases { Key }
import ./rules
import ./story { RowId, Story }
import ./tallies
import ./tracks
import ./transcript { Entry, Transcript, last_row }
import ./turns

// `paths` is indexed by HostId, and has a step for each line that isn't ignored. A method that
// takes a Fleet needs the one that this was made from.
pub type Merge {
  pub readonly groups: List<Group>,
  pub readonly story: Story,
  pub readonly paths: List<List<RowId>>,
  // For each step of each path, which of the host's own lines it is.
  pub readonly line_numbers: List<List<Size>>,
  pub readonly transcript: Transcript,
  // For each group, the step that sets it apart.
  pub readonly departures: List<Size?>,
  // For each host, whether there's anything to see after its last line break.
  pub readonly is_mid_line: List<Bool>,
  // For each host, whether it has ended as a done rule says, and hasn't begun another line.
  pub readonly is_done: List<Bool>,
}
  claim @story.has_paths(@paths) and @story.is_covered_by(@paths)
  claim @transcript.layout.has_main_lane() and lanes.are_heirs(@story, @transcript.layout.heir)
  claim @transcript.has_head_counts(@story, @paths) and @transcript.has_lines_of(@story, @paths)
  claim @transcript.has_turns_of(@paths)
  claim @transcript.layout.runs_straight() and tracks.leaves_in_time(@story, @transcript.layout)
  claim @line_numbers.size == @paths.size and every host, numbers in @line_numbers {
    numbers.size == @paths[host].size and fleet.is_ascending(numbers)
  }
  claim @is_done.size == @paths.size
  // No list has a host twice.
  claim every group in @groups { fleet.is_ascending(group.members) }
  claim every entry in @transcript.entries {
    if entry.content is :unfinished(line) { fleet.is_ascending(line.hosts) }
  }

pub fn Merge.new(hosts: Fleet) -> Merge {
  claim result.spells_out(hosts)
  claim identical(result.groups, groups.form(as_slices(hosts.streams())))
  claim identical((result.story, result.paths), tell(as_slices(hosts.streams()), result.groups))
  claim identical(result.transcript, Transcript(result.story, result.paths, masked_endings(hosts)))
  claim result.transcript.has_endings_of(result.paths, masked_endings(hosts))
  claim result.is_mid_line == masked_endings(hosts).map(text => not text.is_empty())
  claim result.knows_who_is_done(hosts)

  kept = hosts.streams()
  streams = as_slices(kept)
  formed = groups.form(streams)
  (merged, paths) = tell(streams, formed)
  endings = masked_endings(hosts)
  Merge {
    transcript: Transcript(merged, paths, endings),
    is_mid_line: endings.map(text => not text.is_empty()),
    is_done: List.filled_by(
      endings.size,
      host => endings[host].is_empty() and hosts.ends_well(host),
    ),
    departures: List.filled_by(formed.size, index => groups.departure(streams, formed, index)),
    line_numbers: hosts.hosts.map(host => hosts.sieve.kept_numbers(host.keys)),
    groups: formed,
    story: merged,
    paths,
  }
}

fn as_slices(streams: [List<Key>]) -> List<[Key]> {
  claim result.size == streams.size and every at, stream in streams { result[at] == stream }

  streams.map(stream => stream[..])
}

fn masked_endings(hosts: Fleet) -> List<List<u8>> {
  claim result.size == hosts.hosts.size
  claim every at, host in hosts.hosts { result[at] == hosts.masks.apply(host.unfinished).text }

  hosts.hosts.map(host => hosts.masks.apply(host.unfinished).text)
}

// Each host has a path through the story, whose rows are those of its lines that aren't ignored.
pub spec fn Merge.spells_out(self, hosts: Fleet) -> Bool {
  @paths.size == @line_numbers.size == hosts.hosts.size and every host, path in @paths {
    stream = hosts.stream(hosts.hosts[host])
    path.size == stream.size
      and @story.follows(stream, path)
      and hosts.sieve.are_kept(@line_numbers[host], hosts.hosts[host].keys)
  }
}

pub spec fn Merge.knows_who_is_done(self, hosts: Fleet) -> Bool {
  @is_done.size == @is_mid_line.size == hosts.hosts.size and every at, host in hosts.hosts {
    @is_done[at] == (not @is_mid_line[at] and hosts.has_good_end(host.keys))
  }
}

// Returns the story and each host's path through it.
fn tell(streams: [[Key]], formed: [Group]) -> (Story, List<List<RowId>>) {
  proved require every group in formed { group.leader < streams.size }
  proved require every stream in streams {
    any group in formed { streams[group.leader].starts_with(stream) }
  }

  claim result.1.size == streams.size and every host, path in result.1 {
    path.size == streams[host].size and result.0.follows(streams[host], path)
  }

  claim result.0.has_paths(result.1) and result.0.is_covered_by(result.1)

  leaders = lineup.closest_first(streams, formed.map(group => group.leader))
  leading = leaders.map(leader => streams[leader])
  merged = Story(leading)
  prove every stream in streams { merged.has_path_for(stream) }

  paths = streams.map(stream => merged.path(stream))
  proof story.is_covered(merged, leading, paths)
  (merged, paths)
}

// The masked text that the transcript shows for a row.
pub fn Merge.text(self, hosts: Fleet, row: RowId) -> [u8] {
  hosts.phrases.texts[@story.rows[row].key]
}

// How many of the hosts' whole lines are left out.
pub fn Merge.ignored_count(self, hosts: Fleet) -> Int {
  proved require @spells_out(hosts)
  claim result == hosts.hosts.sum(host => host.keys.count(key => not hosts.sieve.keeps(key)))

  hosts.hosts.sum(host => host.keys.size) - @paths.sum(path => path.size)
}

// How many of a host's first `lines` lines are in the transcript.
pub fn Merge.steps_in(self, host: HostId, lines: Size) -> Size {
  @line_numbers[host].partition_point(number => number < lines)
}

// The row of one of a host's own lines. It's none if that's ignored, or isn't a whole line yet.
pub fn Merge.row_of(self, host: HostId, line: Size) -> RowId? {
  step = @steps_in(host, line)
  if @line_numbers[host].get(step) == line { @paths[host][step] } else { none }
}

// One of a host's lines as it wrote it, from its details and the text that the transcript shows, or
// else the one that's ignored.
pub fn Merge.original_line(self, hosts: Fleet, host: HostId, line: Size) -> List<u8> {
  proved require @spells_out(hosts)
  claim result == hosts.hosts[host].lines[line]

  key = if @row_of(host, line) is some(row) {
    @story.rows[row].key
  } else {
    hosts.hosts[host].keys[line]
  }

  masking.restore(hosts.phrases.texts[key], hosts.hosts[host].details[line])
}

pub fn Merge.original(self, hosts: Fleet, host: HostId) -> List<u8> {
  proved require @spells_out(hosts)
  claim result == hosts.hosts[host].output()

  var output = List<u8>()
  for line in 0..hosts.hosts[host].keys.size {
    invariant output == fleet.with_breaks(hosts.hosts[host].lines[..line])

    output.extend(@original_line(hosts, host, line))
    output.push('\n')
  }

  output.extend(hosts.hosts[host].unfinished)
  output
}

// How many of a host's steps are at this row or above it.
fn Merge.steps_up_to(self, host: HostId, row: RowId) -> Size {
  claim result <= @paths[host].size
  claim every at, step in @paths[host] {
    (at < result) == (@transcript.line_of(step) <= @transcript.line_of(row))
  }

  path = @paths[host]
  proof transcript.is_sorted_by_line(@transcript, path)
  path.partition_point(step => @transcript.entry_of[step] <= @transcript.entry_of[row])
}

// How many lines a host had written by its last one at this row or above it, ignored ones included.
pub fn Merge.lines_up_to(self, host: HostId, row: RowId) -> Size {
  claim every at, step in @paths[host] {
    (@line_numbers[host][at] < result) == (@transcript.line_of(step) <= @transcript.line_of(row))
  }

  steps = @steps_up_to(host, row)
  if steps == 0 { 0 } else { @line_numbers[host][steps - 1] + 1 }
}

pub spec fn reaches(path: [RowId], row: RowId) -> Bool { row == story.start or path.has(row) }

pub fn Merge.has_said(self, host: HostId, row: RowId) -> Bool {
  claim if row < @story.rows.size { result == reaches(@paths[host], row) }

  path = @paths[host]
  prove every step in path {
    @transcript.line_of(story.row_before(path, 0)) < @transcript.line_of(step)
  }

  last_row(path[..@steps_up_to(host, row)]) == row
}

// The host isn't done, and another has gone on from its last line.
pub fn Merge.is_behind(self, host: HostId) -> Bool {
  claim result
    == (not @is_done[host] and any path in @paths {
      any step in 0..path.size {
        story.row_before(path, step) == transcript.end_of(@paths[host])
      }
    })

  not @is_done[host] and not @story.rows[last_row(@paths[host])].next.is_empty()
}

pub fn Merge.is_waiting(self, host: HostId) -> Bool { @is_behind(host) or @is_mid_line[host] }

pub fn Merge.hosts_where(self, is_wanted: fn(HostId) -> Bool) -> List<HostId> {
  List.filled_by(@paths.size, host => HostId(host)).filter(host => is_wanted(host))
}

// The hosts that aren't done, each once.
pub fn Merge.rest(self) -> List<HostId> {
  claim @are_the_rest(result)

  @hosts_where(host => not @is_done[host])
}

pub spec fn Merge.are_the_rest(self, hosts: [HostId]) -> Bool {
  fleet.is_ascending(hosts)
    and (every host in hosts { host < @is_done.size })
    and every host, is_done in @is_done { hosts.has(host) == not is_done }
}

// The hosts are just those that said this line, each once.
pub spec fn are_hosts_of_line(hosts: [HostId], paths: [List<RowId>], row: RowId) -> Bool {
  fleet.is_ascending(hosts)
    and (every host in hosts { host < paths.size and reaches(paths[host], row) })
    and every host, path in paths {
      if reaches(path, row) { hosts.has(host) }
    }
}

fn Merge.hosts_on(self, row: RowId) -> List<HostId> {
  claim if row < @story.rows.size {
    are_hosts_of_line(result, @paths, row) and result.size == @transcript.layout.said[row]
  }

  var hosts = List<HostId>()
  for host in 0..@paths.size {
    invariant if row < @story.rows.size {
      are_hosts_of_line(hosts, @paths[..host], row)
        and hosts.size
          == if row == story.start { host } else { @paths[..host].count(path => path.has(row)) }
    }

    if @has_said(host, row) { hosts.push(host) }
  }

  hosts
}

// The hosts that are waiting after this line, each once.
pub fn Merge.hosts_waiting_at(self, row: RowId) -> List<HostId> {
  claim @are_waiting_at(result, row)

  var hosts = List<HostId>()
  for host, path in @paths {
    if last_row(path) == row and @is_waiting(host) { hosts.push(host) }
  }

  hosts
}

pub spec fn Merge.are_waiting_at(self, hosts: [HostId], row: RowId) -> Bool {
  fleet.is_ascending(hosts)
    and (every host in hosts { host < @paths.size and @waits_at(host, row) })
    and every host in 0..@paths.size {
      if @waits_at(host, row) { hosts.has(host) }
    }
}

// This is the host's last whole line, and either it has begun the next, or it isn't done and
// another has gone on.
spec fn Merge.waits_at(self, host: HostId, row: RowId) -> Bool {
  host < @paths.size
    and transcript.end_of(@paths[host]) == row
    and (@is_mid_line.get(host) == true
      or (@is_done.get(host) == false and any path in @paths {
        any step in 0..path.size { story.row_before(path, step) == row }
      }))
}

pub fn Merge.hosts_of(self, entry: Entry) -> List<HostId> {
  // A line's hosts are those that said it there, and the number beside it is theirs.
  claim if entry.content is :line and entry.row < @story.rows.size {
    are_hosts_of_line(result, @paths, entry.row)
      and result.size == @transcript.layout.said[entry.row]
  }

  match entry.content {
    :line => @hosts_on(entry.row)
    :turn(turn) => turn.hosts
    :unfinished(line) => line.hosts
  }
}

pub fn Merge.group_of(self, host: HostId) -> Size {
  claim result < @groups.size and @groups[result].members.has(host)

  @groups.find_where(group => group.members.has(host)) else panic("every host is in a group")
}

// Positions in `groups`. The main group is last, even if another is as large.
pub fn Merge.smallest_first(self) -> List<Size> {
  List
    .filled_by(@groups.size, index => Size(index))
    .sorted_by(index => (@groups[index].members.size, index == 0, @groups[index].members[0]))
}
