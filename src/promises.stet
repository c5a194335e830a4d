// What a reader can rely on in the merged view. These follow from the claims on Fleet and Merge,
// and are worded without the rules that the code follows, so that they'd catch a mistake in those
// too.
part of merge

// A turn stands between two lines that each of its hosts said one after the other. Where a host
// branches off or skips ahead, the nearest line above in the column that it leaves is the one that
// it had just said, and no lane that's nearer to the main one has gone on either.
pub proof fn turns_stand_where_hosts_turn(merge: Merge, at: Size, host: HostId) {
  spec shown = merge.transcript

  require shown.turn_has(at, host)

  claim host < merge.paths.size
    and shown.entries[at].content is :turn(turn)
    and any step, row in merge.paths[host] {
      last = story.row_before(merge.paths[host], step)
      shown.line_of(last) < at < shown.line_of(row)
        and if turn.kind == :rejoin {
          turn.to == turns.column(shown.layout, row)
        } else {
          turn.from == turns.column(shown.layout, last) and shown.is_nearest_line(last, at)
        }
    }

  transcript.due_turns_are_in_place(shown, merge.story, merge.paths, at, host)
}

// A host that changes lanes or columns, or doesn't say the line that its lane goes on with, is
// shown turning.
pub proof fn no_turn_is_hidden(merge: Merge, host: HostId, step: Size) {
  require host < merge.paths.size and step < merge.paths[host].size

  spec shown = merge.transcript
  spec last = story.row_before(merge.paths[host], step)
  spec row = merge.paths[host][step]

  require not turns.is_heir(shown.layout, last, row)
    or turns.lane_of(shown.layout, last) != turns.lane_of(shown.layout, row)
    or turns.column(shown.layout, last) != turns.column(shown.layout, row)

  claim any at in shown.line_of(last) + 1..shown.line_of(row) { shown.turn_has(at, host) }

  move = turns.last_move(shown.layout, last, row)
  prove turns.is_due(shown.layout, last, row, move)
    and turns.makes(shown.layout, merge.paths[host], move)
  prove every at in 0..shown.entries.size {
    if shown.shows(at, move) { shown.line_of(last) < at < shown.line_of(row) }
  } by {
    transcript.due_turn_is_in_place(shown, merge.story, merge.paths, at, move, last, row)
  }
}

// A host whose masked lines are the beginning of another's is on the other's rows, and takes no
// turn without it. `fleet.behind_has_the_same_keys` says that stopping at any byte is such a
// beginning.
pub proof fn behind_makes_no_turn_of_its_own(
  merge: Merge,
  hosts: Fleet,
  ahead: HostId,
  behind: HostId,
) {
  require merge.spells_out(hosts) and ahead < hosts.hosts.size and behind < hosts.hosts.size
  require hosts.stream(hosts.hosts[ahead]).starts_with(hosts.stream(hosts.hosts[behind]))
  claim merge.paths[ahead].starts_with(merge.paths[behind])
  claim every at in 0..merge.transcript.entries.size {
    if merge.transcript.turn_has(at, behind) { merge.transcript.turn_has(at, ahead) }
  }

  (long, short) = (merge.paths[ahead], merge.paths[behind])
  story.paths_match(
    merge.story,
    hosts.stream(hosts.hosts[ahead]),
    long,
    hosts.stream(hosts.hosts[behind]),
    short,
    short.size,
  )

  prove every move: turns.Move {
    if turns.makes(merge.transcript.layout, short, move) {
      turns.makes(merge.transcript.layout, long, move)
    }
  }
}

// A host that has said nothing different from any other, as far as both have got, stays in the main
// lane and takes no turn at all.
pub proof fn agreement_makes_no_branch(merge: Merge, hosts: Fleet, host: HostId) {
  require merge.spells_out(hosts) and host < hosts.hosts.size
  require every other in hosts.hosts {
    not groups.disagree(hosts.stream(hosts.hosts[host]), hosts.stream(other))
  }

  claim every row in merge.paths[host] { merge.transcript.layout.lane.get(row) == 0 }
  claim every at in 0..merge.transcript.entries.size { not merge.transcript.turn_has(at, host) }

  path = merge.paths[host]
  prove every other, its_path in merge.paths { run_together(path, its_path) } by {
    story.paths_match(
      merge.story,
      hosts.stream(hosts.hosts[host]),
      path,
      hosts.stream(hosts.hosts[other]),
      its_path,
      min(path.size, its_path.size),
    )
  }

  stays_in_the_main_lane(merge, path, path.size)

  prove every move: turns.Move { not turns.makes(merge.transcript.layout, path, move) }
}

// Each whole line of a host is either a step of its path through the transcript, or else in the
// list of what's ignored, and never both.
pub proof fn no_line_vanishes(merge: Merge, hosts: Fleet, host: HostId, line: Size) {
  require merge.spells_out(hosts) and host < hosts.hosts.size and line < hosts.hosts[host].keys.size

  spec key = hosts.hosts[host].keys[line]

  claim if tallies.list_ignored(hosts) returns items {
    merge.line_numbers[host].has(line) != any item in items { item.covers(hosts, key) }
  }
}

// A line is in its host's stream, which is all that the groups and the story are made from, just
// when no rule matches it as it's masked now.
pub proof fn only_matching_lines_are_left_out(hosts: Fleet, host: HostId, line: Size) {
  require host < hosts.hosts.size and line < hosts.hosts[host].keys.size
  claim hosts.sieve.keeps(hosts.hosts[host].keys[line])
    == (rules.first_match(
      hosts.setup.ignore_rules,
      hosts.masks.apply(hosts.hosts[host].lines[line]).text,
    ) is none)
}

// The done rules change no group, head count or fork.
pub proof fn done_rules_leave_the_picture_alone(plain: Fleet, judged: Fleet) {
  require identical(plain.hosts, judged.hosts) and identical(plain.masks, judged.masks)
  require identical(plain.sieve, judged.sieve)
  claim if Merge(plain) returns before {
    if Merge(judged) returns after {
      identical(before.groups, after.groups)
        and identical((before.story, before.paths), (after.story, after.paths))
        and identical(before.transcript, after.transcript)
    }
  }
}

// Where a host's last whole line isn't ignored, that line decides, as it's masked now, whatever
// came before it. A host that has said nothing, or is at a prompt, is never done.
pub proof fn the_last_line_decides(merge: Merge, hosts: Fleet, id: HostId) {
  require merge.knows_who_is_done(hosts) and id < hosts.hosts.size

  spec host = hosts.hosts[id]

  claim if host.keys.is_empty() or merge.is_mid_line[id] { not merge.is_done[id] }
  claim if host.keys.last() is some(key) and hosts.sieve.keeps(key) and not merge.is_mid_line[id] {
    last = hosts.masks.apply(host.lines[host.keys.size - 1]).text
    merge.is_done[id] == (rules.first_match(hosts.setup.done_rules, last) is not none)
  }
}

// With no done rule, no host is done, so none is kept from counting as behind.
pub proof fn nobody_is_done_without_a_rule(merge: Merge, hosts: Fleet) {
  require merge.knows_who_is_done(hosts) and hosts.setup.done_rules.is_empty()
  claim not merge.is_done.has(true)
}
