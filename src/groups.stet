// Sorts the hosts into groups that have said the same thing so far.
part proofs/groups

import ./fleet { HostId }
import ./phrases { Key }

// The leader is the member that has got furthest.
pub data Group { leader: HostId, members: List<HostId> }

// Both hosts have reached some line, and they said different things there.
pub spec fn disagree(a: [Key], b: [Key]) -> Bool {
  any at in 0..min(a.size, b.size) { a[at] != b[at] }
}

// How many hosts agree with a run of lines: they've said all of it or a beginning, and no more.
pub spec fn agreeing(streams: [[Key]], run: [Key]) -> Int {
  streams.count(stream => run.starts_with(stream))
}

// The first group is the main one. A host that's too far behind to have chosen between two groups
// goes in the one that more hosts agree with.
pub fn form(streams: [[Key]]) -> List<Group> {
  // Every host is in exactly one group, once.
  claim every host in 0..streams.size { result.count(group => group.members.has(host)) == 1 }
  claim every group in result {
    group.members.has(group.leader)
      and (every member in group.members { member < streams.size })
      and fleet.is_ascending(group.members)
  }

  claim every stream in streams {
    any group in result { streams[group.leader].starts_with(stream) }
  }

  // No difference hides inside a group.
  claim every group in result {
    every a in group.members {
      every b in group.members { not disagree(streams[a], streams[b]) }
    }
  }

  // Being behind never makes a group of its own, and never takes a host out of the main group.
  claim every i, group in result {
    every j in 0..i { disagree(streams[group.leader], streams[result[j].leader]) }
  }

  claim every i, group in result {
    every member in group.members {
      i == 0 or disagree(streams[member], streams[result[0].leader])
    }
  }

  // The main group has every host that agrees with it, and no host's lines have more that do.
  claim if result.first() is some(main) {
    main.members.size == agreeing(streams, streams[main.leader])
      and every stream in streams { agreeing(streams, stream) <= main.members.size }
  }

  claim every group in result { group.members.size <= result[0].members.size }

  // Of the groups that a host could still belong to, it's in one that the most hosts agree with.
  claim every group in result {
    every member in group.members {
      streams[group.leader].starts_with(streams[member]) and every other in result {
        if streams[other.leader].starts_with(streams[member]) {
          agreeing(streams, streams[other.leader]) <= agreeing(streams, streams[group.leader])
        }
      }
    }
  }

  leaders = by_support(streams, find_leaders(streams))
  group_of = first_leaders(streams, leaders)
  formed = List.filled_by(leaders.size, index => Group {
    leader: leaders[index],
    members: members(group_of, index),
  })

  prove every host in 0..streams.size { formed.count(group => group.members.has(host)) == 1 } by {
    count_differs_at(formed, group_of[host], group => group.members.has(host), _ => false)
  }

  prove every index in 0..leaders.size {
    formed[index].members.size <= agreeing(streams, streams[leaders[index]])
      and (index > 0 or formed[index].members.size == agreeing(streams, streams[leaders[index]]))
  } by {
    members_agree(streams, leaders, group_of, index)
  }

  prove every stream in streams { agreeing(streams, stream) <= formed[0].members.size }

  formed
}

spec fn are_first_leaders(streams: [[Key]], leaders: [HostId], group_of: [Int]) -> Bool {
  (every leader in leaders { leader < streams.size })
    and group_of.size == streams.size
    and every host, index in group_of {
      0 <= index < leaders.size
        and streams[leaders[index]].starts_with(streams[host])
        and every earlier in 0..index { not streams[leaders[earlier]].starts_with(streams[host]) }
    }
}

// For each host, the position of the first leader that it agrees with.
fn first_leaders(streams: [[Key]], leaders: [HostId]) -> List<Int> {
  proved require every leader in leaders { leader < streams.size }
  claim are_first_leaders(streams, leaders, result)

  streams.map(stream => {
    leaders.find_where(leader => streams[leader].starts_with(stream))
      else panic("every host has a leader")
  })
}

// No leader is behind another, or level with it.
spec fn are_apart(streams: [[Key]], leaders: [HostId]) -> Bool {
  (every leader in leaders { leader < streams.size }) and every i in 0..leaders.size {
    every j in 0..leaders.size {
      i == j or not streams[leaders[i]].starts_with(streams[leaders[j]])
    }
  }
}

// The hosts that are behind nobody, with just the first of any that are level.
fn find_leaders(streams: [[Key]]) -> List<HostId> {
  claim are_apart(streams, result)
  claim every stream in streams {
    any leader in result { streams[leader].starts_with(stream) }
  }

  var leaders = List<HostId>()
  for host, stream in streams {
    invariant are_apart(streams, leaders)
    invariant every done in 0..host {
      any leader in leaders { streams[leader].starts_with(streams[done]) }
    }

    if leaders.any(leader => streams[leader].starts_with(stream)) { continue }

    // The leaders disagree with one another, so a host can overtake only one of them.
    match leaders.find_where(leader => stream.starts_with(streams[leader])) {
      some(overtaken) => leaders[overtaken] = host
      none => leaders.push(host)
    }
  }

  leaders
}

// Puts first the leader that most hosts agree with, and after that the one that has got furthest.
fn by_support(streams: [[Key]], leaders: [HostId]) -> List<HostId> {
  proved require every leader in leaders { leader < streams.size }
  claim is_permutation(result, leaders)
  claim every later in 0..result.size {
    every earlier in 0..later {
      agreeing(streams, streams[result[later]]) <= agreeing(streams, streams[result[earlier]])
    }
  }

  var support = List.filled(streams.size, 0)
  for at, leader in leaders {
    invariant every done in leaders[..at] { support[done] == agreeing(streams, streams[done]) }

    support[leader] = streams.count(stream => streams[leader].starts_with(stream))
  }

  leaders.sorted_by(leader => (-support[leader], -streams[leader].size, leader))
}

fn members(group_of: [Int], index: Int) -> List<HostId> {
  claim every host: HostId {
    result.has(host) == (host < group_of.size and group_of[host] == index)
  }

  claim fleet.is_ascending(result)
  claim result.size == group_of.count(group => group == index)

  var found = List<HostId>()
  for host, group in group_of {
    if group == index { found.push(host) }
  }

  found
}

// The number of the first line that sets a group apart from all those before it. Every member has
// got that far. The main group has no such line.
pub fn departure(streams: [[Key]], groups: [Group], index: Size) -> Size? {
  stream = streams[groups[index].leader]
  groups[..index].map(other => stream.common_prefix(streams[other.leader]).size).max()
}
