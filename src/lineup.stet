// Chooses the order in which the groups' lines are added to the story.
//
// The first host to take a detour decides how far down it reaches, and no host that follows it can
// rejoin above that. So one that came back has to be added before one that gave up there. It's the
// one that has more lines in common with the story.
import ./fleet { HostId }
import ./phrases { Key }

// A line, and how many times the host has now said it.
type Saying = (Key, Int)

// The main group's leader stays first. After it comes, each time, the leader that shares most lines
// with that one, then with all that have been listed, and then the earliest.
pub fn closest_first(streams: [[Key]], leaders: [HostId]) -> List<HostId> {
  claim every leader in leaders { result.has(leader) }
  claim every leader in result { leaders.has(leader) }

  var unlisted = Map<Saying, List<HostId>>()
  for leader in leaders {
    for saying in sayings(streams[leader]) { unlisted.get_or_insert(saying, []).push(leader) }
  }

  var order = List<HostId>(), waiting = copy leaders
  var with_all = List.filled(streams.size, 0), with_main = List.filled(streams.size, 0)
  while waiting.find_min_by(leader => (-with_main[leader], -with_all[leader])) is some(at) {
    invariant every leader in leaders { order.has(leader) or waiting.has(leader) }

    next = waiting.remove(at)
    for saying in sayings(streams[next]) {
      for leader in unlisted.swap_remove(saying) else [] { with_all[leader] += 1 }
    }

    if order.is_empty() { with_main = copy with_all }
    order.push(next)
  }

  order
}

fn sayings(stream: [Key]) -> List<Saying> {
  var times = Map<Key, Int>()
  stream.map(key => {
    times.increment(key)
    (key, times[key])
  })
}

test "the main group is first, and then those that have most in common with what's listed" {
  expect closest_first([[1, 2, 3], [1, 7, 7, 7], [1, 7, 2]], [0, 1, 2]) == [0, 2, 1]
  expect closest_first([[9], [1, 7, 7], [1, 2], [1, 7, 2], [1, 7, 7, 2]], [0, 1, 2, 3, 4])
    == [0, 1, 4, 3, 2]
}
