// Counts the lines that the rules ignore, or would, and finds the hosts that said them.
import ./fleet { Fleet, Host, HostId }
import ./rules { Rule, first_match }

// How many lines of some kind there are, and the hosts that have any.
pub data Tally { lines: Size = 0, hosts: List<HostId> = [] }

// The lines that this rule would add to those that are ignored.
pub fn preview(hosts: Fleet, rule: Rule) -> Tally {
  only = [rule]
  slot_of = List.filled_by(hosts.phrases.texts.size, key => {
    if hosts.sieve.rule_of[key] is none {
      first_match(only, hosts.phrases.texts[key])
    } else {
      none
    }
  })

  count(hosts.hosts, slot_of, 1)[0]
}

// Counts each line in the slot that `slot_of` gives for its key, if any.
fn count(hosts: [Host], slot_of: [Size?], slots: Size) -> List<Tally> {
  var tallies = List.filled(slots, Tally {})
  for id, host in hosts {
    for key in host.keys {
      slot = slot_of[key] else continue
      edit tally = tallies[slot]
      tally.lines += 1
      if tally.hosts.last() != id { tally.hosts.push(id) }
    }
  }

  tallies
}
