// Counts the lines that the rules ignore, or would, and finds the hosts that said them.
import ./fleet { Fleet, Host, HostId }
import ./phrases { Key }
import ./rules { Rule, first_match }

// How many lines of some kind there are, and the hosts that have any.
pub data Tally { lines: Size = 0, hosts: List<HostId> = [] }

// All that the rule at this position ignores, or with a key, one of the texts that it does.
pub data Item { rule: Size, key: Key?, tally: Tally }

// Each rule in turn, followed by its texts. Those that fewest hosts said come first.
pub fn list_ignored(hosts: Fleet) -> List<Item> {
  var items = rule_items(hosts) + text_items(hosts)
  items.sort_by(item => match item.key {
    none => (item.rule, 0, "".bytes)
    some(key) => (item.rule, item.tally.hosts.size, hosts.phrases.texts[key][..])
  })

  items
}

fn rule_items(hosts: Fleet) -> List<Item> {
  found = count(hosts.hosts, hosts.sieve.rule_of, hosts.sieve.rules.size)
  List.filled_by(found.size, rule => Item { rule, key: none, tally: found[rule] })
}

fn text_items(hosts: Fleet) -> List<Item> {
  rule_of = hosts.sieve.rule_of
  slot_of: List<Size?> = List.filled_by(rule_of.size, key => rule_of[key].map(_ => Size(key)))
  var items = List<Item>()
  for key, tally in count(hosts.hosts, slot_of, slot_of.size) {
    // A phrase is still known after its hosts have started again.
    if rule_of[key] is some(rule) and tally.lines > 0 { items.push(Item { rule, key, tally }) }
  }

  items
}

// The lines that this rule would add to those that are ignored.
pub fn preview(hosts: Fleet, rule: Rule) -> Tally {
  only = [rule]
  slot_of = List.filled_by(hosts.phrases.texts.size, key => {
    if hosts.sieve.rule_of[key] is none {
      first_match(only, hosts.phrases.texts[key])
    } else {
      none
    }
  })

  count(hosts.hosts, slot_of, 1)[0]
}

// Counts each line in the slot that `slot_of` gives for its key, if any.
fn count(hosts: [Host], slot_of: [Size?], slots: Size) -> List<Tally> {
  var tallies = List.filled(slots, Tally {})
  for id, host in hosts {
    for key in host.keys {
      slot = slot_of[key] else continue
      edit tally = tallies[slot]
      tally.lines += 1
      if tally.hosts.last() != id { tally.hosts.push(id) }
    }
  }

  tallies
}
