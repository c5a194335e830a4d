// Counts the lines that the rules ignore, or would, and finds the hosts that said them.
import ./fleet { Fleet, Host, HostId }
import ./phrases { Key }
import ./rules { Rule, first_match }

// How many lines of some kind there are, and the hosts that have any.
pub data Tally { lines: Size = 0, hosts: List<HostId> = [] }

// All that the rule at this position ignores, or with a key, one of the texts that it does.
pub data Item { rule: Size, key: Key?, tally: Tally }

// Whether the item is about the lines that have this key.
pub spec fn Item.covers(self, hosts: Fleet, key: Key) -> Bool {
  key < hosts.sieve.rule_of.size
    and hosts.sieve.rule_of[key] == @rule
    and (@key is none or @key == key)
}

// It counts just the lines that it covers, and has just the hosts that said any of them.
spec fn Item.is_right(self, hosts: Fleet) -> Bool {
  @tally.lines == hosts.hosts.sum(host => host.keys.count(key => @covers(hosts, key)))
    and (every id in @tally.hosts { id < hosts.hosts.size })
    and fleet.is_ascending(@tally.hosts)
    and every id, host in hosts.hosts {
      @tally.hosts.has(id) == any key in host.keys { @covers(hosts, key) }
    }
}

spec fn has_item(items: [Item], rule: Size, key: Key?) -> Bool {
  any item in items { item.rule == rule and item.key == key }
}

spec fn are_distinct(items: [Item]) -> Bool {
  every later, item in items {
    every earlier in 0..later {
      items[earlier].rule != item.rule or items[earlier].key != item.key
    }
  }
}

// Every line that a rule ignores has its text listed under that rule.
spec fn has_every_text(items: [Item], hosts: Fleet) -> Bool {
  every host in hosts.hosts {
    every key in host.keys {
      if key < hosts.sieve.rule_of.size and hosts.sieve.rule_of[key] is some(rule) {
        has_item(items, rule, key)
      }
    }
  }
}

// Each rule in turn, followed by its texts. Those that fewest hosts said come first.
pub fn list_ignored(hosts: Fleet) -> List<Item> {
  claim are_distinct(result) and every item in result { item.is_right(hosts) }
  claim has_every_text(result, hosts)
    and every rule in 0..hosts.setup.ignore_rules.size { has_item(result, rule, none) }

  var items = rule_items(hosts) + text_items(hosts)
  items.sort_by(item => match item.key {
    none => (item.rule, 0, "".bytes)
    some(key) => (item.rule, item.tally.hosts.size, hosts.phrases.texts[key][..])
  })

  items
}

fn rule_items(hosts: Fleet) -> List<Item> {
  claim result.size == hosts.setup.ignore_rules.size and every rule, item in result {
    item.rule == rule and item.key is none and item.is_right(hosts)
  }

  found = count(hosts.hosts, hosts.sieve.rule_of, hosts.setup.ignore_rules.size)
  List.filled_by(found.size, rule => Item { rule, key: none, tally: found[rule] })
}

fn text_items(hosts: Fleet) -> List<Item> {
  claim are_distinct(result) and has_every_text(result, hosts)
  claim every item in result { item.key is not none and item.is_right(hosts) }

  rule_of = hosts.sieve.rule_of
  slot_of: List<Size?> = List.filled_by(rule_of.size, key => rule_of[key].map(_ => Size(key)))
  var items = List<Item>()
  found = count(hosts.hosts, slot_of, slot_of.size)
  for key, tally in found {
    invariant every item in items {
      item.key is some(done)
        and done < key
        and rule_of[done] == item.rule
        and item.tally == found[done]
    }

    invariant every done in 0..key {
      if rule_of[done] is some(rule) and not found[done].hosts.is_empty() {
        has_item(items, rule, done)
      }
    }

    // A phrase is still known after its hosts have started again.
    if rule_of[key] is some(rule) and not tally.hosts.is_empty() {
      items.push(Item { rule, key, tally })
    }
  }

  prove every item in items { item.is_right(hosts) } by {
    prove every key: Key {
      item.covers(hosts, key) == is_in(slot_of, key, item.key else 0)
    }
  }

  items
}

// The lines that this rule would add to those that are ignored.
pub fn preview(hosts: Fleet, rule: Rule) -> Tally {
  only = [rule]
  slot_of = List.filled_by(hosts.phrases.texts.size, key => {
    if hosts.sieve.rule_of[key] is none {
      first_match(only, hosts.phrases.texts[key])
    } else {
      none
    }
  })

  count(hosts.hosts, slot_of, 1)[0]
}

spec fn is_in(slot_of: [Size?], key: Key, slot: Int) -> Bool {
  key < slot_of.size and slot_of[key] is some(found) and found == slot
}

spec fn Tally.is_of(self, hosts: [Host], slot_of: [Size?], slot: Int) -> Bool {
  @lines == hosts.sum(host => host.keys.count(key => is_in(slot_of, key, slot)))
    and (every id in @hosts { id < hosts.size })
    and fleet.is_ascending(@hosts)
    and every id, host in hosts {
      @hosts.has(id) == any key in host.keys { is_in(slot_of, key, slot) }
    }
}

// Counts each line in the slot that `slot_of` gives for its key, if any.
fn count(hosts: [Host], slot_of: [Size?], slots: Size) -> List<Tally> {
  claim result.size == slots and every slot, tally in result { tally.is_of(hosts, slot_of, slot) }

  var tallies = List.filled(slots, Tally {})
  for id, host in hosts {
    invariant tallies.size == slots
      and every slot, tally in tallies { tally.is_of(hosts[..id], slot_of, slot) }

    add_host(edit tallies, id, host.keys, slot_of)
  }

  tallies
}

fn add_host(edit tallies: List<Tally>, id: HostId, keys: [Key], slot_of: [Size?]) {
  proved require every tally in tallies { tally.hosts.last() != id }
  claim are_added(tallies, old tallies, id, keys, slot_of)

  for key in keys {
    slot = slot_of[key] else continue
    edit tally = tallies[slot]
    tally.lines += 1
    if tally.hosts.last() != id { tally.hosts.push(id) }
  }
}

spec fn are_added(
  tallies: [Tally],
  before: [Tally],
  id: HostId,
  keys: [Key],
  slot_of: [Size?],
) -> Bool {
  tallies.size == before.size and every slot, tally in tallies {
    added = keys.count(key => is_in(slot_of, key, slot))
    tally.lines == before[slot].lines + added
      and tally.hosts == before[slot].hosts + if added > 0 { [id] } else { [] }
  }
}
