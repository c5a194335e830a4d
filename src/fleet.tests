import ./helpers { fleet_of, rule_of }

fn lines_of(fleet: Fleet, host: HostId) -> List<Text> {
  fleet.hosts[host].keys.map(key => fleet.phrases.texts[key].utf8_lossy())
}

test "lines that differ only in masked details have the same keys" {
  fleet = fleet_of(["web1 up at 10:00\nok\n", "web2 up at 10:07\nfailed\n"])
  expect fleet.streams()[0] == [1, 2] and fleet.streams()[1] == [1, 3]
}

test "a line counts only once it's whole" {
  var fleet = fleet_of(["one\ntw"])
  expect lines_of(fleet, 0) == ["one"] and fleet.hosts[0].unfinished == "tw"
  fleet.append(0, "o\n\n")
  expect lines_of(fleet, 0) == ["one", "two", ""] and fleet.hosts[0].unfinished.is_empty()
}

test "a host that's named like a word in the output doesn't differ" {
  var fleet = Fleet(Setup.usual())
  _ = fleet.set_hosts(["web"])
  fleet.append(0, "Setting up mail\n")
  _ = fleet.set_hosts(["web", "mail"])
  fleet.append(0, "Setting up mail\n")
  expect fleet.hosts[0].name == "mail" and fleet.streams()[0] == fleet.streams()[1]
}

test "new mask settings apply to what's already there" {
  var fleet = fleet_of(["web1 pid 12\nhalf"])
  fleet.set_masks(MaskSettings { kinds: Set.of([masks.Kind.number]) })
  expect lines_of(fleet, 0) == ["web1 pid ‹number›"] and fleet.hosts[0].unfinished == "half"
}

test "hosts can leave and start again" {
  var fleet = fleet_of(["a\n", "b\n", "c\nd"])
  _ = fleet.set_hosts(["web3", "web2"])
  fleet.restart(1)
  expect lines_of(fleet, 0) == ["b"] and fleet.hosts.map(host => copy host.name) == ["web2", "web3"]
  restarted = fleet.hosts[1]
  expect restarted.keys.is_empty() and restarted.details.is_empty()
  expect restarted.unfinished.is_empty()
}

test "a rule goes by the masks as they are now, which know every host's name" {
  var fleet = fleet_of(["from db\npid 17\n"])
  fleet.set_ignore_rules([rule_of("from ‹host›"), rule_of("pid ‹number›")])
  expect fleet.streams()[0].size == 2
  _ = fleet.set_hosts(["web1", "db"])
  expect fleet.streams()[1].size == 1
  fleet.set_masks(MaskSettings { kinds: Set.of([masks.Kind.host, :number]) })
  expect fleet.streams()[1].is_empty()
}
