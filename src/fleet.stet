// What every host has said so far. A line is kept only as a shared phrase and the host's details.
part proofs/fleet

import ./masking { Detail }
import ./masks { MaskSettings, Masks }
import ./phrases { Key, Phrases }
import ./rules { Rule, first_match }
import ./setup { Setup }
import ./sieve { Sieve }

// A position in `Fleet.hosts`.
pub type HostId = Size

pub spec fn is_ascending(hosts: [HostId]) -> Bool {
  every later, host in hosts {
    every earlier in 0..later { hosts[earlier] < host }
  }
}

// `unfinished` is what follows the last line break. It isn't compared, since half a line says
// nothing about how the line will end. Only proofs have `lines`, which are as the host wrote them.
pub type Host {
  pub readonly name: Text,
  pub readonly restarts: Int = 0,
  pub readonly keys: List<Key> = [],
  pub readonly details: List<List<Detail>> = [],
  pub readonly unfinished: List<u8> = [],
  pub readonly lines: ProofOnly<List<List<u8>>> = proof_only([]),
}
  claim @keys.size == @details.size == @lines.size
  // The output is split at every line break.
  claim not @unfinished.has('\n') and every line in @lines { not line.has('\n') }

// One run of the command on a host. It's over once the host starts again or goes.
pub data Attempt { host: Text, restarts: Int }

pub fn Host.attempt(self) -> Attempt { Attempt { host: @name, restarts: @restarts } }

pub spec fn with_breaks(lines: [List<u8>]) -> [u8] { lines.flat_map(line => line + "\n") }

// All the bytes that the host has written.
pub spec fn Host.output(self) -> [u8] { with_breaks(@lines) + @unfinished }

// Each line can be put together from its phrase and its details.
pub spec fn Host.is_kept_in(self, texts: [List<u8>]) -> Bool {
  every at, key in @keys {
    key < texts.size and masking.restored(texts[key], @details[at]) == @lines[at]
  }
}

// Each line's phrase is what these masks make of it.
pub spec fn Host.is_masked_by(self, masks: Masks, texts: [List<u8>]) -> Bool {
  every at, key in @keys {
    line = @lines[at]
    key < texts.size and line.size <= Size.max_items() and texts[key] == masks.apply(line).text
  }
}

spec fn Host.is_current(self, masks: Masks, known: Phrases) -> Bool {
  @is_kept_in(known.texts) and @is_masked_by(masks, known.texts)
}

fn Host.add_line(edit self, line: [u8], masks: Masks, edit known: Phrases) {
  proved require not line.has('\n') and @is_current(masks, known)
  claim @lines == old @lines + [line] and @is_current(masks, known)
  claim @attempt() == (old self).attempt() and @unfinished == old @unfinished
  claim @keys.starts_with(old @keys) and @details.starts_with(old @details)
  claim known.texts.starts_with(old known.texts)

  masked = masks.apply(line)
  key = known.key_for(masked.text)
  @keys.push(key)
  @details.push(take masked.details)
  @lines = proof_only(@lines + [line])
}

fn Host.append(edit self, bytes: [u8], masks: Masks, edit known: Phrases) {
  proved require @is_current(masks, known)
  claim @output() == (old self).output() + bytes and @is_current(masks, known)
  claim @attempt() == (old self).attempt() and known.texts.starts_with(old known.texts)

  var rest = bytes
  while rest.find('\n') is some(end) {
    invariant @output() + rest == (old self).output() + bytes and @is_current(masks, known)

    var line = replace(edit @unfinished, [])
    line.extend(rest[..end])
    @add_line(line, masks, edit known)
    rest = rest[end + 1..]
  }

  @unfinished.extend(rest)
}

// The hosts are in order of their names. `masks` and `sieve` are worked out from `setup`.
pub type Fleet {
  pub readonly hosts: List<Host>,
  pub readonly phrases: Phrases,
  pub readonly setup: Setup,
  pub readonly masks: Masks,
  pub readonly sieve: Sieve,
}
  // No line is lost, and none is left as some earlier masks made it.
  claim every host in @hosts { host.is_current(@masks, @phrases) }
  claim have_own_names(@hosts) and every host in @hosts { is_one_line(host.name) }
  // The masks are those that are switched on, and they know every host's name.
  claim identical(@masks, Masks(@setup.mask_settings, names_of(@hosts)))
  // What's ignored is never out of date.
  claim @sieve.is_for(@setup.ignore_rules, @phrases.texts)
  // Only the user changes the masks or the rules.
  claim every method except [set_masks, set_ignore_rules] { identical(@setup, old @setup) }

// In a saved list, a name with a line break would be read as two hosts.
pub spec fn is_one_line(name: Str) -> Bool { not name.bytes.has('\n') }

fn names_of(hosts: [Host]) -> List<Text> { hosts.map(host => copy host.name) }

pub fn Fleet.new(take setup: Setup) -> Fleet {
  claim result.hosts.is_empty() and identical(result.setup, setup)

  known = Phrases.new()
  Fleet {
    hosts: [],
    masks: Masks(setup.mask_settings, []),
    sieve: Sieve(setup.ignore_rules, known.texts),
    phrases: known,
    setup,
  }
}

pub fn Fleet.find(self, name: Str) -> HostId? { @hosts.find_where(host => host.name == name) }

pub fn Fleet.has_attempt(self, attempt: Attempt) -> Bool {
  @find(attempt.host) is some(host) and @hosts[host].restarts == attempt.restarts
}

// Adds and removes hosts, and returns whether any came or went. One that stays keeps its output.
pub fn Fleet.set_hosts(edit self, names: [Text]) -> Bool {
  proved require every name in names { is_one_line(name) }
  claim are_named(@hosts, names)
  claim every host in @hosts { is_carried_over(host, old @hosts) }
  claim result == not are_named(old @hosts, names)
  claim result or identical(self, old self)

  wanted = Set.of(names)
  present = name_set(@hosts)
  prove (wanted == present) == are_named(@hosts, names)
  if wanted == present { return false }

  keep_hosts(edit @hosts, wanted)
  add_hosts(edit @hosts, wanted.difference(present))
  prove are_named(@hosts, names)
  prove every host in @hosts {
    is_carried_over(host, old @hosts) and host.is_kept_in(@phrases.texts)
  }

  sort_hosts(edit @hosts)
  prove are_named(@hosts, names)
  prove every host in @hosts {
    is_carried_over(host, old @hosts) and host.is_kept_in(@phrases.texts)
  }

  @masks = Masks(@setup.mask_settings, names_of(@hosts))
  mask_again(edit @hosts, @masks, edit @phrases)
  @sieve = Sieve(@setup.ignore_rules, @phrases.texts)
  true
}

fn name_set(hosts: [Host]) -> Set<Text> {
  claim every host in hosts { result.has(host.name) }
  claim every name in result {
    any host in hosts { host.name == name }
  }

  Set.of(names_of(hosts))
}

fn keep_hosts(edit hosts: List<Host>, names: Set<Text>) {
  claim every host in hosts { names.has(host.name) and is_among(host, old hosts) }
  claim every host in old hosts { not names.has(host.name) or is_among(host, hosts) }
  claim if have_own_names(old hosts) { have_own_names(hosts) }

  hosts.retain(host => names.has(host.name))
}

fn add_hosts(edit hosts: List<Host>, names: Set<Text>) {
  proved require have_own_names(hosts) and every host in hosts { not names.has(host.name) }
  claim every host in hosts {
    is_among(host, old hosts) or (names.has(host.name) and host.is_silent())
  }

  claim every host in old hosts { is_among(host, hosts) }
  claim every name in names {
    any host in hosts { host.name == name }
  }

  claim have_own_names(hosts)

  added = names.keys()
  for at, name in added {
    invariant hosts.size == old hosts.size + at
    invariant every done in old hosts.size..hosts.size {
      hosts[done].name == added[done - old hosts.size] and hosts[done].is_silent()
    }

    hosts.push(Host { name })
  }
}

fn sort_hosts(edit hosts: List<Host>) {
  claim every host in hosts { is_among(host, old hosts) }
  claim every host in old hosts { is_among(host, hosts) }
  claim if have_own_names(old hosts) { have_own_names(hosts) }

  hosts.sort_by(host => host.name[..])
}

spec fn is_among(host: Host, hosts: [Host]) -> Bool {
  any other in hosts { identical(other, host) }
}

spec fn have_own_names(hosts: [Host]) -> Bool {
  every later in 0..hosts.size {
    every earlier in 0..later { hosts[earlier].name != hosts[later].name }
  }
}

pub spec fn Host.is_silent(self) -> Bool { @lines.is_empty() and @unfinished.is_empty() }

pub spec fn are_named(hosts: [Host], names: [Text]) -> Bool {
  (every host in hosts { names.has(host.name) }) and every name in names {
    any host in hosts { host.name == name }
  }
}

// The host has the output that it had before, or it's new and has none.
pub spec fn is_carried_over(host: Host, before: [Host]) -> Bool {
  (any was in before { is_same_output(host, was) })
    or (host.is_silent() and every was in before { was.name != host.name })
}

pub fn Fleet.set_masks(edit self, take settings: MaskSettings) {
  claim identical(@setup, Setup { ..old @setup, mask_settings: settings })
  claim have_same_output(@hosts, old @hosts)

  @setup.mask_settings = settings
  @masks = Masks(@setup.mask_settings, names_of(@hosts))
  mask_again(edit @hosts, @masks, edit @phrases)
  @sieve = Sieve(@setup.ignore_rules, @phrases.texts)
}

pub fn Fleet.set_ignore_rules(edit self, take wanted: List<Rule>) {
  claim identical(@setup, Setup { ..old @setup, ignore_rules: wanted })
  claim identical(self, Fleet { ..old self, setup: @setup, sieve: @sieve })

  @setup.ignore_rules = wanted
  @sieve = Sieve(@setup.ignore_rules, @phrases.texts)
}

pub fn Fleet.append(edit self, host: HostId, bytes: [u8]) {
  claim @hosts[host].output() == (old @hosts)[host].output() + bytes
  claim @only_changes(old self, host) and @hosts[host].attempt() == (old @hosts)[host].attempt()

  @hosts[host].append(bytes, @masks, edit @phrases)
  @sieve.catch_up(@setup.ignore_rules, @phrases.texts)
}

// Forgets a host's output, as when its file is written again from the start.
pub fn Fleet.restart(edit self, host: HostId) {
  claim @hosts[host].output().is_empty() and @only_changes(old self, host)
  claim @hosts[host].restarts > (old @hosts)[host].restarts

  @hosts[host] = Host { name: @hosts[host].name, restarts: @hosts[host].restarts + 1 }
}

// Nothing but this host's output is different.
pub spec fn Fleet.only_changes(self, before: Fleet, changed: HostId) -> Bool {
  identical(@setup, before.setup)
    and @hosts.size == before.hosts.size
    and every at, host in @hosts {
      host.name == before.hosts[at].name and (at == changed or identical(host, before.hosts[at]))
    }
}

// The keys of those of a host's lines that aren't ignored.
pub spec fn Fleet.stream(self, host: Host) -> [Key] { host.keys.filter(key => @sieve.keeps(key)) }

// Each host's stream, by HostId.
pub fn Fleet.streams(self) -> List<List<Key>> {
  claim result.size == @hosts.size and every at, host in @hosts { result[at] == @stream(host) }

  @hosts.map(host => @sieve.kept_keys(host.keys))
}

// One of these lines matches a done rule, and any after it are ignored.
pub spec fn Fleet.has_good_end(self, keys: [Key]) -> Bool {
  any at, key in keys {
    @is_good_line(key) and every later in at + 1..keys.size { not @sieve.keeps(keys[later]) }
  }
}

spec fn Fleet.is_good_line(self, key: Key) -> Bool {
  key < @phrases.texts.size
    and @phrases.texts[key].size <= Size.max_items()
    and first_match(@setup.done_rules, @phrases.texts[key]) is not none
}

pub fn Fleet.ends_well(self, host: HostId) -> Bool {
  claim result == @has_good_end(@hosts[host].keys)

  for key in reverse @hosts[host].keys {
    if first_match(@setup.done_rules, @phrases.texts[key]) is not none { return true }
    if @sieve.rule_of[key] is none { return false }
  }

  false
}

// Two hosts' lines are compared as equal just when the masks make them so.
pub proof fn keys_stand_for_masked_lines(fleet: Fleet, a: Host, b: Host, at: Size) {
  require is_among(a, fleet.hosts)
    and is_among(b, fleet.hosts)
    and at < min(a.keys.size, b.keys.size)
  claim (a.keys[at] == b.keys[at])
    == (fleet.masks.apply(a.lines[at]).text == fleet.masks.apply(b.lines[at]).text)
}

// A host that has written only the beginning of another's output, up to any byte, has only the
// beginning of its keys.
pub proof fn behind_has_the_same_keys(fleet: Fleet, ahead: Host, behind: Host) {
  require is_among(ahead, fleet.hosts) and is_among(behind, fleet.hosts)
  require ahead.output().starts_with(behind.output())
  claim ahead.keys.starts_with(behind.keys)
    and fleet.stream(ahead).starts_with(fleet.stream(behind))

  lines_begin_alike(ahead.lines, ahead.unfinished, behind.lines, behind.unfinished)
  prove every at in 0..behind.keys.size { ahead.keys[at] == behind.keys[at] }
}

// A host's lines depend on its bytes alone, and not on the pieces in which they arrived.
pub proof fn same_bytes_make_the_same_lines(a: Host, b: Host) {
  require a.output() == b.output()
  claim a.lines == b.lines and a.unfinished == b.unfinished

  lines_begin_alike(a.lines, a.unfinished, b.lines, b.unfinished)
  lines_begin_alike(b.lines, b.unfinished, a.lines, a.unfinished)
}

pub spec fn have_same_output(a: [Host], b: [Host]) -> Bool {
  a.size == b.size and every at in 0..a.size { is_same_output(a[at], b[at]) }
}

spec fn is_same_output(a: Host, b: Host) -> Bool {
  a.attempt() == b.attempt() and a.lines == b.lines and a.unfinished == b.unfinished
}

fn mask_again(edit hosts: List<Host>, masks: Masks, edit known: Phrases) {
  proved require every host in hosts { host.is_kept_in(known.texts) }
  claim have_same_output(hosts, old hosts)
  claim every host in hosts { host.is_current(masks, known) }

  earlier = replace(edit known, Phrases.new())
  for edit host in hosts { host = host.masked_again(earlier, masks, edit known) }
}

fn Host.masked_again(self, earlier: Phrases, masks: Masks, edit known: Phrases) -> Host {
  proved require @is_kept_in(earlier.texts)
  claim is_same_output(result, self) and result.is_current(masks, known)
  claim known.texts.starts_with(old known.texts)

  var again = Host { name: @name, restarts: @restarts, unfinished: copy @unfinished }
  for at, key in @keys {
    again.add_line(masking.restore(earlier.texts[key], @details[at]), masks, edit known)
  }

  again
}
