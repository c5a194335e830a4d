// What every host has said so far. A line is kept only as a shared phrase and the host's details.
import ./masking { Detail }
import ./masks { Choice, Masks }
import ./phrases { Key, Phrases }

// A position in `Fleet.hosts`.
pub type HostId = Size

// `unfinished` is what follows the last line break. It isn't compared, since half a line says
// nothing about how the line will end.
pub type Host {
  pub readonly name: Text,
  pub readonly keys: List<Key> = [],
  pub readonly details: List<List<Detail>> = [],
  pub readonly unfinished: List<u8> = [],
}
  claim @keys.size == @details.size

fn Host.add_line(edit self, line: [u8], masks: Masks, edit known: Phrases) {
  // The line can be put together from what's kept, and earlier lines are left alone.
  claim @keys.size == old @keys.size + 1 and @keys[old @keys.size] < known.texts.size
  claim masking.restored(known.texts[@keys[old @keys.size]], @details[old @keys.size]) == line
  claim @keys.starts_with(old @keys) and @details.starts_with(old @details)
  claim known.texts.starts_with(old known.texts)

  masked = masks.apply(line)
  key = known.key_for(masked.text)
  @keys.push(key)
  @details.push(take masked.details)
}

fn Host.append(edit self, bytes: [u8], masks: Masks, edit known: Phrases) {
  var rest = bytes
  while rest.find('\n') is some(end) {
    var line = replace(edit @unfinished, [])
    line.extend(rest[..end])
    @add_line(line, masks, edit known)
    rest = rest[end + 1..]
  }

  @unfinished.extend(rest)
}

// The hosts are in order of their names.
pub type Fleet {
  pub readonly hosts: List<Host>,
  pub readonly phrases: Phrases,
  pub readonly choice: Choice,
  pub readonly masks: Masks,
}

pub fn Fleet.new(take choice: Choice) -> Fleet {
  Fleet { hosts: [], phrases: Phrases.new(), masks: Masks(choice, []), choice }
}

pub fn Fleet.find(self, name: Str) -> HostId? { @hosts.find_where(host => host.name == name) }

// Adds and removes hosts. One that stays keeps its output.
pub fn Fleet.set_hosts(edit self, names: [Text]) {
  wanted = Set.of(names)
  present = Set.of(@hosts.map(host => copy host.name))
  if wanted == present { return }

  @hosts.retain(host => wanted.has(host.name))
  for name in wanted.difference(present) { @hosts.push(Host { name }) }
  @hosts.sort_by(host => host.name[..])
  @mask_again()
}

pub fn Fleet.set_choice(edit self, take choice: Choice) {
  @choice = choice
  @mask_again()
}

pub fn Fleet.append(edit self, host: HostId, bytes: [u8]) {
  @hosts[host].append(bytes, @masks, edit @phrases)
}

// Forgets a host's output, as when its file is written again from the start.
pub fn Fleet.restart(edit self, host: HostId) { @hosts[host] = Host { name: @hosts[host].name } }

// Each host's lines as keys, by HostId.
pub fn Fleet.streams(self) -> List<[Key]> { @hosts.map(host => host.keys[..]) }

fn Fleet.mask_again(edit self) {
  @masks = Masks(@choice, @hosts.map(host => copy host.name))
  earlier = replace(edit @phrases, Phrases.new())
  for edit host in @hosts {
    var again = Host { name: host.name, unfinished: host.unfinished }
    for at, key in host.keys {
      again.add_line(masking.restore(earlier.texts[key], host.details[at]), @masks, edit @phrases)
    }

    host = again
  }
}
