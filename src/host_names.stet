// Finds the hosts' names in a line.
//
// Every host's name is hidden in every host's output. If each hid only its own, a host named "mail"
// would differ from the rest when they all said "Setting up mail".
import ./shapes

pub type HostNames {
  spellings: Set<List<u8>>,
  longest: Size,
  // By byte: whether a name has it outside a word, as web-1 has the dash, and whether one starts
  // so.
  is_joiner: [Bool; 256],
  is_opener: [Bool; 256],
}

// A host doesn't know which user and port it was reached by, as in root@web1:2222. A name with more
// colons is an IPv6 address.
fn bare_name(name: Str) -> Str {
  place = name.cut_last('@').1 else name
  (host, some(port)) = place.cut(':') else return place
  if not port.is_empty() and port.bytes.all(byte => byte.is_digit()) { host } else { place }
}

pub fn HostNames.new(hosts: [Text]) -> HostNames {
  var spellings = Set<List<u8>>(), is_joiner = [false; 256], is_opener = [false; 256]
  for name in hosts.map(name => name[..]) + hosts.map(name => bare_name(name)) {
    // Such a name can't be told from an exit code or a count, so it's left to the mask for numbers.
    if name.bytes.all(byte => byte.is_digit()) { continue }

    spellings.add(copy name.bytes)
    for at, byte in name.bytes {
      if shapes.is_word_at(name, at) { continue }
      is_joiner[byte] = true
      if at == 0 { is_opener[byte] = true }
    }

    // A host often calls itself by its name's first part, but an address has no such part.
    if name.get(0) is some(first) and first.is_letter() {
      spellings.add(copy name.cut('.').0.bytes)
    }
  }

  HostNames { spellings, longest: hosts.map(name => name.size).max() else 0, is_joiner, is_opener }
}

// Whether a name starts with this byte, though it's no part of a word.
pub fn HostNames.is_opened_by(self, byte: u8) -> Bool { @is_opener[byte] }

// The end of the longest name that starts here and doesn't stop in the middle of a word. A port
// may follow it.
pub fn HostNames.match_end(self, line: [u8], at: Size) -> Size? {
  var found: Size? = none, end = at
  while end - at <= @longest {
    while shapes.is_word_at(line, end) { end += 1 }
    is_whole = line.get(end) == ':' or not shapes.continues_word(line, end)
    if is_whole and @spellings.has(line[at..end]) { found = end }
    if not @could_join(line, end) { break }
    end += 1
  }

  found
}

fn HostNames.could_join(self, line: [u8], at: Size) -> Bool {
  line.get(at) is some(byte) and @is_joiner[byte]
}

// Whether a name starts after a space in `start..end` and goes on past it, as in "412 us-east-1".
pub fn HostNames.is_cut_by(self, line: [u8], start: Size, end: Size) -> Bool {
  if not @could_join(line, end) { return false }
  for at in start + 1..end {
    if line[at - 1] == ' ' and @match_end(line, at) is some(name_end) and name_end > end {
      return true
    }
  }

  false
}
