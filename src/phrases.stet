// Keeps each masked line once, however many hosts say it, and gives it a number to compare by.

pub type Key = Size

// The key of an empty line.
pub const blank: Key = 0

pub type Phrases { pub readonly texts: List<List<u8>>, keys: Map<List<u8>, Key> }
  claim every text, key in @keys { key < @texts.size and @texts[key] == text }
  // Equal lines never get different keys.
  claim every key, text in @texts { @keys.get(text) == key }

pub fn Phrases.new() -> Phrases {
  var phrases = Phrases { texts: [], keys: Map() }
  _ = phrases.key_for("")
  phrases
}

pub fn Phrases.key_for(edit self, text: [u8]) -> Key {
  claim result < @texts.size and @texts[result] == text
  claim @texts.starts_with(old @texts)

  if @keys.get(text) is some(key) { return key }
  key = @texts.size
  @texts.push(copy text)
  @keys[copy text] = key
  key
}

test "equal lines share a key" {
  var phrases = Phrases.new()
  expect ["a", "b", "a", ""].map(text => phrases.key_for(text)) == [1, 2, 1, blank]
}
