// Remembers which rule ignores each phrase, so that a text is matched only once, however many hosts
// say it and however often they're merged.
import parallel
import ./phrases { Key }
import ./rules { Rule, first_match }

// `rule_of` is indexed by Key, and has positions in the rules for ignoring.
pub type Sieve { pub readonly rule_of: List<Size?> }

// Each of these phrases is under the first rule that matches it, if any does.
pub spec fn Sieve.is_for(self, ignore_rules: [Rule], texts: [List<u8>]) -> Bool {
  @rule_of.size == texts.size and every key, text in texts {
    text.size <= Size.max_items() and @rule_of[key] == first_match(ignore_rules, text)
  }
}

pub fn Sieve.new(ignore_rules: [Rule], texts: [List<u8>]) -> Sieve {
  claim result.is_for(ignore_rules, texts)

  var sieve = Sieve { rule_of: [] }
  sieve.catch_up(ignore_rules, texts)
  sieve
}

// Matches the phrases that have been added since the last call.
pub fn Sieve.catch_up(edit self, ignore_rules: [Rule], texts: [List<u8>]) {
  proved require @rule_of.size <= texts.size and @is_for(ignore_rules, texts[..@rule_of.size])
  claim @is_for(ignore_rules, texts)

  // Threads would only slow a run that has no rules.
  if ignore_rules.is_empty() { return @rule_of.grow_to(texts.size, none) }
  @rule_of.append(parallel.map(texts[@rule_of.size..], text => first_match(ignore_rules, text)))
}

pub spec fn Sieve.keeps(self, key: Key) -> Bool { key < @rule_of.size and @rule_of[key] is none }

pub fn Sieve.kept_keys(self, keys: [Key]) -> List<Key> {
  claim result == keys.filter(key => @keeps(key))

  keys.filter(key => @rule_of[key] is none)
}

// The numbers are those of just the lines that no rule ignores, in order.
pub spec fn Sieve.are_kept(self, numbers: [Size], keys: [Key]) -> Bool {
  kept = keys.filter(key => @keeps(key))
  numbers.size == kept.size
    and (every at, number in numbers {
      number < keys.size
        and keys[number] == kept[at]
        and every earlier in 0..at { numbers[earlier] < number }
    })
    and every number, key in keys { numbers.has(number) == @keeps(key) }
}

pub fn Sieve.kept_numbers(self, keys: [Key]) -> List<Size> {
  claim @are_kept(result, keys)

  var numbers = List<Size>()
  numbers.reserve(keys.size)
  for number, key in keys {
    if @rule_of[key] is none { numbers.push(number) }
  }

  numbers
}
