// The user's own masks, each of which hides some whole words.
import glob
import ./drawing { spaces }

// Words to hide, in which * stands for any part of a word and ? for one character.
pub type Pattern = Text where not it.is_blank(), "a pattern can't be blank"

// A pattern's word ends at one of these, and a match can begin after one.
pub const word_breaks = ascii_set(" \t\r\x1b")

// A pattern that's ready to match, and what the transcript shows in place of its words.
pub type WordPattern { words: List<Text>, pub readonly label: Text }

pub fn WordPattern.new(pattern: Str) -> WordPattern {
  WordPattern { words: pattern.words().map(word => copy word), label: "‹{pattern.trim()}›" }
}

pub fn WordPattern.match_end(self, line: [u8], at: Size) -> Size? {
  var end = at
  for word in @words {
    start = line.skip(end, spaces)
    end = start + (line[start..].find_in(word_breaks) else line.size - start)
    if end == start or not glob.matches_wildcard(word, line[start..end]) { return none }
  }

  end
}
