// A pattern has a capital for each fixed letter of a slot and a blank for each open one, as in C.T.
import ./grid { blank }

pub spec fn is_pattern(text: [u8]) -> Bool {
  every square in text { square == blank or 'A' <= square <= 'Z' }
}

pub spec fn agrees(pattern: [u8], word: [u8]) -> Bool {
  word.size == pattern.size
    and every i in 0..pattern.size { pattern[i] == blank or pattern[i] == word[i] }
}

// The pattern check. `word` may be a pattern too, and then it fits if all of its words do.
pub fn fits(pattern: [u8], word: [u8]) -> Bool {
  claim result == agrees(pattern, word)

  if word.size != pattern.size { return false }
  for i, letter in pattern {
    if letter != blank and letter != word[i] { return false }
  }

  true
}

// Whether `text` can be written in a grid, with a letter in each square.
pub fn is_word(text: [u8]) -> Bool {
  claim result == every letter in text { 'A' <= letter <= 'Z' }

  text.all(letter => letter is 'A'..='Z')
}

test "a word needs the slot's length and its fixed letters" {
  expect fits("C.T", each("CAT", "COT")) and fits("...", "DOG")
  expect not fits("C.T", each("CA", "CATS", "BAT", "CAB", ""))
}

test "a narrow pattern fits a broad one, and not the reverse" {
  expect fits("C..", "C.T") and not fits("C.T", "C..")
}
