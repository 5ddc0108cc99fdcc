// The words that the setter doesn't want in a fill.
import ./grid { Grid, Slot }
import ./pattern { is_word }

// In capitals, like the words in a grid.
pub type Banned = Set<List<u8>>

// What one --ban is given, as in "cab,Cot".
pub type Words = Text
  where is_word_list(it), "must be words of the letters A to Z, with commas between them"

fn is_word_list(text: Str) -> Bool {
  split(text).all(word => not word.is_empty() and is_word(word))
}

fn split(list: Str) -> List<List<u8>> { list.bytes.upper_ascii().split(',').map(word => copy word) }

pub fn words_in(lists: [Words]) -> Banned {
  claim every word: List<u8> {
    result.has(word) == any list in lists { split(list).has(word) }
  }

  Set.of(lists.flat_map(list => split(list)))
}

// The first slot whose sketched entry is banned. One that has a blank isn't a word, so it can't be.
pub fn first_in(puzzle: Grid, banned: Banned) -> Slot? {
  try puzzle.slots.first_where(slot => banned.has(slot.read(puzzle.letters)))
}
