// The words that a slot could still take.
import ./pattern { is_word }

// A set of capitals, with a bit for each.
pub type LetterSet = u32
pub const any_letter: LetterSet = (1 << 26) - 1

fn bit_of(letter: u8) -> LetterSet {
  proved require 'A' <= letter <= 'Z'
  claim never panics

  u32(1) << (letter - 'A')
}

pub spec fn has_letter(set: LetterSet, letter: u8) -> Bool {
  'A' <= letter <= 'Z' and (set & bit_of(letter)) != 0
}

// Whether the word has one of the allowed letters at every position.
pub spec fn is_within(word: [u8], allowed: [LetterSet]) -> Bool {
  word.size == allowed.size and every at, letter in word { has_letter(allowed[at], letter) }
}

// The search spends its time scanning these words, so they're kept end to end in one list.
// `letters_at` has the letters that they have at each position. Claims read them from `listed`.
pub type Candidates {
  joined: List<u8>,
  pub readonly letters_at: List<LetterSet>,
  pub readonly listed: ProofOnly<List<List<u8>>>,
}
  claim @letters_at.size > 0 and @joined.size == @listed.size * @letters_at.size
  claim @joined == @listed.flat_map(word => word)
  claim every word in @listed { is_within(word, @letters_at) }

pub fn Candidates.of(length: Size, words: [List<u8>]) -> Candidates {
  proved require length > 0 and every word in words { word.size == length and is_word(word) }
  claim result.listed == words and result.letters_at.size == length

  letters_at = List.filled(length, u32(0))
  var candidates = Candidates { joined: [], letters_at, listed: proof_only([]) }
  for word in words { candidates.add(word) }

  candidates
}

fn Candidates.add(edit self, word: [u8]) {
  require word.size == @letters_at.size
  proved require every letter in word { 'A' <= letter <= 'Z' }
  claim @listed == old @listed + [word] and @letters_at.size == old @letters_at.size

  @joined.extend(word)
  for at, letter in word { @letters_at[at] |= bit_of(letter) }

  @listed = proof_only(@listed + [word])
}

pub fn Candidates.count(self) -> Int {
  claim result == @listed.size

  @joined.size / @letters_at.size
}

pub fn Candidates.is_just(self, word: [u8]) -> Bool {
  claim result == (@listed == [word])

  @count() == 1 and @joined == word
}

pub fn Candidates.words(self) -> List<List<u8>> {
  claim result == @listed

  @iter().map(word => copy word)
}

// The words, without copying them.
pub fn Candidates.iter(self) -> ListParts<u8> {
  claim result.remaining() == @listed

  proof pieces_of_one_size(@listed, @letters_at.size)
  @joined.chunks(@letters_at.size)
}

proof fn pieces_of_one_size(words: [List<u8>], length: Int) {
  require every word in words { word.size == length }
  claim words.flat_map(word => word).size == words.size * length
  claim every i, word in words {
    0 <= i * length <= (i + 1) * length <= words.flat_map(each => each).size
      and word == words.flat_map(each => each)[i * length..i * length + length]
  }

  if words.size > 0 { pieces_of_one_size(words[..words.size - 1], length) }
}

// How many of the words have each letter, from A to Z, at this position.
pub fn Candidates.tally(self, at: Size) -> [Int; 26] {
  var counts = [0; 26]
  for word in @joined.chunks(@letters_at.size) { counts[word[at] - 'A'] += 1 }
  counts
}

// The words that have one of the allowed letters at every position.
pub fn Candidates.within(self, allowed: [LetterSet]) -> Candidates {
  proved require allowed.size == @letters_at.size
  claim result.letters_at.size == @letters_at.size
  claim result.listed == @listed.filter(word => is_within(word, allowed))

  var kept = Candidates.of(allowed.size, [])
  for word in @iter() {
    invariant every left in _rest.remaining() { @listed.has(left) }
    invariant kept.listed + _rest.remaining().filter(each => is_within(each, allowed))
      == @listed.filter(each => is_within(each, allowed))

    if is_allowed(word, allowed) { kept.add(word) }
  }

  kept
}

fn is_allowed(word: [u8], allowed: [LetterSet]) -> Bool {
  proved require word.size == allowed.size and every letter in word { 'A' <= letter <= 'Z' }
  claim result == is_within(word, allowed)

  for at, letter in word {
    if (allowed[at] & bit_of(letter)) == 0 { return false }
  }

  true
}
