// The words that a slot could still take.

// A set of capitals, with a bit for each.
pub type LetterSet = u32
pub const any_letter: LetterSet = (1 << 26) - 1

fn bit_of(letter: u8) -> LetterSet { u32(1) << (letter - 'A') }

// The search spends its time scanning these words, so they're kept end to end in one list.
// `letters_at` has the letters that they have at each position.
pub type Candidates { joined: List<u8>, pub readonly letters_at: List<LetterSet> }

// Each word has to be `length` capitals.
pub fn Candidates.of(length: Size, words: [List<u8>]) -> Candidates {
  var candidates = Candidates { joined: [], letters_at: List.filled(length, u32(0)) }
  for word in words { candidates.add(word) }
  candidates
}

fn Candidates.add(edit self, word: [u8]) {
  require word.size == @letters_at.size

  @joined.extend(word)
  for at, letter in word { @letters_at[at] |= bit_of(letter) }
}

pub fn Candidates.count(self) -> Int { @joined.size / @letters_at.size }

pub fn Candidates.words(self) -> List<List<u8>> {
  @joined.chunks(@letters_at.size).map(word => copy word)
}

// The words, without copying them.
pub fn Candidates.iter(self) -> ListParts<u8> { @joined.chunks(@letters_at.size) }

// How many of the words have each letter, from A to Z, at this position.
pub fn Candidates.tally(self, at: Size) -> [Int; 26] {
  var counts = [0; 26]
  for word in @joined.chunks(@letters_at.size) { counts[word[at] - 'A'] += 1 }
  counts
}

// The words that have one of the allowed letters at every position.
pub fn Candidates.within(self, allowed: [LetterSet]) -> Candidates {
  var kept = Candidates.of(allowed.size, [])
  for word in @joined.chunks(allowed.size) {
    if is_allowed(word, allowed) { kept.add(word) }
  }

  kept
}

fn is_allowed(word: [u8], allowed: [LetterSet]) -> Bool {
  for at, letter in word {
    if (allowed[at] & bit_of(letter)) == 0 { return false }
  }

  true
}
