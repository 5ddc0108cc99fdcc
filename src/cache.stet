// The answers that a run goes by: the saved ones that are young enough, and then its own.
import ./pattern { agrees, fits, is_word }

// Of the answers whose pattern a word fits, the last to arrive decides whether it's a word.
// `answered` has their patterns in that order, and `last_listed` has the place there of the last
// one to list each word. A word that's withdrawn isn't removed, since looking for such words in
// each of a file's answers would slow every run.
pub type Cache { pub readonly answered: List<List<u8>>, last_listed: Map<List<u8>, Size> }
  claim every word, at in @last_listed {
    is_word(word) and at < @answered.size and agrees(@answered[at], word)
  }

pub fn Cache.new() -> Cache { Cache { answered: [], last_listed: Map() } }

// Whether the service has answered this pattern, or a broader one.
pub fn Cache.knows(self, wanted: [u8]) -> Bool {
  claim result == any asked in @answered { agrees(asked, wanted) }

  @answered.any(asked => fits(asked, wanted))
}

// Whether the service has given this word, and hasn't left it out since. `words_for` works that out
// too, by other code. This checks it, in its claims and in each fill, so don't merge the two.
pub fn Cache.confirms(self, word: [u8]) -> Bool {
  claim if result { is_word(word) }

  at = @last_listed.get(word) else return false
  not @answered[at + 1..].any(asked => fits(asked, word))
}

// Keeps the words that fit the pattern and can go in a grid. A service may well list others, such
// as "E-MAIL".
pub fn Cache.store(edit self, asked: [u8], words: [List<u8>]) {
  claim @answered == old @answered + [asked]

  // This answer now decides every word that fits its pattern, and no other.
  claim every word: List<u8> {
    @confirms(word)
      == if agrees(asked, word) {
        words.has(word) and is_word(word)
      } else {
        (old self).confirms(word)
      }
  }

  at = @answered.size
  @answered.push(asked)
  for word in words {
    if fits(asked, word) and is_word(word) { @last_listed[word] = at }
  }
}

// Whether an answer would have listed this word if the service had it, and the last of those
// didn't.
pub spec fn Cache.denies(self, word: [u8]) -> Bool { @knows(word) and not @confirms(word) }

// Whether the answers show that the only words that fit the pattern are those that pass the test.
pub spec fn Cache.has_only(self, wanted: [u8], passes: fn(List<u8>) -> Bool) -> Bool {
  @knows(wanted) and every word: List<u8> {
    if @confirms(word) and agrees(wanted, word) { passes(word) }
  }
}

// The words that fit a pattern, or none if only the service could say. It finds the last answer on
// each word without `confirms`, which is the check on it.
pub fn Cache.words_for(self, wanted: [u8]) -> List<List<u8>>? {
  claim (result is not none) == @knows(wanted)
  claim if result is some(words) {
    every word in words { agrees(wanted, word) and @confirms(word) }
  }

  // No word is lost, so an empty list means that the service has none.
  claim if result is some(words) { @has_only(wanted, word => words.has(word)) }

  if not @knows(wanted) { return none }

  // A file may have thousands of answers, and those of other lengths have no say.
  same_length = @answers_of_length(wanted.size)
  var found = List<List<u8>>()
  for word, listed_at in @last_listed {
    if fits(wanted, word) and @last_answer_on(word, same_length) == listed_at { found.push(word) }
  }

  found
}

fn Cache.answers_of_length(self, length: Size) -> List<Size> {
  claim @are_answers_of_length(result, length)

  var places = List<Size>()
  for at, asked in @answered {
    if asked.size == length { places.push(at) }
  }

  places
}

// Whether these places in `answered` are in order, and leave out no pattern of this length.
spec fn Cache.are_answers_of_length(self, places: [Size], length: Int) -> Bool {
  places.is_sorted()
    and (every at in places { at < @answered.size })
    and every at, asked in @answered { asked.size != length or places.has(at) }
}

// The place of the last answer whose pattern the word fits.
fn Cache.last_answer_on(self, word: [u8], same_length: [Size]) -> Size? {
  proved require @are_answers_of_length(same_length, word.size)
  claim if result is some(last) { last < @answered.size and agrees(@answered[last], word) }
  claim every at, asked in @answered {
    if agrees(asked, word) { result is some(last) and at <= last }
  }

  try same_length.last_where(at => fits(@answered[at], word))
}
