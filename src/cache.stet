// Every answer that the service has given in this run.
import ./pattern { agrees, fits, is_word }

// The answers' words are pooled, so one that an answer left out still counts if another has it.
pub type Cache { pub readonly answered: List<List<u8>>, pub readonly words: Set<List<u8>> }
  claim every word in @words { is_word(word) }

pub fn Cache.new() -> Cache { Cache { answered: [], words: Set() } }

// Whether the service has answered this pattern, or a broader one.
pub fn Cache.knows(self, wanted: [u8]) -> Bool {
  claim result == any asked in @answered { agrees(asked, wanted) }

  @answered.any(asked => fits(asked, wanted))
}

// Whether the service has given this word.
pub fn Cache.confirms(self, word: [u8]) -> Bool { @words.has(word) }

// Keeps the words that fit the pattern and can go in a grid. A service may well list others, such
// as "E-MAIL".
pub fn Cache.store(edit self, asked: [u8], words: [List<u8>]) {
  claim @answered == old @answered + [asked]

  // This answer now decides every word that fits its pattern, and no other.
  claim every word: List<u8> {
    @confirms(word)
      == if agrees(asked, word) {
        words.has(word) and is_word(word)
      } else {
        (old self).confirms(word)
      }
  }

  @answered.push(asked)
  @words.extend(words.filter(word => fits(asked, word) and is_word(word)))
}

// Whether an answer would have listed this word if the service had it, and none did.
pub spec fn Cache.denies(self, word: [u8]) -> Bool { @knows(word) and not @confirms(word) }

// Whether the answers show that no other words fit the pattern.
pub spec fn Cache.has_only(self, words: [List<u8>], wanted: [u8]) -> Bool {
  @knows(wanted) and every word in @words {
    if agrees(wanted, word) { words.has(word) }
  }
}

pub spec fn Cache.has_no_word_for(self, wanted: [u8]) -> Bool {
  @knows(wanted) and every word in @words { not agrees(wanted, word) }
}

// The words that fit a pattern, or none if only the service could say.
pub fn Cache.words_for(self, wanted: [u8]) -> List<List<u8>>? {
  claim (result is not none) == @knows(wanted)
  claim if result is some(words) {
    every word in words { agrees(wanted, word) and @confirms(word) }
  }

  // No word is lost, so an empty list means that the service has none.
  claim if result is some(words) { @has_only(words, wanted) }

  if not @knows(wanted) { return none }
  var found = List<List<u8>>()
  for word in @words {
    if fits(wanted, word) { found.push(word) }
  }

  found
}
