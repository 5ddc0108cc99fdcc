// Every answer that the service has given in this run.
import ./pattern { agrees, fits, is_word }

// All of the service's words for one pattern.
pub data Answer { asked: List<u8>, words: List<List<u8>> }

pub type Cache { pub readonly answers: List<Answer> }
  claim every answer in @answers {
    every word in answer.words { agrees(answer.asked, word) and is_word(word) }
  }

pub fn Cache.new() -> Cache { Cache { answers: [] } }

// Whether the service has answered this pattern, or a broader one.
pub fn Cache.knows(self, wanted: [u8]) -> Bool {
  claim result == any answer in @answers { agrees(answer.asked, wanted) }

  @answers.any(answer => fits(answer.asked, wanted))
}

// Whether the service has given this word.
pub fn Cache.confirms(self, word: [u8]) -> Bool {
  claim result == any answer in @answers { answer.words.has(word) }

  @answers.any(answer => fits(answer.asked, word) and answer.words.has(word))
}

// Keeps the words that fit the pattern and can go in a grid. A service may well list others, such
// as "E-MAIL".
pub fn Cache.store(edit self, asked: [u8], words: [List<u8>]) {
  claim @answers.size == old @answers.size + 1 and @answers[..@answers.size - 1] == old @answers
  claim @answers[@answers.size - 1].asked == asked
  claim @answers[@answers.size - 1].words
    == words.filter(word => fits(asked, word) and is_word(word))

  @answers.push(Answer { asked, words: words.filter(word => fits(asked, word) and is_word(word)) })
}

// Whether an answer would have listed this word, if the service had it.
pub spec fn Cache.denies(self, word: [u8]) -> Bool {
  any answer in @answers { agrees(answer.asked, word) and not answer.words.has(word) }
}

pub spec fn Cache.has_no_word_for(self, wanted: [u8]) -> Bool {
  any answer in @answers {
    agrees(answer.asked, wanted) and every word in answer.words { not agrees(wanted, word) }
  }
}

// Whether an answer shows that no other words fit the pattern.
pub spec fn Cache.has_only(self, words: [List<u8>], wanted: [u8]) -> Bool {
  any answer in @answers {
    agrees(answer.asked, wanted) and every word in answer.words {
      if agrees(wanted, word) { words.has(word) }
    }
  }
}

// The words that fit a pattern, or none if only the service could say.
pub fn Cache.words_for(self, wanted: [u8]) -> List<List<u8>>? {
  claim (result is not none) == @knows(wanted)
  claim if result is some(words) {
    every word in words { agrees(wanted, word) and @confirms(word) }
  }

  // No word is lost, so an empty list means that the service has none.
  claim if result is some(words) { @has_only(words, wanted) }

  answer = try @answers.first_where(answer => fits(answer.asked, wanted))
  answer.words.filter(word => fits(wanted, word))
}
