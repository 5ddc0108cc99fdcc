// From a sketch to a fill: looks up its patterns, searches, and checks what the search found.
import web
import ./cache { Cache }
import ./candidates { Candidates }
import ./grid { Grid, Slot }
import ./lookups { Limits, Stop }
import ./pattern { agrees, fits, is_word }
import ./search
import ./service { Service }

pub type Outcome =
  | filled(letters: List<u8>)
  | lacks_words(wordless: List<Slot>, unanswered: List<Slot>)  // so there was no search
  | words_clash(dead_ends: List<Int>)  // how many times each slot ran out of words in the search

pub data Attempt { outcome: Outcome, requests: Size, stop: Stop }

// The lookups come first. Every pattern that the search meets is a slot's own with more letters
// fixed, so the cache answers it, and taking a word back never wastes a request.
pub fn attempt(puzzle: Grid, dictionary: Service, limits: Limits) -> Attempt {
  claim web.Http.send.calls.size <= limits.budget

  // Every entry is a word that the service sent, and the sketch's own squares haven't changed.
  claim if succeeds and result.outcome is :filled(letters) {
    agrees(puzzle.letters, letters) and every slot in puzzle.slots {
      any Service.ask(_, _) returned reply {
        reply is :words(words) and words.has(slot.read(letters))
      }
    }
  }

  // No two entries are the same word.
  claim if succeeds and result.outcome is :filled(letters) {
    every later in 0..puzzle.slots.size {
      every earlier in 0..later {
        puzzle.slots[earlier].read(letters) != puzzle.slots[later].read(letters)
      }
    }
  }

  // A slot is only called wordless if the service answered a pattern that takes it in, and sent no
  // word for it.
  claim if succeeds and result.outcome is :lacks_words(wordless, _) {
    every slot in wordless {
      any Service.ask(_, asked) returned reply {
        agrees(asked, slot.read(puzzle.letters))
          and reply is :words(words)
          and every word in words {
            not (is_word(word) and agrees(slot.read(puzzle.letters), word))
          }
      }
    }
  }

  patterns = puzzle.slots.map(slot => slot.read(puzzle.letters))
  gathered = lookups.gather(dictionary, patterns, limits)
  Attempt {
    outcome: solve(puzzle, gathered.cache),
    requests: gathered.requests,
    stop: gathered.stop,
  }
}

fn solve(puzzle: Grid, cache: Cache) -> Outcome {
  claim if result is :filled(letters) { is_valid(puzzle, cache, letters) }
  claim if result is :lacks_words(wordless, _) {
    every slot in wordless { cache.has_no_word_for(slot.read(puzzle.letters)) }
  }

  var candidates = List<Candidates>(), wordless = List<Slot>(), unanswered = List<Slot>()
  for slot in puzzle.slots {
    match cache.words_for(slot.read(puzzle.letters)) {
      none => unanswered.push(slot)
      some([]) => wordless.push(slot)
      some(words) => candidates.push(Candidates.of(slot.squares.size, words))
    }
  }

  if candidates.size < puzzle.slots.size { return :lacks_words(wordless, unanswered) }
  match search.run(puzzle, candidates) {
    :impossible(dead_ends) => :words_clash(dead_ends)
    :filled(letters) => {
      if not is_valid(puzzle, cache, letters) { panic("the search made an invalid fill") }
      :filled(letters)
    }
  }
}

// A fill has one letter for each square, and its entries are read from those, so two that cross
// can't differ.
fn is_valid(puzzle: Grid, cache: Cache, letters: [u8]) -> Bool {
  fits(puzzle.letters, letters)
    and puzzle.slots.all(slot => cache.confirms(slot.read(letters)))
    and grid.first_repeat(puzzle.slots.map(slot => slot.read(letters))) is none
}
