// From a sketch to a fill: looks up its patterns, searches, and checks what the search found.
import web
import ./cache { Cache }
import ./cache_file { CacheFile, NotSaved }
import ./candidates { Candidates }
import ./grid { Grid, Slot }
import ./history { Earlier }
import ./lookups { Limits, Stop, was_answered, was_sent }
import ./pattern { agrees, fits, is_word }
import ./search { has_dead_end }
import ./service { Service }

pub type Outcome =
  | filled(letters: List<u8>)
  | lacks_words(wordless: List<Slot>, unanswered: List<Slot>)  // so there was no search
  | words_clash(dead_ends: List<Int>)  // how many times each slot ran out of words in the search

pub data Attempt { outcome: Outcome, requests: Size, stop: Stop }

// The lookups come first. Every pattern that the search meets is a slot's own with more letters
// fixed, so the cache answers it, and taking a word back never wastes a request.
pub fn attempt(
  puzzle: Grid,
  dictionary: Service,
  limits: Limits,
  earlier: Earlier,
  edit file: CacheFile?,
) -> Attempt {
  proved require earlier.ends.is_sorted()
  claim web.Http.send.calls.size <= limits.budget
  claim lookups.gather.calls.size <= 1

  // The lookups get all that earlier runs left, and the file to save to.
  claim before lookups.gather(_, _, _, recalled, saving_to) {
    identical(recalled, earlier) and (saving_to is none) == (old file is none)
  }

  claim if lookups.gather failed NotSaved { .. } { fails NotSaved { .. } }

  // Every entry is a word that the service sent, and the sketch's own squares haven't changed.
  claim if succeeds and result.outcome is :filled(letters) {
    agrees(puzzle.letters, letters)
      and every slot in puzzle.slots { was_sent(earlier, slot.read(letters)) }
  }

  // No two entries are the same word.
  claim if succeeds and result.outcome is :filled(letters) {
    every later in 0..puzzle.slots.size {
      every first in 0..later {
        puzzle.slots[first].read(letters) != puzzle.slots[later].read(letters)
      }
    }
  }

  // A slot is only called wordless if the service answered a pattern that takes it in, and sent no
  // word for it in any answer.
  claim if succeeds and result.outcome is :lacks_words(wordless, _) {
    every slot in wordless {
      was_answered(earlier, slot.read(puzzle.letters)) and every word: List<u8> {
        if is_word(word) and agrees(slot.read(puzzle.letters), word) { not was_sent(earlier, word) }
      }
    }
  }

  // No square is left blank, and none becomes a block.
  claim if succeeds and result.outcome is :filled(letters) { puzzle.is_completed_by(letters) }

  // If everything was answered and there's no fill, then however the grid is completed without a
  // repeat, one of its entries is a word that the service was asked for, and never sent.
  claim if succeeds and result.stop is :all_answered and result.outcome is not :filled(_) {
    every letters: List<u8> {
      if puzzle.is_completed_by(letters) {
        any slot in puzzle.slots {
          was_answered(earlier, slot.entry_in(letters))
            and not was_sent(earlier, slot.entry_in(letters))
        }
      }
    }
  }

  // It only gives up if a slot is unanswered, and whenever there's no fill it has a slot to list.
  claim if succeeds {
    match result.outcome {
      :filled(_) => result.stop is :all_answered
      :words_clash(dead_ends) => result.stop is :all_answered
        and dead_ends.size == puzzle.slots.size
        and has_dead_end(dead_ends)
      :lacks_words(wordless, unanswered) => (result.stop is :all_answered) == (unanswered.size == 0)
        and wordless.size + unanswered.size > 0
    }
  }

  claim if succeeds { result.requests == Service.ask.calls.size }
  claim if succeeds and result.stop is :budget_spent { result.requests == limits.budget }

  patterns = puzzle.slots.map(slot => slot.read(puzzle.letters))
  gathered = lookups.gather(dictionary, patterns, limits, earlier, edit file)
  proof entries_agree(puzzle)

  Attempt {
    outcome: solve(puzzle, gathered.cache),
    requests: gathered.requests,
    stop: gathered.stop,
  }
}

fn solve(puzzle: Grid, cache: Cache) -> Outcome {
  claim if result is :filled(letters) { is_valid(puzzle, cache, letters) }
  claim if result is :lacks_words(wordless, _) {
    every slot in wordless { cache.has_no_word_for(slot.read(puzzle.letters)) }
  }

  claim if result is :filled(letters) { puzzle.is_completed_by(letters) }
  claim if result is :words_clash(dead_ends) {
    dead_ends.size == puzzle.slots.size and has_dead_end(dead_ends)
  }

  claim if result is :lacks_words(wordless, unanswered) { wordless.size + unanswered.size > 0 }
  claim (result is :lacks_words(_, unanswered) and unanswered.size > 0)
    == any slot in puzzle.slots { not cache.knows(slot.read(puzzle.letters)) }

  // No slot that's known to have no words goes unlisted.
  claim every slot in puzzle.slots {
    if cache.words_for(slot.read(puzzle.letters)) returns some([]) {
      result is :lacks_words(wordless, _) and wordless.has(slot)
    }
  }

  claim if result is :words_clash(_) | :lacks_words(_, []) {
    every letters: List<u8> {
      if puzzle.is_completed_by(letters) {
        any slot in puzzle.slots { cache.denies(slot.entry_in(letters)) }
      }
    }
  }

  var candidates = List<Candidates>(), wordless = List<Slot>(), unanswered = List<Slot>()
  for done, slot in puzzle.slots {
    invariant candidates.size + wordless.size + unanswered.size == done
    invariant every each in wordless {
      puzzle.slots.has(each) and cache.has_no_word_for(each.read(puzzle.letters))
    }

    invariant every each in puzzle.slots[..done] {
      if cache.words_for(each.read(puzzle.letters)) returns some([]) { wordless.has(each) }
    }

    invariant (unanswered.size > 0)
      == any i in 0..done { not cache.knows(puzzle.slots[i].read(puzzle.letters)) }
    invariant if candidates.size == done {
      every i in 0..done {
        cache.has_only(candidates[i].listed, puzzle.slots[i].entry_in(puzzle.letters))
      }
    }

    match cache.words_for(slot.read(puzzle.letters)) {
      none => unanswered.push(slot)
      some([]) => wordless.push(slot)
      some(words) => candidates.push(Candidates.of(slot.squares.size, words))
    }
  }

  proof entries_agree(puzzle)
  prove every slot in wordless {
    every letters: List<u8> {
      if puzzle.is_completed_by(letters) { cache.denies(slot.entry_in(letters)) }
    }
  } by {
    prove cache.has_no_word_for(slot.entry_in(puzzle.letters))
  }

  if candidates.size < puzzle.slots.size { return :lacks_words(wordless, unanswered) }
  match search.run(puzzle, candidates) {
    :impossible(dead_ends) => :words_clash(dead_ends)
    :filled(letters) => {
      if not is_valid(puzzle, cache, letters) { panic("the search made an invalid fill") }
      :filled(letters)
    }
  }
}

proof fn entries_agree(puzzle: Grid) {
  claim every letters: List<u8> {
    if puzzle.is_completed_by(letters) {
      every slot in puzzle.slots {
        agrees(slot.entry_in(puzzle.letters), slot.entry_in(letters))
          and every letter in slot.entry_in(letters) { 'A' <= letter <= 'Z' }
      }
    }
  }
}

// A fill has one letter for each square, and its entries are read from those, so two that cross
// can't differ.
fn is_valid(puzzle: Grid, cache: Cache, letters: [u8]) -> Bool {
  claim if result { puzzle.is_completed_by(letters) }

  fits(puzzle.letters, letters)
    and puzzle.slots.all(slot => cache.confirms(slot.read(letters)))
    and grid.first_repeat(puzzle.slots.map(slot => slot.read(letters))) is none
}
