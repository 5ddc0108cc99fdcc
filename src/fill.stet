// From a sketch to a fill: looks up its patterns, searches, and checks what the search found.
import web
import ./ban { Banned }
import ./cache { Cache }
import ./cache_file { CacheFile, NotSaved }
import ./candidates { Candidates }
import ./grid { Grid, Slot }
import ./history { Earlier }
import ./lookups { Limits, Stop, was_answered, is_listed }
import ./pattern { agrees, fits, is_word }
import ./search { has_dead_end }
import ./service { Service }

pub type Outcome =
  | filled(letters: List<u8>)
  // There was no search. The slots in `only_banned` have words, but all of those are banned.
  | lacks_words(wordless: List<Slot>, only_banned: List<Slot>, unanswered: List<Slot>)
  // How many times each slot ran out of words in the search, and whether the ban had taken any.
  | words_clash(dead_ends: List<Int>, ban_took_words: Bool)

// Whether the ban may be all that stands in the way of a fill, once every slot is answered.
pub fn Outcome.rests_on_ban(self) -> Bool {
  match self {
    :filled(_) => false
    :lacks_words(wordless, only_banned, _) => wordless.is_empty() and not only_banned.is_empty()
    :words_clash(_, ban_took_words) => ban_took_words
  }
}

pub data Attempt { outcome: Outcome, requests: Size, stop: Stop }

// The lookups come first. Every pattern that the search meets is a slot's own with more letters
// fixed, so the cache answers it, and taking a word back never wastes a request. The lookups know
// nothing of the ban, so it changes neither what's asked nor what's saved.
pub fn attempt(
  puzzle: Grid,
  banned: Banned,
  dictionary: Service,
  limits: Limits,
  earlier: Earlier,
  edit file: CacheFile?,
) -> Attempt {
  proved require earlier.ends.is_sorted()
  claim web.Http.send.calls.size <= limits.budget
  claim lookups.gather.calls.size <= 1

  // The lookups get all that earlier runs left, and the file to save to.
  claim before lookups.gather(_, _, _, recalled, saving_to) {
    identical(recalled, earlier) and (saving_to is none) == (old file is none)
  }

  // They're for the sketch's own patterns within the setter's limits, whatever is banned.
  claim before lookups.gather(_, wanted, allowed, _, _) {
    wanted == puzzle.slots.map(slot => slot.entry_in(puzzle.letters)) and identical(allowed, limits)
  }

  claim if lookups.gather failed NotSaved { .. } { fails NotSaved { .. } }

  // Every entry is listed in the last answer on it, and the sketch's own squares haven't changed.
  claim if succeeds and result.outcome is :filled(letters) {
    agrees(puzzle.letters, letters)
      and every slot in puzzle.slots { is_listed(earlier, slot.read(letters)) }
  }

  // No two entries are the same word.
  claim if succeeds and result.outcome is :filled(letters) {
    every later in 0..puzzle.slots.size {
      every first in 0..later {
        puzzle.slots[first].read(letters) != puzzle.slots[later].read(letters)
      }
    }
  }

  // No entry is banned.
  claim if succeeds and result.outcome is :filled(letters) {
    every slot in puzzle.slots { not banned.has(slot.entry_in(letters)) }
  }

  // A slot is only said to have just banned words if that's all that the service lists for it.
  claim if succeeds and result.outcome is :lacks_words(_, only_banned, _) {
    every slot in only_banned {
      was_answered(earlier, slot.entry_in(puzzle.letters)) and every word: List<u8> {
        if is_word(word)
            and agrees(slot.entry_in(puzzle.letters), word)
            and is_listed(earlier, word) {
          banned.has(word)
        }
      }
    }
  }

  // The ban is only blamed if it has a word that the service lists, and that fits a slot.
  claim if succeeds and result.outcome.rests_on_ban() {
    any word in banned { is_listed(earlier, word) and fits_a_slot(puzzle, word) }
  }

  // A slot is only called wordless if the service answered a pattern that takes it in, and lists no
  // word for it.
  claim if succeeds and result.outcome is :lacks_words(wordless, _, _) {
    every slot in wordless {
      was_answered(earlier, slot.read(puzzle.letters)) and every word: List<u8> {
        if is_word(word) and agrees(slot.read(puzzle.letters), word) {
          not is_listed(earlier, word)
        }
      }
    }
  }

  // No square is left blank, and none becomes a block.
  claim if succeeds and result.outcome is :filled(letters) { puzzle.is_completed_by(letters) }

  // If everything was answered and there's no fill, then however the grid is completed without a
  // repeat, one of its entries is a word that the service was asked for, and doesn't list. Only an
  // outcome that rests on the ban may count a banned word too.
  claim if succeeds and result.stop is :all_answered and result.outcome is not :filled(_) {
    every letters: List<u8> {
      if puzzle.is_completed_by(letters) {
        any slot in puzzle.slots {
          entry = slot.entry_in(letters)
          (was_answered(earlier, entry) and not is_listed(earlier, entry))
            or (result.outcome.rests_on_ban() and banned.has(entry))
        }
      }
    }
  }

  // It only gives up if a slot is unanswered, and whenever there's no fill it has a slot to list.
  claim if succeeds {
    match result.outcome {
      :filled(_) => result.stop is :all_answered
      :words_clash(dead_ends, _) => result.stop is :all_answered
        and dead_ends.size == puzzle.slots.size
        and has_dead_end(dead_ends)
      :lacks_words(wordless, only_banned, unanswered) => {
        (result.stop is :all_answered) == (unanswered.size == 0)
          and wordless.size + only_banned.size + unanswered.size > 0
      }
    }
  }

  claim if succeeds { result.requests == Service.ask.calls.size }
  claim if succeeds and result.stop is :budget_spent { result.requests == limits.budget }

  patterns = puzzle.slots.map(slot => slot.read(puzzle.letters))
  gathered = lookups.gather(dictionary, patterns, limits, earlier, edit file)
  proof entries_agree(puzzle)

  Attempt {
    outcome: solve(puzzle, banned, gathered.cache),
    requests: gathered.requests,
    stop: gathered.stop,
  }
}

spec fn fits_a_slot(puzzle: Grid, word: [u8]) -> Bool {
  any slot in puzzle.slots { agrees(slot.entry_in(puzzle.letters), word) }
}

fn solve(puzzle: Grid, banned: Banned, cache: Cache) -> Outcome {
  claim if result is :filled(letters) { is_valid(puzzle, banned, cache, letters) }
  claim if result is :lacks_words(wordless, _, _) {
    every slot in wordless { cache.has_no_word_for(slot.read(puzzle.letters)) }
  }

  claim if result is :lacks_words(_, only_banned, _) {
    every slot in only_banned {
      has_only_or_banned(cache, banned, [], slot.entry_in(puzzle.letters))
    }
  }

  claim if result.rests_on_ban() { takes_a_word(puzzle, banned, cache) }
  claim if result is :filled(letters) { puzzle.is_completed_by(letters) }
  claim if result is :words_clash(dead_ends, _) {
    dead_ends.size == puzzle.slots.size and has_dead_end(dead_ends)
  }

  claim if result is :lacks_words(wordless, only_banned, unanswered) {
    wordless.size + only_banned.size + unanswered.size > 0
  }

  claim (result is :lacks_words(_, _, unanswered) and unanswered.size > 0)
    == any slot in puzzle.slots { not cache.knows(slot.read(puzzle.letters)) }

  // No slot that's known to have no words goes unlisted.
  claim every slot in puzzle.slots {
    if cache.words_for(slot.read(puzzle.letters)) returns some([]) {
      result is :lacks_words(wordless, _, _) and wordless.has(slot)
    }
  }

  claim if result is :words_clash(_, _) | :lacks_words(_, _, []) {
    every letters: List<u8> {
      if puzzle.is_completed_by(letters) {
        any slot in puzzle.slots {
          cache.denies(slot.entry_in(letters))
            or (result.rests_on_ban() and banned.has(slot.entry_in(letters)))
        }
      }
    }
  }

  var candidates = List<Candidates>(), wordless = List<Slot>(), unanswered = List<Slot>()
  var only_banned = List<Slot>(), ban_took_words = false
  for done, slot in puzzle.slots {
    invariant candidates.size + wordless.size + only_banned.size + unanswered.size == done
    invariant every each in wordless {
      puzzle.slots.has(each) and cache.has_no_word_for(each.read(puzzle.letters))
    }

    invariant every each in only_banned {
      puzzle.slots.has(each)
        and has_only_or_banned(cache, banned, [], each.entry_in(puzzle.letters))
    }

    invariant if ban_took_words {
      takes_a_word(puzzle, banned, cache)
    } else {
      only_banned.size == 0
    }

    invariant every each in puzzle.slots[..done] {
      if cache.words_for(each.read(puzzle.letters)) returns some([]) { wordless.has(each) }
    }

    invariant (unanswered.size > 0)
      == any i in 0..done { not cache.knows(puzzle.slots[i].read(puzzle.letters)) }
    invariant if candidates.size == done {
      every i in 0..done {
        wanted = puzzle.slots[i].entry_in(puzzle.letters)
        has_only_or_banned(cache, banned, candidates[i].listed, wanted)
          and (ban_took_words or cache.has_only(candidates[i].listed, wanted))
      }
    }

    match cache.words_for(slot.read(puzzle.letters)) {
      none => unanswered.push(slot)
      some([]) => wordless.push(slot)
      some(words) => {
        count = words.size
        var allowed = take words
        allowed.retain(word => not banned.has(word))
        if allowed.size < count { ban_took_words = true }
        if allowed.is_empty() {
          only_banned.push(slot)
        } else {
          candidates.push(Candidates.of(slot.squares.size, allowed))
        }
      }
    }
  }

  proof entries_agree(puzzle)
  prove every slot in wordless {
    every letters: List<u8> {
      if puzzle.is_completed_by(letters) { cache.denies(slot.entry_in(letters)) }
    }
  } by {
    prove cache.has_no_word_for(slot.entry_in(puzzle.letters))
  }

  prove every slot in only_banned {
    every letters: List<u8> {
      if puzzle.is_completed_by(letters) {
        cache.denies(slot.entry_in(letters)) or banned.has(slot.entry_in(letters))
      }
    }
  } by {
    prove has_only_or_banned(cache, banned, [], slot.entry_in(puzzle.letters))
  }

  prove if only_banned.size > 0 {
    every letters: List<u8> {
      if puzzle.is_completed_by(letters) {
        any slot in puzzle.slots {
          cache.denies(slot.entry_in(letters)) or banned.has(slot.entry_in(letters))
        }
      }
    }
  } by {
    prove puzzle.slots.has(only_banned[0])
  }

  if candidates.size < puzzle.slots.size { return :lacks_words(wordless, only_banned, unanswered) }
  match search.run(puzzle, candidates) {
    :impossible(dead_ends) => :words_clash(dead_ends, ban_took_words)
    :filled(letters) => {
      if not is_valid(puzzle, banned, cache, letters) { panic("the search made an invalid fill") }
      :filled(letters)
    }
  }
}

// Whether the answers show that any other word that fits the pattern is banned.
spec fn has_only_or_banned(cache: Cache, banned: Banned, words: [List<u8>], wanted: [u8]) -> Bool {
  cache.knows(wanted) and every word: List<u8> {
    if cache.confirms(word) and agrees(wanted, word) { words.has(word) or banned.has(word) }
  }
}

spec fn takes_a_word(puzzle: Grid, banned: Banned, cache: Cache) -> Bool {
  any word in banned { cache.confirms(word) and fits_a_slot(puzzle, word) }
}

proof fn entries_agree(puzzle: Grid) {
  claim every letters: List<u8> {
    if puzzle.is_completed_by(letters) {
      every slot in puzzle.slots {
        agrees(slot.entry_in(puzzle.letters), slot.entry_in(letters))
          and every letter in slot.entry_in(letters) { 'A' <= letter <= 'Z' }
      }
    }
  }
}

// A fill has one letter for each square, and its entries are read from those, so two that cross
// can't differ.
fn is_valid(puzzle: Grid, banned: Banned, cache: Cache, letters: [u8]) -> Bool {
  claim if result { puzzle.is_completed_by(letters) }

  fits(puzzle.letters, letters)
    and puzzle.slots.all(slot => cache.confirms(slot.read(letters)))
    and not puzzle.slots.any(slot => banned.has(slot.read(letters)))
    and grid.first_repeat(puzzle.slots.map(slot => slot.read(letters))) is none
}
