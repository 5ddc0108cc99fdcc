// From a sketch to a fill: looks up its patterns, searches, and checks what the search found.
part proofs/fill

import web
import ./ban { Banned }
import ./cache { Cache }
import ./cache_file { CacheFile, NotSaved }
import ./grid { Grid, Slot }
import ./history { Earlier }
import ./lookups { Limits, Stop, was_answered, is_listed }
import ./pattern { agrees, fits, is_word }
import ./search { has_dead_end }
import ./service { Service }
import ./supply { Supply, slots_lacking }

pub type Outcome =
  | filled(letters: List<u8>)
  // There was no search. The slots in `only_banned` have words, but all of those are banned.
  | lacks_words(wordless: List<Slot>, only_banned: List<Slot>, unanswered: List<Slot>)
  // How many times each slot ran out of words in the search, and whether the ban had taken any.
  | words_clash(dead_ends: List<Int>, ban_took_words: Bool)

// Whether the ban may be all that stands in the way of a fill, once every slot is answered.
pub fn Outcome.rests_on_ban(self) -> Bool {
  match self {
    :filled(_) => false
    :lacks_words(wordless, only_banned, _) => wordless.is_empty() and not only_banned.is_empty()
    :words_clash(_, ban_took_words) => ban_took_words
  }
}

pub data Attempt { outcome: Outcome, requests: Size, stop: Stop }

// The lookups come first. Every pattern that the search meets is a slot's own with more letters
// fixed, so the cache answers it, and taking a word back never wastes a request. The lookups know
// nothing of the ban, so it changes neither what's asked nor what's saved.
pub fn attempt(
  puzzle: Grid,
  banned: Banned,
  dictionary: Service,
  limits: Limits,
  earlier: Earlier,
  edit file: CacheFile?,
) -> Attempt {
  proved require earlier.ends.is_sorted()
  claim web.Http.send.calls.size <= limits.budget
  claim lookups.gather.calls.size <= 1

  // The lookups get all that earlier runs left, and the file to save to.
  claim before lookups.gather(_, _, _, recalled, saving_to) {
    identical(recalled, earlier) and (saving_to is none) == (old file is none)
  }

  // They're for the sketch's own patterns within the setter's limits, whatever is banned.
  claim before lookups.gather(_, wanted, allowed, _, _) {
    wanted == puzzle.slots.map(slot => slot.entry_in(puzzle.letters)) and identical(allowed, limits)
  }

  claim if lookups.gather failed NotSaved { .. } { fails NotSaved { .. } }

  // A fill keeps the sketch's own squares, has a capital in every blank, and has no entry twice.
  claim if succeeds and result.outcome is :filled(letters) { puzzle.is_completed_by(letters) }

  // Every entry is listed in the last answer on it.
  claim if succeeds and result.outcome is :filled(letters) {
    every slot in puzzle.slots { is_listed(earlier, slot.entry_in(letters)) }
  }

  // No entry is banned.
  claim if succeeds and result.outcome is :filled(letters) {
    every slot in puzzle.slots { not banned.has(slot.entry_in(letters)) }
  }

  // A slot is only said to have just banned words if that's all that the service lists for it.
  claim if succeeds and result.outcome is :lacks_words(_, only_banned, _) {
    every slot in only_banned {
      was_answered(earlier, slot.entry_in(puzzle.letters)) and every word: List<u8> {
        if is_word(word)
            and agrees(slot.entry_in(puzzle.letters), word)
            and is_listed(earlier, word) {
          banned.has(word)
        }
      }
    }
  }

  // The ban is only blamed if it has a word that the service lists, and that fits a slot.
  claim if succeeds and result.outcome.rests_on_ban() {
    any word in banned { is_listed(earlier, word) and fits_a_slot(puzzle, word) }
  }

  // A slot is only called wordless if the service answered a pattern that takes it in, and lists no
  // word for it.
  claim if succeeds and result.outcome is :lacks_words(wordless, _, _) {
    every slot in wordless {
      was_answered(earlier, slot.entry_in(puzzle.letters)) and every word: List<u8> {
        if is_word(word) and agrees(slot.entry_in(puzzle.letters), word) {
          not is_listed(earlier, word)
        }
      }
    }
  }

  // If everything was answered and there's no fill, then however the grid is completed without a
  // repeat, one of its entries is a word that the service was asked for, and doesn't list. Only an
  // outcome that rests on the ban may count a banned word too.
  claim if succeeds and result.stop is :all_answered and result.outcome is not :filled(_) {
    every letters: List<u8> {
      if puzzle.is_completed_by(letters) {
        any slot in puzzle.slots {
          entry = slot.entry_in(letters)
          (was_answered(earlier, entry) and not is_listed(earlier, entry))
            or (result.outcome.rests_on_ban() and banned.has(entry))
        }
      }
    }
  }

  // It only gives up if a slot is unanswered, and whenever there's no fill it has a slot to list.
  claim if succeeds {
    match result.outcome {
      :filled(_) => result.stop is :all_answered
      :words_clash(dead_ends, _) => result.stop is :all_answered
        and dead_ends.size == puzzle.slots.size
        and has_dead_end(dead_ends)
      :lacks_words(wordless, only_banned, unanswered) => {
        (result.stop is :all_answered) == (unanswered.size == 0)
          and wordless.size + only_banned.size + unanswered.size > 0
      }
    }
  }

  claim if succeeds { result.requests == Service.ask.calls.size }
  claim if succeeds and result.stop is :budget_spent { result.requests == limits.budget }

  patterns = puzzle.slots.map(slot => slot.read(puzzle.letters))
  gathered = lookups.gather(dictionary, patterns, limits, earlier, edit file)
  proof entries_agree(puzzle)

  Attempt {
    outcome: solve(puzzle, banned, gathered.cache),
    requests: gathered.requests,
    stop: gathered.stop,
  }
}

// It only searches if every slot has words to try.
fn solve(puzzle: Grid, banned: Banned, cache: Cache) -> Outcome {
  claim if result is :filled(letters) { is_valid(puzzle, banned, cache, letters) }
  claim if result is :lacks_words(wordless, _, _) {
    every slot in wordless { cache.has_only(slot.entry_in(puzzle.letters), _ => false) }
  }

  claim if result is :lacks_words(_, only_banned, _) {
    every slot in only_banned {
      cache.has_only(slot.entry_in(puzzle.letters), word => banned.has(word))
    }
  }

  claim if result.rests_on_ban() { takes_a_word(puzzle, banned, cache) }
  claim if result is :filled(letters) { puzzle.is_completed_by(letters) }
  claim if result is :words_clash(dead_ends, _) {
    dead_ends.size == puzzle.slots.size and has_dead_end(dead_ends)
  }

  claim if result is :lacks_words(wordless, only_banned, unanswered) {
    wordless.size + only_banned.size + unanswered.size > 0
  }

  claim (result is :lacks_words(_, _, unanswered) and unanswered.size > 0)
    == any slot in puzzle.slots { not cache.knows(slot.entry_in(puzzle.letters)) }

  // No slot that's known to have no words goes unlisted.
  claim every slot in puzzle.slots {
    if cache.words_for(slot.entry_in(puzzle.letters)) returns some([]) {
      result is :lacks_words(wordless, _, _) and wordless.has(slot)
    }
  }

  claim if result is :words_clash(_, _) | :lacks_words(_, _, []) {
    has_no_fill(puzzle, banned, cache, result.rests_on_ban())
  }

  supplies = supply.for_slots(puzzle, banned, cache)
  if supplies.any(each => each is :lacking(_)) {
    wordless = slots_lacking(:wordless, puzzle.slots, supplies)
    only_banned = slots_lacking(:only_banned, puzzle.slots, supplies)
    unanswered = slots_lacking(:unanswered, puzzle.slots, supplies)
    proof lacks_leave_no_fill(puzzle, banned, cache, wordless, only_banned)
    return :lacks_words(wordless, only_banned, unanswered)
  }

  search_in(supplies, puzzle, banned, cache)
}

// The search is only trusted to propose a fill, which is then checked.
fn search_in(take supplies: List<Supply>, puzzle: Grid, banned: Banned, cache: Cache) -> Outcome {
  proved require supply.are_shown_by(supplies, puzzle, banned, cache)
  proved require every each in supplies { each is :words(_, _) }
  claim match result {
    :filled(letters) => is_valid(puzzle, banned, cache, letters)
    :lacks_words(_, _, _) => false
    :words_clash(dead_ends, ban_took_words) => dead_ends.size == puzzle.slots.size
      and has_dead_end(dead_ends)
      and has_no_fill(puzzle, banned, cache, ban_took_words)
      and (not ban_took_words or takes_a_word(puzzle, banned, cache))
  }

  proof entries_agree(puzzle)
  ban_took_words = supplies.any(each => each is :words(_, true))
  candidates = supply.candidates_in(supplies)
  prove every index, slot in puzzle.slots {
    cache.has_only(
      slot.entry_in(puzzle.letters),
      word => candidates[index].listed.has(word) or (ban_took_words and banned.has(word)),
    )
  }

  match search.run(puzzle, candidates) {
    :impossible(dead_ends) => :words_clash(dead_ends, ban_took_words)
    :filled(letters) => {
      if not is_valid(puzzle, banned, cache, letters) { panic("the search made an invalid fill") }
      :filled(letters)
    }
  }
}

// A fill has one letter for each square, and its entries are read from those, so two that cross
// can't differ.
fn is_valid(puzzle: Grid, banned: Banned, cache: Cache, letters: [u8]) -> Bool {
  claim if result { puzzle.is_completed_by(letters) }

  fits(puzzle.letters, letters)
    and puzzle.slots.all(slot => cache.confirms(slot.read(letters)))
    and not puzzle.slots.any(slot => banned.has(slot.read(letters)))
    and grid.first_repeat(puzzle.slots.map(slot => slot.read(letters))) is none
}
