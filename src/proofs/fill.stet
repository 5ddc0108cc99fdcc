// The terms that fill's claims use, and the lemmas that prove them.
part of fill

spec fn fits_a_slot(puzzle: Grid, word: [u8]) -> Bool {
  any slot in puzzle.slots { agrees(slot.entry_in(puzzle.letters), word) }
}

// Whether a banned word would otherwise be a candidate for some slot.
spec fn takes_a_word(puzzle: Grid, banned: Banned, cache: Cache) -> Bool {
  any word in banned { cache.confirms(word) and fits_a_slot(puzzle, word) }
}

// Whether every way to complete the grid has an entry that the answers deny. If it `rests_on_ban`,
// one that's banned will do too.
spec fn has_no_fill(puzzle: Grid, banned: Banned, cache: Cache, rests_on_ban: Bool) -> Bool {
  every letters: List<u8> {
    if puzzle.is_completed_by(letters) {
      any slot in puzzle.slots {
        cache.denies(slot.entry_in(letters))
          or (rests_on_ban and banned.has(slot.entry_in(letters)))
      }
    }
  }
}

// However the grid is completed, each entry is all letters and fits its slot's pattern.
proof fn entries_agree(puzzle: Grid) {
  claim every letters: List<u8> {
    if puzzle.is_completed_by(letters) {
      every slot in puzzle.slots {
        agrees(slot.entry_in(puzzle.letters), slot.entry_in(letters))
          and every letter in slot.entry_in(letters) { 'A' <= letter <= 'Z' }
      }
    }
  }
}

// One slot that has no words, or only banned ones, is enough to leave no fill.
proof fn lacks_leave_no_fill(
  puzzle: Grid,
  banned: Banned,
  cache: Cache,
  wordless: [Slot],
  only_banned: [Slot],
) {
  require every slot in wordless {
    puzzle.slots.has(slot) and cache.has_only(slot.entry_in(puzzle.letters), _ => false)
  }

  require every slot in only_banned {
    puzzle.slots.has(slot)
      and cache.has_only(slot.entry_in(puzzle.letters), word => banned.has(word))
  }

  claim if wordless.size > 0 { has_no_fill(puzzle, banned, cache, false) }
  claim if only_banned.size > 0 { has_no_fill(puzzle, banned, cache, true) }

  entries_agree(puzzle)
  if wordless.size > 0 { prove puzzle.slots.has(wordless[0]) }
  if only_banned.size > 0 { prove puzzle.slots.has(only_banned[0]) }
}
