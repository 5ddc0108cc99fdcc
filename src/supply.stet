// What the answers and the ban leave each slot to be filled from.
import ./ban { Banned }
import ./cache { Cache }
import ./candidates { Candidates }
import ./grid { Grid, Slot }
import ./pattern { agrees }

pub type Lack = unanswered | wordless | only_banned

pub type Supply = lacking(Lack) | words(Candidates, ban_took_some: Bool)

// Whether the answers bear out this supply for a slot with this pattern.
spec fn Supply.is_shown_by(self, cache: Cache, banned: Banned, wanted: [u8]) -> Bool {
  (self is :lacking(:unanswered)) == not cache.knows(wanted)
    and (self is :lacking(:wordless)) == cache.has_only(wanted, _ => false)
    and match self {
      :lacking(:unanswered | :wordless) => true
      :lacking(:only_banned) =>
        cache.has_only(wanted, word => banned.has(word)) and has_banned_word(cache, banned, wanted)
      :words(left, true) => cache.has_only(
        wanted,
        word => left.listed.has(word) or banned.has(word),
      ) and has_banned_word(cache, banned, wanted)
      :words(left, false) => cache.has_only(wanted, word => left.listed.has(word))
    }
}

spec fn has_banned_word(cache: Cache, banned: Banned, wanted: [u8]) -> Bool {
  any word in banned { cache.confirms(word) and agrees(wanted, word) }
}

// Whether there's such a supply for each of the grid's slots, in their order.
pub spec fn are_shown_by(supplies: [Supply], puzzle: Grid, banned: Banned, cache: Cache) -> Bool {
  supplies.size == puzzle.slots.size and every index, slot in puzzle.slots {
    supplies[index].is_shown_by(cache, banned, slot.entry_in(puzzle.letters))
  }
}

pub fn for_slots(puzzle: Grid, banned: Banned, cache: Cache) -> List<Supply> {
  claim are_shown_by(result, puzzle, banned, cache)

  puzzle.slots.map(slot => for_pattern(slot.read(puzzle.letters), banned, cache))
}

fn for_pattern(wanted: [u8], banned: Banned, cache: Cache) -> Supply {
  proved require wanted.size > 0
  claim result.is_shown_by(cache, banned, wanted)

  var words = cache.words_for(wanted) else return :lacking(:unanswered)
  if words.is_empty() { return :lacking(:wordless) }

  count = words.size
  words.retain(word => not banned.has(word))
  if words.is_empty() { return :lacking(:only_banned) }
  :words(Candidates.of(wanted.size, words), ban_took_some: words.size < count)
}

pub fn slots_lacking(lack: Lack, slots: [Slot], supplies: [Supply]) -> List<Slot> {
  proved require supplies.size == slots.size
  claim every slot in result {
    any index in 0..slots.size { slots[index] == slot and supplies[index].is_lacking(lack) }
  }

  claim every index, slot in slots {
    if supplies[index].is_lacking(lack) { result.has(slot) }
  }

  var lacking = List<Slot>()
  for index, slot in slots {
    if supplies[index].is_lacking(lack) { lacking.push(slot) }
  }

  lacking
}

pub fn Supply.is_lacking(self, lack: Lack) -> Bool { self is :lacking(own) and own == lack }

// It takes the supplies, so that their words aren't copied.
pub fn candidates_in(take supplies: List<Supply>) -> List<Candidates> {
  proved require every supply in supplies { supply is :words(_, _) }
  claim result.size == (old supplies).size
  claim every index, supply in old supplies {
    supply is :words(left, _) and result[index].listed == left.listed
  }

  var candidates = List<Candidates>()
  for supply in take supplies {
    if take supply is :words(left, _) { candidates.push(left) }
  }

  candidates
}
