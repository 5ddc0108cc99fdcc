// Sets a different word aside for every slot, to show that there are enough to go round.
//
// Twenty slots that share nineteen words can't be filled, but backtracking would try every order of
// the words to find that out. Here it shows at once, as a slot that can't be given a word.
import ./candidates { Candidates }

// Each of these is the inverse of the other.
pub type Matching {
  pub readonly word_of: Map<Size, List<u8>>,
  pub readonly slot_of: Map<List<u8>, Size>,
}
  claim every slot, word in @word_of { @slot_of.get(word) == slot }
  claim every word, slot in @slot_of { @word_of.get(slot) == word }

pub fn Matching.new() -> Matching { Matching { word_of: Map(), slot_of: Map() } }

pub fn Matching.holder_of(self, word: [u8]) -> Size? { try @slot_of.get(word) }

// Gives the slot one of its candidates in place of any word that it has, moving other slots on to
// other candidates of theirs to make room. If that can't be done, it changes nothing, and returns a
// crowd of slots that have fewer words between them than they need.
pub fn Matching.assign(
  edit self,
  slot: Size,
  candidates_of: fn(Size) -> read Candidates,
) -> List<Size>? {
  // However the slots are given different words, one of the crowd gets a word that isn't its own.
  claim if result is some(crowd) {
    identical(self, old self) and every words: List<List<u8>> {
      if words.all_distinct(word => word) {
        any member in crowd {
          member >= words.size or not candidates_of(member).listed.has(words[member])
        }
      }
    }
  }

  claim if result is none {
    @word_of.has(slot) and every other, _ in (old self).word_of { @word_of.has(other) }
  }

  claim if result is none {
    every other, word in @word_of {
      candidates_of(other).listed.has(word)
        or (other != slot and (old self).word_of.get(other) == word)
    }
  }

  // The slots that were asked to move, in order, and which slot wants the word of each.
  var wanted_by = Map.of_pairs([(slot, slot)]), next = 0
  while next < wanted_by.size {
    invariant 0 <= next <= wanted_by.size and @is_chain(wanted_by, slot)
    invariant every holder, wanter in wanted_by {
      holder == slot
        or (@word_of.get(holder) is some(held) and candidates_of(wanter).listed.has(held))
    }

    invariant every i in 0..next {
      every word in candidates_of(wanted_by.key_at(i)).listed { @is_held_in(wanted_by, slot, word) }
    }

    mover = wanted_by.key_at(next)
    candidates = candidates_of(mover)
    spec words = candidates.listed
    spec var seen = 0
    for word in candidates.iter() {
      invariant 0 <= seen <= words.size and _rest.remaining() == words[seen..]
      invariant next < wanted_by.size and wanted_by.key_at(next) == mover
      invariant @is_chain(wanted_by, slot)
      invariant every holder, wanter in wanted_by {
        holder == slot
          or (@word_of.get(holder) is some(held) and candidates_of(wanter).listed.has(held))
      }

      invariant every i in 0..next {
        every each in candidates_of(wanted_by.key_at(i)).listed {
          @is_held_in(wanted_by, slot, each)
        }
      }

      invariant every i in 0..seen { @is_held_in(wanted_by, slot, words[i]) }

      if @holder_of(word) is some(holder) and holder != slot {
        _ = wanted_by.get_or_insert(holder, mover)
      } else {
        @pass_along(mover, word, wanted_by, last: slot)
        return none
      }

      spec seen += 1
    }

    next += 1
  }

  crowd = wanted_by.keys()
  prove every words: List<List<u8>> {
    if every member in crowd {
      member < words.size and candidates_of(member).listed.has(words[member])
    } {
      not words.all_distinct(word => word)
    }
  } by {
    too_few_words(self, wanted_by, slot, words)
  }

  crowd
}

// Whether `last` comes first, and each other slot has a word that an earlier one wants.
spec fn Matching.is_chain(self, wanted_by: Map<Size, Size>, last: Size) -> Bool {
  wanted_by.position(last) == 0 and every holder, wanter in wanted_by {
    holder == last
      or (@word_of.has(holder)
        and wanted_by.position(wanter) is some(earlier)
        and wanted_by.position(holder) is some(later)
        and earlier < later)
  }
}

spec fn Matching.is_held_in(self, crowd: Map<Size, Size>, but: Size, word: [u8]) -> Bool {
  @slot_of.get(word) is some(holder) and holder != but and crowd.has(holder)
}

// If all but one of a crowd hold every word that it could use, there aren't enough to go round.
proof fn too_few_words(matching: Matching, crowd: Map<Size, Size>, slot: Size, words: [List<u8>]) {
  require crowd.has(slot)
  require every member, _ in crowd {
    member < words.size and matching.is_held_in(crowd, slot, words[member])
  }

  claim not words.all_distinct(word => word)

  if words.all_distinct(word => word) {
    pigeonhole(
      crowd.keys(),
      member => matching.slot_of.get(words.get(member) else []) else slot,
      crowd.keys(),
    )
  }
}

// Gives `first` the free word, its old word to the slot that wants that, and so on up to `last`.
fn Matching.pass_along(edit self, first: Size, free: [u8], wanted_by: Map<Size, Size>, last: Size) {
  proved require wanted_by.has(first) and @is_chain(wanted_by, last)
  proved require (@slot_of.get(free) else last) == last
  spec had = (old self).word_of
  claim @word_of.has(last) and every slot, _ in had { @word_of.has(slot) }
  claim every slot, word in @word_of {
    (slot == first and word == free)
      or (slot != last and had.get(slot) == word)
      or any holder, wanter in wanted_by {
        holder != last and wanter == slot and had.get(holder) == word
      }
  }

  if @word_of.swap_remove(last) is some(given_up) { @slot_of.swap_remove(given_up) }
  var slot = first, word = copy free
  loop {
    invariant wanted_by.has(slot) and not @word_of.has(last)
    invariant every other, _ in had { other == last or @word_of.has(other) }
    invariant every other, held in @word_of { held != word and @slot_of.get(held) == other }
    invariant every held, other in @slot_of { held == word or @word_of.get(other) == held }
    invariant every other, _ in wanted_by {
      other == last
        or (wanted_by.position(other) else 0) > (wanted_by.position(slot) else 0)
        or @word_of.get(other) == had.get(other)
    }

    invariant (slot == first and word == free) or any holder, wanter in wanted_by {
      holder != last and wanter == slot and had.get(holder) == word
    }

    invariant every other, held in @word_of {
      (other == first and held == free)
        or had.get(other) == held
        or any holder, wanter in wanted_by {
          holder != last and wanter == other and had.get(holder) == held
        }
    }

    @slot_of[word] = slot
    word = @word_of.put(slot, word) else return
    slot = wanted_by[slot]
  }
}
