// Sets a different word aside for every slot, to show that there are enough to go round.
//
// Twenty slots that share nineteen words can't be filled, but backtracking would try every order of
// the words to find that out. Here it shows at once, as a slot that can't be given a word.
import ./candidates { Candidates }

// Each of these is the inverse of the other.
pub type Matching { word_of: Map<Size, List<u8>>, slot_of: Map<List<u8>, Size> }

pub fn Matching.new() -> Matching { Matching { word_of: Map(), slot_of: Map() } }

pub fn Matching.holder_of(self, word: [u8]) -> Size? { try @slot_of.get(word) }

// Gives the slot one of its candidates in place of any word that it has, moving other slots on to
// other candidates of theirs to make room. If that can't be done, it changes nothing, and returns a
// crowd of slots that have fewer words between them than they need.
pub fn Matching.assign(
  edit self,
  slot: Size,
  candidates_of: fn(Size) -> read Candidates,
) -> List<Size>? {
  // The slots that were asked to move, in order, and which slot wants the word of each.
  var wanted_by = Map.of_pairs([(slot, slot)]), next = 0
  while next < wanted_by.size {
    mover = wanted_by.key_at(next)
    for word in candidates_of(mover).iter() {
      if @holder_of(word) is some(holder) and holder != slot {
        _ = wanted_by.get_or_insert(holder, mover)
      } else {
        @pass_along(mover, word, wanted_by, last: slot)
        return none
      }
    }

    next += 1
  }

  wanted_by.keys()
}

// Gives `first` the free word, its old word to the slot that wants that, and so on up to `last`.
fn Matching.pass_along(edit self, first: Size, free: [u8], wanted_by: Map<Size, Size>, last: Size) {
  if @word_of.swap_remove(last) is some(given_up) { @slot_of.swap_remove(given_up) }
  var slot = first, word = copy free
  loop {
    @slot_of[word] = slot
    word = @word_of.put(slot, word) else return
    slot = wanted_by[slot]
  }
}
