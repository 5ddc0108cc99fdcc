// What each slot could still take, with a trail of changes that can be undone.
import bitset { BitSet }
import ./candidates { Candidates }

// A set of the search's choices, by their depths.
pub type Causes = BitSet

// `causes` has the choices whose words ruled out the candidates that the slot has lost.
pub data SlotState { candidates: Candidates, causes: Causes, is_placed: Bool }

// `trail` has the earlier state of each slot that has changed, oldest first. For claims,
// `versions[n]` is all the states as they were after the first n changes.
pub type Board {
  pub readonly states: List<SlotState>,
  pub readonly trail: List<(Size, SlotState)>,
  pub readonly versions: ProofOnly<List<List<SlotState>>>,
}
  claim @versions.size == @trail.size + 1 and identical(@versions[@trail.size], @states)
  claim every version in @versions { version.size == @states.size }
  claim every n, (slot, state) in @trail {
    slot < @states.size and identical(@versions[n], @versions[n + 1].with_item_at(slot, state))
  }

pub fn Board.new(candidates: [Candidates]) -> Board {
  states =
    candidates.map(words => SlotState { candidates: words, causes: BitSet.new(), is_placed: false })
  Board { states, trail: [], versions: proof_only([states]) }
}

// Whether this is the earlier board with some more changes.
pub spec fn Board.follows(self, earlier: Board) -> Bool {
  earlier.versions.size <= @versions.size
    and every n, version in earlier.versions { identical(version, @versions[n]) }
}

pub fn Board.change(edit self, slot: Size, take state: SlotState) {
  claim slot < @states.size and identical(@states, (old @states).with_item_at(slot, state))
  claim identical(@versions, old @versions + [@states])

  @trail.push((slot, replace(edit @states[slot], state)))
  @versions = proof_only(@versions + [@states])
}

pub fn Board.undo_to(edit self, trail_size: Size) {
  require trail_size <= @trail.size
  claim identical(@versions, (old @versions)[..trail_size + 1])

  while @trail.size > trail_size and @trail.pop() is some((slot, state)) {
    @states[slot] = state
    @versions = proof_only(@versions[..@versions.size - 1])
  }
}

// The slots that have changed since the trail had this size.
pub fn Board.changed_since(self, trail_size: Size) -> List<Size> {
  require trail_size <= @trail.size
  claim every slot, state in @states {
    result.has(slot) or identical(state, @versions[trail_size][slot])
  }

  changed = @trail[trail_size..].map(((slot, _)) => slot)
  prove every n in trail_size..@versions.size {
    every slot, state in @versions[n] {
      changed.has(slot) or identical(state, @versions[trail_size][slot])
    }
  }

  changed
}
