// Why the search never misses a fill.
//
// Whenever it drops a word from a slot, it has some choices as the causes, and no fill has both
// that word and all of those choices' words. That's `covers`. When a slot has no words left and no
// causes, there's no fill at all.
part of search

// What the search was given: how the slots cross, and each one's words.
spec data Task { crossings: List<List<Crossing>>, words: List<List<List<u8>>> }

// `fill` has a word for each slot.
spec fn Task.is_solved_by(self, fill: [List<u8>]) -> Bool {
  fill.size == @words.size
    and fill.all_distinct(word => word)
    and (every slot, words in @words { words.has(fill[slot]) })
    and every slot, crossings in @crossings {
      every crossing in crossings {
        slot < fill.size
          and crossing.other < fill.size
          and fill[slot].get(crossing.at) == fill[crossing.other].get(crossing.other_at)
      }
    }
}

// A path has the word that each choice has placed, in order of depth.
spec data Placed { slot: Size, word: List<u8> }

spec fn is_cause(causes: Causes, depth: Int) -> Bool { 0 <= depth <= 1 << 56 and causes.has(depth) }

// Whether the fill differs from one of the choices in `causes`.
spec fn strays(fill: [List<u8>], path: [Placed], causes: Causes) -> Bool {
  any depth, placed in path {
    is_cause(causes, depth) and fill.get(placed.slot) != placed.word
  }
}

// Whether every fill that follows the choices in `causes` has one of these words in the slot.
spec fn Task.covers(self, path: [Placed], causes: Causes, slot: Int, words: [List<u8>]) -> Bool {
  opaque
  every fill: List<List<u8>> {
    if @is_solved_by(fill) {
      strays(fill, path, causes) or (0 <= slot < fill.size and words.has(fill[slot]))
    }
  }
}

// Whether no fill follows all the choices in `causes`.
spec fn Task.rules_out(self, path: [Placed], causes: Causes) -> Bool {
  opaque
  every fill: List<List<u8>> {
    if @is_solved_by(fill) { strays(fill, path, causes) }
  }
}

// Whether each slot has lost only the words that its causes rule out.
spec fn Task.loses_no_fill(self, path: [Placed], states: [SlotState]) -> Bool {
  every slot, state in states { @covers(path, state.causes, slot, state.candidates.listed) }
}

// Whether the choice at this depth could be gone back to: the board as it was then had lost no
// fill, and no fill needs a word that the choice has given up.
spec fn Search.can_resume(self, depth: Int) -> Bool {
  require 0 <= depth < @choices.size

  choice = @choices[depth]
  now = if depth < @path.size { [@path[depth].word] } else { [] }
  depth <= @path.size
    and (depth == @path.size or @path[depth].slot == choice.slot)
    and choice.trail_size < @board.versions.size
    and (every earlier in 0..depth { @choices[earlier].trail_size <= choice.trail_size })
    and @task.loses_no_fill(@path[..depth], @board.versions[choice.trail_size])
    and @task.covers(@path[..depth], choice.causes, choice.slot, choice.untried + now)
}

spec fn Search.can_go_back(self) -> Bool {
  every depth in 0..@choices.size { @can_resume(depth) }
}

// Placing a word loses only the fills that have another word there.
proof fn placing_loses_no_fill(
  task: Task,
  path: [Placed],
  states: [SlotState],
  slot: Size,
  word: [u8],
  state: SlotState,
) {
  require task.loses_no_fill(path, states), slot < states.size
  require state.candidates.listed == [word], is_cause(state.causes, path.size)
  claim task.loses_no_fill(path + [Placed { slot, word }], states.with_item_at(slot, state))
}

proof fn still_covers(
  task: Task,
  path: [Placed],
  longer: [Placed],
  causes: Causes,
  slot: Int,
  words: [List<u8>],
  more: [List<u8>],
) {
  require task.covers(path, causes, slot, words), path.is_prefix_of(longer)
  require every word in words { more.has(word) }
  claim task.covers(longer, causes, slot, more)
}

// A choice can give up its word if that's ruled out along with earlier choices, which join its
// causes.
proof fn word_can_go(
  task: Task,
  path: [Placed],
  depth: Size,
  causes: Causes,
  untried: [List<u8>],
  old_causes: Causes,
  new_causes: Causes,
) {
  require depth < path.size, task.rules_out(path, causes)
  require every later in depth + 1..path.size { not is_cause(causes, later) }
  require task.covers(path[..depth], old_causes, path[depth].slot, untried + [path[depth].word])
  require every earlier in 0..depth {
    if is_cause(old_causes, earlier) or is_cause(causes, earlier) { is_cause(new_causes, earlier) }
  }

  claim task.covers(path[..depth], new_causes, path[depth].slot, untried)
}

spec fn is_part(causes: Causes, whole: Causes) -> Bool {
  every depth: Size {
    if is_cause(causes, depth) { is_cause(whole, depth) }
  }
}

proof fn no_word_is_ruled_out(task: Task, path: [Placed], causes: Causes, slot: Size) {
  require task.covers(path, causes, slot, [])
  claim task.rules_out(path, causes)
}

proof fn no_cause_leaves_no_fill(task: Task, path: [Placed], causes: Causes) {
  require task.rules_out(path, causes), every depth in 0..path.size { not is_cause(causes, depth) }
  claim every fill: List<List<u8>> { not task.is_solved_by(fill) }
}

// A word that another slot can't do without is ruled out by that slot's causes.
proof fn used_word_is_ruled_out(
  task: Task,
  path: [Placed],
  slot: Size,
  word: [u8],
  holder: Size,
  holders_causes: Causes,
  causes: Causes,
) {
  require holder != slot, task.covers(path, holders_causes, holder, [word])
  require is_part(holders_causes, causes), is_cause(causes, path.size)
  claim task.rules_out(path + [Placed { slot, word }], causes)
}

// Slots that have too few words between them are ruled out by all their causes together.
proof fn crowd_is_ruled_out(
  task: Task,
  path: [Placed],
  states: [SlotState],
  crowd: [Size],
  causes: Causes,
) {
  require task.loses_no_fill(path, states)
  require every member in crowd {
    member < states.size and is_part(states[member].causes, causes)
  }

  require every words: List<List<u8>> {
    if words.all_distinct(word => word) {
      any member in crowd {
        member >= words.size or not states[member].candidates.listed.has(words[member])
      }
    }
  }

  claim task.rules_out(path, causes)
}

// Whether `allowed` only takes a letter from the slot where one of `narrowing` crosses it and
// lacks that letter.
spec fn Task.explains(
  self,
  allowed: [LetterSet],
  states: [SlotState],
  slot: Size,
  narrowing: [Size],
) -> Bool {
  slot < states.size and slot < @crossings.size and every at, letters in allowed {
    letters == any_letter
      or (states[slot].candidates.letters_at.get(at) is some(own) and (own & ~letters) == 0)
      or any crossing in @crossings[slot] {
        crossing.at == at
          and narrowing.has(crossing.other)
          and crossing.other < states.size
          and states[crossing.other].candidates.letters_at.get(crossing.other_at) == letters
      }
  }
}

proof fn narrowing_loses_no_fill(
  task: Task,
  path: [Placed],
  states: [SlotState],
  slot: Size,
  allowed: [LetterSet],
  narrowing: [Size],
  causes: Causes,
) {
  require task.loses_no_fill(path, states), task.explains(allowed, states, slot, narrowing)
  require allowed.size == states[slot].candidates.letters_at.size,
    is_part(states[slot].causes, causes)
  require every other in narrowing {
    other < states.size and is_part(states[other].causes, causes)
  }

  claim task.covers(
    path,
    causes,
    slot,
    states[slot].candidates.listed.filter(word => is_within(word, allowed)),
  )

  prove every fill: List<List<u8>> {
    if task.is_solved_by(fill) and not strays(fill, path, causes) {
      slot < fill.size
        and states[slot].candidates.listed.has(fill[slot])
        and is_within(fill[slot], allowed)
    }
  } by {
    prove every other in narrowing {
      other < fill.size and states[other].candidates.listed.has(fill[other])
    }

    prove every other in narrowing { is_within(fill[other], states[other].candidates.letters_at) }
  }
}

// ## Dead ends
//
// Until the first dead end, every slot has one of its candidates set aside for it. No choice can
// run out of words without trying that one, which either is placed or leads to a dead end.

spec fn Search.has_own_word(self, slot: Int) -> Bool {
  0 <= slot < @board.states.size
    and @matching.word_of.get(slot) is some(word)
    and @board.states[slot].candidates.listed.has(word)
}

spec fn Search.is_shared_out(self) -> Bool {
  every slot in 0..@board.states.size { @has_own_word(slot) }
}

spec fn Search.has_own_word_to_try(self) -> Bool {
  @is_shared_out()
    and @choices.last() is some(choice)
    and choice.trail_size == @board.trail.size
    and @matching.word_of.get(choice.slot) is some(word)
    and choice.untried.has(word)
}

// ## Crossings

spec fn is_square_of(slots: [Slot], slot: Size, at: Size, square: Size) -> Bool {
  slot < slots.size and slots[slot].squares.get(at) == square
}

// Whether each crossing is one square of the grid.
spec fn are_crossings_of(crossings: [List<Crossing>], slots: [Slot]) -> Bool {
  crossings.size == slots.size and every index, slot in slots {
    every crossing in crossings[index] {
      crossing.at < slot.squares.size
        and is_square_of(slots, crossing.other, crossing.other_at, slot.squares[crossing.at])
    }
  }
}

// Entries that are read from one grid agree where they cross.
proof fn letters_solve(task: Task, slots: [Slot], letters: [u8]) {
  require are_crossings_of(task.crossings, slots), task.words.size == slots.size
  claim if slots.all_distinct(slot => slot.entry_in(letters))
      and every index, slot in slots { task.words[index].has(slot.entry_in(letters)) } {
    task.is_solved_by(slots.map(slot => slot.entry_in(letters)))
  }
}
