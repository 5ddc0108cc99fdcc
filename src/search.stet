// Backtracking over words that are already known, so it sends no requests.
//
// It places a word in the slot with the fewest candidates, and then drops every candidate that a
// crossing slot can no longer agree with. If that leaves a slot with none, or leaves too few for
// every slot to have a different one, it takes the word back.
// When a slot has no word left to try, it goes back to the latest of its causes, which are the
// choices that ruled out its words. Trying other words in an unrelated corner would only meet the
// same dead end again.
//
// An early word can doom a far corner, and ruling it out may take hours. So a search that keeps
// meeting dead ends starts again, and from then on favors the slots that have had the most of them.
part proofs/search

import bitset { BitSet }
import ./board { Board, Causes, SlotState }
import ./candidates { Candidates, LetterSet, any_letter, has_letter, is_within }
import ./grid { Grid, Slot, blank }
import ./matching { Matching }
import ./patience { Patience }
import ./pattern { is_word }

pub spec fn has_dead_end(dead_ends: [Int]) -> Bool {
  any times in dead_ends { times > 0 }
}

pub type Outcome =
  | filled(letters: List<u8>)
  | impossible(dead_ends: List<Int>)  // how many times each slot ran out of words

// `candidates` has each slot's words, which have to fit its pattern.
pub fn run(puzzle: Grid, candidates: [Candidates], patience: Patience = Patience {}) -> Outcome {
  proved require candidates.size == puzzle.slots.size

  // It only gives up if, whatever the letters, some entry isn't a candidate or is a repeat.
  claim if result is :impossible(_) {
    every letters: List<u8> {
      not puzzle.slots.all_distinct(slot => slot.entry_in(letters))
        or any index, slot in puzzle.slots {
          not candidates[index].listed.has(slot.entry_in(letters))
        }
    }
  }

  claim if result is :impossible(dead_ends) {
    dead_ends.size == puzzle.slots.size and has_dead_end(dead_ends)
  }

  var search = Search.new(puzzle, candidates, patience)
  spec task = search.task
  if not search.fill() {
    prove every letters: List<u8> {
      not puzzle.slots.all_distinct(slot => slot.entry_in(letters))
        or any index, slot in puzzle.slots {
          not candidates[index].listed.has(slot.entry_in(letters))
        }
    } by {
      letters_solve(task, puzzle.slots, letters)
    }

    return :impossible(search.dead_ends)
  }

  var letters = copy puzzle.letters
  for index, slot in puzzle.slots {
    [word] = search.board.states[index].candidates.words() else panic("a filled slot has one word")
    for at, square in slot.squares { letters[square] = word[at] }
  }

  :filled(letters)
}

// ## Crossings

// Position `at` of one slot is position `other_at` of the slot `other`.
type Crossing { at: Size, other: Size, other_at: Size }

fn find_crossings(slots: [Slot]) -> List<List<Crossing>> {
  claim are_crossings_of(result, slots)

  var crossings = List.filled(slots.size, List<Crossing>())
  var first_user = Map<Size, (Size, Size)>()
  for index, slot in slots {
    invariant are_crossings_of(crossings, slots)
    invariant every square, user in first_user { is_square_of(slots, user.0, user.1, square) }

    for at, square in slot.squares {
      if first_user.get(square) is some((other, other_at)) {
        crossings[index].push(Crossing { at, other, other_at })
        crossings[other].push(Crossing { at: other_at, other: index, other_at: at })
      } else {
        first_user[square] = (index, at)
      }
    }
  }

  crossings
}

// ## The search

// A slot that's being tried, with its next word last in `untried`. Undoing the trail down to
// `trail_size` takes back the word that it has now. `causes` has the earlier choices that ruled out
// its other words.
type Choice { slot: Size, untried: List<List<u8>>, trail_size: Size, causes: Causes }
  claim every word in @untried { word.size > 0 and is_word(word) }

// `matching` has a different candidate for each slot, so once every slot is down to one, no two are
// the same. It needs no undoing, since taking a word back only gives the slots more candidates.
type Search {
  crossings: List<List<Crossing>>,
  is_fixed: List<Bool>,
  board: Board,
  matching: Matching = Matching.new(),
  dead_ends: List<Int>,
  choices: List<Choice> = [],
  repeat_causes: Causes = BitSet.new(),  // the choices that have left slots too few words to share
  stuck: Size? = none,  // a slot that goes next, since it sent the search back to one of those
  patience: Patience,
  task: ProofOnly<Task>,
  path: ProofOnly<List<Placed>> = proof_only([]),
}
  claim @task.crossings == @crossings and @task.words.size == @board.states.size
  claim @dead_ends.size == @task.words.size and every times in @dead_ends { times >= 0 }

fn Search.new(puzzle: Grid, candidates: [Candidates], patience: Patience) -> Search {
  proved require candidates.size == puzzle.slots.size
  claim are_crossings_of(result.task.crossings, puzzle.slots)
  claim result.task.words == candidates.map(words => words.listed)
  claim result.choices.size == 0 and result.path.size == 0
  claim result.task.loses_no_fill(result.path, result.board.states)

  crossings = find_crossings(puzzle.slots)
  Search {
    task: proof_only(Task { crossings, words: candidates.map(words => words.listed) }),
    crossings,
    is_fixed: puzzle.slots.map(slot => not slot.read(puzzle.letters).has(blank)),
    board: Board.new(candidates),
    dead_ends: List.filled(puzzle.slots.size, 0),
    patience,
  }
}

// Places a word in every slot, or returns false if that can't be done.
fn Search.fill(edit self) -> Bool {
  proved require @choices.size == 0
    and @path.size == 0
    and @task.loses_no_fill(@path, @board.states)
  claim result or every fill: List<List<u8>> { not (old @task).is_solved_by(fill) }
  claim result or has_dead_end(@dead_ends)

  if not @prepare() { return false }

  while @next_slot() is some(slot) {
    // No fill is ever passed over: the board has lost none, and nor has any that it can go back to.
    invariant @can_go_back() and @task.loses_no_fill(@path, @board.states)
    invariant has_dead_end(@dead_ends) or @is_shared_out()

    if @patience.has_run_out(@dead_ends.sum()) {
      @restart()
    } else {
      @begin_choice(slot)
      if not @place_or_go_back(slot) { return false }
    }
  }

  true
}

// Makes the slots agree where they cross, and sets a word aside for each, before any is placed.
// Returns false if that already shows that there's no fill.
fn Search.prepare(edit self) -> Bool {
  proved require @path.size == 0 and @task.loses_no_fill(@path, @board.states)
  claim if result {
    @task.loses_no_fill(@path, @board.states) and @is_shared_out()
  } else {
    has_dead_end(@dead_ends) and every fill: List<List<u8>> { not @task.is_solved_by(fill) }
  }

  slots = List<Size>.filled_by(@board.states.size, slot => slot)
  if @propagate(slots) is some(emptied) {
    proof no_cause_leaves_no_fill(@task, @path, @board.states[emptied].causes)
    return false
  }

  // The setter's own entries go first, so that it's never one of them that's left without a word.
  if @share_out(slots.sorted_by(slot => not @is_fixed[slot])) is some(causes) {
    proof no_cause_leaves_no_fill(@task, @path, causes)
    return false
  }

  true
}

// Adds a choice for this slot, with all of its candidates still to try.
fn Search.begin_choice(edit self, slot: Size) {
  proved require @path.size == @choices.size and @can_go_back()
  proved require @task.loses_no_fill(@path, @board.states)
  claim @path.size == @choices.size - 1 and @can_go_back()
  claim if (old self).is_shared_out() { @has_own_word_to_try() }

  // Choices go by their depths, so this one mustn't inherit a repeat from one that was dropped.
  depth = @choices.size
  @repeat_causes.remove(depth)

  untried = @ranked_words(slot).reversed()
  spec state = @board.states[slot]
  proof still_covers(@task, @path, @path, state.causes, slot, state.candidates.listed, untried)
  @choices.push(Choice {
    slot,
    untried,
    trail_size: @board.trail.size,
    causes: @board.states[slot].causes,
  })
}

// Places a word for the latest choice, which is for this slot. If it has none that will do, it goes
// back until an earlier choice has. Returns false if there's no cause left to go back to.
fn Search.place_or_go_back(edit self, slot: Size) -> Bool {
  proved require @path.size == @choices.size - 1 and @can_go_back()
  proved require has_dead_end(@dead_ends) or @has_own_word_to_try()
  claim has_dead_end(@dead_ends) or (result and @is_shared_out())
  claim if result {
    @path.size == @choices.size and @can_go_back() and @task.loses_no_fill(@path, @board.states)
  } else {
    every fill: List<List<u8>> { not @task.is_solved_by(fill) }
  }

  while not @place_next_word() {
    Choice { causes, .. } = @choices.remove(@choices.size - 1)
    latest = causes.list().last() else return false

    // A choice anywhere in the grid can be a cause, just by using up a word. So the slot goes next
    // again. If it's stuck either way, that shows without trying every mix of the choices between.
    if @repeat_causes.has(latest) { @stuck = slot }
    @go_back(latest, causes)
  }

  true
}

// Gives up the word of the choice at this depth, and drops the later choices. `causes` has to rule
// that word out without any of those.
fn Search.go_back(edit self, depth: Size, causes: Causes) {
  require depth < @choices.size
  proved require @path.size == @choices.size and @can_go_back() and @task.rules_out(@path, causes)
  proved require every later in depth + 1..@path.size { not is_cause(causes, later) }
  claim @choices.size == depth + 1 and @path.size == depth and @can_go_back()
  claim identical(@choices[depth], Choice {
    ..(old @choices)[depth],
    causes: @choices[depth].causes,
  })

  spec was = @choices[depth]
  @choices.truncate(depth + 1)
  @choices[depth].causes.add_all(causes)
  @choices[depth].causes.remove(depth)
  proof word_can_go(@task, @path, depth, causes, was.untried, was.causes, @choices[depth].causes)
  @path = proof_only(@path[..depth])

  // With no earlier choice left to change, the word is out for good. That's how a grid is shown to
  // have no fill, so it shouldn't be cut short by a restart.
  if @choices[..depth].all(choice => choice.untried.is_empty()) {
    @patience.extend(@dead_ends.sum())
  }
}

// Takes back every choice. The counts of dead ends stay, to steer the next try.
fn Search.restart(edit self) {
  proved require @path.size == @choices.size and @can_go_back()
  proved require @task.loses_no_fill(@path, @board.states)
  claim @choices.size == 0 and @path.size == 0 and @task.loses_no_fill(@path, @board.states)

  if @choices.first() is some(first) { @board.undo_to(first.trail_size) }
  @choices.clear()
  @path = proof_only(@path[..0])
  @patience.start_again(@dead_ends.sum())
}

// ## What to try next

// The slot to choose a word for, or none once they all have one.
fn Search.next_slot(edit self) -> Size? {
  if @stuck.take() is some(slot) { return slot }
  if @patience.has_restarted { @hardest_open_slot() } else { @tightest_open_slot() }
}

// The first of the open slots that have the fewest candidates.
fn Search.tightest_open_slot(self) -> Size? {
  claim (result is none) == every state in @board.states { state.is_placed }
  claim if result is some(slot) {
    slot < @board.states.size
      and not @board.states[slot].is_placed
      and every other in @board.states {
        other.is_placed
          or @board.states[slot].candidates.listed.size <= other.candidates.listed.size
      }
  }

  tightest = try @board.states.find_min_by(state => (state.is_placed, state.candidates.count()))
  if @board.states[tightest].is_placed { none } else { tightest }
}

// The first of the open slots that have the fewest spare candidates for each of their dead ends.
fn Search.hardest_open_slot(self) -> Size? {
  claim (result is none) == every state in @board.states { state.is_placed }
  claim if result is some(slot) {
    slot < @board.states.size and not @board.states[slot].is_placed
  }

  var hardest: Size? = none, least_spare = 0.0
  for slot, state in @board.states {
    if state.is_placed { continue }
    spare_per_dead_end = F64(state.candidates.count() - 1) / F64(@dead_ends[slot] + 1)
    if hardest is none or spare_per_dead_end < least_spare {
      hardest = slot
      least_spare = spare_per_dead_end
    }
  }

  hardest
}

// The slot's candidates, best first: those that leave the crossing slots the most ways to go on.
fn Search.ranked_words(self, slot: Size) -> List<List<u8>> {
  claim every word in @board.states[slot].candidates.listed { result.has(word) }
  claim every word in result { @board.states[slot].candidates.listed.has(word) }

  words = @board.states[slot].candidates.words()
  if words.size == 1 { return words }

  // Adding logarithms multiplies the counts. No candidate has a letter whose count is 0.
  weights = @crossings[slot].map(crossing => {
    counts = @board.states[crossing.other].candidates.tally(crossing.other_at)
    (crossing.at, counts.map(count => F64(count).ln()))
  })

  ranked = words.map(word => {
    var log_ways = 0.0
    for (at, by_letter) in weights { log_ways += by_letter[word[at] - 'A'] }
    (-log_ways, word)
  })

  prove ranked.size == words.size and every i, word in words { ranked[i].1 == word }
  ranked.sorted_by(((cost, _)) => cost).map(((_, word)) => word)
}

// ## Placing a word

// Moves the latest choice on to a word that leaves every slot one of its own, if it has one left.
fn Search.place_next_word(edit self) -> Bool {
  proved require @path.size == @choices.size - 1 and @can_go_back()
  proved require has_dead_end(@dead_ends) or @has_own_word_to_try()
  claim @choices.size == old @choices.size and @can_go_back()
  claim has_dead_end(@dead_ends) or (result and @is_shared_out())
  claim if result {
    @path.size == @choices.size and @task.loses_no_fill(@path, @board.states)
  } else {
    @path.size == @choices.size - 1 and @task.rules_out(@path, @choices[@path.size].causes)
  }

  depth = @choices.size - 1
  slot = @choices[depth].slot
  while @choices[depth].untried.pop() is some(word) {
    invariant @choices.size == depth + 1 and @path.size == depth and @can_go_back()
    invariant @choices[depth].slot == slot
    invariant has_dead_end(@dead_ends) or @has_own_word_to_try()

    @board.undo_to(@choices[depth].trail_size)
    causes = @place(slot, word, depth) else return true
    @go_back(depth, causes)
  }

  proof no_word_is_ruled_out(@task, @path, @choices[depth].causes, slot)
  false
}

// Puts the word in the slot. If that's a dead end, it returns its causes.
fn Search.place(edit self, slot: Size, word: [u8], depth: Size) -> Causes? {
  proved require word.size > 0 and is_word(word) and depth == @path.size
  proved require @task.loses_no_fill(@path, @board.states)
  claim @path == old @path + [Placed { slot, word }] and @board.follows(old @board)
  claim match result {
    none => @task.loses_no_fill(@path, @board.states)
    some(causes) => @task.rules_out(@path, causes)
  }

  claim if has_dead_end(old @dead_ends) { has_dead_end(@dead_ends) }

  // The only refusal that isn't counted as a dead end is of a word that's set aside for another
  // slot.
  claim has_dead_end(@dead_ends)
    or if result is none {
      not (old self).is_shared_out() or @is_shared_out()
    } else {
      @matching.word_of.get(slot) != word
        and identical(@board, old @board)
        and identical(@matching, old @matching)
    }

  @path = proof_only(@path + [Placed { slot, word }])
  if @matching.holder_of(word) is some(holder) and holder != slot {
    if @board.states[holder].candidates.is_just(word) {
      var causes = @causes_of_repeat([holder])
      causes.add(depth)
      proof used_word_is_ruled_out(
        @task,
        old @path,
        slot,
        word,
        holder,
        @board.states[holder].causes,
        causes,
      )
      return causes
    }
  }

  trail_size = @board.trail.size
  candidates = Candidates.of(word.size, [word])
  @board.change(slot, SlotState { candidates, causes: BitSet.of([depth]), is_placed: true })
  proof placing_loses_no_fill(
    @task,
    old @path,
    (old @board).states,
    slot,
    word,
    @board.states[slot],
  )
  if @propagate(@crossings[slot].map(crossing => crossing.other)) is some(emptied) {
    return @board.states[emptied].causes
  }

  @share_out(@board.changed_since(trail_size))
}

// Finds each of these slots a candidate that no other slot needs. Stops at one that can't have any,
// and returns the choices that left it and its rivals with so few.
fn Search.share_out(edit self, slots: [Size]) -> Causes? {
  proved require @task.loses_no_fill(@path, @board.states)
  claim if result is some(causes) { @task.rules_out(@path, causes) }
  claim has_dead_end(@dead_ends) == (has_dead_end(old @dead_ends) or result is not none)
  claim if result is none {
    every slot in 0..@board.states.size {
      if slots.has(slot) or (old self).has_own_word(slot) { @has_own_word(slot) }
    }
  }

  for done, slot in slots {
    invariant every other in 0..@board.states.size {
      if slots[..done].has(other) or (old self).has_own_word(other) { @has_own_word(other) }
    }

    crowd = @matching.assign(slot, other => @board.states[other].candidates) else continue
    @dead_ends[slot] += 1
    causes = @causes_of_repeat(crowd)
    proof crowd_is_ruled_out(@task, @path, @board.states, crowd, causes)
    return causes
  }

  none
}

// The choices that left these slots with no words to spare.
fn Search.causes_of_repeat(edit self, rivals: [Size]) -> Causes {
  claim every rival in rivals {
    rival < @board.states.size and is_part(@board.states[rival].causes, result)
  }

  var causes = BitSet.new()
  for rival in rivals { causes.add_all(@board.states[rival].causes) }
  @repeat_causes.add_all(causes)
  causes
}

// Narrows these slots, and then any that cross one that has changed, until all of them agree.
// Stops at a slot that runs out of words, and returns it.
fn Search.propagate(edit self, slots: [Size]) -> Size? {
  proved require @task.loses_no_fill(@path, @board.states)
  claim @task.loses_no_fill(@path, @board.states) and @board.follows(old @board)
  claim if result is some(emptied) {
    emptied < @board.states.size and @task.rules_out(@path, @board.states[emptied].causes)
  }

  claim has_dead_end(@dead_ends) == (has_dead_end(old @dead_ends) or result is not none)

  var queue = Deque<Size>(), is_queued = List.filled(@board.states.size, false)
  for slot in slots {
    queue.push_back(slot)
    is_queued[slot] = true
  }

  while queue.pop_front() is some(slot) {
    is_queued[slot] = false
    has_changed = @narrow(slot)
    if @board.states[slot].candidates.count() == 0 {
      proof no_word_is_ruled_out(@task, @path, @board.states[slot].causes, slot)
      @dead_ends[slot] += 1
      return slot
    }

    if not has_changed { continue }
    for crossing in @crossings[slot] {
      if not is_queued[crossing.other] { queue.push_back(crossing.other) }
      is_queued[crossing.other] = true
    }
  }

  none
}

// Drops the slot's words that a crossing slot has no word to agree with. Returns whether it had
// any.
fn Search.narrow(edit self, slot: Size) -> Bool {
  proved require @task.loses_no_fill(@path, @board.states)
  claim @task.loses_no_fill(@path, @board.states) and @board.follows(old @board)

  state = @board.states[slot]
  var allowed = List<LetterSet>.filled(state.candidates.letters_at.size, any_letter)
  var narrowing = List<Size>()
  for crossing in @crossings[slot] {
    allowed[crossing.at] = @board.states[crossing.other].candidates.letters_at[crossing.other_at]
    misfits = state.candidates.letters_at[crossing.at] & ~allowed[crossing.at]
    if misfits != 0 { narrowing.push(crossing.other) }
  }

  if narrowing.is_empty() { return false }
  var causes = copy state.causes
  for other in narrowing { causes.add_all(@board.states[other].causes) }
  proof narrowing_loses_no_fill(@task, @path, @board.states, slot, allowed, narrowing, causes)
  candidates = state.candidates.within(allowed)
  @board.change(slot, SlotState { candidates, causes, is_placed: state.is_placed })
  true
}
