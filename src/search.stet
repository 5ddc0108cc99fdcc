// Backtracking over words that are already known, so it sends no requests.
//
// It places a word in the slot with the fewest candidates, and then drops every candidate that a
// crossing slot can no longer agree with. If that leaves a slot with none, or leaves too few for
// every slot to have a different one, it takes the word back.
// When a slot has no word left to try, it goes back to the latest choice that's to blame, since
// trying other words in an unrelated corner would only meet the same dead end again.
//
// A choice anywhere in the grid can share the blame, just by using up a word. After going back to
// one of those, the slot that was stuck goes next, whatever its number of candidates. If it's stuck
// either way, that then shows without trying every mix of the choices in between.
import bitset { BitSet }
import ./board { Board, Causes, SlotState }
import ./candidates { Candidates, LetterSet, any_letter }
import ./grid { Grid, Slot, blank }
import ./matching { Matching }

pub type Outcome =
  | filled(letters: List<u8>)
  | impossible(dead_ends: List<Int>)  // how many times each slot ran out of words

// `candidates` has each slot's words, which have to fit its pattern.
pub fn run(puzzle: Grid, candidates: [Candidates]) -> Outcome {
  var search = Search.new(puzzle, candidates)
  if not search.fill() { return :impossible(search.dead_ends) }

  var letters = copy puzzle.letters
  for index, slot in puzzle.slots {
    [word] = search.board.states[index].candidates.words() else panic("a filled slot has one word")
    for at, square in slot.squares { letters[square] = word[at] }
  }

  :filled(letters)
}

// ## Crossings

// Position `at` of one slot is position `other_at` of the slot `other`.
type Crossing { at: Size, other: Size, other_at: Size }

fn find_crossings(slots: [Slot]) -> List<List<Crossing>> {
  var crossings = List.filled(slots.size, List<Crossing>())
  var first_user = Map<Size, (Size, Size)>()
  for index, slot in slots {
    for at, square in slot.squares {
      if first_user.get(square) is some((other, other_at)) {
        crossings[index].push(Crossing { at, other, other_at })
        crossings[other].push(Crossing { at: other_at, other: index, other_at: at })
      } else {
        first_user[square] = (index, at)
      }
    }
  }

  crossings
}

// ## The search

// A slot that's being tried, with its next word last in `untried`. Undoing the trail down to
// `trail_size` takes back the word that it has now. `blame` has the earlier choices that ruled out
// its other words.
type Choice { slot: Size, untried: List<List<u8>>, trail_size: Size, blame: Causes }

// `matching` has a different candidate for each slot, so once every slot is down to one, no two are
// the same. It needs no undoing, since taking a word back only gives the slots more candidates.
// `takers` has the choices that have been blamed for a repeat.
type Search {
  crossings: List<List<Crossing>>,
  is_fixed: List<Bool>,
  board: Board,
  matching: Matching = Matching.new(),
  dead_ends: List<Int>,
  choices: List<Choice> = [],
  takers: Causes = BitSet.new(),
}

fn Search.new(puzzle: Grid, candidates: [Candidates]) -> Search {
  Search {
    crossings: find_crossings(puzzle.slots),
    is_fixed: puzzle.slots.map(slot => not slot.read(puzzle.letters).has(blank)),
    board: Board.new(candidates),
    dead_ends: List.filled(puzzle.slots.size, 0),
  }
}

// Places a word in every slot, or returns false if that can't be done.
fn Search.fill(edit self) -> Bool {
  slots = List<Size>.filled_by(@board.states.size, slot => slot)
  if @propagate(slots) is not none { return false }

  // The setter's own entries go first, so that it's never one of them that's left without a word.
  if @share_out(slots.sorted_by(slot => not @is_fixed[slot])) is not none { return false }
  var stuck: Size? = none
  while (stuck.take() else @tightest_open_slot()) is some(slot) {
    @takers.remove(@choices.size)
    untried = @ranked_words(slot).reversed()
    @choices.push(Choice {
      slot,
      untried,
      trail_size: @board.trail.size,
      blame: @board.states[slot].causes,
    })

    while not @place_next_word() {
      blame = @choices[@choices.size - 1].blame
      culprit = blame.last() else return false
      if @takers.has(culprit) { stuck = slot }
      @choices.truncate(culprit + 1)
      @choices[culprit].add_blame(blame, own_depth: culprit)
    }
  }

  true
}

fn Choice.add_blame(edit self, causes: Causes, own_depth: Size) {
  @blame.add_all(causes)
  @blame.remove(own_depth)
}

// The first of the open slots that have the fewest candidates.
fn Search.tightest_open_slot(self) -> Size? {
  tightest = try @board.states.find_min_by(state => (state.is_placed, state.candidates.count()))
  if @board.states[tightest].is_placed { none } else { tightest }
}

// The slot's candidates, best first: those that leave the crossing slots the most ways to go on.
fn Search.ranked_words(self, slot: Size) -> List<List<u8>> {
  words = @board.states[slot].candidates.words()
  if words.size == 1 { return words }

  // Adding logarithms multiplies the counts. No candidate has a letter whose count is 0.
  weights = @crossings[slot].map(crossing => {
    counts = @board.states[crossing.other].candidates.tally(crossing.other_at)
    (crossing.at, counts.map(count => F64(count).ln()))
  })

  ranked = words.map(word => {
    var room = 0.0
    for (at, by_letter) in weights { room += by_letter[word[at] - 'A'] }
    (-room, word)
  })

  ranked.sorted_by(((cost, _)) => cost).map(((_, word)) => word)
}

// Moves the latest choice on to a word that leaves every slot one of its own, if it has one left.
fn Search.place_next_word(edit self) -> Bool {
  depth = @choices.size - 1
  slot = @choices[depth].slot
  while @choices[depth].untried.pop() is some(word) {
    @board.undo_to(@choices[depth].trail_size)
    causes = @place(slot, word, depth) else return true
    @choices[depth].add_blame(causes, own_depth: depth)
  }

  false
}

// Puts the word in the slot. If that's a dead end, it returns the choices that are to blame.
fn Search.place(edit self, slot: Size, word: [u8], depth: Size) -> Causes? {
  if @matching.holder_of(word) is some(holder) and holder != slot {
    is_used = @board.states[holder].candidates.count() == 1
    if is_used { return @blame_for_repeat([holder]) }
  }

  trail_size = @board.trail.size
  candidates = Candidates.of(word.size, [word])
  @board.change(slot, SlotState { candidates, causes: BitSet.of([depth]), is_placed: true })
  if @propagate(@crossings[slot].map(crossing => crossing.other)) is some(emptied) {
    return @board.states[emptied].causes
  }

  @share_out(@board.changed_since(trail_size))
}

// Finds each of these slots a candidate that no other slot needs. Stops at one that can't have any,
// and returns the choices that left it and its rivals with so few.
fn Search.share_out(edit self, slots: [Size]) -> Causes? {
  for slot in slots {
    crowd = @matching.assign(slot, other => @board.states[other].candidates) else continue
    @dead_ends[slot] += 1
    return @blame_for_repeat(crowd)
  }

  none
}

// The choices that left these slots with no words to spare.
fn Search.blame_for_repeat(edit self, rivals: [Size]) -> Causes {
  var causes = BitSet.new()
  for rival in rivals { causes.add_all(@board.states[rival].causes) }
  @takers.add_all(causes)
  causes
}

// Narrows these slots, and then any that cross one that has changed, until all of them agree.
// Stops at a slot that runs out of words, and returns it.
fn Search.propagate(edit self, slots: [Size]) -> Size? {
  var queue = Deque<Size>(), is_queued = List.filled(@board.states.size, false)
  for slot in slots {
    queue.push_back(slot)
    is_queued[slot] = true
  }

  while queue.pop_front() is some(slot) {
    is_queued[slot] = false
    has_changed = @narrow(slot)
    if @board.states[slot].candidates.count() == 0 {
      @dead_ends[slot] += 1
      return slot
    }

    if not has_changed { continue }
    for crossing in @crossings[slot] {
      if not is_queued[crossing.other] { queue.push_back(crossing.other) }
      is_queued[crossing.other] = true
    }
  }

  none
}

// Drops the slot's words that a crossing slot has no word to agree with. Returns whether it had
// any.
fn Search.narrow(edit self, slot: Size) -> Bool {
  state = @board.states[slot]
  var allowed = List<LetterSet>.filled(state.candidates.letters_at.size, any_letter)
  var narrowing = List<Size>()
  for crossing in @crossings[slot] {
    allowed[crossing.at] = @board.states[crossing.other].candidates.letters_at[crossing.other_at]
    misfits = state.candidates.letters_at[crossing.at] & ~allowed[crossing.at]
    if misfits != 0 { narrowing.push(crossing.other) }
  }

  if narrowing.is_empty() { return false }
  var causes = copy state.causes
  for other in narrowing { causes.add_all(@board.states[other].causes) }
  candidates = state.candidates.within(allowed)
  @board.change(slot, SlotState { candidates, causes, is_placed: state.is_placed })
  true
}
