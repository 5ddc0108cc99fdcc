import random
import ./helpers {
  SmallSketch, SmallWord, dictionary_of, has_fill, is_fill_of, sketch_of, three_letter_words, words,
}
import ./pattern

fn candidates_in(puzzle: Grid, dictionary: [List<u8>]) -> List<List<List<u8>>> {
  puzzle.slots.map(slot => dictionary.filter(word => pattern.fits(slot.read(puzzle.letters), word)))
}

// This starts again at the first dead end, so that small grids are restarted too.
const hasty = Patience { limit: 0, span: 0 }

fn search_for(puzzle: Grid, lists: [List<List<u8>>], patience: Patience = Patience {}) -> Outcome {
  run(puzzle, packed(puzzle, lists), patience)
}

fn packed(puzzle: Grid, lists: [List<List<u8>>]) -> List<Candidates> {
  List.filled_by(lists.size, slot => Candidates.of(puzzle.slots[slot].squares.size, lists[slot]))
}

fn fill_of(sketch: Str, dictionary: [List<u8>], patience: Patience = Patience {}) -> Text? {
  puzzle = grid.parse(sketch)
  :filled(letters) =
    search_for(puzzle, candidates_in(puzzle, dictionary), patience) else return none
  letters.chunks(puzzle.width).map(row => row.utf8_lossy()).join("\n")
}

test "crossing words agree" {
  expect fill_of("CA.\n.#.\n.IN", words("CAB CAT COW TEN WIN")) == "CAT\nO#E\nWIN"
}

test "the slot with the fewest candidates goes first" {
  puzzle = grid.parse("...\n###\nC..\n###\n.A.")
  candidates = packed(puzzle, candidates_in(puzzle, words("BAT CAT COT HAT")))
  var search = Search.new(puzzle, candidates, Patience {})
  expect search.fill()
  expect search.choices.map(choice => puzzle.slots[choice.slot].name())
    == ["2 across", "3 across", "1 across"]
}

test "a slot's dead ends only put it first once the search has met too many" {
  puzzle = grid.parse("C..#...")
  candidates = packed(puzzle, candidates_in(puzzle, words("BAT CAT COT HAT")))
  (dead_ends, first) = each((100, "1 across"), (101, "2 across"))
  var search = Search.new(puzzle, candidates, Patience { limit: 100 })
  search.dead_ends[1] = dead_ends
  expect search.fill() and puzzle.slots[search.choices[0].slot].name() == first
}

test "the word that leaves its crossings the most candidates is tried first" {
  expect fill_of("..\n.#\n.#", words("AT BE ARM BAT BUS")) == "BE\nA#\nT#"
}

test "a word is never repeated, even when its slot has no other" {
  expect fill_of("...#C..#CAT", words("CAT COT DOG")) == "DOG#COT#CAT"
  expect fill_of("...#...", words("CAT")) is none
}

// Words for the first three slots of a 2 by 2 grid. They leave GJ, HK or IL for the last one, but
// each crossing looks fine until a word is placed.
fn corner_ending_in(last: Str) -> List<List<List<u8>>> {
  [words("AD BE CF"), words("AG BH CI"), words("DJ EK FL"), words(last)]
}

test "a word that leads nowhere is taken back" {
  puzzle = grid.parse("..\n..")
  expect search_for(puzzle, corner_ending_in("GK HJ IL")) == :filled(copy "CFIL".bytes)
  expect search_for(puzzle, corner_ending_in("GK HJ")) is :impossible(dead_ends)
    and dead_ends.sum() == 2
}

// XA and then YC leave only AAC for the bottom row, so XA is a cause too, though YC came last.
test "every choice that forced a repeat is taken back in turn" {
  expect fill_of("X#Y#AAC#YE\n...#######", words("XA XB YC YE AAC AAE BAC BAE"))
    == "X#Y#AAC#YE\nBAC#######"
}

test "it finds a fill exactly when trying every letter does" (
  rows: SmallSketch,
  entries: List<SmallWord>,
) {
  (sketch, dictionary) = (sketch_of(rows), dictionary_of(entries))
  found = fill_of(sketch, dictionary, each(Patience {}, hasty)) catch grid.Problem(_) { return }
  expect (found is not none) == has_fill(sketch, dictionary)
  if found is some(fill) { expect is_fill_of(sketch, fill, dictionary) }
}

// The 40 separate slots have the fewest candidates, so they're filled first, in one of 2^40 ways.
test "a corner that has no fill doesn't make it try every fill of the rest" {
  tail = "#...".repeat(40)
  puzzle = grid.parse("..{tail}\n..{"#".repeat(tail.size)}")
  var corner = corner_ending_in("GK HL IJ"), spare = three_letter_words(80)
  candidates = puzzle.slots.map(slot => if slot.squares.size == 3 {
    spare.split_off(spare.size - 2)
  } else {
    corner.remove(0)
  })

  expect search_for(puzzle, candidates) is :impossible(dead_ends) and dead_ends.sum() == 3
}

fn pair(first: Int, gap: Int) -> List<u8> { ['A' + u8(first), 'A' + u8((first + gap) % 26)] }

// The corner's gaps can't add up, whichever word it starts from. Each of the 26 separate slots may
// take one of those words, and so be a cause, in one of 2^26 ways.
test "nor does it when the rest of the grid uses up the corner's words" {
  tail = "#..".repeat(26)
  puzzle = grid.parse("..{tail}\n..{"#".repeat(tail.size)}")
  corner = List.filled_by(4, gap => List.filled_by(26, first => pair(first, gap)))
  separate = List<List<List<u8>>>.filled_by(26, first => [pair(first, 0), pair(first, 4)])
  expect search_for(puzzle, corner[..3] + separate + corner[3..]) is :impossible(dead_ends)
    and dead_ends.sum() < 26 * 26 * 2
}

test "a search that's steadily ruling words out isn't made to start again" {
  puzzle = grid.parse("..\n..")
  corner = List.filled_by(4, gap => List.filled_by(26, first => pair(first, gap)))
  expect search_for(puzzle, corner, Patience { limit: 2, span: 2 }) is :impossible(dead_ends)
    and dead_ends.sum() == 26
}

const staggered = """
  ...#....
  ....#...
  ..#...#.
  #...#...
  ...#...#
  .#...#..
  ...#....
  ....#...
  """

fn random_letters(edit rng: random.Rng, count: Size) -> List<u8> {
  List.filled_by(count, _ => 'A' + u8(rng.below(10)))
}

// Letters for the grid's squares that give it no entry twice.
fn plant_fill(edit rng: random.Rng, puzzle: Grid) -> List<u8> {
  loop {
    letters = random_letters(edit rng, puzzle.letters.size)
    entries = puzzle.slots.map(slot => slot.read(letters))
    if Set.of(entries).size == entries.size { return letters }
  }
}

// The word with its letters moved on by each step through A to J. Together these have every letter
// at every position, so none can be ruled out until a word is placed.
fn shifts_of(word: [u8]) -> List<List<u8>> {
  List.filled_by(10, step => word.map(letter => 'A' + (letter - 'A' + u8(step)) % 10))
}

// Grids as small as the model's seldom need a jump back over several choices. These are large and
// tight enough to, and each is known to have a fill, which a jump that went too far would miss.
test "it finds a fill when one is hidden among wrong words" {
  var rng = random.new(each(0..3000))
  puzzle = grid.parse(staggered)
  planted = plant_fill(edit rng, puzzle)
  candidates = puzzle.slots.map(slot => {
    var list = shifts_of(slot.read(planted))
    for _ in 0..3 {
      list.append(shifts_of(random_letters(edit rng, slot.squares.size)))
    }

    Set.of(list).keys().sorted()
  })

  expect search_for(puzzle, candidates, each(Patience {}, hasty)) is :filled(letters)
    and is_fill_with(puzzle, candidates, letters)
}

// Here the slots draw on the same few words, so most dead ends come from a word that's needed
// twice. Each grid has a fill, which too few causes for such a dead end would miss.
test "it finds a fill when the slots compete for its words" {
  var rng = random.new(each(0..300))
  puzzle = grid.parse(
    each(
      "..#..#..#..\n.##.##.##.#",
      "..#..#..\n..#..#..",
      "..#...\n#...#.\n..#...",
      "..#..#..\n.#..#..#\n#..#..#.\n..#..#..",
    )
  )
  planted = plant_fill(edit rng, puzzle)
  var entries = puzzle.slots.map(slot => slot.read(planted))
  for _ in 0..rng.below(12) {
    entries.push_unique(random_letters(edit rng, 2 + rng.below(2)))
  }

  var candidates = candidates_in(puzzle, entries.sorted())

  // Slots with different letters fixed would each be able to take only some of the words.
  keep_one_in = 1 + rng.below(3)
  for index, slot in puzzle.slots {
    candidates[index].retain(word => word == slot.read(planted) or rng.below(keep_one_in) == 0)
  }

  expect search_for(puzzle, candidates, each(Patience {}, hasty)) is :filled(letters)
    and is_fill_with(puzzle, candidates, letters)
}

fn is_fill_with(puzzle: Grid, candidates: [List<List<u8>>], letters: [u8]) -> Bool {
  entries = puzzle.slots.map(slot => slot.read(letters))
  for slot, entry in entries {
    if not candidates[slot].has(entry) { return false }
  }

  Set.of(entries).size == entries.size
}
