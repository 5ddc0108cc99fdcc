import ./helpers { words }

fn cache_of(answers: [(Str, Str)]) -> Cache {
  var cache = Cache.new()
  for (asked, list) in answers { cache.store(asked, words(list)) }
  cache
}

fn names(slots: [Slot]) -> List<Text> { slots.map(slot => slot.name()) }

test "the check refuses a changed letter, a moved block, a blank and an unconfirmed entry" {
  puzzle = grid.parse("A.\n.#")
  cache = cache_of([("..", "AT AN IT IN")])
  expect is_valid(puzzle, Set(), cache, "ATN#")
  expect not is_valid(
    puzzle,
    Set(),
    cache,
    each("ITN#", "ATNO", "AT.#", "ATX#", "AXN#", "ATN", "ATN##"),
  )
}

test "the check refuses a word that's used twice" {
  expect not is_valid(
    grid.parse("A.\n.#"),
    Set(),
    cache_of([("..", "AT AN")]),
    each("ATT#", "ANN#"),
  )
}

test "the check refuses a banned word, across or down" {
  (puzzle, cache) = (grid.parse("A.\n.#"), cache_of([("..", "AT AN AS")]))
  expect is_valid(puzzle, Set.of(words("AS")), cache, "ATN#")
  expect not is_valid(puzzle, Set.of(words(each("AT", "AN"))), cache, "ATN#")
}

test "an entry that the setter fixed needs confirming too" {
  outcome = solve(grid.parse("AX\n.#"), Set(), cache_of([("..", "AT AN")]))
  expect outcome is :lacks_words(wordless, [], []) and names(wordless) == ["1 across"]
}

test "a slot that wasn't looked up isn't said to have no words" {
  outcome = solve(grid.parse("Q..\n.##"), Set(), cache_of([("Q.", "")]))
  expect outcome is :lacks_words(wordless, [], unanswered)
    and (names(wordless), names(unanswered)) == (["1 down"], ["1 across"])
}

test "slots that each have words may have none that agree" {
  expect solve(grid.parse("...\n.##"), Set(), cache_of([("..", "AT"), ("...", "CAT")]))
    is :words_clash(_, false)
  expect solve(grid.parse("...\n.##"), Set(), cache_of([("..", "AT"), ("...", "CAT ANT")]))
    == :filled(copy "ANTT##".bytes)
}
