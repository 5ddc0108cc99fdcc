import ./helpers { three_letter_words }

type SlotIndex = Int where 0 <= it < 5

// Whether each list can be given a different one of its words, by trying every way.
fn can_share(lists: [List<List<u8>>], taken: [List<u8>]) -> Bool {
  first = lists.first() else return true
  first.any(word => not taken.has(word) and can_share(lists[1..], taken + [word]))
}

test "a slot gets a word exactly when there are enough to go round" (
  has_word: [[Bool; 5]; 5],
  turns: List<SlotIndex>,
) {
  pool = three_letter_words(5)
  lists = has_word.map(row => pool.filter(word => row[word[1] - 'A']))
  candidates = lists.map(list => Candidates.of(3, list))
  var matching = Matching.new(), served = Set<Size>()
  for slot in turns {
    wanting = served.union(Set<Size>.of([slot]))
    refusal = matching.assign(slot, other => candidates[other])
    expect (refusal is none) == can_share(wanting.map(other => lists[other]), [])
    match refusal {
      none => served = wanting
      some(crowd) => expect Set.of(crowd.flat_map(other => lists[other])).size < crowd.size
    }

    expect Set.of(matching.word_of.keys()) == served and matching.slot_of.size == served.size
    expect matching.word_of.all(
      (other, word) => lists[other].has(word) and matching.holder_of(word) == other
    )
  }
}
