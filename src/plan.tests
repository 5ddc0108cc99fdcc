import ./helpers { Square, words }

fn next_of(waiting: Str, requests_left: Size = 100) -> Text {
  next_lookup(words(waiting), requests_left).utf8_lossy()
}

test "the pattern with the fewest blanks goes first, and then the longest" {
  expect next_of("..... Q..Z AB.") == "AB."
  expect next_of("AB. ABCD. ..") == "ABCD."
}

test "a broader pattern is asked in place of one that it takes in" {
  expect next_of("CAT C.T D.. C.. ....") == "C.."
}

test "a tight budget asks for all the slots of a length at once" {
  expect next_of("CAT CO. CU. X...", requests_left: 8) == "CAT"
  expect next_of("CAT CO. CU. X...", requests_left: 7) == "C.."
}

test "one request for each length is enough, and so is any larger budget" (
  slots: List<List<Square>>,
  spare: u8,
) {
  var waiting = slots.map(squares => squares.flat_map(square => copy square.text.bytes))
  var requests_left = Set.of(waiting.map(wanted => wanted.size)).size + spare
  while not waiting.is_empty() {
    expect requests_left > 0
    asked = next_lookup(waiting, requests_left)
    waiting.retain(wanted => not fits(asked, wanted))
    requests_left -= 1
  }
}
