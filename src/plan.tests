import ./helpers { words }

fn next_of(waiting: Str) -> Text { next_lookup(words(waiting)).utf8_lossy() }

test "the pattern with the fewest blanks goes first, and then the longest" {
  expect next_of("..... Q..Z AB.") == "AB."
  expect next_of("AB. ABCD. ..") == "ABCD."
}

test "a broader pattern is asked in place of one that it takes in" {
  expect next_of("CAT C.T D.. C.. ....") == "C.."
}
