import ./helpers { words }

test "an answer serves its own pattern and every narrower one" {
  var cache = Cache.new()
  expect cache.words_for("C..") is none

  cache.store("C..", words("CAT CAB COT"))
  expect cache.words_for("C..") == words("CAT CAB COT")
  expect cache.words_for("C.T") == words("CAT COT")
  expect cache.words_for("CUT") == words("")
  expect cache.words_for(each("...", "..T", "C...")) is none
}

test "an empty answer is an answer" {
  var cache = Cache.new()
  cache.store("QX.", [])
  expect cache.knows("QX.") and cache.words_for("QX.") == words("")
}

test "a word that doesn't fit, or isn't all letters, confirms nothing" {
  var cache = Cache.new()
  cache.store("C..", words("CAT CATS BAT C.T C#T C-T CÉ"))
  expect cache.words_for("C..") == words("CAT")
  expect cache.confirms("CAT") and not cache.confirms(each("CATS", "BAT", "C.T"))
}

test "a pattern gets its words from all of the answers, each once" {
  var cache = Cache.new()
  cache.store("C..", words("COT CUT"))
  cache.store("..T", words("BAT CAT COT"))
  expect cache.words_for("C..") == words("COT CUT CAT")
  expect cache.words_for("..T") == words("COT CUT BAT CAT")
  expect cache.words_for("B..") is none
}
