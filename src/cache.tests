import ./helpers { Letter, is_match, words }

test "an answer serves its own pattern and every narrower one" {
  var cache = Cache.new()
  expect cache.words_for("C..") is none

  cache.store("C..", words("CAT CAB COT"))
  expect cache.words_for("C..") == words("CAT CAB COT")
  expect cache.words_for("C.T") == words("CAT COT")
  expect cache.words_for("CUT") == words("")
  expect cache.words_for(each("...", "..T", "C...")) is none
}

test "an empty answer is an answer" {
  var cache = Cache.new()
  cache.store("QX.", [])
  expect cache.knows("QX.") and cache.words_for("QX.") == words("")
}

test "a word that doesn't fit, or isn't all letters, confirms nothing" {
  var cache = Cache.new()
  cache.store("C..", words("CAT CATS BAT C.T C#T C-T CÉ"))
  expect cache.words_for("C..") == words("CAT")
  expect cache.confirms("CAT") and not cache.confirms(each("CATS", "BAT", "C.T"))
}

test "a pattern gets its words from all of the answers, each once, but none that's withdrawn" {
  var cache = Cache.new()
  cache.store("C..", words("COT CUB CUT"))
  cache.store("..T", words("BAT CAT COT"))
  expect cache.words_for("C..") == words("COT CUB CAT")
  expect cache.words_for("..T") == words("COT BAT CAT")
  expect cache.words_for("B..") is none
}

type Pattern = [Letter?; 2]

fn text_of(squares: Pattern) -> Text { squares.map(square => square?.text else ".").join("") }

test "whatever the answers, the last one whose pattern a word fits decides it" (
  answers: List<(Pattern, List<[Letter; 2]>)>,
  slot: Pattern,
) {
  all = words("AA AB AC BA BB BC CA CB CC")
  var cache = Cache.new(), model = List<List<u8>>()
  for (squares, entries) in answers {
    asked = text_of(squares)
    listed = entries.map(entry => entry.flat_map(letter => copy letter.text.bytes))
    cache.store(asked, listed)
    model =
      all.filter(word => if is_match(asked, word) { listed.has(word) } else { model.has(word) })
    expect all.filter(word => cache.confirms(word)) == model
    if cache.words_for(text_of(slot)) is some(found) {
      expect found.sorted() == model.filter(word => is_match(text_of(slot), word))
    }
  }
}
