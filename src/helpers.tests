// Helpers that several modules' tests share.

// Splits a list such as "CAT COT" into words or patterns.
pub fn words(list: Str) -> List<List<u8>> { list.words().map(word => copy word.bytes) }

// Whether a fake service lists this word for this pattern.
pub fn is_match(wanted: Str, word: [u8]) -> Bool {
  word.size == wanted.size
    and List.filled_by(word.size, i => if wanted[i] == '.' { word[i] } else { wanted[i] }) == word
}

// That many different words: AAS, ABS, ACS and so on.
pub fn three_letter_words(count: Size) -> List<List<u8>> {
  List.filled_by(count, n => ['A' + u8(n / 26), 'A' + u8(n % 26), 'S'])
}

// Generated grids and dictionaries use only three letters, so that words often cross.
pub table Letter | text: Str {
  a              | "A"
  b              | "B"
  c              | "C"
}

pub type SmallWord = two([Letter; 2]) | three([Letter; 3])

pub fn dictionary_of(entries: [SmallWord]) -> List<List<u8>> {
  entries.map(entry => match entry {
    :two(letters) => letters.flat_map(letter => copy letter.text.bytes)
    :three(letters) => letters.flat_map(letter => copy letter.text.bytes)
  })
}

pub table Square | text: Str {
  blank          | "."
  blank_2        | "."  // Blanks are listed three times to make them common.
  blank_3        | "."
  block          | "#"
  a              | "A"
  b              | "B"
}

pub type SmallSketch = [[Square; 3]; 3]

pub fn sketch_of(rows: SmallSketch) -> Text {
  rows.map(row => row.map(square => square.text).join("")).join("\n")
}

// A slow model of a fill, from the owner's words. It shares no code with the program.

fn entries_of(picture: Str) -> List<List<u8>> {
  rows = picture.lines().map(row => copy row.bytes)
  columns = List.filled_by(rows[0].size, x => rows.map(row => row[x]))
  (rows + columns)
    .flat_map(line => line.split('#').map(run => copy run))
    .filter(run => run.size > 1)
}

pub fn is_fill_of(sketch: Str, fill: Str, dictionary: [List<u8>]) -> Bool {
  if fill.size != sketch.size { return false }
  for at, square in sketch.bytes {
    is_right = if square == '.' { fill[at].is_letter() } else { fill[at] == square }
    if not is_right { return false }
  }

  has_good_entries(fill, dictionary)
}

pub fn whole_entries_of(picture: Str) -> List<List<u8>> {
  entries_of(picture).filter(entry => not entry.has('.'))
}

pub fn has_repeat(picture: Str) -> Bool {
  whole = whole_entries_of(picture)
  whole.any(entry => whole.count(other => other == entry) > 1)
}

fn has_good_entries(picture: Str, dictionary: [List<u8>]) -> Bool {
  whole_entries_of(picture).all(entry => dictionary.has(entry)) and not has_repeat(picture)
}

// Tries A, B and C in every blank.
pub fn has_fill(sketch: Str, dictionary: [List<u8>]) -> Bool {
  if not has_good_entries(sketch, dictionary) { return false }
  (before, some(after)) = sketch.cut('.') else return true
  Letter.all.any(letter => has_fill("{before}{letter.text}{after}", dictionary))
}
