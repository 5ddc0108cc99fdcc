import ./helpers { SmallSketch, has_repeat, sketch_of }

fn Grid.describe(self) -> List<Text> {
  @slots.map(slot => "{slot.name()} {slot.read(@letters).utf8_lossy()}")
}

test "slots are numbered as in a newspaper" {
  expect parse("ca.#\n.#..\nB..T\n").describe()
    == ["1 across CA.", "1 down C.B", "2 down ...", "3 across ..", "4 down .T", "5 across B..T"]
}

test "an even indent, spaces after rows, CR LF and a byte-order mark are ignored" {
  expect parse("\u{feff}\r\n  AB \r\n  .#\r\n\r\n").describe() == ["1 across AB", "1 down A."]
}

test "a byte-order mark may follow blank lines or the indent, but not on a later row" {
  expect reading_of(each("\n\u{feff}AB\n.#", " \u{feff}AB\n .#", "\u{feff}\u{feff}AB\n.#"))
    == "AB\n.#"
  expect parse("AB\n\u{feff}.#") fails Problem.bad_square(row: 2, column: 1)
}

test "a sketch that isn't a grid is refused" {
  expect parse(each("", " \n", "##\n##")) fails Problem.no_slots
  expect parse("..\n.é") fails Problem.bad_square(row: 2, column: 2)
  expect parse(". .") fails Problem.bad_square(row: 1, column: 2)
  expect parse(each("..\n...", "..\n.", "..\n\n..")) fails Problem.uneven_row(row: 2)
  expect parse(each("..#\n##.", "..#\n##A")) fails Problem.lone_square(row: 2, column: 3)
}

test "a repeat is named after the entry that it repeats, going by number" {
  expect parse("AB#AB#AB") fails Problem.repeated_entry("1 across", "2 across", "AB")
  expect parse("A#AB\nB###") fails Problem.repeated_entry("1 down", "2 across", "AB")
}

test "the other complaints about a sketch come before a repeat" {
  expect parse("AB#AB#?") fails Problem.bad_square(row: 1, column: 7)
  expect parse("AB#AB\n#") fails Problem.uneven_row(row: 2)
  expect parse("AB#AB#.") fails Problem.lone_square(row: 1, column: 7)
}

test "a grid is refused exactly when two wholly fixed entries are the same" (rows: SmallSketch) {
  sketch = sketch_of(rows)
  _ = parse(sketch) catch problem {
    if problem is :repeated_entry(_, _, _) { expect has_repeat(sketch) }
    return
  }

  expect not has_repeat(sketch)
}

test "a shifted row is named after bad characters and lengths, but before anything else" {
  expect parse(" ..\n..\n .?") fails Problem.bad_square(row: 3, column: 2)
  expect parse(" ..\n..\n ...") fails Problem.uneven_row(row: 3)
  expect parse(
    each(" ..#\n##.", "AB\n AB", " ##\n##", "\u{feff}\r\n \r\n ..\r\n..")
  ) fails Problem.shifted_row(row: 2)
}

table Margin | text: Str {
  nothing    | ""
  space      | " "
  tab        | "\t"
  both       | " \t"
  swapped    | "\t "
}

// A row has the usual margin unless it's given an odd one.
test "every square stays in its column, or else the first row that's out of line is named" (
  rows: SmallSketch,
  usual: Margin,
  odd: [Margin?; 3],
  after: [Margin; 3],
  above: Margin?,
) {
  plain = sketch_of(rows)
  margins = odd.map(margin => margin else usual)
  var sketch = if above is some(margin) { "{margin.text}\n" } else { "" }
  for y, row in plain.lines() { sketch.add("{margins[y].text}{row}{after[y].text}\n") }
  if margins.find_where(margin => margin != margins[0]) is some(y) {
    expect reading_of(sketch).starts_with("row {y + 1} doesn't begin with the same spaces and tabs")
  } else {
    expect reading_of(sketch) == reading_of(plain)
  }
}

// The grid's rows, or else the complaint.
fn reading_of(sketch: Str) -> Text {
  grid = parse(sketch) catch problem { return problem.message() }
  grid.letters.chunks(grid.width).map(row => row.utf8_lossy()).join("\n")
}

type Side = Int where 1 <= it <= 5

// Each white square gets a letter of its own, so that a slot's letters say which squares it has.
test "the slots are the rows and columns, split at the blocks" (
  width: Side,
  height: Side,
  is_block: [Bool; 25],
) {
  letters = List.filled_by(width * height, i => if is_block[i] { block } else { 'A' + u8(i) })
  slots = find_slots(letters, width)
  rows = List.filled_by(height, y => List.filled_by(width, x => letters[y * width + x]))
  columns = List.filled_by(width, x => rows.map(row => row[x]))
  for (direction, lines) in [(Direction.across, rows), (Direction.down, columns)] {
    runs = lines.flat_map(line => line.split('#').map(run => copy run))
    found = slots.filter(slot => slot.direction == direction).map(slot => slot.read(letters))
    expect found == runs.filter(run => run.size >= 2).sorted()
  }
}

test "any text is read or refused" (sketch: Text) {
  grid = parse(sketch) catch _ { return }
  expect grid.letters.size % grid.width == 0
}
