// A crossword grid, and the slots that its across and down entries go in.

pub const block: u8 = '#'
pub const blank: u8 = '.'

pub type Direction = across | down

// A run of two or more white squares. `squares` has their positions in the grid, in reading order.
pub data Slot { number: Int, direction: Direction, squares: List<Size> }

pub fn Slot.name(self) -> Text { "{@number} {@direction.name}" }

// What the slot holds in a grid whose squares are `letters`.
pub fn Slot.read(self, letters: [u8]) -> List<u8> {
  claim result.size == @squares.size
  claim every i in 0..result.size { result[i] == letters[@squares[i]] }

  @squares.map(square => letters[square])
}

// The first entry that repeats an earlier one, as the positions of the earlier one and of itself.
// An entry that has a blank repeats nothing.
pub fn first_repeat(entries: [List<u8>]) -> (Size, Size)? {
  claim (result is none) == has_no_repeat(entries)
  claim if result is some((earlier, later)) {
    earlier < later < entries.size
      and entries[earlier] == entries[later]
      and not entries[later].has(blank)
      and has_no_repeat(entries[..later])
  }

  for later, entry in entries {
    if not entry.has(blank) and entries[..later].find(entry) is some(earlier) {
      return (earlier, later)
    }
  }

  none
}

pub spec fn has_no_repeat(entries: [List<u8>]) -> Bool {
  every later in 0..entries.size {
    every earlier in 0..later {
      entries[later].has(blank) or entries[earlier] != entries[later]
    }
  }
}

// `letters` has a block, a blank or a capital for each square, row by row. `slots` is in order of
// number, with across before down.
pub type Grid {
  pub readonly width: Int,
  pub readonly letters: List<u8>,
  pub readonly slots: List<Slot>,
}

// Rows and columns count from 1.
pub type Problem =
  | no_slots
  | bad_square(row: Int, column: Int)
  | uneven_row(row: Int)
  | lone_square(row: Int, column: Int)
  | repeated_entry(earlier: Text, later: Text, word: Text)

pub fn Problem.message(self) -> Text {
  match self {
    :no_slots => "the grid has no entries"
    :bad_square(row, column) => "row {row}, column {column}: expected a letter A to Z, . or #"
    :uneven_row(row) => "row {row} isn't as long as the first row"
    :lone_square(row, column) => "row {row}, column {column}: this square is in no entry"
    :repeated_entry(earlier, later, word) => "{earlier} and {later} are both {word}"
  }
}

// Reads a sketch, which has a line for each row.
pub fn parse(sketch: Str) -> Grid {
  rows = sketch.trim_prefix("\u{feff}").trim().lines().map(line => line.trim().upper_ascii())
  width = rows.first()?.size else fail Problem.no_slots
  var letters = List<u8>()
  for index, row in rows {
    if row.bytes.find_where(square => square is not (grid.block | grid.blank | 'A'..='Z'))
        is some(at) {
      fail Problem.bad_square(row: index + 1, column: at + 1)
    }

    if row.size != width { fail Problem.uneven_row(row: index + 1) }
    letters.extend(row)
  }

  slots = find_slots(letters, width)
  if find_lone_square(letters, slots) is some(square) {
    fail Problem.lone_square(row: square / width + 1, column: square % width + 1)
  }

  if slots.is_empty() { fail Problem.no_slots }
  entries = slots.map(slot => slot.read(letters))
  if first_repeat(entries) is some((earlier, later)) {
    word = entries[later].utf8_lossy()
    fail Problem.repeated_entry(slots[earlier].name(), slots[later].name(), word)
  }

  Grid { width, letters, slots }
}

// Numbers the slots as a newspaper does, so two that begin in one square share a number.
fn find_slots(letters: [u8], width: Int) -> List<Slot> {
  var slots = List<Slot>(), number = 1
  for start in 0..letters.size {
    earlier = slots.size
    for direction in Direction.all {
      squares = run_from(letters, width, start, direction)
      if squares.size >= 2 { slots.push(Slot { number, direction, squares }) }
    }

    if slots.size > earlier { number += 1 }
  }

  slots
}

// The run of white squares that begins at `start`, which is empty if none begins there.
fn run_from(letters: [u8], width: Int, start: Size, direction: Direction) -> List<Size> {
  column = start % width
  (first, end, step) = match direction {
    :across => (start - column, start - column + width, 1)
    :down => (column, letters.size, width)
  }

  if start > first and letters[start - step] != block { return [] }
  var squares = List<Size>(), square = start
  while square < end and letters[square] != block {
    squares.push(square)
    square += step
  }

  squares
}

// No word could give a letter to a white square that's in no slot, or confirm one that it has.
fn find_lone_square(letters: [u8], slots: [Slot]) -> Size? {
  var is_settled = letters.map(letter => letter == block)
  for slot in slots {
    for square in slot.squares { is_settled[square] = true }
  }

  is_settled.find(false)
}
