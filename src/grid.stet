// A crossword grid, and the slots that its across and down entries go in.

pub const block: u8 = '#'
pub const blank: u8 = '.'

pub type Direction = across | down

// A run of two or more white squares. `squares` has their positions in the grid, in reading order.
pub data Slot { number: Int, direction: Direction, squares: List<Size> }

pub fn Slot.name(self) -> Text { "{@number} {@direction.name}" }

// What the slot holds in a grid whose squares are `letters`.
pub fn Slot.read(self, letters: [u8]) -> List<u8> {
  claim result.size == @squares.size
  claim every i in 0..result.size { result[i] == letters[@squares[i]] }
  claim result == @entry_in(letters)

  @squares.map(square => letters[square])
}

// The same for claims, which use this and not `read`, as it has a value for `letters` of any size.
pub spec fn Slot.entry_in(self, letters: [u8]) -> List<u8> {
  @squares.map(square => letters.get(square) else block)
}

// The first entry that repeats an earlier one, as the positions of the earlier one and of itself.
// An entry that has a blank repeats nothing.
pub fn first_repeat(entries: [List<u8>]) -> (Size, Size)? {
  claim (result is none) == has_no_repeat(entries)
  claim if result is some((earlier, later)) {
    earlier < later < entries.size
      and entries[earlier] == entries[later]
      and not entries[later].has(blank)
      and has_no_repeat(entries[..later])
  }

  for later, entry in entries {
    if not entry.has(blank) and entries[..later].find(entry) is some(earlier) {
      return (earlier, later)
    }
  }

  none
}

pub spec fn has_no_repeat(entries: [List<u8>]) -> Bool {
  every later in 0..entries.size {
    every earlier in 0..later {
      entries[later].has(blank) or entries[earlier] != entries[later]
    }
  }
}

// Whether `second` is just right of `first` in the same row, or just below it.
pub spec fn is_next(width: Int, direction: Direction, first: Int, second: Int) -> Bool {
  match direction {
    :across => second == first + 1 and width > 0 and second % width != 0
    :down => second == first + width
  }
}

// Whether these are white squares in a line, with a block or the grid's edge at each end.
pub spec fn is_run(letters: [u8], width: Int, direction: Direction, squares: [Size]) -> Bool {
  squares.size > 0
    and (every square in squares { square < letters.size and letters[square] != block })
    and (every i in 1..squares.size { is_next(width, direction, squares[i - 1], squares[i]) })
    and every other, letter in letters {
      letter == block
        or not (is_next(width, direction, other, squares[0])
          or is_next(width, direction, squares[squares.size - 1], other))
    }
}

// Whether the slots are the runs of two or more squares: all of those, and nothing else.
pub spec fn are_slots_of(slots: [Slot], letters: [u8], width: Int) -> Bool {
  (every slot in slots {
    slot.squares.size >= 2 and is_run(letters, width, slot.direction, slot.squares)
  })
    and every direction: Direction {
      every squares: List<Size> {
        if squares.size >= 2 and is_run(letters, width, direction, squares) {
          any slot in slots { slot.direction == direction and slot.squares == squares }
        }
      }
    }
}

// Whether the slots go by their first squares, with across before down, so that none comes twice.
// They're numbered from 1, and two that begin in one square share a number.
pub spec fn are_numbered(slots: [Slot]) -> Bool {
  (every slot in slots { slot.squares.size > 0 })
    and (slots.size == 0 or slots[0].number == 1)
    and every i in 1..slots.size {
      (previous, slot) = (slots[i - 1], slots[i])
      if previous.squares[0] == slot.squares[0] {
        slot.number == previous.number and previous.direction is :across and slot.direction is :down
      } else {
        slot.number == previous.number + 1 and previous.squares[0] < slot.squares[0]
      }
    }
}

// `letters` has a block, a blank or a capital for each square, row by row.
pub type Grid {
  pub readonly width: Int,
  pub readonly letters: List<u8>,
  pub readonly slots: List<Slot>,
}
  claim @width > 0 and @letters.size % @width == 0
  claim every letter in @letters { letter == block or letter == blank or 'A' <= letter <= 'Z' }
  claim are_slots_of(@slots, @letters, @width) and are_numbered(@slots)

  // No white square is left out.
  claim every square, letter in @letters {
    letter == block or any slot in @slots { slot.squares.has(square) }
  }

// Whether `letters` is this grid with a capital in each blank, and no two entries the same.
pub spec fn Grid.is_completed_by(self, letters: [u8]) -> Bool {
  letters.size == @letters.size
    and (every square, sketched in @letters {
      if sketched == blank { 'A' <= letters[square] <= 'Z' } else { letters[square] == sketched }
    })
    and @slots.all_distinct(slot => slot.entry_in(letters))
}

// Rows and columns count from 1.
pub type Problem =
  | no_slots
  | bad_square(row: Int, column: Int)
  | uneven_row(row: Int)
  | shifted_row(row: Int)
  | lone_square(row: Int, column: Int)
  | repeated_entry(earlier: Text, later: Text, word: Text)

pub fn Problem.message(self) -> Text {
  match self {
    :no_slots => "the grid has no entries"
    :bad_square(row, column) => "row {row}, column {column}: expected a letter A to Z, . or #"
    :uneven_row(row) => "row {row} isn't as long as the first row"
    :shifted_row(row) => "row {row} doesn't begin with the same spaces and tabs as the first row"
    :lone_square(row, column) => "row {row}, column {column}: this square is in no entry"
    :repeated_entry(earlier, later, word) => "{earlier} and {later} are both {word}"
  }
}

// `indent` has the spaces and tabs ahead of the row's squares, which are in capitals.
type Row { indent: List<u8>, squares: Text }

// Blank lines above and below the grid aren't rows, but one within it is a row with no squares.
fn rows_of(sketch: Str) -> List<Row> {
  lines = sketch.lines()
  first = lines.find_where(line => not line.trim().is_empty()) else return []
  last = lines.find_last_where(line => not line.trim().is_empty()) else return []
  var rows = lines[first..last + 1].map(line => Row {
    indent: line.bytes[..line.size - line.trim_start().size].filter(byte => byte is ' ' | '\t'),
    squares: line.trim().upper_ascii(),
  })

  // `lines` only drops a byte-order mark at the very start, and not one after blank lines or
  // spaces.
  rows[0].squares = rows[0].squares.trim_prefix("\u{feff}").trim()
  rows
}

// Reads a sketch, which has a line for each row.
pub fn parse(sketch: Str) -> Grid {
  claim if succeeds {
    result.letters == rows_of(sketch).flat_map(row => row.squares.bytes)
      and every row in rows_of(sketch) { row.squares.size == result.width }
  }

  rows = rows_of(sketch)
  width = rows.first()?.squares.size else fail Problem.no_slots
  var letters = List<u8>()
  for index, row in rows {
    if row.squares.bytes.find_where(square => square is not (grid.block | grid.blank | 'A'..='Z'))
        is some(at) {
      fail Problem.bad_square(row: index + 1, column: at + 1)
    }

    if row.squares.size != width { fail Problem.uneven_row(row: index + 1) }
    letters.extend(row.squares)
  }

  // A space may have been meant as a blank, and then trimming it has moved the row's squares.
  if rows.find_where(row => row.indent != rows[0].indent) is some(index) {
    fail Problem.shifted_row(row: index + 1)
  }

  slots = find_slots(letters, width)
  if find_lone_square(letters, slots) is some(square) {
    fail Problem.lone_square(row: square / width + 1, column: square % width + 1)
  }

  if slots.is_empty() { fail Problem.no_slots }
  entries = slots.map(slot => slot.read(letters))
  if first_repeat(entries) is some((earlier, later)) {
    word = entries[later].utf8_lossy()
    fail Problem.repeated_entry(slots[earlier].name(), slots[later].name(), word)
  }

  Grid { width, letters, slots }
}

// Numbers the slots as a newspaper does, so two that begin in one square share a number.
fn find_slots(letters: [u8], width: Int) -> List<Slot> {
  proved require letters.size == 0 or (width > 0 and letters.size % width == 0)
  claim are_slots_of(result, letters, width) and are_numbered(result)

  var slots = List<Slot>(), number = 1
  for start in 0..letters.size {
    invariant number == if slots.size == 0 { 1 } else { slots[slots.size - 1].number + 1 }
    invariant every slot in slots {
      slot.squares.size >= 2
        and slot.squares[0] < start
        and is_run(letters, width, slot.direction, slot.squares)
    }

    invariant every direction: Direction {
      every squares: List<Size> {
        if squares.size >= 2 and squares[0] < start and is_run(letters, width, direction, squares) {
          any slot in slots { slot.direction == direction and slot.squares == squares }
        }
      }
    }

    earlier = slots.size
    across = run_from(letters, width, start, :across)
    down = run_from(letters, width, start, :down)
    if across.size >= 2 {
      slots.push(Slot { number, direction: :across, squares: across })
    }

    if down.size >= 2 { slots.push(Slot { number, direction: :down, squares: down }) }
    if slots.size > earlier { number += 1 }
  }

  slots
}

// The run of white squares that begins at `start`, which is empty if none begins there.
fn run_from(letters: [u8], width: Int, start: Size, direction: Direction) -> List<Size> {
  proved require width > 0 and start < letters.size
  claim result.size == 0 or (result[0] == start and is_run(letters, width, direction, result))
  claim every squares: List<Size> {
    if is_run(letters, width, direction, squares) and squares[0] == start { result == squares }
  }

  step = if direction is :across { 1 } else { width }
  if letters[start] == block or are_joined(letters, width, direction, start - step, start) {
    return []
  }

  var squares: List<Size> = [start], square = start
  while are_joined(letters, width, direction, square, square + step) {
    invariant squares.size > 0 and squares[0] == start and squares[squares.size - 1] == square
    invariant every run: List<Size> {
      if is_run(letters, width, direction, run) and run[0] == start { squares.is_prefix_of(run) }
    }

    square += step
    squares.push(square)
  }

  squares
}

// Whether both squares are white, and the second comes next after the first.
fn are_joined(letters: [u8], width: Int, direction: Direction, first: Int, second: Int) -> Bool {
  first >= 0
    and second < letters.size
    and letters[first] != block
    and letters[second] != block
    and (direction is :down or second % width != 0)
}

// No word could give a letter to a white square that's in no slot, or confirm one that it has.
fn find_lone_square(letters: [u8], slots: [Slot]) -> Size? {
  claim if result is none {
    every square, letter in letters {
      letter == block or any slot in slots { slot.squares.has(square) }
    }
  }

  var is_settled = letters.map(letter => letter == block)
  for slot in slots {
    invariant every square, letter in letters {
      if is_settled[square] {
        letter == block or any user in slots { user.squares.has(square) }
      }
    }

    for square in slot.squares { is_settled[square] = true }
  }

  is_settled.find(false)
}
