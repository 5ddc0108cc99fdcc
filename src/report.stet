// What the setter is shown.
import ./fill { Attempt }
import ./grid { Direction, Grid, Slot }
import ./search { has_dead_end }

// A line for each row of the grid.
spec fn picture_of(letters: [u8], width: Int) -> [u8] {
  require width > 0

  range_list(0, letters.size / width).flat_map(row => row_of(letters, width, row) + "\n")
}

spec fn row_of(letters: [u8], width: Int, row: Int) -> [u8] {
  if 0 <= row * width <= (row + 1) * width <= letters.size {
    letters[row * width..(row + 1) * width]
  } else {
    []
  }
}

spec fn line_for(slot: Slot, letters: [u8]) -> [u8] {
  "{slot.number} {slot.direction.name}: " + slot.entry_in(letters)
}

// An empty line and then a line for each entry in this direction, if there are any.
spec fn entries_of(puzzle: Grid, letters: [u8], direction: Direction) -> [u8] {
  slots = puzzle.slots.filter(slot => slot.direction == direction)
  if slots.size == 0 {
    []
  } else {
    "\n" + slots.flat_map(slot => line_for(slot, letters) + "\n")
  }
}

spec fn section_of(title: [u8], slots: [Slot], letters: [u8]) -> [u8] {
  if slots.size == 0 { return [] }
  "\n" + title + ":\n" + slots.flat_map(slot => "  " + line_for(slot, letters) + "\n")
}

spec fn is_ascii(letters: [u8]) -> Bool {
  every letter in letters { letter < 128 }
}

pub fn of(puzzle: Grid, attempt: Attempt) -> Text {
  proved require if attempt.outcome is :filled(letters) { puzzle.is_completed_by(letters) }
  proved require if attempt.outcome is :words_clash(dead_ends, _) {
    dead_ends.size == puzzle.slots.size and has_dead_end(dead_ends)
  }

  claim if attempt.outcome is :filled(letters) {
    result
      == picture_of(letters, puzzle.width)
        + entries_of(puzzle, letters, :across)
        + entries_of(puzzle, letters, :down)
  }

  claim if attempt.outcome is :lacks_words(wordless, only_banned, unanswered) {
    result
      == headline(attempt)
        + section_of("No possible words", wordless, puzzle.letters)
        + section_of("Only banned words", only_banned, puzzle.letters)
        + section_of("Not answered", unanswered, puzzle.letters)
  }

  claim if attempt.outcome is :words_clash(_, _) {
    any slot in puzzle.slots {
      result.starts_with(
        headline(attempt)
          + "\nNo possible words that agree with the other entries:\n  "
          + line_for(slot, puzzle.letters)
      )
    }
  }

  match attempt.outcome {
    :filled(letters) => show_fill(puzzle, letters)
    :lacks_words(wordless, only_banned, unanswered) => {
      headline(attempt)
        + show_slots("No possible words", wordless, puzzle.letters)
        + show_slots("Only banned words", only_banned, puzzle.letters)
        + show_slots("Not answered", unanswered, puzzle.letters)
    }
    :words_clash(dead_ends, _) => headline(attempt) + show_dead_ends(puzzle, dead_ends)
  }
}

fn show_fill(puzzle: Grid, letters: [u8]) -> Text {
  proved require puzzle.is_completed_by(letters)
  claim result
    == picture_of(letters, puzzle.width)
      + entries_of(puzzle, letters, :across)
      + entries_of(puzzle, letters, :down)

  var text = ""
  for row in 0..letters.size / puzzle.width {
    invariant text
      == range_list(0, row).flat_map(each => row_of(letters, puzzle.width, each) + "\n")

    text.add("{as_text(letters[row * puzzle.width..(row + 1) * puzzle.width])}\n")
  }

  text + show_entries(puzzle, letters, :across) + show_entries(puzzle, letters, :down)
}

fn show_entries(puzzle: Grid, letters: [u8], direction: Direction) -> Text {
  proved require is_ascii(letters)
  claim result == entries_of(puzzle, letters, direction)

  slots = puzzle.slots.filter(slot => slot.direction == direction)
  var text = if slots.is_empty() { "" } else { "\n" }
  for slot in slots { text.add("{entry(slot, letters)}\n") }
  text
}

fn headline(attempt: Attempt) -> Text {
  claim result.starts_with("The grid has no fill")
    == (attempt.stop is :all_answered and not attempt.outcome.rests_on_ban())
  claim result.starts_with("The grid can't be filled from the words that aren't banned")
    == (attempt.stop is :all_answered and attempt.outcome.rests_on_ban())

  match attempt.stop {
    :all_answered if attempt.outcome.rests_on_ban() => {
      "The grid can't be filled from the words that aren't banned.\n"
    }
    :all_answered => "The grid has no fill.\n"
    :budget_spent => "Gave up: the budget is spent.\n"
    :service_failed(_) => "Gave up: the dictionary service failed.\n"
  }
}

// The slots that ran out most often come first, as the likeliest ones to change.
fn show_dead_ends(puzzle: Grid, dead_ends: [Int]) -> Text {
  proved require dead_ends.size == puzzle.slots.size and has_dead_end(dead_ends)
  claim any slot in puzzle.slots {
    result.starts_with(
      "\nNo possible words that agree with the other entries:\n  " + line_for(slot, puzzle.letters)
    )
  }

  var stuck = List<(Int, Text)>()
  for index, slot in puzzle.slots {
    invariant every item in stuck {
      any each in puzzle.slots { item.1 == line_for(each, puzzle.letters) }
    }

    if dead_ends[index] > 0 { stuck.push((dead_ends[index], entry(slot, puzzle.letters))) }
  }

  stuck.sort_by(((times, _)) => -times)
  spec start = "\nNo possible words that agree with the other entries:\n  " + stuck[0].1
  var text = "\nNo possible words that agree with the other entries:\n"
  for at, (times, line) in stuck {
    invariant if at == 0 { text + "  " + stuck[0].1 == start } else { text.starts_with(start) }

    text.add("  {line} ({times.with_noun("dead end", "dead ends")})\n")
  }

  text
}

fn entry(slot: Slot, letters: [u8]) -> Text {
  proved require is_ascii(letters)
  claim result == line_for(slot, letters)

  "{slot.name()}: {as_text(slot.read(letters))}"
}

fn as_text(letters: [u8]) -> Text {
  proved require is_ascii(letters)
  claim result == letters

  letters.utf8_lossy()
}

fn show_slots(title: Str, slots: [Slot], letters: [u8]) -> Text {
  proved require is_ascii(letters)
  claim result == section_of(title, slots, letters)

  var text = if slots.is_empty() { "" } else { "\n{title}:\n" }
  for slot in slots { text.add("  {entry(slot, letters)}\n") }
  text
}
