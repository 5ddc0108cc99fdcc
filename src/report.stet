// What the setter is shown.
import ./fill { Attempt }
import ./grid { Direction, Grid, Slot }

pub fn of(puzzle: Grid, attempt: Attempt) -> Text {
  match attempt.outcome {
    :filled(letters) => show_fill(puzzle, letters)
    :lacks_words(wordless, unanswered) => {
      headline(attempt)
        + section("No possible words", wordless.map(slot => entry(slot, puzzle.letters)))
        + section("Not answered", unanswered.map(slot => entry(slot, puzzle.letters)))
    }
    :words_clash(dead_ends) => headline(attempt) + show_dead_ends(puzzle, dead_ends)
  }
}

fn show_fill(puzzle: Grid, letters: [u8]) -> Text {
  var text = ""
  for row in letters.chunks(puzzle.width) { text.add("{row.utf8_lossy()}\n") }
  for direction in Direction.all {
    slots = puzzle.slots.filter(slot => slot.direction == direction)
    if not slots.is_empty() { text.add("\n") }
    for slot in slots { text.add("{entry(slot, letters)}\n") }
  }

  text
}

fn headline(attempt: Attempt) -> Text {
  match attempt.stop {
    :all_answered => "The grid has no fill.\n"
    :budget_spent => "Gave up: the budget is spent.\n"
    :service_failed(_) => "Gave up: the dictionary service failed.\n"
  }
}

// The slots that ran out most often come first, as the likeliest ones to change.
fn show_dead_ends(puzzle: Grid, dead_ends: [Int]) -> Text {
  var stuck = List<(Int, Text)>()
  for index, slot in puzzle.slots {
    if dead_ends[index] > 0 { stuck.push((dead_ends[index], entry(slot, puzzle.letters))) }
  }

  stuck.sort_by(((times, _)) => -times)
  section(
    "No possible words that agree with the other entries",
    stuck.map(((times, line)) => "{line} ({times.with_noun("dead end", "dead ends")})"),
  )
}

fn entry(slot: Slot, letters: [u8]) -> Text { "{slot.name()}: {slot.read(letters).utf8_lossy()}" }

fn section(title: Str, lines: [Text]) -> Text {
  if lines.is_empty() { return "" }
  "\n{title}:\n" + lines.map(line => "  {line}\n").join("")
}
