// These tests run the real main on a simulated machine, against a fake dictionary service.
// There are more in ban.tests, cache_file.tests and waits.tests.
import server/scenarios {
  CommandResult, Peers, checkpoint, peer_address, run_command, set_peer, write_file,
}
import ./fake_service { Dictionary, Move, english, picture_in, ring, with_settings, with_tool }
import ./helpers {
  SmallSketch, SmallWord, dictionary_of, has_fill, is_fill_of, sketch_of, three_letter_words, words,
}

with scenarios

with Peers = Dictionary { entries: words(english) }

test "it prints the fill and its entries" {
  with_tool(() => {
    expect run_command("ring --budget 10") == CommandResult {
      stdout: "CAT\nO#E\nWIN\n\n1 across: CAT\n3 across: WIN\n\n1 down: COW\n2 down: TEN\n",
      stderr: "crossfill: used 2 of 10 requests\n",
    }

    expect Peers.asked == ["C..", "..N"]
  })
}

test "one request can fill a grid whose slots are all one length" {
  with_tool(() => {
    expect picture_in(run_command("ring --budget 1")) == "CAT\nO#E\nWIN"
    expect Peers.asked == ["..."]
  })
}

test "crossings don't force a word into the fill twice" {
  Peers.entries = words("age ago bad bat den dew one pet ten tow")
  with_tool(() => {
    run = run_command("--budget 10", input: "BAT\n...\n...")
    expect (run.exit_code, picture_in(run)) == (0, "BAT\nAGO\nDEW")
    expect Peers.asked == ["..."]
  })
}

test "a slot leaves a word for another that has no other" {
  Peers.entries = words("cat cab cot")
  with_tool(() => {
    run = run_command("--budget 10", input: "CA.#C.T#.AT")
    expect (run.exit_code, picture_in(run)) == (0, "CAB#COT#CAT")
  })
}

test "a word may be part of another" {
  Peers.entries = words("cat cats")
  with_tool(() => {
    run = run_command("--budget 10", input: "CAT#....")
    expect (run.exit_code, picture_in(run)) == (0, "CAT#CATS")
  })
}

test "twenty slots need twenty words" {
  sketch = "..." + "#...".repeat(19)
  with_tool(() => {
    Peers.entries = three_letter_words(20)
    run = run_command("--budget 10", input: sketch)
    expect run.exit_code == 0 and is_fill_of(sketch, picture_in(run), three_letter_words(20))
    Peers.entries = three_letter_words(19)
    expect run_command("--budget 10", input: sketch).exit_code == 1
  })
}

test "it lists every slot that the service has no words for" {
  with_tool(() => {
    expect run_command("--budget 10", input: "QA.\n.#.\n..N") == CommandResult {
      exit_code: 1,
      stdout: "The grid has no fill.\n\nNo possible words:\n  1 across: QA.\n  1 down: Q..\n",
      stderr: "crossfill: used 2 of 10 requests\n",
    }
  })
}

test "a word that an earlier answer left out counts once a later one lists it" {
  Peers.entries = words("bat cat")
  Peers.script = [Move { entries: words("bat") }]
  with_tool(() => {
    run = run_command("--budget 10", input: "CA.#.AT")
    expect Peers.asked == ["CA.", ".AT"]
    expect (run.exit_code, picture_in(run)) == (0, "CAT#BAT")
  })
}

test "a word that a later answer leaves out is no longer a word" {
  Peers.entries = words("cat tab")
  Peers.script = [Move { entries: words("cab cat tab") }]
  with_tool(() => {
    run = run_command("--budget 10", input: "CA.#.AB")
    expect Peers.asked == ["CA.", ".AB"]
    expect (run.exit_code, picture_in(run)) == (0, "CAT#TAB")
  })
}

test "it lists the slots whose words can't agree with their crossings" {
  with_tool(() => {
    run = run_command("--budget 10", input: "...\n.##")
    expect run.exit_code == 1
    expect run.stdout == """
      The grid has no fill.

      No possible words that agree with the other entries:
        1 across: ... (1 dead end)

      """
  })
}

test "a grid whose every fill has a repeat has no fill" {
  Peers.entries = words("bat are ten")
  with_tool(() => {
    run = run_command("--budget 10", input: "BAT\n...\n...")
    expect run.exit_code == 1
    expect run.stdout == """
      The grid has no fill.

      No possible words that agree with the other entries:
        1 down: B.. (1 dead end)

      """
  })
}

test "a slot whose only word the setter has used is listed, but not as having no words" {
  Peers.entries = words("cat Cat")
  (sketch, slot) = each(("CAT#...", "2 across"), ("...#CAT", "1 across"))
  with_tool(() => {
    run = run_command("--budget 10", input: sketch)
    expect run.exit_code == 1
    expect run.stdout == """
      The grid has no fill.

      No possible words that agree with the other entries:
        {slot}: ... (1 dead end)

      """
  })
}

test "when the budget is spent, it says what it has learned and what it hasn't" {
  with_tool(() => {
    expect run_command("--budget 1", input: "Q..\n.##") == CommandResult {
      exit_code: 3,
      stdout: """
        Gave up: the budget is spent.

        No possible words:
          1 down: Q.

        Not answered:
          1 across: Q..

        """,
      stderr: "crossfill: used 1 of 1 request\n",
    }
  })
}

test "a service that fails isn't taken to have no words" {
  with_tool(() => {
    set_peer("dictionary", :status(404))
    expect run_command("--budget 10", input: "C..") == CommandResult {
      exit_code: 4,
      stdout: "Gave up: the dictionary service failed.\n\nNot answered:\n  1 across: C..\n",
      stderr: """
        crossfill: the dictionary service failed: it answered with status 404
        crossfill: used 1 of 10 requests

        """,
    }
  })
}

test "a token is sent to the service, and never shown" {
  settings: [Str] = ["DICTIONARY_URL={peer_address("dictionary")}", "DICTIONARY_TOKEN=placeholder"]
  with_settings(settings, () => {
    since = checkpoint()
    expect run_command("--budget 1", input: "C..").exit_code == 0
    expect since.outgoing_calls("GET /words") is [call] and call.contains("Bearer placeholder")
    expect not since.was_logged("placeholder")
  })
}

test "bad input costs no requests" {
  with_tool(() => {
    expect run_command("x --budget 9")
      == CommandResult { exit_code: 2, stderr: "crossfill: \"x\": no such file or folder\n" }
    expect run_command("--budget 9", input: "..\n.")
      == CommandResult { exit_code: 2, stderr: "crossfill: row 2 isn't as long as the first row\n" }
    for options in ["", "--budget -1", "--budget 9 --rate 0", "--budget 9 --per 0s"] {
      expect run_command("ring {options}").exit_code == 2
    }

    expect Peers.asked.is_empty()
  })
}

test "an option that's out of range, or a second sketch, is bad input, and is named" {
  (options, named) = each(
    ("--budget 10 --rate 2147483648", "--rate"),
    ("--budget 10 --per 8785h", "8784h"),
    ("--budget 2.5", "--budget"),
    ("--budget 10 monday tuesday", "GRID"),
  )
  with_tool(() => {
    write_file("monday", "CA.\n")
    write_file("tuesday", "CO.\n")
    run = run_command(options, input: "CA.\n")
    expect (run.exit_code, run.stdout) == (2, "") and run.stderr.contains(named)
    expect Peers.asked.is_empty()
  })
}

test "rows that aren't indented alike are bad input" {
  complaint = "crossfill: row 2 doesn't begin with the same spaces and tabs as the first row\n"
  with_tool(() => {
    expect run_command("--budget 10", input: each(" A.\n.# \n IN", " AT\n.."))
      == CommandResult { exit_code: 2, stderr: complaint }
    expect Peers.asked.is_empty()
  })
}

test "a whole sketch may be indented, and spaces after a row are ignored" {
  Peers.entries = words("an at no to")
  with_tool(() => {
    run = run_command("--budget 10", input: each("  AT\n  ..", "AT  \n.."))
    expect (run.exit_code, picture_in(run)) == (0, "AT\nNO")
  })
}

test "a sketch that has an entry twice is bad input" {
  (sketch, complaint) = each(
    ("CAT\nA#.\nT..", "1 across and 1 down are both CAT"),
    ("DOG#cat#CAT#DOG", "2 across and 3 across are both CAT"),
  )
  with_tool(() => {
    expect run_command("--budget 10", input: sketch)
      == CommandResult { exit_code: 2, stderr: "crossfill: {complaint}\n" }
    expect Peers.asked.is_empty()
  })
}

test "the service's address is required" {
  with_settings([], () => {
    expect run_command("ring --budget 9")
      == CommandResult { exit_code: 2, stderr: "crossfill: DICTIONARY_URL isn't set\n" }
  })
}

test "it fills the grids that the model can, and asks nothing twice" (
  rows: SmallSketch,
  entries: List<SmallWord>,
  is_tight: Bool,
) {
  (sketch, dictionary) = (sketch_of(rows), dictionary_of(entries))
  _ = grid.parse(sketch) catch _ { return }
  Peers.entries = dictionary
  with_tool(() => {
    run = run_command("--budget {if is_tight { 2 } else { 12 }}", input: sketch)
    expect run.exit_code == if has_fill(sketch, dictionary) { 0 } else { 1 }
    if run.exit_code == 0 { expect is_fill_of(sketch, picture_in(run), dictionary) }
    if run.exit_code == 1 {
      expect run.stdout.lines().any(line => line.starts_with("  "))
    }

    expect Set.of(Peers.asked).size == Peers.asked.size
  })
}

test "whatever fails, the budget holds, and the grid is never misfilled or called impossible" {
  with_tool(() => {
    run = simulate(() => run_command("--budget 3", input: ring))
    expect Peers.asked.size <= 3
    expect not run.stdout.contains("no fill") and not run.stdout.contains("No possible words")
    if run.exit_code == 0 { expect is_fill_of(ring, picture_in(run), words(english)) }
  })
}
