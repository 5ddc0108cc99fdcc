// These tests run the real main on a simulated machine, against a fake dictionary service.
import server/scenarios { CommandResult, Peers, checkpoint, peer_address, run_command, set_peer }
import ./fake_service { Dictionary, Move, english, ring, with_settings, with_tool }
import ./helpers {
  SmallSketch, SmallWord, dictionary_of, has_fill, is_fill_of, sketch_of, three_letter_words,
  whole_entries_of, words,
}

with scenarios

with Peers = Dictionary { entries: words(english) }

fn picture_in(run: CommandResult) -> Text { run.stdout.cut_text("\n\n").0 }

test "it prints the fill and its entries" {
  with_tool(() => {
    expect run_command("ring --budget 10") == CommandResult {
      stdout: "CAT\nO#E\nWIN\n\n1 across: CAT\n3 across: WIN\n\n1 down: COW\n2 down: TEN\n",
      stderr: "crossfill: used 2 of 10 requests\n",
    }

    expect Peers.asked == ["C..", "..N"]
  })
}

test "one request can fill a grid whose slots are all one length" {
  with_tool(() => {
    expect picture_in(run_command("ring --budget 1")) == "CAT\nO#E\nWIN"
    expect Peers.asked == ["..."]
  })
}

test "crossings don't force a word into the fill twice" {
  Peers.entries = words("age ago bad bat den dew one pet ten tow")
  with_tool(() => {
    run = run_command("--budget 10", input: "BAT\n...\n...")
    expect (run.exit_code, picture_in(run)) == (0, "BAT\nAGO\nDEW")
    expect Peers.asked == ["..."]
  })
}

test "a slot leaves a word for another that has no other" {
  Peers.entries = words("cat cab cot")
  with_tool(() => {
    run = run_command("--budget 10", input: "CA.#C.T#.AT")
    expect (run.exit_code, picture_in(run)) == (0, "CAB#COT#CAT")
  })
}

test "a word may be part of another" {
  Peers.entries = words("cat cats")
  with_tool(() => {
    run = run_command("--budget 10", input: "CAT#....")
    expect (run.exit_code, picture_in(run)) == (0, "CAT#CATS")
  })
}

test "twenty slots need twenty words" {
  sketch = "..." + "#...".repeat(19)
  with_tool(() => {
    Peers.entries = three_letter_words(20)
    run = run_command("--budget 10", input: sketch)
    expect run.exit_code == 0 and is_fill_of(sketch, picture_in(run), three_letter_words(20))
    Peers.entries = three_letter_words(19)
    expect run_command("--budget 10", input: sketch).exit_code == 1
  })
}

test "it lists every slot that the service has no words for" {
  with_tool(() => {
    expect run_command("--budget 10", input: "QA.\n.#.\n..N") == CommandResult {
      exit_code: 1,
      stdout: "The grid has no fill.\n\nNo possible words:\n  1 across: QA.\n  1 down: Q..\n",
      stderr: "crossfill: used 2 of 10 requests\n",
    }
  })
}

test "a word that one answer left out and another listed is still a word" {
  Peers.entries = words("bat cat")
  Peers.script = [Move { entries: words("bat") }]
  with_tool(() => {
    run = run_command("--budget 10", input: "CA.#.AT")
    expect Peers.asked == ["CA.", ".AT"]
    expect (run.exit_code, picture_in(run)) == (0, "CAT#BAT")
  })
}

test "a word that a later answer leaves out is no longer a word" {
  Peers.entries = words("cat tab")
  Peers.script = [Move { entries: words("cab cat tab") }]
  with_tool(() => {
    run = run_command("--budget 10", input: "CA.#.AB")
    expect Peers.asked == ["CA.", ".AB"]
    expect (run.exit_code, picture_in(run)) == (0, "CAT#TAB")
  })
}

test "it lists the slots whose words can't agree with their crossings" {
  with_tool(() => {
    run = run_command("--budget 10", input: "...\n.##")
    expect run.exit_code == 1
    expect run.stdout == """
      The grid has no fill.

      No possible words that agree with the other entries:
        1 across: ... (1 dead end)

      """
  })
}

test "a grid whose every fill has a repeat has no fill" {
  Peers.entries = words("bat are ten")
  with_tool(() => {
    run = run_command("--budget 10", input: "BAT\n...\n...")
    expect run.exit_code == 1
    expect run.stdout == """
      The grid has no fill.

      No possible words that agree with the other entries:
        1 down: B.. (1 dead end)

      """
  })
}

test "a slot whose only word the setter has used is listed, but not as having no words" {
  Peers.entries = words("cat Cat")
  (sketch, slot) = each(("CAT#...", "2 across"), ("...#CAT", "1 across"))
  with_tool(() => {
    run = run_command("--budget 10", input: sketch)
    expect run.exit_code == 1
    expect run.stdout == """
      The grid has no fill.

      No possible words that agree with the other entries:
        {slot}: ... (1 dead end)

      """
  })
}

test "when the budget is spent, it says what it has learned and what it hasn't" {
  with_tool(() => {
    expect run_command("--budget 1", input: "Q..\n.##") == CommandResult {
      exit_code: 3,
      stdout: """
        Gave up: the budget is spent.

        No possible words:
          1 down: Q.

        Not answered:
          1 across: Q..

        """,
      stderr: "crossfill: used 1 of 1 request\n",
    }
  })
}

test "a service that fails isn't taken to have no words" {
  with_tool(() => {
    set_peer("dictionary", :status(404))
    expect run_command("--budget 10", input: "C..") == CommandResult {
      exit_code: 4,
      stdout: "Gave up: the dictionary service failed.\n\nNot answered:\n  1 across: C..\n",
      stderr: """
        crossfill: the dictionary service failed: it answered with status 404
        crossfill: used 1 of 10 requests

        """,
    }
  })
}

test "a token is sent to the service, and never shown" {
  settings: [Str] = ["DICTIONARY_URL={peer_address("dictionary")}", "DICTIONARY_TOKEN=placeholder"]
  with_settings(settings, () => {
    since = checkpoint()
    expect run_command("--budget 1", input: "C..").exit_code == 0
    expect since.outgoing_calls("GET /words") is [call] and call.contains("Bearer placeholder")
    expect not since.was_logged("placeholder")
  })
}

test "bad input costs no requests" {
  with_tool(() => {
    expect run_command("x --budget 9")
      == CommandResult { exit_code: 2, stderr: "crossfill: \"x\": no such file or folder\n" }
    expect run_command("--budget 9", input: "..\n.")
      == CommandResult { exit_code: 2, stderr: "crossfill: row 2 isn't as long as the first row\n" }
    for options in ["", "--budget -1", "--budget 9 --rate 0", "--budget 9 --per 0s"] {
      expect run_command("ring {options}").exit_code == 2
    }

    expect Peers.asked.is_empty()
  })
}

test "rows that aren't indented alike are bad input" {
  complaint = "crossfill: row 2 doesn't begin with the same spaces and tabs as the first row\n"
  with_tool(() => {
    expect run_command("--budget 10", input: each(" A.\n.# \n IN", " AT\n.."))
      == CommandResult { exit_code: 2, stderr: complaint }
    expect Peers.asked.is_empty()
  })
}

test "a whole sketch may be indented, and spaces after a row are ignored" {
  Peers.entries = words("an at no to")
  with_tool(() => {
    run = run_command("--budget 10", input: each("  AT\n  ..", "AT  \n.."))
    expect (run.exit_code, picture_in(run)) == (0, "AT\nNO")
  })
}

test "a sketch that has an entry twice is bad input" {
  (sketch, complaint) = each(
    ("CAT\nA#.\nT..", "1 across and 1 down are both CAT"),
    ("DOG#cat#CAT#DOG", "2 across and 3 across are both CAT"),
  )
  with_tool(() => {
    expect run_command("--budget 10", input: sketch)
      == CommandResult { exit_code: 2, stderr: "crossfill: {complaint}\n" }
    expect Peers.asked.is_empty()
  })
}

test "a banned word is passed over, whatever its case" {
  Peers.entries = words("cab cat")
  (banned, fill) = each(("cab", "CAT"), ("CAT", "CAB"))
  with_tool(() => {
    run = run_command("--budget 10 --ban {banned}", input: "CA.")
    expect (run.exit_code, picture_in(run)) == (0, fill) and Peers.asked == ["CA."]
  })
}

test "bans add up, and may name a word twice" {
  Peers.entries = words("cab can cap cat")
  options = each("--ban cab,Cap", "--ban cab --ban Cap,cab", "--ban cab --ban Cap")
  with_tool(() => {
    run = run_command("--budget 10 {options}", input: "CA.#CA.")
    expect run.exit_code == 0 and picture_in(run) is "CAN#CAT" | "CAT#CAN"
  })
}

test "crossings don't force a banned word into the fill" {
  Peers.entries = words("an as at no so to")
  (banned, fill) = each(("an", "AT\nSO"), ("so", "AT\nNO"))
  with_tool(() => {
    run = run_command("--budget 10 --ban {banned}", input: "AT\n..")
    expect (run.exit_code, picture_in(run)) == (0, fill)
  })
}

test "only whole words are banned, and the dictionary needn't have them" {
  Peers.entries = words("cab cat cats")
  with_tool(() => {
    run = run_command("--budget 10 --ban cat,zebra", input: "CA.#CA..")
    expect (run.exit_code, picture_in(run)) == (0, "CAB#CATS") and Peers.asked.size == 2
  })
}

test "a ban on an empty word, or on one that isn't all letters, is bad input" {
  list =
    each(`""`, "cab,", ",cab", "cab,,cat", "e-mail", "c.t", `"cab, cat"`, "café", "cab --ban 1")
  with_tool(() => {
    run = run_command("--budget 10 --ban {list}", input: "CA.")
    expect (run.exit_code, run.stdout) == (2, "") and Peers.asked.is_empty()
    expect run.stderr.contains("must be words of the letters A to Z, with commas between them")
  })
}

test "a sketch that has a banned entry is bad input, and the first is named" {
  (sketch, banned, entry) = each(
    ("CAB#COT", "cot,cab", "1 across is CAB"),
    ("CAB\nO#.\nW..", "cow,cab", "1 across is CAB"),
    ("CA.\nO#.\nWIN", "win,cow", "1 down is COW"),
    ("CA.#cat", "cat", "2 across is CAT"),
  )
  with_tool(() => {
    expect run_command("--budget 10 --ban {banned}", input: sketch)
      == CommandResult { exit_code: 2, stderr: "crossfill: {entry}, which is banned\n" }
    expect Peers.asked.is_empty()
  })
}

test "the other complaints about a sketch come before a banned entry" {
  (sketch, complaint) = each(
    ("CAB#CAB", "1 across and 2 across are both CAB"),
    ("CAB#.", "row 1, column 5: this square is in no entry"),
  )
  with_tool(() => {
    expect run_command("--budget 10 --ban cot,cab", input: sketch)
      == CommandResult { exit_code: 2, stderr: "crossfill: {complaint}\n" }
  })
}

test "slots whose words are all banned are listed, but not as having no words" {
  with_tool(() => {
    run = run_command("--budget 10 --ban cab,cat,ox", input: "CA.#T..#O.")
    expect run.exit_code == 1
    expect run.stdout == """
      The grid can't be filled from the words that aren't banned.

      Only banned words:
        1 across: CA.
        3 across: O.

      """
  })
}

test "they're listed apart from slots with no words, and from unanswered ones" {
  with_tool(() => {
    lists = "\nNo possible words:\n  2 across: Q.\n\nOnly banned words:\n  1 across: O.\n"
    run = run_command("--budget 10 --ban ox", input: "O.#Q.#C..")
    expect (run.exit_code, run.stdout) == (1, "The grid has no fill.\n{lists}")
    spent = run_command("--budget 1 --ban ox", input: "O.#Q.#C..")
    expect (spent.exit_code, spent.stdout)
      == (3, "Gave up: the budget is spent.\n{lists}\nNot answered:\n  3 across: C..\n")
  })
}

test "a grid whose every fill has a banned word isn't said to have no fill" {
  with_tool(() => {
    run = run_command("--budget 10 --ban cab", input: "CA.#CA.")
    expect run.exit_code == 1
    expect run.stdout == """
      The grid can't be filled from the words that aren't banned.

      No possible words that agree with the other entries:
        2 across: CA. (1 dead end)

      """
  })
}

test "a ban that takes no word from any slot changes nothing" {
  sketch = each(ring, "CA.#CA.#CA.", "Q..", "CA.#.OW#.OW")
  with_tool(() => {
    command = "--budget {each(1, 10)}"
    expect run_command("{command} --ban zebra,cad,ox", input: sketch)
      == run_command(command, input: sketch)
  })
}

test "the service's address is required" {
  with_settings([], () => {
    expect run_command("ring --budget 9")
      == CommandResult { exit_code: 2, stderr: "crossfill: DICTIONARY_URL isn't set\n" }
  })
}

test "it fills the grids that the model can, and asks nothing twice" (
  rows: SmallSketch,
  entries: List<SmallWord>,
  is_tight: Bool,
) {
  (sketch, dictionary) = (sketch_of(rows), dictionary_of(entries))
  _ = grid.parse(sketch) catch _ { return }
  Peers.entries = dictionary
  with_tool(() => {
    run = run_command("--budget {if is_tight { 2 } else { 12 }}", input: sketch)
    expect run.exit_code == if has_fill(sketch, dictionary) { 0 } else { 1 }
    if run.exit_code == 0 { expect is_fill_of(sketch, picture_in(run), dictionary) }
    if run.exit_code == 1 {
      expect run.stdout.lines().any(line => line.starts_with("  "))
    }

    expect Set.of(Peers.asked).size == Peers.asked.size
  })
}

// The first ban is generated. Each later one adds an entry of the last fill, as a setter would.
test "with a ban it fills the grids that the model can from the rest, by the same requests" (
  rows: SmallSketch,
  entries: List<SmallWord>,
  unwanted: SmallWord,
  pick: Size,
  is_tight: Bool,
) {
  (sketch, dictionary) = (sketch_of(rows), dictionary_of(entries))
  _ = grid.parse(sketch) catch _ { return }
  Peers.entries = dictionary
  with_tool(() => {
    command = "--budget {if is_tight { 2 } else { 12 }}"
    _ = run_command(command, input: sketch)
    asked = replace(edit Peers.asked, [])
    var banned = dictionary_of([unwanted])
    for _ in 0..4 {
      run = run_command("{command} --ban {banned.join(",").utf8_lossy()}", input: sketch)
      if whole_entries_of(sketch).any(entry => banned.has(entry)) {
        expect run.exit_code == 2 and Peers.asked.is_empty()
        break
      }

      rest = dictionary.filter(word => not banned.has(word))
      expect replace(edit Peers.asked, []) == asked
      expect run.exit_code == if has_fill(sketch, rest) { 0 } else { 1 }
      if has_fill(sketch, dictionary) {
        expect not run.stdout.contains("no fill") and not run.stdout.contains("No possible words:")
      }

      if run.exit_code == 1 {
        expect run.stdout.lines().any(line => line.starts_with("  "))
        break
      }

      expect is_fill_of(sketch, picture_in(run), rest)
      used = whole_entries_of(picture_in(run))
      banned.push(used[pick % used.size])
    }
  })
}

test "whatever fails, the budget holds, and the grid is never misfilled or called impossible" {
  with_tool(() => {
    run = simulate(() => run_command("--budget 3", input: ring))
    expect Peers.asked.size <= 3
    expect not run.stdout.contains("no fill") and not run.stdout.contains("No possible words")
    if run.exit_code == 0 { expect is_fill_of(ring, picture_in(run), words(english)) }
  })
}
