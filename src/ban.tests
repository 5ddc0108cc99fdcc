// These tests run the real main with --ban, against a fake service.
import server/scenarios { CommandResult, Peers, read_file_bytes, run_command, set_peer }
import ./fake_service { Dictionary, crossfill, english, fill_of, picture_in, ring, with_tool }
import ./helpers {
  SmallSketch, SmallWord, dictionary_of, has_fill, is_fill_of, sketch_of, whole_entries_of, words,
}

with scenarios

with Peers = Dictionary { entries: words(english) }

test "a banned word is passed over, whatever its case" {
  Peers.entries = words("cab cat")
  (banned, fill) = each(("cab", "CAT"), ("CAT", "CAB"))
  with_tool(() => {
    run = run_command("--budget 10 --ban {banned}", input: "CA.")
    expect (run.exit_code, picture_in(run)) == (0, fill) and Peers.asked == ["CA."]
  })
}

test "bans add up, and may name a word twice" {
  Peers.entries = words("cab can cap cat")
  options = each("--ban cab,Cap", "--ban cab --ban Cap,cab", "--ban cab --ban Cap")
  with_tool(() => {
    run = run_command("--budget 10 {options}", input: "CA.#CA.")
    expect run.exit_code == 0 and picture_in(run) is "CAN#CAT" | "CAT#CAN"
  })
}

test "crossings don't force a banned word into the fill" {
  Peers.entries = words("an as at no so to")
  (banned, fill) = each(("an", "AT\nSO"), ("so", "AT\nNO"))
  with_tool(() => {
    run = run_command("--budget 10 --ban {banned}", input: "AT\n..")
    expect (run.exit_code, picture_in(run)) == (0, fill)
  })
}

test "only whole words are banned, and the dictionary needn't have them" {
  Peers.entries = words("cab cat cats")
  with_tool(() => {
    run = run_command("--budget 10 --ban cat,zebra", input: "CA.#CA..")
    expect (run.exit_code, picture_in(run)) == (0, "CAB#CATS") and Peers.asked.size == 2
  })
}

test "a ban on an empty word, or on one that isn't all letters, is bad input" {
  list =
    each(`""`, "cab,", ",cab", "cab,,cat", "e-mail", "c.t", `"cab, cat"`, "café", "cab --ban 1")
  with_tool(() => {
    run = run_command("--budget 10 --ban {list}", input: "CA.")
    expect (run.exit_code, run.stdout) == (2, "") and Peers.asked.is_empty()
    expect run.stderr.contains("must be words of the letters A to Z, with commas between them")
  })
}

test "a sketch that has a banned entry is bad input, and the first is named" {
  (sketch, banned, entry) = each(
    ("CAB#COT", "cot,cab", "1 across is CAB"),
    ("CAB\nO#.\nW..", "cow,cab", "1 across is CAB"),
    ("CA.\nO#.\nWIN", "win,cow", "1 down is COW"),
    ("CA.#cat", "cat", "2 across is CAT"),
  )
  with_tool(() => {
    expect run_command("--budget 10 --ban {banned}", input: sketch)
      == CommandResult { exit_code: 2, stderr: "crossfill: {entry}, which is banned\n" }
    expect Peers.asked.is_empty()
  })
}

test "the other complaints about a sketch come before a banned entry" {
  (sketch, complaint) = each(
    ("CAB#CAB", "1 across and 2 across are both CAB"),
    ("CAB#.", "row 1, column 5: this square is in no entry"),
  )
  with_tool(() => {
    expect run_command("--budget 10 --ban cot,cab", input: sketch)
      == CommandResult { exit_code: 2, stderr: "crossfill: {complaint}\n" }
  })
}

test "a banned entry is refused before the cache file is opened" {
  (sketch, complaint) = each(
    ("CAB#COT", "1 across is CAB, which is banned"),
    ("CAB#CAB", "1 across and 2 across are both CAB"),
  )
  with_tool(() => {
    name = each("saved", "nowhere/saved")
    expect run_command("--cache {name} --budget 10 --ban cot,cab", input: sketch)
      == CommandResult { exit_code: 2, stderr: "crossfill: {complaint}\n" }
    expect read_file_bytes("saved") is none and Peers.asked.is_empty()
  })
}

test "slots whose words are all banned are listed, but not as having no words" {
  with_tool(() => {
    run = run_command("--budget 10 --ban cab,cat,ox", input: "CA.#T..#O.")
    expect run.exit_code == 1
    expect run.stdout == """
      The grid can't be filled from the words that aren't banned.

      Only banned words:
        1 across: CA.
        3 across: O.

      """
  })
}

test "they're listed apart from slots with no words, and from unanswered ones" {
  with_tool(() => {
    lists = "\nNo possible words:\n  2 across: Q.\n\nOnly banned words:\n  1 across: O.\n"
    run = run_command("--budget 10 --ban ox", input: "O.#Q.#C..")
    expect (run.exit_code, run.stdout) == (1, "The grid has no fill.\n{lists}")
    spent = run_command("--budget 1 --ban ox", input: "O.#Q.#C..")
    expect (spent.exit_code, spent.stdout)
      == (3, "Gave up: the budget is spent.\n{lists}\nNot answered:\n  3 across: C..\n")
  })
}

test "a grid whose every fill has a banned word isn't said to have no fill" {
  with_tool(() => {
    run = run_command("--budget 10 --ban cab", input: "CA.#CA.")
    expect run.exit_code == 1
    expect run.stdout == """
      The grid can't be filled from the words that aren't banned.

      No possible words that agree with the other entries:
        2 across: CA. (1 dead end)

      """
  })
}

test "a ban that takes no word from any slot changes nothing" {
  sketch = each(ring, "CA.#CA.#CA.", "Q..", "CA.#.OW#.OW")
  with_tool(() => {
    command = "--budget {each(1, 10)}"
    expect run_command("{command} --ban zebra,cad,ox", input: sketch)
      == run_command(command, input: sketch)
  })
}

test "a word can be banned for free, and a ban keeps nothing out of the file" {
  Peers.entries = words("cab cat")
  with_tool(() => {
    _ = crossfill("CA.", each("--budget 10", "--budget 10 --ban cab", "--budget 10 --ban cab,cat"))
    set_peer("dictionary", :drop, optional: true)
    expect fill_of("CA.", "--budget 0 --ban cab") == "CAT"
    expect fill_of("CA.", "--budget 0 --ban cat") == "CAB"
    expect fill_of("CA.", "--budget 10 --ban cab,cat") == "exit 1" and Peers.asked == ["CA."]
  })
}

test "a ban on a word that the service has withdrawn takes nothing" {
  Peers.entries = words("cab cat")
  with_tool(() => {
    _ = crossfill("...")
    Peers.entries = words("cat")
    _ = crossfill("CA.", "--budget 10 --max-age 0s")

    clash = crossfill("CA.#CA.", "--budget 0 --ban cab")
    expect clash.exit_code == 1 and clash.stdout.starts_with("The grid has no fill.\n")
    expect clash.stdout.ends_with("\n  2 across: CA. (1 dead end)\n")

    run = crossfill("CA.", "--budget 0 --ban cat")
    expect run.exit_code == 1
    expect run.stdout == """
      The grid can't be filled from the words that aren't banned.

      Only banned words:
        1 across: CA.

      """
  })
}

// The first ban is generated. Each later one adds an entry of the last fill, as a setter would.
test "with a ban it fills the grids that the model can from the rest, by the same requests" (
  rows: SmallSketch,
  entries: List<SmallWord>,
  unwanted: SmallWord,
  pick: Size,
  is_tight: Bool,
) {
  (sketch, dictionary) = (sketch_of(rows), dictionary_of(entries))
  _ = grid.parse(sketch) catch _ { return }
  Peers.entries = dictionary
  with_tool(() => {
    command = "--budget {if is_tight { 2 } else { 12 }}"
    _ = run_command(command, input: sketch)
    asked = replace(edit Peers.asked, [])
    var banned = dictionary_of([unwanted])
    for _ in 0..4 {
      run = run_command("{command} --ban {banned.join(",").utf8_lossy()}", input: sketch)
      if whole_entries_of(sketch).any(entry => banned.has(entry)) {
        expect run.exit_code == 2 and Peers.asked.is_empty()
        break
      }

      rest = dictionary.filter(word => not banned.has(word))
      expect replace(edit Peers.asked, []) == asked
      expect run.exit_code == if has_fill(sketch, rest) { 0 } else { 1 }
      if has_fill(sketch, dictionary) {
        expect not run.stdout.contains("no fill") and not run.stdout.contains("No possible words:")
      }

      if run.exit_code == 1 {
        expect run.stdout.lines().any(line => line.starts_with("  "))
        break
      }

      expect is_fill_of(sketch, picture_in(run), rest)
      used = whole_entries_of(picture_in(run))
      banned.push(used[pick % used.size])
    }
  })
}
