// These tests run the real main several times on one cache file, against a fake service.
// Those of the rate limit and the waits that such runs share are in waits.tests.
import tasks
import server/scenarios {
  CommandResult, Peers, becomes_true, main_host, move_clock, peer_address, read_file_bytes,
  run_command, set_disk_fault, start_command, wait, write_file,
}
import ./fake_service {
  Dictionary, Move, asking_to_wait, crossfill, fill_of, held_open, kill, start_on, with_tool,
}
import ./helpers { Letter, is_match, three_letter_words, words }

with scenarios

with Peers = Dictionary { entries: words("at cab cat cats cot dog") }

fn refusal(why: Str) -> CommandResult {
  CommandResult { exit_code: 2, stderr: "crossfill: can't use the cache {why}\n" }
}

test "a second run works from the file alone" {
  Peers.entries = words("cab cot")
  with_tool(() => {
    first = crossfill("CA.#.OT")
    expect first.exit_code == 0 and first.stdout.starts_with("CAB#COT\n") and Peers.asked.size == 2
    expect crossfill("CA.#.OT", "--budget 0")
      == CommandResult { stdout: first.stdout, stderr: "crossfill: used 0 of 0 requests\n" }
    expect Peers.asked.size == 2
  })
}

test "a saved answer serves narrower patterns, and an empty one is kept too" {
  Peers.entries = words("cat dog")
  with_tool(() => {
    expect crossfill("...").exit_code == 0
    expect fill_of("D.G#C..") == "DOG#CAT"
    run = crossfill("..X")
    expect run.exit_code == 1 and run.stdout.ends_with("No possible words:\n  1 across: ..X\n")
    expect Peers.asked == ["..."]

    expect fill_of("....") == "exit 1" and fill_of("....") == "exit 1"
    expect Peers.asked == ["...", "...."]
  })
}

test "a run that spent its budget is carried on by the next" {
  Peers.entries = words("at cat cats")
  with_tool(() => {
    run = crossfill("..#...#....", "--budget 2")
    expect run.exit_code == 3 and run.stdout.ends_with("Not answered:\n  3 across: ....\n")
    expect fill_of("..#...#....", "--budget 1") == "AT#CAT#CATS"
    expect Peers.asked == ["..", "...", "...."]
  })
}

test "a slot that's answered doesn't broaden the lookup for the others" {
  with_tool(() => {
    _ = crossfill("D..")
    expect fill_of("D..#CA.#CO.", "--budget 1") == "DOG#CAB#COT" and Peers.asked == ["D..", "C.."]
  })
}

test "a word that a saved answer left out counts once this run is told of it" {
  with_tool(() => {
    Peers.entries = words("bat")
    expect fill_of("CA.") == "exit 1"
    Peers.entries = words("bat cat")
    expect fill_of("CA.#.AT") == "CAT#BAT" and Peers.asked == ["CA.", ".AT"]
  })
}

test "a run keeps others out until it's killed, and what it had bought is kept" {
  Peers.entries = words("at cat cats")
  Peers.script = [Move {}, held_open]
  with_tool(() => {
    first = start_on("..#...#....")
    expect becomes_true(5s, () => Peers.asked.size == 2)
    before = read_file_bytes("saved")
    expect crossfill("..#...#....") == refusal(`"saved": another run is using it`)
    expect read_file_bytes("saved") == before

    kill(first)
    expect fill_of("..#...#....") == "AT#CAT#CATS" and Peers.asked == ["..", "...", "...", "...."]
  })
}

test "a file belongs to its address, even before it has an answer" {
  with_tool(() => {
    _ = crossfill("CA.", each("--budget 0", "--budget 1"))
    (before, requests) = (read_file_bytes("saved"), Peers.asked.size)
    other = each(peer_address("other"), "{peer_address("dictionary")}/?language=fr")
    expect run_command("DICTIONARY_URL={other} --cache saved --budget 10", input: "CA.")
      == refusal(`"saved": it belongs to another address than DICTIONARY_URL's`)
    expect read_file_bytes("saved") == before and Peers.asked.size == requests
  })
}

test "the token isn't saved, even if it's in the address, and it may change" {
  with_tool(() => {
    address = "DICTIONARY_URL={peer_address("dictionary")}/?key=s3cret"
    for token in ["s3cret", "another"] {
      run = run_command("{address} DICTIONARY_TOKEN={token} --cache saved --budget 1", input: "CA.")
      expect run.exit_code == 0 and Peers.asked.size == 1
      expect read_file_bytes("saved") is some(saved) and not saved.contains("s3cret")
    }
  })
}

test "a file that can't be used is bad input, and is left alone" {
  with_tool(() => {
    _ = crossfill("CA.")
    saved = read_file_bytes("saved") else panic("nothing was saved")
    write_file("sketch", "CA.\n")
    write_file("cut", saved[..saved.size - 9])
    write_file("folder/locked", saved)
    main_host().edit_disk(disk => disk.denied.push("folder/locked"))
    (name, why) = each(
      ("sketch", "it isn't a cache"),
      ("cut", "it's damaged"),
      ("nowhere/saved", "no such file or folder"),
      ("folder", "it's a folder"),
      ("folder/locked", "access is denied"),
    )
    before = main_host().edit_disk(disk => copy disk.files)
    expect run_command("sketch --cache {name} --budget 10") == refusal("\"{name}\": {why}")
    expect main_host().edit_disk(disk => copy disk.files) == before and Peers.asked.size == 1
  })
}

test "complaints about the sketch come first, and create no file" {
  with_tool(() => {
    expect run_command("--cache {each("saved", "nowhere/saved")} --budget 9", input: "..\n.")
      == CommandResult { exit_code: 2, stderr: "crossfill: row 2 isn't as long as the first row\n" }
    expect read_file_bytes("saved") is none
  })
}

test "a save that fails ends the run, and earlier answers stay usable" {
  Peers.script = [Move {}, Move { delay: 2s }]
  with_tool(() => {
    run = start_on("..#...#....")
    expect becomes_true(5s, () => Peers.asked.size == 2)
    set_disk_fault(each(:full, :error))
    expect run.wait_for_exit(1m) == 5 and run.stdout() == "" and Peers.asked.size == 2
    expect run.stderr().starts_with(`crossfill: can't save to the cache "saved": `)

    set_disk_fault(:ok)
    expect fill_of("..", "--budget 0") == "AT"
    expect fill_of("..#...#....") == "AT#CAB#CATS" and Peers.asked[2..] == ["...", "...."]
  })
}

test "an answer that's too old stays until a new one replaces it" {
  Peers.entries = words("cab")
  with_tool(() => {
    expect fill_of("CA.") == "CAB"
    Peers.entries = words("cat")
    wait(2s)
    run = crossfill("CA.", "--max-age 1s --budget 0")
    expect run.exit_code == 3 and run.stdout.ends_with("Not answered:\n  1 across: CA.\n")
    expect fill_of("CA.") == "CAB" and Peers.asked.size == 1
    expect fill_of("CA.", "--max-age 1s --budget 10") == "CAT" and Peers.asked.size == 2

    gone = crossfill("CAB")
    expect gone.exit_code == 1 and gone.stdout.ends_with("No possible words:\n  1 across: CAB\n")
    expect Peers.asked.size == 2
  })
}

test "a word that the service has withdrawn stays out, until it's listed again" {
  Peers.entries = words("cab cat")
  with_tool(() => {
    expect fill_of("...") == "CAB"
    Peers.entries = words("cat")
    expect fill_of("CA.", "--budget 10 --max-age 0s") == "CAT" and Peers.asked == ["...", "CA."]
    expect fill_of("CA.", "--budget 0") == "CAT" and fill_of("...", "--budget 0") == "CAT"
    fixed = crossfill("CAB", "--budget 0")
    expect fixed.exit_code == 1 and fixed.stdout.ends_with("No possible words:\n  1 across: CAB\n")

    Peers.entries = words("cab cat")
    expect fill_of(".AB", "--budget 10 --max-age 0s") == "CAB"
    expect fill_of("CAB", "--budget 0") == "CAB" and Peers.asked.size == 3
  })
}

test "an answer lasts for 30 days, however often it's used" {
  with_tool(() => {
    _ = crossfill("CA.")
    wait(720h - 1m)
    expect fill_of("CA.", "--budget 0") == "CAB"
    wait(2m)
    expect fill_of("CA.", "--budget 0") == "exit 3"
    expect fill_of("CA.", "--budget 0 --max-age 31d") == "CAB"
  })
}

test "age runs from an answer's arrival to the run's start" {
  Peers.script = [Move { delay: 20s }]
  with_tool(() => {
    _ = crossfill("CA.")
    slow = start_command("--cache saved --budget 0 --max-age 5s")
    wait(1m)
    _ = crossfill("D..")
    slow.type_text("CA.#D..")
    slow.close_input()
    expect slow.wait_for_exit(1s) == 0
  })
}

test "only a broader answer replaces an old one, and none replaces a young one" {
  (second, options, kept, cat) = each(
    ("C..", "--max-age 1s", false, "exit 1"),
    ("CAB", "--max-age 1s", true, "CAT"),
    (".AB", "--max-age 1s", true, "CAT"),
    ("C..", "", true, "exit 1"),
  )
  with_tool(() => {
    _ = crossfill("CA.")
    Peers.entries = []
    wait(2s)
    expect fill_of(second, "--budget 1 {options}") == "exit 1"
    expect fill_of("CAB", "--budget 0") == "exit 1" and fill_of("CAT", "--budget 0") == cat
    expect read_file_bytes("saved") is some(saved) and saved.contains("CAT") == kept
  })
}

test "a run's own answer is overruled by a broader one but not replaced, even with 0s" {
  with_tool(() => {
    _ = crossfill("CA.")
    Peers.script = [Move {}, Move { status: 429 }, Move { status: 429 }]
    run = start_on("CA.#D..#.O.", "--budget 6 --max-age 0s")
    expect becomes_true(5s, () => Peers.asked.size == 2)
    Peers.entries = words("cot dog")
    expect run.wait_for_exit(1m) == 1 and Peers.asked[1] == "CA." and Peers.asked.last() == "..."
    expect fill_of("CAB", "--budget 0") == "exit 1"
    expect read_file_bytes("saved") is some(saved) and saved.contains("CAB")
  })
}

test "setting the clock back a little costs nothing, but a date far ahead isn't trusted" {
  with_tool(() => {
    _ = crossfill("CA.")
    move_clock(-1h)
    expect fill_of("CA.", "--budget 0") == "CAB"
    expect fill_of("CA.", "--budget 0 --max-age 0s") == "exit 3"
    move_clock(-8760h)
    expect fill_of("CA.", "--budget 0") == "exit 3"
  })
}

test "the last answer to arrive decides even if it's dated earlier, unless it's too old" {
  with_tool(() => {
    _ = crossfill("C..")
    move_clock(-1h)
    Peers.entries = words("cat")
    _ = crossfill("CA.", "--budget 1 --max-age 0s")
    move_clock(1h)
    expect fill_of("CAB", "--budget 0") == "exit 1"
    expect fill_of("CAB", "--budget 0 --max-age 30m") == "CAB"
  })
}

test "--max-age needs --cache, and can't be negative" {
  with_tool(() => {
    run = run_command(
      each("--max-age 1h", "--max-age 30d", "--cache saved --max-age=-1s") + " --budget 9",
      input: "CA.",
    )
    expect run.exit_code == 2 and run.stdout == "" and run.stderr.contains("--max-age")
    expect Peers.asked.is_empty() and read_file_bytes("saved") is none
  })
}

test "a request that can't be saved isn't sent" {
  with_tool(() => {
    if each(true, false) { _ = crossfill("CA.", "--budget 0") }
    set_disk_fault(:full)
    run = crossfill("CA.")
    expect run.exit_code == 5 and run.stdout == "" and Peers.asked.is_empty()
  })
}

test "answers that were replaced take up no room, and the wait and the count outlast them" {
  Peers.entries = three_letter_words(500)
  Peers.script = [Move {}, asking_to_wait(200, 90)]
  with_tool(() => {
    _ = crossfill("...")
    size = (read_file_bytes("saved") else panic("nothing was saved")).size
    Peers.entries[0] = copy "ZZZ".bytes
    _ = crossfill("...", "--budget 1 --max-age 0s")
    expect read_file_bytes("saved") is some(saved)
      and saved.size < size + 100
      and not saved.contains("AAS")

    expect fill_of("ZZ.#AB.") == "ZZZ#ABS" and Peers.asked.size == 2
    _ = crossfill("..", "--budget 1")
    expect Peers.last_gap().seconds() == 90
    _ = crossfill("....", "--budget 1 --rate 3 --per 1h")
    expect (Peers.times[3] - Peers.times[0]).seconds() == 3600
  })
}

test "a run that has no room to tidy the file still gives its fill" {
  Peers.entries = three_letter_words(500)
  with_tool(() => {
    _ = crossfill("...#..")
    Peers.entries = words("at")
    main_host().edit_disk(disk => disk.free_bytes = 500)
    run = crossfill("..", "--budget 1 --max-age 0s")
    expect run.exit_code == 0 and run.stdout.starts_with("AT\n")
    expect run.stderr.starts_with(`crossfill: can't tidy the cache "saved": `)
    expect fill_of("...#..", "--budget 0") == "AAS#AT"
  })
}

// One run in a story. Its sketch is a single slot, and the service may have changed its words.
type Turn { slot: [Letter?; 2], entries: List<[Letter; 2]>, max_age: MaxAge, can_pay: Bool }

// Runs are a minute apart, so no answer is ever close to one of these ages.
table MaxAge | limit: Duration {
  nothing    | 0s
  one_run    | 90s
  two_runs   | 150s
  all_runs   | 24h
}

type Turns = List<Turn> where it.size <= 12

// An answer in a slow model of the file, which is from the ticket's words.
type Bought { wanted: Text, listed: List<Text>, at: Moment }

fn covers(broad: Str, narrow: Str) -> Bool { is_match(broad, narrow.bytes) }

fn is_listed_last(answers: [Bought], word: Str) -> Bool {
  answers.last_where(answer => covers(answer.wanted, word)) is some(last) and last.listed.has(word)
}

test "over many runs, it pays for and uses just the answers that the model does" (turns: Turns) {
  with_tool(() => {
    var model = List<Bought>()
    for turn in turns {
      wait(1m)
      (start, requests) = (Clock.now(), Peers.asked.size)
      slot = turn.slot.map(square => square?.text else ".").join("")
      entries = turn.entries.map(entry => entry.map(letter => letter.text).join(""))
      Peers.entries = words(entries.join(" "))

      var usable = model.filter(answer => start - answer.at <= turn.max_age.limit)
      pays = turn.can_pay and not usable.any(answer => covers(answer.wanted, slot))
      if pays {
        model.retain(answer => usable.has(answer) or not covers(slot, answer.wanted))
        bought = Bought {
          wanted: slot,
          listed: entries.filter(word => covers(slot, word)),
          at: start,
        }

        model.push(bought)
        usable.push(bought)
      }

      fill =
        fill_of(slot, "--budget {if turn.can_pay { 1 } else { 0 }} --max-age {turn.max_age.limit}")
      expect Peers.asked[requests..] == if pays { [slot] } else { [] }
      fitting = usable
        .flat_map(answer => answer.listed.filter(word => covers(slot, word)))
        .filter(word => is_listed_last(usable, word))
      if not usable.any(answer => covers(answer.wanted, slot)) {
        expect fill == "exit 3"
      } else if fitting.is_empty() {
        expect fill == "exit 1"
      } else {
        expect fitting.has(fill)
      }
    }
  })
}

test "whatever fails, the file stays usable, and only the answer that was arriving is lost" {
  set_time_limit(120s)
  Peers.entries = words("at cat cats")
  has_old_answer = each(false, true)
  options = "--budget 10 --per 1m --max-age 1h"
  with_tool(() => {
    if has_old_answer {
      _ = crossfill("...")
      wait(2h)
    }

    start = Peers.asked.size
    run = simulate(() => crossfill("..#...#....", options))
    expect run.stdout.is_empty()
      or run.stdout.starts_with("AT#CAT#CATS\n")
      or run.stdout.starts_with("Gave up")
    asked = copy Peers.asked[start..]

    expect fill_of("..#...#....", options) == "AT#CAT#CATS"
    for again in Peers.asked[start + asked.size..] {
      expect not asked.has(again) or (again == asked.last() and run.exit_code != 0)
    }
  })
}

test "runs that start at once take the file in turn or are refused, and keep to the rate" {
  sketches = ["CA.", "D..", "CA."]
  options = "--budget 1 --per 1m --max-age 1h"
  with_tool(() => {
    _ = crossfill("CA.")
    wait(2h)
    runs = simulate(only: [], () => tasks.map_index(3, i => crossfill(sketches[i], options)))
    expect runs.all(run => run.exit_code == 0 or run == refusal(`"saved": another run is using it`))
    expect runs.any(run => run.exit_code == 0)

    expect fill_of("CA.", options) == "CAB" and fill_of("D..", options) == "DOG"
    expect Peers.asked.size == 3
    expect Peers.gaps().all(gap => gap >= 1m)
  })
}
