// These tests run the real main, and look at when its requests reach a fake service and at what it
// says of its waits. lookups.tests has the growing wait after a failure, and pace.tests the window.
import time
import server/scenarios {
  Behavior, CommandResult, Peers, becomes_true, move_clock, run_command, set_disk_fault, set_peer,
  set_peer_behavior, start_command, wait,
}
import ./fake_service {
  Dictionary, Move, asking_to_wait, crossfill, english, fill_of, held_open, kill, picture_in,
  start_on, with_tool,
}
import ./helpers { words }

with scenarios

with Peers = Dictionary { entries: words("at cab cat cats cot dog") }

// ## The rate limit

test "--rate and --per set the pace" {
  Peers.entries = words(english)
  with_tool(() => {
    _ = run_command("--budget 3 --rate 2 --per 10s", input: "..#...#....")
    expect Peers.times[1] - Peers.times[0] < 1s and 10s <= Peers.times[2] - Peers.times[0] < 12s
    expect run_command("ring --budget 9 --rate 2147483647 --per 8784h").exit_code == 0
  })
}

test "earlier runs' requests count against the rate, and not the budget" {
  options = "--rate 1 --per 3s --budget 1 " + each("", "--max-age 0s")
  with_tool(() => {
    expect fill_of("CA.", options) == "CAB" and fill_of(".OT", options) == "COT"
    expect 3s <= Peers.last_gap() < 4s
  })
}

test "they count against this run's own rate, whatever theirs was" {
  with_tool(() => {
    for sketch in ["..", "CA.", "D..", "...."] {
      _ = crossfill(sketch, "--budget 1 --rate 100")
      wait(10s)
    }

    _ = crossfill("CO.", "--budget 1 --rate 2 --per 1h")
    expect 1h <= Peers.times[4] - Peers.times[2] < 1h + 1s
  })
}

test "a request counts from its end, or if a kill cut it off, from when it was sent" {
  Peers.script = [held_open]
  is_killed = each(true, false)
  with_tool(() => {
    run = start_on("CA.", "--budget 1")
    wait(20s)
    if is_killed { kill(run) } else { _ = run.wait_for_exit(1m) }
    _ = crossfill("D..", "--budget 1 --per 1m")
    expect Peers.last_gap().seconds() == if is_killed { 60 } else { 85 }
  })
}

test "a slow disk doesn't make a request that was cut off count from too early" {
  Peers.script = [held_open]
  with_tool(() => {
    set_disk_fault(:slow(1s))
    run = start_on("CA.", "--budget 1")
    expect becomes_true(1m, () => Peers.asked.size == 1)
    kill(run)
    set_disk_fault(:ok)
    _ = crossfill("D..", "--budget 1 --per 1m")
    expect Peers.last_gap() >= 1m
  })
}

// A request that's cut off counts from when it was sent, and the next run can't know if the network
// then held it up. Nor can it tell a date that jumped ahead from time that passed.
test "however a run ends, the next keeps to the rate" {
  set_time_limit(120s)
  options = "--budget 10 --per 1m"
  with_tool(() => {
    _ = simulate(
      except: [:slow, :late_request, :clock_jump],
      () => crossfill("..#...#....", options),
    )
    expect crossfill("..#...#....#.....", options).exit_code == 1
    expect Peers.gaps().all(gap => gap >= 1m)
  })
}

// ## Waits that the service asks for

test "a run keeps to an earlier run's wait, unless it needs no request" {
  Peers.entries = words("cab cot")
  Peers.script = [Move {}, asking_to_wait(429, 4)]
  with_tool(() => {
    expect fill_of("CA.") == "CAB" and fill_of(".OT", "--budget 1") == "exit 3"
    expect crossfill("CA.").stderr == "crossfill: used 0 of 10 requests\n"
    expect crossfill(".OT", "--budget 0").stderr == "crossfill: used 0 of 0 requests\n"
    expect Clock.monotonic() - Peers.times[1] < 500ms

    run = crossfill(".OT")
    expect run.stdout.starts_with("COT\n") and 4s <= Peers.last_gap() < 5s
    expect run.stderr.lines()
      == ["crossfill: waiting 4s, as the service asked", "crossfill: used 1 of 10 requests"]
  })
}

test "a wait is kept whatever it came with, and whatever --max-age is" {
  Peers.script = [asking_to_wait(each(200, 202, 403, 429, 503), 90)]
  with_tool(() => {
    _ = crossfill("CA.", "--budget 1")
    wait(30s)
    expect fill_of("D..", "--budget 1 --max-age 0s") == "DOG" and 90s <= Peers.last_gap() < 91s
    expect crossfill("..", "--budget 1").stderr == "crossfill: used 1 of 1 request\n"
  })
}

test "only a response's first Retry-After is read" {
  Peers.script = [Move { status: 429, headers: [("retry-after", "2"), ("retry-after", "60")] }]
  with_tool(() => {
    run = run_command("--budget 10", input: "CA.")
    expect run.stderr.lines().has("crossfill: trying again in 2s")
    expect picture_in(run) == "CAB" and Peers.asked.size == 2 and Peers.last_gap().seconds() == 2
  })
}

test "a run that's killed in a wait leaves the rest of it to the next" {
  Peers.script = [asking_to_wait(429, 90)]
  with_tool(() => {
    for _ in 0..2 { kill(start_on("CA."), after: 20s) }

    expect fill_of("CA.") == "CAB" and Peers.asked.size == 2 and 90s <= Peers.last_gap() < 91s
  })
}

test "a wait is kept even if the run is killed while the answer is still arriving" {
  with_tool(() => {
    set_peer_behavior("dictionary", Behavior {
      headers: [("retry-after", "90")],
      send_duration: 20s,
    })

    kill(start_on("CA.", "--budget 1"), after: 15s)
    set_peer_behavior("dictionary", Behavior {})
    expect fill_of("CA.") == "CAB" and Peers.asked.size == 2 and Peers.last_gap() >= 90s
  })
}

test "setting the clock back doesn't lengthen a wait by as much" {
  Peers.script = [asking_to_wait(429, 90)]
  with_tool(() => {
    _ = crossfill("CA.", "--budget 1")
    move_clock(-8760h)
    start = Clock.monotonic()
    expect fill_of("CA.") == "CAB" and 90s <= Clock.monotonic() - start < 91s
  })
}

// ## The limit of 31 days

const mistake = "crossfill: the service asked for a wait of over 31 days, which is a mistake"

// It asks in seconds in one case, and by a date in the other.
fn asking_either_way(status: Int, seconds: Int) -> Move {
  if each(true, false) { return asking_to_wait(status, seconds) }
  now = Clock.now()
  retry_at = time.format_http(now + 1s * seconds)
  Move { status, headers: [("date", time.format_http(now)), ("retry-after", retry_at)] }
}

test "a wait of 31 days is sat out, by this run or the next" {
  Peers.script = [asking_either_way(each(200, 429, 503), 2678400)]
  with_tool(() => {
    if each(true, false) { expect fill_of("CA.#..", "--budget 1") == "exit 3" }
    run = start_on("CA.#..")
    expect run.wait_for_exit(745h) == 0 and not run.stderr().contains(mistake)
    expect 744h <= Peers.times[1] - Peers.times[0] < 744h + 1s
  })
}

test "a mistaken wait ends the run at once, and doesn't hold up the next" {
  Peers.entries = words("cab cots")
  Peers.script = [Move {}, asking_to_wait(429, 1799280000)]
  with_tool(() => {
    run = start_on("CA.#CO..")
    expect run.wait_for_exit(2s) == 4 and Peers.asked == ["CA.", "CO.."]
    expect run.stdout().ends_with("Not answered:\n  2 across: CO..\n")
    expect fill_of("CA.#CO..") == "CAB#COTS"
      and Peers.asked[2..] == ["CO.."]
      and Peers.last_gap() < 2s
  })
}

test "any longer wait is a failed service, whatever it came with and whatever budget is left" {
  status = each(200, 202, 403, 429, 503)
  Peers.script = [asking_either_way(status, each(2678401, 200_000_000_000))]
  with_tool(() => {
    run = start_on("CA.#..", "--budget {each(1, 10)}")
    expect run.wait_for_exit(1s) == 4 and Peers.asked == ["CA."]
    expect run.stderr().lines().count(line => line == mistake) == 1
    expect fill_of("CA.", "--budget 0") == if status == 200 { "CAB" } else { "exit 3" }

    // Less than 31 days may be left of it by now. Its request still counts against the rate.
    wait(2s)
    expect crossfill("..", "--budget 1 --per 4s").stderr == "crossfill: used 1 of 1 request\n"
    expect 4s <= Peers.last_gap() < 5s
  })
}

test "a mistaken wait is explained ahead of its failure, and the report has all that was learned" {
  Peers.entries = words("ox")
  Peers.script = [Move {}, Move {}, asking_to_wait(429, 2678401)]
  with_tool(() => {
    expect run_command("--budget 10 --ban ox", input: "O.#Q.#C..") == CommandResult {
      exit_code: 4,
      stdout: """
        Gave up: the dictionary service failed.

        No possible words:
          2 across: Q.

        Only banned words:
          1 across: O.

        Not answered:
          3 across: C..

        """,
      stderr: """
        {mistake}
        crossfill: a lookup failed: the service is busy
        crossfill: the dictionary service failed: its Retry-After is too long
        crossfill: used 3 of 10 requests

        """,
    }
  })
}

test "a mistaken wait that comes with the last answer doesn't spoil the run" {
  retry_after: Text = each("2678401", "9".repeat(40))
  Peers.script = [Move { headers: [("retry-after", retry_after)] }]
  (sketch, exit_code, first_line) = each(("CA.", 0, "CAB"), ("Q..", 1, "The grid has no fill."))
  with_tool(() => {
    run = crossfill(sketch)
    expect run.exit_code == exit_code and run.stdout.lines()[0] == first_line
    expect run.stderr.lines() == [mistake, "crossfill: used 1 of 10 requests"]
  })
}

test "a mistaken wait that a killed run left in the file isn't kept to" {
  with_tool(() => {
    set_peer_behavior("dictionary", Behavior {
      headers: [("retry-after", "1799280000")],
      send_duration: 20s,
    })

    kill(start_on("CA."), after: 15s)
    set_peer_behavior("dictionary", Behavior {})
    expect start_on("CA.").wait_for_exit(1s) == 0 and Peers.asked.size == 2
  })
}

// ## What's said of a wait

test "each failed lookup is explained once, even the last that the budget allows" {
  with_tool(() => {
    set_peer("dictionary", each(:status(500), :status(429), :drop))
    run = run_command("--budget 2", input: "C..")
    expect run.exit_code == 3
    expect run.stderr.lines() is [first, waiting, second, "crossfill: used 2 of 2 requests"]
      and [first, second].all(line => line.starts_with("crossfill: a lookup failed: "))
      and waiting == "crossfill: trying again in 1s"
  })
}

test "a wait that comes with an answer is explained, unless no lookup is left" {
  Peers.entries = words(english)
  Peers.script = [asking_to_wait(200, 90), asking_to_wait(200, 90)]
  with_tool(() => {
    run = run_command("ring --budget 10")
    expect run.exit_code == 0
      and run.stderr.lines()
        == ["crossfill: waiting 90s, as the service asked", "crossfill: used 2 of 10 requests"]
  })
}

test "a wait of more than 5 s for the rate limit is announced before it begins" {
  Peers.entries = words("cab cot cut")
  seconds = each(2, 5, 6, 8, 86400)
  notice: Text = if seconds > 5 { "crossfill: waiting {seconds}s for the rate limit\n" } else { "" }
  with_tool(() => {
    run = start_command("--budget 6 --rate 2 --per {seconds}s", piped_input: "CA.#CO.#CU.".bytes)
    wait(1s)
    expect Peers.asked.size == 2 and run.stderr() == notice
    expect run.wait_for_exit(1s * seconds) == 0 and run.stdout().starts_with("CAB#COT#CUT\n")
    expect run.stderr() == "{notice}crossfill: used 3 of 6 requests\n"
  })
}

test "the wait for the rate limit is what's left after the one that the service asked for" {
  (seconds, rest) = each((3, "crossfill: waiting 7s for the rate limit\n"), (6, ""))
  Peers.entries = words("cab cot")
  Peers.script = [asking_to_wait(200, seconds)]
  with_tool(() => {
    run = run_command("--budget 10 --per 10s", input: "CA.#CO.")
    asked = "crossfill: waiting {seconds}s, as the service asked\n"
    expect run.stderr == "{asked}{rest}crossfill: used 2 of 10 requests\n"
    expect picture_in(run) == "CAB#COT" and Peers.last_gap().seconds() == 10
  })
}

type Rate = Int where 1 <= it <= 3
type Seconds = Int where 1 <= it <= 20

// The length of the wait that a line of standard error announces, if it does.
fn wait_in(line: Str) -> Duration? {
  1s * (try line.words().filter_map(word => (try word.strip_suffix("s")).to_int()).first())
}

test "whatever it waits for, a run is never silent for over 5 s more than it said" (
  rate: Rate,
  per: Seconds,
  has_earlier_run: Bool,
  refusals: [Seconds?; 3],
) {
  Peers.script = refusals.map(refusal => {
    if refusal is some(seconds) { asking_to_wait(429, seconds) } else { Move {} }
  })

  with_tool(() => {
    if has_earlier_run { _ = crossfill(".....#......", "--budget 1") }
    run = start_on("..#...#....", "--budget 10 --rate {rate} --per {per}s")
    var lines = 0, requests = Peers.asked.size, due = Clock.monotonic()
    while run.wait_for_exit(250ms) is none {
      now = Clock.monotonic()
      if Peers.asked.size > requests {
        expect now > due - 1.5s  // A wait is rounded up to a second, and is seen a little late.
        requests = Peers.asked.size
        due = now
      }

      for line in run.stderr().replace(",", "").lines()[lines..] {
        if wait_in(line) is some(length) { due = now + length }
        lines += 1
      }

      expect now <= due + 5.25s
    }
  })
}
