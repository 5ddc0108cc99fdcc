// crossfill --budget N [--rate N] [--per DURATION] [--cache FILE [--max-age DURATION]]
//           [--ban WORDS]... [GRID]
//
// Fills a crossword grid with words from the dictionary service at DICTIONARY_URL.
import cli
import client
import io
import rate_limit
import web
import ./ban { Banned, Words }
import ./cache_file { CacheFile, NotSaved, Unusable }
import ./fill { Attempt }
import ./grid
import ./history { Earlier, is_cache_of }
import ./lookups { Limits }
import ./messages { say }
import ./report
import ./service

// With main's claims, these make the rules about one round of lookups and its report hold for the
// whole program.
claim never uses network except [service.Service.ask]
claim never uses service.Service.ask except [lookups.gather]
claim never uses lookups.gather except [run]
claim never uses fill.attempt except [run]
claim never uses Stdout except [io.write_stdout, cli.read, cli.report]
claim never uses io.write_stdout except [run]

// Fills a crossword grid with words from the dictionary service at DICTIONARY_URL.
data Options {
  sketch: cli.File?,   // rows of letters, . for a blank and # for a block (default: standard input)
  budget: Budget,      // the most requests to send
  rate: Rate = 1,      // how many requests the service allows in each period
  per: Period = 1s,    // the length of that period
  cache: cli.File?,    // a file that keeps the answers between runs
  max_age: Duration?,  // how old an answer from that file may be (30d by default)
  ban: List<Words>,    // words to keep out of the fill, as in cab,cot
} where max_age is none or cache is not none, "--max-age needs --cache"

Options is cli.Cli {
  sketch as "GRID", cache as "--cache FILE", ban as "--ban WORDS"
}

type Budget = Size

const default_max_age = 24h * 30

// These are the ranges that the rate limit's window can count.
type Rate = Int where 1 <= it <= 0x7fff_ffff
type Period = Duration where 0s < it <= 8784h, "must be more than 0s, and at most 8784h"

table Exit       | code: u8 {
  filled         | 0
  no_fill        | 1
  bad_input      | 2
  budget_spent   | 3
  service_failed | 4
  output_lost    | 5
}

type Failure { exit: Exit, message: Text }

fn exit_for(attempt: Attempt) -> Exit {
  match attempt.stop {
    :all_answered => if attempt.outcome is :filled(_) { :filled } else { :no_fill }
    :budget_spent => :budget_spent
    :service_failed(_) => :service_failed
  }
}

fn read_grid(file: cli.File?) -> grid.Grid {
  claim if succeeds {
    any io.Reader.read_all returned bytes {
      any grid.parse(text) returned parsed {
        text == bytes.utf8_lossy() and identical(parsed, result)
      }
    }
  }

  sketch = io.reader_or_stdin(file?.path()).read_all() catch e {
    fail Failure { exit: :bad_input, message: "{e}" }
  }

  grid.parse(sketch.utf8_lossy()) catch problem {
    fail Failure { exit: :bad_input, message: problem.message() }
  }
}

fn refuse_banned_entry(puzzle: grid.Grid, banned: Banned) {
  claim fails == any slot in puzzle.slots { banned.has(slot.entry_in(puzzle.letters)) }
  claim if fails { fails Failure { exit: :bad_input, .. } }

  slot = ban.first_in(puzzle, banned) else return
  word = slot.read(puzzle.letters).utf8_lossy()
  fail Failure { exit: :bad_input, message: "{slot.name()} is {word}, which is banned" }
}

fn save_failure(error: NotSaved) -> Failure {
  Failure { exit: :output_lost, message: "can't save to the cache {error.why}" }
}

fn open_cache(options: Options, address: Str, start: Moment) -> CacheFile? {
  name = try options.cache
  max_age = options.max_age else default_max_age
  cache_file.open(name.path(), address, max_age, start) catch e {
    fail match e {
      Unusable(error) => Failure { exit: :bad_input, message: "can't use the cache {error.why}" }
      NotSaved(error) => save_failure(error)
    }
  }
}

// All is saved by now, so this may fail without spoiling the run.
fn tidy(take file: CacheFile?) {
  if take file is some(saved) {
    saved.tidy() catch e { say("can't tidy the cache {e}") }
  }
}

fn run(options: Options) -> Exit {
  claim web.Http.send.calls.size <= options.budget
  claim lookups.gather.calls.size <= 1
  claim before lookups.gather(_, _, limits, _, _) {
    limits.budget == options.budget
      and limits.rate.n == options.rate
      and limits.rate.per == options.per
  }

  // With --cache, the lookups start from that file's answers that are young enough, and save to it.
  // Without, they start from nothing.
  claim before cache_file.open(_, address, max_age, _) {
    max_age == (options.max_age else 720h)
      and any service.from_settings() returned configured { address == configured.address }
  }

  claim before fill.attempt(_, _, _, _, recalled, saving_to) {
    if options.cache is none {
      identical(recalled, Earlier {}) and saving_to is none
    } else {
      saving_to is not none and any cache_file.open(_, _, _, _) returned opened {
        is_cache_of(recalled.cache, opened.history.answers, opened.limit)
          and any CacheFile.recall(_) returned all { identical(all, recalled) }
      }
    }
  }

  // What's filled is the sketch that was read, and all that's printed is the report of that
  // attempt.
  claim before fill.attempt(puzzle, _, _, _, _, _) {
    any read_grid(_) returned sketched { identical(sketched, puzzle) }
  }

  // The ban is what the options name, and a sketch that breaks it gets no further.
  claim before fill.attempt(_, banned, _, _, _, _) {
    any ban.words_in(lists) returned named { lists == options.ban and identical(named, banned) }
  }

  claim before fill.attempt(puzzle, banned, _, _, _, _) {
    every slot in puzzle.slots { not banned.has(slot.entry_in(puzzle.letters)) }
  }

  claim before cache_file.open(_, _, _, _) { refuse_banned_entry returned _ }
  claim io.write_stdout.calls.size <= 1
  claim before io.write_stdout(text) {
    any fill.attempt(puzzle, _, _, _, _, _) returned attempt { text == report.of(puzzle, attempt) }
  }

  // There's no way to exit with 0 or 1 but by printing the report of an attempt.
  claim if succeeds {
    fill.attempt returned _ and io.write_stdout returned _ and io.write_stdout never failed
  }

  claim if fails {
    fails Failure { exit: :bad_input | :service_failed | :output_lost, .. }
  }

  // The exit says how the attempt ended, unless its report couldn't be written.
  claim every fill.attempt(_, _, _, _, _, _) returned attempt {
    if io.write_stdout failed _ {
      fails Failure { exit: :output_lost, .. }
    } else {
      succeeds
        and (result is :filled) == (attempt.outcome is :filled(_))
        and (result is :no_fill)
          == (attempt.stop is :all_answered and attempt.outcome is not :filled(_))
        and (result is :budget_spent) == (attempt.stop is :budget_spent)
        and (result is :service_failed) == (attempt.stop is :service_failed(_))
    }
  }

  // A save that fails ends the run with 5, and no report.
  claim if fill.attempt failed NotSaved { .. } {
    io.write_stdout never called and fails Failure { exit: :output_lost, .. }
  }

  start = Clock.now()
  dictionary = service.from_settings() catch e { fail Failure { exit: :bad_input, message: "{e}" } }
  banned = ban.words_in(options.ban)
  puzzle = read_grid(options.sketch)
  refuse_banned_entry(puzzle, banned)
  var file = open_cache(options, dictionary.address, start)
  earlier = if file is some(saved) { saved.recall() } else { Earlier {} }
  rate = rate_limit.WindowLimit { n: options.rate, per: options.per }
  limits = Limits { budget: options.budget, rate }
  attempt = fill.attempt(puzzle, banned, dictionary, limits, earlier, edit file) catch e {
    fail match e {
      NotSaved(error) => save_failure(error)
      NoAnswer(why) => Failure {
        exit: :service_failed,
        message: "the lookups were interrupted: {why}",
      }
    }
  }

  tidy(file)
  if attempt.stop is :service_failed(why) { say("the dictionary service failed: {why}") }
  say("used {attempt.requests} of {options.budget.with_noun("request", "requests")}")
  io.write_stdout(report.of(puzzle, attempt)) catch e {
    fail Failure { exit: :output_lost, message: "the output is incomplete: {e.text()}" }
  }

  exit_for(attempt)
}

spec fn documented_code(exit: Exit) -> Int {
  match exit {
    :filled => 0
    :no_fill => 1
    :bad_input => 2
    :budget_spent => 3
    :service_failed => 4
    :output_lost => 5
  }
}

fn main() -> u8 {
  claim run.calls.size <= 1
  claim every run(_) returned ending { result == documented_code(ending) }
  claim every run(_) failed failure { result == documented_code(failure.exit) }

  options = cli.read<Options>("crossfill") catch e { return cli.report(e) }

  // The lookups report their own failures.
  exit = with Http = client.new_pool(quiet: true) { run(options) } catch failure {
    say(failure.message)
    failure.exit
  }

  exit.code
}
