// Spends the budget: every request to the service is made here.
import rate_limit
import web
import ./cache { Cache }
import ./cache_file { CacheFile, NotSaved }
import ./history { Earlier }
import ./pace { Pace, count_recent, read_clock }
import ./pattern { agrees, fits, is_pattern, is_word }
import ./plan
import ./service { Reply, Service }
import ./setbacks { Setbacks }

pub data Limits { budget: Size, rate: rate_limit.WindowLimit } where rate.n >= 1

pub type Stop = all_answered | budget_spent | service_failed(why: Text)

pub data Gathered { cache: Cache, requests: Size, stop: Stop }

// Whether the service answered this pattern or a broader one, in this run or an earlier one.
pub spec fn was_answered(earlier: Earlier, wanted: [u8]) -> Bool {
  earlier.cache.knows(wanted)
    or any Service.ask(_, asked, _) returned reply {
      agrees(asked, wanted) and reply is :words(_, _)
    }
}

// Whether this word is in the last answer to a pattern that it fits, in this run or an earlier one.
pub spec fn is_listed(earlier: Earlier, word: [u8]) -> Bool {
  verdicts_on(word).last() else earlier.cache.confirms(word)
}

// For each of this run's answers to a pattern that the word fits, whether it has the word.
spec fn verdicts_on(word: [u8]) -> List<Bool> {
  exchange.calls.flat_map(call => {
    if call.result is some(past) and past.reply is :words(words, _) and agrees(past.asked, word) {
      [words.has(word)]
    } else {
      []
    }
  })
}

// Asks until every one of the patterns has an answer, or no more can be asked.
pub fn gather(
  dictionary: Service,
  patterns: [List<u8>],
  limits: Limits,
  earlier: Earlier,
  edit file: CacheFile?,
) -> Gathered {
  proved require every wanted in patterns { is_pattern(wanted) }
  proved require earlier.ends.is_sorted()
  claim web.Http.send.calls.size <= limits.budget

  // As each request starts, fewer than the limit have ended in the last period, and every wait that
  // the service asked for is over. That includes earlier runs' requests and waits.
  claim never uses Service.ask except [exchange]
  claim before exchange(_, _, _) {
    last read_clock() returned now
      and count_recent(earlier.ends + ends_so_far(), now, limits.rate) < limits.rate.n
      and now >= earlier.paused_until
      and every exchange(_, _, _) returned past { now >= past.end + past.reply.wait() }
  }

  // A save that fails is the end of the lookups.
  claim before exchange(_, _, _) { exchange never failed }
  claim if exchange failed _ { fails NotSaved { .. } }
  claim before exchange(_, _, saving_to) { (saving_to is none) == (old file is none) }

  // A refusal that won't pass is the last request.
  claim before exchange(_, _, _) {
    every exchange(_, _, _) returned past { past.reply is not :refused(_, _) }
  }

  // So is one that brings a wait of more than 31 days, which is never sat out. If a pattern is then
  // unanswered, it's the service that failed, even if the budget is spent too.
  claim before exchange(_, _, _) { not was_told_to_wait_too_long() }
  claim before Pace.wait_for_turn(_) { not was_told_to_wait_too_long() }
  claim if succeeds and was_told_to_wait_too_long() { result.stop is not :budget_spent }

  // Nothing is asked that an earlier answer covers.
  claim before Service.ask(_, wanted, _) { not was_answered(earlier, wanted) }

  // The cache has no word but the service's, and leaves out none that can go in a grid.
  claim if succeeds {
    every word: List<u8> {
      result.cache.confirms(word) == (is_listed(earlier, word) and is_word(word))
    }
  }

  // Nor does it take a pattern to be answered when it wasn't.
  claim if succeeds {
    every wanted: List<u8> {
      if result.cache.knows(wanted) { was_answered(earlier, wanted) }
    }
  }

  claim if succeeds {
    (result.stop is :all_answered) == every wanted in patterns { result.cache.knows(wanted) }
  }

  claim if succeeds and result.stop is :budget_spent { Service.ask.calls.size == limits.budget }
  claim if succeeds { result.requests == Service.ask.calls.size }

  // This follows from those two, but callers can only rely on a claim that names no calls.
  claim if succeeds and result.stop is :budget_spent { result.requests == limits.budget }

  var cache = copy earlier.cache, waiting = patterns.filter(wanted => not cache.knows(wanted))
  var requests: Size = 0, pace = Pace.resume(limits.rate, earlier.ends, earlier.paused_until)
  var setbacks = Setbacks.new()
  while not waiting.is_empty() {
    invariant every wanted in waiting { patterns.has(wanted) and not cache.knows(wanted) }
    invariant every wanted in patterns { waiting.has(wanted) or cache.knows(wanted) }
    invariant every wanted: List<u8> { cache.knows(wanted) == was_answered(earlier, wanted) }
    invariant every word: List<u8> {
      cache.confirms(word) == (is_listed(earlier, word) and is_word(word))
    }

    invariant not was_told_to_wait_too_long()
    invariant requests <= limits.budget
    invariant requests == Service.ask.calls.size and web.Http.send.calls.size <= requests
    invariant pace.paused_until >= earlier.paused_until and (file is none) == (old file is none)
    invariant pace.limit == limits.rate and pace.ends == earlier.ends + ends_so_far()
    invariant every exchange(_, _, _) returned past {
      pace.paused_until >= past.end + past.reply.wait()
    }

    if requests == limits.budget { return Gathered { cache, requests, stop: :budget_spent } }

    pace.wait_for_turn()
    wanted = plan.next_lookup(waiting, limits.budget - requests)
    requests += 1
    Exchange { reply, end, .. } = exchange(dictionary, wanted, edit file)
    setbacks.note(reply)
    if reply is :words(words, _) {
      cache.store(wanted, words)
      waiting.retain(other => not fits(wanted, other))
      if waiting.is_empty() { break }
    }

    match setbacks.next_step(reply) {
      :go_on(pause) => pace.count_request(end, pause)
      :give_up(why) => return Gathered { cache, requests, stop: :service_failed(why) }
    }
  }

  Gathered { cache, requests, stop: :all_answered }
}

// A pattern, its reply, and a time by which that had arrived.
type Exchange { asked: ProofOnly<List<u8>>, reply: Reply, end: MonotonicTime }

fn exchange(dictionary: Service, wanted: [u8], edit file: CacheFile?) -> Exchange {
  proved require is_pattern(wanted)
  claim Service.ask.calls.size <= 1 and web.Http.send.calls.size <= 1
  claim (file is none) == (old file is none)
  claim if succeeds {
    result.asked == wanted
      and Service.ask(_, wanted, _) returned result.reply
      and last read_clock() returned result.end
  }

  claim after Service.ask(_, _, _) returned _ { read_clock called }

  // With a file, the request is saved before it's sent, and the reply before it's used.
  claim before Service.ask(_, _, _) { old file is none or CacheFile.save_request returned _ }
  claim if succeeds and old file is not none {
    CacheFile.save_reply(_, wanted, result.reply) returned _
  }

  if edit file is some(saved) { saved.save_request() }
  reply = dictionary.ask(wanted, wait => if edit file is some(saved) { saved.save_wait(wait) })
  end = read_clock()
  if edit file is some(saved) { saved.save_reply(wanted, reply) }
  Exchange { asked: proof_only(wanted), reply, end }
}

spec fn was_told_to_wait_too_long() -> Bool {
  any exchange(_, _, _) returned past { past.reply.wait() > 24h * 31 }
}

spec fn ends_so_far() -> List<MonotonicTime> {
  exchange.calls.map(call => call.result?.end else MonotonicTime.distant_future())
}
