// Spends the budget: every request to the service is made here.
import backoff
import rate_limit
import system
import web
import ./cache { Cache }
import ./pattern { agrees, fits, is_pattern, is_word }
import ./plan
import ./service { Service }

// How many times in a row the service may be down before it's given up on. Being busy doesn't
// count.
const max_outages = 4

pub data Limits { budget: Size, rate: rate_limit.WindowLimit } where rate.n >= 1

pub type Stop = all_answered | budget_spent | service_failed(why: Text)

pub data Gathered { cache: Cache, requests: Size, stop: Stop }

port Pace = rate_limit.Limiter

// Asks until every one of the patterns has an answer, or no more can be asked.
pub fn gather(dictionary: Service, patterns: [List<u8>], limits: Limits) -> Gathered {
  proved require every wanted in patterns { is_pattern(wanted) }
  claim web.Http.send.calls.size <= limits.budget

  // Nothing is asked that an earlier answer covers.
  claim before Service.ask(_, wanted) {
    every Service.ask(_, earlier) returned reply {
      if reply is :words(_) { not agrees(earlier, wanted) }
    }
  }

  // The cache has no word but the service's.
  claim if succeeds {
    every answer in result.cache.answers {
      every word in answer.words {
        any Service.ask(_, _) returned reply { reply is :words(words) and words.has(word) }
      }
    }
  }

  // Nor does it leave out any that fit.
  claim if succeeds {
    every answer in result.cache.answers {
      any Service.ask(_, asked) returned reply {
        asked == answer.asked and reply is :words(words) and every word in words {
          if agrees(asked, word) and is_word(word) { answer.words.has(word) }
        }
      }
    }
  }

  claim if succeeds and result.stop is :all_answered {
    every wanted in patterns { result.cache.knows(wanted) }
  }

  claim if succeeds and result.stop is :budget_spent { Service.ask.calls.size == limits.budget }

  var cache = Cache.new(), waiting = copy patterns, requests: Size = 0, setbacks = Setbacks {}
  with Pace = rate_limit.Limiter.new(limits.rate) {
    while not waiting.is_empty() {
      invariant every wanted in waiting { is_pattern(wanted) }
      invariant every wanted in patterns { waiting.has(wanted) or cache.knows(wanted) }
      invariant every Service.ask(_, earlier) returned reply {
        if reply is :words(_) {
          every other in waiting { not agrees(earlier, other) }
        }
      }

      if requests == limits.budget { return Gathered { cache, requests, stop: :budget_spent } }

      wait_for_turn(setbacks)
      wanted = plan.next_lookup(waiting, limits.budget - requests)
      requests += 1
      match dictionary.ask(wanted) {
        :words(words) => {
          cache.store(wanted, words)
          waiting.retain(other => not fits(wanted, other))
          setbacks = Setbacks {}
        }
        :busy(wait) => setbacks.add("the service is busy", wait)
        :down(why, wait) => {
          setbacks.add(why, wait)
          setbacks.outages += 1
          if setbacks.outages == max_outages {
            return Gathered { cache, requests, stop: :service_failed(why) }
          }
        }
        :refused(why) => return Gathered { cache, requests, stop: :service_failed(why) }
      }
    }
  }

  Gathered { cache, requests, stop: :all_answered }
}

// The requests that have gone unanswered since the last answer, and how long to wait after them.
type Setbacks { count: Int = 0, outages: Int = 0, delay: Duration = 0s }

fn Setbacks.add(edit self, why: Str, asked_wait: Duration?) {
  Log.line("crossfill: a lookup failed: {system.unquoted_line(why)}")
  @count += 1
  @delay = max(asked_wait else 0s, backoff.delay_after(@count, first: 1s, longest: 1m))
}

fn wait_for_turn(setbacks: Setbacks) {
  if setbacks.count > 0 {
    Log.line("crossfill: trying again in {setbacks.delay}")
    Pace.pause(setbacks.delay)
  }

  rate_limit.wait_for_turn(Pace)
}
