// What the runs that share a cache file have learned, and what a new run can use of it.
import bytes { Bytes }
import ./cache { Cache }
import ./pace { is_mistaken }
import ./pattern { agrees, is_word }

pub data Answer { asked: List<u8>, words: List<List<u8>>, arrived: Moment }

pub data History {
  address_hash: [u8; 32],  // stands for the service's address, which may have a key in it
  answers: List<Answer> = [],
  requests: List<Moment> = [],  // the time that each one counts from
  wait: Duration = 0s,          // what the service asked for after the last of them
  has_replaced: Bool = false,   // whether an event has replaced an answer
}

pub History is Bytes {
  is_saved = true
  skip has_replaced
}

// `replaces` has the patterns of the answers that are now gone for good. No two answers have the
// same pattern, since one is only asked again when it's too old, and then it's replaced.
pub type Event =
  | sending(by: Moment)
  | lasted(until: Moment, wait: Duration)  // gives the last request a new time
  | answered(Answer, replaces: List<List<u8>>)

pub Event is Bytes { is_saved = true }

pub fn History.apply(edit self, take event: Event) {
  match take event {
    // A request is only sent once the wait is over, or if it was a mistake.
    :sending(by) => {
      @requests.push(by)
      @wait = 0s
    }
    :lasted(until, wait) => {
      _ = @requests.pop()
      @requests.push(until)
      @wait = wait
    }
    :answered(answer, replaces) => {
      if not replaces.is_empty() {
        @answers.retain(each => not replaces.has(each.asked))
        @has_replaced = true
      }

      @answers.push(answer)
    }
  }
}

// Which of the earlier runs' answers a run may use. `opened` is when it read the file, which may be
// well after its start if its sketch was slow to come.
pub data AgeLimit { max_age: Duration, run_start: Moment, opened: Moment }

pub fn AgeLimit.allows(self, answer: Answer) -> Bool {
  claim if result { @max_age > 0s and @run_start - answer.arrived <= @max_age }
  claim if @max_age > 0s and answer.arrived <= @opened {
    result == (@run_start - answer.arrived <= @max_age)
  }

  // An answer that's dated in the future mustn't stay young until the clock catches up with it.
  @max_age > 0s and @run_start - answer.arrived <= @max_age and answer.arrived - @opened <= @max_age
}

// What a run starts from. The default is for one that has no file.
pub data Earlier {
  cache: Cache = Cache.new(),
  ends: List<MonotonicTime> = [],  // when each request ended, in order
  paused_until: MonotonicTime = MonotonicTime.distant_past(),
}

// `now` is by this run's monotonic clock, and is no earlier than `limit.opened`.
pub fn History.recall(self, limit: AgeLimit, now: MonotonicTime) -> Earlier {
  claim is_cache_of(result.cache, @answers, limit)
  claim result.ends.is_sorted() and result.ends.size == @requests.size

  // Whatever the file says, it holds a run up for 31 days at most, and not at all by a longer wait.
  claim result.paused_until <= now + if @wait <= 24h * 31 { 24h * 31 } else { 0s }

  // Unless the clock has been set back, each request and any other wait keep their place in time.
  claim if @requests.is_sorted() and every at in @requests { at <= limit.opened } {
    (every i in 0..@requests.size { result.ends[i] == now - (limit.opened - @requests[i]) })
      and if @requests.last() is some(at) and @wait <= 24h * 31 {
        result.paused_until == now - (limit.opened - at) + @wait
      }
  }

  ends = in_order(@requests.map(at => min(now, now - (limit.opened - at))))
  wait = if is_mistaken(@wait) { 0s } else { @wait }
  Earlier { cache: cache_of(@answers, limit), ends, paused_until: (ends.last() else now) + wait }
}

// Whatever the clock said at the time, each request had ended before the next one did.
fn in_order(times: [MonotonicTime]) -> List<MonotonicTime> {
  claim result.is_sorted() and result.size == times.size
  claim if times.is_sorted() { result == times }

  var ends = copy times
  for i in reverse 1..ends.size {
    invariant ends.size == times.size and every j in i..ends.size { ends[j - 1] <= ends[j] }

    ends[i - 1] = min(ends[i - 1], ends[i])
  }

  ends
}

// Whether the cache has all of the answers that are young enough, and nothing else.
pub spec fn is_cache_of(cache: Cache, answers: [Answer], limit: AgeLimit) -> Bool {
  (every wanted: List<u8> {
    cache.knows(wanted)
      == any answer in answers { limit.allows(answer) and agrees(answer.asked, wanted) }
  })
    and every word: List<u8> {
      cache.confirms(word) == (is_listed_last(answers, limit, word) and is_word(word))
    }
}

// Whether the word is in the last of the answers that are young enough and whose pattern it fits.
// That goes by their order and not their dates, since the clock may have been set back.
pub spec fn is_listed_last(answers: [Answer], limit: AgeLimit, word: [u8]) -> Bool {
  answer = answers.last() else return false
  if limit.allows(answer) and agrees(answer.asked, word) { return answer.words.has(word) }
  is_listed_last(answers[..answers.size - 1], limit, word)
}

fn cache_of(answers: [Answer], limit: AgeLimit) -> Cache {
  claim is_cache_of(result, answers, limit)

  var cache = Cache.new()
  for answer in answers {
    if limit.allows(answer) { cache.store(answer.asked, answer.words) }
  }

  cache
}
