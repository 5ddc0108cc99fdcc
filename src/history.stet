// What the runs that share a cache file have learned, and what a new run can use of it.
import bytes { Bytes }
import ./cache { Cache }

pub data Answer { asked: List<u8>, words: List<List<u8>>, arrived: Moment }

pub data History {
  address_hash: [u8; 32],  // stands for the service's address, which may have a key in it
  answers: List<Answer> = [],
  requests: List<Moment> = [],  // the time that each one counts from
  wait: Duration = 0s,          // what the service asked for after the last of them
  has_replaced: Bool = false,   // whether an event has replaced an answer
}

pub History is Bytes {
  is_saved = true
  skip has_replaced
}

// `replaces` has the patterns of the answers that are now gone for good. No two answers have the
// same pattern, since one is only asked again when it's too old, and then it's replaced.
pub type Event =
  | sending(by: Moment)
  | lasted(until: Moment, wait: Duration)  // gives the last request a new time
  | answered(Answer, replaces: List<List<u8>>)

pub Event is Bytes { is_saved = true }

pub fn History.apply(edit self, take event: Event) {
  match take event {
    // A request is only sent once the wait is over.
    :sending(by) => {
      @requests.push(by)
      @wait = 0s
    }
    :lasted(until, wait) => {
      _ = @requests.pop()
      @requests.push(until)
      @wait = wait
    }
    :answered(answer, replaces) => {
      if not replaces.is_empty() {
        @answers.retain(each => not replaces.has(each.asked))
        @has_replaced = true
      }

      @answers.push(answer)
    }
  }
}

// Which of the earlier runs' answers a run may use. `opened` is when it read the file, which may be
// well after its start if its sketch was slow to come.
pub data AgeLimit { max_age: Duration, run_start: Moment, opened: Moment }

pub fn AgeLimit.allows(self, answer: Answer) -> Bool {
  // An answer that's dated in the future mustn't stay young until the clock catches up with it.
  @max_age > 0s and @run_start - answer.arrived <= @max_age and answer.arrived - @opened <= @max_age
}

// What a run starts from. The default is for one that has no file.
pub data Earlier {
  cache: Cache = Cache.new(),
  ends: List<MonotonicTime> = [],  // when each request ended, in order
  paused_until: MonotonicTime = MonotonicTime.distant_past(),
}

// `now` is by this run's monotonic clock, and is no earlier than `limit.opened`.
pub fn History.recall(self, limit: AgeLimit, now: MonotonicTime) -> Earlier {
  var cache = Cache.new()
  for answer in @answers {
    if limit.allows(answer) { cache.store(answer.asked, answer.words) }
  }

  // Whatever the clock said then, each request had ended before the next, and the last before now.
  var ends = List<MonotonicTime>(), end = now
  for at in reverse @requests {
    end = min(end, now - (limit.opened - at))
    ends.push(end)
  }

  ends.reverse()
  Earlier { cache, ends, paused_until: (ends.last() else now) + @wait }
}
