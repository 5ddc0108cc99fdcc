// What the runs that share a cache file have learned, and what a new run can use of it.
import bytes { Bytes }
import ./cache { Cache }

pub data Answer { asked: List<u8>, words: List<List<u8>>, arrived: Moment }

// `address_hash` stands for the service's address, which may have a key in it.
pub data History { address_hash: [u8; 32], answers: List<Answer> = [] }
pub History is Bytes { is_saved = true }

// `replaces` has the patterns of the answers that are now gone for good. No two answers have the
// same pattern, since one is only asked again when it's too old, and then it's replaced.
pub type Event = | answered(Answer, replaces: List<List<u8>>)

pub Event is Bytes { is_saved = true }

pub fn History.apply(edit self, take event: Event) {
  match take event {
    :answered(answer, replaces) => {
      if not replaces.is_empty() { @answers.retain(each => not replaces.has(each.asked)) }
      @answers.push(answer)
    }
  }
}

// Which of the earlier runs' answers a run may use. `opened` is when it read the file, which may be
// well after its start if its sketch was slow to come.
pub data AgeLimit { max_age: Duration, run_start: Moment, opened: Moment }

pub fn AgeLimit.allows(self, answer: Answer) -> Bool {
  // An answer that's dated in the future mustn't stay young until the clock catches up with it.
  @max_age > 0s and @run_start - answer.arrived <= @max_age and answer.arrived - @opened <= @max_age
}

// What a run starts from. The default is for one that has no file.
pub data Earlier { cache: Cache = Cache.new() }

pub fn History.recall(self, limit: AgeLimit) -> Earlier {
  var cache = Cache.new()
  for answer in @answers {
    if limit.allows(answer) { cache.store(answer.asked, answer.words) }
  }

  Earlier { cache }
}
