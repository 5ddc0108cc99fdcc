// What the runs that share a cache file have learned, and what a new run can use of it.
import bytes { Bytes }
import ./cache { Cache }

pub data Answer { asked: List<u8>, words: List<List<u8>>, arrived: Moment }

// `address_hash` stands for the service's address, which may have a key in it.
pub data History { address_hash: [u8; 32], answers: List<Answer> = [] }
pub History is Bytes { is_saved = true }

pub type Event = | answered(Answer)

pub Event is Bytes { is_saved = true }

pub fn History.apply(edit self, take event: Event) {
  match take event {
    :answered(answer) => @answers.push(answer)
  }
}

// What a run starts from. The default is for one that has no file.
pub data Earlier { cache: Cache = Cache.new() }

pub fn History.recall(self) -> Earlier {
  var cache = Cache.new()
  for answer in @answers { cache.store(answer.asked, answer.words) }
  Earlier { cache }
}
