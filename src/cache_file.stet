// The file that --cache names. Its first record is a history, and the rest are the events since.
import bytes
import io
import sha256
import ./history { AgeLimit, Answer, Earlier, Event, History }
import ./journal { Journal }
import ./pace { read_clock }
import ./pattern { fits, is_word }
import ./service { Reply }

// Each `why` names the file. One that's unusable has been left as it was.
pub data Unusable { why: Text }
pub data NotSaved { why: Text }

pub type CacheFile {
  journal: Journal,
  pub readonly history: History,
  pub readonly limit: AgeLimit,
  too_old: List<List<u8>>,
}

pub fn open(path: Path, address: Str, max_age: Duration, run_start: Moment) -> CacheFile {
  claim if succeeds {
    result.history.address_hash == sha256.sha256(address)
      and result.limit.max_age == max_age
      and result.limit.run_start == run_start
  }

  (opened, records) = journal.open(path) catch e {
    match e {
      journal.Problem(problem) => fail unusable(path, problem.message)
      io.Error(reason) => fail Unusable { why: "{reason}" }
    }
  }

  address_hash = sha256.sha256(address)
  saved = replay(records, address_hash) else fail unusable(path, journal.Problem.damaged.message)
  if saved.address_hash != address_hash {
    fail unusable(path, "it belongs to another address than DICTIONARY_URL's")
  }

  limit = AgeLimit { max_age, run_start, opened: Clock.now() }
  too_old =
    saved.answers.filter_map(answer => if limit.allows(answer) { none } else { copy answer.asked })
  var file = CacheFile { journal: opened, history: saved, limit, too_old }
  if records.is_empty() { file.add_record(bytes.encode(file.history)) }
  file
}

fn unusable(path: Path, why: Str) -> Unusable { Unusable { why: "\"{path}\": {why}" } }

fn replay(records: [List<u8>], address_hash: [u8; 32]) -> History? {
  first = records.first() else return History { address_hash }
  var saved = try bytes.try_decode<History>(first)
  for record in records[1..] { saved.apply(try bytes.try_decode<Event>(record)) }
  saved
}

pub fn CacheFile.recall(self) -> Earlier {
  claim last read_clock() returned now and identical(result, @history.recall(@limit, now))

  @history.recall(@limit, read_clock())
}

// A request is saved before it's sent, in case a kill cuts it off. Saving takes time, so the
// request is dated a little ahead, and again if the disk was slower than that.
pub fn CacheFile.save_request(edit self) {
  var margin = 50ms, by = Clock.now() + margin
  @save(:sending(by))
  while Clock.now() > by {
    margin *= 2
    by = Clock.now() + margin
    @save(:lasted(by, wait: 0s))
  }
}

pub fn CacheFile.save_wait(edit self, wait: Duration) { @save(:lasted(Clock.now(), wait)) }

pub fn CacheFile.save_reply(edit self, asked: [u8], reply: Reply) {
  // The wait goes first, so that it's kept even if there's no room for the words.
  arrived = Clock.now()
  @save_wait(reply.wait())

  :words(words, _) = reply else return
  usable = words.filter(word => fits(asked, word) and is_word(word))
  replaces = @too_old.filter(other => fits(asked, other))
  @save(:answered(Answer { asked, words: usable, arrived }, replaces))
  @too_old.retain(other => not fits(asked, other))
}

// Frees the space of answers that were replaced, which nothing reads any more.
pub fn CacheFile.tidy(take self) {
  if @history.has_replaced { (take @journal).rewrite(bytes.encode(@history)) }
}

fn CacheFile.save(edit self, take event: Event) {
  @add_record(bytes.encode(event))
  @history.apply(event)
}

fn CacheFile.add_record(edit self, record: [u8]) {
  @journal.add(record) catch e { fail NotSaved { why: "{e}" } }
}
