// The file that --cache names. Its first record is a history, and the rest are the events since.
import bytes
import io
import sha256
import ./history { Answer, Event, History }
import ./journal { Journal }
import ./pattern { fits, is_word }

// `unusable` leaves the file as it was.
pub type Error = unusable(why: Text) | not_saved(why: Text)

pub type CacheFile { journal: Journal, pub readonly history: History }

pub fn open(path: Path, address: Str) -> CacheFile {
  (opened, records) = journal.open(path) catch e {
    match e {
      journal.Problem(problem) => fail unusable(path, problem.message)
      io.Error(reason) => fail Error.unusable("{reason}")
    }
  }

  address_hash = sha256.sha256(address)
  if records.is_empty() {
    var file = CacheFile { journal: opened, history: History { address_hash } }
    file.add_record(bytes.encode(file.history))
    return file
  }

  saved = replay(records) else fail unusable(path, journal.Problem.damaged.message)
  if saved.address_hash != address_hash {
    fail unusable(path, "it belongs to another address than DICTIONARY_URL's")
  }

  CacheFile { journal: opened, history: saved }
}

fn unusable(path: Path, why: Str) -> Error { :unusable("\"{path}\": {why}") }

fn replay(records: [List<u8>]) -> History? {
  var saved = try bytes.try_decode<History>(try records.first())
  for record in records[1..] { saved.apply(try bytes.try_decode<Event>(record)) }
  saved
}

pub fn CacheFile.save_answer(edit self, asked: [u8], words: [List<u8>]) {
  usable = words.filter(word => fits(asked, word) and is_word(word))
  @save(:answered(Answer { asked, words: usable, arrived: Clock.now() }))
}

fn CacheFile.save(edit self, take event: Event) {
  @add_record(bytes.encode(event))
  @history.apply(event)
}

fn CacheFile.add_record(edit self, record: [u8]) {
  @journal.add(record) catch e { fail Error.not_saved("{e}") }
}
