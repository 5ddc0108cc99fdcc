// A file of records, which one run at a time may add to.
//
// After the signature come the records. Each is a `more` mark, its size, its bytes, and a checksum
// of all the records so far. An `end` mark follows the last. That mark is changed to `unfinished`
// while a record is added behind it, and then to `more`. A write of one byte can't be left half
// done, so what a kill or a failed save leaves is never confused with a file that was cut short.
import crc
import cursor
import io

const signature = "\u{7f}crossfill cache 1\n"

// These differ in several bits, so that damage is unlikely to turn one into another.
const more: u8 = 0x52
const end: u8 = 0x2e
const unfinished: u8 = 0xe9

const first_write: List<u8> = concat([signature, [unfinished]])

pub table Problem | message: Str {
  not_a_cache     | "it isn't a cache"
  damaged         | "it's damaged"
  in_use          | "another run is using it"
}

// It holds the file's lock, which the system releases however the run ends.
pub type Journal { path: Path, file: io.File, size: Int, place: Place }

// Where the last two marks are, and the checksum of the records so far.
type Place { previous_mark_at: Size? = none, mark_at: Size = signature.size, checksum: u32 = 0 }

// Returns the records too. It creates a file that's missing, and changes none that's there.
pub fn open(path: Path) -> (Journal, List<List<u8>>) {
  file = io.open_to_write(path)
  if file.stat().kind is not :file { fail file.error(:not_file) }
  file.lock(wait: 0s) catch io.Error { reason: :busy, .. } { fail Problem.in_use }

  // The run that had the lock may just have rewritten the file, and then this is the old one.
  if io.stat(path) is not some(named) or not named.is_same_file(file.stat()) { fail Problem.in_use }

  // A large file of another kind isn't worth reading.
  if file.read_exact(0, first_write.size + 1) is some(start) and not start.starts_with(signature) {
    fail Problem.not_a_cache
  }

  contents = file.read_all()
  (records, place) = parse(contents) catch cursor.Error(_) { fail Problem.damaged }
  (Journal { path, file, size: contents.size, place }, records)
}

fn parse(contents: [u8]) -> (List<List<u8>>, Place) {
  var records = List<List<u8>>(), place = Place {}

  // A new file's first write may have been cut short, or have become zeros in a power cut.
  if first_write.starts_with(contents) or contents == List.filled(first_write.size, u8(0)) {
    return (records, place)
  }

  if not contents.starts_with(signature) { fail Problem.not_a_cache }

  var input = cursor.new(contents)
  _ = input.bytes(signature.size)
  loop {
    mark = input.u8()
    if mark == unfinished or (mark == end and input.is_at_end()) { return (records, place) }
    if mark != more { fail Problem.damaged }

    record = input.length_prefixed()
    checksum = crc.crc32(place.checksum, record)
    if input.be32() != checksum { fail Problem.damaged }
    records.push(record)
    place = Place { previous_mark_at: place.mark_at, mark_at: input.position(), checksum }
  }
}

// What follows a record's mark, up to the end of the file.
fn framed(record: [u8], checksum: u32) -> List<u8> {
  var frame = List<u8>()
  cursor.put_length_prefixed(edit frame, record)
  frame.put_be32(checksum)
  frame.push(end)
  frame
}

// Once this returns, the record is on the disk. Whatever happens, the earlier ones stay readable.
pub fn Journal.add(edit self, record: [u8]) {
  @check_unchanged()
  mark_at = @place.mark_at
  if @place.previous_mark_at is some(previous) {
    // If an earlier run failed to sync this mark, it reads back but isn't on the disk.
    @file.write_at(previous, [more])
    @file.write_at(mark_at, [unfinished])
  } else {
    @file.resize(0)
    @file.write_at(0, first_write)
  }

  // Each step is synced before the next, so that a power cut is no worse than a kill.
  @file.sync()

  checksum = crc.crc32(@place.checksum, record)
  frame = framed(record, checksum)
  @file.resize(mark_at + 1)
  @file.write_at(mark_at + 1, frame)
  @file.sync()

  @file.write_at(mark_at, [more])
  @file.sync()
  @place = Place { previous_mark_at: mark_at, mark_at: mark_at + frame.size, checksum }
  @size = @place.mark_at + 1
}

// Replaces all the records with one, or else changes nothing. The lock stays with the old file, so
// this has to be a run's last use of it.
pub fn Journal.rewrite(take self, record: [u8]) {
  @check_unchanged()
  io.save(@path, concat([signature, [more], framed(record, crc.crc32(0, record))]))
}

// The lock doesn't stop anyone from removing the file or writing over it, and a record that was
// added after that would be lost.
fn Journal.check_unchanged(self) {
  named = io.stat(@path) else fail @file.error(:missing)
  if not named.is_same_file(@file.stat()) or named.size != @size { fail @file.error(:changed) }
}
