import system { FakeDisk }
import ./helpers { words }

with Fs, Disk, FileInfo, FileControl = FakeDisk.new()

// Adds each of these words as a record, as one run would.
fn add_all(records: Str) {
  var journal = open("cache").0
  for record in words(records) { journal.add(record) }
}

fn records() -> List<List<u8>> { open("cache").1 }

test "a missing or empty file has no records, and each run adds to those before" {
  if each(true, false) { io.save("cache", "") }
  expect records() == []
  add_all("one two")
  add_all("three")
  expect records() == words("one two three")
}

test "any records read back as they were added" (added: List<List<u8>>) {
  var journal = open("cache").0
  for record in added { journal.add(record) }
  _ = take journal
  expect records() == added
}

test "another kind of file is refused" {
  io.save("cache", each("C", "CAT\n", "CAT\n".repeat(100)))
  expect records() fails Problem.not_a_cache
}

test "a second run is refused until the first has ended" {
  first = open("cache")
  expect records() fails Problem.in_use
  _ = take first
  expect records() == []
}

test "a change to any bit is noticed" {
  add_all("one two")
  whole = io.read("cache")
  for at in 0..whole.size {
    for bit in 0..8 {
      var changed = copy whole
      changed[at] ^= u8(1 << bit)
      io.save("cache", changed)
      expect records() fails Problem.not_a_cache | Problem.damaged
    }
  }
}

test "so is a file that was cut short, or added to" {
  add_all("one two")
  whole = io.read("cache")
  for size in signature.size + 1..whole.size {
    io.save("cache", whole[..size])
    expect records() fails Problem.damaged
  }

  io.save("cache", whole + "\n".bytes)
  expect records() fails Problem.damaged
}

test "wherever the disk fills up, the earlier records stay, and more can be added later" {
  earlier = each("", "one two")
  add_all(earlier)
  Fs.free_bytes = each(0..40)
  expect add_all("x".repeat(40)) fails io.Error { reason: :full, .. }
  Fs.free_bytes = 1000
  add_all("three")
  expect records() == words("{earlier} three")
}

test "wherever the power fails, only the record that was being added may be lost" {
  earlier = each("", "one two")
  add_all(earlier)
  Disk.power_loss_after = each(0..12)
  is_saved = {
    add_all("three")
    true
  } catch _ {
    false
  }

  Disk.restart(each(0..10))
  add_all("four")
  expect records() == words("{earlier} three four")
    or (not is_saved and records() == words("{earlier} four"))
}

test "a write or a sync that fails doesn't put later records at risk" {
  earlier = each("", "one", "x".repeat(4060), "x".repeat(5000))
  failing = "y".repeat(each(1, 5000))
  add_all(earlier)
  Fs.failing_changes = [each(0..12)]
  is_saved = {
    add_all(failing)
    true
  } catch _ {
    false
  }

  Fs.failing_changes = []
  add_all("last")
  Disk.restart(each(0..3))
  expect records() == words("{earlier} {failing} last")
    or (not is_saved and records() == words("{earlier} last"))
}

test "a record isn't added to a file that has been removed, replaced or emptied" {
  var journal = open("cache").0
  journal.add("one")
  match each(0..3) {
    0 => io.remove("cache")
    1 => io.save("cache", io.read("cache"))
    else => io.open_to_write("cache").resize(0)
  }

  expect journal.add("two") fails io.Error { reason: :missing | :changed, .. }
}

test "a file that's been rewritten has one record, and can be added to" {
  add_all("one two")
  (journal, _) = open("cache")
  journal.rewrite("both")
  add_all("three")
  expect records() == words("both three")
}
