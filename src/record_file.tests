import file_details
import system { FakeDisk }
import ./junction { Junction }
import ./round { Outcome }
import ./rules { Rule }

with Fs, Disk, FileInfo, FileControl = FakeDisk.new()

fn catches(count: Int) -> Record {
  var record = Record.new()
  for _ in 0..count { record.add(:caught(:zebra), :zebra) }
  record
}

// What the next game finds, once this one has been killed.
fn reopened() -> Record {
  other = io.open(".")
  stat = other.stat()
  Lock.hold(other, stat)
  open("ann")
}

test "a missing file begins a record, and what's saved is there next time" (
  history: List<(Outcome, Junction)>,
) {
  var record = open("ann")
  expect record == Record.new()
  for (outcome, place) in history { record.add(outcome, place) }
  save("ann", record, Record.new())
  expect reopened() == record and Fs.files.keys() == ["ann"]
}

test "the largest record fits in a copy" {
  var record = Record.new()
  for rule in Rule.all {
    for _ in 0..10 { record.add(:missed(rule), :traffic_lights) }
  }

  longest_counts = 2 * Rule.all.size * "{Int.max_value()}".size
  expect json.encode(record).size + longest_counts < copy_size - checksum_size
}

test "a file that isn't a whole record is refused, and left as it was" {
  whole = encode_copy(catches(1))
  later = `{"tallies":[],"owed":[],"name":"Ann"}`.pad_end(copy_size - checksum_size)
  contents = each(
    List<u8>(),
    copy "hello".bytes,
    whole,
    copy (whole + whole)[..8191],
    concat([whole, whole, "\n"]),
    List.filled(8192, u8(0)),
    (whole + whole).replace(":1,", ":2,"),
    concat([later, checksum(later), whole]),
  )
  Fs.files["ann"] = contents
  expect open("ann") fails Refusal { reason: :not_whole, .. }
  expect Fs.files["ann"] == contents
}

test "a record stays in use through a save, under any of its names" {
  save("ann", catches(1), open("ann"))
  file_details.make_symlink("ann", "link")
  expect open(each("ann", "./ann", "link")) fails Refusal { reason: :in_use, .. }
  expect open("bob") == Record.new()
}

test "whenever the power fails, the file has the last record saved or the one being saved" {
  _ = open("ann")
  Disk.garbles_torn_writes = true
  var saved = 0

  // The second cut comes while a copy may still be torn from the first.
  for _ in 0..2 {
    Disk.power_loss_after = each(0..5)
    is_saved = {
      save("ann", catches(saved + 1), catches(saved))
      true
    } catch _ {
      false
    }

    Disk.restart(each(0..6))
    found = reopened()
    expect found == catches(saved + 1) or (found == catches(saved) and not is_saved)
    saved = found.tally(:zebra).caught
  }
}

test "a save that fails leaves a record that opens, and the next catches up" {
  _ = open("ann")
  Fs.failing_changes = [each(0..4)]
  expect save("ann", catches(1), catches(0)) fails io.Error { .. }
  save("ann", catches(2), catches(0))
  Disk.restart(each(0..6))
  expect reopened() == catches(2)
}

test "a file that's removed, or put back from a copy, is saved to and locked again" {
  save("ann", catches(1), open("ann"))
  if each(true, false) { io.remove("ann") } else { io.save("ann", io.read("ann")) }
  save("ann", catches(2), catches(1))
  expect open("ann") fails Refusal { reason: :in_use, .. }
  expect reopened() == catches(2)
}

test "a save doesn't overwrite another record that has taken the file's place" {
  _ = open("ann")
  other = encode_copy(catches(5)) + encode_copy(catches(5))
  io.save("ann", other)
  expect save("ann", catches(1), catches(0)) fails Refusal { reason: :replaced, .. }
  expect Fs.files["ann"] == other
}
