import file_details
import system { FakeDisk }
import ./histories { caught, missed, record_of }
import ./junction { Junction }
import ./round { Outcome }
import ./rules { Rule }

with Fs, Disk, FileInfo, FileControl = FakeDisk.new()

fn catches(count: Int) -> Record { record_of([caught(:zebra, count)]) }

// What the next game finds, once this one has been killed.
fn reopened() -> RecordFile {
  Lock.hold(io.open("."))
  open("ann")
}

test "a missing file begins a record, and what's saved is there next time" (
  history: List<(Outcome, Junction)>,
) {
  var file = open("ann"), record = Record.new()
  expect file.record == record
  for (outcome, place) in history { record.add(outcome, place) }
  file.save(record)
  expect reopened().record == record and Fs.files.keys() == ["ann"]
}

test "the largest record fits in a copy" {
  record = record_of(Rule.all.map(rule => missed(rule, 10, at: :traffic_lights)))
  longest_counts = 2 * Rule.all.size * "{Int.max_value()}".size
  expect json.encode(record).size + longest_counts < copy_size - checksum_size
}

test "a file that isn't a whole record is refused, and left as it was" {
  whole = encode_copy(catches(1))
  later = `{"tallies":[],"owed":[],"name":"Ann"}`.pad_end(copy_size - checksum_size)
  contents = each(
    List<u8>(),
    copy "hello".bytes,
    whole,
    copy (whole + whole)[..8191],
    concat([whole, whole, "\n"]),
    List.filled(8192, u8(0)),
    (whole + whole).replace(":1,", ":2,"),
    concat([later, checksum(later), whole]),
  )
  Fs.files["ann"] = contents
  expect open("ann") fails Refusal { reason: :not_whole, .. }
  expect Fs.files["ann"] == contents
}

test "a record stays in use through a save, under any of its names" {
  var file = open("ann")
  file.save(catches(1))
  file_details.make_symlink("ann", "link")
  expect open(each("ann", "./ann", "link")) fails Refusal { reason: :in_use, .. }
  expect open("bob").record == Record.new()
}

test "whenever the power fails, the file has the last record saved or the one being saved" {
  var file = open("ann")
  Disk.garbles_torn_writes = true

  // The second cut comes while a copy may still be torn from the first.
  for _ in 0..2 {
    count = file.record.tally(:zebra).caught
    Disk.power_loss_after = each(0..5)
    is_saved = {
      file.save(catches(count + 1))
      true
    } catch _ {
      false
    }

    Disk.restart(each(0..6))
    file = reopened()
    expect file.record == catches(count + 1) or (file.record == catches(count) and not is_saved)
  }
}

test "a save that fails leaves a record that opens, and the next catches up" {
  var file = open("ann")
  Fs.failing_changes = [each(0..4)]
  expect file.save(catches(1)) fails io.Error { .. }
  file.save(catches(2))
  Disk.restart(each(0..6))
  expect reopened().record == catches(2)
}

test "a file that's removed, or put back from a copy, is saved to and locked again" {
  var file = open("ann")
  file.save(catches(1))
  if each(true, false) { io.remove("ann") } else { io.save("ann", io.read("ann")) }
  file.save(catches(2))
  expect open("ann") fails Refusal { reason: :in_use, .. }
  expect reopened().record == catches(2)
}

test "a save doesn't overwrite another record that has taken the file's place" {
  var file = open("ann")
  other = encode_copy(catches(5)) + encode_copy(catches(5))
  io.save("ann", other)
  expect file.save(catches(1)) fails Refusal { reason: :replaced, .. }
  expect Fs.files["ann"] == other
}

fn file_of(record: Record) -> List<u8> { encode_copy(record) + encode_copy(record) }

// What somebody else may put at the record's name.
type Contents =
  | last_saved
  | earlier_save(u8)
  | next_save
  | blank
  | another_learners
  | lengthened
  | cut_to(u16)
  | document(size: u16)
  | both_copies_damaged

type Put { contents: Contents, damaged_copy: Half?, is_moved_in: Bool }
type Half = first | second
type Changes = Int where 0 <= it <= 12
type Step = save | save_failing_after(Changes) | remove | put(Put)

// Returns the bytes, and whether they're the record that was last saved. `saves` has the number of
// catches in each good save, and `next` the number in the one to come.
fn bytes_for(put: Put, saves: [Int], next: Int) -> (List<u8>, Bool) {
  last = catches(saves[saves.size - 1])
  whole = file_of(last)
  record = match put.contents {
    :last_saved => last
    :earlier_save(index) => catches(saves[index % saves.size])
    :next_save => catches(next)
    :blank => Record.new()
    :another_learners => {
      var other = copy last
      other.add(:missed(:lights), :pelican)
      other
    }
    :lengthened => return (whole + ['\n'], false)
    :cut_to(size) => return (copy whole[..size % whole.size], false)
    :document(size) => return (List.filled(size, u8('x')), false)
    :both_copies_damaged => return (whole.replace("owed", "owes"), false)
  }

  var bytes = file_of(record)
  if put.damaged_copy is some(damaged) { bytes[Int(damaged) * copy_size] = 0 }
  (bytes, record == last)
}

test "whatever is done to the file, a save keeps all the results or leaves it alone" (
  steps: List<Step>,
) {
  var saves: List<Int> = [each(0, 1)], next = saves[0] + 1
  if saves[0] > 0 { io.save("ann", file_of(catches(saves[0]))) }
  var file = open("ann")

  var intruder: List<u8>? = none
  for step in steps + [:save] {
    match step {
      :remove => {
        io.remove("ann")
        intruder = none
      }
      :put(put) => {
        (bytes, is_own) = bytes_for(put, saves, next)
        Fs.write_file(if put.is_moved_in { "other" } else { "ann" }, bytes)
        if put.is_moved_in { io.rename("other", "ann", durable: false) }
        intruder = if is_own { none } else { bytes }
      }
      :save | :save_failing_after(_) => {
        if step is :save_failing_after(changes) { Fs.failing_changes = [changes] }
        is_saved = {
          file.save(catches(next))
          true
        } catch _ {
          false
        }

        Fs.failing_changes = []
        if intruder is some(bytes) {
          is_left_alone = Fs.files["ann"] == bytes
          expect is_left_alone and not is_saved
        } else if is_saved {
          has_results = Fs.files["ann"] == file_of(catches(next))
          expect has_results
          saves.push(next)
        } else {
          expect step is :save_failing_after(_)
        }

        next += 1
      }
    }
  }

  if intruder is none {
    Disk.restart(0)
    expect reopened().record == catches(next - 1)
  }
}

test "a save to a copy that was only just moved in outlasts a power cut" {
  var file = open("ann")
  io.copy_file("ann", "backup")
  io.rename("backup", "ann", durable: false)  // as mv does
  file.save(catches(1))
  Disk.restart(each(0..6))
  expect reopened().record == catches(1)
}
