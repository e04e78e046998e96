// Keeps a record in a file, which one game at a time may use.
//
// A game keeps others out by locking the file itself, since the limits allow no file beside it.
// io.save would put a new, unlocked file at the name, so a save writes in place. The file has two
// copies of the record, each with a checksum, and one is always whole while the other is written.
import crc
import io
import json
import ./record { Record }

// Each copy has a block of the disk to itself, so a torn write can't reach the other.
const copy_size = 4096
const checksum_size = 9

table Reason | message: LogLine {
  not_whole  | "it isn't a whole record"
  in_use     | "it's in use by another game"
  replaced   | "another record has taken its place"
}

pub type Refusal { file: Text, reason: Reason }

pub Refusal is Shown {
  fn text(self) -> LogLine { "{@file}: {@reason.message}" }
}

// Holds the locked file open until the game ends.
port Lock {
  hold(take file: io.File, stat: io.Stat)
  is_held(stat: io.Stat) -> Bool
}

shared type HeldFile { held: (io.File, io.Stat)? = none }

HeldFile is Lock {
  fn hold(edit self, take file: io.File, stat: io.Stat) { @held = (file, stat) }

  fn is_held(self, stat: io.Stat) -> Bool { @held is some((_, own)) and own.is_same_file(stat) }
}

default Lock = HeldFile {}

// `record` is the one that was opened, or last saved. Any save since then that failed partway may
// have left its record in the file instead, and `unfinished` has those.
pub type Saved { pub readonly record: Record, unfinished: List<Record> = [] }

pub fn Saved.new(take record: Record) -> Saved { Saved { record } }

fn Saved.is_own(self, found: Record) -> Bool { found == @record or @unfinished.has(found) }

// Begins a new record if the file is missing.
pub fn open(path: Path) -> Record {
  (file, found) = lock_and_read(path, if_missing: Record.new())
  stat = file.stat()
  Lock.hold(file, stat)
  found
}

// Fails, and leaves the file as it is, if that holds anything but this game's own record.
pub fn save(path: Path, record: Record, edit saved: Saved) {
  // The file may have been removed since, or put back from a copy.
  if not (io.stat(path) is some(stat) and Lock.is_held(stat)) {
    (file, found) = lock_and_read(path, if_missing: saved.record)
    if not saved.is_own(found) { fail refusal(file, :replaced) }
    new_stat = file.stat()
    Lock.hold(file, new_stat)
  }

  // The lock only keeps out other games, so anything else may have written in the file.
  file = io.open_to_write(path, create: false)
  if not (Lock.is_held(file.stat()) and saved.is_own(read_record(file))) {
    fail refusal(file, :replaced)
  }

  saved.unfinished.push(record)

  // The copy that `open` would read is written last.
  for at in if read_copy(file, 0) is none { [0, copy_size] } else { [copy_size, 0] } {
    file.write_at(at, encode_copy(record))
    file.sync()
  }

  saved = Saved(record)
}

fn lock_and_read(path: Path, if_missing: Record) -> (io.File, Record) {
  if not io.exists(path) {
    block = encode_copy(if_missing)
    io.save_new(path, block + block) catch io.Error { reason: :exists, .. } {}
  }

  file = io.open_to_write(path, create: false)
  check_size(file)
  file.lock(0s) catch io.Error { reason: :busy, .. } { fail refusal(file, :in_use) }
  found = read_record(file)

  // A move, or a game that was killed, may have left this copy or its name in memory only, and the
  // next save relies on both.
  file.sync()
  io.sync_parent(path)
  (file, found)
}

fn read_record(file: io.File) -> Record {
  check_size(file)
  read_copy(file, 0) else read_copy(file, copy_size) else fail refusal(file, :not_whole)
}

fn check_size(file: io.File) {
  if file.size() != 2 * copy_size { fail refusal(file, :not_whole) }
}

// A line of JSON, padded with spaces, and then its checksum.
fn encode_copy(record: Record) -> List<u8> {
  body = json.encode(record).pad_end(copy_size - checksum_size)
  concat([body, checksum(body)])
}

// Returns none if the copy is torn. One that's whole but can't be read may be a later version's.
fn read_copy(file: io.File, at: Int) -> Record? {
  block = try file.read_exact(at, copy_size)
  body = block[..copy_size - checksum_size]
  if block[body.size..] != checksum(body).bytes { return none }
  json.decode_saved<Record>(body) catch _ { fail refusal(file, :not_whole) }
}

fn checksum(body: [u8]) -> Text { "{crc.crc32(0, body).hex(8)}\n" }

fn refusal(file: io.File, reason: Reason) -> Refusal { Refusal { file: file.name, reason } }
