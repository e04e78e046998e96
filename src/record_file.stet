// Keeps a record in a file, which one game at a time may use.
//
// A game keeps others out by locking the file itself, since the limits allow no file beside it.
// io.save would put a new, unlocked file at the name, so a save writes in place. The file has two
// copies of the record, each with a checksum, and one is always whole while the other is written.
import crc
import io
import json
import ./record { Record }

// Each copy has a block of the disk to itself, so a torn write can't reach the other.
const copy_size = 4096
const checksum_size = 9

table Reason | message: LogLine {
  not_whole  | "it isn't a whole record"
  in_use     | "it's in use by another game"
  replaced   | "another record has taken its place"
}

pub type Refusal { file: Text, reason: Reason }

pub Refusal is Shown {
  fn text(self) -> LogLine { "{@file}: {@reason.message}" }
}

// All that a game knows of its record's file.
pub type RecordFile {
  pub readonly path: Path,
  pub readonly record: Record,    // The one that was opened, or last saved.
  unfinished: List<Record> = [],  // Saves since then that failed, and may be in the file instead.
  locked: io.Stat,                // Which file the game has locked.
}

// A lock lasts while its file is open. The screen copies a RecordFile at each event, and an open
// file can't be copied, so it's put here. Holding another closes the one before.
port Lock {
  hold(take file: io.File)
}

shared type HeldFile { file: io.File? = none }

HeldFile is Lock {
  fn hold(edit self, take file: io.File) { @file = file }
}

default Lock = HeldFile {}

// Begins a new record if the file is missing.
pub fn open(path: Path) -> RecordFile {
  create_if_missing(path, Record.new())
  file = open_full_size(path)
  opened = RecordFile { path, record: take_over(path, file), locked: file.stat() }
  Lock.hold(file)
  opened
}

// Fails, and leaves the file as it is, if that holds anything but this game's own record.
pub fn RecordFile.save(edit self, record: Record) {
  file = @open_own()
  @unfinished.push(record)
  write_record(file, record)
  (@record, @unfinished) = (record, [])
}

// Opens the file to be saved to, with the lock held. A lock only keeps out other games, so anything
// else may have removed the file, written in it, or moved another to its name.
fn RecordFile.open_own(edit self) -> io.File {
  create_if_missing(@path, @record)
  file = open_full_size(@path)
  stat = file.stat()
  is_locked = stat.is_same_file(@locked)
  found = if is_locked { read_record(file) } else { take_over(@path, file) }
  if not @is_own(found) { fail refusal(file, :replaced) }
  if is_locked { return file }

  // Lock takes this handle, so the save needs another.
  @locked = stat
  Lock.hold(file)
  @open_own()
}

fn RecordFile.is_own(self, found: Record) -> Bool { found == @record or @unfinished.has(found) }

fn create_if_missing(path: Path, record: Record) {
  // A link to a missing file exists, so it's left alone, and opening it fails.
  if io.exists(path) { return }
  block = encode_copy(record)
  io.save_new(path, block + block) catch io.Error { reason: :exists, .. } {}
}

// No game changes a file's size, so this needs no lock. A file of another size is never locked, and
// is refused for what it is even if somebody is using it.
fn open_full_size(path: Path) -> io.File {
  file = io.open_to_write(path, create: false)
  if file.size() != 2 * copy_size { fail refusal(file, :not_whole) }
  file
}

// Readies a file that's new to this game for saving, and returns the record that's in it.
fn take_over(path: Path, file: io.File) -> Record {
  file.lock(0s) catch io.Error { reason: :busy, .. } { fail refusal(file, :in_use) }
  record = read_record(file)

  // A move, or a game that was killed, may have left this copy or its name in memory only, and the
  // next save relies on both.
  file.sync()
  io.sync_parent(path)
  record
}

fn read_record(file: io.File) -> Record {
  read_copy(file, 0) else read_copy(file, copy_size) else fail refusal(file, :not_whole)
}

fn write_record(file: io.File, record: Record) {
  // The copy that would be read is written last.
  for at in if read_copy(file, 0) is none { [0, copy_size] } else { [copy_size, 0] } {
    file.write_at(at, encode_copy(record))
    file.sync()
  }
}

// A line of JSON, padded with spaces, and then its checksum.
fn encode_copy(record: Record) -> List<u8> {
  body = json.encode(record).pad_end(copy_size - checksum_size)
  concat([body, checksum(body)])
}

// Returns none if the copy is torn. One that's whole but can't be read may be a later version's.
fn read_copy(file: io.File, at: Int) -> Record? {
  block = try file.read_exact(at, copy_size)
  body = block[..copy_size - checksum_size]
  if block[body.size..] != checksum(body).bytes { return none }
  json.decode_saved<Record>(body) catch _ { fail refusal(file, :not_whole) }
}

fn checksum(body: [u8]) -> Text { "{crc.crc32(0, body).hex(8)}\n" }

fn refusal(file: io.File, reason: Reason) -> Refusal { Refusal { file: file.name, reason } }
