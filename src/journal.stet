// Keeps observations on disk, in a file that only grows. Each batch is one record: its size, a
// checksum, and its bytes. Whatever is lost from the end is covered by the gap that a restart adds.
import bytes { Bytes }
import crc
import io
import ./history { History }
import ./observations { Observation }

data Batch { at: Moment, observations: List<Observation> }
Batch is Bytes { is_saved = true }

const header_size = 8

pub fn path_in(folder: Path) -> Path { "{folder}/journal" }

pub data FromNewerVersion {}

FromNewerVersion is Shown {
  fn text(self) -> LogLine { "the journal was written by a newer version of wmtf" }
}

// A history, and how much of the journal it has been built from.
pub type Replay { pub readonly history: History = History.new(), pub readonly end: Size = 0 }

pub fn Replay.new() -> Replay { Replay {} }

// Applies the records that have been added since the last call, up to the first that isn't whole.
pub fn Replay.read_on(edit self, file: io.File) {
  var reader = file.reader(at: @end)
  left = file.size() - @end
  start = @end
  while reader.fill(header_size) >= header_size {
    size = header_size + Int(reader.buffered().le32(0) else panic("the header has been read"))
    if size > left - (@end - start) or reader.fill(size) < size { break }
    batch = decode(reader.buffered()[..size]) else break
    for observation in batch.observations { _ = @history.apply(batch.at, observation) }
    @history.end_batch()
    reader.skip(size)
    @end += size
  }
}

fn encode(batch: Batch) -> List<u8> {
  body = bytes.encode(batch)
  var record = List<u8>()
  record.put_le32(u32(body.size))
  record.put_le32(checksum(record, body))
  record + body
}

// Returns none if the record is damaged.
fn decode(record: [u8]) -> Batch? {
  body = record[header_size..]
  if record.le32(4) != checksum(record[..4], body) { return none }
  bytes.try_decode<Batch>(body) else fail FromNewerVersion {}
}

// It covers the size too, so that the zeros that a power cut can leave don't pass as a record.
fn checksum(size: [u8], body: [u8]) -> u32 { crc.crc32(crc.crc32(0, size), body) }

// The daemon's history, which changes only by observations that are on their way to the disk.
pub type Journal {
  pub readonly history: History,
  file: io.File,
  pub readonly size: Size,  // How much has been saved.
  unsaved: Batch? = none,
  pub readonly is_synced: Bool = true,
}

// Only one program may have it open. Anything after the last whole record is moved to a file beside
// it, since damage in the middle would otherwise destroy all that follows.
pub fn Journal.open(folder: Path) -> Journal {
  file = io.open_to_write(path_in(folder))
  var replay = Replay.new()
  replay.read_on(file)
  if file.size() > replay.end {
    aside: Path = "{folder}/journal.damaged-{Clock.now().ms()}"
    io.save_with(aside, add => file.read_with(at: replay.end, add))
    file.resize(replay.end)
    file.sync()
    Log.line("the journal is damaged after byte {replay.end}, so the rest is in {aside.display()}")
  }

  Journal { history: take replay.history, file, size: replay.end }
}

pub fn Journal.note(edit self, take observation: Observation) {
  at = @unsaved?.at else Clock.now()
  if not @history.apply(at, observation) { return }
  if edit @unsaved is some(batch) {
    batch.observations.push(observation)
  } else {
    @unsaved = Batch { at, observations: [observation] }
  }
}

// Writes what has been noted, so that it survives a crash. After a failure, drop the Journal.
pub fn Journal.save(edit self) {
  batch = @unsaved.take() else return

  // A record only makes sense after all those before it.
  if @file.size() != @size { fail @file.error(:changed) }
  record = encode(batch)
  @file.add(record)
  @size += record.size
  @history.end_batch()
  @is_synced = false
}

// Makes what has been saved survive a power cut too.
pub fn Journal.sync(edit self) {
  @file.sync()
  @is_synced = true
}
