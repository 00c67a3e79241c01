// Keeps observations on disk, in a file that only grows. Each batch is one record: its size, a
// checksum, and its bytes. Whatever is lost from the end is covered by the gap that a restart adds.
import bytes { Bytes }
import crc
import io
import ./history { History, RunId, VersionId }
import ./observations { Observation }

data Batch { at: Moment, observations: List<Observation> }
Batch is Bytes { is_saved = true }

const header_size = 8

pub fn path_in(folder: Path) -> Path { "{folder}/journal" }

pub data FromNewerVersion {}

FromNewerVersion is Shown {
  fn text(self) -> LogLine { "the journal was written by a newer version of wmtf" }
}

// A history, and how much of the journal it has been built from.
pub type Replay { pub readonly history: History = History.new(), pub readonly end: Size = 0 }

pub fn Replay.new() -> Replay { Replay {} }

// Applies the records that have been added since the last call, up to the first that isn't whole.
pub fn Replay.read_on(edit self, file: io.File) {
  var reader = file.reader(at: @end)
  left = file.size() - @end
  start = @end
  while reader.fill(header_size) >= header_size {
    size = header_size + Int(reader.buffered().le32(0) else panic("the header has been read"))
    if size > left - (@end - start) or reader.fill(size) < size { break }
    batch = decode(reader.buffered()[..size]) else break
    for observation in batch.observations { _ = @history.apply(batch.at, observation) }
    @history.end_batch()
    reader.skip(size)
    @end += size
  }
}

fn encode(batch: Batch) -> List<u8> {
  body = bytes.encode(batch)
  var record = List<u8>()
  record.put_le32(u32(body.size))
  record.put_le32(checksum(record, body))
  record + body
}

// Returns none if the record is damaged.
fn decode(record: [u8]) -> Batch? {
  body = record[header_size..]
  if record.le32(4) != checksum(record[..4], body) { return none }
  bytes.try_decode<Batch>(body) else fail FromNewerVersion {}
}

// It covers the size too, so that the zeros that a power cut can leave don't pass as a record.
fn checksum(size: [u8], body: [u8]) -> u32 { crc.crc32(crc.crc32(0, size), body) }

// The daemon's history, which changes only by observations that are on their way to the disk.
pub type Journal {
  pub readonly history: History,
  file: io.File,
  pub readonly size: Size,  // How much has been saved.
  unsaved: Batch? = none,
  records: List<u8> = [],  // Batches that have ended, and that the next save will write.
  // While a run keeps reading a growing file, each write makes the next read news, and each read
  // the next write. Only the last of each matters, so they're held back until something else
  // happens. A crash loses them, but their files have no stamps, and so count as changed in that
  // gap.
  repeats: Map<(VersionId, RunId?), Repeat>? = none,
  saves: Int = 0,
  pub readonly is_synced: Bool = true,
}

data Repeat { observation: Observation, earlier_saves: Int }

// Only one program may have it open. Anything after the last whole record is moved to a file beside
// it, since damage in the middle would otherwise destroy all that follows.
pub fn Journal.open(folder: Path) -> Journal {
  file = io.open_to_write(path_in(folder))
  var replay = Replay.new()
  replay.read_on(file)
  if file.size() > replay.end {
    aside: Path = "{folder}/journal.damaged-{Clock.now().ms()}"
    io.save_with(aside, add => file.read_with(at: replay.end, add))
    file.resize(replay.end)
    file.sync()
    Log.line("the journal is damaged after byte {replay.end}, so the rest is in {aside.display()}")
  }

  Journal { history: take replay.history, file, size: replay.end }
}

pub fn Journal.note(edit self, take observation: Observation) {
  repeated = @history.repeated_by(observation)
  if repeated is some(key) and edit @repeats is some(repeats) {
    repeats[key] = Repeat { observation, earlier_saves: @saves }
    return
  }

  // Every sample says these two again, and their order makes no difference.
  if observation is not :held_for_writing(_, _) | :process_hidden(_) { @release_repeats() }
  is_read_again = repeated is some((_, some(_)))
  if @add(observation) and is_read_again { @repeats = Map() }
}

// Brings the history up to date with what has been held back, each in a batch for its own round.
pub fn Journal.release_repeats(edit self) {
  repeats = @repeats.take() else return
  in_order = repeats.values()
    .sorted_by(repeat => (repeat.earlier_saves, repeat.observation is :read(_, _, _)))
  for round in in_order.chunks_by(repeat => repeat.earlier_saves) {
    for repeat in round { _ = @add(repeat.observation) }
    if round[0].earlier_saves < @saves { @end_batch() }
  }
}

// Returns false if the observation changed nothing.
fn Journal.add(edit self, take observation: Observation) -> Bool {
  at = @unsaved?.at else Clock.now()
  if not @history.apply(at, observation) { return false }
  if edit @unsaved is some(batch) {
    batch.observations.push(observation)
  } else {
    @unsaved = Batch { at, observations: [observation] }
  }

  true
}

fn Journal.end_batch(edit self) {
  @records.append(encode(@unsaved.take() else return))
  @history.end_batch()
}

// Writes what has been noted, so that it survives a crash. After a failure, drop the Journal.
pub fn Journal.save(edit self) {
  @saves += 1
  @end_batch()
  if @records.is_empty() { return }

  // A record only makes sense after all those before it.
  if @file.size() != @size { fail @file.error(:changed) }
  records = replace(edit @records, [])
  @file.add(records)
  @size += records.size
  @is_synced = false
}

// Makes what has been saved survive a power cut too.
pub fn Journal.sync(edit self) {
  @file.sync()
  @is_synced = true
}
