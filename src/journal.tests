import system { FakeDisk }
import ./ancestry { Ancestry }
import ./lookups { Lookups }
import ./observations { Holder, Launch }
import ./staleness
import ./stories { no_leader }

with Fs, Disk, FileInfo, FileControl = FakeDisk.new()

// Saves a batch for each name, in which a run reads the name before and writes that one.
fn record(edit journal: Journal, names: [Str]) {
  for position, name in names {
    journal.note(:run_began(Launch { command: ["make", name], folder: "/p", leader: no_leader }))
    run = journal.history.active[0]
    if position > 0 {
      journal.note(:read(names[position - 1], Holder { run, process: "make" }, :open))
    }

    journal.note(:written(name))
    journal.note(:written("log"))
    journal.note(:run_ended(run))
    journal.save()
    journal.note(:written("log"))
    journal.save()
    journal.note(:written("log"))  // This one changes nothing.
    journal.save()
  }
}

fn recorded_names() -> List<Text> {
  Journal.open(".").history.runs.map(run => run.launch.command[1])
}

test "a replay gives the history that the daemon had, even if it's read in parts" {
  var journal = Journal.open("."), replay = Replay.new()
  for names in [["a", "b"], ["c", "a"]] {
    record(edit journal, names)
    replay.read_on(io.open("journal"))
    expect replay.history == journal.history
  }
}

test "damage anywhere leaves the batches before it, and the rest is kept aside" (
  position: u16,
  flip: u8?,
) {
  var journal = Journal.open(".")
  record(edit journal, ["a"])
  first_size = io.read("journal").size
  record(edit journal, ["b"])
  var damaged = io.read("journal")
  at = Int(position) % damaged.size
  if flip is some(bits) { damaged[at] ^= bits | 1 } else { damaged.truncate(at) }
  io.save("journal", damaged)

  var reopened = Journal.open(".")
  expect io.list_names(".").map(name => io.read("./{name}")).join([]) == damaged
  record(edit reopened, ["c"])
  names = recorded_names().join("")
  expect names is "c" | "ac" | "abc"
  expect at < first_size or names.starts_with("a")
}

test "a power cut at any point keeps what was synced, and leaves a journal that can be added to" {
  Disk.power_loss_after = each(0..14)
  var is_synced = false
  {
    var journal = Journal.open(".")
    record(edit journal, ["a"])
    journal.sync()
    is_synced = true
    record(edit journal, ["b"])
  } catch _ {}

  Disk.restart(each(0..10))
  var reopened = Journal.open(".")
  record(edit reopened, ["c"])
  names = recorded_names().join("")
  expect names is "ac" | "abc" or (names == "c" and not is_synced)
}

test "a sound record that can't be understood is left alone" {
  size = u32(1).le_bytes()
  record = concat([size, checksum(size, [0xff]).le_bytes(), [0xff]])
  io.save("journal", record)
  expect Journal.open(".") fails FromNewerVersion {}
  expect io.read("journal") == record
}

table OpenFile {
  gauge
  log
  summary
  chart
}

// A run keeps reading the first two files, which a logger writes, and writes the others.
fn begin_tailing(edit journal: Journal) -> Holder {
  for (command, files) in [("logger", OpenFile.all[..2]), ("tailer", OpenFile.all[2..])] {
    journal.note(:run_began(Launch { command: [command], folder: "/p", leader: no_leader }))
    run = journal.history.active.last() else panic("a run has just begun")
    for file in files {
      journal.note(:written(file.name))
      journal.note(:held_for_writing(file.name, Holder { run, process: command }))
    }

    journal.save()
  }

  tailer = Holder { run: journal.history.active[1], process: "tailer" }
  tail_round(edit journal, tailer, [])
  tail_round(edit journal, tailer, OpenFile.all)
  tailer
}

fn tail_round(edit journal: Journal, tailer: Holder, written: [OpenFile]) {
  for file in OpenFile.all[2..] { journal.note(:held_for_writing(file.name, tailer)) }
  for file in written { journal.note(:written(file.name)) }
  journal.note(:read("gauge", tailer, :open))
  journal.note(:read("log", tailer, :named))  // As by a loop that keeps starting `tail log`.
  journal.save()
}

test "open files that are written and read in turn stop adding to the journal" (
  cycle: List<List<OpenFile>>,
) {
  var journal = Journal.open(".")
  tailer = begin_tailing(edit journal)
  for written in cycle { tail_round(edit journal, tailer, written) }
  size = journal.size
  for written in cycle + cycle { tail_round(edit journal, tailer, written) }
  expect journal.size == size
}

test "it's still known which of them was written last" (rounds: List<(List<OpenFile>, Bool)>) {
  var journal = Journal.open(".")
  tailer = begin_tailing(edit journal)
  var last_writes = Map.of(OpenFile.all, file => (file, -1))
  for round, (written, is_interrupted) in rounds {
    if is_interrupted { journal.note(:written("other {round}")) }
    tail_round(edit journal, tailer, written)
    for file in written { last_writes[file] = round }
  }

  journal.note(:run_ended(tailer.run))
  journal.save()
  var replay = Replay.new()
  replay.read_on(io.open("journal"))
  expect replay.history == journal.history
  found = staleness.findings(Ancestry.of(replay.history, Lookups {}))
  for output in OpenFile.all[2..] {
    id = replay.history.current(output.name) else panic("it has been written")
    last_input = max(last_writes[:gauge], last_writes[:log])

    // Within one round, either may have come first.
    expect last_writes[output] == last_input or found.has(id) == (last_writes[output] < last_input)
  }
}
