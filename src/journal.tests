import system { FakeDisk }
import ./observations { Holder, Launch }
import ./stories { no_leader }

with Fs, Disk, FileInfo, FileControl = FakeDisk.new()

// Saves a batch for each name, in which a run reads the name before and writes that one.
fn record(edit journal: Journal, names: [Str]) {
  for position, name in names {
    journal.note(:run_began(Launch { command: ["make", name], folder: "/p", leader: no_leader }))
    run = journal.history.active[0]
    if position > 0 {
      journal.note(:read(names[position - 1], Holder { run, process: "make" }, :open))
    }

    journal.note(:written(name))
    journal.note(:written("log"))
    journal.note(:run_ended(run))
    journal.save()
    journal.note(:written("log"))
    journal.save()
    journal.note(:written("log"))  // This one changes nothing.
    journal.save()
  }
}

fn recorded_names() -> List<Text> {
  Journal.open(".").history.runs.map(run => run.launch.command[1])
}

test "a replay gives the history that the daemon had, even if it's read in parts" {
  var journal = Journal.open("."), replay = Replay.new()
  for names in [["a", "b"], ["c", "a"]] {
    record(edit journal, names)
    replay.read_on(io.open("journal"))
    expect replay.history == journal.history
  }
}

test "damage anywhere leaves the batches before it, and the rest is kept aside" (
  position: u16,
  flip: u8?,
) {
  var journal = Journal.open(".")
  record(edit journal, ["a"])
  first_size = io.read("journal").size
  record(edit journal, ["b"])
  var damaged = io.read("journal")
  at = Int(position) % damaged.size
  if flip is some(bits) { damaged[at] ^= bits | 1 } else { damaged.truncate(at) }
  io.save("journal", damaged)

  var reopened = Journal.open(".")
  expect io.list_names(".").map(name => io.read("./{name}")).join([]) == damaged
  record(edit reopened, ["c"])
  names = recorded_names().join("")
  expect names is "c" | "ac" | "abc"
  expect at < first_size or names.starts_with("a")
}

test "a power cut at any point keeps what was synced, and leaves a journal that can be added to" {
  Disk.power_loss_after = each(0..14)
  var is_synced = false
  {
    var journal = Journal.open(".")
    record(edit journal, ["a"])
    journal.sync()
    is_synced = true
    record(edit journal, ["b"])
  } catch _ {}

  Disk.restart(each(0..10))
  var reopened = Journal.open(".")
  record(edit reopened, ["c"])
  names = recorded_names().join("")
  expect names is "ac" | "abc" or (names == "c" and not is_synced)
}

test "a sound record that can't be understood is left alone" {
  size = u32(1).le_bytes()
  record = concat([size, checksum(size, [0xff]).le_bytes(), [0xff]])
  io.save("journal", record)
  expect Journal.open(".") fails FromNewerVersion {}
  expect io.read("journal") == record
}
