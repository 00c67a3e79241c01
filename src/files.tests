import system { Disks, FakeDisk }
import tasks
import unix { FakeWatch, Watch }
import ./ancestry { Ancestry }
import ./history { RunId }
import ./lookups { Lookups }
import ./observations { Holder, Launch }
import ./staleness { Finding }
import ./stories { no_leader }

with Fs, Disk, Disks, FileInfo, FileControl = FakeDisk.new(), Watch = FakeWatch.new()

type Rig { journal: Journal, files: Files }

fn Rig.start() -> Rig {
  for folder in ["/p/home", "/p/.git"] { io.make_folders(system.any_path(folder)) }
  io.open_to_write("/p/home/marker").close()
  var journal = Journal.open("/p/home")
  journal.note(:recorder_started)
  var files = Files.open("/p/home", "/p/home/marker", edit journal)
  files.add_folder(edit journal, "/p")
  var rig = Rig { journal, files }
  rig.settle()
  rig
}

fn Rig.round(edit self) {
  _ = @files.catch_up(edit @journal)
  @files.finish_round(edit @journal)
  @journal.save()
}

fn Rig.settle(edit self) {
  for _ in 0..3 {
    @round()
    _ = tasks.sleep(3s)
  }

  expect @files.is_settled()
}

fn Rig.begin(edit self) -> RunId {
  @journal.note(:run_began(Launch { command: ["tool"], folder: "/p", leader: no_leader }))
  @journal.history.active.last() else panic("a run has just begun")
}

fn Rig.run(edit self, work: fn() fails io.Error) -> RunId {
  @round()
  run = @begin()
  work()
  @round()
  @journal.note(:run_ended(run))
  @settle()
  run
}

fn Rig.version(self, path: Str) -> history.Version {
  @journal.history.versions[@journal.history.current(path) else panic("{path} has no version")]
}

fn Rig.makers(self, path: Str) -> List<RunId> { @version(path).authorship.candidates() }
fn Rig.paths(self) -> List<Text> { @journal.history.files_within("/").sorted() }

fn overwrite(path: Path, text: Str) { io.open_to_write(path).write_at(0, text) }

test "files are followed into new folders and through temporary names" {
  var rig = Rig.start()
  run = rig.run(() => {
    io.make_folders("/p/a/b")
    for path in ["/p/out", "/p/a/b/deep", "/p/.git/index"] { io.save(system.any_path(path), "x") }
    file_details.make_symlink("/p/out", "/p/link")
  })

  expect rig.paths() == ["/p/a/b/deep", "/p/out"]
  expect rig.makers("/p/out") == [run] and rig.makers("/p/a/b/deep") == [run]
  expect rig.version("/p/out").renames.size == 1 and rig.journal.history.gaps.size == 1
}

test "a link that's renamed into place isn't a version of the file that it replaces" {
  var rig = Rig.start()
  _ = rig.run(() => io.save("/p/out", "x"))
  file_details.make_symlink("/p/elsewhere", "/p/temporary")
  if each(true, false) { rig.round() }
  io.rename("/p/temporary", "/p/out")
  rig.settle()
  expect rig.paths().is_empty() and rig.journal.history.names["/p/out"].versions.size == 1
}

test "a file keeps its explanation in a folder that's brand new, and then renamed" {
  var rig = Rig.start()
  run = rig.run(() => io.save("/p/out", "x"))
  io.make_folders("/p/new")
  io.rename("/p/out", "/p/new/out")
  rig.settle()
  io.rename("/p/new", "/p/renamed")
  rig.settle()
  expect rig.paths() == ["/p/renamed/out"] and rig.makers("/p/renamed/out") == [run]

  io.rename("/p/renamed", "/p/again")
  overwrite("/p/again/out", "y")  // The folder has no watch at this moment.
  rig.settle()
  expect rig.makers("/p/again/out").is_empty()
}

test "a restart keeps the explanation of an untouched file, and of no other" {
  var first = Rig.start()
  run = first.run(() => for name in ["same", "changed", "gone"] { io.save("/p/{name}", "x") })
  before = first.version("/p/changed").stamp else panic("it has settled")
  overwrite("/p/changed", "y")
  file_details.set_times("/p/changed", before.modified, before.modified)
  io.remove("/p/gone")

  second = Rig.start()
  expect second.paths() == ["/p/changed", "/p/same"] and second.makers("/p/same") == [run]
  expect second.version("/p/changed").origin is :gap(_)
}

test "a look that's ahead of the events isn't recorded if those are then lost" {
  var rig = Rig.start()
  _ = rig.begin()
  overwrite("/p/out", "x")
  _ = rig.files.catch_up(edit rig.journal)
  overwrite("/p/out", "y")
  _ = tasks.sleep(3s)
  rig.files.finish_round(edit rig.journal)
  rig.journal.save()
  if each(true, false) {
    rig = Rig.start()
  } else {
    rig.files.keep([Change { id: -1, kind: :events_lost }])
    rig.settle()
  }

  expect rig.makers("/p/out").is_empty() and rig.version("/p/out").origin is :gap(_)
}

test "a change with no event is a gap once it's looked for" {
  var rig = Rig.start()
  run = rig.run(() => io.save("/p/out", "x"))
  file_details.chmod("/p/out", 0o600)
  rig.settle()
  expect rig.makers("/p/out") == [run]

  Fs.files["/p/out"] = copy "longer".bytes
  rig.files.examine("/p/out")
  rig.settle()
  expect rig.version("/p/out").origin is :gap(gap)
    and rig.journal.history.gaps[gap].cause == :unreported
}

test "a top folder that goes away is picked up again" {
  var rig = Rig.start()
  io.make_folders("/q")
  rig.files.add_folder(edit rig.journal, "/q")
  run = rig.run(() => for name in ["same", "changed"] { io.save("/q/{name}", "x") })
  io.rename("/q", "/away")
  rig.settle()
  expect rig.paths().is_empty() and rig.files.unreachable.keys() == ["/q"]

  overwrite("/away/changed", "y")
  io.rename("/away", "/q")
  rig.files.retry_unreachable(edit rig.journal)
  expect rig.makers("/q/same") == [run] and rig.version("/q/changed").origin is :gap(_)
  expect rig.files.unreachable.is_empty()
}

test "a write to a project that was moved aside isn't put down to the copy in its place" {
  var rig = Rig.start()
  io.make_folders("/work/q")
  rig.files.add_folder(edit rig.journal, "/work/q")
  io.rename("/work", "/old")
  io.make_folders("/work/q")
  io.save("/work/q/out", "copy")
  _ = rig.run(() => io.save("/old/q/out", "x"))
  expect rig.makers("/work/q/out").is_empty()
}

test "whichever folder above it moves, a watch stays with its path, and the move is a gap" {
  var rig = Rig.start()
  io.make_folders("/a/b/c")
  rig.files.add_folder(edit rig.journal, "/a/b/c")
  _ = rig.run(() => io.save("/a/b/c/out", "x"))
  (moved, rest) = each(("/a", "/b/c"), ("/a/b", "/c"), ("/a/b/c", ""))
  _ = rig.run(() => {
    io.rename(system.any_path(moved), "/away")
    overwrite(system.any_path("/away{rest}/out"), "y")
  })

  expect rig.paths().is_empty() and rig.files.unreachable.keys() == ["/a/b/c"]
  if each("put back", "replaced") == "put back" {
    io.rename("/away", system.any_path(moved))
  } else {
    io.make_folders("/a/b/c")
    io.save("/a/b/c/out", "copy")
  }

  rig.files.retry_unreachable(edit rig.journal)
  expect rig.version("/a/b/c/out").origin is :gap(_)
  next = rig.run(() => io.save("/a/b/c/new", "x"))
  expect rig.makers("/a/b/c/new") == [next]
}

test "a folder that's watched in its new place keeps the explanation of each untouched file" {
  var rig = Rig.start()
  io.make_folders("/a/b")
  rig.files.add_folder(edit rig.journal, "/a/b")
  run = rig.run(() => for name in ["same", "changed", "gone"] { io.save("/a/b/{name}", "x") })
  (moved, top) = each(("/a", "/away/b"), ("/a/b", "/away"))
  io.rename(system.any_path(moved), "/away")
  for name in ["changed", "new"] { overwrite(system.any_path("{top}/{name}"), "y") }
  io.remove(system.any_path("{top}/gone"))
  if each(true, false) { rig = Rig.start() } else { rig.round() }
  expect rig.files.add_folder(edit rig.journal, top) == "/a/b"
  rig.settle()
  if each(true, false) { rig = Rig.start() }

  expect rig.journal.history.folders == ["/p", top] and rig.files.unreachable.is_empty()
  expect rig.paths() == ["{top}/changed", "{top}/new", "{top}/same"]
  expect rig.makers("{top}/same") == [run]
  for name in ["changed", "new"] { expect rig.version("{top}/{name}").origin is :gap(_) }
  next = rig.run(() => io.save(system.any_path("{top}/next"), "x"))
  expect rig.makers("{top}/next") == [next]
}

test "a folder that can't be read is a gap, and its files are found again afterward" {
  var rig = Rig.start()
  io.make_folders("/p/shut/deep")
  run = rig.run(() => for name in ["same", "changed"] { io.save("/p/shut/deep/{name}", "x") })
  is_restarted = each(true, false)
  file_details.chmod("/p/shut", if is_restarted { each(0, 0o400, 0o300) } else { each(0, 0o400) })
  if is_restarted {
    rig = Rig.start()
  } else {
    rig.files.examine("/p/shut/deep/same")
    rig.settle()
  }

  rig.files.retry_unreachable(edit rig.journal)
  expect rig.paths().is_empty() and rig.files.unreachable.keys() == ["/p/shut"]
  expect rig.journal.history.gaps.count(gap => gap.cause == :unreachable("/p/shut")) == 1

  file_details.chmod("/p/shut", 0o700)
  overwrite("/p/shut/deep/changed", "y")
  rig.files.retry_unreachable(edit rig.journal)
  rig.settle()
  expect rig.files.unreachable.is_empty() and rig.makers("/p/shut/deep/same") == [run]
  expect rig.version("/p/shut/deep/changed").origin is :gap(gap)
    and rig.journal.history.gaps[gap].cause == :unreachable("/p/shut")

  next = rig.run(() => io.save("/p/shut/deep/new", "x"))
  expect rig.makers("/p/shut/deep/new") == [next]
}

test "a folder that there's no watch left for is a gap" {
  var rig = Rig.start()
  Fs.max_watches = 2
  _ = rig.run(() => {
    io.make_folders("/p/extra")
    io.save("/p/extra/out", "x")
  })

  expect rig.files.unreachable.keys() == ["/p/extra"]
  Fs.max_watches = none
  rig.files.retry_unreachable(edit rig.journal)
  expect rig.version("/p/extra/out").origin is :gap(_)
}

test "wherever the disk fills up, a file is explained truly or by a gap, and the gap is on record" {
  var rig = Rig.start()
  first = rig.run(() => for name in ["same", "changed"] { io.save("/p/{name}", "x") })
  Fs.free_bytes = each(0..40) * 9
  _ = rig.run(() => overwrite("/p/changed", "y")) catch io.Error { reason: :full, .. } {}

  // The daemon has exited, and each command tries to start another.
  for _ in 0..2 {
    _ = Rig.start() catch io.Error { reason: :full, .. } {}
  }

  Fs.free_bytes = 1_000_000
  after = Rig.start()
  expect after.journal.history.gaps.last()?.cause == :crashed
  expect after.makers("/p/same") == [first]
  if after.version("/p/changed").origin is :gap(_) {
    expect after.makers("/p/changed").is_empty()
  } else {
    expect after.makers("/p/changed").map(run => Int(run)) == [1]
  }
}

table Name {
  x
  y
}

table Folder | path: Text {
  top        | "/p"
  one        | "/p/one"
  two        | "/p/two"
  outside    | "/outside"
}

type Step =
  | write(Folder, Name)
  | rename(Folder, Name, Folder, Name)
  | remove(Folder, Name)
  | rename_folder(Folder, Folder)
  | round
  | lose_events

fn file(folder: Folder, name: Name) -> Path {
  io.make_folders(system.any_path(folder.path))
  system.any_path("{folder.path}/{name}")
}

test "whatever happens, the history ends up with the disk's files and their true authors" (
  runs: List<List<Step>>,
) {
  var rig = Rig.start()
  for steps in runs.first_items(3) {
    run = rig.begin()
    for step in steps {
      match step {
        // A file holds the number of the run that wrote it.
        :write(folder, name) => overwrite(file(folder, name), "{Int(run)}")
        :rename(folder, name, to, new_name) => if folder != :outside {
          io.rename(
            file(folder, name),
            file(to, new_name),
          ) catch io.Error { reason: :missing, .. } {}
        }
        :remove(folder, name) => io.remove(file(folder, name))
        :rename_folder(from, to) => if from is :one | :two and to != :top {
          io.rename(system.any_path(from.path), system.any_path(to.path)) catch io.Error {
            reason: :missing | :not_empty | :exists,
            ..,
          } {}
        }
        :round => rig.round()
        :lose_events => rig.files.keep([Change { id: -1, kind: :events_lost }])
      }
    }

    rig.round()
    rig.journal.note(:run_ended(run))
    rig.settle()
  }

  on_disk = io.walk("/p", below => below != "home").filter(entry => entry.stat.kind is :file)
  expect rig.paths() == on_disk.map(entry => "/p/{entry.name}").sorted()
  for entry in on_disk {
    version = rig.version("/p/{entry.name}")
    author = io.read_text(entry.path).to_int()
    expect version.origin is :gap(_)
      or version.authorship.candidates().map(run => Int(run)) == [author else -1]
    expect version.stamp == look_at("/p/{entry.name}")?.stamp
  }
}

// Takes rounds for a while, as the daemon would.
fn Rig.pass(edit self, time: Duration) {
  end = Clock.monotonic() + time
  while Clock.monotonic() < end {
    @round()
    _ = tasks.sleep(25ms)
  }
}

test "at any pace, a file that's kept open adds under 20 KB a minute to the journal" {
  var rig = Rig.start()
  _ = rig.begin()
  var log = io.open_to_write("/p/log")
  pause = Duration.from_ms(each(25, 75, 150, 400, 1000, 1600, 2500))
  (size, end) = (rig.journal.size, Clock.monotonic() + 15s)
  while Clock.monotonic() < end {
    log.add("line\n")
    rig.pass(pause)
  }

  expect (rig.journal.size - size) * 4 < 20_000
}

test "a busy file never keeps its explanation if it changed in a gap, and does if it was at rest" (
  pauses: List<u8>,
) {
  var rig = Rig.start()
  run = rig.begin()
  var log = io.open_to_write("/p/log")
  for pause in pauses.first_items(3) {
    log.add("line\n")
    rig.pass(Duration.from_ms(Int(pause) * 10))
  }

  log.add("last line\n")
  (is_closed, rest) = (each(true, false), each(25ms, 100ms, 2s, 2200ms))
  if is_closed { log.close() }
  rig.pass(rest)

  // A disk that keeps whole seconds, as some simulated ones do, needs 2 s before any look counts.
  is_coarse = look_at("/p/log")?.stamp.changed.subsecond_nanos == 0
  enough_rest = if is_coarse { 2200ms } else if is_closed { 100ms } else { 2s }
  is_changed = each(true, false)
  is_crash = each(true, false)
  if not is_crash { rig.files.keep([Change { id: -1, kind: :events_lost }]) }
  if is_changed { overwrite("/p/log", "L") }
  if is_crash { rig = Rig.start() } else { rig.settle() }
  if is_changed {
    expect rig.version("/p/log").origin is :gap(_) and rig.makers("/p/log").is_empty()
  } else if rest >= enough_rest {
    expect rig.makers("/p/log") == [run]
  }
}

fn Rig.derive(edit self, input: Str, output: Str) -> RunId {
  run = @begin()
  @journal.note(:read(input, Holder { run, process: "tool" }, :open))
  overwrite(system.any_path(output), "x")
  @round()
  @journal.note(:run_ended(run))
  @settle()
  run
}

fn Rig.finding(self, path: Str) -> Finding? {
  id = @journal.history.current(path) else panic("{path} has no version")
  staleness.findings(Ancestry.of(@journal.history, Lookups {})).get(id)
}

table Item {
  corrected
  source
  stale
  fresh
}

type Unseen = watched | crash | lost_events | unwatched
type Renaming = file(Item, to_folder_of: Item) | folder(Item) | swap_folders(Item, Item)

test "however files are renamed, in a gap or not, no result is lost and no input is corrected" (
  rounds: List<(Unseen, List<Renaming>)>,
) {
  var rig = Rig.start()
  var paths = Map.of(Item.all, item => (item, "/p/{item}/{item}")), count = 0
  for item in Item.all { io.make_folders("/p/{item.name}") }
  for item in [Item.corrected, :source] { overwrite(system.any_path(paths[item]), "x") }
  rig.settle()
  _ = rig.derive(paths[:corrected], paths[:stale])
  maker = rig.derive(paths[:source], paths[:fresh])
  if each(true, false) {
    file_details.make_hard_link("/p/stale/stale", "/p/stale/link")
  }

  overwrite(system.any_path(paths[:corrected]), "longer")
  rig.settle()

  for (unseen, renamings) in rounds.first_items(3) {
    if unseen is :unwatched { rig.files.drop_folder(edit rig.journal, "/p") }
    if unseen is :lost_events { rig.files.keep([Change { id: -1, kind: :events_lost }]) }
    for renaming in renamings.first_items(4) {
      count += 1
      folder = Map.of(Item.all, item => (item, Text(paths[item].cut_last('/').0)))
      renames: List<(Text, Text)> = match renaming {
        :file(item, other) => [(paths[item], "{folder[other]}/{count}")]
        :folder(item) => [(folder[item], "/p/{count}")]
        :swap_folders(a, b) if folder[a] != folder[b] => [
          (folder[a], "/p/aside"),
          (folder[b], folder[a]),
          ("/p/aside", folder[b]),
        ]
        :swap_folders(_, _) => []
      }

      for (from, to) in renames {
        io.rename(system.any_path(from), system.any_path(to))
        for _, edit path in paths {
          if "{path}/".starts_with("{from}/") { path = "{to}{path[from.size..]}" }
        }
      }
    }

    if unseen is :crash { rig = Rig.start() }
    if unseen is :unwatched { rig.files.add_folder(edit rig.journal, "/p") }
    rig.settle()
    expect rig.finding(paths[:stale]) is not none
    expect rig.finding(paths[:source]) is none and rig.finding(paths[:corrected]) is none
    expect match rig.finding(paths[:fresh]) {
      none => rig.makers(paths[:fresh]) == [maker]
      some(finding) => finding is :unknown(_)
    }
  }

  overwrite(system.any_path(paths[:source]), "longer")
  rig.settle()
  expect rig.finding(paths[:fresh]) is not none
}
