// Answers a question from the journal, once the daemon has brought that up to date.
import error
import file_details
import io
import system
import zone { Zone }
import ./client
import ./files
import ./history { History, VersionId }
import ./home { Home }
import ./journal { Replay }
import ./listings
import ./lookups { Destination, Lookups }
import ./moves { Move }
import ./paths
import ./reports { Depth }
import ./wording { Wording, number }

// `wanted` is the number of an earlier version of the file.
pub fn explain(home: Home, path: Str, wanted: Int?, depth: Depth) -> Text {
  (replay, unreachable) = fresh_replay(home, [path])
  ids = versions_at(replay.history, path)
  id = match wanted {
    some(n) => ids.first_where(id => number(Int(id)) == n)
      else fail error.other("{path} has never had version {n}")
    none => ids.last() else panic("a path on record has a version")
  }

  reports.explain(words(replay.history), look_up(home, replay.history, unreachable), id, depth)
}

pub fn versions(home: Home, path: Str) -> Text {
  (replay, _) = fresh_replay(home, [path])
  _ = versions_at(replay.history, path)
  reports.versions(words(replay.history), path)
}

pub fn stale(home: Home, within: Str) -> Text {
  (replay, unreachable) = fresh_replay(home, [])
  if not replay.history.folders.any(
    top => paths.is_within(within, top) or paths.is_within(top, within)
  ) {
    fail error.other("no folder in {within} is watched")
  }

  is_known = replay.history.names.any((path, _) => paths.is_within(path, within))
  if not is_known and not io.exists(system.any_path(within)) {
    fail error.other("there's no record of a file or folder at {within}")
  }

  reports.stale(words(replay.history), look_up(home, replay.history, unreachable), within)
}

// Unlike the other questions, this doesn't start the daemon.
pub fn status(home: Home) -> Text {
  condition = client.call_if_running(home, :check([]))
  var replay = Replay.new()
  read_on(
    home,
    edit replay,
    condition?.journal_size else 0,
  ) catch io.Error { reason: :missing, .. } {}
  reports.status(words(replay.history), condition?.pid, condition?.unreachable else [])
}

fn versions_at(history: History, path: Str) -> [VersionId] {
  if not history.folders.any(folder => paths.is_within(path, folder)) {
    fail error.other("{path} isn't in a watched folder")
  }

  (history.names.get(path) else fail error.other("there's no record of a file at {path}")).versions
}

// Also returns the folders that can't be watched.
fn fresh_replay(home: Home, asked_about: [Text]) -> (Replay, List<Text>) {
  var condition = client.call(home, :check(asked_about))
  var replay = Replay.new()
  read_on(home, edit replay, condition.journal_size)
  suspects = silently_changed(replay.history)
  if not suspects.is_empty() {
    condition = client.call(home, :check(suspects))
    read_on(home, edit replay, condition.journal_size)
  }

  for folder in condition.unreachable {
    io.print_error("wmtf: {folder} can't be watched, so its files are left out")
  }

  (replay, condition.unreachable)
}

fn look_up(home: Home, history: History, unreachable: [Text]) -> Lookups {
  home_path = io.real_path(home.folder)
  Lookups.of(
    history,
    unreachable,
    (name, moves) => destination_of(name, moves),
    (folder, given) => listings.list(folder, given, home_path),
  )
}

// A name that can't be followed, as through a loop or a closed folder, is taken to lead to nothing.
fn destination_of(name: Str, moves: [Move]) -> Destination? {
  path = io.real_path(system.any_path(name)) catch _ { try follow_across(name, moves) }
  Destination { stamp: (try files.look_at(path)).stamp, path }
}

const max_links = 40  // Linux follows no more in one name.

// The real path that a name would lead to, if those moves had broken none of its links.
fn follow_across(name: Str, moves: [Move]) -> Text? {
  if moves.is_empty() or not stops_at_link(name) { return none }
  var path = "/", rest = Text(name), links = 0
  while not rest.is_empty() {
    (part, after) = rest.cut('/')
    path = paths.resolve(path, part)
    rest = Text(after else "")
    target = file_details.link_target(system.any_path(path)) catch _ { continue }
    links += 1
    if links > max_links { return none }
    leads_to = io.real_path(system.any_path(path)) catch _ {
      target_before_moves(path, system.decode_file_name(target), moves)
    }

    (path, rest) = ("/", "{leads_to}/{rest}")
  }

  path
}

// Most names that lead nowhere are just those of removed files, which this soon shows.
fn stops_at_link(name: Str) -> Bool {
  var last: system.Stat? = none
  _ = paths.any_upward(name, above => {
    last = io.stat_no_follow(system.any_path(above)) catch _ { none }
    last is not none
  })

  last?.kind == :link
}

// What a link named from where it was before those moves, by the name that that has now.
fn target_before_moves(link: Str, target: Str, moves: [Move]) -> Text {
  var folder = Text(paths.parent(link))
  for move in reverse moves { folder = Move { from: move.to, to: move.from }.path(folder) }
  var name = listings.absolute(folder, target) else panic("the link is in a folder")
  for move in moves { name = move.name(name) }
  name
}

// Fails unless it gets as far as the daemon has saved, since an old history would pass for today's.
fn read_on(home: Home, edit replay: Replay, saved_size: Int) {
  replay.read_on(io.open(journal.path_in(home.folder)))
  if replay.end < saved_size {
    fail error.other("the journal is damaged after byte {replay.end}; run wmtf stop, and ask again")
  }
}

// The inputs and results that no longer look as they were recorded.
fn silently_changed(history: History) -> List<Text> {
  history.names.filter_map((path, _) => {
    version = history.versions[try history.current(path)]
    if version.readers.is_empty() and version.authorship.running.is_empty() { return none }
    stamp = try version.stamp
    if files.look_at(path)?.stamp.has_same_contents(stamp) == true { none } else { path }
  })
}

fn words(history: History) -> Wording {
  // Each time is shown with its zone, so UTC can stand in for a setting that isn't understood.
  local_zone = zone.local(system.time_zone()) catch _ { Zone.new_utc() }
  here = io.real_path(".") catch io.Error { reason: :missing, .. } { "/" }
  Wording { history, here, zone: local_zone }
}
