// Keeps the journal in step with the files in the watched folders.
//
// The disk is always ahead of the events that have been read. So what a look at a file shows is
// only recorded a round later, once it's certain that no event about that file was still on its
// way.
import file_details
import io
import system
import unix { Change }
import ./gap_renames
import ./history { History, VersionId }
import ./identities
import ./inodes { Inode, Inodes, Look, is_same_link }
import ./journal { Journal }
import ./observations { GapCause }
import ./paths
import ./watcher { Event, Watcher }

// New folders are listed until no more appear, but a program that keeps making them isn't waited
// for.
const max_passes = 4

// A file that's still open is only stamped once it has rested this long, since each stamp, and the
// write that undoes it, go in the journal. Until then, it would count as changed in a gap.
const rest_before_stamp = 1.5s

pub type Files {
  watcher: Watcher,
  home: Text,  // The recorder's own folder, which is never watched.
  pub readonly inodes: Inodes = Inodes.new(),
  pub readonly unreachable: Set<Text> = Set(),  // Folders that should be watched, and can't be.
  // Which folder each top folder's path led to when it was watched.
  tops: Map<Text, Inode> = Map(),
  unexamined: Set<Text> = Set(),
  unconfirmed: Map<Text, Pending> = Map(),
  round: Round = Round {},
}

// A look to record in a later round, once it's due. None is for no file.
data Pending { look: Look?, due: MonotonicTime }

// What a round's events have left to do at its end.
data Round {
  written: Set<Text> = Set(),
  new_folders: List<Text> = [],
  arrivals: Set<Text> = Set(),
  departures: Map<Inode, List<(VersionId, Look)>> = Map(),
  departed_names: Set<Text> = Set(),  // The last parts of their paths.
}

// Starts watching the journal's folders, and notes how they've changed since its latest gap began.
pub fn Files.open(home: Str, marker: Path, edit journal: Journal) -> Files {
  var files = Files { watcher: Watcher.open(marker), home }
  files.survey_all(edit journal)
  files
}

pub fn Files.wait(self) -> List<Change> { @watcher.wait() }
pub fn Files.keep(edit self, take changes: List<Change>) { @watcher.keep(changes) }

pub fn Files.is_settled(self) -> Bool {
  now = Clock.monotonic()
  not @watcher.has_unread()
    and @unexamined.is_empty()
    and @unconfirmed.all((_, pending) => pending.due > now)
}

// How long it will stay settled, if nothing more happens.
pub fn Files.time_to_next_stamp(self) -> Duration {
  due = @unconfirmed.map((_, pending) => pending.due).min() else return forever
  due - Clock.monotonic()
}

// Has the next round record every look, without waiting for open files to rest.
pub fn Files.hurry(edit self) {
  now = Clock.monotonic()
  for _, edit pending in @unconfirmed { pending.due = now }
}

pub fn Files.covers(self, history: History, path: Str) -> Bool {
  history.folders.any(folder => paths.is_within(path, folder)) and not @is_excluded(path)
}

fn Files.is_excluded(self, path: Str) -> Bool {
  paths.is_within(path, @home) or path.split('/').has(".git")
}

// If it's a watched folder that has moved, returns where it was.
pub fn Files.add_folder(edit self, edit journal: Journal, folder: Str) -> ignorable Text? {
  if @covers(journal.history, folder) { return none }
  if @is_excluded(folder) { fail io.error(system.any_path(folder), :denied) }
  @watcher.add(folder)
  if identities.move_to(journal.history, folder) is some(move) {
    @stop_watching(edit journal, move.from)
    journal.note(:folder_moved(move))
    @survey(edit journal, folder, :unreachable(folder))
    return move.from
  }

  for inner in journal.history.folders.filter(other => paths.is_within(other, folder)) {
    journal.note(:folder_dropped(inner))
    @tops.swap_remove(inner)
  }

  journal.note(:folder_added(folder))
  @survey(edit journal, folder, :not_watched(folder))
  none
}

pub fn Files.drop_folder(edit self, edit journal: Journal, folder: Str) {
  journal.note(:folder_dropped(folder))
  @stop_watching(edit journal, folder)
}

fn Files.stop_watching(edit self, edit journal: Journal, folder: Str) {
  @watcher.forget(folder)
  @tops.swap_remove(folder)
  @unreachable.retain(other => not paths.is_within(other, folder))
  for path in journal.history.files_within(folder) { @remove(edit journal, path) }
}

pub fn Files.retry_unreachable(edit self, edit journal: Journal) {
  for folder in @unreachable.keys() {
    _ = @watch_and_list(folder) catch e {
      if is_gone(journal.history, folder, e) { @unreachable.swap_remove(folder) }
      continue
    }

    @unreachable.swap_remove(folder)
    @survey(edit journal, folder, :unreachable(folder))
  }
}

// Has a file looked at when this round ends. Some changes cause no event, such as one that's made
// through a hard link in another folder.
pub fn Files.examine(edit self, path: Str) {
  @unconfirmed.swap_remove(path)
  @unexamined.add(path)
}

// Begins a round by noting every event so far. Returns false if some were lost.
pub fn Files.catch_up(edit self, edit journal: Journal) -> Bool {
  for pass in 0..max_passes {
    for event in @watcher.drain() {
      @apply(edit journal, event)
      if event is :lost { return false }
    }

    // The second half of a rename may come just after the first has been read.
    may_be_half_done = pass == 0 and not @round.departures.is_empty()
    if @round.new_folders.is_empty() and not may_be_half_done { break }
    for folder in replace(edit @round.new_folders, []) {
      for (path, _) in @explore(edit journal, folder) { @round.arrivals.add(path) }
    }
  }

  true
}

// Ends a round. Until then, no inode has a new path except by a rename.
pub fn Files.finish_round(edit self, edit journal: Journal) {
  @confirm(edit journal)

  // Those that may be the same link go first, so that no other takes their departures.
  arrivals =
    @round.arrivals.keys().sorted_by(path => not @round.departed_names.has(paths.last_part(path)))
  for path in arrivals { @place_arrival(edit journal, path) }
  @round = Round {}
  @check_tops(edit journal)

  now = Clock.now()
  var denied = List<Text>()
  for path in replace(edit @unexamined, Set()) {
    look = look_at(path)
    if look is none and is_denied(path) { denied.push(path) }
    @hold(journal.history, path, look, now)
  }

  for path in denied {
    @give_up_on(edit journal, closed_folder_above(journal.history, path))
  }
}

// A watch goes with its folder when one above that is moved, and no event says so.
fn Files.check_tops(edit self, edit journal: Journal) {
  moved = @tops.keys().filter(top => inode_at(top) != @tops[top])
  for top in moved {
    @tops.swap_remove(top)
    @give_up_on(edit journal, top)
  }

  if not moved.is_empty() { @retry_unreachable(edit journal) }
}

// A folder that can no longer be entered is a gap, and it's surveyed again once it can be.
fn Files.give_up_on(edit self, edit journal: Journal, folder: Str) {
  if @unreachable.has(folder) { return }
  @stop_watching(edit journal, folder)
  @note_blocked(edit journal, [folder])
}

fn Files.apply(edit self, edit journal: Journal, event: Event) {
  match event {
    :created(path) => if journal.history.current(path) is none { @create(edit journal, path) }
    :written(path) => if journal.history.current(path) is none {
      @create(edit journal, path)
    } else {
      @write(edit journal, path)
    }
    :closed(path) => {
      @check_for_write(edit journal, path)
      journal.note(:closed(path))
    }
    :touched(path) => {
      was_closed = journal.history.current(path) is some(id) and not journal.history.is_unclosed(id)
      if @check_for_write(edit journal, path) and was_closed { journal.note(:closed(path)) }
    }
    :removed(path) => @remove(edit journal, path)
    :renamed(from, to) => if journal.history.current(from) is none {
      @arrive(edit journal, to)
    } else if @was_link(journal.history, from, to) {
      for path in [from, to] { @remove(edit journal, path) }
    } else {
      journal.note(:renamed(from, to))
      @inodes.rename(from, to)
      if @round.written.swap_remove(from) { @round.written.add(to) }
      for path in [from, to] { @examine(path) }
    }
    :arrived(path) => @arrive(edit journal, path)
    :departed(path) => @depart(edit journal, path)
    :folder_arrived(folder) => @round.new_folders.push(folder)
    :folder_departed(folder) => @depart_all(edit journal, folder)
    :folder_ended(folder) => {
      // No parent's watch reports that a top folder has moved.
      if journal.history.folders.has(folder) {
        @watcher.forget(folder)
        @depart_all(edit journal, folder)
      }

      @round.new_folders.push(folder)  // Another folder may have taken its place.
    }
    :lost => {
      journal.note(:gap(:events_lost))
      @watcher.reset()
      @survey_all(edit journal)
    }
  }
}

fn Files.create(edit self, edit journal: Journal, path: Str) {
  // If it's gone already, it's taken for a file, since it may be one that has been renamed.
  file = metadata(path)
  if file is some(found) and found.kind != :file { return }
  if file is some(found) and found.links > 1 {
    @write(edit journal, path, inferred_from: found.modified)
    journal.note(:closed(path))  // A link isn't opened.
  } else {
    @write(edit journal, path)
  }
}

// Whether what was renamed was only taken for a file, as the temporary link of `ln -sf` may be.
fn Files.was_link(self, history: History, from: Str, to: Str) -> Bool {
  is_open(history, from) and @inodes.look_at(from) is none and metadata(to)?.kind == :link
}

fn Files.write(
  edit self,
  edit journal: Journal,
  path: Str,
  inferred_from: system.FileTime? = none,
) {
  journal.note(match inferred_from {
    some(modified) => :write_inferred(path, modified.moment())
    none => :written(path)
  })

  @round.written.add(path)
  @examine(path)
}

// Notes a write if the file has changed with no event to say so, as it does through a mapping.
fn Files.check_for_write(edit self, edit journal: Journal, path: Str) -> ignorable Bool {
  if @round.written.has(path) or journal.history.current(path) is none { return false }
  @examine(path)
  (some(before), some(now)) = (@inodes.look_at(path), look_at(path)) else return false
  has_changed = before.inode == now.inode and not before.stamp.has_same_contents(now.stamp)
  if has_changed {
    @write(edit journal, path, inferred_from: now.stamp.modified)
  }

  has_changed
}

fn Files.remove(edit self, edit journal: Journal, path: Str) {
  journal.note(:removed(path))
  _ = @inodes.remove(path)
  @unconfirmed.swap_remove(path)
  @unexamined.swap_remove(path)
}

// A file seems to leave if its folder is renamed, or it goes to a folder that's too new to have a
// watch. It's then recognized by its inode when it arrives.
fn Files.depart(edit self, edit journal: Journal, path: Str) {
  if (journal.history.current(path), @inodes.look_at(path)) is (some(id), some(look)) {
    // The look is out of date after a write, and `place_arrival` then notes that write again.
    @round.departures.get_or_insert(look.inode, []).push((id, look))
    @round.departed_names.add(paths.last_part(path))
  }

  @remove(edit journal, path)
}

fn Files.depart_all(edit self, edit journal: Journal, folder: Str) {
  for path in journal.history.files_within(folder) { @depart(edit journal, path) }
}

fn Files.arrive(edit self, edit journal: Journal, path: Str) {
  @remove(edit journal, path)
  @round.arrivals.add(path)
}

fn Files.place_arrival(edit self, edit journal: Journal, path: Str) {
  if journal.history.current(path) is not none { return }
  look = look_at(path) else return
  @examine(path)
  if edit @round.departures.get(look.inode) is some(departed) and not departed.is_empty() {
    // These have only just left, so unlike after a gap, the inode is enough to know the file.
    same = departed.find_where(((id, _)) => is_same_link(journal.history.versions[id].path, path))
    (id, before) = departed.remove(same else 0)
    journal.note(:returned(id, path))
    if before.stamp.has_same_contents(look.stamp) { return }
  }

  journal.note(:write_inferred(path, look.stamp.modified.moment()))
  journal.note(:closed(path))
}

// Keeps a look for a later round, or has it taken again if the file has only just changed.
fn Files.hold(edit self, history: History, path: Str, look: Look?, taken: Moment) {
  match look {
    some(found) => @inodes.put(path, found)
    none => _ = @inodes.remove(path)
  }

  if look is some(found) and not found.stamp.is_reliable(taken) {
    @unexamined.add(path)
    return
  }

  var due = Clock.monotonic()
  if look is some(found) and is_open(history, path) {
    due += rest_before_stamp - max(taken - found.stamp.changed.moment(), 0s)
  }

  @unconfirmed[path] = Pending { look, due }
}

fn is_open(history: History, path: Str) -> Bool {
  history.current(path) is some(id) and history.is_unclosed(id)
}

// Records the looks that are due, apart from those that an event has since withdrawn.
fn Files.confirm(edit self, edit journal: Journal) {
  var has_noted_gap = false
  now = Clock.monotonic()
  for path, pending in replace(edit @unconfirmed, Map()) {
    if pending.due > now and is_open(journal.history, path) {
      @unconfirmed[path] = pending
      continue
    }

    stamp = pending.look?.stamp else {
      journal.note(:removed(path))
      continue
    }

    is_explained = journal.history.current(path) is some(id)
      and (journal.history.versions[id].stamp?.has_same_contents(stamp) else true)
    if is_explained {
      // The stamp is all that's new.
    } else if is_open(journal.history, path) {
      journal.note(:written(path))
    } else {
      if not replace(edit has_noted_gap, true) { journal.note(:gap(:unreported)) }
      journal.note(:found(path, stamp))
    }

    journal.note(:stamped(path, stamp))
  }
}

// Compares all the folders with the history, after a gap that hid everything.
fn Files.survey_all(edit self, edit journal: Journal) {
  (@inodes, @round) = (Inodes.new(), Round {})
  (@unreachable, @unexamined, @unconfirmed) = (Set(), Set(), Map())
  now = Clock.now()
  var found = List<(Text, Look)>(), blocked = List<Text>()
  folders = copy journal.history.folders
  for folder in folders { found.append(@list_tree(edit journal, folder, edit blocked)) }
  @find_all(edit journal, found, folders, now)
  for path in journal.history.files_within("/") {
    if @inodes.look_at(path) is none { journal.note(:removed(path)) }
  }

  @note_blocked(edit journal, blocked)
}

// Adds the files of a folder that wasn't being watched.
fn Files.survey(edit self, edit journal: Journal, folder: Str, cause: GapCause) {
  now = Clock.now()
  var found = @explore(edit journal, folder)
  found.retain(((path, _)) => journal.history.current(path) is none)
  journal.note(:gap(cause))

  // What's moved into a folder before that's watched leaves its history behind.
  sources: List<Text> = if cause is :not_watched(_) {
    [folder]
  } else {
    copy journal.history.folders
  }

  @find_all(edit journal, found, sources, now)
}

// Notes the files that are there after a gap, in which they may have come from `sources`.
fn Files.find_all(
  edit self,
  edit journal: Journal,
  found: [(Text, Look)],
  sources: [Text],
  taken: Moment,
) {
  earlier = gap_renames.earlier_versions(journal.history, found, sources)
  for _, id in earlier {
    @remove(edit journal, copy journal.history.versions[id].path)
  }

  for (path, look) in found { @find(edit journal, path, look, earlier.get(path), taken) }
}

fn Files.find(
  edit self,
  edit journal: Journal,
  path: Str,
  look: Look,
  earlier: VersionId?,
  taken: Moment,
) {
  // A file's own rename changes its stamp, just as a change that keeps its size and time would.
  if earlier is some(id)
      and journal.history.versions[id].stamp is some(before)
      and before != look.stamp
      and before.has_same_contents(look.stamp) {
    journal.note(:found_renamed(id, path, look.stamp))
  } else {
    if earlier is some(id) { journal.note(:returned(id, path)) }
    journal.note(:found(path, look.stamp))
  }

  id = journal.history.current(path) else panic("a file that's found has a version")
  if journal.history.versions[id].stamp is none {
    @hold(journal.history, path, look, taken)
  } else {
    @inodes.put(path, look)
  }
}

fn Files.explore(edit self, edit journal: Journal, top: Str) -> List<(Text, Look)> {
  var blocked = List<Text>()
  found = @list_tree(edit journal, top, edit blocked)
  @note_blocked(edit journal, blocked)
  found
}

fn Files.note_blocked(edit self, edit journal: Journal, blocked: [Text]) {
  for folder in blocked {
    if @unreachable.add(folder) { journal.note(:gap(:unreachable(folder))) }
  }
}

// Watches a folder and all those below it, and returns their files.
fn Files.list_tree(
  edit self,
  edit journal: Journal,
  top: Str,
  edit blocked: List<Text>,
) -> List<(Text, Look)> {
  var found = List<(Text, Look)>(), waiting: List<Text> = [top]
  if journal.history.folders.has(top) and inode_at(top) is some(inode) {
    @tops[top] = inode
    if identities.identity_at(top) is some(identity) {
      journal.note(:folder_identified(top, identity))
    }
  }

  while waiting.pop() is some(folder) {
    if @is_excluded(folder) { continue }
    names = @watch_and_list(folder) catch e {
      if not is_gone(journal.history, folder, e) { blocked.push(folder) }
      continue
    }

    for name in names {
      path = paths.join(folder, name)
      file = metadata(path) else continue
      if file.kind is :folder { waiting.push(path) }
      if file.kind is :file { found.push((path, Look.of(file))) }
    }
  }

  found
}

// The watch comes first, so that a file is either listed or reported.
fn Files.watch_and_list(edit self, folder: Str) -> List<Text> {
  path = system.any_path(folder)
  if io.stat_no_follow(path)?.kind != :folder { fail io.error(path, :missing) }

  // A folder may give its names, and yet not let its files be examined.
  if is_denied(paths.join(folder, "any name")) { fail io.error(path, :denied) }
  @watcher.add(folder)
  io.list_names(path)
}

// A top folder that's missing is still expected back.
fn is_gone(history: History, folder: Str, failure: io.Error) -> Bool {
  failure.reason is :missing | :not_folder and not history.folders.has(folder)
}

// Returns none unless there's a regular file there that this user can see.
pub fn look_at(path: Str) -> Look? {
  file = try metadata(path)
  if file.kind is :file { Look.of(file) } else { none }
}

fn inode_at(path: Str) -> Inode? { Inode.of(try metadata(path)) }

// A file that can't be examined can't be vouched for, so it counts as missing.
fn metadata(path: Str) -> unix.Metadata? {
  file_details.metadata(system.any_path(path), follow: false) catch _ { none }
}

fn is_denied(path: Str) -> Bool {
  _ = file_details.metadata(system.any_path(path), follow: false) catch e {
    return e.reason is :denied
  }

  false
}

// The outermost watched folder that keeps a path from being examined.
fn closed_folder_above(history: History, path: Str) -> Text {
  var folder = paths.parent(path)
  while folder != "/" and is_denied(folder) and not history.folders.has(folder) {
    folder = paths.parent(folder)
  }

  folder
}
