// Turns inotify's reports into events with whole paths. One queue serves every folder, so events
// keep their order and a rename between two folders stays in one piece. That's also what lets
// `drain` know that it has caught up, and it's why this doesn't use std/file_watch.
import error
import io
import system
import unix { Change, Watch }
import ./paths

pub type Event =
  | created(Text)
  | written(Text)
  | closed(Text)
  | touched(Text)  // Its mode, owner or times changed.
  | removed(Text)
  | renamed(from: Text, to: Text)
  | arrived(Text)   // It was renamed from a place that wasn't watched.
  | departed(Text)  // It was renamed to such a place.
  | folder_arrived(Text)
  | folder_departed(Text)
  | folder_ended(Text)  // Its watch has ended, as when it's removed or unmounted.
  | lost

pub type Watcher {
  queue: unix.Watcher,
  marker: Path,
  marker_id: Int,
  folders: Map<Int, Text> = Map(),
  unread: List<Change> = [],
}

// `marker` is a file that only this program opens.
pub fn Watcher.open(marker: Path) -> Watcher {
  :ok(queue) = Watch.open() else fail error.other("no more inotify instances can be opened")
  :ok(marker_id) = Watch.add(queue, marker) else fail error.other("no more files can be watched")
  Watcher { queue, marker, marker_id }
}

// Starts again with no folders and an empty queue.
pub fn Watcher.reset(edit self) { self = Watcher.open(@marker) }

pub fn Watcher.add(edit self, folder: Str) {
  path = system.any_path(folder)
  match Watch.add(@queue, path) {
    :ok(id) => @folders[id] = folder
    :failed(reason) => fail io.error(path, reason)
  }
}

// Stops watching a folder and those below it.
pub fn Watcher.forget(edit self, top: Str) {
  for id in @folders.filter_map((id, folder) => if paths.is_within(folder, top) {
    id
  } else {
    none
  }) {
    _ = Watch.remove(@queue, id)  // It fails if the system has ended that watch already.
    @folders.swap_remove(id)
  }
}

// Waits for changes, which have to be passed to `keep`. It can be any side of a race.
pub fn Watcher.wait(self) -> List<Change> {
  match Watch.read(@queue) {
    :ok(changes) => changes
    :timed_out | :canceled => []
    :failed(_) | :malformed => [Change { id: -1, kind: :events_lost }]
  }
}

pub fn Watcher.keep(edit self, take changes: List<Change>) { @unread.append(changes) }
pub fn Watcher.has_unread(self) -> Bool { not @unread.is_empty() }

// Returns every event from before this call, by causing one of its own and reading up to that. If
// the last is `:lost`, call `reset`.
pub fn Watcher.drain(edit self) -> List<Event> {
  io.open_to_write(@marker, create: false, durable: false).close()
  var changes = replace(edit @unread, [])
  var is_caught_up = changes.any(change => @ends_drain(change))
  while not is_caught_up {
    more = @wait()
    if more.is_empty() { fail error.other("the wait for file events was interrupted") }
    is_caught_up = more.any(change => @ends_drain(change))
    changes.append(more)
  }

  @translate(changes)
}

fn Watcher.ends_drain(self, change: Change) -> Bool {
  if change.id != @marker_id { return change.kind is :events_lost }
  if change.kind is :watch_ended { fail error.other("the recorder's folder was removed") }
  change.kind is :closed_after_write
}

fn Watcher.translate(edit self, changes: [Change]) -> List<Event> {
  var events = List<Event>()
  var departures = Map<Int, (Size, Text)>()  // The first halves of renames, and where each is.
  for change in changes {
    if change.kind is :events_lost { return events + [:lost] }
    folder = @folders.get(change.id) else continue
    if change.kind is :watch_ended {
      events.push(:folder_ended(folder))
      @folders.swap_remove(change.id)
      continue
    }

    if change.name.is_empty() { continue }
    path = paths.join(folder, system.decode_file_name(change.name))
    match (change.kind, change.is_folder) {
      (:created | :moved_here, true) => events.push(:folder_arrived(path))
      (:moved_away, true) => {
        @forget(path)
        events.push(:folder_departed(path))
      }
      (_, true) | (:watch_ended | :events_lost | :unreadable, _) => {}
      (:created, _) => events.push(:created(path))
      (:written, _) => events.push(:written(path))
      (:closed_after_write, _) => events.push(:closed(path))
      (:metadata_changed, _) => events.push(:touched(path))
      (:removed, _) => events.push(:removed(path))
      (:moved_away, _) => {
        departures[change.move_id] = (events.size, path)
        events.push(:departed(path))
      }
      (:moved_here, _) => match departures.swap_remove(change.move_id) {
        some((position, from)) => events[position] = :renamed(from, path)
        none => events.push(:arrived(path))
      }
    }
  }

  events
}
