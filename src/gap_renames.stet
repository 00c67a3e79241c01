// Recognizes the files that were renamed during a gap, by their inodes.
import file_details
import system
import unix { FileInfo }
import ./files
import ./history { History, VersionId }
import ./inodes { Look, is_same_link }
import ./paths
import ./stamps { Stamp }

// A version that's no longer at its last path.
data Departure { id: VersionId, path: Text, stamp: Stamp, was_there: Bool }

// For each file that's new at its path, the version that it had under another name in `folders`.
pub fn earlier_versions(
  history: History,
  found: [(Text, Look)],
  folders: [Text],
) -> Map<Text, VersionId> {
  var arrivals = Map<Int, List<(Text, Stamp)>>()
  for (path, Look { stamp, .. }) in found {
    if not is_in_place(history, path, stamp) {
      arrivals.get_or_insert(stamp.inode, []).push((path, stamp))
    }
  }

  var departures = Map<Int, List<Departure>>()
  for path, name in history.names {
    if arrivals.is_empty() { break }
    id = name.versions.last() else panic("a path on record has a version")
    version = history.versions[id]
    stamp = version.stamp else continue
    if not arrivals.has(stamp.inode)
        or version.path != path
        or version.after_gap_rename is not none {
      continue
    }

    if folders.any(folder => paths.is_within(path, folder))
        and files.look_at(path)?.stamp.inode != stamp.inode {
      departures.get_or_insert(stamp.inode, [])
        .push(Departure { id, path, stamp, was_there: name.exists })
    }
  }

  var earlier = Map<Text, VersionId>()
  for inode, edit left in departures {
    // A file with hard links has several of each.
    for needs_same_link in [true, false] {
      for (path, stamp) in arrivals[inode] {
        if earlier.has(path) { continue }
        fits = left.filter(departure => {
          (not needs_same_link or is_same_link(departure.path, path))
            and is_same_file(departure.stamp, path, stamp)
        })

        best = fits.min_by(departure => {
          (not departure.stamp.has_same_contents(stamp), not departure.was_there, Int(departure.id))
        }) else continue

        earlier[path] = best.id
        left.retain(departure => departure.id != best.id)
      }
    }
  }

  earlier
}

// Whether a path still has the file that it had. If that was removed, another may have its inode.
fn is_in_place(history: History, path: Str, now: Stamp) -> Bool {
  version = history.versions[history.latest(path) else return false]
  before = version.stamp else return false
  if history.current(path) is not none { return before.inode == now.inode }
  version.path == path and version.after_gap_rename is none and before.has_same_contents(now)
}

// A removed file's inode is soon used again, but only by one that's created later.
fn is_same_file(before: Stamp, path: Str, now: Stamp) -> Bool {
  before.has_same_contents(now) or (created_at(path) is some(created) and created <= before.changed)
}

// Returns none if the disk doesn't keep that time, or this user can't read the file.
fn created_at(path: Str) -> system.FileTime? {
  file = file_details.open_regular_file(system.any_path(path)) catch _ { return none }
  :ok(id) = FileInfo.id_of(file.handle) else return none
  if id.created == 0 { none } else { system.FileTime.from_nanos(try id.created) }
}
