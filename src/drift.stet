// Compares what a run's declared inputs covered at launch with what they cover now. What has become
// of a file that the history has a version for is judged with the run's other inputs.
import ./changes { Change, Difference }
import ./history { Run }
import ./listings { Covered, Listing }
import ./lookups { Lookups }
import ./paths

// Each is by the position of its declaration.
pub data Drift { changes: List<(Size, Change)> = [], unreachable: List<Size> = [] }

pub spec fn Drift.has_no_successor(self) -> Bool {
  every entry in @changes { entry.1.successor() is none }
}

pub fn drift_of(lookups: Lookups, run: Run) -> Drift {
  claim result.has_no_successor()

  var drift = Drift {}
  for position, input in run.launch.declared.inputs {
    found = lookups.listings.get((run.launch.folder, input.given)) else continue
    now = if input.listing.is_own_name() {
      found
    } else {
      run.launch.declared.without_outputs(found)
    }

    comparison = compare(lookups, run, input.listing, now)
    drift.changes.append(comparison.changes.map(change => (Size(position), change)))
    if comparison.is_partial { drift.unreachable.push(position) }
  }

  drift
}

// It's partial if some of the PATH can no longer be reached.
data Comparison { changes: List<Change> = [], is_partial: Bool }

fn compare(lookups: Lookups, run: Run, then: Listing, now: Listing) -> Comparison {
  // A folder or pattern never gains a file unnoticed, nor loses one unless that's out of reach.
  claim if result.changes.is_empty() and not then.is_own_name() {
    has_names_of(then, now) and (result.is_partial or has_names_of(now, then))
  }

  claim every change in result.changes { change.successor() is none }

  if is_unplugged(lookups, then, now) { return Comparison { is_partial: true } }
  var changes = List<Change>()
  unreadable = Set.of(now.unreadable)
  var is_partial = not Set.of(then.unreadable).has_all(unreadable)
  (broken_links, positions) = (Set.of(now.broken_links), positions_by_name(now))
  for file in then.files {
    if positions.get(file.name) is some(position) {
      if has_changed_unwatched(lookups, run, file, now.files[position]) {
        changes.push(difference_at(file.name, :changed))
      }
    } else if paths.is_within_any(file.name, unreadable)
        or (paths.is_within_any(file.name, broken_links) and not lookups.is_watched(file.path())) {
      is_partial = true
    } else if not then.is_own_name() {
      changes.push(difference_at(file.name, :removed))
    }
  }

  if not then.is_own_name() {
    known = positions_by_name(then)
    for file in now.files {
      if not known.has(file.name) { changes.push(difference_at(file.name, :added)) }
    }
  }

  Comparison { changes, is_partial }
}

spec fn has_names_of(listing: Listing, other: Listing) -> Bool {
  every wanted in other.files {
    any file in listing.files { file.name == wanted.name }
  }
}

// A disk that's unplugged leaves nothing in its place, or else another folder that's empty.
fn is_unplugged(lookups: Lookups, then: Listing, now: Listing) -> Bool {
  root = then.root else return false
  now.files.is_empty() and now.root?.inode != root.inode and not lookups.is_watched(root.path)
}

fn has_changed_unwatched(lookups: Lookups, run: Run, then: Covered, now: Covered) -> Bool {
  is_being_updated = run.ended is none and run.launch.declared.updated.has(then.path())
  now.stamp != (run.updates.get(then.path()) else then.stamp)
    and not is_being_updated
    and (then.standing != :recorded or not lookups.is_watched(then.path()))
}

fn positions_by_name(listing: Listing) -> Map<Text, Size> {
  claim every name, position in result { listing.files.get(position)?.name == name }

  var positions = Map<Text, Size>()
  for position, file in listing.files { positions[file.name] = position }
  positions
}

fn difference_at(name: Str, difference: Difference) -> Change {
  Change { name, kind: :drifted(difference), confidence: difference.confidence }
}
