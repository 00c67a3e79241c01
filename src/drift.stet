// Compares what a run's declared inputs covered at launch with what they cover now. What has become
// of a file that the history has a version for is judged with the run's other inputs.
import ./history { History, Run }
import ./inputs { Change, Difference }
import ./listings { Listing }

// Each change comes with the position of its declaration.
pub data Drift { changes: List<(Size, Change)> = [] }

pub fn drift_of(history: History, run: Run) -> Drift {
  var drift = Drift {}
  for position, input in run.launch.declared.inputs {
    now = history.listings.get((run.launch.folder, input.given)) else continue
    for change in changes_between(input.listing, now) { drift.changes.push((position, change)) }
  }

  drift
}

fn changes_between(then: Listing, now: Listing) -> List<Change> {
  var changes = List<Change>()
  if then.is_own_name() { return changes }
  (old_names, new_names) = (names_in(then), names_in(now))
  for file in then.files {
    if not new_names.has(file.name) { changes.push(difference_at(file.name, :removed)) }
  }

  for file in now.files {
    if not old_names.has(file.name) { changes.push(difference_at(file.name, :added)) }
  }

  changes
}

fn names_in(listing: Listing) -> Set<Text> { Set.of(listing.files.map(file => file.name)) }

fn difference_at(name: Str, difference: Difference) -> Change {
  Change { path: name, successor: none, confidence: :seen, difference }
}
