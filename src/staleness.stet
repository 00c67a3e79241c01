// Finds the results that were made from something that has since changed.
import ./ancestry { Ancestry }
import ./history { History, VersionId }
import ./inputs { Change, Confidence, Input }
import ./spread { reversed, spread }

pub type Finding =
  | stale(Confidence, Change)
  | unknown(VersionId)  // This ancestor may be a result, but its inputs were lost in a gap.

// Has an entry for each version that's stale or may be, including those that no longer exist. The
// confidence is that of the weakest link in the best chain from a changed input.
pub fn findings(ancestry: Ancestry) -> Map<VersionId, Finding> {
  history = ancestry.history
  var found = Map<VersionId, Finding>()
  for confidence in [Confidence.seen, :probable, :possible] {
    users = reversed(ancestry.edges(confidence))
    pass_on(history, users, directly_stale(ancestry, confidence), edit found)
    if confidence is :possible { pass_on(history, users, lost_in_gaps(history), edit found) }
  }

  found
}

// Gives each finding to all that was derived from its version, and has no finding yet.
fn pass_on(
  history: History,
  users: [List<Size>],
  starts: Map<Size, Finding>,
  edit found: Map<VersionId, Finding>,
) {
  sources = spread(users, starts.keys())
  for id: VersionId, _ in history.versions {
    if sources[Int(id)] is some(start) and not found.has(id) { found[id] = starts[start] }
  }
}

fn directly_stale(ancestry: Ancestry, least: Confidence) -> Map<Size, Finding> {
  changes_by_run = ancestry.inputs.map(inputs => changes_to(inputs, least))
  var found = Map<Size, Finding>()
  for id: VersionId, _ in ancestry.history.versions {
    for part in ancestry.contributions[Int(id)] {
      if part.confidence.rank < least.rank { continue }
      for (position, change) in changes_by_run[Int(part.run)] {
        if position >= part.count { break }

        // A file that's updated in place isn't out of date for having replaced its own input, and
        // one that was open for reading as it was made isn't its own input.
        input = ancestry.inputs[Int(part.run)][position]
        if change.successor == id or input.read.version == id { continue }
        found[Int(id)] = :stale(least, change)
        break
      }
    }
  }

  found
}

// Each change comes with its input's position.
fn changes_to(inputs: [Input], least: Confidence) -> List<(Size, Change)> {
  var changes = List<(Size, Change)>()
  for position, input in inputs {
    for change in input.changes {
      if input.counts(least) and change.confidence.rank >= least.rank {
        changes.push((position, change))
      }
    }
  }

  changes
}

// A file that changed in a gap is taken for a source, unless a run was going or it was a result.
fn lost_in_gaps(history: History) -> Map<Size, Finding> {
  var found = Map<Size, Finding>()
  for _, name in history.names {
    var was_result = false
    for id in name.versions {
      match history.versions[id].origin {
        :already_there => was_result = false
        :written => was_result = not history.makers(id).is_empty()
        :gap(gap) => {
          was_result = was_result or not history.gaps[gap].running.is_empty()
          if was_result { found[Int(id)] = :unknown(id) }
        }
      }
    }
  }

  found
}
