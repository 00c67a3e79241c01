// Finds the results that were made from something that has since changed.
part lemmas/promises

import ./ancestry { Ancestry, descends_further, descent_is_inherited }
import ./contributions { Contribution, is_within }
import ./drift { Drift }
import ./flood { Flood }
import ./history { GapId, History, Read, RunId, VersionId }
import ./inputs {
  Change, Confidence, Input, are_judged, is_corrected, is_declared_and_replaced, leads_elsewhere,
  may_be_corrected, was_seen_writing,
}
import ./remains { is_afresh }

pub type Finding =
  | stale(Confidence, Change)
  | unknown(VersionId)        // This ancestor may be a result, but its inputs were lost in a gap.
  | unreachable(RunId, Size)  // That one of the run's declared inputs can't be reached.

// Has an entry for each version that's stale or may be, including those that no longer exist. The
// confidence is that of the weakest link in the best chain from a changed input.
pub fn findings(ancestry: Ancestry) -> Map<VersionId, Finding> {
  // All that descends from an outdated version is stale, and as surely as its best chain allows.
  claim every least: Confidence { misses_nothing(ancestry, result, least) }

  // Nothing else is, and the change that's blamed is really behind it.
  claim every id, finding in result { is_justified(ancestry, Int(id), finding) }

  var found = Map<VersionId, Finding>()
  add_stale(ancestry, :seen, edit found)
  add_stale(ancestry, :probable, edit found)
  add_stale(ancestry, :possible, edit found)
  pass_on(ancestry, :possible, lost_in_gaps(ancestry), edit found)
  pass_on(ancestry, :possible, out_of_reach(ancestry), edit found)
  found
}

spec fn misses_nothing(
  ancestry: Ancestry,
  found: Map<VersionId, Finding>,
  least: Confidence,
) -> Bool {
  every id: VersionId, ancestor: Size, change: Change {
    if Int(id) < ancestry.contributions.size
        and ancestry.descends(Int(id), ancestor, least)
        and outdates(ancestry, change, ancestor, least) {
      found.get(id) is some(:stale(confidence, _)) and confidence.rank >= least.rank
    }
  }
}

spec fn is_justified(ancestry: Ancestry, node: Size, finding: Finding) -> Bool {
  match finding {
    :stale(confidence, change) => any ancestor: Size {
      ancestry.descends(node, ancestor, confidence)
        and outdates(ancestry, change, ancestor, confidence)
    }
    :unknown(lost) =>
      is_from_gap(ancestry.history, lost) and ancestry.descends(node, Int(lost), :possible)
    :unreachable(run, position) => any ancestor: Size {
      ancestry.descends(node, ancestor, :possible)
        and is_out_of_reach(ancestry, ancestor, run, position)
    }
  }
}

// Whether a run went into a version, or into one of its layers, and that input can't be reached.
spec fn is_out_of_reach(ancestry: Ancestry, node: Size, run: RunId, position: Size) -> Bool {
  drift = ancestry.drifts.get(Int(run)) else return false
  node < ancestry.contributions.size
    and drift.unreachable.has(position)
    and ((any part in ancestry.contributions[node] { part.run == run })
      or any layer in ancestry.layers[node] { layer.1.run == run })
}

spec fn is_from_gap(history: History, id: VersionId) -> Bool {
  Int(id) < history.versions.size and history.versions[id].origin is :gap(_)
}

// Whether that's a change to one of a version's own inputs, or to one of its layers'.
spec fn outdates(ancestry: Ancestry, change: Change, node: Size, least: Confidence) -> Bool {
  opaque
  node < ancestry.contributions.size
    and ((any part in ancestry.contributions[node] {
      outdates_through(ancestry, part, change, node, least)
    })
      or (least is :possible and any layer in ancestry.layers[node] {
        outdates_through(ancestry, layer.1, change, Int(layer.0), least)
      }))
}

spec fn outdates_through(
  ancestry: Ancestry,
  part: Contribution,
  change: Change,
  node: Size,
  least: Confidence,
) -> Bool {
  is_within(part, ancestry.inputs)
    and part.confidence.rank >= least.rank
    and (has_drifted(ancestry.drifts[Int(part.run)], change, least)
      or any position in 0..part.count {
        has_change(ancestry.inputs[Int(part.run)], position, change, least)
          and not is_spared(
            ancestry.history,
            ancestry.inputs[Int(part.run)][position].read,
            change,
            node,
          )
      })
}

spec fn has_drifted(drift: Drift, change: Change, least: Confidence) -> Bool {
  change.confidence.rank >= least.rank and any entry in drift.changes { entry.1 == change }
}

spec fn has_change(inputs: [Input], position: Size, change: Change, least: Confidence) -> Bool {
  position < inputs.size
    and inputs[position].changes.has(change)
    and inputs[position].is_outdated_by(change, least)
}

// A file that's updated in place isn't out of date for having replaced its own input, and one that
// was open for reading as it was made isn't its own input.
fn is_spared(history: History, read: Read, change: Change, node: Size) -> Bool {
  Int(read.version) == node or match change.successor {
    some(id) => Int(id) == node or is_update_of(history, read, change, node)
    none => change.destination is none
      and read.evidence != :declared
      and has_caught_up(history, read, node)
  }
}

// What comes after an update outdates the run's other results, but not the updated file.
pub fn is_update_of(history: History, read: Read, change: Change, node: Size) -> Bool {
  if change.rewritten is some(path) { return history.versions.get(node)?.has_had(path) == true }
  read.is_updated
    and change.path == read.path
    and history.names.get(read.path) is some(name)
    and name.versions.any(id => Int(id) == node)
}

// Whether an input was still being read after its last write, and this version was finished later.
fn has_caught_up(history: History, read: Read, node: Size) -> Bool {
  history.versions.get(Int(read.version)) is some(input)
    and history.versions.get(node) is some(output)
    and input.last_write <= min(read.last, output.last_write)
}

fn add_stale(ancestry: Ancestry, least: Confidence, edit found: Map<VersionId, Finding>) {
  proved require every _, finding in found {
    finding is :stale(confidence, _) and confidence.rank >= least.rank
  }

  claim misses_nothing(ancestry, found, least)
  claim every id, finding in old found { found.get(id) == finding }
  claim every id, finding in found {
    (old found).has(id)
      or (is_justified(ancestry, Int(id), finding)
        and finding is :stale(confidence, _)
        and confidence == least)
  }

  changes_by_run = ancestry.inputs.map(inputs => changes_to(inputs, least))
  var starts = List<Size>()
  for id: VersionId, _ in ancestry.history.versions {
    change = first_change(ancestry, changes_by_run, Int(id), least, []) else continue
    if not found.has(id) { found[id] = :stale(least, change) }
    starts.push(Int(id))
  }

  if starts.is_empty() { return }
  var flood = Flood.of(ancestry.edges(least))
  for node in reverse starts {
    // What one change doesn't reach, for the replacement that's in its way, another may.
    var tried = List<Size?>()
    while not flood.is_done[node]
        and first_change(ancestry, changes_by_run, node, least, tried) is some(change) {
      barrier = ancestry.replacement(change)
      for reached in flood.search(node, barrier) {
        if reached >= ancestry.history.versions.size { continue }
        id = VersionId.at(ancestry.history.versions, reached)
        if not found.has(id) { found[id] = :stale(least, change) }
      }

      tried.push(barrier)
    }
  }
}

// Gives each finding to all that was derived from its version, and has no finding yet.
fn pass_on(
  ancestry: Ancestry,
  least: Confidence,
  starts: Map<Size, Finding>,
  edit found: Map<VersionId, Finding>,
) {
  proved require every start, _ in starts { start < ancestry.contributions.size }
  claim every id, finding in old found { found.get(id) == finding }
  claim every id: VersionId, start: Size {
    if Int(id) < ancestry.contributions.size
        and starts.has(start)
        and ancestry.descends(Int(id), start, least) {
      found.has(id)
    }
  }

  claim every id, finding in found {
    (old found).has(id) or any start: Size {
      starts.get(start) == finding and ancestry.descends(Int(id), start, least)
    }
  }

  if starts.is_empty() { return }
  sources = ancestry.find_ancestors_among(starts.keys(), least)
  for id: VersionId, _ in ancestry.history.versions {
    if sources[Int(id)] is some(start) and not found.has(id) { found[id] = starts[start] }
  }
}

// Leaves out the changes whose replacements have been tried.
fn first_change(
  ancestry: Ancestry,
  changes_by_run: [List<(Size, Change)>],
  node: Size,
  least: Confidence,
  tried: [Size?],
) -> Change? {
  proved require changes_by_run.size == ancestry.inputs.size
  proved require every run, changes in changes_by_run {
    lists_changes(changes, ancestry.inputs[run], ancestry.inputs[run].size, least)
  }

  claim match result {
    some(change) => outdates(ancestry, change, node, least)
    none => every change: Change { not outdates(ancestry, change, node, least) }
  }

  var skipped = copy tried
  skipped.push(node)
  for part in ancestry.contributions[node] {
    changes = changes_by_run[Int(part.run)][..]
    if first_change_through(ancestry, changes, part, node, least, skipped) is some(change) {
      return change
    }
  }

  if least != :possible { return none }
  for (made, part) in ancestry.layers[node] {
    changes = changes_by_run[Int(part.run)][..]
    if first_change_through(ancestry, changes, part, Int(made), least, skipped) is some(change) {
      return change
    }
  }

  none
}

fn first_change_through(
  ancestry: Ancestry,
  changes: [(Size, Change)],
  part: Contribution,
  node: Size,
  least: Confidence,
  skipped: [Size?],
) -> Change? {
  proved require is_within(part, ancestry.inputs)
  proved require lists_changes(
    changes,
    ancestry.inputs[Int(part.run)],
    ancestry.inputs[Int(part.run)].size,
    least,
  )

  claim match result {
    some(change) => outdates_through(ancestry, part, change, node, least)
    none => every change: Change { not outdates_through(ancestry, part, change, node, least) }
  }

  if part.confidence.rank < least.rank { return none }
  inputs = ancestry.inputs[Int(part.run)][..]
  for (position, change) in changes {
    if position >= part.count { break }
    if skipped.has(ancestry.replacement(change)) { continue }
    if not is_spared(ancestry.history, inputs[position].read, change, node) { return change }
  }

  for (_, change) in ancestry.drifts[Int(part.run)].changes {
    if change.confidence.rank >= least.rank and not skipped.has(ancestry.replacement(change)) {
      return change
    }
  }

  none
}

// Each change comes with its input's position.
fn changes_to(inputs: [Input], least: Confidence) -> List<(Size, Change)> {
  claim lists_changes(result, inputs, inputs.size, least)

  var changes = List<(Size, Change)>()
  for position, input in inputs {
    trusted = input.changes.filter(change => input.is_outdated_by(change, least))
    changes.append(trusted.map(change => (Size(position), change)))
  }

  changes
}

// Whether these are the changes to the first inputs, in order.
spec fn lists_changes(
  changes: [(Size, Change)],
  inputs: [Input],
  count: Size,
  least: Confidence,
) -> Bool {
  (every later, entry in changes {
    every earlier in 0..later { changes[earlier].0 <= entry.0 }
  })
    and (every entry in changes {
      entry.0 < count and has_change(inputs, entry.0, entry.1, least)
    })
    and every position: Size, change: Change {
      if position < count and has_change(inputs, position, change, least) {
        changes.has((position, change))
      }
    }
}

fn lost_in_gaps(ancestry: Ancestry) -> Map<Size, Finding> {
  claim every node, finding in result {
    finding is :unknown(id) and Int(id) == node and is_from_gap(ancestry.history, id)
  }

  var found = Map<Size, Finding>()
  for id: VersionId, version in ancestry.history.versions {
    if version.origin is :gap(_) and ancestry.remains[Int(id)].is_result {
      found[Int(id)] = :unknown(id)
    }
  }

  found
}

fn out_of_reach(ancestry: Ancestry) -> Map<Size, Finding> {
  claim every node, finding in result {
    finding is :unreachable(run, position) and is_out_of_reach(ancestry, node, run, position)
  }

  var found = Map<Size, Finding>()
  for node in 0..ancestry.contributions.size {
    for run in ancestry.runs_behind(node) {
      position = ancestry.drifts[Int(run)].unreachable.first() else continue
      found[node] = :unreachable(run, position)
    }
  }

  found
}
