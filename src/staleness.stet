// Finds the results that were made from something that has since changed.
part lemmas/promises

import ./ancestry {
  Ancestry, descends_from_itself, descends_further, descent_is_inherited, paths_are_descent,
}
import ./changes { Change }
import ./contributions { Contribution, is_within }
import ./doubts { lineage_of }
import ./drift { Drift }
import ./flood { Flood, has_found_all }
import ./history { GapId, History, Read, RunId, VersionId }
import ./inputs {
  Confidence, Input, are_judged, is_corrected, is_declared_and_replaced, leads_elsewhere,
  may_be_corrected, was_seen_writing,
}
import ./lookups { Lookups }
import ./remains { is_afresh }
import ./spread { leads_to }

pub type Finding =
  | stale(Confidence, Change)
  | unknown(VersionId)        // This ancestor may be a result, but its inputs were lost in a gap.
  | unreachable(RunId, Size)  // That one of the run's declared inputs can't be reached.

// Has an entry for each version that's stale or may be, including those that no longer exist. The
// confidence is that of the weakest link in the best chain from a changed input.
pub fn findings(ancestry: Ancestry) -> Map<VersionId, Finding> {
  // All that descends from an outdated version, other than by way of the changed input's
  // replacement, is stale, and as surely as its best chain allows.
  claim every least: Confidence { misses_nothing(ancestry, result, least) }

  // Nothing else is, and the change that's blamed is really behind it.
  claim every id, finding in result { is_justified(ancestry, Int(id), finding) }

  var found = Map<VersionId, Finding>()
  add_stale(ancestry, :seen, edit found)
  add_stale(ancestry, :probable, edit found)
  add_stale(ancestry, :possible, edit found)
  prove every id, finding in found { is_justified(ancestry, Int(id), finding) }
  add_cant_tell(ancestry, lost_in_gaps(ancestry), edit found)
  prove every id, finding in found { is_justified(ancestry, Int(id), finding) }
  add_cant_tell(ancestry, out_of_reach(ancestry), edit found)
  found
}

spec fn misses_nothing(
  ancestry: Ancestry,
  found: Map<VersionId, Finding>,
  least: Confidence,
) -> Bool {
  every id: VersionId, ancestor: Size, change: Change {
    if Int(id) < ancestry.contributions.size
        and ancestry.descends(Int(id), ancestor, least, ancestry.replacement(change))
        and outdates(ancestry, change, ancestor, least) {
      found.get(id) is some(:stale(confidence, _)) and confidence.rank >= least.rank
    }
  }
}

spec fn is_justified(ancestry: Ancestry, node: Size, finding: Finding) -> Bool {
  opaque
  match finding {
    :stale(confidence, change) => any ancestor: Size {
      ancestry.descends(node, ancestor, confidence, ancestry.replacement(change))
        and outdates(ancestry, change, ancestor, confidence)
    }
    :unknown(lost) =>
      is_from_gap(ancestry.history, lost) and ancestry.descends(node, Int(lost), :possible, none)
    :unreachable(run, position) => any ancestor: Size {
      ancestry.descends(node, ancestor, :possible, none)
        and is_out_of_reach(ancestry, ancestor, run, position)
    }
  }
}

// Whether a run went into a version, or into one of its layers, and that input can't be reached.
spec fn is_out_of_reach(ancestry: Ancestry, node: Size, run: RunId, position: Size) -> Bool {
  drift = ancestry.drifts.get(Int(run)) else return false
  node < ancestry.contributions.size
    and drift.unreachable.has(position)
    and ((any part in ancestry.contributions[node] { part.run == run })
      or any layer in ancestry.layers[node] { layer.1.run == run })
}

spec fn is_from_gap(history: History, id: VersionId) -> Bool {
  Int(id) < history.versions.size and history.versions[id].origin is :gap(_)
}

// Whether that's a change to one of a version's own inputs, or to one of its layers'.
spec fn outdates(ancestry: Ancestry, change: Change, node: Size, least: Confidence) -> Bool {
  opaque
  node < ancestry.contributions.size
    and ancestry.replacement(change) != node
    and ((any part in ancestry.contributions[node] {
      outdates_through(ancestry, part, change, node, least)
    })
      or (least is :possible and any layer in ancestry.layers[node] {
        outdates_through(ancestry, layer.1, change, Int(layer.0), least)
      }))
}

spec fn outdates_through(
  ancestry: Ancestry,
  part: Contribution,
  change: Change,
  node: Size,
  least: Confidence,
) -> Bool {
  is_within(part, ancestry.inputs)
    and part.confidence.rank >= least.rank
    and (has_drifted(ancestry.drifts[Int(part.run)], change, least)
      or any position in 0..part.count {
        has_change(ancestry.inputs[Int(part.run)], position, change, least)
          and not is_spared(
            ancestry.history,
            ancestry.inputs[Int(part.run)][position].read,
            change,
            node,
          )
      })
}

spec fn has_drifted(drift: Drift, change: Change, least: Confidence) -> Bool {
  change.confidence.rank >= least.rank and any entry in drift.changes { entry.1 == change }
}

spec fn has_change(inputs: [Input], position: Size, change: Change, least: Confidence) -> Bool {
  position < inputs.size
    and inputs[position].changes.has(change)
    and inputs[position].is_outdated_by(change, least)
}

// A file that's updated in place isn't out of date for having replaced its own input, and one that
// was open for reading as it was made isn't its own input.
fn is_spared(history: History, read: Read, change: Change, node: Size) -> Bool {
  if Int(read.version) == node { return true }
  if change.kind is :written_again {
    return read.evidence != :declared and has_caught_up(history, read, node)
  }

  change.successor() is some(id) and (Int(id) == node or is_update_of(history, read, change, node))
}

// What comes after an update outdates the run's other results, but not the updated file.
pub fn is_update_of(history: History, read: Read, change: Change, node: Size) -> Bool {
  if change.kind is :corrected_later(_, rewritten_at) {
    return history.versions.get(node)?.has_had(rewritten_at) == true
  }

  read.is_updated
    and change.name == read.path
    and history.names.get(read.path) is some(name)
    and name.versions.any(id => Int(id) == node)
}

// Whether an input was still being read after its last write, and this version was finished later.
fn has_caught_up(history: History, read: Read, node: Size) -> Bool {
  history.versions.get(Int(read.version)) is some(input)
    and history.versions.get(node) is some(output)
    and input.last_write <= min(read.last, output.last_write)
}

// Adds the versions that are stale by links that can all be trusted at least this far.
fn add_stale(ancestry: Ancestry, least: Confidence, edit found: Map<VersionId, Finding>) {
  proved require every _, finding in found {
    finding is :stale(confidence, _) and confidence.rank >= least.rank
  }

  claim misses_nothing(ancestry, found, least)
  claim adds_stale(ancestry, least, old found, found)

  changes_by_run = ancestry.inputs.map(inputs => changes_to(inputs, least))
  var starts = List<Size>()
  for id: VersionId, _ in ancestry.history.versions {
    invariant every node in 0..Int(id) {
      starts.has(node) or every change: Change { not outdates(ancestry, change, node, least) }
    }

    change = first_change(ancestry, changes_by_run, Int(id), least, []) else continue
    proof descends_from_itself(ancestry, Int(id), least, ancestry.replacement(change))
    if not found.has(id) { found[id] = :stale(least, change) }
    starts.push(Int(id))
  }

  if starts.is_empty() { return }
  var flood = Flood.of(ancestry.edges(least))
  for at, node in reverse starts {
    invariant adds_stale(ancestry, least, old found, found)
    invariant every done in starts[at..] { has_all_stale_from(ancestry, done, least, found) }

    add_stale_from_version(ancestry, changes_by_run, node, least, edit flood, edit found)
  }
}

// Whether the only difference is in new findings that are justified, and of this confidence.
spec fn adds_stale(
  ancestry: Ancestry,
  least: Confidence,
  before: Map<VersionId, Finding>,
  after: Map<VersionId, Finding>,
) -> Bool {
  (every id, finding in before { after.get(id) == finding }) and every id, finding in after {
    before.has(id)
      or (is_justified(ancestry, Int(id), finding)
        and finding is :stale(confidence, _)
        and confidence == least)
  }
}

// Whether the flood is over the ancestry's graph, and each version that it has found has a finding.
spec fn is_recorded(
  ancestry: Ancestry,
  least: Confidence,
  flood: Flood,
  found: Map<VersionId, Finding>,
) -> Bool {
  ancestry.is_graph(flood.edges, least) and every id: VersionId {
    if Int(id) < ancestry.contributions.size and flood.has_found(Int(id)) { found.has(id) }
  }
}

spec fn has_all_stale_from(
  ancestry: Ancestry,
  node: Size,
  least: Confidence,
  found: Map<VersionId, Finding>,
) -> Bool {
  every change: Change {
    if outdates(ancestry, change, node, least) {
      has_descendants(ancestry, node, least, ancestry.replacement(change), found)
    }
  }
}

spec fn has_descendants(
  ancestry: Ancestry,
  node: Size,
  least: Confidence,
  barrier: Size?,
  found: Map<VersionId, Finding>,
) -> Bool {
  every id: VersionId {
    if Int(id) < ancestry.contributions.size and ancestry.descends(Int(id), node, least, barrier) {
      found.has(id)
    }
  }
}

// Adds what's stale for any change to one version's inputs. What one change doesn't reach, for the
// replacement that's in its way, another may.
fn add_stale_from_version(
  ancestry: Ancestry,
  changes_by_run: [List<(Size, Change)>],
  node: Size,
  least: Confidence,
  edit flood: Flood,
  edit found: Map<VersionId, Finding>,
) {
  require node < ancestry.contributions.size
  proved require lists_all_changes(changes_by_run, ancestry, least)
  proved require is_recorded(ancestry, least, flood, found)
  claim is_recorded(ancestry, least, flood, found)
    and has_all_stale_from(ancestry, node, least, found)
  claim adds_stale(ancestry, least, old found, found)

  var tried = List<Size?>()
  while not flood.is_done[node] {
    invariant adds_stale(ancestry, least, old found, found)
    invariant every barrier in tried { has_descendants(ancestry, node, least, barrier, found) }

    change = first_change(ancestry, changes_by_run, node, least, tried) else return
    add_stale_from_change(ancestry, change, node, least, edit flood, edit found)
    tried.push(ancestry.replacement(change))
  }

  prove every change: Change, id: VersionId {
    if Int(id) < ancestry.contributions.size
        and ancestry.descends(Int(id), node, least, ancestry.replacement(change)) {
      found.has(id)
    }
  } by {
    has_found_all(flood, node, ancestry.replacement(change))
    paths_are_descent(ancestry, flood.edges, least, Int(id), node, ancestry.replacement(change))
  }
}

// Adds what's stale for one of those changes.
fn add_stale_from_change(
  ancestry: Ancestry,
  change: Change,
  node: Size,
  least: Confidence,
  edit flood: Flood,
  edit found: Map<VersionId, Finding>,
) {
  proved require outdates(ancestry, change, node, least)
  proved require is_recorded(ancestry, least, flood, found)
  claim is_recorded(ancestry, least, flood, found) and adds_stale(ancestry, least, old found, found)
  claim has_descendants(ancestry, node, least, ancestry.replacement(change), found)

  barrier = ancestry.replacement(change)
  reached = flood.search(node, barrier)
  prove every other in 0..ancestry.contributions.size {
    leads_to(flood.edges, other, node, barrier) == ancestry.descends(other, node, least, barrier)
  } by {
    paths_are_descent(ancestry, flood.edges, least, other, node, barrier)
  }

  for at, other in reached {
    invariant adds_stale(ancestry, least, old found, found)
    invariant every id: VersionId {
      if Int(id) < ancestry.contributions.size and reached[..at].has(Int(id)) { found.has(id) }
    }

    if other >= ancestry.history.versions.size { continue }
    id = VersionId.at(ancestry.history.versions, other)
    if not found.has(id) { found[id] = :stale(least, change) }
  }
}

// Gives each "can't tell" to all that may have been derived from its version, and has no finding
// yet.
fn add_cant_tell(
  ancestry: Ancestry,
  starts: Map<Size, Finding>,
  edit found: Map<VersionId, Finding>,
) {
  proved require every start, _ in starts { start < ancestry.contributions.size }
  claim every id, finding in old found { found.get(id) == finding }
  claim every id: VersionId, start: Size {
    if Int(id) < ancestry.contributions.size
        and starts.has(start)
        and ancestry.descends(Int(id), start, :possible, none) {
      found.has(id)
    }
  }

  claim every id, finding in found {
    (old found).has(id) or any start: Size {
      starts.get(start) == finding and ancestry.descends(Int(id), start, :possible, none)
    }
  }

  if starts.is_empty() { return }
  sources = ancestry.find_ancestors_among(starts.keys())
  for id: VersionId, _ in ancestry.history.versions {
    if sources[Int(id)] is some(start) and not found.has(id) { found[id] = starts[start] }
  }
}

// Leaves out the changes whose replacements have been tried.
fn first_change(
  ancestry: Ancestry,
  changes_by_run: [List<(Size, Change)>],
  node: Size,
  least: Confidence,
  tried: [Size?],
) -> Change? {
  proved require lists_all_changes(changes_by_run, ancestry, least)

  claim match result {
    some(change) => outdates(ancestry, change, node, least)
    none => every change: Change {
      if outdates(ancestry, change, node, least) { tried.has(ancestry.replacement(change)) }
    }
  }

  var skipped = copy tried
  skipped.push(node)
  for part in ancestry.contributions[node] {
    changes = changes_by_run[Int(part.run)][..]
    if first_change_through(ancestry, changes, part, node, least, skipped) is some(change) {
      return change
    }
  }

  if least != :possible { return none }
  for (made, part) in ancestry.layers[node] {
    changes = changes_by_run[Int(part.run)][..]
    if first_change_through(ancestry, changes, part, Int(made), least, skipped) is some(change) {
      return change
    }
  }

  none
}

fn first_change_through(
  ancestry: Ancestry,
  changes: [(Size, Change)],
  part: Contribution,
  node: Size,
  least: Confidence,
  skipped: [Size?],
) -> Change? {
  proved require is_within(part, ancestry.inputs)
  proved require lists_changes(
    changes,
    ancestry.inputs[Int(part.run)],
    ancestry.inputs[Int(part.run)].size,
    least,
  )

  claim match result {
    some(change) => outdates_through(ancestry, part, change, node, least)
      and not skipped.has(ancestry.replacement(change))
    none => every change: Change {
      if outdates_through(ancestry, part, change, node, least) {
        skipped.has(ancestry.replacement(change))
      }
    }
  }

  if part.confidence.rank < least.rank { return none }
  inputs = ancestry.inputs[Int(part.run)][..]
  for (position, change) in changes {
    if position >= part.count { break }
    if skipped.has(ancestry.replacement(change)) { continue }
    if not is_spared(ancestry.history, inputs[position].read, change, node) { return change }
  }

  for (_, change) in ancestry.drifts[Int(part.run)].changes {
    if change.confidence.rank >= least.rank and not skipped.has(ancestry.replacement(change)) {
      return change
    }
  }

  none
}

// Each change comes with its input's position.
fn changes_to(inputs: [Input], least: Confidence) -> List<(Size, Change)> {
  claim lists_changes(result, inputs, inputs.size, least)

  var changes = List<(Size, Change)>()
  for position, input in inputs {
    trusted = input.changes.filter(change => input.is_outdated_by(change, least))
    changes.append(trusted.map(change => (Size(position), change)))
  }

  changes
}

spec fn lists_all_changes(
  by_run: [List<(Size, Change)>],
  ancestry: Ancestry,
  least: Confidence,
) -> Bool {
  by_run.size == ancestry.inputs.size and every run, changes in by_run {
    lists_changes(changes, ancestry.inputs[run], ancestry.inputs[run].size, least)
  }
}

// Whether these are the changes to the first inputs, in order.
spec fn lists_changes(
  changes: [(Size, Change)],
  inputs: [Input],
  count: Size,
  least: Confidence,
) -> Bool {
  (every later, entry in changes {
    every earlier in 0..later { changes[earlier].0 <= entry.0 }
  })
    and (every entry in changes {
      entry.0 < count and has_change(inputs, entry.0, entry.1, least)
    })
    and every position: Size, change: Change {
      if position < count and has_change(inputs, position, change, least) {
        changes.has((position, change))
      }
    }
}

fn lost_in_gaps(ancestry: Ancestry) -> Map<Size, Finding> {
  claim every node, finding in result {
    finding is :unknown(id) and Int(id) == node and is_from_gap(ancestry.history, id)
  }

  var found = Map<Size, Finding>()
  for id: VersionId, version in ancestry.history.versions {
    if version.origin is :gap(_) and ancestry.remains[Int(id)].is_result {
      found[Int(id)] = :unknown(id)
    }
  }

  found
}

fn out_of_reach(ancestry: Ancestry) -> Map<Size, Finding> {
  claim every node, finding in result {
    finding is :unreachable(run, position) and is_out_of_reach(ancestry, node, run, position)
  }

  var found = Map<Size, Finding>()
  for node in 0..ancestry.contributions.size {
    for run in ancestry.runs_behind(node) {
      position = ancestry.drifts[Int(run)].unreachable.first() else continue
      found[node] = :unreachable(run, position)
    }
  }

  found
}
