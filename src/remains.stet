// Decides which of a result's earlier contents a change in place may have left in it. The system
// doesn't report whether a file was emptied, so they remain until something shows that they're
// gone.
import ./contributions { with_feeders }
import ./history { History, RunId, Version, VersionId }
import ./reruns { Reruns }

pub data Remains {
  is_result: Bool = false,  // A run may have made it, or something that it was written over.
  base: VersionId? = none,  // An earlier version that it may still hold, with all that that holds.
  layers: List<Layer> = [],  // What else it may hold, from between `base` and a rerun.
  redone: List<RunId> = [],  // The earlier runs whose work its own runs are taken to have replaced.
  repeated: List<RunId> = [],  // The last of each of their tools' runs whose work the file had.
}

// What one run wrote in a version, without what that version was written over.
pub data Layer { version: VersionId, run: RunId }

// A version, and the runs whose reruns replace it. `left` are those that may have written in it, or
// fed one that did, and haven't been run again since.
data Making { version: VersionId, runs: List<RunId>, left: List<RunId> }

// All that a file may hold. A rerun takes its earlier work out of `whole`, and what had been
// written on top of that becomes `loose`.
data Pile {
  founders: List<RunId>,     // The runs that may have first made the file.
  whole: List<Making> = [],  // Oldest first. Each may hold all those before it.
  loose: List<Making> = [],
  last_rerun: VersionId? = none,
}

pub fn remains_by_version(history: History, reruns: Reruns) -> List<Remains> {
  claim result.size == history.versions.size
  claim every node, version in history.versions { keeps_contents(result, node, version) }

  (forerunners, lost) = (forerunners_in(history), lost_results(history))
  var all = List<Remains>(), piles = Map<VersionId, Pile>()  // By each result's latest version.
  for id: VersionId, version in history.versions {
    invariant all.size == Int(id)
    invariant every done in 0..Int(id) { keeps_contents(all, done, history.versions[done]) }

    runs = with_feeders(history, history.makers(id))
    var remains = Remains { is_result: not runs.is_empty() or lost.has(id) }
    var pile = Pile { founders: runs }, making = Making { version: id, runs, left: runs }
    if version.overwrote is some(earlier)
        and not is_afresh(version)
        and all[Int(earlier)].is_result {
      pile = piles.swap_remove(earlier) else pile
      remains = pile.rewrite(Rewrite { history, reruns, id, earlier, runs })
      if remains.redone.is_empty() {
        remains.base = earlier
      } else if history.makers(earlier) == history.makers(id) {
        // A run's later drafts bear on the same earlier work as its first.
        for run in all[Int(earlier)].redone { remains.redone.push_unique(run) }
        remains.repeated = all[Int(earlier)].repeated
      }
    } else if forerunners.get(id) is some(Forerunner { earlier, last_read: some(kept) })
        and piles.swap_remove(earlier) is some(before) {
      pile = before
      pile.drop_after(kept, id)
      remains = pile.rewrite(Rewrite { history, reruns, id, earlier, runs })
    } else if forerunners.get(id)?.earlier is some(earlier) and piles.get(earlier) is some(before) {
      pile.founders = before.founders
      making.runs.extend(before.founders)
      remains.is_result = true
    } else if version.origin is :gap(gap) {
      pile.founders = history.gaps[gap].running
      making.runs = pile.founders
    }

    pile.whole.push(making)
    if remains.is_result { piles[id] = pile }
    all.push(remains)
  }

  // Only the last rerun has the loose layers, and only those that were never redone. So `make; fix`
  // comes out fresh, though `fix` reads a version that may have held its own earlier work.
  for _, pile in piles {
    invariant all.size == history.versions.size
    invariant every node, version in history.versions { keeps_contents(all, node, version) }

    id = pile.last_rerun else continue
    all[Int(id)].layers =
      pile.loose.flat_map(making => making.left.map(run => Layer { version: making.version, run }))
  }

  all
}

// What a run may have made is a result. So is what's written over one in place, and that holds it
// still, unless it was made afresh or it has a maker that's taken to have redone some work.
pub spec fn keeps_contents(all: [Remains], node: Size, version: Version) -> Bool {
  remains = all.get(node) else return false
  (remains.is_result or version.authorship.candidates().is_empty())
    and (remains.redone.is_empty() or not version.authorship.candidates().is_empty())
    and if version.overwrote is some(earlier) and not is_afresh(version) {
      Int(earlier) < node
        and if all[Int(earlier)].is_result {
          remains.is_result and (remains.base == earlier or not remains.redone.is_empty())
        }
    }
}

// Some versions carry on from an earlier one, though they weren't written in place: one that's
// found after a gap, and one whose run read the file and saved it by a rename, as `zip` and
// `sed -i` do. That run may have written the file since it `last_read` it.
data Forerunner { earlier: VersionId, last_read: VersionId? = none }

fn forerunners_in(history: History) -> Map<VersionId, Forerunner> {
  var found = Map<VersionId, Forerunner>()
  for path, name in history.names {
    var last_places = Map<VersionId, Size>(), last_read: VersionId? = none
    for at, id in name.versions { last_places[id] = at }
    for at in 1..name.versions.size {
      (earlier, id) = (name.versions[at - 1], name.versions[at])
      version = history.versions[id]
      if version.overwrote == earlier {
        last_read = last_read_by(history, id, earlier, last_read)
        continue
      }

      // One that was renamed away, or came back, has a life of its own.
      is_replaced = history.versions[earlier].path == path
        and last_places[earlier] < at
        and not name.seams.has(at)
      if is_replaced and version.origin is :gap(_) and version.first_path() == path {
        found[id] = Forerunner { earlier }
      }

      draft = first_draft(history, id)
      is_saved =
        is_replaced and history.versions[draft].overwrote is none and version.remakers().is_empty()
      last_read = if is_saved { last_read_by(history, draft, earlier, last_read) } else { none }
      if last_read is not none { found[draft] = Forerunner { earlier, last_read } }
    }
  }

  for id: VersionId, version in history.versions {
    if version.before_gap_rename is some(earlier) { found[id] = Forerunner { earlier } }
  }

  found
}

// What a version's makers had last read at its path. That's either the version before it, or the
// one that they had read when they made that.
fn last_read_by(
  history: History,
  id: VersionId,
  earlier: VersionId,
  before: VersionId?,
) -> VersionId? {
  (makers, horizon) = (history.makers(id), history.versions[id].horizon())
  if makers.any(run => history.versions[earlier].was_read_by(run, horizon)) { return earlier }
  older = history.versions[try before]
  is_own = makers.any(run => history.makers(earlier).has(run) and older.was_read_by(run, horizon))
  if is_own { before } else { none }
}

// A temporary file may have had several versions, as its run opened and closed it.
fn first_draft(history: History, last: VersionId) -> VersionId {
  var id = last
  while history.versions[id].overwrote is some(earlier)
      and history.makers(last).any(run => history.makers(earlier).has(run)) {
    id = earlier
  }

  id
}

// A file that changed in a gap is taken for a source, unless a run was going or it was a result.
fn lost_results(history: History) -> Set<VersionId> {
  var found = Set<VersionId>()
  for _, name in history.names {
    var was_result = false
    for at, id in name.versions {
      if name.seams.has(at) { was_result = false }
      match history.versions[id].origin {
        :already_there => was_result = false
        :written => was_result = not history.makers(id).is_empty()
        :gap(gap) => {
          was_result = was_result or not history.gaps[gap].running.is_empty()
          if was_result { found.add(id) }
        }
      }
    }
  }

  found
}

pub fn is_afresh(version: Version) -> Bool {
  is_redirected(version) or not version.remakers().is_empty()
}

// Whether a shell's `>` made it afresh for a run.
fn is_redirected(version: Version) -> Bool {
  version.authorship.witnesses.any(witness => witness.is_inherited)
}

// A new file leaves out what came after the version that its run read.
fn Pile.drop_after(edit self, kept: VersionId, id: VersionId) {
  while @whole.last()?.version is some(last) and Int(last) > Int(kept) { _ = @whole.pop() }
  @loose.retain(making => Int(making.version) <= Int(kept))
  if @last_rerun is some(last) and Int(last) > Int(kept) { @last_rerun = id }
}

fn Pile.rewrite(edit self, rewrite: Rewrite) -> Remains {
  claim result.is_result and (result.redone.is_empty() or not rewrite.runs.is_empty())

  repeated = rewrite.runs.filter_map(run => @last_repeated_by(run, rewrite.reruns))
  redone = @take_out_redone(rewrite)
  Remains { is_result: true, base: @whole.last()?.version, redone, repeated }
}

fn Pile.last_repeated_by(self, later: RunId, reruns: Reruns) -> RunId? {
  for makings in [@whole[..], @loose[..]] {
    for making in reverse makings {
      if making.runs.last_where(run => reruns.repeats(later, run)) is some(run) { return run }
    }
  }

  none
}

// Returns the runs whose work was taken out.
fn Pile.take_out_redone(edit self, rewrite: Rewrite) -> List<RunId> {
  claim result.is_empty() or not rewrite.runs.is_empty()

  var redone = List<RunId>()
  version = rewrite.history.versions[rewrite.id]
  if rewrite.runs.is_empty() or (version.is_appended and version.overwrote is not none) {
    return redone
  }

  if @whole.find_where(making => rewrite.remakes(making)) is some(position) {
    @loose.append(@whole.split_off(position))
    @last_rerun = rewrite.id
  }

  for edit making in @loose {
    if not rewrite.remakes(making) { continue }
    done = making.runs.filter(run => rewrite.redoes(run, making.version))
    making.left.retain(run => not done.has(run))
    redone.append(done)
  }

  @loose.retain(making => not making.left.is_empty())
  redone
}

// A version that took the place of `earlier`, and the runs that may have made it or fed those.
data Rewrite {
  history: read History,
  reruns: read Reruns,
  id: VersionId,
  earlier: VersionId,
  runs: List<RunId>,
}

// Whether it's taken to have replaced an earlier version's contents, or some run's part in them. If
// a run that's no rerun could have made it instead, the rerun has to have named the file.
fn Rewrite.remakes(self, making: Making) -> Bool {
  if not making.runs.any(run => @redoes(run, making.version)) { return false }
  if making.runs.all(run => @runs.has(run)) { return true }
  reruns = @runs.filter(later => making.runs.any(run => @is_rerun(later, run, making.version)))
  reruns.any(run => @has_used_file(run))
    or (not reruns.is_empty()
      and @history.makers(@id).all(run => reruns.has(run) or making.runs.has(run)))
}

// A run that writes a file again brings all the inputs that it brought before.
fn Rewrite.redoes(self, run: RunId, made: VersionId) -> Bool {
  @runs.any(later => later == run or @is_rerun(later, run, made))
}

// With other inputs, a run of the same tool may have added to the file, as `tar -r` does. A yes
// takes work out of the file, so this asks for more than `Reading.writes_again_unread` does.
fn Rewrite.is_rerun(self, later: RunId, run: RunId, made: VersionId) -> Bool {
  (version, before) = (@history.versions[@id], @history.versions[made])
  if not @reruns.repeats(later, run) or not @reruns.covers(later, run, before) { return false }
  if version.overwrote is none { return true }

  // A rerun is taken to treat the file as the run before it did, so not if either shows an append.
  if before.is_surely_appended() or @reruns.appends_to(later, version.path) { return false }

  // With its output sent elsewhere, it may have been at work on another file.
  @has_used_file(later) or not (is_redirected(before) and version.authorship.witnesses.is_empty())
}

fn Rewrite.has_used_file(self, run: RunId) -> Bool { @history.versions[@earlier].readers.has(run) }
