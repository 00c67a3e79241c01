// Harms that must never happen. Each starts from what the history has on record, and so covers
// every step between that and the answer. `Ancestry.of` claims `is_complete`.
part of staleness

// Whether a run was seen reading another file by the time that this version was last written, or
// declared it.
spec fn was_fed(history: History, made: VersionId, run: RunId, position: Size) -> Bool {
  version = history.versions.get(Int(made)) else return false
  reader = history.runs.get(Int(run)) else return false
  read = reader.reads.get(position) else return false
  read.version != made
    and (read.evidence is :declared
      or (read.evidence is :open and read.first <= version.last_write))
}

pub proof fn no_input_is_left_out(ancestry: Ancestry, made: VersionId, run: RunId, position: Size) {
  require ancestry.is_complete()
  require was_fed(ancestry.history, made, run, position) and ancestry.history.makers(made).has(run)
  claim ancestry.is_made_from(
    Int(made),
    Int(ancestry.history.runs[run].reads[position].version),
    :possible,
  )
}

// Whether someone else may have replaced an input, written to it after a result was finished, or
// made the name that it was given by lead to another file.
spec fn has_changed_since(
  history: History,
  lookups: Lookups,
  made: VersionId,
  run: RunId,
  read: Read,
) -> Bool {
  output = history.versions.get(Int(made)) else return false
  input = history.versions.get(Int(read.version)) else return false
  is_corrected(history, Int(run), read)
    or ((may_be_corrected(history, Int(run), read) or is_declared_and_replaced(history, read))
      and not history.names[read.path].versions.has(made))
    or (if read.evidence is :declared {
      input.last_write > read.first and not read.is_updated
    } else {
      input.last_write > output.last_write and not was_seen_writing(input, Int(run))
    })
    or any name in read.given_names { leads_elsewhere(history, lookups, Int(run), read, name) }
}

// Whether a version descends from another without going through a changed input's replacement.
spec fn goes_around(
  ancestry: Ancestry,
  derived: VersionId,
  made: VersionId,
  change: Change,
) -> Bool {
  barrier = ancestry.replacement(change)
  barrier != Int(made) and ancestry.descends(Int(derived), Int(made), :possible, barrier)
}

pub proof fn no_correction_is_missed(
  ancestry: Ancestry,
  made: VersionId,
  run: RunId,
  position: Size,
  derived: VersionId,
) {
  require ancestry.is_complete()
  require was_fed(ancestry.history, made, run, position) and ancestry.history.makers(made).has(run)
  require has_changed_since(
    ancestry.history,
    ancestry.lookups,
    made,
    run,
    ancestry.history.runs[run].reads[position],
  )
  require Int(derived) < ancestry.history.versions.size
  require ancestry.descends(Int(derived), Int(made), :possible, none)
  require ancestry.inputs[Int(run)].get(position) is some(judged)
    and every change in judged.changes { goes_around(ancestry, derived, made, change) }

  claim if findings(ancestry) returns found { found.get(derived) is some(:stale(_, _)) }

  prove are_judged(ancestry.history, ancestry.lookups, Int(run), ancestry.inputs[Int(run)])

  input = ancestry.inputs[Int(run)][position]
  prove any part in ancestry.contributions[Int(made)] { part.run == run and position < part.count }
  prove any change in input.changes {
    not is_spared(ancestry.history, input.read, change, Int(made))
  }

  prove every change in input.changes {
    if not is_spared(ancestry.history, input.read, change, Int(made)) {
      outdates(ancestry, change, Int(made), :possible)
    }
  }
}

// When a declared folder or pattern has gained or lost a file, all that comes from the run is
// listed.
pub proof fn no_drift_is_missed(
  ancestry: Ancestry,
  made: VersionId,
  run: RunId,
  derived: VersionId,
) {
  require ancestry.is_complete() and max(Int(made), Int(derived)) < ancestry.history.versions.size
  require Int(run) < ancestry.drifts.size and ancestry.history.makers(made).has(run)
  require ancestry.descends(Int(derived), Int(made), :possible, none)
  require not ancestry.drifts[Int(run)].changes.is_empty()
  claim if findings(ancestry) returns found { found.get(derived) is some(:stale(_, _)) }

  prove outdates(ancestry, ancestry.drifts[Int(run)].changes[0].1, Int(made), :possible)
}

pub proof fn no_write_hides_a_gap(
  ancestry: Ancestry,
  made: VersionId,
  base: VersionId,
  gap: GapId,
  derived: VersionId,
) {
  require ancestry.is_complete()
  require max(Int(made), max(Int(base), Int(derived))) < ancestry.history.versions.size
  require ancestry.history.is_written_across_gap(ancestry.history.versions[made])
  require ancestry.history.versions[made].gap_base == base
  require ancestry.history.versions[base].origin == :gap(gap)
  require ancestry.descends(Int(derived), Int(made), :possible, none)
  claim if lineage_of(ancestry, derived) returns lineage {
    lineage.doubts.has(:changed_in_gap(base, gap))
  }

  descends_further(ancestry, Int(derived), Int(made), Int(base), :possible, none)
}

// A stale result is still listed after a change in place that's outside any run, or by runs that
// aren't taken for reruns or to make it afresh. It's still a result too, so that goes for any
// number of them. But it isn't stale for taking its own input's place.
pub proof fn no_change_in_place_clears(ancestry: Ancestry, earlier: VersionId, later: VersionId) {
  require ancestry.is_complete() and max(Int(earlier), Int(later)) < ancestry.history.versions.size
  require ancestry.history.versions[later].overwrote == earlier
  require not is_afresh(ancestry.history.versions[later])
  require ancestry.remains[Int(earlier)].is_result
    or not ancestry.history.makers(earlier).is_empty()
  require ancestry.history.makers(later).is_empty()
    or ancestry.remains[Int(later)].redone.is_empty()
  claim ancestry.remains[Int(later)].is_result
  claim if findings(ancestry) returns found
      and found.get(earlier) is some(:stale(_, change))
      and ancestry.replacement(change) != Int(later) {
    found.get(later) is some(:stale(_, _))
  }

  prove every least: Confidence, ancestor: Size, barrier: Size? {
    if barrier != Int(later) and ancestry.descends(Int(earlier), ancestor, least, barrier) {
      ancestry.descends(Int(later), ancestor, :possible, barrier)
    }
  } by {
    descent_is_inherited(ancestry, Int(later), Int(earlier), ancestor, least, barrier)
  }

  prove every least: Confidence, ancestor: Size, change: Change {
    if outdates(ancestry, change, ancestor, least) {
      outdates(ancestry, change, ancestor, :possible)
    }
  }
}
