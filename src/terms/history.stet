// The terms that the history's claims use.
part of history

spec fn History.overlaps(self, id: VersionId, run: RunId) -> Bool {
  Int(id) < @versions.size and @versions[id].authorship.running.has(run)
}

spec fn History.is_witness(self, id: VersionId, run: RunId) -> Bool {
  Int(id) < @versions.size
    and any holder in @versions[id].authorship.witnesses { holder.run == run }
}

spec fn History.is_declarer(self, id: VersionId, run: RunId) -> Bool {
  Int(id) < @versions.size and @versions[id].authorship.declarers.has(run)
}

spec fn History.is_holder(self, id: VersionId, run: RunId) -> Bool {
  @holders.get(id) is some(holders) and any holder in holders { holder.run == run }
}

spec fn History.holds(self, run: RunId, path: Str) -> Bool {
  @current(path) is some(id) and @is_holder(id, run)
}

spec fn History.was_sighted(self, id: VersionId, run: RunId) -> Bool {
  @is_witness(id, run) or @is_holder(id, run)
}

spec fn History.has_read(self, run: RunId, id: VersionId, evidence: ReadEvidence) -> Bool {
  Int(run) < @runs.size
    and any read in @runs[run].reads { read.version == id and read.evidence == evidence }
}

spec fn History.has_no_new_maker(self, before: History) -> Bool {
  every id: VersionId, run: RunId {
    @overlaps(id, run) == before.overlaps(id, run)
      and (before.was_sighted(id, run) or not @was_sighted(id, run))
  }
}

spec fn History.has_no_new_reader(self, before: History) -> Bool {
  every run: RunId, id: VersionId, evidence: ReadEvidence {
    if @has_read(run, id, evidence) { before.has_read(run, id, evidence) }
  }
}

spec fn is_up_to_date(version: Version, active: [RunId], last_activity: Tick, now: Tick) -> Bool {
  version.last_write <= now
    and if version.origin is :written and version.last_write > last_activity {
      every run in active { version.authorship.running.has(run) }
    }
}

pub spec fn are_in_order(reads: [Read], now: Tick) -> Bool {
  every later, read in reads {
    read.first <= now and every earlier in 0..later { reads[earlier].first <= read.first }
  }
}

spec fn are_positions(positions: Map<VersionId, Size>, reads: [Read]) -> Bool {
  every id, position in positions { position < reads.size and reads[position].version == id }
}

spec fn keeps_reads(before: [Read], after: [Read]) -> Bool {
  before.size == after.size and every at, read in before {
    after[at] == Read { ..read, path: after[at].path, given_names: after[at].given_names }
  }
}

spec fn adds_only(holders: [Holder], before: Authorship, after: Authorship) -> Bool {
  (every run in before.running { after.running.has(run) })
    and (every run in after.running {
      before.running.has(run) or any holder in holders { holder.run == run }
    })
    and every witness in after.witnesses { before.witnesses.has(witness) or holders.has(witness) }
}

// Whether one of a version's candidates was going during the gap in which its file changed, and no
// later run made it afresh by a declaration.
pub spec fn History.is_written_across_gap(self, version: Version) -> Bool {
  version.gap_base is some(id)
    and @versions.get(Int(id)) is some(base)
    and base.origin is :gap(gap_id)
    and @gaps.get(Int(gap_id)) is some(gap)
    and (every run in version.remakers() { gap.running.has(run) })
    and any run in version.authorship.candidates() { gap.running.has(run) }
}

pub spec fn History.comes_next(self, path: Str, earlier: VersionId, later: VersionId) -> Bool {
  name = @names.get(path) else return false
  later != earlier and any at in 1..name.versions.size {
    (name.versions[at - 1] == earlier or @is_gap_rename_of(name.versions[at - 1], earlier))
      and name.versions[at] == later
  }
}
