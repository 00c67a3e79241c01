// Decides which runs could have made one version of a file. The system reports that a file was
// written, but not by whom, so this weighs who was running against who was seen holding it, or
// declared it as an output.
import ./history { RunId }
import ./observations { Holder }

pub type Authorship {
  pub readonly running: List<RunId> = [],     // These were running at some write.
  pub readonly throughout: List<RunId> = [],  // These were running at every write.
  pub readonly witnesses: List<Holder> = [],
  pub readonly declarers: List<RunId> = [],  // These declared it as an output.
  pub readonly remakers: List<RunId> = [],   // Those that declared that they make it afresh.
  pub readonly has_second_writer: Bool = false,
}
  claim every run in @throughout { @running.has(run) }
  claim every witness in @witnesses { @running.has(witness.run) }
  claim every run in @declarers { @running.has(run) }
  claim every run in @remakers { @declarers.has(run) }

pub fn Authorship.nobody() -> Authorship { Authorship {} }

pub fn Authorship.of_first_write(active: [RunId]) -> Authorship {
  // Until someone is seen, the candidates are exactly the runs that overlap the write.
  claim every run: RunId { result.candidates().has(run) == active.has(run) }
  claim result.throughout == active

  Authorship { running: copy active, throughout: copy active }
}

pub fn Authorship.add_write(edit self, active: [RunId]) {
  claim every run: RunId {
    @running.has(run) == ((old @running).has(run) or active.has(run))
  }

  claim every run in @throughout { (old @throughout).has(run) and active.has(run) }

  // If nobody who was seen with the file is running, every run that overlaps the write is named.
  claim if not active.any(run => @was_seen(run)) {
    every run in active { @candidates().has(run) }
  }

  @running.extend(active.filter(run => not @running.has(run)))
  @throughout.retain(run => active.has(run))
}

// Returns false if that tells us nothing new. Holding a file doesn't make a run its author unless
// the run overlapped a write, or a shell opened the file for it.
pub fn Authorship.add_witness(edit self, holder: Holder) -> Bool {
  claim every run in old @running { @running.has(run) }
  claim holder.is_inherited or (@running == old @running and @throughout == old @throughout)

  // A sighting of a run that could have written the file is never dropped.
  claim if holder.is_inherited or (old @running).has(holder.run) {
    @was_seen(holder.run) and @candidates().has(holder.run)
  }

  if @was_seen(holder.run) { return false }
  if holder.is_inherited {
    // The shell creates or empties the file just before the run begins.
    @running.push_unique(holder.run)
    @throughout.push_unique(holder.run)
  }

  if not @running.has(holder.run) { return false }
  @witnesses.push(holder)
  true
}

// A declaration is only evidence for a run that overlapped a write.
pub fn Authorship.add_declarer(edit self, run: RunId, remakes: Bool) {
  // It rules out no other candidate, and doesn't outweigh a run that was seen.
  claim every other: RunId {
    @candidates().has(other) == (old self).candidates().has(other)
  }

  if not @running.has(run) { return }
  @declarers.push_unique(run)
  if remakes { @remakers.push_unique(run) }
}

// Notes a sign that the file was opened for writing more than once.
pub fn Authorship.contest(edit self) {
  claim every run in @running { @candidates().has(run) }

  @has_second_writer = true
}

pub fn Authorship.was_seen(self, run: RunId) -> Bool {
  @witnesses.any(witness => witness.run == run)
}

// Whether a run that was seen with the file could have made every write to it.
pub fn Authorship.is_witnessed(self) -> Bool {
  claim result == @witnesses.any(witness => @throughout.has(witness.run))

  @throughout.any(run => @was_seen(run))
}

// The same, for a run that was either seen with the file or declared it.
pub fn Authorship.is_attested(self) -> Bool {
  @is_witnessed() or @declarers.any(run => @throughout.has(run))
}

pub fn Authorship.remaking_candidates(self) -> List<RunId> {
  @remakers.filter(run => @candidates().has(run))
}

pub fn Authorship.candidates(self) -> List<RunId> {
  claim every run in result { @running.has(run) }

  // An overlapping run is only left out in favor of one that was seen, and was there throughout.
  claim every run in @running {
    result.has(run) or (not @was_seen(run) and not @has_second_writer and @is_witnessed())
  }

  is_settled = @is_witnessed() and not @has_second_writer
  @running.filter(run => not is_settled or @was_seen(run))
}

pub fn Authorship.is_candidate(self, run: RunId) -> Bool {
  claim result == @candidates().has(run)

  @running.has(run) and (@was_seen(run) or @has_second_writer or not @is_witnessed())
}
