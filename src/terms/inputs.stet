// The terms that the claims about inputs use. They're kept apart from the code that they check.
part of inputs

pub spec fn are_judged(history: History, lookups: Lookups, run: Size, inputs: [Input]) -> Bool {
  run < history.runs.size
    and inputs.size == history.runs[run].reads.size
    and every position, input in inputs {
      input.read == history.runs[run].reads[position] and is_fair(history, lookups, run, input)
    }
}

// An input is a sure link just if it was seen open or declared, no change to it is made up, and no
// correction is missed.
spec fn is_fair(history: History, lookups: Lookups, run: Size, input: Input) -> Bool {
  input.counts(:seen) == (input.read.evidence is :open | :declared)
    and are_grounded(history, lookups, input.read, input.changes)
    and notices_corrections(history, run, input.read, input.changes)
    and notices_later_write(history, run, input.read, input.changes)
    and notices_repointing(history, lookups, run, input.read, input.changes)
}

spec fn are_grounded(history: History, lookups: Lookups, read: Read, changes: [Change]) -> Bool {
  Int(read.version) < history.versions.size
    and every change in changes { is_grounded(history, lookups, read, change) }
}

spec fn is_grounded(history: History, lookups: Lookups, read: Read, change: Change) -> Bool {
  version = history.versions.get(Int(read.version)) else return false
  match change.kind {
    :written_again => version.last_write > read.first
    :replaced(next) if version.after_gap_rename is not none =>
      has_been_at(history, change.name, next)
    :replaced(next) if read.evidence is :declared =>
      comes_after(history, change.name, read.version, next)
    :replaced(next) => history.comes_next(change.name, read.version, next)
    :corrected_later(next, _) => has_been_at(history, change.name, next)
    :repointed(to, _) => is_repointing(lookups, read, change.name, to)
    :drifted(_) => false
  }
}

spec fn has_been_at(history: History, path: Str, id: VersionId) -> Bool {
  history.names.get(path) is some(name) and name.versions.has(id)
}

spec fn is_repointing(lookups: Lookups, read: Read, name: Str, to: Str) -> Bool {
  destination = lookups.destinations.get(name) else return false
  read.names().has(name) and to == destination.path and to != read.path
}

spec fn notices_repointing(
  history: History,
  lookups: Lookups,
  run: Size,
  read: Read,
  changes: [Change],
) -> Bool {
  every name in read.names() { notices_name(history, lookups, run, read, name, changes) }
}

spec fn notices_name(
  history: History,
  lookups: Lookups,
  run: Size,
  read: Read,
  name: Str,
  changes: [Change],
) -> Bool {
  not leads_elsewhere(history, lookups, run, read, name) or any change in changes {
    change.name == name and change.kind is :repointed(_, none) and change.confidence is :seen
  }
}

// Whether a given name leads to a path that the input has never had, and at which the run
// overlapped no write, and the file there isn't one that has been at the input's path.
pub spec fn leads_elsewhere(
  history: History,
  lookups: Lookups,
  run: Size,
  read: Read,
  name: Str,
) -> Bool {
  destination = lookups.destinations.get(name) else return false
  version = history.versions.get(Int(read.version)) else return false
  origin = history.names.get(read.path) else return false
  read.given_names.has(name)
    and destination.path != read.path
    and (every rename in version.renames { rename.to != destination.path })
    and (every id in origin.versions {
      history.versions.get(Int(id)) is some(other)
        and if other.stamp is some(stamp) { not stamp.has_same_contents(destination.stamp) }
    })
    and if history.names.get(destination.path) is some(there) {
      every id in there.versions {
        Int(id) < history.versions.size
          and not history.versions[id].authorship.running.any(other => Int(other) == run)
      }
    }
}

spec fn notices_corrections(history: History, run: Size, read: Read, changes: [Change]) -> Bool {
  (has_replacement(changes, read, :seen) or not is_corrected(history, run, read))
    and (has_replacement(changes, read, :possible)
      or not (may_be_corrected(history, run, read) or is_declared_and_replaced(history, read)))
}

// The same of an input's replacements, of which the first is at the path that was read.
spec fn begins_with_correction(
  history: History,
  run: Size,
  read: Read,
  replacements: [Replacement],
) -> Bool {
  match replacements.first()?.verdict {
    some(:correction(change)) => notices_corrections(history, run, read, [change])
    else => notices_corrections(history, run, read, [])
  }
}

spec fn has_replacement(changes: [Change], read: Read, least: Confidence) -> Bool {
  any change in changes {
    change.confidence.rank >= least.rank
      and change.name == read.path
      and change.kind is :replaced(_)
  }
}

spec fn notices_later_write(history: History, run: Size, read: Read, changes: [Change]) -> Bool {
  version = history.versions.get(Int(read.version)) else return false
  version.last_write <= read.first
    or (if read.evidence is :declared { read.is_updated } else { was_seen_writing(version, run) })
    or any change in changes { change.kind is :written_again }
}

pub spec fn was_seen_writing(version: Version, run: Size) -> Bool {
  any witness in version.authorship.witnesses { Int(witness.run) == run }
}

spec fn comes_after(history: History, path: Str, earlier: VersionId, later: VersionId) -> Bool {
  name = history.names.get(path) else return false
  position = name.versions.find_last_where(id => id == earlier) else return false
  name.versions[position + 1..].has(later)
}

// Whether an input's path has the very file that it had, which left and came back. Unless it was
// declared, that's only known of one that was renamed in a gap.
spec fn is_back(history: History, read: Read) -> Bool {
  name = history.names.get(read.path) else return false
  latest_id = name.versions.last() else return false
  latest = history.versions.get(Int(latest_id)) else return false
  earlier = history.versions.get(Int(read.version)) else return false
  history.is_gap_rename_of(latest_id, read.version)
    or (read.evidence is :declared
      and (latest.fills_vacancy or latest.overwrote is none)
      and (earlier.stamp, latest.stamp) is (some(before), some(after))
      and before.has_same_contents(after))
}

// Whether a declared input that wasn't being updated has another version now, whoever made it.
pub spec fn is_declared_and_replaced(history: History, read: Read) -> Bool {
  name = history.names.get(read.path) else return false
  read.evidence is :declared
    and not read.is_updated
    and name.versions.last() != read.version
    and not is_back(history, read)
}

// Whether the path that a run read now has another version, and the run overlapped no write to it.
pub spec fn is_corrected(history: History, run: Size, read: Read) -> Bool {
  name = history.names.get(read.path) else return false
  name.versions.last() != read.version
    and not is_back(history, read)
    and every id in name.versions {
      Int(id) < history.versions.size
        and not history.versions[id].authorship.running.any(other => Int(other) == run)
    }
}

// The same, even during the run, if that was seen reading the file and never seen writing there.
// This leaves out a scratch file, which the run removes or else reads to the last.
pub spec fn may_be_corrected(history: History, run: Size, read: Read) -> Bool {
  name = history.names.get(read.path) else return false
  latest = name.versions.last() else return false
  read.evidence is :open
    and latest != read.version
    and not is_back(history, read)
    and not read.was_gone_at_end
    and Int(latest) < history.versions.size
    and not history.versions[latest].readers.any(reader => Int(reader) == run)
    and every id in name.versions {
      Int(id) < history.versions.size and not was_seen_writing(history.versions[id], run)
    }
}
