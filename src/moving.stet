// Carries a folder's history to its new place, as if it had always been there.
part of history

fn History.move_folder(edit self, move: Move) {
  // Each version keeps its number, its makers, its evidence and its stamp, and gains no rename.
  claim @versions.size == (old @versions).size and keeps_explanations(old @versions, @versions)
  claim every at, version in old @versions {
    @versions[at].path == move.path(version.path)
      and @versions[at].renames.size == version.renames.size
  }

  // Each run has read the same versions, with the same evidence.
  claim @runs.size == (old @runs).size
  claim every at, run in old @runs { keeps_reads(run.reads, @runs[at].reads) }

  claim @gaps == (old @gaps).map(gap => gap.moved(move))

  // Every version that a path has had is on record at its new path.
  claim every path, name in old @names { has_versions(@names, move.path(path), name) }

  @moves.push(move)
  @folders = @folders.map(folder => move.path(folder))
  if @identities.swap_remove(move.from) is some(identity) { @identities[move.to] = identity }
  @names = moved_names(@names, move)
  @gaps = @gaps.map(gap => gap.moved(move))
  for edit version in @versions { version.follow(move) }
  for edit run in @runs { run.follow(move) }
}

spec fn keeps_reads(before: [Read], after: [Read]) -> Bool {
  before.size == after.size and every at, read in before {
    after[at] == Read { ..read, path: after[at].path, given_names: after[at].given_names }
  }
}

spec fn has_versions(names: Map<Text, Name>, path: Str, name: Name) -> Bool {
  names.get(path) is some(there) and every id in name.versions { there.versions.has(id) }
}

// The new place may have a history of its own, from an earlier watch. That comes first.
fn moved_names(names: Map<Text, Name>, move: Move) -> Map<Text, Name> {
  claim every path, name in names { has_versions(result, move.path(path), name) }

  var moved = Map<Text, Name>()
  for path, name in names {
    edit there = moved.get_or_insert(move.path(path), Name {})
    later = if move.takes(path) { name } else { replace(edit there, name) }
    there.append(later)
  }

  moved
}

fn Name.append(edit self, later: Name) {
  claim @versions == old @versions + later.versions

  if not @versions.is_empty() and not later.versions.is_empty() { @seams.push(@versions.size) }
  for at in later.seams { @seams.push(@versions.size + at) }
  @versions.extend(later.versions)
  if later.exists { @earlier_runs = later.earlier_runs }
  @exists = @exists or later.exists
}

fn Gap.moved(self, move: Move) -> Gap {
  cause: GapCause = match @cause {
    :not_watched(folder) => :not_watched(move.path(folder))
    :unreachable(folder) => :unreachable(move.path(folder))
    else => @cause
  }

  Gap { ..self, cause }
}

fn Version.follow(edit self, move: Move) {
  @path = move.path(@path)
  @renames = @renames.map(rename => {
    Rename { ..rename, from: move.path(rename.from), to: move.path(rename.to) }
  })
}

fn Run.follow(edit self, move: Move) {
  @launch.command = move.command(@launch.folder, @launch.command)
  @launch.declared.follow(move, @launch.folder)
  @launch.folder = move.path(@launch.folder)
  @updates = Map.of_pairs(@updates.map((path, stamp) => (move.path(path), stamp)))
  @reads = @reads.map(read => Read {
    ..read,
    path: move.path(read.path),
    given_names: read.given_names.map(name => move.name(name)),
  })
}
