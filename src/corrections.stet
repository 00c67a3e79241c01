// Traces a file past the changes that are excused, such as a run's own, to one that isn't.
import ./history { History, RunId, VersionId }
import ./reruns { Reruns }

// Whose changes are no correction.
pub type Excused = any_run | runs_of(tool: Size)

// A version, under one of the names that it has had.
pub data Place { version: VersionId, path: Text }

// What was found beyond each place. Thousands of reruns may all lead to one correction.
pub type Corrections { found: Map<(Place, Excused), List<Place>> = Map() }

pub fn Corrections.new() -> Corrections { Corrections {} }

// Returns the places at which a correction replaced the file. There may be several if it was
// renamed.
pub fn Corrections.after(
  edit self,
  history: History,
  reruns: Reruns,
  start: Place,
  excused: Excused,
) -> List<Place> {
  var waiting: List<Place> = [start], comes_from = Map<Place, List<Place>>()
  var news = List<(Place, Place)>()  // Each is a place, and a correction that lies beyond it.
  while waiting.pop() is some(place) {
    if @found.get((place, excused)) is some(known) {
      for earlier in comes_from.get(place) else [] {
        for corrected in known { news.push((earlier, corrected)) }
      }

      continue
    }

    @found[(place, excused)] = []
    next = history.successor_at(place.path, place.version) else continue
    if not is_excused(history, reruns, place, next, excused) {
      news.push((place, place))
      continue
    }

    for further in places_since(history, next, place.path) {
      comes_from.get_or_insert(further, []).push(place)
      waiting.push(further)
    }
  }

  while news.pop() is some((place, corrected)) {
    if @found[(place, excused)].has(corrected) { continue }
    @found[(place, excused)].push(corrected)
    for earlier in comes_from.get(place) else [] { news.push((earlier, corrected)) }
  }

  copy @found[(start, excused)]
}

// Where a version has been since it first came to a path.
fn places_since(history: History, id: VersionId, path: Str) -> List<Place> {
  version = history.versions[id]
  earlier_renames = if version.arrival_at(path) is some(position) { position + 1 } else { 0 }
  version.names_since(path, earlier_renames).map(name => Place { version: id, path: name })
    + places_after_gap_renames(history, id)
}

// Where a version's file seems to have been since it was renamed in a gap.
pub fn places_after_gap_renames(history: History, id: VersionId) -> List<Place> {
  var places = List<Place>(), last = id
  while history.versions[last].after_gap_rename is some(renamed) {
    version = history.versions[renamed]
    for path in version.names_since(version.first_path(), 0) {
      places.push(Place { version: renamed, path })
    }

    last = renamed
  }

  places
}

fn is_excused(
  history: History,
  reruns: Reruns,
  place: Place,
  next: VersionId,
  excused: Excused,
) -> Bool {
  version = history.versions[next]
  var authors =
    history.makers(next).filter(run => not history.runs[run].ended_before(version.last_write))

  // Renaming a file over it by hand is a correction, unless it was made from the one that it
  // replaces.
  if version.arrival_at(place.path) is some(position) {
    renamers = version.renames[position].running[..]
    if excused is :any_run and not renamers.is_empty() { return true }
    authors.retain(run => renamers.has(run) or history.versions[place.version].readers.has(run))
  }

  match excused {
    :any_run => not authors.is_empty()
    :runs_of(tool) => authors.any(run => reruns.tool(run) == tool)
  }
}
