// Decides what it means that a name for an input now leads to a path that isn't the input's.
part of inputs

// What has happened at the input's own `paths` is judged as a replacement instead.
fn Reading.names_that_lead_away(self, paths: [Text]) -> List<Text> {
  claim every name: Text {
    result.has(name) == (@read.names().has(name) and @leads_away(name, paths))
  }

  // This is asked of every read, so it avoids the copies that `Read.names` makes.
  var names = List<Text>()
  if @read.given_names.is_empty() and @leads_away(@read.path, paths) { names.push(@read.path) }
  for name in @read.given_names {
    if @leads_away(name, paths) { names.push(name) }
  }

  names
}

fn Reading.leads_away(self, name: Str, paths: [Text]) -> Bool {
  @lookups.destinations.get(name) is some(destination) and not paths.has(destination.path)
}

fn Reading.repointings(self, diverted: [Text]) -> List<Change> {
  claim every change in result {
    diverted.has(change.name)
      and change.kind is :repointed(to, _)
      and @lookups.destinations.get(change.name)?.path == to
  }

  claim every name in diverted {
    notices_name(@history, @lookups, Int(@run), @read, name, result)
  }

  var changes = List<Change>()
  for at, name in diverted {
    invariant every done in diverted[..at] {
      notices_name(@history, @lookups, Int(@run), @read, done, changes)
    }

    if @repointing(name, @lookups.destinations[name]) is some(change) { changes.push(change) }
  }

  changes
}

// Returns none if the name still leads to the input's file, or the run itself put a file over it,
// or it's only the path of a scratch file.
fn Reading.repointing(self, name: Str, destination: Destination) -> Change? {
  is_scratch = @read.was_gone_at_end and @is_only_maker()
  if is_scratch and @read.given_names.is_empty() { return none }
  versions = @history.names[@read.path].versions
  position = versions.find(@read.version) else panic("it was at that path")
  is_same_file = versions[position..].any(
    id => @history.versions[id].stamp?.has_same_contents(destination.stamp) == true
  )
  if is_same_file { return none }

  own_version = @first_made_at(destination.path)
  is_own_change = destination.path == name
    and own_version is some(id)
    and if @read.evidence is :declared {
      @read.is_updated
    } else {
      @history.versions[id].authorship.was_seen(@run)
    }

  if is_own_change { return none }
  confidence: Confidence = if own_version is none { :seen } else { :possible }
  Change { name, kind: :repointed(destination.path, own_version), confidence }
}

// Where the run put a file in the place of a link that it was given, as `sed -i` does. That's
// excused, but a later change may still be a correction.
fn Reading.links_written_over(self, diverted: [Text], repointings: [Change]) -> List<Place> {
  diverted.filter_map(name => {
    is_link = @lookups.destinations[name].path != name
    if is_link or repointings.any(change => change.name == name) { return none }
    Place { version: try @first_made_at(name), path: name }
  })
}

// The first version at a path that the run may have made.
fn Reading.first_made_at(self, path: Str) -> VersionId? {
  (try @history.names.get(path)).versions.first_where(id => @may_have_made(id))
}
