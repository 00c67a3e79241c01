// What a question looks up on the disk, since no event tells of it. Unlike the history, this only
// holds for the moment of asking.
import ./history { History }
import ./listings { Listing }
import ./moves { Move }
import ./paths
import ./stamps { Stamp }

// Where a name leads, with its links followed.
pub data Destination { path: Text, stamp: Stamp }

pub data Lookups {
  destinations: Map<Text, Destination> = Map(),  // By an input's name.
  listings: Map<(Text, Text), Listing> = Map(),  // By a run's folder and a declared PATH.
  folders: List<Text> = [],                      // Those that should be watched.
  unreachable: List<Text> = [],                  // Those that can't be.
}

// `follow` takes a name and the moves since it was first given, and returns none if it leads to
// nothing. `list` takes the folder that a run began in, and a PATH.
pub fn Lookups.of(
  history: History,
  unreachable: [Text],
  follow: fn(Str, [Move]) -> Destination?,
  list: fn(Str, Str) -> Listing,
) -> Lookups {
  Lookups {
    destinations: follow_names(history, follow),
    listings: list_declared(history, list),
    folders: history.folders,
    unreachable: copy unreachable,
  }
}

pub fn Lookups.is_watched(self, path: Str) -> Bool {
  @folders.any(folder => paths.is_within(path, folder))
    and not @unreachable.any(folder => paths.is_within(path, folder))
}

// Links aren't watched, as they can be anywhere.
fn follow_names(
  history: History,
  follow: fn(Str, [Move]) -> Destination?,
) -> Map<Text, Destination> {
  var names = Map<Text, Size>()
  for run in history.runs {
    for read in run.reads {
      for name in read.names() { _ = names.get_or_insert(name, run.earlier_moves) }
    }
  }

  var destinations = Map<Text, Destination>()
  for name, earlier_moves in names {
    // A path that has a file on record has no link in it.
    if history.current(name) is some(id) and history.versions[id].stamp is some(stamp) {
      destinations[name] = Destination { path: name, stamp }
    } else if follow(name, history.moves[earlier_moves..]) is some(destination) {
      destinations[name] = destination
    }
  }

  destinations
}

fn list_declared(history: History, list: fn(Str, Str) -> Listing) -> Map<(Text, Text), Listing> {
  var found = Map<(Text, Text), Listing>()
  for run in history.runs {
    for input in run.launch.declared.inputs {
      key = (run.launch.folder, input.given)
      if not found.has(key) { found[key] = list(key.0, key.1) }
    }
  }

  found
}
