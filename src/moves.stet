// Where the paths on record are after a watched folder has moved.
import ./paths

pub data Move { from: Text, to: Text }

pub fn Move.takes(self, path: Str) -> Bool { paths.is_within(path, @from) }

// For a real path.
pub fn Move.path(self, path: Str) -> Text {
  if path == @from { return @to }
  paths.join(@to, paths.below(path, @from) else return path)
}
