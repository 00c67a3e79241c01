// Where the paths on record are after a watched folder has moved.
import ./listings
import ./paths

pub data Move { from: Text, to: Text }

pub fn Move.takes(self, path: Str) -> Bool { paths.is_within(path, @from) }

// For a real path.
pub fn Move.path(self, path: Str) -> Text {
  if path == @from { return @to }
  paths.join(@to, paths.below(path, @from) else return path)
}

// For an absolute name, which may use `..` on its way into the folder or out of it. It goes a part
// at a time, so that a file's new name always begins with its folder's.
pub fn Move.name(self, name: Str) -> Text {
  if not name.contains("/..") { return @path(name) }
  above = paths.parent(@from)
  var before = "/", after = "/"
  for part in name.split('/').filter(part => not part.is_empty()) {
    is_leaving = part == ".." and before == @from
    before = paths.resolve(before, part)
    after = if is_leaving and paths.parent(@to) != above {
      before
    } else if part == ".." or before != @from {
      paths.join(after, part)
    } else if paths.below(@to, above) is some(rest) {
      paths.join(after, rest)
    } else {
      @to
    }
  }

  paths.resolve("/", after)
}

// What to type, once a working folder has followed the move, for what `typed` meant there before.
pub fn Move.spelling(self, folder: Str, typed: Str) -> Text {
  name = @name(listings.absolute(folder, typed) else return typed)
  here = @path(folder)
  if listings.absolute(here, typed) == name { return typed }
  end = if typed.ends_with("/") or typed.ends_with("/.") { "/" } else { "" }
  relative = paths.relative(name, here)
  if typed.starts_with("/") or paths.resolve(here, relative) != name { return name + end }
  "{if typed.starts_with("./") { "./" } else { "" }}{relative}{end}"
}
