// Where the paths on record are after a watched folder has moved.
import ./listings
import ./paths

pub data Move {
  from: Text,
  to: Text,
  parents: Size = 0,  // So many of the folders above it are gone too, and may have moved with it.
  aliases: Set<Text> = Set(),  // The other names on record for `from`, through links above it.
}

pub fn Move.takes(self, path: Str) -> Bool { paths.is_within(path, @from) }

// For a real path.
pub fn Move.path(self, path: Str) -> Text {
  claim @takes(path) or result == path

  if path == @from { return @to }
  paths.join(@to, paths.below(path, @from) else return path)
}

// For an absolute name, which may enter the folder by an alias, or by `..`, or leave it again. It
// goes a part at a time, so that a file's new name always begins with its folder's.
pub fn Move.name(self, name: Str) -> Text {
  if @aliases.is_empty() and not name.contains("/..") { return @path(name) }
  above = paths.parent(@from)
  var given = "/", before = "/", after = "/"
  for part in name.split('/').filter(part => not part.is_empty()) {
    is_leaving = part == ".." and before == @from
    given = paths.join(given, part)
    before = if @aliases.has(given) { @from } else { paths.resolve(before, part) }
    after = if is_leaving and paths.parent(@to) != above {
      before
    } else if part == ".." or before != @from {
      paths.join(after, part)
    } else if paths.below(@to, above) is some(rest) {
      paths.join(after, rest)
    } else {
      @to
    }
  }

  paths.resolve("/", after)
}

// What to type, once a working folder has followed the move, for what `typed` meant there before.
pub fn Move.spelling(self, folder: Str, typed: Str) -> Text {
  name = listings.absolute(folder, typed) else return typed
  respelled(typed, @path(folder), @name(name))
}

// Spells an absolute name in a working folder, in the manner of `typed`.
fn respelled(typed: Str, here: Str, name: Str) -> Text {
  if listings.absolute(here, typed) == name { return typed }
  end = if typed.ends_with("/") or typed.ends_with("/.") { "/" } else { "" }
  relative = paths.relative(name, here)
  if typed.starts_with("/") or paths.resolve(here, relative) != name { return name + end }
  "{if typed.starts_with("./") { "./" } else { "" }}{relative}{end}"
}

// A command as it would be typed after the move.
pub fn Move.command(self, folder: Str, command: [Text]) -> List<Text> {
  here = @carried(folder)
  List.filled_by(command.size, position => {
    // A program with no slash in its name comes from PATH.
    if position == 0 and not command[0].has('/') { return command[0] }
    @with_words(command[position], word => {
      name = listings.absolute(folder, word) else return word
      respelled(word, here, if word.starts_with("/") { @name(name) } else { @carried(name) })
    })
  })
}

// Like `name`, but the parents move too. A relative name is still right if both its ends have
// moved.
fn Move.carried(self, name: Str) -> Text {
  var move = copy self
  while move.parents > 0 and not move.takes(name) {
    move = Move {
      from: paths.parent(move.from),
      to: paths.parent(move.to),
      parents: move.parents - 1,
    }
  }

  move.name(name)
}

const separators = ascii_set(" \t\n;|&()<>'\"`=,")

// Replaces each word in an argument, as in `--in=a.csv` or `sh -c 'sort a.csv'`. A separator that's
// part of the old path doesn't end a word.
fn Move.with_words(self, argument: Str, respell: fn(Str) -> Text) -> Text {
  odd_parts = @from.split('/').filter(part => part.find_in(separators) is not none)
  var text = "", start = 0, at = 0
  while at < argument.size {
    rest = argument.bytes[at..]
    if odd_parts.filter(part => rest.starts_with(part)).map(part => part.size).max() is some(size) {
      at += size
    } else if separators.has(rest[0]) {
      if start < at { text.add(respell(argument[start..at])) }
      text.add(argument[at..at + 1])
      (start, at) = (at + 1, at + 1)
    } else {
      at += 1
    }
  }

  if start < at { text + respell(argument[start..]) } else { text }
}
