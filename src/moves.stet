// What becomes of the paths on record when a watched folder moves. A single file never "moves" in
// this sense, but is renamed.
import ./declarations { Declarations }
import ./history { Gap, Name, Read, Rename, Run, Version }
import ./listings { Listing }
import ./observations { GapCause }
import ./paths
import ./separators { around_paths }

pub data Move {
  from: Text,
  to: Text,
  parents: Size = 0,  // So many of the folders above it are gone too, and may have moved with it.
  aliases: Set<Text> = Set(),  // The other names on record for `from`, through links above it.
}

pub fn Move.takes(self, path: Str) -> Bool { paths.is_within(path, @from) }

// For a real path.
pub fn Move.path(self, path: Str) -> Text {
  claim @takes(path) or result == path

  if path == @from { return @to }
  paths.join(@to, paths.below(path, @from) else return path)
}

// For an absolute name, which may enter the folder by an alias, or by `..`, or leave it again. It
// goes a part at a time, so that a file's new name always begins with its folder's.
pub fn Move.name(self, name: Str) -> Text {
  if @aliases.is_empty() and not name.contains("/..") { return @path(name) }
  above = paths.parent(@from)
  var given = "/", before = "/", after = "/"
  for part in name.split('/').filter(part => not part.is_empty()) {
    is_leaving = part == ".." and before == @from
    given = paths.join(given, part)
    before = if @aliases.has(given) { @from } else { paths.resolve(before, part) }
    after = if is_leaving and paths.parent(@to) != above {
      before
    } else if part == ".." or before != @from {
      paths.join(after, part)
    } else if paths.below(@to, above) is some(rest) {
      paths.join(after, rest)
    } else {
      @to
    }
  }

  paths.resolve("/", after)
}

// What to type, once a working folder has moved too, for what `typed` meant there before.
pub fn Move.spelling(self, folder: Str, typed: Str) -> Text {
  name = listings.absolute(folder, typed) else return typed
  respelled(typed, @path(folder), @name(name))
}

// Spells an absolute name in a working folder, in the manner of `typed`.
fn respelled(typed: Str, here: Str, name: Str) -> Text {
  if listings.absolute(here, typed) == name { return typed }
  end = if typed.ends_with("/") or typed.ends_with("/.") { "/" } else { "" }
  relative = paths.relative(name, here)
  if typed.starts_with("/") or paths.resolve(here, relative) != name { return name + end }
  "{if typed.starts_with("./") { "./" } else { "" }}{relative}{end}"
}

// A command as it would be typed after the move.
pub fn Move.command(self, folder: Str, command: [Text]) -> List<Text> {
  here = @carried(folder)
  List.filled_by(command.size, position => {
    // A program with no slash in its name comes from PATH.
    if position == 0 and not command[0].has('/') { return command[0] }
    @with_words(command[position], word => {
      name = listings.absolute(folder, word) else return word
      respelled(word, here, if word.starts_with("/") { @name(name) } else { @carried(name) })
    })
  })
}

// Like `name`, but the parents move too. A relative name is still right if both its ends have
// moved.
fn Move.carried(self, name: Str) -> Text {
  var move = copy self
  while move.parents > 0 and not move.takes(name) {
    move = Move {
      from: paths.parent(move.from),
      to: paths.parent(move.to),
      parents: move.parents - 1,
    }
  }

  move.name(name)
}

// Replaces each word in an argument, as in `--in=a.csv` or `sh -c 'sort a.csv'`. A separator that's
// part of the old path doesn't end a word.
fn Move.with_words(self, argument: Str, respell: fn(Str) -> Text) -> Text {
  odd_parts = @from.split('/').filter(part => part.find_in(around_paths) is not none)
  var text = "", start = 0, at = 0
  while at < argument.size {
    rest = argument.bytes[at..]
    if odd_parts.filter(part => rest.starts_with(part)).map(part => part.size).max() is some(size) {
      at += size
    } else if around_paths.has(rest[0]) {
      if start < at { text.add(respell(argument[start..at])) }
      text.add(argument[at..at + 1])
      (start, at) = (at + 1, at + 1)
    } else {
      at += 1
    }
  }

  if start < at { text + respell(argument[start..]) } else { text }
}

// The new place may have a history of its own, from an earlier watch. That comes first.
pub fn Move.names(self, names: Map<Text, Name>) -> Map<Text, Name> {
  claim every path, name in names { has_versions(result, @path(path), name) }

  var moved = Map<Text, Name>()
  for path, name in names {
    edit there = moved.get_or_insert(@path(path), Name {})
    later = if @takes(path) { name } else { replace(edit there, name) }
    append_name(edit there, later)
  }

  moved
}

pub spec fn has_versions(names: Map<Text, Name>, path: Str, name: Name) -> Bool {
  names.get(path) is some(there) and every id in name.versions { there.versions.has(id) }
}

fn append_name(edit name: Name, later: Name) {
  claim name.versions == old name.versions + later.versions

  known = name.versions.size
  if known > 0 and not later.versions.is_empty() { name.seams.push(known) }
  for at in later.seams { name.seams.push(known + at) }
  name.versions.extend(later.versions)
  if later.exists { name.earlier_runs = later.earlier_runs }
  name.exists = name.exists or later.exists
}

pub fn Move.gap(self, gap: Gap) -> Gap {
  cause: GapCause = match gap.cause {
    :not_watched(folder) => :not_watched(@path(folder))
    :unreachable(folder) => :unreachable(@path(folder))
    else => gap.cause
  }

  Gap { ..gap, cause }
}

pub fn Move.apply_to_version(self, edit version: Version) {
  version.path = @path(version.path)
  version.renames = version.renames.map(rename => {
    Rename { ..rename, from: @path(rename.from), to: @path(rename.to) }
  })
}

pub fn Move.apply_to_run(self, edit run: Run) {
  edit launch = run.launch
  launch.command = @command(launch.folder, launch.command)
  @apply_to_declarations(edit launch.declared, launch.folder)
  launch.folder = @path(launch.folder)
  run.updates = Map.of_pairs(run.updates.map((path, stamp) => (@path(path), stamp)))
  run.reads = run.reads.map(read => Read {
    ..read,
    path: @path(read.path),
    given_names: read.given_names.map(name => @name(name)),
  })
}

// `folder` is where the run began, before the @
fn Move.apply_to_declarations(self, edit declared: Declarations, folder: Str) {
  for edit input in declared.inputs {
    input.given = @spelling(folder, input.given)
    @apply_to_listing(edit input.listing)
  }

  for start, found in replace(edit declared.outputs.patterns, Map()) {
    for parts in found {
      // A pattern starts above the folder if a name in the old path looks like a wildcard.
      if not @takes(start)
          and paths.below(paths.join(start, parts.join("/")), @from) is some(rest) {
        declared.outputs.patterns.get_or_insert(@to, [])
          .push(rest.split('/').map(part => Text(part)))
      } else {
        declared.outputs.patterns.get_or_insert(@path(start), []).push(parts)
      }
    }
  }

  declared.outputs.names = Set.of(declared.outputs.names.map(path => @path(path)))
  declared.redirected = Set.of(declared.redirected.map(path => @path(path)))
  declared.updated = Set.of(declared.updated.map(path => @path(path)))
}

fn Move.apply_to_listing(self, edit listing: Listing) {
  if edit listing.root is some(root) { root.path = @path(root.path) }
  listing.unreadable = listing.unreadable.map(name => @name(name))
  listing.broken_links = listing.broken_links.map(name => @name(name))
  for edit file in listing.files {
    file.name = @name(file.name)
    file.target = file.target.map(path => @path(path))
    file.link = file.link.map(path => @path(path))
  }
}
