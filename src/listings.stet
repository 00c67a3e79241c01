// Finds the files that a declared PATH covers on the disk.
import file_details
import io
import system
import unix { Metadata }
import ./paths
import ./patterns
import ./stamps { Stamp }

pub data Listing {
  root: Root? = none,
  files: List<Covered> = [],
  unreadable: List<Text> = [],  // The names that couldn't be examined or looked into.
  broken_links: List<Text> = [],
}

// What a PATH leads to, or for a pattern, what its parts before the first wildcard lead to.
pub data Root { path: Text, inode: Int, is_file: Bool }

// A name is absolute, but may go through links. If it does, `target` is its real path.
pub data Covered {
  name: Text,
  target: Text? = none,
  link: Text? = none,  // If it was found in a folder as a link, where that link is.
  stamp: Stamp,
  standing: Standing = :recorded,
}

// Whether the history has the version that a file had at launch. The recorder fills this in.
pub type Standing =
  | recorded
  | outside  // It isn't in a watched folder.
  | missed   // It had changed again by the time that the recorder heard of the run.

pub fn Covered.path(self) -> Str { @target else @name }

// Whether the PATH was a file's own name, and not a folder or a pattern.
pub fn Listing.is_own_name(self) -> Bool { @root is some(root) and root.is_file }

// `folder` is the real path that `given` is relative to, or is empty if there was none. `home` is
// the recorder's own folder, which is left out.
pub fn list(folder: Str, given: Str, home: Str) -> Listing {
  (name, parts) = split(folder, given) else return Listing {}
  var search = Search { home }
  if search.follow(name) is some((path, file)) {
    is_file = file.kind is :file and parts.is_empty()
    search.listing.root = Root { path, inode: file.inode, is_file }
    search.visit(name, path, file, if parts.is_empty() { none } else { parts[..] })
  }

  take search.listing
}

// Where a pattern's files are or will be: real paths, each with the parts to match below it.
// There's one for where it starts, and more if it goes through links. A PATH that's no pattern has
// none.
pub fn branches(folder: Str, given: Str, home: Str) -> List<(Text, List<Text>)> {
  (name, parts) = split(folder, given) else return []
  if parts.is_empty() { return [] }
  var search = Search { home, branches: [(landing(name), parts)] }
  if search.follow(name) is some((path, file)) { search.visit(name, path, file, parts[..]) }
  take search.branches
}

// The real path that a file would get if it were written under a name, once its folders are made.
// allow(may-not-terminate): it follows the links that the system did, and a loop isn't `missing`.
pub fn landing(name: Str) -> Text {
  io.real_path(system.any_path(name)) catch e {
    if e.reason != :missing { return name }
    place = own_place(name)
    link = file_details.link_target(system.any_path(place)) catch _ { return place }
    landing(absolute(paths.parent(place), system.decode_file_name(link)) else place)
  }
}

// The same if it were renamed there, which replaces a link and doesn't follow it.
pub fn own_place(name: Str) -> Text {
  paths.join(landing(paths.parent(name)), name.cut_last('/').1 else panic("the name is absolute"))
}

pub fn absolute(folder: Str, given: Str) -> Text? {
  start = if given.starts_with("/") { "/" } else { folder }
  if start.is_empty() { none } else { paths.resolve(start, given) }
}

// An absolute name with no wildcards, and the parts of a pattern that come after it.
fn split(folder: Str, given: Str) -> (Text, List<Text>)? {
  whole = try absolute(folder, given)
  start = if given.starts_with("/") { "/" } else { folder }
  var parts = given.split('/').filter(part => part is not "" | ".").map(part => Text(part))
  first = parts.find_where(part => patterns.has_wildcard(part)) else return (whole, [])
  if (examine(whole) catch _ { none }) is not none { return (whole, []) }
  if given.ends_with("/") or given.ends_with("/.") { parts.push(".") }  // Only a folder has this.
  (paths.resolve(start, parts[..first].join("/")), copy parts[first..])
}

type Search { home: Text, listing: Listing = Listing {}, branches: List<(Text, List<Text>)> = [] }

// `pattern` is what's left to match, or none if all that's there is wanted.
// allow(may-not-terminate): each step uses up a part of the pattern, or enters a real subfolder.
fn Search.visit(
  edit self,
  name: Str,
  path: Str,
  file: Metadata,
  pattern: [Text]?,
  link: Str? = none,
) {
  is_matched = pattern is some(parts) and parts.is_empty()
  if file.kind is :file and (pattern is none or is_matched) {
    target: Text? = if path == name { none } else { path }
    @listing.files.push(Covered { name, target, link, stamp: Stamp.of(file) })
  }

  if file.kind != :folder or is_matched or path == @home { return }
  entries = entries_to_try(path, pattern) catch e {
    if e.reason != :missing { @listing.unreadable.push(name) }
    return
  }

  for entry in entries {
    rest: [Text]? = if pattern is some(parts) { parts[1..] } else { none }
    inner_name = if entry == "." { Text(name) } else { paths.join(name, entry) }
    inner_path = paths.resolve(path, entry)
    if entry == ".." { @add_branch(inner_path, rest) }
    @visit_entry(inner_name, inner_path, rest)
  }
}

fn Search.visit_entry(edit self, name: Str, path: Str, pattern: [Text]?) {
  found = examine(path) catch _ { return @listing.unreadable.push(name) }
  file = found else return
  if file.kind != :link { return @visit(name, path, file, pattern) }
  (target, linked) = @follow(name) else return @listing.broken_links.push(name)
  @add_branch(target, pattern)

  // A link to a folder that no part of the PATH asked for may lead anywhere, even back up.
  if linked.kind is :file or pattern is not none {
    @visit(name, target, linked, pattern, link: path)
  }
}

fn Search.add_branch(edit self, path: Str, pattern: [Text]?) {
  if pattern is some(parts) { @branches.push((path, copy parts)) }
}

// The real path that a name leads to, and what's there.
fn Search.follow(edit self, name: Str) -> (Text, Metadata)? {
  {
    path = io.real_path(system.any_path(name))
    (path, try examine(path))
  } catch e {
    if e.reason is not :missing | :not_folder | :invalid { @listing.unreadable.push(name) }
    none
  }
}

fn entries_to_try(folder: Str, pattern: [Text]?) -> List<Text> {
  if pattern is some([part, ..]) and not patterns.has_wildcard(part) { return [part] }
  io.list_names(system.any_path(folder)).filter(entry => match pattern {
    some(parts) => patterns.matches(parts[0], entry)
    none => entry != ".git"
  })
}

fn examine(path: Str) -> Metadata? { file_details.metadata(system.any_path(path), follow: false) }
