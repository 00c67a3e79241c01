// Absolute paths, as the history keeps them.

pub fn join(folder: Str, name: Str) -> Text { "{folder.trim_suffix("/")}/{name}" }

pub fn parent(path: Str) -> Str {
  (folder, _) = path.cut_last('/')
  if folder.is_empty() { "/" } else { folder }
}

pub fn last_part(path: Str) -> Str { path.cut_last('/').1 else path }

// Where a name leads from a folder whose path has no links. After a part that may be a link, `..`
// stays.
pub fn resolve(folder: Str, name: Str) -> Text {
  var path = Text(folder), is_real = true
  for part in name.split('/') {
    if part is "" | "." { continue }
    is_real = is_real and part == ".."
    path = if is_real { Text(parent(path)) } else { join(path, part) }
  }

  path
}

// The part of `path` that's below `folder`, or none if it isn't below it.
pub fn below(path: Str, folder: Str) -> Str? {
  (try path.strip_prefix(folder.trim_suffix("/"))).strip_prefix("/")
}

// A name that leads to `path` from a folder whose path has no links.
pub fn relative(path: Str, folder: Str) -> Text {
  var shared = folder, parts = List<Str>()
  while not is_within(path, shared) {
    shared = parent(shared)
    parts.push("..")
  }

  if path != shared and below(path, shared) is some(rest) { parts.push(rest) }
  if parts.is_empty() { "." } else { parts.join("/") }
}

pub fn is_within(path: Str, folder: Str) -> Bool {
  path == folder or below(path, folder) is not none
}

pub fn is_within_any(path: Str, folders: Set<Text>) -> Bool {
  if folders.is_empty() { return false }
  any_upward(path, folder => folders.has(folder))
}

// Whether a path, or one of the folders above it, passes a test.
pub fn any_upward(path: Str, passes: fn(Str) -> Bool) -> Bool {
  var folder = path
  while not passes(folder) {
    if folder == "/" { return false }
    folder = parent(folder)
  }

  true
}

expect join("/", "a") == "/a" and join("/a", "b") == "/a/b"
expect parent("/a/b") == "/a" and parent("/a") == "/"
expect resolve("/a/b", "../.././c//d") == "/c/d" and resolve("/", "/b/../c") == "/b/../c"
expect below("/a/b/c", "/a") == "b/c" and below("/a", "/") == "a"
expect relative("/a/b", "/a/c/d") == "../../b" and relative("/", "/a") == ".."
expect relative("/a", "/a") == "." and relative("/a/b", "/") == "a/b"
expect is_within("/a", "/a") and not is_within("/ab", "/a") and not is_within("/a", "/a/b")
expect is_within_any("/a/b/c", Set.of(["/a"])) and not is_within_any("/ab", Set.of(["/a"]))
