// A shell's patterns, taken a part at a time. The parts are what's between the slashes.
import glob
import system

const as_in_a_shell = glob.Options { literal_leading_dot: true, max_pattern_bytes: system.no_limit }
const wildcards = ascii_set("*?[")

pub fn has_wildcard(part: Str) -> Bool { part.find_in(wildcards) is not none }

// A shell leaves a pattern as it is if it's malformed or matches nothing, so each matches itself.
pub fn matches(part: Str, name: Str) -> Bool {
  part == name or (glob.fnmatch(part, name, as_in_a_shell) catch _ { false })
}

pub fn matches_path(parts: [Text], relative: Str) -> Bool {
  names = relative.split('/').filter(name => not name.is_empty())
  names.size == parts.size and every at, name in names { matches(parts[at], name) }
}

expect matches_path(["*", "a"], "b/a") and not matches_path(["*"], "b/a") and matches_path([], "")
expect matches("*.csv", "a.csv") and not matches("*.csv", ".a.csv") and matches(".*", ".a")
expect matches("?[a-c]", "éb") and not matches("[!a]", "a") and not matches("[^a]", "a")
expect matches("a[1]", "a[1]") and matches("a[1]", "a1") and matches("a[*", "a[b")
expect not matches(`{a,b}*`, "a") and not matches("[[:odd:]]", "o")
