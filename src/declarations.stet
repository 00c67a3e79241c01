// What the user has said that a run reads and makes.
import ./history { RunId }
import ./listings { Covered, Listing }
import ./observations { Holder, Observation }
import ./paths
import ./patterns

pub data Declarations {
  inputs: List<DeclaredInput> = [],
  outputs: Outputs = Outputs {},
  redirected: Set<Text> = Set(),  // The real paths that its output was sent to.
  updated: Set<Text> = Set(),     // Those of the files that `--in` names and `--out` covers.
}

// A PATH as it was typed, and what it covered at launch.
pub data DeclaredInput { given: Text, listing: Listing }

// What `--out` covers, by real paths.
pub data Outputs {
  names: Set<Text> = Set(),  // Each is a file's own name or a folder's, and needn't exist yet.
  patterns: Map<Text, List<List<Text>>> = Map(),  // The parts of each, by where it starts.
}

pub fn Outputs.covers(self, path: Str) -> Bool {
  if paths.is_within_any(path, @names) { return true }
  not @patterns.is_empty() and paths.any_upward(path, start => {
    @patterns.get(start) is some(found)
      and found.any(parts => patterns.matches_path(parts, path[start.size..]))
  })
}

// Whether a write to a file during the run is taken to make it afresh.
pub fn Declarations.remakes(self, path: Str) -> Bool {
  @outputs.names.has(path) and not @updated.has(path)
}

// The files in a folder's or a pattern's listing that count as inputs.
pub fn Declarations.without_outputs(self, take listing: Listing) -> Listing {
  listing.files.retain(file => {
    not @redirected.has(file.path())
      and not @outputs.covers(file.path())
      and not (file.link is some(link) and @outputs.covers(link))
  })

  listing
}

// What makes a declared file one of a run's inputs.
pub fn reading(run: RunId, file: Covered) -> Observation {
  alias: Text? = if file.target is none { none } else { file.name }
  :read(file.path(), Holder { run, process: "", is_inherited: true, alias }, :declared)
}
