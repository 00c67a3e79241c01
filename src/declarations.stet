// What the user has said that a run reads and makes.
import ./history { RunId }
import ./listings { Covered, Listing }
import ./observations { Holder, Observation }

pub data Declarations { inputs: List<DeclaredInput> = [] }

// A PATH as it was typed, and what it covered at launch.
pub data DeclaredInput { given: Text, listing: Listing }

// What makes a declared file one of a run's inputs.
pub fn reading(run: RunId, file: Covered) -> Observation {
  alias: Text? = if file.target is none { none } else { file.name }
  :read(file.path(), Holder { run, process: "", is_inherited: true, alias }, :declared)
}
