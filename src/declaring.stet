// Turns a launch's options into declarations. The launcher does this itself, so that a large folder
// or a slow disk doesn't hold up sampling.
import io
import ./declarations { Declarations, DeclaredInput }
import ./home { Home }
import ./listings

// The PATHs as they were typed.
pub data Given { inputs: List<Text> }

pub fn declare(home: Home, folder: Str, given: Given) -> Declarations {
  home_path = io.real_path(home.folder)
  inputs = given.inputs.map(path => {
    DeclaredInput { given: path, listing: listings.list(folder, path, home_path) }
  })

  Declarations { inputs }
}
