// Turns a launch's options into declarations. The launcher does this itself, so that a large folder
// or a slow disk doesn't hold up sampling.
import io
import system
import tasks
import ./declarations { Declarations, DeclaredInput }
import ./home { Home }
import ./listings
import ./stamps { Stamp }

// The PATHs as they were typed.
pub data Given { inputs: List<Text> }

pub fn declare(home: Home, folder: Str, given: Given) -> Declarations {
  home_path = io.real_path(home.folder)
  inputs = given.inputs.map(path => {
    var listing = listings.list(folder, path, home_path)
    if listing.is_own_name() and not can_open(listing.files[0].name) {
      listing.unreadable.push(listing.files[0].name)
    }

    DeclaredInput { given: path, listing }
  })

  for input in inputs {
    for file in input.listing.files { wait_until_reliable(file.stamp) }
  }

  Declarations { inputs }
}

// A file may have no watch on it, and then a change after the launch has to give another stamp.
fn wait_until_reliable(stamp: Stamp) {
  while not stamp.is_reliable(Clock.now()) and tasks.sleep(2ms) is :woke {}
}

fn can_open(name: Str) -> Bool {
  _ = io.open(system.any_path(name)) catch _ { return false }
  true
}
