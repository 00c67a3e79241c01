// Turns a launch's options into declarations. The launcher does this itself, so that a large folder
// or a slow disk doesn't hold up sampling.
import io
import system
import tasks
import unix { Process }
import ./declarations { Declarations, DeclaredInput, Outputs }
import ./home { Home }
import ./listings
import ./procfs
import ./stamps { Stamp }

// The PATHs as they were typed.
pub data Given { inputs: List<Text>, outputs: List<Text> }

pub fn declare(home: Home, folder: Str, given: Given) -> Declarations {
  if given.inputs.is_empty() and given.outputs.is_empty() { return Declarations {} }
  home_path = io.real_path(home.folder)
  var declared = Declarations {
    outputs: outputs_at(folder, given.outputs, home_path),
    redirected: redirected_outputs(),
  }

  for path in given.inputs {
    var listing = listings.list(folder, path, home_path)
    if listing.is_own_name() {
      file = listing.files[0]
      if declared.outputs.covers(file.path()) { declared.updated.add(file.path()) }
      if not can_open(file.name) { listing.unreadable.push(file.name) }
    } else {
      listing = declared.without_outputs(listing)
    }

    for file in listing.files { wait_until_reliable(file.stamp) }
    declared.inputs.push(DeclaredInput { given: path, listing })
  }

  declared
}

fn outputs_at(folder: Str, given: [Text], home: Str) -> Outputs {
  var outputs = Outputs {}
  for path in given {
    name = listings.absolute(folder, path) else continue
    outputs.names.extend([listings.landing(name), listings.own_place(name)])
    for (start, parts) in listings.branches(folder, path, home) {
      outputs.patterns.get_or_insert(start, []).push_unique(parts)
    }
  }

  outputs
}

// The files that the command will begin with open, for writing only or as its standard streams.
fn redirected_outputs() -> Set<Text> {
  pid = Process.pid()
  Set.of(procfs.open_files(pid).by_descriptor.filter_map(((descriptor, file)) => {
    mode = try procfs.open_mode(pid, descriptor, file.inode)
    if file.kind != :file or not mode.writes or (mode.reads and descriptor is not 1 | 2) {
      return none
    }

    procfs.opened_path(pid, descriptor)
  }))
}

// A file may have no watch on it, and then a change after the launch has to give another stamp.
fn wait_until_reliable(stamp: Stamp) {
  while not stamp.is_reliable(Clock.now()) and tasks.sleep(2ms) is :woke {}
}

fn can_open(name: Str) -> Bool {
  _ = io.open(system.any_path(name)) catch _ { return false }
  true
}
