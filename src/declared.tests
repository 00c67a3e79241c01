// What the answers say of runs with declarations.
import ./ancestry { Ancestry }
import ./declarations { Declarations, DeclaredInput }
import ./history { RunId }
import ./listings { Covered, Listing, Root }
import ./observations { Launch }
import ./staleness
import ./stories { Story, no_leader, stamp_after }

// What a file's or a folder's name covers, going by the history.
fn Story.listing(self, path: Str) -> Listing {
  Listing {
    root: Root { path, inode: 1, is_file: @history.current(path) is not none },
    files: @history.files_within(path).map(name => Covered { name, stamp: stamp_after(0) }),
  }
}

fn Story.declare(edit self, command: Str, inputs: [Str]) -> RunId {
  declared = Declarations {
    inputs: inputs.map(given => DeclaredInput { given, listing: @listing(given) }),
  }

  @note(:run_began(Launch { command: [command], folder: "/", leader: no_leader, declared }))
  run = @history.active.last() else panic("a run has just begun")
  for input in declared.inputs {
    for file in input.listing.files { @note(declarations.reading(run, file)) }
  }

  run
}

fn Story.verdict(self, path: Str) -> Text {
  match staleness.findings(Ancestry.of(@history)).get(@version(path)) {
    none => "fresh"
    some(:stale(confidence, _)) => confidence.name
    some(_) => "can't tell"
  }
}

test "a change to a declared input during the run counts, whoever made it and whatever was seen" {
  var story = Story.with_sources(["/st/a"])
  is_kept_open = each(true, false)
  if is_kept_open { story.note(:written("/st/a")) }
  run = story.declare("./both", [each("/st/a", "/st")])
  is_result_first = each(true, false)
  if is_result_first { story.save_slowly(run, "/res") }
  if each(true, false) { story.save_slowly(run, "/st/a") } else { story.save("/st/a") }
  if each(true, false) { story.read(run, "/st/a", each(:open, :named)) }
  if not is_result_first { story.save_slowly(run, "/res") }
  if each(true, false) { story.note(:removed("/st/a")) }
  if each(true, false) { story.end(run) }
  expect story.verdict("/res") == "possible"
}
