// What the answers say of runs with declarations.
import ./ancestry { Ancestry }
import ./declarations { Declarations, DeclaredInput, Outputs }
import ./history { RunId }
import ./listings { Covered, Listing, Root }
import ./observations { Holder, Launch }
import ./staleness
import ./stories { Story, no_leader, stamp_after }

// What a file's or a folder's name covers, going by the history.
fn Story.listing(self, path: Str) -> Listing {
  Listing {
    root: Root { path, inode: 1, is_file: @history.current(path) is not none },
    files: @history.files_within(path).map(name => Covered { name, stamp: stamp_after(0) }),
  }
}

fn Story.declare(edit self, command: Str, inputs: [Str], outputs: [Str] = []) -> RunId {
  made = Outputs { names: Set.of(outputs.map(path => Text(path))) }
  declared = Declarations {
    outputs: made,
    updated: Set.of(inputs.filter(path => made.covers(path)).map(path => Text(path))),
    inputs: inputs.map(given => DeclaredInput { given, listing: @listing(given) }),
  }

  @note(:run_began(Launch { command: [command], folder: "/", leader: no_leader, declared }))
  run = @history.active.last() else panic("a run has just begun")
  for input in declared.inputs {
    for file in input.listing.files { @note(declarations.reading(run, file)) }
  }

  run
}

// A whole run, whose write is too quick to be sampled.
fn Story.make_total(edit self, command: Str, inputs: [Str], outputs: [Str]) {
  run = @declare(command, inputs, outputs)
  @save("/out/total")
  @end(run)
}

fn with_stale_total() -> Story {
  var story = Story.with_sources(["/st/a", "/st/b"])
  story.make_total("./agg", ["/st/a"], ["/out"])
  story.save("/st/a")
  story
}

fn Story.verdict(self, path: Str) -> Text {
  match staleness.findings(Ancestry.of(@history)).get(@version(path)) {
    none => "fresh"
    some(:stale(confidence, _)) => confidence.name
    some(_) => "can't tell"
  }
}

test "a change to a declared input during the run counts, whoever made it and whatever was seen" {
  var story = Story.with_sources(["/st/a"])
  is_kept_open = each(true, false)
  if is_kept_open { story.note(:written("/st/a")) }
  run = story.declare("./both", [each("/st/a", "/st")])
  is_result_first = each(true, false)
  if is_result_first { story.save_slowly(run, "/res") }
  if each(true, false) { story.save_slowly(run, "/st/a") } else { story.save("/st/a") }
  if each(true, false) { story.read(run, "/st/a", each(:open, :named)) }
  if not is_result_first { story.save_slowly(run, "/res") }
  if each(true, false) { story.note(:removed("/st/a")) }
  if each(true, false) { story.end(run) }
  expect story.verdict("/res") == "possible"
}

test "an output that has its own name is made afresh, unless something says otherwise" {
  var story = with_stale_total()
  other = story.begin("bystander")
  (sign, expected) = each(
    ("none", "fresh"),
    ("named", "fresh"),
    ("seen writing", "fresh"),
    ("read", "possible"),
    ("updated", "possible"),
    ("appended", "seen"),
    ("another writer", "possible"),
    ("only its folder", "possible"),
  )

  input = if sign == "updated" { "/out/total" } else { "/st/a" }
  run = story.declare(
    "./new",
    [input],
    [if sign == "only its folder" { "/out" } else { "/out/total" }],
  )
  match sign {
    "named" => story.read(run, "/out/total", :named)
    "read" => story.read(run, "/out/total")
    "seen writing" => story.hold(run, "/out/total")
    "appended" =>
      story.note(:held_for_writing("/out/total", Holder { run, process: "", appends: true }))
    "another writer" => story.hold(other, "/out/total")
    else => {}
  }

  story.save("/out/total")
  expect story.verdict("/out/total") == expected
}

test "a declaration clears a change in a gap only if its run began afterward" {
  var story = Story.with_sources(["/out/total"])
  _ = story.begin("bystander")
  is_across = each(true, false)
  if is_across { _ = story.declare("./agg", [], ["/out/total"]) }
  story.note(:gap(:stopped))
  story.note(:found("/out/total", stamp_after(1)))
  if not is_across { _ = story.declare("./agg", [], ["/out/total"]) }
  story.save("/out/total")
  expect story.verdict("/out/total") == if is_across { "can't tell" } else { "fresh" }
}

test "a command with other declared inputs doesn't replace what it wrote under a folder" {
  var story = with_stale_total()
  (input, expected) = each(("/st/a", "fresh"), ("/st", "fresh"), ("/st/b", "possible"))
  story.make_total("./agg", [input], ["/out"])
  expect story.verdict("/out/total") == expected
}

test "an update leaves the run's results fresh, until something else changes the file" {
  var story = Story.with_sources(["/out/total"])
  if each(true, false) { story.note(:written("/out/total")) }
  for report in ["/first", "/second"] {
    run = story.declare("./fix", ["/out/total"], [each("/out/total", "/out")])
    for _ in 0..each(1..3) { story.save_slowly(run, "/out/total") }
    story.save_slowly(run, report)
    story.end(run)
  }

  results = ["/first", "/second", "/out/total"]
  expect results.all(path => story.verdict(path) == "fresh")
  story.save("/out/total")
  expect results.map(path => story.verdict(path)) == ["seen", "seen", "fresh"]
}
