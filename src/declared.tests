// What the answers say of runs with declarations.
import random
import ./declarations { Declarations, DeclaredInput, Outputs }
import ./history { RunId }
import ./listings { Covered, Listing, Root }
import ./lookups { Lookups }
import ./observations { Holder, Launch }
import ./stories { Story, no_leader, stamp_after }

// What a file's or a folder's name covers, going by the history.
fn Story.listing(self, path: Str) -> Listing {
  Listing {
    root: Root { path, inode: 1, is_file: @history.current(path) is not none },
    files: @history.files_within(path).map(name => Covered { name, stamp: stamp_after(0) }),
  }
}

fn Story.declare(edit self, command: Str, inputs: [Str], outputs: [Str] = []) -> RunId {
  made = Outputs { names: Set.of(outputs.map(path => Text(path))) }
  declared = Declarations {
    outputs: made,
    updated: Set.of(inputs.filter(path => made.covers(path)).map(path => Text(path))),
    inputs: inputs.map(given => DeclaredInput { given, listing: @listing(given) }),
  }

  @note(:run_began(Launch { command: [command], folder: "/", leader: no_leader, declared }))
  run = @history.active.last() else panic("a run has just begun")
  for input in declared.inputs {
    for file in input.listing.files { @note(declarations.reading(run, file)) }
  }

  run
}

// A whole run, whose write is too quick to be sampled.
fn Story.make_total(edit self, command: Str, inputs: [Str], outputs: [Str]) {
  run = @declare(command, inputs, outputs)
  @save("/out/total")
  @end(run)
}

fn with_stale_total() -> Story {
  var story = Story.with_sources(["/st/a", "/st/b"])
  story.make_total("./agg", ["/st/a"], ["/out"])
  story.save("/st/a")
  story
}

fn Story.verdict(self, path: Str) -> Text {
  match @findings().get(@version(path)) {
    none => "fresh"
    some(:stale(confidence, _)) => confidence.name
    some(_) => "can't tell"
  }
}

test "a change to a declared input during the run counts, whoever made it and whatever was seen" {
  var story = Story.with_sources(["/st/a"])
  is_kept_open = each(true, false)
  if is_kept_open { story.note(:written("/st/a")) }
  run = story.declare("./both", [each("/st/a", "/st")])
  is_result_first = each(true, false)
  if is_result_first { story.save_slowly(run, "/res") }
  if each(true, false) { story.save_slowly(run, "/st/a") } else { story.save("/st/a") }
  if each(true, false) { story.read(run, "/st/a", each(:open, :named)) }
  if not is_result_first { story.save_slowly(run, "/res") }
  if each(true, false) { story.note(:removed("/st/a")) }
  if each(true, false) { story.end(run) }
  expect story.verdict("/res") == "possible"
}

test "an output that has its own name is made afresh, unless something says otherwise" {
  var story = with_stale_total()
  other = story.begin("bystander")
  (sign, expected) = each(
    ("none", "fresh"),
    ("named", "fresh"),
    ("seen writing", "fresh"),
    ("read", "possible"),
    ("updated", "possible"),
    ("appended", "seen"),
    ("another writer", "possible"),
    ("only its folder", "possible"),
  )

  input = if sign == "updated" { "/out/total" } else { "/st/a" }
  run = story.declare(
    "./new",
    [input],
    [if sign == "only its folder" { "/out" } else { "/out/total" }],
  )
  match sign {
    "named" => story.read(run, "/out/total", :named)
    "read" => story.read(run, "/out/total")
    "seen writing" => story.hold(run, "/out/total")
    "appended" =>
      story.note(:held_for_writing("/out/total", Holder { run, process: "", appends: true }))
    "another writer" => story.hold(other, "/out/total")
    else => {}
  }

  story.save("/out/total")
  expect story.verdict("/out/total") == expected
}

test "a declaration clears a change in a gap only if its run began afterward" {
  var story = Story.with_sources(["/out/total"])
  _ = story.begin("bystander")
  is_across = each(true, false)
  if is_across { _ = story.declare("./agg", [], ["/out/total"]) }
  story.note(:gap(:stopped))
  story.note(:found("/out/total", stamp_after(1)))
  if not is_across { _ = story.declare("./agg", [], ["/out/total"]) }
  story.save("/out/total")
  expect story.verdict("/out/total") == if is_across { "can't tell" } else { "fresh" }
}

test "a command with other declared inputs doesn't replace what it wrote under a folder" {
  var story = with_stale_total()
  (input, expected) = each(("/st/a", "fresh"), ("/st", "fresh"), ("/st/b", "possible"))
  story.make_total("./agg", [input], ["/out"])
  expect story.verdict("/out/total") == expected
}

test "an update leaves the run's results fresh, until something else changes the file" {
  var story = Story.with_sources(["/out/total"])
  if each(true, false) { story.note(:written("/out/total")) }
  for report in ["/first", "/second"] {
    run = story.declare("./fix", ["/out/total"], [each("/out/total", "/out")])
    for _ in 0..each(1..3) { story.save_slowly(run, "/out/total") }
    story.save_slowly(run, report)
    story.end(run)
  }

  results = ["/first", "/second", "/out/total"]
  expect results.all(path => story.verdict(path) == "fresh")
  story.save("/out/total")
  expect results.map(path => story.verdict(path)) == ["seen", "seen", "fresh"]
}

test "two scripts can update the same files in turn" {
  files: List<Str> = ["/db", "/index"]
  var story = Story.with_sources(files)
  for command in ["./load", "./fix"] {
    run = story.declare(command, files, files)
    for path in files { story.save(path) }
    story.end(run)
  }

  expect files.all(path => story.verdict(path) == "fresh")
}

table Step {
  correct
  withdraw
  put_back
  remove
  aggregate
  update
  plot
  touch
  declare_only
  overlap
}

fn busy_steps(seed: u32) -> List<(Step, Int)> {
  var rng = random.new(seed)
  List.filled_by(rng.below(30), _ => (Step.all[rng.below(Step.all.size)], rng.below(3)))
}

// Each file's contents are known by the step that wrote them.
data Truth {
  stations: Map<Int, Int> = Map(),
  withdrawn: Map<Int, Int> = Map(),
  total: Int = 0,
  totaled: Map<Int, Int> = Map(),
  plotted: Int = 0,
}

test "a result is listed just if the declared folder isn't as it was when that was made" (
  seed: u32,
) {
  var story = Story.with_sources([]), truth = Truth {}
  output = each("/out/total", "/out")
  first_steps: List<(Step, Int)> = [(:correct, 0), (:aggregate, 0), (:plot, 0)]
  for time, (step, station) in first_steps + busy_steps(seed) {
    (path, aside) = ("/st/{station}", "/aside/{station}")
    match step {
      :correct => {
        story.save(path)
        truth.stations[station] = time
      }
      :withdraw => if truth.stations.swap_remove(station) is some(contents) {
        story.note(:renamed(path, aside))
        truth.withdrawn[station] = contents
      }
      :put_back => if truth.withdrawn.swap_remove(station) is some(contents) {
        story.note(:renamed(aside, path))
        truth.stations[station] = contents
      }
      :remove => {
        story.note(:removed(path))
        truth.stations.swap_remove(station)
      }
      :aggregate => {
        story.make_total("./agg", ["/st"], [output])
        truth.totaled = truth.stations
      }
      :update => story.make_total("./fix", ["/out/total"], [output])
      :plot => {
        run = story.declare("./plot{station}", ["/out/total"], ["/out/chart"])
        story.save("/out/chart")
        story.end(run)
        truth.plotted = truth.total
      }
      :touch => story.save("/out/total")
      :declare_only => story.end(story.declare("./agg", ["/st"], [output, "/out/chart"]))
      :overlap => if output != "/out" { _ = story.begin("model") }
    }

    if step is :aggregate | :update | :touch { truth.total = time }
    if time < first_steps.size { continue }
    now = Map.of(["/st", "/out/total"], given => (Text(given), story.listing(given)))
    story.lookups = Lookups.of(story.history, [], (_, _) => none, (_, given) => now[given])
    is_stale = truth.totaled != truth.stations
    expect (story.verdict("/out/total") != "fresh") == is_stale
    expect (story.verdict("/out/chart") != "fresh") == (is_stale or truth.plotted != truth.total)
  }
}
