// What `stale` says of a result that's changed in place, against models of what the file holds.
import random
import ./history { RunId, VersionId }
import ./observations { Holder }
import ./stories { Story, stamp_after }
import ./worlds { File, Step, World, busy_steps }

// Begins a run, with the files that its command line names.
fn Story.launch(edit self, command: Str) -> RunId {
  run = @begin(command)
  for word in command.words() {
    @note(:read(word, Holder { run, process: "tool", is_inherited: true }, :named))
  }

  run
}

// A whole run, whose write is too quick to be sampled.
fn Story.quickly(edit self, command: Str, output: Str = "out") {
  run = @launch(command)
  @save(output)
  @end(run)
}

fn Story.change_in_gap(edit self, path: Str) {
  @note(:gap(:stopped))
  @note(:found(path, stamp_after(@history.versions.size)))
}

type Addition = by_hand | unseen | named | seen | in_a_gap

test "whatever its past, a listed result stays so when it's added to, with all that's made from it" (
  seed: u32,
  steps: List<Step>,
  additions: List<Addition>,
) {
  var story = World.after(busy_steps(seed) + steps + [:end_all]).story
  path = each(File.all).name
  if story.history.current(path) is none or not story.is_listed(path) { return }
  for addition in additions.first_items(5) {
    match addition {
      :by_hand => story.save(path)
      :unseen => story.quickly("./foot", path)
      :named => story.quickly("./stamp {path}", path)
      :seen => {
        run = story.begin("./foot")
        story.save_slowly(run, path)
        story.end(run)
      }
      :in_a_gap => story.change_in_gap(path)
    }

    story.derive([path], "derived")
    expect story.is_listed(path) and story.is_listed("derived")
  }
}

// Two of the commands have the same script, and are given different inputs.
table Command | line: Str          | input: Str {
  make        | "python3 mk.py a"  | "a"
  add_b       | "python3 add.py b" | "b"
  add_c       | "python3 add.py c" | "c"
  foot        | "python3 foot.py"  | "foot.py"
}

type Writing = unseen | seen | redirected | new_file

type Event =
  | run(Command, Writing)
  | touch
  | correct(Command)
  | remake_input(Command)  // Its input becomes a result, which `correct` then makes stale.

fn busy_events(seed: u32) -> List<Event> {
  var rng = random.new(seed)
  List.filled_by(rng.below(25), _ => {
    command = Command.all[rng.below(4)]
    match rng.below(16) {
      0..=7 => Event.run(command, Writing.all[rng.below(2)])
      8 => :run(command, Writing.all[2 + rng.below(2)])
      9 | 10 => :touch
      11 => :remake_input(command)
      else => :correct(command)
    }
  })
}

test "a file is listed just if it may hold stale contents whose command hasn't been run again" (
  seed: u32,
  events: List<Event>,
) {
  var story = Story.with_sources(Command.all.map(command => command.input))

  // Whether what each command last put in the file is stale. It's `cat` whose output is redirected.
  var held = Map<(Command, Bool), Bool>()
  var derived_inputs = Map<Command, Bool>()
  for event in busy_events(seed) + events {
    match event {
      :run(command, writing) => {
        if writing is :new_file { story.note(:removed("out")) }
        is_cat = writing is :redirected
        if is_cat { story.note(:written("out")) }
        if writing is :redirected | :new_file { held.clear() }
        run = story.launch(if is_cat { "cat {command.input}" } else { command.line })
        if writing is :seen | :redirected {
          holder = Holder { run, process: "tool", is_inherited: is_cat }
          story.note(:held_for_writing("out", holder))
        }

        story.save("out")
        story.end(run)
        held[(command, is_cat)] = derived_inputs.get(command) else false
      }
      :touch => story.save("out")
      :correct(command) => {
        is_derived = derived_inputs.has(command)
        story.save(if is_derived { "origin {command}" } else { command.input })
        if is_derived { derived_inputs[command] = true }
        for (reader, _), edit is_stale in held { is_stale = is_stale or reader == command }
      }
      :remake_input(command) => {
        story.save("origin {command}")
        story.derive(["origin {command}"], command.input)
        derived_inputs[command] = false
        for (reader, _), edit is_stale in held { is_stale = is_stale or reader == command }
      }
    }

    if story.history.current("out") is not none {
      expect story.is_listed("out") == held.any((_, is_stale) => is_stale)
    }
  }
}

test "running a pipeline again clears its result, however each step saves it" {
  var story = Story.with_sources(["raw", "fix.py"])
  make = each("python3 mk.py raw", "python3 mk.py raw out")
  second_step = each("by hand", "in a gap", "unseen", "named", "named, by a rename", "seen append")
  corrected = each("raw", "fix.py")
  for is_again in [false, true] {
    story.quickly(if is_again { "{make} --verbose" } else { make })
    expect corrected == "fix.py" or not story.is_listed("out")
    match second_step {
      "by hand" => story.save("out")
      "in a gap" => if not is_again { story.change_in_gap("out") }
      "unseen" => story.quickly("python3 fix.py")
      "named" => story.quickly("python3 fix.py out")
      "named, by a rename" => {
        run = story.launch("python3 fix.py out")
        story.save("temporary")
        story.note(:renamed("temporary", "out"))
        story.end(run)
      }
      else => {
        run = story.launch("cat fix.py")
        story.note(:held_for_writing("out", Holder { run, process: "cat", appends: true }))
        story.save("out")
        story.end(run)
      }
    }

    // Contents that were seen being appended are never taken to have been replaced.
    if is_again and second_step == "seen append" and corrected == "fix.py" { return }
    if is_again { expect not story.is_listed("out") } else { story.save(corrected) }
  }
}

test "a command that's like the one that made a result doesn't clear it by adding to it" {
  var story = Story.with_sources(["raw", "b"])
  (first, second) = each(
    ("python3 add.py raw", "python3 add.py b"),
    ("sh -c cat raw >out", "sh -c cat b >> out"),
    ("sh -c cat raw >> out", "sh -c cat raw >> out"),
  )

  story.quickly(first)
  story.save("raw")
  story.quickly(second)
  expect story.is_listed("out")
}

test "a touch doesn't clear a result for coming while its command is making another" {
  var story = Story.with_sources(["raw"])
  story.note(:written("out"))
  run = story.launch("sort raw")
  story.note(:held_for_writing("out", Holder { run, process: "sort", is_inherited: true }))
  story.save("out")
  story.end(run)
  story.save("raw")
  _ = story.launch("sort raw")
  story.save("out")
  expect story.is_listed("out")
}

test "a quick rerun clears a result unless a run that's new to the file could have written it" {
  var story = Story.with_sources(["raw"])
  is_new = each(true, false)
  if not is_new { _ = story.begin("model") }
  story.quickly("python3 mk.py raw")
  story.save("raw")
  if is_new { _ = story.begin("model") }
  story.quickly("python3 mk.py raw")
  expect story.is_listed("out") == is_new
}

test "remaking a result doesn't clear what was made from its stale contents" {
  var story = Story.with_sources(["raw"])
  story.quickly("python3 mk.py raw")
  story.save("out")
  run = story.launch("python3 fix.py out")
  for path in ["out", "report"] { story.save_slowly(run, path) }
  story.end(run)
  story.save("raw")
  story.quickly("python3 mk.py raw")
  expect story.is_listed("report") and not story.is_listed("out")
}

type Saving =
  | unseen
  | seen
  | by_rename
  | by_reopened_temporary
  | by_redirected_temporary
  | in_place_then_by_rename

type Work = pack(inputs: List<Source>, Saving) | correct(Source) | touch | rename

type Source = a | b | c

fn busy_work(seed: u32) -> List<Work> {
  var rng = random.new(seed)
  List.filled_by(rng.below(20), _ => match rng.below(10) {
    0..=5 => Work.pack(Source.all.filter(_ => rng.below(2) == 0), Saving.all[rng.below(6)])
    6 => :touch
    7 => :rename
    else => :correct(Source.all[rng.below(3)])
  })
}

fn Story.pack(edit self, path: Str, inputs: [Source], saving: Saving) {
  run = @launch((["./pack", "all", Text(path)] + inputs.map(input => Text(input.name))).join(" "))
  if saving is :unseen | :in_place_then_by_rename { @save(path) }
  if saving is :seen { @save_slowly(run, path) }
  if saving is :by_reopened_temporary { @save_slowly(run, "temporary") }
  if saving is :by_redirected_temporary {
    @note(:written("temporary"))
    @note(:held_for_writing("temporary", Holder { run, process: "tool", is_inherited: true }))
  }

  if saving is not :unseen | :seen {
    @save("temporary")
    @note(:renamed("temporary", path))
  }

  @end(run)
}

test "a file that a tool names holds each run's work, until a run is given all of that one's inputs" (
  seed: u32,
  more: List<Work>,
) {
  var story = Story.with_sources(Source.all.map(source => source.name)), path = "out"
  var held = List<(List<Source>, Bool)>()  // Each run's inputs, and whether its work is stale.
  for at, work in [Work.pack([:a], :unseen)] + busy_work(seed) + more {
    match work {
      :pack(inputs, saving) => {
        story.pack(path, inputs, saving)
        held.retain(((given, _)) => not given.all(source => inputs.has(source)))
        held.push((inputs, false))
      }
      :correct(source) => {
        story.save(source.name)
        for edit entry in held { entry.1 = entry.1 or entry.0.has(source) }
      }
      :touch => story.save(path)
      :rename => {
        story.note(:renamed(path, "out{at}"))
        path = "out{at}"
      }
    }

    expect story.is_listed(path) == held.any(((_, is_stale)) => is_stale)
  }
}
