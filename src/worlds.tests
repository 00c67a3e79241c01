// Plays random stories in a world that knows what really happened, and what there was evidence for.
import random
import ./history { RunId, VersionId }
import ./observations { Holder }
import ./stories { Story, stamp_after }

pub table File {
  a
  b
  c
  d
}

pub type Slot = Int where 0 <= it < 3  // Up to three runs are going. A step begins one if need be.
pub type Reading = seen | named_and_read | only_named
pub type Writing = overwrite | append | through_temporary | read_and_write | redirect

pub type Step =
  | end(Slot)
  | end_all
  | pipe(from: Slot, to: Slot)
  | pipe_from_outside(Slot)
  | read(Slot, File, Reading)
  | write(Slot, File, Writing, is_sampled: Bool)
  | write_in_gap(File)
  | edit_by_hand(File)
  | rename(File, File)
  | rename_and_back(File, File)
  | remove(File)

pub data Contents {
  author: RunId? = none,
  going: List<RunId> = [],
  is_sampled: Bool = false,
  is_from_gap: Bool = false,
  sources: Set<VersionId> = Set(),       // What really went straight into it.
  seen_sources: Set<VersionId> = Set(),  // Those that the recorder saw being used.
  uses: List<Size> = [],                 // Every use so far by a run that could have fed it.
  bases: Set<VersionId> = Set(),         // Earlier contents that there's a sign of its keeping.
  over: VersionId? = none,
  is_redirected: Bool = false,
  residue: VersionId? = none,  // Contents from a gap, which it was written over.
}

// A run read or named a file. `successors` have since taken one of the names that it has had.
pub data Use {
  run: RunId,
  version: VersionId,
  how: Reading,
  names: Set<File>,
  successors: List<VersionId> = [],
  // The same, for the names that those successors have had, and theirs.
  later_names: Set<File> = Set(),
  later_successors: List<VersionId> = [],
}

pub data World {
  story: Story = Story {},
  prefix: Text = "",  // What its paths begin with.
  files: Map<File, VersionId> = Map(),
  contents: Map<VersionId, Contents> = Map(),
  uses: List<Use> = [],
  slots: Map<Slot, RunId> = Map(),
  feeders: Map<RunId, RunId> = Map(),
  fed_from_outside: List<RunId> = [],
}

pub fn World.after(steps: [Step]) -> World {
  var world = World {}
  for file in [File.a, :b] { world.play(:edit_by_hand(file)) }
  world.play(:read(0, :a, :seen))
  for step in steps { world.play(step) }
  world
}

// Generated lists are mostly short, so these are longer, with more reading and writing.
pub fn busy_steps(seed: u32) -> List<Step> {
  var rng = random.new(seed), steps = List<Step>()
  slots = 1 + rng.below(3)
  for _ in 0..rng.below(40) {
    (slot, other_slot) = (Slot(rng.below(slots)), Slot(rng.below(slots)))
    (file, other_file) = (File.all[rng.below(4)], File.all[rng.below(4)])
    steps.push(match rng.below(26) {
      0..=6 => :read(slot, file, Reading.all[rng.below(3)])
      7..=13 => :write(slot, file, Writing.all[rng.below(5)], rng.below(3) > 0)
      14 | 15 => :end(slot)
      16 => :end_all
      17 => :pipe(slot, other_slot)
      18 => :write_in_gap(file)
      19 => :edit_by_hand(file)
      20 => :remove(file)
      21 => :rename_and_back(file, other_file)
      22 => :pipe_from_outside(slot)
      else => :rename(file, other_file)
    })
  }

  steps
}

fn World.path(self, file: File) -> Text { "{@prefix}{file}" }

pub fn World.play(edit self, step: Step) {
  match step {
    :end(slot) => if @slots.swap_remove(slot) is some(run) { @story.end(run) }
    :end_all => for slot in @slots.keys() { @play(:end(slot)) }
    :pipe(from, to) => if from != to {
      feeder = @run_in(from)
      @play(:end(to))
      run = @run_in(to, input_pipe: Int(feeder))
      @feeders[run] = feeder
    }
    :pipe_from_outside(slot) => {
      @play(:end(slot))
      run = @run_in(slot, input_pipe: -1)
      @fed_from_outside.push(run)
    }
    :read(slot, file, how) => {
      version = @files.get(file) else return
      run = @run_in(slot)
      @story.read(run, @path(file), if how is :seen { :open } else { :named })
      @uses.push(Use { run, version, how, names: Set.of([file]) })
    }
    :write(slot, file, how, is_sampled) => @write(slot, file, how, is_sampled or how is :redirect)
    :write_in_gap(file) => {
      @story.note(:gap(:events_lost))
      @story.note(:found(@path(file), stamp_after(@contents.size)))
      @put(file, Contents {
        going: @going(),
        is_from_gap: true,
        residue: @story.version(@path(file)),
      })
    }
    :edit_by_hand(file) => {
      @story.save(@path(file))
      @put(file, @new_contents(over: @files.get(file)))
    }
    :rename(from, to) => if from != to {
      version = @files.swap_remove(from) else return
      @story.note(:renamed(@path(from), @path(to)))
      @place(to, version)
    }
    :rename_and_back(from, to) => {
      @play(:rename(from, to))
      @play(:rename(to, from))
    }
    :remove(file) => {
      @files.swap_remove(file)
      @story.note(:removed(@path(file)))
    }
  }
}

// The runs in one slot are reruns of one command. Each writes to a pipe that has its number.
fn World.run_in(edit self, slot: Slot, input_pipe: Int? = none) -> RunId {
  if not @slots.has(slot) {
    run = @story.begin("tool {slot}", input_pipe, output_pipe: @story.history.runs.size)
    @slots[slot] = run
  }

  @slots[slot]
}

fn World.going(self) -> List<RunId> { @slots.values().sorted() }

pub fn World.feeds(self, from: RunId, to: RunId) -> Bool {
  from == to or (@feeders.get(to) is some(feeder) and @feeds(from, feeder))
}

fn World.write(edit self, slot: Slot, file: File, how: Writing, is_sampled: Bool) {
  path = if how is :through_temporary { "temporary" } else { @path(file) }
  if how is :redirect {
    @play(:end(slot))
    @story.note(:written(path))
  }

  run = @run_in(slot)
  if how != :redirect { @story.note(:written(path)) }
  if is_sampled {
    holder = Holder {
      run,
      process: "tool",
      is_inherited: how is :redirect,
      appends: how is :append,
    }

    @story.note(:held_for_writing(path, holder))
    if how is :read_and_write { @story.read(run, path) }
  }

  @story.save(path)
  if how is :through_temporary { @story.note(:renamed(path, @path(file))) }

  earlier = if how is :through_temporary { none } else { @files.get(file) }
  var contents = Contents { ..@new_contents(over: earlier), author: run, is_sampled }
  contents.is_redirected = how is :redirect
  for used in @uses.filter(used => @feeds(used.run, run)) {
    if used.how != :only_named { contents.sources.add(used.version) }
    if used.how is :seen { contents.seen_sources.add(used.version) }
  }

  if how is :append and earlier is some(base) {
    contents.sources.add(base)
    if is_sampled {
      contents.seen_sources.add(base)
      contents.bases.add(base)
    }
  }

  if contents.residue is some(base) and @contents[base].going.has(run) {
    contents.seen_sources.add(base)
  }

  @put(file, contents)
  if is_sampled and how is :read_and_write {
    @uses.push(Use { run, version: @files[file], how: :seen, names: Set.of([file]) })
  }
}

// All that can be said of a write without knowing who made it.
fn World.new_contents(self, over: VersionId?) -> Contents {
  going = @going()
  var contents = Contents {
    going,
    over,
    residue: if over is some(id) { @contents[id].residue } else { none },
  }

  for position, used in @uses {
    if going.any(run => @feeds(used.run, run)) { contents.uses.push(position) }
  }

  if contents.residue is some(base) and going.any(run => @contents[base].going.has(run)) {
    contents.bases.add(base)
  }

  contents
}

fn World.put(edit self, file: File, take contents: Contents) {
  version = @story.version(@path(file))
  if @contents.get(version) is some(earlier) {
    // Two saves may be one version, but only if nothing depends on the first.
    expect earlier.going.size == 1 and not earlier.is_sampled and not earlier.is_from_gap
    expect not @uses.any(used => used.version == version)

    // If the second was seen to be an append, the first may have been one too.
    if contents.bases.has(version) and earlier.over is some(base) { contents.bases.add(base) }
    contents.over = earlier.over
  }

  @contents[version] = contents
  @place(file, version)
}

fn World.place(edit self, file: File, version: VersionId) {
  @files[file] = version
  for edit used in @uses {
    if used.version == version {
      used.names.add(file)
    } else if used.names.has(file) {
      used.successors.push(version)
    }

    if used.later_names.has(file) { used.later_successors.push_unique(version) }
    if used.successors.has(version) or used.later_successors.has(version) {
      used.later_names.add(file)
    }
  }
}

// A version, and all that it came from by reads and appends that were seen.
pub fn World.known_ancestry(self, start: VersionId) -> List<VersionId> {
  closure(start, id => @contents[id].seen_sources.keys())
}

// The uses that may have gone into a version. For a sure one, its author was seen writing, and the
// run that used the file was seen reading it at some time.
pub fn World.uses_behind(self, id: VersionId, only_sure: Bool) -> List<Use> {
  contents = @contents[id]
  contents.uses.map(position => @uses[position]).filter(used => {
    if not only_sure { return true }
    contents.is_sampled
      and contents.author is some(author)
      and @feeds(used.run, author)
      and @uses.any(
        other => other.run == used.run and other.version == used.version and other.how is :seen
      )
  })
}

// Whether a run may have made a version, or something that it was written over. A file that was
// found after a gap may be anything.
fn World.may_be_result(self, id: VersionId) -> Bool {
  contents = @contents[id]
  contents.is_from_gap or not contents.going.is_empty() or @kept_result(id) is not none
}

// The result that a version was written over in place, unless that was by a shell's `>`.
fn World.kept_result(self, id: VersionId) -> VersionId? {
  earlier = try @contents[id].over
  if not @contents[id].is_redirected and @may_be_result(earlier) { earlier } else { none }
}

// A version, and all that there's evidence of its coming from.
pub fn World.conceivable_ancestry(
  self,
  start: VersionId,
  only_sure: Bool = false,
) -> List<VersionId> {
  closure(start, id => {
    var parents = @uses_behind(id, only_sure).map(used => used.version) + @contents[id].bases.keys()
    if not only_sure and @kept_result(id) is some(earlier) { parents.push(earlier) }
    parents
  })
}

fn closure(start: VersionId, parents: fn(VersionId) -> List<VersionId>) -> List<VersionId> {
  var found: List<VersionId> = [start], position = 0
  while position < found.size {
    for parent in parents(found[position]) { found.push_unique(parent) }
    position += 1
  }

  found
}
