import ./observations { ReadEvidence }
import ./stories { Story, no_leader, stamp_after }
import ./worlds { File, Step, World, busy_steps }

test "a quick write is put down to every run that overlaps it, and to no other" {
  var story = Story {}
  story.end(story.begin("earlier"))
  story.save("by-hand")
  first = story.begin("first")
  story.save("one")
  second = story.begin("second")
  story.save("either")
  story.end(first)
  story.save("two")
  expect story.makers("by-hand").is_empty()
  expect story.makers("one") == [first]
  expect story.makers("either") == [first, second]
  expect story.makers("two") == [second]
}

test "a run that was seen writing is preferred to one that only overlapped" {
  var story = Story {}
  _ = story.begin("bystander")
  writer = story.begin("writer")
  story.save_slowly(writer, "out")
  expect story.makers("out") == [writer]
}

test "a sign of a second writer brings the overlapping runs back" {
  var story = Story {}
  quick = story.begin("quick")
  slow = story.begin("slow")
  story.save_slowly(slow, "out")
  version = story.version("out")
  match each("still held", "closed again", "written again") {
    "still held" => story.hold(slow, "out")
    "closed again" => story.note(:closed("out"))
    else => story.note(:written("out"))
  }

  expect story.history.makers(version) == [quick, slow]
}

test "a witness doesn't explain writes from before it began, or after it ended" {
  var story = Story {}
  other = story.begin("other")
  story.note(:written("early"))
  seen = story.begin("seen")
  story.save_slowly(seen, "early")
  story.note(:written("late"))
  story.hold(seen, "late")
  story.end(seen)
  story.save("late")
  expect story.makers("early") == [other, seen] and story.makers("late") == [other, seen]
}

test "a file that the shell opened for a run is that run's" {
  var story = Story {}
  _ = story.begin("bystander")
  story.note(:written("out"))
  run = story.begin("sort")
  story.note(:held_for_writing("out", Holder { run, process: "sort", is_inherited: true }))
  story.save("out")
  expect story.makers("out") == [run] and story.history.versions.size == 1
}

test "holding a file open counts only once it's written" {
  var story = Story {}
  story.save("data")
  _ = story.begin("bystander")
  run = story.begin("update")
  story.hold(run, "data")
  expect story.makers("data").is_empty()
  story.save("data")
  expect story.makers("data") == [run]
}

test "a version follows its file through renames, and an overwrite replaces it" {
  var story = Story {}
  story.save("out")
  run = story.begin("make")
  story.note(:written("tmp"))
  story.hold(run, "tmp")
  made = story.version("tmp")
  story.note(:renamed("tmp", "out"))
  story.save("out")
  story.end(run)
  expect story.version("out") == made and story.history.current("tmp") is none
  expect story.makers("out") == [run]

  story.save("out")
  expect story.makers("out").is_empty() and not story.history.is_current(made)
  expect story.history.versions[story.version("out")].overwrote == made
}

test "a new file at a removed one's name has nothing to do with it" {
  var story = Story {}
  run = story.begin("make")
  story.note(:written("out"))
  story.hold(run, "out")
  story.note(:removed("out"))
  story.save("out")
  version = story.history.versions[story.version("out")]
  expect version.overwrote is none and version.authorship.witnesses.is_empty()
}

test "a lone run's repeated saves are one version" {
  var story = Story {}
  _ = story.begin("loop")
  for _ in 0..5 { story.save("log") }
  expect story.history.versions.size == 1
}

test "only a file with its recorded stamp keeps its explanation through a gap" {
  var story = Story {}
  run = story.begin("make")
  for path in ["same", "changed", "unstamped", "written-since"] { story.save(path) }
  for path in ["same", "changed", "written-since"] { story.note(:stamped(path, stamp_after(1))) }
  story.save("written-since")
  story.note(:gap(each(GapCause.crashed, :stopped, :events_lost)))
  for path in ["same", "unstamped", "written-since"] { story.note(:found(path, stamp_after(1))) }
  for path in ["changed", "new"] { story.note(:found(path, stamp_after(2))) }

  expect story.makers("same") == [run]
  for path in ["changed", "unstamped", "written-since", "new"] {
    expect story.makers(path).is_empty()
    expect story.history.versions[story.version(path)].origin is :gap(_)
  }
}

test "a write after a gap doesn't continue a version from before it" {
  var story = Story {}
  run = story.begin("make")
  story.note(:written("out"))
  story.hold(run, "out")
  other = story.begin("other")
  story.note(:gap(:events_lost))
  story.save("out")
  expect story.makers("out") == [run, other]
}

test "a restart is a gap, and a crash is told from a stop" {
  var story = Story {}
  story.note(:recorder_started)
  story.note(:folder_added("/p"))
  story.note(:recorder_stopped)
  story.note(:recorder_started)
  story.note(:recorder_started)
  expect story.history.gaps.map(gap => gap.cause) == [:stopped, :crashed]
}

test "a file that comes back untouched, as on a disk that was unplugged, has its old explanation" {
  var story = Story {}
  story.note(:gap(:not_watched("/p")))
  story.note(:found("source", stamp_after(1)))
  expect story.history.versions[story.version("source")].origin == :already_there

  run = story.begin("make")
  story.save("out")
  story.note(:stamped("out", stamp_after(1)))
  story.note(:removed("out"))
  story.note(:gap(:unreachable("/p")))
  story.note(:found("out", stamp_after(1)))
  expect story.makers("out") == [run]
}

test "a run reads each version once, with the best evidence for it" {
  var story = Story {}
  story.save("data")
  first = story.version("data")
  run = story.begin("plot data")
  for evidence in [ReadEvidence.named, :open, :named, :open] { story.read(run, "data", evidence) }
  story.save("data")
  story.read(run, "data", :named)
  second = story.version("data")
  is_removed = each(true, false)
  if is_removed { story.note(:removed("data")) }
  story.end(run)
  expect story.history.runs[run].reads.map(
    read => (read.version, read.evidence, read.was_gone_at_end)
  ) == [(first, :open, is_removed), (second, :named, is_removed)]
}

test "a save after a read is a new version" {
  var story = Story {}
  run = story.begin("loop")
  for _ in 0..3 {
    story.save("scratch")
    story.read(run, "scratch")
  }

  expect story.history.versions.size == 3
}

test "a long write is only news after a run has done something" {
  var story = Story {}
  _ = story.begin("logger")
  story.note(:written("log"))
  expect not story.history.apply(Moment.epoch(), :written("log"))
  other = story.begin("other")
  expect story.history.apply(Moment.epoch(), :written("log"))
  expect story.makers("log").has(other)
}

test "a run that keeps writing one file stops adding to the journal" {
  var story = Story {}
  holder = Holder { run: story.begin("model"), process: "model" }
  var round: List<Observation> = [:held_for_writing("out", holder), :written("out")]
  story.save("input")
  for path in ["out", "input"] {
    if each(true, false) { round.push(:read(path, holder, :open)) }
  }

  if each(true, false) {
    round.push(:read("input", Holder { run: story.begin("bystander"), process: "tool" }, :open))
  }

  for count in 0..10 {
    for observation in round {
      is_news = story.history.apply(Moment.epoch(), observation)
      expect count < 2 or not is_news
    }

    story.history.end_batch()
  }
}

test "runs are joined by a pipe in either order, but not across a restart" {
  var story = Story {}
  middle = story.begin("sort", input_pipe: 1, output_pipe: 2)
  first = story.begin("cat", output_pipe: 1)
  last = story.begin("uniq", input_pipe: 2)
  story.note(:recorder_started)
  later = story.begin("wc", input_pipe: 2)
  expect story.history.feeders(middle) == [first] and story.history.feeders(last) == [middle]
  expect story.history.feeders(later).is_empty()
}

test "a named pipe that's used again only joins the runs that could have met in it" {
  var story = Story {}
  is_open = each(true, false)
  earlier = story.begin("earlier", output_pipe: 1)
  story.end(earlier)
  given_pipes: List<InputPipe> = [InputPipe { inode: 1, is_open }]
  story.note(:run_began(Launch { command: ["cat"], folder: "/p", leader: no_leader, given_pipes }))
  reader = story.history.active[0]
  writer = story.begin("writer", output_pipe: 1)
  story.end(reader)
  _ = story.begin("later", output_pipe: 1)
  expect story.history.feeders(reader) == if is_open { [earlier, writer] } else { [writer] }
}

test "a file's real author is named through any renames, and no run is named without evidence" (
  seed: u32,
  steps: List<Step>,
) {
  world = World.after(busy_steps(seed) + steps)
  history = world.story.history
  for file in File.all { expect history.current(file.name) == world.files.get(file) }
  for id, contents in world.contents {
    (makers, authorship) = (history.makers(id), history.versions[id].authorship)
    if contents.is_from_gap {
      expect makers.is_empty() and history.versions[id].origin is :gap(_)
    } else if contents.is_sampled and contents.author is some(author) {
      expect makers.has(author) and authorship.witnesses.map(holder => holder.run) == [author]
      expect makers == [author] or makers == contents.going

      // Only a later write can raise the suspicion of a second writer.
      expect makers == [author] or not history.is_current(id)
    } else {
      expect makers == contents.going and authorship.witnesses.is_empty()
    }
  }

  for id: RunId, run in history.runs {
    uses = world.uses.filter(used => used.run == id)
    expect Set.of(run.reads.map(read => read.version)) == Set.of(uses.map(used => used.version))
    for read in run.reads {
      was_seen = uses.any(used => used.version == read.version and used.how is :seen)
      expect (read.evidence is :open) == was_seen
    }
  }
}
