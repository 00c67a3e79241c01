import zone { Zone }
import ./observations { GapCause, Holder, Launch, ReadEvidence }
import ./stories { Story, no_leader, stamp_after }
import ./wording { Wording }
import ./worlds { Step, World, busy_steps }

fn doubts(story: Story, path: Str) -> List<Doubt> {
  lineage_of(story.ancestry(), story.version(path)).doubts.keys()
}

test "an ancestry goes back through every step, and has no doubts if all was seen" {
  var story = Story.with_sources(["station", "style", "unrelated"])
  story.derive(["station"], "clean")
  story.derive(["clean", "style"], "chart")
  expect story.ancestors("chart") == ["clean", "style", "station"]
  expect doubts(story, "chart").is_empty()
}

test "a line that's added by hand to a run's open output leaves a doubt" {
  var story = Story {}
  run = story.begin("model")
  story.note(:written("out"))
  story.hold(run, "out")
  story.save("out")
  story.hold(run, "out")
  expect not doubts(story, "out").is_empty()
}

test "a file with several candidates has all their inputs, and passes its doubt on" {
  var story = Story.with_sources(["a", "b"])
  (one, two) = (story.begin("one"), story.begin("two"))
  story.read(one, "a")
  story.read(two, "b")
  story.save("either")
  for run in [one, two] { story.end(run) }
  story.derive(["either"], "table")
  story.derive(["table"], "chart")
  expect story.ancestors("chart") == ["table", "either", "b", "a"]
  expect doubts(story, "chart") == [:several_makers(story.version("either"))]
}

test "a gap cuts an ancestry off, and casts doubt on what's derived from either side of it" {
  var story = Story.with_sources(["station"])
  story.derive(["station"], "clean")
  run = story.begin("long")
  story.save_slowly(run, "before")
  story.note(:gap(:events_lost))
  story.note(:found("clean", stamp_after(1)))
  story.read(run, "clean")
  story.save_slowly(run, "after")
  expect doubts(story, "before").is_empty() and story.ancestors("after") == ["clean"]
  expect doubts(story, "after") is [:interrupted(_, _), :changed_in_gap(_, _)]
}

test "if an input changed in a gap that its run may have overlapped, a doubt names the gap" {
  var story = Story.with_sources(["station"])
  run = story.begin("clean")
  story.read(run, "station", each(ReadEvidence.all))
  cause = each(GapCause.crashed, :stopped, :events_lost, :unreported)

  // Nobody knows when an unreported change was made, so it may be found long after the run.
  if cause is :unreported {
    story.save_slowly(run, "clean")
    if each(true, false) { story.end(run) }
  }

  story.note(:gap(cause))
  story.note(:found("station", stamp_after(1)))
  if cause != :unreported { story.save_slowly(run, "clean") }
  story.derive(["clean"], "chart")
  expect doubts(story, "chart")
    .any(doubt => doubt is :interrupted(id, gap) and id == run and Int(gap) == 1)
}

test "a run that writes on after a gap doesn't explain what changed in the gap" {
  var story = Story {}
  run = story.begin("long")
  story.note(:written("out"))
  story.hold(run, "out")
  story.note(:gap(:stopped))
  story.note(:found("out", stamp_after(1)))
  unexplained = story.version("out")
  for _ in 0..3 {
    story.save_slowly(run, "out")
    expect doubts(story, "out").any(doubt => doubt is :changed_in_gap(id, _) and id == unexplained)
  }

  story.derive(["out"], "chart")
  expect doubts(story, "chart").any(doubt => doubt is :changed_in_gap(_, _))

  // A rerun that began after the gap makes the file afresh.
  story.end(run)
  rerun = story.begin("long")
  story.save_slowly(rerun, "out")
  expect story.ancestors("out").is_empty()
}

test "a run whose start was missed may have been going during the gap too" {
  var story = Story {}
  story.note(:gap(:stopped))
  story.note(:found("out", stamp_after(1)))
  is_late = each(true, false)
  story.note(:run_began(Launch { command: ["long"], folder: "/p", leader: no_leader, is_late }))
  story.save("out")
  expect doubts(story, "out").any(doubt => doubt is :changed_in_gap(_, _)) == is_late
}

test "a command that went ahead unrecorded casts doubt on just what was written meanwhile" {
  var story = Story {}
  for (second, path) in [(9, "before"), (10, "at its start"), (20, "at its end")] {
    _ = story.history.apply(Moment.from_seconds(second), :written(path))
  }

  missed = GapCause.run_missed(["tool"], Moment.from_seconds(10))
  _ = story.history.apply(Moment.from_seconds(20), :gap(missed))
  _ = story.history.apply(Moment.from_seconds(21), :written("after"))
  expect story.history.names.keys().filter(path => {
    doubts(story, path).any(doubt => doubt is :missed_rival(_, _))
  }) == ["at its start", "at its end"]
}

test "a hidden process casts doubt on what its run writes afterward" {
  var story = Story {}
  run = story.begin("tool")
  story.save_slowly(run, "before")
  story.note(:process_hidden(run))
  story.save_slowly(run, "after")
  expect doubts(story, "before").is_empty() and doubts(story, "after") == [:hidden_process(run)]
}

test "a name on the command line is a doubtful input, unless a rerun overwrote that file" {
  var story = Story.with_sources(["station"])
  for command in ["python3 plot.py", "python3 plot.py --color red"] {
    earlier = story.history.current("chart")
    run = story.begin(command)
    for path in ["station", "chart"] { story.read(run, path, :named) }
    story.save("chart")
    story.end(run)
    expect story.ancestors("chart") == ["station"]
    var expected: List<Doubt> = [
      :unseen_write(story.version("chart")),
      :unseen_read(run, story.version("station")),
    ]
    if earlier is some(id) { expected.push(:taken_for_output(run, id)) }
    expect doubts(story, "chart") == expected
  }

  edit_in_place = story.begin("sed -i s/a/b/ chart")
  story.read(edit_in_place, "chart", :named)
  story.save("chart")
  expect story.ancestors("chart") == ["chart", "station"]
}

test "a change in place that may have been a quick append or update has a doubt to say so" {
  var story = Story.with_sources(["station"])
  story.derive(["station"], "db")
  earlier = story.version("db")
  run = story.begin("update")
  how = each("quick", "seen writing", "seen reading", "redirected")
  if how == "seen reading" { story.read(run, "db") }
  if how is "seen writing" | "redirected" {
    holder = Holder { run, process: "update", is_inherited: how == "redirected" }
    story.note(:held_for_writing("db", holder))
  }

  story.save("db")
  story.end(run)
  story.derive(["db"], "chart")
  expect doubts(story, "chart").has(:may_hold(story.version("db"), earlier))
    == (how is "quick" | "seen writing")
  expect story.ancestors("chart").has("station") == (how != "redirected")
}

test "nor does it hold what another run may have written since its own run read the file" {
  var story = Story.with_sources(["out"])
  (run, other) = (story.begin("make"), story.begin("other"))
  story.read(run, "out")
  story.save("out")
  story.end(other)
  _ = story.begin("third")
  story.save("out")
  story.save_slowly(run, "temporary")
  story.note(:renamed("temporary", "out"))
  expect not doubts(story, "out").any(doubt => doubt is :several_makers(_))
}

test "a source that a run writes over isn't followed, and a doubt says so" {
  var story = Story.with_sources(["db"])
  earlier = story.version("db")
  story.derive([], "db")
  expect doubts(story, "db") == [:may_keep_contents(story.version("db"), earlier)]
  expect story.ancestors("db").is_empty()
}

test "an ancestry has all that was seen, nothing without evidence, and a doubt wherever it's cut" (
  seed: u32,
  steps: List<Step>,
) {
  world = World.after(busy_steps(seed) + steps)
  ancestry = world.story.ancestry()
  for id, _ in world.contents {
    lineage = lineage_of(ancestry, id)
    expect Set.of(lineage.versions).has_all(Set.of(world.known_ancestry(id)))
    expect Set.of(world.conceivable_ancestry(id)).has_all(Set.of(lineage.versions))
    for ancestor in lineage.versions {
      for source in world.contents[ancestor].sources {
        expect lineage.versions.has(source) or lineage.doubts.any(doubt => {
          doubt is :taken_for_output(_, cut) | :may_keep_contents(_, cut) | :may_hold(_, cut)
            and cut == source
        })
      }
    }
  }
}

// Which of the four doubts about its maker a version deserves, and which it has been given.
fn World.deserved_doubts(self, id: VersionId) -> List<Str> {
  contents = @contents[id]
  if contents.is_from_gap { return ["gap"] }
  if contents.going.is_empty() { return ["outside"] }
  if @story.history.makers(id).size > 1 { return ["several"] }
  if contents.is_sampled { [] } else { ["unseen"] }
}

fn Lineage.doubts_about(self, id: VersionId) -> List<Str> {
  @doubts.filter_map(doubt => match doubt {
    :changed_in_gap(about, _) if about == id => "gap"
    :changed_outside_runs(about) if about == id => "outside"
    :several_makers(about) if about == id => "several"
    :unseen_write(about) if about == id => "unseen"
    else => none
  })
}

fn Ancestry.layers_in(self, lineage: Lineage) -> List<VersionId> {
  lineage.versions.flat_map(id => @layers[Int(id)].map(((made, _)) => made))
}

test "a result has every doubt that its ancestors deserve, and none about another file" (
  seed: u32,
  steps: List<Step>,
) {
  world = World.after(busy_steps(seed) + steps)
  ancestry = world.story.ancestry()
  for _, id in world.files {
    lineage = lineage_of(ancestry, id)
    for other, _ in world.contents {
      if lineage.versions.has(other) {
        expect lineage.doubts_about(other) == world.deserved_doubts(other)
        expect lineage_of(ancestry, other).doubts.difference(lineage.doubts).is_empty()
      } else if ancestry.layers_in(lineage).has(other) {
        expect lineage.doubts_about(other) == world.deserved_doubts(other)
        expect world.conceivable_ancestry(id).has(other)
      } else {
        expect lineage.doubts_about(other).is_empty()
      }
    }
  }
}

test "a doubt names just the runs through which unrecorded data may have reached a result" (
  seed: u32,
  steps: List<Step>,
) {
  world = World.after(busy_steps(seed) + steps)
  (history, ancestry) = (world.story.history, world.story.ancestry())
  words = Wording { history, here: "/p", zone: Zone.new_utc() }
  for _, id in world.files {
    lineage = lineage_of(ancestry, id)
    makers = (lineage.versions + ancestry.layers_in(lineage)).flat_map(
      ancestor => history.makers(ancestor)
    )
    said = lineage.doubts.map(doubt => words.doubt(doubt))
    for run: RunId, _ in history.runs {
      expect said.has("{words.runs([run])} may have had other inputs, from an unrecorded pipe")
        == (world.fed_from_outside.has(run) and makers.any(maker => world.feeds(run, maker)))
    }
  }
}
