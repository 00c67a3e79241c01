import ./observations { Holder }
import ./stories { Story, stamp_after }
import ./worlds { File, Step, Use, World, busy_steps }

// The findings about the files that exist, such as "chart: seen from station".
fn summary(story: Story) -> List<Text> {
  story.findings()
    .filter_map((id, finding) => {
      if not story.history.is_current(id) { return none }
      path = story.history.versions[id].path
      match finding {
        :stale(confidence, change) => "{path}: {confidence} from {change.name}"
        :unknown(_) => "{path}: unknown"
        :unreachable(_, _) => "{path}: unreachable"
      }
    })
    .sorted()
}

fn rainfall() -> Story {
  var story = Story.with_sources(["station", "other"])
  story.derive(["station"], "clean")
  story.derive(["clean"], "chart")
  story.derive(["other"], "map")
  story
}

test "a correction makes its descendants stale, until each is made again" {
  var story = rainfall()
  expect summary(story).is_empty()
  story.save("station")
  expect summary(story) == ["chart: seen from station", "clean: seen from station"]
  story.derive(["station"], "clean")
  expect summary(story) == ["chart: seen from clean"]
  story.derive(["clean"], "chart")
  expect summary(story).is_empty()
}

table Correction {
  renamed_over
  moved_to_backup
  removed_first
  renamed_first
  renamed_and_backed_up
  in_a_gap
}

test "a correction counts however it's saved" {
  var story = rainfall()
  correction = each(Correction.all)
  match correction {
    :renamed_over => {
      story.save("temporary")
      story.note(:renamed("temporary", "station"))
    }
    :moved_to_backup => {
      story.note(:renamed("station", "station~"))
      story.save("station")
    }
    :removed_first => {
      story.note(:removed("station"))
      story.save("station")
    }
    :renamed_first => {
      story.note(:renamed("station", "renamed"))
      story.save("renamed")
    }
    :renamed_and_backed_up => {
      story.note(:renamed("station", "renamed"))
      story.note(:renamed("renamed", "renamed~"))
      story.save("renamed")
    }
    :in_a_gap => {
      story.note(:gap(:crashed))
      story.note(:found("station", stamp_after(1)))
    }
  }

  changed = if correction is :renamed_first | :renamed_and_backed_up {
    "renamed"
  } else {
    "station"
  }

  expect summary(story) == ["chart: seen from {changed}", "clean: seen from {changed}"]
}

test "a correction counts whenever it's made, wherever the file came from, and whoever holds it" {
  var story = Story {}
  origin = each("by hand", "the same command", "another command", "during the run")
  hold = each("briefly", "to read", "to read and write")
  is_writable = hold == "to read and write"
  is_kept_open = not is_writable and each(true, false)  // Two open writers can't be told apart.
  if each(true, false) { _ = story.begin("bystander") }
  if origin == "by hand" { story.write("station", is_kept_open) }
  if origin is "the same command" | "another command" {
    maker = story.begin(if origin == "the same command" { "make all" } else { "fetch" })
    story.write("station", is_kept_open)
    story.end(maker)
  }

  run = story.begin("make all")
  if origin == "during the run" { story.write("station", is_kept_open) }
  story.sample(run, "station", is_writable)
  story.save_slowly(run, "chart")

  end = each("before the correction", "after it", "never")
  if end == "before the correction" { story.end(run) }
  for _ in 0..each(1..3) {
    story.write("station", is_kept_open)

    // If it was fetched during the run and is read again, it looks just like a scratch file.
    looks_like_scratch = origin == "during the run" and not is_kept_open and end == "after it"
    if hold != "briefly" and looks_like_scratch { return }
    if hold != "briefly" and end != "before the correction" {
      story.sample(run, "station", is_writable)
    }
  }

  if end == "after it" { story.end(run) }
  expect story.findings().get(story.version("chart")) is some(:stale(_, _))
}

fn Story.write(edit self, path: Str, is_kept_open: Bool) {
  if is_kept_open { @note(:written(path)) } else { @save(path) }
}

fn Story.sample(edit self, run: RunId, path: Str, is_writable: Bool) {
  if is_writable { @hold(run, path) }
  @read(run, path)
}

test "a result that took its input's name goes stale when that input is corrected" {
  var story = Story.with_sources(["data"])
  run = story.begin("tidy")
  story.read(run, "data")
  story.note(:renamed("data", "data.raw"))
  story.save_slowly(run, "data")
  story.end(run)
  expect summary(story).is_empty()
  story.save("data.raw")
  expect summary(story) == ["data: seen from data.raw"]
}

test "a result that was open for reading as it was made isn't stale when its name is used again" {
  var story = Story {}
  run = story.begin("model")
  story.note(:written("out"))
  story.read(run, "out")
  story.save_slowly(run, "out")
  story.end(run)
  story.note(:renamed("out", "kept"))
  story.derive([], "out")
  expect summary(story).is_empty()
}

test "a later write that may have been the reader's own makes a result only possibly stale" {
  var story = Story {}
  (run, _) = (story.begin("model"), story.begin("bystander"))
  story.note(:written("state"))
  story.read(run, "state")
  story.save("state")
  story.save_slowly(run, "chart")
  expect summary(story) == ["chart: possible from state"]
}

test "a file that's put back after its run has ended wasn't a scratch file" {
  var story = Story {}
  run = story.begin("make")
  story.save_slowly(run, "table")
  story.read(run, "table")
  story.save_slowly(run, "chart")
  story.note(:renamed("table", "aside"))
  story.end(run)
  story.note(:renamed("aside", "table"))
  story.save("table")
  expect summary(story) == ["chart: seen from table"]
}

test "renaming or removing an input isn't a correction" {
  var story = rainfall()
  story.note(:renamed("station", "archive"))
  story.note(:removed("clean"))
  expect summary(story).is_empty()
}

test "a name that an input only borrowed can be used again" {
  var story = rainfall()
  story.note(:renamed("station", "aside"))
  story.note(:renamed("aside", "station"))
  story.save("aside")
  expect summary(story).is_empty()
}

test "a result is only as surely stale as its weakest link" {
  var story = rainfall()
  run = story.begin("quick")
  story.read(run, "chart")
  story.save("thumbnail")
  other = story.begin("other")
  story.save("either")
  for going in [run, other] { story.end(going) }
  story.save("station")
  expect summary(story)[2..]
    == ["either: possible from station", "thumbnail: probable from station"]
}

test "a correction during the run that named the file isn't taken for that run's output" {
  var story = Story {}
  story.derive([], "station")
  run = story.begin("plot station")
  story.read(run, "station", :named)
  story.save("station")
  story.save_slowly(run, "chart")
  expect summary(story) == ["chart: possible from station"]
}

test "a correction during a run counts though the same script made the file" {
  var story = Story {}
  clean = story.begin("python3 pipeline.py clean")
  story.save_slowly(clean, "clean")
  story.end(clean)
  plot = story.begin("python3 pipeline.py plot")
  story.read(plot, "clean")
  story.save_slowly(plot, "chart")
  story.save("clean")
  expect summary(story) == ["chart: possible from clean"]
}

test "a file that's fetched and corrected during a session isn't scratch once the session ends" {
  var story = Story {}
  session = story.begin("R")
  story.save("station")
  story.read(session, "station")
  story.save_slowly(session, "chart")
  story.save("station")
  story.end(session)
  expect summary(story) == ["chart: possible from station"]
}

test "a correction to a database counts though the run had it open for writing too" {
  var story = Story.with_sources(["db"])
  run = story.begin("plot")
  story.hold(run, "db")
  story.read(run, "db")
  story.save_slowly(run, "chart")
  story.save("db")
  story.hold(run, "db")
  expect summary(story) == ["chart: possible from db"]
}

test "scratch files and updates in place leave nothing stale" {
  var story = Story.with_sources(["state"])
  for outputs in [["one", "two"], ["three", "four"]] {
    run = story.begin("loop")
    story.read(run, "state")
    for output in outputs {
      story.save("scratch")
      story.read(run, "scratch")
      story.save(output)
    }

    story.note(:removed("scratch"))
    story.save_slowly(run, "state")
    story.end(run)
  }

  expect summary(story).is_empty()
}

test "nor does a scratch file that's left behind, or a state that's saved more than once" {
  var story = Story.with_sources(["state"])
  run = story.begin("loop")
  story.read(run, "state")
  for output in ["one", "two", "three"] {
    story.save("scratch")
    story.read(run, "scratch")
    story.save(output)
    story.hold(run, "state")
    story.save("state")
  }

  story.end(run)
  expect summary(story).is_empty()
}

test "nor does a script that names its own results to touch them up, as with sed -i" {
  var story = Story {}
  run = story.begin("make")
  for output in ["one", "two"] {
    story.save(output)
    for _ in 0..2 {
      story.read(run, output, :named)
      story.save(output)
    }
  }

  story.end(run)
  expect summary(story).is_empty()
}

test "a result stays tied to its input, however often it's quickly read and rewritten" {
  var story = Story.with_sources(["raw"])
  story.derive(["raw"], "db")
  (is_sampled, saved_as) = (each(true, false), each("db", "temporary"))
  for _ in 0..each(1..5) {
    run = story.begin("python3 fix.py db")
    story.read(run, "db", :named)
    if is_sampled { story.save_slowly(run, saved_as) } else { story.save(saved_as) }
    if saved_as != "db" { story.note(:renamed(saved_as, "db")) }
    story.end(run)
  }

  expect summary(story).is_empty()
  story.save("raw")
  expect summary(story) == ["db: possible from raw"]
}

test "a second script isn't a rerun of the first for having the same launcher" {
  var story = Story.with_sources(["raw"])
  launcher = each("", "uv run ", "nice -n 5 ", "conda run -n rain python3.11 ", "sh -c cd work; ")
  (prefix, suffix) = each(("", ".py"), ("scripts/", ".R"), ("", ".sh"), ("./", ""))
  for (script, input) in [("clean", "raw"), ("fix", "db")] {
    run = story.begin("{launcher}{prefix}{script}{suffix} {input}")
    story.read(run, input, :named)
    story.save("db")
    story.end(run)
  }

  story.save("raw")
  expect summary(story) == ["db: possible from raw"]

  // The same script is a rerun, though its options have changed.
  for color in ["red", "blue"] {
    story.save("raw")
    run = story.begin("{launcher}{prefix}plot{suffix} raw --color {color} chart")
    for path in ["raw", "chart"] { story.read(run, path, :named) }
    story.save("chart")
    story.end(run)
  }

  expect summary(story) == ["db: possible from raw"]
}

test "a rerun that names its output makes it fresh, even if it was there before the watch" {
  var story = Story.with_sources(["station", each("chart", "other")])
  is_sampled = each(true, false)
  for _ in 0..3 {
    story.save("station")
    run = story.begin("python3 plot.py station chart")
    for path in ["station", "chart"] { story.read(run, path, :named) }
    if is_sampled { story.save_slowly(run, "chart") } else { story.save("chart") }
    story.end(run)
    expect summary(story).is_empty()
  }
}

test "a file that may have been emptied before it was appended to isn't surely stale" {
  var story = rainfall()
  story.save("station")
  run = story.begin("remake")
  appender = Holder { run, process: "cat", appends: true }

  // As in `echo header > clean; cat rows >> clean`. A sample can be noted before earlier events.
  header = each("none", "before the sample", "after the sample")
  if header == "after the sample" { story.note(:held_for_writing("clean", appender)) }
  if header != "none" { story.save("clean") }
  story.note(:held_for_writing("clean", appender))
  story.save("clean")
  expect summary(story)[1]
    == "clean: {if header == "none" { "seen" } else { "possible" }} from station"
}

test "an input that's still being written goes out of date" {
  var story = Story {}
  story.note(:written("gauge"))
  story.derive(["gauge"], "chart")
  expect summary(story).is_empty()
  story.note(:written("gauge"))
  expect summary(story) == ["chart: probable from gauge"]
}

test "a gauge's log outdates a result though it was also written during that run" {
  var story = Story {}
  story.note(:written("gauge"))
  run = story.begin("plot")
  story.note(:written("gauge"))
  story.read(run, "gauge")
  story.save_slowly(run, "chart")
  story.end(run)
  story.note(:written("gauge"))
  expect summary(story) == ["chart: possible from gauge"]
}

test "a run that keeps a gauge's log open doesn't keep its earlier results fresh" {
  var story = Story {}
  logger = story.begin("logger")
  story.note(:written("gauge"))
  story.hold(logger, "gauge")
  run = story.begin("plot")
  for chart in ["early", "late"] {
    story.note(:written("gauge"))
    story.read(run, "gauge")
    story.save_slowly(run, chart)
  }

  expect summary(story) == ["early: probable from gauge"]
}

test "a result that changed in a gap can't be called fresh, and nor can what's made from it" {
  var story = rainfall()
  story.note(:gap(:crashed))
  story.note(:found("map", stamp_after(1)))
  story.derive(["map"], "poster")
  expect summary(story) == ["map: unknown", "poster: unknown"]
}

test "a correction reaches all that's known to come from it" (seed: u32, steps: List<Step>) {
  var world = World.after(busy_steps(seed) + steps + [:end_all])
  corrected = each(File.all)
  source = world.files.get(corrected) else return
  world.play(:edit_by_hand(corrected))
  ancestry = world.story.ancestry()
  found = findings(ancestry)
  for file, id in world.files {
    if file == corrected { continue }  // It may still hold the version that it replaced.
    if world.known_ancestry(id).has(source) or lineage_of(ancestry, id).versions.has(source) {
      expect found.get(id) is some(:stale(_, _))
    }
  }
}

// Whether something has taken an input's place, other than the result itself or a file that the
// reader was seen writing. Nothing has if the input is still where it was read.
fn World.is_outdated(self, used: Use, result: VersionId) -> Bool {
  if @files.get(used.names.keys()[0]) == used.version { return false }
  used.successors.any(successor => {
    contents = @contents[successor]
    successor != result and not (contents.is_sampled and contents.author == used.run)
  })
}

test "no result is called stale unless an input was replaced, or surely so unless that was seen" (
  seed: u32,
  steps: List<Step>,
) {
  world = World.after(busy_steps(seed) + steps)
  for id, finding in world.story.findings() {
    match finding {
      // Here a file is only written after it's read by its own maker, which may be in doubt.
      :stale(confidence, Change { kind: :written_again, .. }) => {
        expect confidence is :possible
        expect world.conceivable_ancestry(id).any(other => {
          world.contents[other].is_sampled and world.story.history.makers(other).size > 1
        })
      }
      // The run may have rewritten its input, and then something else replaced that.
      :stale(confidence, Change { kind: :corrected_later(next, _), .. }) => {
        expect confidence is :possible
        expect world.conceivable_ancestry(id).any(ancestor => {
          world.uses_behind(ancestor, false).any(used => {
            (used.successors + used.later_successors).has(next)
              and (used.successors + [used.version]).any(
                other => world.contents[other].going.has(used.run)
              )
          })
        })
      }
      :stale(confidence, change) => {
        is_sure = confidence is :seen
        expect world.conceivable_ancestry(id, is_sure).any(ancestor => {
          world.uses_behind(ancestor, is_sure).any(used => {
            world.is_outdated(used, ancestor)
              and used.successors.any(next => next == change.successor())
          })
        })
      }
      :unknown(lost) =>
        expect world.contents[lost].is_from_gap and world.conceivable_ancestry(id).has(lost)
      :unreachable(_, _) => panic("nothing was declared")
    }
  }
}
