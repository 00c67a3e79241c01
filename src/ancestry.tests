import ./observations { Holder, ReadEvidence }
import ./stories { Story }

test "what a run reads later isn't an input to what it has finished" {
  var story = Story.with_sources(["a", "b"])
  run = story.begin("make")
  story.read(run, "a")
  story.save_slowly(run, "first")
  story.read(run, "b")
  story.save_slowly(run, "second")
  expect story.ancestors("first") == ["a"] and story.ancestors("second") == ["b", "a"]
}

test "an output that may be mapped has the inputs that were read before it was closed" {
  var story = Story.with_sources(["before", "during", "after"])
  if each(true, false) { _ = story.begin("bystander") }
  run = story.begin("regrid")
  (name, is_readable) = (each("grid", "temporary"), each(true, false))
  story.read(run, "before")
  story.note(:written(name))
  story.hold(run, name)
  story.read(run, if is_readable { name } else { "before" })
  evidence = each(ReadEvidence.all)
  story.read(run, "during", evidence)
  if name != "grid" { story.note(:renamed(name, "grid")) }
  story.note(:closed("grid"))
  story.save("log")
  story.read(run, "after")

  // A file can't be mapped unless it's open for reading too. A declared input always counts.
  counts = is_readable or evidence is :declared
  expect story.ancestors("grid").join(" ") == if counts { "during before" } else { "before" }
}

test "appending keeps the earlier contents' ancestry, and a shell's > doesn't" {
  var story = Story.with_sources(["station"])
  story.derive(["station"], "log")
  run = story.begin("note")
  appends = each(true, false)
  story.note(:held_for_writing("log", Holder {
    run,
    process: "note",
    appends,
    is_inherited: not appends,
  }))

  story.save("log")
  story.save_slowly(run, "other")
  expect story.ancestors("log").has("station") == appends
  expect story.ancestors("other").is_empty()
}

test "a new file doesn't hold what its run only read once that was finished" {
  var story = Story.with_sources(["out"])
  (run, _) = (story.begin("make"), story.begin("bystander"))
  story.read(run, "out")
  story.save("out")
  unread = story.version("out")
  story.save_slowly(run, "temporary")
  story.read(run, "out")
  story.note(:renamed("temporary", "out"))
  expect not story.ancestry().ancestors(story.version("out")).has(unread)
}

test "a run's inputs go down a pipe to the next run" {
  var story = Story.with_sources(["station"])
  first = story.begin("cat", output_pipe: 1)
  _ = story.begin("sort", input_pipe: 1, output_pipe: 2)
  last = story.begin("uniq", input_pipe: 2)
  story.read(first, "station")
  story.save_slowly(last, "out")
  expect story.ancestors("out") == ["station"] and story.makers("out") == [last]
}

test "runs that read each other's open files make a cycle, which ends" {
  var story = Story {}
  (one, two) = (story.begin("one"), story.begin("two"))
  for (run, path) in [(one, "a"), (two, "b")] {
    story.note(:written(path))
    story.hold(run, path)
  }

  story.read(one, "b")
  story.read(two, "a")
  for path in ["a", "b"] { story.save(path) }
  expect story.ancestors("a") == ["b"] and story.ancestors("b") == ["a"]
}
