import zone { Zone }
import ./stories { Story, stamp_after }
import ./worlds { World, busy_steps }

fn Story.words(self) -> Wording {
  Wording { history: @history, here: "/p", zone: Zone.new_utc() }
}

// Every story takes place at the same moment, which is shown as T.
fn short(report: Str) -> Text { report.replace("1970-01-01 00:00:00 UTC", "T").trim_end() }

fn rainfall() -> Story {
  var story = Story.with_sources(["/p/station.csv"])
  (clean, other) = (story.begin("clean station.csv"), story.begin("other"))
  story.read(clean, "/p/station.csv", :named)
  story.save("/p/clean.csv")
  story.end(clean)
  plot = story.begin("plot")
  story.read(plot, "/p/clean.csv")
  story.save_slowly(plot, "/p/tmp")
  story.note(:renamed("/p/tmp", "/p/out/chart.svg"))
  for run in [plot, other] { story.end(run) }
  story.note(:gap(:crashed))
  story.note(:found("/p/station.csv", stamp_after(1)))
  story
}

test "a trace has every step, with its evidence and its doubts" {
  story = rainfall()
  expect short(
    explain(story.words(), story.lookups, story.version("/p/out/chart.svg"), :every_step)
  ) == """
    out/chart.svg #3 (written T)
      renamed from tmp at T
      made by run 3: plot
        began T in .
        evidence: tool had the file open for writing
        read clean.csv #2: tool had it open
      also going, but not seen with it: run 2: other

    clean.csv #2 (written T)
      made by one or more of 2 overlapping runs
      candidate run 1: clean station.csv
        began T in .
        evidence: it was going when the file was written, but wasn't seen with it
        may have read station.csv #1: tool had it on its command line
          since then, station.csv was replaced by #4
      candidate run 2: other
        began T in .
        evidence: it was going when the file was written, but wasn't seen with it

    station.csv #1 (found T, no longer there)
      already there when the watch began

    out/chart.svg #3: possibly stale, as station.csv was replaced by #4
    Doubts:
      clean.csv #2 could have been made by any of runs 1, 2
      run 1 named station.csv #1, but wasn't seen reading it
    Inputs are found by sampling, which can miss a quick read.
    """
}

test "one step still has the doubts from further back" {
  story = rainfall()
  report = explain(story.words(), story.lookups, story.version("/p/out/chart.svg"), :one_step)
  expect report.contains("any of runs 1, 2") and not report.contains("candidate")
}

test "a path's versions, and what's stale in a folder" {
  story = rainfall()
  expect short(versions(story.words(), "/p/station.csv")) == """
    station.csv #1 (found T, no longer there)
      already there when the watch began
    station.csv #4 (found T)
      unexplained, because of gap 2: the recorder crashed, between T and T
    """
  expect stale(story.words(), story.lookups, "/p/out")
    == "out/chart.svg: possibly stale, as station.csv was replaced by #4\n"
  expect stale(story.words(), story.lookups, "/q") == "No result is known to be stale.\n"
}

test "a name can't add a line to a report, or control the terminal" {
  var story = Story {}
  story.derive([], "/p/a\nb\u{1b}c")
  report = explain(story.words(), story.lookups, story.version("/p/a\nb\u{1b}c"), :every_step)
  expect not report.contains("\u{1b}") and report.starts_with(`a\nb`)
}

test "the reports print every ancestor, doubt, candidate and stale result" (seed: u32) {
  world = World.after(busy_steps(seed))
  (words, ancestry) = (world.story.words(), world.story.ancestry())
  found = staleness.findings(ancestry)
  for file, id in world.files {
    report = explain(words, world.story.lookups, id, :every_step)
    lineage = lineage_of(ancestry, id)
    for ancestor in lineage.versions {
      expect report.lines().any(line => line.starts_with("{words.version(ancestor)} ("))
    }

    for doubt in lineage.doubts { expect report.lines().has("  {words.doubt(doubt)}") }
    expect report.contains("No doubts") == lineage.doubts.is_empty()
    expect stale(words, world.story.lookups, file.name).starts_with("{file}: ") == found.has(id)

    contents = world.contents[id]
    brief = explain(words, world.story.lookups, id, :one_step).lines()
    for run: RunId, _ in world.story.history.runs {
      is_suspect = not contents.is_sampled and not contents.is_from_gap and contents.going.has(run)
      expect brief.has("  made by {words.run(run)}")
        == (contents.is_sampled and contents.author == run)
      expect brief.has("  probably made by {words.run(run)}")
        == (is_suspect and contents.going.size == 1)
      expect brief.has("  candidate {words.run(run)}") == (is_suspect and contents.going.size > 1)
    }
  }
}

test "a trace shows what a changed file may still hold, and why that's stale" {
  var story = Story.with_sources(["/p/a", "/p/b"])
  for (command, input) in [("make", "/p/a"), ("add", "/p/b"), ("make", "/p/a")] {
    run = story.begin(command)
    story.read(run, input)
    story.save_slowly(run, "/p/out")
    story.end(run)
  }

  for path in ["/p/out", "/p/b"] { story.save(path) }
  expect short(explain(story.words(), story.lookups, story.version("/p/out"), :every_step)) == """
    out #6 (written T)
      written in place over #5
      written outside any recorded run

    out #5 (written T, no longer there)
      written in place over #4
      may still hold what run 2 put in #4
        since then, b was replaced by #7
      made by run 3: make
        began T in .
        evidence: tool had the file open for writing
        read a #1: tool had it open

    a #1 (found T)
      already there when the watch began

    out #6: possibly stale, as b was replaced by #7
    Doubts:
      out #6 was written outside any recorded run
      out #6 may still hold some of #5, as nothing shows that it's gone
      out #5 may still hold some of #4, as nothing shows that it's gone
      out #4 may still hold some of #3, as nothing shows that it's gone
    """
}
