import zone { Zone }
import ./history { VersionId }
import ./reports
import ./stories { Story, stamp_after }
import ./wording { Wording }
import ./worlds { World, busy_steps }

// All that can be asked in a folder.
fn Story.answers(self, here: Str) -> List<Text> {
  words = Wording { history: @history, here, zone: Zone.new_utc() }
  var answers = @history.names.map((path, _) => reports.versions(words, path))
  for id: VersionId, _ in @history.versions { answers.push(reports.explain(words, id, :one_step)) }
  answers + [reports.stale(words, "/")]
}

fn Story.listed(self) -> Text { @answers("/").last() else panic("`stale` is always asked") }

test "however often a project moves, every answer is as if it had stayed put" (seed: u32) {
  var still = World { prefix: "/p/" }
  still.story.note(:folder_added("/p"))
  var moving = copy still, from = "/p"
  places: List<Text> = ["/p", "/p2", "/deep/er/p", "/deep"]
  for at, step in busy_steps(seed) {
    still.play(step)
    moving.play(step)
    to = places[(Int(seed) >> (at % 31)) % places.size]
    if to == from { continue }
    moving.story.note(:folder_moved(Move { from, to }))
    still.story.history.end_batch()
    (moving.prefix, from) = ("{to}/", to)
  }

  expect moving.story.answers(from) == still.story.answers("/p")
}

test "other folders' results follow a moved input, and not what takes its old path" {
  var story = Story.with_sources(["/p/a", "/p2/a"])
  story.derive(["/p/a", "/p2/a"], "/q/fig")
  story.note(:folder_moved(Move { from: "/p", to: "/new" }))
  story.save("/p/a")
  expect story.history.files_within("/").sorted() == ["/new/a", "/p/a", "/p2/a", "/q/fig"]
  expect story.listed() == "No result is known to be stale.\n"
  story.save("/new/a")
  expect story.listed() == "/q/fig: stale, as /new/a was replaced by #5\n"
}

test "what the new place once had is kept, and doesn't make a moved source pass for a result" {
  var story = Story.with_sources([])
  for path in each(["/new/a", "/p/a"], ["/p/a", "/new/a"]) {
    if path == "/new/a" {
      story.derive([], path)
      story.note(:removed(path))
    } else {
      story.note(:gap(:stopped))
      story.note(:found(path, stamp_after(0)))
    }
  }

  source = story.version("/p/a")
  story.note(:folder_moved(Move { from: "/p", to: "/new" }))
  story.note(:folder_moved(Move { from: "/new", to: "/last" }))
  expect story.version("/last/a") == source and story.history.names["/last/a"].versions.size == 2
  expect story.listed() == "No result is known to be stale.\n"
}
