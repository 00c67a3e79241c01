import zone { Zone }
import ./history { VersionId }
import ./reports
import ./stories { Story, stamp_after }
import ./wording { Wording }
import ./worlds { World, busy_steps }

// All that can be asked in a folder.
fn Story.answers(self, here: Str) -> List<Text> {
  words = Wording { history: @history, here, zone: Zone.new_utc() }
  var answers = @history.names.map((path, _) => reports.versions(words, path))
  for id: VersionId, _ in @history.versions {
    answers.push(reports.explain(words, @lookups, id, :one_step))
  }

  answers + [reports.stale(words, @lookups, "/")]
}

fn Story.listed(self) -> Text { @answers("/").last() else panic("`stale` is always asked") }

test "however often a project moves, every answer is as if it had stayed put" (seed: u32) {
  var still = World { prefix: "/p/" }
  still.story.note(:folder_added("/p"))
  var moving = copy still, from = "/p"
  places: List<Text> = ["/p", "/p2", "/deep/er/p", "/deep"]
  for at, step in busy_steps(seed) {
    still.play(step)
    moving.play(step)
    to = places[(Int(seed) >> (at % 31)) % places.size]
    if to == from { continue }
    moving.story.note(:folder_moved(Move { from, to }))
    still.story.history.end_batch()
    (moving.prefix, from) = ("{to}/", to)
  }

  expect moving.story.answers(from) == still.story.answers("/p")
}

test "other folders' results follow a moved input, and not what takes its old path" {
  var story = Story.with_sources(["/p/a", "/p2/a"])
  story.derive(["/p/a", "/p2/a"], "/q/fig")
  story.note(:folder_moved(Move { from: "/p", to: "/new" }))
  story.save("/p/a")
  expect story.history.files_within("/").sorted() == ["/new/a", "/p/a", "/p2/a", "/q/fig"]
  expect story.listed() == "No result is known to be stale.\n"
  story.save("/new/a")
  expect story.listed() == "/q/fig: stale, as /new/a was replaced by #5\n"
}

test "what the new place once had is kept, and doesn't make a moved source pass for a result" {
  var story = Story.with_sources([])
  for path in each(["/new/a", "/p/a"], ["/p/a", "/new/a"]) {
    if path == "/new/a" {
      story.derive([], path)
      story.note(:removed(path))
    } else {
      story.note(:gap(:stopped))
      story.note(:found(path, stamp_after(0)))
    }
  }

  source = story.version("/p/a")
  story.note(:folder_moved(Move { from: "/p", to: "/new" }))
  story.note(:folder_moved(Move { from: "/new", to: "/last" }))
  expect story.version("/last/a") == source and story.history.names["/last/a"].versions.size == 2
  expect story.listed() == "No result is known to be stale.\n"
}

const renamed = Move { from: "/w/rain", to: "/w/wet" }
const deeper = Move { from: "/w/rain", to: "/w/2026/rain" }

expect renamed.name("/w/paper/../rain/a") == "/w/paper/../wet/a"
expect renamed.name("/w/rain/../rain2/a") == "/w/wet/../rain2/a"
expect deeper.name("/w/rain/st/../../archive") == "/w/archive"
expect deeper.name("/w/rain/st/../a") == "/w/2026/rain/st/../a"
expect deeper.spelling("/w/rain", ".//st/*.csv") == ".//st/*.csv"
expect deeper.spelling("/w/rain", "../archive/*/") == "../../archive/*/"
expect renamed.spelling("/w/paper", "../paper/../rain") == "/w/paper/../wet"
expect renamed.spelling("/w", "./rain/agg") == "./wet/agg"
expect renamed.spelling("", "/w/rain") == "/w/wet" and renamed.spelling("", "rain") == "rain"

type Part = w | rain | other | up

fn spelled(parts: [Part]) -> Text {
  parts.map(part => if part is :up { ".." } else { part.name }).join("/")
}

// Where a name leads on a disk that has no links.
fn end_of(folder: Str, typed: Str) -> Text {
  name = if typed.starts_with("/") { Text(typed) } else { "{folder}/{typed}" }
  var parts = List<Str>()
  for part in name.split('/') {
    if part == ".." { _ = parts.pop() } else if part is not "" | "." { parts.push(part) }
  }

  "/" + parts.join("/")
}

test "a respelled PATH leads to the same thing, wherever that is now" (parts: List<Part>) {
  move = Move { from: "/w/rain", to: each("/w/wet", "/w/2026/rain", "/old/rain", "/top") }
  folder = each("/", "/w", "/w/rain", "/w/rain/other", "/w/other")
  typed = each("", "/", "/w/rain/", "../") + spelled(parts.first_items(6))
  expect end_of(move.path(folder), move.spelling(folder, typed)) == move.path(end_of(folder, typed))

  // A listing made now has to give the very names that are on record.
  name = listings.absolute(folder, typed) else panic("there's a folder")
  expect listings.absolute(move.path(folder), move.spelling(folder, typed)) == move.name(name)
}

fn Move.line(self, folder: Str, line: Str) -> Text { @command(folder, ["sh", line])[1] }

expect renamed.line("/w/rain", "/w/rain/agg --in=/w/rain/st /w/rain2 rain >'/w/rain/é'")
  == "/w/wet/agg --in=/w/wet/st /w/rain2 rain >'/w/wet/é'"

expect deeper.line("/w/rain", "../x.sh s/a//b/ host:/w/rain") == "../../x.sh s/a//b/ host:/w/rain"

expect Move { from: "/w/my rain", to: "/w/wet" }.line("/w/paper", "cat '../my rain/a'")
  == "cat '../wet/a'"

expect renamed.command("/w", ["rain", "rain", ""]) == ["rain", "wet", ""]

test "relative names are typed as before if a parent has taken both their ends along" {
  line = "sort rain/a ../rain/a ../tools/a"
  move = Move { from: "/top/w/rain", to: "/old/w/rain", parents: 2 }
  expect move.line(each("/top/w", "/top/w/rain", "/top/w/paper"), line) == line
}
