// What `stale` says when files are made from each other in circles, against a model of what each
// one holds.
import random
import ./history { VersionId }
import ./stories { Story }
import ./worlds { File }

type Step = make(File, from: List<File>, is_declared: Bool) | correct(File) | remove(File)

fn busy_steps(seed: u32) -> List<Step> {
  var rng = random.new(seed)
  List.filled_by(rng.below(25), _ => {
    file = File.all[rng.below(4)]
    from = List.filled_by(1 + rng.below(2), _ => File.all[rng.below(4)])
    match rng.below(12) {
      0 => Step.correct(file)
      1 => :remove(file)
      else => :make(file, from, rng.below(2) == 0)
    }
  })
}

test "a file is listed just if it holds an old version other than through that one's replacement" (
  seed: u32,
  more: List<Step>,
) {
  var story = Story.with_sources(File.all.map(file => file.name))
  var held = Map<File, Set<VersionId>>(), replaced = Set<VersionId>()
  for at, step in busy_steps(seed) + more {
    match step {
      :make(file, from, is_declared) => {
        run = story.begin("./step{at}")
        var sources = Set<VersionId>()
        for input in from {
          sources.add(story.history.current(input.name) else continue)
          if held.get(input) is some(further) { sources.add_all(further) }
          story.read(run, input.name, if is_declared { :declared } else { :open })
        }

        earlier = story.history.latest(file.name) else panic("each file was there at first")
        story.save_slowly(run, "temporary")
        story.note(:renamed("temporary", file.name))
        story.end(run)
        replaced.add(earlier)
        sources.swap_remove(earlier)
        held[file] = sources
      }
      :correct(file) => {
        replaced.add(story.history.latest(file.name) else panic("each file was there at first"))
        story.save(file.name)
      }
      :remove(file) => {
        story.note(:removed(file.name))
        held.swap_remove(file)
      }
    }

    found = story.findings()
    for file in File.all {
      id = story.history.current(file.name) else continue
      expect found.has(id) == (held.get(file)?.has_any(replaced) else false)
    }
  }
}
