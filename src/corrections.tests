// What `stale` says of a run's other results, when an input that it rewrote changes again.
import ./history { RunId }
import ./observations { Holder, ReadEvidence }
import ./stories { Story, stamp_after }

type Reading = seen | named | named_by_child | named_after_writing
type Saving = seen | unseen | by_rename | twice

fn Story.tidy(edit self, path: Str, reading: Reading, saving: Saving, result: Str) {
  run = @begin("./tidy")
  if reading is :named_after_writing { @save(path) }
  holder = Holder { run, process: "tool", is_inherited: reading is :named }
  @note(:read(path, holder, if reading is :seen { :open } else { :named }))
  match saving {
    :seen => @save_slowly(run, path)
    :unseen => @save(path)
    :by_rename => @put_in_place(run, path)
    :twice => for _ in 0..2 { @save_slowly(run, path) }
  }

  @save_slowly(run, result)
  @end(run)
}

fn Story.put_in_place(edit self, run: RunId, path: Str) {
  @save_slowly(run, "temporary")
  @note(:renamed("temporary", path))
}

type Later =
  | rerun(Saving)
  | other_run
  | other_run_by_rename
  | by_hand
  | by_hand_as_new_file
  | moved_in_by_hand
  | in_a_gap
  | rename
  | rename_and_back

test "however an input was rewritten during its run, a later correction lists the other results" (
  changes: List<Later>,
) {
  var story = Story.with_sources(["raw"]), path = "raw"
  (reading, saving) = (each(Reading.all), each(Saving.all))
  if each(true, false) { story.tidy(path, reading, saving, "earlier") }
  story.tidy(path, reading, saving, "sum")
  story.derive(["sum"], "chart")

  // An unseen write during the run may have been a correction already.
  var is_stale = story.is_listed("sum")
  expect not is_stale or saving is :unseen
  for at, change in changes.first_items(5) {
    match change {
      :rerun(how) => story.tidy(path, reading, how, "again")
      :other_run => story.derive([], path)
      :other_run_by_rename => {
        run = story.begin("./fetch")
        story.put_in_place(run, path)
        story.end(run)
      }
      :by_hand => story.save(path)
      :by_hand_as_new_file => {
        story.note(:removed(path))
        story.save(path)
      }
      :moved_in_by_hand => {
        story.save("other")
        story.tidy("other", :seen, :seen, "other sum")
        story.note(:renamed("other", path))
      }
      :in_a_gap => {
        story.note(:gap(:stopped))
        story.note(:found(path, stamp_after(at + 1)))
      }
      :rename => {
        story.note(:renamed(path, "raw{at}"))
        path = "raw{at}"
      }
      :rename_and_back => {
        story.note(:renamed(path, "aside"))
        story.note(:renamed("aside", path))
      }
    }

    is_stale = is_stale or match change {
      :rerun(_) | :rename | :rename_and_back => false
      :other_run | :other_run_by_rename => reading is :seen
      else => true
    }

    expect story.is_listed("sum") == is_stale and story.is_listed("chart") == is_stale
    expect not story.is_listed(path) or changes.has(:in_a_gap)
  }
}

test "a scratch file that a run created can change afterward" {
  var story = Story {}
  run = story.begin("./loop")
  evidence = each(ReadEvidence.open, :named)
  for _ in 0..2 {
    story.save_slowly(run, "scratch")
    story.read(run, "scratch", evidence)
  }

  story.save_slowly(run, "scratch")
  story.save_slowly(run, "sum")
  story.end(run)
  story.save("scratch")
  expect not story.is_listed("sum")
}

test "a file that's kept open is corrected by a write after the run that also wrote to it" {
  var story = Story {}
  story.note(:written("gauge"))
  run = story.begin("./tidy")
  story.read(run, "gauge")
  story.hold(run, "gauge")
  story.note(:written("gauge"))
  story.save_slowly(run, "sum")
  story.end(run)
  expect not story.is_listed("sum")
  story.note(:written("gauge"))
  expect story.is_listed("sum")
}
