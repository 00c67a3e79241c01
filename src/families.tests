import io
import system { FakeDisk }
import unix { FakeProcess, Process }
import ./stories { Story }

with Fs, Disk, FileInfo, FileControl = FakeDisk.new(), Process = FakeProcess.new()

// A process's start is its pid, unless the pid has been used before.
fn spawn(pid: Pid, parent: Pid, environment: Str = "A=1", start: Int? = none) {
  io.make_folders("/proc/{pid}")
  io.save("/proc/{pid}/stat", "{pid} (tool) S {parent}{" 1".repeat(17)} {start else pid} 0")
  io.save("/proc/{pid}/environ", environment)
}

fn exit(pid: Pid) { io.remove_tree("/proc/{pid}") }

fn Families.launch(edit self, edit story: Story, pid: Pid) -> RunId {
  run = story.begin("tool")
  @add(run, Leader { pid, start: pid, token: "token{pid}" })
  run
}

fn Families.pids_of(self, run: RunId) -> List<Pid> {
  @members.filter_map((pid, member) => if member.run == run { pid } else { none }).sorted()
}

test "a run lasts until its last descendant has exited" {
  var story = Story {}, families = Families.new(own_pid: 13)
  for (pid, parent) in [(2, 1), (9, 2), (10, 9), (11, 10), (12, 2), (13, 9)] { spawn(pid, parent) }
  run = families.launch(edit story, 9)
  expect families.refresh().is_empty() and families.pids_of(run) == [9, 10, 11]

  for pid in [9, 10] { exit(pid) }
  spawn(11, parent: 1)
  expect families.refresh().is_empty() and families.pids_of(run) == [11]

  spawn(11, parent: 1, start: 500)
  expect families.refresh() == [run]
}

test "an orphan that was never seen with its parent is known by its variable" {
  var story = Story {}, families = Families.new(own_pid: 3)
  spawn(9, parent: 1)
  run = families.launch(edit story, 9)
  spawn(10, parent: 1, environment: "")
  spawn(11, parent: 1, environment: "WMTF_RUN=token99")
  _ = families.refresh()
  exit(9)
  spawn(10, parent: 1, environment: "A=1\0WMTF_RUN=token9\0")
  expect families.refresh().is_empty() and families.pids_of(run) == [10]
}

test "a run inside a run has its own processes" {
  var story = Story {}, families = Families.new(own_pid: 3)
  spawn(9, parent: 1)
  outer = families.launch(edit story, 9)
  spawn(10, parent: 9)
  _ = families.refresh()
  inner = families.launch(edit story, 10)
  spawn(11, parent: 10)
  _ = families.refresh()
  expect families.pids_of(outer) == [9] and families.pids_of(inner) == [10, 11]
}

test "a process that /proc stops showing keeps its run going until it really exits" {
  var story = Story {}, families = Families.new(own_pid: 3)
  spawn(9, parent: 1)
  Process.live_pids = [9]
  run = families.launch(edit story, 9)
  if each(true, false) { io.remove_tree("/proc/9") } else { Fs.denied = ["/proc/9/stat"] }
  expect families.refresh().is_empty() and families.members[9].is_unlisted

  Process.live_pids = []
  expect families.refresh() == [run]
}
