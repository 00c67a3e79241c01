// Keeps track of which processes belong to which run.
import ./history { RunId }
import ./observations { Leader }
import ./procfs { Pid, Status }

// A run's processes inherit this variable. It identifies one whose parent exited before it was
// seen.
pub const token_variable: Setting = "WMTF_RUN"

pub data Member { run: RunId, status: Status, is_unlisted: Bool = false }

pub type Families {
  pub readonly members: Map<Pid, Member> = Map(),
  leaders: Map<RunId, Leader> = Map(),
  strangers: Set<Pid> = Set(),
  own_pid: Pid,  // A run may have started the recorder, which mustn't keep that run going.
}

pub fn Families.new(own_pid: Pid) -> Families { Families { own_pid } }

pub fn Families.add(edit self, run: RunId, leader: Leader) {
  @leaders[run] = leader
  @strangers.swap_remove(leader.pid)
  if procfs.status(leader.pid) is some(status) and status.start == leader.start {
    @members[leader.pid] = Member { run, status }
  }
}

// Brings the members up to date, and returns the runs that have none left.
pub fn Families.refresh(edit self) -> List<RunId> {
  if @leaders.is_empty() { return [] }
  @scan()

  // The last member may have started a child after the list was taken, and then exited.
  if not @empty_runs().is_empty() { @scan() }
  ended = @empty_runs()
  for run in ended { @leaders.swap_remove(run) }

  // Nothing is scanned between runs, so a stranger's pid could be reused unnoticed.
  if @leaders.is_empty() { @strangers.clear() }
  ended
}

fn Families.empty_runs(self) -> List<RunId> {
  going = Set.of(@members.map((_, member) => member.run))
  @leaders.keys().filter(run => not going.has(run))
}

fn Families.scan(edit self) {
  pids = procfs.pids()
  listed = Set.of(pids)
  @strangers.retain(pid => listed.has(pid))

  var exited = List<Pid>()
  for pid, edit member in @members {
    if procfs.status(pid) is some(status) and status.start == member.status.start {
      (member.status, member.is_unlisted) = (status, false)
    } else if procfs.is_unlisted(pid) {
      member.is_unlisted = true
    } else {
      exited.push(pid)
    }
  }

  for pid in exited { @members.swap_remove(pid) }
  newcomers = pids
    .filter(pid => pid != @own_pid and not @members.has(pid) and not @strangers.has(pid))
    .filter_map(pid => (pid, try procfs.status(pid)))

  // Parents are placed before their children.
  for (pid, status) in newcomers.sorted_by(((_, status)) => status.start) { @place(pid, status) }
}

fn Families.place(edit self, pid: Pid, status: Status) {
  if @members.get(status.parent)?.run is some(run) {
    @members[pid] = Member { run, status }
    return
  }

  if @leaders.any((_, leader) => leader.start <= status.start) {
    environment = procfs.environment(pid)
    if environment.is_empty() { return }  // It may be between programs, so look again next time.
    for run, leader in @leaders {
      if environment.has("{token_variable}={leader.token}") {
        @members[pid] = Member { run, status }
        return
      }
    }
  }

  @strangers.add(pid)
}
