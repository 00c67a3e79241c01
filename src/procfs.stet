// Reads /proc. A process can exit or hide itself at any moment, so each call may come back empty.
import file_details
import io
import system
import tasks
import unix { Machine, Metadata, Process, ProcessControl }

pub type Pid = Int

// `start` is in clock ticks since boot, and tells a process from a later one with the same pid.
pub data Status { name: Text, parent: Pid, start: Int }

pub data OpenMode { reads: Bool, writes: Bool, appends: Bool }

pub fn pids() -> List<Pid> { io.list_names("/proc").filter_map(name => name.to_int()) }

// Returns none once the process has exited, even if its parent has yet to collect it.
pub fn status(pid: Pid) -> Status? { parse_status(try read("/proc/{pid}/stat")) }

// Whether a process is running although /proc won't show it, as with the mount option hidepid.
pub fn is_unlisted(pid: Pid) -> Bool { read("/proc/{pid}/stat") is none and Process.is_alive(pid) }

// Returns true as soon as one of the processes has exited, or false once it's canceled.
pub fn wait_for_exit(awaited: [Pid]) -> Bool {
  has_exited = tasks
    .map(awaited, pid => {
      is_over = match Machine.process(pid) {
        :ok(process) =>
          process.start_time is some(start) and ProcessControl.wait_for_exit(pid, start) is :exited
        :failed(reason) => reason is :missing
      }

      if is_over { tasks.cancel_siblings() }
      is_over
    })
    .has(true)

  if not has_exited { _ = tasks.sleep(forever) }
  has_exited
}

pub fn command_line(pid: Pid) -> List<Text> { entries(read("/proc/{pid}/cmdline") else []) }

// Each entry is NAME=VALUE. There are none for a moment while a process starts a new program.
pub fn environment(pid: Pid) -> List<Text> { entries(read("/proc/{pid}/environ") else []) }

// A process hides its files if it's set-user-ID, or its program can't be read, or it asks to.
pub data OpenFiles { by_descriptor: List<(Int, Metadata)>, are_hidden: Bool }

pub fn open_files(pid: Pid) -> OpenFiles {
  var by_descriptor = List<(Int, Metadata)>(), was_denied = false
  names = io.list_names("/proc/{pid}/fd") catch e {
    was_denied = is_denial(e)
    []
  }

  for descriptor in names.filter_map(name => name.to_int()) {
    file = follow("/proc/{pid}/fd/{descriptor}") catch e {
      if is_denial(e) { was_denied = true }
      continue
    }

    by_descriptor.push((descriptor, file else continue))
  }

  OpenFiles { by_descriptor, are_hidden: was_denied and is_guarded(pid) }
}

// A descriptor is also denied if it's closed as it's looked up, so this tries a link that lasts.
// That's denied for a process that's exiting too, but it has no command line by then.
fn is_guarded(pid: Pid) -> Bool {
  _ = follow("/proc/{pid}/root") catch e {
    return is_denial(e) and not command_line(pid).is_empty()
  }

  false
}

fn is_denial(take failure: io.Error) -> Bool {
  if is_our_fault(failure) { fail failure }
  failure.reason is :denied
}

// Those of `inodes` that no process in sight has open for writing. A file is only looked up if
// fdinfo lacks its inode, since a stranger's file may be on a disk that hangs.
pub fn without_writers(take inodes: Set<Int>) -> Set<Int> {
  for pid in pids().sorted().reversed() {
    if inodes.is_empty() { break }
    names = io.list_names("/proc/{pid}/fd") catch e {
      if is_our_fault(e) { fail e } else { continue }
    }

    for descriptor in names.filter_map(name => name.to_int()) {
      info = read("/proc/{pid}/fdinfo/{descriptor}") else continue
      if parse_flags(info)?.writes != true { continue }
      inode = field(info, "ino:")?.to_int() else opened_file(pid, descriptor)?.inode else continue
      inodes.swap_remove(inode)
    }
  }

  inodes
}

pub fn opened_file(pid: Pid, descriptor: Int) -> Metadata? {
  look_up("/proc/{pid}/fd/{descriptor}")
}

// Returns none if the descriptor no longer has that inode.
pub fn open_mode(pid: Pid, descriptor: Int, inode: Int) -> OpenMode? {
  parse_open_mode(try read("/proc/{pid}/fdinfo/{descriptor}"), inode)
}

// The file that a name means to that process.
pub fn named_file(pid: Pid, name: Str) -> Metadata? {
  if name.starts_with("/") { return look_up(name) }
  follow("/proc/{pid}/cwd/{name}") catch e {
    if is_our_fault(e) { fail e }

    // A name that leads above the working folder has to start from its real path.
    look_up("{try working_folder(pid)}/{name}")
  }
}

// The pipe that a name means to that process. The name may stand for one of its descriptors, as the
// one that a shell makes for `<(…)` does.
pub fn named_pipe(pid: Pid, name: Str) -> Metadata? {
  file = try match descriptor_named(name) {
    some(descriptor) => opened_file(pid, descriptor)
    none => named_file(pid, name)
  }

  if file.kind is :pipe { file } else { none }
}

fn descriptor_named(name: Str) -> Int? {
  match name {
    "/dev/stdin" => 0
    "/dev/stdout" => 1
    "/dev/stderr" => 2
    else => (try (name.strip_prefix("/dev/fd/") else name.strip_prefix("/proc/self/fd/"))).to_int()
  }
}

// Its real path, unless it has none, as when it has been removed.
pub fn working_folder(pid: Pid) -> Text? { real_path("/proc/{pid}/cwd") }

// The same for a file that it has open.
pub fn opened_path(pid: Pid, descriptor: Int) -> Text? { real_path("/proc/{pid}/fd/{descriptor}") }

fn real_path(link: Str) -> Text? {
  io.real_path(system.any_path(link)) catch e {
    if is_our_fault(e) { fail e } else { none }
  }
}

fn follow(path: Str) -> Metadata? { file_details.metadata(system.any_path(path), follow: true) }

fn look_up(path: Str) -> Metadata? {
  follow(path) catch e {
    if is_our_fault(e) { fail e } else { none }
  }
}

fn read(path: Path) -> List<u8>? {
  io.read(path) catch e {
    if is_our_fault(e) { fail e } else { return none }
  }
}

// These say nothing about the process, so they mustn't be taken for its exit.
fn is_our_fault(failure: io.Error) -> Bool { failure.reason is :too_many | :canceled }

fn entries(block: [u8]) -> List<Text> {
  block.split(0).filter(entry => not entry.is_empty()).map(entry => system.decode_file_name(entry))
}

fn parse_status(line: [u8]) -> Status? {
  // The name is in parentheses, and may contain any of its own.
  (head, rest) = line.cut_last(')')
  name = try head.cut('(').1
  fields = (try rest).words().list()
  (state, threads) = (try fields.get(0), try fields.get(17))

  // A process whose first thread has exited is shown as a zombie while its others work on.
  if state == "X".bytes or (state == "Z".bytes and threads == "1".bytes) { return none }
  Status {
    name: system.decode_file_name(name),
    parent: try (try fields.get(1)).to_int(),
    start: try (try fields.get(19)).to_int(),
  }
}

const access_mask = 0o3
const write_only = 0o1
const read_write = 0o2
const append_flag = 0o2000
const path_only_flag = 0o10000000

fn parse_open_mode(info: [u8], inode: Int) -> OpenMode? {
  // Linux has only given the inode here since 5.14.
  if field(info, "ino:") is some(number) and number.to_int() != inode { return none }
  parse_flags(info)
}

fn parse_flags(info: [u8]) -> OpenMode? {
  flags = try (try field(info, "flags:")).parse_digits(8)
  if (flags & path_only_flag) != 0 { return none }
  access = flags & access_mask
  OpenMode {
    reads: access != write_only,
    writes: access == write_only or access == read_write,
    appends: (flags & append_flag) != 0,
  }
}

fn field(info: [u8], label: Str) -> [u8]? {
  for line in info.split('\n') {
    if line.strip_prefix(label) is some(value) { return value.trim() }
  }

  none
}
