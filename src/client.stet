// Calls the daemon, and starts it if need be.
import error
import exec
import json
import net
import streams
import system
import tasks
import ./home { Home }
import ./protocol { Condition, Reply, Request }

const start_limit = 10s

// A daemon that's on its way out can still be connected to, and then never replies.
const attempts = 3

// Starts the daemon if need be, as a child of this process.
pub fn call(home: Home, request: Request) -> Condition {
  call_by(home, request, () => connect_or_start(home))
}

// Returns once the daemon is listening, which is before it has looked through the folders.
pub fn start(home: Home) { _ = connect_or_start(home) }

// Has another process do `start`, and keeps what that prints out of this one's streams. And if the
// daemon were this one's child, a command that this process turned into would never finish waiting
// for all its children.
pub fn start_elsewhere() {
  starter = exec.run("/proc/self/exe start --no-wait")
  if starter.status == :exited(0) { return }

  // Any warnings come before its reason.
  said = starter.error.utf8_lossy()
  why = said.lines().last()?.strip_prefix("wmtf: ") else "the recorder couldn't be started"
  fail error.other(system.unquoted_line(why))
}

// The request is sent before the daemon is ready, so that it's heard even if the launcher gives up
// waiting.
pub fn call_as_launcher(home: Home, request: Request) -> Condition {
  call_by(home, request, () => connect(home) else {
    start_elsewhere()
    connect(home) else fail failure(home)
  })
}

// Returns none if the daemon isn't running.
pub fn call_if_running(home: Home, request: Request) -> Condition? {
  ask(try connect(home), request)
}

// Returns once the daemon has saved everything.
pub fn stop(home: Home) {
  connection = connect(home) else return
  {
    connection.add("{json.encode(Request.stop)}\n")
    while connection.next() is not none {}
  } catch _ {}  // It has exited already.
}

fn call_by<E>(home: Home, request: Request, reach: fn() -> net.Conn fails E) -> Condition {
  for _ in 0..attempts {
    if ask(reach(), request) is some(condition) { return condition }
  }

  fail failure(home)
}

// Returns none if there's no reply.
fn ask(connection: net.Conn, request: Request) -> Condition? {
  var lines = streams.LineReader.new(system.no_limit)
  has_reply = {
    connection.add("{json.encode(request)}\n")
    connection.next_line(edit lines)
  } catch _ {
    false
  }

  if not has_reply { return none }
  match json.decode<Reply>(lines.line()) {
    :done(condition) => condition
    :refused(why) => fail error.other(system.unquoted_line(why))
  }
}

// Returns none if the daemon isn't running.
fn connect(home: Home) -> net.Conn? {
  connection = net.connect_at(home.socket()) catch _ { return none }
  if protocol.trusted_peer(connection) is none {
    fail error.other("another user is listening at {home.socket().display()}")
  }

  connection
}

fn connect_or_start(home: Home) -> net.Conn {
  deadline = Clock.monotonic() + start_limit
  var daemon: exec.ChildId? = none
  loop {
    if connect(home) is some(connection) { return connection }
    if daemon is some(child) and exec.Exec.has_ended(child) {
      // If it found another daemon, that one may have been on its way out.
      if exec.wait_for_end(child) != :exited(protocol.already_running) { fail failure(home) }
      daemon = none
    }

    if daemon is none { daemon = spawn(home) }
    if Clock.monotonic() > deadline or tasks.sleep(5ms) is not :woke { fail failure(home) }
  }
}

fn spawn(home: Home) -> exec.ChildId {
  options = exec.Start { group: :new_session, folder: "/", error: :file(home.log(), :append) }
  match exec.start_detached("/proc/self/exe serve", options) {
    :started(child) => child
    :not_runnable => fail failure(home)
    :failed(reason) => fail error.other("the recorder couldn't be started: {reason}")
  }
}

fn failure(home: Home) -> error.Error {
  error.other("the recorder isn't answering; see {home.log().display()}")
}
