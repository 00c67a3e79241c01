// The daemon's loop. If it can't go on recording, as on a full disk, it exits, and the next daemon
// records the time in between as a gap.
import conns { Conns }
import io
import json
import net
import sockets
import tasks
import unix { Process }
import ./home { Home }
import ./procfs
import ./protocol { Condition, Reply, Request }
import ./recorder { Recorder, Refusal }

// A sync can hold up sampling for a long time, so it waits until all has been quiet for this long.
const sync_delay = 1s

const client_limits = conns.Limits {
  max_unsent_bytes: 1 << 20,
  max_connections: 512,
  idle_timeout: 10m,
  write_timeout: 30s,
}

data Caller { pid: Int, received: List<u8> = [] }

type Daemon {
  recorder: Recorder,
  clients: Conns<Int> = Conns.new(client_limits),
  callers: Map<Int, Caller> = Map(),  // The clients whose requests have yet to arrive in full.
  accepted: Int = 0,
  last_round: MonotonicTime,
  is_stopping: Bool = false,
}

pub fn serve(home: Home) -> u8 {
  _lock = io.lock(home.lock(), 0s) catch io.Error { reason: :busy, .. } {
    return io.report(protocol.already_running, "wmtf: the recorder is already running")
  }

  // Clients queue up while the journal is read and the folders are surveyed.
  listener = net.listen_at(home.socket())
  sockets.receive_signals([:term, :int, :hup], signals => {
    var daemon = Daemon { recorder: Recorder.open(home), last_round: Clock.monotonic() }
    while not daemon.is_stopping { daemon.turn(listener, signals) }
    daemon.recorder.stop()
  })

  0
}

fn Daemon.turn(edit self, listener: net.Conn, signals: sockets.SignalQueue) {
  (_, changes, signal, has_exit, _) = {
    (recorder, time_left, awaited) = (@recorder, @time_to_next_chore(), @recorder.awaited())
    tasks.race(
      () => @clients.wait_and_accept([listener.id()]),
      () => recorder.wait_for_changes(),
      () => signals.next(),
      () => procfs.wait_for_exit(awaited),
      () => tasks.sleep(time_left),
    )
  }

  @recorder.keep(changes)
  if signal is not none { @is_stopping = true }
  while @clients.next() is some(event) { @handle(event) }
  if @time_to_next_chore() > 0s and not has_exit { return }
  if @recorder.is_busy() {
    @recorder.round()
    @last_round = Clock.monotonic()
  } else {
    @recorder.sync()
  }
}

fn Daemon.time_to_next_chore(self) -> Duration {
  since_round = Clock.monotonic() - @last_round
  if @recorder.is_busy() { return max(@recorder.pause - since_round, 0s) }
  time_to_sync = if @recorder.is_synced() { forever } else { sync_delay - since_round }
  max(min(time_to_sync, @recorder.time_to_next_stamp()), 0s)
}

fn Daemon.handle(edit self, take event: conns.Event<Int>) {
  match take event {
    :accepted(connection, _) => {
      pid = protocol.trusted_peer(connection) else return
      @accepted += 1
      if @clients.add(@accepted, connection) { @callers[@accepted] = Caller { pid } }
    }
    :data(client, bytes) => {
      edit caller = @callers.get(client) else return
      caller.received.extend(bytes)
      if bytes.has('\n') { @reply_to(client) }
    }
    :read_closed(client) => @clients.close(client)
    :closed(client, _) => @callers.swap_remove(client)
    :writable(_) => {}
  }
}

fn Daemon.reply_to(edit self, client: Int) {
  caller = @callers.swap_remove(client) else panic("it has just sent a request")
  reply = @answer(caller) catch Refusal { why } { :refused(why) }
  _ = @clients.send(client, "{json.encode(reply)}\n")  // A client that has gone needs no reply.
  @clients.close(client)
}

fn Daemon.answer(edit self, caller: Caller) -> Reply {
  request = json.decode<Request>(caller.received) catch e {
    fail Refusal { why: "the recorder didn't understand the request: {e}" }
  }

  var moved_from: Text? = none
  match request {
    :begin(begin) => @recorder.begin(caller.pid, begin)
    :watch(folder) => moved_from = @recorder.watch(folder)
    :unwatch(folder) => @recorder.unwatch(folder)
    :check(paths) => @recorder.check(paths)
    :stop => @is_stopping = true
  }

  :done(Condition {
    pid: Process.pid(),
    unreachable: @recorder.unreachable(),
    journal_size: @recorder.journal_size(),
    moved_from,
  })
}
