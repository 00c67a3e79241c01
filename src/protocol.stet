// What's said on the daemon's socket: one request and one reply, each a line of JSON. Questions are
// answered from the journal by whoever asks them, so that a long answer doesn't hold up sampling.
import json { Json }
import net
import sockets { Sockets }
import unix { Process }
import ./declarations { Declarations }

pub type Request =
  | begin(Begin)  // The caller is about to become this command.
  | watch(folder: Text)
  | unwatch(folder: Text)
  | check(paths: List<Text>)  // Bring the journal up to date, and look at these files again.
  | stop

// A command waits this long for a recorder that's starting up or stuck.
pub const patience = 5s

// The caller starts the command anyway at `deadline`, which is in nanoseconds since boot.
pub data Begin {
  command: CommandWords,
  folder: Text,
  token: Text,
  deadline: Int,
  declared: Declarations = Declarations {},
}

pub type CommandWords = List<Text> where not it.is_empty()

pub type Reply = done(Condition) | refused(why: Text)

pub data Condition {
  pid: Int,
  unreachable: List<Text>,
  journal_size: Int = 0,
  moved_from: Text? = none,  // Where the folder was, if `watch` has carried on its history.
}

pub Request is Json
pub Reply is Json

// The exit code of a daemon that finds another one running.
pub const already_running: u8 = 3

// The process at the other end, or none if it's another user's.
pub fn trusted_peer(connection: net.Conn) -> Int? {
  :known(peer) = Sockets.peer_credentials(connection) else return none
  if peer.user == Process.user() { peer.process } else { none }
}
