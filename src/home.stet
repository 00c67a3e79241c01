// The recorder's own folder, with its socket and its journal.
import error
import file_details
import io
import settings
import unix { Process }

pub type Home { pub readonly folder: Path }

// Makes the folder if it's missing. The runtime may warn about it on standard error.
pub fn Home.open() -> Home {
  folder = chosen_folder()
  io.make_private_folders(folder)
  checked(folder)
}

// Only looks, so that the runtime has nothing to warn about. It would also warn on connecting
// through a link that it won't follow. So unless the socket is there, with no link on the way to
// it, `try_elsewhere` has another process open the folder and connect first.
pub fn Home.open_quietly<E>(try_elsewhere: fn() fails E) -> Home {
  folder = chosen_folder()
  socket = Home { folder }.socket()
  is_direct = (io.real_path(socket) == socket.display()) catch _ { false }
  if not is_direct { try_elsewhere() }
  checked(folder)
}

fn chosen_folder() -> Path {
  folder = settings.path("WMTF_HOME")
    else settings.path("XDG_STATE_HOME/wmtf")
    else settings.path("HOME/.local/state/wmtf")
    else fail error.other("neither WMTF_HOME nor HOME is set")

  // A relative one would mean another recorder in each working folder.
  if not folder.display().starts_with("/") {
    fail error.other("the recorder's folder, {folder.display()}, has to be an absolute path")
  }

  folder
}

fn checked(folder: Path) -> Home {
  details = file_details.metadata(folder, follow: true) else fail io.error(folder, :missing)
  if details.user != Process.user() or (details.mode & 0o022) != 0 {
    fail error.other("other users can write to the recorder's folder, {folder.display()}")
  }

  Home { folder }
}

pub fn Home.socket(self) -> Path { "{@folder}/socket" }
pub fn Home.lock(self) -> Path { "{@folder}/lock" }
pub fn Home.marker(self) -> Path { "{@folder}/marker" }
pub fn Home.log(self) -> Path { "{@folder}/log" }
