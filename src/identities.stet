// Recognizes a watched folder in a new place.
import io
import system
import unix { FileInfo }
import ./files
import ./history { History, Run }
import ./listings
import ./moves { Move }
import ./paths
import ./sampler

// A removed folder's inode is soon used again, but not with the same time of creation. The device
// is left out, since its number can change at a reboot.
pub data Identity { inode: Int, created: Int? }

// Returns none unless there's a folder there that this user can read.
pub fn identity_at(folder: Str) -> Identity? {
  path = system.any_path(folder)
  {
    if io.stat_no_follow(path)?.kind != :folder { return none }
    opened = io.Folder.open_to_read(path)
    created = if FileInfo.id_of(opened.handle) is :ok(id) and id.created != 0 {
      id.created
    } else {
      none
    }

    Identity { inode: (try opened.stat()).inode, created }
  } catch _ {
    none
  }
}

// Returns none unless a watched folder has moved there, and its history can be carried on.
pub fn move_to(history: History, folder: Str) -> Move? {
  found = try identity_at(folder)
  from = try history.folders.last_where(top => {
    is_vacant(top) and is_same_folder(history, Move { from: top, to: folder }, found)
  })

  is_apart = history.folders.all(top => {
    top == from or not (paths.is_within(top, folder) or paths.is_within(folder, top))
  })

  if not is_apart { return none }
  var parents = 0, above = paths.parent(from)
  while is_vacant(above) { (parents, above) = (parents + 1, paths.parent(above)) }
  Move { from, to: folder, parents, aliases: aliases_of(history, from) }
}

// A shell's $PWD often goes through a link, such as a home folder's.
fn aliases_of(history: History, folder: Str) -> Set<Text> {
  ending = folder[paths.parent(folder).size..]
  var suspects = Set<Text>()
  for run in history.runs {
    for name in names_given_to(run) {
      _ = paths.any_upward(name, above => {
        if above.ends_with(ending) { suspects.add(above) }
        false
      })
    }
  }

  suspects.filter(name => name != folder and listings.own_place(name) == folder)
}

fn names_given_to(run: Run) -> List<Text> {
  inputs = run.launch.declared.inputs[..]
  typed = sampler.possible_names(run.launch.command).keys() + inputs.map(input => input.given)
  typed.filter_map(name => listings.absolute(run.launch.folder, name))
    + inputs.flat_map(input => input.listing.files.map(file => file.name))
    + run.reads.flat_map(read => read.given_names)
}

fn is_vacant(path: Str) -> Bool {
  (io.stat_no_follow(system.any_path(path)) catch e { return e.reason is :not_folder }) is none
}

fn is_same_folder(history: History, move: Move, found: Identity) -> Bool {
  // An older build noted no identity. But a file's stamp changes if it goes to another folder.
  known = history.identities.get(move.from) else return history.names.any((path, _) => {
    paths.parent(path) == move.from and has_come_along(history, move, path)
  })

  if (known.created, found.created) is (some(_), some(_)) { return known == found }
  known.inode == found.inode
    and history.names.any((path, _) => move.takes(path) and has_come_along(history, move, path))
}

// No copy has the same stamp, even if it gets the same inode.
fn has_come_along(history: History, move: Move, path: Str) -> Bool {
  history.latest(path) is some(id)
    and history.versions[id].stamp is some(stamp)
    and files.look_at(move.path(path))?.stamp == stamp
}
