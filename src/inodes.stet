// What each watched file looked like when it was last examined, by path and by inode. A descriptor
// in /proc is matched to a path by its inode, which holds good through renames.
import unix { Metadata }
import ./paths { last_part }
import ./stamps { Stamp }

pub data Inode { device: Int, number: Int }
pub data Look { inode: Inode, stamp: Stamp }

pub fn Inode.of(file: Metadata) -> Inode { Inode { device: file.device, number: file.inode } }
pub fn Look.of(file: Metadata) -> Look { Look { inode: Inode.of(file), stamp: Stamp.of(file) } }

// A file's hard links share an inode, so that can't show which of them has turned up at a new path.
// Renaming a folder keeps the names in it, so one that had the same name is tried first.
pub fn is_same_link(old_path: Str, new_path: Str) -> Bool {
  last_part(old_path) == last_part(new_path)
}

pub type Inodes { looks: Map<Text, Look> = Map(), paths: Map<Inode, List<Text>> = Map() }

pub fn Inodes.new() -> Inodes { Inodes {} }
pub fn Inodes.look_at(self, path: Str) -> Look? { @looks.get(path) }
pub fn Inodes.has(self, inode: Inode) -> Bool { @paths.has(inode) }

// A file with hard links has several.
pub fn Inodes.paths_of(self, inode: Inode) -> List<Text> { copy (@paths.get(inode) else return []) }

pub fn Inodes.put(edit self, path: Str, look: Look) {
  _ = @remove(path)
  @looks[path] = look
  @paths.get_or_insert(look.inode, []).push(path)
}

pub fn Inodes.remove(edit self, path: Str) -> Look? {
  look = try @looks.swap_remove(path)
  @paths[look.inode].retain(other => other != path)
  if @paths[look.inode].is_empty() { @paths.swap_remove(look.inode) }
  look
}

pub fn Inodes.rename(edit self, from: Str, to: Str) {
  _ = @remove(to)
  if @remove(from) is some(look) { @put(to, look) }
}
