import file_details
import system { Disks, FakeDisk }
import tasks
import ./stories { Story }

with Fs, Disk, Disks, FileInfo, FileControl = FakeDisk.new()

// /p is watched, and no identity is on record.
fn with_file(path: Str) -> Story {
  io.make_folders("/p/sub")
  io.save(system.any_path(path), "x")
  var story = Story {}
  story.note(:folder_added("/p"))
  story.save(path)
  story.note(:stamped(path, (files.look_at(path) else panic("it was just saved")).stamp))
  _ = tasks.sleep(3s)
  story
}

const move = Move { from: "/p", to: "/q" }

test "a folder is known by its time of creation, whatever has become of its files" {
  var story = Story {}
  story.note(:folder_identified("/p", Identity { inode: 1, created: 1 }))
  (inode, created) = (each(1, 2), each(1, 2))
  expect is_same_folder(story.history, move, Identity { inode, created })
    == (inode == 1 and created == 1)
}

test "with no time of creation, it takes the same inode and an untouched file" {
  var story = with_file("/p/sub/a")
  story.note(:folder_identified("/p", Identity { inode: 1, created: none }))
  io.rename("/p", "/q")
  (inode, is_copy) = (each(1, 2), each(true, false))
  if is_copy {
    file_details.copy_with_times("/q/sub/a", "/a")
    io.rename("/a", "/q/sub/a")
  }

  expect is_same_folder(story.history, move, Identity { inode, created: none })
    == (inode == 1 and not is_copy)
}

test "a folder that only an older build has watched is known by a file at its top" {
  story = with_file("/p/a")
  io.rename("/p", "/q")
  expect move_to(story.history, "/q") == move
}

test "a new folder that has taken over its subfolders isn't it" {
  story = with_file("/p/sub/a")
  io.make_folders("/q")
  io.rename("/p/sub", "/q/sub")
  io.remove("/p")
  expect move_to(story.history, "/q") is none
}
