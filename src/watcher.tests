import system { Disks, FakeDisk }
import unix { ChangeKind, FakeWatch }

with Fs, Disk, Disks, FileInfo, FileControl = FakeDisk.new(), Watch = FakeWatch.new()

// Translates changes in /a, /b and /a/sub, whose ids are 11, 12 and 13.
fn translated(changes: [Change]) -> List<Event> {
  io.save("marker", "")
  var watcher = Watcher.open("marker")
  watcher.folders = Map.of_pairs([(11, "/a"), (12, "/b"), (13, "/a/sub")])
  watcher.translate(changes)
}

fn change(id: Int, kind: ChangeKind, name: Str, move_id: Int = 0) -> Change {
  Change { id, kind, name: copy name.bytes, move_id }
}

test "the halves of a rename are joined, even between folders and around other events" {
  expect translated([
    change(11, :moved_away, "tmp", move_id: 7),
    change(11, :moved_away, "gone", move_id: 8),
    change(12, :moved_here, "out", move_id: 7),
    change(12, :moved_here, "new", move_id: 9),
  ]) == [:renamed("/a/tmp", "/b/out"), :departed("/a/gone"), :arrived("/b/new")]
}

test "nothing is reported under the old name of a folder that has moved" {
  expect translated([
    change(13, :written, "before"),
    Change { ..change(11, :moved_away, "sub"), is_folder: true },
    change(13, :written, "after"),
  ]) == [:written("/a/sub/before"), :folder_departed("/a/sub")]
}

test "nothing that follows a loss is trusted" {
  expect translated([
    change(11, :written, "x"),
    change(-1, :events_lost, ""),
    change(11, :written, "y"),
  ]) == [:written("/a/x"), :lost]
}
