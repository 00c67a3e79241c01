// Tells whether a file has changed without reading it.
import system { FileTime }
import unix { Metadata }

// The time of the last change is there because no program can set it back, as `cp -p` does the time
// of modification. The device is left out, since its number can change at a reboot.
pub data Stamp { inode: Int, size: Int, modified: FileTime, changed: FileTime }

// The kernel dates files by a clock that ticks at least every 10 ms.
pub const clock_tick = 20ms
const coarse_clock_tick = 2s

pub fn Stamp.of(file: Metadata) -> Stamp {
  Stamp { inode: file.inode, size: file.size, modified: file.modified, changed: file.changed }
}

// Whether every later change is sure to give another stamp. One that came in the same tick of the
// disk's clock might not.
pub fn Stamp.is_reliable(self, taken: Moment) -> Bool {
  tick = if @changed.subsecond_nanos == 0 { coarse_clock_tick } else { clock_tick }
  not taken - tick < @changed.moment() < taken + tick
}

// Whether the two differ by no more than a rename, a new link or a change of mode would explain.
pub fn Stamp.has_same_contents(self, other: Stamp) -> Bool {
  @inode == other.inode and @size == other.size and @modified == other.modified
}

test "a stamp is only relied on once the disk's clock has moved on" {
  fine = FileTime.from_seconds(100, 1000)
  whole = FileTime.from_seconds(100)
  stamp = Stamp { inode: 1, size: 0, modified: fine, changed: fine }
  expect not stamp.is_reliable(fine.moment() + 5ms)
  expect stamp.is_reliable(fine.moment() + 25ms)
  expect not Stamp { ..stamp, changed: whole }.is_reliable(whole.moment() + 1s)
  expect Stamp { ..stamp, changed: whole }.is_reliable(whole.moment() + 2s)
  expect stamp.is_reliable(fine.moment() - 1h)  // A file from the future isn't waited for.
}
