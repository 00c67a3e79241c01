// Finds what's derived from many nodes in turn, where each search has a node that it can't enter.
// What an earlier search has dealt with for good is skipped, so they seldom cost more than one.
import ./spread { reversed }

pub type Flood {
  pub readonly edges: List<List<Size>>,  // What each node was derived from.
  users: List<List<Size>>,
  pub readonly is_done: List<Bool>,  // It has been found, and so has all that's derived from it.
  barrier: Size? = none,
  pub readonly recent: Set<Size> = Set(),  // The same, apart from what lies beyond that barrier.
}

pub fn Flood.of(take edges: List<List<Size>>) -> Flood {
  Flood { users: reversed(edges), is_done: List.filled(edges.size, false), edges }
}

// Returns a node and what's derived from it by a way around the barrier. It may leave out those
// that it has returned before.
pub fn Flood.search(edit self, start: Size, barrier: Size?) -> List<Size> {
  if barrier != @barrier {
    @settle()
    @barrier = barrier
  }

  found = walk(@users, @is_done, edit @recent, start, barrier)
  if not @is_blocked() { @settle() }
  found
}

fn walk(
  users: [List<Size>],
  is_done: [Bool],
  edit seen: Set<Size>,
  start: Size,
  barrier: Size?,
) -> List<Size> {
  var found = List<Size>(), position = 0
  if not is_done[start] and seen.add(start) { found.push(start) }
  while position < found.size {
    for next in users[found[position]] {
      if next != barrier and not is_done[next] and seen.add(next) { found.push(next) }
    }

    position += 1
  }

  found
}

fn Flood.is_blocked(self) -> Bool {
  @barrier is some(node) and not @is_done[node] and @edges[node].any(from => @recent.has(from))
}

// The recent nodes are done with, apart from those that the barrier is derived from.
fn Flood.settle(edit self) {
  var waiting = List<Size>()
  if @barrier is some(node) and not @is_done[node] { waiting.push(node) }
  var closing = replace(edit @recent, Set())
  while waiting.pop() is some(node) {
    for from in @edges[node] {
      if closing.swap_remove(from) { waiting.push(from) }
    }
  }

  for node in closing { @is_done[node] = true }
}
