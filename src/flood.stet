// Finds what's derived from many nodes in turn, where each search has a node that it can't enter.
// What an earlier search has dealt with for good is skipped, so they seldom cost more than one.
// Where there's no such node, spread.stet has a simpler search.
import ./spread { Steps, are_opposite, has_edge, leads_back, leads_in, leads_to, reversed }

pub type Flood {
  pub readonly edges: List<List<Size>>,  // What each node was derived from.
  users: List<List<Size>>,
  pub readonly is_done: List<Bool>,  // It has been found, and so has all that's derived from it.
  pub readonly barrier: Size? = none,
  pub readonly recent: Set<Size> = Set(),  // The same, apart from what lies beyond that barrier.
}
  claim @users.size == @edges.size and @is_done.size == @edges.size and are_opposite(@edges, @users)
  claim are_closed(@edges, @is_done, @recent, @barrier)

spec fn are_closed(
  edges: [List<Size>],
  is_done: [Bool],
  recent: Set<Size>,
  barrier: Size?,
) -> Bool {
  is_done.size == edges.size
    and (every node in recent { node < edges.size })
    and every from: Size, to: Size {
      if to < edges.size and has_edge(edges, from, to) {
        is_done[from]
          or (not is_done[to] and (not recent.has(to) or from == barrier or recent.has(from)))
      }
    }
}

pub spec fn Flood.has_found(self, node: Size) -> Bool {
  node < @edges.size and (@is_done[node] or @recent.has(node))
}

pub fn Flood.of(take edges: List<List<Size>>) -> Flood {
  claim result.edges == edges and every node: Size { not result.has_found(node) }

  Flood { users: reversed(edges), is_done: List.filled(edges.size, false), edges }
}

// Returns a node and what's derived from it by a way around the barrier. It may leave out those
// that it has returned before.
pub fn Flood.search(edit self, start: Size, barrier: Size?) -> List<Size> {
  require start < @edges.size
  claim @edges == old @edges
  claim every node in result { leads_to(@edges, node, start, barrier) }
  claim every node: Size {
    if @has_found(node) or leads_to(@edges, node, start, barrier) {
      (old self).has_found(node) or result.has(node)
    }
  }

  if barrier != @barrier {
    @settle()
    @barrier = barrier
  }

  found = walk(@edges, @users, @is_done, edit @recent, start, barrier)
  proof has_found_all(self, start, barrier)
  if not @is_blocked() { @settle() }
  found
}

fn walk(
  edges: [List<Size>],
  users: [List<Size>],
  is_done: [Bool],
  edit seen: Set<Size>,
  start: Size,
  barrier: Size?,
) -> List<Size> {
  proved require users.size == edges.size and are_opposite(edges, users)
  proved require are_closed(edges, is_done, seen, barrier)
  claim are_closed(edges, is_done, seen, barrier) and (is_done[start] or seen.has(start))
  claim every node in result { leads_to(edges, node, start, barrier) }
  claim every node in seen { (old seen).has(node) or result.has(node) }

  var found = List<Size>(), position = 0
  if not is_done[start] and seen.add(start) { found.push(start) }
  while position < found.size {
    invariant every from: Size, to: Size {
      if seen.has(to) and has_edge(edges, from, to) {
        from == barrier or is_done[from] or seen.has(from) or found[position..].has(to)
      }
    }

    node = found[position]
    for at, next in users[node] {
      invariant every from: Size, to: Size {
        if seen.has(to) and has_edge(edges, from, to) {
          from == barrier
            or is_done[from]
            or seen.has(from)
            or found[position + 1..].has(to)
            or (to == node and users[node][at..].has(from))
        }
      }

      if next != barrier and not is_done[next] and seen.add(next) {
        proof leads_back(edges, next, node, start, barrier)
        found.push(next)
      }
    }

    position += 1
  }

  found
}

fn Flood.is_blocked(self) -> Bool {
  @barrier is some(node) and not @is_done[node] and @edges[node].any(from => @recent.has(from))
}

// The recent nodes are done with, apart from those that the barrier is derived from.
fn Flood.settle(edit self) {
  claim @edges == old @edges and @recent.is_empty()
  claim every node: Size {
    if @has_found(node) { (old self).has_found(node) }
  }

  var waiting = List<Size>()
  if @barrier is some(node) and not @is_done[node] { waiting.push(node) }
  var closing = replace(edit @recent, Set())
  while waiting.pop() is some(node) {
    invariant every other in closing { (old @recent).has(other) }
    invariant every from: Size, to: Size {
      if closing.has(to) and has_edge(@edges, from, to) {
        @is_done[from] or closing.has(from) or waiting.has(from)
      }
    }

    for at, from in @edges[node] {
      invariant every other in closing { (old @recent).has(other) }
      invariant every user: Size, to: Size {
        if closing.has(to) and has_edge(@edges, user, to) {
          @is_done[user]
            or closing.has(user)
            or waiting.has(user)
            or (user == node and @edges[node][at..].has(to))
        }
      }

      if closing.swap_remove(from) { waiting.push(from) }
    }
  }

  spec was_done = @is_done
  closed = closing.keys()
  for at, node in closed {
    invariant @is_done.size == was_done.size
    invariant every other, is_done in @is_done {
      is_done == (was_done[other] or closed[..at].has(other))
    }

    @is_done[node] = true
  }
}

pub proof fn has_found_all(flood: Flood, start: Size, barrier: Size?) {
  require flood.has_found(start) and (flood.is_done[start] or barrier == flood.barrier)
  claim every node: Size {
    if leads_to(flood.edges, node, start, barrier) { flood.has_found(node) }
  }

  prove every node: Size, steps: Steps {
    if leads_in(flood.edges, node, start, steps.count, barrier) { flood.has_found(node) }
  } by {
    has_found_in(flood, node, start, barrier, steps.count)
  }
}

proof fn has_found_in(flood: Flood, from: Size, to: Size, barrier: Size?, steps: Int) {
  require flood.has_found(to) and (flood.is_done[to] or barrier == flood.barrier)
  require leads_in(flood.edges, from, to, steps, barrier)
  claim flood.has_found(from)

  if steps > 0 {
    prove every node: Size {
      if node != barrier
          and has_edge(flood.edges, node, to)
          and leads_in(flood.edges, from, node, steps - 1, barrier) {
        flood.has_found(from)
      }
    } by {
      has_found_in(flood, from, node, barrier, steps - 1)
    }
  }
}
