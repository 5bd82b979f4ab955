// Chooses who goes on a machine's list.
import ./machine { Announcement, Machine }
import ./rules { has_priority, is_far, may_meet }

pub const max_partners = 8

// The most partners that a machine wants on one list.
pub type Want = Int where 1 <= it <= max_partners

// A loopback address would lead a machine on any other host back to itself.
fn can_reach(asker: Announcement, peer: Announcement) -> Bool {
  peer.endpoint.address.scope() is not :loopback or asker.endpoint.address.scope() is :loopback
}

fn is_useful(asker: Announcement, peer: Announcement) -> Bool {
  is_itself = peer.name == asker.name or peer.endpoint == asker.endpoint
  not is_itself and not (asker.is_finished() and peer.is_finished()) and can_reach(asker, peer)
}

spec fn is_in_turn_order(machines: [Machine], queue: [Size]) -> Bool {
  every later in 0..queue.size {
    every earlier in 0..later {
      machines[queue[earlier]].last_turn <= machines[queue[later]].last_turn
    }
  }
}

// Returns the positions of the useful peers in the asker's rack, and of those outside it. Each list
// begins with the peer that has waited longest.
fn queues(
  machines: [Machine],
  asker: Announcement,
  now: MonotonicTime,
) -> (List<Size>, List<Size>) {
  claim every at in result.0 {
    at < machines.size and may_meet(asker, machines[at], now) and not is_far(asker, machines[at])
  }

  claim every at in result.1 {
    at < machines.size and may_meet(asker, machines[at], now) and is_far(asker, machines[at])
  }

  claim every at, peer in machines {
    if may_meet(asker, peer, now) { result.0.has(at) or result.1.has(at) }
  }

  claim result.0.size + result.1.size == machines.count(peer => may_meet(asker, peer, now))
  claim result.0.all_distinct(at => at) and result.1.all_distinct(at => at)
  claim is_in_turn_order(machines, result.0) and is_in_turn_order(machines, result.1)

  var near = List<Size>(), far = List<Size>()
  for at, peer in machines {
    invariant every done in 0..at {
      if may_meet(asker, machines[done], now) { near.has(done) or far.has(done) }
    }

    if not peer.is_active(now) or not is_useful(asker, peer.latest) { continue }
    if peer.latest.rack == asker.rack { near.push(at) } else { far.push(at) }
  }

  near.sort_by_int(at => machines[at].last_turn)
  far.sort_by_int(at => machines[at].last_turn)
  (near, far)
}

// With the near peers queued ahead of the far ones, the last place is drawn from this position on.
// That's the far ones, or if there are none, the near ones that the earlier places leave over.
fn first_candidate(near_count: Size, far_count: Size, want: Want) -> Int {
  if far_count > 0 { near_count } else { min(want, near_count) - 1 }
}

// Returns the positions in `machines` of the asker's partners, with those in its own rack first.
// Of equally near peers, those that have waited longest for a turn are chosen.
//
// `luck` picks the last place. With turns alone, machines or racks that announce in step could pair
// off, and never hear of the rest. A list of one has only that place.
pub fn choose(
  machines: [Machine],
  asker: Announcement,
  now: MonotonicTime,
  luck: Size,
  want: Want,
) -> List<Size> {
  claim every at in result { at < machines.size and may_meet(asker, machines[at], now) }
  claim result.all_distinct(at => at)
  claim result.size == min(want, machines.count(peer => may_meet(asker, peer, now)))
  claim if machines.any(peer => may_meet(asker, peer, now) and is_far(asker, peer)) {
    result.size > 0 and is_far(asker, machines[result[result.size - 1]])
  }

  // Apart from the last place, nobody is passed over for a peer that's farther or had a later turn.
  claim every at, peer in machines {
    if may_meet(asker, peer, now) and not result.has(at) {
      every place in 0..result.size - 1 { not has_priority(asker, peer, machines[result[place]]) }
    }
  }

  // Nor does anybody come after such a peer, unless it was drawn from another rack.
  claim every later in 0..result.size {
    every earlier in 0..later {
      (later == result.size - 1 and is_far(asker, machines[result[later]]))
        or not has_priority(asker, machines[result[later]], machines[result[earlier]])
    }
  }

  (near, far) = queues(machines, asker, now)
  if near.is_empty() and far.is_empty() { return [] }
  first = first_candidate(near.size, far.size, want)
  var queue = near
  queue.append(far)
  drawn = queue.remove(first + luck % (queue.size - first))

  // The queue still has every useful peer but the one that was drawn.
  prove every at, peer in machines {
    if may_meet(asker, peer, now) and at != drawn { queue.has(at) }
  }

  // It's also in order of priority, so wherever it's cut off, nobody is passed over.
  prove every later in 0..queue.size {
    every earlier in 0..later {
      not has_priority(asker, machines[queue[later]], machines[queue[earlier]])
    }
  }

  queue.truncate(want - 1)
  queue.push(drawn)
  queue
}

// Whatever the turns are, some draw puts this peer on the list, so no order of announcing can keep
// the two apart. That's so for any useful peer in another rack, or for any at all if there's none.
pub proof fn can_be_drawn(
  machines: [Machine],
  asker: Announcement,
  now: MonotonicTime,
  want: Want,
  at: Size,
) {
  require at < machines.size and may_meet(asker, machines[at], now)
  require is_far(asker, machines[at])
    or not machines.any(peer => may_meet(asker, peer, now) and is_far(asker, peer))
  claim any luck in 0..machines.size { choose(machines, asker, now, luck, want).has(at) }

  // The draw that does it is the peer's position among the candidates. One that isn't among them is
  // listed by turn, whatever the draw.
  spec (near, far) = queues(machines, asker, now)
  spec candidates = (near + far)[first_candidate(near.size, far.size, want)..]
  spec lucky = candidates.find(at) else 0
  prove choose(machines, asker, now, lucky, want).has(at)
}
