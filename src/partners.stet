// Chooses who goes on a machine's list.
import ./machine { Announcement, Machine }

pub const max_partners = 8

// A loopback address would lead a machine on any other host back to itself.
fn can_reach(asker: Announcement, peer: Announcement) -> Bool {
  peer.endpoint.address.scope() is not :loopback or asker.endpoint.address.scope() is :loopback
}

fn is_useful(asker: Announcement, peer: Announcement) -> Bool {
  is_itself = peer.name == asker.name or peer.endpoint == asker.endpoint
  not is_itself and not (asker.is_finished() and peer.is_finished()) and can_reach(asker, peer)
}

// Returns the positions in `machines` of the asker's partners, with those in its own rack first.
// Of equally near peers, those that have waited longest for a turn are chosen.
//
// The last place is kept for a peer in another rack, which `luck` picks. With any fixed order,
// racks that announce in step could pair off, and never hear of the rest.
pub fn choose(
  machines: [Machine],
  asker: Announcement,
  now: MonotonicTime,
  luck: Size,
) -> List<Size> {
  var near = List<Size>(), far = List<Size>()
  for at, peer in machines {
    if not peer.is_active(now) or not is_useful(asker, peer.latest) { continue }
    if peer.latest.rack == asker.rack { near.push(at) } else { far.push(at) }
  }

  near.sort_by(at => machines[at].last_turn)
  far.sort_by(at => machines[at].last_turn)
  if far.is_empty() { return copy near.first_items(max_partners) }
  bridge = far.remove(luck % far.size)
  (near + far).first_items(max_partners - 1) + [bridge]
}
