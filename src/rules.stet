// The words that the claims use. `machines` is always what a swarm remembers.
//
// Some of this repeats the code, or its numbers, on purpose, so that one slip can't change both.
import ./machine { Announcement, Machine, Name, State }
import ./reports { Rack, Status, Tally, Which }
import ./swarm { Partner, Progress }

// What "useful" means.
pub spec fn may_meet(asker: Announcement, peer: Machine, now: MonotonicTime) -> Bool {
  now < peer.active_until
    and peer.latest.name != asker.name
    and peer.latest.endpoint != asker.endpoint
    and (asker.left > 0 or peer.latest.left > 0)
    and (asker.endpoint.address.scope() is :loopback
      or peer.latest.endpoint.address.scope() is not :loopback)
}

pub spec fn useful_count(machines: [Machine], asker: Announcement, now: MonotonicTime) -> Int {
  machines.count(peer => may_meet(asker, peer, now))
}

pub spec fn is_far(asker: Announcement, peer: Machine) -> Bool { peer.latest.rack != asker.rack }

pub spec fn has_priority(asker: Announcement, peer: Machine, rival: Machine) -> Bool {
  if is_far(asker, peer) == is_far(asker, rival) {
    peer.last_turn < rival.last_turn
  } else {
    is_far(asker, rival)
  }
}

pub spec fn describes(partner: Partner, peer: Machine, asker: Announcement) -> Bool {
  partner.name == peer.latest.name
    and partner.endpoint == peer.latest.endpoint
    and partner.is_near != is_far(asker, peer)
}

// Every partner is another machine, still active, and the two aren't both finished.
pub spec fn is_all_useful(
  list: [Partner],
  machines: [Machine],
  asker: Announcement,
  now: MonotonicTime,
) -> Bool {
  every partner in list {
    any peer in machines {
      describes(partner, peer, asker) and may_meet(asker, peer, now)
    }
  }
}

pub spec fn reaches_another_rack(
  list: [Partner],
  machines: [Machine],
  asker: Announcement,
  now: MonotonicTime,
) -> Bool {
  every peer in machines {
    if may_meet(asker, peer, now) and is_far(asker, peer) {
      list.size > 0 and not list[list.size - 1].is_near
    }
  }
}

// There are as many different partners as were wanted, or all that there are, and never over 8.
pub spec fn is_full_list(
  list: [Partner],
  machines: [Machine],
  asker: Announcement,
  now: MonotonicTime,
  want: Int,
) -> Bool {
  list.size == min(want, useful_count(machines, asker, now))
    and list.size <= 8
    and list.all_distinct(partner => partner.name)
}

// Every place but the last is given in turn. Whoever has priority over its partner is ahead of it
// on the list, or else was drawn from another rack for the last place.
pub spec fn is_in_turn(
  list: [Partner],
  machines: [Machine],
  asker: Announcement,
  now: MonotonicTime,
) -> Bool {
  every place in 0..list.size - 1 {
    every listed in machines {
      every peer in machines {
        if listed.latest.name == list[place].name
            and may_meet(asker, peer, now)
            and has_priority(asker, peer, listed) {
          any other in 0..list.size {
            list[other].name == peer.latest.name
              and (other < place or (other == list.size - 1 and not list[other].is_near))
          }
        }
      }
    }
  }
}

pub spec fn is_listed(list: [Partner], each: Machine) -> Bool {
  any partner in list { partner.name == each.latest.name }
}

// A machine that's new to a swarm has never had a turn.
pub spec fn has_kept_turn(each: Machine, before: [Machine]) -> Bool {
  if before.any(earlier => earlier.latest.name == each.latest.name) {
    any earlier in before {
      earlier.latest.name == each.latest.name and earlier.last_turn == each.last_turn
    }
  } else {
    each.last_turn == 0
  }
}

// Those on the list go behind all the others, and nobody else moves, not even the asker.
pub spec fn has_taken_turns(list: [Partner], before: [Machine], after: [Machine]) -> Bool {
  every each in after {
    if is_listed(list, each) {
      every other in after { is_listed(list, other) or other.last_turn < each.last_turn }
    } else {
      has_kept_turn(each, before)
    }
  }
}

// It says what the machine said last, or that it has got further, and the machine is still there.
spec fn confirms(announcement: Announcement, each: Machine) -> Bool {
  announcement == Announcement { ..each.latest, left: announcement.left }
    and announcement.left <= each.latest.left
    and not each.is_replaced
}

pub spec fn is_stale(announcement: Announcement, machines: [Machine]) -> Bool {
  any each in machines {
    (each.latest.name == announcement.name
        or (each.latest.endpoint == announcement.endpoint and not each.is_replaced))
      and each.latest.sequence >= announcement.sequence
      and not confirms(announcement, each)
  }
}

// A name only takes an address and port from another machine by a higher sequence.
pub spec fn has_kept_endpoints(before: [Machine], after: [Machine]) -> Bool {
  every earlier in before {
    every each in after {
      if not earlier.is_replaced
          and not each.is_replaced
          and each.latest.endpoint == earlier.latest.endpoint
          and each.latest.name != earlier.latest.name {
        each.latest.sequence > earlier.latest.sequence
      }
    }
  }
}

pub spec fn has_no_room(machines: [Machine], limit: Int, name: Name, now: MonotonicTime) -> Bool {
  machines.size == limit
    and every each in machines { each.latest.name != name and now < each.active_until }
}

// Later lists go by this announcement, until `timeout` has passed.
pub spec fn has_recorded(
  announcement: Announcement,
  before: [Machine],
  after: [Machine],
  now: MonotonicTime,
  timeout: Duration,
) -> Bool {
  has_taken_effect = any each in after {
    each.latest == announcement and each.active_until == now + timeout and not each.is_replaced
  }

  has_endpoint_to_itself = every each in after {
    each.latest == announcement
      or each.latest.endpoint != announcement.endpoint
      or (each.active_until <= now and each.is_replaced)
  }

  // No other machine appears, changes, stays active for longer or has its silence backdated.
  adds_nothing_else = every each in after {
    each.latest.name == announcement.name or any earlier in before {
      each.latest == earlier.latest
        and min(earlier.active_until, now) <= each.active_until <= earlier.active_until
        and each.is_replaced
          == (earlier.is_replaced or earlier.latest.endpoint == announcement.endpoint)
    }
  }

  keeps_active_machines = every earlier in before {
    if now < earlier.active_until
        and earlier.latest.name != announcement.name
        and earlier.latest.endpoint != announcement.endpoint {
      any each in after {
        each.latest == earlier.latest and each.active_until == earlier.active_until
      }
    }
  }

  has_taken_effect and has_endpoint_to_itself and adds_nothing_else and keeps_active_machines
}

// Nobody is forgotten, except for one machine when a newcomer needs its place.
pub spec fn has_remembered(name: Name, before: [Machine], after: [Machine], limit: Int) -> Bool {
  if before.size == limit and every each in before { each.latest.name != name } {
    after.size == limit
  } else {
    every earlier in before {
      any each in after { each.latest.name == earlier.latest.name }
    }
  }
}

// A name is counted when its machine goes from lacking something to lacking nothing, unless it
// already has been or the count is at its limit. No name is ever taken off.
pub spec fn has_counted(
  announcement: Announcement,
  machines: [Machine],
  before: [Name],
  after: [Name],
) -> Bool {
  name = announcement.name
  was_lacking = any each in machines { each.latest.name == name and each.latest.left > 0 }
  if was_lacking and announcement.left == 0 and not before.has(name) and before.size < 10_000 {
    after == before + [name]
  } else {
    after == before
  }
}

// Only the announcer's idle time can restart, and only if it's new, has begun another download or
// lacks less than it ever has in this one.
pub spec fn has_timed_idleness(
  announcement: Announcement,
  before: [Machine],
  after: [Machine],
  now: MonotonicTime,
) -> Bool {
  every each in after {
    if before.any(earlier => earlier.latest.name == each.latest.name) {
      any earlier in before {
        earlier.latest.name == each.latest.name
          and each.idle_since
            == if restarts(announcement, earlier) { now } else { earlier.idle_since }
          and each.least_left == least_left_after(announcement, earlier)
      }
    } else {
      each.idle_since == now and each.least_left == announcement.left
    }
  }
}

// The least of all that a machine has announced since it joined or began another download.
spec fn least_left_after(announcement: Announcement, earlier: Machine) -> Int {
  if announcement.name != earlier.latest.name { return earlier.least_left }
  if earlier.latest.left == 0 { return announcement.left }
  min(announcement.left, earlier.least_left)
}

spec fn restarts(announcement: Announcement, earlier: Machine) -> Bool {
  announcement.name == earlier.latest.name
    and (announcement.left < earlier.least_left
      or (announcement.left > 0 and earlier.latest.left == 0))
}

pub spec fn is_in_state(
  each: Machine,
  state: State,
  now: MonotonicTime,
  max_idle: Duration,
) -> Bool {
  is_active = now < each.active_until
  lacks_something = each.latest.left > 0
  not each.is_replaced and match state {
    :finished => is_active and not lacks_something
    :retired => not is_active and not lacks_something
    :lost => not is_active and lacks_something
    :stuck => is_active and lacks_something and now - each.idle_since >= max_idle
    :moving => is_active and lacks_something and now - each.idle_since < max_idle
  }
}

pub spec fn is_summary(
  progress: Progress,
  machines: [Machine],
  now: MonotonicTime,
  max_idle: Duration,
) -> Bool {
  moving = machines.count(each => is_in_state(each, :moving, now, max_idle))
  stuck = machines.count(each => is_in_state(each, :stuck, now, max_idle))
  progress.downloading == moving + stuck
    and progress.stuck == stuck
    and progress.lost == machines.count(each => is_in_state(each, :lost, now, max_idle))
    and progress.finished == machines.count(each => is_in_state(each, :finished, now, max_idle))
    and progress.bytes_left == machines.sum(each => active_left(each, now))
}

pub spec fn active_left(each: Machine, now: MonotonicTime) -> Int {
  if now < each.active_until and not each.is_replaced { each.latest.left } else { 0 }
}

pub spec fn is_tally(
  tally: Tally,
  machines: [Machine],
  now: MonotonicTime,
  max_idle: Duration,
) -> Bool {
  tally.moving == machines.count(each => is_in_state(each, :moving, now, max_idle))
    and tally.stuck == machines.count(each => is_in_state(each, :stuck, now, max_idle))
    and tally.lost == machines.count(each => is_in_state(each, :lost, now, max_idle))
    and tally.finished == machines.count(each => is_in_state(each, :finished, now, max_idle))
    and tally.retired == machines.count(each => is_in_state(each, :retired, now, max_idle))
    and tally.bytes_left == machines.sum(each => active_left(each, now))
}

pub spec fn is_wanted(each: Machine, which: Which, now: MonotonicTime, max_idle: Duration) -> Bool {
  match which {
    :all => not each.is_replaced
    :unfinished => not each.is_replaced and each.latest.left > 0
    :only(state) => is_in_state(each, state, now, max_idle)
  }
}

// The list has each wanted machine after `last` once, in order of name, and no other.
pub spec fn lists_machines(
  list: [Status],
  machines: [Machine],
  which: Which,
  last: Str,
  now: MonotonicTime,
  max_idle: Duration,
) -> Bool {
  is_true = every status in list {
    status.latest.name > last and any each in machines {
      status.latest == each.latest
        and status.idle == now - each.idle_since
        and is_in_state(each, status.state, now, max_idle)
        and is_wanted(each, which, now, max_idle)
    }
  }

  is_complete = every each in machines {
    if is_wanted(each, which, now, max_idle) and each.latest.name > last {
      any status in list { status.latest == each.latest }
    }
  }

  is_in_order = every later in 0..list.size {
    every earlier in 0..later { list[earlier].latest.name < list[later].latest.name }
  }

  is_true and is_complete and is_in_order
}

// The same for the racks that have a machine in some state.
pub spec fn lists_racks(
  list: [Rack],
  machines: [Machine],
  last: Str,
  now: MonotonicTime,
  max_idle: Duration,
) -> Bool {
  is_true = every rack in list {
    members = machines.filter(each => each.latest.rack == rack.name and not each.is_replaced)
    rack.name > last and members.size > 0 and is_tally(rack.tally, members, now, max_idle)
  }

  is_complete = every each in machines {
    if not each.is_replaced and each.latest.rack > last {
      any rack in list { rack.name == each.latest.rack }
    }
  }

  is_in_order = every later in 0..list.size {
    every earlier in 0..later { list[earlier].name < list[later].name }
  }

  is_true and is_complete and is_in_order
}

pub spec fn count_in(tally: Tally, state: State) -> Int {
  match state {
    :moving => tally.moving
    :stuck => tally.stuck
    :lost => tally.lost
    :finished => tally.finished
    :retired => tally.retired
  }
}

pub spec fn listed_in(list: [Status], state: State) -> Int {
  list.count(status => status.state == state)
}

pub spec fn has_same_counts(
  list: [Status],
  machines: [Machine],
  now: MonotonicTime,
  max_idle: Duration,
) -> Bool {
  every state: State {
    listed_in(list, state) == machines.count(each => is_in_state(each, state, now, max_idle))
  }
}
