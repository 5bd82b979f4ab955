// What reports say about the machines that a swarm remembers. They all go by `Machine.state`, so
// that they agree.
import ./machine { Announcement, Machine, Name, State }
import ./rules

pub type Which = all | unfinished | only(State)

// One machine, as a report shows it.
pub data Status { latest: Announcement, state: State, idle: Duration }

// How many machines are in each state.
pub data Tally {
  moving: Int = 0,
  stuck: Int = 0,
  lost: Int = 0,
  finished: Int = 0,
  retired: Int = 0,
  bytes_left: i128 = 0,  // what the active ones lack between them
}

pub data Rack { name: Name, tally: Tally }

pub fn tally(machines: [Machine], now: MonotonicTime, max_idle: Duration) -> Tally {
  claim rules.is_tally(result, machines, now, max_idle)

  var total = Tally {}
  for at, each in machines {
    invariant rules.is_tally(total, machines[..at], now, max_idle)

    state = each.state(now, max_idle) else continue
    match state {
      :moving => total.moving += 1
      :stuck => total.stuck += 1
      :lost => total.lost += 1
      :finished => total.finished += 1
      :retired => total.retired += 1
    }

    if each.is_active(now) { total.bytes_left += each.latest.left }
  }

  total
}

fn Which.includes(self, state: State) -> Bool {
  match self {
    :all => true
    :unfinished => state is :moving | :stuck | :lost
    :only(wanted) => state == wanted
  }
}

// Returns the wanted machines whose names sort after `last`, in order of name.
pub fn statuses(
  machines: [Machine],
  which: Which,
  last: Str,
  now: MonotonicTime,
  max_idle: Duration,
) -> List<Status> {
  proved require machines.all_distinct(each => each.latest.name)
  claim rules.lists_machines(result, machines, which, last, now, max_idle)

  claim if which == :all and last == "" { rules.has_same_counts(result, machines, now, max_idle) }

  var found = machines.filter_map(each => {
    state = try each.state(now, max_idle)
    if not which.includes(state) or each.latest.name <= last { return none }
    Status { latest: each.latest, state, idle: now - each.idle_since }
  })

  prove if which == :all and last == "" { rules.has_same_counts(found, machines, now, max_idle) }
  found.sort_by(status => status.latest.name[..])
  found
}

// Returns the racks that have a machine in some state and sort after `last`, in order of name.
pub fn racks(machines: [Machine], last: Str, now: MonotonicTime, max_idle: Duration) -> List<Rack> {
  claim rules.lists_racks(result, machines, last, now, max_idle)

  groups = machines
    .filter(each => each.state(now, max_idle) is not none and each.latest.rack > last)
    .group_by(each => each.latest.rack)
  prove every name, _ in groups { name > last }
  prove every name, members in groups {
    members == machines.filter(each => each.latest.rack == name and not each.is_replaced)
  } by {
    rack_is_whole(machines, last, name, now, max_idle)
  }

  var found = groups.map((name, members) => Rack { name, tally: tally(members, now, max_idle) })
  prove every rack in found {
    groups.has(rack.name) and rules.is_tally(rack.tally, groups[rack.name], now, max_idle)
  }

  found.sort_by(rack => rack.name[..])
  prove every rack in found {
    groups.has(rack.name) and rules.is_tally(rack.tally, groups[rack.name], now, max_idle)
  }

  found
}

// Starting after `last` leaves out none of the machines in a later rack.
proof fn rack_is_whole(
  machines: [Machine],
  last: Str,
  name: Name,
  now: MonotonicTime,
  max_idle: Duration,
) {
  require name > last
  claim machines
      .filter(each => each.state(now, max_idle) is not none and each.latest.rack > last)
      .filter(each => each.latest.rack == name)
    == machines.filter(each => each.latest.rack == name and not each.is_replaced)
}
