// Why the racks of a report add up to the whole swarm. None of this runs.
import ./machine { Machine, State }
import ./reports { Rack }
import ./rules { active_left, count_in, is_in_state }

spec fn is_housed(each: Machine, racks: [Rack]) -> Bool {
  any rack in racks { rack.name == each.latest.rack }
}

proof fn sum_by_racks(
  racks: [Rack],
  machines: [Machine],
  of_rack: fn(Rack) -> Int,
  of_machine: fn(Machine) -> Int,
) {
  require racks.all_distinct(rack => rack.name)
  require every rack in racks {
    of_rack(rack)
      == machines.sum(each => if each.latest.rack == rack.name { of_machine(each) } else { 0 })
  }

  claim racks.sum(of_rack)
    == machines.sum(each => if is_housed(each, racks) { of_machine(each) } else { 0 })

  if racks.size > 0 {
    spec others = racks[..racks.size - 1]
    sum_by_racks(others, machines, of_rack, of_machine)
  }
}

pub proof fn counts_add_up(
  racks: [Rack],
  machines: [Machine],
  state: State,
  now: MonotonicTime,
  max_idle: Duration,
) {
  require rules.lists_racks(racks, machines, "", now, max_idle)
  claim racks.sum(rack => count_in(rack.tally, state))
    == machines.count(each => is_in_state(each, state, now, max_idle))

  prove every rack in racks {
    count_in(rack.tally, state)
      == machines
        .filter(each => each.latest.rack == rack.name and not each.is_replaced)
        .count(each => is_in_state(each, state, now, max_idle))
  }

  sum_by_racks(
    racks,
    machines,
    rack => count_in(rack.tally, state),
    each => if is_in_state(each, state, now, max_idle) { 1 } else { 0 },
  )
}

pub proof fn bytes_add_up(
  racks: [Rack],
  machines: [Machine],
  now: MonotonicTime,
  max_idle: Duration,
) {
  require rules.lists_racks(racks, machines, "", now, max_idle)
  claim racks.sum(rack => rack.tally.bytes_left) == machines.sum(each => active_left(each, now))

  prove every each in machines { each.is_replaced or is_housed(each, racks) }

  sum_by_racks(racks, machines, rack => rack.tally.bytes_left, each => active_left(each, now))
}
