import random
import ./samples { machine, start }

// Machines are numbered rack by rack.
fn fleet(rack_count: Int, rack_size: Int) -> List<Announcement> {
  List.filled_by(rack_count * rack_size, i => machine(i, "r{i / rack_size}"))
}

// Has every machine announce in order, once to join and then `round_count` more times. Returns the
// introductions of those later rounds.
fn introductions(machines: [Announcement], round_count: Int) -> List<(Announcement, Partner)> {
  var swarm = Swarm(90s, max_machines: 100)
  var rng = random.new(1)
  var made = List<(Announcement, Partner)>()
  for round in 0..=round_count {
    for asker in machines {
      list = swarm.announce(asker, start, luck: rng.below(1 << 48))
      if round > 0 { made.append(list.map(partner => (asker, partner))) }
    }
  }

  made
}

test "every machine is on about as many lists as any other" {
  (rack_count, rack_size) = each((1, 9), (1, 10), (1, 17), (1, 40), (3, 10), (20, 2), (30, 1))
  machines = fleet(rack_count, rack_size)
  round_count = 50
  var counts = Map<Name, Int>()
  for (_, partner) in introductions(machines, round_count) { counts.increment(partner.name) }

  fair_share = round_count * partners.max_partners
  expect counts.size == machines.size
  for _, count in counts { expect (count - fair_share).abs() <= fair_share / 10 }
}

test "racks that announce in step all meet one another" {
  machines = fleet(rack_count: 6, rack_size: 16)
  racks = Map.of(machines, each => (each.name, each.rack))
  links = introductions(machines, 3).map(((asker, partner)) => (asker.rack, racks[partner.name]))
  expect Set.of(links).size == 6 * 6
}

fn Swarm.names_for(edit self, asker: Announcement, elapsed: Duration = 0s) -> List<Name> {
  @announce(asker, start + elapsed, luck: 0).map(partner => partner.name)
}

test "a machine is active until exactly the timeout" {
  var swarm = Swarm(90s, max_machines: 100)
  _ = swarm.names_for(machine(0))
  expect swarm.names_for(machine(1), 90s - 1us) == ["m0"]
  expect swarm.names_for(machine(1), 90s) == []
}

test "a machine that finishes under a new name isn't offered to finished ones under the old" {
  var swarm = Swarm(90s, max_machines: 100)
  _ = swarm.names_for(machine(0))
  _ = swarm.names_for(Announcement { ..machine(0, left: 0), name: "renamed" })
  expect swarm.names_for(machine(1, left: 0)) == []
  expect swarm.names_for(machine(2)) == ["renamed", "m1"]
}

test "a machine that moves is only offered at its new place" {
  var swarm = Swarm(90s, max_machines: 100)
  _ = swarm.names_for(machine(0))
  moved = Announcement { ..machine(5, "r2"), name: "m0" }
  expect swarm.names_for(moved) == []
  expect swarm.announce(machine(1), start, luck: 0)
    == [Partner { name: "m0", endpoint: moved.endpoint, is_near: false }]
}

test "a download is counted once, through silence and a second download" {
  var swarm = Swarm(90s, max_machines: 100)
  for round, left in [500, 0, 0, 500, 0] {
    elapsed = 1h * round
    _ = swarm.names_for(machine(0, left: left, sequence: round), elapsed)
    expect swarm.progress(start + elapsed).completed == min(round, 1)
  }
}

test "the largest amounts add up exactly" {
  var swarm = Swarm(90s, max_machines: 100)
  for i in 0..3 { _ = swarm.names_for(machine(i, left: Int.max_value())) }
  expect "{swarm.progress(start).bytes_left}" == "27670116110564327421"
}

test "a full swarm refuses a newcomer until someone is silent, and keeps its count" {
  var swarm = Swarm(90s, max_machines: 2)
  _ = swarm.names_for(machine(0))
  _ = swarm.names_for(machine(0, left: 0))
  _ = swarm.names_for(machine(1), 10s)
  expect swarm.names_for(machine(2), 89s) fails :full
  expect swarm.names_for(machine(1), 89s) == ["m0"]
  expect swarm.names_for(machine(2), 90s) == ["m1"]
  expect swarm.progress(start + 90s).completed == 1
}

test "a forgotten machine that repeats its last announcement isn't counted again" {
  var swarm = Swarm(90s, max_machines: 100)
  _ = swarm.names_for(machine(0))
  _ = swarm.names_for(machine(0, left: 0))
  swarm.forget_silent(start + 90s)
  expect swarm.machines.is_empty()
  _ = swarm.names_for(machine(0, left: 0), 25h)
  expect swarm.progress(start + 25h) == Progress { finished: 1, completed: 1 }
}
