import random
import ./samples { Few, machine, start }

const max_idle = 5m

// Machines are numbered rack by rack.
fn fleet(rack_sizes: [Int]) -> List<Announcement> {
  var machines = List<Announcement>()
  for rack, size in rack_sizes {
    for _ in 0..size { machines.push(machine(machines.size, "r{rack}")) }
  }

  machines
}

// Who announces in a round. At random, some machines do so several times, and others not at all.
type Order = in_step | shuffled | at_random

// Has every machine join, and then runs `round_count` rounds. Returns the rounds' introductions.
fn introductions(
  machines: [Announcement],
  round_count: Int,
  order: Order,
  want_of: fn(Announcement) -> Want,
) -> List<(Announcement, Partner)> {
  var swarm = Swarm(90s, max_machines: 100)
  var rng = random.new(1)
  var made = List<(Announcement, Partner)>()
  for asker in machines {
    _ = swarm.announce(asker, start, luck: rng.below(1 << 48), want: 8)
  }

  for _ in 0..round_count {
    var askers = copy machines
    match order {
      :in_step => {}
      :shuffled => rng.shuffle(edit askers)
      :at_random => for edit asker in askers { asker = machines[rng.below(machines.size)] }
    }

    for asker in askers {
      list = swarm.announce(asker, start, luck: rng.below(1 << 48), want: want_of(asker))
      made.append(list.map(partner => (asker, partner)))
    }
  }

  made
}

const rounds = 50
const fair_share = rounds * 8

// Returns how many lists each machine was on, rack by rack.
fn loads(rack_sizes: [Int], order: Order) -> List<List<Int>> {
  machines = fleet(rack_sizes)
  var counts = Map<Name, Int>()
  for (_, partner) in introductions(machines, rounds, order, _ => 8) {
    counts.increment(partner.name)
  }

  machines
    .chunks_by(each => each.rack[..])
    .map(rack => rack.map(each => counts.get(each.name) else 0))
}

// The draws for the last place make any count vary a little.
fn are_near(counts: [Int], target: Int) -> Bool {
  counts.all(count => (count - target).abs() <= max(target, fair_share) / 10)
}

test "in racks of one size, every machine is on about as many lists as any other" {
  (rack_count, rack_size) = each((1, 9), (1, 10), (1, 17), (1, 40), (3, 10), (20, 2), (30, 1))
  for counts in loads(List.filled(rack_count, rack_size), each(Order.all)) {
    expect are_near(counts, fair_share)
  }
}

test "in racks of different sizes, rack mates share the load, and nobody is swamped or left out" {
  shapes: List<List<Int>> = [
    [30, 12, 5],
    [20, 9, 3, 1],
    [7, 5, 3, 2, 1, 1],
    [40, 3, 3, 3, 3],
    [15, 15, 1],
    [12, 4],
  ]
  for counts in loads(shapes[each(0..shapes.size)], each(Order.all)) {
    expect are_near(counts, counts.sum() / counts.size)
    expect counts.all(count => rounds <= count <= fair_share * 3 / 2)
  }
}

test "the only two machines outside a large rack share its last places" {
  // Each is on half of that rack's 40 lists, and on the other's.
  expect are_near(loads([40, 2], each(Order.in_step, :shuffled))[1], rounds * 21)
}

test "racks that announce in step all meet, however few partners their machines ask for" {
  want = each(1, 2, 3, 8)
  machines = fleet([16; 6])
  racks = Map.of(machines, each => (each.name, each.rack))
  links = Set.of(
    introductions(machines, 3, :in_step, _ => want)
      .map(((asker, partner)) => (asker.rack, racks[partner.name]))
  )
  expect links.count(((from, to)) => from != to) == 6 * 5

  // A list of one has no place for a rack mate.
  expect links.count(((from, to)) => from == to) == if want == 1 { 0 } else { 6 }
}

type RackSize = Int where 2 <= it <= 12

test "in one rack, every useful peer is introduced, whatever order the machines keep to" (
  size: RackSize,
  want: Want,
  seed: Int,
) {
  var swarm = Swarm(90s, max_machines: 100), rng = random.new(seed)
  var askers = List.filled_by(size, number => machine(number, left: number))
  for asker in askers {
    _ = swarm.announce(asker, start, luck: rng.below(1 << 48), want: want)
  }

  rng.shuffle(edit askers)

  // Fair draws would miss a pair for this many rounds less than once in 10^14 tries.
  var met = Set<(Name, Name)>()
  for asker in askers.repeat(400) {
    list = swarm.announce(asker, start, luck: rng.below(1 << 48), want: want)
    for partner in list { met.add((asker.name, partner.name)) }
    if met.size == size * (size - 1) { break }
  }

  expect met.size == size * (size - 1)
}

test "a machine that asks for few partners is on about as many lists as one that asks for 8" {
  (rack_count, rack_size) = each((1, 20), (3, 10))
  machines = fleet(List.filled(rack_count, rack_size))
  few = each(1, 2, 3)
  made = introductions(machines, rounds, each(Order.all), asker => {
    if asker.name.ends_with("0") or asker.name.ends_with("5") { few } else { 8 }
  })

  counts = machines.map(each => made.count(((_, partner)) => partner.name == each.name))
  expect are_near(counts, made.size / machines.size)
}

fn Swarm.names_for(edit self, asker: Announcement, elapsed: Duration = 0s) -> List<Name> {
  @announce(asker, start + elapsed, luck: 0, want: 8).map(partner => partner.name)
}

test "only the peers on a shorter list use up a turn" {
  var swarm = Swarm(90s, max_machines: 100)
  for i in 0..5 { _ = swarm.names_for(machine(i, left: 0)) }
  lists = [2, 1, 3, 8].map(want => {
    swarm.announce(machine(9), start, luck: 0, want: want).map(partner => partner.name).join(" ")
  })

  expect lists == ["m0 m1", "m2", "m3 m4 m0", "m1 m2 m3 m4 m0"]
}

test "a machine is active until exactly the timeout" {
  var swarm = Swarm(90s, max_machines: 100)
  _ = swarm.names_for(machine(0))
  expect swarm.names_for(machine(1), 90s - 1us) == ["m0"]
  expect swarm.names_for(machine(1), 90s) == []
}

test "a machine that finishes under a new name isn't offered to finished ones under the old" {
  var swarm = Swarm(90s, max_machines: 100)
  _ = swarm.names_for(machine(0))
  _ = swarm.names_for(Announcement { ..machine(0, left: 0, sequence: 2), name: "renamed" })
  expect swarm.names_for(machine(1, left: 0)) == []
  expect swarm.names_for(machine(2)) == ["renamed", "m1"]
}

test "a machine that moves is only offered at its new place" {
  var swarm = Swarm(90s, max_machines: 100)
  _ = swarm.names_for(machine(0))
  moved = Announcement { ..machine(5, "r2", sequence: 2), name: "m0" }
  expect swarm.names_for(moved) == []
  expect swarm.announce(machine(1), start, luck: 0, want: 8)
    == [Partner { name: "m0", endpoint: moved.endpoint, is_near: false }]
}

test "a download is counted once, through silence and a second download" {
  var swarm = Swarm(90s, max_machines: 100)
  for round, left in [500, 0, 0, 500, 0] {
    elapsed = 1h * round
    _ = swarm.names_for(machine(0, left: left, sequence: round), elapsed)
    expect swarm.progress(start + elapsed, max_idle).completed == min(round, 1)
  }
}

// An announcement in small numbers, so that it can be generated.
data Sketch { id: Few, host: Few, rack: Few, sequence: Few, left: Few }

fn Sketch.announcement(self) -> Announcement {
  Announcement { ..machine(@host, "r{@rack}", @left, @sequence), name: "m{@id}" }
}

// A small swarm's progress, and the partners that each kind of newcomer would get.
fn Swarm.outside_view(self) -> (Progress, List<List<Partner>>) {
  var lists = List<List<Partner>>()
  for rack in 0..3 {
    for left in 0..2 {
      var trial = copy self
      list = trial.announce(machine(9, "r{rack}", left), start, luck: 0, want: 8)
      lists.push(list.sorted_by(partner => partner.name[..]))
    }
  }

  (@progress(start, max_idle), lists)
}

// Whether all that the swarm has under this announcement's name, or at its endpoint, is older.
fn Swarm.is_behind(self, announcement: Announcement) -> Bool {
  @machines.all(each => {
    is_there = each.latest.endpoint == announcement.endpoint and not each.is_replaced
    is_related = is_there or each.latest.name == announcement.name
    not is_related or each.latest.sequence < announcement.sequence
  })
}

test "repeating any earlier announcement changes nobody's partners, nor the progress" (
  sketches: List<Sketch>,
) {
  var swarm = Swarm(90s, max_machines: 100)
  var sent = List<Sketch>(), refused = List<Sketch>()
  for sketch in sketches {
    _ = swarm.names_for(sketch.announcement()) catch :stale(_) { refused.push(sketch) }
    sent.push_unique(sketch)
    view = swarm.outside_view()
    for earlier in sent {
      // One that was refused for another name's sake is news once that name has moved away.
      if refused.has(earlier) and swarm.is_behind(earlier.announcement()) { continue }
      _ = swarm.names_for(earlier.announcement()) catch :stale(_) {}
      expect swarm.outside_view() == view
    }
  }
}

test "the largest amounts add up exactly" {
  var swarm = Swarm(90s, max_machines: 100)
  for i in 0..3 { _ = swarm.names_for(machine(i, left: Int.max_value())) }
  expect "{swarm.progress(start, max_idle).bytes_left}" == "27670116110564327421"
}

test "a full swarm refuses a newcomer until someone is silent, and keeps its count" {
  var swarm = Swarm(90s, max_machines: 2)
  _ = swarm.names_for(machine(0))
  _ = swarm.names_for(machine(0, left: 0))
  _ = swarm.names_for(machine(1), 10s)
  expect swarm.names_for(machine(2), 89s) fails :full
  expect swarm.names_for(machine(1), 89s) == ["m0"]
  expect swarm.names_for(machine(2), 90s) == ["m1"]
  expect swarm.progress(start + 90s, max_idle).completed == 1
}

test "a forgotten machine that repeats its last announcement isn't counted again" {
  var swarm = Swarm(90s, max_machines: 100)
  _ = swarm.names_for(machine(0))
  _ = swarm.names_for(machine(0, left: 0))
  swarm.forget_silent(start + 90s)
  expect swarm.machines.is_empty()
  _ = swarm.names_for(machine(0, left: 0), 25h)
  expect swarm.progress(start + 25h, max_idle) == Progress { finished: 1, completed: 1 }
}

test "a machine that gave up its place isn't counted again if its announcements are repeated" {
  var swarm = Swarm(3s, max_machines: 1)
  (lacking, finished) = (machine(0), machine(0, left: 0, sequence: 2))
  for step, announcement in [lacking, finished, machine(1), lacking, finished] {
    _ = swarm.names_for(announcement, 3s * step)
  }

  expect swarm.progress(start + 12s, max_idle) == Progress { finished: 1, completed: 1 }
}

test "the count stops at 10,000, and machines still get partners" {
  var swarm = Swarm(2s, max_machines: 2)
  for number in 1..=10_002 {
    elapsed = 1s * number
    _ = swarm.names_for(machine(number), elapsed)
    _ = swarm.names_for(machine(number, left: 0, sequence: 2), elapsed)
    expect swarm.progress(start + elapsed, max_idle).completed == min(number, 10_000)
  }

  expect swarm.names_for(machine(0), 10_003s) == ["m10002"]
}

type Event = announce(Sketch) | silence | sweep

test "whatever is forgotten, the count never exceeds the machines that have downloaded" (
  events: List<Event>,
) {
  var swarm = Swarm(90s, max_machines: each(1, 2, 3))
  var now = start, lacked = Set<Int>(), finished = Set<Int>()
  for event in events + events {
    match event {
      :announce(sketch) => {
        _ = swarm.announce(sketch.announcement(), now, luck: 0, want: 8) catch _ {}
        if sketch.left > 0 { lacked.add(sketch.id) } else { finished.add(sketch.id) }
      }
      :silence => now += 90s
      :sweep => swarm.forget_silent(now)
    }

    expect swarm.progress(now, max_idle).completed <= lacked.intersection(finished).size
  }
}
