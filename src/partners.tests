import ./samples { joined, machine, on_loopback, start }

fn rack_of(size: Int, rack: Str, first: Int) -> List<Announcement> {
  List.filled_by(size, i => machine(first + i, rack))
}

fn choose_from(announcements: [Announcement], asker: Announcement, luck: Size) -> List<Size> {
  choose(announcements.map(latest => joined(latest)), asker, start, luck, want: 8)
}

test "a machine isn't its own partner, at an old address or under an old name" {
  asker = machine(0)
  at_old_address = Announcement { ..machine(1), name: asker.name }
  under_old_name = Announcement { ..asker, name: "old" }
  expect choose_from([asker, at_old_address, under_old_name, machine(2)], asker, 0) == [3]
}

test "a finished machine only meets those that lack something" {
  machines = [machine(0, left: 0), machine(1, "r2", left: 0), machine(2, left: 1)]
  expect choose_from(machines, machine(9, left: 0), 0) == [2]
  expect choose_from(machines, machine(9, left: 1), 0) == [0, 2, 1]
}

test "a loopback address is only given to machines on the tracker's host" {
  machines = [on_loopback(machine(0), 7000), machine(1)]
  expect choose_from(machines, machine(9), 0) == [1]
  expect choose_from(machines, on_loopback(machine(9), 7001), 0) == [0, 1]
}

test "a crowded rack still leaves a place for any machine outside it" {
  luck = each(0..6)
  machines = rack_of(3, "r2", first: 0) + rack_of(20, "r1", first: 3)
  expect choose_from(machines, machine(99), luck) == [3, 4, 5, 6, 7, 8, 9, luck % 3]
}

test "however many are outside the rack, each is as likely as any other to be drawn" {
  machines = rack_of(300, "r2", first: 0)
  drawn = List.filled_by(600, luck => choose_from(machines, machine(999), luck)[7])
  for at in 0..300 { expect drawn.count(each => each == at) == 2 }
}

test "with only one rack, it fills the whole list" {
  expect choose_from(rack_of(20, "r1", first: 0), machine(99), 0) == [0, 1, 2, 3, 4, 5, 6, 7]
}

test "with only one rack, each peer that isn't listed by turn is as likely as any to be drawn" {
  want = each(1..=8)
  machines = rack_of(20, "r1", first: 0).map(latest => joined(latest))
  by_turn = List.filled_by(want - 1, at => at)
  lists = List.filled_by(
    2 * (20 - by_turn.size),
    luck => choose(machines, machine(99), start, luck, want),
  )
  for at in by_turn.size..20 { expect lists.count(list => list == by_turn + [at]) == 2 }
}

test "other racks make up for a small one" {
  machines = rack_of(20, "r2", first: 0) + rack_of(2, "r1", first: 20)
  expect choose_from(machines, machine(99), 1) == [20, 21, 0, 2, 3, 4, 5, 1]
}

test "the longest wait comes first, but never ahead of a nearer peer" {
  machines = [
    joined(machine(0), last_turn: 9),
    joined(machine(1), last_turn: 8),
    joined(machine(2, "r2"), last_turn: 3),
    joined(machine(3, "r2"), last_turn: 2),
    joined(machine(4, "r3"), last_turn: 1),
  ]
  expect choose(machines, machine(99), start, luck: 0, want: 8) == [1, 0, 3, 2, 4]
}

test "a shorter list keeps its last place for another rack, even if that's the only place" {
  (want, luck) = (each(1..=8), each(0..3))
  machines = rack_of(20, "r1", first: 0) + rack_of(3, "r2", first: 20)
  expect choose(machines.map(latest => joined(latest)), machine(99), start, luck, want)
    == List.filled_by(want - 1, at => at) + [20 + luck]
}

test "a shorter list is all near if no other rack has a useful peer" {
  want = each(1..=8)
  machines = rack_of(5, "r1", first: 0) + [machine(5, "r2", left: 0)]
  expect choose(machines.map(latest => joined(latest)), machine(99, left: 0), start, 0, want)
    == [0, 1, 2, 3, 4].first_items(want)
}
