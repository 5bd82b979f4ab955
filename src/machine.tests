import ./samples { joined, machine, start }

test "a download is stuck from exactly the idle limit, and lost from exactly the timeout" {
  states = [0s, 60s - 1us, 60s, 90s - 1us, 90s].map(
    elapsed => joined(machine(0, left: 1)).state(start + elapsed, 60s)
  )
  expect states == [:moving, :moving, :stuck, :stuck, :lost]
}

test "a machine that lacks nothing is never stuck or lost" {
  seed = joined(machine(0, left: 0))
  expect seed.state(start + 90s - 1us, 60s) == :finished
  expect seed.state(start + 90s, 60s) == :retired
}

test "a replaced machine is in no state" {
  replaced = Machine { ..joined(machine(0, left: each(0, 1))), is_replaced: true }
  expect replaced.state(start + each(0s, 90s), 60s) is none
}

test "a replaced machine is silent from then on, or from when it already was" {
  (replaced_at, silent_from) = each((10s, 10s), (1h, 90s))
  var known = joined(machine(0))
  known.replace(start + replaced_at)
  expect known.is_replaced and known.active_until == start + silent_from
}

fn restarts(earlier_left: Int, left: Int) -> Bool {
  var known = joined(machine(0, left: earlier_left))
  known.update(machine(0, "r2", left, sequence: 2), start + 1s, 90s)
  known.idle_since != start
}

test restarts {
  500, 499 => true
  500, 0   => true
  0, 500   => true
  500, 500 => false
  500, 501 => false
  0, 0     => false
}
