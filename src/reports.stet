// What reports say about the machines that a swarm remembers. They all go by `Machine.state`, so
// that they agree.
import ./machine { Machine }

// How many machines are in each state.
pub data Tally {
  moving: Int = 0,
  stuck: Int = 0,
  lost: Int = 0,
  finished: Int = 0,
  retired: Int = 0,
  bytes_left: i128 = 0,  // what the active ones lack between them
}

pub fn tally(machines: [Machine], now: MonotonicTime, max_idle: Duration) -> Tally {
  var total = Tally {}
  for each in machines {
    state = each.state(now, max_idle) else continue
    match state {
      :moving => total.moving += 1
      :stuck => total.stuck += 1
      :lost => total.lost += 1
      :finished => total.finished += 1
      :retired => total.retired += 1
    }

    if each.is_active(now) { total.bytes_left += each.latest.left }
  }

  total
}
