import ./samples { machine, start }

test "a full tracker refuses a new release until a swarm is silent, and drops the oldest" {
  var tracker = Tracker(30, 10, Limits { max_releases: 2 })
  _ = tracker.announce("v1", machine(0), start, luck: 0, want: 8)
  _ = tracker.announce("v2", machine(0), start + 1s, luck: 0, want: 8)
  expect tracker.announce("v3", machine(0), start + 89s, luck: 0, want: 8) fails :full
  _ = tracker.announce("v1", machine(1), start + 89s, luck: 0, want: 8)
  _ = tracker.announce("v3", machine(0), start + 1h, luck: 0, want: 8)
  expect tracker.swarms.keys().sorted() == ["v1", "v3"]
}

test "a swarm's place is free from the moment that its last machine is silent" {
  var tracker = Tracker(30, 10, Limits { max_releases: 1 })
  _ = tracker.announce("v1", machine(0), start, luck: 0, want: 8)
  expect tracker.announce("v2", machine(0), start + 90s - 1us, luck: 0, want: 8) fails :full
  expect tracker.announce("v2", machine(0), start + 90s, luck: 0, want: 8).is_empty()
}

test "a machine is forgotten after a day of silence, though its swarm lives on" {
  var tracker = Tracker(30, 10)
  _ = tracker.announce("v1", machine(0, sequence: 9), start, luck: 0, want: 8)
  _ = tracker.announce("v1", machine(1), start + 24h, luck: 0, want: 8)
  tracker.sweep(start + 24h)
  expect tracker.announce("v1", machine(0), start + 24h, luck: 0, want: 8) fails :stale(9)

  later = start + 24h + 90s
  tracker.sweep(later)
  expect tracker.announce("v1", machine(0), later, luck: 0, want: 8).is_empty()
}

test "a machine that repeats its announcements after two days isn't counted again" {
  var tracker = Tracker(30, 10)
  for hour in 0..=48 {
    now = start + 1h * hour
    tracker.sweep(now)
    _ = tracker.announce("v1", machine(9, left: 0), now, luck: 0, want: 8)
    if hour is 0 | 48 {
      _ = tracker.announce("v1", machine(0), now, luck: 0, want: 8)
      _ = tracker.announce("v1", machine(0, left: 0, sequence: 2), now, luck: 0, want: 8)
    }
  }

  expect tracker.progress("v1", start + 48h).completed == 1
}
