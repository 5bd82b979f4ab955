// All that the tracker remembers: a swarm for every release.
import ./machine { Announcement, Name }
import ./swarm { Partner, Progress, Refusal, Swarm }

const timeout_in_intervals = 3  // One lost datagram mustn't make a machine count as silent.
const retention = 24h           // how long silent machines and empty swarms are remembered
const sweep_interval = 1m

pub type Seconds = Int where 1 <= it <= 3600

pub data Limits { max_releases: Size = 500, max_machines_per_release: Size = 5000 }

pub type Tracker {
  pub readonly interval: Seconds,  // how often machines are asked to announce
  limits: Limits,
  swarms: Map<Name, Swarm> = Map(),
  next_sweep: MonotonicTime = MonotonicTime.distant_past(),
}

pub fn Tracker.new(interval: Seconds, limits: Limits = Limits {}) -> Tracker {
  Tracker { interval, limits }
}

// Forgets what has been silent for a day. It visits every machine, so it only acts once a minute.
pub fn Tracker.sweep(edit self, now: MonotonicTime) {
  if now < @next_sweep { return }
  @next_sweep = now + sweep_interval
  cutoff = now - retention
  @swarms.retain((_, each) => cutoff < each.active_until)
  for _, edit each in @swarms { each.forget_silent(cutoff) }
}

// If the tracker is full, drops the swarm that's been empty longest.
fn Tracker.make_room(edit self, now: MonotonicTime) {
  if @swarms.size < @limits.max_releases { return }
  ages = @swarms.map((release, each) => (each.active_until, release))
  (active_until, oldest) = ages.min() else fail Refusal.full
  if now < active_until { fail Refusal.full }
  @swarms.swap_remove(oldest)
}

pub fn Tracker.announce(
  edit self,
  release: Name,
  announcement: Announcement,
  now: MonotonicTime,
  luck: Size,
) -> List<Partner> {
  timeout = Duration.from_seconds(@interval * timeout_in_intervals)
  if not @swarms.has(release) { @make_room(now) }
  edit found = @swarms.get_or_insert(release, Swarm(timeout, @limits.max_machines_per_release))
  found.announce(announcement, now, luck)
}

// A release that nobody has announced has an empty swarm.
pub fn Tracker.progress(self, release: Name, now: MonotonicTime) -> Progress {
  @swarms.get(release)?.progress(now) else Progress {}
}

// Returns the releases whose names sort after `cursor`, in order.
pub fn Tracker.releases_after(self, cursor: Str) -> List<Name> {
  @swarms.keys().filter(release => release > cursor).sorted()
}
