// All that the tracker remembers: a swarm for every release.
import ./machine { Announcement, Name }
import ./swarm { Partner, Progress, Swarm }

const timeout_in_intervals = 3  // One lost datagram mustn't make a machine count as silent.

pub type Seconds = Int where 1 <= it <= 3600

pub type Tracker {
  pub readonly interval: Seconds,  // how often machines are asked to announce
  swarms: Map<Name, Swarm> = Map(),
}

pub fn Tracker.new(interval: Seconds) -> Tracker { Tracker { interval } }

pub fn Tracker.announce(
  edit self,
  release: Name,
  announcement: Announcement,
  now: MonotonicTime,
  luck: Size,
) -> List<Partner> {
  timeout = Duration.from_seconds(@interval * timeout_in_intervals)
  @swarms.get_or_insert(release, Swarm(timeout)).announce(announcement, now, luck)
}

// A release that nobody has announced has an empty swarm.
pub fn Tracker.progress(self, release: Name, now: MonotonicTime) -> Progress {
  @swarms.get(release)?.progress(now) else Progress {}
}
