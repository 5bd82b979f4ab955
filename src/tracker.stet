// All that the tracker remembers: a swarm for every release.
import ./machine { Announcement, Name }
import ./swarm { Partner, Swarm }

pub type Tracker { swarms: Map<Name, Swarm> = Map() }

pub fn Tracker.new() -> Tracker { Tracker {} }

pub fn Tracker.announce(
  edit self,
  release: Name,
  announcement: Announcement,
  luck: Size,
) -> List<Partner> {
  @swarms.get_or_insert(release, Swarm()).announce(announcement, luck)
}
