// The machines that want one release.
import addr { Endpoint }
import ./machine { Announcement, Name }

pub const max_partners = 8

pub data Partner { name: Name, endpoint: Endpoint }

pub type Swarm { machines: List<Announcement> = [] }

pub fn Swarm.new() -> Swarm { Swarm {} }

// Records the announcement, and returns the partners for the machine that made it.
pub fn Swarm.announce(edit self, announcement: Announcement) -> List<Partner> {
  if @machines.find_where(machine => machine.name == announcement.name) is some(at) {
    @machines[at] = announcement
  } else {
    @machines.push(announcement)
  }

  others = @machines.filter(machine => machine.name != announcement.name)
  others.first_items(max_partners).map(peer => Partner { name: peer.name, endpoint: peer.endpoint })
}
