// The machines that want one release.
import addr { Endpoint }
import ./machine { Announcement, Name }
import ./partners

pub data Partner { name: Name, endpoint: Endpoint, is_near: Bool }

pub type Swarm { machines: List<Announcement> = [] }

pub fn Swarm.new() -> Swarm { Swarm {} }

// Records the announcement, and returns the partners for the machine that made it.
pub fn Swarm.announce(edit self, announcement: Announcement, luck: Size) -> List<Partner> {
  if @machines.find_where(machine => machine.name == announcement.name) is some(at) {
    @machines[at] = announcement
  } else {
    @machines.push(announcement)
  }

  partners.choose(@machines, announcement, luck).map(at => {
    peer = @machines[at]
    Partner { name: peer.name, endpoint: peer.endpoint, is_near: peer.rack == announcement.rack }
  })
}
