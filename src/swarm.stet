// The machines that want one release.
import addr { Endpoint }
import ./machine { Announcement, Machine, Name }
import ./partners

pub data Partner { name: Name, endpoint: Endpoint, is_near: Bool }

pub type Swarm {
  machines: List<Machine> = [],
  turn_count: Int = 0,  // how many introductions it has made
}

pub fn Swarm.new() -> Swarm { Swarm {} }

// Records the announcement, and returns the partners for the machine that made it.
pub fn Swarm.announce(edit self, announcement: Announcement, luck: Size) -> List<Partner> {
  if @machines.find_where(machine => machine.latest.name == announcement.name) is some(at) {
    @machines[at].latest = announcement
  } else {
    @machines.push(Machine { latest: announcement })
  }

  chosen = partners.choose(@machines, announcement, luck)

  // Each gets a turn of its own. If they shared one, the same machines would win every tie.
  for at in chosen {
    @turn_count += 1
    @machines[at].last_turn = @turn_count
  }

  chosen.map(at => {
    peer = @machines[at].latest
    Partner { name: peer.name, endpoint: peer.endpoint, is_near: peer.rack == announcement.rack }
  })
}
