// The machines that want one release.
import addr { Endpoint }
import ./machine { Announcement, Download, Machine, Name }
import ./partners

pub data Partner { name: Name, endpoint: Endpoint, is_near: Bool }

pub data Progress {
  downloading: Int = 0,  // active machines that lack something
  finished: Int = 0,     // active machines that lack nothing
  completed: Int = 0,    // downloads that have been completed, even by machines that are now silent
  bytes_left: i128 = 0,  // what the active machines lack between them
}

pub type Refusal = stale(latest_sequence: Int)

pub type Swarm {
  timeout: Duration,  // how long an announcement keeps a machine active
  machines: List<Machine> = [],
  turn_count: Int = 0,  // how many introductions it has made
}

pub fn Swarm.new(timeout: Duration) -> Swarm { Swarm { timeout } }

fn Swarm.record(edit self, announcement: Announcement, now: MonotonicTime) {
  known = @machines.find_where(machine => machine.latest.name == announcement.name)
  if known is some(at) and announcement.sequence < @machines[at].latest.sequence {
    fail Refusal.stale(@machines[at].latest.sequence)
  }

  // Only one program can listen at an endpoint, so any machine that was there before has gone.
  for edit machine in @machines {
    if machine.latest.endpoint == announcement.endpoint {
      machine.active_until = min(machine.active_until, now)
    }
  }

  active_until = now + @timeout
  if known is some(at) {
    download = @machines[at].download.after(announcement.is_finished())
    @machines[at] = Machine { ..@machines[at], latest: announcement, active_until, download }
  } else {
    download = Download.not_needed.after(announcement.is_finished())
    @machines.push(Machine { latest: announcement, active_until, download })
  }
}

// Records the announcement, and returns the partners for the machine that made it. One that's
// been overtaken is refused, or it could make a finished machine look unfinished again.
pub fn Swarm.announce(
  edit self,
  announcement: Announcement,
  now: MonotonicTime,
  luck: Size,
) -> List<Partner> {
  @record(announcement, now)
  chosen = partners.choose(@machines, announcement, now, luck)

  // Each gets a turn of its own. If they shared one, the same machines would win every tie.
  for at in chosen {
    @turn_count += 1
    @machines[at].last_turn = @turn_count
  }

  chosen.map(at => {
    peer = @machines[at].latest
    Partner { name: peer.name, endpoint: peer.endpoint, is_near: peer.rack == announcement.rack }
  })
}

pub fn Swarm.progress(self, now: MonotonicTime) -> Progress {
  Progress {
    downloading: @machines.count(each => each.is_active(now) and not each.latest.is_finished()),
    finished: @machines.count(each => each.is_active(now) and each.latest.is_finished()),
    completed: @machines.count(each => each.download is :completed),
    bytes_left: @machines.sum(each => i128(if each.is_active(now) { each.latest.left } else { 0 })),
  }
}
