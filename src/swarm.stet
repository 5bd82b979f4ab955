// The machines that want one release.
import addr { Endpoint }
import ./machine { Announcement, Download, Machine, Name }
import ./partners

pub data Partner { name: Name, endpoint: Endpoint, is_near: Bool }

pub data Progress {
  downloading: Int = 0,  // active machines that lack something
  finished: Int = 0,     // active machines that lack nothing
  completed: Int = 0,    // downloads that have been completed, even by machines that are now silent
  bytes_left: i128 = 0,  // what the active machines lack between them
}

pub type Refusal = stale(latest_sequence: Int) | full

// A silent machine stays in `machines` for a while, so that its download is counted exactly once if
// it comes back.
pub type Swarm {
  timeout: Duration,  // how long an announcement keeps a machine active
  max_machines: Size,
  machines: List<Machine> = [],
  turn_count: Int = 0,  // how many introductions it has made
  forgotten_downloads: Int = 0,  // completed by machines that are no longer in `machines`
  pub readonly active_until: MonotonicTime = MonotonicTime.distant_past(),  // when all are silent
}

pub fn Swarm.new(timeout: Duration, max_machines: Size) -> Swarm { Swarm { timeout, max_machines } }

// Drops the machines that were already silent at `cutoff`. Their downloads still count.
pub fn Swarm.forget_silent(edit self, cutoff: MonotonicTime) {
  @forgotten_downloads += @machines.count(
    each => not each.is_active(cutoff) and each.has_completed()
  )
  @machines.retain(each => each.is_active(cutoff))
}

// If the swarm is full, drops the machine that's been silent longest.
fn Swarm.make_room(edit self, now: MonotonicTime) {
  if @machines.size < @max_machines { return }
  oldest = @machines.find_min_by(each => each.active_until) else fail Refusal.full
  if @machines[oldest].is_active(now) { fail Refusal.full }
  if @machines.swap_remove(oldest).has_completed() { @forgotten_downloads += 1 }
}

fn Swarm.record(edit self, announcement: Announcement, now: MonotonicTime) {
  known = @machines.find_where(machine => machine.latest.name == announcement.name)
  if known is some(at) and announcement.sequence < @machines[at].latest.sequence {
    fail Refusal.stale(@machines[at].latest.sequence)
  }

  if known is none { @make_room(now) }

  // Only one program can listen at an endpoint, so any machine that was there before has gone.
  for edit machine in @machines {
    if machine.latest.endpoint == announcement.endpoint {
      machine.active_until = min(machine.active_until, now)
    }
  }

  active_until = now + @timeout
  @active_until = max(@active_until, active_until)
  if known is some(at) {
    download = @machines[at].download.after(announcement.is_finished())
    @machines[at] = Machine { ..@machines[at], latest: announcement, active_until, download }
  } else {
    download = Download.not_needed.after(announcement.is_finished())
    @machines.push(Machine { latest: announcement, active_until, download })
  }
}

// Records the announcement, and returns the partners for the machine that made it. One that's
// been overtaken is refused, or it could make a finished machine look unfinished again.
pub fn Swarm.announce(
  edit self,
  announcement: Announcement,
  now: MonotonicTime,
  luck: Size,
) -> List<Partner> {
  @record(announcement, now)
  chosen = partners.choose(@machines, announcement, now, luck)

  // Each gets a turn of its own. If they shared one, the same machines would win every tie.
  for at in chosen {
    @turn_count += 1
    @machines[at].last_turn = @turn_count
  }

  chosen.map(at => {
    peer = @machines[at].latest
    Partner { name: peer.name, endpoint: peer.endpoint, is_near: peer.rack == announcement.rack }
  })
}

pub fn Swarm.progress(self, now: MonotonicTime) -> Progress {
  Progress {
    downloading: @machines.count(each => each.is_active(now) and not each.latest.is_finished()),
    finished: @machines.count(each => each.is_active(now) and each.latest.is_finished()),
    completed: @forgotten_downloads + @machines.count(each => each.has_completed()),
    bytes_left: @machines.sum(each => i128(if each.is_active(now) { each.latest.left } else { 0 })),
  }
}
