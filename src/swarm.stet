// The machines that want one release.
import addr { Endpoint }
import ./machine { Announcement, Machine, Name }
import ./partners { Want }
import ./reports { Tally }
import ./rules { may_meet }

// This bounds memory. The count stops here, since going on without names could count one twice.
const max_counted = 10_000

pub data Partner { name: Name, endpoint: Endpoint, is_near: Bool }

pub data Progress {
  downloading: Int = 0,  // active machines that lack something
  finished: Int = 0,     // active machines that lack nothing
  completed: Int = 0,    // downloads that have been completed, even by machines that are now silent
  bytes_left: i128 = 0,  // what the active machines lack between them
  stuck: Int = 0,        // those of the downloading that have been idle for too long
  lost: Int = 0,         // silent machines that lack something
}

pub type Refusal = stale(latest_sequence: Int) | full

// A silent machine stays in `machines` for a while, so that it can be reported as lost, and its
// download is counted if it comes back finished.
pub type Swarm {
  pub readonly timeout: Duration,  // how long an announcement keeps a machine active
  pub readonly max_machines: Size,
  pub readonly machines: List<Machine> = [],
  turn_count: Int = 0,  // how many introductions it has made
  pub readonly counted: List<Name> = [],  // who has completed a download, even if since forgotten
  pub readonly active_until: MonotonicTime = MonotonicTime.distant_past(),  // when all are silent
}
  claim @machines.all_distinct(each => each.latest.name)
  claim @machines.size <= @max_machines
  claim @turn_count >= 0
  claim every each in @machines { each.last_turn <= @turn_count }
  claim every each in @machines { each.active_until <= @active_until }
  claim every each in @machines { each.least_left <= each.latest.left }
  // At most one machine is in some state at any address and port.
  claim every each in @machines {
    every other in @machines {
      if each.latest.endpoint == other.latest.endpoint and each.latest.name != other.latest.name {
        each.is_replaced or other.is_replaced
      }
    }
  }
  claim @counted.all_distinct(name => name)
  claim @counted.size <= 10_000

spec fn Swarm.must_refuse(self, announcement: Announcement, now: MonotonicTime) -> Bool {
  rules.is_stale(announcement, @machines)
    or rules.has_no_room(@machines, @max_machines, announcement.name, now)
}

// This could only overflow after 2^63 calls. It's apart so that claims can make just that
// exception.
pub fn count_up(edit counter: Int) { counter += 1 }

pub fn Swarm.new(timeout: Duration, max_machines: Size) -> Swarm { Swarm { timeout, max_machines } }

// Drops the machines that were already silent at `cutoff`. Their downloads still count.
pub fn Swarm.forget_silent(edit self, cutoff: MonotonicTime) {
  claim @machines == (old @machines).filter(each => cutoff < each.active_until)
  claim @counted == old @counted

  @machines.retain(each => each.is_active(cutoff))
}

// If the swarm is full, drops the machine that's been silent longest.
fn Swarm.make_room(edit self, now: MonotonicTime) {
  claim fails
    == (old @machines.size == @max_machines
      and (old @machines).all(each => now < each.active_until))
  claim if fails { identical(self, old self) } else { @machines.size < @max_machines }
  claim if old @machines.size < @max_machines { identical(self, old self) }
  claim @machines.size >= old @machines.size - 1
  claim every each in @machines { (old @machines).has(each) }
  claim every each in old @machines {
    if now < each.active_until { @machines.has(each) }
  }

  claim every asker: Announcement {
    rules.useful_count(@machines, asker, now) == rules.useful_count(old @machines, asker, now)
  }

  if @machines.size < @max_machines { return }
  oldest = @machines.find_min_by(each => each.active_until) else fail Refusal.full
  if @machines[oldest].is_active(now) { fail Refusal.full }
  _ = @machines.swap_remove(oldest)
}

fn Swarm.refuse_if_stale(self, announcement: Announcement) {
  ahead = @machines.filter(machine => machine.has_overtaken(announcement))
  if ahead.map(machine => machine.latest.sequence).max() is some(sequence) {
    fail Refusal.stale(sequence)
  }
}

// Only one program can listen at an endpoint, so any other machine that was there has gone.
fn Swarm.replace_others(edit self, announcement: Announcement, now: MonotonicTime) {
  claim @machines.size == old @machines.size
  claim every at, each in old @machines {
    if each.latest.endpoint == announcement.endpoint and each.latest.name != announcement.name {
      @machines[at].is_replaced and @machines[at].active_until == min(each.active_until, now)
    } else {
      @machines[at] == each
    }
  }

  for edit machine in @machines {
    if machine.latest.endpoint == announcement.endpoint
        and machine.latest.name != announcement.name {
      machine.replace(now)
    }
  }
}

fn Swarm.count_download(edit self, name: Name) {
  if @counted.size < max_counted { @counted.push_unique(name) }
}

fn Swarm.record(edit self, announcement: Announcement, now: MonotonicTime) {
  claim fails == (old self).must_refuse(announcement, now)
  claim if fails { identical(self, old self) }
  claim if succeeds {
    rules.has_recorded(announcement, old @machines, @machines, now, @timeout)
  }

  claim if succeeds {
    rules.has_remembered(announcement.name, old @machines, @machines, @max_machines)
  }

  claim if succeeds {
    rules.has_counted(announcement, old @machines, old @counted, @counted)
  }

  claim if succeeds {
    rules.has_timed_idleness(announcement, old @machines, @machines, now)
  }

  claim rules.has_kept_endpoints(old @machines, @machines)
  claim every each in @machines { rules.has_kept_turn(each, old @machines) }

  // The useful peers are the same as before.
  claim every each in old @machines {
    if may_meet(announcement, each, now) { @machines.has(each) }
  }

  claim every each in @machines {
    if may_meet(announcement, each, now) { (old @machines).has(each) }
  }

  claim rules.useful_count(@machines, announcement, now)
    == rules.useful_count(old @machines, announcement, now)

  // This comes before making room, which could forget the machine that's ahead.
  @refuse_if_stale(announcement)
  known = @machines.find_where(machine => machine.latest.name == announcement.name)
  if known is none { @make_room(now) }
  @replace_others(announcement, now)

  @active_until = max(@active_until, now + @timeout)
  if known is some(at) {
    has_just_finished = announcement.is_finished() and not @machines[at].latest.is_finished()
    if has_just_finished { @count_download(announcement.name) }
    @machines[at].update(announcement, now, @timeout)
  } else {
    @machines.push(Machine(announcement, now, @timeout))
  }
}

// Sends the chosen machines to the back of the line. Each gets a turn of its own, since if they
// shared one, the same machines would win every tie.
fn Swarm.give_turns(edit self, chosen: [Size]) {
  require every at in chosen { at < @machines.size }
  claim @machines.size == old @machines.size
  claim every at, each in old @machines { @machines[at] == each.with_turn(@machines[at].last_turn) }

  claim every at, each in @machines {
    if chosen.has(at) { each.last_turn > old @turn_count } else { each == (old @machines)[at] }
  }

  for at in chosen {
    count_up(edit @turn_count)
    @machines[at].last_turn = @turn_count
  }
}

// Records the announcement, and returns the partners for the machine that made it. One that's
// been overtaken is refused, or it could make a finished machine look unfinished again.
pub fn Swarm.announce(
  edit self,
  announcement: Announcement,
  now: MonotonicTime,
  luck: Size,
  want: Want,
) -> List<Partner> {
  claim if succeeds {
    rules.is_all_useful(result, old @machines, announcement, now)
  }

  claim if succeeds {
    rules.reaches_another_rack(result, old @machines, announcement, now)
  }

  claim if succeeds {
    rules.is_full_list(result, old @machines, announcement, now, want)
  }

  claim if succeeds { rules.is_in_turn(result, old @machines, announcement, now) }
  claim if succeeds { rules.has_taken_turns(result, old @machines, @machines) }
  claim fails == (old self).must_refuse(announcement, now)
  claim if fails { identical(self, old self) }
  claim if succeeds {
    rules.has_recorded(announcement, old @machines, @machines, now, @timeout)
  }

  claim if succeeds {
    rules.has_remembered(announcement.name, old @machines, @machines, @max_machines)
  }

  claim if succeeds {
    rules.has_counted(announcement, old @machines, old @counted, @counted)
  }

  claim if succeeds {
    rules.has_timed_idleness(announcement, old @machines, @machines, now)
  }

  claim rules.has_kept_endpoints(old @machines, @machines)

  // The list is the one that was chosen, so `partners.can_be_drawn` holds for it too.
  claim if succeeds {
    last partners.choose(_, announcement, now, luck, want) returned chosen
      and chosen.size == result.size
      and every place, at in chosen {
        at < @machines.size and result[place].name == @machines[at].latest.name
      }
  }

  // A repeat counts for nothing.
  claim if (old @machines).any(each => each.latest == announcement) { @counted == old @counted }

  @record(announcement, now)
  chosen = partners.choose(@machines, announcement, now, luck, want)
  list = chosen.map(at => {
    peer = @machines[at].latest
    Partner { name: peer.name, endpoint: peer.endpoint, is_near: peer.rack == announcement.rack }
  })

  // `choose` speaks of positions in the swarm as it is now, and the claims speak of names in the
  // swarm as it was. These two steps say that both mean the same machines.
  prove every at, each in @machines { rules.is_listed(list, each) == chosen.has(at) }
  prove every place, at in chosen {
    every each in old @machines {
      if each.latest.name == list[place].name { each == @machines[at] }
    }
  }

  // This is `rules.is_in_turn` by position. The next two steps put it in names, and then carry it
  // back to the old swarm, which has the same useful peers.
  prove every place in 0..chosen.size - 1 {
    every at, peer in @machines {
      if may_meet(announcement, peer, now)
          and rules.has_priority(announcement, peer, @machines[chosen[place]]) {
        any other in 0..chosen.size {
          chosen[other] == at
            and (other < place or (other == chosen.size - 1 and not list[other].is_near))
        }
      }
    }
  }

  prove rules.is_in_turn(list, @machines, announcement, now)
  prove rules.is_in_turn(list, old @machines, announcement, now)

  @give_turns(chosen)
  list
}

pub fn Swarm.progress(self, now: MonotonicTime, max_idle: Duration) -> Progress {
  claim rules.is_summary(result, @machines, now, max_idle)
  claim result.completed == @counted.size

  Tally { moving, stuck, lost, finished, bytes_left, .. } = reports.tally(@machines, now, max_idle)
  completed = @counted.size
  Progress { downloading: moving + stuck, finished, completed, bytes_left, stuck, lost }
}
