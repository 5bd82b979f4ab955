// All that the tracker remembers: a swarm for every release.
import ./lemmas
import ./machine { Announcement, Machine, Name, State }
import ./partners { Want }
import ./reports { Rack, Status, Which }
import ./rules
import ./swarm { Partner, Progress, Refusal, Swarm }

const timeout_in_intervals = 3  // One lost datagram mustn't make a machine count as silent.
const retention = 24h           // how long a machine is remembered once it's silent
const sweep_interval = 1m

pub type Seconds = Int where 1 <= it <= 3600
pub type Intervals = Int where 2 <= it <= 1000

pub type Limit = Size where it >= 1
pub data Limits { max_releases: Limit = 500, max_machines_per_release: Limit = 5000 }

pub type Tracker {
  pub readonly interval: Seconds,       // how often machines are asked to announce
  pub readonly stuck_after: Intervals,  // how long a download can be idle before it's stuck
  limits: Limits,
  swarms: Map<Name, Swarm> = Map(),
  next_sweep: MonotonicTime = MonotonicTime.distant_past(),
}
  claim @swarms.size <= @limits.max_releases
  claim every _, each in @swarms {
    each.timeout == Duration.from_seconds(3 * @interval)
      and each.max_machines == @limits.max_machines_per_release
  }
  claim every method {
    @interval == old @interval and @stuck_after == old @stuck_after and @limits == old @limits
  }

pub spec fn Tracker.machines(self, release: Name) -> [Machine] {
  if @swarms.get(release) is some(found) { found.machines } else { [] }
}

spec fn Tracker.counted(self, release: Name) -> [Name] {
  if @swarms.get(release) is some(found) { found.counted } else { [] }
}

spec fn Tracker.stuck_time(self) -> Duration { Duration.from_seconds(@stuck_after * @interval) }

spec fn Tracker.is_full(self, now: MonotonicTime) -> Bool {
  @swarms.size == @limits.max_releases and every _, each in @swarms { now < each.active_until }
}

// Whether the swarm is just as it was, or else was dropped when all its machines were silent.
spec fn Tracker.has_spared(self, release: Name, earlier: Swarm, now: MonotonicTime) -> Bool {
  if @swarms.get(release) is some(found) { found == earlier } else { earlier.active_until <= now }
}

pub fn Tracker.new(
  interval: Seconds,
  stuck_after: Intervals,
  limits: Limits = Limits {},
) -> Tracker {
  Tracker { interval, stuck_after, limits }
}

fn Tracker.max_idle(self) -> Duration { Duration.from_seconds(@interval * @stuck_after) }

// Forgets what has been silent for a day. It visits every machine, so it only acts once a minute.
pub fn Tracker.sweep(edit self, now: MonotonicTime) {
  // Nothing is forgotten early, and what's left is unchanged.
  claim every release, earlier in old @swarms {
    if now - 24h < earlier.active_until { @swarms.has(release) }
  }

  claim every release, each in @swarms {
    (old @swarms).get(release) is some(earlier)
      and each.counted == earlier.counted
      and (each.machines == earlier.machines
        or each.machines == earlier.machines.filter(machine => now - 24h < machine.active_until))
  }

  // Until it's due it does nothing, so requests can't put it off.
  claim if now < old @next_sweep { identical(self, old self) }

  // When it's due, all that's been silent for a day does go.
  claim if now >= old @next_sweep {
    @next_sweep == now + 1m and every _, each in @swarms {
      now - 24h < each.active_until
        and each.machines.all(machine => now - 24h < machine.active_until)
    }
  }

  if now < @next_sweep { return }
  @next_sweep = now + sweep_interval
  cutoff = now - retention
  @swarms.retain((_, each) => cutoff < each.active_until)
  for _, edit each in @swarms { each.forget_silent(cutoff) }
}

// If the tracker is full, drops the swarm whose machines have all been silent longest.
fn Tracker.make_room(edit self, now: MonotonicTime) {
  claim fails == (old self).is_full(now)
  claim if fails { identical(self, old self) } else { @swarms.size < @limits.max_releases }
  claim if old @swarms.size < @limits.max_releases { identical(self, old self) }
  claim @swarms.size >= old @swarms.size - 1
  claim every release, earlier in old @swarms { @has_spared(release, earlier, now) }
  claim every release, _ in @swarms { (old @swarms).has(release) }

  if @swarms.size < @limits.max_releases { return }
  ages = @swarms.map((release, each) => (each.active_until, release))
  (active_until, oldest) = ages.min() else fail Refusal.full
  if now < active_until { fail Refusal.full }
  @swarms.swap_remove(oldest)
}

pub fn Tracker.announce(
  edit self,
  release: Name,
  announcement: Announcement,
  now: MonotonicTime,
  luck: Size,
  want: Want,
) -> List<Partner> {
  spec before = (old self).machines(release)

  // The list comes from this release's swarm, and keeps every rule.
  claim if succeeds { rules.is_all_useful(result, before, announcement, now) }
  claim if succeeds {
    rules.reaches_another_rack(result, before, announcement, now)
  }

  claim if succeeds { rules.is_full_list(result, before, announcement, now, want) }
  claim if succeeds { rules.is_in_turn(result, before, announcement, now) }
  claim if succeeds { rules.has_taken_turns(result, before, @machines(release)) }

  // The machine is active for three intervals, others are remembered, and a download counts once.
  claim if succeeds {
    rules.has_recorded(
      announcement,
      before,
      @machines(release),
      now,
      Duration.from_seconds(3 * @interval),
    )
  }

  claim if succeeds {
    rules.has_remembered(
      announcement.name,
      before,
      @machines(release),
      @limits.max_machines_per_release,
    )
  }

  claim if succeeds {
    rules.has_counted(announcement, before, (old self).counted(release), @counted(release))
  }

  claim if succeeds {
    rules.has_timed_idleness(announcement, before, @machines(release), now)
  }

  claim rules.has_kept_endpoints(before, @machines(release))

  claim if before.any(each => each.latest == announcement) {
    @counted(release) == (old self).counted(release)
  }

  // Other releases are left alone, except that one that's silent gives up a place that's needed.
  claim if (old @swarms).has(release) or old @swarms.size < @limits.max_releases {
    every other, _ in old @swarms { @swarms.has(other) }
  } else {
    @swarms.size == old @swarms.size
  }

  claim every other, earlier in old @swarms { other == release or @has_spared(other, earlier, now) }
  claim every other, _ in @swarms { other == release or (old @swarms).has(other) }

  claim fails
    == (rules.is_stale(announcement, before)
      or rules.has_no_room(before, @limits.max_machines_per_release, announcement.name, now)
      or (not (old @swarms).has(release) and (old self).is_full(now)))
  claim if fails { self == old self }

  timeout = Duration.from_seconds(@interval * timeout_in_intervals)
  if not @swarms.has(release) { @make_room(now) }
  edit found = @swarms.get_or_insert(release, Swarm(timeout, @limits.max_machines_per_release))
  found.announce(announcement, now, luck, want)
}

// An unknown release's progress is all zeros.
pub fn Tracker.progress(self, release: Name, now: MonotonicTime) -> Progress {
  claim rules.is_summary(result, @machines(release), now, @stuck_time())
  claim result.completed == @counted(release).size

  @swarms.get(release)?.progress(now, @max_idle()) else Progress {}
}

pub fn Tracker.machines_after(
  self,
  release: Name,
  which: Which,
  last: Str,
  now: MonotonicTime,
) -> List<Status> {
  claim rules.lists_machines(result, @machines(release), which, last, now, @stuck_time())

  found = @swarms.get(release) else return []
  reports.statuses(found.machines, which, last, now, @max_idle())
}

pub fn Tracker.racks_after(self, release: Name, last: Str, now: MonotonicTime) -> List<Rack> {
  claim rules.lists_racks(result, @machines(release), last, now, @stuck_time())

  found = @swarms.get(release) else return []
  reports.racks(found.machines, last, now, @max_idle())
}

// Returns the releases whose names sort after `last`, in order.
pub fn Tracker.releases_after(self, last: Str) -> List<Name> {
  @swarms.keys().filter(release => release > last).sorted()
}

// A machine that lacks something is never overlooked, or listed twice.
pub proof fn unfinished_are_listed(tracker: Tracker, release: Name, last: Str, now: MonotonicTime) {
  spec list = tracker.machines_after(release, :unfinished, last, now)
  claim every each in tracker.machines(release) {
    if each.latest.left > 0 and not each.is_replaced and each.latest.name > last {
      any at in 0..list.size {
        list[at].latest == each.latest
          and list[at].state is :moving | :stuck | :lost
          and every other in 0..list.size {
            other == at or list[other].latest.name != each.latest.name
          }
      }
    }
  }
}

// At any one moment, `machines`, `racks` and `progress` agree.
pub proof fn reports_agree(tracker: Tracker, release: Name, now: MonotonicTime) {
  spec progress = tracker.progress(release, now)
  spec list = tracker.machines_after(release, :all, "", now)
  spec racks = tracker.racks_after(release, "", now)
  claim progress.downloading == rules.listed_in(list, :moving) + rules.listed_in(list, :stuck)
  claim progress.stuck == rules.listed_in(list, :stuck)
  claim progress.lost == rules.listed_in(list, :lost)
  claim progress.finished == rules.listed_in(list, :finished)
  claim progress.bytes_left == racks.sum(rack => rack.tally.bytes_left)
  claim every state: State {
    rules.listed_in(list, state) == racks.sum(rack => rules.count_in(rack.tally, state))
  } by {
    lemmas.counts_add_up(racks, tracker.machines(release), state, now, tracker.stuck_time())
  }

  lemmas.bytes_add_up(racks, tracker.machines(release), now, tracker.stuck_time())
}
