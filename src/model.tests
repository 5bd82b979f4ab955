// Checks every reply against a model of the rules in README.md and NOTES.md, which shares no code
// with the tracker.
import ./harness { Server }
import ./samples { Few, start }
import ./tracker { Intervals, Limits, Seconds }

type Id = Int where 0 <= it < 14
type Wanted = Int where 1 <= it <= 8

// An announcement usually comes from the machine's own host, and sometimes from another's.
data ModelAnnouncement {
  id: Id,
  other_host: Id?,
  rack: Few,
  sequence: Few,
  left: Few,
  want: Wanted?,
}

type Pause = second | interval | nearly_half_a_timeout | half_a_timeout | nearly_a_day | day

type Step =
  | announce(release: Few, announcement: ModelAnnouncement)
  | everyone_announces(release: Few, first: Id, left: Few, want: Wanted?)
  | pause(Pause)

// A request that takes time leaves no tie for who has been silent longest, which a limit needs. One
// that takes none can arrive at the very moment that a machine goes silent.
table Room | releases: Size | machines: Size | request_time: Duration {
  plenty   | 500            | 5000           | 0s
  limited  | 2              | 12             | 1us
  little   | 2              | 2              | 1us
}

data Known {
  latest: ModelAnnouncement,
  host: Int,
  silent_at: Duration,
  history: List<(Duration, Int)>,  // when each announcement was accepted, and what it lacked
  has_lost_host: Bool = false,
}

type ModelSwarm {
  known: Map<Int, Known> = Map(),
  introduced: List<Int> = [],  // every partner so far, in order
  has_lacked: Set<Int> = Set(),
  has_completed: Set<Int> = Set(),
}

type Model {
  interval: Int,
  stuck_after: Int,
  room: Room,
  now: Duration = 0s,
  next_look: Duration = 0s,  // when it next looks for things to forget
  swarms: Map<Int, ModelSwarm> = Map(),
}

fn ModelSwarm.active(self, now: Duration) -> List<Known> {
  @known.values().filter(each => now < each.silent_at)
}

fn ModelSwarm.silent_at(self) -> Duration {
  @known.values().map(each => each.silent_at).max() else 0s
}

fn ModelSwarm.forget(edit self, id: Int) {
  @known.swap_remove(id)
  @introduced.retain(each => each != id)
  @has_lacked.swap_remove(id)
}

// Lower comes first. Those that have never been introduced are tied.
fn ModelSwarm.rank(self, asker: ModelAnnouncement, peer: ModelAnnouncement) -> (Bool, Int) {
  (peer.rack != asker.rack, @introduced.find_last_where(id => id == peer.id) else -1)
}

fn Known.allows(self, next: ModelAnnouncement, host: Int) -> Bool {
  is_in_place = not @has_lost_host and host == @host and next.rack == @latest.rack
  next.sequence > @latest.sequence
    or (next.sequence == @latest.sequence and is_in_place and next.left <= @latest.left)
}

fn Known.idle(self, now: Duration) -> Duration {
  lefts = @history.map(((_, left)) => left)
  var began = 0, restarted = 0
  for at in 1..lefts.size {
    if lefts[at] > 0 and lefts[at - 1] == 0 { began = at }
    if lefts[began..at].all(earlier => lefts[at] < earlier) { restarted = at }
  }

  now - @history[restarted].0
}

fn Model.state(self, known: Known) -> Str {
  match (@now < known.silent_at, known.latest.left) {
    (true, 0) => "finished"
    (false, 0) => "retired"
    (false, _) => "lost"
    (true, _) if known.idle(@now) >= 1s * @interval * @stuck_after => "stuck"
    (true, _) => "moving"
  }
}

// The machines that are in some state.
fn Model.reported(self, release: Int) -> List<Known> {
  found = @swarms.get(release) else return []
  found.known.values().filter(each => not each.has_lost_host)
}

fn Model.counts(self, machines: [Known], states: [Str]) -> Text {
  states.map(state => "{state}={machines.count(each => @state(each) == state)}").join(" ")
}

fn Known.line_for(self, asker: ModelAnnouncement) -> Text {
  "m{@latest.id} 10.0.0.{@host}:7000 {if @latest.rack == asker.rack { "near" } else { "far" }}"
}

// Checks that `lines` is one of the lists that the rules allow, and notes who was on it.
fn ModelSwarm.check_list(edit self, asker: ModelAnnouncement, lines: [Str], now: Duration) {
  var waiting =
    @active(now).filter(peer => peer.latest.id != asker.id and peer.latest.left + asker.left > 0)
  expect lines.size == min(waiting.size, asker.want else 8)
  has_far_peer = waiting.any(peer => peer.latest.rack != asker.rack)

  for place, line in lines {
    at = waiting.find_where(peer => peer.line_for(asker) == line) else panic("unexpected: {line}")
    partner = waiting.remove(at).latest
    if place == lines.size - 1 {
      expect (partner.rack != asker.rack) == has_far_peer
    } else {
      // A peer that was drawn from another rack is out of the running for the other places.
      rivals = waiting.filter(peer => not has_far_peer or lines.last() != peer.line_for(asker)[..])
      expect rivals.all(rival => @rank(asker, partner) <= @rank(asker, rival.latest))
    }

    @introduced.push(partner.id)
  }
}

fn Model.forget_old(edit self) {
  if @now < @next_look { return }
  @next_look = @now + 1m
  for _, edit each in @swarms {
    for known in each.known.values() {
      if @now >= known.silent_at + 24h { each.forget(known.latest.id) }
    }
  }

  @swarms.retain((_, each) => not each.known.is_empty())
}

// Returns false if there's no room for the machine, even in place of something that's silent.
fn Model.make_room(edit self, release: Int, id: Int) -> Bool {
  if not @swarms.has(release) and @swarms.size == @room.releases {
    oldest = @swarms.keys().sorted_by(each => @swarms[each].silent_at())[0]
    if not @swarms[oldest].active(@now).is_empty() { return false }
    @swarms.swap_remove(oldest)
  }

  edit found = @swarms.get_or_insert(release, ModelSwarm {})
  if found.known.has(id) or found.known.size < @room.machines { return true }
  if found.active(@now).size == @room.machines { return false }
  found.forget(found.known.values().sorted_by(each => each.silent_at)[0].latest.id)
  true
}

fn Model.ask(edit self, edit server: Server, host: Int, request: Str) -> Text {
  @now += @room.request_time
  @forget_old()
  server.now = start + @now
  server.ask_from(:v4(0x0a00_0000 + u32(host)), request)
}

fn Model.check_announcement(
  edit self,
  edit server: Server,
  release: Int,
  announcement: ModelAnnouncement,
) {
  ModelAnnouncement { id, other_host, rack, sequence, left, want } = announcement
  host = other_host else id
  request = "announce v{release} m{id} r{rack} 7000 {sequence} {left}"
  reply = @ask(edit server, host, if want is some(most) { "{request} {most}" } else { request })
  own = @swarms.get(release)?.known.values().filter(each => each.latest.id == id) else []
  rivals = @reported(release).filter(each => each.host == host and each.latest.id != id)
  if own.any(each => not each.allows(announcement, host))
      or rivals.any(each => sequence <= each.latest.sequence) {
    latest = (own + rivals).map(each => each.latest.sequence).max() else panic("there is one")
    expect reply == "stale v{release} {sequence} {latest}\n"
    return
  }

  if not @make_room(release, id) {
    expect reply == "full v{release} {sequence}\n"
    return
  }

  edit found = @swarms[release]
  for _, edit each in found.known {
    if each.host == host { each.has_lost_host = true }
    if each.host == host and @now < each.silent_at { each.silent_at = @now }
  }

  var history = copy (found.known.get(id)?.history else [])
  history.push((@now, left))
  found.known[id] = Known { latest: announcement, host, silent_at: @now + 3s * @interval, history }
  if left > 0 { found.has_lacked.add(id) }
  if left == 0 and found.has_lacked.has(id) { found.has_completed.add(id) }

  lines = reply.lines()
  expect lines[0] == "peers v{release} {sequence} {@interval}"
  found.check_list(announcement, lines[1..], @now)
}

fn Model.progress(self, release: Int) -> Text {
  found = @swarms.get(release) else ModelSwarm {}
  lefts = found.active(@now).map(each => Int(each.latest.left))
  counts = "downloading={lefts.count(left => left > 0)} finished={lefts.count(left => left == 0)}"
  held_up = @counts(@reported(release), ["stuck", "lost"])
  completed = found.has_completed.size
  "progress v{release} {counts} completed={completed} left={lefts.sum()} {held_up}\n"
}

fn Model.check_progress(edit self, edit server: Server) {
  for release in 0..3 {
    reply = @ask(edit server, 0, "progress v{release}")
    expect reply == @progress(release)
  }

  page = @ask(edit server, 0, "releases")
  expect page == "releases end\n{@swarms.keys().sorted().map(each => @progress(each)).join("")}"
}

fn Model.machine_line(self, known: Known) -> Text {
  ModelAnnouncement { id, rack, left, .. } = known.latest
  idle = known.idle(@now).micros() / 1_000_000
  "m{id} r{rack} 10.0.0.{known.host}:7000 {@state(known)} left={left} idle={idle}\n"
}

fn end_after(last: Str) -> Text { "end {last}".trim() }

// These swarms are small enough for one page.
fn Model.check_machines(edit self, edit server: Server, release: Int, which: Str, last: Str) {
  reply = @ask(edit server, 0, "machines v{release} {which} {last}")
  lines = @reported(release)
    .filter(
      each => which == "all"
        or which == @state(each)
        or (which == "unfinished" and each.latest.left > 0)
    )
    .filter(each => "m{each.latest.id}" > last)
    .map(each => @machine_line(each))
  expect reply == "machines v{release} {which} {end_after(last)}\n{lines.sorted().join("")}"
}

fn Model.check_racks(edit self, edit server: Server, release: Int, last: Str) {
  reply = @ask(edit server, 0, "racks v{release} {last}")
  var expected = "racks v{release} {end_after(last)}\n"
  for rack in 0..3 {
    members = @reported(release).filter(each => each.latest.rack == rack)
    if members.is_empty() or "r{rack}" <= last { continue }
    counts = @counts(members, ["moving", "stuck", "lost", "finished", "retired"])
    left = members.filter(each => @now < each.silent_at).sum(each => Int(each.latest.left))
    expected.add("r{rack} {counts} left={left}\n")
  }

  expect reply == expected
}

fn Model.check_step(edit self, edit server: Server, step: Step) {
  match step {
    :announce(release, announcement) => @check_announcement(edit server, release, announcement)
    :everyone_announces(release, first, left, want) => for i in 0..14 {
      id = (first + i) % 14
      rack = if id < 10 { 0 } else { id % 3 }
      announcement = ModelAnnouncement { id, other_host: none, rack, sequence: 1, left, want }
      @check_announcement(edit server, release, announcement)
    }
    :pause(pause) => @now += match pause {
      :second => 1s
      :interval => 1s * @interval
      :nearly_half_a_timeout => 1500ms * @interval - 1s
      :half_a_timeout => 1500ms * @interval
      :nearly_a_day => 24h - 1s
      :day => 24h
    }
  }

  @check_progress(edit server)
  for release in 0..3 {
    for which in ["all", "unfinished", "moving", "stuck", "lost", "finished", "retired"] {
      @check_machines(edit server, release, which, "")
    }

    @check_machines(edit server, release, "all", "m11")
    for last in ["", "r0"] { @check_racks(edit server, release, last) }
  }
}

test "every reply agrees with the model" (
  interval: Seconds,
  stuck_after: Intervals,
  steps: List<Step>,
) {
  for room in Room.all {
    limits = Limits { max_releases: room.releases, max_machines_per_release: room.machines }
    var server = Server(interval, stuck_after, limits)
    var model = Model { interval, stuck_after, room }
    for step in steps { model.check_step(edit server, step) }
  }
}
