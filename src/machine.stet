// What a machine says about itself, and what the tracker remembers of it.
import addr { Endpoint }

// Long enough for "sha256:" and a digest, and short enough that a reply is never fragmented.
pub const max_name_size = 80

// The name of a release, a machine or a rack. It's printable ASCII with no spaces, so it can't
// break up a line of a reply.
pub type Name = Text where 1 <= it.size <= max_name_size, it.bytes.all(byte => '!' <= byte <= '~')

pub type ByteCount = Int where it >= 0

pub data Announcement {
  name: Name,
  rack: Name,
  endpoint: Endpoint,  // where other machines can copy from it
  sequence: Int,       // higher in a later announcement, since datagrams can overtake one another
  left: ByteCount,     // how much of the release it still lacks
}

pub fn Announcement.is_finished(self) -> Bool { @left == 0 }

pub type State = moving | stuck | lost | finished | retired

// Two questions about a machine have a field each. `active_until` alone says whether it's offered
// to others, and when it may be forgotten. `is_replaced` alone says whether reports show it, since
// the time can't tell a machine that was renamed from one that was lost. Only `replace` sets that
// flag, and it ends the machine's activity too, so a replaced machine is silent from then on.
pub type Machine {
  pub readonly latest: Announcement,
  pub readonly active_until: MonotonicTime,  // when it goes silent, or when it did
  pub readonly least_left: ByteCount,  // the least that it has lacked in this download
  pub readonly idle_since: MonotonicTime,  // when it first lacked that little
  pub last_turn: Int = 0,  // the number of the latest introduction to it, or 0 if there's been none
  pub readonly is_replaced: Bool = false,  // whether another name has since taken its endpoint
}

pub fn Machine.new(first: Announcement, now: MonotonicTime, timeout: Duration) -> Machine {
  Machine { latest: first, active_until: now + timeout, least_left: first.left, idle_since: now }
}

pub spec fn Machine.with_turn(self, last_turn: Int) -> Machine { Machine { ..self, last_turn } }

pub fn Machine.is_active(self, now: MonotonicTime) -> Bool { now < @active_until }

// A replaced machine has no state, or one that was only renamed would be reported as lost.
pub fn Machine.state(self, now: MonotonicTime, max_idle: Duration) -> State? {
  if @is_replaced { return none }
  if @latest.is_finished() {
    return if @is_active(now) { :finished } else { :retired }
  }

  if not @is_active(now) { return :lost }
  if now - @idle_since >= max_idle { :stuck } else { :moving }
}

// Idle time restarts at a new best, or when a finished machine begins another download. Making up
// lost ground doesn't count, or a download that keeps starting over would never be stuck.
fn Machine.time_idleness(edit self, left: ByteCount, now: MonotonicTime) {
  if left < @least_left or (@latest.is_finished() and left > 0) {
    @least_left = left
    @idle_since = now
  }
}

// Takes in the machine's own next announcement. It keeps its turn, and is no longer replaced.
pub fn Machine.update(
  edit self,
  announcement: Announcement,
  now: MonotonicTime,
  timeout: Duration,
) {
  @time_idleness(announcement.left, now)
  @latest = announcement
  @active_until = now + timeout
  @is_replaced = false
}

// Another name has taken its endpoint. If it was silent already, it keeps the time that it went
// silent, so that it's forgotten no later.
pub fn Machine.replace(edit self, now: MonotonicTime) {
  claim @is_replaced and not @is_active(now)

  @active_until = min(@active_until, now)
  @is_replaced = true
}

// Whether an announcement could undo something of this machine's that came after it. Two with the
// same sequence may have been sent in either order, unless one has got further under the same name.
pub fn Machine.has_overtaken(self, announcement: Announcement) -> Bool {
  if announcement.sequence > @latest.sequence { return false }

  // Another name at its endpoint may be this machine, from before it was renamed.
  is_at_endpoint = announcement.endpoint == @latest.endpoint and not @is_replaced
  if announcement.name != @latest.name { return is_at_endpoint }

  is_in_place = is_at_endpoint and announcement.rack == @latest.rack
  announcement.sequence < @latest.sequence or not is_in_place or announcement.left > @latest.left
}
