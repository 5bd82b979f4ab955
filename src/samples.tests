// Sample values for the other tests.
import addr { Endpoint }
import ./machine { Announcement, Machine }

pub const start = MonotonicTime.distant_past() + 24h

// With so few values, generated names, hosts and sequences often clash.
pub type Few = Int where 0 <= it < 3

// Machine `number` is named "m" and that number, and has an address of its own.
pub fn machine(number: Int, rack: Str = "r1", left: Int = 500, sequence: Int = 1) -> Announcement {
  endpoint = Endpoint { address: :v4(0x0a00_0000 + u32(number)), port: 7000 }
  Announcement { name: "m{number}", rack, endpoint, sequence, left }
}

pub fn on_loopback(announcement: Announcement, port: u16) -> Announcement {
  Announcement { ..announcement, endpoint: Endpoint { address: :v4(0x7f00_0001), port } }
}

// A machine that joined at `start`, and is active for 90 seconds.
pub fn joined(first: Announcement, last_turn: Int = 0) -> Machine {
  var made = Machine(first, start, timeout: 90s)
  made.last_turn = last_turn
  made
}
