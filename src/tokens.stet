// A datagram's sender can be forged. A token is only sent to the address that it's for, so a
// request that carries one comes from someone who can receive there. Tokens are worked out and not
// stored.
import addr { Addr }
import siphash

// A token works for the rest of the period that it was issued in, and for all of the next.
const period = 10m

pub type Tokens { secret: [u8; 16], started: MonotonicTime }

pub fn Tokens.new(now: MonotonicTime) -> Tokens {
  bytes = Random.bytes(16)
  var secret = [u8(0); 16]
  for at, byte in bytes { secret[at] = byte }
  Tokens { secret, started: now }
}

fn Tokens.period_at(self, now: MonotonicTime) -> Int { (now - @started).ms() / period.ms() }

fn Tokens.for_period(self, address: Addr, number: Int) -> u64 {
  siphash.siphash(@secret, "{number} {address}")
}

pub fn Tokens.issue(self, address: Addr, now: MonotonicTime) -> u64 {
  @for_period(address, @period_at(now))
}

pub fn Tokens.is_valid(self, token: u64, address: Addr, now: MonotonicTime) -> Bool {
  number = @period_at(now)
  token == @for_period(address, number) or token == @for_period(address, number - 1)
}
