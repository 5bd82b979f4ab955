// A tracker for tests that send it datagrams. It has no socket, and the test sets its clock.
import addr { Addr }
import codec
import ./protocol
import ./samples { start }
import ./tokens { Tokens }
import ./tracker { Intervals, Limits, Seconds, Tracker }

pub data Server { tracker: Tracker, tokens: Tokens, now: MonotonicTime = start }

pub fn Server.new(
  interval: Seconds = 30,
  stuck_after: Intervals = 10,
  limits: Limits = Limits {},
) -> Server {
  Server { tracker: Tracker(interval, stuck_after, limits), tokens: Tokens(start) }
}

// Here a machine is silent after 30 seconds, and stuck after 40.
pub fn quick_server(limits: Limits = Limits {}) -> Server {
  Server(10, stuck_after: 4, limits: limits)
}

// Sends a request with a valid token, and returns the reply.
pub fn Server.ask_from(edit self, sender: Addr, request: [u8]) -> Text {
  token = codec.hex(@tokens.issue(sender, @now).be_bytes())
  protocol.answer(edit @tracker, @tokens, sender, concat(["{token} ", request]), @now)
    else panic("a request with a token gets a reply")
}

// The same, from 127.0.0.1.
pub fn Server.ask(edit self, request: [u8]) -> Text { @ask_from(:v4(0x7f00_0001), request) }

// The same, when the tracker has been running for `elapsed`.
pub fn Server.ask_at(edit self, elapsed: Duration, request: Str) -> Text {
  @now = start + elapsed
  @ask(request)
}

// Machines m000 to m099 join release p in rack r, at ports from 7000, and each lacks 5 bytes.
pub fn Server.join_hundred_machines(edit self) {
  for i in 0..100 { _ = @ask("announce p m{i.zero_pad(3)} r {7000 + i} 1 5") }
}
