// tracker --listen HOST:PORT [--interval SECONDS] [--stuck-after INTERVALS]
//
// Introduces machines that are downloading the same release to one another. One task owns all the
// state and answers one datagram at a time, since no answer has to wait for anything.
must only panic explicitly

import cli
import io
import net
import serving
import tasks
import ./protocol
import ./tokens { Tokens }
import ./tracker { Intervals, Seconds, Tracker }

const max_request_size = 512  // A longer datagram is dropped.

data Options is cli.Cli {
  listen: net.Address,          // where machines send their datagrams
  interval: Seconds = 30,       // the seconds between a machine's announcements
  stuck_after: Intervals = 10,  // the intervals that a download can be idle before it's stuck
}

// Returns true if it was canceled, and false if the socket failed.
fn serve(socket: net.Socket, interval: Seconds, stuck_after: Intervals) -> Bool {
  // Nothing is sent but the answer to the latest datagram.
  claim before Udp.reply(_, _, bytes) {
    last protocol.answer returned some(reply) and bytes == reply.bytes
  }

  tokens = Tokens(Clock.monotonic())
  var state = Tracker(interval, stuck_after), datagram = List<u8>()
  loop {
    datagram.clear()
    match Udp.receive(socket, edit datagram, max_request_size) {
      :ok(_, peer) => {
        sender = peer.endpoint() else panic("a UDP sender has an address")
        now = Clock.monotonic()
        if protocol.answer(edit state, tokens, sender.address, datagram, now) is some(reply) {
          _ = Udp.reply(socket, peer, reply)  // A machine that hears nothing asks again.
        }
      }
      :refused | :timed_out => {}
      :closed | :canceled | :malformed => return tasks.is_canceled()
    }
  }
}

// The exit code is 2 for a bad option, and 1 for any other failure.
fn main() -> u8 {
  Options { listen, interval, stuck_after } = cli.read<Options>("tracker") catch e {
    return cli.report(e)
  }

  _serving = serving.begin()
  socket = net.listen_udp(listen.host, listen.port) catch e { return io.report(1, "tracker: {e}") }
  port = net.LocalPort.of_socket(socket) else panic("an open UDP socket has a port")
  Console.line("listening on {listen.line_with_port(port)}")

  was_told_to_stop = tasks.cancel_when(
    () => serve(socket, interval, stuck_after),
    () => { _ = Signal.wait_for_term() },
  )
  if was_told_to_stop { 0 } else { io.report(1, "tracker: the socket failed") }
}
