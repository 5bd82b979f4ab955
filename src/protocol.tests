// These tests only look at datagrams, so they cover everything between a request and its reply.
import ./samples { start }

type Server { tracker: Tracker = Tracker(30), tokens: Tokens, now: MonotonicTime = start }

fn Server.new() -> Server { Server { tokens: Tokens(start) } }

fn Server.ask(edit self, sender: Addr, request: [u8]) -> Text {
  token = codec.hex(@tokens.issue(sender, @now).be_bytes())
  answer(edit @tracker, @tokens, sender, concat(["{token} ", request]), @now)
    else panic("a request with a token gets a reply")
}

test "any bytes at all get a reply only if it's no larger" (bytes: List<u8>, has_token: Bool) {
  var server = Server()
  datagram = if has_token { concat(["0123456789abcdef ", bytes]) } else { bytes }
  reply = answer(edit server.tracker, server.tokens, :v4(1), datagram, start) else ""
  expect reply.size <= datagram.size
}

test "any words after a command get a reply" (words: List<Text>) {
  var server = Server()
  command = each("announce", "announce v1 a r1", "progress", "releases")
  expect server.ask(:v4(1), "{command} {words.join(" ")}").ends_with("\n")
}

test "the longest replies fit in the smallest IPv6 packet" {
  var server = Server()
  most = Int.max_value()
  for release in 0..7 {
    for i in 0..10 {
      (long_release, name) = ("{release}".repeat(80), "{i}".repeat(80))
      sender = Addr.v6(u64.max_value(), u64.max_value() - u64(i))
      reply = server.ask(sender, "announce {long_release} {name} r 65535 {most} {most}")
      expect reply.lines().size == 1 + min(i, 8) and reply.size <= 1232
    }
  }

  expect server.ask(:v4(1), "releases").size <= 1232
}

// The rest is a model of README.md's rules, which shares no code with the tracker.

type Id = Int where 0 <= it < 14
type Few = Int where 0 <= it < 3

// A report usually comes from the machine's own host, and sometimes from another's.
data Report { id: Id, other_host: Id?, rack: Few, sequence: Few, left: Few }
type Step = report(Report) | everyone_reports(left: Few) | pass_time(Few)

data Known { report: Report, host: Int, heard_at: Int, is_replaced: Bool = false }

type Model {
  seconds: Int = 0,
  introduced: List<Int> = [],  // every partner so far, in order
  known: Map<Int, Known> = Map(),
  has_lacked: Set<Int> = Set(),
  has_completed: Set<Int> = Set(),
}

fn Model.active(self) -> List<Known> {
  @known.values().filter(each => not each.is_replaced and @seconds - each.heard_at < 90)
}

fn Model.progress(self) -> Text {
  lefts = @active().map(each => Int(each.report.left))
  counts = "downloading={lefts.count(left => left > 0)} finished={lefts.count(left => left == 0)}"
  "progress v1 {counts} completed={@has_completed.size} left={lefts.sum()}\n"
}

// Lower comes first. Those that have never been introduced are tied.
fn Model.rank(self, asker: Report, peer: Report) -> (Bool, Int) {
  (peer.rack != asker.rack, @introduced.find_last_where(id => id == peer.id) else -1)
}

fn Known.line_for(self, asker: Report) -> Text {
  "m{@report.id} 10.0.0.{@host}:7000 {if @report.rack == asker.rack { "near" } else { "far" }}"
}

// Checks that `lines` is one of the lists that the rules allow, and notes who was on it.
fn Model.check_list(edit self, asker: Report, lines: [Str]) {
  var waiting =
    @active().filter(peer => peer.report.id != asker.id and peer.report.left + asker.left > 0)
  expect lines.size == min(waiting.size, 8)
  has_far_peer = waiting.any(peer => peer.report.rack != asker.rack)

  for place, line in lines {
    at = waiting.find_where(peer => peer.line_for(asker) == line) else panic("unexpected: {line}")
    partner = waiting.remove(at).report
    if has_far_peer and place == lines.size - 1 {
      expect partner.rack != asker.rack
    } else {
      // The peer that was drawn for the last place is out of the running for the others.
      rivals = waiting.filter(peer => not has_far_peer or lines.last() != peer.line_for(asker)[..])
      expect rivals.all(rival => @rank(asker, partner) <= @rank(asker, rival.report))
    }

    @introduced.push(partner.id)
  }
}

fn Model.check_report(edit self, edit server: Server, report: Report) {
  Report { id, other_host, rack, sequence, left } = report
  host = other_host else id
  request = "announce v1 m{id} r{rack} 7000 {sequence} {left}"
  reply = server.ask(:v4(0x0a00_0000 + u32(host)), request)
  if @known.get(id) is some(earlier) and earlier.report.sequence > sequence {
    expect reply == "stale v1 {sequence} {earlier.report.sequence}\n"
    return
  }

  for _, edit each in @known {
    if each.host == host { each.is_replaced = true }
  }

  @known[id] = Known { report, host, heard_at: @seconds }
  if left > 0 { @has_lacked.add(id) } else if @has_lacked.has(id) { @has_completed.add(id) }

  lines = reply.lines()
  expect lines[0] == "peers v1 {sequence} 30"
  @check_list(report, lines[1..])
}

test "every reply agrees with the model" (steps: List<Step>) {
  var server = Server(), model = Model {}
  for step in steps {
    match step {
      :report(report) => model.check_report(edit server, report)
      :everyone_reports(left) => {
        for id in 0..14 {
          rack = if id < 10 { 0 } else { id % 3 }
          model.check_report(edit server, Report { id, other_host: none, rack, sequence: 1, left })
        }
      }
      :pass_time(choice) => {
        seconds = [1, 44, 45][choice]
        model.seconds += seconds
        server.now += Duration.from_seconds(seconds)
      }
    }

    expect server.ask(:v4(1), "progress v1") == model.progress()
  }
}
