// These tests only look at datagrams, so they cover everything between a request and its reply.
import ./harness { Server, quick_server }
import ./samples { Few, start }
import ./tracker { Limits }

test "any bytes at all get a reply only if it's no larger" (bytes: List<u8>, has_token: Bool) {
  var server = Server()
  datagram = if has_token { concat(["0123456789abcdef ", bytes]) } else { bytes }
  reply = answer(edit server.tracker, server.tokens, :v4(1), datagram, start) else ""
  expect reply.size <= datagram.size
}

test "any words after a command get a reply" (words: List<Text>) {
  var server = Server()
  command = each(
    "announce",
    "announce v1 a r1",
    "announce v1 a r1 7001 1 500",
    "progress",
    "releases",
    "machines v1 all",
    "racks",
  )
  expect server.ask_from(:v4(1), "{command} {words.join(" ")}").ends_with("\n")
}

test "a partner is given just as it announced itself" (address: Addr, port: u16, name: Name) {
  if port == 0 or name == "asker" or (address == :v4(0x7f00_0001) and port == 1) { return }
  var server = Server()
  _ = server.ask_from(address, "announce v1 {name} {name} {port} 1 500")
  place = if address is :v6(_, _) { "[{address}]:{port}" } else { "{address}:{port}" }
  expect server.ask("announce v1 asker asker 1 1 500") == "peers v1 1 30\n{name} {place} far\n"
}

test "a late copy of an announcement doesn't send a machine back to its old address" {
  var server = Server()
  (old_address, new_address) = (Addr.v4(0x0a00_0001), Addr.v4(0x0a00_0002))
  _ = server.ask_from(new_address, "announce v1 a r1 7000 1 500")
  _ = server.ask_from(old_address, "announce v1 a r1 7000 1 500")
  expect server.ask_from(:v4(0x0a00_0003), "announce v1 b r1 7000 1 500")
    == "peers v1 1 30\na 10.0.0.2:7000 near\n"
}

test "the longest replies fit in the smallest IPv6 packet" {
  var server = Server()
  most = Int.max_value()
  for release in 0..7 {
    for i in 0..10 {
      (long_release, name) = ("{release}".repeat(80), "{i}".repeat(80))
      sender = Addr.v6(u64.max_value(), u64.max_value() - u64(i))
      reply = server.ask_from(sender, "announce {long_release} {name} r 65535 {most} {most}")
      expect reply.lines().size == 1 + min(i, 8) and reply.size <= 1232
    }
  }

  expect server.ask_from(:v4(1), "releases").size <= 1232
  page = server.ask_from(:v4(1), "machines {"0".repeat(80)} unfinished")
  expect page.lines().size == 1 + 6 and page.size <= 1232
}

test "a page of releases fits when every number is at its largest" {
  bytes_left = i128(Int.max_value()) * 5000
  largest = Progress {
    downloading: 5000,
    finished: 5000,
    completed: 10_000,
    bytes_left,
    stuck: 5000,
    lost: 5000,
  }

  line = progress_line("v".repeat(80), largest)
  expect "releases more {"u".repeat(80)}\n".size + releases_per_page * line.size <= 1232
}

test "an announcement with a word missing is refused, and changes nothing" {
  var server = quick_server()
  for request in [
    "announce y web-1  7001 1 500 3",
    "announce y web-1 r 7001 1  3",
    "machines y  all",
    "announce y web-1 \t7001 1 500 3",
  ] {
    expect server.ask(request) == "error bad_request\n"
  }

  expect server.ask("machines y all") == "machines y all end\n"
  expect server.ask("announce y web-1 r 7001 1 500 3 \r\n") == "peers y 1 10\n"
}

table Blank       | text: Str {
  space           | " "
  tab             | "\t"
  line_feed       | "\n"
  carriage_return | "\r"
  form_feed       | "\u{c}"
}

fn spacing(blanks: [Blank]) -> Text { blanks.map(blank => blank.text).join("") }

// Every word after the first is a valid number and a valid name, so it could pass for its neighbor.
const commands: List<Text> = [
  "announce 1 2 3 4 5 6",
  "announce 1 2 3 4 5 6 7",
  "progress 1",
  "releases 0",
  "machines 1 all",
  "machines 1 all 0",
  "racks 1",
  "racks 1 0",
]

test "a command is only carried out if there's just one white-space character between its words" (
  margins: (List<Blank>, List<Blank>),
  separator: Blank,
  second: Blank,
  extra: List<Blank>,
) {
  command = commands[each(0..commands.size)]
  words = command.split(' ').list()
  (before, after) = (spacing(margins.0), spacing(margins.1))
  var server = Server(), plain = Server()
  for gap in 1..words.size {
    head = before + words[..gap].join(" ") + separator.text

    // Either the gap is too wide, or the word after it is empty.
    for rest in [words[gap..], words[gap + 1..]] {
      if rest.is_empty() { continue }
      request = head + spacing(extra) + second.text + rest.join(" ") + after
      expect server.ask(request) == "error bad_request\n"
    }
  }

  expect server.ask("releases") == "releases end\n"
  reply = server.ask(before + words.join(separator.text) + after)
  expect reply == plain.ask(command) and reply != "error bad_request\n"
  expect server.ask("machines 1 all") == plain.ask("machines 1 all")
}

test "machines are listed in order of their names' bytes, for anyone who asks" {
  var server = Server()
  for i, name in ["~", "a10", "a9", "a", "B", "a!", "!"] {
    _ = server.ask("announce v {name} r 700{i} 1 5")
  }

  lines = server.ask_from(:v4(0x0a00_0001), "machines v all")
  expect lines.lines()[1..].map(line => line.cut(' ').0) == ["!", "B", "a", "a!", "a10", "a9", "~"]
}

test "a page has as many machines as fit, and the next begins after any name" {
  var server = Server()
  server.join_hundred_machines()

  lines = List.filled_by(100, i => "m{i.zero_pad(3)} r 127.0.0.1:{7000 + i} moving left=5 idle=0\n")
  first = server.ask("machines p all")
  expect first == "machines p all more\n{lines[..28].join("")}" and first.size == 1224
  expect server.ask("machines p all m027x") == "machines p all more m027x\n{lines[28..56].join("")}"
  expect server.ask("machines p all m071") == "machines p all end m071\n{lines[72..].join("")}"
  expect server.ask("machines p all m099") == "machines p all end m099\n"
  expect server.ask("machines nope lost") == "machines nope lost end\n"
}

test "a page's first line ends with the LAST that it answers, which counts toward its size" {
  var server = Server()
  server.join_hundred_machines()
  server.now += 10s  // With two digits of idle time, the page below can be exactly full.

  expect server.ask("machines p all m099") == "machines p all end m099\n"
  expect server.ask("racks p r") == "racks p end r\n"
  expect server.ask("racks nope end") == "racks nope end end\n"
  expect server.ask("releases zz") == "releases end zz\n"

  lines =
    List.filled_by(100, i => "m{i.zero_pad(3)} r 127.0.0.1:{7000 + i} moving left=5 idle=10\n")
  expect server.ask("machines p all") == "machines p all more\n{lines[..27].join("")}"
  last = "m027" + "x".repeat(19)
  full = server.ask("machines p all {last}")
  expect full == "machines p all more {last}\n{lines[28..55].join("")}" and full.size == 1232
  expect server.ask("machines p all {last}x")
    == "machines p all more {last}x\n{lines[28..54].join("")}"
}

test "racks come a page at a time, and what they lack adds up exactly" {
  var server = Server()
  for i in 0..60 {
    rack = "r{(i % 20).zero_pad(2)}"
    _ = server.ask("announce v m{i} {rack} {7000 + i} 1 {Int.max_value()}")
  }

  counts = "moving=3 stuck=0 lost=0 finished=0 retired=0 left=27670116110564327421"
  lines = List.filled_by(20, i => "r{i.zero_pad(2)} {counts}\n")
  expect server.ask("racks v") == "racks v more\n{lines[..16].join("")}"
  expect server.ask("racks v r15") == "racks v end r15\n{lines[16..].join("")}"
  expect server.ask("racks nope") == "racks nope end\n"
}

test "a replaced machine is in no report until it announces again, and keeps its idle time" {
  var server = Server()
  _ = server.ask_at(0s, "announce v a r1 7001 1 500")
  _ = server.ask_at(100s, "announce v b r2 7001 2 0")
  _ = server.ask_at(100s, "announce v b r2 7002 3 0")
  expect server.ask_at(100s, "machines v unfinished") == "machines v unfinished end\n"
  expect server.ask_at(100s, "racks v")
    == "racks v end\nr2 moving=0 stuck=0 lost=0 finished=1 retired=0 left=0\n"

  _ = server.ask_at(300s, "announce v a r1 7001 2 500")
  expect server.ask_at(300s, "machines v unfinished")
    == "machines v unfinished end\na r1 127.0.0.1:7001 stuck left=500 idle=300\n"
}

// test/run.stet does the same with 5,000 machines.
test "in a full swarm, a repeat under a forgotten name doesn't undo a renamed machine's finish" {
  var server = quick_server(Limits { max_machines_per_release: 5 })
  for i in 0..3 { _ = server.ask("announce f m{i} r {10_000 + i} 1 0") }
  for words in ["old r 7000 1 500", "new r 7000 2 0", "extra r 7001 1 0", "m0 r 10001 2 0"] {
    expect server.ask("announce f {words}").starts_with("peers f ")
  }

  expect server.ask("announce f old r 7000 1 500") == "stale f 1 2\n"
  expect server.ask("announce f m2 r 10002 2 0") == "peers f 2 10\n"
  expect server.ask("machines f all m999")
    == "machines f all end m999\nnew r 127.0.0.1:7000 finished left=0 idle=0\n"
}

test "a name needs a higher sequence to take an address and port, even from a silent machine" {
  var server = quick_server()
  expect server.ask("announce h new r 7000 2 0") == "peers h 2 10\n"
  expect server.ask("announce h old r 7000 1 5") == "stale h 1 2\n"
  expect server.ask("announce h old r 7000 2 5") == "stale h 2 2\n"
  expect server.ask("announce h old r 7000 3 5") == "peers h 3 10\n"
  expect server.ask("announce h new r 7000 2 0") == "stale h 2 3\n"
  expect server.ask("announce h new r 7000 4 0") == "peers h 4 10\n"

  server.now += 70s  // The machine at that port goes silent.
  expect server.ask("machines h all")
    == "machines h all end\nnew r 127.0.0.1:7000 retired left=0 idle=70\n"
  expect server.ask("announce h third r 7000 1 5") == "stale h 1 4\n"
  expect server.ask("announce h third r 7000 5 5") == "peers h 5 10\n"
}

test "a refused name may have an address and port once the machine that was there has moved" {
  var server = Server()
  _ = server.ask("announce v a r 7000 5 0")
  _ = server.ask("announce v b r 7000 6 0")
  expect server.ask("announce v c r 7000 1 0") == "stale v 1 6\n"
  _ = server.ask("announce v b r 7001 7 0")
  expect server.ask("announce v c r 7000 1 0") == "peers v 1 30\n"
}

test "LATEST is the higher of a name's own sequence and that of the machine at its port" {
  (own, other) = each((5, 9), (9, 5))
  var server = Server()
  _ = server.ask("announce v a r 7000 {own} 0")
  _ = server.ask("announce v b r 7001 {other} 0")
  sequence = each(1, 5, 7, 9)
  expect server.ask("announce v a r 7001 {sequence} 0") == "stale v {sequence} 9\n"
  expect server.ask("announce v a r 7001 10 0") == "peers v 10 30\n"
}

test "a stale announcement is told so even if there's no room, and takes no silent one's place" {
  var server = quick_server(Limits { max_machines_per_release: 1 })
  _ = server.ask_at(0s, "announce f new r 7000 2 0")
  time = each(0s, 30s)
  expect server.ask_at(time, "announce f old r 7000 1 5") == "stale f 1 2\n"
  expect server.ask_at(time, "machines f all").starts_with("machines f all end\nnew ")
}

type Sequence = Int where 0 <= it < 14

// The renamed machine lacks 100 less its sequence, so its line shows which announcement stands.
type Arrival = renamed(name: Few, sequence: Sequence) | neighbor(Few) | silence

test "while a machine is remembered, no older announcement under any name takes its place" (
  arrivals: List<Arrival>,
) {
  limits = Limits { max_machines_per_release: each(2, 3, 100) }
  var server = Server(30, 10, limits)
  var newest: (Int, Int)? = none  // the name and sequence that should stand at port 7000
  for arrival in arrivals + arrivals {
    match arrival {
      :renamed(name, sequence) => {
        reply = server.ask("announce v m{name} r 7000 {sequence} {100 - sequence}")
        is_newer = sequence > (newest?.1 else -1)
        if is_newer and reply.starts_with("peers ") { newest = (name, sequence) }
        expect reply.starts_with("stale ") or is_newer or newest == (name, sequence)
      }
      :neighbor(id) => {
        _ = server.ask("announce v n{id} r 800{id} 1 0")

        // It may need a silent machine's place.
        if not server.ask("machines v all").contains(":7000 ") { newest = none }
      }
      :silence => server.now += 90s
    }

    if newest is some((name, sequence)) {
      report = server.ask("machines v unfinished")
      expect report.lines().size == 2 and report.lines()[1].starts_with("m{name} ")
      expect report.contains(" left={100 - sequence} ")
    }
  }
}

test "a rollout is followed through every state" {
  var server = quick_server()
  for joiner in ["builder r1 7001 1 0", "a r1 7002 1 500", "b r2 7003 1 500", "c r2 7004 1 500"] {
    _ = server.ask_at(0s, "announce v {joiner}")
  }

  expect server.ask_at(0s, "machines v all") == """
    machines v all end
    a r1 127.0.0.1:7002 moving left=500 idle=0
    b r2 127.0.0.1:7003 moving left=500 idle=0
    builder r1 127.0.0.1:7001 finished left=0 idle=0
    c r2 127.0.0.1:7004 moving left=500 idle=0

    """

  _ = server.ask_at(20s, "announce v a r1 7002 2 200")
  _ = server.ask_at(20s, "announce v b r2 7003 1 500")
  expect server.ask_at(39.9s, "machines v unfinished") == """
    machines v unfinished end
    a r1 127.0.0.1:7002 moving left=200 idle=19
    b r2 127.0.0.1:7003 moving left=500 idle=39
    c r2 127.0.0.1:7004 lost left=500 idle=39

    """

  progress = "progress v downloading=2 finished=0 completed=0 left=700 stuck=1 lost=1\n"
  expect server.ask_at(40s, "progress v") == progress
  expect server.ask_at(40s, "releases") == "releases end\n{progress}"
  r1 = "r1 moving=1 stuck=0 lost=0 finished=0 retired=1 left=200\n"
  r2 = "r2 moving=0 stuck=1 lost=1 finished=0 retired=0 left=500\n"
  expect server.ask_at(40s, "racks v r1") == "racks v end r1\n{r2}"
  expect server.ask_at(40s, "racks v") == "racks v end\n{r1}{r2}"

  expect server.ask_at(45s, "announce v b r2 7003 0 100") == "stale v 0 1\n"
  _ = server.ask_at(45s, "announce v b r2 7003 2 600")
  _ = server.ask_at(45s, "announce v c r3 7004 2 500")
  expect server.ask_at(45s, "machines v stuck") == """
    machines v stuck end
    b r2 127.0.0.1:7003 stuck left=600 idle=45
    c r3 127.0.0.1:7004 stuck left=500 idle=45

    """

  _ = server.ask_at(46s, "announce v b r2 7003 3 599")
  _ = server.ask_at(46s, "announce v builder r1 7001 2 50")
  expect server.ask_at(46s, "announce v c2 r3 7004 1 0") == "stale v 1 2\n"
  _ = server.ask_at(46s, "announce v c2 r3 7004 3 0")
  expect server.ask_at(46s, "progress v")
    == "progress v downloading=3 finished=1 completed=0 left=849 stuck=1 lost=0\n"
  expect server.ask_at(46s, "machines v all") == """
    machines v all end
    a r1 127.0.0.1:7002 moving left=200 idle=26
    b r2 127.0.0.1:7003 stuck left=599 idle=46
    builder r1 127.0.0.1:7001 moving left=50 idle=0
    c2 r3 127.0.0.1:7004 finished left=0 idle=0

    """
}

test "a download that keeps starting over is stuck until it passes its best" {
  var server = quick_server()
  for i, left in [1000, 900, 1000, 900, 1000] {
    _ = server.ask_at(10s * i, "announce e a r 7001 {i + 1} {left}")
  }

  for (time, numbers, status) in [
    (50s, "6 900", "stuck left=900 idle=40"),
    (55s, "7 899", "moving left=899 idle=0"),
    (60s, "8 0", "finished left=0 idle=0"),
    (65s, "9 1000", "moving left=1000 idle=0"),
    (70s, "10 950", "moving left=950 idle=0"),
  ] {
    _ = server.ask_at(time, "announce e a r 7001 {numbers}")
    expect server.ask_at(time, "machines e all")
      == "machines e all end\na r 127.0.0.1:7001 {status}\n"
  }
}

type Amount = Int where 1 <= it <= 5
data Attempt { above_best: Few, rack: Few, port: Few, pause_in_minutes: Few }

test "a machine that gets no closer to finishing becomes stuck, whatever else it does" (
  earlier_lefts: List<Few>,
  best: Amount,
  attempts: List<Attempt>,
) {
  // Whatever it did before, it finishes, and then begins the download that gets nowhere.
  var server = Server(30, stuck_after: 4)
  lefts = earlier_lefts.map(left => Int(left)) + [0, best]
  for sequence, left in lefts { _ = server.ask("announce v a r 7000 {sequence} {left}") }

  var elapsed = 0s
  for at, attempt in attempts {
    Attempt { above_best, rack, port, pause_in_minutes } = attempt
    elapsed += 1m * pause_in_minutes
    left = best + above_best
    _ = server.ask_at(elapsed, "announce v a r{rack} 700{port} {lefts.size + at} {left}")
    state = if elapsed >= 2m { "stuck" } else { "moving" }
    expect server.ask_at(elapsed, "machines v all")
      .ends_with(" {state} left={left} idle={elapsed.seconds()}\n")
  }
}

// The reply that lists these partners in one rack. Machine a is at port 7101, b at 7102 and so on.
fn near_list(sequence: Int, names: Str) -> Text {
  lines = names.words().map(name => "{name} 127.0.0.1:{7101 + Int(name[0] - 'a')} near\n")
  "peers w {sequence} 10\n{lines.join("")}"
}

test "machines ask for shorter lists, and the peers that are left off keep their places" {
  var server = quick_server()

  // Each draw falls on the peer that's next in line, so that the lists show the whole queue.
  for _ in 0..11 { Random.below.answer_next(0) }
  expect server.ask("announce w a r1 7101 1 500 3") == "peers w 1 10\n"
  expect server.ask("announce w b r1 7102 1 500 3") == near_list(1, "a")
  expect server.ask("announce w c r1 7103 1 500 1") == near_list(1, "b")
  expect server.ask("announce w d r1 7104 1 500 1") == near_list(1, "c")
  expect server.ask("announce w e r1 7105 1 500 2") == near_list(1, "d a")
  expect server.ask("announce w a r1 7101 2 400 3") == near_list(2, "e b c")

  expect server.ask("announce w a r1 7101 2 400 1") == near_list(2, "d")
  expect server.ask("announce w a r1 7101 2 400") == near_list(2, "e b c d")
  expect server.ask("announce w a r1 7101 1 500 2") == "stale w 1 2\n"

  for want in ["0", "9", "-1", "two", "2 2"] {
    expect server.ask("announce w f r1 7106 1 500 {want}") == "error bad_request\n"
  }

  expect server.ask("progress w")
    == "progress w downloading=5 finished=0 completed=0 left=2400 stuck=0 lost=0\n"

  expect server.ask("announce w b r1 7102 2 0 1") == near_list(2, "a")
  expect server.ask("announce w b r1 7102 2 0 8") == near_list(2, "e c d a")
  expect server.ask("progress w")
    == "progress w downloading=4 finished=1 completed=1 left=1900 stuck=0 lost=0\n"
}

test "in a large rack, lists of 7, 08 and the usual size only repeat a machine by a draw" {
  var server = quick_server()
  server.join_hundred_machines()
  server.now += 10s  // One interval later, m000 announces again.

  var listed = Set<Text>()
  for (want, size) in [(" 7", 7), (" 08", 8), ("", 8)] {
    reply = server.ask("announce p m000 r 7000 2 5{want}")
    expect reply.starts_with("peers p 2 10\n") and reply.lines().size == 1 + size
    names = reply.lines()[1..].map(line => copy line.cut(' ').0)
    expect Set.of(names).size == size
    for place, name in names { expect listed.add(name) or place == size - 1 }
  }
}

test "a drawn place uses up a turn, so the peer that was left off comes first next time" {
  var server = quick_server()
  for joiner in ["a r 7101", "b r 7102", "c r 7103"] {
    expect server.ask("announce w {joiner} 1 0") == "peers w 1 10\n"
  }

  (first_draw, second_draw, first, second) =
    each((0, 0, "a b", "c a"), (0, 1, "a b", "c b"), (1, 0, "a c", "b a"), (1, 1, "a c", "b c"))
  Random.below.answer_next(first_draw)
  expect server.ask("announce w x r 7104 1 5 2") == near_list(1, first)
  Random.below.answer_next(second_draw)
  expect server.ask("announce w x r 7104 1 5 2") == near_list(1, second)
}

// Machines m0, m1 and so on join one rack, with only m0 finished, and then keep to one order.
// Returns each asker's number with the name of each partner that it was given after joining.
fn meetings(order: [Int], want: Int, round_count: Int) -> Set<(Int, Text)> {
  var server = Server(), met = Set<(Int, Text)>()
  requests =
    List.filled_by(order.size, i => "announce s m{i} r {7000 + i} 1 {min(i, 1) * 5} {want}")
  for request in requests { _ = server.ask(request) }
  for asker in order.repeat(round_count) {
    reply = server.ask(requests[asker])
    expect reply.lines().size == 1 + want and reply.count(" near\n") == want
    for line in reply.lines()[1..] { met.add((asker, line.cut(' ').0)) }
  }

  met
}

test "four machines in a rack that ask for one partner in a fixed order all meet" {
  expect meetings([0, 3, 1, 2], want: 1, round_count: 100).size == 4 * 3
}

test "eight machines in a rack that ask for two partners in a fixed order all reach the copy" {
  met = meetings([4, 0, 6, 5, 2, 7, 3, 1], want: 2, round_count: 200)
  for asker in 1..8 { expect met.has((asker, "m0")) }
}

// Returns the heading of a page whose lines have these sizes, and its size.
fn page_of(sizes: List<Int>) -> (Text, Int) {
  reply = page("x", "", sizes, size => "\n".pad_start(size))
  (copy reply.lines()[0], reply.size)
}

test page_of {
  []             => ("x end", 6)
  [1000, 226]    => ("x end", 1232)
  [1000, 227]    => ("x more", 1007)
  [1000, 225, 1] => ("x end", 1232)
  [1000, 225, 2] => ("x more", 1232)
  [1000, 226, 1] => ("x more", 1007)
  [1000, 300, 1] => ("x more", 1007)
}

// The request that a report answers, as a client can tell from its first line alone.
fn request_behind(reply: Str) -> Text {
  words = reply.lines()[0].split(' ').list()
  match words {
    ["progress", release, ..] => "progress {release}"
    ["releases", "end" | "more", ..] => (words[..1] + words[2..]).join(" ")
    ["racks", _, "end" | "more", ..] => (words[..2] + words[3..]).join(" ")
    ["machines", _, _, "end" | "more", ..] => (words[..3] + words[4..]).join(" ")
    else => panic("not a report: {reply}")
  }
}

test "every report names its whole request, so it can't pass for the reply to another" (
  release: Name,
  which: Which,
  last: Name,
) {
  // Reports are empty, fit on one page or need several.
  var server = Server()
  for i in 0..each(0, 2, 40) {
    _ = server.ask("announce {release} m{i} r{i} {7000 + i} 1 5")
    _ = server.ask("announce v{i} m r 8000 1 5")
  }

  expect request_behind(server.ask("progress {release}")) == "progress {release}"
  for report in ["releases", "racks {release}", "machines {release} {which_word(which)}"] {
    for ending in ["", " {last}", " end", " more", " {"m".pad_end(80, '0')}"] {
      reply = server.ask(report + ending)
      expect request_behind(reply) == report + ending and reply.size <= 1232
    }
  }
}

type Newcomer = Int where 0 <= it < 60
data Change { id: Newcomer, left: Few, pause_in_minutes: Few }

test "paging shows each unfinished machine once, whoever else comes or goes" (
  changes: List<Change>,
) {
  var server = Server()
  steady = List.filled_by(30, i => "m{(2 * i).zero_pad(2)}".pad_end(80, '-'))
  var seen = List<Text>(), turn = 0
  loop {
    // These are never forgotten. They're lost for every other page, and otherwise moving or stuck.
    for i, name in steady { _ = server.ask("announce v {name} r {7000 + i} 1 5") }

    server.now += 90s * (turn % 2)
    reply = server.ask("machines v unfinished {seen.last() else ""}")
    for line in reply.lines()[1..] { seen.push(line.cut(' ').0) }
    if reply.starts_with("machines v unfinished end") { break }

    // Others join, finish, go silent and take each other's ports, on both sides of the cursor.
    turn += 1
    for at, change in changes {
      Change { id, left, pause_in_minutes } = change
      sequence = turn * changes.size + at
      server.now += 1m * pause_in_minutes
      name = "m{((id + turn) % 60).zero_pad(2)}".pad_end(80, '+')
      _ = server.ask("announce v {name} r {8000 + id % 7} {sequence} {left}")
    }
  }

  for name in steady { expect seen.count(each => each == name) == 1 }
}
