// These tests only look at datagrams, so they cover everything between a request and its reply.
import ./harness { Server, quick_server }
import ./samples { Few, start }
import ./tracker { Limits }

test "any bytes at all get a reply only if it's no larger" (bytes: List<u8>, has_token: Bool) {
  var server = Server()
  datagram = if has_token { concat(["0123456789abcdef ", bytes]) } else { bytes }
  reply = answer(edit server.tracker, server.tokens, :v4(1), datagram, start) else ""
  expect reply.size <= datagram.size
}

test "any words after a command get a reply" (words: List<Text>) {
  var server = Server()
  command = each(
    "announce",
    "announce v1 a r1",
    "announce v1 a r1 7001 1 500",
    "progress",
    "releases",
    "machines v1 all",
    "racks",
  )
  expect server.ask_from(:v4(1), "{command} {words.join(" ")}").ends_with("\n")
}

test "a late copy of an announcement doesn't send a machine back to its old address" {
  var server = Server()
  (old_address, new_address) = (Addr.v4(0x0a00_0001), Addr.v4(0x0a00_0002))
  _ = server.ask_from(new_address, "announce v1 a r1 7000 1 500")
  _ = server.ask_from(old_address, "announce v1 a r1 7000 1 500")
  expect server.ask_from(:v4(0x0a00_0003), "announce v1 b r1 7000 1 500")
    == "peers v1 1 30\na 10.0.0.2:7000 near\n"
}

test "the longest replies fit in the smallest IPv6 packet" {
  var server = Server()
  most = Int.max_value()
  for release in 0..7 {
    for i in 0..10 {
      (long_release, name) = ("{release}".repeat(80), "{i}".repeat(80))
      sender = Addr.v6(u64.max_value(), u64.max_value() - u64(i))
      reply = server.ask_from(sender, "announce {long_release} {name} r 65535 {most} {most}")
      expect reply.lines().size == 1 + min(i, 8) and reply.size <= 1232
    }
  }

  expect server.ask_from(:v4(1), "releases").size <= 1232
  page = server.ask_from(:v4(1), "machines {"0".repeat(80)} unfinished")
  expect page.lines().size == 1 + 6 and page.size <= 1232
}

test "a page of releases fits when every number is at its largest" {
  bytes_left = i128(Int.max_value()) * 5000
  largest = Progress {
    downloading: 5000,
    finished: 5000,
    completed: 10_000,
    bytes_left,
    stuck: 5000,
    lost: 5000,
  }

  line = progress_line("v".repeat(80), largest)
  expect "releases more {"u".repeat(80)}\n".size + releases_per_page * line.size <= 1232
}

test "an announcement with a word missing is refused, and changes nothing" {
  var server = quick_server()
  for request in [
    "announce y web-1  7001 1 500 3",
    "announce y web-1 r 7001 1  3",
    "machines y  all",
    "announce y web-1 \t7001 1 500 3",
  ] {
    expect server.ask(request) == "error bad_request\n"
  }

  expect server.ask("machines y all") == "machines y all end\n"
  expect server.ask("announce y web-1 r 7001 1 500 3 \r\n") == "peers y 1 10\n"
}

table Blank       | text: Str {
  space           | " "
  tab             | "\t"
  line_feed       | "\n"
  carriage_return | "\r"
  form_feed       | "\u{c}"
}

fn spacing(blanks: [Blank]) -> Text { blanks.map(blank => blank.text).join("") }

// Every word after the first is a valid number and a valid name, so it could pass for its neighbor.
const commands: List<Text> = [
  "announce 1 2 3 4 5 6",
  "announce 1 2 3 4 5 6 7",
  "progress 1",
  "releases 0",
  "machines 1 all",
  "machines 1 all 0",
  "racks 1",
  "racks 1 0",
]

test "a command is only carried out if there's just one white-space character between its words" (
  margins: (List<Blank>, List<Blank>),
  separator: Blank,
  second: Blank,
  extra: List<Blank>,
) {
  command = commands[each(0..commands.size)]
  words = command.split(' ').list()
  (before, after) = (spacing(margins.0), spacing(margins.1))
  var server = Server(), plain = Server()
  for gap in 1..words.size {
    head = before + words[..gap].join(" ") + separator.text

    // Either the gap is too wide, or the word after it is empty.
    for rest in [words[gap..], words[gap + 1..]] {
      if rest.is_empty() { continue }
      request = head + spacing(extra) + second.text + rest.join(" ") + after
      expect server.ask(request) == "error bad_request\n"
    }
  }

  expect server.ask("releases") == "releases end\n"
  reply = server.ask(before + words.join(separator.text) + after)
  expect reply == plain.ask(command) and reply != "error bad_request\n"
  expect server.ask("machines 1 all") == plain.ask("machines 1 all")
}

test "a replaced machine is in no report until it announces again, and keeps its idle time" {
  var server = Server()
  _ = server.ask_at(0s, "announce v a r1 7001 1 500")
  _ = server.ask_at(100s, "announce v b r2 7001 2 0")
  _ = server.ask_at(100s, "announce v b r2 7002 3 0")
  expect server.ask_at(100s, "machines v unfinished") == "machines v unfinished end\n"
  expect server.ask_at(100s, "racks v")
    == "racks v end\nr2 moving=0 stuck=0 lost=0 finished=1 retired=0 left=0\n"

  _ = server.ask_at(300s, "announce v a r1 7001 2 500")
  expect server.ask_at(300s, "machines v unfinished")
    == "machines v unfinished end\na r1 127.0.0.1:7001 stuck left=500 idle=300\n"
}

// test/run.stet does the same with 5,000 machines.
test "in a full swarm, a repeat under a forgotten name doesn't undo a renamed machine's finish" {
  var server = quick_server(Limits { max_machines_per_release: 5 })
  for i in 0..3 { _ = server.ask("announce f m{i} r {10_000 + i} 1 0") }
  for words in ["old r 7000 1 500", "new r 7000 2 0", "extra r 7001 1 0", "m0 r 10001 2 0"] {
    expect server.ask("announce f {words}").starts_with("peers f ")
  }

  expect server.ask("announce f old r 7000 1 500") == "stale f 1 2\n"
  expect server.ask("announce f m2 r 10002 2 0") == "peers f 2 10\n"
  expect server.ask("machines f all m999")
    == "machines f all end m999\nnew r 127.0.0.1:7000 finished left=0 idle=0\n"
}

test "a name needs a higher sequence to take an address and port, even from a silent machine" {
  var server = quick_server()
  expect server.ask("announce h new r 7000 2 0") == "peers h 2 10\n"
  expect server.ask("announce h old r 7000 1 5") == "stale h 1 2\n"
  expect server.ask("announce h old r 7000 2 5") == "stale h 2 2\n"
  expect server.ask("announce h old r 7000 3 5") == "peers h 3 10\n"
  expect server.ask("announce h new r 7000 2 0") == "stale h 2 3\n"
  expect server.ask("announce h new r 7000 4 0") == "peers h 4 10\n"

  server.now += 70s  // The machine at that port goes silent.
  expect server.ask("machines h all")
    == "machines h all end\nnew r 127.0.0.1:7000 retired left=0 idle=70\n"
  expect server.ask("announce h third r 7000 1 5") == "stale h 1 4\n"
  expect server.ask("announce h third r 7000 5 5") == "peers h 5 10\n"
}

test "a refused name may have an address and port once the machine that was there has moved" {
  var server = Server()
  _ = server.ask("announce v a r 7000 5 0")
  _ = server.ask("announce v b r 7000 6 0")
  expect server.ask("announce v c r 7000 1 0") == "stale v 1 6\n"
  _ = server.ask("announce v b r 7001 7 0")
  expect server.ask("announce v c r 7000 1 0") == "peers v 1 30\n"
}

test "LATEST is the higher of a name's own sequence and that of the machine at its port" {
  (own, other) = each((5, 9), (9, 5))
  var server = Server()
  _ = server.ask("announce v a r 7000 {own} 0")
  _ = server.ask("announce v b r 7001 {other} 0")
  sequence = each(1, 5, 7, 9)
  expect server.ask("announce v a r 7001 {sequence} 0") == "stale v {sequence} 9\n"
  expect server.ask("announce v a r 7001 10 0") == "peers v 10 30\n"
}

test "a stale announcement is told so even if there's no room, and takes no silent one's place" {
  var server = quick_server(Limits { max_machines_per_release: 1 })
  _ = server.ask_at(0s, "announce f new r 7000 2 0")
  time = each(0s, 30s)
  expect server.ask_at(time, "announce f old r 7000 1 5") == "stale f 1 2\n"
  expect server.ask_at(time, "machines f all").starts_with("machines f all end\nnew ")
}

type Sequence = Int where 0 <= it < 14

// The renamed machine lacks 100 less its sequence, so its line shows which announcement stands.
type Arrival = renamed(name: Few, sequence: Sequence) | neighbor(Few) | silence

test "while a machine is remembered, no older announcement under any name takes its place" (
  arrivals: List<Arrival>,
) {
  limits = Limits { max_machines_per_release: each(2, 3, 100) }
  var server = Server(30, 10, limits)
  var newest: (Int, Int)? = none  // the name and sequence that should stand at port 7000
  for arrival in arrivals + arrivals {
    match arrival {
      :renamed(name, sequence) => {
        reply = server.ask("announce v m{name} r 7000 {sequence} {100 - sequence}")
        is_newer = sequence > (newest?.1 else -1)
        if is_newer and reply.starts_with("peers ") { newest = (name, sequence) }
        expect reply.starts_with("stale ") or is_newer or newest == (name, sequence)
      }
      :neighbor(id) => {
        _ = server.ask("announce v n{id} r 800{id} 1 0")

        // It may need a silent machine's place.
        if not server.ask("machines v all").contains(":7000 ") { newest = none }
      }
      :silence => server.now += 90s
    }

    if newest is some((name, sequence)) {
      report = server.ask("machines v unfinished")
      expect report.lines().size == 2 and report.lines()[1].starts_with("m{name} ")
      expect report.contains(" left={100 - sequence} ")
    }
  }
}

test "a rollout is followed through every state" {
  var server = quick_server()
  for joiner in ["builder r1 7001 1 0", "a r1 7002 1 500", "b r2 7003 1 500", "c r2 7004 1 500"] {
    _ = server.ask_at(0s, "announce v {joiner}")
  }

  expect server.ask_at(0s, "machines v all") == """
    machines v all end
    a r1 127.0.0.1:7002 moving left=500 idle=0
    b r2 127.0.0.1:7003 moving left=500 idle=0
    builder r1 127.0.0.1:7001 finished left=0 idle=0
    c r2 127.0.0.1:7004 moving left=500 idle=0

    """

  _ = server.ask_at(20s, "announce v a r1 7002 2 200")
  _ = server.ask_at(20s, "announce v b r2 7003 1 500")
  expect server.ask_at(39.9s, "machines v unfinished") == """
    machines v unfinished end
    a r1 127.0.0.1:7002 moving left=200 idle=19
    b r2 127.0.0.1:7003 moving left=500 idle=39
    c r2 127.0.0.1:7004 lost left=500 idle=39

    """

  progress = "progress v downloading=2 finished=0 completed=0 left=700 stuck=1 lost=1\n"
  expect server.ask_at(40s, "progress v") == progress
  expect server.ask_at(40s, "releases") == "releases end\n{progress}"
  r1 = "r1 moving=1 stuck=0 lost=0 finished=0 retired=1 left=200\n"
  r2 = "r2 moving=0 stuck=1 lost=1 finished=0 retired=0 left=500\n"
  expect server.ask_at(40s, "racks v r1") == "racks v end r1\n{r2}"
  expect server.ask_at(40s, "racks v") == "racks v end\n{r1}{r2}"

  expect server.ask_at(45s, "announce v b r2 7003 0 100") == "stale v 0 1\n"
  _ = server.ask_at(45s, "announce v b r2 7003 2 600")
  _ = server.ask_at(45s, "announce v c r3 7004 2 500")
  expect server.ask_at(45s, "machines v stuck") == """
    machines v stuck end
    b r2 127.0.0.1:7003 stuck left=600 idle=45
    c r3 127.0.0.1:7004 stuck left=500 idle=45

    """

  _ = server.ask_at(46s, "announce v b r2 7003 3 599")
  _ = server.ask_at(46s, "announce v builder r1 7001 2 50")
  expect server.ask_at(46s, "announce v c2 r3 7004 1 0") == "stale v 1 2\n"
  _ = server.ask_at(46s, "announce v c2 r3 7004 3 0")
  expect server.ask_at(46s, "progress v")
    == "progress v downloading=3 finished=1 completed=0 left=849 stuck=1 lost=0\n"
  expect server.ask_at(46s, "machines v all") == """
    machines v all end
    a r1 127.0.0.1:7002 moving left=200 idle=26
    b r2 127.0.0.1:7003 stuck left=599 idle=46
    builder r1 127.0.0.1:7001 moving left=50 idle=0
    c2 r3 127.0.0.1:7004 finished left=0 idle=0

    """
}

test "a download that keeps starting over is stuck until it passes its best" {
  var server = quick_server()
  for i, left in [1000, 900, 1000, 900, 1000] {
    _ = server.ask_at(10s * i, "announce e a r 7001 {i + 1} {left}")
  }

  for (time, numbers, status) in [
    (50s, "6 900", "stuck left=900 idle=40"),
    (55s, "7 899", "moving left=899 idle=0"),
    (60s, "8 0", "finished left=0 idle=0"),
    (65s, "9 1000", "moving left=1000 idle=0"),
    (70s, "10 950", "moving left=950 idle=0"),
  ] {
    _ = server.ask_at(time, "announce e a r 7001 {numbers}")
    expect server.ask_at(time, "machines e all")
      == "machines e all end\na r 127.0.0.1:7001 {status}\n"
  }
}

type Amount = Int where 1 <= it <= 5
data Attempt { above_best: Few, rack: Few, port: Few, pause_in_minutes: Few }

test "a machine that gets no closer to finishing becomes stuck, whatever else it does" (
  earlier_lefts: List<Few>,
  best: Amount,
  attempts: List<Attempt>,
) {
  // Whatever it did before, it finishes, and then begins the download that gets nowhere.
  var server = Server(30, stuck_after: 4)
  lefts = earlier_lefts.map(left => Int(left)) + [0, best]
  for sequence, left in lefts { _ = server.ask("announce v a r 7000 {sequence} {left}") }

  var elapsed = 0s
  for at, attempt in attempts {
    Attempt { above_best, rack, port, pause_in_minutes } = attempt
    elapsed += 1m * pause_in_minutes
    left = best + above_best
    _ = server.ask_at(elapsed, "announce v a r{rack} 700{port} {lefts.size + at} {left}")
    state = if elapsed >= 2m { "stuck" } else { "moving" }
    expect server.ask_at(elapsed, "machines v all")
      .ends_with(" {state} left={left} idle={elapsed.seconds()}\n")
  }
}

// Returns the heading of a page whose lines have these sizes, and its size.
fn page_of(sizes: List<Int>) -> (Text, Int) {
  reply = page("x", "", sizes, size => "\n".pad_start(size))
  (copy reply.lines()[0], reply.size)
}

test page_of {
  []             => ("x end", 6)
  [1000, 226]    => ("x end", 1232)
  [1000, 227]    => ("x more", 1007)
  [1000, 225, 1] => ("x end", 1232)
  [1000, 225, 2] => ("x more", 1232)
  [1000, 226, 1] => ("x more", 1007)
  [1000, 300, 1] => ("x more", 1007)
}

// The request that a report answers, as a client can tell from its first line alone.
fn request_behind(reply: Str) -> Text {
  words = reply.lines()[0].split(' ').list()
  match words {
    ["progress", release, ..] => "progress {release}"
    ["releases", "end" | "more", ..] => (words[..1] + words[2..]).join(" ")
    ["racks", _, "end" | "more", ..] => (words[..2] + words[3..]).join(" ")
    ["machines", _, _, "end" | "more", ..] => (words[..3] + words[4..]).join(" ")
    else => panic("not a report: {reply}")
  }
}

test "every report names its whole request, so it can't pass for the reply to another" (
  release: Name,
  which: Which,
  last: Name,
) {
  // Reports are empty, fit on one page or need several.
  var server = Server()
  for i in 0..each(0, 2, 40) {
    _ = server.ask("announce {release} m{i} r{i} {7000 + i} 1 5")
    _ = server.ask("announce v{i} m r 8000 1 5")
  }

  expect request_behind(server.ask("progress {release}")) == "progress {release}"
  for report in ["releases", "racks {release}", "machines {release} {which_word(which)}"] {
    for ending in ["", " {last}", " end", " more", " {"m".pad_end(80, '0')}"] {
      reply = server.ask(report + ending)
      expect request_behind(reply) == report + ending and reply.size <= 1232
    }
  }
}
