// How `machines` and `racks` are ordered and cut into pages, as a client sees them.
import ./harness { Server }
import ./samples { Few }

test "machines are listed in order of their names' bytes, for anyone who asks" {
  var server = Server()
  for i, name in ["~", "a10", "a9", "a", "B", "a!", "!"] {
    _ = server.ask("announce v {name} r 700{i} 1 5")
  }

  lines = server.ask_from(:v4(0x0a00_0001), "machines v all")
  expect lines.lines()[1..].map(line => line.cut(' ').0) == ["!", "B", "a", "a!", "a10", "a9", "~"]
}

test "a page has as many machines as fit, and the next begins after any name" {
  var server = Server()
  server.join_hundred_machines()

  lines = List.filled_by(100, i => "m{i.zero_pad(3)} r 127.0.0.1:{7000 + i} moving left=5 idle=0\n")
  first = server.ask("machines p all")
  expect first == "machines p all more\n{lines[..28].join("")}" and first.size == 1224
  expect server.ask("machines p all m027x") == "machines p all more m027x\n{lines[28..56].join("")}"
  expect server.ask("machines p all m071") == "machines p all end m071\n{lines[72..].join("")}"
  expect server.ask("machines p all m099") == "machines p all end m099\n"
  expect server.ask("machines nope lost") == "machines nope lost end\n"
}

test "a page's first line ends with the LAST that it answers, which counts toward its size" {
  var server = Server()
  server.join_hundred_machines()
  server.now += 10s  // With two digits of idle time, the page below can be exactly full.

  expect server.ask("machines p all m099") == "machines p all end m099\n"
  expect server.ask("racks p r") == "racks p end r\n"
  expect server.ask("racks nope end") == "racks nope end end\n"
  expect server.ask("releases zz") == "releases end zz\n"

  lines =
    List.filled_by(100, i => "m{i.zero_pad(3)} r 127.0.0.1:{7000 + i} moving left=5 idle=10\n")
  expect server.ask("machines p all") == "machines p all more\n{lines[..27].join("")}"
  last = "m027" + "x".repeat(19)
  full = server.ask("machines p all {last}")
  expect full == "machines p all more {last}\n{lines[28..55].join("")}" and full.size == 1232
  expect server.ask("machines p all {last}x")
    == "machines p all more {last}x\n{lines[28..54].join("")}"
}

test "racks come a page at a time, and what they lack adds up exactly" {
  var server = Server()
  for i in 0..60 {
    rack = "r{(i % 20).zero_pad(2)}"
    _ = server.ask("announce v m{i} {rack} {7000 + i} 1 {Int.max_value()}")
  }

  counts = "moving=3 stuck=0 lost=0 finished=0 retired=0 left=27670116110564327421"
  lines = List.filled_by(20, i => "r{i.zero_pad(2)} {counts}\n")
  expect server.ask("racks v") == "racks v more\n{lines[..16].join("")}"
  expect server.ask("racks v r15") == "racks v end r15\n{lines[16..].join("")}"
  expect server.ask("racks nope") == "racks nope end\n"
}

type Newcomer = Int where 0 <= it < 60
data Change { id: Newcomer, left: Few, pause_in_minutes: Few }

test "paging shows each unfinished machine once, whoever else comes or goes" (
  changes: List<Change>,
) {
  var server = Server()
  steady = List.filled_by(30, i => "m{(2 * i).zero_pad(2)}".pad_end(80, '-'))
  var seen = List<Text>(), turn = 0
  loop {
    // These are never forgotten. They're lost for every other page, and otherwise moving or stuck.
    for i, name in steady { _ = server.ask("announce v {name} r {7000 + i} 1 5") }

    server.now += 90s * (turn % 2)
    reply = server.ask("machines v unfinished {seen.last() else ""}")
    for line in reply.lines()[1..] { seen.push(line.cut(' ').0) }
    if reply.starts_with("machines v unfinished end") { break }

    // Others join, finish, go silent and take each other's ports, on both sides of LAST.
    turn += 1
    for at, change in changes {
      Change { id, left, pause_in_minutes } = change
      sequence = turn * changes.size + at
      server.now += 1m * pause_in_minutes
      name = "m{((id + turn) % 60).zero_pad(2)}".pad_end(80, '+')
      _ = server.ask("announce v {name} r {8000 + id % 7} {sequence} {left}")
    }
  }

  for name in steady { expect seen.count(each => each == name) == 1 }
}
