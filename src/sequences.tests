// Which announcements are stale, when they're late or repeated, or a machine moves or is renamed.
import addr { Addr }
import ./harness { Server, quick_server }
import ./samples { Few }
import ./tracker { Limits }

test "the same sequence may lack less, but can't move" {
  var server = quick_server()
  _ = server.ask("announce n a r 7001 7 500")
  _ = server.ask("announce n A R 65535 0 0")
  expect server.ask("announce n a r 7001 7 400") == "peers n 7 10\nA 127.0.0.1:65535 far\n"
  for words in ["r 7001 7 401", "R 7001 7 400", "r 7002 7 400"] {
    expect server.ask("announce n a {words}") == "stale n 7 7\n"
  }

  expect server.ask("announce n a R 7001 8 400") == "peers n 8 10\nA 127.0.0.1:65535 near\n"
  expect server.ask("racks n")
    == "racks n end\nR moving=1 stuck=0 lost=0 finished=1 retired=0 left=400\n"
}

test "a late copy of an announcement doesn't send a machine back to its old address" {
  var server = Server()
  (old_address, new_address) = (Addr.v4(0x0a00_0001), Addr.v4(0x0a00_0002))
  _ = server.ask_from(new_address, "announce v1 a r1 7000 1 500")
  _ = server.ask_from(old_address, "announce v1 a r1 7000 1 500")
  expect server.ask_from(:v4(0x0a00_0003), "announce v1 b r1 7000 1 500")
    == "peers v1 1 30\na 10.0.0.2:7000 near\n"
}

test "a name needs a higher sequence to take an address and port, even from a silent machine" {
  var server = quick_server()
  expect server.ask("announce h new r 7000 2 0") == "peers h 2 10\n"
  expect server.ask("announce h old r 7000 1 5") == "stale h 1 2\n"
  expect server.ask("announce h old r 7000 2 5") == "stale h 2 2\n"
  expect server.ask("announce h old r 7000 3 5") == "peers h 3 10\n"
  expect server.ask("announce h new r 7000 2 0") == "stale h 2 3\n"
  expect server.ask("announce h new r 7000 4 0") == "peers h 4 10\n"

  server.now += 70s  // The machine at that port goes silent.
  expect server.ask("machines h all")
    == "machines h all end\nnew r 127.0.0.1:7000 retired left=0 idle=70\n"
  expect server.ask("announce h third r 7000 1 5") == "stale h 1 4\n"
  expect server.ask("announce h third r 7000 5 5") == "peers h 5 10\n"
}

test "the same port in another release, or at another address, replaces nobody" {
  var server = quick_server()
  _ = server.ask("announce n A R 65535 0 0")
  _ = server.ask("announce n a R 7001 8 400")
  expect server.ask("announce o b r 7001 1 5") == "peers o 1 10\n"
  expect server.ask_from(:v4(0x7f00_0002), "announce n c R 7001 1 0")
    == "peers n 1 10\na 127.0.0.1:7001 near\n"
  expect server.ask("progress n")
    == "progress n downloading=1 finished=2 completed=0 left=400 stuck=0 lost=0\n"
}

test "a refused name may have an address and port once the machine that was there has moved" {
  var server = Server()
  _ = server.ask("announce v a r 7000 5 0")
  _ = server.ask("announce v b r 7000 6 0")
  expect server.ask("announce v c r 7000 1 0") == "stale v 1 6\n"
  _ = server.ask("announce v b r 7001 7 0")
  expect server.ask("announce v c r 7000 1 0") == "peers v 1 30\n"
}

test "LATEST is the higher of a name's own sequence and that of the machine at its port" {
  (own, other) = each((5, 9), (9, 5))
  var server = Server()
  _ = server.ask("announce v a r 7000 {own} 0")
  _ = server.ask("announce v b r 7001 {other} 0")
  sequence = each(1, 5, 7, 9)
  expect server.ask("announce v a r 7001 {sequence} 0") == "stale v {sequence} 9\n"
  expect server.ask("announce v a r 7001 10 0") == "peers v 10 30\n"
}

test "a stale announcement is told so even if there's no room, and takes no silent one's place" {
  var server = quick_server(Limits { max_machines_per_release: 1 })
  _ = server.ask_at(0s, "announce f new r 7000 2 0")
  time = each(0s, 30s)
  expect server.ask_at(time, "announce f old r 7000 1 5") == "stale f 1 2\n"
  expect server.ask_at(time, "machines f all").starts_with("machines f all end\nnew ")
}

// test/run.stet does the same with 5,000 machines.
test "in a full swarm, a repeat under a forgotten name doesn't undo a renamed machine's finish" {
  var server = quick_server(Limits { max_machines_per_release: 5 })
  for i in 0..3 { _ = server.ask("announce f m{i} r {10_000 + i} 1 0") }
  for words in ["old r 7000 1 500", "new r 7000 2 0", "extra r 7001 1 0", "m0 r 10001 2 0"] {
    expect server.ask("announce f {words}").starts_with("peers f ")
  }

  expect server.ask("announce f old r 7000 1 500") == "stale f 1 2\n"
  expect server.ask("announce f m2 r 10002 2 0") == "peers f 2 10\n"
  expect server.ask("machines f all m999")
    == "machines f all end m999\nnew r 127.0.0.1:7000 finished left=0 idle=0\n"
}

type Sequence = Int where 0 <= it < 14

// The renamed machine lacks 100 less its sequence, so its line shows which announcement stands.
type Arrival = renamed(name: Few, sequence: Sequence) | neighbor(Few) | silence

test "while a machine is remembered, no older announcement under any name takes its place" (
  arrivals: List<Arrival>,
) {
  limits = Limits { max_machines_per_release: each(2, 3, 100) }
  var server = Server(30, 10, limits)
  var newest: (Int, Int)? = none  // the name and sequence that should stand at port 7000
  for arrival in arrivals + arrivals {
    match arrival {
      :renamed(name, sequence) => {
        reply = server.ask("announce v m{name} r 7000 {sequence} {100 - sequence}")
        is_newer = sequence > (newest?.1 else -1)
        if is_newer and reply.starts_with("peers ") { newest = (name, sequence) }
        expect reply.starts_with("stale ") or is_newer or newest == (name, sequence)
      }
      :neighbor(id) => {
        _ = server.ask("announce v n{id} r 800{id} 1 0")

        // It may need a silent machine's place.
        if not server.ask("machines v all").contains(":7000 ") { newest = none }
      }
      :silence => server.now += 90s
    }

    if newest is some((name, sequence)) {
      report = server.ask("machines v unfinished")
      expect report.lines().size == 2 and report.lines()[1].starts_with("m{name} ")
      expect report.contains(" left={100 - sequence} ")
    }
  }
}
