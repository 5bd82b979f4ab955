// Lists of partners as a client sees them: their lines, their length, and whose turn it is.
import addr { Addr }
import ./harness { Server, quick_server }
import ./machine { Name }

test "a partner is given just as it announced itself" (address: Addr, port: u16, name: Name) {
  if port == 0 or name == "asker" or (address == :v4(0x7f00_0001) and port == 1) { return }
  var server = Server()
  _ = server.ask_from(address, "announce v1 {name} {name} {port} 1 500")
  place = if address is :v6(_, _) { "[{address}]:{port}" } else { "{address}:{port}" }
  expect server.ask("announce v1 asker asker 1 1 500") == "peers v1 1 30\n{name} {place} far\n"
}

// The reply that lists these partners in one rack. Machine a is at port 7101, b at 7102 and so on.
fn near_list(sequence: Int, names: Str) -> Text {
  lines = names.words().map(name => "{name} 127.0.0.1:{7101 + Int(name[0] - 'a')} near\n")
  "peers w {sequence} 10\n{lines.join("")}"
}

test "machines ask for shorter lists, and the peers that are left off keep their places" {
  var server = quick_server()

  // Each draw falls on the peer that's next in line, so that the lists show the whole queue.
  for _ in 0..11 { Random.below.answer_next(0) }
  expect server.ask("announce w a r1 7101 1 500 3") == "peers w 1 10\n"
  expect server.ask("announce w b r1 7102 1 500 3") == near_list(1, "a")
  expect server.ask("announce w c r1 7103 1 500 1") == near_list(1, "b")
  expect server.ask("announce w d r1 7104 1 500 1") == near_list(1, "c")
  expect server.ask("announce w e r1 7105 1 500 2") == near_list(1, "d a")
  expect server.ask("announce w a r1 7101 2 400 3") == near_list(2, "e b c")

  expect server.ask("announce w a r1 7101 2 400 1") == near_list(2, "d")
  expect server.ask("announce w a r1 7101 2 400") == near_list(2, "e b c d")
  expect server.ask("announce w a r1 7101 1 500 2") == "stale w 1 2\n"

  for want in ["0", "9", "-1", "two", "2 2"] {
    expect server.ask("announce w f r1 7106 1 500 {want}") == "error bad_request\n"
  }

  expect server.ask("progress w")
    == "progress w downloading=5 finished=0 completed=0 left=2400 stuck=0 lost=0\n"

  expect server.ask("announce w b r1 7102 2 0 1") == near_list(2, "a")
  expect server.ask("announce w b r1 7102 2 0 8") == near_list(2, "e c d a")
  expect server.ask("progress w")
    == "progress w downloading=4 finished=1 completed=1 left=1900 stuck=0 lost=0\n"
}

test "in a large rack, lists of 7, 08 and the usual size only repeat a machine by a draw" {
  var server = quick_server()
  server.join_hundred_machines()
  server.now += 10s  // One interval later, m000 announces again.

  var listed = Set<Text>()
  for (want, size) in [(" 7", 7), (" 08", 8), ("", 8)] {
    reply = server.ask("announce p m000 r 7000 2 5{want}")
    expect reply.starts_with("peers p 2 10\n") and reply.lines().size == 1 + size
    names = reply.lines()[1..].map(line => copy line.cut(' ').0)
    expect Set.of(names).size == size
    for place, name in names { expect listed.add(name) or place == size - 1 }
  }
}

test "a drawn place uses up a turn, so the peer that was left off comes first next time" {
  var server = quick_server()
  for joiner in ["a r 7101", "b r 7102", "c r 7103"] {
    expect server.ask("announce w {joiner} 1 0") == "peers w 1 10\n"
  }

  (first_draw, second_draw, first, second) =
    each((0, 0, "a b", "c a"), (0, 1, "a b", "c b"), (1, 0, "a c", "b a"), (1, 1, "a c", "b c"))
  Random.below.answer_next(first_draw)
  expect server.ask("announce w x r 7104 1 5 2") == near_list(1, first)
  Random.below.answer_next(second_draw)
  expect server.ask("announce w x r 7104 1 5 2") == near_list(1, second)
}

// Sends an announcement that has to be accepted, and returns its partners' names, in order.
fn Server.partners_for(edit self, request: Str) -> Text {
  reply = @ask(request)
  expect reply.starts_with("peers ")
  reply.lines()[1..].map(line => line.cut(' ').0).join(" ")
}

test "when all the useful peers fit on a list, a draw only reorders those in other racks" {
  var server = quick_server()
  from_x = "announce k x r 7009 1 5"
  expect server.partners_for("announce k a r 7001 1 0") == ""
  expect server.partners_for(from_x) == "a"
  expect server.partners_for("announce k b r 7002 1 0") == "x"
  expect server.partners_for(from_x) == "b a"
  expect server.partners_for("announce k c r 7003 1 0") == "x"
  for want in [3, 4, 8] {
    for _ in 0..20 { expect server.partners_for("{from_x} {want}") == "c b a" }
  }

  expect server.partners_for("announce k d r2 7004 1 0") == "x"
  expect server.partners_for("announce k e r3 7005 1 0") == "x"
  lists = List.filled_by(50, _ => server.partners_for(from_x))
  expect Set.of(lists).keys().sorted() == ["c b a d e", "c b a e d"]
}

// Machines m0, m1 and so on join one rack, with only m0 finished, and then keep to one order.
// Returns each asker's number with the name of each partner that it was given after joining.
fn meetings(order: [Int], want: Int, round_count: Int) -> Set<(Int, Text)> {
  var server = Server(), met = Set<(Int, Text)>()
  requests =
    List.filled_by(order.size, i => "announce s m{i} r {7000 + i} 1 {min(i, 1) * 5} {want}")
  for request in requests { _ = server.ask(request) }
  for asker in order.repeat(round_count) {
    reply = server.ask(requests[asker])
    expect reply.lines().size == 1 + want and reply.count(" near\n") == want
    for line in reply.lines()[1..] { met.add((asker, line.cut(' ').0)) }
  }

  met
}

test "four machines in a rack that ask for one partner in a fixed order all meet" {
  expect meetings([0, 3, 1, 2], want: 1, round_count: 100).size == 4 * 3
}

test "eight machines in a rack that ask for two partners in a fixed order all reach the copy" {
  met = meetings([4, 0, 6, 5, 2, 7, 3, 1], want: 2, round_count: 200)
  for asker in 1..8 { expect met.has((asker, "m0")) }
}
