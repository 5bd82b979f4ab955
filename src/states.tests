// The state and the idle time that reports show for a machine, as time passes.
import ./harness { Server, quick_server }
import ./samples { Few }

test "a rollout is followed through every state" {
  var server = quick_server()
  for joiner in ["builder r1 7001 1 0", "a r1 7002 1 500", "b r2 7003 1 500", "c r2 7004 1 500"] {
    _ = server.ask_at(0s, "announce v {joiner}")
  }

  expect server.ask_at(0s, "machines v all") == """
    machines v all end
    a r1 127.0.0.1:7002 moving left=500 idle=0
    b r2 127.0.0.1:7003 moving left=500 idle=0
    builder r1 127.0.0.1:7001 finished left=0 idle=0
    c r2 127.0.0.1:7004 moving left=500 idle=0

    """

  _ = server.ask_at(20s, "announce v a r1 7002 2 200")
  _ = server.ask_at(20s, "announce v b r2 7003 1 500")
  expect server.ask_at(39.9s, "machines v unfinished") == """
    machines v unfinished end
    a r1 127.0.0.1:7002 moving left=200 idle=19
    b r2 127.0.0.1:7003 moving left=500 idle=39
    c r2 127.0.0.1:7004 lost left=500 idle=39

    """

  progress = "progress v downloading=2 finished=0 completed=0 left=700 stuck=1 lost=1\n"
  expect server.ask_at(40s, "progress v") == progress
  expect server.ask_at(40s, "releases") == "releases end\n{progress}"
  r1 = "r1 moving=1 stuck=0 lost=0 finished=0 retired=1 left=200\n"
  r2 = "r2 moving=0 stuck=1 lost=1 finished=0 retired=0 left=500\n"
  expect server.ask_at(40s, "racks v r1") == "racks v end r1\n{r2}"
  expect server.ask_at(40s, "racks v") == "racks v end\n{r1}{r2}"

  expect server.ask_at(45s, "announce v b r2 7003 0 100") == "stale v 0 1\n"
  _ = server.ask_at(45s, "announce v b r2 7003 2 600")
  _ = server.ask_at(45s, "announce v c r3 7004 2 500")
  expect server.ask_at(45s, "machines v stuck") == """
    machines v stuck end
    b r2 127.0.0.1:7003 stuck left=600 idle=45
    c r3 127.0.0.1:7004 stuck left=500 idle=45

    """

  _ = server.ask_at(46s, "announce v b r2 7003 3 599")
  _ = server.ask_at(46s, "announce v builder r1 7001 2 50")
  expect server.ask_at(46s, "announce v c2 r3 7004 1 0") == "stale v 1 2\n"
  _ = server.ask_at(46s, "announce v c2 r3 7004 3 0")
  expect server.ask_at(46s, "progress v")
    == "progress v downloading=3 finished=1 completed=0 left=849 stuck=1 lost=0\n"
  expect server.ask_at(46s, "machines v all") == """
    machines v all end
    a r1 127.0.0.1:7002 moving left=200 idle=26
    b r2 127.0.0.1:7003 stuck left=599 idle=46
    builder r1 127.0.0.1:7001 moving left=50 idle=0
    c2 r3 127.0.0.1:7004 finished left=0 idle=0

    """
}

test "a download that keeps starting over is stuck until it passes its best" {
  var server = quick_server()
  for i, left in [1000, 900, 1000, 900, 1000] {
    _ = server.ask_at(10s * i, "announce e a r 7001 {i + 1} {left}")
  }

  for (time, numbers, status) in [
    (50s, "6 900", "stuck left=900 idle=40"),
    (55s, "7 899", "moving left=899 idle=0"),
    (60s, "8 0", "finished left=0 idle=0"),
    (65s, "9 1000", "moving left=1000 idle=0"),
    (70s, "10 950", "moving left=950 idle=0"),
  ] {
    _ = server.ask_at(time, "announce e a r 7001 {numbers}")
    expect server.ask_at(time, "machines e all")
      == "machines e all end\na r 127.0.0.1:7001 {status}\n"
  }
}

type Amount = Int where 1 <= it <= 5
data Attempt { above_best: Few, rack: Few, port: Few, pause_in_minutes: Few }

test "a machine that gets no closer to finishing becomes stuck, whatever else it does" (
  earlier_lefts: List<Few>,
  best: Amount,
  attempts: List<Attempt>,
) {
  // Whatever it did before, it finishes, and then begins the download that gets nowhere.
  var server = Server(30, stuck_after: 4)
  lefts = earlier_lefts.map(left => Int(left)) + [0, best]
  for sequence, left in lefts { _ = server.ask("announce v a r 7000 {sequence} {left}") }

  var elapsed = 0s
  for at, attempt in attempts {
    Attempt { above_best, rack, port, pause_in_minutes } = attempt
    elapsed += 1m * pause_in_minutes
    left = best + above_best
    _ = server.ask_at(elapsed, "announce v a r{rack} 700{port} {lefts.size + at} {left}")
    state = if elapsed >= 2m { "stuck" } else { "moving" }
    expect server.ask_at(elapsed, "machines v all")
      .ends_with(" {state} left={left} idle={elapsed.seconds()}\n")
  }
}

test "a stale announcement keeps nobody active, but a repeat does" {
  var server = quick_server()
  expect server.ask_at(0s, "announce j a r 7001 5 500") == "peers j 5 10\n"
  expect server.ask_at(29s, "announce j a r 7001 4 100") == "stale j 4 5\n"
  expect server.ask_at(30s, "machines j all")
    == "machines j all end\na r 127.0.0.1:7001 lost left=500 idle=30\n"
  expect server.ask_at(40s, "announce j a r 7001 5 500") == "peers j 5 10\n"
  expect server.ask_at(40s, "machines j all")
    == "machines j all end\na r 127.0.0.1:7001 stuck left=500 idle=40\n"
}

test "a replaced machine is in no report until it announces again, and keeps its idle time" {
  var server = Server()
  _ = server.ask_at(0s, "announce v a r1 7001 1 500")
  _ = server.ask_at(100s, "announce v b r2 7001 2 0")
  _ = server.ask_at(100s, "announce v b r2 7002 3 0")
  expect server.ask_at(100s, "machines v unfinished") == "machines v unfinished end\n"
  expect server.ask_at(100s, "racks v")
    == "racks v end\nr2 moving=0 stuck=0 lost=0 finished=1 retired=0 left=0\n"

  _ = server.ask_at(300s, "announce v a r1 7001 2 500")
  expect server.ask_at(300s, "machines v unfinished")
    == "machines v unfinished end\na r1 127.0.0.1:7001 stuck left=500 idle=300\n"
}

test "a replaced machine keeps its best and its idle time, and its download can still be counted" {
  var server = quick_server()
  expect server.ask_at(0s, "announce g a r 7001 1 500") == "peers g 1 10\n"
  expect server.ask_at(0s, "announce g a r 7001 2 900") == "peers g 2 10\n"
  expect server.ask_at(0s, "announce g b r 7001 3 300") == "peers g 3 10\n"

  expect server.ask_at(20s, "announce g a r 7001 4 600") == "peers g 4 10\n"
  expect server.ask_at(20s, "machines g all")
    == "machines g all end\na r 127.0.0.1:7001 moving left=600 idle=20\n"

  expect server.ask_at(20s, "announce g b r 7002 4 0") == "peers g 4 10\na 127.0.0.1:7001 near\n"
  expect server.ask_at(20s, "progress g")
    == "progress g downloading=1 finished=1 completed=1 left=600 stuck=0 lost=0\n"

  expect server.ask_at(40s, "announce g a r 7001 5 500") == "peers g 5 10\nb 127.0.0.1:7002 near\n"
  expect server.ask_at(40s, "machines g stuck")
    == "machines g stuck end\na r 127.0.0.1:7001 stuck left=500 idle=40\n"
}
