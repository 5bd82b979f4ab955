// These tests run the real main on a simulated network and clock.
import server/scenarios {
  checkpoint, kill, run_command, send_sigterm, start, udp_connect_to, wait, write_bytes,
}

with scenarios

// Starts the tracker on port 8090, with any other options, and runs the scenario.
fn with_server(options: Str = "", scenario: fn()) {
  settings = "--listen 127.0.0.1:8090 {options}".words().map(word => copy word)
  scenarios.run(main, settings: settings, scenario)
}

// Sends a datagram from the named socket, and returns the reply, or "" if there's none.
fn send_raw(client: Str, datagram: Str) -> Text {
  udp_connect_to(client, 8090)
  write_bytes(client, datagram, 100ms).bytes().utf8_lossy()
}

const no_token = "0000000000000000"

fn get_token(client: Str) -> Text {
  reply = send_raw(client, "{no_token} progress v1")
  reply.trim().strip_prefix("token ") else panic("no token in {reply}")
}

fn send(client: Str, request: Str) -> Text { send_raw(client, "{get_token(client)} {request}") }

test "machines meet the others that want the same release" {
  with_server(() => {
    expect send("a", "announce v1 a r1 7001 1 500") == "peers v1 1 30\n"
    expect send("b", "announce v2 b r1 7002 1 500") == "peers v2 1 30\n"
    expect send("c", "announce v1 c r2 7003 1 500\n") == "peers v1 1 30\na 127.0.0.1:7001 far\n"
    expect send("a", "announce v1 a r1 7001 2 400") == "peers v1 2 30\nc 127.0.0.1:7003 far\n"
    expect send("d", "announce v1 d r2 7004 1 0")
      == "peers v1 1 30\nc 127.0.0.1:7003 near\na 127.0.0.1:7001 far\n"
  })
}

test "a machine that asks for one partner is sent to another rack, and for two to its own as well" {
  with_server(() => {
    _ = send("d", "announce v1 d r2 7004 1 500")
    _ = send("b", "announce v1 b r1 7002 1 500")
    _ = send("c", "announce v1 c r1 7003 1 500")
    expect send("a", "announce v1 a r1 7001 1 500 1\n") == "peers v1 1 30\nd 127.0.0.1:7004 far\n"
    expect send("a", "announce v1 a r1 7001 1 500 2")
      == "peers v1 1 30\nc 127.0.0.1:7003 near\nd 127.0.0.1:7004 far\n"
  })
}

test "machines that ask for short lists at once each get their own number, and share the turns" {
  with_server(() => {
    for i in 0..6 { _ = send("a", "announce v1 m{i} r1 700{i} 1 500") }
    for i in 0..3 { _ = send("{i}", "announce v1 seed{i} r1 710{i} 1 0") }
    replies = simulate(only: [], () => {
      tasks.map_index(3, i => send("{i}", "announce v1 seed{i} r1 710{i} 2 0 {i + 1}"))
    })

    expect replies.map(reply => reply.lines().size - 1) == [1, 2, 3]

    // In the order that they were answered, only a last place can go to a machine a second time.
    lists = replies.map(reply => reply.lines()[1..].map(line => copy line))
    orders = [[0, 1, 2], [0, 2, 1], [1, 0, 2], [1, 2, 0], [2, 0, 1], [2, 1, 0]]
    expect orders.any(order => {
      var listed = Set<Text>()
      for at in order {
        for place, line in lists[at] {
          if not listed.add(line) and place < lists[at].size - 1 { return false }
        }
      }

      true
    })
  })
}

test "a machine that's silent for three intervals is left out until it announces again" {
  with_server(() => {
    _ = send("a", "announce v1 a r1 7001 1 500")
    wait(89s)
    expect send("b", "announce v1 b r1 7002 1 500") == "peers v1 1 30\na 127.0.0.1:7001 near\n"
    wait(1s)
    expect send("b", "announce v1 b r1 7002 1 500") == "peers v1 1 30\n"
    _ = send("a", "announce v1 a r1 7001 1 500")
    expect send("b", "announce v1 b r1 7002 1 500") == "peers v1 1 30\na 127.0.0.1:7001 near\n"
  })
}

test "--interval sets how often machines are asked to announce, and when they count as silent" {
  seconds = each(1, 7, 45, 3600)
  with_server("--interval {seconds}", () => {
    header = "peers v1 1 {seconds}\n"
    expect send("a", "announce v1 a r1 7001 1 500") == header

    // The margin is for the 50 ms or so that a `send` takes.
    wait(Duration.from_seconds(3 * seconds) - 200ms, jumps: 2)
    expect send("b", "announce v1 b r1 7002 1 300") == "{header}a 127.0.0.1:7001 near\n"
    wait(200ms)
    expect send("b", "announce v1 b r1 7002 1 300") == header
    expect send("x", "progress v1")
      == "progress v1 downloading=1 finished=0 completed=0 left=300 stuck=0 lost=1\n"
  })
}

test "--stuck-after sets how many idle intervals make a machine stuck, and is 10 if left out" {
  (option, intervals) = each(("", 10), ("--stuck-after 2", 2), ("--stuck-after 1000", 1000))
  with_server("--interval 7 {option}", () => {
    _ = send("a", "announce v1 a r1 7001 1 500")
    wait(7s * intervals - 1s, jumps: 2)
    _ = send("a", "announce v1 a r1 7001 2 500")
    expect send("x", "progress v1").ends_with(" stuck=0 lost=0\n")
    wait(1s)
    expect send("x", "progress v1").ends_with(" stuck=1 lost=0\n")
  })
}

test "the last place on a list is drawn at random" {
  with_server(() => {
    for i in 0..3 { _ = send("a", "announce v1 far{i} r2 700{i} 1 500") }
    for i in 0..7 { _ = send("a", "announce v1 near{i} r1 710{i} 1 500") }

    // Rack r1 fills the other places. A fixed order would always follow one peer with the same one.
    drawn = List.filled_by(200, _ => {
      reply = send("a", "announce v1 a r1 7200 1 500")
      copy reply.lines()[8]
    })

    successions = Set.of(List.filled_by(drawn.size - 1, i => drawn[i] + drawn[i + 1]))
    expect successions.size == 3 * 3
  })
}

test "an announcement that arrives late doesn't undo a later one" {
  with_server(() => {
    expect send("a", "announce v1 a r1 7001 8 0") == "peers v1 8 30\n"
    expect send("a", "announce v1 a r1 7001 7 500") == "stale v1 7 8\n"
    expect send("b", "announce v1 b r1 7002 1 0") == "peers v1 1 30\n"
  })
}

test "a repeat doesn't undo a finish that was announced in the same millisecond" {
  with_server(() => {
    _ = send("a", "announce v1 a r1 7001 8 500")
    expect send("a", "announce v1 a r1 7001 8 0") == "peers v1 8 30\n"
    reply = send("a", "announce v1 a r1 7001 8 500")
    expect send("b", "announce v1 b r1 7002 1 0") == "peers v1 1 30\n"
    expect reply == "stale v1 8 8\n"
  })
}

test "a repeat doesn't bring back a name that's been replaced, but a new announcement does" {
  with_server(() => {
    _ = send("a", "announce v1 a r1 7001 1 500")
    _ = send("a", "announce v1 renamed r1 7001 2 0")
    reply = send("a", "announce v1 a r1 7001 1 500")
    expect send("b", "announce v1 b r1 7002 1 0") == "peers v1 1 30\n"
    expect reply == "stale v1 1 2\n"
    for _ in 0..2 {
      expect send("a", "announce v1 a r1 7001 3 500") == "peers v1 3 30\nb 127.0.0.1:7002 near\n"
    }
  })
}

test "a machine that lost its copy can start again" {
  with_server(() => {
    _ = send("a", "announce v1 a r1 7001 1 0")
    _ = send("b", "announce v1 b r1 7002 1 0")
    expect send("a", "announce v1 a r1 7001 2 500") == "peers v1 2 30\nb 127.0.0.1:7002 near\n"
  })
}

test "progress follows a release from its first copy to silence" {
  with_server(() => {
    expect send("x", "progress v1")
      == "progress v1 downloading=0 finished=0 completed=0 left=0 stuck=0 lost=0\n"
    _ = send("origin", "announce v1 origin r0 7000 1 0")
    _ = send("a", "announce v1 a r1 7001 1 500")
    _ = send("b", "announce v1 b r1 7002 1 300")
    expect send("x", "progress v1")
      == "progress v1 downloading=2 finished=1 completed=0 left=800 stuck=0 lost=0\n"
    for _ in 0..3 { _ = send("a", "announce v1 a r1 7001 2 0") }
    expect send("x", "progress v1")
      == "progress v1 downloading=1 finished=2 completed=1 left=300 stuck=0 lost=0\n"
    wait(90s)
    expect send("x", "progress v1")
      == "progress v1 downloading=0 finished=0 completed=1 left=0 stuck=0 lost=1\n"
  })
}

test "machines that all report finishing twice, at once, are each counted once" {
  with_server(() => {
    for i in 0..3 { _ = send("{i}", "announce v1 m{i} r1 700{i} 1 500") }
    _ = simulate(only: [], () => {
      tasks.map_index(6, i => send("{i}", "announce v1 m{i % 3} r1 700{i % 3} 2 0"))
    })

    expect send("x", "progress v1")
      == "progress v1 downloading=0 finished=3 completed=3 left=0 stuck=0 lost=0\n"
  })
}

test "every swarm's progress is listed, a page at a time" {
  with_server(() => {
    expect send("a", "releases") == "releases end\n"
    for i in reverse 1..=7 { _ = send("a", "announce v{i} a r1 7001 1 {i}") }
    lines = List.filled_by(
      8,
      i => "progress v{i} downloading=1 finished=0 completed=0 left={i} stuck=0 lost=0\n",
    )
    expect send("a", "releases") == "releases more\n{lines[1..7].join("")}"
    expect send("a", "releases v6") == "releases end v6\n{lines[7]}"
    expect send("a", "releases v1") == "releases end v1\n{lines[2..].join("")}"
  })
}

test "reports that are asked for while machines announce list each machine in one state" {
  with_server(() => {
    for i in 0..3 { _ = send("{i}", "announce v1 m{i} r1 700{i} 1 500") }
    replies = simulate(only: [], () => {
      tasks.map_index(5, i => {
        send("{i}", match i {
          3 => "machines v1 all"
          4 => "racks v1"
          else => "announce v1 m{i} r1 700{i} 2 0"
        })
      })
    })

    expect replies[3].lines()[1..].map(line => line.cut(' ').0) == ["m0", "m1", "m2"]
    expect [0, 1, 2, 3].any(moving => {
      counts = "moving={moving} stuck=0 lost=0 finished={3 - moving} retired=0"
      replies[4] == "racks v1 end\nr1 {counts} left={500 * moving}\n"
    })
  })
}

test "a release is forgotten after a day of silence" {
  with_server(() => {
    _ = send("a", "announce v1 a r1 7001 1 500")
    _ = send("a", "announce v1 a r1 7001 2 0")
    wait(24h, jumps: 2)
    expect send("a", "progress v1").contains("completed=1")
    wait(3m)
    expect send("a", "progress v1").contains("completed=0")
  })
}

test "a datagram that isn't a request gets no reply" {
  with_server(() => {
    expect send_raw("a", "peers v1\n") == ""
    expect send_raw("a", "announce v1 a r1 0 1 500") == ""
    expect send_raw("a", "token {get_token("a")}\n") == ""
    expect send_raw("a", "{get_token("a")} progress v1".pad_end(max_request_size + 1)) == ""
  })
}

test "a request may have 512 bytes, and no more" {
  with_server(() => {
    request = "{get_token("a")} releases"
    expect send_raw("a", request.pad_end(512)) == "releases end\n"
    expect send_raw("a", request.pad_end(513)) == ""
  })
}

test "a malformed request gets an error, and changes nothing" {
  with_server(() => {
    _ = send("b", "announce v1 b r1 7002 1 300")
    for request in [
      "",
      "hello",
      "progress",
      "machines",
      "machines v1",
      "machines v1 slow",
      "machines v1 ALL",
      "machines v1 only",
      "machines v1 all a b",
      "machines v1 all é",
      "machines v1 all {"a".repeat(81)}",
      "machines {"v".repeat(81)} all",
      "racks",
      "racks v1 a b",
      "racks v1 é",
      "racks {"v".repeat(81)}",
      "announce v1 a r1 7001 1",
      "announce v1 a r1 7001 1 500 more",
      "announce v1 a r1 7001 1 500 0",
      "announce v1 a r1 7001 1 500 9",
      "announce v1 a r1 7001 1 500 +2",
      "announce v1 a r1 7001 1 500 2.0",
      "announce v1 a r1 7001 1 500 18446744073709551618",
      "announce v1 a r1 7001 1 500 8 more",
      "announce v1 a r1 0 1 500",
      "announce v1 a r1 65536 1 500",
      "announce v1 a r1 7001 -1 500",
      "announce v1 a r1 7001 1 -500",
      "announce v1 a r1 7001 1 9223372036854775808",
      "announce v1 é r1 7001 1 500",
      "announce v1 a\0 r1 7001 1 500",
      "announce v1 a\u{7f} r1 7001 1 500",
      "announce v1 {"a".repeat(81)} r1 7001 1 500",
    ] {
      expect send("a", request) == "error bad_request\n"
    }

    expect send("a", "progress v1")
      == "progress v1 downloading=1 finished=0 completed=0 left=300 stuck=0 lost=0\n"
  })
}

test "without a valid token, a request does nothing and gets no more bytes than it had" {
  with_server(() => {
    expect send_raw("a", "{no_token} announce v1 a r1 7001 1 500") == "token {get_token("a")}\n"
    expect send("a", "progress v1").contains("downloading=0")
    for report in ["machines v all", "racks v"] {
      expect send_raw("a", "{no_token} {report}") == "token {get_token("a")}\n"
    }

    expect send_raw("a", "{no_token} 123456").size == 23
    expect send_raw("a", "{no_token} 12345") == ""
  })
}

test "after a restart, machines get new tokens and the swarm fills again" {
  with_server(() => {
    old_token = get_token("a")
    _ = send("a", "announce v1 a r1 7001 1 500")
    _ = send("a", "announce v1 a r1 7001 2 0")
    kill()
    start([])
    expect send_raw("a", "{old_token} announce v1 a r1 7001 2 0").starts_with("token ")
    _ = send("a", "announce v1 a r1 7001 2 0")
    expect send("a", "progress v1")
      == "progress v1 downloading=0 finished=1 completed=0 left=0 stuck=0 lost=0\n"
  })
}

test "SIGTERM stops the tracker at once" {
  with_server(() => {
    since = checkpoint()
    send_sigterm()
    expect since.exit_codes() == [0] and checkpoint().at - since.at < 1000
  })
}

test "a bad option exits with 2" {
  options = each(
    "",
    "--listen nowhere",
    "--listen 127.0.0.1:8090 --interval {each(0, 3601)}",
    "--listen 127.0.0.1:8090 --stuck-after {each("1", "1001", "-2", "2.5", "soon", "")}",
  )
  scenarios.run(main, autostart: false, () => { expect run_command(options).exit_code == 2 })
}

test "a second tracker on the same port exits with 1, and the first carries on" {
  with_server(() => {
    expect run_command("--listen 127.0.0.1:8090").exit_code == 1
    expect send("a", "releases") == "releases end\n"
  })
}
