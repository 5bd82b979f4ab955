// Tries the built tracker on real sockets, with odd datagrams, the largest swarm and the most
// releases.
import exec
import net
import settings

const machine_count = 5000
const rack_size = 40
const release_count = 500

type Client { socket: net.Socket, token: Text = "0000000000000000" }

fn Client.ask(edit self, request: Str) -> Text {
  if Udp.write(@socket, "{@token} {request}") is not :sent { panic("couldn't send {request}") }
  var bytes = List<u8>()
  if Udp.receive(@socket, edit bytes, 65_536) is not :ok(_, _) { panic("no reply to {request}") }
  reply = bytes.utf8_lossy()
  token = reply.strip_prefix("token ") else return reply
  @token = token.trim()
  @ask(request)
}

fn announcement(release: Str, machine: Int, sequence: Int, left: Int) -> Text {
  "announce {release} m{machine} r{machine / rack_size} {1000 + machine} {sequence} {left}"
}

fn Client.announce(edit self, release: Str, machine: Int, sequence: Int, left: Int) -> Text {
  @ask(announcement(release, machine, sequence, left))
}

fn check(is_right: Bool, reply: Str) {
  if not is_right { panic("wrong reply: {reply}") }
}

fn partners_in(reply: Str) -> List<Int> {
  reply.lines()[1..].map(line => line[1..].cut(' ').0.to_int() else panic("bad line: {line}"))
}

// An empty or oversized datagram takes a path through the socket that no simulated test does.
fn send_odd_datagrams(edit client: Client) {
  for size in [0, 1, 512, 513, 9217, 65_507] {
    if Udp.write(client.socket, List.filled(size, u8(0xff))) is not :sent {
      panic("couldn't send {size} bytes")
    }

    reply = client.ask("releases")
    check(reply == "releases end\n", reply)
  }
}

fn roll_out(edit client: Client, release: Str) {
  for machine in 0..machine_count {
    _ = client.announce(release, machine, sequence: 1, left: 1000)
  }

  refusal = client.announce(release, machine_count, sequence: 1, left: 1000)
  check(refusal == "full {release} 1\n", refusal)

  for machine in 0..machine_count {
    reply = client.announce(release, machine, sequence: 2, left: 500)
    partners = partners_in(reply)
    near_count = partners.count(partner => partner / rack_size == machine / rack_size)
    check(partners.size == 8 and near_count == 7 and not partners.has(machine), reply)
  }

  // Each repeats that announcement, and asks for a number of its own.
  for machine in 0..machine_count {
    want = 1 + machine % 8
    reply = client.ask("{announcement(release, machine, sequence: 2, left: 500)} {want}")
    partners = partners_in(reply)
    near_count = partners.count(partner => partner / rack_size == machine / rack_size)
    check(partners.size == want and near_count == want - 1 and not partners.has(machine), reply)
  }

  // Machines finish in order, so only later ones are useful, and each says so twice.
  for machine in 0..machine_count {
    for _ in 0..2 {
      reply = client.announce(release, machine, sequence: 3, left: 0)
      partners = partners_in(reply)
      check(partners.size == min(machine_count - 1 - machine, 8), reply)
      check(partners.all(partner => partner > machine), reply)
    }
  }

  report = client.ask("progress {release}")
  counts = "downloading=0 finished=5000 completed=5000 left=0 stuck=0 lost=0"
  check(report == "progress {release} {counts}\n", report)
}

// The name of the machine, rack or release that a line of a report is about.
fn name_in(line: Str) -> Str { line.trim_prefix("progress ").cut(' ').0 }

// Returns the lines of every page.
fn Client.read_pages(edit self, request: Str) -> List<Text> {
  var lines = List<Text>()
  loop {
    last = lines.last().map(line => " {name_in(line)}") else ""
    page = @ask(request + last)
    check(page.size <= 1232, page)
    for line in page.lines()[1..] { lines.push(line) }
    if page.starts_with("{request} end{last}\n") { return lines }
    check(page.starts_with("{request} more{last}\n") and page.lines().size > 1, page)
  }
}

// These are the largest reports: the names of machines and racks are as long as they can be, and
// every machine has a rack to itself.
fn page_through_reports(edit client: Client, release: Str) {
  most = Int.max_value()
  names = List.filled_by(machine_count, number => "{number}".pad_start(80, '_'))
  for at, name in names {
    _ = client.ask("announce {release} {name} {name} {1000 + at} 1 {most}")
  }

  machines = client.read_pages("machines {release} unfinished")
  racks = client.read_pages("racks {release}")
  check(machines.size == machine_count and racks.size == machine_count, "too many or too few")
  for at, name in names.sorted() {
    port = 1000 + (name.trim_chars("_").to_int() else panic("bad name: {name}"))
    check(
      machines[at].starts_with("{name} {name} 127.0.0.1:{port} moving left={most} "),
      machines[at],
    )
    check(racks[at] == "{name} moving=1 stuck=0 lost=0 finished=0 retired=0 left={most}", racks[at])
  }
}

// A full swarm forgets a renamed machine's old name, and then a repeat arrives under that name.
fn repeat_forgotten_name(edit client: Client, release: Str) {
  for machine in 0..machine_count - 2 {
    _ = client.ask("announce {release} m{machine} r {10_000 + machine} 1 0")
  }

  for words in ["old r 7000 1 500", "new r 7000 2 0", "extra r 7001 1 0", "m0 r 10001 2 0"] {
    reply = client.ask("announce {release} {words}")
    check(reply.starts_with("peers {release} "), reply)
  }

  refusal = client.ask("announce {release} old r 7000 1 500")
  check(refusal == "stale {release} 1 2\n", refusal)
  list = client.ask("announce {release} m2 r 10002 2 0")
  check(list == "peers {release} 2 3600\n", list)
  page = client.ask("machines {release} all m999")
  expected = "machines {release} all end m999\nnew r 127.0.0.1:7000 finished left=0 idle="
  check(page.starts_with(expected) and page.lines().size == 2, page)
}

// `existing` is the releases that the tracker already has.
fn fill_with_releases(edit client: Client, existing: [Text]) {
  added = List.filled_by(release_count - existing.size, number => "v{number}")
  for release in added { _ = client.announce(release, 0, sequence: 1, left: 1) }
  refusal = client.announce("extra", 0, sequence: 1, left: 1)
  check(refusal == "full extra 1\n", refusal)

  listed = client.read_pages("releases").map(line => copy name_in(line))
  check(listed == (existing + added).sorted(), listed.join(" "))
}

fn main() {
  program = Env.get("PROGRAM") else panic("PROGRAM isn't set")
  port = settings.port("PORT") else panic("PORT isn't set")

  // The interval is long so that nobody goes silent, however slow this machine is.
  command = exec.any_program(program, ["--listen", "127.0.0.1:{port}", "--interval", "3600"])
  :started(server) = exec.start(command, exec.Start { output: :pipe, error: :inherit })
    else panic("the tracker didn't start")
  if Exec.stream(server, :output)?.next() is none { panic("the tracker didn't start") }

  :ok(socket) = Udp.connect("127.0.0.1", port) else panic("no socket")
  var client = Client { socket }
  send_odd_datagrams(edit client)
  roll_out(edit client, "rollout")
  page_through_reports(edit client, "paging")
  repeat_forgotten_name(edit client, "renaming")
  fill_with_releases(edit client, existing: ["rollout", "paging", "renaming"])
  if exec.stop(server, :term, 10s) is not :exited(0) { panic("the tracker didn't stop cleanly") }
}
