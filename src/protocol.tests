// Reading requests, and then the size and the first line of replies. Most of these tests send
// datagrams, but two call `progress_line` and `page`, to try sizes that are hard to reach that way.
import ./harness { Server, quick_server }
import ./samples { start }

test "any bytes at all get a reply only if it's no larger" (bytes: List<u8>, has_token: Bool) {
  var server = Server()
  datagram = if has_token { concat(["0123456789abcdef ", bytes]) } else { bytes }
  reply = answer(edit server.tracker, server.tokens, :v4(1), datagram, start) else ""
  expect reply.size <= datagram.size
}

test "any words after a command get a reply" (words: List<Text>) {
  var server = Server()
  command = each(
    "announce",
    "announce v1 a r1",
    "announce v1 a r1 7001 1 500",
    "progress",
    "releases",
    "machines v1 all",
    "racks",
  )
  expect server.ask_from(:v4(1), "{command} {words.join(" ")}").ends_with("\n")
}

test "numbers may have leading zeros, a sequence may be 0, and case matters" {
  var server = quick_server()
  expect server.ask("announce n a r 07001 007 0500") == "peers n 7 10\n"
  expect server.ask("announce n A R 65535 0 0") == "peers n 0 10\na 127.0.0.1:7001 far\n"
  expect server.ask("machines N all") == "machines N all end\n"
  expect server.ask("machines n all") == """
    machines n all end
    A R 127.0.0.1:65535 finished left=0 idle=0
    a r 127.0.0.1:7001 moving left=500 idle=0

    """
}

test "an announcement with a word missing is refused, and changes nothing" {
  var server = quick_server()
  for request in [
    "announce y web-1  7001 1 500 3",
    "announce y web-1 r 7001 1  3",
    "machines y  all",
    "announce y web-1 \t7001 1 500 3",
  ] {
    expect server.ask(request) == "error bad_request\n"
  }

  expect server.ask("machines y all") == "machines y all end\n"
  expect server.ask("announce y web-1 r 7001 1 500 3 \r\n") == "peers y 1 10\n"
}

table Blank       | text: Str {
  space           | " "
  tab             | "\t"
  line_feed       | "\n"
  carriage_return | "\r"
  form_feed       | "\u{c}"
}

fn spacing(blanks: [Blank]) -> Text { blanks.map(blank => blank.text).join("") }

// Every word after the first is a valid number and a valid name, so it could pass for its neighbor.
const commands: List<Text> = [
  "announce 1 2 3 4 5 6",
  "announce 1 2 3 4 5 6 7",
  "progress 1",
  "releases 0",
  "machines 1 all",
  "machines 1 all 0",
  "racks 1",
  "racks 1 0",
]

test "a command is only carried out if there's just one white-space character between its words" (
  margins: (List<Blank>, List<Blank>),
  separator: Blank,
  second: Blank,
  extra: List<Blank>,
) {
  command = commands[each(0..commands.size)]
  words = command.split(' ').list()
  (before, after) = (spacing(margins.0), spacing(margins.1))
  var server = Server(), plain = Server()
  for gap in 1..words.size {
    head = before + words[..gap].join(" ") + separator.text

    // Either the gap is too wide, or the word after it is empty.
    for rest in [words[gap..], words[gap + 1..]] {
      if rest.is_empty() { continue }
      request = head + spacing(extra) + second.text + rest.join(" ") + after
      expect server.ask(request) == "error bad_request\n"
    }
  }

  expect server.ask("releases") == "releases end\n"
  reply = server.ask(before + words.join(separator.text) + after)
  expect reply == plain.ask(command) and reply != "error bad_request\n"
  expect server.ask("machines 1 all") == plain.ask("machines 1 all")
}

test "the longest replies fit in the smallest IPv6 packet" {
  var server = Server()
  most = Int.max_value()
  for release in 0..7 {
    for i in 0..10 {
      (long_release, name) = ("{release}".repeat(80), "{i}".repeat(80))
      sender = Addr.v6(u64.max_value(), u64.max_value() - u64(i))
      reply = server.ask_from(sender, "announce {long_release} {name} r 65535 {most} {most}")
      expect reply.lines().size == 1 + min(i, 8) and reply.size <= 1232
    }
  }

  expect server.ask_from(:v4(1), "releases").size <= 1232
  page = server.ask_from(:v4(1), "machines {"0".repeat(80)} unfinished")
  expect page.lines().size == 1 + 6 and page.size <= 1232
}

test "a page of releases fits when every number is at its largest" {
  bytes_left = i128(Int.max_value()) * 5000
  largest = Progress {
    downloading: 5000,
    finished: 5000,
    completed: 10_000,
    bytes_left,
    stuck: 5000,
    lost: 5000,
  }

  line = progress_line("v".repeat(80), largest)
  expect "releases more {"u".repeat(80)}\n".size + releases_per_page * line.size <= 1232
}

// Returns the heading of a page whose lines have these sizes, and its size.
fn page_of(sizes: List<Int>) -> (Text, Int) {
  reply = page("x", "", sizes, size => "\n".pad_start(size))
  (copy reply.lines()[0], reply.size)
}

test page_of {
  []             => ("x end", 6)
  [1000, 226]    => ("x end", 1232)
  [1000, 227]    => ("x more", 1007)
  [1000, 225, 1] => ("x end", 1232)
  [1000, 225, 2] => ("x more", 1232)
  [1000, 226, 1] => ("x more", 1007)
  [1000, 300, 1] => ("x more", 1007)
}

// The request that a report answers, as a client can tell from its first line alone.
fn request_behind(reply: Str) -> Text {
  words = reply.lines()[0].split(' ').list()
  match words {
    ["progress", release, ..] => "progress {release}"
    ["releases", "end" | "more", ..] => (words[..1] + words[2..]).join(" ")
    ["racks", _, "end" | "more", ..] => (words[..2] + words[3..]).join(" ")
    ["machines", _, _, "end" | "more", ..] => (words[..3] + words[4..]).join(" ")
    else => panic("not a report: {reply}")
  }
}

test "every report names its whole request, so it can't pass for the reply to another" (
  release: Name,
  which: Which,
  last: Name,
) {
  // Reports are empty, fit on one page or need several.
  var server = Server()
  for i in 0..each(0, 2, 40) {
    _ = server.ask("announce {release} m{i} r{i} {7000 + i} 1 5")
    _ = server.ask("announce v{i} m r 8000 1 5")
  }

  expect request_behind(server.ask("progress {release}")) == "progress {release}"
  for report in ["releases", "racks {release}", "machines {release} {which_word(which)}"] {
    for ending in ["", " {last}", " end", " more", " {"m".pad_end(80, '0')}"] {
      reply = server.ask(report + ending)
      expect request_behind(reply) == report + ending and reply.size <= 1232
    }
  }
}
