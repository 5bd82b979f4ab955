// Reads requests and writes replies. Each is one datagram of text, as README.md describes.
import addr { Addr, Endpoint }
import codec
import ./machine { Announcement, Name, State, max_name_size }
import ./partners { Want, max_partners }
import ./reports { Rack, Status, Tally, Which }
import ./swarm { Partner, Progress }
import ./tokens { Tokens }
import ./tracker { Tracker }

const token_digits = 16
const max_reply_size = 1232  // Any more, and a reply could be fragmented.
const releases_per_page = 6  // This many of the longest lines fit.

// A request's LAST, the name that its page begins after, or "" if it has none.
type Last = Text where it.size <= max_name_size

type Request =
  | announce(release: Name, announcement: Announcement, want: Want)
  | progress(release: Name)
  | releases(last: Last)
  | machines(release: Name, which: Which, last: Last)
  | racks(release: Name, last: Last)

// A machine gives only its port. The address is the datagram's, so it can't name another host.
fn parse_endpoint(sender: Addr, port: Str) -> Endpoint? {
  number = try u16.of(try port.parse_digits(10))
  if number == 0 { none } else { Endpoint { address: sender, port: number } }
}

// Reads the words that follow LEFT in an announcement.
fn parse_want(words: [Str]) -> Want? {
  match words {
    [] => max_partners
    [word] => Want.of(try word.parse_digits(10))
    else => none
  }
}

fn parse_which(word: Str) -> Which? {
  match word {
    "all" => :all
    "unfinished" => :unfinished
    else => :only(try State.from_name(word))
  }
}

fn which_word(which: Which) -> Str {
  match which {
    :all => "all"
    :unfinished => "unfinished"
    :only(state) => state.name
  }
}

// Two white-space characters in a row may stand either side of an empty word. If they were taken as
// one, each later word would be read as the one before it.
fn has_wide_gap(command: Str) -> Bool {
  bytes = command.trim().bytes
  for at in 1..bytes.size {
    if bytes[at - 1].is_space() and bytes[at].is_space() { return true }
  }

  false
}

fn parse_request(sender: Addr, bytes: [u8]) -> Request? {
  // An announcement asks for the number in its eighth and last word, or for 8 if it has only seven.
  claim if result is some(:announce(_, _, want)) {
    bytes.utf8() is some(text) and match text.words().list() {
      [_, _, _, _, _, _, _] => want == 8
      [_, _, _, _, _, _, _, word] => word.parse_digits(10) == want
      else => false
    }
  }

  command = try bytes.utf8()
  if has_wide_gap(command) { return none }
  words = command.words().list()
  match words {
    ["announce", release, name, rack, port, sequence, left, ..] => {
      announcement = Announcement {
        name: try Name.of(name),
        rack: try Name.of(rack),
        endpoint: try parse_endpoint(sender, port),
        sequence: try sequence.parse_digits(10),
        left: try left.parse_digits(10),
      }

      :announce(try Name.of(release), announcement, try parse_want(words[7..]))
    }
    ["progress", release] => :progress(try Name.of(release))
    ["releases"] => :releases("")
    ["releases", last] => :releases(try Name.of(last))
    ["machines", release, which] => :machines(try Name.of(release), try parse_which(which), "")
    ["machines", release, which, last] =>
      :machines(try Name.of(release), try parse_which(which), try Name.of(last))
    ["racks", release] => :racks(try Name.of(release), "")
    ["racks", release, last] => :racks(try Name.of(release), try Name.of(last))
    else => none
  }
}

fn partner_line(partner: Partner) -> Text {
  "{partner.name} {partner.endpoint} {if partner.is_near { "near" } else { "far" }}\n"
}

fn progress_line(release: Name, progress: Progress) -> Text {
  Progress { downloading, finished, completed, bytes_left, stuck, lost } = progress
  counts = "downloading={downloading} finished={finished} completed={completed}"
  "progress {release} {counts} left={bytes_left} stuck={stuck} lost={lost}\n"
}

fn machine_line(status: Status) -> Text {
  Announcement { name, rack, endpoint, left, .. } = status.latest
  "{name} {rack} {endpoint} {status.state.name} left={left} idle={status.idle.seconds()}\n"
}

fn rack_line(rack: Rack) -> Text {
  Tally { moving, stuck, lost, finished, retired, bytes_left } = rack.tally
  counts = "moving={moving} stuck={stuck} lost={lost} finished={finished} retired={retired}"
  "{rack.name} {counts} left={bytes_left}\n"
}

// A page's first line repeats its whole request, so that a late page can't pass for another.
fn heading(subject: Str, ending: Str, last: Str) -> Text {
  if last.is_empty() { "{subject} {ending}\n" } else { "{subject} {ending} {last}\n" }
}

// Writes as many of the items' lines as fit in a reply, and says whether that's all of them.
fn page<T>(subject: Str, last: Str, items: [T], line_for: fn(T) -> Text) -> Text {
  proved require subject.size + " more \n".size + last.size <= 1232
  claim result.size <= 1232

  (end, more) = (heading(subject, "end", last), heading(subject, "more", last))
  var lines = ""
  for at, item in items {
    line = line_for(item)

    // Only the last line can count on the shorter heading.
    heading_size = if at == items.size - 1 { end.size } else { more.size }
    if heading_size + lines.size + line.size > max_reply_size { return more + lines }
    lines.add(line)
  }

  end + lines
}

fn releases_page(tracker: Tracker, last: Str, now: MonotonicTime) -> Text {
  releases = tracker.releases_after(last)
  ending = if releases.size > releases_per_page { "more" } else { "end" }
  var reply = heading("releases", ending, last)
  for release in releases.first_items(releases_per_page) {
    reply.add(progress_line(release, tracker.progress(release, now)))
  }

  reply
}

fn carry_out(edit tracker: Tracker, request: Request, now: MonotonicTime) -> Text {
  // The tracker gets the announcement as it was read, and each list gets a fresh draw.
  claim before Tracker.announce(_, release, announcement, time, _, want) {
    request == :announce(release, announcement, want) and time == now
  }

  claim before partners.choose(_, _, _, luck, _) {
    last Random.below(1 << 48) returned drawn and drawn == luck
  }

  // Every request sets off a sweep, and both that and any report go by the request's time.
  claim Tracker.sweep called
  claim before Tracker.sweep(_, time) { time == now }
  claim before Tracker.progress(_, _, time) { time == now }
  claim before Tracker.machines_after(_, release, which, last, time) {
    request is :machines(asked, wanted, asked_last)
      and asked == release
      and wanted == which
      and asked_last == last
      and time == now
  }

  claim before Tracker.racks_after(_, release, last, time) {
    request is :racks(asked, asked_last) and asked == release and asked_last == last and time == now
  }

  // After a report, every machine is just as it was, with its turn and its times.
  claim if request is not :announce(_, _, _) {
    every release: Name {
      every each in tracker.machines(release) { (old tracker).machines(release).has(each) }
    }
  }

  tracker.sweep(now)
  match request {
    :announce(release, announcement, want) => {
      subject = "{release} {announcement.sequence}"
      luck = Random.below(1 << 48)
      list = tracker.announce(release, announcement, now, luck, want) catch refusal {
        return match refusal {
          :stale(latest_sequence) => "stale {subject} {latest_sequence}\n"
          :full => "full {subject}\n"
        }
      }

      "peers {subject} {tracker.interval}\n{list.map(partner_line).join("")}"
    }
    :progress(release) => progress_line(release, tracker.progress(release, now))
    :releases(last) => releases_page(tracker, last, now)
    :machines(release, which, last) => {
      statuses = tracker.machines_after(release, which, last, now)
      page("machines {release} {which_word(which)}", last, statuses, machine_line)
    }
    :racks(release, last) =>
      page("racks {release}", last, tracker.racks_after(release, last, now), rack_line)
  }
}

// Splits a datagram into its token and the rest. No reply begins this way, so two trackers can't be
// tricked into answering each other forever.
fn split_token(datagram: [u8]) -> (u64, [u8])? {
  (digits, rest) = datagram.cut(' ')
  if digits.size != token_digits { return none }
  (try (try codec.from_hex(digits)).be64(0), try rest)
}

fn token_line(token: u64) -> Text { "token {codec.hex(token.be_bytes())}\n" }

spec fn has_valid_token(datagram: [u8], tokens: Tokens, sender: Addr, now: MonotonicTime) -> Bool {
  split_token(datagram) is some((token, _)) and tokens.is_valid(token, sender, now)
}

// Carries out the request in a datagram, and returns the reply, if it gets one.
pub fn answer(
  edit tracker: Tracker,
  tokens: Tokens,
  sender: Addr,
  datagram: [u8],
  now: MonotonicTime,
) -> Text? {
  spec is_genuine = has_valid_token(datagram, tokens, sender, now)

  // No datagram makes the tracker panic.
  claim never panics except [swarm.count_up]

  // A sender that may be forged changes nothing, and is told nothing but its own token.
  claim if not is_genuine { identical(tracker, old tracker) }
  claim if not is_genuine and result is some(reply) {
    reply == token_line(tokens.issue(sender, now)) and reply.size <= datagram.size
  }

  // Any other always gets a reply, from code that never sees the key behind the tokens.
  claim if is_genuine {
    result == "error bad_request\n" or (last carry_out returned reply and result == reply)
  }

  claim before carry_out(_, request, time) {
    last parse_request returned some(parsed) and parsed == request and time == now
  }

  // A request that can't be read changes nothing.
  claim if carry_out never called { identical(tracker, old tracker) }

  // Nobody can send others to an address that isn't its own.
  claim before Tracker.announce(_, _, announcement, _, _, _) {
    announcement.endpoint.address == sender
  }

  (token, rest) = try split_token(datagram)
  if not tokens.is_valid(token, sender, now) {
    // The sender may be forged, so it must never get more bytes than were sent.
    reply = token_line(tokens.issue(sender, now))
    return if reply.size <= datagram.size { reply } else { none }
  }

  request = parse_request(sender, rest) else return "error bad_request\n"
  carry_out(edit tracker, request, now)
}
