# Reviews

## 2027-01-06, at 486acc4
One bug was found. It's small, and was only seen in a swarm that remembers 5,000 machines.

### Bug: in a full swarm, a repeat can undo a renamed machine's finish
With the default options, send all of this from one address, with a valid token, within 90 seconds. Begin with `announce v mI r PORT 1 0` for each I from 0 to 4997, where PORT is 10000 + I. Then:

| Step | Request | What it is |
|-|-|-|
| 1 | `announce v old r 7000 1 500` | A machine is downloading |
| 2 | `announce v new r 7000 2 0` | It finishes under a new name |
| 3 | `announce v extra r 7001 1 0` | Another joins |
| 4 | `announce v m0 r 10001 2 0` | m1 stops being active. Letting machines go silent does as well |
| 5 | `announce v old r 7000 1 500` | A copy of step 1 arrives |
| 6 | `machines v all m999` | |
| 7 | `announce v m2 r 10002 2 0` | A finished machine announces |

**The right answer:** step 5 is refused, step 6 lists `new` as finished, and step 7 gets no partners. NOTES.md's rule 8 says that repeating an announcement never undoes a later one that the swarm remembers, and it still remembers step 2. Without step 3, those are the answers.

**What it did:** step 5 got `peers`. Step 6 listed `old r 127.0.0.1:7000 moving left=500 idle=0`, and not `new`. Step 7 got `old 127.0.0.1:7000 near`, so one finished machine was sent to another, which SPEC.md rules out. Repeating step 2 then got `stale v 2 2`. It came right when `new` announced a higher sequence.

NOTES.md does say that a forgotten machine comes back as a new one, but rule 8 makes no exception for that.

### For the owner to decide
Each of these was seen, and could hurt a user. README.md or NOTES.md allows all but the first, which follows from the ticket.

1. **Since WANT, an announcement with a word missing can be accepted.** A client whose rack is empty sends `announce y web-1  7001 1 500 3`. It's recorded in rack `7001`, at port 1, with sequence 500 and lacking 3, and others are sent to port 1. Its corrected announcement, with sequence 2, gets `stale y 2 500`. A rack named `rack 12` does likewise, with no WANT and a LEFT of 1 to 8.
2. **Lists of one can split a single rack.** With 2 to 60 machines that joined in one order and then kept to another, 49 of 59 swarms settled into groups, and some had no path to the finished copy in rounds 11 to 30. The smallest had 6 machines. None split with WANT 2, 3 or 8.
3. **A lone machine is swamped or hardly used.** Beside one rack of 300, it was on all 300 lists of each round. With WANT 1 it was their only partner, so nobody was sent to a rack mate. Beside twelve racks of 40, it was on about 1 list a round, and the others on about 8.
4. **A stranger can finish a machine's download and shut it out.** After `announce s a r 1 1 5`, another address sent `announce s a r 1 9223372036854775807 0`. Progress said `finished=1 completed=1`, and the real machine got `stale` even with the highest sequence. One client also took all 500 releases.
5. **A failed rollout can read as a clean one.** A silent release with `completed=1 lost=1` became all zeros when 500 others were announced. Nothing in the reply says that it was forgotten.
6. **A late first announcement gives wrong progress.** If a finish overtakes it, `completed` stays 0. If it's under an old name, it replaces the finished machine, which is then offered to other finished ones.

### What was tried and found right
All of it ran on the built program, over loopback.
- 60,000 random announcements from two addresses, against a separate model of acceptance, lists and progress. They had repeats, ties, moves, renames, every WANT, and names such as `end`, `near` and `token`.
- Signs, overflow and leading zeros in each number, odd white space, bad UTF-8, datagrams of 0 to 65,507 bytes, and the options at their limits.
- Another address's token, a token from before a restart, clients that close before the reply, IPv6 and IPv4-mapped sockets, and a second tracker on the port.
- 5,000 machines with the longest names and largest numbers, each announced twice by eight callers at once. The counts were exact. Paging through the machines, their racks and 500 releases missed nothing, and no page was over 1,232 bytes.
- Stuck, lost and retired on the real clock, and evenness and connection in seven layouts of racks with short, long and mixed lists.

Not tried: addresses other than loopback, a day's silence, and the count's limit of 10,000.

### What's called proved
Each of these slips, made alone in a scratch copy, passed `stet prove`. The committed code has none of them, and README.md now says that these parts are only tested.
- The last place ignores its random number.
- Every accepted announcement puts off the next sweep by a minute.
- A `racks` request that was read rightly gets `error bad_request`.
- `progress` gives another release's numbers.
- `releases` empties the tracker.

## 2027-01-06, at b19cd81
No new bug was found. This review looked where the one above didn't. The code is the same, so that one's bug is still open.

### For the owner to decide
Each of these was seen, and could hurt a user. None is ruled out by SPEC.md, the tickets, README.md or NOTES.md. The first four can make a rollout look healthier than it is.

1. **A page doesn't say which LAST it answers, so a late copy can pass for a whole report.** With 30 unfinished machines, a client read `machines p unfinished` from one socket, and sent a request again when no reply came, as README.md says to. The tracker was paused for about 0.3 seconds at the second page, and then answered both copies. The client's next `machines p unfinished` read the spare reply: `machines p unfinished end`, with only 2 machines. Each reply was right for its own request. A client needs a new socket for each request, and README.md doesn't say so.
2. **Machines that share an address and port, or a name, hide one another.** Forty machines announced port 7000 from one address, as they would behind NAT. All got replies, but `progress` said `downloading=1`. When one finished, it said `downloading=0 finished=1 lost=0`, and `unfinished` was empty. Two hosts that are both named `localhost` likewise count as one, and either's finish hides the other until it announces again.
3. **A lost machine can drop out of a release that's still in use.** A day after it was lost, `lost=1` became `lost=0`. It can take only seconds: one port announcing under 5,000 names in turn pushed out the lost machine, though the 4,999 replaced names, which are in no report, were kept.
4. **A download that keeps starting over is never stuck.** With `--interval 1 --stuck-after 2`, a machine whose LEFT went 1000, 900, 1000, 900 was `moving` for all 12 announcements. One that stayed at 900 was `stuck` from its third.
5. **A machine can be given nobody that it can reach.** A build server that announced from 127.0.1.1 got `peers` and counted as `finished=1`, but a machine at 10.0.0.1 got an empty list. With WANT 1, an IPv4 machine's only partner was `[fe80::1]:7000`.
6. **Lists of two can split a single rack too.** NOTES.md has only seen that with lists of one. Let m0 to m7 join in order with WANT 2, with only m0 finished, and then announce in the order 4, 0, 6, 5, 2, 7, 3, 1. For 100 rounds in which nobody else finished, m1, m3, m5 and m6 met only one another. It's rare: in a model, 7 of 6,000 random orders of 4 to 18 machines split, and none with WANT 3, 4 or 8.
7. **The last downloader is on every list.** With 499 of 500 machines finished, all 499 were sent to it in one round.
8. **Machines that announce at the same moment lose many datagrams.** Of 500 sent at once, 237 got no reply until they were sent again. Of 5,000, the last got through on the 17th try. The counts were then exact. The loss depends on the host's socket buffers, and README.md doesn't tell clients to spread out their announcements.

One harmless thing: machines that have never had a turn are tied, and making room in a full swarm reorders them. The one that joined last went ahead of 4,998 others.

### What was tried and found right
On the built program, over loopback:
- The count's limit. It stopped at 10,000, and repeats added nothing.
- 36 whole rollouts, in which a machine finishes after it's given a finished partner, with nine layouts of racks and WANT 1, 2, 8 or mixed. All ended within 12 rounds, with exact counts.
- 500 releases of 5,000 finished machines, with the longest names. They took 0.7 GB, paging through `releases` took 50 ms, and no reply took over 40 ms in a minute that had a sweep. Memory stayed level while 300,000 names passed through one swarm.
- Datagrams from port 0 and from the tracker's own port, and nine errors injected into sending and receiving. It carried on after each.
- Odd forms of the options, and the example in README.md.

In tests that weren't committed:
- Through `main`, on a simulated clock: 52 hours of one release, with a machine and another release forgotten on time, and a token that worked at 19:59 but not at 20:01.
- Through `protocol.answer`: private, IPv6 and link-local senders, and a machine that moves from IPv4 to IPv6.

Not tried: a real network, or listening on every address. What README.md calls proved wasn't checked again.
