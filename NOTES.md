# Notes

## Rules that must always hold
1. A machine is never introduced to itself.
2. Two finished machines are never introduced to each other.
3. Every list, however short, includes a peer from another rack when a useful one exists.
4. Repeating an announcement never counts a completed download twice.
5. Nobody is sent to a machine that has gone silent.
6. Apart from the last place on a list, which is drawn at random, nearby peers come first, and equally near ones take turns. A new machine is first in line, any place on a list sends it to the back, and nothing else moves it.
7. A machine gets as many partners as it asked for, which is 8 if it didn't say, or all the useful peers if there are fewer.
8. No order of announcing keeps two useful peers in a swarm of one rack from ever being introduced.
9. Repeating an announcement never undoes a later one that the swarm remembers, and a name never takes an address and port from another machine without a higher sequence than that machine's latest.
10. An active machine that lacks something, and gets no closer to finishing than it has been in this download, becomes stuck.
11. A remembered machine that lacks something is always reported as exactly one of moving, stuck or lost, unless another name has taken its address and port. If it stays that way while someone pages through `unfinished`, they see it exactly once, whoever else comes or goes.
12. At any one moment, `machines`, `racks` and `progress` agree with one another.
13. Asking for a report never uses up a turn, keeps a machine active or changes its idle time.
14. No datagram, however malformed, stops the tracker.

## Other rules
**Lists**
- Apart from loopback, every address is taken to be reachable, so IPv4 and IPv6 machines are offered to each other, and so are link-local ones. A build server on the tracker's host has to announce from the host's network address to be offered to other hosts. `machines` lists it for anyone either way.
- "Evenly" means among equally near peers, so machines in racks of different sizes get different numbers of introductions. The only machine outside a large rack is on all of that rack's lists. Beside twelve racks of 40, a lone machine is on about 1 list an interval, where the average is 8. So give a build server the name of a rack that it's near.
- WANT is for one reply, and isn't remembered, so a repeat may ask for a different number.

**Announcements**
- Anyone who can reach the port may announce, under any name, and there's no quota for an address. One faulty client can take all 500 places for releases, or shut a name out for a day by using the highest sequence. It can do the same to a port at its own address.
- A machine that announces from a new address, port or rack has moved, and is still the same machine.
- An announcement with the same sequence as the latest is accepted if it's the same or only lacks less, and may get a different list. It's stale if the machine has moved, lacks more or has been replaced.
- A refused announcement isn't remembered, so a repeat of it is accepted if the machine that was in its way has since moved or been forgotten.
- A machine is replaced when another name takes its address and port for a release, even if it was already lost or retired. It stops being active at once, and stays replaced whatever becomes of that name. It keeps its best, its idle time and any download that was counted. The new name needs a place of its own, so a full swarm refuses it until some machine is silent.
- A machine that had it all from the start, such as the build server, is finished but hasn't completed a download. Nor has one whose finish is the first that the swarm knows of it, because its earlier announcements were lost, late or forgotten.
- A finished machine may announce that it lacks something again, and gets partners as usual.

**Forgetting**
- When a full swarm needs a place, the machine that's been silent longest is forgotten, even if it's lost. A forgotten machine is in no report. If it comes back, it's a new machine with a new idle time.
- A release and its count are forgotten a day after its last machine stops being active, or sooner if a full tracker needs its place. An unknown release's progress is all zeros.
- The tracker looks for things to forget at most once a minute, before it answers an announcement or a report, so a day can be a minute longer.
- After a restart, swarms fill again as machines announce. Counts and idle times start again at 0, and machines that were lost or retired are unknown.

**The server**
- A request without a valid token gets no reply if it's shorter than the `token` reply would be. Every real command is long enough.
- The exit code is 0 after SIGTERM, 2 for a bad option, and 1 if the socket can't be opened or fails.
