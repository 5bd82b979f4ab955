# Notes

## Rules that must always hold
1. A machine is never introduced to itself.
2. Two finished machines are never introduced to each other.
3. Every list, however short, includes a peer from another rack when a useful one exists.
4. Repeating an announcement never counts a completed download twice.
5. Nobody is sent to a machine that has gone silent.
6. Apart from the last place on a list, which is drawn at random, nearby peers come first, and equally near ones take turns.
7. No datagram, however malformed, stops the tracker.
8. Repeating an announcement never undoes a later one that the swarm remembers.
9. A remembered machine that lacks something is always reported as exactly one of moving, stuck or lost, unless another name has taken its address and port. If it stays that way while someone pages through `unfinished`, they see it exactly once, whoever else comes or goes.
10. At any one moment, `machines`, `racks` and `progress` agree with one another.
11. Asking for a report never uses up a turn, keeps a machine active or changes its idle time.
12. A machine never gets more partners than it asked for, and gets fewer only when there are no more useful peers.
13. A peer that isn't on the list keeps its place in line.
14. An announcement without WANT is answered like one with 8.
15. No order of announcing keeps two useful peers in a swarm of one rack from ever being introduced.
16. An active machine that lacks something, and gets no closer to finishing than it has been in this download, becomes stuck.
17. A name never takes an address and port from another machine without a higher sequence than that machine's latest.

## Other rules
- A useful partner is any other active machine in the swarm, whatever its state, unless both are finished. Apart from loopback, every address is taken to be reachable, so IPv4 and IPv6 machines are offered to each other, and so are link-local ones.
- A machine that had it all from the start, such as the build server, is finished but hasn't completed a download. Nor has one whose finish is the first that the swarm knows of it, because its earlier announcements were lost, late or forgotten.
- A release's count of completed downloads stops at 10,000, because counting nobody twice means keeping every name.
- "Evenly" means among equally near peers, so machines in racks of different sizes get different numbers of introductions. The only machine outside a large rack is on all of that rack's lists. Beside twelve racks of 40, a lone machine is on about 1 list an interval, where the average is 8. So give a build server the name of a rack that it's near.
- Anyone who can reach the port may announce, under any name, and there's no quota for an address. One faulty client can take all 500 places for releases, or shut a name out for a day by using the highest sequence. It can do the same to a port at its own address.
- After a restart, swarms fill again as machines announce. Counts and idle times start again at 0, and machines that were lost or retired are unknown.
- A machine is known by its name. If it announces from a new address, port or rack, it has moved.
- If another name takes a machine's address and port for a release, the earlier machine stops being active at once. But a new name needs a place of its own, so a full swarm refuses it until some machine is silent.
- A refused announcement isn't remembered, so a repeat of it is accepted if the machine that was in its way has since moved or been forgotten.
- A machine leaves the reports when another name takes its address and port, even if it was already lost or retired. It stays out until an announcement of its own is accepted again, whatever becomes of that name. A download that it completed stays counted.
- Idle time isn't restarted by a repeat, a move, lacking still more, a refused announcement, or coming back from silence or from being replaced. None of those changes the best that a machine has to pass, either.
- A machine that announces over loopback is only offered to others that do, since that address would lead any other host back to itself. So a build server on the tracker's host should use the host's network address. `machines` lists it for anyone who asks.
- WANT is for one reply, and isn't remembered. It doesn't affect whether an announcement is accepted, so a repeat may ask for a different number. Nor does it affect how often the machine is offered to others, its state, its idle time or any report.
- A new machine is first in line for a turn. Any place on a list sends a machine to the back, and its own announcements don't move it.
- An announcement with the same sequence as the latest is accepted if it's the same or only lacks less, and may get a different list. It's stale if it has moved or lacks more, or if another name has since taken its address and port. A stale one doesn't keep its machine active.
- A finished machine may announce that it lacks something again. It gets partners as usual, but its second download isn't counted.
- A machine is forgotten a day after it stops being active, or sooner if a full swarm needs its place, and the longest silent goes first, even if it's lost. It's then in no report. If it comes back, it's a new machine with a new idle time, except that a name that's been counted stays counted, and never counts again.
- A release and its count are forgotten a day after its last machine stops being active, or sooner if a full tracker needs its place. An unknown release's progress is all zeros.
- The tracker looks for things to forget at most once a minute, before it answers an announcement or a report, so that day can be a minute longer.
- A request without a valid token gets no reply if it's shorter than the `token` reply would be. Every real command is long enough.
- The exit code is 0 after SIGTERM, 2 for a bad option, and 1 if the socket can't be opened or fails.
