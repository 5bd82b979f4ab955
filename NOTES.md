# Notes

## Open questions
SPEC.md leaves these open. Each has the answer that the tracker gives today.

- **What is a useful partner?** Any other active machine in the swarm, unless both are finished. The tracker doesn't know which pieces a machine has. Apart from loopback, it takes every address to be reachable, so IPv4 and IPv6 machines are offered to each other, and so are link-local ones. It could keep them apart.
- **What is a completed download?** A machine that lacked some of a release and later lacks nothing. A machine that had it all from the start, such as the build server, is finished but hasn't completed a download. Nor has one whose finish is the first that the swarm knows of it, because its earlier announcements were lost, late or forgotten.
- **Will more than 10,000 names ever download one release?** The count stops there, because counting nobody twice means keeping every name. The limit could be higher, at about 100 bytes a name.
- **How even is "evenly"?** Machines in one rack get about the same number of introductions, but racks of different sizes don't. The only machine outside a large rack is on all of that rack's lists, which rule 3 forces. Beside twelve racks of 40, a lone machine is on about 1 list an interval and each of a rack of three on 3, where the average is 8. No rule forces that: the last place could favor small racks, but large ones would then have fewer links to each other. For now, give a build server the name of a rack that it's near.
- **Should lists vary in a swarm with only one rack?** Nothing is drawn there, so machines that announce in a fixed order keep the same partners until one joins, finishes or leaves. A contrived order splits a rack of 32 into halves that don't meet. The last place could be drawn there too, with a less even load.
- **Which of two names has an address and port?** The one whose new announcement arrived last, since the sequences of different names aren't compared. So if a machine is renamed, and an announcement under its old name arrives late and for the first time, the old name stands until the machine's next one. If all sequences were times, they could be compared.
- **Who may announce?** Anyone who can reach the port, under any name. The tracker is for a team's own network. One faulty client can take all 500 places for releases, or shut a name out for a day by using the highest sequence. There's no quota for an address.
- **Does a restart lose anything?** Nothing is saved. Swarms fill again as machines announce, and the counts of completed downloads start again at 0.

## Rules that must always hold
1. A machine is never introduced to itself.
2. Two finished machines are never introduced to each other.
3. Every list includes a peer from another rack when a useful one exists.
4. Repeating an announcement never counts a completed download twice.
5. Nobody is sent to a machine that has gone silent.
6. Nearby peers come first, and equally near ones take turns.
7. No datagram, however malformed, stops the tracker.
8. Repeating an announcement never undoes a later one that the swarm remembers.

## Other rules
- A machine is known by its name. If it announces from a new address, port or rack, it has moved.
- If another name announces the same address and port for a release, the earlier machine stops being active at once. But a new name needs a place of its own, so a full swarm refuses it until some machine is silent.
- A machine that announces over loopback is only offered to others that do, since that address would lead any other host back to itself. So a build server on the tracker's host should use the host's network address.
- A new machine is first in line for a turn. Any place on a list sends a machine to the back, and its own announcements don't move it.
- An announcement with the same sequence as the latest is accepted if it's the same or only lacks less, and may get a different list. It's stale if it has moved or lacks more, or if another name has since taken its address and port. A stale one doesn't keep its machine active.
- A finished machine may announce that it lacks something again. It gets partners as usual, but its second download isn't counted.
- A machine is forgotten a day after it stops being active, or sooner if a full swarm needs its place, and the longest silent goes first. If it comes back, it's a new machine, except that a name that's been counted stays counted, and never counts again.
- A release and its count are forgotten a day after its last machine stops being active, or sooner if a full tracker needs its place. An unknown release's progress is all zeros.
- The tracker looks for things to forget at most once a minute, so that day can be a minute longer.
- A request without a valid token gets no reply if it's shorter than the `token` reply would be. Every real command is long enough.
- The exit code is 0 after SIGTERM, 2 for a bad option, and 1 if the socket can't be opened or fails.
