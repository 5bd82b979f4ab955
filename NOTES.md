# Notes

## Open questions
SPEC.md leaves these open. Each has the answer that the tracker gives today.

- **What is a useful partner?** Any other active machine in the swarm, unless both are finished. The tracker doesn't know which pieces a machine has.
- **What is a completed download?** A machine that lacked some of a release and later lacks nothing. A machine that had it all from the start, such as the build server, is finished but hasn't completed a download.
- **Who may announce?** Anyone who can reach the port, under any name. The tracker is for a team's own network.
- **Does a restart lose anything?** Nothing is saved. Swarms fill again as machines announce, and the counts of completed downloads start again at 0.

## Rules that must always hold
1. A machine is never introduced to itself.
2. Two finished machines are never introduced to each other.
3. Every list includes a peer from another rack when a useful one exists.
4. Repeating an announcement never counts a completed download twice.
5. Nobody is sent to a machine that has gone silent.
6. Nearby peers come first, and equally near ones take turns.
7. No datagram, however malformed, stops the tracker.
