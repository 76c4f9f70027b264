# Notes

## Open questions
- **Should committing any order bring the ceiling back, or only committing the oldest?** It's any
  order, as the owner asked, and that leaves a gap in rule 5. If the ceiling is too low for an
  honest leader and one replica is remote, a faulty replica can help to vote out each honest leader
  before it commits. In its own turn it commits other stations' orders, which restarts the count, so
  one station waits until the others pause. No scenario of the command does both. A trial liar that
  did, at `--far C 200ms --ceiling 1ms`, held hilltop back for all of a two-minute run, but for
  under 3s at a ceiling of 10ms. The alternative is to count the four leaders from the arrival of
  the oldest uncommitted order, which would set the ceiling aside more often.
- **Does a wait that ended while the ceiling was set aside count as having passed it?** No, since
  the ceiling wasn't in force. When the ceiling is back, such a wait is judged against it, but it
  lapses like any other. The alternative is to keep it too, which would hold against a leader for
  good a wait that was allowed at the time.

## Rules that must always hold
These assume that at most one of the four replicas is faulty.

1. A committed order keeps its position, through every replacement, and it has the same position at
   every honest replica.
2. One replica's accusations are never enough to remove a leader. Two honest ones must each have
   waited past the limit, unless the leader signed conflicting proposals.
3. One replica's invented timings can't convict a leader, or save one that the rest find too slow.
4. A leader is judged by the oldest waiting order, however quickly it serves other stations.
5. A leader that falls short is replaced, and every order is committed once the network delivers,
   however low the ceiling (but see the first open question).
6. Only orders that a station issued are committed, each once, in the order that it issued them.
7. While the ceiling is in force, nothing that one replica says or delays lifts the limit above it.
   A leader that keeps three honest replicas waiting past it, even for one order, is replaced once
   their messages arrive, however far apart they are.

## Other rules
The owner has settled the first five.

- An honest but distant leader is replaced, as in `honest --far A 10ms`. Nobody can tell it from one
  that stalls and delays its pongs to match.
- The limit makes no allowance for lost messages, so loss or a sudden slowdown can cost an honest
  leader its place: about once in five minutes at `--loss 5`, and once a second at 30.
- A liar may cast the third vote when two honest replicas were kept waiting. So
  `frame --cut B 3s 3.2s --cut C 3s 3.2s` removes A, and `honest` with those cuts doesn't.
- A replica doesn't ration what a peer asks of it. A liar can fill its memory with votes and blocks
  that lead nowhere, or ask over and over for every order or block.
- Turnaround is measured to the proposal, which is the only part that the leader does alone.
- Leaders take turns from A to D, and then A again, even if it was voted out before.
- `--ceiling` has to be more than zero, and never affects the run with only a timeout.
- While a ceiling is in force, the limit is the lower of it and the second-highest fair turnaround.
  That holds from the start, while the fair turnarounds are unknown.
- A replica that has moved on by four leaders since it last committed an order, or since the start,
  sets the ceiling aside until it next commits one. Nothing else sets it aside. Leaders that it
  skipped while it was cut off count too.
- A turnaround that equals the limit is allowed. A leader with nothing to order is never too slow.
- A round trip is the slowest of the last ten pings. With no ceiling in force, no leader is found
  slow until three replicas have each reported round trips to two peers.
- Once a wait has passed a ceiling that's in force, it or a longer one is reported for as long as
  that leader stays. So waits at different times add up: with `--ceiling 100ms`,
  `frame --cut B 3s 3.2s --cut C 6s 6.2s` removes A, and with no ceiling it doesn't.
- Any other wait is still reported for half a second after it ends. If it's over the limit in force,
  it's reported for the length of that limit as well, so that a distant replica's report of it
  arrives in time.
- A vote's line gives the limit that was in force for that voter. The line under a table only names
  the ceiling if it was in force, and strictly lower than the second-highest fair turnaround.
- A new leader's waits start when the follower has sent it three handovers, or has its proposal.
- A handover is ignored if its lock isn't from an earlier view, since no honest replica sends one.
- A leader that signs conflicting proposals is voted out, however prompt it is.
- A vote against a leader stands for as long as that leader does.
- The ordinary timeout is the same procedure with a fixed limit, run on the same orders.
- Stations are honest. Each hands its orders to two replicas, and `--loss` and `--cut` only affect
  the links between replicas.
- An order's printed delay runs from its issue until the first honest replica commits it.
- A run ends when the stations have stopped and every honest replica has every order, or else 60s
  after they stop. Orders that are left uncommitted are reported, and the exit code is still 0.
  On a very slow network, the four leaders that a low ceiling costs can use up those 60s, as in
  `honest --delay 4s --ceiling 1ms`.
- A faulty replica follows the rules until `--from`, and whenever its fault doesn't fit its role,
  as with a staller that no longer leads. Options that a scenario has no use for are ignored.
