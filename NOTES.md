# Notes

## Open questions
- **Is an honest but distant leader at fault?** Nobody can tell it from one that stalls and delays
  its pongs to match, so it's replaced. Otherwise a leader would set its own limit. Heavy loss or a
  sudden slowdown can cost an honest leader its place too.
- **May a liar tip a close case?** It can move the limit and the turnaround within the range of the
  honest replicas' own figures. So if two of them find the leader slow and the third doesn't, it
  can decide the matter. It can do nothing alone, or against all three.
- **Is turnaround measured to the proposal or to the commit?** To the proposal, which is the only
  part that the leader does alone. If it ran to the commit, one follower could get the leader
  blamed by holding back its votes.

## Rules that must always hold
These assume that at most one of the four replicas is faulty.

1. A committed order keeps its position, through every replacement, and it has the same position at
   every honest replica.
2. One replica's accusations are never enough to remove a leader.
3. One replica's invented timings can't convict a leader, or save one that the rest find too slow.
4. A leader is judged by the oldest waiting order, however quickly it serves other stations.
5. A leader that falls short is replaced, and every order is committed once the network delivers.
6. Only orders that a station issued are committed, each once, in the order that it issued them.

## Other rules
- Leaders take turns from A to D, and then A again, even if it was voted out before.
- A turnaround that equals the limit is allowed. A leader with nothing to order is never too slow.
- A round trip is the slowest of the last ten pings. No leader is found slow until three replicas
  have each reported round trips to two peers.
- A wait is still reported for half a second after it ends. If it's over the limit, it's reported
  for the length of the limit as well, so that a distant replica's report of it arrives in time.
- A new leader's waits start when the follower has sent it three handovers, or has its proposal.
- A handover is ignored if its lock isn't from an earlier view, since no honest replica sends one.
- A leader that signs conflicting proposals is voted out, however prompt it is.
- A vote against a leader stands for as long as that leader does.
- The ordinary timeout is the same procedure with a fixed limit, run on the same orders.
- Stations are honest. Each hands its orders to two replicas, and `--loss` and `--cut` only affect
  the links between replicas.
- An order's printed delay runs from its issue until the first honest replica commits it.
- A run ends when the stations have stopped and every honest replica has every order, or else 60s
  after they stop. Orders that are left uncommitted are reported, and the exit code is still 0.
- A faulty replica follows the rules until `--from`, and whenever its fault doesn't fit its role,
  as with a staller that no longer leads. Options that a scenario has no use for are ignored.
