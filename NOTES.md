# Notes

## Open questions
- **May one distant replica shelter a staller?** A lying leader can raise the limit to the highest
  figure that an honest replica calls fair. So in `stall --far C 200ms` the limit is 1229ms, and A
  keeps its place, where an honest A gets 49ms. A rare delay that's shorter than that figure can go
  unpunished even without a lie, if the distant replica's report of it comes after the others' have
  lapsed. The alternative is a ceiling on the limit, set by the utility, at the price of removing
  honest leaders whenever the network is slower than that.
- **Is an honest but distant leader at fault?** Nobody can tell it from one that stalls and delays
  its pongs to match, so it's replaced, as in `honest --far A 10ms`. Otherwise a leader would set
  its own limit.
- **Should the limit allow for lost messages?** It doesn't, so loss or a sudden slowdown can cost an
  honest leader its place: about once in five minutes at `--loss 5`, and once a second at 30.
  Allowing for one resend would add 100ms to the limit, for a staller too.
- **May a liar cast the deciding vote?** It can move the limit and the turnaround within the range
  of the honest replicas' own figures, and can do nothing alone. But if two honest followers are
  kept waiting at once, it's the third: `frame --cut B 3s 3.2s --cut C 3s 3.2s` removes A, and
  `honest` with those cuts doesn't. Asking for a fourth vote would let a faulty leader stay.
- **Should a replica ration what a peer asks of it?** It doesn't. A liar can fill its memory with
  votes and blocks that lead nowhere, or ask over and over for every order or block. `favor` does a
  little of that, so an hour's run with `--hold 2h --timeout 3h` takes five times as long as usual.
  The spec gives no rates, and a quota would also slow an honest replica that's catching up.
- **Is turnaround measured to the proposal or to the commit?** To the proposal, which is the only
  part that the leader does alone. If it ran to the commit, one follower could get the leader
  blamed by holding back its votes.

## Rules that must always hold
These assume that at most one of the four replicas is faulty.

1. A committed order keeps its position, through every replacement, and it has the same position at
   every honest replica.
2. One replica's accusations are never enough to remove a leader.
3. One replica's invented timings can't convict a leader, or save one that the rest find too slow.
4. A leader is judged by the oldest waiting order, however quickly it serves other stations.
5. A leader that falls short is replaced, and every order is committed once the network delivers.
6. Only orders that a station issued are committed, each once, in the order that it issued them.

## Other rules
- Leaders take turns from A to D, and then A again, even if it was voted out before.
- A turnaround that equals the limit is allowed. A leader with nothing to order is never too slow.
- A round trip is the slowest of the last ten pings. No leader is found slow until three replicas
  have each reported round trips to two peers.
- A wait is still reported for half a second after it ends. If it's over the limit, it's reported
  for the length of the limit as well, so that a distant replica's report of it arrives in time.
- A new leader's waits start when the follower has sent it three handovers, or has its proposal.
- A handover is ignored if its lock isn't from an earlier view, since no honest replica sends one.
- A leader that signs conflicting proposals is voted out, however prompt it is.
- A vote against a leader stands for as long as that leader does.
- The ordinary timeout is the same procedure with a fixed limit, run on the same orders.
- Stations are honest. Each hands its orders to two replicas, and `--loss` and `--cut` only affect
  the links between replicas.
- An order's printed delay runs from its issue until the first honest replica commits it.
- A run ends when the stations have stopped and every honest replica has every order, or else 60s
  after they stop. Orders that are left uncommitted are reported, and the exit code is still 0.
- A faulty replica follows the rules until `--from`, and whenever its fault doesn't fit its role,
  as with a staller that no longer leads. Options that a scenario has no use for are ignored.
