# Notes

## Open questions
- **Is an honest but distant leader at fault?** Nobody can tell it from one that stalls and delays
  its pongs to match, so it's replaced. Otherwise a leader would set its own limit.
- **Is turnaround measured to the proposal or to the commit?** To the proposal, which is the only
  part that the leader does alone. If it ran to the commit, one follower could get the leader
  blamed by holding back its votes.

## Rules that must always hold
These assume that at most one of the four replicas is faulty.

1. A committed order keeps its position, through every replacement, and it has the same position at
   every honest replica.
2. One replica's accusations are never enough to remove a leader.
3. One replica's invented timings can neither convict a leader nor save one.
4. A leader is judged by the oldest waiting order, however quickly it serves other stations.
5. A leader that falls short is replaced, and every order is committed once the network delivers.
6. Only orders that a station issued are committed, each once, in the order that it issued them.
