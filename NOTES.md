# Notes

## Rules that must always hold
These assume that at most one of the four replicas is faulty.

1. A committed order keeps its position, through every replacement, and it has the same position at
   every honest replica.
2. One replica's accusations are never enough to remove a leader. Two honest ones must each have
   waited past the limit, unless the leader signed conflicting proposals.
3. One replica's invented timings can't convict a leader, or save one that the rest find too slow.
4. A leader is judged by the oldest waiting order, however quickly it serves other stations.
5. Once the network delivers, a leader that falls short is replaced and every order is committed,
   however low the ceiling, and even if the other stations never pause.
6. Whatever the site, only orders that its stations issued are committed, each once, as it was
   issued, and in the order that its station issued them.
7. While the ceiling is in force, nothing that one replica says or delays lifts the limit above it.
   A leader that keeps three honest replicas waiting past it, even for one order, is replaced once
   their messages arrive, however far apart they are.
8. An order is only counted on time if an honest replica committed it within its deadline, and no
   such order is counted late.
9. A deadline never changes what the replicas do.
10. Marking orders as urgent never changes any order's delay, who leads, or the exit code.
11. One link that's down and one faulty follower never stop an honest leader's orders from being
    committed.
12. A leader is only said to lead to the end if it would still lead 60s after the stations stop.
13. A run's time grows in step with its length, apart from the exceptions that README.md names.

## Other rules
### Judging a leader
- **The limit.** A round trip is the slowest of the last ten pings. With no ceiling in force, no
  leader is found slow until three replicas have each reported round trips to two peers. A leader
  with nothing to order is never too slow. The ordinary timeout is the same procedure with a fixed
  limit.
- **The ceiling** has to be more than zero. It holds from the start, while the fair turnarounds are
  unknown. The four leaders that set it aside count from when an order came to a replica, even if
  that still lacks an earlier one from its station, and include any that it skipped while cut off.
- **How long a wait is reported.** A wait is reported for half a second after it ends. If it's over
  the limit in force, it's reported for the length of that limit as well, so that a distant
  replica's report of it arrives in time. Once a wait has passed a ceiling in force, it or a longer
  one is reported for as long as that leader stays, but one that ended while the ceiling was aside
  hasn't passed it. So waits at different times add up: with `--ceiling 100ms`,
  `frame --cut B 3s 3.2s --cut C 6s 6.2s` removes A, and with no ceiling it doesn't. A silent
  replica's last report stands until it sends another, or the leader is replaced.
- **An honest leader can lose its place.** A distant one is replaced, as in `honest --far A 10ms`,
  since nobody can tell it from one that stalls and delays its pongs to match. The limit makes no
  allowance for a sudden slowdown or for loss, which removes a leader about once in five minutes at
  `--loss 5`, and once a second at 30.
- **A vote against a leader** stands for as long as that leader does. A liar may cast the third when
  two honest replicas were kept waiting. So `frame --cut B 3s 3.2s --cut C 3s 3.2s` removes A, and
  `honest` with those cuts doesn't. A leader that signs conflicting proposals is voted out, however
  prompt it is.
- **Leaders take turns** from A to D, and then A again, even if it was voted out before. A handover
  is ignored if its lock isn't from an earlier leader's turn, since no honest replica sends one.

### Ordering
- **Urgent orders.** The earlier orders that an urgent one takes to the front go station by station
  like the urgent ones, and show no mark, so one may pass a later station's urgent order. An urgent
  order stays behind the blocks that a new leader inherits. Orders whose proposals were dropped with
  the old leader are proposed afresh, together, and then the urgent ones go first.
- **A silent peer.** A replica only goes by another's lock, in place of the first-round votes
  themselves, once some peer has been silent for over half a second. So with a link down and a
  faulty follower, the first orders may take about 650ms, and later ones up to a heartbeat longer
  than usual.
- **A replica doesn't ration what a peer asks of it.** A liar can fill its memory with votes and
  blocks that lead nowhere, or ask over and over for every order or block.

### The simulation
- **A faulty replica** follows the rules until `--from`. From then on it ignores reports, votes
  against it and incoming proposals while it leads, even if it's a framer. Apart from that, it
  follows the rules whenever its fault doesn't fit its role, as with a staller that no longer leads.
- **Stations are honest.** Each hands its orders to two replicas, and `--loss` and `--cut` only
  affect the links between replicas.
- **A message goes by the link's entry** that's in force when it's sent, or by `--delay` before the
  pair's first entry. So one that's on its way when the link goes down still arrives, and after a
  link speeds up, messages queue behind slower ones.
- **A site's order** goes before a replica's batch that's due at the same moment, apart from A's
  first at 0s.
- **A run's end.** The stations stop at `--duration` or a site's last order, whichever is later, and
  the run ends 60s after that. An order that's uncommitted then is reported. It's late if its
  station has a deadline, however long, and otherwise doesn't change the exit code. On a very slow
  network, the four leaders that a low ceiling costs can use up those 60s, as in
  `honest --delay 4s --ceiling 1ms`. The table of reports "at the end" is from when the stations
  have stopped and every honest replica has every order, or else from the run's end. So a vote
  that's printed above it may be later.

### Input and output
- **Options** that a scenario has no use for are ignored, as `--order-interval` is if a site has any
  `order`. `--far` and `--cut` add up when they're repeated, and any other but `--site` takes its
  last value.
- **In a site's file,** only LF and CRLF end a line. Replicas' names may be in either case, and
  every other word is in lower case. A time is one word. A comment may be in any encoding, and a
  leading byte-order mark is ignored.
- **An order's delay** runs from its issue until the first honest replica commits it. It's compared
  with a deadline to the microsecond, so a late order can be printed with a delay that rounds to its
  deadline.
- **A vote's line** gives the limit that was in force for that voter. The line under a table only
  names the ceiling if it was in force, and strictly lower than the second-highest fair turnaround.
