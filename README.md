# stallwatch

A water utility's stations issue orders to start and stop their pumps. Four computers, the
**replicas** A, B, C and D, have to agree on the sequence of those orders. One of them, the
**leader**, proposes each order, and the other three are its **followers**. An order is
**committed**, and its position is final, once three replicas have voted for it.

A faulty leader could delay the orders and still stay inside an ordinary timeout. These replicas
measure their own network, work out how fast an honest leader would be, and vote out one that's
slower. One lying replica can't remove a leader by itself.

stallwatch is a command that simulates the replicas, their network and a fault of your choice. It
prints the measurements behind each replacement, and how long the orders took.

## Running it
Build it, and then simulate a leader that stalls.

    stet build -o out/stallwatch
    out/stallwatch stall

It prints this report.

    From 2.000s, A holds back its proposals and pongs for 900ms while it leads.

    At 2.120s, B replaces A, with 77 orders committed.
      D voted at 2.112s: the turnaround was 97.3ms, and the limit 48.6ms.
      C voted at 2.113s: the turnaround was 97.3ms, and the limit 48.6ms.
      B voted at 2.113s: the turnaround was 97.3ms, and the limit 48.6ms.

      The reports that D held when it voted:
        from  ping A  ping B  ping C  ping D         fair  longest wait  for
        A          -  13.8ms  14.3ms  14.3ms  3600000.0ms         0.0ms
        B     13.5ms       -  13.6ms  13.0ms       47.1ms        97.3ms  hilltop #18 (start pump)
        C     13.9ms  14.3ms       -  14.3ms       48.6ms       105.0ms  hilltop #18 (start pump)
        D     14.0ms  13.5ms  13.5ms       -       47.1ms       107.5ms  hilltop #18 (start pump)
      The limit is the second-highest fair turnaround: 48.6ms.
      The turnaround is the second-lowest wait: 97.3ms.

    B leads to the end.

    With measured limits: 1 replacement
        station    issued  committed  mean delay  worst delay
        intake        111        111      23.1ms       59.9ms
        reservoir     102        102      26.1ms      122.8ms
        hilltop        99         99      31.3ms      150.3ms
        harbor        102        102      29.2ms      125.6ms

    With only a timeout of 1s: 0 replacements
        station    issued  committed  mean delay  worst delay
        intake        111        111     761.1ms      928.8ms
        reservoir     102        102     761.7ms      935.4ms
        hilltop        99         99     765.6ms      934.8ms
        harbor        102        102     746.4ms      928.1ms

Each row of the first table is what one replica reported: its round trips to the others, the time
that it calls **fair** for a leader to propose an order, and the longest that it has seen an order
**wait** for that. A lies about the last two, which is why the replicas pick each figure by rank.
The **limit** is how long they allow the leader, and its **turnaround** is how long they find that
it took. A's turnaround was over the limit, so three votes removed it.

The last two tables compare each station's delays with those of a second run, on the same orders, in
which the replicas have only a 1s timeout. There nobody is replaced, and orders take over 900ms.

There are six scenarios.

    out/stallwatch stall   # The leader delays everything, by just under the timeout.
    out/stallwatch favor   # The leader delays one station, and serves the others at once.
    out/stallwatch frame   # A follower accuses an honest leader, with invented timings.
    out/stallwatch fork    # The leader makes conflicting proposals.
    out/stallwatch crash   # The leader stops altogether.
    out/stallwatch honest  # No replica is faulty.

Options change the fault and the network, and `out/stallwatch --help` lists them. The next run cuts
B off for two seconds, puts C 20ms farther away, loses 5% of messages and lists the committed
orders.

    out/stallwatch stall --cut B 4s 6s --far C 20ms --loss 5 --log

The stations issue random orders for 10s, or for `--duration`. A run then goes on for 60s, so that a
leader is judged for the last order too. The same `--seed` repeats a run exactly.

| Exit code | Meaning |
|-|-|
| 0 | The report was written, and no order missed a deadline with measured limits. |
| 1 | Honest replicas disagreed, which would be a bug. |
| 2 | An option or the site's file is wrong. |
| 3 | The report couldn't be written. This code is only for the report. |
| 4 | The report was written, and an order missed its deadline with measured limits. |
| 101 | The help couldn't be written, or the program panicked, which would be a bug. |

## Your own site
`--site FILE` gives any scenario your own links, orders and deadlines, for both runs. This site has
two control rooms, with A and B in one, and C and D in the other.

    link A C 40ms
    link A D 40ms
    link B C 40ms
    link B D 40ms

    order 1s intake start
    order 3s hilltop stop  # the tank is full
    order 6s hilltop start

    deadline hilltop 700ms

With that in rooms.txt, `out/stallwatch stall --site rooms.txt` ends like this.

    With measured limits: 1 replacement
        ...
      Late at hilltop, with a deadline of 700ms: 0 of 2.

    With only a timeout of 1s: 0 replacements
        ...
      Late at hilltop, with a deadline of 700ms: 2 of 2.
        hilltop #0 (stop pump), issued at 3.000s, took 1059.8ms.
        hilltop #1 (start pump), issued at 6.000s, took 1048.6ms.

- `link X Y DELAY [from TIME]` replaces `--delay` between two replicas, both ways, from TIME (0s by
  default) until that pair's next entry in time. `down` for DELAY loses all that's sent. `--far`,
  `--jitter`, `--loss` and `--cut` apply on top.
- `order TIME STATION start|stop [urgent]` issues an order. If there's any, the file's are the only
  orders.
- `deadline STATION TIME` counts that station's orders that take longer, or are never committed. The
  worst five are shown.

Lines come in any order, `#` begins a comment, and times and names are written as in the options.
A wrong file is refused with its first wrong line and the reason, and a second `--site` is refused
as a wrong option. A day's readings, 100,000 lines, take about 0.2s to read.

## Urgent orders
The orders that a leader proposes together go station by station: intake, reservoir, hilltop and
harbor. Those that a site marks `urgent`, in lower case at the end of the line, go first.

    order 1.001s intake start
    order 1.001s harbor stop urgent  # the tank is about to overflow

With that in tank.txt, `out/stallwatch honest --site tank.txt --log` ends like this. The mark is
shown wherever an order is printed.

    Committed orders
      1. harbor #0 (stop pump, urgent)
      2. intake #0 (start pump)

The urgent ones go station by station among themselves, and so do the rest. An urgent order isn't
proposed any sooner, and doesn't pass orders that were proposed before it, so a mark changes no
delay, no leader and no exit code. Random orders are never urgent.

**An urgent order never passes an earlier one from its own station,** since a stop that passed a
start would leave the pump running. If they're proposed together, it takes the earlier one to the
front with it.

## A remote site, and the ceiling
**A liar can raise the measured limit to the farthest honest replica's figure.** Here C is 200ms
away. A calls an hour fair, so it keeps its place, and orders take 1.1s on average.

    out/stallwatch stall --far C 200ms --hold 1100ms --duration 1m

    A leads to the end.
      ...
      The limit is the second-highest fair turnaround: 1219.5ms.
      The turnaround is the second-lowest wait: 1120.3ms.

`--ceiling TIME` sets the most that the limit may be. With it, A goes within half a second of its
first stall, and orders take about 30ms on average.

    out/stallwatch stall --far C 200ms --hold 1100ms --duration 1m --ceiling 100ms

    At 2.489s, B replaces A, with 77 orders committed.
      ...
      The limit is the ceiling: 100.0ms. The second-highest fair turnaround is 1207.7ms.
      The turnaround is the second-lowest wait: 107.5ms.

**A ceiling that's too low costs honest leaders their place, and makes orders slower.** In
`honest --delay 300ms`, nobody is replaced and orders take about 1.5s. With `--ceiling 100ms`, eight
leaders are replaced and orders take about 4.5s. The pumps don't stop, because a replica sets the
ceiling aside while it holds an uncommitted order that reached it four or more leaders ago.

## How it works
The design follows Prime (Amir, Coan, Kirsch and Lane), and tolerates one faulty replica.

1. Replicas share each order as soon as they hear of it.
2. Every 10ms, the leader proposes its new orders together, as a batch that's called a **block**.
   The replicas pass on each proposal, and vote on it in two rounds. Three votes in the first round
   **lock** the block, and three in the second commit it.
3. Every 100ms, at its **heartbeat**, each replica pings the others. Its fair turnaround is twice
   the sum of its middle round trip and the leader's 10ms batch interval. It reports that figure,
   and how long its oldest order has had to wait for a proposal.
4. The limit is the second-highest fair turnaround, or the ceiling if that's in force and lower. The
   leader's turnaround is the second-lowest wait. If the turnaround is over the limit, the reports
   **convict** the leader, and a replica that holds them votes against it, or **accuses** it.
5. Three votes put the next replica in charge. Each replica sends it a **handover**, which names the
   latest block that the sender has seen locked. The new leader has to build on the latest of three
   handovers, which keeps committed orders in place.

## When a link is down
**A link that's down doesn't stop an honest leader's orders,** even if a follower is faulty too. The
replica that hears both ends of the link shows them, at each heartbeat, that three have voted for a
block. With the default options, the leader stays and no order takes more than a second.

**A link that's down may shelter a faulty leader.** Replicas don't pass on each other's reports or
single votes, so removing a leader without its help takes three followers that can hear each other.
With `link B C down from 1s`, only D votes against A in `stall`, and A stays until the link is back.
A ceiling doesn't help, and nor does the timeout. If A proposes nothing, nothing is committed.

## What's proved
These hold whatever a replica is sent, in any order, so long as at most one replica is faulty.
They don't say that an order is ever committed, that a slow leader is ever replaced, or that a
replica never panics. They believe what they're told of the time and of who sent a message. A liar
that floods the others with messages isn't dealt with.

**Committed orders**
- Two honest replicas never have different orders at one position (src/agreement.stet). The proof
  takes two things as given: that nobody forges an honest replica's vote, and that no two of the
  blocks have the same hash. The first rests on the types in src/signatures.stet and on who may get
  a key. The second rests on SHA-256, since the hashed bytes are proved to tell blocks apart.
- An order that a replica has committed keeps its position. It's there once, after all of its
  station's earlier orders.
- The blocks that a replica picks for a handover, or for a peer that's behind, reach back to its
  committed chain, even from a branch that was dropped.

**Urgent orders** (src/urgency.stet)
- Every block that the program's leaders make has had its urgent orders put first. Followers don't
  check this, so it says nothing of a liar that runs other code.
- Step loses and repeats no order, keeps each station's sequence and the urgent orders' own,
  and leaves a batch with no urgent order as it was.
- Within a batch, an ordinary order only goes ahead of an urgent one if a later, urgent order from
  its own station takes it along. In a batch with no such order, the ordinary ones keep their
  sequence too.
- The ordinary orders' sequence when some are taken along is only tested. So is that a batch starts
  out station by station.

**Waits**
- An order starts to wait once a replica has it and its station's earlier ones. That's proved for an
  order that comes straight from its station, in turn. For one that comes from another replica, or
  ahead of its turn, it's only tested.
- A wait runs until the order is committed, or is in a proposal that the replica has accepted.
  Nothing restarts it while the leader stays. Under a new leader, waits count from when the replica
  holds three handovers, or accepts that leader's proposal.
- At each heartbeat, unless it replaces the leader, a replica reports its longest wait to every
  peer. That covers every station's running waits, those that ended in the last half second, and any
  under this leader that passed a ceiling in force.
- A replica only notes a wait that an order really had, and only under the present leader. A wait
  that's reported about another leader, or is left from the last one, doesn't count.
- A wait that has ended is reported for at most half a second, plus the length of the limit if it's
  over the limit. Only one that passed a ceiling in force is reported for longer.

**The ceiling**
- A replica's ceiling is in force unless it holds an uncommitted order that reached it four or more
  leaders ago. Neither hearing of that order again nor committing others restarts its count. That
  an order which only comes inside a block is counted too is only tested. A replica with only a
  timeout has no ceiling.
- While it's in force, no report or delay lifts the limit above it. A ceiling never raises a limit.

**Deadlines**
- Given the delays that a run recorded, an order is counted late just if it has none, or one that's
  longer than its deadline. A recorded delay never changes. That it's the time until an honest
  replica first committed the order is only tested.
- A site's deadlines make no difference to the scenario that the replicas are run on.

**One liar**
- Whichever replica lies, reports only convict a leader if two of the others each waited longer than
  a ceiling in force, or than two of the others call fair. A report only speaks for its sender.
- A replica always convicts once it holds reports from all three honest replicas, each with a wait
  that's over that ceiling, or over the most that any of the three calls fair. That makes one vote.
- A pong only times its sender, and only if it returns the replica's own ping. A ping is answered to
  its sender alone. No one peer's pongs can move a fair turnaround outside what the other two
  peers' give.
- An honest replica only accuses a leader if reports convict it, or on two conflicting proposals
  that the leader signed. When a report convicts the leader, it decides to accuse at once.
- A replica leaves a leader when it has counted three replicas' accusations, or is shown a
  certificate of them, and never otherwise. A vote counts for its own signer alone.

## What's checked as it runs
- A replica panics if a decision conflicts with its ledger, or if its pool sees time run backward.
- Each run compares the honest replicas' ledgers, and exits with 1 if they differ.

## What's only tested
Tests check the following, and no proof covers them.
- A leader that stalls, favors, forks or crashes is replaced, and an honest one on a steady network
  isn't, even if it's framed. An honest leader can still lose its place if it's farther away than
  the rest, or if the ceiling is too low for the network.
- One stall is enough, however far apart the followers are, if it's longer than any calls fair or
  than a ceiling in force.
- Every order is committed, despite loss, outages and a ceiling that's too low. Tests also try this
  against an adversary that votes for everything, forks, and loses, delays and replays messages, and
  after leaders that leave their blocks half committed.
- An honest leader's orders are committed with any one link down and any one follower faulty.
- A liar can't use a low ceiling to hold one station back while the others never pause. The liar
  that's tried helps to vote out each honest leader, and serves the other stations in its turn.
- A run counts every vote and replacement up to 60s after the stations stop.
- A site's orders are the only ones committed, each with the action and the mark that its file gave.
- Marking orders as urgent changes no delay, vote or leader, and so no exit code.
- Heartbeats come every 100ms, and orders, proposals, votes and handovers are passed on and
  repeated.
- A fair turnaround is twice a round trip and a batch interval, and an old round trip is forgotten.
- A run's time grows in step with its length, apart from the two exceptions below. Tests time long
  outages, loss, networks that are too slow for the timeout, and starved stations.
- The simulated network and faults, the options, the site's file, the printed report and the exit
  codes work as described here.

That only a station can issue an order is kept by types, and by the limits in package.stet.

## How long a run takes
A simulated hour takes about 12 seconds. Four times the length takes about four times as long, with
two exceptions.
- **`fork` slows down if the faulty replica keeps coming back to lead,** as it does when a low
  ceiling, a short timeout or loss keeps removing honest leaders. It copies all that it knows at
  each turn, so the time grows with the square of the length. `fork --ceiling 15ms` takes about 3s
  for 15m, and 35s for 1h.
- **Links that take minutes slow a run down at first,** as with `--delay 3m`. Their traffic builds
  up over the first several round trips, and the time only grows in step after that.

## Working on the code
A replica's rules are in src/replica.stet and its parts, with the judging in src/monitor.stet and
src/thresholds.stet, and the voting in src/voter.stet. The faults are in src/hosts.stet. Signatures
are simulated by types that only a key's holder can make. The modules agreement, chains, conduct and
waiting are only for proofs, and none of their code runs.

Each module's tests are beside it. The tests of the whole command are in src/end_to_end/, with a
file for each subject, and the scripts in test/ try and time the built program. To check a change,
run `stet prove --thorough` and then `stet test --thorough --scripts`. To ship it, run
`stet release -o out/stallwatch`.

NOTES.md has the rules that must always hold, and the finer ones that this page leaves out.
