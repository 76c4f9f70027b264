# stallwatch

Four replicas put a water utility's pump orders in sequence. A faulty leader could delay those
orders and still stay inside an ordinary timeout. These replicas measure their own network, work
out how fast an honest leader would be, and vote out one that's slower. The command simulates them,
and prints the measurements behind each replacement.

## Running it
Build it with `stet release -o out/stallwatch`. Then try:

    out/stallwatch stall      # the leader delays everything, by just under the timeout
    out/stallwatch favor      # it delays one station, and serves the others at once
    out/stallwatch frame      # a follower accuses an honest leader, with invented timings
    out/stallwatch fork       # the leader makes conflicting proposals
    out/stallwatch stall --cut B 4s 6s --far C 20ms --loss 5 --log
    out/stallwatch --help

The first begins like this. It goes on to compare each station's delays with those of a run that
has only a 1s timeout, where nobody is replaced and orders take over 900ms.

    From 2.000s, A holds back its proposals and pongs for 900ms while it leads.

    At 2.120s, B replaces A, with 77 orders committed.
      D voted at 2.112s: the turnaround was 97.3ms, and the limit 48.6ms.
      C voted at 2.113s: the turnaround was 97.3ms, and the limit 48.6ms.
      B voted at 2.113s: the turnaround was 97.3ms, and the limit 48.6ms.

      The reports that D held when it voted:
        from  ping A  ping B  ping C  ping D         fair  longest wait  for
        A          -  13.8ms  14.3ms  14.3ms  3600000.0ms         0.0ms
        B     13.5ms       -  13.6ms  13.0ms       47.1ms        97.3ms  hilltop #18 (start pump)
        C     13.9ms  14.3ms       -  14.3ms       48.6ms       105.0ms  hilltop #18 (start pump)
        D     14.0ms  13.5ms  13.5ms       -       47.1ms       107.5ms  hilltop #18 (start pump)
      The limit is the second-highest fair turnaround: 48.6ms.
      The turnaround is the second-lowest wait: 97.3ms.

A seed repeats a run exactly, and a simulated hour takes about 12 seconds. The exit code is 2 for a
wrong option, 3 if output was lost, and 1 if honest replicas disagreed, which would be a bug.

## How it works
The design follows Prime (Amir, Coan, Kirsch and Lane), and tolerates one faulty replica.

1. Replicas share each order as soon as they hear of it, and pass on each proposal.
2. Every 100ms, each pings the others. Its **fair turnaround** is twice the sum of its middle round
   trip and the leader's 10ms batch interval.
3. Each reports that figure, and how long its oldest order has had to **wait** for a proposal.
4. The **limit** is the second-highest fair turnaround, and the leader's **turnaround** is the
   second-lowest wait. A replica that finds the turnaround over the limit votes against the leader.
5. Three votes put the next replica in charge. It has to build on the latest block that three
   replicas' handovers show to be locked, which keeps committed orders in place.

A replica's rules are in src/replica.stet and its parts, with the judging in src/thresholds.stet and
the voting in src/voter.stet. The faults are in src/hosts.stet. Signatures are simulated by types
that only a key's holder can make. A liar that floods the others to exhaust them isn't dealt with.

## What's proved
- Whatever a replica is sent, an order that it has committed keeps its position in its ledger.
- A replica only leaves a leader on a certificate of three replicas' accusations, and a vote counts
  for its own signer alone.
- Whichever replica lies, reports only convict a leader if two of the others each waited longer than
  two of the others call fair. They always convict if all three waited longer than any of the three
  calls fair. No one peer's pongs can move a fair turnaround outside what the other two peers' give.
- The order that's picked to time the leader is the oldest of those not yet served, at any station.
- The voting rules, one by one: an accepted proposal is the leader's and extends the last one and
  the latest lock of three handovers, a commit vote leaves a lock, and that lock is handed over and
  never goes back. Working out which block extends which is only tested.

## What's only tested
- That honest replicas all commit the same sequence. Tests try this against an adversary that votes
  for everything, forks, and loses, delays and replays messages. Every run checks it too.
- Taking the measurements, reading the figures out of reports, working out which orders have been
  served, and acting on a conviction.
- That a leader which stalls, favors, forks or crashes is replaced, and that a framed one isn't.
- That every order is committed once, in its station's sequence, despite loss and outages.
- The simulated network, the options and the printed report.
