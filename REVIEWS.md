# Reviews

## 2027-01-07, at b394019
### What was tried
- 20,000 random sites, each with and without its urgent marks. They covered all six scenarios, with
  ties, bursts, loss, cuts, ceilings, deadlines, and links that change, go down and come back. None
  panicked or disagreed. Every order was committed once, as issued and in its station's sequence.
  The marks changed no delay, vote or exit code, and exit 4 always matched the late lines.
- One held order on each of 3,000 uneven networks, and README.md's two rooms on 60 seeds.
- Misplaced and misspelled marks, odd and huge times, CRLF, tabs, byte-order marks, an empty file,
  one cut short, and files reached by a link or a pipe.
- About 40 kinds of outage and fault, each timed at two lengths, and the slowest for up to 3h.

### Bugs
No wrong ledger, delay or exit code was found. Both bugs are minutes of work where seconds would do.
README.md says that a run's time grows in step with its length, even through a long outage, unless
messages are also being lost while nothing can be committed. Neither case uses `--loss`.

1. **A leader that starves one station through a long outage takes quadratic time.**
   - Input: `favor --hold 24h --cut C 1s 3h --duration 3h`. The other three stations' orders are
     committed throughout.
   - Right: about 17s, which is twelve times a 15m run. The same outage takes 8s with the default
     `--hold`, and 4s with `stall --hold 24h`.
   - Seen: 172s of CPU. With 15m, 1h and 2h in place of both `3h`, it took 1.4s, 19s and 75s.
   - It's worse with a site of `link B C down from 1s` in place of the cut: 2.3s, 28s and 114s, so a
     day would take hours. It also shows with no outage: `favor --hold 24h --timeout 24h` took 1.8s
     for 15m, and 17s for 1h.
2. **A fork during a long outage does too.**
   - Input: `fork --cut B 1s 3h --duration 3h`.
   - Right: about 16s, which is twelve times a 15m run.
   - Seen: 52s and 1.6GB, where 15m took 1.3s and 1h took 8.4s. Cutting C off also took 52s.
     test/growth.sh tries that case, but only for 16m.

### For the owner to decide
Each of these was seen. They follow the written rules, but could hurt a user.

1. **One link down and one faulty follower stop every pump.** With `link B C down from 1s`, `frame`
   commits nothing after 2s, and leaves 337 of 414 orders. A is honest and reaches everyone, nobody
   is replaced, and the exit code is 0. `crash --faulty D` does the same, and so does `frame` with
   `link A B down from 1s`, where the table ends on a turnaround of 0.0ms. The orders are committed
   if the link comes back. README.md only warns that a down link shelters a faulty *leader*, which
   it does, even with a ceiling. Should replicas pass on votes, or should README.md warn of this?
2. **A run can end before a stall is judged.** With a site of `order 10s hilltop stop`,
   `stall --hold 60ms --ceiling 30ms` prints "A leads to the end", a turnaround of 0.0ms and no
   replacement. Add `--duration 11s`, and A is replaced at 10.120s. Likewise
   `honest --delay 100ms --ceiling 100ms` prints "B leads to the end. It takes three votes to remove
   a leader", and then four votes against B. Nothing says that they were still on their way.
3. **An order can be called late long before its deadline.** With `order 1s harbor stop` and
   `deadline harbor 5m`, `honest --cut A 0s 80s --cut B 0s 80s` gives up at 70s, says that the order
   "was never committed", and exits with 4. Add `--duration 30s`, and it takes 79s, is on time, and
   the exit code is 0. With no deadline, a run that commits nothing exits with 0, as
   `honest --delay 4s --ceiling 1ms` does.
4. **An ordinary order can go before another station's urgent one.** A batch of `intake start`,
   `hilltop start`, `hilltop stop urgent` and `harbor stop urgent` is committed with hilltop's start
   first, and harbor's stop third. This is NOTES.md's open question. Following the ticket to the
   letter would leave hilltop's pump running.
5. **A file whose lines end in a bare CR is ignored without a word, if it begins with a comment.**
   With `# a\rorder 1s harbor stop\rdeadline harbor 1ms\r`, `honest` runs random orders with no
   deadline. Only LF and CRLF were asked for.
