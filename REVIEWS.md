# Reviews

## 2027-01-07, at b394019
### What was tried
- 20,000 random sites, each with and without its urgent marks. They covered all six scenarios, with
  ties, bursts, loss, cuts, ceilings, deadlines, and links that change, go down and come back. None
  panicked or disagreed. Every order was committed once, as issued and in its station's sequence.
  The marks changed no delay, vote or exit code, and exit 4 always matched the late lines.
- One held order on each of 3,000 uneven networks, and README.md's two rooms on 60 seeds.
- Misplaced and misspelled marks, odd and huge times, CRLF, tabs, byte-order marks, an empty file,
  one cut short, and files reached by a link or a pipe.
- About 40 kinds of outage and fault, each timed at two lengths, and the slowest for up to 3h.

### Bugs
No wrong ledger, delay or exit code was found. Both bugs are minutes of work where seconds would do.
README.md says that a run's time grows in step with its length, even through a long outage, unless
messages are also being lost while nothing can be committed. Neither case uses `--loss`.

1. **A leader that starves one station through a long outage takes quadratic time.**
   - Input: `favor --hold 24h --cut C 1s 3h --duration 3h`. The other three stations' orders are
     committed throughout.
   - Right: about 17s, which is twelve times a 15m run. The same outage takes 8s with the default
     `--hold`, and 4s with `stall --hold 24h`.
   - Seen: 172s of CPU. With 15m, 1h and 2h in place of both `3h`, it took 1.4s, 19s and 75s.
   - It's worse with a site of `link B C down from 1s` in place of the cut: 2.3s, 28s and 114s, so a
     day would take hours. It also shows with no outage: `favor --hold 24h --timeout 24h` took 1.8s
     for 15m, and 17s for 1h.
2. **A fork during a long outage does too.**
   - Input: `fork --cut B 1s 3h --duration 3h`.
   - Right: about 16s, which is twelve times a 15m run.
   - Seen: 52s and 1.6GB, where 15m took 1.3s and 1h took 8.4s. Cutting C off also took 52s.
     test/growth.sh tries that case, but only for 16m.

### For the owner to decide
Each of these was seen. They follow the written rules, but could hurt a user.

1. **One link down and one faulty follower stop every pump.** With `link B C down from 1s`, `frame`
   commits nothing after 2s, and leaves 337 of 414 orders. A is honest and reaches everyone, nobody
   is replaced, and the exit code is 0. `crash --faulty D` does the same, and so does `frame` with
   `link A B down from 1s`, where the table ends on a turnaround of 0.0ms. The orders are committed
   if the link comes back. README.md only warns that a down link shelters a faulty *leader*, which
   it does, even with a ceiling. Should replicas pass on votes, or should README.md warn of this?
2. **A run can end before a stall is judged.** With a site of `order 10s hilltop stop`,
   `stall --hold 60ms --ceiling 30ms` prints "A leads to the end", a turnaround of 0.0ms and no
   replacement. Add `--duration 11s`, and A is replaced at 10.120s. Likewise
   `honest --delay 100ms --ceiling 100ms` prints "B leads to the end. It takes three votes to remove
   a leader", and then four votes against B. Nothing says that they were still on their way.
3. **An order can be called late long before its deadline.** With `order 1s harbor stop` and
   `deadline harbor 5m`, `honest --cut A 0s 80s --cut B 0s 80s` gives up at 70s, says that the order
   "was never committed", and exits with 4. Add `--duration 30s`, and it takes 79s, is on time, and
   the exit code is 0. With no deadline, a run that commits nothing exits with 0, as
   `honest --delay 4s --ceiling 1ms` does.
4. **An ordinary order can go before another station's urgent one.** A batch of `intake start`,
   `hilltop start`, `hilltop stop urgent` and `harbor stop urgent` is committed with hilltop's start
   first, and harbor's stop third. This is NOTES.md's open question. Following the ticket to the
   letter would leave hilltop's pump running.
5. **A file whose lines end in a bare CR is ignored without a word, if it begins with a comment.**
   With `# a\rorder 1s harbor stop\rdeadline harbor 1ms\r`, `honest` runs random orders with no
   deadline. Only LF and CRLF were asked for.

## 2027-01-07, at 89e4833
A second review, which looked where the one above didn't. The code hasn't changed, so that review's
findings still stand.

### What was tried
- 28 mixes of slow networks, low ceilings, short and long timeouts and loss, none with an outage.
  Each was timed at two lengths, and the suspects for up to 2h.
- Sites of 100,000 lines: a whole day of link readings and orders, a day of orders, and one burst.
- 2,000 steady, uneven networks, each also rearranged to be symmetric and to make A the nearest. An
  honest leader kept its place in both of those, even when framed. No fault or ceiling left an order
  uncommitted with measured limits.
- 3,000 sites whose links flap and then heal. Every order was committed, and no ceiling changed the
  run with only a timeout. The figures in 13,710 printed tables were worked out afresh, and the
  votes and the log were checked against each replacement.
- 3,000 runs with `--delay`, `--far` and `--cut`, each against a shuffled site that says the same.
  The output was identical.
- Zero, tiny, huge and malformed times in the options, extreme seeds, repeated options, a folder as
  the site, and a full or closed output.

### Bugs
No wrong ledger or delay was found, and no panic. The first two break README.md's promise that a
run's time grows in step with its length. Unlike those above, they need no outage and no long
`--hold`, and neither loses a message. Times are CPU time, where a plain `honest` hour takes 5.7s.

1. **A network that's too slow for the timeout takes quadratic time, with nobody faulty.**
   - Input: `honest --delay 1s --duration 2h`.
   - Right: about 22s, which is eight times a 15m run. With `--timeout 10s` it takes 17s.
   - Seen: 134s, where 15m took 2.7s and 1h took 33s.
   - `honest --delay 300ms --timeout 100ms`, from the ceiling's ticket, is worse: 3.7s for 15m and
     83s for 1h. A 2h run was stopped after four minutes.
   - So was `honest --delay 1s` with a day's site of 100,000 orders, 864ms apart. With
     `--timeout 10s`, that ends in 78s.
2. **A fork under a low ceiling does too, though every order is committed.**
   - Input: `fork --ceiling 15ms --duration 2h`.
   - Right: about 22s, which is eight times a 15m run. `honest` and `stall` take 13s with the same
     options, and replace about as many leaders.
   - Seen: 155s, where 15m took 2.7s and 1h took 40s. With `--ceiling 1ms`, 2h took 211s.
3. **A framer that leads doesn't follow the rules, and keeps a place that it should lose.** Minor.
   - Input: `frame --faulty A --from 0s --ceiling 5ms --cut C 0s 1h`.
   - Right: "At 0.119s, B replaces A", as with `honest` or `--from 1h`. Framing is a follower's
     fault, and NOTES.md says that a faulty replica follows the rules "whenever its fault doesn't
     fit its role". An honest leader votes against itself when the reports convict it.
   - Seen: "A leads to the end", with no replacement, where `honest` has 94. If no faulty leader is
     meant to help remove itself, then it's NOTES.md that's wrong.
4. **Help that can't be written exits with the wrong code.** Minor.
   - Input: `--help > /dev/full`.
   - Right: 3, which README.md gives for lost output, and which `honest > /dev/full` returns.
   - Seen: 101, with "The program couldn't write its standard output."

### For the owner to decide
1. **A second `--site` drops the first without a word.** With `deadline hilltop 1ms` in one file and
   `link A C 40ms` in another, `stall --site deadlines.txt --site links.txt` prints no late line and
   exits with 0. The other way round, it exits with 4. The first file needn't even exist. `--far`
   and `--cut` add up when they're repeated. Should a second site be refused?
2. **A silent replica's last report never lapses, so an old wait can help remove an honest leader.**
   `frame --cut B 3s 3.2s --cut B 3.4s 55s --cut C 50s 50.2s --duration 1m` removes A at 50.212s,
   partly on a wait that ended at B 47s earlier. If B is cut off from 3s to 55s with no break, A
   stays. Rule 2 holds, but NOTES.md suggests that waits at different times only add up under a
   ceiling. The table shows B's row as if it were current.
3. **A little loss during an outage makes a run slow.** This is the exception that README.md names.
   `crash --loss 5 --cut C 5s 30m --duration 30m` took 25s, and 2.6s without the loss. With 15m in
   place of both `30m` it took 4s, so an outage of a few hours would take many minutes.
