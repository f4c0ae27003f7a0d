# Reviews

## 2027-01-09, of e816cb0

One bug was found. Everything below was seen in the built broker, on loopback with 4 CPUs and the default margin of 10 ms.

### Bug: short messages that can wait make an urgent one late

**Input.**
1. Each of 256 rings sends `ring rN 1472`, `sub call 200 all`, and `sub tK 600000 all` for K from 0 to 30.
2. A publisher sends `pub t0 1` to `pub t30 1`, ten times over, waiting for each reply. Each ring now has 310 short messages that can wait ten minutes.
3. It sends one `pub call 1`. A second later, it asks for each ring's report.

**Right answer.** Every ring gets the call within 200 ms, and every report says `0 late`. That's rule 1, and README.md says that "a long burst doesn't hold up an urgent message, even with every backlog full". The exception for load doesn't apply: just one message is due for each ring, which is 256 datagrams, and NOTES.md allows about 2,500.

**What it did.** On five fresh brokers, the call was late for 106, 128, 105, 27 and 122 of the rings. By the kernel's timestamp, it reached the last ring after 202 to 213 ms, and that ring's report said, for example, `bursts: 1 in all, 1 late (by up to 10ms), 0 failed`.

It isn't the machine stalling. The last ring had the call after 192 to 194 ms, with none late in five runs each, when step 2 was left out, when the size limit was 20, and when step 2 published one 40-byte value on each topic. With 20 slow topics of 15 messages each, three runs of five had late rings.

### For the owner to decide

These follow from what README.md or NOTES.md says, so they aren't counted as bugs, but each could hurt a user.

1. **Asking for many reports delays a message, and no report shows it.** 255 rings each have 5,000 messages of history, and another has `sub call 20 all`. A developer asks about 200 of them at once, and `pub call 1` is sent next. The call arrived after 70 to 98 ms (12 ms with empty histories), and its ring's report said `0 late`. With longer topic names it took up to 113 ms, or 230 ms on one CPU, and plans did much the same. Rule 11 holds here only because a wait is counted from when the broker reads the message. Should time spent behind other people's questions count?
2. **Numbering can cost a ring messages, and the numbers don't show it.** After `ring a 20` and `sub temp 100 latest`, the ring gets `temp 36.6,36.7,ok`. After `number on`, `pub temp 39.9,40.1,hi` gets `+pub 0 1`. The ring got `#001 / temp 36.6` and `#002 / temp 36.5`, the values from before and after, with no gap. Only the publisher is told. This is the first open question in NOTES.md.
3. **A report or a plan after `number on` counts messages that the ring can no longer get.** With three of those long values in the history, the report still named `temp` as costliest, and `plan a 0` advised `sub temp 400 latest` to save 2 wakeups. This is the second open question.
4. **A report doesn't show that a backlog is overflowing now.** With `sub log 86400000 all` and 1,100 publications, the last 100 were skipped. The report had `1,100 messages` and no `*`, since a `*` only marks longer limits and there's none past a day.
5. **A restart leaves every ring unsubscribed, and it isn't told.** 1,000 accepted messages were dropped, and the next `pub` got `+pub 0 0`. A ring that only listens can't tell that from a quiet topic.
6. **Anyone can take over or remove a ring.** A stranger's `ring a 20` got that ring's next message, and the old address heard nothing. `forget a` works from any address.
7. **Bursts aren't paced or begun early.** A ring that didn't read got 256 of 1,000 datagrams, with `0 failed`, and the numbers showed it at its next burst. 30 messages published together for 256 rings of 20 bytes were up to 9 ms late, which the report admitted.

### What else was tried, and was right

- The edges of each request: empty and largest datagrams, CR LF, NUL and non-UTF-8 bytes, huge and signed numbers, values and topics that look like a number line or a command, and messages that just fit or just miss beside a number.
- 60,000 random steps for six rings on a real clock, with moves, changed limits, numbering turned on and off, and reports, tries and plans in flight. Every datagram's size and number, each topic's order and the counts in `+pub` were checked, and every question was answered.
- Calls with limits of 0 and 12 ms while the largest reports and plans were written, three at a time, on four CPUs and on one. No report counted one as late.
- A ring whose socket has closed beside a live one, a second broker on the same port, and IPv6.

A full send buffer wasn't tried, since loopback doesn't fill one.

## 2027-01-09, a second review, of 58612ff

Two more bugs were found. The code is the same as in the review above, whose bug still stands. Except where it says otherwise, everything below was seen in the built broker, on loopback with 4 CPUs.

Both bugs begin with **this flurry**:
1. Start the broker with `--margin 500ms`, since README.md advises a wider margin for flurries.
2. Each of 255 rings sends `ring rN 20` and `sub log 2000 all`.
3. A publisher sends `pub log 0000000000` to `pub log 0000000299`, waiting for each reply, which is `+pub 255 0`. That takes about 50 ms.

The bursts begin 1.5 s after the first publication, and take about 300 ms. That's within the margin: left alone, all 76,500 messages arrive, and none of those rings is late.

### Bug 1: a long burst holds up an urgent message, and the report says it was on time

**Input.** Before step 3, one more ring sends `ring u 20` and `sub call 100 all`. At 1.51 s after the first publication, the publisher sends `pub call 1`.

**Right answer.** `u` gets the call within 100 ms. README.md says that "a long burst doesn't hold up an urgent message", and its exceptions don't apply: the machine didn't stall, and what was due could be sent in one margin. The logs had 490 ms left, and so had time to spare. NOTES.md counts a wait from when the broker reads the message, but here the broker read nothing while it sent messages with later deadlines. No owner would call that on time.

**What it did.** On five fresh brokers, the call arrived after 265, 251, 348, 269 and 273 ms, by the kernel's timestamp. Each time, `report u` said `bursts: 1 in all, 0 late, 0 failed`.

It took under 1 ms with no logs, and also when the same 76,500 messages were being sent as riders (a limit of 60000, and a burst begun by another topic). With other settings, `u`'s report still said `0 late`:

| Margin | Logs | The call's limit | It arrived after | Log rings that were late |
|-|-|-|-|-|
| 50 ms | 30 | 20 ms | 30 to 37 ms | none |
| 100 ms | 60 | 20 ms | 59 to 72 ms | none |
| 500 ms | 1,000, 0.7 ms apart | 1,000 ms | 1,298 to 1,547 ms | none |
| 10 ms, the default | 1,000 | 20 ms | 801 to 1,105 ms | all |

The last row is an overload, but NOTES.md says that the report then counts what's late, and `u`'s didn't.

### Bug 2: a shutdown drops accepted messages, and logs that it dropped none

**Input.** The flurry, and then SIGTERM at 1.55 s after the first publication. Each ring's socket has a receive buffer of 4 MiB, so that it loses nothing.

**Right answer.** The log gives the number of messages that never left. NOTES.md says: "A shutdown sends neither waiting messages nor the rest of a burst that's under way. The log says how many were dropped."

**What it did.** On five fresh brokers, 66,217, 64,841, 65,021, 65,802 and 64,803 of the 76,500 messages never arrived. Each time, the broker logged `stopping with 0 unsent messages` and exited with 0. The default margin gave the same in five runs of five, with the signal 50 ms after the bursts began.

- With SIGTERM before the bursts, the count was right: 76,500. During a burst of riders, it was one too low in four runs of five.
- With 32 rings and 1,000 logs, it was wrong but plausible, such as 3,039 when 17,347 were missing.
- With 256 rings that had 31 full backlogs falling due, nearly 8 million messages were dropped and it logged 0. That shutdown took 10 s, and printed two warnings from the runtime, beginning with `A task keeps trying to wait, long after it was canceled`.

### For the owner to decide

These follow from what README.md or NOTES.md says, or depend on the machine, so they aren't counted as bugs.

1. **A report can advise a limit that will lose messages, with no `*`.** A topic had a message every 3.8 s for 65 minutes. For a ring with `sub log 60000 all`, the report said `59 at 24h`, and neither it nor `try` warned. A second ring that really had that limit skipped every message after the 1,000th, and would go on doing so until its burst a day later. A replay has one hour, so a `*` can't show a backlog that takes longer to fill.
2. **A burst can pause for long enough to wake a ring twice.** A ring's burst of 3,001 datagrams began 5 ms before those of the flurry. It stopped partway for 252 to 290 ms, and went on though nothing was due for that ring. Its report counted one burst. How long a pause makes a second wakeup under rule 3?
3. **A device that inherits a dead ring's address becomes that ring.** A new socket on the same address and port got `-address in use` for `ring new 20`. It then got the old ring's message of 33 bytes, and its `unsub` ended the old ring's subscription. Rings never expire, and no request tells it which name to `forget`.
4. **A plan from a short replay can miss its rate on the very same traffic.** After 22 messages at 10 a second on `sub hr 200 latest`, `plan a 1800` gave `sub hr 1100 latest`. The traffic went on unchanged, and woke the ring 36 times in 40 s, or about 3,200 times an hour. The budget's "1 +" counts for much when S is small.
5. **One publication can take longer than the default margin.** With 255 rings and at least 27 full backlogs each, a topic's 513th waiting message was published 2 ms before another ring's 200 ms call was due. The call arrived after 199 to 205 ms, and 14 of 20 were counted late. With the 501st message, or with few backlogs, it arrived by 195 ms. On this machine, any program's new memory is four times slower past about 1 GB, so it may not happen elsewhere.
6. **A limit of 0 can't be kept for many rings.** One `pub call 1` to 256 rings with `sub call 0 all` was late for 92 of them, by 1 ms. That's far below the 2,500 datagrams that NOTES.md allows, but a limit within the margin doesn't get the whole margin.
7. **A full send buffer costs up to 10 s for each datagram that's due, and not just once.** This was in a simulation, with a socket that held each of one ring's six datagrams for 10 s and then refused it. Another ring's 20 ms call arrived after 60 s, and its report said `0 late`.

### What else was tried, and was right

- Limits from 1 s to an hour on a real clock, at a lowered priority. Each message came 5 to 10 ms before its deadline. After 65 minutes, the replay had just the last hour.
- Real bursts against the replay, for steady traffic of 50 to 1,000 messages a second. They were within two wakeups for limits of 50 ms or more. At 1,000 a second, the replay was 7% high for 20 ms and 35% high for 11 ms, which NOTES.md's rule about exact timers allows.
- Every backlog filled and emptied five times, with messages of 20 to 1,472 bytes. Memory never passed 1.1 GB.
- Margins of 0, 1 µs and 24 h, and ones that are refused. Odd limits in a report's table, negative savings, and requests of 65,000 spaces or digits.
- SIGINT, and SIGTERM with 256 plans asked for. Both stopped the broker promptly.
- 2,000 publications a second during the flurry, all of which arrived. Under a flood from two processes, some publications were lost and the broker stayed up.

Listening on every interface wasn't tried, since this review kept to loopback.
