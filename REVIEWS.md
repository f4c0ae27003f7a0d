# Reviews

## 2027-01-09, of e816cb0

One bug was found. Everything below was seen in the built broker, on loopback with 4 CPUs and the default margin of 10 ms.

### Bug: short messages that can wait make an urgent one late

**Input.**
1. Each of 256 rings sends `ring rN 1472`, `sub call 200 all`, and `sub tK 600000 all` for K from 0 to 30.
2. A publisher sends `pub t0 1` to `pub t30 1`, ten times over, waiting for each reply. Each ring now has 310 short messages that can wait ten minutes.
3. It sends one `pub call 1`. A second later, it asks for each ring's report.

**Right answer.** Every ring gets the call within 200 ms, and every report says `0 late`. That's rule 1, and README.md says that "a long burst doesn't hold up an urgent message, even with every backlog full". The exception for load doesn't apply: just one message is due for each ring, which is 256 datagrams, and NOTES.md allows about 2,500.

**What it did.** On five fresh brokers, the call was late for 106, 128, 105, 27 and 122 of the rings. By the kernel's timestamp, it reached the last ring after 202 to 213 ms, and that ring's report said, for example, `bursts: 1 in all, 1 late (by up to 10ms), 0 failed`.

It isn't the machine stalling. The last ring had the call after 192 to 194 ms, with none late in five runs each, when step 2 was left out, when the size limit was 20, and when step 2 published one 40-byte value on each topic. With 20 slow topics of 15 messages each, three runs of five had late rings.

### For the owner to decide

These follow from what README.md or NOTES.md says, so they aren't counted as bugs, but each could hurt a user.

1. **Asking for many reports delays a message, and no report shows it.** 255 rings each have 5,000 messages of history, and another has `sub call 20 all`. A developer asks about 200 of them at once, and `pub call 1` is sent next. The call arrived after 70 to 98 ms (12 ms with empty histories), and its ring's report said `0 late`. With longer topic names it took up to 113 ms, or 230 ms on one CPU, and plans did much the same. Rule 11 holds here only because a wait is counted from when the broker reads the message. Should time spent behind other people's questions count?
2. **Numbering can cost a ring messages, and the numbers don't show it.** After `ring a 20` and `sub temp 100 latest`, the ring gets `temp 36.6,36.7,ok`. After `number on`, `pub temp 39.9,40.1,hi` gets `+pub 0 1`. The ring got `#001 / temp 36.6` and `#002 / temp 36.5`, the values from before and after, with no gap. Only the publisher is told. This is the first open question in NOTES.md.
3. **A report or a plan after `number on` counts messages that the ring can no longer get.** With three of those long values in the history, the report still named `temp` as costliest, and `plan a 0` advised `sub temp 400 latest` to save 2 wakeups. This is the second open question.
4. **A report doesn't show that a backlog is overflowing now.** With `sub log 86400000 all` and 1,100 publications, the last 100 were skipped. The report had `1,100 messages` and no `*`, since a `*` only marks longer limits and there's none past a day.
5. **A restart leaves every ring unsubscribed, and it isn't told.** 1,000 accepted messages were dropped, and the next `pub` got `+pub 0 0`. A ring that only listens can't tell that from a quiet topic.
6. **Anyone can take over or remove a ring.** A stranger's `ring a 20` got that ring's next message, and the old address heard nothing. `forget a` works from any address.
7. **Bursts aren't paced or begun early.** A ring that didn't read got 256 of 1,000 datagrams, with `0 failed`, and the numbers showed it at its next burst. 30 messages published together for 256 rings of 20 bytes were up to 9 ms late, which the report admitted.

### What else was tried, and was right

- The edges of each request: empty and largest datagrams, CR LF, NUL and non-UTF-8 bytes, huge and signed numbers, values and topics that look like a number line or a command, and messages that just fit or just miss beside a number.
- 60,000 random steps for six rings on a real clock, with moves, changed limits, numbering turned on and off, and reports, tries and plans in flight. Every datagram's size and number, each topic's order and the counts in `+pub` were checked, and every question was answered.
- Calls with limits of 0 and 12 ms while the largest reports and plans were written, three at a time, on four CPUs and on one. No report counted one as late.
- A ring whose socket has closed beside a live one, a second broker on the same port, and IPv6.

A full send buffer wasn't tried, since loopback doesn't fill one.
