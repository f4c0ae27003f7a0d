# Notes

## Open questions about the spec
None.

## Rules that must always hold
A question is a report, a try or a plan.

1. No message is held past its subscription's limit.
2. Replacing a value never extends the original deadline.
3. My ring is woken only when something is due, and then it gets everything that's waiting.
4. Every datagram fits my ring's size limit and contains only whole messages.
5. A message that was accepted for my ring is sent once, in its topic's order, unless I asked for only the newest value and a newer one came, or I unsubscribed.
6. My message isn't made late by messages that could wait, or by anyone's questions.
7. Asking a question changes nothing.
8. The wakeups and savings in an answer are the ones that the broker would really have had under those limits, on the replayed traffic.
9. An answer tells me whenever its replay has lost messages of the last hour for lack of room. Such a report blames only a subscription that really woke my ring, and no other woke it more often since my subscriptions last changed.
10. A plan meets my budget whenever my caps allow, never relaxes a subscription beyond its cap, and would miss its goal if any one subscription had a shorter choice.
11. While numbering stays on, each datagram of my ring's bursts has the next number, so a gap means that one was lost.
12. Numbering never costs my ring a wakeup.
13. When the broker stops, its log gives exactly how many messages it dropped.

## Other rules

### Requests
- A request may end with CR LF, but a CR at the end of a value is part of the value.
- A datagram that doesn't begin with a command gets no reply.
- Every request but `pub` is safe to repeat. A repeated `pub` is a second message.
- The reply to a ring's own request isn't a burst. It goes out at once and carries no waiting messages.
- `ring` with a known name moves that ring to the sender's address, with its subscriptions and waiting messages. Its size limit can't change until it's forgotten, and an address holds one ring.

### Waiting messages
- A new subscriber gets only what's published afterward.
- A shorter limit applies to messages that are already waiting, and a longer one doesn't. If that puts a deadline in the past, the burst goes at once and counts as late.
- After a change from `all` to `latest`, the next value replaces everything that's waiting on the topic.
- A skipped message replaces nothing, so a `latest` subscriber still gets the last value that fit.
- A message takes up room in its backlog until it's sent, even once its burst has begun.

### Bursts
- A limit that's no longer than the margin makes each message due at once. It has a burst of its own, unless the next one is read while the broker is still sending what's due.
- A message that comes during a burst waits for the next one, unless it replaces a value that's still to go, or something is due for that ring before the burst ends. Then it's part of the same burst.
- If filling a datagram for each ring that's due might make one of them late, the broker hurries. A datagram that has 8 messages then takes no more that can wait over 3 ms longer than its first, and the rest follow in the same burst.
- When nothing is due, the broker goes round the rings whose bursts are under way, with a datagram for each.
- However much is due, the broker looks for a request about every 2 ms. Requests get up to half the time, but a flood gets about a twentieth if what's due has no time to spare.
- A burst is late if any of its messages leaves at least 1 ms after its own deadline.
- A shutdown sends neither waiting messages nor the rest of a burst that's under way. Its log counts each of those once for each ring, and leaves out any that the system had already refused to send.

### Questions
- An answer describes the moment when its question was read. It's dropped if the address that asked has become a ring's by the time it's written.
- With only one CPU, the broker rests after each answer for four times as long as it took.
- A replay includes messages that were skipped for lack of room, but not those that were too large when they came, or those of a subscription that has ended.
- A replay takes timers to be exact and sending to take no time, and lets a message that comes just as a burst is due join it. So an answer can be off by a wakeup, or miss a `*`, for each message that comes while a real burst is due or being sent.
- If two messages are due at the same moment, a replay charges the wakeup to the one that came first. Subscriptions that cost the same are listed by name.
- The seconds in `replayed:` run from the replay's first message to its last, so quiet time before or after those adds nothing to a plan's budget.
- A burst that the system refused to send counts as a real burst.
- A burst that's under way when the ring's subscriptions change isn't among the real bursts that are counted from then on.
- The number after `saves` has commas, and the savings in a report's table don't.
