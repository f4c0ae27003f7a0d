# Notes

## Open questions about the spec
- **When is a message "due"?** A timer never fires early and sending takes time, so a burst that began at the deadline would be late. A message is due a small margin before its deadline: 10 ms, unless `--margin` says otherwise.
- **Is the answer to a ring's own request a burst?** Taken as no, since the ring has just used its radio. It goes out at once, fits the ring's size limit and carries no waiting messages.
- **What if a message can't be held?** One that's too large for a ring's datagrams can't be split, and a full backlog can't be sent early. So that ring skips the message, and the publisher is told.
- **What happens to waiting messages at a shutdown?** They aren't due, so they aren't sent. The log says how many were dropped.
- **Who may use the broker?** The spec speaks of test rings and names no accounts, so anyone who can reach the port may do anything, and a sender's address is believed. It belongs on a trusted network.

## Rules that must always hold
1. No message is held past its subscription's limit.
2. Replacing a value never extends the original deadline.
3. My ring is woken only when something is due, and then it gets everything that's waiting.
4. Every datagram fits my ring's size limit and contains only whole messages.
5. A message that was accepted for my ring is sent once, in its topic's order, unless I asked for only the newest value and a newer one came, or I unsubscribed.
6. The wakeups that a report says I'd save are the ones that the broker would really have saved on that traffic.

## Other rules
- A message's wait is counted from when the broker reads it.
- A limit that's no longer than the margin sends each message at once.
- A shorter limit applies to messages that are already waiting, and a longer one doesn't. If that puts a deadline in the past, the burst goes at once and counts as late.
- After a change from `all` to `latest`, the next value replaces everything that's waiting on the topic.
- A skipped message replaces nothing, so a `latest` subscriber still gets the last value that fit.
- A new subscriber gets only what's published afterward.
- `ring` with a known name moves that ring to the sender's address, with its subscriptions and waiting messages. Its size limit can't change until it's forgotten, and an address holds one ring.
- A ring never expires, since a keepalive would cost battery.
- Every request but `pub` is safe to repeat. A repeated `pub` is a second message.
- A request may end with CR LF, but a CR at the end of a value is part of the value.
- A datagram that doesn't begin with a command gets no reply.
- A burst is late if its last datagram leaves at least 1 ms after its earliest deadline.
- A report describes the moment when its request was read. It's dropped if the address that asked has become a ring's by the time it's written.
- A replay includes messages that were skipped for lack of room, but not those that were too large, or those of a subscription that has ended.
- A replay takes timers to be exact, and lets a message that comes just as a burst is due join it. A real burst may leave a moment later or miss that message, so a report can be off by a wakeup for each such near tie.
- If two messages are due at the same moment, the wakeup is charged to the one that came first. Subscriptions that cost the same are listed by name.
