# Notes

## Open questions about the spec
- **When is a message "due"?** A timer never fires early and sending takes time, so a burst that began at the deadline would be late. A message is due a small margin before its deadline: 10 ms, unless `--margin` says otherwise.
- **What if more is due than can be sent in one margin?** Then messages are late, against rule 1, and the report counts it. That takes about 2,500 datagrams at the default margin, such as 10 messages at once for 256 small rings. The alternative is to begin earlier when there's more to send. That would cost wakeups, and make one ring's depend on the others' traffic, which a report doesn't replay.
- **How fast can a ring take a burst?** Datagrams aren't paced. A ring that didn't read until afterward got 256 of 1,000, and the broker can't tell. Pacing would need a rate for each ring, and would lengthen its bursts.
- **How much traffic is "recent"?** An hour or 5,000 messages, for all of a ring's topics together. So a busy topic can push the others out, and the report then says that it's cut short. The alternative is to keep the whole hour, which has no bound on memory.
- **Which subscription "costs the most"?** The one whose deadlines forced the most wakeups. Relaxing it saves nothing if another is due just after it. The alternative is the one whose relaxing would save the most, which names nothing when two cover for each other.
- **Is the answer to a ring's own request a burst?** Taken as no, since the ring has just used its radio. It goes out at once, fits the ring's size limit and carries no waiting messages.
- **What if a message can't be held?** One that's too large for a ring's datagrams can't be split, and a full backlog can't be sent early. So that ring skips the message, and the publisher is told.
- **What happens to waiting messages at a shutdown?** They aren't due, so they aren't sent, and nor is the rest of a burst that's under way. The log says how many were dropped.
- **Who may use the broker?** The spec speaks of test rings and names no accounts, so anyone who can reach the port may do anything, and a sender's address is believed. It belongs on a trusted network.

## Rules that must always hold
1. No message is held past its subscription's limit.
2. Replacing a value never extends the original deadline.
3. My ring is woken only when something is due, and then it gets everything that's waiting.
4. Every datagram fits my ring's size limit and contains only whole messages.
5. A message that was accepted for my ring is sent once, in its topic's order, unless I asked for only the newest value and a newer one came, or I unsubscribed.
6. The wakeups that a report says I'd save are the ones that the broker would really have saved on the replayed traffic.
7. A report tells me whenever its replay has lost messages of the last hour for lack of room.
8. Such a report blames only a subscription that really woke my ring, and no other woke it more often since my subscriptions last changed.

## Other rules
- A message's wait is counted from when the broker reads it.
- A limit that's no longer than the margin sends each message at once.
- A shorter limit applies to messages that are already waiting, and a longer one doesn't. If that puts a deadline in the past, the burst goes at once and counts as late.
- After a change from `all` to `latest`, the next value replaces everything that's waiting on the topic.
- A skipped message replaces nothing, so a `latest` subscriber still gets the last value that fit.
- A new subscriber gets only what's published afterward.
- `ring` with a known name moves that ring to the sender's address, with its subscriptions and waiting messages. Its size limit can't change until it's forgotten, and an address holds one ring.
- A ring never expires, since a keepalive would cost battery.
- Every request but `pub` is safe to repeat. A repeated `pub` is a second message.
- A request may end with CR LF, but a CR at the end of a value is part of the value.
- A datagram that doesn't begin with a command gets no reply.
- A burst is late if any of its messages leaves at least 1 ms after its own deadline.
- A message that comes during a burst waits for the next one, unless it replaces a value that's still to go, or something is due for that ring before the burst ends. Then it's part of the same burst.
- A message takes up room in its backlog until it's sent, even once its burst has begun.
- A report describes the moment when its request was read. It's dropped if the address that asked has become a ring's by the time it's written.
- A replay includes messages that were skipped for lack of room, but not those that were too large, or those of a subscription that has ended.
- A replay takes timers to be exact and sending to take no time, and lets a message that comes just as a burst is due join it. So a report can be off by a wakeup, or miss a `*`, for each message that comes as a real burst begins or while it's being sent.
- If two messages are due at the same moment, a replay charges the wakeup to the one that came first. Subscriptions that cost the same are listed by name.
