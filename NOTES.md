# Notes

## Open questions about the spec
- **When is a message "due"?** A timer never fires early and sending takes time, so a burst that began at the deadline would be late. A message is due a small margin before its deadline: 10 ms, unless `--margin` says otherwise.
- **Is the answer to a ring's own request a burst?** Taken as no, since the ring has just used its radio. It goes out at once, fits the ring's size limit and carries no waiting messages.
- **What if a message can't be held?** One that's too large for a ring's datagrams can't be split, and a full backlog can't be sent early. So that ring skips the message, and the publisher is told.
- **What happens to waiting messages at a shutdown?** They aren't due, so they aren't sent. The log says how many were dropped.
- **Who may use the broker?** The spec speaks of test rings and names no accounts, so anyone who can reach the port may do anything, and a sender's address is believed. It belongs on a trusted network.

## Rules that must always hold
1. No message is held past its subscription's limit.
2. Replacing a value never extends the original deadline.
3. My ring is woken only when something is due, and then it gets everything that's waiting.
4. Every datagram fits my ring's size limit and contains only whole messages.
5. A message that was accepted for my ring is sent once, in its topic's order, unless I asked for only the newest value and a newer one came, or I unsubscribed.
6. The wakeups that a report says I'd save are the ones that the broker would really have saved on that traffic.
