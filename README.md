# Fewest Radio Wakeups

This is a message broker that saves a smart ring's battery. A **ring** is a small wearable device, or a program that stands in for one, which receives messages over UDP. Its radio sleeps between messages, and each **wakeup** costs far more battery than the few bytes that it then receives.

So the broker wakes each ring as seldom as it can. A ring subscribes to topics, and gives each a **limit** on how long its messages may wait. The broker holds them until one can wait no longer, and then sends everything that's waiting in one **burst**. It can also tell a developer which subscription costs the most wakeups, and how many a longer limit would save.

## Run it

Build and start the broker:

    stet build
    tmp/main --listen 127.0.0.1:9000

It prints its address, as in `listening on 127.0.0.1:9000`, and runs until you press Ctrl-C. It keeps everything in memory. Anyone who can reach the port may do anything, and a sender's address is believed, so use it on a trusted network.

Then paste this into bash in another terminal. The ring `ann` takes datagrams of up to 20 bytes. It wants the newest pulse within 200 ms, and every step count within 30 s.

```bash
exec 3<>/dev/udp/127.0.0.1/9000  # a ring
exec 4<>/dev/udp/127.0.0.1/9000  # a publisher and developer
echo 'ring ann 20' >&3
echo 'sub pulse 200 latest' >&3
echo 'sub steps 30000 all' >&3
for n in 1 2 3; do
  echo "pub steps $n" >&4; echo "pub pulse 6$n" >&4; echo "pub pulse 7$n" >&4; sleep 0.3
done
echo 'report ann' >&4
timeout 0.5 cat <&3; timeout 0.5 cat <&4 | grep -v '^+pub'
```

Nine messages wake the ring only three times. Each burst has the newest pulse, and the steps ride along. The report shows that `pulse` caused all three wakeups, and that a limit of 1 s would have saved two.

```
+ring
+sub
+sub
pulse 71
steps 1
pulse 72
steps 2
pulse 73
steps 3
+report ann 6
bursts: 3 in all, 0 late, 0 failed
replayed: 9 messages over 0s, 3 wakeups
costliest: pulse
topic  limit  keep    messages  wakeups  would save
pulse  200ms  latest         6        3  2 at 1s, 2 at 10s, 2 at 24h
steps    30s  all            3        0  0 at 1m, 0 at 5m, 0 at 24h
```

## The protocol

Each request is one datagram with one line, whose newline is optional.

| Request | What it does | Reply |
|-|-|-|
| `ring NAME BYTES` | Makes the sender's address that of ring NAME, whose datagrams may have 20 to 1472 bytes | `+ring` |
| `sub TOPIC MS all` | Subscribes the sender's ring, or changes its terms. A message may wait MS milliseconds, from 0 to a day | `+sub` |
| `sub TOPIC MS latest` | The same, but a new value replaces what's waiting | `+sub` |
| `unsub TOPIC` | Ends a subscription, and drops what's waiting on it | `+unsub` |
| `number on`, `number off` | Says whether the datagrams of the sender's bursts begin with a number | `+number` |
| `pub TOPIC VALUE` | Publishes a value, which is any bytes but a newline, and may be left out | `+pub ACCEPTED SKIPPED` |
| `report NAME` | Reports on a ring, to any address that isn't a ring's | `+report NAME N`, and N more lines |
| `try NAME TOPIC MS [TOPIC MS ...]` | Replays the ring's traffic with all those limits together | `+try NAME N`, and N more lines |
| `plan NAME RATE [TOPIC MS ...]` | Plans its limits for RATE wakeups an hour, from 0 to 3600000. Each pair is a cap | `+plan NAME N`, and N more lines |
| `forget NAME` | Removes a ring | `+forget` |

A name or topic has 1 to 32 letters, digits and `_ . / -`, and doesn't begin with `-`. A refusal begins with `-`, as in `-not a ring`. A burst's datagrams hold whole `TOPIC VALUE` lines, with the most urgent message first. Nothing is acknowledged or sent again, since that would cost wakeups.

`+pub` counts the subscribed rings that accepted the message and those that skipped it. A ring skips a line that's longer than its size limit, or one that would take a subscription's waiting messages, its **backlog**, past 1,000 messages or 64 KiB.

A report, a try or a plan is a **question**. Questions are answered one at a time and in order, so the replies to later requests may come first. While 256 are pending, another gets `-busy`. A question's refusal is the first that applies of `-bad request` (also for a topic that's given twice), `-not for rings`, `-busy`, `-no such ring` and `-no such topic`.

[NOTES.md](NOTES.md) has the finer points, such as what a change of limit does to messages that are already waiting.

## Being on time

A message's deadline is its limit after the broker reads it. Sending takes time, so the message is **due**, and its burst begins, one **margin** before that deadline. What's due goes first, in order of deadline across all the rings, and the broker goes on reading requests while it sends.

A message can still be late in these cases:

- More falls due within one margin than can be sent in it. A burst doesn't begin earlier under load.
- Its limit is shorter than the margin, which leaves less time for sending, and many rings need it at once.
- The machine stalls. With only one CPU, answering a question can also delay a message by several milliseconds.
- The socket's send buffer is full, which can cost 10 s for each datagram. All rings share one socket, and nothing else is sent or read meanwhile.
- A flood of requests delays or loses it before the broker reads it.

A ring's report counts its late bursts, but can't show a delay before a message was read.

**To choose a margin,** count the datagrams that can fall due together, and allow time to send them with some to spare. Our test machine sends about 250 in a millisecond, so the default of 10 ms covers about 2,500. With 256 rings of 20 bytes, 8 messages that were published together were on time, and 30 were up to 22 ms late. For those, pass `--margin 50ms`. A margin may be from 0 to 24 hours, but a wider one leaves less time to gather messages.

## Noticing lost datagrams

After `number on`, each datagram of a ring's bursts begins with a line of `#` and three digits. With a fresh broker and the two sockets above:

```bash
echo 'ring cy 20' >&3
echo 'sub log 100 all' >&3
echo 'number on' >&3
for n in 1 2 3; do echo "pub log $n" >&4; done
timeout 0.5 cat <&3
```

The ring is woken once, and its burst takes two datagrams:

```
+ring
+sub
+number
#001
log 1
log 2
#002
log 3
```

Each ring has its own count, which begins at `#001`, goes on from one burst to the next, and follows `#999` with `#000`. So a gap means that a datagram was lost, on the way or because the system refused to send it. **A loss shows only when a later datagram arrives, and 1,000 lost in a row don't show.**

Numbering is off for a new ring, and a change applies from its next datagram. Repeating `number on` changes nothing, but turning it off and on begins again at `#001`. A ring that moves keeps its setting and its count, and one that's forgotten loses both. Replies have no number.

A number takes 5 bytes of the size limit, so a message that leaves no room for one is skipped. If such a message is already waiting, `number on` gets `-message too large`, and the ring can ask again after its next burst. The refusals `-bad request` and `-not a ring` come before that one.

## Reading a report

A report's `bursts` line says what really happened. The rest comes from a **replay** of the ring's last hour, or its last 5,000 messages, under its present subscriptions.

`wakeups` counts those that a subscription's deadlines forced, and the costliest has the most, even if relaxing it alone would save nothing. `would save` tries longer limits on that subscription alone: twice as long (at least 1 s), ten times (at least 10 s) and a day. A `*` marks a limit at which a backlog would fill up.

A busy topic can fill the replay, and push out the messages that woke the ring. If it has pushed out one from the last hour, of a subscription that hasn't ended since, the replay is **cut short**. The table still describes only what was replayed, but the costliest is then the subscription that really began the most bursts:

```
+report ann 7
bursts: 30 in all, 0 late, 0 failed
replayed: 5,000 messages over 0s, 1 wakeup
cut short: older messages of the last hour were left out
costliest: call (real bursts: 30 of 30)
topic   limit  keep    messages  wakeups  would save
motion     1h  latest      5000        1  0 at 2h, 0 at 10h, 0 at 24h
call       0s  all            0        0  0 at 1s, 0 at 10s, 0 at 24h
```

A burst counts for the topic of its first message, and a tie goes to the first by name. The counts begin again when a subscription is added, changed or ended, but not after a repeated `sub` or a move. If no burst has been counted, there's no `costliest:` line.

## Trying and planning limits

A report relaxes one subscription at a time, which saves nothing if another wakes the ring just as often. `try` replays the traffic with up to 32 limits changed together, longer or shorter. `plan` finds the limits for a budget of wakeups, and takes up to 32 caps. With a fresh broker and the two sockets above:

```bash
echo 'ring bo 64' >&3
echo 'sub hr 200 latest' >&3
echo 'sub spo2 250 latest' >&3
echo 'sub call 0 all' >&3
for n in 1 2 3 4 5 6; do echo "pub hr 6$n" >&4; echo "pub spo2 9$n" >&4; sleep 1; done
echo 'try bo hr 2500' >&4
echo 'plan bo 1800 call 0' >&4  # 1,800 wakeups an hour, and leave calls alone
timeout 0.5 cat <&4 | grep -v '^+pub' | tee plan.txt
```

```
+try bo 2
replayed: 12 messages over 5s, 6 wakeups
tried: 6 wakeups, saves 0
+plan bo 5
replayed: 12 messages over 5s, 6 wakeups
budget: 3 wakeups
planned: 3 wakeups, saves 3
sub hr 1100 latest
sub spo2 1100 latest
```

Asking changes nothing. To use the plan, have the ring send each `sub` line, in a datagram of its own:

```bash
grep '^sub ' plan.txt | while read -r line; do echo "$line" >&3; done
echo 'report bo' >&4
timeout 0.5 cat <&4 | grep '^replayed'  # replayed: 12 messages over 5s, 3 wakeups
```

**A plan only fits the traffic that was replayed, and other traffic may exceed its budget.** Its limits have nothing to spare, so plan on typical traffic, and check a report afterward.

The budget is 1 + RATE × S / 3600, rounded down, where S is the seconds in `replayed:`. A subscription's choices are its present limit, and each longer multiple of 100 ms within its cap. That's a day unless you give one, and a cap of 0 leaves it as it is. The goal is the budget. If even the longest choices miss that, the `budget:` line ends with `out of reach`, and the goal is the wakeups that they give.

1. The plan takes the lowest level, a multiple of 100 ms, that meets the goal when each subscription has its longest choice within that level, or else its present limit.
2. It then gives each subscription its shortest choice that still meets the goal, taking the shortest present limit first, and ties by name.

Either answer has a report's `cut short:` line if that applies. It ends with `* a backlog would fill up, and the ring would miss messages` if that would happen under its limits, which doesn't alter a plan.

## Limits

- The broker takes 256 rings, with 32 subscriptions each, and uses about 1.1 GB if all their backlogs are full.
- A restart forgets every ring, and tells none.
- A ring never expires, since a keepalive would cost battery. So a dead one keeps its address until it's forgotten.
- Datagrams aren't paced, so a ring that reads slowly may lose some of a burst, and the broker can't tell.
- A burst may pause for other rings' due messages, and still counts as one.
- Only the publisher learns of a skipped message, since it leaves no gap in the numbers. After `number on`, a replay still has earlier messages that would no longer fit.
- A `*` goes by the replayed messages alone. A limit that's longer than the replay, such as 24h, may fill a backlog with no `*`.
- A plan from a few seconds of traffic can miss its rate, even if that traffic goes on unchanged.
- With port 0, the system chooses the port, and the first line gives it. The socket then has only the system's default room for unread requests, which on Linux is about 250.

## What's proved

`stet prove` checks these for every input. **None of them says that a message leaves on time,** since they're about deadlines and order, and not about how long anything takes.

- **Deadlines.** Each message's deadline is within its subscription's limit. No request makes a deadline later, and a new value takes over that of the oldest one it replaces.
- **Order.** While anything is due, the next datagram begins with the most urgent message of any ring. The broker doesn't ask to sleep during a burst, or past the time when a message is due. Before each request, it sends what's due until its turn at sending is over, and it begins no datagram more than 2 ms into a turn.
- **Wakeups.** A burst begins only when its ring has something due, and takes in all that's waiting for that ring. Later messages join it only when something is due or they replace a value.
- **Datagrams.** Each datagram of a burst fits the ring's size limit, and holds only whole messages after any number. It's as full as their order allows, unless another ring has something due and the rest can wait. Every reply fits the smallest size limit, and a question's answer is never sent to a ring.
- **Delivery.** Every subscribed ring accepts a message that fits its datagrams and its backlog. The message then waits until it's put in a datagram, in its topic's order, unless the ring is forgotten, unsubscribes, or gets a newer value under `latest`. Each datagram is handed to the system once, for that ring's address.
- **Requests.** Every read has room for the largest datagram. A request that's refused changes nothing, and nor does a question. Any other is carried out as it was asked, and changes no other address, size limit or subscription.
- **Numbers.** While numbering is on, each datagram of a burst begins with its ring's next number. Only the ring's own `number` request turns that on or off, and it leaves the same messages due at the same times.
- **Questions.** The broker sets aside a true copy of the question and of that ring's subscriptions and history, and leaves the replay to another task. Each answer that comes back is handed to the system whole and once, unless its address has become a ring's.
- **Replays.** Given when each message came and when it's due, a replay's wakeups serve every message in time, and no schedule does that with fewer. Longer limits never give it more wakeups.
- **Plans.** Going by the replay's counts, a plan keeps within its caps, meets its budget if any choices do, and otherwise comes as close as any. It would miss its goal if any one subscription had a shorter choice.
- **Blame.** A replay is taken to be cut short exactly when it has lost a message of the last hour for lack of room, of a subscription that hasn't ended since. The costliest has then begun a burst, and no other subscription has begun more since the ring's subscriptions last changed.
- **Stopping.** The broker's count of unsent messages is that of all that are waiting, once for each ring, and those of a datagram whose send was interrupted.
- **Crashes.** The broker's own code can't overflow a number or index out of range, apart from counters of 128 bits. It does check on every answer that each row is a single line that fits a datagram, and would stop if one weren't.

The proofs begin once a request has been parsed, and end where a datagram is handed to the system, which may refuse or lose it. They assume that Stet's library does what it says. They judge a topic's urgency by its oldest message, which is right as long as the clock doesn't go backward.

## What's only tested

`stet test --scripts` checks these on examples and generated inputs.

- **Being on time** is tested on a simulated machine with stalls, slow links, flurries and floods, and on real sockets with 256 rings. That covers `--margin`, how time is shared between bursts and requests, and just when a datagram is left unfilled. `slow/on_time.py tmp/main` times urgent messages in the built broker, and is run by hand.
- **What the broker sends, and when,** is compared with a plain model. Runs with and without numbering are compared too, to show that it costs no wakeup.
- **The wakeups, savings and `*` in an answer** are compared with real runs of the broker under those limits. Which messages a replay is given is only tested.
- **A plan** is compared with a plain model of its two steps, which tries every choice.
- **The words** are only tested: how a request is parsed, which refusal it gets, the counts in `+pub` and the `bursts` line, and the text of each answer.
- **Answers** are tested to be written on another thread, and to come back in order to the address that asked. No publication or question takes much memory at once.
- **Starting and stopping** are tested in the built broker, including its first line, its exit codes and the count in its log.
