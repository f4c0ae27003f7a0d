# Fewest Radio Wakeups

A UDP broker that gathers a wearable's subscriptions into as few transmissions as their delay limits allow. It holds a ring's messages until one of them is due, and then sends them all in one burst. It also replays recent traffic, to show which subscription costs the most wakeups and how many a longer limit would save, and to plan a ring's limits for a budget of wakeups.

## Run it

    stet build
    tmp/main --listen 127.0.0.1:9000

Its first line gives its address, as in `listening on 127.0.0.1:9000`. With port 0 that has the port that the system chose, and the socket has only the system's default room for unread requests, which on Linux is about 250.

It keeps everything in memory. Anyone who can reach the port may do anything, and a sender's address is believed, so use it on a trusted network. Try it from bash:

```bash
exec 3<>/dev/udp/127.0.0.1/9000  # a ring
exec 4<>/dev/udp/127.0.0.1/9000  # a publisher and developer
echo 'ring ann 20' >&3
echo 'sub pulse 200 latest' >&3
echo 'sub steps 30000 all' >&3
for n in 1 2 3; do
  echo "pub steps $n" >&4; echo "pub pulse 6$n" >&4; echo "pub pulse 7$n" >&4; sleep 0.3
done
echo 'report ann' >&4
timeout 0.5 cat <&3; timeout 0.5 cat <&4 | grep -v '^+pub'
```

The ring is woken three times. Each burst has the newest pulse, and the steps ride along:

```
+ring
+sub
+sub
pulse 71
steps 1
pulse 72
steps 2
pulse 73
steps 3
+report ann 6
bursts: 3 in all, 0 late, 0 failed
replayed: 9 messages over 0s, 3 wakeups
costliest: pulse
topic  limit  keep    messages  wakeups  would save
pulse  200ms  latest         6        3  2 at 1s, 2 at 10s, 2 at 24h
steps    30s  all            3        0  0 at 1m, 0 at 5m, 0 at 24h
```

## The protocol

Each request is one datagram with one line, whose newline is optional.

| Request | What it does | Reply |
|-|-|-|
| `ring NAME BYTES` | Makes the sender's address that of ring NAME, whose datagrams may have 20 to 1472 bytes | `+ring` |
| `sub TOPIC MS all` | Subscribes the sender's ring, or changes its terms. A message may wait MS milliseconds, from 0 to a day | `+sub` |
| `sub TOPIC MS latest` | The same, but a new value replaces what's waiting | `+sub` |
| `unsub TOPIC` | Ends a subscription, and drops what's waiting on it | `+unsub` |
| `number on`, `number off` | Says whether the datagrams of the sender's bursts begin with a number | `+number` |
| `pub TOPIC VALUE` | Publishes a value, which is any bytes but a newline, and may be left out | `+pub ACCEPTED SKIPPED` |
| `report NAME` | Reports on a ring, to any address that isn't a ring's | `+report NAME N`, and N more lines |
| `try NAME TOPIC MS [TOPIC MS ...]` | Replays the ring's traffic with all those limits together | `+try NAME N`, and N more lines |
| `plan NAME RATE [TOPIC MS ...]` | Plans its limits for RATE wakeups an hour, from 0 to 3600000. Each pair is a cap | `+plan NAME N`, and N more lines |
| `forget NAME` | Removes a ring | `+forget` |

A name or topic has 1 to 32 letters, digits and `_ . / -`, and doesn't begin with `-`. A refusal begins with `-`, as in `-not a ring`. A burst's datagrams hold whole `TOPIC VALUE` lines, with the most urgent message first. Nothing is acknowledged or sent again, since that would cost wakeups, but a ring can ask for numbers that show a loss.

`+pub` counts the subscribed rings that accepted the message and those that skipped it. A ring skips a line that's longer than its size limit (less 5 bytes while numbering is on), or one that would take a subscription's backlog past 1,000 messages or 64 KiB. The broker takes 256 rings, with 32 subscriptions each, and uses about 1.1 GB if all their backlogs are full.

## Numbered datagrams

After `number on`, each datagram of a ring's bursts begins with a line of `#` and three digits. With a fresh broker and the two sockets above:

```bash
echo 'ring cy 20' >&3
echo 'sub log 100 all' >&3
echo 'number on' >&3
for n in 1 2 3; do echo "pub log $n" >&4; done
timeout 0.5 cat <&3
```

The ring is woken once, and its burst takes two datagrams:

```
+ring
+sub
+number
#001
log 1
log 2
#002
log 3
```

Each ring has its own count, which begins at `#001`, goes on from one burst to the next, and follows `#999` with `#000`. So a gap means that a datagram was lost, whether on the way or because the system refused to send it. **A loss shows only when a later datagram arrives, and 1,000 lost in a row don't show.**

Numbering is off for a new ring, and a change applies from its next datagram. Repeating `number on` changes nothing, but turning it off and on begins again at `#001`. A ring that moves keeps its setting and its count, and one that's forgotten loses both. Replies have no number, and a report's counts go on.

A number takes 5 bytes of the size limit, so a burst may need more datagrams. A message that leaves no room for a number is skipped while numbering is on. If one is already waiting, `number on` gets `-message too large`, and the ring can ask again after its next burst. Before that come `-bad request` and `-not a ring`.

## The report

It replays the ring's last hour, or its last 5,000 messages, under its present subscriptions. `wakeups` counts those that a subscription's deadlines forced, and the costliest has the most. `would save` tries longer limits on that subscription alone: twice as long (at least 1 s), ten times (at least 10 s) and a day. A `*` marks a limit at which a backlog would fill up.

Reports are written one at a time on another thread, so that a replay doesn't hold up a burst. If there's only one CPU, they're written in short turns, with a rest after each that's four times as long as it took. A question shares the ring's history and doesn't copy it, so reading one takes about 10 µs. The replies to later requests may therefore come first, and while 256 reports are pending another is refused with `-busy`.

`bursts` is what really happened, and a burst is late if any of its messages was.

### A replay that's cut short

A busy topic can fill the replay, and push out the messages that woke the ring. A replay is cut short when the limit of 5,000 has pushed out a message from the last hour, of a subscription that hasn't ended since. The report then says so, and the costliest is the subscription that really began the most bursts:

```
+report ann 7
bursts: 30 in all, 0 late, 0 failed
replayed: 5,000 messages over 0s, 1 wakeup
cut short: older messages of the last hour were left out
costliest: call (real bursts: 30 of 30)
topic   limit  keep    messages  wakeups  would save
motion     1h  latest      5000        1  0 at 2h, 0 at 10h, 0 at 24h
call       0s  all            0        0  0 at 1s, 0 at 10s, 0 at 24h
```

A burst counts once, for the topic of its first message, and a tie goes to the first by name. The counts run from the last change in the ring's subscriptions: a new one, different terms, or the end of one. A repeated `sub` or a move leaves them alone. If no burst has been counted, there's no `costliest:` line.

The table and its order still describe only what was replayed.

## Trying and planning limits

A report relaxes one subscription at a time, which saves nothing if another comes on the same tick. `try` replays the same traffic with up to 32 limits changed together, longer or shorter. `plan` finds the limits for you. With a fresh broker and the two sockets above:

```bash
echo 'ring bo 64' >&3
echo 'sub hr 200 latest' >&3
echo 'sub spo2 250 latest' >&3
echo 'sub call 0 all' >&3
for n in 1 2 3 4 5 6; do echo "pub hr 6$n" >&4; echo "pub spo2 9$n" >&4; sleep 1; done
echo 'try bo hr 2500' >&4
echo 'plan bo 1800 call 0' >&4  # 1,800 wakeups an hour, and leave calls alone
timeout 0.5 cat <&4 | grep -v '^+pub' | tee plan.txt
```

```
+try bo 2
replayed: 12 messages over 5s, 6 wakeups
tried: 6 wakeups, saves 0
+plan bo 5
replayed: 12 messages over 5s, 6 wakeups
budget: 3 wakeups
planned: 3 wakeups, saves 3
sub hr 1100 latest
sub spo2 1100 latest
```

Asking changes nothing. To use the plan, have the ring send each `sub` line, in a datagram of its own:

```bash
grep '^sub ' plan.txt | while read -r line; do echo "$line" >&3; done
echo 'report bo' >&4
timeout 0.5 cat <&4 | grep '^replayed'  # replayed: 12 messages over 5s, 3 wakeups
```

**A plan only fits the traffic that was replayed, and other traffic may exceed its budget.** Its limits have nothing to spare, so plan on typical traffic, and check a report afterward.

The budget is 1 + RATE × S / 3600, rounded down, where S is the seconds in `replayed:`. A subscription's choices are its present limit, and each longer multiple of 100 ms within its cap. That's a day unless you give one, and a cap of 0 leaves it as it is. The goal is the budget. If even the longest choices miss that, the `budget:` line ends with `out of reach`, and the goal is the wakeups that they give.

1. The plan takes the lowest level, a multiple of 100 ms, that meets the goal when each subscription has its longest choice within that level, or else its present limit.
2. It then gives each subscription its shortest choice that still meets the goal, taking the shortest present limit first, and ties by name.

Either answer has a report's `cut short:` line if that applies. It ends with `* a backlog would fill up, and the ring would miss messages` if that would happen under its limits, which doesn't alter a plan.

Tries and plans wait in line with reports, and count toward the 256. The largest plan takes about 11 ms on our test machine. A refusal is the first that applies of `-bad request` (also for a topic that's given twice), `-not for rings`, `-busy`, `-no such ring` and `-no such topic`.

## Being on time

A burst begins one margin before its deadline, which is 10 ms unless you pass another, as in `--margin 50ms`. It's sent a datagram at a time. Whatever is due goes first, in order of deadline across all the rings. The messages that ride along follow, with the rings taking turns.

A datagram is normally filled, but that takes time. So if another ring's deadline leaves less than half a millisecond for each ring that's due, a datagram that has 8 messages takes no more that can wait 3 ms longer than its first. The rest follow in the same burst.

Bursts take turns with requests too, so the broker looks for one about every 2 ms, however much is due. Requests get up to half the time if, at the pace so far, what's due would still go with a third of the margin to spare. Otherwise that lasts until they've taken a fiftieth of the time to the earliest deadline, and they then get about a twentieth of the time. So a long burst doesn't hold up an urgent message, and a flood of requests costs what's due very little.

A message can still be late if the machine stalls, or if more falls due within one margin than can be sent in it, since a burst doesn't begin earlier under load. The report counts that. Our test machine sends about 250 datagrams in a millisecond. With 256 rings of 20 bytes, 8 messages that were published together were on time, and 30 were up to 22 ms late. For such flurries, use a wider margin.

## Limits

- A `*` goes by the replayed messages alone. A limit that's longer than the replay, such as 24h, may fill a backlog with no `*`.
- Only the publisher learns of a skipped message. After `number on`, a replay still has earlier messages that would no longer fit.
- A plan from a few seconds of traffic can miss its rate, even if that traffic goes on unchanged.
- A restart forgets every ring, and tells none. A ring never expires, since a keepalive would cost battery, so a dead one keeps its address until it's forgotten.
- Datagrams aren't paced, so a ring that reads slowly may lose some of a burst. The broker can't tell, but the ring can if it has asked for numbers.
- A burst may pause for other rings' due messages, and still counts as one.
- A limit that's shorter than the margin leaves less time for sending, so it may be missed for many rings at once.
- A full send buffer can cost 10 s for each datagram. All rings share one socket, and nothing else is sent or read while a send waits for room.
- A flood of requests can delay or lose a publication before it's read, and no report shows that.
- With only one CPU, a replay that's under way shares it, which can delay a message by several milliseconds.

## What's proved

- **Requests.** Every read, even during a burst, has room for the largest datagram. A request that's refused or can't be parsed changes nothing. Otherwise a `ring`, `sub`, `unsub`, `number` or `forget` is carried out as it was asked, and no request changes any other address, size limit or subscription.
- **Deadlines.** Each message's deadline is within its subscription's limit, counted from when the broker read it. No request makes a deadline later, and a new value takes over that of the oldest one it replaces.
- **What's due goes first.** While anything is due, the next datagram begins with the most urgent message of any ring. Before each request, the broker sends what's due until the bursts' turn is over, and begins no datagram more than 2 ms into a turn. That a turn is long enough is only tested. It doesn't ask to sleep during a burst, or past the time when a message is due.
- **Bursts.** A burst begins only when its ring has something due, and takes in all of that ring's waiting messages. Later ones join it only when something is due or they replace a value. Its messages go most urgent first. There's a datagram to send exactly when something is due or a burst is under way, and sending it changes no other ring.
- **Datagrams.** Every datagram of a burst fits the ring's size limit, and holds only whole messages after any number. The burst's next message wouldn't have fitted in it, unless another ring has something due, the datagram has at least 8 messages, and the rest can wait 3 ms longer than its first. If another ring is already 1 ms late, no message after the eighth could have waited that long. A report, a try or a plan is never sent to a ring, and every other reply fits the smallest size limit.
- **Delivery.** Every subscribed ring accepts a message that fits its datagrams and its backlog. No request removes a waiting message, but for `forget` of its ring, its ring's `unsub` of its topic, or a newer value under `latest`. Only a publication adds one, once and at the end of its topic. A ring that moves keeps everything. A message stops waiting when it's put in a datagram, oldest of its topic first, and each datagram is handed to the system once, for that ring's address.
- **Numbers.** While numbering is on, each datagram of a burst begins with its ring's next number, as `#` and three digits, and uses up just that one. While it's off, as it is for a new ring, there's no such line. Only a ring's own `number` request changes its setting or restarts its count. `number on` begins at 1 unless it's on already, and is carried out only if every waiting message fits beside a number. The request leaves the same messages due at the same times, and a numbered burst begins by the same rule as any other. A message that's skipped never gets a number, so it leaves no gap.
- **Asking.** A report, a try or a plan changes nothing in the broker. The broker sets aside a true copy of the question, and of that ring's subscriptions and history. Picking out the last hour and replaying it are left to another task.
- **Sending a report.** Each written report, try or plan that comes back from that task is handed to the system whole and once, even during a burst, unless its address has become a ring's.
- **The replay.** Given when each message came and when it's due, the replay's wakeups serve every message in time, and no schedule does that with fewer. Longer limits never give it more wakeups. That it's given the right messages and times is only tested.
- **A plan.** Each planned limit is the present one, or a longer multiple of 100 ms within its cap. The plan meets its budget if any such limits do, and otherwise none have fewer wakeups. It would miss its goal if any one subscription had a shorter choice. All of that goes by the replay's count of wakeups and of seconds.
- **A replay that's cut short.** A replay is taken to be cut short exactly when a message of the last hour was pushed out for lack of room, and its subscription hasn't ended since. The costliest then has begun a burst, no other subscription has begun more, and it's the first by name in a tie. Each burst is counted once, for the topic of its first message. A request clears a ring's counts if it changes that ring's subscriptions, and otherwise leaves them alone.
- **Stopping.** The count that the loop ends with is that of every message that's waiting, once for each ring, and those of any datagram whose send was canceled or found the socket closed. No datagram is taken after that one.
- The broker's own code can't overflow a number or index out of range, apart from counters of 128 bits.

**None of this proves that a message leaves on time.** The proofs are about deadlines and order, and not about how long anything takes. Nor does a deadline allow for the time that a message spends behind other requests before it's read.

The proofs about requests begin once a request has been parsed, and those about sending end where a datagram is handed to the system, which may refuse or lose it. They assume that Stet's library does what it says. They judge a topic's urgency by its oldest message, which is right as long as the clock doesn't go backward.

## What's only tested

- **Being on time.** That depends on the machine and the load. The broker is tested on a simulated network, with stalls, sleeps that overrun, slow reports and a slow link, and on real sockets with 256 rings. On a simulated machine whose work takes time, calls are timed from when they're sent, among generated flurries, floods and short messages. `slow/on_time.py tmp/main` times them in the built broker, which the gate doesn't do. It's also tested that `--margin` is the margin used, and that no publication or question takes much memory at once.
- **A report's savings.** A report's counts, savings and `*` are compared with real runs of the broker under those limits, including limits within the margin. So are the savings of a replay that's cut short.
- **A try's and a plan's wakeups.** The wakeups and `*` of a try, and of a plan's `sub` lines, are compared with real runs in the same way.
- **That numbering costs no wakeup.** Runs with and without numbering are compared, with sending taken to be instant. Numbering gives no more wakeups, and the very same bursts if no message is too large for it. That a reply has no number is tested too.
- **Stopping.** That a canceled send sends nothing, that the log has the loop's count, and that a shutdown is prompt.
- That a plan is the very one that its two steps define, which is compared with a plain model that tries every choice. The wording of a try or a plan, including its `sub` lines and `out of reach`, and the order of refusals.
- Which messages a history is given and told to forget, the `bursts` line, and a report's wording, including its `cut short:` and `costliest:` lines.
- That a replay runs on another thread, and that each report, try or plan comes back from there to the loop, in order and with the address that asked.
- That a request is parsed whole and correctly, that a good one isn't refused, and the counts in `+pub`.
- Just when time counts as short for filling a datagram.
- That rings take turns, and how the time is shared between bursts and requests.
- That the first line gives the socket's port.
- That the broker sends what a plain model does, at the same times.

## What's checked at run time

Two assumptions would stop the broker if they were false: that the rows of a report, a try or a plan are single lines, and that they fit a datagram.
