// Takes a broker through time as the server does, but with exact timers and instant sending.
import /src/broker { Broker, Outgoing }
import /src/dispatch { Dispatcher }
import /src/terms { Margin }

pub data Burst<Address> { time: MonotonicTime, address: Address, datagrams: List<Text> }

pub type Driver<Address: Key + Plain> {
  pub broker: Broker<Address>,
  dispatcher: Dispatcher = Dispatcher(),
  pub readonly now: MonotonicTime,
  pub readonly bursts: List<Burst<Address>> = [],  // those since the last `take_bursts`
}

pub fn Driver.new<Address: Key + Plain>(margin: Margin) -> Driver<Address> {
  Driver { broker: Broker.new<Address>(margin), now: Clock.monotonic() }
}

// Sends each burst that's due to its end, and returns how many there were.
pub fn Driver.send_bursts(edit self) -> Int {
  var sent = List<Outgoing<Address>>()
  while @dispatcher.take_datagram(edit @broker, @now) is some(outgoing) {
    expect outgoing.datagram.bytes.size <= @broker.clients[outgoing.ring].ring.size_limit
    @broker.count(outgoing, @now, was_sent: true)
    sent.push(outgoing)
  }

  by_ring = sent.group_by(each => each.address)
  for address, burst in by_ring {
    expect burst[0].datagram.begins_burst and not burst[1..].any(each => each.datagram.begins_burst)
    datagrams = burst.map(each => each.datagram.bytes.utf8_lossy())
    @bursts.push(Burst { time: @now, address, datagrams })
  }

  by_ring.size
}

// Sleeps for as long as the broker says each time. A burst that's due just as the wait ends isn't
// sent yet, so a message that's published then joins it.
pub fn Driver.wait(edit self, length: Duration) {
  end = @now + length
  while dispatch.time_until_due(@broker, @now) is some(sleep) and @now + sleep < end {
    @now += sleep
    if @send_bursts() == 0 { panic("it woke with nothing due") }
  }

  @now = end
}

pub fn Driver.take_bursts(edit self) -> List<Burst<Address>> { replace(edit @bursts, []) }
