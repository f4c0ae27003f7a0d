// Work takes no time in a scene. So this stands in for the socket and the clock of a machine on
// which it does, to the microsecond, and plays requests at the times that a script gives.
import net { fake_sender }
import tasks

// Times count from when the machine starts, and a client is a port number.
pub data Packet { time: Duration, client: Int, text: Text }

// The defaults are about those of our test machine.
pub data Speed {
  datagram: Duration = 4us,   // to send one datagram of a burst
  request: Duration = 8us,    // to carry out a request and reply to it
  packing: Duration = 200us,  // to put 1,000 messages into datagrams
}

// The requests that fit in the socket's buffer. Any more are lost.
const buffer_size = 2_500

pub shared port Machine = State { load, now, work, catch_up, next_arrival, read, write, sent }

pub type State {
  speed: Speed = Speed {},
  start: MonotonicTime = MonotonicTime.distant_past(),
  ahead: Duration = 0s,  // of the scene's clock, which counts whole milliseconds
  script: Deque<Packet> = Deque(),
  buffer: Deque<Packet> = Deque(),
  outbox: List<Packet> = [],
}

pub fn State.new() -> State { State {} }

pub fn State.load(edit self, script: [Packet], speed: Speed, start: MonotonicTime) {
  self = State { speed, start, script: Deque.of(script.sorted_by(packet => packet.time)) }
}

pub fn State.now(self, scene: MonotonicTime) -> MonotonicTime { scene + @ahead }

// Spends the time that it takes to send this, and returns how far ahead of the scene it now is.
pub fn State.work(edit self, bytes: [u8]) -> Duration {
  @ahead += if bytes.starts_with("+") {
    @speed.request
  } else {
    @speed.datagram + @speed.packing * bytes.count(byte => byte == '\n') / 1000
  }

  @ahead
}

pub fn State.catch_up(edit self, time: Duration) { @ahead -= time }

pub fn State.next_arrival(self, now: MonotonicTime) -> Duration? {
  (try @script.first()).time - (now - @start)
}

pub fn State.read(edit self, now: MonotonicTime) -> Packet? {
  while @next_arrival(now) is some(wait) and wait <= 0s and @script.pop_front() is some(packet) {
    if @buffer.size < buffer_size { @buffer.push_back(packet) }
  }

  @buffer.pop_front()
}

pub fn State.write(edit self, client: Int, bytes: [u8], now: MonotonicTime) {
  @outbox.push(Packet { time: now - @start, client, text: bytes.utf8_lossy() })
}

pub fn State.sent(self) -> List<Packet> { @outbox }

pub data MachineClock {}

pub MachineClock is Clock {
  forward now, monotonic_micros

  fn monotonic(self) -> MonotonicTime { Machine.now(Clock.monotonic()) }
}

// This has to be provided inside a MachineClock.
pub data MachineUdp {}

pub MachineUdp is Udp {
  forward listen, connect, connect_public, write, write_all, send, send_public, reply_all, close

  fn receive_now(self, _socket: net.Socket, edit into: List<u8>, _max: Int) -> Udp.receive_now {
    packet = Machine.read(Clock.monotonic()) else return :empty
    into.extend(packet.text)
    :ok(packet.text.size, fake_sender([10, 0, 0, 1], u16(packet.client)))
  }

  fn receive(self, socket: net.Socket, edit into: List<u8>, max: Int) -> Udp.receive {
    loop {
      if @receive_now(socket, edit into, max) is :ok(size, sender) { return :ok(size, sender) }
      wait = Machine.next_arrival(Clock.monotonic()) else forever
      if tasks.sleep(wait) is not :woke { return :canceled }
    }
  }

  fn reply(self, _socket: net.Socket, to: net.Peer, bytes: [u8]) -> Udp.reply {
    lead = Machine.work(bytes).round_down(1ms)
    if lead > 0s {
      if tasks.sleep(lead) is not :woke { return :canceled }
      Machine.catch_up(lead)
    }

    endpoint = to.endpoint() else panic("it has no address")
    Machine.write(Int(endpoint.port), bytes, Clock.monotonic())
    :sent
  }
}
