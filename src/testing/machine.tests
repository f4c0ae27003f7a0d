// Work takes no time in a scene. So this stands in for the socket and the clock of a machine on
// which it does, to the microsecond, and plays requests at the times that a script gives.
import net { fake_sender }
import sim
import tasks
import server/scenarios { checkpoint, send_sigterm, wait }
import /src/main { run_main, with_program }

// Times count from when the machine starts, and a client is a port number.
pub data Packet { time: Duration, client: Int, text: Text }

// The defaults are about those of our test machine.
pub data Speed {
  datagram: Duration = 4us,   // to send one datagram of a burst
  request: Duration = 8us,    // to carry out a request and reply to it
  packing: Duration = 200us,  // to put 1,000 messages into datagrams
}

// The requests that fit in the socket's buffer. Any more are lost.
const buffer_size = 2_500

pub shared port Machine = State { reset, now, work, catch_up, next_arrival, read, write, sent }

pub type State {
  speed: Speed = Speed {},
  start: MonotonicTime = MonotonicTime.distant_past(),
  ahead: Duration = 0s,  // of the scene's clock, which counts whole milliseconds
  script: Deque<Packet> = Deque(),
  buffer: Deque<Packet> = Deque(),
  outbox: List<Packet> = [],
}

pub fn State.new() -> State { State {} }

pub fn State.reset(edit self, script: [Packet], speed: Speed, start: MonotonicTime) {
  self = State { speed, start, script: Deque.of(script.sorted_by(packet => packet.time)) }
}

pub fn State.now(self, scene: MonotonicTime) -> MonotonicTime { scene + @ahead }

// Spends the time that it takes to send this, and returns how far ahead of the scene it now is.
pub fn State.work(edit self, bytes: [u8]) -> Duration {
  @ahead += if bytes.starts_with("+") {
    @speed.request
  } else {
    @speed.datagram + @speed.packing * bytes.count(byte => byte == '\n') / 1000
  }

  @ahead
}

pub fn State.catch_up(edit self, time: Duration) { @ahead -= time }

pub fn State.next_arrival(self, now: MonotonicTime) -> Duration? {
  (try @script.first()).time - (now - @start)
}

pub fn State.read(edit self, now: MonotonicTime) -> Packet? {
  while @next_arrival(now) is some(wait) and wait <= 0s and @script.pop_front() is some(packet) {
    if @buffer.size < buffer_size { @buffer.push_back(packet) }
  }

  @buffer.pop_front()
}

pub fn State.write(edit self, client: Int, bytes: [u8], now: MonotonicTime) {
  @outbox.push(Packet { time: now - @start, client, text: bytes.utf8_lossy() })
}

pub fn State.sent(self) -> List<Packet> { @outbox }

data MachineClock {}

MachineClock is Clock {
  forward now, monotonic_micros

  fn monotonic(self) -> MonotonicTime { Machine.now(Clock.monotonic()) }
}

// This has to be provided inside a MachineClock.
data MachineUdp {}

MachineUdp is Udp {
  forward listen, connect, connect_public, write, write_all, send, send_public, reply_all, close

  fn receive_now(self, _socket: net.Socket, edit into: List<u8>, _max: Int) -> Udp.receive_now {
    packet = Machine.read(Clock.monotonic()) else return :empty
    into.extend(packet.text)
    :ok(packet.text.size, fake_sender([10, 0, 0, 1], u16(packet.client)))
  }

  fn receive(self, socket: net.Socket, edit into: List<u8>, max: Int) -> Udp.receive {
    loop {
      if @receive_now(socket, edit into, max) is :ok(size, sender) { return :ok(size, sender) }
      wait = Machine.next_arrival(Clock.monotonic()) else forever
      if tasks.sleep(wait) is not :woke { return :canceled }
    }
  }

  fn reply(self, _socket: net.Socket, to: net.Peer, bytes: [u8]) -> Udp.reply {
    lead = Machine.work(bytes).round_down(1ms)
    if lead > 0s {
      if tasks.sleep(lead) is not :woke { return :canceled }
      Machine.catch_up(lead)
    }

    endpoint = to.endpoint() else panic("it has no address")
    Machine.write(Int(endpoint.port), bytes, Clock.monotonic())
    :sent
  }
}

// Rings are clients 1 to 256.
pub const publisher = 1000
pub const developer = 1001
pub const flooder = 1002

// A script's times count from the end of this, which is for the rings to subscribe.
const setup_time = 1s

// For generating a script's sizes and times.
pub type Percent = Int where 0 <= it <= 100

// The requests that the machine is to get.
pub data Script { packets: List<Packet> = [], rings: Int = 0 }

pub fn Script.send(edit self, time: Duration, client: Int, request: Str) {
  @packets.push(Packet { time: setup_time + time, client, text: request })
}

pub fn Script.add_rings(edit self, count: Int, size_limit: Int, subscriptions: [Str]) {
  for _ in 0..count {
    @rings += 1
    time = 2ms * @rings - setup_time
    @send(time, @rings, "ring r{@rings} {size_limit}")
    for subscription in subscriptions { @send(time, @rings, "sub {subscription}") }
  }
}

pub fn Script.flood(edit self, from: Duration, to: Duration, pause: Duration) {
  for n in 0..(to - from) / pause { @send(from + pause * n, flooder, "pub nobody 1") }
}

pub fn log_line(number: Int) -> Text { "log {number.zero_pad(10)}" }

// Each of the first rings gets those logs, a datagram for each, with a limit of 2 s.
pub fn flurry(logs: Int, rings: Int = 255) -> Script {
  var script = Script {}
  script.add_rings(rings, 20, ["log 2000 all"])
  for n in 0..logs { script.send(170us * n, publisher, "pub {log_line(n)}") }

  script
}

fn main_on_machine() -> u8 {
  with Clock = MachineClock {}, Udp = MachineUdp {} { run_main() }
}

fn Script.run(self, margin: Duration, speed: Speed, scenario: fn()) {
  sim.set_max_delay(0ms)
  start = Clock.monotonic()
  Machine.reset(@packets, speed, start)
  with_program(main_on_machine, margin, () => {
    wait(start + setup_time - Clock.monotonic())
    scenario()
  })
}

// Plays the script, and then asks for each ring's report.
pub fn Script.play(take self, margin: Duration, speed: Speed = Speed {}) -> Transcript {
  for ring in 1..=@rings { @send(1m + 1ms * ring, developer, "report r{ring}") }

  @run(margin, speed, () => wait(2m))
  Transcript()
}

// Plays the script until that time, and then stops the broker. Returns how many messages had
// arrived, and how many its log says are unsent.
pub fn Script.stop_at(self, time: Duration, speed: Speed = Speed {}) -> (Int, Int) {
  var unsent = 0
  @run(500ms, speed, () => {
    wait(time)
    since = checkpoint()
    send_sigterm()
    expect since.exit_codes() == [0] and checkpoint().at - since.at < 1000
    [line] = since.log_lines()[..] else panic("it should log just one line")
    unsent = line.words().get(2)?.to_int() else panic("it has no count")
    expect line == "stopping with {unsent} unsent messages"
  })

  transcript = Transcript()
  arrived = transcript.packets.keys().flat_map(ring => transcript.lines(ring))
  (arrived.count(line => not line.starts_with("#")), unsent)
}

// What the broker has sent to each client, apart from short replies.
pub data Transcript { packets: Map<Int, List<Packet>> }

fn Transcript.new() -> Transcript {
  sent = Machine.sent().filter(packet => packet.text[0] != '+' or packet.text.lines().size > 1)
  Transcript { packets: sent.group_by(packet => packet.client) }
}

pub fn Transcript.lines(self, ring: Int) -> List<Text> {
  packets = @packets.get(ring) else return []
  packets.flat_map(packet => packet.text.lines().map(line => Text(line)))
}

pub fn Transcript.arrival(self, ring: Int, line: Str) -> Duration {
  packet = @packets[ring].first_where(each => each.text.lines().has(line)) else panic("it's lost")
  packet.time - setup_time
}

pub fn Transcript.bursts(self, ring: Int) -> Text {
  report = @packets[developer].last_where(each => each.text.starts_with("+report r{ring} "))
  (report else panic("it has no report")).text.lines()[1]
}

pub const on_time = "bursts: 1 in all, 0 late, 0 failed"

pub fn Transcript.expect_logs_on_time(self, logs: Int, rings: Int = 255) {
  lines = List.filled_by(logs, log_line)
  for ring in 1..=rings { expect @lines(ring) == lines and @bursts(ring) == on_time }
}
