// Runs the broker over a link that refuses some datagrams, or one that's slow.
import net
import tasks
import /src/main { run_main, with_program }

// Refuses to send any datagram that has the word "unlucky".
data FlakyUdp {}

FlakyUdp is Udp {
  forward listen, connect, connect_public, write, write_all, send, send_public
  forward receive, receive_now, reply_all, close

  fn reply(self, socket: net.Socket, to: net.Peer, bytes: [u8]) -> Udp.reply {
    if bytes.contains("unlucky") { :refused } else { Udp.reply(socket, to, bytes) }
  }
}

fn main_with_flaky_link() -> u8 {
  with Udp = FlakyUdp {} { run_main() }
}

pub fn with_flaky_link(scenario: fn()) { with_program(main_with_flaky_link, scenario) }

// The messages that have left over the slow link, and when each did.
pub shared port Wire = Departures { note, list }

pub data Departures { lines: List<(Text, Moment)> = [] }

pub fn Departures.note(edit self, line: Str, time: Moment) { @lines.push((line, time)) }
pub fn Departures.list(self) -> List<(Text, Moment)> { @lines }

// Takes 1 ms over each datagram of a burst, or 14 ms if it has the word "slow", and notes when each
// message left.
data SlowUdp {}

SlowUdp is Udp {
  forward listen, connect, connect_public, write, write_all, send, send_public
  forward receive, receive_now, reply_all, close

  fn reply(self, socket: net.Socket, to: net.Peer, bytes: [u8]) -> Udp.reply {
    if not bytes.starts_with("+") {
      _ = tasks.sleep(if bytes.contains("slow") { 14ms } else { 1ms })
      for line in bytes.utf8_lossy().lines() { Wire.note(line, Clock.now()) }
    }

    Udp.reply(socket, to, bytes)
  }
}

fn main_with_slow_link() -> u8 {
  with Udp = SlowUdp {} { run_main() }
}

pub fn with_slow_link(scenario: fn()) { with_program(main_with_slow_link, scenario) }
