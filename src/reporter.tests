import net { fake_sender }
import ./causes { Causes }
import ./history { History }
import ./tally { Tally }

fn address(n: Int) -> net.Peer { fake_sender([10, 0, 0, 1], u16(n)) }

fn Queues.ask(edit self, n: Int) {
  snapshot = Snapshot("ann", :report, Map(), History(), Clock.monotonic(), 10ms, Tally {}, Causes())
  @add(Job { address: address(n), snapshot })
}

test "reports are written in order, and each takes up room until it's collected" {
  var queues = Queues()
  for n in 0..255 { queues.ask(n) }

  for n in 0..300 {
    expect not queues.is_full()
    queues.ask(255 + n)
    expect queues.is_full()

    job = queues.take_job() else panic("none is waiting")
    expect job.address == address(n) and queues.is_full()
    queues.finish(Finished { address: job.address, datagrams: [] })
    expect queues.is_full()
    expect queues.take_finished()?.address == address(n)
  }
}
