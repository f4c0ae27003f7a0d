import net { fake_sender }
import ./causes { Causes }
import ./history { History }
import ./tally { Tally }

fn address(n: Int) -> net.Peer { fake_sender([10, 0, 0, 1], u16(n)) }

fn Queues.ask(edit self, n: Int) {
  snapshot = Snapshot("ann", :report, Map(), History(), Clock.monotonic(), 10ms, Tally {}, Causes())
  @add_question(Asked { address: address(n), snapshot })
}

test "answers are written in order, and each takes up room until it's collected" {
  var queues = Queues()
  for n in 0..255 { queues.ask(n) }

  for n in 0..300 {
    expect not queues.is_full()
    queues.ask(255 + n)
    expect queues.is_full()

    asked = queues.take_question() else panic("none is waiting")
    expect asked.address == address(n) and queues.is_full()
    queues.add_answer(Answer { address: asked.address, datagrams: [] })
    expect queues.is_full()
    expect queues.take_answer()?.address == address(n)
  }
}
