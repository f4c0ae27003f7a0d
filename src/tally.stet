// Counts what really happened to a ring's bursts, since a busy machine can miss any deadline.

// Limits are in whole milliseconds, so less than this isn't late. Otherwise a limit of 0 always is.
const resolution = 1ms

pub data Tally { bursts: i128 = 0, late: i128 = 0, worst_delay: Duration = 0s, failed: i128 = 0 }

// `delay` is from the burst's earliest deadline to when its last datagram was sent.
pub fn Tally.add(edit self, delay: Duration, was_sent: Bool) {
  @bursts += 1
  if not was_sent { @failed += 1 }
  if delay >= resolution {
    @late += 1
    @worst_delay = max(@worst_delay, delay)
  }
}

pub fn Tally.describe(self) -> Text {
  worst = if @late > 0 { " (by up to {@worst_delay.ms()}ms)" } else { "" }
  "{@bursts} in all, {@late} late{worst}, {@failed} failed"
}
