// Counts what really happened to a ring's bursts, since a busy machine can miss any deadline.

// Limits are in whole milliseconds, so less than this isn't late. Otherwise a limit of 0 always is.
pub const resolution = 1ms

pub data Tally {
  bursts: i128 = 0,
  late: i128 = 0,
  worst_delay: Duration = 0s,
  failed: i128 = 0,
  is_last_late: Bool = false,
  has_last_failed: Bool = false,
}

// Says that a burst is counted once, and once as late or failed if any of its datagrams is.
pub spec fn has_counted(
  begins: Bool,
  is_late: Bool,
  failed: Bool,
  was: Tally,
  tally: Tally,
) -> Bool {
  was_late = was.is_last_late and not begins
  had_failed = was.has_last_failed and not begins
  tally.bursts == was.bursts + (if begins { 1 } else { 0 })
    and tally.late == was.late + (if is_late and not was_late { 1 } else { 0 })
    and tally.failed == was.failed + (if failed and not had_failed { 1 } else { 0 })
    and tally.is_last_late == (is_late or was_late)
    and tally.has_last_failed == (failed or had_failed)
}

// Counts a datagram against its burst. `delay` is from its earliest deadline to when it was sent.
pub fn Tally.add(edit self, begins_burst: Bool, delay: Duration, was_sent: Bool) {
  if begins_burst {
    @bursts += 1
    @is_last_late = false
    @has_last_failed = false
  }

  if not was_sent {
    if not @has_last_failed { @failed += 1 }
    @has_last_failed = true
  }

  if delay >= resolution {
    if not @is_last_late { @late += 1 }
    @is_last_late = true
    @worst_delay = max(@worst_delay, delay)
  }
}

pub fn Tally.describe(self) -> Text {
  worst = if @late > 0 { " (by up to {@worst_delay.ms()}ms)" } else { "" }
  "{@bursts} in all, {@late} late{worst}, {@failed} failed"
}
