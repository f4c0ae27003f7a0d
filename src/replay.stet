// Works out when the broker would wake a ring, from the times that its messages arrive and are due.

// Several things can happen without the clock moving, and `order` says which comes first.
pub data Instant { time: MonotonicTime, order: Size }

Instant is Ordered

// A message can be sent at any time from `arrived` to `due`.
pub data Window { subscription: Size, arrived: Instant, due: Instant }

pub spec fn is_traffic(windows: [Window]) -> Bool {
  (every window in windows { window.arrived <= window.due }) and every i in 0..windows.size {
    every j in i..windows.size { windows[i].arrived <= windows[j].arrived }
  }
}

// Says that waking at these times lets every message be sent in its window.
pub spec fn is_schedule(times: [Instant], windows: [Window]) -> Bool {
  every window in windows {
    any time in times { window.arrived <= time <= window.due }
  }
}

spec fn are_apart(windows: [Window]) -> Bool {
  every i in 0..windows.size {
    every j in i + 1..windows.size { windows[i].due < windows[j].arrived }
  }
}

// Returns the message that forces each wakeup, which happens when that message is due.
pub fn wakeups(windows: [Window]) -> List<Window> {
  proved require is_traffic(windows)
  claim every wakeup in result { windows.has(wakeup) }
  claim are_apart(result)
  claim every window in windows {
    any wakeup in result { window.arrived <= wakeup.due <= window.due }
  }

  var forcing = List<Window>()
  for at, window in windows {
    invariant every wakeup in forcing { windows[..at].has(wakeup) }

    if edit forcing.last() is some(next) and window.arrived <= next.due {
      if window.due < next.due { next = window }
    } else {
      forcing.push(window)
    }
  }

  forcing
}

// No schedule has fewer wakeups, even one that was made with knowledge of the future. The windows
// that force the wakeups don't overlap, so each needs a time of its own.
pub proof fn no_schedule_has_fewer(windows: [Window], times: [Instant]) {
  require is_traffic(windows), is_schedule(times, windows)
  claim wakeups(windows).size <= times.size

  forcing = wakeups(windows)
  pigeonhole(forcing, window => time_in(window, times), times)
}

spec fn time_in(window: Window, times: [Instant]) -> Instant {
  times.first_where(time => window.arrived <= time <= window.due) else window.due
}
