// When the next request may be sent. Every wait is announced and sat out here.
//
// The service counts a request when it arrives, which may be at any time until its answer does. So
// a request is counted from when it ends. A `rate_limit.Limiter` would count it from when it
// starts, and one that was slow to connect would then arrive together with the next.
import rate_limit { Window, WindowLimit, micros_of }
import tasks
import ./messages { say }

pub const longest_wait_days = 31
const longest_silent_wait = 5s

// A time without requests, apart from any that the rate limit calls for.
pub type Pause =
  | asked(Duration)  // The service asked for it with an answer, or in an earlier run.
  | retry(Duration)  // The last request failed.

pub const no_pause: Pause = :asked(0s)

pub fn Pause.length(self) -> Duration {
  match self {
    :asked(length) | :retry(length) => length
  }
}

fn Pause.announce(self) {
  match self {
    :asked(length) => if length > 0s { say("waiting {length}, as the service asked") }
    :retry(length) => say("trying again in {length}")
  }
}

// `ends` has the time at which each request so far ended. `pause` is the one that comes before the
// next, as the setter is told of it.
pub type Pace {
  pub readonly limit: WindowLimit,
  pub readonly ends: ProofOnly<List<MonotonicTime>>,
  pub readonly paused_until: MonotonicTime,
  pause: Pause = no_pause,
  window: Window,
}
  claim @window.is_well_formed(@limit) and @window.last_seen_micros() <= micros_of(@paused_until)

  // The window never forgets a request too soon, unless it's full without it.
  claim every now: MonotonicTime {
    if now >= @paused_until {
      min(count_recent(@ends, now, @limit), @limit.n) <= @window.used_at(@limit, micros_of(now))
    }
  }

// How many requests the service may still be counting.
pub spec fn count_recent(ends: [MonotonicTime], now: MonotonicTime, limit: WindowLimit) -> Int {
  ends.count(end => now - end < limit.per)
}

// No service means to be left alone for this long. It may have sent a Unix time in place of
// seconds.
pub fn is_mistaken(wait: Duration) -> Bool { wait > 24h * longest_wait_days }

// Claims name this and not `Clock.monotonic`, which the HTTP client reads too.
pub fn read_clock() -> MonotonicTime { Clock.monotonic() }

pub fn Pace.new(limit: WindowLimit) -> Pace {
  paused_until = MonotonicTime.distant_past()
  Pace { limit, ends: proof_only([]), paused_until, window: Window.new() }
}

// Carries on from earlier runs. Their limits may have been higher, so their requests may not all
// fit in the window, but only the latest can hold up the next.
pub fn Pace.resume(limit: WindowLimit, ends: [MonotonicTime], paused_until: MonotonicTime) -> Pace {
  proved require ends.is_sorted()
  claim result.limit == limit and result.ends == ends and result.paused_until >= paused_until

  var pace = Pace.new(limit)
  latest = ends.last_items(limit.n)
  for done, end in latest {
    invariant pace.limit == limit and pace.ends == latest[..done]

    pace.count_request(end, no_pause)
  }

  prove every now: MonotonicTime {
    min(count_recent(ends, now, limit), limit.n) <= count_recent(latest, now, limit)
  } by {
    latest_are_enough(ends, ends.size - latest.size, now, limit)
  }

  Pace {
    ..pace,
    ends: proof_only(ends),
    paused_until: max(pace.paused_until, paused_until),
    pause: :asked((paused_until - read_clock()).round_up(1s)),
  }
}

// If a request that's left out is still being counted, then so are all of the later ones.
proof fn latest_are_enough(
  ends: [MonotonicTime],
  from: Int,
  now: MonotonicTime,
  limit: WindowLimit,
) {
  require ends.is_sorted(), 0 <= from <= ends.size
  claim count_recent(ends[from..], now, limit)
    == min(count_recent(ends, now, limit), ends.size - from)

  // The ends are in order, so if one that's left out is recent, so are all the later ones.
  if any end in ends[..from] { now - end < limit.per } {
    prove every end in ends[from..] { now - end < limit.per }
  }
}

// Sits out the pause, and then whatever is left to wait for the rate limit.
pub fn Pace.wait_for_turn(self) {
  claim if succeeds {
    last read_clock() returned now
      and now >= @paused_until
      and count_recent(@ends, now, @limit) < @limit.n
  }

  @pause.announce()
  loop {
    now = read_clock()
    wait = if now < @paused_until {
      @paused_until - now
    } else if @window.remaining(@limit, now) == 0 {
      until_refill = @window.time_until_refill(@limit, now)
      if until_refill > longest_silent_wait {
        say("waiting {until_refill.round_up(1s)} for the rate limit")
      }

      until_refill
    } else {
      return
    }

    if tasks.sleep(wait) is not :woke { fail NoAnswer {} }
  }
}

// Counts a request that had its turn, and allows no other until `pause` after its end.
pub fn Pace.count_request(edit self, end: MonotonicTime, pause: Pause) {
  claim @limit == old @limit and @ends == old @ends + [end]
  claim @paused_until >= old @paused_until and @paused_until >= end + pause.length()

  spec earlier = @window
  if @window.try_take(@limit, end) is not :allowed { panic("a request was sent out of turn") }
  proof rate_limit.take_keeps_well_formed(earlier, @window, @limit, end, 1)
  prove every now: MonotonicTime {
    @window.has_counted_take(earlier, @limit, micros_of(end), 1, micros_of(now))
  } by {
    rate_limit.take_counts_once(earlier, @window, @limit, end, 1, micros_of(now))
  }

  @ends = proof_only(@ends + [end])
  @paused_until = max(@paused_until, end + max(pause.length(), 0s))
  @pause = pause
}
