// How much longer viewers may keep a program paused, during one stop.

// `left` doesn't yet allow for the pause that's going on.
pub type PauseBudget { pub readonly left: Duration, pub readonly paused_since: MonotonicTime? }

pub fn PauseBudget.new(grace: Duration) -> PauseBudget {
  require grace >= 0s

  claim result.paused_since is none
  claim result.left <= 1s and 2 * result.left.micros() <= grace.micros()
  claim result.left == 1s or 2 * result.left.micros() + 1 >= grace.micros()

  PauseBudget { left: min(1s, grace / 2), paused_since: none }
}

// Returns when the pause that's going on has to end.
pub fn PauseBudget.deadline(self) -> MonotonicTime? {
  claim (result is none) == (@paused_since is none)
  claim if result is some(time) { @is_spent(time) }

  (try @paused_since) + @left
}

pub fn PauseBudget.is_spent(self, now: MonotonicTime) -> Bool {
  if @paused_since is some(since) { now >= since + @left } else { @left <= 0s }
}

pub fn PauseBudget.set_paused(edit self, is_paused: Bool, now: MonotonicTime) {
  claim @paused_since == if is_paused { now } else { none }

  // Every pause counts, and nothing else does. So a viewer gains nothing by reading now and then.
  claim @left == old (@left - (now - (@paused_since else now)))

  if @paused_since is some(since) { @left -= now - since }
  @paused_since = if is_paused { now } else { none }
}
