// When a crashed program is started again, and when the supervisor gives up on it.
import json { Json }
import time

pub type Period = time.Milliseconds where it > 0s, "must be above 0"
pub type FailureLimit = Int where it >= 1

pub data Policy {
  base_delay: Period = 500ms,
  max_delay: Period = 30s,
  // A crash is a quick failure if the program ran for less than this.
  healthy_after: Period = 10s,
  max_quick_failures: FailureLimit = 10,
}

pub Policy is Json {
  base_delay as "base_delay_ms"
  max_delay as "max_delay_ms"
  healthy_after as "healthy_after_ms"
}

// Returns the wait before a restart. It doubles with each quick failure in a row, up to the cap.
pub fn Policy.delay(self, quick_failures: Size) -> Duration {
  claim result.micros() == min(doubled(@base_delay.micros(), quick_failures), @max_delay.micros())
  claim 0s < result <= @max_delay

  var delay: Duration = min(@base_delay, @max_delay)
  for done in 0..quick_failures {
    invariant delay.micros() == min(doubled(@base_delay.micros(), done), @max_delay.micros())

    delay = min(delay * 2, @max_delay)
  }

  delay
}

spec fn doubled(start: Int, times: Int) -> Int {
  claim if start > 0 { result >= start }

  if times <= 0 { start } else { 2 * doubled(start, times - 1) }
}

pub proof fn delay_never_shrinks(policy: Policy, fewer: Size, more: Size) {
  require fewer <= more

  claim policy.delay(fewer) <= policy.delay(more)

  doubling_never_shrinks(policy.base_delay.micros(), fewer, more)
}

proof fn doubling_never_shrinks(start: Int, fewer: Int, more: Int) {
  require start > 0 and fewer <= more
  decreases more - fewer

  claim doubled(start, fewer) <= doubled(start, more)

  if fewer < more { doubling_never_shrinks(start, fewer, more - 1) }
}
