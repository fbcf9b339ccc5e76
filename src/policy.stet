// When a crashed program is started again, and when the supervisor gives up on it.
import json { Json }
import time

pub type Period = time.Milliseconds where it > 0s, "must be above 0"
pub type FailureLimit = Int where it >= 1
pub type JitterPercent = Int where 0 <= it <= 50

pub data Policy {
  base_delay: Period = 500ms,
  max_delay: Period = 30s,
  // A crash is a quick failure unless the program was found running after this long.
  healthy_after: Period = 10s,
  max_quick_failures: FailureLimit = 10,
  // How much shorter or longer than the usual one a wait may be.
  jitter_percent: JitterPercent = 0,
}

pub Policy is Json {
  base_delay as "base_delay_ms"
  max_delay as "max_delay_ms"
  healthy_after as "healthy_after_ms"
}

// Returns the usual wait before a restart. It doubles with each quick failure in a row, up to the
// cap.
pub fn Policy.delay(self, quick_failures: Size) -> Duration {
  claim result.micros() == min(doubled(@base_delay.micros(), quick_failures), @max_delay.micros())
  claim 0s < result <= @max_delay

  var delay: Duration = min(@base_delay, @max_delay)
  for done in 0..quick_failures {
    invariant delay.micros() == min(doubled(@base_delay.micros(), done), @max_delay.micros())

    delay = min(delay * 2, @max_delay)
  }

  delay
}

// Whether a wait is within the jitter of the usual one, and within the cap.
pub spec fn Policy.allows(self, quick_failures: Size, wait: Duration) -> Bool {
  usual = @delay(quick_failures).micros()
  usual * (100 - @jitter_percent) <= wait.micros() * 100 <= usual * (100 + @jitter_percent)
    and wait <= @max_delay
}

// Returns the wait that `roll`, a random number, picks around the usual one. `last_wait` is the one
// that was picked for one failure fewer, if there was one.
pub fn Policy.pick_wait(self, quick_failures: Size, last_wait: Duration?, roll: Size) -> Duration {
  proved require if last_wait is some(wait) {
    quick_failures > 0 and @allows(quick_failures - 1, wait)
  }

  claim @allows(quick_failures, result)
  claim if @jitter_percent == 0 { result == @delay(quick_failures) }
  claim 0s < result <= @max_delay
  claim if last_wait is some(wait) { result >= wait }

  // A wait may neither shrink nor pass the cap, so new picks there would all creep up to it.
  if last_wait is some(wait) and @delay(quick_failures - 1) == @max_delay { return wait }

  usual = @delay(quick_failures)
  spread = Duration.from_ms(usual.ms() * @jitter_percent / 100)
  shortest = max(usual - spread, last_wait else 0s)
  longest = min(usual + spread, @max_delay)
  shortest + Duration.from_ms(roll % ((longest - shortest).ms() + 1))
}

spec fn doubled(start: Int, times: Int) -> Int {
  claim if start > 0 { result >= start }

  if times <= 0 { start } else { 2 * doubled(start, times - 1) }
}

pub proof fn delay_never_shrinks(policy: Policy, fewer: Size, more: Size) {
  require fewer <= more

  claim policy.delay(fewer) <= policy.delay(more)

  doubling_never_shrinks(policy.base_delay.micros(), fewer, more)
}

proof fn doubling_never_shrinks(start: Int, fewer: Int, more: Int) {
  require start > 0 and fewer <= more
  decreases more - fewer

  claim doubled(start, fewer) <= doubled(start, more)

  if fewer < more { doubling_never_shrinks(start, fewer, more - 1) }
}
