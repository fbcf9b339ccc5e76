// One run of a program, from the start of its process until nothing of it is left.
import exec
import ./exits { Status }
import ./group { Group }
import ./pause_budget { PauseBudget }

// How long an exit is put off for what's left of its run to die, and how often that's looked at.
pub const leftover_wait = 5s
const leftover_retry_delay = 20ms

// What's known of the run's own process.
pub type Stage =
  // `since` is from after the start, which may be slow, so that it never overstates the run's
  // health. The time in `State.running` is from before the start, and is only for showing.
  | alive(since: MonotonicTime)
  | found_dead  // Its exit has yet to be reported.
  | exited(Leftovers)

// The others in its group, which have yet to die of their SIGKILL. `status` is how it exited.
pub data Leftovers { status: Status, give_up_at: MonotonicTime, retry: MonotonicTime }

pub type Run {
  group: Group,
  pub readonly stage: Stage,
  grace: Duration,  // The `stop_grace` that it began with, whatever a reload says later.
  pub readonly pause_budget: PauseBudget? = none,  // It has one while it's being stopped.
}

// `pid` is a process that has just been started.
pub fn Run.new(pid: Int, grace: Duration) -> Run {
  Run { stage: :alive(Clock.monotonic()), group: Group.led_by(pid), grace }
}

pub fn Run.alive_since(self) -> MonotonicTime? {
  if @stage is :alive(since) { since } else { none }
}

pub fn Run.leftovers(self) -> Leftovers? {
  if @stage is :exited(leftovers) { leftovers } else { none }
}

// Asks the system whether its process is alive. `child` is none if that's known to have ended.
pub fn Run.check_alive(edit self, child: exec.ChildId?) -> Bool {
  // Where /proc doesn't show it, a dead process seems alive until it's reaped.
  if @group.is_leader_alive() and child is some(id) and not Exec.has_ended(id) { return true }
  @stage = :found_dead
  false
}

pub type Killed = all_dead | still_dying | given_up

// Kills whatever is left in its group, now that its process has exited. If that's still dying, this
// has to be called again when its `leftovers` say.
pub fn Run.kill_leftovers(edit self, status: Status, give_up_at: MonotonicTime) -> Killed {
  if @group.kill() { return :all_dead }
  now = Clock.monotonic()
  if now >= give_up_at { return :given_up }
  @stage = :exited(Leftovers { status, give_up_at, retry: now + leftover_retry_delay })
  :still_dying
}

// From now on, its viewers may only keep it paused for so long.
pub fn Run.limit_pauses(edit self) { @pause_budget = PauseBudget.new(@grace) }

pub fn Run.set_paused(edit self, is_paused: Bool, now: MonotonicTime) {
  if edit @pause_budget is some(budget) { budget.set_paused(is_paused, now) }
}
