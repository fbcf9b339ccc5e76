// Decides when one program starts and stops. It touches no process, file or clock, so its rules can
// be proved.
import ./exits { Exit, Recorded, Status }
import ./policy { Policy }

pub type State =
  | waiting(until: MonotonicTime)
  | running(since: MonotonicTime)
  | stopping
  | restarting  // It's being stopped, and will then start again.
  | stopped
  | finished
  | gave_up

pub fn State.has_process(self) -> Bool { self is :running(_) | :stopping | :restarting }

// Whether its process has been told to end, whatever is to follow.
pub fn State.is_being_stopped(self) -> Bool { self is :stopping | :restarting }

// Whether the latest request was a stop, whether or not its process has ended yet.
pub fn State.is_to_stay_down(self) -> Bool { self is :stopping | :stopped }

// What a program's crashes in a row have led to.
pub data Backoff {
  quick_failures: Size = 0,
  last_wait: Duration? = none,  // The one that was picked at the latest crash.
}

const no_backoff = Backoff {}

pub type Lifecycle {
  pub readonly policy: Policy,
  pub readonly state: State,
  // How long the latest run is known to have lasted. Its exit may be noticed much later than it is.
  pub readonly known_uptime: Duration = 0s,
  pub readonly backoff: Backoff = no_backoff,
  pub readonly starts: Size = 0,
  pub readonly recorded_exits: Size = 0,
  pub readonly last_status: Status? = none,
  pub readonly unrecorded: Exit? = none,
  // A reload is to start it. Whatever an operator asks, no run begins until that one's stops are
  // over.
  pub readonly is_pending: Bool = false,
}
  // Every run but the latest has a recorded exit, so two never overlap.
  claim @starts
    == @recorded_exits + if @state.has_process() or @unrecorded is not none { 1 } else { 0 }
  claim not (@state.has_process() and @unrecorded is not none)
  claim (@state is :gave_up) == (@backoff.quick_failures == @policy.max_quick_failures)
  claim @backoff.quick_failures <= @policy.max_quick_failures
  // The last wait is kept for as long as the failures add up, so that the next can be no shorter.
  claim if @backoff.last_wait is some(wait) {
    @policy.allows(@backoff.quick_failures, wait)
  } else {
    @backoff.quick_failures == 0
  }

pub fn Lifecycle.new(policy: Policy, now: MonotonicTime) -> Lifecycle {
  claim result.policy == policy and result.state == :waiting(now)
  claim result.starts == 0 and result.backoff.quick_failures == 0 and not result.is_pending

  Lifecycle { policy, state: :waiting(now) }
}

// Returns when the next run may begin, or none if something else has to happen first.
pub fn Lifecycle.next_start(self) -> MonotonicTime? {
  spec is_free = @starts == @recorded_exits and not @is_pending
  claim result == if @state is :waiting(until) and is_free { until } else { none }

  if @state is :waiting(until) and @unrecorded is none and not @is_pending { until } else { none }
}

// Begins a run if one is due, and then returns true. The caller has to start the process.
pub fn Lifecycle.begin_run(edit self, now: MonotonicTime) -> Bool {
  claim result
    == old (@state is :waiting(until)
      and until <= now
      and @starts == @recorded_exits
      and not @is_pending)
  claim if result {
    self
      == Lifecycle { ..old self, state: :running(now), starts: old @starts + 1, known_uptime: 0s }
  } else {
    self == old self
  }

  due = @next_start() else return false
  if now < due { return false }
  @state = :running(now)
  @starts += 1
  @known_uptime = 0s
  true
}

// Takes note that the process was found still running, this long after its start.
pub fn Lifecycle.mark_alive(edit self, uptime: Duration) {
  claim self == Lifecycle { ..old self, known_uptime: uptime }

  @known_uptime = uptime
}

pub fn Lifecycle.is_healthy(self) -> Bool { @known_uptime >= @policy.healthy_after }

// Takes note of the process's exit, and decides what comes next. `roll` is a random number,
// which picks any wait.
pub fn Lifecycle.end_run(edit self, exit: Exit, now: MonotonicTime, roll: Size) {
  require @state.has_process()

  claim @unrecorded == exit and @last_status == exit.status
  claim @recorded_exits == old @recorded_exits
  claim @policy == old @policy and @is_pending == old @is_pending

  // An exit that an operator asked for is no failure, whatever its status.
  claim if old @state is :stopping { @state is :stopped }
  claim if old @state is :restarting { @state == :waiting(now) }
  claim if old @state is :stopping | :restarting {
    @backoff.quick_failures == old @backoff.quick_failures
  }

  claim if old @state is :running(_) and exit.status == :code(0) {
    @state is :finished and @backoff.quick_failures == 0
  }

  claim if old @state is :running(_) and exit.status != :code(0) {
    is_quick = old @known_uptime < @policy.healthy_after
    @backoff.quick_failures == (if is_quick { old @backoff.quick_failures + 1 } else { 0 })
      and (@state is :gave_up
        or (@backoff.last_wait is some(wait) and @state == :waiting(now + wait)))
  }

  claim if old @state is :running(_) and @state is :waiting(until) and @policy.jitter_percent == 0 {
    until == now + @policy.delay(@backoff.quick_failures)
  }

  // No wait is shorter than the one for a failure fewer.
  claim if @backoff.quick_failures > old @backoff.quick_failures
      and old @backoff.last_wait is some(before) {
    @backoff.last_wait is some(wait) and wait >= before
  }

  // A program is never left down for longer than the cap, nor given up on after a healthy run.
  claim if @state is :waiting(until) { now <= until <= now + @policy.max_delay }
  claim if @state is :gave_up {
    old @state is :running(_) and old @known_uptime < @policy.healthy_after
  }

  was_healthy = @is_healthy()
  @unrecorded = exit
  @last_status = exit.status
  match @state {
    :running(_) if exit.status is :code(0) => {
      @backoff = no_backoff
      @state = :finished
    }
    :running(_) => {
      quick_failures = if was_healthy { 0 } else { @backoff.quick_failures + 1 }
      last_wait = if was_healthy { none } else { @backoff.last_wait }
      wait = @policy.pick_wait(quick_failures, last_wait, roll)
      @backoff = Backoff { quick_failures, last_wait: wait }
      @state = if quick_failures >= @policy.max_quick_failures {
        :gave_up
      } else {
        :waiting(now + wait)
      }
    }
    :restarting => @state = :waiting(now)
    :stopping => @state = :stopped
    :waiting(_) | :stopped | :finished | :gave_up => panic("only a process can exit")
  }
}

pub fn Lifecycle.mark_recorded(edit self, recorded: Recorded) {
  require @unrecorded == recorded.exit

  claim self == Lifecycle { ..old self, unrecorded: none, recorded_exits: old @recorded_exits + 1 }

  @unrecorded = none
  @recorded_exits += 1
}

pub type Action = start | stop | restart

// Does what an operator asks. If it's then being stopped, the caller has to stop the process.
pub fn Lifecycle.apply(edit self, action: Action, now: MonotonicTime) {
  claim @state.has_process() == (old @state).has_process()
  claim @unrecorded == old @unrecorded and @starts == old @starts
  claim @last_status == old @last_status
  claim @policy == old @policy and @is_pending == old @is_pending
  claim (action is :stop) == (@state is :stopping | :stopped)

  // A start leaves a running program alone. Any other request gives it all of its tries again.
  spec is_ignored = action is :start and old @state is :running(_)
  claim if is_ignored {
    self == old self
  } else {
    @backoff.quick_failures == 0 and @backoff.last_wait is none
  }

  // A start or a restart skips any wait, though not the end of the last run.
  claim if action is not :stop and not is_ignored {
    @state == if (old @state).has_process() { :restarting } else { :waiting(now) }
  }

  if action is :start and @state is :running(_) { return }
  @backoff = no_backoff
  @state = match action {
    :stop => if @state.has_process() { :stopping } else { :stopped }
    :start | :restart => if @state.has_process() { :restarting } else { :waiting(now) }
  }
}

// Takes on a reloaded policy. If it differs, the failures under the old one no longer count.
pub fn Lifecycle.set_policy(edit self, policy: Policy, now: MonotonicTime) {
  spec afresh = Lifecycle {
    ..old self,
    policy,
    backoff: Backoff { quick_failures: 0, last_wait: none },
  }

  claim if policy == old @policy {
    self == old self
  } else if old @state is :waiting(_) | :gave_up {
    self == Lifecycle { ..afresh, state: :waiting(now), is_pending: true }
  } else {
    self == afresh
  }

  if policy == @policy { return }
  @policy = policy
  @backoff = no_backoff
  if @state is :waiting(_) | :gave_up {
    @state = :waiting(now)
    @is_pending = true
  }
}

pub fn Lifecycle.mark_pending(edit self) {
  claim self == Lifecycle { ..old self, is_pending: true }

  @is_pending = true
}

// Lets it start, now that the reload's stops are over.
pub fn Lifecycle.release(edit self) {
  claim self == Lifecycle { ..old self, is_pending: false }

  @is_pending = false
}
