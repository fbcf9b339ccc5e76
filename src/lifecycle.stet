// Decides when one program starts and stops. It touches no process, file or clock, so its rules can
// be proved.
import ./exits { Exit, Recorded, Status }
import ./policy { Policy }

pub type State =
  | waiting(until: MonotonicTime)
  | running(since: MonotonicTime)
  | stopping
  | restarting  // It's being stopped, and will then start again.
  | stopped
  | finished
  | gave_up

pub fn State.has_process(self) -> Bool { self is :running(_) | :stopping | :restarting }

pub type Lifecycle {
  pub readonly policy: Policy,
  pub readonly state: State,
  pub readonly quick_failures: Size = 0,
  pub readonly starts: Size = 0,
  pub readonly recorded_exits: Size = 0,
  pub readonly last_status: Status? = none,
  pub readonly unrecorded: Exit? = none,
}
  // Every run but the latest has a recorded exit, so two never overlap.
  claim @starts
    == @recorded_exits + if @state.has_process() or @unrecorded is not none { 1 } else { 0 }
  claim not (@state.has_process() and @unrecorded is not none)
  claim (@state is :gave_up) == (@quick_failures == @policy.max_quick_failures)
  claim @quick_failures <= @policy.max_quick_failures

pub fn Lifecycle.new(policy: Policy, now: MonotonicTime) -> Lifecycle {
  Lifecycle { policy, state: :waiting(now) }
}

// Returns when the next run may begin, or none if something else has to happen first.
pub fn Lifecycle.next_start(self) -> MonotonicTime? {
  if @state is :waiting(until) and @unrecorded is none { until } else { none }
}

// Begins a run if one is due, and then returns true. The caller has to start the process.
pub fn Lifecycle.begin_run(edit self, now: MonotonicTime) -> Bool {
  claim result == old (@state is :waiting(until) and until <= now and @starts == @recorded_exits)
  claim if result {
    self == Lifecycle { ..old self, state: :running(now), starts: old @starts + 1 }
  } else {
    self == old self
  }

  due = @next_start() else return false
  if now < due { return false }
  @state = :running(now)
  @starts += 1
  true
}

// Takes note of the process's exit, and decides what comes next.
pub fn Lifecycle.end_run(edit self, exit: Exit, now: MonotonicTime) {
  require @state.has_process()

  claim @unrecorded == exit and @recorded_exits == old @recorded_exits and @policy == old @policy
  claim if old @state is :stopping { @state is :stopped }
  claim if old @state is :restarting { @state == :waiting(now) }
  claim if old @state is :running(since) and exit.status != :code(0) {
    is_quick = now - since < @policy.healthy_after
    @quick_failures == (if is_quick { old @quick_failures + 1 } else { 0 })
      and (@state is :gave_up or @state == :waiting(now + @policy.delay(@quick_failures)))
  }

  @unrecorded = exit
  @last_status = exit.status
  match @state {
    :running(_) if exit.status is :code(0) => {
      @quick_failures = 0
      @state = :finished
    }
    :running(since) => {
      @quick_failures = if now - since < @policy.healthy_after { @quick_failures + 1 } else { 0 }
      @state = if @quick_failures >= @policy.max_quick_failures {
        :gave_up
      } else {
        :waiting(now + @policy.delay(@quick_failures))
      }
    }
    :restarting => @state = :waiting(now)
    :stopping => @state = :stopped
    :waiting(_) | :stopped | :finished | :gave_up => panic("only a process can exit")
  }
}

pub fn Lifecycle.mark_recorded(edit self, recorded: Recorded) {
  require @unrecorded == recorded.exit

  claim self == Lifecycle { ..old self, unrecorded: none, recorded_exits: old @recorded_exits + 1 }

  @unrecorded = none
  @recorded_exits += 1
}

pub type Action = start | stop | restart

// Does what an operator asks. If that leaves it :stopping or :restarting, the caller has to stop
// the process.
pub fn Lifecycle.apply(edit self, action: Action, now: MonotonicTime) {
  claim @state.has_process() == (old @state).has_process()
  claim @unrecorded == old @unrecorded and @starts == old @starts
  claim (action is :stop) == (@state is :stopping | :stopped)

  if action is :start and @state is :running(_) { return }
  @quick_failures = 0
  @state = match action {
    :stop => if @state.has_process() { :stopping } else { :stopped }
    :start | :restart => if @state.has_process() { :restarting } else { :waiting(now) }
  }
}
