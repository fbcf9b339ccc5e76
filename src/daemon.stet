// The event loop, which owns all of the supervisor's state.
import sockets { SignalQueue }
import tasks
import ./control { Control }
import ./programs { Programs }

pub type Daemon { programs: Programs, control: Control }

pub fn Daemon.new(take programs: Programs, take control: Control) -> Daemon {
  Daemon { programs, control }
}

// Supervises until a signal has come and every program has stopped. Returns false if that leaves an
// exit unrecorded.
pub fn Daemon.run(edit self, signals: SignalQueue) -> Bool {
  loop {
    @programs.do_due_work()
    @control.answer_waiting(@programs)
    if @programs.is_shutting_down and not @programs.has_process() { break }

    has_signal = @wait(signals)
    @programs.handle_events()
    @control.handle_events(edit @programs)
    if has_signal and not @programs.is_shutting_down { @programs.begin_shutdown() }
  }

  @control.close()
  @programs.finish_recording()
}

// Waits for the next event or deadline, and returns whether a signal came.
fn Daemon.wait(edit self, signals: SignalQueue) -> Bool {
  timeout = @programs.next_deadline().map(deadline => deadline - Clock.monotonic()) else forever
  (_, signal) = tasks.cancel_when_with(
    edit @programs,
    () => tasks.race(() => @control.wait(), () => signals.next(max(timeout, 0s))),
    (edit programs) => programs.wait(),
  )

  // A wait that's canceled at once, as each is under a flood of output, doesn't look for a signal.
  signal is not none or signals.next(0s) is not none
}
