// The event loop, which owns all of the supervisor's state.
import sockets { SignalQueue }
import tasks
import ./control { Control }
import ./programs { Program, Programs }
import ./reloader { Reloader }

pub type Daemon { programs: Programs, control: Control, reloader: Reloader }

pub fn Daemon.new(
  take programs: Programs,
  take control: Control,
  take reloader: Reloader,
) -> Daemon {
  Daemon { programs, control, reloader }
}

// Supervises until a signal to stop has come and every program has stopped. Returns false if that
// leaves an exit unrecorded.
pub fn Daemon.run(edit self, signals: SignalQueue) -> Bool {
  // No pipe is read on a decision from before the latest start, output or change of viewers.
  claim before Programs.wait(_) {
    (after Programs.do_due_work returned _ { Daemon.pass_on_output returned _ })
      and (after Programs.handle_events returned _ { Daemon.pass_on_output returned _ })
      and (after Control.handle_events returned _ { Daemon.pass_on_output returned _ })
  }

  // The last lines, such as how each program ended, are queued before the viewers are let go.
  claim before Control.close(_) {
    after Programs.handle_events returned _ { Daemon.pass_on_output returned _ }
  }

  loop {
    @programs.do_due_work()
    @control.answer_waiting(@programs, @reloader.finish(@programs))
    @pass_on_output()
    @programs.unlist_removed()
    if @programs.advance_shutdown() { break }

    has_signal = @wait(signals)
    @programs.handle_events()
    @reloader.handle_hangups(edit @programs, @control.files_for_reload())
    @control.handle_events(edit @programs, edit @reloader)
    if has_signal { @programs.begin_shutdown() }
  }

  @control.close()
  @programs.finish_recording()
}

// Gives the new lines to the viewers, and pauses the programs whose viewers are then all full. If
// they've held up a stop for long enough, they're cut off instead. It comes just before each wait,
// which is the only place that reads a running program's output, and so before any reload can add
// back a program that has just gone.
fn Daemon.pass_on_output(edit self) {
  claim before Control.publish(_, id, lines) {
    last Programs.take_fresh_lines(_, id) returned lines
  }

  claim Control.publish.calls.size == Programs.take_fresh_lines.calls.size
  claim every id in @programs.listed {
    Control.publish(id: id) called
      and Programs.set_reading(id: id, is_reading: @control.wants_output(id)) called
  }

  claim Programs.set_reading.calls.size == @programs.listed.size

  // Only an offer of the new lines shows which viewers are full.
  claim before Programs.set_reading(_, _, _, _) {
    after Control.publish returned _ { Control.serve_viewers returned _ }
  }

  // A viewer is only parted from a program that has gone, and after that one's last lines.
  claim before Control.dismiss_viewers(_, id, name) {
    (old @programs).all[id].is_gone()
      and (old @programs).all[id].config.name == name
      and Control.publish(id: id) called
  }

  claim before Control.cut_off_if_all_full(_, _) { last Program.may_pause returned false }

  ids = @programs.listed.keys()
  for id in ids { @control.publish(id, @programs.take_fresh_lines(id)) }
  for id in ids {
    program = @programs.all[id]
    if program.is_gone() { @control.dismiss_viewers(id, program.config.name) }
  }

  now = Clock.monotonic()
  @control.serve_viewers(@programs.config.max_lag, now)
  for at, id in ids {
    invariant every done in ids[..at] {
      @programs.all[done].may_pause(now) or @control.wants_output(done)
    }

    if not @programs.all[id].may_pause(now) { @control.cut_off_if_all_full(id) }
  }

  has_full_viewer = @control.has_full_viewer()  // This saves a search for each program.
  for at, id in ids {
    invariant every later in ids[at..] {
      @programs.all[later].may_pause(now) or @control.wants_output(later)
    }

    @programs.set_reading(id, not has_full_viewer or @control.wants_output(id), now)
  }
}

// Waits for the next event or deadline, and returns whether a signal to stop came.
fn Daemon.wait(edit self, signals: SignalQueue) -> Bool {
  now = Clock.monotonic()
  deadlines = [@programs.next_deadline(), @control.next_deadline(@programs.config.max_lag, now)]
  deadline = deadlines.filter_map(time => time).min()
  timeout = deadline.map(time => time - now) else forever
  places = @control.places(@programs)
  (_, signal, _) = tasks.cancel_when_with(
    edit @programs,
    () => tasks.race(
      () => @control.wait(places),
      () => signals.next(max(timeout, 0s)),
      () => @reloader.wait(),
    ),
    (edit programs) => programs.wait(),
  )

  // A wait that's canceled at once, as each is under a flood of output, doesn't look for a signal.
  signal is not none or signals.next(0s) is not none
}
