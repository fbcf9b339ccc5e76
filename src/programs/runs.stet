// Starts each run, looks whether it has become healthy, and ends it once nothing of it is left.
part of programs

// How long an exit is put off if some other process still has the program's pipes open. What the
// program itself left in them is read, however long that takes.
const held_pipe_wait = 200ms

// How many random numbers a wait is picked by. That's far more than there are waits to pick from.
const roll_count = 1 << 56

fn Programs.start_if_due(edit self, id: ProgramId, now: MonotonicTime) {
  require id < @all.size

  spec program = old @all[id]
  spec is_due = program.lifecycle.state is :waiting(until)
    and until <= now
    and program.lifecycle.starts == program.lifecycle.recorded_exits
    and not program.lifecycle.is_pending
  claim before process.start(config) { is_due and config == program.config }
  claim process.start.calls.size == if is_due { 1 } else { 0 }
  claim @all[id].lifecycle.starts == program.lifecycle.starts + if is_due { 1 } else { 0 }

  if @all[id].lifecycle.begin_run(now) { @launch(id) }
}

fn Programs.launch(edit self, id: ProgramId) {
  require id < @all.size
  proved require @all[id].lifecycle.state.has_process()

  claim (@all[id].run is not none) == @all[id].lifecycle.state.has_process()

  child = process.start(@all[id].config) catch failure { return @end_run(id, failure.status) }
  edit program = @all[id]
  pid = Exec.pid(child)
  grace = program.config.stop_grace
  program.run = Run.new(pid, grace)
  program.report(:started(pid))
  program.output.begin_run(@config.max_line_bytes)

  stop = exec.StopOptions { grace, read_after: held_pipe_wait }
  if not @processes.add(id, :started(child), stop: stop) {
    panic("a Lifecycle never begins a run before the last one has ended")
  }
}

// Returns when to look whether its run has become healthy.
fn Program.health_due(self) -> MonotonicTime? {
  if @lifecycle.is_healthy() { return none }
  (try @run?.alive_since()) + @config.restart.healthy_after
}

fn Programs.check_health(edit self, id: ProgramId, now: MonotonicTime) {
  require id < @all.size

  // `now` is from before the look, so the run has lasted at least this long.
  spec was = old @all[id]
  claim before Lifecycle.mark_alive(_, uptime) {
    last Group.is_leader_alive returned true
      and was.run?.alive_since() is some(since)
      and uptime == now - since
  }

  claim if was.run?.alive_since() is some(since)
      and now - since >= was.config.restart.healthy_after {
    was.lifecycle.is_healthy() or Group.is_leader_alive called
  }

  claim if Group.is_leader_alive returned true and Exec.has_ended returned false {
    @all[id].lifecycle.is_healthy()
  }

  edit program = @all[id]
  edit run = program.run else return
  since = run.alive_since() else return
  if program.lifecycle.is_healthy() or now - since < program.config.restart.healthy_after { return }
  if run.check_alive(@processes.child(id)) { program.lifecycle.mark_alive(now - since) }
}

// Kills whatever is left in the group of a process that has exited. If that has yet to die, the run
// goes on until `do_due_work` has tried again.
fn Programs.end_run_once_dead(edit self, id: ProgramId, status: Status, give_up_at: MonotonicTime) {
  require id < @all.size

  claim before Programs.end_run(_, ended, how) {
    ended == id
      and how == status
      and (last Group.kill returned true
        or (last Group.kill returned false
          and last Clock.monotonic returned now
          and now >= give_up_at))
  }

  claim Programs.end_run called or @all[id].run?.leftovers()?.status == status

  edit run = @all[id].run else panic("only a process can exit")
  match run.kill_leftovers(status, give_up_at) {
    :still_dying => return
    :given_up => @all[id].report(:outlasted_kill)
    :all_dead => {}
  }

  @end_run(id, status)
}

fn Programs.end_run(edit self, id: ProgramId, status: Status) {
  require id < @all.size

  claim ExitFile.record called
  claim before ExitFile.record(_, exit) {
    exit.program == old @all[id].config.name
      and exit.run == old @all[id].lifecycle.starts
      and exit.status == status
  }

  // The wait is reported from the same moment that it's counted from.
  claim before Program.report_backoff(_, from) { Lifecycle.end_run(now: from) called }

  edit program = @all[id]
  now = Clock.monotonic()
  run = program.lifecycle.starts
  program.lifecycle.end_run(
    Exit { program: program.config.name, run, time: Clock.now(), status },
    now,
    Random.below(roll_count),
  )
  program.run = none
  program.output.end_run()
  program.report(:ended(status))
  program.report_backoff(now)
  @record_exit(id)
}

fn Program.report_backoff(edit self, now: MonotonicTime) {
  quick_failures = @lifecycle.backoff.quick_failures
  match @lifecycle.state {
    :waiting(until) => @report(:will_restart(until - now, quick_failures))
    :gave_up => @report(:gave_up(quick_failures))
    :running(_) | :stopping | :restarting | :stopped | :finished => {}
  }
}
