// Runs the programs. It carries out what each one's Lifecycle decides, and reports it to the log
// and to the viewers.
part programs/recording, programs/reloads

import children { Children }
import exec
import logging
import ./changes { Change }
import ./config { Config, Name, ProgramConfig }
import ./exits { Exit, ExitFile, Status }
import ./group { Group }
import ./ids { ProgramId }
import ./lifecycle { Action, Lifecycle }
import ./lines { Lines }
import ./output { Output }
import ./process
import ./report { Report }
import ./run { Run, leftover_wait }

// How long an exit is put off if some other process still has the program's pipes open. What the
// program itself left in them is read, however long that takes.
const held_pipe_wait = 200ms

// How many random numbers a wait is picked by. That's far more than there are waits to pick from.
const roll_count = 1 << 56

pub type Program {
  pub readonly config: ProgramConfig,
  pub readonly lifecycle: Lifecycle,
  pub readonly output: Output,
  pub readonly is_removed: Bool,  // It isn't in the config.
  run: Run? = none,               // It has one for as long as it has a process.
  // When to try again to record its exit. It's none unless the last try failed.
  record_retry: MonotonicTime? = none,
}
  claim @lifecycle.policy == @config.restart
  claim if @run is not none { @lifecycle.state.has_process() }
  // A removed program never starts.
  claim if @is_removed { @lifecycle.state is :stopping | :stopped }

// Returns a program that's as good as removed, for a reload to add.
fn Program.new(entry: ProgramConfig, config: Config, now: MonotonicTime) -> Program {
  var lifecycle = Lifecycle.new(entry.restart, now)
  lifecycle.apply(:stop, now)
  output = Output.new(entry.name, config.max_line_bytes, config.recent_lines)
  Program { config: entry, lifecycle, output, is_removed: true }
}

// Whether it has been removed, and its last run has ended.
pub fn Program.is_gone(self) -> Bool { @is_removed and not @lifecycle.state.has_process() }

// Whether viewers that are all full may hold it up.
pub fn Program.may_pause(self, now: MonotonicTime) -> Bool {
  not (@run?.pause_budget is some(budget) and budget.is_spent(now))
}

// Returns when to look whether its run has become healthy.
fn Program.health_due(self) -> MonotonicTime? {
  if @lifecycle.is_healthy() { return none }
  (try @run?.alive_since()) + @config.restart.healthy_after
}

pub type Programs {
  pub readonly config: Config,
  // Every name that has been in a config, so that one that comes back carries on its run numbers.
  pub readonly all: List<Program> = [],
  // Those in the config, in its order, and then the removed ones that have an exit to record.
  pub readonly listed: Set<ProgramId> = Set(),
  processes: Children<ProgramId>,
  exit_file: ExitFile,
  shutdown: Shutdown? = none,
}
  // No program is lost sight of while it has a process, or an exit to record.
  claim every id in @listed { id < @all.size }
  claim every id, program in @all {
    @listed.has(id) or (program.is_gone() and program.lifecycle.unrecorded is none)
  }

  claim every id, program in @all {
    every earlier in 0..id { @all[earlier].config.name != program.config.name }
  }

  // So an id that a request, a viewer or a process has never comes to mean another program.
  claim every method {
    @all.size >= old @all.size and every id, before in old @all {
      @all[id].config.name == before.config.name
        and @all[id].lifecycle.starts >= before.lifecycle.starts
    }
  }

pub fn Programs.new(config: Config, exit_file: ExitFile) -> Programs {
  var programs = Programs {
    config,
    processes: Children<ProgramId>.new(max_queued_bytes: 0),  // They're sent no input.
    exit_file,
  }

  programs.reconfigure(config)
  programs
}

// Waits until there's something for `handle_events`, or until it's canceled.
pub fn Programs.wait(edit self) { @processes.wait() }

pub fn Programs.handle_events(edit self) {
  // A run only ends when its own process does, and with that status.
  claim before Programs.end_run_once_dead(_, id, status, _) {
    last Children<ProgramId>.next returned some(:exited(ended, how))
      and ended == id
      and status == process.status_of(how)
  }

  while @processes.next() is some(event) {
    match take event {
      :output(id, chunk) => @all[id].output.add_output(chunk)
      :error(id, chunk) => @all[id].output.add_error(chunk)
      :exited(id, result) => {
        @end_run_once_dead(id, process.status_of(result), Clock.monotonic() + leftover_wait)
      }
      :writable(_) => {}
    }
  }
}

pub fn Programs.take_fresh_lines(edit self, id: ProgramId) -> Lines { @all[id].output.take_fresh() }

// A program that isn't read blocks once its pipe is full.
pub fn Programs.set_reading(edit self, id: ProgramId, is_reading: Bool, now: MonotonicTime) {
  require id < @all.size
  proved require is_reading or @all[id].may_pause(now)

  claim Children<ProgramId>.pause(key: id, stream: :output, on: not is_reading) called
  claim Children<ProgramId>.pause(key: id, stream: :error, on: not is_reading) called
  claim Children<ProgramId>.pause.calls.size == 2
  claim @all.size == old @all.size
    and every other in 0..@all.size { other == id or @all[other].run == (old @all)[other].run }

  @processes.pause(id, :output, not is_reading)
  @processes.pause(id, :error, not is_reading)
  if edit @all[id].run is some(run) { run.set_paused(not is_reading, now) }
}

// Returns when `do_due_work` next has something to do, or a pause has to end.
pub fn Programs.next_deadline(self) -> MonotonicTime? {
  claim every id in @listed {
    if (@all[id].record_retry else @all[id].lifecycle.next_start()) is some(due) {
      result is some(time) and time <= due
    }
  }

  claim every id in @listed {
    if @all[id].run?.pause_budget?.deadline() is some(due) { result is some(time) and time <= due }
  }

  claim every id in @listed {
    if @all[id].run?.leftovers() is some(left) { result is some(time) and time <= left.retry }
  }

  claim every id in @listed {
    if @all[id].health_due() is some(due) { result is some(time) and time <= due }
  }

  work = @listed.filter_map(id => @all[id].record_retry else @all[id].lifecycle.next_start())
  pauses = @listed.filter_map(id => @all[id].run?.pause_budget?.deadline())
  kills = @listed.filter_map(id => @all[id].run?.leftovers()?.retry)
  looks = @listed.filter_map(id => @all[id].health_due())
  (work + pauses + kills + looks).min()
}

pub fn Programs.do_due_work(edit self) {
  ids = @listed.keys()
  for id in ids { @check_health(id, Clock.monotonic()) }
  for id in ids {
    if @all[id].run?.leftovers() is some(left) and left.retry <= Clock.monotonic() {
      @end_run_once_dead(id, left.status, left.give_up_at)
    }

    if @all[id].record_retry is some(due) and due <= Clock.monotonic() { @record_exit(id) }
  }

  @release_pending()
  for id in ids { @start_if_due(id, Clock.monotonic()) }
}

fn Programs.check_health(edit self, id: ProgramId, now: MonotonicTime) {
  require id < @all.size

  // `now` is from before the look, so the run has lasted at least this long.
  spec was = old @all[id]
  claim before Lifecycle.mark_alive(_, uptime) {
    last Group.is_leader_alive returned true
      and was.run?.alive_since() is some(since)
      and uptime == now - since
  }

  claim if was.run?.alive_since() is some(since)
      and now - since >= was.config.restart.healthy_after {
    was.lifecycle.is_healthy() or Group.is_leader_alive called
  }

  claim if Group.is_leader_alive returned true and Exec.has_ended returned false {
    @all[id].lifecycle.is_healthy()
  }

  edit program = @all[id]
  edit run = program.run else return
  since = run.alive_since() else return
  if program.lifecycle.is_healthy() or now - since < program.config.restart.healthy_after { return }
  if run.check_alive(@processes.child(id)) { program.lifecycle.mark_alive(now - since) }
}

// Finds a program that's in the config.
pub fn Programs.find(self, name: Str) -> ProgramId? {
  claim if result is some(id) {
    id < @all.size and @all[id].config.name == name and not @all[id].is_removed
  } else {
    every program in @all { program.config.name != name or program.is_removed }
  }

  @listed.keys().first_where(id => @all[id].config.name == name and not @all[id].is_removed)
}

pub fn Programs.apply(edit self, id: ProgramId, action: Action) {
  require action is :stop or not (@is_shutting_down() or @all[id].is_removed)

  edit program = @all[id]
  was_being_stopped = program.lifecycle.state.is_being_stopped()
  program.lifecycle.apply(action, Clock.monotonic())
  if program.lifecycle.state.is_being_stopped() and not was_being_stopped {
    @processes.stop(id)
    if edit program.run is some(run) { run.limit_pauses() }
  }
}

pub fn Programs.has_process(self) -> Bool {
  @listed.any(id => @all[id].lifecycle.state.has_process())
}

pub fn Programs.pid(self, id: ProgramId) -> Int? { Exec.pid(try @processes.child(id)) }

fn Programs.start_if_due(edit self, id: ProgramId, now: MonotonicTime) {
  require id < @all.size

  spec program = old @all[id]
  spec is_due = program.lifecycle.state is :waiting(until)
    and until <= now
    and program.lifecycle.starts == program.lifecycle.recorded_exits
    and not program.lifecycle.is_pending
  claim before process.start(config) { is_due and config == program.config }
  claim process.start.calls.size == if is_due { 1 } else { 0 }
  claim @all[id].lifecycle.starts == program.lifecycle.starts + if is_due { 1 } else { 0 }

  if @all[id].lifecycle.begin_run(now) { @launch(id) }
}

fn Programs.launch(edit self, id: ProgramId) {
  require id < @all.size
  proved require @all[id].lifecycle.state.has_process()

  claim (@all[id].run is not none) == @all[id].lifecycle.state.has_process()

  child = process.start(@all[id].config) catch failure { return @end_run(id, failure.status) }
  edit program = @all[id]
  pid = Exec.pid(child)
  grace = program.config.stop_grace
  program.run = Run.new(pid, grace)
  program.report(:started(pid))
  program.output.begin_run(@config.max_line_bytes)

  stop = exec.StopOptions { grace, read_after: held_pipe_wait }
  if not @processes.add(id, :started(child), stop: stop) {
    panic("a Lifecycle never begins a run before the last one has ended")
  }
}

// Kills whatever is left in the group of a process that has exited. If that has yet to die, the run
// goes on until `do_due_work` has tried again.
fn Programs.end_run_once_dead(edit self, id: ProgramId, status: Status, give_up_at: MonotonicTime) {
  require id < @all.size

  claim before Programs.end_run(_, ended, how) {
    ended == id
      and how == status
      and (last Group.kill returned true
        or (last Group.kill returned false
          and last Clock.monotonic returned now
          and now >= give_up_at))
  }

  claim Programs.end_run called or @all[id].run?.leftovers()?.status == status

  edit run = @all[id].run else panic("only a process can exit")
  match run.kill_leftovers(status, give_up_at) {
    :still_dying => return
    :given_up => @all[id].report(:outlasted_kill)
    :all_dead => {}
  }

  @end_run(id, status)
}

fn Programs.end_run(edit self, id: ProgramId, status: Status) {
  require id < @all.size

  claim ExitFile.record called
  claim before ExitFile.record(_, exit) {
    exit.program == old @all[id].config.name
      and exit.run == old @all[id].lifecycle.starts
      and exit.status == status
  }

  // The wait is reported from the same moment that it's counted from.
  claim before Program.report_backoff(_, from) { Lifecycle.end_run(now: from) called }

  edit program = @all[id]
  now = Clock.monotonic()
  run = program.lifecycle.starts
  program.lifecycle.end_run(
    Exit { program: program.config.name, run, time: Clock.now(), status },
    now,
    Random.below(roll_count),
  )
  program.run = none
  program.output.end_run()
  program.report(:ended(status))
  program.report_backoff(now)
  @record_exit(id)
}

fn Program.report(edit self, report: Report) {
  if report.note() is some(note) { @output.add_note(note) }
  report.log(@config.name, @lifecycle.starts)
}

fn Program.report_backoff(edit self, now: MonotonicTime) {
  quick_failures = @lifecycle.backoff.quick_failures
  match @lifecycle.state {
    :waiting(until) => @report(:will_restart(until - now, quick_failures))
    :gave_up => @report(:gave_up(quick_failures))
    :running(_) | :stopping | :restarting | :stopped | :finished => {}
  }
}
