// Runs the programs, by carrying out what each one's Lifecycle decides. This file has their state,
// and hands each event and deadline to one of the parts.
part programs/runs, programs/recording, programs/reloads

import children { Children }
import exec
import logging
import ./changes { Change }
import ./config { Config, Name, ProgramConfig }
import ./exits { Exit, ExitFile, Status }
import ./group { Group }
import ./ids { ProgramId }
import ./lifecycle { Action, Lifecycle }
import ./lines { Lines }
import ./output { Output }
import ./process
import ./report { Report }
import ./run { Run, leftover_wait }

pub type Program {
  pub readonly config: ProgramConfig,
  pub readonly lifecycle: Lifecycle,
  pub readonly output: Output,
  pub readonly is_removed: Bool,  // It isn't in the config.
  run: Run? = none,               // It has one for as long as it has a process.
  // When to try again to record its exit. It's none unless the last try failed.
  record_retry: MonotonicTime? = none,
}
  claim @lifecycle.policy == @config.restart
  claim if @run is not none { @lifecycle.state.has_process() }
  // A removed program never starts.
  claim if @is_removed { @lifecycle.state is :stopping | :stopped }

// Returns a program that's as good as removed, for a reload to add.
fn Program.new(entry: ProgramConfig, config: Config, now: MonotonicTime) -> Program {
  var lifecycle = Lifecycle.new(entry.restart, now)
  lifecycle.apply(:stop, now)
  output = Output.new(entry.name, config.max_line_bytes, config.recent_lines)
  Program { config: entry, lifecycle, output, is_removed: true }
}

// Whether it has been removed, and its last run has ended.
pub fn Program.is_gone(self) -> Bool { @is_removed and not @lifecycle.state.has_process() }

// Whether viewers that are all full may hold it up.
pub fn Program.may_pause(self, now: MonotonicTime) -> Bool {
  not (@run?.pause_budget is some(budget) and budget.is_spent(now))
}

fn Program.report(edit self, report: Report) {
  if report.note() is some(note) { @output.add_note(note) }
  report.log(@config.name, @lifecycle.starts)
}

pub type Programs {
  pub readonly config: Config,
  // Every name that has been in a config, so that one that comes back carries on its run numbers.
  pub readonly all: List<Program> = [],
  // Those in the config, in its order, and then the removed ones that have an exit to record.
  pub readonly listed: Set<ProgramId> = Set(),
  processes: Children<ProgramId>,
  exit_file: ExitFile,
  shutdown: Shutdown? = none,
}
  // No program is lost sight of while it has a process, or an exit to record.
  claim every id in @listed { id < @all.size }
  claim every id, program in @all {
    @listed.has(id) or (program.is_gone() and program.lifecycle.unrecorded is none)
  }

  claim every id, program in @all {
    every earlier in 0..id { @all[earlier].config.name != program.config.name }
  }

  // So an id that a request, a viewer or a process has never comes to mean another program.
  claim every method {
    @all.size >= old @all.size and every id, before in old @all {
      @all[id].config.name == before.config.name
        and @all[id].lifecycle.starts >= before.lifecycle.starts
    }
  }

pub fn Programs.new(config: Config, exit_file: ExitFile) -> Programs {
  var programs = Programs {
    config,
    processes: Children<ProgramId>.new(max_queued_bytes: 0),  // They're sent no input.
    exit_file,
  }

  programs.reconfigure(config)
  programs
}

// Waits until there's something for `handle_events`, or until it's canceled.
pub fn Programs.wait(edit self) { @processes.wait() }

pub fn Programs.handle_events(edit self) {
  // A run only ends when its own process does, and with that status.
  claim before Programs.end_run_once_dead(_, id, status, _) {
    last Children<ProgramId>.next returned some(:exited(ended, how))
      and ended == id
      and status == process.status_of(how)
  }

  while @processes.next() is some(event) {
    match take event {
      :output(id, chunk) => @all[id].output.add_output(chunk)
      :error(id, chunk) => @all[id].output.add_error(chunk)
      :exited(id, result) => {
        @end_run_once_dead(id, process.status_of(result), Clock.monotonic() + leftover_wait)
      }
      :writable(_) => {}
    }
  }
}

pub fn Programs.take_fresh_lines(edit self, id: ProgramId) -> Lines { @all[id].output.take_fresh() }

// A program that isn't read blocks once its pipe is full.
pub fn Programs.set_reading(edit self, id: ProgramId, is_reading: Bool, now: MonotonicTime) {
  require id < @all.size
  proved require is_reading or @all[id].may_pause(now)

  claim Children<ProgramId>.pause(key: id, stream: :output, on: not is_reading) called
  claim Children<ProgramId>.pause(key: id, stream: :error, on: not is_reading) called
  claim Children<ProgramId>.pause.calls.size == 2
  claim @all.size == old @all.size
    and every other in 0..@all.size { other == id or @all[other].run == (old @all)[other].run }

  @processes.pause(id, :output, not is_reading)
  @processes.pause(id, :error, not is_reading)
  if edit @all[id].run is some(run) { run.set_paused(not is_reading, now) }
}

// Returns when `do_due_work` next has something to do, or a pause has to end.
pub fn Programs.next_deadline(self) -> MonotonicTime? {
  claim every id in @listed {
    if (@all[id].record_retry else @all[id].lifecycle.next_start()) is some(due) {
      result is some(time) and time <= due
    }
  }

  claim every id in @listed {
    if @all[id].run?.pause_budget?.deadline() is some(due) { result is some(time) and time <= due }
  }

  claim every id in @listed {
    if @all[id].run?.leftovers() is some(left) { result is some(time) and time <= left.retry }
  }

  claim every id in @listed {
    if @all[id].health_due() is some(due) { result is some(time) and time <= due }
  }

  work = @listed.filter_map(id => @all[id].record_retry else @all[id].lifecycle.next_start())
  pauses = @listed.filter_map(id => @all[id].run?.pause_budget?.deadline())
  kills = @listed.filter_map(id => @all[id].run?.leftovers()?.retry)
  looks = @listed.filter_map(id => @all[id].health_due())
  (work + pauses + kills + looks).min()
}

pub fn Programs.do_due_work(edit self) {
  ids = @listed.keys()
  for id in ids { @check_health(id, Clock.monotonic()) }
  for id in ids {
    if @all[id].run?.leftovers() is some(left) and left.retry <= Clock.monotonic() {
      @end_run_once_dead(id, left.status, left.give_up_at)
    }

    if @all[id].record_retry is some(due) and due <= Clock.monotonic() { @record_exit(id) }
  }

  @release_pending()
  for id in ids { @start_if_due(id, Clock.monotonic()) }
}

// Finds a program that's in the config.
pub fn Programs.find(self, name: Str) -> ProgramId? {
  claim if result is some(id) {
    id < @all.size and @all[id].config.name == name and not @all[id].is_removed
  } else {
    every program in @all { program.config.name != name or program.is_removed }
  }

  @listed.keys().first_where(id => @all[id].config.name == name and not @all[id].is_removed)
}

pub fn Programs.apply(edit self, id: ProgramId, action: Action) {
  require action is :stop or not (@is_shutting_down() or @all[id].is_removed)

  edit program = @all[id]
  was_being_stopped = program.lifecycle.state.is_being_stopped()
  program.lifecycle.apply(action, Clock.monotonic())
  if program.lifecycle.state.is_being_stopped() and not was_being_stopped {
    @processes.stop(id)
    if edit program.run is some(run) { run.limit_pauses() }
  }
}

pub fn Programs.has_process(self) -> Bool {
  @listed.any(id => @all[id].lifecycle.state.has_process())
}

pub fn Programs.pid(self, id: ProgramId) -> Int? { Exec.pid(try @processes.child(id)) }
