// Records each exit, however many tries it takes, and holds up a shutdown for the last ones.
part of programs

const record_retry_delay = 1s
const shutdown_retry_delay = 50ms  // A shutdown has few seconds, and may need many tries.

// How long a shutdown keeps trying to record its exits, once the programs have all ended.
const last_record_wait = 5s

// What a shutdown is waiting for.
type Shutdown = programs_to_end | exits_to_record(until: MonotonicTime)

// If the write fails, `do_due_work` tries it again.
fn Programs.record_exit(edit self, id: ProgramId) {
  edit program = @all[id]
  exit = program.lifecycle.unrecorded else return
  recorded = @exit_file.record(exit) catch e {
    if program.record_retry is none { program.report(:held(e)) }
    delay = if @shutdown is none { record_retry_delay } else { shutdown_retry_delay }
    program.record_retry = Clock.monotonic() + delay
    return
  }

  program.lifecycle.mark_recorded(recorded)
  if program.record_retry.take() is not none { program.report(:recorded_late) }
}

fn Programs.has_unrecorded_exit(self) -> Bool {
  @listed.any(id => @all[id].lifecycle.unrecorded is not none)
}

pub fn Programs.is_shutting_down(self) -> Bool { @shutdown is not none }

// Stops every program, and has any exit that's held tried again at once. It only does so once.
pub fn Programs.begin_shutdown(edit self) {
  if @is_shutting_down() { return }
  logging.info("shutting down")
  @shutdown = :programs_to_end
  for id in @listed.keys() {
    @apply(id, :stop)
    if @all[id].record_retry is not none { @all[id].record_retry = Clock.monotonic() }
  }
}

// Returns true once a shutdown has nothing more to wait for.
pub fn Programs.advance_shutdown(edit self) -> Bool {
  if @shutdown is some(:programs_to_end) and not @has_process() {
    @shutdown = :exits_to_record(Clock.monotonic() + last_record_wait)
  }

  @shutdown is some(:exits_to_record(until))
    and (not @has_unrecorded_exit() or Clock.monotonic() >= until)
}

// Tries once more to record the exits that couldn't be, and returns whether none is left.
pub fn Programs.finish_recording(edit self) -> Bool {
  claim result == every program in @all { program.lifecycle.unrecorded is none }

  for id in 0..@all.size { @record_exit(id) }
  not @has_unrecorded_exit()
}
