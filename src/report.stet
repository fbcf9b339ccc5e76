// Words what happens to a run, for its viewers and for the log.
import io
import logging
import ./exits { Status }

pub type Report =
  | started(pid: Int)
  | outlasted_kill  // Something in its group is still alive, and won't be waited for.
  | ended(Status)
  | will_restart(wait: Duration, quick_failures: Size)
  | gave_up(quick_failures: Size)
  | held(io.Error)  // Its exit couldn't be recorded.
  | recorded_late   // It was held, and its exit has now been recorded.

// Returns what its viewers are told, if anything.
pub fn Report.note(self) -> Text? {
  match self {
    :started(pid) => "started as process {pid}"
    :ended(status) => status.describe()
    :will_restart(wait, _) => "will restart in {wait}"
    :gave_up(count) => "won't restart, after {count.with_noun("quick failure", "quick failures")}"
    :outlasted_kill | :held(_) | :recorded_late => none
  }
}

pub fn Report.log(self, program: Str, run: Size) {
  with Log = logging.ExtraFields { fields: [("program", "{program}")], numbers: [("run", run)] } {
    match self {
      :started(pid) => logging.log(:info, "started", numbers: [("pid", pid)])
      :outlasted_kill => logging.error("gave up on a process that outlasted SIGKILL")
      :ended(:code(code)) => logging.log(:info, "exited", numbers: [("code", code)])
      :ended(:signal(signal)) => logging.log(:info, "exited", numbers: [("signal", signal)])
      :ended(:not_started(reason)) => logging.error("not started", [("reason", "{reason}")])
      :ended(:unknown) => logging.error("didn't end when killed")
      :will_restart(wait, count) => logging.log(:warn, "will restart", numbers: [
        ("quick_failures", count),
        ("delay_ms", wait.ms()),
      ])
      :gave_up(count) => logging.log(:error, "gave up", numbers: [("quick_failures", count)])
      :held(e) => logging.error("held until its exit can be recorded", [("error", "{e}")])
      :recorded_late => logging.info("exit recorded")
    }
  }
}
