// The table that `list` prints.
import unicode
import ./ids { ProgramId }
import ./lifecycle { Lifecycle }
import ./programs { Programs }

pub fn of_programs(programs: Programs, now: MonotonicTime) -> Text {
  var rows: List<List<Text>> = [["NAME", "STATE", "PID", "RUNS", "FAILURES", "LAST RUN"]]
  for id in programs.listed { rows.push(row(programs, id, now)) }
  unicode.format_table(rows, [])
}

fn row(programs: Programs, id: ProgramId, now: MonotonicTime) -> List<Text> {
  lifecycle = programs.all[id].lifecycle
  [
    programs.all[id].config.name,
    describe_state(lifecycle, now),
    programs.pid(id).map(pid => "{pid}") else "-",
    "{lifecycle.starts}",
    "{lifecycle.backoff.quick_failures}",
    lifecycle.last_status?.describe() else "-",
  ]
}

pub fn describe_state(lifecycle: Lifecycle, now: MonotonicTime) -> Text {
  if lifecycle.unrecorded is not none { return "held" }
  match lifecycle.state {
    :waiting(_) if lifecycle.is_pending => "pending"
    :waiting(until) => "waiting {max(until - now, 0s).round_up(1s).seconds()}s"
    :running(since) => "running {(now - since).seconds()}s"
    :stopping => "stopping"
    :restarting => "restarting"
    :stopped => "stopped"
    :finished => "finished"
    :gave_up => "gave up"
  }
}
