// One run's process group.
//
// The run's stet-exec helper kills all that it leaves behind, unless the helper is killed first.
// std's `kill_group_after_exit` does nothing then either, so the supervisor signals the group
// itself.
import io
import unix

pub type Group { id: Int, leader_start: Int? } where id > 1

// `pid` is a process that has just been started, and leads its group.
pub fn Group.led_by(pid: Int) -> Group { Group { id: pid, leader_start: start_time(pid) } }

// Sends SIGKILL to whatever is in the group, and returns whether all of that has died.
pub fn Group.kill(self) -> Bool {
  // An id is only given to a new process once its group is empty.
  if @is_id_reused() { return true }
  if ProcessControl.signal_group(@id, :kill) is :failed(:missing) { return true }

  // A dead process stays in its group until it's reaped, which nobody may ever do.
  names = io.list_names("/proc") catch _ { return false }
  for name in names {
    if name.to_int() is none { continue }
    stat = io.read("/proc/{name}/stat") catch _ { continue }  // It has gone, or is hidden from us.
    if live_group(stat) == @id { return false }
  }

  true
}

// Whether the run's own process is alive. This asks the system, since its helper may be slow to
// say.
pub fn Group.is_leader_alive(self) -> Bool {
  if @is_id_reused() { return false }
  stat = io.read("/proc/{@id}/stat") catch _ { return Process.is_alive(@id) }  // It may be hidden.
  live_group(stat) is not none
}

fn Group.is_id_reused(self) -> Bool { start_time(@id) is some(start) and start != @leader_start }

fn start_time(pid: Int) -> Int? {
  if Machine.process(pid) is :ok(info) { info.start_time } else { none }
}

// Returns a process's group, or none if it's dead. `stat` is its line in /proc, whose fields follow
// its name in parentheses.
fn live_group(stat: [u8]) -> Int? {
  fields = (try stat.cut_last(')').1).words().list()
  [state, _, group, ..] = fields else return none
  has_other_threads = fields.get(17)?.to_int() is some(threads) and threads > 1
  if state != "Z" or has_other_threads { group.to_int() } else { none }
}
