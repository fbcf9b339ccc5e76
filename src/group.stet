// One run's process group.
//
// The run's stet-exec helper kills all that it leaves behind, unless the helper is killed first.
// std's `kill_group_after_exit` does nothing then either, so the supervisor signals the group
// itself.
import io
import unix

pub type Group { id: Int, leader_start: Int? } where id > 1

// `pid` is a process that has just been started, and leads its group.
pub fn Group.led_by(pid: Int) -> Group { Group { id: pid, leader_start: start_time(pid) } }

// Sends SIGKILL to whatever is in the group, and returns whether all of that has died.
pub fn Group.kill(self) -> Bool {
  // An id is only given to a new process once its group is empty.
  if start_time(@id) is some(start) and start != @leader_start { return true }
  if ProcessControl.signal_group(@id, :kill) is :failed(:missing) { return true }

  // A dead process stays in its group until it's reaped, which nobody may ever do.
  names = io.list_names("/proc") catch _ { return false }
  for name in names {
    if name.to_int() is none { continue }
    stat = io.read("/proc/{name}/stat") catch _ { continue }  // It has gone, or is hidden from us.
    if is_live_member(stat, @id) { return false }
  }

  true
}

fn start_time(pid: Int) -> Int? {
  if Machine.process(pid) is :ok(info) { info.start_time } else { none }
}

// `stat` is a process's line in /proc, whose fields follow its name in parentheses.
fn is_live_member(stat: [u8], group: Int) -> Bool {
  fields = (stat.cut_last(')').1 else return false).words().list()
  [state, _, its_group, ..] = fields else return false
  has_other_threads = fields.get(17)?.to_int() is some(threads) and threads > 1
  its_group.to_int() == group and (state != "Z" or has_other_threads)
}
