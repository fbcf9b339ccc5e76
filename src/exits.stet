// How a run ended, and the file where each exit is recorded.
//
// The log isn't enough for that, since it drops lines if its reader stalls.
import io
import json
import system
import time

pub type Status =
  | code(Int)
  | signal(Int)
  | not_started(reason: Text)
  | unknown  // It wasn't seen to end, even after SIGKILL.

pub fn Status.describe(self) -> Text {
  match self {
    :code(code) => "exited with code {code}"
    :signal(signal) => "was killed by signal {signal}"
    :not_started(reason) => "couldn't be started: {reason}"
    :unknown => "didn't end when it was killed"
  }
}

// `run` counts the program's starts from 1, since the supervisor began.
pub data Exit { program: Text, run: Size, time: Moment, status: Status }

fn Exit.line(self) -> Text {
  fields = json.object().put("time", time.format(@time)).put("program", @program).put("run", @run)
  with_status = match @status {
    :code(code) => fields.put("code", code)
    :signal(signal) => fields.put("signal", signal)
    :not_started(reason) => fields.put("not_started", reason)
    :unknown => fields.put("unknown", true)
  }

  "{with_status.finish()}\n"
}

// Shows that an exit is on the disk. Only `ExitFile.record` makes one.
pub check Recorded { pub exit: Exit }

pub type ExitFile { path: Path }

// Makes sure that the file can be written, so that a wrong path is noticed before the first crash.
pub fn ExitFile.open(path: Path) -> ExitFile {
  // Whoever can read the file can lock it, and so keep every crashed program down.
  system.private_file_modes()
  io.append_lines(path, "", wait: 5s)
  ExitFile { path }
}

pub fn ExitFile.record(self, exit: Exit) -> Recorded {
  claim if succeeds {
    result.exit == exit and io.append_lines(lines: exit.line().bytes) returned _
  }

  // Waiting for another process's lock would hold up every program and viewer.
  io.append_lines(@path, exit.line(), wait: 0s)
  Recorded { exit }
}
