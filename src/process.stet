// Starts a configured command, and reads how it ended.
import exec
import ./config { ProgramConfig }
import ./exits { Status }

pub fn start(program: ProgramConfig) -> exec.StartResult {
  // In a tree, whatever the program started ends with it, so nothing of one run meets the next.
  options = exec.Start { output: :pipe, error: :pipe, group: :tree(0s) }
  exec.start(exec.any_command(program.command), options)
}

pub fn status_of(result: exec.RunResult) -> Status {
  match result.status {
    :exited(code) => :code(code)
    :killed(signal) => :signal(signal)
    :not_runnable => :not_started("it isn't a program")
    :failed(cause) => :not_started("{cause}")
    // These only say why the process was stopped, and not how it then ended.
    :canceled | :timed_out | :needs_terminal | :too_large => match result.stop_result {
      some(:exited(code)) => :code(code)
      some(:killed(signal)) => :signal(signal)
      some(:gone | :timed_out) | none => :unknown
    }
  }
}
