// Starts a configured command, and reads how it ended.
import exec
import ./config { ProgramConfig }
import ./exits { Status }

pub data NotStarted { status: Status }

pub fn start(program: ProgramConfig) -> exec.Child {
  options = exec.Start {
    output: :pipe,
    error: :pipe,
    // In a tree, whatever the program started ends with it, so nothing of one run meets the next.
    group: :tree(0s),
    // The operator chose the command, so it gets the variables and rights that it would in a shell.
    overrides: exec.any_environment(),
    privileges: exec.any_privileges(),
  }

  why: exec.ExitStatus = match take exec.start(exec.any_command(program.command), options) {
    :started(child) => return child
    :not_runnable => :not_runnable
    :failed(cause) => :failed(cause)
  }

  fail NotStarted { status: status_of(exec.RunResult { status: why }) }
}

pub fn status_of(result: exec.RunResult) -> Status {
  match result.status {
    :exited(code) => :code(code)
    :killed(signal) => :signal(signal)
    :not_runnable => :not_started("it isn't a program")
    :failed(cause) => :not_started("{cause}")
    // These only say why the process was stopped, and not how it then ended.
    :canceled | :timed_out | :needs_terminal | :too_large => match result.stop_result {
      some(:exited(code)) => :code(code)
      some(:killed(signal)) => :signal(signal)
      some(:gone | :timed_out) | none => :unknown
    }
  }
}
