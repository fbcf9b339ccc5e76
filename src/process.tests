fn status(ending: exec.ExitStatus, stop_result: exec.StopResult?) -> Status {
  status_of(exec.RunResult { status: ending, stop_result })
}

test status {
  :exited(3), none                  => :code(3)
  :killed(11), none                 => :signal(11)
  :not_runnable, none               => :not_started("it isn't a program")
  :failed(:missing), none           => :not_started("no such file or folder")
  :canceled, some(:exited(7))       => :code(7)
  :canceled, some(:killed(9))       => :signal(9)
  :canceled, some(:timed_out)       => :unknown
  :needs_terminal, some(:killed(9)) => :signal(9)
}
