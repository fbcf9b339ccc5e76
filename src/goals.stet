// What an operator's start, stop or restart waits for before it's answered.
//
// A goal names a run, so it isn't confused by what other operators ask for meanwhile.
import ./lifecycle { Action, Lifecycle }
import ./protocol { Ending }

pub type Goal = begun(run: Int) | ended(run: Int)

// `lifecycle` has just had `action` applied to it.
pub fn Goal.of(action: Action, lifecycle: Lifecycle) -> Goal {
  match action {
    :stop => :ended(lifecycle.starts)
    :start | :restart if lifecycle.state is :running(_) => :begun(lifecycle.starts)
    :start | :restart => :begun(lifecycle.starts + 1)
  }
}

// Returns the answer, or none while the operator has to wait.
pub fn Goal.outcome(self, lifecycle: Lifecycle) -> Ending? {
  is_over = not lifecycle.state.has_process()
  match self {
    :ended(run) => if is_over or lifecycle.starts > run { :ok } else { none }
    :begun(run) if lifecycle.starts >= run => {
      if is_over and lifecycle.last_status is some(status) and status is :not_started(_) {
        :error("it {status.describe()}")
      } else {
        :ok
      }
    }
    :begun(_) if lifecycle.state.is_to_stay_down() => :error("it was told to stop meanwhile")
    :begun(_) if lifecycle.unrecorded is not none => {
      :error("it won't start until its last exit can be recorded")
    }
    :begun(_) => none
  }
}
