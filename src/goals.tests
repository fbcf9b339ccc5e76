// Tests what `start`, `stop` and `restart` do, and when they are answered.
import exec { Script }
import tasks
import server/scenarios { CommandResult, set_disk_fault, wait }
import ./scenes {
  ask, failure, long_run, read_to_end, recorded_exits, send_raw, start_supervisor, stubborn_run,
  web_config, with_config,
}

with scenarios

test "a stopped program stays stopped until it's started" {
  with_config(web_config, () => {
    Exec.register("httpd", long_run)
    _ = start_supervisor()
    expect ask("start web") == CommandResult {} and Exec.calls.size == 1
    expect ask("stop web") == CommandResult {}
    expect recorded_exits() == [`"web","run":1,"signal":15`]

    wait(1h)
    expect ask("list").stdout.contains("web   stopped")
    expect ask("stop web") == CommandResult {} and Exec.calls.size == 1
    expect ask("start web") == CommandResult {} and Exec.calls.size == 2
  })
}

test "a stop cancels a restart that's waiting, and a start skips the wait" {
  with_config(web_config, () => {
    Exec.register("httpd", Script { steps: [:sleep(1s)], code: 3 })
    _ = start_supervisor()
    wait(1s)
    expect ask("start web") == CommandResult {} and Exec.calls.size == 2

    wait(1500ms)
    expect ask("stop web") == CommandResult {}
    wait(1m)
    expect Exec.calls.size == 2
  })
}

test "a restart is answered once the old run has ended and the new one has begun" {
  with_config(web_config, () => {
    Exec.register("httpd", stubborn_run)
    _ = start_supervisor()
    operator = send_raw("restart web\n")
    Net.shutdown(operator)
    expect read_to_end(operator) == ".ok\n"
    expect Exec.calls.size == 2 and recorded_exits() == [`"web","run":1,"signal":9`]
  })
}

test "an operator is told why a program didn't start" {
  with_config(web_config, () => {
    _ = start_supervisor()
    expect ask("start wbe") == failure("no program is named wbe")
    expect ask("start web") == failure("it couldn't be started: no such file or folder")

    Exec.register("httpd", long_run)
    expect ask("start web") == CommandResult {}
    set_disk_fault(:full)
    expect ask("restart web") == failure("it won't start until its last exit can be recorded")
    expect ask("list").stdout.contains("web   held")
  })
}

test "a stop overrules a restart that's under way" {
  with_config(web_config, () => {
    Exec.register("httpd", stubborn_run)
    _ = start_supervisor()
    restarter = send_raw("restart web\n")
    wait(1s)
    expect ask("stop web") == CommandResult {}
    expect read_to_end(restarter) == ".error it was told to stop meanwhile\n"
    expect Exec.calls.size == 1
  })
}

test "a start overrules a stop that's under way, and both are answered" {
  with_config(web_config, () => {
    Exec.register("httpd", stubborn_run)
    _ = start_supervisor()
    stopper = send_raw("stop web\n")
    wait(5s)
    expect ask("list").stdout.contains("web   stopping")
    starter = send_raw("start web\n")
    wait(4s)
    expect ask("list").stdout.contains("web   restarting") and Exec.calls.size == 1

    wait(2s)  // The second request hasn't put off the SIGKILL.
    expect Exec.calls.size == 2 and recorded_exits() == [`"web","run":1,"signal":9`]
    for operator in [stopper, starter] {
      expect tasks.limit_waits(1s, () => read_to_end(operator)) == ".ok\n"
    }
  })
}

test "operators who restart a program together all get one new run" {
  with_config(web_config, () => {
    Exec.register("httpd", stubborn_run)
    _ = start_supervisor()
    results = simulate(only: [], () => tasks.map_index(3, _ => ask("restart web")))
    expect results.all(result => result == CommandResult {})
    expect Exec.calls.size == 2 and recorded_exits().size == 1
  })
}
