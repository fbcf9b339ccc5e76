// Tests what keeps a supervisor from starting.
import server/scenarios { run_command, wait }
import ./scenes { ask, failure, long_run, serve_command, start_supervisor, web_config, with_config }

with scenarios

test "a wrong config starts nothing" {
  with_config(`{"programs": [{"name": "web", "command": ["httpd"], "restrat": {}}]}`, () => {
    result = run_command(serve_command)
    expect result.exit_code == 2 and result.stderr.contains("restrat") and Exec.calls.is_empty()
  })
}

test "an exit file that can't be written starts nothing" {
  with_config(web_config, () => {
    result = run_command("-s control serve --config config.json --exits nowhere/exits")
    expect result.exit_code == 1 and result.stderr.contains("nowhere") and Exec.calls.is_empty()
  })
}

test "a second supervisor starts nothing, but one can follow a killed one" {
  with_config(web_config, () => {
    Exec.register("httpd", long_run)
    first = start_supervisor()
    expect run_command(serve_command) == failure("another one is already running for this socket")
    expect Exec.calls.size == 1

    first.signal(:kill)
    wait(1s)
    expect ask("list") == failure(`can't connect, so it may not be running: "./control": refused`)
    _ = start_supervisor()
    expect ask("list").exit_code == 0 and Exec.calls.size == 2
  })
}
