import exec { Script }
import server/scenarios { CommandResult, run_command, wait }
import ./scenes {
  ask, long_run, read_to_end, send_raw, serve_command, start_supervisor, web_config, with_config,
}

with scenarios

test "list shows each program's state" {
  config = `
    {"programs": [
      {"name": "web", "command": ["httpd"]},
      {"name": "flaky", "command": ["crash"]},
      {"name": "broken", "command": ["crash"], "restart": {"max_quick_failures": 1}},
      {"name": "once", "command": ["true"]}
    ]}
    `
  with_config(config, () => {
    Exec.register("httpd", long_run)
    Exec.register("crash", Script { code: 3 })
    Exec.register("true", Script {})
    _ = start_supervisor()
    wait(4s)
    expect ask("list").stdout.lines() == [
      "NAME    STATE       PID      RUNS  FAILURES  LAST RUN",
      "web     running 4s  4000001  1     0         -",
      "flaky   waiting 3s  -        3     3         exited with code 3",
      "broken  gave up     -        1     1         exited with code 3",
      "once    finished    -        1     0         exited with code 0",
    ]
  })
}

test "a request may come in pieces, and a silent client holds nobody up" {
  with_config(web_config, () => {
    _ = start_supervisor()
    slow = send_raw("li")
    expect ask("list").exit_code == 0
    slow.add("st\r\n")
    expect read_to_end(slow).ends_with("\n.ok\n")
  })
}

test "a wrong request gets an error" {
  with_config(web_config, () => {
    _ = start_supervisor()
    expect read_to_end(send_raw("lsit\n")) == ".error unknown request\n"
    expect read_to_end(send_raw("x".repeat(70_000))) == ".error that request is too long\n"

    unfinished = send_raw("list")
    Net.shutdown(unfinished)
    expect read_to_end(unfinished) == ".error a request has to end with a newline\n"
  })
}

test "another user is refused" {
  with_config(web_config, () => {
    _ = start_supervisor()
    stranger = sockets.Credentials { process: 7, user: 1234, group: 0 }
    Sockets.peer_credentials.answer_next(each(:known(stranger), :unknown))
    expect ask("list") == CommandResult {
      exit_code: 1,
      stderr: "supervisor: only root and the supervisor's own user may connect\n",
    }
  })
}

test "a second supervisor starts nothing, but one can follow a killed one" {
  with_config(web_config, () => {
    Exec.register("httpd", long_run)
    first = start_supervisor()
    expect run_command(serve_command).exit_code == 1 and Exec.calls.size == 1

    first.signal(:kill)
    wait(1s)
    expect ask("list").exit_code == 1
    _ = start_supervisor()
    expect ask("list").exit_code == 0 and Exec.calls.size == 2
  })
}
