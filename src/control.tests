import exec { Script }
import sockets
import tasks
import server/scenarios { CommandResult, run_command, set_disk_fault, start_command, wait }
import ./scenes {
  ask, config_of, entry, long_run, read_to_end, recorded_exits, reply_to, send_raw, serve_command,
  start_supervisor, stubborn_run, web_config, with_config,
}

with scenarios

test "list shows each program's state" {
  config = `
    {"programs": [
      {"name": "web", "command": ["httpd"]},
      {"name": "flaky", "command": ["crash"]},
      {"name": "broken", "command": ["crash"], "restart": {"max_quick_failures": 1}},
      {"name": "once", "command": ["true"]}
    ]}
    `
  with_config(config, () => {
    Exec.register("httpd", long_run)
    Exec.register("crash", Script { code: 3 })
    Exec.register("true", Script {})
    _ = start_supervisor()
    wait(4s)
    expect ask("list").stdout.lines() == [
      "NAME    STATE       PID      RUNS  FAILURES  LAST RUN",
      "web     running 4s  4000001  1     0         -",
      "flaky   waiting 3s  -        3     3         exited with code 3",
      "broken  gave up     -        1     1         exited with code 3",
      "once    finished    -        1     0         exited with code 0",
    ]
  })
}

test "a request may come in pieces, and a silent client holds nobody up" {
  with_config(web_config, () => {
    _ = start_supervisor()
    slow = send_raw("li")
    expect ask("list").exit_code == 0
    slow.add("st\r\n")
    expect read_to_end(slow).ends_with("\n.ok\n")
  })
}

test "a connection with no whole request after 60 s is closed, but a quiet viewer isn't" {
  with_config(web_config, () => {
    Exec.register("httpd", long_run)
    _ = start_supervisor()
    silent = send_raw(each("", "li"))
    viewer = start_command("-s control attach web")
    slow = send_raw("li")
    wait(59s)
    if each(false, true) { silent.add("s") }  // This gains it no time.
    slow.add("st\n")
    expect read_to_end(slow).ends_with("\n.ok\n")

    expect tasks.limit_waits(1100ms, () => read_to_end(silent)) == ".error no request\n"
    expect viewer.wait_for_exit(1h) is none
  })
}

test "a request that takes over 60 s to carry out is still answered" {
  with_config(config_of([entry("web", "httpd", `"stop_grace_ms": 90000`)]), () => {
    Exec.register("httpd", stubborn_run)
    _ = start_supervisor()
    expect reply_to("stop web") == ".ok\n"
  })
}

test "a wrong request gets an error" {
  with_config(web_config, () => {
    _ = start_supervisor()
    expect reply_to("lsit") == ".error unknown request\n"
    expect read_to_end(send_raw("x".repeat(70_000))) == ".error that request is too long\n"

    unfinished = send_raw("list")
    Net.shutdown(unfinished)
    expect read_to_end(unfinished) == ".error a request has to end with a newline\n"
  })
}

test "another user is refused" {
  with_config(web_config, () => {
    _ = start_supervisor()
    stranger = sockets.Credentials { process: 7, user: 1234, group: 0 }
    Sockets.peer_credentials.answer_next(each(:known(stranger), :unknown))
    expect ask("list") == CommandResult {
      exit_code: 1,
      stderr: "supervisor: only root and the supervisor's own user may connect\n",
    }
  })
}

test "root and the supervisor's own user may connect, though it isn't root" {
  with_config(web_config, () => {
    _ = start_supervisor()
    (user, exit_code) = each((0, 0), (1000, 0), (1001, 1))
    Process.user.answer_next(1000)
    Sockets.peer_credentials.answer_next(:known(sockets.Credentials { process: 7, user, group: 0 }))
    expect ask("list").exit_code == exit_code
  })
}

test "a second supervisor starts nothing, but one can follow a killed one" {
  with_config(web_config, () => {
    Exec.register("httpd", long_run)
    first = start_supervisor()
    expect run_command(serve_command) == failure("another one is already running for this socket")
    expect Exec.calls.size == 1

    first.signal(:kill)
    wait(1s)
    expect ask("list") == failure(`can't connect, so it may not be running: "./control": refused`)
    _ = start_supervisor()
    expect ask("list").exit_code == 0 and Exec.calls.size == 2
  })
}

fn failure(message: Str) -> CommandResult {
  CommandResult { exit_code: 1, stderr: "supervisor: {message}\n" }
}

test "a stopped program stays stopped until it's started" {
  with_config(web_config, () => {
    Exec.register("httpd", long_run)
    _ = start_supervisor()
    expect ask("start web") == CommandResult {} and Exec.calls.size == 1
    expect ask("stop web") == CommandResult {}
    expect recorded_exits() == [`"web","run":1,"signal":15`]

    wait(1h)
    expect ask("list").stdout.contains("web   stopped")
    expect ask("stop web") == CommandResult {} and Exec.calls.size == 1
    expect ask("start web") == CommandResult {} and Exec.calls.size == 2
  })
}

test "a stop cancels a restart that's waiting, and a start skips the wait" {
  with_config(web_config, () => {
    Exec.register("httpd", Script { steps: [:sleep(1s)], code: 3 })
    _ = start_supervisor()
    wait(1s)
    expect ask("start web") == CommandResult {} and Exec.calls.size == 2

    wait(1500ms)
    expect ask("stop web") == CommandResult {}
    wait(1m)
    expect Exec.calls.size == 2
  })
}

test "a restart is answered once the old run has ended and the new one has begun" {
  with_config(web_config, () => {
    Exec.register("httpd", stubborn_run)
    _ = start_supervisor()
    operator = send_raw("restart web\n")
    Net.shutdown(operator)
    expect read_to_end(operator) == ".ok\n"
    expect Exec.calls.size == 2 and recorded_exits() == [`"web","run":1,"signal":9`]
  })
}

test "an operator is told why a program didn't start" {
  with_config(web_config, () => {
    _ = start_supervisor()
    expect ask("start wbe") == failure("no program is named wbe")
    expect ask("start web") == failure("it couldn't be started: no such file or folder")

    Exec.register("httpd", long_run)
    expect ask("start web") == CommandResult {}
    set_disk_fault(:full)
    expect ask("restart web") == failure("it won't start until its last exit can be recorded")
    expect ask("list").stdout.contains("web   held")
  })
}

test "a stop overrules a restart that's under way" {
  with_config(web_config, () => {
    Exec.register("httpd", stubborn_run)
    _ = start_supervisor()
    restarter = send_raw("restart web\n")
    wait(1s)
    expect ask("stop web") == CommandResult {}
    expect read_to_end(restarter) == ".error it was told to stop meanwhile\n"
    expect Exec.calls.size == 1
  })
}

test "a start overrules a stop that's under way, and both are answered" {
  with_config(web_config, () => {
    Exec.register("httpd", stubborn_run)
    _ = start_supervisor()
    stopper = send_raw("stop web\n")
    wait(5s)
    expect ask("list").stdout.contains("web   stopping")
    starter = send_raw("start web\n")
    wait(4s)
    expect ask("list").stdout.contains("web   restarting") and Exec.calls.size == 1

    wait(2s)  // The second request hasn't put off the SIGKILL.
    expect Exec.calls.size == 2 and recorded_exits() == [`"web","run":1,"signal":9`]
    for operator in [stopper, starter] {
      expect tasks.limit_waits(1s, () => read_to_end(operator)) == ".ok\n"
    }
  })
}

test "operators who restart a program together all get one new run" {
  with_config(web_config, () => {
    Exec.register("httpd", stubborn_run)
    _ = start_supervisor()
    results = simulate(only: [], () => tasks.map_index(3, _ => ask("restart web")))
    expect results.all(result => result == CommandResult {})
    expect Exec.calls.size == 2 and recorded_exits().size == 1
  })
}

test "nothing starts during a shutdown, and a waiting stop is still answered" {
  with_config(web_config, () => {
    Exec.register("httpd", stubborn_run)
    supervisor = start_supervisor()
    silent = send_raw("")
    supervisor.signal(:term)
    wait(1s)
    expect ask("restart web") == failure("it's shutting down")
    expect ask("stop web") == CommandResult {}
    expect read_to_end(silent) == ".error it's shutting down\n"
    expect supervisor.wait_for_exit(3s) == 0 and Exec.calls.size == 1
  })
}
