// Tests who may connect, and how their requests are read.
import exec { Script }
import sockets
import tasks
import server/scenarios { CommandResult, start_command, wait }
import ./scenes {
  ask, config_of, entry, long_run, read_to_end, recorded_exits, reply_to, send_raw,
  start_supervisor, stubborn_run, web_config, with_config, with_supervisor,
}

with scenarios

test "list shows each program's state" {
  config = `
    {"programs": [
      {"name": "web", "command": ["httpd"]},
      {"name": "flaky", "command": ["crash"]},
      {"name": "broken", "command": ["crash"], "restart": {"max_quick_failures": 1}},
      {"name": "once", "command": ["true"]}
    ]}
    `
  with_config(config, () => {
    Exec.register("httpd", long_run)
    Exec.register("crash", Script { code: 3 })
    Exec.register("true", Script {})
    _ = start_supervisor()
    wait(4s)
    expect ask("list").stdout.lines() == [
      "NAME    STATE       PID      RUNS  FAILURES  LAST RUN",
      "web     running 4s  4000001  1     0         -",
      "flaky   waiting 3s  -        3     3         exited with code 3",
      "broken  gave up     -        1     1         exited with code 3",
      "once    finished    -        1     0         exited with code 0",
    ]
  })
}

test "a request may come in pieces, and a silent client holds nobody up" {
  with_config(web_config, () => {
    _ = start_supervisor()
    slow = send_raw("li")
    expect ask("list").exit_code == 0
    slow.add("st\r\n")
    expect read_to_end(slow).ends_with("\n.ok\n")
  })
}

test "a connection with no whole request after 60 s is closed, but a quiet viewer isn't" {
  with_config(web_config, () => {
    Exec.register("httpd", long_run)
    _ = start_supervisor()
    silent = send_raw(each("", "li"))
    viewer = start_command("-s control attach web")
    slow = send_raw("li")
    wait(59s)
    if each(false, true) { silent.add("s") }  // This gains it no time.
    slow.add("st\n")
    expect read_to_end(slow).ends_with("\n.ok\n")

    expect tasks.limit_waits(1100ms, () => read_to_end(silent)) == ".error no request\n"
    expect viewer.wait_for_exit(1h) is none
  })
}

test "a request that takes over 60 s to carry out is still answered" {
  with_config(config_of([entry("web", "httpd", `"stop_grace_ms": 90000`)]), () => {
    Exec.register("httpd", stubborn_run)
    _ = start_supervisor()
    expect reply_to("stop web") == ".ok\n"
  })
}

test "a wrong request gets an error" {
  with_config(web_config, () => {
    _ = start_supervisor()
    expect reply_to("lsit") == ".error unknown request\n"
    expect read_to_end(send_raw("x".repeat(70_000))) == ".error that request is too long\n"

    unfinished = send_raw("list")
    Net.shutdown(unfinished)
    expect read_to_end(unfinished) == ".error a request has to end with a newline\n"
  })
}

test "a request needs exactly its own words, however they're spaced, and only the first counts" {
  with_supervisor(config_of([entry("a"), entry("b")]), _ => {
    for request in ["", "list a", "stop", "stop a b", "STOP a", "stop .a", "reload now"] {
      expect reply_to(request) == ".error unknown request\n"
    }

    for arguments in ["", "stop", "attach", "stop .a"] {
      result = ask(arguments)
      expect result.exit_code == 2 and result.stdout == ""
    }

    expect recorded_exits().is_empty()
    expect reply_to("  stop   a\nstop b") == ".ok\n"
    states = ask("list").stdout.lines()[1..].map(row => row.words().list()[..2].join(" "))
    expect states == ["a stopped", "b running"]
  })
}

test "another user is refused" {
  with_config(web_config, () => {
    _ = start_supervisor()
    stranger = sockets.Credentials { process: 7, user: 1234, group: 0 }
    Sockets.peer_credentials.answer_next(each(:known(stranger), :unknown))
    expect ask("list") == CommandResult {
      exit_code: 1,
      stderr: "supervisor: only root and the supervisor's own user may connect\n",
    }
  })
}

test "root and the supervisor's own user may connect, though it isn't root" {
  with_config(web_config, () => {
    _ = start_supervisor()
    (user, exit_code) = each((0, 0), (1000, 0), (1001, 1))
    Process.user.answer_next(1000)
    Sockets.peer_credentials.answer_next(:known(sockets.Credentials { process: 7, user, group: 0 }))
    expect ask("list").exit_code == exit_code
  })
}
