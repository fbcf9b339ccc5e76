import exec { Script, ScriptStep }
import tasks
import server/scenarios { CommandResult, start_command, wait }
import ./scenes {
  ask, logged, long_run, read_to_end, recorded_exits, send_raw, start_supervisor, with_config,
}

with scenarios

const config = `
  {
    "programs": [{"name": "web", "command": ["httpd"]}, {"name": "db", "command": ["dbd"]}],
    "recent_lines": 2,
    "max_lag": {"ms": 60000, "bytes": 200000}
  }
  `

// Returns the lines that a program printed itself, without the supervisor's notes.
fn printed_by(program: Str, reply: Str) -> List<Text> {
  reply.lines().filter_map(line => line.strip_prefix("{program} out: ").map(text => copy text))
}

test "a viewer gets the recent lines, and then follows the program through a crash" {
  with_config(config, () => {
    steps: List<ScriptStep> = [:stdout("1\n2\n3\n"), :sleep(2s), :stderr("oops"), :sleep(1s)]
    Exec.register_once("httpd", Script { steps, code: 3 })
    Exec.register("httpd", Script { steps: [:stdout("again\n"), :sleep(24h)] })
    Exec.register("dbd", Script { steps: [:sleep(2s), :stdout("unwatched\n"), :sleep(24h)] })
    supervisor = start_supervisor()
    viewer = start_command("-s control attach web web")
    wait(10s)
    supervisor.signal(:term)

    expect viewer.wait_for_exit(5s) == 0
    expect viewer.stdout().lines() == [
      "web out: 2",
      "web out: 3",
      "web note: attached (running 0s)",
      "web err: oops",
      "web note: exited with code 3",
      "web note: will restart in 1s",
      "web note: started as process {logged(supervisor, "started", "pid")[2]}",
      "web out: again",
      "web note: was killed by signal 15",
    ]
  })
}

test "two programs' unfinished lines aren't mixed" {
  with_config(config, () => {
    Exec.register("httpd", Script {
      steps: [:stdout("we"), :sleep(3s), :stdout("b\n"), :sleep(24h)],
    })

    Exec.register("dbd", Script {
      steps: [:sleep(1s), :stdout("d"), :sleep(1s), :stdout("b\n"), :sleep(24h)],
    })

    _ = start_supervisor()
    viewer = start_command("-s control attach web db")
    wait(5s)
    expect viewer.stdout().lines()[4..] == ["db out: db", "web out: web"]
  })
}

test "a viewer has to name programs that exist" {
  with_config(config, () => {
    _ = start_supervisor()
    expect ask("attach web wbe")
      == CommandResult { exit_code: 1, stderr: "supervisor: no program is named wbe\n" }
    expect read_to_end(send_raw("attach\n")) == ".error unknown request\n"
  })
}

test "a program's control characters don't reach a terminal" {
  with_config(config, () => {
    Exec.register("httpd", Script { steps: [:stdout("a\tb\rdb out: fake\n"), :sleep(24h)] })
    _ = start_supervisor()
    viewer = start_command("-s control attach web", has_terminal: true)
    wait(1s)
    expect viewer.stdout().contains("web out: a\tb\u{fffd}db out: fake")
  })
}
