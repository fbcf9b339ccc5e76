import exec { Script }
import server/scenarios { run_command, set_disk_fault, wait }
import ./scenes {
  config_of, entry, logged, long_run, recorded_exits, send_raw, serve_command, start_supervisor,
  stubborn_run, web_config, with_config,
}

with scenarios

test "a crashing program waits longer each time, until the supervisor gives up" {
  with_config(web_config, () => {
    Exec.register("httpd", Script { code: 3 })
    supervisor = start_supervisor()
    for starts, pause in [800ms, 2s, 4s, 1h] {
      wait(pause)
      expect Exec.calls.size == starts + 1
    }

    expect Exec.calls[0] == ["httpd", "-f"]
    expect logged(supervisor, "started", "run") == [1, 2, 3, 4]
    expect logged(supervisor, "exited", "code") == [3, 3, 3, 3]
    expect logged(supervisor, "will restart", "delay_ms") == [1000, 2000, 4000]
    expect logged(supervisor, "gave up", "quick_failures") == [4]
    expect recorded_exits() == List.filled_by(4, at => "\"web\",\"run\":{at + 1},\"code\":3")
  })
}

const two_programs = `
  {"programs": [
    {"name": "web", "command": ["httpd"], "stop_grace_ms": 3000},
    {"name": "db", "command": ["dbd"], "restart": {"base_delay_ms": 2500}}
  ]}
  `

test "two crashing programs each keep to their own waits" {
  with_config(two_programs, () => {
    Exec.register("httpd", Script { code: 3 })
    Exec.register("dbd", Script { code: 4 })
    supervisor = start_supervisor()
    wait(400ms)

    // web starts after 0, 1, 3 and 7 s, and db after 0 and 5 s.
    for starts in [3, 3, 4, 4, 5, 5, 6] {
      wait(1s)
      expect Exec.calls.size == starts
    }

    expect logged(supervisor, "exited", "code")[2..] == [3, 3, 4, 3]
  })
}

test "a program that can't be started fails like any other" {
  with_config(web_config, () => {
    supervisor = start_supervisor()
    wait(1m)
    expect logged(supervisor, "gave up", "quick_failures") == [4]
    expect recorded_exits()[3] == `"web","run":4,"not_started":"no such file or folder"`
  })
}

test "a file that isn't a program fails like any other" {
  with_config(web_config, () => {
    Exec.register("httpd", Script { runnable: false })
    supervisor = start_supervisor()
    wait(1m)
    expect logged(supervisor, "gave up", "quick_failures") == [4]
    expect recorded_exits()[3] == `"web","run":4,"not_started":"it isn't a program"`
  })
}

test "a program waits for a full disk to take its exit" {
  with_config(web_config, () => {
    Exec.register("httpd", long_run)
    Exec.register_once("httpd", Script { steps: [:sleep(1s)], code: 3 })
    supervisor = start_supervisor()
    set_disk_fault(:full)
    wait(1m)
    expect Exec.calls.size == 1 and recorded_exits().is_empty()
    expect logged(supervisor, "held until its exit can be recorded", "run") == [1]

    set_disk_fault(:ok)
    wait(2s)
    expect Exec.calls.size == 2 and recorded_exits() == [`"web","run":1,"code":3`]
  })
}

test "a signal stops the programs, and records how they ended" {
  with_config(web_config, () => {
    is_stubborn = each(false, true)
    Exec.register("httpd", Script { ..long_run, ignores_signals: is_stubborn })
    supervisor = start_supervisor()
    supervisor.signal(each(:term, :int, :quit))
    expect supervisor.wait_for_exit(9s) == if is_stubborn { none } else { 0 }
    expect supervisor.wait_for_exit(2s) == 0
    expect recorded_exits() == ["\"web\",\"run\":1,\"signal\":{if is_stubborn { 9 } else { 15 }}"]
  })
}

test "a shutdown fails if it leaves an exit unrecorded" {
  with_config(web_config, () => {
    Exec.register("httpd", long_run)
    supervisor = start_supervisor()
    set_disk_fault(:full)
    supervisor.signal(:term)
    expect supervisor.wait_for_exit(5s) is none and supervisor.wait_for_exit(200ms) == 1
    expect logged(supervisor, "exited", "signal") == [15]
  })
}

test "a shutdown keeps to the set grace, and starts no program that was waiting" {
  with_config(two_programs, () => {
    Exec.register("httpd", stubborn_run)
    Exec.register("dbd", Script { code: 4 })
    supervisor = start_supervisor()
    wait(3s)
    supervisor.signal(:term)
    expect supervisor.wait_for_exit(2900ms) is none and supervisor.wait_for_exit(200ms) == 0
    expect Exec.calls.size == 2
    expect recorded_exits() == [`"db","run":1,"code":4`, `"web","run":1,"signal":9`]
  })
}

test "a shutdown tries again at once to record an exit, and fails if even one is left" {
  with_config(two_programs, () => {
    Exec.register("httpd", Script { steps: [:sleep(1s)], code: 3 })
    Exec.register("dbd", Script {})
    supervisor = start_supervisor()
    set_disk_fault(:full)
    wait(1200ms)
    has_room = each(true, false)
    if has_room { set_disk_fault(:ok) }
    supervisor.signal(:term)
    if not has_room { expect supervisor.wait_for_exit(5s) is none }
    expect supervisor.wait_for_exit(500ms) == if has_room { 0 } else { 1 }
    expect recorded_exits().has(`"web","run":1,"code":3`) == has_room
  })
}

type Millis = Int where 0 <= it <= 12_000

test "a shutdown records each exit once, if the file can be written within 5 s of the last" (
  grace_ms: Millis,
  outage_ms: Millis,
  is_full: Bool,
  is_watched: Bool,
) {
  grace = 1ms * (grace_ms + 1)
  outage = 1ms * outage_ms
  stubborn = entry("stubborn", "slow", "\"stop_grace_ms\": {grace.ms()}")
  with_config(config_of([entry("early", "crash"), entry("prompt"), stubborn]), () => {
    Exec.register("crash", Script { steps: [:sleep(1s)], code: 3 })
    Exec.register("sleep", long_run)
    Exec.register("slow", stubborn_run)
    supervisor = start_supervisor()
    _viewers = List.filled_by(if is_watched { 1 } else { 0 }, _ => send_raw("attach prompt\n"))
    set_disk_fault(if is_full { :full } else { :error })
    wait(10s)  // So `early` has been held for over 5 s.
    supervisor.signal(:term)

    if outage > grace + 5s - 100ms {
      expect supervisor.wait_for_exit(grace + 5s - 100ms) is none
      expect supervisor.wait_for_exit(if is_watched { 2500ms } else { 500ms }) == 1
      return
    }

    wait(outage)
    set_disk_fault(:ok)
    farewell = if is_watched { 2s } else { 0s }
    expect supervisor.wait_for_exit(max(grace - outage, 0s) + farewell + 500ms) == 0
    expect recorded_exits().sorted() == [
      `"early","run":1,"code":3`,
      `"prompt","run":1,"signal":15`,
      `"stubborn","run":1,"signal":9`,
    ]
  })
}

test "a wrong config starts nothing" {
  with_config(`{"programs": [{"name": "web", "command": ["httpd"], "restrat": {}}]}`, () => {
    result = run_command(serve_command)
    expect result.exit_code == 2 and result.stderr.contains("restrat") and Exec.calls.is_empty()
  })
}

test "an exit file that can't be written starts nothing" {
  with_config(web_config, () => {
    result = run_command("-s control serve --config config.json --exits nowhere/exits")
    expect result.exit_code == 1 and result.stderr.contains("nowhere") and Exec.calls.is_empty()
  })
}
