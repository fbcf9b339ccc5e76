// Tests how a shutdown stops the programs, and records their exits. What it writes to viewers
// needs real sockets, so test/shutdown.py has that.
import exec { Script }
import server/scenarios { CommandResult, set_disk_fault, wait }
import ./scenes {
  ask, config_of, entry, failure, logged, long_run, read_to_end, recorded_exits, send_raw,
  start_supervisor, stubborn_run, two_programs_config, web_config, with_config,
}

with scenarios

test "a signal stops the programs, and records how they ended" {
  with_config(web_config, () => {
    is_stubborn = each(false, true)
    Exec.register("httpd", Script { ..long_run, ignores_signals: is_stubborn })
    supervisor = start_supervisor()
    supervisor.signal(each(:term, :int, :quit))
    expect supervisor.wait_for_exit(9s) == if is_stubborn { none } else { 0 }
    expect supervisor.wait_for_exit(2s) == 0
    expect recorded_exits() == ["\"web\",\"run\":1,\"signal\":{if is_stubborn { 9 } else { 15 }}"]
  })
}

test "a shutdown fails if it leaves an exit unrecorded" {
  with_config(web_config, () => {
    Exec.register("httpd", long_run)
    supervisor = start_supervisor()
    set_disk_fault(:full)
    supervisor.signal(:term)
    expect supervisor.wait_for_exit(5s) is none and supervisor.wait_for_exit(200ms) == 1
    expect logged(supervisor, "exited", "signal") == [15]
  })
}

test "a shutdown keeps to the set grace, and starts no program that was waiting" {
  with_config(two_programs_config, () => {
    Exec.register("httpd", stubborn_run)
    Exec.register("dbd", Script { code: 4 })
    supervisor = start_supervisor()
    wait(3s)
    supervisor.signal(:term)
    expect supervisor.wait_for_exit(2900ms) is none and supervisor.wait_for_exit(200ms) == 0
    expect Exec.calls.size == 2
    expect recorded_exits() == [`"db","run":1,"code":4`, `"web","run":1,"signal":9`]
  })
}

test "a shutdown tries again at once to record an exit, and fails if even one is left" {
  with_config(two_programs_config, () => {
    Exec.register("httpd", Script { steps: [:sleep(1s)], code: 3 })
    Exec.register("dbd", Script {})
    supervisor = start_supervisor()
    set_disk_fault(:full)
    wait(1200ms)
    has_room = each(true, false)
    if has_room { set_disk_fault(:ok) }
    supervisor.signal(:term)
    if not has_room { expect supervisor.wait_for_exit(5s) is none }
    expect supervisor.wait_for_exit(500ms) == if has_room { 0 } else { 1 }
    expect recorded_exits().has(`"web","run":1,"code":3`) == has_room
  })
}

type Millis = Int where 0 <= it <= 12_000

test "a shutdown records each exit once, if the file can be written within 5 s of the last" (
  grace_ms: Millis,
  outage_ms: Millis,
  is_full: Bool,
  is_watched: Bool,
) {
  grace = 1ms * (grace_ms + 1)
  outage = 1ms * outage_ms
  stubborn = entry("stubborn", "slow", "\"stop_grace_ms\": {grace.ms()}")
  with_config(config_of([entry("early", "crash"), entry("prompt"), stubborn]), () => {
    Exec.register("crash", Script { steps: [:sleep(1s)], code: 3 })
    Exec.register("sleep", long_run)
    Exec.register("slow", stubborn_run)
    supervisor = start_supervisor()
    _viewers = List.filled_by(if is_watched { 1 } else { 0 }, _ => send_raw("attach prompt\n"))
    set_disk_fault(if is_full { :full } else { :error })
    wait(10s)  // So `early` has been held for over 5 s.
    supervisor.signal(:term)

    if outage > grace + 5s - 100ms {
      expect supervisor.wait_for_exit(grace + 5s - 100ms) is none
      expect supervisor.wait_for_exit(if is_watched { 2500ms } else { 500ms }) == 1
      return
    }

    wait(outage)
    set_disk_fault(:ok)
    farewell = if is_watched { 2s } else { 0s }
    expect supervisor.wait_for_exit(max(grace - outage, 0s) + farewell + 500ms) == 0
    expect recorded_exits().sorted() == [
      `"early","run":1,"code":3`,
      `"prompt","run":1,"signal":15`,
      `"stubborn","run":1,"signal":9`,
    ]
  })
}

test "nothing starts during a shutdown, and a waiting stop is still answered" {
  with_config(web_config, () => {
    Exec.register("httpd", stubborn_run)
    supervisor = start_supervisor()
    silent = send_raw("")
    supervisor.signal(:term)
    wait(1s)
    expect ask("restart web") == failure("it's shutting down")
    expect ask("stop web") == CommandResult {}
    expect read_to_end(silent) == ".error it's shutting down\n"
    expect supervisor.wait_for_exit(3s) == 0 and Exec.calls.size == 1
  })
}
