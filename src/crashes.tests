// Tests when a program that has crashed starts again.
import exec { Script }
import server/scenarios { set_disk_fault, wait }
import ./scenes {
  logged, long_run, recorded_exits, start_supervisor, two_programs_config, web_config, with_config,
}

with scenarios

test "a crashing program waits longer each time, until the supervisor gives up" {
  with_config(web_config, () => {
    Exec.register("httpd", Script { code: 3 })
    supervisor = start_supervisor()
    for starts, pause in [800ms, 2s, 4s, 1h] {
      wait(pause)
      expect Exec.calls.size == starts + 1
    }

    expect Exec.calls[0] == ["httpd", "-f"]
    expect logged(supervisor, "started", "run") == [1, 2, 3, 4]
    expect logged(supervisor, "exited", "code") == [3, 3, 3, 3]
    expect logged(supervisor, "will restart", "delay_ms") == [1000, 2000, 4000]
    expect logged(supervisor, "gave up", "quick_failures") == [4]
    expect recorded_exits() == List.filled_by(4, at => "\"web\",\"run\":{at + 1},\"code\":3")
  })
}

test "two crashing programs each keep to their own waits" {
  with_config(two_programs_config, () => {
    Exec.register("httpd", Script { code: 3 })
    Exec.register("dbd", Script { code: 4 })
    supervisor = start_supervisor()
    wait(400ms)

    // web starts after 0, 1, 3 and 7 s, and db after 0 and 5 s.
    for starts in [3, 3, 4, 4, 5, 5, 6] {
      wait(1s)
      expect Exec.calls.size == starts
    }

    expect logged(supervisor, "exited", "code")[2..] == [3, 3, 4, 3]
  })
}

test "a program that can't be started fails like any other" {
  with_config(web_config, () => {
    supervisor = start_supervisor()
    wait(1m)
    expect logged(supervisor, "gave up", "quick_failures") == [4]
    expect recorded_exits()[3] == `"web","run":4,"not_started":"no such file or folder"`
  })
}

test "a file that isn't a program fails like any other" {
  with_config(web_config, () => {
    Exec.register("httpd", Script { runnable: false })
    supervisor = start_supervisor()
    wait(1m)
    expect logged(supervisor, "gave up", "quick_failures") == [4]
    expect recorded_exits()[3] == `"web","run":4,"not_started":"it isn't a program"`
  })
}

test "a program waits for a full disk to take its exit" {
  with_config(web_config, () => {
    Exec.register("httpd", long_run)
    Exec.register_once("httpd", Script { steps: [:sleep(1s)], code: 3 })
    supervisor = start_supervisor()
    set_disk_fault(:full)
    wait(1m)
    expect Exec.calls.size == 1 and recorded_exits().is_empty()
    expect logged(supervisor, "held until its exit can be recorded", "run") == [1]

    set_disk_fault(:ok)
    wait(2s)
    expect Exec.calls.size == 2 and recorded_exits() == [`"web","run":1,"code":3`]
  })
}
