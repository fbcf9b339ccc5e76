// These run the real main, with a simulated disk, clock and child processes.
import exec { Script }
import json
import server/scenarios { HostProcess, read_file, run_command, set_disk_fault, start_command, wait }

with scenarios

const serve_command = "serve --config config.json --exits exits"

const web_config = `
  {"programs": [{"name": "web", "command": ["httpd", "-f"], "restart": {"max_quick_failures": 4}}]}
  `

const long_run = Script { steps: [:sleep(24h)] }

fn with_config(config: Str, scene: fn()) {
  scenarios.run(main, autostart: false, files: [("config.json", config)], () => {
    Exec.only_scripts = true
    scene()
  })
}

fn start_supervisor() -> HostProcess {
  supervisor = start_command(serve_command)
  wait(100ms)
  supervisor
}

// Returns the exit file's lines, from the program's name on.
fn recorded_exits() -> List<Text> {
  text = read_file("exits") else panic("there's no exit file")
  text.lines().map(line => copy (line.cut_text(`"program":`).1 else line).trim_suffix("}"))
}

// Returns one number from each of the log's records that have this message.
fn logged(supervisor: HostProcess, message: Str, field: Str) -> List<Int> {
  supervisor.stderr().lines().filter_map(line => {
    record = json.parse(line)
    if record.at("msg").text() == message { record.at(field).int() } else { none }
  })
}

test "a crashing program waits longer each time, until the supervisor gives up" {
  with_config(web_config, () => {
    Exec.register("httpd", Script { code: 3 })
    supervisor = start_supervisor()
    for starts, pause in [800ms, 2s, 4s, 1h] {
      wait(pause)
      expect Exec.calls.size == starts + 1
    }

    expect Exec.calls[0] == ["httpd", "-f"]
    expect logged(supervisor, "started", "run") == [1, 2, 3, 4]
    expect logged(supervisor, "exited", "code") == [3, 3, 3, 3]
    expect logged(supervisor, "will restart", "delay_ms") == [1000, 2000, 4000]
    expect logged(supervisor, "gave up", "quick_failures") == [4]
    expect recorded_exits() == List.filled_by(4, at => "\"web\",\"run\":{at + 1},\"code\":3")
  })
}

test "a program that can't be started fails like any other" {
  with_config(web_config, () => {
    supervisor = start_supervisor()
    wait(1m)
    expect logged(supervisor, "gave up", "quick_failures") == [4]
    expect recorded_exits()[3] == `"web","run":4,"not_started":"no such file or folder"`
  })
}

test "a program waits for a full disk to take its exit" {
  with_config(web_config, () => {
    Exec.register("httpd", long_run)
    Exec.register_once("httpd", Script { steps: [:sleep(1s)], code: 3 })
    supervisor = start_supervisor()
    set_disk_fault(:full)
    wait(1m)
    expect Exec.calls.size == 1 and recorded_exits().is_empty()
    expect logged(supervisor, "held until its exit can be recorded", "run") == [1]

    set_disk_fault(:ok)
    wait(2s)
    expect Exec.calls.size == 2 and recorded_exits() == [`"web","run":1,"code":3`]
  })
}

test "a signal stops the programs, and records how they ended" {
  with_config(web_config, () => {
    is_stubborn = each(false, true)
    Exec.register("httpd", Script { ..long_run, ignores_signals: is_stubborn })
    supervisor = start_supervisor()
    supervisor.signal(each(:term, :int, :hup))
    expect supervisor.wait_for_exit(9s) == if is_stubborn { none } else { 0 }
    expect supervisor.wait_for_exit(2s) == 0
    expect recorded_exits() == ["\"web\",\"run\":1,\"signal\":{if is_stubborn { 9 } else { 15 }}"]
  })
}

test "a shutdown fails if it leaves an exit unrecorded" {
  with_config(web_config, () => {
    Exec.register("httpd", long_run)
    supervisor = start_supervisor()
    set_disk_fault(:full)
    supervisor.signal(:term)
    expect supervisor.wait_for_exit(5s) == 1
    expect logged(supervisor, "exited", "signal") == [15]
  })
}

test "a wrong config starts nothing" {
  with_config(`{"programs": [{"name": "web", "command": ["httpd"], "restrat": {}}]}`, () => {
    result = run_command(serve_command)
    expect result.exit_code == 2 and result.stderr.contains("restrat") and Exec.calls.is_empty()
  })
}
