import exec { Script, ScriptStep }
import json
import net
import tasks
import server/scenarios {
  CommandResult, HostProcess, remove_file, run_command, set_disk_fault, start_command, wait,
  write_file,
}
import ./scenes {
  ask, config_of, entry, logged, long_run, read_to_end, recorded_exits, send_raw, serve_command,
  start_supervisor, with_config,
}

with scenarios

fn dry_run() -> Text { read_to_end(send_raw("reload dry-run\n")) }

fn reload() -> Text { read_to_end(send_raw("reload\n")) }

fn set_programs(entries: [Text], more: Str = "") {
  write_file("config.json", config_of(entries, more))
}

// Runs the scene with a supervisor for these programs. `sleep` ends at SIGTERM, and `slow` 2 s
// later.
fn with_programs(entries: [Text], scene: fn(HostProcess)) {
  with_config(config_of(entries), () => {
    Exec.register("sleep", long_run)
    Exec.register("slow", Script { ..long_run, ignores_signals: true })
    Exec.register("false", Script { code: 1 })
    scene(start_supervisor())
  })
}

fn slow_entry(name: Str, command: Str = "slow") -> Text {
  entry(name, command, `"stop_grace_ms": 2000`)
}

// Returns each row of `list` as its name, the first word of its state, and its number of runs.
fn listed() -> List<Text> {
  table_lines = ask("list").stdout.lines().map(line => copy line)
  runs_at = table_lines[0].bytes.find_bytes("RUNS") else panic("there's no such column")
  table_lines[1..].map(row => "{row.words().list()[..2].join(" ")} {row[runs_at..].cut(' ').0}")
}

test "a dry run lists the programs that differ in byte order, and then the settings" {
  with_programs(["a", "b", "c", "d", "e"].map(name => entry(name)), _ => {
    expect dry_run() == ".ok\n"

    _ = ask("stop e")
    write_file(
      "config.json",
      config_of(
        [
          entry("e", "sleep 200"),
          entry("d", more: `"stop_grace_ms": 1`),
          entry("c", "sleep 200"),
          entry("a", more: `"stop_grace_ms": 10000, "restart": {"base_delay_ms": 500}`),
          entry("a-"),
          entry("Z"),
        ],
        `"max_lag": {"bytes": 1}, "max_line_bytes": 9, "recent_lines": 5`,
      ),
    )

    expect dry_run().lines() == [
      "added Z", "added a-", "removed b", "restarted c", "updated d", "updated e",
      "set recent_lines", "set max_line_bytes", "set max_lag", ".ok",
    ]
    expect Exec.calls.size == 5
  })
}

test "a config is refused with the reason that serve gives, on one line" {
  with_config(config_of([]), () => {
    _ = start_supervisor()
    match each(0..5) {
      0 => remove_file("config.json")
      1 => write_file("config.json", "")
      2 => write_file("config.json", "\{\n.ok\n")
      3 => write_file("config.json", config_of([], `"x\n.ok\r\n": 1, "y\n": 2`))
      else => write_file("config.json", config_of([entry(`a\n.ok`)]))
    }

    reason = run_command(serve_command).stderr.trim_prefix("supervisor: ")
    expect reason.contains("config.json") and reason.lines().size == 1
    expect dry_run() == ".error {reason}" and reload() == ".error {reason}"
  })
}

test "a reload changes only the programs that differ, and a dry run none" {
  with_programs([entry("a"), entry("b"), entry("c")], _ => {
    entries = [entry("d"), entry("c", "sleep 200"), entry("a", more: `"stop_grace_ms": 10000`)]
    set_programs(entries, `"recent_lines": 5`)
    printed = CommandResult { stdout: "removed b\nrestarted c\nadded d\nset recent_lines\n" }
    expect ask("reload --dry-run") == printed
    expect listed() == ["a running 1", "b running 1", "c running 1"] and Exec.signals.is_empty()

    expect ask("reload") == printed
    expect listed() == ["d running 1", "c running 2", "a running 1"]
    expect Exec.calls[3..] == [["sleep", "100"], ["sleep", "200"]]
    expect recorded_exits().sorted() == [`"b","run":1,"signal":15`, `"c","run":1,"signal":15`]
    expect reload() == ".ok\n"

    set_programs(entries + [entry("b")], `"recent_lines": 5`)
    expect reload() == "added b\n.ok\n" and listed().last() == "b running 2"
  })
}

test "a refused reload changes nothing" {
  with_programs([entry("a")], _ => {
    set_programs([entry("a", more: `"restart": {"base_delay_ms": 0}`), entry("b")])
    result = ask(each("reload", "reload --dry-run"))
    expect result.exit_code == 1
      and result.stdout == ""
      and result.stderr.contains("must be above 0")
    expect listed() == ["a running 1"]
    expect read_to_end(send_raw("start b\n")) == ".error no program is named b\n"
  })
}

// Replaces `old`, which takes 2 s to stop, and returns the connection half a second into that.
fn begin_slow_reload() -> net.Conn {
  set_programs([entry("new"), entry("other")])
  connection = send_raw("reload\n")
  wait(500ms)
  connection
}

const slow_reload_answer = "added new\nremoved old\nadded other\n.ok\n"

test "a reload's starts wait for its stops, while other requests are served" {
  with_programs([slow_entry("old")], _ => {
    connection = begin_slow_reload()
    expect listed() == ["new pending 0", "other pending 0", "old stopping 1"]
    for action in ["start", "stop", "restart", "attach"] {
      expect read_to_end(send_raw("{action} old\n")) == ".error no program is named old\n"
    }

    expect reload() == ".error a reload is under way\n" and dry_run() == reload()
    expect ask("stop other") == CommandResult {}
    wait(1s)
    expect Exec.calls.size == 1
    expect tasks.limit_waits(600ms, () => read_to_end(connection)) == slow_reload_answer
    expect listed() == ["new running 1", "other stopped 0"]
  })
}

test "a start of a pending program waits too, and a client that leaves cancels nothing" {
  with_programs([slow_entry("old")], _ => {
    Net.close(begin_slow_reload())
    if each(false, true) { _ = ask("stop new") }
    expect ask(each("start new", "restart new")) == CommandResult {}
    expect recorded_exits().size == 1 and listed() == ["new running 1", "other running 1"]
  })
}

test "a reload's stops go together, while the other programs are supervised" {
  crashing = entry("crashing", "false", `"restart": {"base_delay_ms": 400}`)
  with_programs([slow_entry("a"), slow_entry("b"), entry("c"), crashing], _ => {
    set_programs([slow_entry("b", "slow 2"), entry("c", "sleep 200"), crashing])
    connection = send_raw("reload\n")
    wait(1500ms)
    expect listed() == ["b restarting 1", "c pending 1", "crashing waiting 2", "a stopping 1"]
    expect tasks.limit_waits(600ms, () => read_to_end(connection))
      == "removed a\nrestarted b\nrestarted c\n.ok\n"
    expect listed() == ["b running 2", "c running 2", "crashing waiting 2"]
  })
}

test "a shutdown wins over a reload" {
  with_programs([slow_entry("old")], supervisor => {
    connection = begin_slow_reload()
    supervisor.signal(:term)
    for answer in [read_to_end(connection), reload(), dry_run()] {
      expect answer == ".error it's shutting down\n"
    }

    expect supervisor.wait_for_exit(2s) == 0 and Exec.calls.size == 1
    expect recorded_exits() == [`"old","run":1,"signal":9`]
  })
}

test "what a changed entry does depends on the program's state" {
  gives_up = `"restart": {"max_quick_failures": 1}`
  waits = entry("c", "false", `"restart": {"base_delay_ms": 30000}`)
  with_programs([entry("a"), entry("b", "missing", gives_up), waits, entry("d")], supervisor => {
    _ = ask("stop a")
    expect listed() == ["a stopped 1", "b gave 1", "c waiting 1", "d running 1"]
    set_programs([
      entry("a", "sleep 200"),
      entry("b", "sleep 200", gives_up),
      waits.replace("30000", `30000, "max_delay_ms": 100`),
      entry("d", more: `"restart": {"max_quick_failures": 3}`),
      entry("e", "missing"),
    ])

    expect reload()
      == "updated a\nrestarted b\nupdated c\nupdated d\nadded e\n.error not started: e\n"
    wait(10ms)
    expect listed() == ["a stopped 1", "b running 2", "c waiting 2", "d running 1", "e waiting 1"]
    expect logged(supervisor, "will restart", "delay_ms") == [30_000, 1000, 100]
    expect ask("start a") == CommandResult {} and Exec.calls.last() == ["sleep", "200"]
    wait(1s)
    expect listed().last() == "e waiting 2"
  })
}

test "only a new command starts a finished program, and only that or a new policy ends a wait" {
  waits = `"restart": {"base_delay_ms": 30000}`
  with_config(
    config_of([entry("a", "true"), entry("b", "true"), entry("c", "missing", waits)]),
    () => {
      Exec.register("true", Script {})
      _ = start_supervisor()
      set_programs([
        entry("a", "true 2"),
        entry("b", "true", waits),
        entry("c", "missing", waits + `, "stop_grace_ms": 1`),
      ])

      expect reload() == "restarted a\nupdated b\nupdated c\n.ok\n"
      wait(20s)
      expect listed() == ["a finished 2", "b finished 1", "c waiting 1"]
      expect ask("list").stdout.contains("waiting 10s  -    1     1 ")
    },
  )
}

test "a stop ends with the program's removal" {
  with_programs([entry("a")], _ => {
    _ = ask("stop a")
    set_programs([])
    expect reload() == "removed a\n.ok\n"
    set_programs([entry("a")])
    expect reload() == "added a\n.ok\n" and listed() == ["a running 2"]
  })
}

test "the programs that weren't started are named in byte order" {
  with_programs([], _ => {
    set_programs([
      entry("b", "missing", `"restart": {"max_quick_failures": 1}`),
      entry("c"),
      entry("a", "missing"),
    ])
    expect ask("reload") == CommandResult {
      exit_code: 1,
      stdout: "added a\nadded b\nadded c\n",
      stderr: "supervisor: not started: a b\n",
    }
  })
}

test "a removed program is listed until its exit is recorded, and can't run again before" {
  with_programs([entry("a")], _ => {
    set_programs([])
    set_disk_fault(:full)
    expect reload() == "removed a\n.ok\n" and listed() == ["a held 1"]
    expect reload() == ".ok\n" and listed() == ["a held 1"]

    comes_back = each(true, false)
    if comes_back {
      set_programs([entry("a")])
      expect reload() == "added a\n.error not started: a\n"
    }

    wait(1m)
    expect Exec.calls.size == 1
    set_disk_fault(:ok)
    wait(2s)
    expect recorded_exits() == [`"a","run":1,"signal":15`]
    expect listed() == if comes_back { ["a running 2"] } else { [] }
  })
}

test "a removed program's viewers get its last lines and a note, and nothing if it comes back" {
  with_config(config_of([slow_entry("a", "polite"), entry("b", "ticker")]), () => {
    Exec.register("polite", Script { steps: [:sleep(2s), :stdout("bye")], ignores_signals: true })
    var ticks = List<ScriptStep>()
    for tick in 1..=6 { ticks += [:sleep(1s), :stdout("{tick}\n")] }
    Exec.register("ticker", Script { steps: ticks + [:sleep(24h)] })
    _ = start_supervisor()
    both = start_command("-s control attach a b")
    only_a = send_raw("attach a\n")
    wait(1s)
    set_programs([entry("b", "ticker")])
    expect reload() == "removed a\n.ok\n"
    last_lines = ["a out: bye", "a note: exited with code 0", "a note: removed"]
    expect read_to_end(only_a).lines()[2..] == last_lines[..] + [".ok"]

    set_programs([entry("b", "ticker"), entry("a", "polite")])
    expect reload() == "added a\n.ok\n"
    later = start_command("-s control attach a")
    wait(10s)
    expect both.stdout().lines().filter(line => line.starts_with("a "))[2..] == last_lines
    expect both.stdout().lines().filter_map(line => line.strip_prefix("b out: ")).join("")
      == "123456"
    expect later.stdout().lines()[1..]
      == ["a note: attached (running 0s)", "a out: bye", "a note: exited with code 0"]
  })
}

test "a viewer is told once of each removal, whether or not the program was running or is held" {
  with_programs([entry("a"), entry("b")], _ => {
    _ = ask("stop a")
    viewer = send_raw("attach a b\n")
    wait(1s)
    set_programs([])
    set_disk_fault(each(:ok, :full))
    _ = reload()
    expect read_to_end(viewer).lines()[5..]
      == ["a note: removed", "b note: was killed by signal 15", "b note: removed", ".ok"]
  })
}

test "a restarted program keeps its viewers and its recent lines" {
  with_programs([entry("a")], _ => {
    early = start_command("-s control attach a")
    wait(1s)
    set_programs([entry("a", "sleep 200")])
    expect reload() == "restarted a\n.ok\n"
    late = start_command("-s control attach a")
    wait(1s)
    for viewer in [early, late] {
      expect viewer.stdout().count("started as process") == 2 and viewer.exit_code() is none
    }
  })
}

// Returns the changes and the error of each reload in the log.
fn logged_reloads(supervisor: HostProcess) -> List<(Text, Text)> {
  supervisor.stderr().lines().filter_map(line => {
    record = json.parse(line)
    message = record.at("msg").text()
    if not message.starts_with("reload") { return none }
    reason = if message == "reloaded" { "" } else { record.at("error").text() }
    (copy record.at("changes").text(), copy reason)
  })
}

test "SIGHUP reloads, and logs the outcome" {
  with_programs([entry("a")], supervisor => {
    match each(0..3) {
      0 => remove_file("config.json")
      1 => write_file("config.json", "programs")
      else => set_programs([entry("a", more: `"restart": {"base_delay_ms": 0}`), entry("b")])
    }

    supervisor.signal(:hup)
    wait(100ms)
    reason = dry_run().trim_prefix(".error ").trim()
    expect logged_reloads(supervisor) == [("", reason)] and listed() == ["a running 1"]

    set_programs([entry("a"), entry("b"), entry("c", "missing")])
    supervisor.signal(:hup)
    wait(100ms)
    expect logged_reloads(supervisor)[1..] == [("added b, added c", "not started: c")]
    expect listed() == ["a running 1", "b running 1", "c waiting 1"]
  })
}

test "the SIGHUPs that come during a reload cause one more, unless there's a shutdown" {
  with_programs([slow_entry("old")], supervisor => {
    connection = begin_slow_reload()
    set_programs([entry("new"), entry("other"), entry("extra")])
    for _ in 0..each(1, 3) {
      supervisor.signal(:hup)
      wait(100ms)
    }

    if each(false, true) {
      supervisor.signal(:term)
      expect supervisor.wait_for_exit(4s) == 0 and Exec.calls.size == 1
      return
    }

    expect read_to_end(connection) == slow_reload_answer
    wait(100ms)
    expect Exec.calls.size == 4
    expect listed() == ["new running 1", "other running 1", "extra running 1"]
    wait(1m)
    expect logged_reloads(supervisor)
      == [("added new, removed old, added other", ""), ("added extra", "")]
  })
}

test "a program that a waiting SIGHUP adds straight back has none of its old viewers" {
  with_programs([slow_entry("old")], supervisor => {
    viewer = send_raw("attach old\n")
    wait(1s)
    _connection = begin_slow_reload()
    set_programs([entry("old")])
    supervisor.signal(:hup)
    expect read_to_end(viewer).ends_with("killed by signal 9\nold note: removed\n.ok\n")
    wait(1s)
    expect listed() == ["old running 2"]
  })
}
