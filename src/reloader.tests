import exec { Script, ScriptStep }
import net
import tasks
import server/scenarios {
  CommandResult, HostProcess, remove_file, run_command, set_disk_fault, start_command, wait,
}
import ./scenes {
  ask, config_of, entry, log_records, logged, read_to_end, recorded_exits, reload_to, reply_to,
  send_raw, serve_command, set_config, slow_entry, start_supervisor, with_config, with_supervisor,
}
import ./viewer_scenes { Setup, flood_lines, printed_by, start_flood }

with scenarios

fn dry_run() -> Text { reply_to("reload dry-run") }

// Returns each row of `list` as its name, the first word of its state, and its number of runs.
fn listed() -> List<Text> {
  table_lines = ask("list").stdout.lines().map(line => copy line)
  runs_at = table_lines[0].bytes.find_bytes("RUNS") else panic("there's no such column")
  table_lines[1..].map(row => "{row.words().list()[..2].join(" ")} {row[runs_at..].cut(' ').0}")
}

test "a dry run lists the programs that differ in byte order, and then the settings" {
  with_supervisor(config_of(["a", "b", "c", "d", "e"].map(name => entry(name))), _ => {
    expect dry_run() == ".ok\n"

    _ = ask("stop e")
    set_config(
      config_of(
        [
          entry("e", "sleep 200"),
          entry("d", more: `"stop_grace_ms": 1`),
          entry("c", "sleep 200"),
          entry("a", more: `"stop_grace_ms": 10000, "restart": {"base_delay_ms": 500}`),
          entry("a-"),
          entry("Z"),
        ],
        `"max_lag": {"bytes": 1}, "max_line_bytes": 9, "recent_lines": 5`,
      )
    )

    expect dry_run().lines() == [
      "added Z", "added a-", "removed b", "restarted c", "updated d", "updated e",
      "set recent_lines", "set max_line_bytes", "set max_lag", ".ok",
    ]
    expect Exec.calls.size == 5
  })
}

test "a config is refused with the reason that serve gives, on one line" {
  with_config(config_of([]), () => {
    _ = start_supervisor()
    match each(0..5) {
      0 => remove_file("config.json")
      1 => set_config("")
      2 => set_config("\{\n.ok\n")
      3 => set_config(config_of([], `"x\n.ok\r\n": 1, "y\n": 2`))
      else => set_config(config_of([entry(`a\n.ok`)]))
    }

    reason = run_command(serve_command).stderr.trim_prefix("supervisor: ")
    expect reason.contains("config.json") and reason.lines().size == 1
    expect dry_run() == ".error {reason}" and reply_to("reload") == ".error {reason}"
  })
}

test "a reload changes only the programs that differ, and a dry run none" {
  with_supervisor(config_of([entry("a"), entry("b"), entry("c")]), _ => {
    entries = [entry("d"), entry("c", "sleep 200"), entry("a", more: `"stop_grace_ms": 10000`)]
    set_config(config_of(entries, `"recent_lines": 5`))
    printed = CommandResult { stdout: "removed b\nrestarted c\nadded d\nset recent_lines\n" }
    expect ask("reload --dry-run") == printed
    expect listed() == ["a running 1", "b running 1", "c running 1"] and Exec.signals.is_empty()

    expect ask("reload") == printed
    expect listed() == ["d running 1", "c running 2", "a running 1"]
    expect Exec.calls[3..] == [["sleep", "100"], ["sleep", "200"]]
    expect recorded_exits().sorted() == [`"b","run":1,"signal":15`, `"c","run":1,"signal":15`]
    expect reply_to("reload") == ".ok\n"

    expect reload_to(config_of(entries + [entry("b")], `"recent_lines": 5`)) == "added b\n.ok\n"
    expect listed().last() == "b running 2"
  })
}

test "a refused reload changes nothing" {
  with_supervisor(config_of([entry("a")]), _ => {
    set_config(config_of([entry("a", more: `"restart": {"base_delay_ms": 0}`), entry("b")]))
    result = ask(each("reload", "reload --dry-run"))
    expect result.exit_code == 1
      and result.stdout == ""
      and result.stderr.contains("must be above 0")
    expect listed() == ["a running 1"]
    expect reply_to("start b") == ".error no program is named b\n"
  })
}

// Replaces `old`, which takes 2 s to stop, and returns the connection half a second into that.
fn begin_slow_reload() -> net.Conn {
  set_config(config_of([entry("new"), entry("other")]))
  connection = send_raw("reload\n")
  wait(500ms)
  connection
}

const slow_reload_answer = "added new\nremoved old\nadded other\n.ok\n"

test "a reload's starts wait for its stops, while other requests are served" {
  with_supervisor(config_of([slow_entry("old")]), _ => {
    connection = begin_slow_reload()
    expect listed() == ["new pending 0", "other pending 0", "old stopping 1"]
    for action in ["start", "stop", "restart", "attach"] {
      expect reply_to("{action} old") == ".error no program is named old\n"
    }

    expect reply_to("reload") == ".error a reload is under way\n"
    expect dry_run() == reply_to("reload")
    expect ask("stop other") == CommandResult {}
    wait(1s)
    expect Exec.calls.size == 1
    expect tasks.limit_waits(600ms, () => read_to_end(connection)) == slow_reload_answer
    expect listed() == ["new running 1", "other stopped 0"]
  })
}

test "a start of a pending program waits too, and a client that leaves cancels nothing" {
  with_supervisor(config_of([slow_entry("old")]), _ => {
    Net.close(begin_slow_reload())
    if each(false, true) { _ = ask("stop new") }
    expect ask(each("start new", "restart new")) == CommandResult {}
    expect recorded_exits().size == 1 and listed() == ["new running 1", "other running 1"]
  })
}

test "a reload's stops go together, while the other programs are supervised" {
  crashing = entry("crashing", "false", `"restart": {"base_delay_ms": 400}`)
  with_supervisor(config_of([slow_entry("a"), slow_entry("b"), entry("c"), crashing]), _ => {
    set_config(config_of([slow_entry("b", "slow 2"), entry("c", "sleep 200"), crashing]))
    connection = send_raw("reload\n")
    wait(1500ms)
    expect listed() == ["b restarting 1", "c pending 1", "crashing waiting 2", "a stopping 1"]
    expect tasks.limit_waits(600ms, () => read_to_end(connection))
      == "removed a\nrestarted b\nrestarted c\n.ok\n"
    expect listed() == ["b running 2", "c running 2", "crashing waiting 2"]
  })
}

test "a shutdown wins over a reload" {
  with_supervisor(config_of([slow_entry("old")]), supervisor => {
    connection = begin_slow_reload()
    supervisor.signal(:term)
    for answer in [read_to_end(connection), reply_to("reload"), dry_run()] {
      expect answer == ".error it's shutting down\n"
    }

    expect supervisor.wait_for_exit(2s) == 0 and Exec.calls.size == 1
    expect recorded_exits() == [`"old","run":1,"signal":9`]
  })
}

test "what a changed entry does depends on the program's state" {
  gives_up = `"restart": {"max_quick_failures": 1}`
  waits = entry("c", "false", `"restart": {"base_delay_ms": 30000}`)
  config = config_of([entry("a"), entry("b", "missing", gives_up), waits, entry("d")])
  with_supervisor(config, supervisor => {
    _ = ask("stop a")
    expect listed() == ["a stopped 1", "b gave 1", "c waiting 1", "d running 1"]
    set_config(config_of([
      entry("a", "sleep 200"),
      entry("b", "sleep 200", gives_up),
      entry("c", "false", `"restart": {"base_delay_ms": 30000, "max_delay_ms": 100}`),
      entry("d", more: `"restart": {"max_quick_failures": 3}`),
      entry("e", "missing"),
    ]))

    expect reply_to("reload")
      == "updated a\nrestarted b\nupdated c\nupdated d\nadded e\n.error not started: e\n"
    wait(10ms)
    expect listed() == ["a stopped 1", "b running 2", "c waiting 2", "d running 1", "e waiting 1"]
    expect logged(supervisor, "will restart", "delay_ms") == [30_000, 1000, 100]
    expect ask("start a") == CommandResult {} and Exec.calls.last() == ["sleep", "200"]
    wait(1s)
    expect listed().last() == "e waiting 2"
  })
}

test "only a new command starts a finished program, and only that or a new policy ends a wait" {
  waits = `"restart": {"base_delay_ms": 30000}`
  config = config_of([entry("a", "true"), entry("b", "true"), entry("c", "missing", waits)])
  with_config(config, () => {
    Exec.register("true", Script {})
    _ = start_supervisor()
    set_config(config_of([
      entry("a", "true 2"),
      entry("b", "true", waits),
      entry("c", "missing", waits + `, "stop_grace_ms": 1`),
    ]))

    expect reply_to("reload") == "restarted a\nupdated b\nupdated c\n.ok\n"
    wait(20s)
    expect listed() == ["a finished 2", "b finished 1", "c waiting 1"]
    expect ask("list").stdout.contains("waiting 10s  -    1     1 ")
  })
}

test "a stop ends with the program's removal" {
  with_supervisor(config_of([entry("a")]), _ => {
    _ = ask("stop a")
    expect reload_to(config_of([])) == "removed a\n.ok\n"
    expect reload_to(config_of([entry("a")])) == "added a\n.ok\n" and listed() == ["a running 2"]
  })
}

test "the programs that weren't started are named in byte order" {
  with_supervisor(config_of([]), _ => {
    set_config(config_of([
      entry("b", "missing", `"restart": {"max_quick_failures": 1}`),
      entry("c"),
      entry("a", "missing"),
    ]))
    expect ask("reload") == CommandResult {
      exit_code: 1,
      stdout: "added a\nadded b\nadded c\n",
      stderr: "supervisor: not started: a b\n",
    }
  })
}

test "a removed program is listed until its exit is recorded, and can't run again before" {
  with_supervisor(config_of([entry("a")]), _ => {
    set_config(config_of([]))
    set_disk_fault(:full)
    expect reply_to("reload") == "removed a\n.ok\n" and listed() == ["a held 1"]
    expect reply_to("reload") == ".ok\n" and listed() == ["a held 1"]

    comes_back = each(true, false)
    if comes_back {
      expect reload_to(config_of([entry("a")])) == "added a\n.error not started: a\n"
    }

    wait(1m)
    expect Exec.calls.size == 1
    set_disk_fault(:ok)
    wait(2s)
    expect recorded_exits() == [`"a","run":1,"signal":15`]
    expect listed() == if comes_back { ["a running 2"] } else { [] }
  })
}

test "a removed program's viewers get its last lines and a note, and nothing if it comes back" {
  with_config(config_of([slow_entry("a", "polite"), entry("b", "ticker")]), () => {
    Exec.register("polite", Script { steps: [:sleep(2s), :stdout("bye")], ignores_signals: true })
    var ticks = List<ScriptStep>()
    for tick in 1..=6 { ticks += [:sleep(1s), :stdout("{tick}\n")] }
    Exec.register("ticker", Script { steps: ticks + [:sleep(24h)] })
    _ = start_supervisor()
    both = start_command("-s control attach a b")
    only_a = send_raw("attach a\n")
    wait(1s)
    expect reload_to(config_of([entry("b", "ticker")])) == "removed a\n.ok\n"
    last_lines = ["a out: bye", "a note: exited with code 0", "a note: removed"]
    expect read_to_end(only_a).lines()[2..] == last_lines[..] + [".ok"]

    expect reload_to(config_of([entry("b", "ticker"), entry("a", "polite")])) == "added a\n.ok\n"
    later = start_command("-s control attach a")
    wait(10s)
    expect both.stdout().lines().filter(line => line.starts_with("a "))[2..] == last_lines
    expect both.stdout().lines().filter_map(line => line.strip_prefix("b out: ")).join("")
      == "123456"
    expect later.stdout().lines()[1..]
      == ["a note: attached (running 0s)", "a out: bye", "a note: exited with code 0"]
  })
}

test "a full viewer whose program is removed gets all that it's owed, however late it reads" {
  roomy = Setup { max_lag_bytes: 2_000_000 }
  with_config(roomy.text(), () => {
    _ = start_flood(linger: 24h)
    full = send_raw("attach web\n")
    _ = start_command("-s control attach web")  // This keeps the flood coming.
    wait(10s)
    renamed = Setup { ..roomy, web_name: "www" }
    expect reload_to(renamed.text()) == "removed web\nadded www\n.ok\n"
    wait(1h)

    reply = read_to_end(full)
    expect printed_by("web", reply) == flood_lines()
    expect reply.ends_with("killed by signal 15\nweb note: removed\n.ok\n")
  })
}

test "a viewer is told once of each removal, whether or not the program was running or is held" {
  with_supervisor(config_of([entry("a"), entry("b")]), _ => {
    _ = ask("stop a")
    viewer = send_raw("attach a b\n")
    wait(1s)
    set_config(config_of([]))
    set_disk_fault(each(:ok, :full))
    _ = reply_to("reload")
    expect read_to_end(viewer).lines()[5..]
      == ["a note: removed", "b note: was killed by signal 15", "b note: removed", ".ok"]
  })
}

test "a restarted program keeps its viewers and its recent lines" {
  with_supervisor(config_of([entry("a")]), _ => {
    early = start_command("-s control attach a")
    wait(1s)
    expect reload_to(config_of([entry("a", "sleep 200")])) == "restarted a\n.ok\n"
    late = start_command("-s control attach a")
    wait(1s)
    for viewer in [early, late] {
      expect viewer.stdout().count("started as process") == 2 and viewer.exit_code() is none
    }
  })
}

// Returns the changes and the error of each reload in the log.
fn logged_reloads(supervisor: HostProcess) -> List<(Text, Text)> {
  log_records(supervisor, ["reloaded", "reload failed"]).map(record => {
    (record.text("changes"), if record.message() == "reloaded" { "" } else { record.text("error") })
  })
}

test "SIGHUP reloads, and logs the outcome" {
  with_supervisor(config_of([entry("a")]), supervisor => {
    match each(0..3) {
      0 => remove_file("config.json")
      1 => set_config("programs")
      else =>
        set_config(config_of([entry("a", more: `"restart": {"base_delay_ms": 0}`), entry("b")]))
    }

    supervisor.signal(:hup)
    wait(100ms)
    reason = dry_run().trim_prefix(".error ").trim()
    expect logged_reloads(supervisor) == [("", reason)] and listed() == ["a running 1"]

    set_config(config_of([entry("a"), entry("b"), entry("c", "missing")]))
    supervisor.signal(:hup)
    wait(100ms)
    expect logged_reloads(supervisor)[1..] == [("added b, added c", "not started: c")]
    expect listed() == ["a running 1", "b running 1", "c waiting 1"]
  })
}

test "the SIGHUPs that come during a reload cause one more, unless there's a shutdown" {
  with_supervisor(config_of([slow_entry("old")]), supervisor => {
    connection = begin_slow_reload()
    set_config(config_of([entry("new"), entry("other"), entry("extra")]))
    for _ in 0..each(1, 3) {
      supervisor.signal(:hup)
      wait(100ms)
    }

    if each(false, true) {
      supervisor.signal(:term)
      expect supervisor.wait_for_exit(4s) == 0 and Exec.calls.size == 1
      return
    }

    expect read_to_end(connection) == slow_reload_answer
    wait(100ms)
    expect Exec.calls.size == 4
    expect listed() == ["new running 1", "other running 1", "extra running 1"]
    wait(1m)
    expect logged_reloads(supervisor)
      == [("added new, removed old, added other", ""), ("added extra", "")]
  })
}

test "a program that a waiting SIGHUP adds straight back has none of its old viewers" {
  with_supervisor(config_of([slow_entry("old")]), supervisor => {
    viewer = send_raw("attach old\n")
    wait(1s)
    _connection = begin_slow_reload()
    set_config(config_of([entry("old")]))
    supervisor.signal(:hup)
    expect read_to_end(viewer).ends_with("killed by signal 9\nold note: removed\n.ok\n")
    wait(1s)
    expect listed() == ["old running 2"]
  })
}
