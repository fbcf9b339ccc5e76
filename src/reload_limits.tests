// Tests when a reload's new limits take effect.
import exec { Script, ScriptStep }
import server/scenarios { start_command, wait }
import ./scenes {
  ask, config_of, entry, recorded_exits, reload_to, send_raw, start_supervisor, with_config,
}
import ./viewer_scenes {
  Setup, config_with_grace, cut_off_count, printed_by, start_flood, start_stubborn_flood,
  web_and_db,
}

with scenarios

test "a new recent_lines applies at once" {
  with_config(web_and_db, () => {
    Exec.register("httpd", Script {
      steps: [:stdout("1\n2\n"), :sleep(2s), :stdout("3\n4\n5\n"), :sleep(24h)],
    })

    _ = start_supervisor()
    count = each(1, 4)
    expect reload_to(Setup { recent_lines: count }.text()) == "set recent_lines\n.ok\n"
    early = start_command("-s control attach web")
    wait(3s)
    late = start_command("-s control attach web")
    wait(1s)
    expect printed_by("web", early.stdout()).join("") == if count == 1 { "2345" } else { "12345" }
    expect printed_by("web", late.stdout()).join("") == if count == 1 { "5" } else { "2345" }
  })
}

test "a new max_lag applies at once, even to a viewer that's already full" {
  with_config(web_and_db, () => {
    supervisor = start_flood()
    _stuck = send_raw("attach web\n")
    wait(10s)
    (lag, cut_off_after) = each((5000, 0s), (20_000, 11s), (100_000, 91s))
    expect reload_to(Setup { max_lag_ms: lag }.text()) == "set max_lag\n.ok\n"
    if cut_off_after > 0s {
      wait(cut_off_after - 1s)
      expect cut_off_count(supervisor) == 0
      wait(2s)
    }

    expect cut_off_count(supervisor) == 1
  })
}

test "a run keeps the max_line_bytes that it began with" {
  with_config(web_and_db, () => {
    steps: List<ScriptStep> = [
      :stdout("abc"),
      :sleep(1s),
      :stdout("d\n"),
      :stderr("efgh\n"),
      :sleep(24h),
    ]
    Exec.register("httpd", Script { steps })
    _ = start_supervisor()
    viewer = start_command("-s control attach web")
    shorter = Setup { max_line_bytes: 4 }.text()
    expect reload_to(shorter) == "set max_line_bytes\n.ok\n"
    wait(2s)
    expect viewer.stdout().lines()[2..] == ["web out: abcd", "web err: efgh"]

    _ = ask("restart web")
    wait(2s)
    expect viewer.stdout().ends_with("web note: left out a line of over 4 bytes\n".repeat(2))
  })
}

test "a run keeps the grace that it began with, and its viewers' share of that" {
  with_config(config_with_grace(600), () => {
    supervisor = start_stubborn_flood(1s)
    _stuck = send_raw("attach web\n")
    wait(5s)
    expect reload_to(config_with_grace(5000)) == "updated web\n.ok\n"
    _restarter = send_raw("restart web\n")
    wait(350ms)
    expect cut_off_count(supervisor) == 1 and recorded_exits().is_empty()
    wait(300ms)
    expect recorded_exits() == [`"web","run":1,"signal":9`]

    _stopper = send_raw("stop web\n")
    wait(4900ms)
    expect recorded_exits().size == 1
    wait(200ms)
    expect recorded_exits().last() == `"web","run":2,"signal":9`
  })
}

fn healthy_after(ms: Int) -> Text {
  config_of([entry("a", "httpd", "\"restart\": \{\"healthy_after_ms\": {ms}}")])
}

test "a new healthy_after_ms applies to the run that's going on" {
  (before_ms, after_ms, failures) = each((60_000, 100, 0), (100, 60_000, 1))
  with_config(healthy_after(before_ms), () => {
    Exec.register("httpd", Script { steps: [:sleep(1500ms)], code: 3 })
    _ = start_supervisor()
    wait(900ms)
    expect reload_to(healthy_after(after_ms)) == "updated a\n.ok\n"
    wait(700ms)
    expect ask("list").stdout.lines()[1].words().list()[4..].join(" ")
      == "1 {failures} exited with code 3"
  })
}
