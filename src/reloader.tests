import exec { Script }
import server/scenarios { remove_file, run_command, write_file }
import ./scenes {
  ask, config_of, entry, long_run, read_to_end, send_raw, serve_command, start_supervisor,
  with_config,
}

with scenarios

fn dry_run() -> Text { read_to_end(send_raw("reload dry-run\n")) }

test "a dry run lists the programs that differ in byte order, and then the settings" {
  with_config(config_of(["a", "b", "c", "d", "e"].map(name => entry(name))), () => {
    Exec.register("sleep", long_run)
    _ = start_supervisor()
    expect dry_run() == ".ok\n"

    _ = ask("stop e")
    write_file(
      "config.json",
      config_of(
        [
          entry("e", "sleep 200"),
          entry("d", more: `"stop_grace_ms": 1`),
          entry("c", "sleep 200"),
          entry("a", more: `"stop_grace_ms": 10000, "restart": {"base_delay_ms": 500}`),
          entry("a-"),
          entry("Z"),
        ],
        `"max_lag": {"bytes": 1}, "max_line_bytes": 9, "recent_lines": 5`,
      ),
    )

    expect dry_run().lines() == [
      "added Z", "added a-", "removed b", "restarted c", "updated d", "updated e",
      "set recent_lines", "set max_line_bytes", "set max_lag", ".ok",
    ]
    expect Exec.calls.size == 5
  })
}

test "a config is refused with the reason that serve gives, on one line" {
  with_config(config_of([]), () => {
    _ = start_supervisor()
    match each(0..5) {
      0 => remove_file("config.json")
      1 => write_file("config.json", "")
      2 => write_file("config.json", "\{\n.ok\n")
      3 => write_file("config.json", config_of([], `"x\n.ok\r\n": 1, "y\n": 2`))
      else => write_file("config.json", config_of([entry(`a\n.ok`)]))
    }

    reason = run_command(serve_command).stderr.trim_prefix("supervisor: ")
    expect reason.contains("config.json") and reason.lines().size == 1
    expect dry_run() == ".error {reason}"
  })
}
