// Tests `jitter_percent` through the real main.
import exec { Script }
import sim
import server/scenarios { CommandResult, HostProcess, run_command, start_command, wait }
import ./scenes {
  ask, config_of, entry, log_records, logged, long_run, reload_to, serve_command, start_supervisor,
  with_config, with_supervisor,
}

with scenarios

const request_ms = 1  // How long a simulated request takes to arrive.

// Returns a config with one program, `a`. `restart` is the fields of its policy.
fn config_for(command: Str, restart: Str) -> Text {
  config_of([entry("a", command, "\"restart\": \{{restart}}")])
}

fn waits(supervisor: HostProcess) -> List<Int> { logged(supervisor, "will restart", "delay_ms") }

fn latest_start(supervisor: HostProcess) -> Moment {
  log_records(supervisor, ["started"]).last()?.time() else panic("nothing has started")
}

// Returns the milliseconds from each "will restart" in the log to the next try at a start. They're
// only exact after `sim.set_max_delay(0ms)`, since each call of a fake takes time otherwise.
fn times_down(supervisor: HostProcess) -> List<Int> {
  var times = List<Int>(), down_since: Moment? = none
  for record in log_records(supervisor, ["will restart", "started", "not started"]) {
    if record.message() == "will restart" {
      down_since = record.time()
    } else if down_since.take() is some(since) {
      times.push((record.time() - since).ms())
    }
  }

  times
}

test "with no jitter, the waits are exact" {
  restart = `"max_quick_failures": 4` + each("", `, "jitter_percent": 0`)
  with_supervisor(config_for("false", restart), supervisor => {
    wait(1m)
    expect waits(supervisor) == [1000, 2000, 4000]
    expect logged(supervisor, "gave up", "run") == [4]
  })
}

test "a viewer and the log are told the wait that was picked, and the next run keeps to it" {
  sim.set_max_delay(0ms)
  restart = `"max_quick_failures": 4, "jitter_percent": 20`
  with_supervisor(config_for(each("false", "missing"), restart), supervisor => {
    viewer = start_command("-s control attach a")
    wait(1m)
    picked = waits(supervisor)
    expect picked is [800..=1200, 1600..=2400, 3200..=4800] and picked != [1000, 2000, 4000]
    expect logged(supervisor, "gave up", "run") == [4]
    notes = viewer.stdout().lines().filter(line => line.contains("will")).map(line => copy line)
    expect notes == picked.map(ms => "a note: will restart in {Duration.from_ms(ms)}")
    expect times_down(supervisor) == picked
  })
}

fn forty_programs(restart: Str) -> Text {
  config_of(List.filled_by(40, at => entry("p{at}", "false", "\"restart\": \{{restart}}")))
}

test "programs with the same settings get different waits, and so does the next supervisor" {
  with_supervisor(forty_programs(`"max_quick_failures": 2, "jitter_percent": 20`), first => {
    wait(10s)
    picked = waits(first)
    expect picked.size == 40 and picked.all(ms => 800 <= ms <= 1200)
    expect picked.any(ms => ms < 950) and picked.any(ms => ms > 1050) and Set.of(picked).size >= 20

    first.signal(:term)
    expect first.wait_for_exit(5s) == 0
    second = start_supervisor()
    wait(10s)
    expect waits(second).size == 40 and waits(second).sorted() != picked.sorted()
  })
}

test "waits stay spread out at the cap, and none passes it or shrinks" {
  restart = `"max_delay_ms": 4000, "max_quick_failures": 12, "jitter_percent": 50`
  with_supervisor(forty_programs(restart), supervisor => {
    wait(1m)
    var picked = Map<Text, List<Int>>()
    for record in log_records(supervisor, ["will restart"]) {
      picked.get_or_insert(record.text("program"), []).push(record.number("delay_ms"))
    }

    expect picked.size == 40 and picked.all((_, own) => own.size == 11 and own.is_sorted())
    latest = picked.map((_, own) => own[10])
    expect latest.all(ms => 2000 <= ms <= 4000) and Set.of(latest).size >= 20
    expect latest.count(ms => ms < 3500) >= 10
  })
}

test "the wait after a healthy run is picked too, and a restart skips it" {
  sim.set_max_delay(0ms)
  with_config(config_for("sleep 100", `"jitter_percent": 20, "healthy_after_ms": 100`), () => {
    // A simulated child can't be killed from outside, so test/jitter.py does that.
    Exec.register_once("sleep", Script { steps: [:sleep(1s)], code: 137 })
    Exec.register("sleep", long_run)
    supervisor = start_supervisor()
    wait(1s)
    expect waits(supervisor) is [400..=600] and waits(supervisor) != [500]
    expect logged(supervisor, "will restart", "quick_failures") == [0]

    asked = Clock.now()
    expect ask("restart a") == CommandResult {} and Exec.calls.size == 2
    expect latest_start(supervisor).ms() == asked.ms() + request_ms
  })
}

test "list counts a picked wait down, and only a reload that changes the jitter ends it" {
  sim.set_max_delay(0ms)
  config = config_for("false", `"base_delay_ms": 10000, "jitter_percent": 10`)
  with_supervisor(config, supervisor => {
    [picked] = waits(supervisor) else panic("it has crashed once")
    expect 18_000 <= picked <= 22_000
    for passed_ms in [100, 5100, 10_100] {
      expect ask("list").stdout.contains("waiting {(picked - passed_ms).ceil_div(1000)}s ")
      expect reload_to(config) == ".ok\n"
      wait(5s)
    }

    if each(true, false) {
      wait(10s)
      expect times_down(supervisor) == [picked]
      return
    }

    asked = Clock.now()
    expect reload_to(config_for("false", `"base_delay_ms": 10000, "jitter_percent": 5`))
      == "updated a\n.ok\n"
    expect Exec.calls.size == 2 and latest_start(supervisor).ms() == asked.ms() + request_ms
    wait(100ms)
    expect waits(supervisor) is [_, 19_000..=21_000]
  })
}

test "a reload that changes the jitter leaves a running program alone" {
  with_supervisor(config_of([entry("a")]), _ => {
    expect reload_to(config_for("sleep 100", `"jitter_percent": 0`)) == ".ok\n"
    expect reload_to(config_for("sleep 100", `"jitter_percent": 50`)) == "updated a\n.ok\n"
    wait(1m)
    expect Exec.calls.size == 1 and Exec.signals.is_empty()
  })
}

test "a jitter that isn't a whole number from 0 to 50 is refused" {
  config = config_of([entry("a")])
  with_supervisor(config, _ => {
    answer =
      reload_to(config_for("sleep 200", `"jitter_percent": ` + each("51", "-1", "2.5", `"some"`)))
    expect answer.starts_with(".error ") and answer.contains("jitter_percent")
    expect run_command(serve_command).exit_code == 2
    expect reload_to(config) == ".ok\n" and Exec.calls.size == 1 and Exec.signals.is_empty()
  })
}
