// Tests how long full viewers may hold up a stop.
import exec { Script, ScriptStep }
import net
import sim
import tasks
import server/scenarios { CommandResult, start_command, wait }
import ./scenes {
  ask, logged, long_run, read_to_end, recorded_exits, send_raw, start_supervisor, with_config,
}
import ./viewer_scenes {
  config_with_grace, cut_off_count, flood_lines, flood_step, printed_by, start_stubborn_flood,
}

with scenarios

// Reads for 3 s at most, with this gap after each read.
fn read_with_gaps(connection: net.Conn, gap: Duration) {
  var all = List<u8>()
  tasks.limit_waits(3s, () => {
    while Net.read(connection, edit all, 64 << 10) is :ok(_) { _ = tasks.sleep(gap) }
  })
}

type GraceMs = Int where 200 <= it <= 20_000
type GapMs = Int where 0 <= it <= 3000
type Gaps = List<GapMs> where 1 <= it.size <= 3
type StopKind = stop | restart | shutdown

test "however viewers read, they put off a cleanup by a second at most, or half the grace" (
  gaps: Gaps,
  grace_ms: GraceMs,
  kind: StopKind,
) {
  set_time_limit(120s)
  sim.set_max_delay(0ms)  // Otherwise the supervisor's own calls would count as a delay.
  with_config(config_with_grace(grace_ms), () => {
    // The flood stands for a cleanup, which takes no time unless it's held up.
    Exec.register_once("httpd", Script { steps: [:sleep(1s), flood_step()], ignores_signals: true })
    Exec.register("httpd", long_run)
    Exec.register("dbd", long_run)
    supervisor = start_supervisor()
    _ = tasks.all(
      () => tasks.map(gaps, gap => read_with_gaps(send_raw("attach web db\n"), 1ms * gap)),
      () => {
        wait(890ms)
        if kind is :shutdown { supervisor.signal(:term) } else { _ = send_raw("{kind} web\n") }
        wait(min(1s, 1ms * grace_ms / 2) + 50ms)
        expect recorded_exits().has(`"web","run":1,"code":0`)
      },
    )
  })
}

test "full viewers are cut off once they've held up a stop for a second, or half the grace" {
  (grace_ms, budget) = each((5000, 1s), (600, 300ms))
  with_config(config_with_grace(grace_ms), () => {
    supervisor = start_stubborn_flood(1s)
    stuck = [send_raw("attach web\n"), send_raw("attach db web\n")]
    _elsewhere = send_raw("attach db\n")
    wait(10s)  // This isn't part of the stop.
    _stopper = send_raw("stop web\n")
    wait(200ms)
    _restarter = send_raw("restart web\n")  // Nor does this begin another.
    wait(budget - 250ms)
    expect cut_off_count(supervisor) == 0
    wait(100ms)
    expect cut_off_count(supervisor) == 2
    for viewer in stuck {
      expect read_to_end(viewer).contains("\n.error cut off for falling")
    }
  })
}

test "only the time that a stop is held up counts, and each stop counts afresh" {
  with_config(config_with_grace(10_000), () => {
    supervisor = start_stubborn_flood(5s)
    for earlier in 0..2 {
      _stuck = send_raw("attach web\n")
      _restarter = send_raw("restart web\n")
      wait(5700ms)
      expect cut_off_count(supervisor) == earlier
      wait(500ms)
      expect cut_off_count(supervisor) == earlier + 1

      wait(3900ms)
      expect logged(supervisor, "exited", "run").size == earlier + 1
    }
  })
}

test "once a stop's second is spent, viewers are cut off only while none has room" {
  with_config(config_with_grace(60_000), () => {
    steps: List<ScriptStep> = [flood_step(), :sleep(10s), flood_step(), :sleep(24h)]
    Exec.register_once("httpd", Script { steps: [:sleep(1s)] + steps, ignores_signals: true })
    Exec.register("httpd", Script { steps })
    Exec.register("dbd", long_run)
    supervisor = start_supervisor()
    _first = send_raw("attach web\n")
    _restarter = send_raw("restart web\n")
    wait(5s)
    expect cut_off_count(supervisor) == 1

    _second = send_raw("attach web\n")
    wait(1s)
    expect cut_off_count(supervisor) == 1
    wait(6500ms)
    expect cut_off_count(supervisor) == 2

    // The next run isn't being stopped, so it waits for its viewer.
    _third = send_raw("attach web\n")
    wait(90s)
    expect cut_off_count(supervisor) == 2 and logged(supervisor, "started", "run") == [1, 1, 2]
  })
}

test "a stop cuts off no full viewer while another keeps up" {
  with_config(config_with_grace(10_000), () => {
    supervisor = start_stubborn_flood(1s)
    _stuck = send_raw("attach web\n")
    quick = start_command("-s control attach web")
    expect ask("stop web") == CommandResult {}
    expect printed_by("web", quick.stdout()) == flood_lines() and cut_off_count(supervisor) == 0
  })
}
