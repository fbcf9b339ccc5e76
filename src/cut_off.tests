// Tests which viewers are cut off for falling behind, and what they're told.
import exec { Script }
import net
import sim
import tasks
import server/scenarios { HostProcess, start_command, wait }
import ./scenes {
  config_of, entry, logged, long_run, read_to_end, recorded_exits, send_raw, start_supervisor,
  with_config,
}
import ./viewer_scenes {
  Setup, Watched, cut_off_count, flood_lines, printed_by, start_flood, web_and_db,
}

with scenarios

// Checks that a viewer got the start of the flood, and was told the size of a gap after it. Returns
// how many of the flood's lines that accounts for.
fn check_cut_off(reply: Str, supervisor: HostProcess) -> Int {
  got = printed_by("web", reply)
  expect got == flood_lines()[..got.size]

  [missed] = logged(supervisor, "cut off a viewer", "missed_lines") else panic("not cut off once")
  note =
    ".error cut off for falling too far behind, and missed {missed} lines ({missed * 509} bytes)"
  expect reply.ends_with("\n{note}\n")
  got.size + missed
}

test "a stuck viewer doesn't hold up a quick one, and is told how much it missed" {
  with_config(web_and_db, () => {
    supervisor = start_flood()
    stuck = send_raw("attach web\n")
    quick = start_command("-s control attach web")
    wait(5s)
    expect printed_by("web", quick.stdout()) == flood_lines()

    wait(20h)  // The note waits for as long as it has to.
    expect check_cut_off(read_to_end(stuck), supervisor) < 2000
    expect logged(supervisor, "cut off a viewer", "missed_bytes")[0] > 200_000
  })
}

test "what a viewer got and what it missed add up to all that was printed" {
  with_config(Setup { max_lag_bytes: 2_000_000 }.text(), () => {
    supervisor = start_flood(linger: 24h)
    stuck = send_raw("attach web\n")
    _ = start_command("-s control attach web")
    wait(2m)
    expect check_cut_off(read_to_end(stuck), supervisor) == 2000
  })
}

test "a lone stuck viewer holds up a program for a minute at most" {
  with_config(web_and_db, () => {
    supervisor = start_flood()
    stuck = send_raw("attach web\n")
    wait(60s)
    expect recorded_exits().is_empty()
    wait(5s)
    expect recorded_exits() == [`"web","run":1,"code":0`]
    _ = check_cut_off(read_to_end(stuck), supervisor)
  })
}

test "stuck viewers are each cut off on time, while another program waits to restart" {
  with_config(Setup { db_wait_ms: 100_000, max_lag_bytes: 2_000_000 }.text(), () => {
    Exec.register_once("dbd", Script { code: 3 })
    supervisor = start_flood()
    _first = send_raw("attach web\n")
    wait(20s)
    _second = send_raw("attach web\n")

    for (pause, cut_off) in [(40s, 0), (5s, 1), (14s, 1), (5s, 2)] {
      wait(pause)
      expect logged(supervisor, "cut off a viewer", "missed_lines").size == cut_off
    }
  })
}

test "a program restarts on time while a stuck viewer waits to be cut off" {
  with_config(web_and_db, () => {
    Exec.register_once("dbd", Script { steps: [:sleep(5s)], code: 3 })
    supervisor = start_flood()
    _stuck = send_raw("attach web\n")
    wait(6500ms)
    expect logged(supervisor, "started", "run") == [1, 1, 2]
  })
}

// Reads the whole reply at 64 KB a second, as over a slow link.
fn read_slowly(connection: net.Conn) -> Text {
  var all = List<u8>()
  while connection.next() is some(bytes) {
    _ = tasks.sleep(1s * bytes.size / 64_000)
    all.append(bytes)
  }

  all.utf8_lossy()
}

test "viewers on equally slow links keep up with a flood, though they're out of step" {
  // With so long a label, one read of the pipe makes several times what a connection holds.
  name = "web".repeat(500)
  lines = flood_lines()[..1500]
  with_config(Setup { web_name: name, max_lag_bytes: 400_000 }.text(), () => {
    Exec.register("httpd", Script { steps: [:sleep(1s), :stdout("{lines.join("\n")}\n")] })
    Exec.register("dbd", long_run)
    supervisor = start_supervisor()
    (replies, _) = tasks.all(
      () => tasks.map_index(4, number => {
        connection = send_raw("attach {name}\n")
        _ = tasks.sleep(1s + 1100ms * number)
        read_slowly(connection)
      }),
      () => {
        wait(2m)
        supervisor.signal(:term)
      },
    )

    expect logged(supervisor, "cut off a viewer", "missed_lines") == []
    expect replies.all(reply => printed_by(name, reply) == lines)
  })
}

type LineBytes = Int where 200 <= it <= 400_000
type ReadsPerLag = Int where 1 <= it <= 10
type LagMs = Int where 100 <= it <= 100_000
type Lags = Int where 0 <= it <= 12

// Reads exactly this much.
fn read_exactly(connection: net.Conn, size: Int, edit all: List<u8>) {
  goal = all.size + size
  while all.size < goal {
    expect Net.read(connection, edit all, goal - all.size) is :ok(_)
  }
}

test "a viewer stays while it reads 50,000 bytes in each max_lag, and goes within two once it stops" (
  line_bytes: LineBytes,
  is_recent: Bool,
  watched: Watched,
  reads_per_lag: ReadsPerLag,
  lag_ms: LagMs,
  lags: Lags,
) {
  set_time_limit(120s)
  sim.set_max_delay(0ms)  // Otherwise the viewer would be later than the least rate allows.
  limits = "\"max_line_bytes\": 500000, \"recent_lines\": 10000, \"max_lag\": \{\"ms\": {lag_ms}}"
  with_config(config_of([entry("web"), entry("db")], limits), () => {
    output = "{"x".repeat(line_bytes)}\n".repeat(1_500_000.ceil_div(line_bytes))
    Exec.register("sleep", Script { steps: [:sleep(1s), :stdout(output), :sleep(24h)] })
    supervisor = start_supervisor()
    if is_recent { wait(2s) }
    viewer = send_raw("attach {watched.names}\n")
    if not is_recent { wait(900ms) }

    lag = 1ms * lag_ms
    var got = List<u8>()
    for _ in 0..lags * reads_per_lag {
      _ = tasks.sleep(1ms * ((lag_ms - 2) / reads_per_lag))
      read_exactly(viewer, 50_000.ceil_div(reads_per_lag), edit got)
    }

    expect cut_off_count(supervisor) == 0
    _ = tasks.sleep(if lags == 0 { lag + min(lag / 2, 500ms) } else { lag * 2 })
    expect cut_off_count(supervisor) == 1

    lines = (got.utf8_lossy() + read_to_end(viewer)).lines().map(line => copy line)
    expect lines.last()?.starts_with(".error cut off") == true
    expect lines.all(line => not line.contains(" out: ") or line.count("x") == line_bytes)
  })
}
