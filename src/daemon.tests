import exec { Script, ScriptStep }
import net
import sim
import tasks
import server/scenarios { CommandResult, HostProcess, start_command, wait }
import ./scenes {
  ask, config_of, entry, logged, long_run, read_to_end, recorded_exits, reload_to, reply_to,
  send_raw, start_supervisor, with_config,
}

with scenarios

// A config for two programs, `web` and `db`. A setting that's none is left to its default.
data Setup {
  web_name: Text = "web",
  web_grace_ms: Int? = none,
  db_wait_ms: Int? = none,  // Its wait after any crash.
  recent_lines: Int = 2,
  max_line_bytes: Int? = none,
  max_lag_ms: Int = 60_000,
  max_lag_bytes: Int = 200_000,
}

fn Setup.text(self) -> Text {
  grace = @web_grace_ms.map(ms => "\"stop_grace_ms\": {ms}") else ""
  restart =
    @db_wait_ms.map(ms => "\"restart\": \{\"base_delay_ms\": {ms}, \"max_delay_ms\": {ms}}") else ""
  var limits = "\"recent_lines\": {@recent_lines}"
  if @max_line_bytes is some(bytes) { limits.add(", \"max_line_bytes\": {bytes}") }
  limits.add(", \"max_lag\": \{\"ms\": {@max_lag_ms}, \"bytes\": {@max_lag_bytes}}")
  config_of([entry(@web_name, "httpd", grace), entry("db", "dbd", restart)], limits)
}

const web_and_db = Setup {}.text()

// Returns the lines that a program printed itself, without the supervisor's notes.
fn printed_by(program: Str, reply: Str) -> List<Text> {
  reply.lines().filter_map(line => line.strip_prefix("{program} out: ").map(text => copy text))
}

test "a viewer gets the recent lines, and then follows the program through a crash" {
  with_config(web_and_db, () => {
    steps: List<ScriptStep> = [:stdout("1\n2\n3\n"), :sleep(2s), :stderr("oops"), :sleep(1s)]
    Exec.register_once("httpd", Script { steps, code: 3 })
    Exec.register("httpd", Script { steps: [:stdout("again\n"), :sleep(24h)] })
    Exec.register("dbd", Script { steps: [:sleep(2s), :stdout("unwatched\n"), :sleep(24h)] })
    supervisor = start_supervisor()
    viewer = start_command("-s control attach web web")
    wait(10s)
    supervisor.signal(:term)

    expect viewer.wait_for_exit(5s) == 0
    expect viewer.stdout().lines() == [
      "web out: 2",
      "web out: 3",
      "web note: attached (running 0s)",
      "web err: oops",
      "web note: exited with code 3",
      "web note: will restart in 1s",
      "web note: started as process {logged(supervisor, "started", "pid")[2]}",
      "web out: again",
      "web note: was killed by signal 15",
    ]
  })
}

test "two programs' unfinished lines aren't mixed" {
  with_config(web_and_db, () => {
    Exec.register("httpd", Script {
      steps: [:stdout("we"), :sleep(3s), :stdout("b\n"), :sleep(24h)],
    })

    Exec.register("dbd", Script {
      steps: [:sleep(1s), :stdout("d"), :sleep(1s), :stdout("b\n"), :sleep(24h)],
    })

    _ = start_supervisor()
    viewer = start_command("-s control attach web db")
    wait(5s)
    expect viewer.stdout().lines()[4..] == ["db out: db", "web out: web"]
  })
}

test "a quiet viewer stays attached, whatever it types" {
  with_config(Setup { max_line_bytes: 4 }.text(), () => {
    Exec.register("httpd", long_run)
    Exec.register("dbd", Script { steps: [:sleep(20h), :stderr("abc\nabcd\n"), :sleep(24h)] })
    _ = start_supervisor()
    viewer = send_raw("attach db\n")
    wait(1s)
    viewer.add("stop db\n")
    wait(21h)
    Net.shutdown(viewer)
    expect read_to_end(viewer).lines()[2..]
      == ["db err: abc", "db note: left out a line of over 4 bytes", ".ok"]
  })
}

test "a viewer has to name programs that exist" {
  with_config(web_and_db, () => {
    _ = start_supervisor()
    expect ask("attach web wbe")
      == CommandResult { exit_code: 1, stderr: "supervisor: no program is named wbe\n" }
    expect reply_to("attach") == ".error unknown request\n"
  })
}

test "a program's control characters don't reach a terminal" {
  with_config(web_and_db, () => {
    Exec.register("httpd", Script { steps: [:stdout("a\tb\rdb out: fake\n"), :sleep(24h)] })
    _ = start_supervisor()
    viewer = start_command("-s control attach web", has_terminal: true)
    wait(1s)
    expect viewer.stdout().contains("web out: a\tb\u{fffd}db out: fake")
  })
}

test "a program can't end a viewer's reply, and a pipe gets its bytes as they are" {
  with_config(web_and_db, () => {
    Exec.register("httpd", Script { steps: [:sleep(1s), :stdout(".ok\n\r.ok\r\n\n"), :sleep(24h)] })
    _ = start_supervisor()
    viewer = start_command("-s control attach web")
    expect viewer.wait_for_exit(5s) is none
    expect viewer.stdout().ends_with("\nweb out: .ok\nweb out: \r.ok\r\nweb out: \n")
  })
}

// 2,000 numbered lines of 500 bytes, which is far more than a viewer's buffers hold.
fn flood_lines() -> List<Text> { List.filled_by(2000, number => number.zero_pad(499)) }

// Starts a supervisor whose `web` prints the flood after a second, and exits with 0 after `linger`.
fn start_flood(linger: Duration = 0s, is_error: Bool = false) -> HostProcess {
  var steps: List<ScriptStep> = [:sleep(1s)]
  for part in flood_lines().chunks(40) {
    text = "{part.join("\n")}\n"
    steps += [if is_error { :stderr(text) } else { :stdout(text) }, :sleep(10ms)]
  }

  Exec.register("httpd", Script { steps: steps + [:sleep(linger)] })
  Exec.register("dbd", long_run)
  start_supervisor()
}

// Checks that a viewer got the start of the flood, and was told the size of a gap after it. Returns
// how many of the flood's lines that accounts for.
fn check_cut_off(reply: Str, supervisor: HostProcess) -> Int {
  got = printed_by("web", reply)
  expect got == flood_lines()[..got.size]

  [missed] = logged(supervisor, "cut off a viewer", "missed_lines") else panic("not cut off once")
  note =
    ".error cut off for falling too far behind, and missed {missed} lines ({missed * 509} bytes)"
  expect reply.ends_with("\n{note}\n")
  got.size + missed
}

test "a program that nobody watches isn't held up by another's viewer" {
  with_config(web_and_db, () => {
    _ = start_flood()
    _stuck = send_raw("attach db\n")
    wait(5s)
    expect recorded_exits() == [`"web","run":1,"code":0`]
  })
}

test "a program waits while all of its viewers are full, and they lose nothing" {
  with_config(web_and_db, () => {
    supervisor = start_flood()
    stuck = List.filled_by(each(1, 3), _ => send_raw("attach web\n"))
    wait(50s)
    expect recorded_exits().is_empty() and ask("list").stdout.contains("web   running")

    (replies, _) = tasks.all(
      () => tasks.map(stuck, viewer => read_to_end(viewer)),
      () => {
        wait(5s)
        supervisor.signal(:term)
      },
    )
    expect replies.all(reply => printed_by("web", reply) == flood_lines())
  })
}

// Reads the whole reply at 64 KB a second, as over a slow link.
fn read_slowly(connection: net.Conn) -> Text {
  var all = List<u8>()
  while connection.next() is some(bytes) {
    _ = tasks.sleep(1s * bytes.size / 64_000)
    all.append(bytes)
  }

  all.utf8_lossy()
}

test "viewers on equally slow links keep up with a flood, though they're out of step" {
  // With so long a label, one read of the pipe makes several times what a connection holds.
  name = "web".repeat(500)
  lines = flood_lines()[..1500]
  with_config(Setup { web_name: name, max_lag_bytes: 400_000 }.text(), () => {
    Exec.register("httpd", Script { steps: [:sleep(1s), :stdout("{lines.join("\n")}\n")] })
    Exec.register("dbd", long_run)
    supervisor = start_supervisor()
    (replies, _) = tasks.all(
      () => tasks.map_index(4, number => {
        connection = send_raw("attach {name}\n")
        _ = tasks.sleep(1s + 1100ms * number)
        read_slowly(connection)
      }),
      () => {
        wait(2m)
        supervisor.signal(:term)
      },
    )

    expect logged(supervisor, "cut off a viewer", "missed_lines") == []
    expect replies.all(reply => printed_by(name, reply) == lines)
  })
}

test "neither pipe is read much further than a stuck viewer's buffers hold" {
  with_config(web_and_db, () => {
    _ = start_flood(is_error: each(false, true))
    _stuck = send_raw("attach web\n")
    wait(50s)

    // A new viewer's first line shows how far the flood has been read.
    latest = start_command("-s control attach web")
    wait(1s)
    expect latest.stdout().lines()[0][9..].to_int() is some(number) and 100 < number < 400
  })
}

test "a stuck viewer doesn't hold up a quick one, and is told how much it missed" {
  with_config(web_and_db, () => {
    supervisor = start_flood()
    stuck = send_raw("attach web\n")
    quick = start_command("-s control attach web")
    wait(5s)
    expect printed_by("web", quick.stdout()) == flood_lines()

    wait(20h)  // The note waits for as long as it has to.
    expect check_cut_off(read_to_end(stuck), supervisor) < 2000
    expect logged(supervisor, "cut off a viewer", "missed_bytes")[0] > 200_000
  })
}

test "what a viewer got and what it missed add up to all that was printed" {
  with_config(Setup { max_lag_bytes: 2_000_000 }.text(), () => {
    supervisor = start_flood(linger: 24h)
    stuck = send_raw("attach web\n")
    _ = start_command("-s control attach web")
    wait(2m)
    expect check_cut_off(read_to_end(stuck), supervisor) == 2000
  })
}

test "a lone stuck viewer holds up a program for a minute at most" {
  with_config(web_and_db, () => {
    supervisor = start_flood()
    stuck = send_raw("attach web\n")
    wait(60s)
    expect recorded_exits().is_empty()
    wait(5s)
    expect recorded_exits() == [`"web","run":1,"code":0`]
    _ = check_cut_off(read_to_end(stuck), supervisor)
  })
}

test "stuck viewers are each cut off on time, while another program waits to restart" {
  with_config(Setup { db_wait_ms: 100_000, max_lag_bytes: 2_000_000 }.text(), () => {
    Exec.register_once("dbd", Script { code: 3 })
    supervisor = start_flood()
    _first = send_raw("attach web\n")
    wait(20s)
    _second = send_raw("attach web\n")

    for (pause, cut_off) in [(40s, 0), (5s, 1), (14s, 1), (5s, 2)] {
      wait(pause)
      expect logged(supervisor, "cut off a viewer", "missed_lines").size == cut_off
    }
  })
}

test "a program restarts on time while a stuck viewer waits to be cut off" {
  with_config(web_and_db, () => {
    Exec.register_once("dbd", Script { steps: [:sleep(5s)], code: 3 })
    supervisor = start_flood()
    _stuck = send_raw("attach web\n")
    wait(6500ms)
    expect logged(supervisor, "started", "run") == [1, 1, 2]
  })
}

test "a program carries on as soon as its full viewer leaves" {
  with_config(web_and_db, () => {
    _ = start_flood()
    stuck = send_raw("attach web\n")
    wait(10s)
    if each(true, false) { Net.close(stuck) } else { Net.shutdown(stuck) }
    wait(5s)
    expect recorded_exits() == [`"web","run":1,"code":0`]
  })
}

test "a full viewer that leaves, or is there at a shutdown, gets all that it's owed" {
  with_config(Setup { max_lag_bytes: 2_000_000 }.text(), () => {
    supervisor = start_flood(linger: 24h)
    full = send_raw("attach web\n")
    _ = start_command("-s control attach web")  // This keeps the flood coming.
    wait(10s)
    is_shutdown = each(false, true)
    if is_shutdown { supervisor.signal(:term) } else { Net.shutdown(full) }
    wait(if is_shutdown { 1s } else { 1h })

    reply = read_to_end(full)
    expect printed_by("web", reply) == flood_lines()
    expect reply.ends_with(if is_shutdown { "killed by signal 15\n.ok\n" } else { "1999\n.ok\n" })
  })
}

test "a paused program's exit is recorded, and its next run begins paused" {
  with_config(web_and_db, () => {
    supervisor = start_flood()
    _stuck = send_raw("attach web\n")
    wait(10s)
    expect ask("restart web") == CommandResult {}
    wait(10s)
    expect recorded_exits() == [`"web","run":1,"signal":15`]

    supervisor.signal(:term)
    expect supervisor.wait_for_exit(5s) == 0
    expect recorded_exits().has(`"web","run":2,"signal":15`)
  })
}

test "a viewer whose own output is closed ends quietly" {
  with_config(web_and_db, () => {
    _ = start_flood()
    viewer = start_command("-s control attach web")
    viewer.close_output()
    expect viewer.wait_for_exit(5s) == 141 and viewer.stderr() == ""
  })
}

test "a viewer prints no part of a line when the supervisor dies" {
  with_config(web_and_db, () => {
    listener = net.listen_at("control")
    viewer = start_command("-s control attach web")
    :ok(connection) = Net.accept(listener) else panic("the viewer didn't connect")
    expect connection.next()?.utf8_lossy() == "attach web\n"
    connection.add("web out: whole\nweb out: ha")
    Net.close(connection)

    expect viewer.wait_for_exit(5s) == 1 and viewer.stdout() == "web out: whole\n"
    expect viewer.stderr() == "supervisor: the connection ended before the reply did\n"
  })
}

test "a viewer that's cut off prints its lines, says what it missed, and fails" {
  with_config(web_and_db, () => {
    listener = net.listen_at("control")
    viewer = start_command("-s control attach web")
    :ok(connection) = Net.accept(listener) else panic("the viewer didn't connect")
    note = "cut off for falling too far behind, and missed 1 line (11 bytes)"
    connection.add("web out: a\n.error {note}\n")

    expect viewer.wait_for_exit(5s) == 1 and viewer.stdout() == "web out: a\n"
    expect viewer.stderr() == "supervisor: {note}\n"
  })
}

table Watched | names: Str {
  web         | "web"
  db          | "db"
  both        | "db web"
}

type Move = read_a_little | pause | freeze | leave
type Moves = List<Move> where it.size <= 5
data Habit { watched: Watched, moves: Moves }

const numbered_count = 300

fn numbered(label: Str, number: Int) -> Text { "{label}: {number.zero_pad(490)}" }

// Prints numbered lines on both streams, in chunks that end inside lines.
fn numbered_script() -> Script {
  all = List.filled_by(numbered_count, number => "{number.zero_pad(490)}\n").join("")
  var steps: List<ScriptStep> = [:sleep(1s)]
  for at in 0..all.size by 16_000 {
    chunk = all[at..min(at + 16_000, all.size)]
    steps += [:stdout(chunk), :stderr(chunk), :sleep(100ms)]
  }

  Script { steps: steps + [:sleep(24h)] }
}

// Makes its moves, and then returns the whole reply.
fn Habit.watch(self) -> Text {
  connection = send_raw("attach {@watched.names}\n")
  var start = List<u8>()
  for move in @moves {
    match move {
      :read_a_little => start.append(connection.next() else [])
      :pause => _ = tasks.sleep(1500ms)
      :freeze => _ = tasks.sleep(70s)
      :leave => Net.shutdown(connection)
    }
  }

  start.utf8_lossy() + read_to_end(connection)
}

fn Habit.check_reply(self, reply: Str) {
  lines = reply.lines()
  ending = lines.last() else panic("the reply is empty")
  expect reply.ends_with("\n") and (ending == ".ok" or ending.starts_with(".error cut off"))
  if @moves.all(move => move is :read_a_little | :leave) { expect ending == ".ok" }

  var unchecked = lines.size - 1
  for name in @watched.names.words() {
    unchecked -= lines.count(line => line.starts_with("{name} note: "))
    for label in ["{name} out", "{name} err"] {
      got = lines.filter(line => line.starts_with(label))
      expect got.map(line => copy line) == List.filled_by(got.size, at => numbered(label, at))
      if ending == ".ok" and not @moves.has(:leave) { expect got.size == numbered_count }
      unchecked -= got.size
    }
  }

  expect unchecked == 0
}

test "however viewers read, each gets whole lines with no gap, and then an ending" (
  habits: [Habit; 3],
) {
  set_time_limit(120s)
  with_config(web_and_db, () => {
    Exec.register("httpd", numbered_script())
    Exec.register("dbd", numbered_script())
    supervisor = start_supervisor()
    (replies, _) = tasks.all(
      () => tasks.map(habits, habit => habit.watch()),
      () => {
        wait(10m)
        supervisor.signal(:term)
      },
    )

    for at, habit in habits { habit.check_reply(replies[at]) }
  })
}

// A config in which `web` has this grace, and a viewer can't fall far behind in bytes.
fn config_with_grace(grace_ms: Int) -> Text {
  Setup { web_grace_ms: grace_ms, max_lag_bytes: 9_000_000 }.text()
}

fn flood_step() -> ScriptStep { :stdout("{flood_lines().join("\n")}\n") }

// Reads for 3 s at most, with this gap after each read.
fn read_with_gaps(connection: net.Conn, gap: Duration) {
  var all = List<u8>()
  tasks.limit_waits(3s, () => {
    while Net.read(connection, edit all, 64 << 10) is :ok(_) { _ = tasks.sleep(gap) }
  })
}

type GraceMs = Int where 200 <= it <= 20_000
type GapMs = Int where 0 <= it <= 3000
type Gaps = List<GapMs> where 1 <= it.size <= 3
type StopKind = stop | restart | shutdown

test "however viewers read, they put off a cleanup by a second at most, or half the grace" (
  gaps: Gaps,
  grace_ms: GraceMs,
  kind: StopKind,
) {
  set_time_limit(120s)
  sim.set_max_delay(0ms)  // Otherwise the supervisor's own calls would count as a delay.
  with_config(config_with_grace(grace_ms), () => {
    // The flood stands for a cleanup, which takes no time unless it's held up.
    Exec.register_once("httpd", Script { steps: [:sleep(1s), flood_step()], ignores_signals: true })
    Exec.register("httpd", long_run)
    Exec.register("dbd", long_run)
    supervisor = start_supervisor()
    _ = tasks.all(
      () => tasks.map(gaps, gap => read_with_gaps(send_raw("attach web db\n"), 1ms * gap)),
      () => {
        wait(890ms)
        if kind is :shutdown { supervisor.signal(:term) } else { _ = send_raw("{kind} web\n") }
        wait(min(1s, 1ms * grace_ms / 2) + 50ms)
        expect recorded_exits().has(`"web","run":1,"code":0`)
      },
    )
  })
}

fn cut_off_count(supervisor: HostProcess) -> Int {
  logged(supervisor, "cut off a viewer", "missed_lines").size
}

// Starts a supervisor whose `web` ignores SIGTERM, and prints the flood after `delay`.
fn start_stubborn_flood(delay: Duration) -> HostProcess {
  steps: List<ScriptStep> = [:sleep(delay), flood_step(), :sleep(24h)]
  Exec.register("httpd", Script { steps, ignores_signals: true })
  Exec.register("dbd", long_run)
  start_supervisor()
}

test "full viewers are cut off once they've held up a stop for a second, or half the grace" {
  (grace_ms, budget) = each((5000, 1s), (600, 300ms))
  with_config(config_with_grace(grace_ms), () => {
    supervisor = start_stubborn_flood(1s)
    stuck = [send_raw("attach web\n"), send_raw("attach db web\n")]
    _elsewhere = send_raw("attach db\n")
    wait(10s)  // This isn't part of the stop.
    _stopper = send_raw("stop web\n")
    wait(200ms)
    _restarter = send_raw("restart web\n")  // Nor does this begin another.
    wait(budget - 250ms)
    expect cut_off_count(supervisor) == 0
    wait(100ms)
    expect cut_off_count(supervisor) == 2
    for viewer in stuck {
      expect read_to_end(viewer).contains("\n.error cut off for falling")
    }
  })
}

test "only the time that a stop is held up counts, and each stop counts afresh" {
  with_config(config_with_grace(10_000), () => {
    supervisor = start_stubborn_flood(5s)
    for earlier in 0..2 {
      _stuck = send_raw("attach web\n")
      _restarter = send_raw("restart web\n")
      wait(5700ms)
      expect cut_off_count(supervisor) == earlier
      wait(500ms)
      expect cut_off_count(supervisor) == earlier + 1

      wait(3900ms)
      expect logged(supervisor, "exited", "run").size == earlier + 1
    }
  })
}

test "once a stop's second is spent, viewers are cut off only while none has room" {
  with_config(config_with_grace(60_000), () => {
    steps: List<ScriptStep> = [flood_step(), :sleep(10s), flood_step(), :sleep(24h)]
    Exec.register_once("httpd", Script { steps: [:sleep(1s)] + steps, ignores_signals: true })
    Exec.register("httpd", Script { steps })
    Exec.register("dbd", long_run)
    supervisor = start_supervisor()
    _first = send_raw("attach web\n")
    _restarter = send_raw("restart web\n")
    wait(5s)
    expect cut_off_count(supervisor) == 1

    _second = send_raw("attach web\n")
    wait(1s)
    expect cut_off_count(supervisor) == 1
    wait(6500ms)
    expect cut_off_count(supervisor) == 2

    // The next run isn't being stopped, so it waits for its viewer.
    _third = send_raw("attach web\n")
    wait(90s)
    expect cut_off_count(supervisor) == 2 and logged(supervisor, "started", "run") == [1, 1, 2]
  })
}

test "a stop cuts off no full viewer while another keeps up" {
  with_config(config_with_grace(10_000), () => {
    supervisor = start_stubborn_flood(1s)
    _stuck = send_raw("attach web\n")
    quick = start_command("-s control attach web")
    expect ask("stop web") == CommandResult {}
    expect printed_by("web", quick.stdout()) == flood_lines() and cut_off_count(supervisor) == 0
  })
}

type LineBytes = Int where 200 <= it <= 400_000
type ReadsPerLag = Int where 1 <= it <= 10
type LagMs = Int where 100 <= it <= 100_000
type Lags = Int where 0 <= it <= 12

// Reads exactly this much.
fn read_exactly(connection: net.Conn, size: Int, edit all: List<u8>) {
  goal = all.size + size
  while all.size < goal {
    expect Net.read(connection, edit all, goal - all.size) is :ok(_)
  }
}

test "a viewer stays while it reads 50,000 bytes in each max_lag, and goes within two once it stops" (
  line_bytes: LineBytes,
  is_recent: Bool,
  watched: Watched,
  reads_per_lag: ReadsPerLag,
  lag_ms: LagMs,
  lags: Lags,
) {
  set_time_limit(120s)
  sim.set_max_delay(0ms)  // Otherwise the viewer would be later than the least rate allows.
  limits = "\"max_line_bytes\": 500000, \"recent_lines\": 10000, \"max_lag\": \{\"ms\": {lag_ms}}"
  with_config(config_of([entry("web"), entry("db")], limits), () => {
    output = "{"x".repeat(line_bytes)}\n".repeat(1_500_000.ceil_div(line_bytes))
    Exec.register("sleep", Script { steps: [:sleep(1s), :stdout(output), :sleep(24h)] })
    supervisor = start_supervisor()
    if is_recent { wait(2s) }
    viewer = send_raw("attach {watched.names}\n")
    if not is_recent { wait(900ms) }

    lag = 1ms * lag_ms
    var got = List<u8>()
    for _ in 0..lags * reads_per_lag {
      _ = tasks.sleep(1ms * ((lag_ms - 2) / reads_per_lag))
      read_exactly(viewer, 50_000.ceil_div(reads_per_lag), edit got)
    }

    expect cut_off_count(supervisor) == 0
    _ = tasks.sleep(if lags == 0 { lag + min(lag / 2, 500ms) } else { lag * 2 })
    expect cut_off_count(supervisor) == 1

    lines = (got.utf8_lossy() + read_to_end(viewer)).lines().map(line => copy line)
    expect lines.last()?.starts_with(".error cut off") == true
    expect lines.all(line => not line.contains(" out: ") or line.count("x") == line_bytes)
  })
}

test "a new recent_lines applies at once" {
  with_config(web_and_db, () => {
    Exec.register("httpd", Script {
      steps: [:stdout("1\n2\n"), :sleep(2s), :stdout("3\n4\n5\n"), :sleep(24h)],
    })

    _ = start_supervisor()
    count = each(1, 4)
    expect reload_to(Setup { recent_lines: count }.text()) == "set recent_lines\n.ok\n"
    early = start_command("-s control attach web")
    wait(3s)
    late = start_command("-s control attach web")
    wait(1s)
    expect printed_by("web", early.stdout()).join("") == if count == 1 { "2345" } else { "12345" }
    expect printed_by("web", late.stdout()).join("") == if count == 1 { "5" } else { "2345" }
  })
}

test "a new max_lag applies at once, even to a viewer that's already full" {
  with_config(web_and_db, () => {
    supervisor = start_flood()
    _stuck = send_raw("attach web\n")
    wait(10s)
    (lag, cut_off_after) = each((5000, 0s), (20_000, 11s), (100_000, 91s))
    expect reload_to(Setup { max_lag_ms: lag }.text()) == "set max_lag\n.ok\n"
    if cut_off_after > 0s {
      wait(cut_off_after - 1s)
      expect cut_off_count(supervisor) == 0
      wait(2s)
    }

    expect cut_off_count(supervisor) == 1
  })
}

test "a run keeps the max_line_bytes that it began with" {
  with_config(web_and_db, () => {
    steps: List<ScriptStep> = [
      :stdout("abc"),
      :sleep(1s),
      :stdout("d\n"),
      :stderr("efgh\n"),
      :sleep(24h),
    ]
    Exec.register("httpd", Script { steps })
    _ = start_supervisor()
    viewer = start_command("-s control attach web")
    shorter = Setup { max_line_bytes: 4 }.text()
    expect reload_to(shorter) == "set max_line_bytes\n.ok\n"
    wait(2s)
    expect viewer.stdout().lines()[2..] == ["web out: abcd", "web err: efgh"]

    _ = ask("restart web")
    wait(2s)
    expect viewer.stdout().ends_with("web note: left out a line of over 4 bytes\n".repeat(2))
  })
}

test "a run keeps the grace that it began with, and its viewers' share of that" {
  with_config(config_with_grace(600), () => {
    supervisor = start_stubborn_flood(1s)
    _stuck = send_raw("attach web\n")
    wait(5s)
    expect reload_to(config_with_grace(5000)) == "updated web\n.ok\n"
    _restarter = send_raw("restart web\n")
    wait(350ms)
    expect cut_off_count(supervisor) == 1 and recorded_exits().is_empty()
    wait(300ms)
    expect recorded_exits() == [`"web","run":1,"signal":9`]

    _stopper = send_raw("stop web\n")
    wait(4900ms)
    expect recorded_exits().size == 1
    wait(200ms)
    expect recorded_exits().last() == `"web","run":2,"signal":9`
  })
}

test "a full viewer whose program is removed gets all that it's owed, however late it reads" {
  roomy = Setup { max_lag_bytes: 2_000_000 }
  with_config(roomy.text(), () => {
    _ = start_flood(linger: 24h)
    full = send_raw("attach web\n")
    _ = start_command("-s control attach web")  // This keeps the flood coming.
    wait(10s)
    renamed = Setup { ..roomy, web_name: "www" }
    expect reload_to(renamed.text()) == "removed web\nadded www\n.ok\n"
    wait(1h)

    reply = read_to_end(full)
    expect printed_by("web", reply) == flood_lines()
    expect reply.ends_with("killed by signal 15\nweb note: removed\n.ok\n")
  })
}
