// Tests that a viewer is sent each of its lines whole, and in order.
import exec { Script, ScriptStep }
import tasks
import server/scenarios { CommandResult, start_command, wait }
import ./scenes {
  ask, config_of, entry, logged, long_run, read_to_end, reply_to, send_raw, start_supervisor,
  with_config, with_supervisor,
}
import ./viewer_scenes { Setup, Watched, flood_lines, printed_by, start_flood, web_and_db }

with scenarios

test "a viewer gets the recent lines, and then follows the program through a crash" {
  with_config(web_and_db, () => {
    steps: List<ScriptStep> = [:stdout("1\n2\n3\n"), :sleep(2s), :stderr("oops"), :sleep(1s)]
    Exec.register_once("httpd", Script { steps, code: 3 })
    Exec.register("httpd", Script { steps: [:stdout("again\n"), :sleep(24h)] })
    Exec.register("dbd", Script { steps: [:sleep(2s), :stdout("unwatched\n"), :sleep(24h)] })
    supervisor = start_supervisor()
    viewer = start_command("-s control attach web web")
    wait(10s)
    supervisor.signal(:term)

    expect viewer.wait_for_exit(5s) == 0
    expect viewer.stdout().lines() == [
      "web out: 2",
      "web out: 3",
      "web note: attached (running 0s)",
      "web err: oops",
      "web note: exited with code 3",
      "web note: will restart in 1s",
      "web note: started as process {logged(supervisor, "started", "pid")[2]}",
      "web out: again",
      "web note: was killed by signal 15",
    ]
  })
}

test "a viewer is told of each failed start, among the recent lines and as it happens" {
  broken = entry("a", "no-such-program", `"restart": {"max_quick_failures": 1}`)
  keeps_recent = each(true, false)
  with_supervisor(config_of([broken], if keeps_recent { "" } else { `"recent_lines": 0` }), _ => {
    viewer = start_command("-s control attach a")
    wait(1s)
    notes = "a note: couldn't be started: no such file or folder\n"
      + "a note: won't restart, after 1 quick failure\n"
    context = "{if keeps_recent { notes } else { "" }}a note: attached (gave up)\n"
    expect viewer.stdout() == context

    expect reply_to("start a") == ".error it couldn't be started: no such file or folder\n"
    wait(1s)
    expect viewer.stdout() == context + notes
  })
}

test "two programs' unfinished lines aren't mixed" {
  with_config(web_and_db, () => {
    Exec.register("httpd", Script {
      steps: [:stdout("we"), :sleep(3s), :stdout("b\n"), :sleep(24h)],
    })

    Exec.register("dbd", Script {
      steps: [:sleep(1s), :stdout("d"), :sleep(1s), :stdout("b\n"), :sleep(24h)],
    })

    _ = start_supervisor()
    viewer = start_command("-s control attach web db")
    wait(5s)
    expect viewer.stdout().lines()[4..] == ["db out: db", "web out: web"]
  })
}

test "a quiet viewer stays attached, whatever it types" {
  with_config(Setup { max_line_bytes: 4 }.text(), () => {
    Exec.register("httpd", long_run)
    Exec.register("dbd", Script { steps: [:sleep(20h), :stderr("abc\nabcd\n"), :sleep(24h)] })
    _ = start_supervisor()
    viewer = send_raw("attach db\n")
    wait(1s)
    viewer.add("stop db\n")
    wait(21h)
    Net.shutdown(viewer)
    expect read_to_end(viewer).lines()[2..]
      == ["db err: abc", "db note: left out a line of over 4 bytes", ".ok"]
  })
}

test "a viewer has to name programs that exist" {
  with_config(web_and_db, () => {
    _ = start_supervisor()
    expect ask("attach web wbe")
      == CommandResult { exit_code: 1, stderr: "supervisor: no program is named wbe\n" }
    expect reply_to("attach") == ".error unknown request\n"
  })
}

test "a full viewer that leaves, or is there at a shutdown, gets all that it's owed" {
  with_config(Setup { max_lag_bytes: 2_000_000 }.text(), () => {
    supervisor = start_flood(linger: 24h)
    full = send_raw("attach web\n")
    _ = start_command("-s control attach web")  // This keeps the flood coming.
    wait(10s)
    is_shutdown = each(false, true)
    if is_shutdown { supervisor.signal(:term) } else { Net.shutdown(full) }
    wait(if is_shutdown { 1s } else { 1h })

    reply = read_to_end(full)
    expect printed_by("web", reply) == flood_lines()
    expect reply.ends_with(if is_shutdown { "killed by signal 15\n.ok\n" } else { "1999\n.ok\n" })
  })
}

type Move = read_a_little | pause | freeze | leave
type Moves = List<Move> where it.size <= 5
data Habit { watched: Watched, moves: Moves }

const numbered_count = 300

fn numbered(label: Str, number: Int) -> Text { "{label}: {number.zero_pad(490)}" }

// Prints numbered lines on both streams, in chunks that end inside lines.
fn numbered_script() -> Script {
  all = List.filled_by(numbered_count, number => "{number.zero_pad(490)}\n").join("")
  var steps: List<ScriptStep> = [:sleep(1s)]
  for at in 0..all.size by 16_000 {
    chunk = all[at..min(at + 16_000, all.size)]
    steps += [:stdout(chunk), :stderr(chunk), :sleep(100ms)]
  }

  Script { steps: steps + [:sleep(24h)] }
}

// Makes its moves, and then returns the whole reply.
fn Habit.watch(self) -> Text {
  connection = send_raw("attach {@watched.names}\n")
  var start = List<u8>()
  for move in @moves {
    match move {
      :read_a_little => start.append(connection.next() else [])
      :pause => _ = tasks.sleep(1500ms)
      :freeze => _ = tasks.sleep(70s)
      :leave => Net.shutdown(connection)
    }
  }

  start.utf8_lossy() + read_to_end(connection)
}

fn Habit.check_reply(self, reply: Str) {
  lines = reply.lines()
  ending = lines.last() else panic("the reply is empty")
  expect reply.ends_with("\n") and (ending == ".ok" or ending.starts_with(".error cut off"))
  if @moves.all(move => move is :read_a_little | :leave) { expect ending == ".ok" }

  var unchecked = lines.size - 1
  for name in @watched.names.words() {
    unchecked -= lines.count(line => line.starts_with("{name} note: "))
    for label in ["{name} out", "{name} err"] {
      got = lines.filter(line => line.starts_with(label))
      expect got.map(line => copy line) == List.filled_by(got.size, at => numbered(label, at))
      if ending == ".ok" and not @moves.has(:leave) { expect got.size == numbered_count }
      unchecked -= got.size
    }
  }

  expect unchecked == 0
}

test "however viewers read, each gets whole lines with no gap, and then an ending" (
  habits: [Habit; 3],
) {
  set_time_limit(120s)
  with_config(web_and_db, () => {
    Exec.register("httpd", numbered_script())
    Exec.register("dbd", numbered_script())
    supervisor = start_supervisor()
    (replies, _) = tasks.all(
      () => tasks.map(habits, habit => habit.watch()),
      () => {
        wait(10m)
        supervisor.signal(:term)
      },
    )

    for at, habit in habits { habit.check_reply(replies[at]) }
  })
}
