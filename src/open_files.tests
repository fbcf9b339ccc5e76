import net
import server/scenarios { CommandResult, run_command, wait }
import ./scenes {
  ask, config_of, logged, read_to_end, reply_to, send_raw, serve_command, set_config, slow_entry,
  with_config, with_supervisor,
}

with scenarios

fn slow_programs(names: Str) -> Text { config_of(names.words().map(name => slow_entry(name))) }

// Returns the limit on open files that leaves this many places for viewers.
fn room_for(programs: Int, viewers: Int) -> Int { 33 + 5 * programs + viewers }

// Returns those of these viewers of `a` that weren't refused.
fn attach_many(count: Size) -> List<net.Conn> {
  var attached = List<net.Conn>()
  for _ in 0..count {
    viewer = send_raw("attach a\n")
    if viewer.next()?.utf8_lossy() != ".error too many viewers\n" { attached.push(viewer) }
  }

  attached
}

fn too_low(limit: Int, needed: Int) -> Text {
  "the limit on open files is too low: it's {limit}, and has to be at least {needed}\n"
}

test "a limit that the programs and operators don't fit in starts nothing" {
  with_config(slow_programs("a b"), () => {
    Process.resource_limit.answer_next(:ok(42, 42))
    expect run_command(serve_command)
      == CommandResult { exit_code: 1, stderr: "supervisor: {too_low(42, 43)}" }
    expect Exec.calls.is_empty()
  })
}

test "a reload has to fit beside the viewers, at a SIGHUP too" {
  with_supervisor(slow_programs("a"), open_files: room_for(1, 6), scene: supervisor => {
    var viewers = attach_many(2)
    set_config(slow_programs("a b"))
    for request in ["reload", "reload dry-run"] {
      expect reply_to(request) == ".error {too_low(44, 45)}"
    }

    supervisor.signal(:hup)
    wait(1s)
    expect Exec.calls.size == 1 and supervisor.stderr().count("too low") == 2

    _ = viewers.pop()
    expect ask("reload") == CommandResult { stdout: "added b\n" } and attach_many(1).is_empty()
  })
}

test "a reload has to fit beside more than 16 other connections" {
  with_supervisor(slow_programs("a"), open_files: room_for(1, 5), scene: _ => {
    var silent = List.filled_by(16, _ => send_raw(""))
    set_config(slow_programs("a b"))
    expect reply_to("reload") == ".error {too_low(43, 44)}"
    _ = silent.pop()
    wait(100ms)  // It counts until it's found to have closed.
    expect ask("reload") == CommandResult { stdout: "added b\n" }
  })
}

test "viewers get a removed program's files only once it has ended, and a renamed one needs none" {
  with_supervisor(slow_programs("a b c"), open_files: room_for(3, 1), scene: supervisor => {
    set_config(slow_programs("a d"))
    reloading = send_raw("reload\n")
    wait(500ms)
    early = attach_many(9)
    expect early.size == 1 and ask("list").stdout.contains("stopping")

    expect read_to_end(reloading).ends_with(".ok\n")
    expect attach_many(9).size == 5 and logged(supervisor, "started", "run").size == 4
  })
}
