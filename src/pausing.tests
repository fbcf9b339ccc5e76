// Tests that a program's output is only read while it has no viewers, or one of them has room.
import tasks
import server/scenarios { CommandResult, start_command, wait }
import ./scenes { ask, read_to_end, recorded_exits, send_raw, with_config }
import ./viewer_scenes { flood_lines, printed_by, start_flood, web_and_db }

with scenarios

test "a program that nobody watches isn't held up by another's viewer" {
  with_config(web_and_db, () => {
    _ = start_flood()
    _stuck = send_raw("attach db\n")
    wait(5s)
    expect recorded_exits() == [`"web","run":1,"code":0`]
  })
}

test "a program waits while all of its viewers are full, and they lose nothing" {
  with_config(web_and_db, () => {
    supervisor = start_flood()
    stuck = List.filled_by(each(1, 3), _ => send_raw("attach web\n"))
    wait(50s)
    expect recorded_exits().is_empty() and ask("list").stdout.contains("web   running")

    (replies, _) = tasks.all(
      () => tasks.map(stuck, viewer => read_to_end(viewer)),
      () => {
        wait(5s)
        supervisor.signal(:term)
      },
    )
    expect replies.all(reply => printed_by("web", reply) == flood_lines())
  })
}

test "neither pipe is read much further than a stuck viewer's buffers hold" {
  with_config(web_and_db, () => {
    _ = start_flood(is_error: each(false, true))
    _stuck = send_raw("attach web\n")
    wait(50s)

    // A new viewer's first line shows how far the flood has been read.
    latest = start_command("-s control attach web")
    wait(1s)
    expect latest.stdout().lines()[0][9..].to_int() is some(number) and 100 < number < 400
  })
}

test "a program carries on as soon as its full viewer leaves" {
  with_config(web_and_db, () => {
    _ = start_flood()
    stuck = send_raw("attach web\n")
    wait(10s)
    if each(true, false) { Net.close(stuck) } else { Net.shutdown(stuck) }
    wait(5s)
    expect recorded_exits() == [`"web","run":1,"code":0`]
  })
}

test "a paused program's exit is recorded, and its next run begins paused" {
  with_config(web_and_db, () => {
    supervisor = start_flood()
    _stuck = send_raw("attach web\n")
    wait(10s)
    expect ask("restart web") == CommandResult {}
    wait(10s)
    expect recorded_exits() == [`"web","run":1,"signal":15`]

    supervisor.signal(:term)
    expect supervisor.wait_for_exit(5s) == 0
    expect recorded_exits().has(`"web","run":2,"signal":15`)
  })
}
