import server/scenarios
import ./scenes { with_config }
import ./viewers { Unread }

with scenarios

const web = 0
const db = 1

fn viewing(socket: net.ConnId, programs: [ProgramId]) -> Session {
  place = ViewerPlace { viewer: Viewer.new(programs, Lines.empty()), outbox: Outbox.new() }
  Session { socket, role: :viewing(place) }
}

// Viewer 1 watches web, and viewer 2 watches web and db. Client 3 is no viewer.
fn with_two_viewers(scene: fn(edit Map<ClientId, Session>)) {
  with_config("", () => {
    unused = net.listen_at("control").id()
    var sessions = Map<ClientId, Session>()
    sessions[1] = viewing(unused, [web])
    sessions[2] = viewing(unused, [web, db])
    sessions[3] = Session { socket: unused, role: :answered }
    scene(edit sessions)
  })
}

fn Session.its_viewer(self) -> edit Viewer { @viewer() else panic("it's a viewer") }

test "a viewer is owed the lines of its own programs, in the order that they came" {
  with_two_viewers((edit sessions) => {
    publish(edit sessions, web, Lines.one("web", :out, "a"))
    publish(edit sessions, db, Lines.one("db", :err, "b"))
    publish(edit sessions, web, Lines.one("web", :out, "c"))
    expect sessions[1].its_viewer().backlog.bytes == "web out: a\nweb out: c\n"
    expect sessions[2].its_viewer().backlog.bytes == "web out: a\ndb err: b\nweb out: c\n"
  })
}

test "a program is paused only while all of its own viewers are full" {
  with_two_viewers((edit sessions) => {
    publish(edit sessions, web, Lines.one("web", :out, "a"))
    sessions[2].its_viewer().mark_full(Unread {}, Clock.monotonic())
    expect wants_output(sessions, web) and not wants_output(sessions, db)

    sessions[1].its_viewer().mark_full(Unread {}, Clock.monotonic())
    expect not wants_output(sessions, web) and wants_output(sessions, 2)

    sessions[2].its_viewer()
      .mark_sent(sessions[2].its_viewer().backlog.bytes.size, Clock.monotonic())
    expect wants_output(sessions, web) and wants_output(sessions, db)
  })
}
