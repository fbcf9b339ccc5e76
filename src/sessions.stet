// What's known of each client of the control socket, for as long as its connection holds a place.
import net
import streams { LineReader }
import ./goals { Goal }
import ./ids { ClientId, ProgramId }
import ./lines { Lines }
import ./outbox { Outbox }
import ./viewers { Viewer }

// A client has one role at a time, so no other request's reply can end a viewer's connection.
pub type Role =
  | requesting(PartialRequest)
  | waiting(Awaited)
  | viewing(ViewerPlace)
  | answered  // Its connection is closing.

pub data PartialRequest { reader: LineReader, deadline: MonotonicTime }

// It waits for a program to start or stop, or for the reload to end.
pub type Awaited = program(ProgramId, Goal) | reload

// A viewer that's cut off or detached is none, but keeps its place and its outbox until its
// connection has closed.
pub data ViewerPlace { viewer: Viewer?, outbox: Outbox }

pub type Session { pub readonly socket: net.ConnId, pub readonly role: Role }

pub fn Session.new(socket: net.ConnId, take request: PartialRequest) -> Session {
  Session { socket, role: :requesting(request) }
}

pub fn Session.request(self) -> edit PartialRequest? {
  if edit @role is :requesting(request) { request } else { none }
}

pub fn Session.viewer_place(self) -> edit ViewerPlace? {
  if edit @role is :viewing(place) { place } else { none }
}

pub fn Session.viewer(self) -> edit Viewer? { (try @viewer_place()).viewer }

// Gives it the role that its request calls for.
pub fn Session.begin_role(edit self, take role: Role) {
  proved require @role is :requesting(_)

  @role = role
}

// Stops reading, awaiting or queuing anything for it. It keeps its place.
pub fn Session.end_role(edit self) {
  if edit @role is :viewing(place) { place.viewer = none } else { @role = :answered }
}

// Queues a program's lines for each of its viewers.
pub fn publish(edit sessions: Map<ClientId, Session>, program: ProgramId, lines: Lines) {
  claim every client: ClientId { sessions.has(client) == (old sessions).has(client) }
  claim every client, session in old sessions {
    if session.viewer() is some(before) {
      sessions[client].viewer() is some(viewer)
        and viewer.backlog.bytes
          == if before.programs.has(program) {
            before.backlog.bytes + lines.bytes
          } else {
            before.backlog.bytes
          }
        and viewer.programs == before.programs
        and viewer.stall == before.stall
    } else {
      sessions[client].viewer() is none
    }
  }

  for _, edit session in sessions {
    if edit session.viewer() is some(viewer) { viewer.queue(program, lines) }
  }
}

// Makes sure that no viewer is queued any more of a program's lines, even if its name comes back.
pub fn unsubscribe(edit sessions: Map<ClientId, Session>, program: ProgramId) {
  claim every client: ClientId { sessions.has(client) == (old sessions).has(client) }
  claim every client, session in old sessions {
    if session.viewer() is some(before) {
      sessions[client].viewer() is some(viewer) and viewer.is_without(before, program)
    } else {
      sessions[client].viewer() is none
    }
  }

  for _, edit session in sessions {
    if edit session.viewer() is some(viewer) { viewers.unsubscribe(edit viewer, program) }
  }
}

// Whether to read a program's output.
pub fn wants_output(sessions: Map<ClientId, Session>, program: ProgramId) -> Bool {
  claim result
    == ((every _, session in sessions { session.viewer()?.programs.has(program) != true })
      or (any _, session in sessions {
        session.viewer() is some(viewer) and viewer.programs.has(program) and viewer.stall is none
      }))

  var is_watched = false
  for _, session in sessions {
    viewer = session.viewer() else continue
    if not viewer.programs.has(program) { continue }
    if viewer.stall is none { return true }
    is_watched = true
  }

  not is_watched
}
