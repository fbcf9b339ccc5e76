// Serves the control socket. This file keeps track of the clients and their places, and hands each
// event to one of the parts.
part control/requests, control/delivery, control/farewell

import conns { Conns }
import logging
import net
import sockets
import streams { LineReader }
import tasks
import unix
import ./goals { Goal }
import ./ids { ClientId, ProgramId }
import ./lifecycle { Action }
import ./lines { Lines }
import ./listing
import ./open_files { OpenFiles, max_places, max_viewers, operator_places }
import ./outbox { Missed, Outbox }
import ./programs { Programs }
import ./protocol { Ending, Request }
import ./reloader { Answer, Reloader }
import ./sessions { PartialRequest, Session, ViewerPlace }
import ./viewers { MaxLag, Unread, Viewer }

// A viewer is full if its new lines would take its connection past this.
const max_unsent_bytes = 64 << 10

pub type Control {
  listener: net.Conn,
  connections: Conns<ClientId>,
  open_files: OpenFiles,
  last_id: ClientId = 0,
  sessions: Map<ClientId, Session> = Map(),  // There's one for each place that's taken.
}
  claim every client, _ in @sessions { client <= @last_id }
  // Whatever has become of the viewers, they leave room for operators.
  claim @viewer_places_taken() + operator_places <= max_places

pub fn Control.listen(socket: Path, open_files: OpenFiles) -> Control {
  // A timeout would reset the connection, and so could split a line.
  limits = conns.Limits {
    max_unsent_bytes,
    max_connections: max_places,
    idle_timeout: forever,
    write_timeout: forever,
  }

  Control { listener: net.listen_at(socket), connections: Conns<ClientId>.new(limits), open_files }
}

// It's none unless the client is attached.
fn Control.viewer(self, client: ClientId) -> edit Viewer? { (try @sessions.get(client)).viewer() }

fn Control.viewer_place(self, client: ClientId) -> edit ViewerPlace? {
  (try @sessions.get(client)).viewer_place()
}

fn Control.is_requesting(self, client: ClientId) -> Bool {
  @sessions.get(client)?.role is some(:requesting(_))
}

fn Control.clients_where(self, test: fn(Session) -> Bool) -> List<ClientId> {
  @sessions.filter_map((client, session) => if test(session) { client } else { none })
}

// This counts the viewers that were cut off or detached, until their connections have closed.
fn Control.viewer_places_taken(self) -> Size {
  @sessions.count((_, session) => session.role is :viewing(_))
}

// Returns how many connections there may be, so that no program is short of files.
pub fn Control.places(self, programs: Programs) -> Int {
  @open_files.places(programs.most_at_once())
}

// Returns the files that a reload has to fit in, beside the present clients.
pub fn Control.files_for_reload(self) -> OpenFiles {
  claim every count: Size {
    result.left_beside(count) <= @open_files.left_beside(count) - @viewer_places_taken()
  }

  @open_files.beside_clients(@viewer_places_taken(), @sessions.size)
}

// Sends and receives until there's something for `handle_events`, or until it's canceled. It
// accepts one client at most, and only if one of the places is free.
pub fn Control.wait(edit self, places: Int) {
  claim before Conns<ClientId>.wait_and_accept(_, _) { old @sessions.size < places }

  if @sessions.size < places {
    @connections.wait_and_accept([@listener.id()])
  } else {
    @connections.wait()
  }
}

pub fn Control.handle_events(edit self, edit programs: Programs, edit reloader: Reloader) {
  while @connections.next() is some(event) {
    match take event {
      :accepted(connection, _) => @admit(connection)
      :data(client, bytes) => @receive(client, bytes, edit programs, edit reloader)
      :read_closed(client) => if @is_requesting(client) {
        @end_reply(client, :error("a request has to end with a newline"))
      } else {
        @detach(client)
      }
      :writable(_) => {}  // This has ended the wait, so `serve_viewers` will try again.
      :closed(client, _) => @free_place(client)
    }
  }

  // This comes last, so that a request that has already arrived is read first.
  now = Clock.monotonic()
  overdue =
    @clients_where(session => session.request() is some(request) and request.deadline <= now)
  @refuse_all(overdue, "no request")
}

// Returns when to look at the full viewers again, or when a request is next overdue.
pub fn Control.next_deadline(self, max_lag: MaxLag, now: MonotonicTime) -> MonotonicTime? {
  claim every _, session in @sessions {
    if session.viewer()?.deadline(max_lag) is some(due) {
      result is some(time) and time <= due and time <= now + max_lag.look_interval()
    }
  }

  claim every _, session in @sessions {
    if session.request() is some(request) { result is some(time) and time <= request.deadline }
  }

  next_look = now + max_lag.look_interval()
  lags =
    @sessions.filter_map((_, session) => min(try session.viewer()?.deadline(max_lag), next_look))
  requests = @sessions.filter_map((_, session) => session.request()?.deadline)
  (lags + requests).min()
}

spec fn Control.keeps_other_viewers(self, before: Control, client: ClientId) -> Bool {
  every other: ClientId { other == client or @viewer(other) == before.viewer(other) }
}

// Sends the rest of the reply, however much is already waiting, and then closes the connection.
fn Control.end_reply(edit self, client: ClientId, ending: Ending, last_lines: [u8] = []) {
  // Unless `detach` has taken its backlog, a viewer has to be told how much that was.
  proved require if @viewer(client) is some(viewer) {
    last_lines.is_empty() and ending == Missed.of(viewer.backlog).ending()
  }

  claim @keeps_other_viewers(old self, client) and @viewer(client) is none
  claim Conns<ClientId>.send(key: client, bytes: last_lines + ending.line().bytes) called
  claim before Conns<ClientId>.close(_, _) { Conns<ClientId>.send called }

  @connections.set_max_unsent(client, Size.largest())
  _ = @connections.send(client, concat([last_lines, ending.line()]))  // The client may have gone.
  @connections.close(client)
  if edit @sessions.get(client) is some(session) { session.end_role() }
}

// Frees the places of former viewers that have nothing left to be written. Their connections would
// report that a little later, by when a request that followed a close could have been refused.
fn Control.free_former_viewers_places(edit self) {
  claim every client: ClientId { @viewer(client) == (old self).viewer(client) }
  claim every client: ClientId {
    if (old self).is_requesting(client) { @is_requesting(client) }
  }

  former = @clients_where(session => session.role is :viewing(place) and place.viewer is none)
  for client in former {
    if @connections.unsent_bytes(client) == 0 {
      @connections.abort(client)  // What's in a Unix socket can still be read.
      @free_place(client)
    }
  }
}

// Frees a client's place, now that its connection has closed.
fn Control.free_place(edit self, client: ClientId) { _ = @sessions.swap_remove(client) }
