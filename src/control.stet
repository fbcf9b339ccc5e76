// Serves the control socket. This file keeps track of the clients and their places, and hands each
// event to one of the parts.
part control/requests, control/delivery, control/farewell

import conns { Conns }
import logging
import net
import sockets
import streams { LineReader }
import tasks
import unix
import ./goals { Goal }
import ./ids { ClientId, ProgramId }
import ./lifecycle { Action }
import ./lines { Lines }
import ./listing
import ./open_files { OpenFiles, max_places, max_viewers, operator_places }
import ./outbox { Missed, Outbox }
import ./programs { Programs }
import ./protocol { Ending, Request }
import ./reloader { Answer, Reloader }
import ./viewers { MaxLag, Unread, Viewer }

// A viewer is full if its new lines would take its connection past this.
const max_unsent_bytes = 64 << 10

data PartialRequest { reader: LineReader, deadline: MonotonicTime }

type Awaited = program(ProgramId, Goal) | reload

pub type Control {
  listener: net.Conn,
  connections: Conns<ClientId>,
  open_files: OpenFiles,
  last_id: ClientId = 0,
  // Each client's socket, until its connection has closed.
  sockets: Map<ClientId, net.ConnId> = Map(),
  // The clients whose requests haven't fully arrived.
  requesting: Map<ClientId, PartialRequest> = Map(),
  // The clients that are waiting for a program to start or stop, or for the reload to end.
  waiting: Map<ClientId, Awaited> = Map(),
  viewers: Map<ClientId, Viewer> = Map(),
  // A viewer keeps its outbox until its connection has closed, even if it's cut off or detached.
  outboxes: Map<ClientId, Outbox> = Map(),
}
  // A client has one role at a time, so no other request's reply can end a viewer's connection.
  claim every client, _ in @viewers { not @requesting.has(client) and not @waiting.has(client) }
  claim every client, _ in @requesting { not @waiting.has(client) }
  // Whatever has become of the viewers, they leave room for operators.
  claim every client, _ in @viewers { @outboxes.has(client) }
  claim @outboxes.size + operator_places <= max_places
  claim every client: ClientId {
    if @requesting.has(client) or @waiting.has(client) or @viewers.has(client) {
      client <= @last_id
    }
  }

pub fn Control.listen(socket: Path, open_files: OpenFiles) -> Control {
  // A timeout would reset the connection, and so could split a line.
  limits = conns.Limits {
    max_unsent_bytes,
    max_connections: max_places,
    idle_timeout: forever,
    write_timeout: forever,
  }

  Control { listener: net.listen_at(socket), connections: Conns<ClientId>.new(limits), open_files }
}

// Returns how many connections there may be, so that no program is short of files.
pub fn Control.places(self, programs: Programs) -> Int {
  @open_files.places(programs.most_at_once())
}

// Returns the files that a reload has to fit in, beside the present clients.
pub fn Control.files_for_reload(self) -> OpenFiles {
  claim every count: Size {
    result.left_beside(count) <= @open_files.left_beside(count) - @outboxes.size
  }

  @open_files.beside_clients(@outboxes.size, @sockets.size)
}

// Sends and receives until there's something for `handle_events`, or until it's canceled. It
// accepts one client at most, and only if one of the places is free.
pub fn Control.wait(edit self, places: Int) {
  claim before Conns<ClientId>.wait_and_accept(_, _) { old @sockets.size < places }

  if @sockets.size < places {
    @connections.wait_and_accept([@listener.id()])
  } else {
    @connections.wait()
  }
}

pub fn Control.handle_events(edit self, edit programs: Programs, edit reloader: Reloader) {
  while @connections.next() is some(event) {
    match take event {
      :accepted(connection, _) => @admit(connection)
      :data(client, bytes) => @receive(client, bytes, edit programs, edit reloader)
      :read_closed(client) => if @requesting.has(client) {
        @end_reply(client, :error("a request has to end with a newline"))
      } else {
        @detach(client)
      }
      :writable(_) => {}  // This has ended the wait, so `serve_viewers` will try again.
      :closed(client, _) => @free_place(client)
    }
  }

  // This comes last, so that a request that has already arrived is read first.
  now = Clock.monotonic()
  for client in @requesting.keys() {
    if @requesting.get(client) is some(request) and request.deadline <= now {
      @end_reply(client, :error("no request"))
    }
  }
}

// Returns when to look at the full viewers again, or when a request is next overdue.
pub fn Control.next_deadline(self, max_lag: MaxLag, now: MonotonicTime) -> MonotonicTime? {
  claim every _, viewer in @viewers {
    if viewer.deadline(max_lag) is some(due) {
      result is some(time) and time <= due and time <= now + max_lag.look_interval()
    }
  }

  claim every _, request in @requesting { result is some(time) and time <= request.deadline }

  next_look = now + max_lag.look_interval()
  lags = @viewers.filter_map((_, viewer) => min(try viewer.deadline(max_lag), next_look))
  requests = @requesting.map((_, request) => request.deadline)
  (lags + requests).min()
}

spec fn Control.keeps_other_viewers(self, before: Control, client: ClientId) -> Bool {
  every other: ClientId {
    other == client or @viewers.get(other) == before.viewers.get(other)
  }
}

// Sends the rest of the reply, however much is already waiting, and then closes the connection.
fn Control.end_reply(edit self, client: ClientId, ending: Ending, last_lines: [u8] = []) {
  // Unless `detach` has taken its backlog, a viewer has to be told how much that was.
  proved require if @viewers.get(client) is some(viewer) {
    last_lines.is_empty() and ending == Missed.of(viewer.backlog).ending()
  }

  claim @keeps_other_viewers(old self, client) and not @viewers.has(client)
  claim Conns<ClientId>.send(key: client, bytes: last_lines + ending.line().bytes) called
  claim before Conns<ClientId>.close(_, _) { Conns<ClientId>.send called }

  @connections.set_max_unsent(client, Size.largest())
  _ = @connections.send(client, concat([last_lines, ending.line()]))  // The client may have gone.
  @connections.close(client)
  @end_role(client)
}

// Stops reading, awaiting or queuing anything for a client. It keeps its place.
fn Control.end_role(edit self, client: ClientId) {
  _ = @requesting.swap_remove(client)
  _ = @waiting.swap_remove(client)
  _ = @viewers.swap_remove(client)
}

// Frees the places of former viewers that have nothing left to be written. Their connections would
// report that a little later, by when a request that followed a close could have been refused.
fn Control.free_former_viewers_places(edit self) {
  claim @viewers == old @viewers
  claim every client: ClientId {
    if (old self).is_between_roles(client) { @is_between_roles(client) }
  }

  for client in @outboxes.keys() {
    if not @viewers.has(client) and @connections.unsent_bytes(client) == 0 {
      @connections.abort(client)  // What's in a Unix socket can still be read.
      @free_place(client)
    }
  }
}

// Frees a client's place, now that its connection has closed.
fn Control.free_place(edit self, client: ClientId) {
  @end_role(client)
  _ = @sockets.swap_remove(client)
  _ = @outboxes.swap_remove(client)
}
