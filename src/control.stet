// Serves the control socket.
import conns { Conns }
import logging
import net
import sockets
import streams { LineReader }
import tasks
import unix
import ./goals { Goal }
import ./ids { ClientId, ProgramId }
import ./lifecycle { Action }
import ./lines { Lines }
import ./listing
import ./open_files { OpenFiles, max_places, max_viewers, operator_places }
import ./outbox { Missed, Outbox }
import ./programs { Programs }
import ./protocol { Ending, Request }
import ./reloader { Answer, Reloader }
import ./viewers { MaxLag, Unread, Viewer }

// A viewer is full if its new lines would take its connection past this.
const max_unsent_bytes = 64 << 10

// How long a client has to send its whole request.
const request_time = 60s

// How long a shutdown waits for clients to take their last lines.
const farewell_time = 2s

// The system gives a socket as much of this as it allows.
const largest_send_buffer = 1 << 30

data PartialRequest { reader: LineReader, deadline: MonotonicTime }

type Awaited = program(ProgramId, Goal) | reload

pub type Control {
  listener: net.Conn,
  connections: Conns<ClientId>,
  open_files: OpenFiles,
  last_id: ClientId = 0,
  // Each client's socket, until its connection has closed.
  sockets: Map<ClientId, net.ConnId> = Map(),
  // The clients whose requests haven't fully arrived.
  requesting: Map<ClientId, PartialRequest> = Map(),
  // The clients that are waiting for a program to start or stop, or for the reload to end.
  waiting: Map<ClientId, Awaited> = Map(),
  viewers: Map<ClientId, Viewer> = Map(),
  // A viewer keeps its outbox until its connection has closed, even if it's cut off or detached.
  outboxes: Map<ClientId, Outbox> = Map(),
}
  // A client has one role at a time, so no other request's reply can end a viewer's connection.
  claim every client, _ in @viewers { not @requesting.has(client) and not @waiting.has(client) }
  claim every client, _ in @requesting { not @waiting.has(client) }
  // Whatever has become of the viewers, they leave room for operators.
  claim every client, _ in @viewers { @outboxes.has(client) }
  claim @outboxes.size + operator_places <= max_places
  claim every client: ClientId {
    if @requesting.has(client) or @waiting.has(client) or @viewers.has(client) {
      client <= @last_id
    }
  }

pub fn Control.listen(socket: Path, open_files: OpenFiles) -> Control {
  // A timeout would reset the connection, and so could split a line.
  limits = conns.Limits {
    max_unsent_bytes,
    max_connections: max_places,
    idle_timeout: forever,
    write_timeout: forever,
  }

  Control { listener: net.listen_at(socket), connections: Conns<ClientId>.new(limits), open_files }
}

// Returns how many connections there may be, so that no program is short of files.
pub fn Control.places(self, programs: Programs) -> Int {
  @open_files.places(programs.most_at_once())
}

// Returns the files that a reload has to fit in, beside the present clients.
pub fn Control.files_for_reload(self) -> OpenFiles {
  claim every count: Size {
    result.left_beside(count) <= @open_files.left_beside(count) - @outboxes.size
  }

  @open_files.beside_clients(@outboxes.size, @sockets.size)
}

// Sends and receives until there's something for `handle_events`, or until it's canceled. It
// accepts one client at most, and only if one of the places is free.
pub fn Control.wait(edit self, places: Int) {
  claim before Conns<ClientId>.wait_and_accept(_, _) { old @sockets.size < places }

  if @sockets.size < places {
    @connections.wait_and_accept([@listener.id()])
  } else {
    @connections.wait()
  }
}

pub fn Control.handle_events(edit self, edit programs: Programs, edit reloader: Reloader) {
  while @connections.next() is some(event) {
    match take event {
      :accepted(connection, _) => @admit(connection)
      :data(client, bytes) => @receive(client, bytes, edit programs, edit reloader)
      :read_closed(client) => if @requesting.has(client) {
        @end_reply(client, :error("a request has to end with a newline"))
      } else {
        @detach(client)
      }
      :writable(_) => {}  // This has ended the wait, so `serve_viewers` will try again.
      :closed(client, _) => @free_place(client)
    }
  }

  // This comes last, so that a request that has already arrived is read first.
  now = Clock.monotonic()
  for client in @requesting.keys() {
    if @requesting.get(client) is some(request) and request.deadline <= now {
      @end_reply(client, :error("no request"))
    }
  }
}

// Answers each start, stop and restart that's now complete, and the reload if that has just ended.
pub fn Control.answer_waiting(edit self, programs: Programs, reloaded: Answer?) {
  for client, awaited in copy @waiting {
    invariant every other, _ in old @waiting { not @viewers.has(other) }

    match awaited {
      :program(id, goal) => if goal.outcome(programs.all[id].lifecycle) is some(ending) {
        @end_reply(client, ending)
      }
      :reload => if reloaded is some(answer) { @answer_reload(client, answer) }
    }
  }
}

pub fn Control.publish(edit self, id: ProgramId, lines: Lines) {
  claim lines.bytes.is_empty() or viewers.publish(program: id, lines: lines) called

  if lines.count > 0 { viewers.publish(edit @viewers, id, lines) }
}

// Tells a program's viewers that it has been removed, and lets go of those that have no other.
pub fn Control.dismiss_viewers(edit self, id: ProgramId, name: Str) {
  claim before viewers.unsubscribe(_, program) { program == id }
  claim every _, viewer in @viewers { not viewer.programs.has(id) }
  claim every client, before in old @viewers {
    if before.programs.any(other => other != id) { @viewers.has(client) }
  }

  viewers.publish(edit @viewers, id, Lines.one(name, :note, "removed"))
  viewers.unsubscribe(edit @viewers, id)
  spec unsubscribed = @viewers
  for client in @viewers.keys() {
    invariant every other: ClientId {
      @viewers.get(other) == unsubscribed.get(other)
        or (not @viewers.has(other) and unsubscribed.get(other)?.programs.is_empty() == true)
    }

    if @viewers[client].programs.is_empty() { @detach(client) }
  }
}

pub fn Control.wants_output(self, id: ProgramId) -> Bool {
  claim result == viewers.wants_output(@viewers, id)

  viewers.wants_output(@viewers, id)
}

pub fn Control.serve_viewers(edit self, max_lag: MaxLag, now: MonotonicTime) {
  claim every _, viewer in @viewers { viewer.is_served(max_lag, now) }

  clients = @viewers.keys()
  for done, client in clients {
    invariant every other, viewer in @viewers {
      clients[done..].has(other) or viewer.is_served(max_lag, now)
    }

    @serve_viewer(client, max_lag, now)
  }
}

// If a program's viewers are all full, cuts them off, so that its output can be read.
pub fn Control.cut_off_if_all_full(edit self, id: ProgramId) {
  claim @wants_output(id)
  claim every other: ProgramId {
    if (old self).wants_output(other) { @wants_output(other) }
  }

  claim every client, viewer in old @viewers {
    @viewers.has(client) == ((old self).wants_output(id) or not viewer.programs.has(id))
  }

  if @wants_output(id) { return }
  clients = @viewers.keys()
  for done, client in clients {
    invariant every other: ClientId {
      before = (old @viewers).get(other)
      is_cut_off = before is some(viewer) and viewer.programs.has(id) and clients[..done].has(other)
      @viewers.get(other) == if is_cut_off { none } else { before }
    }

    if @viewers[client].programs.has(id) { @cut_off(client) }
  }
}

// Returns when to look at the full viewers again, or when a request is next overdue.
pub fn Control.next_deadline(self, max_lag: MaxLag, now: MonotonicTime) -> MonotonicTime? {
  claim every _, viewer in @viewers {
    if viewer.deadline(max_lag) is some(due) {
      result is some(time) and time <= due and time <= now + max_lag.look_interval()
    }
  }

  claim every _, request in @requesting { result is some(time) and time <= request.deadline }

  next_look = now + max_lag.look_interval()
  lags = @viewers.filter_map((_, viewer) => min(try viewer.deadline(max_lag), next_look))
  requests = @requesting.map((_, request) => request.deadline)
  (lags + requests).min()
}

// Ends every connection, once its client has had a moment to read what's left.
pub fn Control.close(edit self) {
  claim every client, viewer in old @viewers {
    Conns<ClientId>.send(key: client, bytes: viewer.backlog.bytes + ".ok\n".bytes) called
  }

  deadline = Clock.monotonic() + farewell_time
  clients = @viewers.keys()
  for done, client in clients {
    invariant every at in done..clients.size {
      @viewers.get(clients[at]) == (old @viewers).get(clients[at])
    }

    @detach(client)
  }

  for client in @requesting.keys() { @end_reply(client, :error("it's shutting down")) }

  tasks.limit_waits(deadline - Clock.monotonic(), () => {
    while not @connections.is_empty() and not tasks.is_canceled() {
      @connections.wait()
      while @connections.next() is some(event) {
        if event is :closed(client, _) { @free_place(client) }
      }
    }
  })

  // The connections mustn't write any more after this.
  for client, outbox in @outboxes {
    write_past_limit(@sockets[client], outbox.cut_short(@connections.unsent_bytes(client)))
  }
}

// Enlarges a full socket's buffer, and leaves `bytes` there. They can be read after we've gone.
fn write_past_limit(socket: net.ConnId, bytes: [u8]) {
  // The first is capped by net.core.wmem_max, and the second is refused without CAP_NET_ADMIN.
  _ = Sockets.set_option(socket, :send_buffer, :number(largest_send_buffer))
  _ = Sockets.set_option(socket, :send_buffer_forced, :number(largest_send_buffer))

  var rest = bytes
  while Net.write_some(socket, rest) is :sent(size) and size > 0 { rest = rest[size..] }
}

fn Control.admit(edit self, take connection: net.Conn) {
  is_operator = Sockets.peer_credentials(connection) is :known(peer)
    and (peer.user == 0 or peer.user == Process.user())
  @last_id += 1
  client = @last_id
  @sockets[client] = connection.id()
  if not @connections.add(client, connection) { panic("a client is only accepted if there's room") }

  if is_operator {
    @requesting[client] = PartialRequest {
      reader: LineReader.new_fail_fast(protocol.max_request_bytes),
      deadline: Clock.monotonic() + request_time,
    }
  } else {
    logging.warn("refused another user")
    @end_reply(client, :error("only root and the supervisor's own user may connect"))
  }
}

fn Control.receive(
  edit self,
  client: ClientId,
  take bytes: List<u8>,
  edit programs: Programs,
  edit reloader: Reloader,
) {
  edit partial = @requesting.get(client) else return  // Whatever follows a request is ignored.
  edit reader = partial.reader
  has_line = reader.next_from_buffer(edit bytes, false) catch _ {
    return @end_reply(client, :error("that request is too long"))
  }

  if not has_line { return }
  request = Request.parse(reader.line()) else return @end_reply(client, :error("unknown request"))
  _ = @requesting.swap_remove(client)
  if request is :reload | :dry_run { @free_former_viewers_places() }
  match request {
    :list => @end_reply(client, :ok, listing.of_programs(programs, Clock.monotonic()))
    :act(action, name) => @act(client, action, name, edit programs)
    :attach(names) => @attach(client, names, programs)
    :reload => {
      reloader.begin(edit programs, @files_for_reload()) catch refusal {
        return @answer_reload(client, refusal.answer())
      }

      @waiting[client] = :reload
    }
    :dry_run => @answer_reload(client, reloader.dry_run(programs, @files_for_reload()))
  }
}

spec fn Control.keeps_other_viewers(self, before: Control, client: ClientId) -> Bool {
  every other: ClientId {
    other == client or @viewers.get(other) == before.viewers.get(other)
  }
}

// Whether its request has just been read.
spec fn Control.is_between_roles(self, client: ClientId) -> Bool {
  client <= @last_id
    and not (@requesting.has(client) or @waiting.has(client) or @viewers.has(client))
}

fn Control.act(edit self, client: ClientId, action: Action, name: Str, edit programs: Programs) {
  proved require @is_between_roles(client)

  id = programs.find(name) else return @end_reply(client, :error("no program is named {name}"))
  if programs.is_shutting_down() and action is not :stop {
    return @end_reply(client, :error("it's shutting down"))
  }

  logging.info("requested", [("action", "{action}"), ("program", "{name}")])
  programs.apply(id, action)
  @waiting[client] = :program(id, Goal.of(action, programs.all[id].lifecycle))
}

fn Control.attach(edit self, client: ClientId, names: [Text], programs: Programs) {
  proved require @is_between_roles(client)

  // A new viewer takes no file that a program or an operator may need, and any other is let in.
  spec files_left = (old @open_files).left_beside(programs.most_at_once()) - operator_places
  claim if @viewers.has(client) { @outboxes.size <= files_left }
  claim before Control.turn_away(control, _, _) {
    control.outboxes.size == max_viewers or control.outboxes.size >= files_left
  }

  viewer_places = @open_files.viewer_places(programs.most_at_once())
  if @outboxes.size >= viewer_places { @free_former_viewers_places() }
  if @outboxes.size >= viewer_places { return @turn_away(client, :error("too many viewers")) }

  var ids = List<ProgramId>(), context = Lines.empty()
  for name in names {
    id = programs.find(name) else return @end_reply(client, :error("no program is named {name}"))
    if ids.has(id) { continue }
    ids.push(id)

    state = listing.describe_state(programs.all[id].lifecycle, Clock.monotonic())
    context.add(programs.all[id].output.recent_lines())
    context.add(Lines.one(name, :note, "attached ({state})"))
  }

  @viewers[client] = Viewer.new(ids, context)
  @outboxes[client] = Outbox.new()
}

// Hands a viewer's lines to its connection, until there are none left or it's full.
fn Control.serve_viewer(edit self, client: ClientId, max_lag: MaxLag, now: MonotonicTime) {
  require @viewers.has(client)

  claim @keeps_other_viewers(old self, client)
  claim if @viewers.get(client) is some(viewer) { viewer.is_served(max_lag, now) }
  claim last Control.offer_lines returned false

  while @offer_lines(client, max_lag, now) {}
}

// Returns how much of a backlog to offer at once. An empty connection takes any amount, so a large
// backlog goes in pieces, and its viewer is full until the last. Halves keep the copying linear.
fn offer_size(backlog: Lines) -> Size {
  require backlog.count > 0

  claim backlog.has_break_at(result)
  claim (result == backlog.bytes.size)
    == (backlog.bytes.size <= max_unsent_bytes or backlog.count == 1)

  backlog.size_of_first(max(max_unsent_bytes, backlog.bytes.size / 2))
}

// Offers the start of a viewer's backlog to its connection, which takes all of that or none, and
// cuts the viewer off if it's far behind. Returns true if it was taken, and there's more to offer.
fn Control.offer_lines(edit self, client: ClientId, max_lag: MaxLag, now: MonotonicTime) -> Bool {
  require @viewers.has(client)

  claim @keeps_other_viewers(old self, client)

  spec owed = old @viewers[client].backlog
  spec size = if owed.count > 0 { offer_size(owed) } else { 0 }
  claim if owed.count > 0 {
    Conns<ClientId>.send(key: client, bytes: owed.bytes[..size]) called
  }

  claim if @viewers.has(client) { Conns<ClientId>.send.calls.size <= 1 }
  claim if @viewers.has(client) and Conns<ClientId>.send returned :queued {
    @outboxes[client].lines.ends_with(owed.bytes[..size])
  }

  claim if result { @viewers.has(client) }

  // Lines are only forgotten once they've been sent, and the offers go on until one is refused.
  claim if @viewers.get(client) is some(viewer) {
    if Conns<ClientId>.send returned :full {
      not result
        and viewer.backlog == owed
        and viewer.stall is not none
        and not viewer.is_far_behind(max_lag, now)
    } else {
      viewer.backlog.bytes == owed.bytes[size..]
        and result == (size < owed.bytes.size)
        and result == (viewer.stall is not none)
    }
  }

  // A connection that's empty takes any amount. That doesn't show that its viewer has room.
  claim if @viewers.get(client) is some(viewer) and viewer.stall is none {
    owed.bytes.size <= max_unsent_bytes or owed.count == 1
  }

  // It's only dropped if its connection has closed, or it's told what it missed.
  claim @viewers.has(client)
    or Conns<ClientId>.send returned :closed
    or Conns<ClientId>.send(key: client, bytes: Missed.of(owed).ending().line().bytes) called
  claim before Control.cut_off(control, _) { control.viewers[client].is_far_behind(max_lag, now) }

  // It's never cut off for taking too long unless a fresh look shows that nothing has moved.
  spec was = old @viewers[client]
  claim before Control.cut_off(control, _) {
    (was.stall is some(stall) and owed.bytes.size > stall.first_bytes + max_lag.bytes)
      or (control.viewers[client].unread == was.unread
        and last Net.unacked_bytes returned queued
        and queued == was.unread.in_socket)
      or now + max_lag.time == now  // The clock has reached its end.
  }

  edit viewer = @viewers[client]
  if viewer.backlog.count == 0 { return false }

  // Once it's full, it has to empty its connection. Otherwise a stuck viewer could take a few more
  // lines just as its time ran out, and be given as long again.
  @connections.set_max_unsent(client, if viewer.stall is none { max_unsent_bytes } else { 0 })
  offered = offer_size(viewer.backlog)
  unsent = @connections.unsent_bytes(client)
  match @connections.send(client, viewer.backlog.bytes[..offered]) {
    :queued => {
      @outboxes[client].add(unsent, viewer.backlog.bytes[..offered])
      viewer.mark_sent(offered, now)
      return viewer.backlog.count > 0
    }
    :full => {
      in_socket = Net.unacked_bytes(@sockets[client])
      viewer.mark_full(Unread { in_connection: unsent, in_socket }, now)
      if viewer.is_far_behind(max_lag, now) { @cut_off(client) }
    }
    :closed => @end_role(client)
  }

  false
}

// If the client is a viewer, ends its reply after all that it's owed.
fn Control.detach(edit self, client: ClientId) {
  claim @keeps_other_viewers(old self, client)
  claim if (old @viewers).get(client) is some(viewer) {
    Conns<ClientId>.send(key: client, bytes: viewer.backlog.bytes + ".ok\n".bytes) called
      and @outboxes[client].lines.ends_with(viewer.backlog.bytes)
  }

  viewer = @viewers.swap_remove(client) else return
  @outboxes[client].add(@connections.unsent_bytes(client), viewer.backlog.bytes)
  @end_reply(client, :ok, viewer.backlog.bytes)
}

fn Control.cut_off(edit self, client: ClientId) {
  claim @outboxes[client].missed == Missed.of(old @viewers[client].backlog)

  missed = Missed.of(@viewers[client].backlog)
  logging.log(:warn, "cut off a viewer", numbers: [
    ("missed_lines", missed.lines),
    ("missed_bytes", missed.bytes),
  ])

  @outboxes[client].set_missed(missed)
  @end_reply(client, missed.ending())
}

// Sends the rest of the reply, however much is already waiting, and then closes the connection.
fn Control.end_reply(edit self, client: ClientId, ending: Ending, last_lines: [u8] = []) {
  // Unless `detach` has taken its backlog, a viewer has to be told how much that was.
  proved require if @viewers.get(client) is some(viewer) {
    last_lines.is_empty() and ending == Missed.of(viewer.backlog).ending()
  }

  claim @keeps_other_viewers(old self, client) and not @viewers.has(client)
  claim Conns<ClientId>.send(key: client, bytes: last_lines + ending.line().bytes) called
  claim before Conns<ClientId>.close(_, _) { Conns<ClientId>.send called }

  @connections.set_max_unsent(client, Size.largest())
  _ = @connections.send(client, concat([last_lines, ending.line()]))  // The client may have gone.
  @connections.close(client)
  @end_role(client)
}

inline fn Control.answer_reload(edit self, client: ClientId, answer: Answer) {
  @end_reply(client, answer.ending, answer.body())
}

// Answers a new client, and frees its place at once. After `end_reply` it could hold that for 2 s,
// so a stream of such clients would keep operators waiting.
fn Control.turn_away(edit self, client: ClientId, ending: Ending) {
  _ = Net.write_some(@sockets[client], ending.line())  // Its socket is empty, or else it has gone.
  @connections.abort(client)
}

// Stops reading, awaiting or queuing anything for a client. It keeps its place.
fn Control.end_role(edit self, client: ClientId) {
  _ = @requesting.swap_remove(client)
  _ = @waiting.swap_remove(client)
  _ = @viewers.swap_remove(client)
}

// Frees the places of former viewers that have nothing left to be written. Their connections would
// report that a little later, by when a request that followed a close could have been refused.
fn Control.free_former_viewers_places(edit self) {
  claim @viewers == old @viewers
  claim every client: ClientId {
    if (old self).is_between_roles(client) { @is_between_roles(client) }
  }

  for client in @outboxes.keys() {
    if not @viewers.has(client) and @connections.unsent_bytes(client) == 0 {
      @connections.abort(client)  // What's in a Unix socket can still be read.
      @free_place(client)
    }
  }
}

// Frees a client's place, now that its connection has closed.
fn Control.free_place(edit self, client: ClientId) {
  @end_role(client)
  _ = @sockets.swap_remove(client)
  _ = @outboxes.swap_remove(client)
}
