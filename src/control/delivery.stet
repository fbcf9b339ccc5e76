// Hands the programs' lines to their viewers, and lets go of those that leave or fall behind.
part of control

pub fn Control.publish(edit self, id: ProgramId, lines: Lines) {
  claim lines.bytes.is_empty() or sessions.publish(program: id, lines: lines) called

  if lines.count > 0 { sessions.publish(edit @sessions, id, lines) }
}

pub fn Control.wants_output(self, id: ProgramId) -> Bool {
  claim result == sessions.wants_output(@sessions, id)

  sessions.wants_output(@sessions, id)
}

pub fn Control.has_full_viewer(self) -> Bool {
  claim result or every id: ProgramId { @wants_output(id) }

  @sessions.any((_, session) => session.viewer()?.stall is not none)
}

pub fn Control.serve_viewers(edit self, max_lag: MaxLag, now: MonotonicTime) {
  claim every client: ClientId {
    if @viewer(client) is some(viewer) { viewer.is_served(max_lag, now) }
  }

  clients = @clients_where(session => session.viewer() is some(viewer) and viewer.backlog.count > 0)
  for done, client in clients {
    invariant every other: ClientId {
      if @viewer(other) is some(viewer) {
        clients[done..].has(other) or viewer.is_served(max_lag, now)
      }
    }

    @serve_viewer(client, max_lag, now)
  }
}

// Hands a viewer's lines to its connection, until there are none left or it's full.
fn Control.serve_viewer(edit self, client: ClientId, max_lag: MaxLag, now: MonotonicTime) {
  require @viewer(client) is not none

  claim @keeps_other_viewers(old self, client)
  claim if @viewer(client) is some(viewer) { viewer.is_served(max_lag, now) }
  claim last Control.offer_lines returned false

  while @offer_lines(client, max_lag, now) {}
}

// Returns how much of a backlog to offer at once. An empty connection takes any amount, so a large
// backlog goes in pieces, and its viewer is full until the last. Halves keep the copying linear.
fn offer_size(backlog: Lines) -> Size {
  require backlog.count > 0

  claim backlog.has_break_at(result)
  claim (result == backlog.bytes.size)
    == (backlog.bytes.size <= max_unsent_bytes or backlog.count == 1)

  backlog.size_of_first(max(max_unsent_bytes, backlog.bytes.size / 2))
}

// Offers the start of a viewer's backlog to its connection, which takes all of that or none, and
// cuts the viewer off if it's far behind. Returns true if it was taken, and there's more to offer.
fn Control.offer_lines(edit self, client: ClientId, max_lag: MaxLag, now: MonotonicTime) -> Bool {
  require @viewer(client) is not none

  claim @keeps_other_viewers(old self, client)

  spec was = (old self).viewer(client) else Viewer.new([], Lines.empty())  // It's never none.
  spec owed = was.backlog
  spec size = if owed.count > 0 { offer_size(owed) } else { 0 }
  claim if owed.count > 0 {
    Conns<ClientId>.send(key: client, bytes: owed.bytes[..size]) called
  }

  claim if @viewer(client) is not none { Conns<ClientId>.send.calls.size <= 1 }
  claim if @viewer(client) is not none and Conns<ClientId>.send returned :queued {
    @viewer_place(client)?.outbox.lines.ends_with(owed.bytes[..size]) == true
  }

  claim if result { @viewer(client) is not none }

  // Lines are only forgotten once they've been sent, and the offers go on until one is refused.
  claim if @viewer(client) is some(viewer) {
    if Conns<ClientId>.send returned :full {
      not result
        and viewer.backlog == owed
        and viewer.stall is not none
        and not viewer.is_far_behind(max_lag, now)
    } else {
      viewer.backlog.bytes == owed.bytes[size..]
        and result == (size < owed.bytes.size)
        and result == (viewer.stall is not none)
    }
  }

  // A connection that's empty takes any amount. That doesn't show that its viewer has room.
  claim if @viewer(client) is some(viewer) and viewer.stall is none {
    owed.bytes.size <= max_unsent_bytes or owed.count == 1
  }

  // It's only dropped if its connection has closed, or it's told what it missed.
  claim @viewer(client) is not none
    or Conns<ClientId>.send returned :closed
    or Conns<ClientId>.send(key: client, bytes: Missed.of(owed).ending().line().bytes) called
  claim before Control.cut_off(control, _) {
    control.viewer(client) is some(viewer) and viewer.is_far_behind(max_lag, now)
  }

  // It's never cut off for taking too long unless a fresh look shows that nothing has moved.
  claim before Control.cut_off(control, _) {
    (was.stall is some(stall) and owed.bytes.size > stall.first_bytes + max_lag.bytes)
      or (control.viewer(client)?.unread == was.unread
        and last Net.unacked_bytes returned queued
        and queued == was.unread.in_socket)
      or now + max_lag.time == now  // The clock has reached its end.
  }

  edit session = @sessions[client]
  socket = session.socket
  some(ViewerPlace { viewer: some(viewer), outbox }) =
    edit session.viewer_place() else panic("only a viewer is offered lines")
  if viewer.backlog.count == 0 { return false }

  // Once it's full, it has to empty its connection. Otherwise a stuck viewer could take a few more
  // lines just as its time ran out, and be given as long again.
  @connections.set_max_unsent(client, if viewer.stall is none { max_unsent_bytes } else { 0 })
  offered = offer_size(viewer.backlog)
  unsent = @connections.unsent_bytes(client)
  match @connections.send(client, viewer.backlog.bytes[..offered]) {
    :queued => {
      outbox.add(unsent, viewer.backlog.bytes[..offered])
      viewer.mark_sent(offered, now)
      return viewer.backlog.count > 0
    }
    :full => {
      in_socket = Net.unacked_bytes(socket)
      viewer.mark_full(Unread { in_connection: unsent, in_socket }, now)
      if viewer.is_far_behind(max_lag, now) { @cut_off(client) }
    }
    :closed => session.end_role()
  }

  false
}

// Tells a program's viewers that it has been removed, and lets go of those that have no other.
pub fn Control.dismiss_viewers(edit self, id: ProgramId, name: Str) {
  claim before sessions.unsubscribe(_, program) { program == id }
  claim every client: ClientId { @viewer(client)?.programs.has(id) != true }
  claim every client: ClientId {
    if (old self).viewer(client) is some(before) and before.programs.any(other => other != id) {
      @viewer(client) is not none
    }
  }

  sessions.publish(edit @sessions, id, Lines.one(name, :note, "removed"))
  sessions.unsubscribe(edit @sessions, id)
  spec unsubscribed = self
  for client in @clients_where(session => session.viewer()?.programs.is_empty() == true) {
    invariant every other: ClientId {
      @viewer(other) == unsubscribed.viewer(other)
        or (@viewer(other) is none and unsubscribed.viewer(other)?.programs.is_empty() == true)
    }

    @detach(client)
  }
}

// If a program's viewers are all full, cuts them off, so that its output can be read.
pub fn Control.cut_off_if_all_full(edit self, id: ProgramId) {
  claim @wants_output(id)
  claim every other: ProgramId {
    if (old self).wants_output(other) { @wants_output(other) }
  }

  claim every client: ClientId {
    if (old self).viewer(client) is some(viewer) {
      (@viewer(client) is not none) == ((old self).wants_output(id) or not viewer.programs.has(id))
    }
  }

  if @wants_output(id) { return }
  clients = @clients_where(session => session.viewer()?.programs.has(id) == true)
  for done, client in clients {
    invariant every other: ClientId {
      @viewer(other) == if clients[..done].has(other) { none } else { (old self).viewer(other) }
    }

    @cut_off(client)
  }
}

// If the client is a viewer, ends its reply after all that it's owed.
fn Control.detach(edit self, client: ClientId) {
  claim @keeps_other_viewers(old self, client)
  claim if (old self).viewer(client) is some(viewer) {
    Conns<ClientId>.send(key: client, bytes: viewer.backlog.bytes + ".ok\n".bytes) called
      and @viewer_place(client)?.outbox.lines.ends_with(viewer.backlog.bytes) == true
  }

  edit session = @sessions.get(client) else return
  edit place = session.viewer_place() else return
  viewer = place.viewer.take() else return
  place.outbox.add(@connections.unsent_bytes(client), viewer.backlog.bytes)
  @end_reply(client, :ok, viewer.backlog.bytes)
}

fn Control.cut_off(edit self, client: ClientId) {
  claim if (old self).viewer(client) is some(viewer) {
    @viewer_place(client)?.outbox.missed == Missed.of(viewer.backlog)
  }

  some(ViewerPlace { viewer: some(viewer), outbox }) =
    edit @viewer_place(client) else panic("only a viewer can be cut off")
  missed = Missed.of(viewer.backlog)
  logging.log(:warn, "cut off a viewer", numbers: [
    ("missed_lines", missed.lines),
    ("missed_bytes", missed.bytes),
  ])

  outbox.set_missed(missed)
  @end_reply(client, missed.ending())
}
