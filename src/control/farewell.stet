// Ends every connection at a shutdown, so that no viewer is left with half a line.
part of control

// How long a shutdown waits for clients to take their last lines.
const farewell_time = 2s

// The system gives a socket as much of this as it allows.
const largest_send_buffer = 1 << 30

// Ends every connection, once its client has had a moment to read what's left.
pub fn Control.close(edit self) {
  claim every client, session in old @sessions {
    if session.viewer() is some(viewer) {
      Conns<ClientId>.send(key: client, bytes: viewer.backlog.bytes + ".ok\n".bytes) called
    }
  }

  deadline = Clock.monotonic() + farewell_time
  clients = @sessions.keys()
  for done, client in clients {
    invariant every at in done..clients.size {
      @viewer(clients[at]) == (old self).viewer(clients[at])
    }

    @detach(client)
  }

  @refuse_all(@clients_where(session => session.role is :requesting(_)), "it's shutting down")

  tasks.limit_waits(deadline - Clock.monotonic(), () => {
    while not @connections.is_empty() and not tasks.is_canceled() {
      @connections.wait()
      while @connections.next() is some(event) {
        if event is :closed(client, _) { @free_place(client) }
      }
    }
  })

  // The connections mustn't write any more after this.
  for client, session in @sessions {
    place = session.viewer_place() else continue
    write_past_limit(session.socket, place.outbox.cut_short(@connections.unsent_bytes(client)))
  }
}

// Enlarges a full socket's buffer, and leaves `bytes` there. They can be read after we've gone.
fn write_past_limit(socket: net.ConnId, bytes: [u8]) {
  // The first is capped by net.core.wmem_max, and the second is refused without CAP_NET_ADMIN.
  _ = Sockets.set_option(socket, :send_buffer, :number(largest_send_buffer))
  _ = Sockets.set_option(socket, :send_buffer_forced, :number(largest_send_buffer))

  var rest = bytes
  while Net.write_some(socket, rest) is :sent(size) and size > 0 { rest = rest[size..] }
}
