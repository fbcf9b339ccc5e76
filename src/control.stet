// Serves the control socket.
import conns { Conns }
import logging
import net
import sockets
import streams { LineReader }
import unix
import ./listing
import ./programs { Programs }
import ./protocol { Ending, Request }

// Further operators wait for a place. That keeps file descriptors free for starting programs.
const max_connections = 256

const max_unsent_bytes = 64 << 10

type ClientId = Int

pub type Control {
  listener: net.Conn,
  connections: Conns<ClientId>,
  last_id: ClientId = 0,
  // The clients whose requests haven't fully arrived.
  requesting: Map<ClientId, LineReader> = Map(),
}

pub fn Control.listen(socket: Path) -> Control {
  // A timeout would reset the connection, and so could split a line.
  limits = conns.Limits {
    max_unsent_bytes,
    max_connections,
    idle_timeout: forever,
    write_timeout: forever,
  }

  Control { listener: net.listen_at(socket), connections: Conns<ClientId>.new(limits) }
}

// Sends and receives until there's something for `handle_events`, or until it's canceled.
pub fn Control.wait(edit self) { @connections.wait_and_accept([@listener.id()]) }

pub fn Control.handle_events(edit self, programs: Programs) {
  while @connections.next() is some(event) {
    match take event {
      :accepted(connection, _) => @admit(connection)
      :data(client, bytes) => @receive(client, bytes, programs)
      :read_closed(client) => if @requesting.has(client) {
        @finish(client, :error("a request has to end with a newline"))
      }
      :writable(_) => {}
      :closed(client, _) => @forget(client)
    }
  }
}

fn Control.admit(edit self, take connection: net.Conn) {
  is_operator = Sockets.peer_credentials(connection) is :known(peer)
    and (peer.user == 0 or peer.user == Process.user())
  @last_id += 1
  client = @last_id
  if not @connections.add(client, connection) { panic("a client is only accepted if there's room") }

  if is_operator {
    @requesting[client] = LineReader.new_fail_fast(protocol.max_request_bytes)
  } else {
    logging.warn("refused another user")
    @finish(client, :error("only root and the supervisor's own user may connect"))
  }
}

fn Control.receive(edit self, client: ClientId, take bytes: List<u8>, programs: Programs) {
  edit reader = @requesting.get(client) else return  // Whatever follows a request is ignored.
  has_line = reader.next_from_buffer(edit bytes, false) catch _ {
    return @finish(client, :error("that request is too long"))
  }

  if not has_line { return }
  request = Request.parse(reader.line()) else return @finish(client, :error("unknown request"))
  _ = @requesting.swap_remove(client)
  match request {
    :list => @finish(client, :ok, listing.of_programs(programs, Clock.monotonic()))
  }
}

// Sends the rest of the reply, however much is already waiting, and then closes the connection.
fn Control.finish(edit self, client: ClientId, ending: Ending, last_lines: [u8] = []) {
  @connections.set_max_unsent(client, Size.largest())
  _ = @connections.send(client, concat([last_lines, ending.line()]))  // The client may have gone.
  @connections.close(client)
  @forget(client)
}

fn Control.forget(edit self, client: ClientId) { _ = @requesting.swap_remove(client) }
