// Reads each client's request, carries it out, and answers it.
part of control

// How long a client has to send its whole request.
const request_time = 60s

fn Control.admit(edit self, take connection: net.Conn) {
  is_operator = Sockets.peer_credentials(connection) is :known(peer)
    and (peer.user == 0 or peer.user == Process.user())
  @last_id += 1
  client = @last_id
  @sessions[client] = Session.new(connection.id(), PartialRequest {
    reader: LineReader.new_fail_fast(protocol.max_request_bytes),
    deadline: Clock.monotonic() + request_time,
  })

  if not @connections.add(client, connection) { panic("a client is only accepted if there's room") }

  if not is_operator {
    logging.warn("refused another user")
    @end_reply(client, :error("only root and the supervisor's own user may connect"))
  }
}

fn Control.receive(
  edit self,
  client: ClientId,
  take bytes: List<u8>,
  edit programs: Programs,
  edit reloader: Reloader,
) {
  edit session = @sessions.get(client) else return
  edit partial = session.request() else return  // Whatever follows a request is ignored.
  edit reader = partial.reader
  has_line = reader.next_from_buffer(edit bytes, false) catch _ {
    return @end_reply(client, :error("that request is too long"))
  }

  if not has_line { return }
  request = Request.parse(reader.line()) else return @end_reply(client, :error("unknown request"))
  if request is :reload | :dry_run { @free_former_viewers_places() }
  match request {
    :list => @end_reply(client, :ok, listing.of_programs(programs, Clock.monotonic()))
    :act(action, name) => @act(client, action, name, edit programs)
    :attach(names) => @attach(client, names, programs)
    :reload => {
      reloader.begin(edit programs, @files_for_reload()) catch refusal {
        return @answer_reload(client, refusal.answer())
      }

      @sessions[client].begin_role(:waiting(:reload))
    }
    :dry_run => @answer_reload(client, reloader.dry_run(programs, @files_for_reload()))
  }
}

fn Control.act(edit self, client: ClientId, action: Action, name: Str, edit programs: Programs) {
  proved require @is_requesting(client)

  id = programs.find(name) else return @end_reply(client, :error("no program is named {name}"))
  if programs.is_shutting_down() and action is not :stop {
    return @end_reply(client, :error("it's shutting down"))
  }

  logging.info("requested", [("action", "{action}"), ("program", "{name}")])
  programs.apply(id, action)
  goal = Goal.of(action, programs.all[id].lifecycle)
  @sessions[client].begin_role(:waiting(:program(id, goal)))
}

fn Control.attach(edit self, client: ClientId, names: [Text], programs: Programs) {
  proved require @is_requesting(client)

  // A new viewer takes no file that a program or an operator may need, and any other is let in.
  spec files_left = (old @open_files).left_beside(programs.most_at_once()) - operator_places
  claim if @viewer(client) is not none { @viewer_places_taken() <= files_left }
  claim before Control.turn_away(control, _, _) {
    control.viewer_places_taken() == max_viewers or control.viewer_places_taken() >= files_left
  }

  viewer_places = @open_files.viewer_places(programs.most_at_once())
  if @viewer_places_taken() >= viewer_places { @free_former_viewers_places() }
  if @viewer_places_taken() >= viewer_places {
    return @turn_away(client, :error("too many viewers"))
  }

  var ids = List<ProgramId>(), context = Lines.empty()
  for name in names {
    id = programs.find(name) else return @end_reply(client, :error("no program is named {name}"))
    if ids.has(id) { continue }
    ids.push(id)

    state = listing.describe_state(programs.all[id].lifecycle, Clock.monotonic())
    context.add(programs.all[id].output.recent_lines())
    context.add(Lines.one(name, :note, "attached ({state})"))
  }

  place = ViewerPlace { viewer: Viewer.new(ids, context), outbox: Outbox.new() }
  @sessions[client].begin_role(:viewing(place))
}

// Answers a new client, and frees its place at once. After `end_reply` it could hold that for 2 s,
// so a stream of such clients would keep operators waiting.
fn Control.turn_away(edit self, client: ClientId, ending: Ending) {
  edit session = @sessions[client]
  _ = Net.write_some(session.socket, ending.line())  // Its socket is empty, or else it has gone.
  session.end_role()
  @connections.abort(client)
}

// Gives up on these clients, whose requests haven't arrived.
fn Control.refuse_all(edit self, clients: [ClientId], reason: Str) {
  proved require every client in clients { @viewer(client) is none }

  for client in clients {
    invariant every other in clients { @viewer(other) is none }

    @end_reply(client, :error(reason))
  }
}

// Answers each start, stop and restart that's now complete, and the reload if that has just ended.
pub fn Control.answer_waiting(edit self, programs: Programs, reloaded: Answer?) {
  waiting = @sessions.filter_map((client, session) => {
    if session.role is :waiting(awaited) { (client, awaited) } else { none }
  })

  for (client, awaited) in waiting {
    invariant every (other, _) in waiting { @viewer(other) is none }

    match awaited {
      :program(id, goal) => if goal.outcome(programs.all[id].lifecycle) is some(ending) {
        @end_reply(client, ending)
      }
      :reload => if reloaded is some(answer) { @answer_reload(client, answer) }
    }
  }
}

inline fn Control.answer_reload(edit self, client: ClientId, answer: Answer) {
  @end_reply(client, answer.ending, answer.body())
}
