// Decides what each viewer is owed, when a program's output is read, and who is too far behind.
// It's told what a viewer's socket holds, but touches no socket or clock, so its rules can be
// proved.
import json { Json }
import ./ids { ClientId, ProgramId }
import ./lines { Lines }
import ./policy { Period }

// A full viewer is cut off once it hasn't been seen to read for this long, or its backlog has grown
// by more than this much.
pub data MaxLag { time: Period = 1m, bytes: Size = 4 << 20 }

pub MaxLag is Json { time as "ms" }

// Returns how often to look at a full viewer's socket. The system only wakes us once that's nearly
// empty, which can take a slow viewer far longer than it's allowed.
pub fn MaxLag.look_interval(self) -> Duration { min(@time / 4, 100ms) }

// What's on its way to a viewer. The system's count for the socket is rough, but falls by the time
// that 50,000 bytes have been read. If it has been filled up again since, the other count is lower.
pub data Unread { in_connection: Size = 0, in_socket: Int = 0 }

// The lines that made a viewer full don't count against it. Otherwise one large read could cut off
// a viewer that the program is waiting for. `since` moves on whenever it's seen to read.
pub data Stall { since: MonotonicTime, first_bytes: Size }

pub type Viewer {
  pub readonly programs: List<ProgramId>,
  // The lines that its connection has yet to take.
  pub readonly backlog: Lines,
  // This is set while its connection has no room for them.
  pub readonly stall: Stall? = none,
  // As it was when its connection last refused them.
  pub readonly unread: Unread = Unread {},
}
  // A full viewer is still owed the lines that didn't fit, so they'll be offered to it again.
  claim if @stall is some(stall) { stall.first_bytes > 0 and @backlog.bytes.size > 0 }
  claim every method { @programs == old @programs }

pub fn Viewer.new(programs: [ProgramId], take context: Lines) -> Viewer {
  claim result.programs == programs and result.backlog == context and result.stall is none

  Viewer { programs: copy programs, backlog: context }
}

// Takes note that its connection has taken the first `size` bytes. It's full if that leaves any.
pub fn Viewer.mark_sent(edit self, size: Size, now: MonotonicTime) {
  proved require @backlog.has_break_at(size)

  claim @backlog.bytes == (old @backlog.bytes)[size..]
  claim (@stall is none) == @backlog.bytes.is_empty()
  claim if @stall is some(stall) {
    stall.since == now and stall.first_bytes == old (@stall?.first_bytes else @backlog.bytes.size)
  }

  first_bytes = @stall?.first_bytes else @backlog.bytes.size
  if size == @backlog.bytes.size {
    @backlog = Lines.empty()
    @stall = none
  } else {
    @backlog.remove_first(size)
    @stall = Stall { since: now, first_bytes }
  }
}

// Takes note that its connection has refused its lines. Its time starts again if anything has moved
// since the last refusal.
pub fn Viewer.mark_full(edit self, unread: Unread, now: MonotonicTime) {
  require @backlog.count > 0

  claim @backlog == old @backlog and @unread == unread
  claim @stall
    == if old @stall is some(before) {
      Stall { ..before, since: if unread == old @unread { before.since } else { now } }
    } else {
      Stall { since: now, first_bytes: @backlog.bytes.size }
    }

  if @stall is none or unread != @unread {
    @stall = Stall { since: now, first_bytes: @stall?.first_bytes else @backlog.bytes.size }
  }

  @unread = unread
}

// Returns when it will have read nothing for too long.
pub fn Viewer.deadline(self, max_lag: MaxLag) -> MonotonicTime? {
  claim (result is none) == (@stall is none)
  claim if result is some(time) { @is_far_behind(max_lag, time) }
  claim if @stall is some(stall) { result == stall.since + max_lag.time }

  (try @stall).since + max_lag.time
}

pub fn Viewer.is_far_behind(self, max_lag: MaxLag, now: MonotonicTime) -> Bool {
  // A viewer that has room is never cut off.
  claim if result { @stall is not none }
  claim if @stall is some(stall) {
    is_late = now >= stall.since + max_lag.time
    result == (is_late or @backlog.bytes.size > stall.first_bytes + max_lag.bytes)
  }

  stall = @stall else return false
  now >= stall.since + max_lag.time or @backlog.bytes.size - stall.first_bytes > max_lag.bytes
}

// Whether it's either owed nothing, or known to be full and not yet far behind.
pub spec fn Viewer.is_served(self, max_lag: MaxLag, now: MonotonicTime) -> Bool {
  (@stall is none) == @backlog.bytes.is_empty() and not @is_far_behind(max_lag, now)
}

// Queues a program's lines for each of its viewers.
pub fn publish(edit viewers: Map<ClientId, Viewer>, program: ProgramId, lines: Lines) {
  claim every client: ClientId { viewers.has(client) == (old viewers).has(client) }
  claim every client, before in old viewers {
    viewers[client].backlog.bytes
      == if before.programs.has(program) {
        before.backlog.bytes + lines.bytes
      } else {
        before.backlog.bytes
      }
  }

  claim every client, before in old viewers {
    viewers[client].programs == before.programs and viewers[client].stall == before.stall
  }

  for _, edit viewer in viewers {
    if viewer.programs.has(program) { viewer.backlog.add(lines) }
  }
}

// Makes sure that no viewer is queued any more of a program's lines, even if its name comes back.
pub fn unsubscribe(edit viewers: Map<ClientId, Viewer>, program: ProgramId) {
  claim every client: ClientId { viewers.has(client) == (old viewers).has(client) }
  claim every client, before in old viewers {
    viewers[client] == Viewer { ..before, programs: before.programs.filter(id => id != program) }
  }

  for _, edit viewer in viewers { viewer.programs.retain(id => id != program) }
}

// Whether to read a program's output.
pub fn wants_output(viewers: Map<ClientId, Viewer>, program: ProgramId) -> Bool {
  claim result
    == ((every _, viewer in viewers { not viewer.programs.has(program) })
      or (any _, viewer in viewers { viewer.programs.has(program) and viewer.stall is none }))

  var is_watched = false
  for _, viewer in viewers {
    if not viewer.programs.has(program) { continue }
    if viewer.stall is none { return true }
    is_watched = true
  }

  not is_watched
}
