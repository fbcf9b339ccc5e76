// Decides what a viewer is owed, whether it's full, and whether it's too far behind. It's told what
// the viewer's socket holds, but touches no socket or clock itself, so its rules can be proved.
import json { Json }
import ./ids { ProgramId }
import ./lines { Lines }
import ./policy { Period }

// A full viewer is cut off once it hasn't been seen to read for this long, or its backlog has grown
// by more than this much.
pub data MaxLag { time: Period = 1m, bytes: Size = 4 << 20 }

pub MaxLag is Json { time as "ms" }

// Returns how often to look at a full viewer's socket. The system only wakes us once that's nearly
// empty, which can take a slow viewer far longer than it's allowed.
pub fn MaxLag.look_interval(self) -> Duration { min(@time / 4, 100ms) }

// What's on its way to a viewer. The system's count for the socket is rough, but falls by the time
// that 50,000 bytes have been read. If it has been filled up again since, the other count is lower.
pub data Unread { in_connection: Size = 0, in_socket: Int = 0 }

// The lines that made a viewer full don't count against it. Otherwise one large read could cut off
// a viewer that the program is waiting for. `since` moves on whenever it's seen to read.
pub data Stall { since: MonotonicTime, first_bytes: Size }

pub type Viewer {
  pub readonly programs: List<ProgramId>,
  // The lines that its connection has yet to take.
  pub readonly backlog: Lines,
  // This is set while its connection has no room for them.
  pub readonly stall: Stall? = none,
  // As it was when its connection last refused them.
  pub readonly unread: Unread = Unread {},
}
  // A full viewer is still owed the lines that didn't fit, so they'll be offered to it again.
  claim if @stall is some(stall) { stall.first_bytes > 0 and @backlog.bytes.size > 0 }
  claim every method { @programs == old @programs }

pub fn Viewer.new(programs: [ProgramId], take context: Lines) -> Viewer {
  claim result.programs == programs and result.backlog == context and result.stall is none

  Viewer { programs: copy programs, backlog: context }
}

// Takes note that its connection has taken the first `size` bytes. It's full if that leaves any.
pub fn Viewer.mark_sent(edit self, size: Size, now: MonotonicTime) {
  proved require @backlog.has_break_at(size)

  claim @backlog.bytes == (old @backlog.bytes)[size..]
  claim (@stall is none) == @backlog.bytes.is_empty()
  claim if @stall is some(stall) {
    stall.since == now and stall.first_bytes == old (@stall?.first_bytes else @backlog.bytes.size)
  }

  first_bytes = @stall?.first_bytes else @backlog.bytes.size
  if size == @backlog.bytes.size {
    @backlog = Lines.empty()
    @stall = none
  } else {
    @backlog.remove_first(size)
    @stall = Stall { since: now, first_bytes }
  }
}

// Takes note that its connection has refused its lines. Its time starts again if anything has moved
// since the last refusal.
pub fn Viewer.mark_full(edit self, unread: Unread, now: MonotonicTime) {
  require @backlog.count > 0

  claim @backlog == old @backlog and @unread == unread
  claim @stall
    == if old @stall is some(before) {
      Stall { ..before, since: if unread == old @unread { before.since } else { now } }
    } else {
      Stall { since: now, first_bytes: @backlog.bytes.size }
    }

  if @stall is none or unread != @unread {
    @stall = Stall { since: now, first_bytes: @stall?.first_bytes else @backlog.bytes.size }
  }

  @unread = unread
}

// Returns when it will have read nothing for too long.
pub fn Viewer.deadline(self, max_lag: MaxLag) -> MonotonicTime? {
  claim (result is none) == (@stall is none)
  claim if result is some(time) { @is_far_behind(max_lag, time) }
  claim if @stall is some(stall) { result == stall.since + max_lag.time }

  (try @stall).since + max_lag.time
}

pub fn Viewer.is_far_behind(self, max_lag: MaxLag, now: MonotonicTime) -> Bool {
  // A viewer that has room is never cut off.
  claim if result { @stall is not none }
  claim if @stall is some(stall) {
    is_late = now >= stall.since + max_lag.time
    result == (is_late or @backlog.bytes.size > stall.first_bytes + max_lag.bytes)
  }

  stall = @stall else return false
  now >= stall.since + max_lag.time or @backlog.bytes.size - stall.first_bytes > max_lag.bytes
}

// Whether it's either owed nothing, or known to be full and not yet far behind.
pub spec fn Viewer.is_served(self, max_lag: MaxLag, now: MonotonicTime) -> Bool {
  (@stall is none) == @backlog.bytes.is_empty() and not @is_far_behind(max_lag, now)
}

// Queues a program's lines, if it's one of the viewer's.
pub fn Viewer.queue(edit self, program: ProgramId, lines: Lines) {
  if @programs.has(program) { @backlog.add(lines) }
}

// Whether it's just as `before` was, apart from having lost this program.
pub spec fn Viewer.is_without(self, before: Viewer, program: ProgramId) -> Bool {
  self == Viewer { ..before, programs: before.programs.filter(id => id != program) }
}

// This isn't a method, since no method may change a viewer's programs.
pub fn unsubscribe(edit viewer: Viewer, program: ProgramId) {
  viewer.programs.retain(id => id != program)
}
