// A copy of what a viewer's connection has yet to write to its socket.
//
// The connection writes as much as fits, so it may stop anywhere in a line, and it gives nothing
// back. With this copy, a shutdown can finish that line, and say how much came after it.
import ./lines { Lines }
import ./protocol { Ending }

pub data Missed { lines: Size = 0, bytes: Size = 0 }

pub fn Missed.of(lines: Lines) -> Missed {
  claim result.lines == lines.bytes.count(byte => byte == '\n') and result.bytes == lines.bytes.size

  Missed { lines: lines.count, bytes: lines.bytes.size }
}

// Returns the last line of a viewer's reply.
pub fn Missed.ending(self) -> Ending {
  claim (result is :ok) == (@bytes == 0)
  claim if result is :error(message) {
    message.bytes
      == "cut off for falling too far behind, and missed ".bytes
        + signed_decimal(@lines)
        + (if @lines == 1 { " line (" } else { " lines (" }).bytes
        + signed_decimal(@bytes)
        + " bytes)".bytes
  }

  if @bytes == 0 { return :ok }
  lines = "{@lines} {if @lines == 1 { "line" } else { "lines" }}"
  :error("cut off for falling too far behind, and missed {lines} ({@bytes} bytes)")
}

pub type Outbox {
  // The end of the lines that it was handed. Some of these may have been written since.
  pub readonly lines: List<u8> = [],
  // What the reply's ending reports, once that has been handed over too.
  pub readonly missed: Missed = Missed {},
}
  claim @lines.is_empty() or @lines.last() == '\n'

pub fn Outbox.new() -> Outbox {
  claim result.lines.is_empty() and result.missed == Missed {}

  Outbox {}
}

// Takes note that the connection was handed `lines`, while it still had `unsent` bytes to write.
pub fn Outbox.add(edit self, unsent: Size, lines: [u8]) {
  require unsent <= @lines.size
  proved require lines.is_empty() or lines.last() == '\n'

  claim @lines == (old @lines).last_items(unsent) + lines and @missed == old @missed

  if unsent < @lines.size { @lines = copy @lines.last_items(unsent) }
  @lines.extend(lines)
}

pub fn Outbox.set_missed(edit self, missed: Missed) {
  claim @missed == missed and @lines == old @lines

  @missed = missed
}

// Returns the least that can stand in for the last `unsent` bytes of the reply. That's the rest of
// a line, and an ending that counts the lines after it as missed.
pub fn Outbox.cut_short(self, unsent: Size) -> List<u8> {
  spec handed = @missed.ending().line().bytes
  claim if unsent <= handed.size { result == handed.last_items(unsent) }
  claim if unsent > handed.size {
    unwritten = @lines.last_items(unsent - handed.size)
    kept = unwritten[..unwritten.find_or_end('\n') + 1]
    total = Missed {
      lines: @missed.lines + unwritten.count(byte => byte == '\n') - 1,
      bytes: @missed.bytes + unwritten.size - kept.size,
    }

    kept.last() == '\n' and result == kept + total.ending().line().bytes
  }

  ending = @missed.ending().line()
  if unsent <= ending.size { return copy ending.bytes.last_items(unsent) }

  rest = @lines[@lines.size - (unsent - ending.size)..]
  line_end = rest.find_or_end('\n') + 1
  missed = Missed {
    lines: @missed.lines + rest[line_end..].count(byte => byte == '\n'),
    bytes: @missed.bytes + rest.size - line_end,
  }

  concat([rest[..line_end], missed.ending().line()])
}
