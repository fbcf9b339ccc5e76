// Cuts one of a program's streams into lines, however it arrives in chunks.
//
// std's LineReader does the same job, but claims nothing about the lines that it finds.
part proofs/splitter

import ./config { Name }
import ./lines { Lines, Source, joined, label }

pub data Format {
  program: Name,
  source: Source,
  max_line_bytes: Size,  // This includes the newline.
}

// What a viewer is sent for one line, which took up `size` bytes of the stream.
pub spec fn Format.shown(self, text: [u8], size: Int) -> [u8] {
  @program.bytes
    + if size <= @max_line_bytes {
      label(@source).bytes + text + ['\n']
    } else {
      " note: left out a line of over ".bytes + signed_decimal(@max_line_bytes) + " bytes\n".bytes
    }
}

// What a viewer is owed once the stream has printed this much.
pub spec fn Format.owed(self, printed: [u8]) -> [u8] {
  decreases printed.size

  end = printed.find_or_end('\n')
  if end == printed.size { [] } else { @shown(printed[..end], end + 1) + @owed(printed[end + 1..]) }
}

// What follows the last newline.
pub spec fn unfinished(printed: [u8]) -> [u8] {
  decreases printed.size
  claim not result.has('\n')

  end = printed.find_or_end('\n')
  if end == printed.size { printed } else { unfinished(printed[end + 1..]) }
}

// Lines that fit are owed whole, once each and in order, whatever is in them.
pub proof fn lines_are_kept(format: Format, lines: [List<u8>]) {
  require every line in lines { not line.has('\n') and line.size < format.max_line_bytes }
  decreases lines.size

  spec printed = lines.flat_map(line => line + ['\n'])
  claim unfinished(printed).is_empty()
  claim format.owed(printed)
    == lines.flat_map(line => format.program.bytes + label(format.source).bytes + line + ['\n'])

  if lines.last() is some(last) {
    earlier = lines[..lines.size - 1]
    lines_are_kept(format, earlier)
    one_more_piece(format, earlier.flat_map(line => line + ['\n']), last)
  }
}

pub type Splitter {
  pub readonly format: Format,
  // All that this run has printed.
  pub readonly printed: ProofOnly<List<u8>> = proof_only([]),
  // The line that has yet to end, or none once it's too long.
  held: List<u8>? = [],
}
  claim @held
    == if unfinished(@printed).size > @format.max_line_bytes { none } else { unfinished(@printed) }
  claim every method { @format == old @format }

pub spec fn Splitter.owed(self) -> [u8] { @format.owed(@printed) }

// What a viewer is owed besides, if the run ends now.
pub spec fn Splitter.owed_at_exit(self) -> [u8] {
  line = unfinished(@printed)
  if line.is_empty() { [] } else { @format.shown(line, line.size) }
}

pub fn Splitter.new(format: Format) -> Splitter {
  claim result.format == format and result.printed.is_empty()

  Splitter { format }
}

// Adds the lines that this chunk completes to `lines`.
pub fn Splitter.add(edit self, chunk: [u8], edit lines: List<Lines>) {
  claim @printed == old @printed + chunk
  claim @has_queued(old self, old lines, lines)

  var at: Size = 0
  while chunk[at..].find('\n') is some(size) {
    invariant @has_queued(old self, old lines, lines)

    lines.push(@end_line(chunk[at..at + size]))
    at += size + 1
  }

  @hold(chunk[at..])
}

// Whether `lines` has grown by just what has come to be owed since `before`.
pub spec fn Splitter.has_queued(
  self,
  before: Splitter,
  lines_before: [Lines],
  lines: [Lines],
) -> Bool {
  before.owed().is_prefix_of(@owed())
    and joined(lines) == joined(lines_before) + @owed()[before.owed().size..]
}

// Adds a last line that had no newline to `lines`, and starts afresh for the next run.
pub fn Splitter.end_run(edit self, edit lines: List<Lines>) {
  claim @printed.is_empty() and joined(lines) == old (joined(lines) + @owed_at_exit())

  @printed = proof_only([])
  match replace(edit @held, []) {
    none => lines.push(@format.left_out())
    some(text) => if not text.is_empty() { lines.push(@format.line(text)) }
  }
}

// Takes the last piece of a line, which a newline followed, and returns the whole line.
fn Splitter.end_line(edit self, piece: [u8]) -> Lines {
  proved require not piece.has('\n')

  claim @printed == old @printed + piece + ['\n']
  claim @owed() == (old self).owed() + result.bytes

  proof one_more_piece(@format, @printed, piece)
  @printed = proof_only(@printed + piece + ['\n'])
  var text = replace(edit @held, []) else return @format.left_out()
  if text.size + piece.size + 1 > @format.max_line_bytes { return @format.left_out() }
  if text.is_empty() { return @format.line(piece) }  // Most lines come in one piece.
  text.extend(piece)
  @format.line(text)
}

// Takes a piece of a line that goes on.
fn Splitter.hold(edit self, piece: [u8]) {
  proved require not piece.has('\n')

  claim @printed == old @printed + piece and @owed() == (old self).owed()

  proof one_more_piece(@format, @printed, piece)
  @printed = proof_only(@printed + piece)
  edit text = @held else return
  if text.size + piece.size > @format.max_line_bytes { @held = none } else { text.extend(piece) }
}

fn Format.line(self, text: [u8]) -> Lines {
  proved require not text.has('\n')

  Lines.one(@program, @source, text)
}

fn Format.left_out(self) -> Lines {
  Lines.one(@program, :note, "left out a line of over {@max_line_bytes} bytes")
}
