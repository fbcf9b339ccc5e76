// Turns what one program prints into whole lines, and keeps the recent ones.
import ./config { Name }
import ./lines { Lines, joined }
import ./splitter { Format, Splitter }

pub type Output {
  program: Name,
  max_recent: Size,
  // Each stream has its own splitter, so that an error can't land in the middle of another line.
  out: Splitter,
  err: Splitter,
  fresh: List<Lines> = [],
  recent: Deque<Lines> = Deque(),
}
  claim @out.format.program == @program and @out.format.source is :out
  claim @err.format == Format { ..@out.format, source: :err }

pub fn Output.new(program: Name, max_line_bytes: Size, max_recent: Size) -> Output {
  Output {
    program,
    max_recent,
    out: Splitter.new(Format { program, source: :out, max_line_bytes }),
    err: Splitter.new(Format { program, source: :err, max_line_bytes }),
  }
}

// Sets the limit on lines for a new run. `end_run` has dealt with what the last one left.
pub fn Output.begin_run(edit self, max_line_bytes: Size) {
  claim @out.format.max_line_bytes == max_line_bytes and @fresh == old @fresh

  @out = Splitter.new(Format { ..@out.format, max_line_bytes })
  @err = Splitter.new(Format { ..@err.format, max_line_bytes })
}

pub fn Output.set_max_recent(edit self, max_recent: Size) {
  claim @out == old @out and @err == old @err and @fresh == old @fresh

  @max_recent = max_recent
  if max_recent == 0 { @recent = Deque() }  // This frees its memory too.
  while @recent.size > max_recent { @recent.pop_front() }
}

pub fn Output.add_output(edit self, chunk: [u8]) {
  claim @out.printed == old @out.printed + chunk and @err == old @err
  claim @out.has_queued(old @out, old @fresh, @fresh)

  @out.add(chunk, edit @fresh)
}

pub fn Output.add_error(edit self, chunk: [u8]) {
  claim @err.printed == old @err.printed + chunk and @out == old @out
  claim @err.has_queued(old @err, old @fresh, @fresh)

  @err.add(chunk, edit @fresh)
}

pub fn Output.add_note(edit self, text: Str) {
  claim @out == old @out and @err == old @err
  claim joined(@fresh)
    == joined(old @fresh) + @program.bytes + " note: ".bytes + text.bytes + ['\n']

  @fresh.push(Lines.one(@program, :note, text))
}

// Ends any unfinished lines, so that the next run's output isn't joined to them.
pub fn Output.end_run(edit self) {
  claim @out.printed.is_empty() and @err.printed.is_empty()
  claim joined(@fresh) == old (joined(@fresh) + @out.owed_at_exit() + @err.owed_at_exit())

  @out.end_run(edit @fresh)
  @err.end_run(edit @fresh)
}

// Returns the lines since the last call, for the current viewers. Only now do they count as recent,
// so a new viewer gets each line once, whenever it attaches.
pub fn Output.take_fresh(edit self) -> Lines {
  claim result.bytes == joined(old @fresh) and @fresh.is_empty()
  claim @out == old @out and @err == old @err

  var all = Lines.empty()
  for line in replace(edit @fresh, []) {
    all.add(line)
    @recent.push_back(line)
    if @recent.size > @max_recent { @recent.pop_front() }
  }

  all
}

pub fn Output.recent_lines(self) -> Lines {
  var all = Lines.empty()
  for line in @recent { all.add(line) }
  all
}
