// Turns what one program prints into whole lines, and keeps the recent ones.
import streams { LineReader }
import ./config { Name }
import ./lines { Lines, Source }

pub type Output {
  program: Name,
  max_line_bytes: Size,
  max_recent: Size,
  // Each stream has its own reader, so that an error can't land in the middle of another line.
  out: LineReader,
  err: LineReader,
  fresh: List<Lines> = [],
  recent: Deque<Lines> = Deque(),
}

pub fn Output.new(program: Name, max_line_bytes: Size, max_recent: Size) -> Output {
  Output {
    program,
    max_line_bytes,
    max_recent,
    out: LineReader.new(max_line_bytes),
    err: LineReader.new(max_line_bytes),
  }
}

pub fn Output.add_output(edit self, take chunk: List<u8>) { @split(:out, chunk, false) }
pub fn Output.add_error(edit self, take chunk: List<u8>) { @split(:err, chunk, false) }

pub fn Output.add_note(edit self, text: Str) { @fresh.push(Lines.one(@program, :note, text)) }

// Ends any unfinished lines, so that the next run's output isn't joined to them.
pub fn Output.end_run(edit self) {
  @split(:out, [], true)
  @split(:err, [], true)
  @out = LineReader.new(@max_line_bytes)
  @err = LineReader.new(@max_line_bytes)
}

fn Output.split(edit self, stream: Source, take chunk: List<u8>, has_ended: Bool) {
  edit reader = if stream is :out { @out } else { @err }
  loop {
    has_line = reader.next_from_buffer(edit chunk, has_ended) catch _ {
      @fresh.push(Lines.one(@program, :note, "left out a line of over {@max_line_bytes} bytes"))
      continue
    }

    if not has_line { return }
    line = reader.line_with_ending()
    @fresh.push(Lines.one(@program, stream, line.strip_suffix("\n") else line))
  }
}

// Returns the lines since the last call, for the current viewers. Only now do they count as recent,
// so a new viewer gets each line once, whenever it attaches.
pub fn Output.take_fresh(edit self) -> Lines {
  var all = Lines.empty()
  for line in replace(edit @fresh, []) {
    all.add(line)
    @recent.push_back(line)
    if @recent.size > @max_recent { @recent.pop_front() }
  }

  all
}

pub fn Output.recent_lines(self) -> Lines {
  var all = Lines.empty()
  for line in @recent { all.add(line) }
  all
}
