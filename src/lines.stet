// Lines as a viewer is sent them, such as `web out: listening`.

// Where a line came from: the program's standard output or error, or the supervisor itself.
pub type Source = out | err | note

// Whole lines. Nothing else is queued for a viewer, so no line can begin inside another.
pub type Lines { pub readonly bytes: List<u8> = [], pub readonly count: Size = 0 }
  claim @bytes.is_empty() or @bytes.last() == '\n'
  claim @count == @bytes.count(byte => byte == '\n')
  // No line begins with a dot, so nothing that a program prints can pass for a reply's ending.
  claim every at, byte in @bytes {
    if byte == '.' { at > 0 and @bytes[at - 1] != '\n' }
  }

pub fn Lines.empty() -> Lines { Lines {} }

// Returns `text` as one line, labeled with where it came from.
pub fn Lines.one(program: Str, source: Source, text: [u8]) -> Lines {
  require not program.bytes.has('\n') and not text.has('\n')
  require not program.starts_with(".")

  claim result.count == 1
  claim result.bytes == program.bytes + label(source).bytes + text + ['\n']

  var bytes = List<u8>()
  bytes.reserve(program.size + label(source).size + text.size + 1)
  bytes.extend(program)
  bytes.extend(label(source))
  bytes.extend(text)
  bytes.push('\n')
  Lines { bytes, count: 1 }
}

pub table label(source: Source) -> Str {
  :out  => " out: "
  :err  => " err: "
  :note => " note: "
}

pub fn Lines.add(edit self, more: Lines) {
  claim @bytes == old @bytes + more.bytes and @count == old @count + more.count

  @bytes.extend(more.bytes)
  @count += more.count
}

// Whether the first `size` bytes are one or more whole lines.
pub spec fn Lines.has_break_at(self, size: Int) -> Bool {
  0 < size <= @bytes.size and @bytes[size - 1] == '\n'
}

// Returns the size of as many of the first lines as fit in `max_bytes`, or else of the very first.
pub fn Lines.size_of_first(self, max_bytes: Size) -> Size {
  require @count > 0

  claim @has_break_at(result)
  claim result <= max_bytes or not @bytes[..result - 1].has('\n')
  claim if @bytes.size <= max_bytes { result == @bytes.size }

  end = @bytes.first_items(max_bytes).find_last('\n') else @bytes.find_or_end('\n')
  end + 1
}

pub fn Lines.remove_first(edit self, size: Size) {
  proved require @has_break_at(size)

  claim @bytes == (old @bytes)[size..]

  @count -= @bytes[..size].count(byte => byte == '\n')
  @bytes.remove_range(0, size)
}

pub spec fn joined(all: [Lines]) -> [u8] { all.flat_map(lines => lines.bytes) }
