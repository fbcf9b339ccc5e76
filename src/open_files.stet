// Shares out the limit on open files. The programs and the operators come first, and viewers get
// what's left. Each connection takes one file, which is its place.
import io
import unix

pub const max_viewers = 256
pub const operator_places = 16  // Viewers can't take these.
pub const max_places = max_viewers + operator_places

// A run has two pipes, and three more for its helper.
const files_per_program = 5

// Ten are always open: the standard streams, the runtime's five, the lock and the socket. The rest
// are for a moment, to start a run, record an exit, or read the config or /proc.
const own_files = 17

const close_on_exec = 0x8_0000

pub type OpenFiles { pub readonly limit: Int, pub readonly taken: Size } where limit >= 0

pub fn OpenFiles.at_start() -> OpenFiles {
  :ok(limit, _) = Process.resource_limit(:files) else panic("Linux always has this limit")
  numbers = io.list_names("/proc/self/fdinfo") catch _ { [] }  // Without /proc, there's no telling.
  OpenFiles { limit, taken: own_files + numbers.count(number => is_inherited(number)) }
}

// Whether whoever started us left this open, besides the standard streams. Our own files come and
// go on another thread, but they're all marked to close on exec.
fn is_inherited(number: Str) -> Bool {
  if number is "0" | "1" | "2" { return false }
  info = io.read_text("/proc/self/fdinfo/{number}") catch _ { return false }  // It has been closed.
  flags = info.lines().filter_map(line => line.strip_prefix("flags:")?.trim().parse_digits(8))
  flags.any(bits => (bits & close_on_exec) == 0)
}

// Returns how many files are left beside this many programs. It's negative if they don't fit.
pub fn OpenFiles.left_beside(self, programs: Size) -> Int {
  @limit - @taken - programs * files_per_program
}

fn OpenFiles.left_for_viewers(self, programs: Size) -> Int {
  @left_beside(programs) - operator_places
}

// Returns how many viewers there may be beside this many programs.
pub fn OpenFiles.viewer_places(self, programs: Size) -> Int {
  min(@left_for_viewers(programs), max_viewers)
}

// Returns how many connections there may be, of any kind. Further ones wait for a place.
pub fn OpenFiles.places(self, programs: Size) -> Int { @viewer_places(programs) + operator_places }

// Returns what the present connections leave for a reload. Those that aren't viewers only count
// once they've outgrown the operators' places.
pub fn OpenFiles.beside_clients(self, viewers: Size, connections: Size) -> OpenFiles {
  OpenFiles { limit: @limit, taken: @taken + max(viewers, connections - operator_places) }
}

// Says why this many programs can't be run beside every operator, or returns none if they can.
pub fn OpenFiles.refusal(self, programs: Size) -> Text? {
  claim (result is none) == (@left_beside(programs) >= operator_places)

  left = @left_for_viewers(programs)
  if left >= 0 { return none }
  "the limit on open files is too low: it's {@limit}, and has to be at least {@limit - left}"
}
