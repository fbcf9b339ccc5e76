// Shares out the limit on open files. The programs come first, and connections get what's left.
import io
import unix

// A run has two pipes, and three more for its helper.
const files_per_program = 5

// Ten are always open: the standard streams, the runtime's five, the lock and the socket. The rest
// are for a moment, to start a run, record an exit, or read the config or /proc.
const own_files = 17

const close_on_exec = 0x8_0000

pub type OpenFiles { pub readonly limit: Int, pub readonly taken: Size } where limit >= 0

pub fn OpenFiles.at_start() -> OpenFiles {
  :ok(limit, _) = Process.resource_limit(:files) else panic("Linux always has this limit")
  numbers = io.list_names("/proc/self/fdinfo") catch _ { [] }  // Without /proc, there's no telling.
  OpenFiles { limit, taken: own_files + numbers.count(number => is_inherited(number)) }
}

// Whether whoever started us left this open, besides the standard streams. Our own files come and
// go on another thread, but they're all marked to close on exec.
fn is_inherited(number: Str) -> Bool {
  if number is "0" | "1" | "2" { return false }
  info = io.read_text("/proc/self/fdinfo/{number}") catch _ { return false }  // It has been closed.
  flags = info.lines().filter_map(line => line.strip_prefix("flags:")?.trim().parse_digits(8))
  flags.any(bits => (bits & close_on_exec) == 0)
}

pub fn OpenFiles.with_connections(self, count: Size) -> OpenFiles {
  OpenFiles { limit: @limit, taken: @taken + count }
}

// Returns how many files are left beside this many programs. It's negative if they don't fit.
pub fn OpenFiles.left_beside(self, programs: Size) -> Int {
  @limit - @taken - programs * files_per_program
}

// Says why this many programs can't be run, or returns none if they can.
pub fn OpenFiles.refusal(self, programs: Size) -> Text? {
  claim (result is none) == (@left_beside(programs) >= 0)

  left = @left_beside(programs)
  if left >= 0 { return none }
  "the limit on open files is too low: it's {@limit}, and has to be at least {@limit - left}"
}
