// The operator's commands, which send one request and print its reply.
import io
import net
import printf
import streams { LineReader }
import system
import unix
import ./protocol { Ending, Request }

// Returns the exit code.
pub fn run(socket: Path, request: Request) -> u8 {
  connection = net.connect_at(socket) catch e {
    return io.report(1, "supervisor: can't connect, so it may not be running: {e}")
  }

  ending = exchange(connection, request) catch e {
    // The output was piped to something like `head`, which has had enough.
    if e is io.Error(output) and output.reason is :closed {
      return unix.SignalKind.pipe.exit_code()
    }

    return io.report(1, "supervisor: {e}")
  }

  match ending {
    :ok => 0
    :error(message) => io.report(1, "supervisor: {system.unquoted_line(message)}")
  }
}

fn exchange(connection: net.Conn, request: Request) -> Ending {
  connection.add(request.line())

  is_terminal = Terminal.is_terminal(:output)
  var lines = LineReader.new(system.no_limit)
  while connection.next() is some(received) {
    var chunk = received, to_print = List<u8>(), ending: Ending? = none
    while lines.next_from_buffer(edit chunk, false) {
      ending = Ending.parse(lines.line())
      if ending is not none { break }
      if is_terminal {
        to_print.extend("{safe_to_show(lines.line())}\n")
      } else {
        to_print.extend(lines.line_with_ending())
      }
    }

    io.write_stdout(to_print)
    if ending is some(found) { return found }
  }

  // If that was in the middle of a line, the piece isn't printed.
  :error("the connection ended before the reply did")
}

// With a control character, a line could overwrite its label, and pass for another program's.
fn safe_to_show(line: [u8]) -> Text {
  line.split('\t').map(part => printf.replace_control_chars(part.utf8_lossy())).join("\t")
}
