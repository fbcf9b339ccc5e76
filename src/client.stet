// The operator's commands, which send one request and print its reply.
import io
import net
import streams { LineReader }
import system
import ./protocol { Ending, Request }

// Returns the exit code.
pub fn run(socket: Path, request: Request) -> u8 {
  ending = exchange(socket, request) catch e { return io.report(1, "supervisor: {e}") }
  match ending {
    :ok => 0
    :error(message) => io.report(1, "supervisor: {system.unquoted_line(message)}")
  }
}

fn exchange(socket: Path, request: Request) -> Ending {
  connection = net.connect_at(socket)
  connection.add(request.line())

  var lines = LineReader.new(system.no_limit)
  while connection.next_line(edit lines) {
    if Ending.parse(lines.line()) is some(ending) { return ending }
    Console.print(lines.line().utf8_lossy())
  }

  :error("the connection ended before the reply did")
}
