// What's said on the control socket.
//
// A connection carries one request, which is one line. The reply is any number of lines, and then
// an ending. Only the ending begins with a dot, so a reply that's cut short can be told from a
// whole one.
import ./config { Name }
import ./lifecycle { Action }

pub const max_request_bytes = 64 << 10

pub type Request = list | act(Action, Name) | attach(Names) | reload | dry_run
pub type Names = List<Name> where not it.is_empty(), "name a program"

pub fn Request.parse(line: [u8]) -> Request? {
  words = (try line.utf8()).words().list()
  match words {
    ["list"] => :list
    ["reload"] => :reload
    ["reload", "dry-run"] => :dry_run
    ["attach", _, ..] => {
      var names = List<Name>()
      for word in words[1..] { names.push(try Name.of(word)) }
      :attach(try Names.of(names))
    }
    [verb, name] => :act(try Action.from_name(verb), try Name.of(name))
    else => none
  }
}

pub fn Request.line(self) -> Text {
  match self {
    :list => "list\n"
    :act(action, name) => "{action.name} {name}\n"
    :attach(names) => "attach {names.join(" ")}\n"
    :reload => "reload\n"
    :dry_run => "reload dry-run\n"
  }
}

pub type Ending = ok | error(message: Text)

pub fn Ending.line(self) -> Text {
  match self {
    :ok => ".ok\n"
    :error(message) => ".error {message}\n"
  }
}

// Returns none for any other line of a reply.
pub fn Ending.parse(line: [u8]) -> Ending? {
  if line == ".ok" { return :ok }
  :error((try line.strip_prefix(".error ")).utf8_lossy())
}
