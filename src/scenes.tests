// Helpers for tests that run the real main, with a simulated disk, clock, socket and children.
import exec { Script }
import json
import net
import server/scenarios { CommandResult, HostProcess, read_file, run_command, start_command, wait }
import ./main

with scenarios

pub const serve_command = "-s control serve --config config.json --exits exits"

pub const web_config = `
  {"programs": [{"name": "web", "command": ["httpd", "-f"], "restart": {"max_quick_failures": 4}}]}
  `

pub const long_run = Script { steps: [:sleep(24h)] }

pub fn with_config(config: Str, scene: fn()) {
  scenarios.run(main.main, autostart: false, files: [("config.json", config)], () => {
    Exec.only_scripts = true
    scene()
  })
}

pub fn start_supervisor() -> HostProcess {
  supervisor = start_command(serve_command)
  wait(100ms)
  supervisor
}

// Returns the exit file's lines, from the program's name on.
pub fn recorded_exits() -> List<Text> {
  text = read_file("exits") else panic("there's no exit file")
  text.lines().map(line => copy (line.cut_text(`"program":`).1 else line).trim_suffix("}"))
}

// Returns one number from each of the log's records that have this message.
pub fn logged(supervisor: HostProcess, message: Str, field: Str) -> List<Int> {
  supervisor.stderr().lines().filter_map(line => {
    record = json.parse(line)
    if record.at("msg").text() == message { record.at(field).int() } else { none }
  })
}

pub fn ask(arguments: Str) -> CommandResult { run_command("-s control {arguments}") }

// Connects without the client, as socat would, and sends `text`.
pub fn send_raw(text: Str) -> net.Conn {
  connection = net.connect_at("control")
  connection.add(text)
  connection
}

pub fn read_to_end(connection: net.Conn) -> Text {
  var all = List<u8>()
  while connection.next() is some(bytes) { all.append(bytes) }
  all.utf8_lossy()
}

// Returns a program's entry in a config. `more` is its other fields.
pub fn entry(name: Str, command: Str = "sleep 100", more: Str = "") -> Text {
  words = command.words().map(word => "\"{word}\"").join(", ")
  "\{\"name\": \"{name}\", \"command\": [{words}]{after_comma(more)}}"
}

pub fn config_of(entries: [Text], more: Str = "") -> Text {
  "\{\"programs\": [{entries.join(", ")}]{after_comma(more)}}"
}

fn after_comma(fields: Str) -> Text {
  if fields.is_empty() { "" } else { ", {fields}" }
}
