// Helpers for tests that run the real main, with a simulated disk, clock, socket and children.
import exec { Script }
import json
import net
import time
import unix
import server/scenarios {
  CommandResult, HostProcess, read_file, run_command, start_command, wait, write_file,
}
import ./main

with scenarios

pub const serve_command = "-s control serve --config config.json --exits exits"

pub const web_config = `
  {"programs": [{"name": "web", "command": ["httpd", "-f"], "restart": {"max_quick_failures": 4}}]}
  `

pub const two_programs_config = `
  {"programs": [
    {"name": "web", "command": ["httpd"], "stop_grace_ms": 3000},
    {"name": "db", "command": ["dbd"], "restart": {"base_delay_ms": 2500}}
  ]}
  `

pub const long_run = Script { steps: [:sleep(24h)] }

pub const stubborn_run = Script { ..long_run, ignores_signals: true }

// Runs the scene on a machine that has this config, but no commands and no supervisor yet.
pub fn with_config(config: Str, scene: fn()) {
  scenarios.run(main.main, autostart: false, files: [("config.json", config)], () => {
    Exec.only_scripts = true
    scene()
  })
}

pub fn start_supervisor() -> HostProcess {
  supervisor = start_command(serve_command)
  wait(100ms)
  supervisor
}

// Runs the scene with a supervisor that has started, under any limit on `open_files`. There are
// three commands: `sleep` ends at SIGTERM, `slow` only at SIGKILL, and `false` crashes at once.
pub fn with_supervisor(config: Str, scene: fn(HostProcess), open_files: Int? = none) {
  with_config(config, () => {
    Exec.register("sleep", long_run)
    Exec.register("slow", stubborn_run)
    Exec.register("false", Script { code: 1 })
    if open_files is some(limit) { Process.resource_limit.answer_next(:ok(limit, limit)) }
    scene(start_supervisor())
  })
}

// Returns the exit file's lines, from the program's name on.
pub fn recorded_exits() -> List<Text> {
  text = read_file("exits") else panic("there's no exit file")
  text.lines().map(line => copy (line.cut_text(`"program":`).1 else line).trim_suffix("}"))
}

pub type LogRecord { line: Text }

pub fn LogRecord.text(self, field: Str) -> Text { copy json.parse(@line).at(field).text() }

pub fn LogRecord.number(self, field: Str) -> Int { json.parse(@line).at(field).int() }

pub fn LogRecord.message(self) -> Text { @text("msg") }

pub fn LogRecord.time(self) -> Moment {
  time.parse(@text("time")) else panic("each record has a time")
}

// Returns the log's records that have one of these messages.
pub fn log_records(supervisor: HostProcess, messages: [Str]) -> List<LogRecord> {
  all = supervisor.stderr().lines().map(line => LogRecord { line })
  all.filter(record => messages.has(record.message()))
}

// Returns one number from each of the log's records that have this message.
pub fn logged(supervisor: HostProcess, message: Str, field: Str) -> List<Int> {
  log_records(supervisor, [message]).map(record => record.number(field))
}

pub fn ask(arguments: Str) -> CommandResult { run_command("-s control {arguments}") }

// Returns what a command gives when it's refused with this message.
pub fn failure(message: Str) -> CommandResult {
  CommandResult { exit_code: 1, stderr: "supervisor: {message}\n" }
}

// Connects without the client, as socat would, and sends `text`.
pub fn send_raw(text: Str) -> net.Conn {
  connection = net.connect_at("control")
  connection.add(text)
  connection
}

pub fn read_to_end(connection: net.Conn) -> Text {
  var all = List<u8>()
  while connection.next() is some(bytes) { all.append(bytes) }
  all.utf8_lossy()
}

pub fn reply_to(request: Str) -> Text { read_to_end(send_raw("{request}\n")) }

pub fn set_config(config: Str) { write_file("config.json", config) }

// Puts a new config in place, and returns the reply to a reload.
pub fn reload_to(config: Str) -> Text {
  set_config(config)
  reply_to("reload")
}

// Returns a program's entry in a config. `more` is its other fields.
pub fn entry(name: Str, command: Str = "sleep 100", more: Str = "") -> Text {
  words = command.words().map(word => "\"{word}\"").join(", ")
  "\{\"name\": \"{name}\", \"command\": [{words}]{after_comma(more)}}"
}

// Returns the entry of a program that gets 2 s to stop.
pub fn slow_entry(name: Str, command: Str = "slow") -> Text {
  entry(name, command, `"stop_grace_ms": 2000`)
}

pub fn config_of(entries: [Text], more: Str = "") -> Text {
  "\{\"programs\": [{entries.join(", ")}]{after_comma(more)}}"
}

fn after_comma(fields: Str) -> Text {
  if fields.is_empty() { "" } else { ", {fields}" }
}
