// Helpers for tests in which viewers watch `web` and `db`, and `web` may flood them.
import exec { Script, ScriptStep }
import server/scenarios { HostProcess }
import ./scenes { config_of, entry, logged, long_run, start_supervisor }

with scenarios

// A config for two programs, `web` and `db`. A setting that's none is left to its default.
pub data Setup {
  web_name: Text = "web",
  web_grace_ms: Int? = none,
  db_wait_ms: Int? = none,  // Its wait after any crash.
  recent_lines: Int = 2,
  max_line_bytes: Int? = none,
  max_lag_ms: Int = 60_000,
  max_lag_bytes: Int = 200_000,
}

pub fn Setup.text(self) -> Text {
  grace = @web_grace_ms.map(ms => "\"stop_grace_ms\": {ms}") else ""
  restart =
    @db_wait_ms.map(ms => "\"restart\": \{\"base_delay_ms\": {ms}, \"max_delay_ms\": {ms}}") else ""
  var limits = "\"recent_lines\": {@recent_lines}"
  if @max_line_bytes is some(bytes) { limits.add(", \"max_line_bytes\": {bytes}") }
  limits.add(", \"max_lag\": \{\"ms\": {@max_lag_ms}, \"bytes\": {@max_lag_bytes}}")
  config_of([entry(@web_name, "httpd", grace), entry("db", "dbd", restart)], limits)
}

pub const web_and_db = Setup {}.text()

// A config in which `web` has this grace, and a viewer can't fall far behind in bytes.
pub fn config_with_grace(grace_ms: Int) -> Text {
  Setup { web_grace_ms: grace_ms, max_lag_bytes: 9_000_000 }.text()
}

pub table Watched | names: Str {
  web             | "web"
  db              | "db"
  both            | "db web"
}

// Returns the lines that a program printed itself, without the supervisor's notes.
pub fn printed_by(program: Str, reply: Str) -> List<Text> {
  reply.lines().filter_map(line => line.strip_prefix("{program} out: ").map(text => copy text))
}

// 2,000 numbered lines of 500 bytes, which is far more than a viewer's buffers hold.
pub fn flood_lines() -> List<Text> { List.filled_by(2000, number => number.zero_pad(499)) }

pub fn flood_step() -> ScriptStep { :stdout("{flood_lines().join("\n")}\n") }

// Starts a supervisor whose `web` prints the flood after a second, and exits with 0 after `linger`.
pub fn start_flood(linger: Duration = 0s, is_error: Bool = false) -> HostProcess {
  var steps: List<ScriptStep> = [:sleep(1s)]
  for part in flood_lines().chunks(40) {
    text = "{part.join("\n")}\n"
    steps += [if is_error { :stderr(text) } else { :stdout(text) }, :sleep(10ms)]
  }

  Exec.register("httpd", Script { steps: steps + [:sleep(linger)] })
  Exec.register("dbd", long_run)
  start_supervisor()
}

// Starts a supervisor whose `web` ignores SIGTERM, and prints the flood after `delay`.
pub fn start_stubborn_flood(delay: Duration) -> HostProcess {
  steps: List<ScriptStep> = [:sleep(delay), flood_step(), :sleep(24h)]
  Exec.register("httpd", Script { steps, ignores_signals: true })
  Exec.register("dbd", long_run)
  start_supervisor()
}

pub fn cut_off_count(supervisor: HostProcess) -> Int {
  logged(supervisor, "cut off a viewer", "missed_lines").size
}
