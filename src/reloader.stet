// Reads the config again, and answers for each reload.
import ./changes
import ./config { Config }
import ./programs { Programs }
import ./protocol { Ending }

pub data Answer { lines: List<Text> = [], ending: Ending }

pub fn Answer.body(self) -> Text { @lines.map(line => "{line}\n").join("") }

pub type Reloader { config_file: Path }

pub fn Reloader.new(config_file: Path) -> Reloader { Reloader { config_file } }

type Refusal { reason: Text }

// What a reload would apply, and the lines of its answer.
data Plan { config: Config, lines: List<Text> }

fn Reloader.plan(self, programs: Programs) -> Plan {
  if programs.is_shutting_down { fail Refusal { reason: "it's shutting down" } }

  config = Config.read(@config_file) catch e { fail Refusal { reason: "{e}" } }
  lines = changes.describe(programs.changes_for(config), programs.config, config)
  Plan { config, lines }
}

pub fn Reloader.dry_run(self, programs: Programs) -> Answer {
  plan = @plan(programs) catch e { return Answer { ending: :error(e.reason) } }
  Answer { lines: plan.lines, ending: :ok }
}
