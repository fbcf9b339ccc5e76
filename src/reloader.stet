// Reads the config again, at a request or a SIGHUP, and answers for each reload.
import io
import logging
import net { Reload }
import system
import tasks
import ./changes
import ./config { Config }
import ./ids { ProgramId }
import ./open_files { OpenFiles, operator_places }
import ./programs { Programs }
import ./protocol { Ending }

pub data Answer { lines: List<Text> = [], ending: Ending }

pub fn Answer.body(self) -> Text { @lines.map(line => "{line}\n").join("") }

fn Answer.log(self) {
  changed: (LogLine, LogLine) = ("changes", system.unquoted_line(@lines.join(", ")))
  match @ending {
    :ok => logging.info("reloaded", [changed])
    :error(reason) => {
      logging.error("reload failed", [changed, ("error", system.unquoted_line(reason))])
    }
  }
}

// A reload that's waiting for its stops to end.
data UnderWay { lines: List<Text>, to_start: List<ProgramId> }

pub type Reloader {
  config_file: Path,
  under_way: UnderWay? = none,
  // How many SIGHUPs have been acted on. `Reload` counts them even under nohup, unlike a
  // SignalQueue.
  hangups: Int = 0,
}

pub fn Reloader.new(config_file: Path) -> Reloader { Reloader { config_file } }

pub type Refusal { reason: Text }

pub fn Refusal.answer(self) -> Answer { Answer { ending: :error(@reason) } }

const shutting_down = Refusal { reason: "it's shutting down" }

// What a reload would apply, and the lines of its answer.
data Plan { config: Config, lines: List<Text> }

fn Reloader.plan(self, programs: Programs, open_files: OpenFiles) -> Plan {
  if programs.is_shutting_down() { fail shutting_down }
  if @under_way is not none { fail Refusal { reason: "a reload is under way" } }

  // Reading one of these could hold up every program and viewer for good. If the file can't even be
  // looked at, the read will say why.
  if (io.stat(@config_file) catch _ { none })?.kind is some(:pipe | :char_device) {
    fail Refusal { reason: "the config is a pipe or a device, so it can't be read again" }
  }

  config = Config.read(@config_file) catch e { fail Refusal { reason: "{e}" } }
  if open_files.refusal(config.programs.size) is some(reason) { fail Refusal { reason } }
  lines = changes.describe(programs.changes_for(config), programs.config, config)
  Plan { config, lines }
}

pub fn Reloader.dry_run(self, programs: Programs, open_files: OpenFiles) -> Answer {
  plan = @plan(programs, open_files) catch refusal { return refusal.answer() }
  Answer { lines: plan.lines, ending: :ok }
}

// Begins a reload, whose answer will come from `finish`.
pub fn Reloader.begin(edit self, edit programs: Programs, open_files: OpenFiles) {
  claim if fails {
    Programs.reconfigure never called
      and identical(self, old self)
      and identical(programs, old programs)
  }

  claim never uses Programs.apply except [Programs.reconfigure]
  claim before Programs.reconfigure(_, config) {
    old @under_way is none and last Config.read returned config
  }

  claim before Programs.reconfigure(_, config) {
    open_files.left_beside(config.programs.size) >= operator_places
  }

  plan = @plan(programs, open_files) catch refusal {
    refusal.answer().log()
    fail refusal
  }

  programs.reconfigure(plan.config)
  to_start = programs.listed.keys().filter(id => programs.all[id].lifecycle.is_pending)
  @under_way = UnderWay { lines: plan.lines, to_start }
}

// Waits until there's something for `handle_hangups`, or until it's canceled.
pub fn Reloader.wait(self) {
  if @under_way is none { _ = Reload.wait(@hangups) } else { _ = tasks.sleep(forever) }
}

// Begins one reload for all the SIGHUPs that have come, unless they have to wait for another.
pub fn Reloader.handle_hangups(edit self, edit programs: Programs, open_files: OpenFiles) {
  if @under_way is none and Reload.wait(-1) is :again(total) and total > @hangups {
    @hangups = total
    @begin(edit programs, open_files) catch _ {}  // The refusal has been logged.
  }
}

// Ends the reload that's under way if it's done, and returns its answer. This has to follow
// `Programs.do_due_work`, so that each start has just been tried.
pub fn Reloader.finish(edit self, programs: Programs) -> Answer? {
  if programs.is_stopping_for_reload() and not programs.is_shutting_down() { return none }
  reload = try @under_way.take()
  answer = if programs.is_shutting_down() {
    shutting_down.answer()
  } else {
    reload.answer(programs)
  }

  answer.log()
  answer
}

fn UnderWay.answer(self, programs: Programs) -> Answer {
  // One that's :stopped is as an operator asked.
  down = @to_start.filter(id => programs.all[id].lifecycle.state is not (:running(_) | :stopped))
  names = down.map(id => copy programs.all[id].config.name).sorted()
  ending: Ending = if names.is_empty() { :ok } else { :error("not started: {names.join(" ")}") }
  Answer { lines: @lines, ending }
}
