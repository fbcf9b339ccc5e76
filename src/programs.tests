import exec { FakeChildren, FakeExec, FakeStreams, Script, Scripts }
import sim
import system { FakeDisk, FakeLog }
import tasks
import unix { FakeMachine, FakeProcess }
import ./config { ProgramConfig }

with Fs, Disk, FileInfo, FileControl = FakeDisk.new(),
  Exec, Scripts = FakeExec.new(),
  Net = FakeStreams.new(),
  unix.Children = FakeChildren.new(),
  Process, ProcessControl = FakeProcess.new(),
  Machine = FakeMachine.new(),
  Log = FakeLog.new()

fn one_program() -> Programs {
  config = Config { programs: [ProgramConfig { name: "web", command: ["httpd"] }] }
  Programs.new(config, ExitFile.open("exits"))
}

fn Programs.run_for(edit self, time: Duration) {
  end = Clock.monotonic() + time
  while Clock.monotonic() < end {
    @do_due_work()
    @unlist_removed()
    tasks.limit_waits(min(@next_deadline() else end, end) - Clock.monotonic(), () => @wait())
    @handle_events()
  }
}

type Step = ask(Action) | pass_time | fail_next_write | fail_next_sync
type Steps = List<Step> where it.size <= 20

test "each exit is on the disk before that program starts again" (steps: Steps) {
  Exec.register("httpd", Script { steps: [:sleep(1s)], code: 3 })
  var programs = one_program()
  programs.run_for(3s)
  for step in steps {
    match step {
      :ask(action) => programs.apply(0, action)
      :pass_time => programs.run_for(1s)
      :fail_next_write => FileControl.append.answer_next(:failed(:full))
      :fail_next_sync => Disk.sync_yielding.answer_next(:failed(:other))
    }

    programs.run_for(10ms)
  }

  expect Exec.spawn.calls.size >= 2
  expect before Exec.spawn(_, _) {
    earlier_runs = Exec.spawn.calls.count(call => call.end_index is not none)
    List.filled_by(earlier_runs, at => at + 1).all(run => is_on_disk(run))
  }
}

// Whether this run's exit has been written, and the file has then been synced.
fn is_on_disk(run: Int) -> Bool {
  write = FileControl.append.calls.last_where(call => {
    call.args.data.contains("\"run\":{run},") and call.result is some(:done)
  }) else return false

  Disk.sync_yielding.calls.any(
    sync => sync.start_index > write.start_index and sync.result is some(:done)
  )
}

test "a run lasts until what's left of it has died, or for 5 s more" {
  Exec.register("httpd", Script { steps: [:sleep(1s)], code: 3 })
  var programs = one_program()
  programs.run_for(500ms)
  pid = programs.pid(0) else panic("it's running")
  ProcessControl.live_pids.push(pid)
  Fs.files["/proc/77/stat"] = copy "77 (httpd) D 1 {pid}".bytes

  programs.run_for(1s)
  action = each(Action.stop, Action.restart)
  programs.apply(0, action)
  dies = each(true, false)
  programs.run_for(if dies { 1s } else { 4400ms })
  expect programs.has_process() and Exec.calls.size == 1

  if dies {
    Fs.files["/proc/77/stat"] = copy "77 (httpd) Z 1 {pid}".bytes
  }

  programs.run_for(200ms)
  expect programs.all[0].lifecycle.recorded_exits == 1
  expect programs.all[0].lifecycle.last_status == :code(3)
  expect Exec.calls.size == if action is :stop { 1 } else { 2 }
}

type Millis = Int where 0 <= it <= 20_000

test "a crash is quick unless the run was there to be seen after healthy_after" (
  lasts_ms: Millis,
  busy_from_ms: Millis,
  busy_for_ms: Millis,
) {
  sim.set_max_delay(0ms)  // Otherwise the supervisor would be busy at other times too.

  // No two things happen in the same millisecond.
  lasts = 10ms * (lasts_ms / 10) + 5ms
  busy_from = 10ms * (busy_from_ms / 10) + 2ms
  busy_for = 10ms * (busy_for_ms / 10)
  Exec.register_once("httpd", Script { steps: [:sleep(lasts)], code: 3 })
  Exec.register("httpd", Script { steps: [:sleep(24h)] })
  var programs = one_program()
  programs.run_for(busy_from)
  _ = tasks.sleep(busy_for)
  programs.run_for(1m)

  first_chance = if busy_from < 10s { max(busy_from + busy_for, 10s) } else { 10s }
  expect programs.all[0].lifecycle.starts == 2
  expect programs.all[0].lifecycle.backoff.quick_failures
    == if lasts > first_chance { 0 } else { 1 }
}

fn config_with(names: [Name]) -> Config {
  Config { programs: names.map(name => ProgramConfig { name, command: ["httpd"] }) }
}

fn Programs.names(self) -> List<Name> { @listed.map(id => copy @all[id].config.name) }

test "a renamed program waits for all that's left of the old one, whatever an operator asks" {
  Exec.register("httpd", Script { steps: [:sleep(24h)] })
  var programs = one_program()
  programs.run_for(1s)
  pid = programs.pid(0) else panic("it's running")
  ProcessControl.live_pids.push(pid)
  Fs.files["/proc/77/stat"] = copy "77 (httpd) D 1 {pid}".bytes

  programs.reconfigure(config_with(["www"]))
  for action in [each(Action.all), each(Action.start, Action.restart)] {
    programs.apply(1, action)
    programs.run_for(1s)
  }

  expect programs.names() == ["www", "web"] and programs.find("web") is none
  expect Exec.calls.size == 1

  Fs.files["/proc/77/stat"] = copy "77 (httpd) Z 1 {pid}".bytes
  programs.run_for(50ms)
  expect programs.names() == ["www"] and Exec.calls.size == 2
}

test "a name that comes back has its old id, and carries on its run numbers" {
  Exec.register("httpd", Script { steps: [:sleep(24h)] })
  var programs = one_program()
  configs: List<List<Name>> = [["db"], [], ["cron", "web"]]
  for names in configs {
    programs.run_for(1s)
    programs.reconfigure(config_with(names))
  }

  programs.run_for(1s)
  expect programs.names() == ["cron", "web"] and programs.find("web") == 0
  expect programs.all.map(program => program.lifecycle.starts) == [2, 1, 1]
}
