import system { FakeDisk }
import ./exits { ExitFile }

with Fs, Disk, FileInfo, FileControl = FakeDisk.new()

fn running(policy: Policy = Policy { max_quick_failures: 3 }) -> Lifecycle {
  var lifecycle = Lifecycle.new(policy, Clock.monotonic())
  expect lifecycle.begin_run(Clock.monotonic())
  lifecycle
}

// Ends the run after it has been seen to last this long, and returns the time of the exit.
fn Lifecycle.end_after(
  edit self,
  lasted: Duration,
  status: Status = :code(1),
  roll: Size = 0,
) -> MonotonicTime {
  began = if @state is :running(since) { since } else { Clock.monotonic() }
  @mark_alive(lasted)
  @end_run(Exit { program: "web", run: @starts, time: Clock.now(), status }, began + lasted, roll)
  began + lasted
}

fn Lifecycle.record(edit self) {
  exit = copy (@unrecorded else panic("there's no exit to record"))
  @mark_recorded(ExitFile.open("exits").record(exit))
}

// Crashes, and starts again as soon as it may. Returns the wait, or none if it never may.
fn Lifecycle.crash_after(edit self, lasted: Duration, roll: Size = 0) -> Duration? {
  ended = @end_after(lasted, roll: roll)
  @record()
  due = try @next_start()
  expect not @begin_run(due - 1us) and @begin_run(due)
  due - ended
}

test "each quick failure waits longer, and the last one gives up" {
  var lifecycle = running()
  expect lifecycle.crash_after(1s) == 1s
  expect lifecycle.crash_after(10s - 1us) == 2s
  expect lifecycle.crash_after(0s) is none and lifecycle.state is :gave_up
}

test "a healthy run forgets the earlier failures" {
  var lifecycle = running()
  expect lifecycle.crash_after(1s) == 1s and lifecycle.crash_after(1s) == 2s
  expect lifecycle.crash_after(10s) == 500ms
  expect lifecycle.crash_after(1s) == 1s
}

test "a clean exit isn't a crash" {
  var lifecycle = running()
  _ = lifecycle.end_after(1s, :code(0))
  lifecycle.record()
  expect lifecycle.state is :finished and lifecycle.next_start() is none
}

test "even an operator can't start a program before its exit is recorded" {
  var lifecycle = running()
  now = lifecycle.end_after(1s)
  lifecycle.apply(each(:start, :restart), now)
  expect not lifecycle.begin_run(now + 1h)
  lifecycle.record()
  expect lifecycle.begin_run(now)
}

test "an operator's start gives a program all of its tries again" {
  var lifecycle = running()
  while lifecycle.crash_after(0s) is not none {}
  lifecycle.apply(:start, Clock.monotonic())
  expect lifecycle.begin_run(Clock.monotonic()) and lifecycle.crash_after(0s) == 1s
}

test "the last request decides what follows a stop" {
  var lifecycle = running()
  last = each(Action.all)
  lifecycle.apply(each(:stop, :restart), Clock.monotonic())
  lifecycle.apply(last, Clock.monotonic())
  now = lifecycle.end_after(1s, :signal(15))
  lifecycle.record()
  expect lifecycle.begin_run(now) == (last is not :stop)
}

test "a new policy forgets the failures, and skips the wait once the reload's stops are over" {
  var lifecycle = running()
  for _ in 0..each(0, 2) { _ = lifecycle.crash_after(0s) }
  now = lifecycle.end_after(0s)
  lifecycle.record()
  lifecycle.set_policy(Policy { max_quick_failures: 2, max_delay: 100ms }, now)
  expect not lifecycle.begin_run(now + 1h)
  lifecycle.release()
  expect lifecycle.begin_run(now) and lifecycle.crash_after(0s) == 100ms
}

test "a quick failure never waits less than the crash before it, though a healthy run may" {
  var lifecycle = running(Policy { jitter_percent: 50 })
  expect lifecycle.crash_after(10s, roll: 500) == 750ms
  expect lifecycle.crash_after(0s, roll: 0) == 750ms
  expect lifecycle.crash_after(0s, roll: 2000) == 3s
  expect lifecycle.crash_after(0s, roll: 0) == 3s
  expect lifecycle.crash_after(10s, roll: 0) == 250ms
}

test "a request or a new policy forgets the last wait" {
  policy = Policy { base_delay: 30s, jitter_percent: 50 }
  var lifecycle = running(policy)
  now = lifecycle.end_after(0s, roll: 15_000)
  expect lifecycle.state == :waiting(now + 30s)
  lifecycle.record()
  if each(true, false) {
    lifecycle.apply(each(:start, :restart), now)
  } else {
    lifecycle.set_policy(Policy { ..policy, max_quick_failures: 5 }, now)
    lifecycle.release()
  }

  expect lifecycle.begin_run(now) and lifecycle.crash_after(0s, roll: 0) == 15s
}
