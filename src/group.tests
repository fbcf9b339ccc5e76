import system { FakeDisk }
import unix { FakeMachine, FakeProcess, ProcessInfo }

with Fs, Disk, FileInfo, FileControl = FakeDisk.new(),
  Process, ProcessControl = FakeProcess.new(),
  Machine = FakeMachine.new()

fn stat(name: Str, state: Str, group: Int, threads: Int) -> Text {
  "77 ({name}) {state} 1 {group} 9 0 -1 4194304 80 0 0 0 0 0 0 0 20 0 {threads} 0 512 0\n"
}

expect live_group(stat("sleep", each("R", "S", "D", "t"), 70, 1)) == 70
expect live_group(stat("sleep", "S", 71, 1)) == 71
expect live_group(stat("sleep", "Z", 70, 1)) is none
expect live_group(stat("sleep", "Z", 70, 2)) == 70
expect live_group(stat("a) Z 1 71 (b", "S", 70, 1)) == 70

test "a group isn't signaled once another process has its id" {
  leader = ProcessInfo { name: "sh", parent: 1, memory: none, start_time: 100 }
  Machine.processes[70] = leader
  group = Group.led_by(70)
  (start_time, signals) = each((100, 1), (101, 0))
  Machine.processes[70] = ProcessInfo { ..leader, start_time }
  expect group.kill() and ProcessControl.signal_group.calls.size == signals
}
