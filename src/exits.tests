import system { FakeDisk }

with Fs, Disk, FileInfo, FileControl = FakeDisk.new()

fn exit_with(run: Size, status: Status) -> Exit {
  Exit { program: "web", run, time: Moment.epoch(), status }
}

test "each exit is one line of JSON, after those of earlier runs" {
  _ = ExitFile.open("exits").record(exit_with(1, :code(3)))
  file = ExitFile.open("exits")
  _ = file.record(exit_with(2, :signal(9)))
  _ = file.record(exit_with(3, :not_started("no\nway")))
  _ = file.record(exit_with(4, :unknown))

  expect io.read_text("exits").lines() == [
    `{"time":"1970-01-01T00:00:00.000Z","program":"web","run":1,"code":3}`,
    `{"time":"1970-01-01T00:00:00.000Z","program":"web","run":2,"signal":9}`,
    `{"time":"1970-01-01T00:00:00.000Z","program":"web","run":3,"not_started":"no\nway"}`,
    `{"time":"1970-01-01T00:00:00.000Z","program":"web","run":4,"unknown":true}`,
  ]
}

test "a recorded exit outlasts a power cut" {
  _ = ExitFile.open("exits").record(exit_with(1, :code(3)))
  Disk.restart(each(0..9))
  expect io.read_text("exits").ends_with(`"code":3}` + "\n")
}

test "a file in a missing folder is refused at once" {
  expect ExitFile.open("nowhere/exits") fails io.Error { reason: :missing, .. }
}
