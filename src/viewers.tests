const web = 0
const db = 1

// Viewer 1 watches web, and viewer 2 watches web and db.
fn two_viewers() -> Map<ClientId, Viewer> {
  Map.of_pairs([(1, Viewer.new([web], Lines.empty())), (2, Viewer.new([web, db], Lines.empty()))])
}

test "a viewer is owed the lines of its own programs, in the order that they came" {
  var viewers = two_viewers()
  publish(edit viewers, web, Lines.one("web", :out, "a"))
  publish(edit viewers, db, Lines.one("db", :err, "b"))
  publish(edit viewers, web, Lines.one("web", :out, "c"))
  expect viewers[1].backlog.bytes == "web out: a\nweb out: c\n"
  expect viewers[2].backlog.bytes == "web out: a\ndb err: b\nweb out: c\n"
}

test "a program is paused only while all of its own viewers are full" {
  var viewers = two_viewers()
  publish(edit viewers, web, Lines.one("web", :out, "a"))
  viewers[2].mark_full(Unread {}, Clock.monotonic())
  expect wants_output(viewers, web) and not wants_output(viewers, db)

  viewers[1].mark_full(Unread {}, Clock.monotonic())
  expect not wants_output(viewers, web) and wants_output(viewers, 2)

  viewers[2].mark_sent(viewers[2].backlog.bytes.size, Clock.monotonic())
  expect wants_output(viewers, web) and wants_output(viewers, db)
}

test "a viewer is far behind once it has been full for too long" {
  var viewer = Viewer.new([web], Lines.one("web", :out, "a"))
  start = Clock.monotonic()
  viewer.mark_full(Unread {}, start)
  viewer.mark_full(Unread {}, start + 30s)
  expect viewer.deadline(MaxLag {}) == start + 1m
  expect not viewer.is_far_behind(MaxLag {}, start + 1m - 1us)
  expect viewer.is_far_behind(MaxLag {}, start + 1m)
}

test "only the bytes that come after it's full count against a viewer" {
  var viewers = two_viewers()
  now = Clock.monotonic()
  max_lag = MaxLag { bytes: 11 }
  publish(edit viewers, web, Lines.one("web", :out, "a".repeat(100)))
  viewers[1].mark_full(Unread {}, now)

  publish(edit viewers, web, Lines.one("web", :out, "b"))
  expect not viewers[1].is_far_behind(max_lag, now)
  publish(edit viewers, web, Lines.one("web", :out, "c"))
  expect viewers[1].is_far_behind(max_lag, now) and not viewers[2].is_far_behind(max_lag, now)
}

test "a viewer that takes some of its lines is still full, but gets more time" {
  var viewers = two_viewers()
  start = Clock.monotonic()
  for text in ["a", "b"] { publish(edit viewers, web, Lines.one("web", :out, text)) }
  edit viewer = viewers[1]
  viewer.mark_full(Unread {}, start)
  viewer.mark_sent(viewer.backlog.size_of_first(each(0, 11, 21)), start + 30s)
  expect viewer.backlog == Lines.one("web", :out, "b")
  expect viewer.deadline(MaxLag {}) == start + 90s
}

test "a full viewer gets more time whenever its socket or its connection has moved" {
  var viewer = Viewer.new([web], Lines.one("web", :out, "a"))
  start = Clock.monotonic()
  viewer.mark_full(Unread { in_connection: 9, in_socket: 9 }, start)
  moved = each(Unread { in_connection: 9, in_socket: 8 }, Unread { in_connection: 8, in_socket: 9 })
  viewer.mark_full(moved, start + 30s)
  viewer.mark_full(moved, start + 40s)
  expect viewer.deadline(MaxLag {}) == start + 90s
}
