const web = 0

test "a viewer is far behind once it has been full for too long" {
  var viewer = Viewer.new([web], Lines.one("web", :out, "a"))
  start = Clock.monotonic()
  viewer.mark_full(Unread {}, start)
  viewer.mark_full(Unread {}, start + 30s)
  expect viewer.deadline(MaxLag {}) == start + 1m
  expect not viewer.is_far_behind(MaxLag {}, start + 1m - 1us)
  expect viewer.is_far_behind(MaxLag {}, start + 1m)
}

test "only the bytes that come after it's full count against a viewer" {
  var viewer = Viewer.new([web], Lines.empty()), with_room = Viewer.new([web], Lines.empty())
  now = Clock.monotonic()
  max_lag = MaxLag { bytes: 11 }
  viewer.queue(web, Lines.one("web", :out, "a".repeat(100)))
  viewer.mark_full(Unread {}, now)

  viewer.queue(web, Lines.one("web", :out, "b"))
  expect not viewer.is_far_behind(max_lag, now)
  viewer.queue(web, Lines.one("web", :out, "c"))
  with_room.queue(web, viewer.backlog)
  expect viewer.is_far_behind(max_lag, now) and not with_room.is_far_behind(max_lag, now)
}

test "a viewer that takes some of its lines is still full, but gets more time" {
  var viewer = Viewer.new([web], Lines.empty())
  start = Clock.monotonic()
  for text in ["a", "b"] { viewer.queue(web, Lines.one("web", :out, text)) }
  viewer.mark_full(Unread {}, start)
  viewer.mark_sent(viewer.backlog.size_of_first(each(0, 11, 21)), start + 30s)
  expect viewer.backlog == Lines.one("web", :out, "b")
  expect viewer.deadline(MaxLag {}) == start + 90s
}

test "a full viewer gets more time whenever its socket or its connection has moved" {
  var viewer = Viewer.new([web], Lines.one("web", :out, "a"))
  start = Clock.monotonic()
  viewer.mark_full(Unread { in_connection: 9, in_socket: 9 }, start)
  moved = each(Unread { in_connection: 9, in_socket: 8 }, Unread { in_connection: 8, in_socket: 9 })
  viewer.mark_full(moved, start + 30s)
  viewer.mark_full(moved, start + 40s)
  expect viewer.deadline(MaxLag {}) == start + 90s
}
