type LineSize = Int where 0 <= it <= 5
data Handover { line_sizes: List<LineSize>, written: u8 }

test "a reply can be cut short at any byte, and still accounts for every line" (
  handovers: List<Handover>,
  missed_earlier: u8,
) {
  var outbox = Outbox.new(), owed = "", unsent = 0
  for handover in handovers {
    lines = handover.line_sizes.map(size => "{"x".repeat(size)}\n").join("")
    outbox.add(unsent, lines)
    owed.add(lines)
    unsent = max(unsent + lines.size - handover.written, 0)
  }

  outbox.set_missed(Missed { lines: missed_earlier, bytes: 2 * Int(missed_earlier) })
  whole_reply = owed + outbox.missed.ending().line()
  owed.add("y\n".repeat(missed_earlier))

  for left in 0..=unsent + outbox.missed.ending().line().size {
    reply = whole_reply[..whole_reply.size - left] + outbox.cut_short(left).utf8_lossy()
    (got, some(ending)) = reply.cut('.') else panic("there's no ending")
    expect owed.starts_with(got) and (got.is_empty() or got.ends_with("\n"))
    rest = owed[got.size..]
    expect ".{ending}" == Missed { lines: rest.count("\n"), bytes: rest.size }.ending().line()

    // The socket has little room to spare.
    expect outbox.cut_short(left).count(byte => byte == '\n') <= 2
  }
}
