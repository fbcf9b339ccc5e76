fn Lines.text(self) -> Text { @bytes.utf8_lossy() }

test "a line waits for its end, and an error doesn't land inside it" {
  var output = Output.new("web", 100, 10)
  output.add_output("one\ntw")
  output.add_error("oops\n")
  expect output.take_fresh().text() == "web out: one\nweb err: oops\n"
  output.add_output("o\n")
  expect output.take_fresh().text() == "web out: two\n"
}

test "a line's bytes are passed on as they are" {
  var output = Output.new("web", 100, 10)
  line: List<u8> = [0xef, 0xbb, 0xbf, 0, 0xff, '\r', '\n']
  output.add_output(line)
  expect output.take_fresh().bytes == concat(["web out: ", line])
}

test "a line that's too long gets one note, when it ends" {
  var output = Output.new("web", 4, 10)
  output.add_output("12345")
  output.add_output("6".repeat(100_000))
  expect output.take_fresh().count == 0
  output.add_output("7\nok\n")
  expect output.take_fresh().text() == "web note: left out a line of over 4 bytes\nweb out: ok\n"
}

test "only the latest lines are kept, once they've been taken" {
  var output = Output.new("web", 100, 2)
  output.add_output("1\n2\n3\n")
  expect output.recent_lines().count == 0
  expect output.take_fresh().count == 3
  expect output.recent_lines().text() == "web out: 2\nweb out: 3\n"
}

table Piece | text: Str {
  letter    | "a"
  word      | "bcd"
  newline   | "\n"
}

type Step = print(List<Piece>) | exit

// What a run's whole output should become, if a line may have 6 bytes with its newline.
fn expected_lines(printed: Str) -> Text {
  var expected = "", rest = printed
  while not rest.is_empty() {
    (line, after) = rest.cut('\n')
    is_too_long = line.size + (if after is none { 0 } else { 1 }) > 6
    expected.add(
      if is_too_long { "w note: left out a line of over 6 bytes\n" } else { "w out: {line}\n" }
    )
    rest = after else ""
  }

  expected
}

test "the lines don't depend on how the output was cut into chunks" (steps: List<Step>) {
  var output = Output.new("w", 6, 3), printed = "", expected = ""
  for step in steps + [:exit] {
    match step {
      :print(pieces) => {
        chunk = pieces.map(piece => piece.text).join("")
        printed.add(chunk)
        output.add_output(chunk)
      }
      :exit => {
        expected.add(expected_lines(printed))
        printed.clear()
        output.end_run()
      }
    }
  }

  expect output.take_fresh().text() == expected
  expect output.recent_lines().text().lines() == expected.lines().last_items(3)
}
