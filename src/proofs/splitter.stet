part of splitter

// What changes when more of a line is printed, with or without its newline.
proof fn one_more_piece(format: Format, printed: [u8], piece: [u8]) {
  require not piece.has('\n')
  decreases printed.size

  spec line = unfinished(printed) + piece
  claim unfinished(printed + piece) == line and format.owed(printed + piece) == format.owed(printed)
  claim unfinished(printed + piece + ['\n']).is_empty()
  claim format.owed(printed + piece + ['\n'])
    == format.owed(printed) + format.shown(line, line.size + 1)

  end = printed.find_or_end('\n')
  if end < printed.size {
    one_more_piece(format, printed[end + 1..], piece)
    prove (printed + piece).find_or_end('\n') == end
    prove (printed + piece + ['\n']).find_or_end('\n') == end
  }
}
