// job.tests has the tests of line endings and commented-out pieces, which read whole jobs.

test "comments and blank lines are skipped" {
  expect read_line(1, each("", " \t", "# a note", "  #gap 2", "  # collar")) is :nothing
  :line(head) = read_line(7, "\tcollar  Band #2 # for the gate") else panic("it has words")
  expect head.number == 7 and head.is_indented
  expect head.word == "collar" and head.keyword is none and head.values == ["Band", "#2"]
}

test "a comment at the margin that starts with a kind of piece is a commented-out piece" {
  expect read_line(1, each("# collar", "#scroll Hook", "## s-scroll")) is :commented_out_piece
}
