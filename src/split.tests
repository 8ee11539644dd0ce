// job.tests has the tests of line endings and commented-out pieces, which read whole jobs.

test "comments and blank lines are skipped" {
  expect read_line(1, each("", " \t", "# a note", "  #gap 2", "  # collar")) is :nothing
  expect read_line(7, "\tcollar  Band #2 # for the gate") == :line(Line {
    number: 7,
    is_indented: true,
    word: "collar",
    keyword: none,
    values: ["Band", "#2"],
  })
}

test "a comment at the margin that starts with a kind of piece is a commented-out piece" {
  expect read_line(1, each("# collar", "#scroll Hook", "## s-scroll")) is :commented_out_piece
}
