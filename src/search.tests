type Step = Int where 0 <= it <= 9
type Limit = Int where 0 <= it <= 100

test "where the size never falls, the search agrees with trying every mark" (
  steps: List<Step>,
  limit: Limit,
  guess: Int,
) {
  sizes = List.filled_by(steps.size, at => steps[..at + 1].sum(step => Int(step)))
  expect fill(limit, sizes.size, guess, marks => sizes[marks - 1])
    == sizes.count(size => size <= limit)
}

fn count_tries(size_at: fn(Marks) -> Size) -> Int {
  var tries = 0
  _ = fill(3000, 10_000_000, 3000, marks => {
    tries += 1
    size_at(marks)
  })

  tries
}

test "a size that grows evenly takes four tries, and a sudden one not many more" {
  expect count_tries(marks => 1041 + marks) == 4
  expect count_tries(marks => if marks > 7_654_321 { 3001 } else { marks / 3000 }) <= 33
}
