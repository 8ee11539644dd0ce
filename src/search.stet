// Finds how many marks a scroll's straight or radius can have before it outgrows its opening.

pub type Marks = Int where 0 <= it <= 10_000_000  // This is a kilometre, in the finest marks.

// A size is nearly linear in the marks, so a few estimates usually settle it. Halving does the
// rest.
const estimates = 8

// Returns a number of marks whose size is within the limit, where one more mark's isn't. It returns
// 0 without trying it if one mark is too many, and it never tries more than `most`.
pub fn fill<E>(limit: Size, most: Marks, guess: Int, size_at: fn(Marks) -> Size fails E) -> Marks {
  // These hold even if the size doesn't always grow.
  claim if succeeds { result <= most and (result == 0 or size_at(result) <= limit) }
  claim if succeeds { result == most or size_at(result + 1) > limit }

  var enough = 0, too_many = most + 1
  var next = i128(guess), last_marks = 0, last_size = 0, tries = 0
  while too_many - enough > 1 {
    invariant 0 <= enough < too_many <= most + 1

    // The answer stays between marks that were seen to fit, and marks that were seen not to.
    invariant enough == 0 or (size_at(enough) returns size and size <= limit)
    invariant too_many > most or (size_at(too_many) returns size and size > limit)
    decreases too_many - enough

    // An estimate may fall outside the range that's still in doubt.
    marks = Int(max(i128(enough + 1), min(next, i128(too_many - 1))))
    size = size_at(marks)
    if size <= limit { enough = marks } else { too_many = marks }

    tries += 1
    next = if tries <= estimates and size != last_size {
      marks + i128(limit - size) * (marks - last_marks) / (size - last_size)
    } else {
      (enough + too_many) / 2
    }

    (last_marks, last_size) = (marks, size)
  }

  enough
}
