// Lengths, and how a smith writes them. They're kept as whole nanometres, in which both 0.001 mm
// and 1/64 in are exact, so that a blank's volume can be worked out without floats.

// A kilometre. The volume of a bar that's this large each way still fits in an i128.
pub const max_length = 1_000_000_000_000

pub type Length = Int where 0 <= it <= max_length
pub type PositiveLength = Int where 1 <= it <= max_length

// Fractions, such as a count of turns or a share of waste, are kept as whole millionths.
pub const million = 1_000_000

// Blanks are rounded up to a `cut_step`. Other measurements are shown to the nearest `shown_step`.
pub table Unit | symbol: Str | size: PositiveLength | cut_step: PositiveLength
    | shown_step: PositiveLength {
  millimetre | "mm" | 1_000_000  | 500_000 | 100_000
  inch       | "in" | 25_400_000 | 793_750 | 793_750
}

// Reads a number such as 12, 0.75, 3/8 or 1-1/2, and returns the whole number that's nearest to it
// times `scale`. Returns none if it's anything else, or has too many digits to work with.
pub fn parse_scaled(word: Str, scale: PositiveLength) -> Int? {
  if word.cut('/') is (before, some(denominator_digits)) {
    (whole_digits, numerator_digits) = match before.cut('-') {
      (whole, some(numerator)) => (whole, numerator)
      (numerator, none) => ("0", numerator)
    }

    numerator = try parse_whole(numerator_digits)
    denominator = try parse_whole(denominator_digits)
    return scale_mixed_number(try parse_whole(whole_digits), numerator, denominator, scale)
  }

  (whole_digits, some(decimals)) =
    word.cut('.') else return (try parse_whole(word)).checked_mul(scale)

  whole = if whole_digits.is_empty() { 0 } else { try parse_whole(whole_digits) }
  scale_mixed_number(whole, try parse_whole(decimals), try 10.checked_pow(decimals.size), scale)
}

pub fn parse_whole(digits: Str) -> Int? { Int.of(try digits.parse_digits(10)) }

fn scale_mixed_number(whole: Int, numerator: Int, denominator: Int, scale: Int) -> Int? {
  fraction = try scale.mul_div(numerator, denominator, :half_even)
  (try whole.checked_mul(scale)).checked_add(fraction)
}

pub fn Unit.parse(self, word: Str) -> Length? { Length.of(try parse_scaled(word, @size)) }

// Writes a length the way that `parse` reads it, without the unit's symbol. Inches are written as
// a fraction if they're a whole number of 64ths.
pub fn Unit.show(self, nanometres: i128) -> Text {
  require nanometres >= 0

  whole = nanometres / @size
  rest = Int(nanometres % @size)
  if rest == 0 { return "{whole}" }
  if self is :inch and rest * 64 % @size == 0 {
    sixty_fourths = rest * 64 / @size
    common = sixty_fourths.gcd(64)
    fraction = "{sixty_fourths / common}/{64 / common}"
    return if whole == 0 { fraction } else { "{whole}-{fraction}" }
  }

  // This uses the fewest decimal places that read back as the same length. Eight always do.
  for places in 1..=8 {
    power = 10.pow(places)
    digits = (rest * power + @size / 2) / @size
    if @size.mul_div(digits, power, :half_even) == rest {
      return "{whole}.{digits.zero_pad(places)}"
    }
  }

  panic("eight decimal places are finer than a nanometre")
}

// Writes a measurement as closely as it can be marked on a bar.
pub fn Unit.show_rounded(self, nanometres: Size) -> Text {
  @show((nanometres + @shown_step / 2) / @shown_step * @shown_step)
}
