// Lengths, and how a smith writes them. They're kept as whole nanometres, in which both 0.001 mm
// and 1/64 in are exact, so that a blank's volume can be worked out without floats.

part proofs/units

// A kilometre. The volume of a bar that's this large each way still fits in an i128.
pub const max_length = 1_000_000_000_000

pub type Length = Int where 0 <= it <= max_length
pub type PositiveLength = Int where 1 <= it <= max_length

// Fractions, such as a count of turns or a share of waste, are kept as whole millionths.
pub const million = 1_000_000

// Blanks are rounded up to a `cut_step`. Scrolls are fitted, and other measurements are written, to
// a `mark` of 0.1 mm or 1/32 in. Where that's too coarse, there's a `fine_step` of 0.01 mm or
// 0.001 in.
pub table Unit | symbol: Str | size: PositiveLength | cut_step: PositiveLength
    | mark: PositiveLength | fine_step: PositiveLength {
  millimetre | "mm" | 1_000_000  | 500_000 | 100_000 | 10_000
  inch       | "in" | 25_400_000 | 793_750 | 793_750 | 25_400
}

// `job` is the unit that the job is written and fitted in, and `shown` is that of the smith's rule.
// They differ only with `--show`.
pub data Units { job: Unit, shown: Unit }

pub fn Unit.from_symbol(word: Str) -> Unit? {
  claim every unit: Unit { (result == unit) == (unit.symbol == word) }

  Unit.all.first_where(unit => unit.symbol == word)
}

pub spec data Ratio { numerator: Int, denominator: Int }

// What a smith takes a number such as 12, 0.75, 3/8 or 1-1/2 to mean.
pub spec fn meaning(word: [u8]) -> Ratio {
  if word.cut('/') is (before, some(below)) {
    return match before.cut('-') {
      (whole, some(above)) => mixed(whole, above, value_of_digits(below, 10))
      (above, none) => mixed([], above, value_of_digits(below, 10))
    }
  }

  match word.cut('.') {
    (whole, some(decimals)) => mixed(whole, decimals, 10.power(decimals.size))
    (whole, none) => mixed(whole, [], 1)
  }
}

spec fn mixed(whole: [u8], above: [u8], denominator: Int) -> Ratio {
  Ratio {
    numerator: value_of_digits(whole, 10) * denominator + value_of_digits(above, 10),
    denominator,
  }
}

// Whether the word, times `scale`, is this number.
pub spec fn is_exactly(word: [u8], scale: Int, number: Int) -> Bool {
  ratio = meaning(word)
  ratio.denominator > 0 and ratio.numerator * scale == number * ratio.denominator
}

// Whether the word, times `scale`, is within half a step of this number.
pub spec fn is_close_to(word: [u8], scale: Int, number: Int, step: Int) -> Bool {
  ratio = meaning(word)
  error = ratio.numerator * scale - number * ratio.denominator
  ratio.denominator > 0 and -step * ratio.denominator <= 2 * error <= step * ratio.denominator
}

// Reads a number such as 12, 0.75, 3/8 or 1-1/2, and returns the whole number that's nearest to it
// times `scale`. Returns none if it's anything else, or has too many digits to work with.
pub fn parse_scaled(word: Str, scale: PositiveLength) -> Int? {
  claim if result is some(number) { is_close_to(word, scale, number, step: 1) }

  if word.cut('/') is (before, some(denominator_digits)) {
    (whole_digits, numerator_digits) = match before.cut('-') {
      (whole, some(numerator)) => (whole, numerator)
      (numerator, none) => ("0", numerator)
    }

    numerator = try parse_whole(numerator_digits)
    denominator = try parse_whole(denominator_digits)
    return scale_mixed_number(try parse_whole(whole_digits), numerator, denominator, scale)
  }

  (whole_digits, some(decimals)) =
    word.cut('.') else return (try parse_whole(word)).checked_mul(scale)

  whole = if whole_digits.is_empty() { 0 } else { try parse_whole(whole_digits) }
  scale_mixed_number(whole, try parse_whole(decimals), try 10.checked_pow(decimals.size), scale)
}

pub fn parse_whole(digits: Str) -> Int? { Int.of(try digits.parse_digits(10)) }

fn scale_mixed_number(whole: Int, numerator: Int, denominator: Int, scale: Int) -> Int? {
  fraction = try scale.mul_div(numerator, denominator, :half_even)
  (try whole.checked_mul(scale)).checked_add(fraction)
}

pub fn Unit.parse(self, word: Str) -> Length? {
  claim if result is some(length) { is_close_to(word, @size, length, step: 1) }

  Length.of(try parse_scaled(word, @size))
}

// Writes a length the way that `parse` reads it, without the unit's symbol. Inches are written as
// a fraction if they're a whole number of 64ths.
pub fn Unit.show(self, nanometres: i128) -> Text {
  require nanometres >= 0

  // A whole number of steps, such as a cut or a total, is written exactly.
  claim if nanometres % @cut_step == 0 or nanometres % @mark == 0 {
    is_exactly(result, @size, nanometres)
  }

  claim is_close_to(result, @size, nanometres, step: 1)

  whole = nanometres / @size
  rest = Int(nanometres % @size)
  prove nanometres == whole * @size + rest
  if self is :inch and rest > 0 and rest * 64 % @size == 0 {
    sixty_fourths = rest * 64 / @size
    common = sixty_fourths.gcd(64)
    fraction = "{sixty_fourths / common}/{64 / common}"
    spec above = sixty_fourths / common
    spec below = 64 / common
    prove above * common == sixty_fourths and below * common == 64 and below > 0
    prove above * 64 == sixty_fourths * below
    proof fraction_means(whole, above, below)
    return if whole == 0 { fraction } else { "{whole}-{fraction}" }
  }

  @show_decimal(nanometres)
}

// Uses the fewest decimal places that read back as the same length. Eight always do.
fn Unit.show_decimal(self, nanometres: i128) -> Text {
  require nanometres >= 0
  claim if nanometres % @fine_step == 0 { is_exactly(result, @size, nanometres) }
  claim is_close_to(result, @size, nanometres, step: 1)

  whole = nanometres / @size
  rest = Int(nanometres % @size)
  prove nanometres == whole * @size + rest
  if rest == 0 { return "{whole}" }
  for places in 1..=8 {
    invariant places <= 3 or nanometres % @fine_step != 0

    power = 10.pow(places)
    digits = (rest * power + @size / 2) / @size
    if @size.mul_div(digits, power, :half_even) == rest {
      prove -power <= 2 * (digits * @size - rest * power) <= power
      proof decimal_means(whole, digits, places)
      prove (whole * power + digits) * @size - nanometres * power == digits * @size - rest * power
      return "{whole}.{digits.zero_pad(places)}"
    }
  }

  panic("eight decimal places are finer than a nanometre")
}

// Halves go up.
pub spec fn nearest_step(nanometres: Int, step: PositiveLength) -> Int {
  below = nanometres - nanometres % step
  if 2 * (nanometres - below) < step { below } else { below + step }
}

fn round_to(nanometres: Size, step: PositiveLength) -> Int { (nanometres + step / 2) / step * step }

// Writes a measurement to the nearest mark.
pub fn Unit.show_rounded(self, nanometres: Size) -> Text {
  claim is_exactly(result, @size, nearest_step(nanometres, @mark))

  @show(round_to(nanometres, @mark))
}

// Writes a length that the smith gave in the job. It's only rounded if another unit is shown.
pub fn Units.show_given(self, length: Length) -> Text {
  claim if @shown == @job {
    is_close_to(result, @shown.size, length, step: 1)
  } else {
    is_exactly(result, @shown.size, nearest_step(length, @shown.mark))
  }

  if @shown == @job { @shown.show(length) } else { @shown.show_rounded(length) }
}

// Writes a length that a scroll is to be made to. An error in a radius adds up around each turn, so
// the nearest mark would change the blank by several millimetres.
pub fn Unit.show_finely(self, length: Length) -> Text {
  claim is_exactly(result, @size, nearest_step(length, @fine_step))

  @show_decimal(round_to(length, @fine_step))
}

// Writes a size as the first mark that's no smaller.
pub fn Unit.show_rounded_up(self, nanometres: Size) -> Text {
  claim is_exactly(result, @size, nanometres.ceil_div(@mark) * @mark)

  @show(nanometres.ceil_div(@mark) * @mark)
}
