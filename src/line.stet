// One line of a job file: its first word, and the values that follow it.
import ./axis { Neutral }
import ./bar { Bar, Taper }
import ./blank { Share, Waste }
import ./collar { Bundle }
import ./keyword { Keyword }
import ./scroll { Growth, Spiral, Turns }
import ./units { Length, PositiveLength, Unit, million }

// `keyword` is none if the first word starts a piece, or is unknown.
pub type Line {
  pub readonly number: Int,
  pub readonly is_indented: Bool,
  pub readonly word: Text,
  pub readonly keyword: Keyword?,
  pub readonly values: List<Text>,
}
  // Its keyword is the one that its first word spells.
  claim every known: Keyword { (@keyword == known) == (known.name == @word) }

pub data Mistake { line_number: Int, message: Text }

pub type Count = Int where 1 <= it <= 1_000_000

// A `fit` line gives the size of one side of a piece's opening.
pub data Fit { side: Side, size: PositiveLength }
pub type Side = length | height

pub fn Line.new(number: Int, is_indented: Bool, take words: List<Text>) -> Line {
  require words.size > 0
  claim [result.word] + result.values == old words

  word = words.remove(0)
  Line { number, is_indented, keyword: Keyword.from_name(word), word, values: words }
}

pub fn Line.mistake(self, message: Str) -> Mistake { Mistake { line_number: @number, message } }

fn Line.expected(self, forms: Str) -> Mistake { @mistake("expected {forms}") }

// A taper on square bar may give its tip in either form.
const any_square = Bar { outline: :rectangular, width: 1, thickness: 1 }

// Whether the line has a keyword, and values that would suit it on some bar.
pub fn Line.is_well_formed(self, unit: Unit) -> Bool {
  known = @keyword else return false
  {
    match known {
      :units => _ = @unit()
      :spiral => _ = @spiral(unit)
      :straight | :gap => _ = @only_length(unit)
      :fit => _ = @fit(unit)
      :around => _ = @bundle(unit)
      :count => _ = @count()
      :bar => _ = @bar(unit)
      :neutral => _ = @neutral()
      :waste => _ = @waste(unit)
      :taper => _ = @taper(unit, any_square)
    }
  } catch _ {
    return false
  }

  true
}

pub fn Line.unit(self) -> Unit {
  if @values is [word] and Unit.from_symbol(word) is some(unit) { return unit }
  fail @expected("`units mm` or `units in`")
}

pub fn Line.count(self) -> Count {
  if @values is [word]
      and units.parse_whole(word) is some(number)
      and Count.of(number) is some(count) {
    return count
  }

  fail @expected("a count from 1 to 1000000")
}

pub fn Line.neutral(self) -> Neutral {
  if @values is [word]
      and units.parse_scaled(word, million) is some(share)
      and Neutral.of(share) is some(neutral) {
    return neutral
  }

  fail @expected("a share of the thickness between 0 and 1, as in `neutral 0.4`")
}

pub fn Line.bar(self, unit: Unit) -> Bar {
  match @values {
    ["square", word] => {
      side = @positive_length(word, unit)
      Bar { outline: :rectangular, width: side, thickness: side }
    }
    ["round", word] => {
      diameter = @positive_length(word, unit)
      Bar { outline: :round, width: diameter, thickness: diameter }
    }
    ["flat", word] if word.cut('x') is (width, some(thickness)) => Bar {
      outline: :rectangular,
      width: @positive_length(width, unit),
      thickness: @positive_length(thickness, unit),
    }
    else => fail @expected("`bar square SIDE`, `bar round DIAMETER` or `bar flat WIDTHxTHICKNESS`")
  }
}

pub fn Line.waste(self, unit: Unit) -> Waste {
  match @values {
    [word] if word.ends_with("%") => Waste { share: @percent(word) }
    [word] => Waste { length: @length(word, unit) }
    [share, "+", length] => Waste { share: @percent(share), length: @length(length, unit) }
    else => fail @expected("`waste LENGTH`, `waste PERCENT%` or `waste PERCENT% + LENGTH`")
  }
}

// Returns none for `taper none`.
pub fn Line.taper(self, unit: Unit, bar: Bar) -> Taper? {
  if @values is ["none"] { return none }
  [length, "to", tip] = @values
    else fail @expected("`taper LENGTH to SIZE`, `taper LENGTH to WIDTHxTHICKNESS` or `taper none`")
  (width, thickness) = tip.cut('x')
  if thickness is none and bar.width != bar.thickness {
    fail @mistake("on a flat bar, give the tip as WIDTHxTHICKNESS")
  }

  Taper {
    length: @positive_length(length, unit),
    tip_width: @length(width, unit),
    tip_thickness: @length(thickness else width, unit),
  }
}

pub fn Line.spiral(self, unit: Unit) -> Spiral {
  form = "`spiral log from RADIUS to RADIUS turns NUMBER`, or `archimedean` in place of `log`"
  [word, "from", eye, "to", outer, "turns", turns] = @values else fail @expected(form)
  Spiral {
    growth: Growth.all.first_where(growth => growth.word == word) else fail @expected(form),
    eye: @positive_length(eye, unit),
    outer: @positive_length(outer, unit),
    turns: @turns(turns),
    written_turns: turns,
  }
}

pub fn Line.bundle(self, unit: Unit) -> Bundle {
  forms = "`around WIDTHxHEIGHT`, `around WIDTHxHEIGHT corner RADIUS` or `around round DIAMETER`"
  (sides, corner) = match @values {
    ["round", diameter] => return :circle(@positive_length(diameter, unit))
    [sides] => (sides, 0)
    [sides, "corner", radius] => (sides, @length(radius, unit))
    else => fail @expected(forms)
  }

  (width, some(height)) = sides.cut('x') else fail @expected(forms)
  :rectangle(@positive_length(width, unit), @positive_length(height, unit), corner)
}

pub fn Line.fit(self, unit: Unit) -> Fit {
  if @values is [word, size] and Side.from_name(word) is some(side) {
    return Fit { side, size: @positive_length(size, unit) }
  }

  fail @expected("`fit length SIZE` or `fit height SIZE`")
}

pub fn Line.only_length(self, unit: Unit) -> Length {
  [word] = @values else fail @expected("`{@word} LENGTH`")
  @length(word, unit)
}

fn Line.length(self, word: Str, unit: Unit) -> Length {
  unit.parse(word)
    else fail @expected("a length such as 12, 0.75 or 1-1/2, of at most a kilometre, not `{word}`")
}

fn Line.positive_length(self, word: Str, unit: Unit) -> PositiveLength {
  PositiveLength.of(@length(word, unit)) else fail @expected("a length above zero, not `{word}`")
}

fn Line.turns(self, word: Str) -> Turns {
  if units.parse_scaled(word, million) is some(number) and Turns.of(number) is some(turns) {
    return turns
  }

  fail @expected("a number of turns above 0 and up to 1000, not `{word}`")
}

fn Line.percent(self, word: Str) -> Share {
  parse_percent(word) else fail @expected("a percentage from 0% to 100%, not `{word}`")
}

fn parse_percent(word: Str) -> Share? {
  Share.of(try units.parse_scaled(try word.strip_suffix("%"), million / 100))
}
