// Reads a job file. A line at the margin either starts a piece, or is a setting for the pieces
// below it. An indented line describes the piece above it.
import ./axis { Neutral }
import ./bar { Bar, Taper }
import ./blank { Waste }
import ./collar { Collar }
import ./fit { Opening }
import ./keyword { Keyword, Kind, names_where }
import ./line { Count, Line, Mistake }
import ./piece { Piece, Plan, Shape }
import ./scroll { Scroll }
import ./split
import ./units { Unit }

pub data Job { unit: Unit, items: List<Item> }

// `written_turns` has each spiral line's turns, spelled as the smith spelled them.
pub data Item {
  line_number: Int,
  name: Text,
  count: Count,
  piece: Piece,
  opening: Opening,
  written_turns: List<Text>,
}

pub fn Item.plan(self, unit: Unit, shown: Unit) -> Plan { fit.plan(@piece, @opening, unit, shown) }

data Settings { bar: Bar? = none, neutral: Neutral = axis.mid_thickness, waste: Waste = Waste {} }

// A line at the margin, and the indented lines below it.
data Block { head: Line, lines: List<Line> = [] }

spec fn Block.is_piece(self) -> Bool { Kind.all.any(kind => kind.word == @head.word) }

spec fn Block.own_line(self, keyword: Keyword) -> Line? {
  @lines.first_where(own => own.keyword == keyword)
}

// The last line at the margin that has this keyword.
spec fn last_setting(above: [Block], keyword: Keyword) -> Line? {
  nearest = above.last() else return none
  if nearest.head.keyword == keyword {
    nearest.head
  } else {
    last_setting(above[..above.size - 1], keyword)
  }
}

// Whether the piece in `block` has its own bar, neutral axis and waste, or else the last ones above
// it.
spec fn is_as_given(item: Item, block: Block, above: [Block], unit: Unit) -> Bool {
  item.line_number == block.head.number
    and is_bar(item.piece.bar, block.own_line(:bar) else last_setting(above, :bar), unit)
    and is_neutral(item.piece.neutral, block.own_line(:neutral) else last_setting(above, :neutral))
    and is_waste(item.piece.waste, block.own_line(:waste) else last_setting(above, :waste), unit)
    and is_count(item.count, block.own_line(:count))
    and is_opening(item.opening, block.lines, unit)
}

// Whether the opening has the side that each `fit` line gives.
spec fn is_opening(opening: Opening, lines: [Line], unit: Unit) -> Bool {
  every own in lines {
    if own.keyword == :fit {
      own.fit(unit) returns given
        and (given.length is none or given.length == opening.length)
        and (given.height is none or given.height == opening.height)
    }
  }
}

// Each of these says that a value is what a line gives, or is the default if there's no line.
spec fn is_unit(unit: Unit, given: Line?) -> Bool {
  if given is some(written) { written.values == [unit.symbol] } else { unit is :millimetre }
}

spec fn is_bar(stock: Bar?, given: Line?, unit: Unit) -> Bool {
  if given is some(written) {
    written.bar(unit) returns value and stock == value
  } else {
    stock is none
  }
}

spec fn is_neutral(neutral: Neutral, given: Line?) -> Bool {
  if given is some(written) {
    written.neutral() returns value and neutral == value
  } else {
    2 * neutral == units.million
  }
}

spec fn is_waste(waste: Waste, given: Line?, unit: Unit) -> Bool {
  if given is some(written) {
    written.waste(unit) returns value and waste == value
  } else {
    waste.share == 0 and waste.length == 0
  }
}

spec fn is_count(count: Count, given: Line?) -> Bool {
  if given is some(written) { written.count() returns value and count == value } else { count == 1 }
}

spec fn count_pieces(written: [Block]) -> Int { written.count(block => block.is_piece()) }

pub fn parse(text: Str) -> Job { from_blocks(blocks(split.into_lines(text))) }

fn from_blocks(written: [Block]) -> Job {
  // Each piece is in the job once, in order, with the settings that it was given.
  claim if succeeds { result.items.size == count_pieces(written) }
  claim if succeeds {
    every at, block in written {
      if block.is_piece() {
        result.items.get(count_pieces(written[..at])) is some(item)
          and is_as_given(item, block, written[..at], result.unit)
      }
    }
  }

  claim if succeeds { is_unit(result.unit, last_setting(written, :units)) }

  var unit = Unit.millimetre, settings = Settings {}, items = List<Item>()

  // A setting that reaches no piece was probably meant for the piece above it, so it's a mistake.
  // Those above the first piece are the job's defaults, which every piece may replace.
  var unused = List<Line>()

  for index, block in written {
    // The unit and the settings are always the last ones that were written.
    invariant is_unit(unit, last_setting(written[..index], :units))
    invariant is_bar(settings.bar, last_setting(written[..index], :bar), unit)
    invariant is_neutral(settings.neutral, last_setting(written[..index], :neutral))
    invariant is_waste(settings.waste, last_setting(written[..index], :waste), unit)
    invariant items.size == count_pieces(written[..index])

    // Each piece so far is in its place, as it was given.
    invariant every at in 0..index {
      if written[at].is_piece() {
        items.get(count_pieces(written[..at])) is some(item)
          and is_as_given(item, written[at], written[..at], unit)
      }
    }

    head = block.head
    if Kind.from_word(head.word) is some(kind) {
      if items.is_empty() { unused.clear() }
      unused.retain(setting => block.lines.any(own => own.keyword == setting.keyword))
      items.push(block.item(kind, unit, settings))
      continue
    }

    if head.keyword == :units {
      if index > 0 { fail head.mistake("`units` has to come first") }
      unit = head.unit()
    } else if head.keyword is some(known) and known.is_setting {
      settings.apply(head, unit)
      if unused.first_where(setting => setting.keyword == head.keyword) is some(replaced) {
        fail unused_setting(replaced)
      }

      unused.push(head)
    } else {
      fail misplaced(head)
    }

    if block.lines.first() is some(stray) { fail outside_piece(stray) }
  }

  if unused.first() is some(setting) { fail unused_setting(setting) }
  if items.is_empty() {
    fail Mistake { line_number: 1, message: "the job has no pieces" }
  }

  Job { unit, items }
}

fn blocks(lines: [Line]) -> List<Block> {
  // No line is lost or moved, and an indented one belongs to the nearest line at the margin above
  // it.
  claim fails == (lines.first() is some(first) and first.is_indented)
  claim if succeeds {
    result.flat_map(block => [block.head] + block.lines) == lines
  }

  claim if succeeds {
    every block in result {
      not block.head.is_indented and block.lines.all(own => own.is_indented)
    }
  }

  var found = List<Block>()
  for index, next in lines {
    invariant found.is_empty() == (index == 0)
    invariant found.flat_map(block => [block.head] + block.lines) == lines[..index]

    if next.is_indented {
      edit block = found.last() else fail outside_piece(next)
      block.lines.push(next)
    } else {
      found.push(Block { head: next })
    }
  }

  found
}

fn outside_piece(stray: Line) -> Mistake {
  stray.mistake("this line is indented, but isn't under a piece")
}

fn unused_setting(setting: Line) -> Mistake {
  setting.mistake("no piece below uses this `{setting.word}`; indent it if it's for the one above")
}

fn misplaced(head: Line) -> Mistake {
  if head.keyword is not none {
    return head.mistake("`{head.word}` has to be indented under its piece")
  }

  settings = names_where(keyword => keyword.is_setting)
  kinds = Kind.all.map(kind => kind.word).join(", ")
  head.mistake("`{head.word}` isn't a setting ({settings}) or a piece ({kinds})")
}

fn Settings.apply(edit self, setting: Line, unit: Unit) {
  match setting.keyword {
    some(:bar) => @bar = setting.bar(unit)
    some(:neutral) => @neutral = setting.neutral()
    some(:waste) => @waste = setting.waste(unit)
    some(:units | :spiral | :straight | :fit | :around | :gap | :count | :taper) | none =>
      panic("the line is a setting that a piece may have")
  }
}

fn Block.item(self, kind: Kind, unit: Unit, inherited: Settings) -> Item {
  claim if succeeds {
    result.line_number == @head.number and is_count(result.count, @own_line(:count))
  }

  claim if succeeds { is_opening(result.opening, @lines, unit) }

  claim if succeeds {
    if @own_line(:bar) is some(own) {
      is_bar(result.piece.bar, own, unit)
    } else {
      inherited.bar == result.piece.bar
    }
  }

  claim if succeeds {
    if @own_line(:neutral) is some(own) {
      is_neutral(result.piece.neutral, own)
    } else {
      inherited.neutral == result.piece.neutral
    }
  }

  claim if succeeds {
    if @own_line(:waste) is some(own) {
      is_waste(result.piece.waste, own, unit)
    } else {
      inherited.waste == result.piece.waste
    }
  }

  check_name(@head, kind, unit)
  if @lines.first_where(each_line => not kind.takes(each_line.keyword)) is some(stray) {
    known = names_where(keyword => kind.takes(keyword))
    fail stray.mistake("this {kind.word} can't have `{stray.word}`, only {known}")
  }

  var settings = inherited
  for keyword in Keyword.all {
    if keyword.is_setting and @optional(keyword) is some(setting) { settings.apply(setting, unit) }
  }

  stock = settings.bar else fail @missing(:bar)
  (first_taper, second_taper) = @tapers(kind, unit, stock)
  Item {
    line_number: @head.number,
    name: ([@head.word] + @head.values).join(" "),
    count: if @optional(:count) is some(count) { count.count() } else { 1 },
    piece: Piece {
      bar: stock,
      shape: @shape(kind, unit),
      first_taper,
      second_taper,
      neutral: settings.neutral,
      waste: settings.waste,
    },
    opening: @opening(unit),
    written_turns: @written_turns(),
  }
}

// Fails if the name ends with a line that this kind of piece could have, since that would be lost.
fn check_name(head: Line, kind: Kind, unit: Unit) {
  // No line has a keyword among its values, so only the last keyword can start one.
  start = head.values.find_last_where(word => kind.takes(Keyword.from_name(word))) else return
  ending = head.values[start..]
  if Line.new(head.number, is_indented: true, words: ending).is_well_formed(unit) {
    fail head.mistake(
      "the words `{ending.join(" ")}` need their own line, indented under the piece"
    )
  }
}

fn Block.shape(self, kind: Kind, unit: Unit) -> Shape {
  match kind {
    :scroll => {
      spiral = @optional(:spiral) else fail @missing(:spiral)
      :scroll(Scroll { spiral: spiral.spiral(unit), straight: @length_or_zero(:straight, unit) })
    }
    :c_scroll | :s_scroll => {
      spirals = @up_to(2, :spiral).map(written => written.spiral(unit))
      spiral = spirals.first() else fail @missing(:spiral)
      far = spirals.get(1) else spiral
      :scroll(Scroll {
        spiral,
        straight: @length_or_zero(:straight, unit),
        far_end: if kind is :c_scroll { :c_spiral(far) } else { :s_spiral(far) },
      })
    }
    :collar => {
      around = @optional(:around) else fail @missing(:around)
      :collar(Collar { bundle: around.bundle(unit), gap: @length_or_zero(:gap, unit) })
    }
  }
}

fn Block.opening(self, unit: Unit) -> Opening {
  claim if succeeds { is_opening(result, @lines, unit) }

  var opening = Opening {}
  for own in @lines {
    if own.keyword != :fit { continue }
    given = own.fit(unit)
    if (given.length is not none and opening.length is not none)
        or (given.height is not none and opening.height is not none) {
      fail own.mistake("this {@head.word} has too many `fit {own.values[0]}` lines")
    }

    if given.length is not none and @optional(:straight) is not none {
      fail own.mistake("`fit length` works out the straight, so it can't go with `straight`")
    }

    opening = Opening {
      length: given.length else opening.length,
      height: given.height else opening.height,
    }
  }

  opening
}

// Returns the last word of each `spiral` line.
fn Block.written_turns(self) -> List<Text> {
  @up_to(2, :spiral).map(own => own.values.last() else panic("the spiral has been read"))
}

fn Block.tapers(self, kind: Kind, unit: Unit, stock: Bar) -> (Taper?, Taper?) {
  match @up_to(2, :taper) {
    [first, second] => (first.taper(unit, stock), second.taper(unit, stock))
    [only] => {
      taper = only.taper(unit, stock)
      (taper, if kind.has_like_ends { taper } else { none })
    }
    else => (none, none)
  }
}

fn Block.length_or_zero(self, keyword: Keyword, unit: Unit) -> units.Length {
  if @optional(keyword) is some(found) { found.only_length(unit) } else { 0 }
}

fn Block.optional(self, keyword: Keyword) -> Line? {
  claim fails == (@lines.count(own => own.keyword == keyword) > 1)
  claim if succeeds { result == @own_line(keyword) }

  @up_to(1, keyword).pop()
}

fn Block.up_to(self, most: Size, keyword: Keyword) -> List<Line> {
  found = @lines.filter(each_line => each_line.keyword == keyword)
  if found.get(most) is some(extra) {
    fail extra.mistake("this {@head.word} has too many `{keyword.name}` lines")
  }

  found
}

fn Block.missing(self, keyword: Keyword) -> Mistake {
  @head.mistake("this {@head.word} has no `{keyword.name}` line")
}
