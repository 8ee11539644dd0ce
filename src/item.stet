// Builds one piece of a job from its block of lines.
import ./bar { Bar, Taper }
import ./block { Block }
import ./collar { Collar }
import ./fit { Opening }
import ./keyword { Keyword, Kind, names_where }
import ./line { Count, Line }
import ./piece { Piece, Plan, Shape }
import ./scroll { Scroll, Spiral }
import ./settings { Settings, is_bar, is_neutral, is_waste }
import ./units { Length, Unit, Units }

pub data Item { line_number: Int, name: Text, count: Count, piece: Piece, opening: Opening }

pub fn Item.plan(self, units: Units) -> Plan { fit.plan(@piece, @opening, units) }

pub fn Item.read(block: Block, kind: Kind, unit: Unit, inherited: Settings) -> Item {
  claim if succeeds {
    result.line_number == block.head.number and is_count(result.count, block.own_line(:count))
  }

  claim if succeeds { is_opening(result.opening, block.lines, unit) }

  claim if succeeds {
    if block.own_line(:bar) is some(own) {
      is_bar(result.piece.bar, own, unit)
    } else {
      inherited.bar == result.piece.bar
    }
  }

  claim if succeeds {
    if block.own_line(:neutral) is some(own) {
      is_neutral(result.piece.neutral, own)
    } else {
      inherited.neutral == result.piece.neutral
    }
  }

  claim if succeeds {
    if block.own_line(:waste) is some(own) {
      is_waste(result.piece.waste, own, unit)
    } else {
      inherited.waste == result.piece.waste
    }
  }

  check_name(block.head, kind, unit)
  if block.lines.first_where(each_line => not kind.takes(each_line.keyword)) is some(stray) {
    known = names_where(keyword => kind.takes(keyword))
    fail stray.mistake("this {kind.word} can't have `{stray.word}`, only {known}")
  }

  var settings = inherited
  for keyword in Keyword.all {
    if keyword.is_setting and block.optional(keyword) is some(setting) {
      settings.apply(setting, unit)
    }
  }

  bar = settings.bar else fail block.missing(:bar)
  (first_taper, second_taper) = read_tapers(block, kind, unit, bar)
  Item {
    line_number: block.head.number,
    name: ([block.head.word] + block.head.values).join(" "),
    count: if block.optional(:count) is some(count) { count.count() } else { 1 },
    piece: Piece {
      bar: bar,
      shape: read_shape(block, kind, unit),
      first_taper,
      second_taper,
      neutral: settings.neutral,
      waste: settings.waste,
    },
    opening: read_opening(block, unit),
  }
}

// Fails if the name ends with a line that this kind of piece could have, since that would be lost.
fn check_name(head: Line, kind: Kind, unit: Unit) {
  // No line has a keyword among its values, so only the last keyword can start one.
  start = head.values.find_last_where(word => kind.takes(Keyword.from_name(word))) else return
  ending = head.values[start..]
  if Line.new(head.number, is_indented: true, words: ending).is_well_formed(unit) {
    fail head.mistake(
      "the words `{ending.join(" ")}` need their own line, indented under the piece"
    )
  }
}

fn read_shape(block: Block, kind: Kind, unit: Unit) -> Shape {
  match kind {
    :scroll => {
      spiral = block.optional(:spiral) else fail block.missing(:spiral)
      :scroll(Scroll {
        spiral: spiral.spiral(unit),
        straight: length_or_zero(block, :straight, unit),
      })
    }
    :c_scroll | :s_scroll => {
      spirals = block.up_to(2, :spiral).map(written => written.spiral(unit))
      spiral = spirals.first() else fail block.missing(:spiral)
      far = spirals.get(1) else Spiral { ..spiral, written_turns: none }
      :scroll(Scroll {
        spiral,
        straight: length_or_zero(block, :straight, unit),
        far_end: if kind is :c_scroll { :c_spiral(far) } else { :s_spiral(far) },
      })
    }
    :collar => {
      around = block.optional(:around) else fail block.missing(:around)
      :collar(Collar { bundle: around.bundle(unit), gap: length_or_zero(block, :gap, unit) })
    }
  }
}

fn read_opening(block: Block, unit: Unit) -> Opening {
  claim if succeeds { is_opening(result, block.lines, unit) }

  var opening = Opening {}
  for own in block.lines {
    if own.keyword != :fit { continue }
    given = own.fit(unit)
    edit size = match given.side {
      :length => opening.length
      :height => opening.height
    }

    if size is not none {
      fail own.mistake("this {block.head.word} has too many `fit {given.side.name}` lines")
    }

    if given.side is :length and block.optional(:straight) is not none {
      fail own.mistake("`fit length` works out the straight, so it can't go with `straight`")
    }

    size = given.size
  }

  opening
}

fn read_tapers(block: Block, kind: Kind, unit: Unit, bar: Bar) -> (Taper?, Taper?) {
  match block.up_to(2, :taper) {
    [first, second] => (first.taper(unit, bar), second.taper(unit, bar))
    [only] => {
      taper = only.taper(unit, bar)
      (taper, if kind.has_like_ends { taper } else { none })
    }
    else => (none, none)
  }
}

fn length_or_zero(block: Block, keyword: Keyword, unit: Unit) -> Length {
  if block.optional(keyword) is some(found) { found.only_length(unit) } else { 0 }
}

// Whether the opening has the side that each `fit` line gives.
pub spec fn is_opening(opening: Opening, lines: [Line], unit: Unit) -> Bool {
  every own in lines {
    if own.keyword == :fit {
      own.fit(unit) returns given and match given.side {
        :length => opening.length == given.size
        :height => opening.height == given.size
      }
    }
  }
}

pub spec fn is_count(count: Count, given: Line?) -> Bool {
  if given is some(written) { written.count() returns value and count == value } else { count == 1 }
}
