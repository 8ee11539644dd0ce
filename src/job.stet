// Reads a job file. A line at the margin either starts a piece, or is a setting for the pieces
// below it. An indented line describes the piece above it.
import ./block { Block, outside_piece }
import ./item { Item, is_count, is_opening }
import ./keyword { Keyword, Kind, names_where }
import ./line { Line, Mistake }
import ./settings { Settings, is_bar, is_neutral, is_waste }
import ./split
import ./units { Unit }

pub data Job { unit: Unit, items: List<Item> }

pub fn parse(text: Str) -> Job { from_blocks(block.group(split.into_lines(text))) }

fn from_blocks(written: [Block]) -> Job {
  // Each piece is in the job once, in order, with the settings that it was given.
  claim if succeeds { result.items.size == count_pieces(written) }
  claim if succeeds {
    every at, block in written {
      if block.is_piece() {
        result.items.get(count_pieces(written[..at])) is some(item)
          and is_as_given(item, block, written[..at], result.unit)
      }
    }
  }

  claim if succeeds { is_unit(result.unit, last_setting(written, :units)) }

  var unit = Unit.millimetre, settings = Settings {}, items = List<Item>()

  // A setting that reaches no piece was probably meant for the piece above it, so it's a mistake.
  // Those above the first piece are the job's defaults, which every piece may replace.
  var unused = List<Line>()

  for index, block in written {
    // The unit and the settings are always the last ones that were written.
    invariant is_unit(unit, last_setting(written[..index], :units))
    invariant is_bar(settings.bar, last_setting(written[..index], :bar), unit)
    invariant is_neutral(settings.neutral, last_setting(written[..index], :neutral))
    invariant is_waste(settings.waste, last_setting(written[..index], :waste), unit)
    invariant items.size == count_pieces(written[..index])

    // Each piece so far is in its place, as it was given.
    invariant every at in 0..index {
      if written[at].is_piece() {
        items.get(count_pieces(written[..at])) is some(item)
          and is_as_given(item, written[at], written[..at], unit)
      }
    }

    head = block.head
    if Kind.from_word(head.word) is some(kind) {
      if items.is_empty() { unused.clear() }
      unused.retain(setting => block.lines.any(own => own.keyword == setting.keyword))
      items.push(Item.read(block, kind, unit, settings))
      continue
    }

    if head.keyword == :units {
      if index > 0 { fail head.mistake("`units` has to come first") }
      unit = head.unit()
    } else if head.keyword is some(known) and known.is_setting {
      settings.apply(head, unit)
      if unused.first_where(setting => setting.keyword == head.keyword) is some(replaced) {
        fail unused_setting(replaced)
      }

      unused.push(head)
    } else {
      fail misplaced(head)
    }

    if block.lines.first() is some(stray) { fail outside_piece(stray) }
  }

  if unused.first() is some(setting) { fail unused_setting(setting) }
  if items.is_empty() {
    fail Mistake { line_number: 1, message: "the job has no pieces" }
  }

  Job { unit, items }
}

fn unused_setting(setting: Line) -> Mistake {
  setting.mistake("no piece below uses this `{setting.word}`; indent it if it's for the one above")
}

fn misplaced(head: Line) -> Mistake {
  if head.keyword is not none {
    return head.mistake("`{head.word}` has to be indented under its piece")
  }

  settings = names_where(keyword => keyword.is_setting)
  kinds = Kind.all.map(kind => kind.word).join(", ")
  head.mistake("`{head.word}` isn't a setting ({settings}) or a piece ({kinds})")
}

// Whether the piece in `block` has its own bar, neutral axis and waste, or else the last ones above
// it.
spec fn is_as_given(item: Item, block: Block, above: [Block], unit: Unit) -> Bool {
  item.line_number == block.head.number
    and is_bar(item.piece.bar, block.own_line(:bar) else last_setting(above, :bar), unit)
    and is_neutral(item.piece.neutral, block.own_line(:neutral) else last_setting(above, :neutral))
    and is_waste(item.piece.waste, block.own_line(:waste) else last_setting(above, :waste), unit)
    and is_count(item.count, block.own_line(:count))
    and is_opening(item.opening, block.lines, unit)
}

// The last line at the margin that has this keyword.
spec fn last_setting(above: [Block], keyword: Keyword) -> Line? {
  nearest = above.last() else return none
  if nearest.head.keyword == keyword {
    nearest.head
  } else {
    last_setting(above[..above.size - 1], keyword)
  }
}

// Whether the unit is the one that a line gives, or the default if there's no line.
spec fn is_unit(unit: Unit, given: Line?) -> Bool {
  if given is some(written) { written.values == [unit.symbol] } else { unit is :millimetre }
}

spec fn count_pieces(written: [Block]) -> Int { written.count(block => block.is_piece()) }
