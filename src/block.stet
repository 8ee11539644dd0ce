// Groups a job's lines into blocks, and finds the lines that a block has.
import ./keyword { Keyword, Kind }
import ./line { Line, Mistake }

// A line at the margin, and the indented lines below it.
pub data Block { head: Line, lines: List<Line> = [] }

pub fn group(lines: [Line]) -> List<Block> {
  // No line is lost or moved, and an indented one belongs to the nearest line at the margin above
  // it.
  claim fails == (lines.first() is some(first) and first.is_indented)
  claim if succeeds {
    result.flat_map(block => [block.head] + block.lines) == lines
  }

  claim if succeeds {
    every block in result {
      not block.head.is_indented and block.lines.all(own => own.is_indented)
    }
  }

  var found = List<Block>()
  for index, next in lines {
    invariant found.is_empty() == (index == 0)
    invariant found.flat_map(block => [block.head] + block.lines) == lines[..index]

    if next.is_indented {
      edit block = found.last() else fail outside_piece(next)
      block.lines.push(next)
    } else {
      found.push(Block { head: next })
    }
  }

  found
}

pub fn outside_piece(stray: Line) -> Mistake {
  stray.mistake("this line is indented, but isn't under a piece")
}

pub fn Block.optional(self, keyword: Keyword) -> Line? {
  claim fails == (@lines.count(own => own.keyword == keyword) > 1)
  claim if succeeds { result == @own_line(keyword) }

  @up_to(1, keyword).pop()
}

pub fn Block.up_to(self, most: Size, keyword: Keyword) -> List<Line> {
  found = @lines.filter(each_line => each_line.keyword == keyword)
  if found.get(most) is some(extra) {
    fail extra.mistake("this {@head.word} has too many `{keyword.name}` lines")
  }

  found
}

pub fn Block.missing(self, keyword: Keyword) -> Mistake {
  @head.mistake("this {@head.word} has no `{keyword.name}` line")
}

pub spec fn Block.is_piece(self) -> Bool { Kind.all.any(kind => kind.word == @head.word) }

pub spec fn Block.own_line(self, keyword: Keyword) -> Line? {
  @lines.first_where(own => own.keyword == keyword)
}
