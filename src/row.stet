// Plans every piece of a job, or gives the reasons why some can't be made.
import ./item { Item }
import ./piece { Plan }
import ./units { Units }

pub data Row { item: Item, plan: Plan }

// A message for each piece that can't be made.
pub data Refused { messages: List<Text> }

// A list with a piece left out could be taken for the whole job, so one refusal stops it all.
pub fn plan_all(items: [Item], units: Units) -> List<Row> {
  claim if succeeds { result.map(row => row.item) == items }
  claim if succeeds {
    every row in result { row.plan == row.item.plan(units) }
  }

  // The list is refused just if some piece is, with a message for each such piece.
  claim fails == (count_refused(items, units) > 0)
  claim if fails Refused { messages } { messages.size == count_refused(items, units) }

  var rows = List<Row>(), messages = List<Text>()
  for index, item in items {
    // Until a piece is refused, each one so far has its row.
    invariant if messages.is_empty() { rows.map(row => row.item) == items[..index] }
    invariant every row in rows { row.item.plan(units) returns plan and plan == row.plan }

    invariant messages.size == count_refused(items[..index], units)

    plan = item.plan(units) catch refusal {
      reason = refusal.reason(units.job, is_straight_fitted: item.opening.length is not none)
      messages.push("line {item.line_number}: {item.name} can't be made: {reason}")
      continue
    }

    rows.push(Row { item, plan })
  }

  if not messages.is_empty() { fail Refused { messages } }
  rows
}

pub spec fn count_refused(items: [Item], units: Units) -> Int {
  items.count(item => not item.plan(units) succeeds)
}
