// Words the notes that go under a piece in the cut list.
import ./bar { Taper }
import ./blank { has_stock_for_tapers }
import ./drawing { Extent }
import ./fit { Opening }
import ./row { Row }
import ./scroll { Scroll }
import ./units { Length, Unit, Units }

pub fn notes_for(row: Row, units: Units) -> List<Text> {
  // The taper notes come first, and a scroll's size comes last.
  spec tapers = taper_notes(row, units)
  claim result.size >= tapers.size and result[..tapers.size] == tapers
  claim if row.plan.overall is some(size) { result.last() == overall_note(size, units.shown) }

  var notes = taper_notes(row, units)
  if row.plan.shape is :scroll(fitted) { notes += fit_notes(row.item.opening, fitted, units) }
  if row.plan.overall is some(size) { notes.push(overall_note(size, units.shown)) }
  notes
}

// Tells the smith how much of each end of the blank to draw out.
fn taper_notes(row: Row, units: Units) -> List<Text> {
  // Each taper has a note, with the stock for that end.
  claim if row.plan.forging.first_taper is some(taper) {
    has_note_for_end(result, "first end", taper, row.plan.blank.first_stock, units)
  }

  claim if row.plan.forging.second_taper is some(taper)
      and has_stock_for_tapers(row.plan.blank, row.plan.forging) {
    has_note_for_end(result, "second end", taper, row.plan.blank.second_stock, units)
  }

  forging = row.plan.forging
  blank = row.plan.blank
  if forging.first_taper is some(taper) and forging.second_taper == taper {
    return [taper_note("each end", taper, blank.first_stock, units)]
  }

  var notes = List<Text>()
  if forging.first_taper is some(taper) {
    notes.push(taper_note("first end", taper, blank.first_stock, units))
  }

  if forging.second_taper is some(taper) {
    notes.push(taper_note("second end", taper, blank.second_stock, units))
  }

  notes
}

fn taper_note(end: Str, taper: Taper, stock: Length, units: Units) -> Text {
  length = units.show_given(taper.length)
  tip = "{units.show_given(taper.tip_width)}x{units.show_given(taper.tip_thickness)}"
  "{end}: draw {units.shown.show_rounded(stock)} out to {length}, ending at {tip}"
}

// Gives what was worked out, as lines that can be pasted into the job. So they stay in its unit,
// and a comment gives their lengths in the other.
fn fit_notes(opening: Opening, fitted: Scroll, units: Units) -> List<Text> {
  var notes = List<Text>()
  if opening.height is not none {
    for spiral in fitted.spirals() {
      // A spiral that had no line of its own gets none here.
      turns = spiral.written_turns else continue
      radii = "from {units.job.show(spiral.eye)} to {units.job.show(spiral.outer)}"
      converted =
        "from {units.shown.show_finely(spiral.eye)} to {units.shown.show_finely(spiral.outer)}"
      notes.push(
        with_comment("spiral {spiral.growth.word} {radii} turns {turns}", converted, units)
      )
    }
  }

  if opening.length is not none {
    converted = units.shown.show_finely(fitted.straight)
    notes.push(with_comment("straight {units.job.show(fitted.straight)}", converted, units))
  }

  notes
}

fn with_comment(job_line: Str, converted: Str, units: Units) -> Text {
  if units.shown == units.job { job_line } else { "{job_line}  # {converted} {units.shown.symbol}" }
}

fn overall_note(size: Extent, shown: Unit) -> Text {
  "overall {shown.show_rounded_up(size.length)}x{shown.show_rounded_up(size.height)}"
}

// Whether the notes give this taper and stock, either for this end or for both.
spec fn has_note_for_end(
  notes: [Text],
  end: Str,
  taper: Taper,
  stock: Length,
  units: Units,
) -> Bool {
  notes.has(taper_note(end, taper, stock, units))
    or notes.has(taper_note("each end", taper, stock, units))
}
