// Fits generated scrolls, and checks each against a slow model that's written from the rules. The
// model writes out whole jobs with no `fit`, and uses the program only to size and plan those.
import ./cut_list
import ./drawing { Extent }
import ./job
import ./refusal { Refusal }
import ./row { Refused }
import ./scroll { Growth }
import ./units { Unit, Units }

// Lengths here are in marks, but a pattern's radii are in whole units.
type Eye = Int where 1 <= it <= 20
type Widening = Int where 10 <= it <= 80
type Quarters = Int where 1 <= it <= 8
type Thickness = Int where 5 <= it <= 60
type TaperLength = Int where 100 <= it <= 2000
type Straight = Int where 0 <= it <= 2000
type Spare = Int where 0 <= it <= 3000
type Height = Int where 300 <= it <= 1500

data Coil { growth: Growth, eye: Eye, widening: Widening, quarters: Quarters }

type Kind = scroll | c(Coil?) | s(Coil?)
type Sides = length | height(Straight) | both

data Sample {
  unit: Unit,
  shown: Unit,
  kind: Kind,
  coil: Coil,
  thickness: Thickness,
  tapers: [TaperLength?; 2],
  sides: Sides,
  height: Height,
  spare: Spare,
}

fn Sample.units(self) -> Units { Units { job: @unit, shown: @shown } }

fn Sample.marks_per_unit(self) -> Int {
  if @unit is :millimetre { 10 } else { 32 }
}

fn Sample.text(self, marks: Int) -> Text { "{marks}/{@marks_per_unit()}" }
fn Sample.nanometres(self, marks: Int) -> Int { marks * @unit.size / @marks_per_unit() }
fn Sample.length(self) -> Int { @height / 2 + @spare }

fn Sample.coils(self) -> List<Coil> {
  if @kind is :c(some(far)) | :s(some(far)) { [@coil, far] } else { [@coil] }
}

fn Sample.job(self, lines: [Text]) -> job.Job {
  word = match @kind {
    :scroll => "scroll"
    :c(_) => "c-scroll"
    :s(_) => "s-scroll"
  }

  var text = "units {@unit.symbol}\nbar round {@text(@thickness)}\n{word}\n"
  text.add("  count 3\n  neutral 0.4\n  waste 5% + 1\n")
  for taper in @tapers {
    if taper is some(length) { text.add("  taper {@text(length)} to {@text(2)}\n") }
  }

  job.parse(text + lines.map(written => "  {written}\n").join(""))
}

// The spirals are as they're written if there's no radius.
fn Sample.spiral_lines(self, radius: Int?) -> List<Text> {
  @coils().map(coil => {
    (eye, outer) = (@radius_text(coil.eye, radius), @radius_text(coil.eye + coil.widening, radius))
    "spiral {coil.growth.word} from {eye} to {outer} turns {coil.quarters}/4"
  })
}

fn Sample.radius_text(self, written: Int, radius: Int?) -> Text {
  marks = radius else return "{written}"
  @unit.show(@nanometres(@scaled_radius(written, marks)))
}

fn Sample.scaled_radius(self, written: Int, radius: Int) -> Int {
  nearest = (F64(written * radius) / F64(@coil.eye + @coil.widening)).round()
  max(nearest.to_int() else panic("it's small"), 1)
}

// Writes a number of the job's marks in the other unit, to the nearest 0.001 in or 0.01 mm.
fn Sample.converted(self, marks: Int) -> Text {
  match @unit {
    :millimetre => "{(F64(marks * 1000) / 254.0).round() / 1000.0}"
    :inch => "{(F64(marks * 2540) / 32.0).round() / 100.0}"
  }
}

fn Sample.note(self, job_line: Str, converted: Str) -> Text {
  if @shown == @unit { job_line } else { "{job_line}  # {converted} {@shown.symbol}" }
}

fn Sample.spiral_notes(self, radius: Int) -> List<Text> {
  var notes = List<Text>()
  for index, job_line in @spiral_lines(radius) {
    coil = @coils()[index]
    eye = @converted(@scaled_radius(coil.eye, radius))
    outer = @converted(@scaled_radius(coil.eye + coil.widening, radius))
    notes.push(@note(job_line, "from {eye} to {outer}"))
  }

  notes
}

fn Sample.fitted_job(self) -> job.Job {
  (length, height) = ("fit length {@text(@length())}", "fit height {@text(@height)}")
  @job(
    @spiral_lines(none) + match @sides {
      :length => [length]
      :height(straight) => [height, "straight {@text(straight)}"]
      :both => [height, length]
    }
  )
}

fn Sample.plain_job(self, radius: Int?, straight: Int) -> job.Job {
  @job(@spiral_lines(radius) + ["straight {@text(straight)}"])
}

fn Sample.size(self, radius: Int?, straight: Int) -> Extent {
  piece = @plain_job(radius, straight).items[0].piece
  :scroll(coil) = piece.shape else panic("it's a scroll")
  piece.size_as(coil)
}

// Builds up the answer a bit at a time.
fn last_that_fits<E>(fits: fn(Int) -> Bool fails E) -> Int {
  var marks = 0
  for bit in reverse 0..14 {
    if fits(marks + (1 << bit)) { marks += 1 << bit }
  }

  marks
}

fn Sample.straight_for(self, radius: Int?) -> Int {
  if @sides is :height(straight) { return straight }
  last_that_fits(straight => @size(radius, straight).length <= @nanometres(@length()))
}

fn Sample.is_low_enough(self, radius: Int) -> Bool {
  @size(radius, @straight_for(radius)).height <= @nanometres(@height)
}

// Returns the refusal that the program and the model agree on, or none if the scroll is fitted.
fn compare(sample: Sample) -> Refusal? {
  item = sample.fitted_job().items[0]
  plan = item.plan(sample.units()) catch refused {
    expect is_explained(sample, refused)
    check_advice(sample)
    return refused
  }

  :scroll(coil) = plan.shape else panic("it's a scroll")
  radius = if sample.sides is :length { none } else { coil.spiral.outer / sample.nanometres(1) }
  straight = sample.straight_for(radius)
  expect plan.shape == item.plan(Units { job: sample.unit, shown: sample.unit }).shape
  expect plan == sample.plain_job(radius, straight).items[0].plan(sample.units())

  size = plan.overall else panic("it's a scroll")
  expect sample.sides is :height(_) or size.length <= sample.nanometres(sample.length())
  if radius is some(marks) {
    expect size.height <= sample.nanometres(sample.height)
    expect not sample.is_low_enough(marks + 1)
  }

  compare_pasted(sample, radius, straight)
  none
}

// Rounding can let a few neighbouring radii meet the rule, and the program may have found any.
fn is_explained(sample: Sample, refused: Refusal) -> Bool {
  if sample.sides is :length { return refusal_at(sample, none) == refused }
  found = last_that_fits(radius => sample.is_low_enough(radius))
  for offset in 0..100 {
    for radius in [found + offset, found - offset] {
      if radius > 0
          and refusal_at(sample, radius) == refused
          and sample.is_low_enough(radius)
          and not sample.is_low_enough(radius + 1) {
        return true
      }
    }
  }

  false
}

fn refusal_at(sample: Sample, radius: Int?) -> Refusal? {
  straight = sample.straight_for(radius)
  is_too_long = sample.sides is not :height(_)
    and sample.size(radius, straight).length > sample.nanometres(sample.length())
  item = sample.plain_job(radius, straight).items[0]
  _ = item.plan(sample.units()) catch refused {
    return if is_too_long { :too_long_for_opening(refused) } else { refused }
  }

  if is_too_long { :too_long_for_opening(none) } else { none }
}

// Ends that meet get advice that the smith can follow, so only a written straight is to be longer.
fn check_advice(sample: Sample) {
  _ = cut_list.write(sample.fitted_job(), sample.shown) catch Refused { messages } {
    message = messages[0]
    ends_meet = message.contains("its two ends run into each other")
    is_written = sample.sides is :height(_)
    expect message.contains("longer straight") == (ends_meet and is_written)
    expect message.contains("longer opening or smaller spirals") == (ends_meet and not is_written)
    return
  }

  panic("the scroll is refused")
}

// The notes come just before the size. With them in place of `fit`, the list only loses those
// notes.
fn compare_pasted(sample: Sample, radius: Int?, straight: Int) {
  spirals = if radius is some(marks) {
    sample.spiral_notes(marks)
  } else {
    sample.spiral_lines(none)
  }

  straight_line = sample.note(
    "straight {sample.unit.show(sample.nanometres(straight))}",
    sample.converted(straight),
  )
  notes: List<Text> = match sample.sides {
    :length => [straight_line]
    :height(_) => spirals
    :both => spirals + [straight_line]
  }

  pasted = printed(sample.job(spirals + [straight_line]), sample.shown)
  last = pasted.size - 1
  expect printed(sample.fitted_job(), sample.shown) == pasted[..last] + notes + pasted[last..]
}

fn printed(work: job.Job, shown: Unit) -> List<Text> {
  cut_list.write(work, shown).lines().map(text => "{text.trim()}")
}

test "a fitted scroll agrees with the model, and its notes can be pasted back" (sample: Sample) {
  set_time_limit(120s)
  _ = compare(sample)
}

const open_coil = Coil { growth: :logarithmic, eye: 8, widening: 32, quarters: 6 }

const infill = Sample {
  unit: :millimetre,
  shown: :millimetre,
  kind: :c(none),
  coil: open_coil,
  thickness: 60,
  tapers: [700, none],
  sides: :both,
  height: 900,
  spare: 2550,
}

test "each kind of scroll is fitted to each kind of opening, and shown, in each unit" {
  set_time_limit(120s)
  far = Coil { growth: :archimedean, eye: 7, widening: 20, quarters: 5 }
  kind = each(Kind.scroll, :c(none), :c(far), :s(none), :s(far))
  sides = each(Sides.length, :height(1500), :both)
  unit = each(Unit.all)
  shown = each(Unit.all)

  // A pattern in inches is over three times as many marks, so it needs a longer opening.
  coil = Coil { ..open_coil, eye: 3, widening: 12 }
  expect compare(Sample { ..infill, unit, shown, kind, coil, sides, thickness: 20, spare: 3000 })
    is none
}

test "each outcome of fitting is reached" {
  set_time_limit(120s)
  expect compare(Sample { ..infill, spare: 700 }) == :spirals_meet
  expect compare(Sample { ..infill, sides: :length, spare: 600 }) == :spirals_meet
  expect compare(Sample { ..infill, sides: :height(200) }) == :spirals_meet
  expect compare(Sample { ..infill, spare: 0 }) == :too_long_for_opening(:spirals_meet)
  expect compare(Sample { ..infill, kind: :s(none), spare: 0 }) == :too_long_for_opening(none)
  expect compare(Sample { ..infill, height: 300, tapers: [none, none] }) == :coils_meet
  expect compare(Sample { ..infill, tapers: [2000, 2000], height: 300, spare: 900 })
    == :tapers_too_long
}
