// One piece of work: whether it can be made, and from what blank.
import ./axis { Arc, Neutral }
import ./bar { Bar, Taper }
import ./blank { Blank, Forging, Waste }
import ./collar { Collar }
import ./drawing { Extent }
import ./refusal { Refusal }
import ./scroll { Scroll }
import ./units { Length, Unit }

pub type Shape = scroll(Scroll) | collar(Collar)

pub data Piece {
  bar: Bar,
  shape: Shape,
  first_taper: Taper? = none,
  second_taper: Taper? = none,
  neutral: Neutral = axis.mid_thickness,
  waste: Waste = Waste {},
}

// `finished` is the length of the neutral axis. Only a scroll has an `overall` size.
pub data Plan { shape: Shape, forging: Forging, finished: Size, blank: Blank, overall: Extent? }

pub fn Piece.plan(self, unit: Unit) -> Plan {
  // The blank is for this piece's own bar, tapers and waste. It's enough, and hardly more.
  claim if succeeds {
    result.forging.bar == @bar
      and result.forging.first_taper == @first_taper
      and result.forging.second_taper == @second_taper
  }

  claim if succeeds { blank.is_enough(result.blank.cut, result.forging, @waste) }
  claim if succeeds {
    not blank.is_enough(result.blank.cut - unit.cut_step - 5, result.forging, @waste)
  }

  claim if succeeds { result.blank.cut % unit.cut_step == 0 }
  claim if succeeds { blank.has_stock_for_tapers(result.blank, result.forging) }

  // It's measured along its own shape and its own neutral axis, and rounded up to a nanometre.
  spec own_axis = axis.measure(@shape.face(), @bar.thickness, @neutral, @first_taper, @second_taper)
  claim if succeeds { F64(result.forging.plain) == own_axis.plain_length.ceil() }
  claim if succeeds { F64(result.finished) == own_axis.length.ceil() }

  // A scroll's overall size is the one that fitting goes by.
  claim if succeeds { result.shape == @shape }
  claim if succeeds {
    match @shape {
      :scroll(coil) => result.overall == @size_as(coil)
      :collar(_) => result.overall is none
    }
  }

  // No piece is planned until it's known to be clear of itself.
  claim if succeeds {
    match @shape {
      :scroll(_) => any scroll.check_clearance(stretches) returned _ {
        identical(stretches, own_axis.stretches)
      }
      :collar(_) => collar.is_at_most_one_lap(@shape.face())
    }
  }

  @check_tapers_thin()
  measured = axis.measure(@shape.face(), @bar.thickness, @neutral, @first_taper, @second_taper)
  plain =
    measured.plain_length.ceil().to_int(0, units.max_length) else fail Refusal.too_long_to_measure
  finished = measured.length.ceil().to_int(0, 4 * units.max_length)
    else panic("each taper adds less than a kilometre and a half")

  // Without these steps, the claims about the two lengths need the prover's longer search.
  prove F64(plain) == measured.plain_length.ceil()
  prove F64(finished) == measured.length.ceil()

  overall: Extent? = match @shape {
    :scroll(coil) => {
      scroll.check_clearance(measured.stretches)
      coil.overall(measured.stretches)
    }
    :collar(_) => none
  }

  forging = Forging { bar: @bar, plain, first_taper: @first_taper, second_taper: @second_taper }
  Plan {
    shape: @shape,
    forging,
    finished,
    blank: blank.blank_for(forging, @waste, unit.cut_step),
    overall,
  }
}

// Whether two plans are for the very same finished piece.
pub spec fn Plan.is_same_piece(self, other: Plan) -> Bool {
  @shape == other.shape
    and @forging == other.forging
    and @finished == other.finished
    and @overall == other.overall
}

pub proof fn unit_changes_only_the_cut(piece: Piece, one: Unit, other: Unit) {
  claim not (piece.plan(one) fails and piece.plan(other) succeeds)
  claim if piece.plan(one) returns first and piece.plan(other) returns second {
    first.is_same_piece(second)
  }
}

// Returns the size that this piece's bar and tapers would have as a scroll, even one that couldn't
// be made because it collides, is shorter than its tapers, or has a spiral with equal radii.
pub fn Piece.size_as(self, coil: Scroll) -> Extent {
  laid = axis.lay(coil.arcs(), @bar.thickness, @neutral, @first_taper, @second_taper)
  coil.overall(laid.stretches)
}

pub fn Piece.check_tapers_thin(self) {
  check_thins(@bar, @first_taper)
  check_thins(@bar, @second_taper)
}

fn Shape.face(self) -> List<Arc> {
  match self {
    :scroll(coil) => coil.face()
    :collar(wrap) => wrap.face()
  }
}

fn check_thins(bar: Bar, end: Taper?) {
  if end is some(taper) and bar.stock_for(taper) is none { fail Refusal.taper_does_not_thin(taper) }
}
