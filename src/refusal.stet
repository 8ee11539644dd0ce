// Why a piece can't be made.
import ./bar { Taper }
import ./units { Length, Unit }

pub type Refusal =
  | taper_does_not_thin(Taper)
  | taper_too_steep(Taper)
  | tapers_too_long
  | spiral_does_not_open
  | coils_meet
  | coil_meets_straight
  | spirals_meet
  | corner_too_large
  | gap_past_corners(flat: Length)
  | gap_lets_bundle_out
  | too_long_to_measure
  | too_long_for_opening(as_well_as: Refusal?)
  | too_high_for_opening
  | opening_too_large

pub fn Refusal.reason(self, unit: Unit, is_straight_fitted: Bool) -> Text {
  match self {
    :taper_does_not_thin(taper) => {
      "{describe(taper, unit)} doesn't thin the bar, so it can't be drawn out from it"
    }
    :taper_too_steep(taper) => "{describe(taper, unit)} is too short to lose that much thickness"
    :tapers_too_long => "the tapering is longer than the whole piece"
    :spiral_does_not_open => "the spiral's outer radius isn't larger than its radius at the tip"
    :coils_meet =>
      "its coils run into each other; try fewer turns, a larger scroll or a thinner end"
    :coil_meets_straight => "its coil runs into its straight; try a larger scroll or a thinner end"
    :spirals_meet if is_straight_fitted =>
      "its two ends run into each other; try a longer opening or smaller spirals"
    :spirals_meet => "its two ends run into each other; try a longer straight"
    :corner_too_large => "the corner's radius is more than half of the bundle's shorter side"
    :gap_past_corners(flat) => {
      "the gap is wider than the {unit.show(flat)} {unit.symbol} of flat side that it's in"
    }
    :gap_lets_bundle_out => "the gap is as wide as the bundle, so the collar would fall off"
    :too_long_to_measure => "it's more than a kilometre long"
    :too_long_for_opening(none) => "it's too long for its opening, even with no straight"
    :too_long_for_opening(some(other)) => {
      usual = other.reason(unit, is_straight_fitted)
      "{usual}; but it's too long for its opening, even with no straight"
    }
    :too_high_for_opening => "it's too high for its opening, however small its spirals are"
    :opening_too_large => "it would need a radius or a straight of a kilometre to fill its opening"
  }
}

fn describe(taper: Taper, unit: Unit) -> Text {
  tip = "{unit.show(taper.tip_width)}x{unit.show(taper.tip_thickness)}"
  "the taper of {unit.show(taper.length)} {unit.symbol} to {tip}"
}
