// Bars and tapers, and how much of a bar a taper is drawn from.
import ./units { Length, PositiveLength }

// A square bar is a rectangular one with equal sides.
pub type Outline = rectangular | round

// Thickness is measured in the plane of the bend, and width across it.
pub data Bar { outline: Outline, width: PositiveLength, thickness: PositiveLength }

// Over its length, which is measured along the straight bar, a taper's width and thickness change
// evenly from the bar's to the tip's. It keeps the bar's outline, so its area is always the same
// multiple of width times thickness (1, or pi/4 if it's round). That multiple cancels, and volumes
// here leave it out.
pub data Taper { length: PositiveLength, tip_width: Length, tip_thickness: Length }

// Volumes are in sixths of a cubic nanometre, in which a taper's is a whole number.
pub spec fn Bar.volume(self, length: Int) -> Int { 6 * @width * @thickness * length }

// This is the prismatoid formula: length * (base + 4 * middle + tip) / 6.
pub spec fn Bar.taper_volume(self, taper: Taper) -> Int {
  base = @width * @thickness
  four_middles = (@width + taper.tip_width) * (@thickness + taper.tip_thickness)
  tip = taper.tip_width * taper.tip_thickness
  taper.length * (base + four_middles + tip)
}

// Returns the length of bar that's drawn out to make the taper, rounded up to a nanometre. Returns
// none if the taper doesn't thin the bar: if its tip is thicker, or is spread so wide that the
// metal wouldn't lengthen.
pub fn Bar.stock_for(self, taper: Taper) -> Length? {
  claim (result is not none)
    == (taper.tip_thickness <= @thickness and @taper_volume(taper) <= @volume(taper.length - 1))
  claim if result is some(stock) { @volume(stock - 1) < @taper_volume(taper) <= @volume(stock) }

  // A tapered end takes less stock than its finished length, but no less than a third of it, which
  // is what a point takes.
  claim if result is some(stock) { stock < taper.length <= 3 * stock }

  if taper.tip_thickness > @thickness { return none }
  width = i128(@width)
  tip_width = i128(taper.tip_width)
  mean_area = @thickness * (2 * width + tip_width) + taper.tip_thickness * (width + 2 * tip_width)
  bar_area = 6 * width * @thickness
  stock = (mean_area * taper.length + bar_area - 1) / bar_area
  if stock >= taper.length { return none }
  Int(stock)
}
