// How long to cut a blank. All of this is exact, and rounds only upward.
import ./bar { Bar, Taper }
import ./units { Length, PositiveLength, million }

pub type Share = Int where 0 <= it <= million

// What the smith adds to each blank: a share of the finished piece's metal, and a length of bar.
pub data Waste { share: Share = 0, length: Length = 0 }

// A finished piece, straightened out along its neutral axis. `plain` is the part with no taper.
pub data Forging { bar: Bar, plain: Length, first_taper: Taper?, second_taper: Taper? }
  where can_draw(bar, first_taper), can_draw(bar, second_taper)

// The stock for a taper is the length of the blank's end that's drawn out to make it.
pub data Blank { cut: Size, first_stock: Length, second_stock: Length }

pub fn can_draw(bar: Bar, end: Taper?) -> Bool {
  if end is some(taper) { bar.stock_for(taper) is not none } else { true }
}

spec fn end_volume(bar: Bar, end: Taper?) -> Int {
  if end is some(taper) { bar.taper_volume(taper) } else { 0 }
}

pub spec fn Forging.volume(self) -> Int {
  @bar.volume(@plain) + end_volume(@bar, @first_taper) + end_volume(@bar, @second_taper)
}

// Whether this length of the bar holds the finished piece's metal and the waste allowance.
pub spec fn is_enough(length: Int, forging: Forging, waste: Waste) -> Bool {
  forging.bar.volume(length - waste.length) * million >= forging.volume() * (million + waste.share)
}

// Whether the stock at each end holds that end's taper, to the nanometre, and is
// shorter than the taper will be.
pub spec fn has_stock_for_tapers(blank: Blank, forging: Forging) -> Bool {
  is_stock_for(blank.first_stock, forging.bar, forging.first_taper)
    and is_stock_for(blank.second_stock, forging.bar, forging.second_taper)
}

spec fn is_stock_for(stock: Int, bar: Bar, end: Taper?) -> Bool {
  taper = end else return stock == 0
  bar.volume(stock - 1) < bar.taper_volume(taper) <= bar.volume(stock) and stock < taper.length
}

fn end_stock(bar: Bar, end: Taper?) -> Length {
  taper = end else return 0
  bar.stock_for(taper) else panic("a forging's tapers thin its bar")
}

// Returns the blank for a forging, cut to a whole number of steps.
pub fn blank_for(forging: Forging, waste: Waste, step: PositiveLength) -> Blank {
  claim never panics

  // The blank is never short.
  claim is_enough(result.cut, forging, waste)

  // One step less would be, give or take the five nanometres that rounding can add on the way.
  claim not is_enough(result.cut - step - 5, forging, waste)
  claim result.cut % step == 0

  // The ends that are drawn out and the plain part all fit on the blank, with the waste to spare.
  claim result.first_stock + forging.plain + result.second_stock + waste.length <= result.cut
  claim has_stock_for_tapers(result, forging)

  first_stock = end_stock(forging.bar, forging.first_taper)
  second_stock = end_stock(forging.bar, forging.second_taper)
  metal = forging.plain + first_stock + second_stock
  with_waste = metal + (metal * waste.share).ceil_div(million) + waste.length
  cut = with_waste.ceil_div(step) * step

  spec area = forging.bar.volume(1)
  spec factor = million + waste.share

  // `metal` holds the forging's volume, with less than a nanometre to spare at each end.
  prove area * (metal - 2) < forging.volume() <= area * metal
  proof enough_by_length(area, forging.volume(), metal, factor, cut - waste.length)
  proof short_by_length(area, forging.volume(), metal - 2, factor, cut - step - 5 - waste.length)

  Blank { cut, first_stock, second_stock }
}

// These two turn a comparison of lengths into one of volumes.
proof fn enough_by_length(area: Int, volume: Int, metal: Int, factor: Int, length: Int) {
  require area > 0, factor > 0, volume <= area * metal, length * million >= metal * factor
  claim area * length * million >= volume * factor
}

proof fn short_by_length(area: Int, volume: Int, metal: Int, factor: Int, length: Int) {
  require area > 0, factor > 0, volume > area * metal, length * million <= metal * factor
  claim area * length * million < volume * factor
}
