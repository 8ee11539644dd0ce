// The settings that a piece takes from the margin above it, unless it has its own.
import ./axis { Neutral }
import ./bar { Bar }
import ./blank { Waste }
import ./line { Line }
import ./units { Unit }

pub data Settings {
  bar: Bar? = none,
  neutral: Neutral = axis.mid_thickness,
  waste: Waste = Waste {},
}

pub fn Settings.apply(edit self, setting: Line, unit: Unit) {
  match setting.keyword {
    some(:bar) => @bar = setting.bar(unit)
    some(:neutral) => @neutral = setting.neutral()
    some(:waste) => @waste = setting.waste(unit)
    some(:units | :spiral | :straight | :fit | :around | :gap | :count | :taper) | none =>
      panic("the line is a setting that a piece may have")
  }
}

// Each of these says that a value is what a line gives, or is the default if there's no line.
pub spec fn is_bar(bar: Bar?, given: Line?, unit: Unit) -> Bool {
  if given is some(written) {
    written.bar(unit) returns value and bar == value
  } else {
    bar is none
  }
}

pub spec fn is_neutral(neutral: Neutral, given: Line?) -> Bool {
  if given is some(written) {
    written.neutral() returns value and neutral == value
  } else {
    2 * neutral == units.million
  }
}

pub spec fn is_waste(waste: Waste, given: Line?, unit: Unit) -> Bool {
  if given is some(written) {
    written.waste(unit) returns value and waste == value
  } else {
    waste.share == 0 and waste.length == 0
  }
}
