// The figures that are shown for lengths of thread, in tenths of a unit. Everything that's decided
// goes by the millimeters, and never by these.
import json { Json }
import ./threads { Thread, skein_mm }

pub table Unit | label: Str    | symbol: Str | micrometers_per_tenth: Int {
  centimeters  | "Centimeters" | "cm"        | 1000
  inches       | "Inches"      | "in"        | 2540
}

Unit is Json

// A figure in centimeters is exact, and one in inches is less than a tenth from the true length.
spec fn is_faithful(unit: Unit, tenths: Int, mm: Int) -> Bool {
  match unit {
    :centimeters => tenths == mm
    :inches => (tenths - 1) * 254 < mm * 100 < (tenths + 1) * 254
  }
}

pub fn Unit.nearest(self, mm: Int) -> Int {
  claim is_faithful(self, result, mm)
  claim if self == :inches { result * 254 - 127 <= mm * 100 < result * 254 + 127 }

  (mm * 1000 + @micrometers_per_tenth / 2).floor_div(@micrometers_per_tenth)
}

// If this were rounded by itself, it and what's used could come to 47.3 in of a 47.2 in skein.
pub fn Unit.left_on(self, thread: Thread) -> Int {
  claim is_faithful(self, result, thread.left_mm)
  claim @nearest(thread.used_mm) + result == @nearest(skein_mm)
  claim 0 <= result <= @nearest(skein_mm)

  @nearest(skein_mm) - @nearest(thread.used_mm)
}

// What's needed, when it's more than is left. A refusal would make no sense if the two were alike.
pub fn Unit.too_much_for(self, thread: Thread, needed_mm: Int) -> Int {
  require needed_mm > thread.left_mm
  claim is_faithful(self, result, needed_mm)
  claim result > @left_on(thread)

  max(@nearest(needed_mm), @left_on(thread) + 1)
}

// How much longer one order is than another. A millimeter would round to no inches at all.
pub fn Unit.difference(self, mm: Int) -> Int {
  require mm > 0
  claim is_faithful(self, result, mm)
  claim result > 0

  max(@nearest(mm), 1)
}
