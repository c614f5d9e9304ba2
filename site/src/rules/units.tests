import ./helpers { stitched }

test "an inch is 2.54 cm, and a figure is the nearest tenth" {
  expect [0, 1, 2, 80, 254, 394, 560, 1200].map(mm => Unit.inches.nearest(mm))
    == [0, 0, 1, 31, 100, 155, 220, 472]
  expect Unit.centimeters.nearest(394) == 394
}

test "what's left gives way, if the nearest tenths wouldn't add up to the skein" {
  // 60 mm is 2.36 in, and 1,140 mm is 44.88 in.
  red = stitched("cottage C3").thread(:red)
  expect (Unit.inches.nearest(red.used_mm), Unit.inches.left_on(red)) == (24, 448)
  expect Unit.centimeters.left_on(red) == 1140
}

test "a millimeter too much shows as more than is left" {
  // 1,120 mm is 44.09 in, and 1,121 mm is 44.13 in.
  red = stitched("chapel C3").thread(:red)
  expect Unit.inches.left_on(red) == 441
  expect [1121, 1124, 1125].map(mm => Unit.inches.too_much_for(red, mm)) == [442, 443, 443]
  expect Unit.centimeters.too_much_for(red, 1121) == 1121
}

test "a millimeter's difference shows as a tenth" {
  expect [1, 2, 3, 4].map(mm => Unit.inches.difference(mm)) == [1, 1, 1, 2]
}
