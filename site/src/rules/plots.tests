test "the hoop holds 52 plots, with three cut from each corner" {
  widths = List.filled_by(plots_across, row => all.count(plot => plot.row == row))
  expect widths == [4, 6, 8, 8, 8, 8, 6, 4]
  expect all[0].name() == "C1" and all[51].name() == "F8"
}

test "a step can't leave the hoop" {
  expect all[0].step(-1, 0) is none and all[0].step(0, -1) is none
  expect all[0].step(-1, 1)?.name() == "B2"
}

test "a carry is the straight distance, rounded up" {
  from = Plot { column: 2, row: 2 }
  expect carry_mm(from, Plot { column: 3, row: 2 }) == 20
  expect carry_mm(from, Plot { column: 3, row: 3 }) == 29
  expect carry_mm(from, Plot { column: 5, row: 6 }) == 100
}
