import ./rules/helpers { plot }

test area {
  4_999_999   => "a sliver"
  5_000_000   => "0.1 cm²"
  995_000_000 => "10.0 cm²"
}

test "a list of knots has commas, and then an and" {
  expect clutter(2, ["E4", "C4", "D5"].map(name => plot(name)))
    == "The ringed knots at E4, C4 and D5 keep moths out of 2 dark spaces."
}

test reordering {
  0 => "The front is just the same, and this order takes just as much thread."
  1 => "The front is just the same, and this order takes 0.1 cm more thread."
}
