import ./rules/helpers { plot }

test area {
  4_999_999   => "a sliver"
  5_000_000   => "0.1 cm²"
  995_000_000 => "10.0 cm²"
}

test "every area that the hoop has room for reads as on a calculator, but for two roundings" {
  for hundredths in 5..20_000 {
    // It's a hair over that many hundredths, so that it's never a tie.
    size = hundredths * 1_000_000 + 1
    expected = match hundredths {
      100..=104 => "1.1"
      3995..=3999 => "39.9"
      else => (F64(size) / 1.0e8).to_fixed(1)
    }

    expect area(size) == "{expected} cm²"
  }
}

test "a list of knots has commas, and then an and" {
  expect dark_spaces(2, ["E4", "C4", "D5"].map(name => plot(name)))
    == "The ringed knots at E4, C4 and D5 keep moths out of 2 dark spaces."
}

test reordering {
  0, :centimeters => "The front is just the same, and this order takes just as much thread."
  1, :centimeters => "The front is just the same, and this order takes 0.1 cm more thread."
  0, :inches      => "The front is just the same, and this order takes just as much thread."
  1, :inches      => "The front is just the same, and this order takes 0.1 in more thread."
  -1, :inches     => "The front is just the same, and this order takes 0.1 in less thread."
}

test "every length up to several skeins reads as it does on a calculator" {
  for mm in 0..5000 {
    expect length(mm, :centimeters) == "{(F64(mm) / 10.0).to_fixed(1).replace(".0", "")} cm"
    expect length(mm, :inches) == "{(F64(mm) / 25.4).to_fixed(1).replace(".0", "")} in"
  }
}
