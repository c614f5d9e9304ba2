test area {
  4_999_999   => "a sliver"
  5_000_000   => "0.1 cm²"
  995_000_000 => "10.0 cm²"
}

test reordering {
  0 => "The front is just the same, and this order takes just as much thread."
  1 => "The front is just the same, and this order takes 0.1 cm more thread."
}
