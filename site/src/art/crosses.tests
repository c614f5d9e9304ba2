import ../rules/helpers { stitched }

// One row of the plan's first motif, as it would be in a chart.
fn row_of(plan: Str, y: Int) -> Text {
  sampler = stitched(plan)
  first = sampler.placements[0]
  var row = List.filled(chart_size, u8('.'))
  for cross in crosses_of(first.motif, joins_of(sampler, first)) {
    if cross.y == y { row[cross.x] = cross.shade.symbol }
  }

  row.utf8_lossy()
}

test "every chart is made of whole panels" {
  for motif in Motif.all {
    lines = chart_of(motif).lines()
    expect lines.size == chart_size and lines.all(line => line.size == lines[0].size)
    expect lines.all(line => line.words().all(panel => panel.size == chart_size))
  }
}

test "cottages make a terrace, on just the side where they meet" {
  expect row_of(each("cottage D4", "cottage D4 D5", "cottage D4 chapel E4"), 2) == "..ooooooo.."
  expect row_of("cottage D4 E4", 2) == "..ooooooooo"
  expect row_of("cottage D4 C4 D3", 2) == "ooooooooo.."
}

test "four ponds make a lake with no island" {
  expect row_of("pond D4 E4 D5", 10) == ".#ooooooo#."
  expect row_of("pond D4 E4 D5 E5", 10) == ".#ooooooooo"
}

test "a lane runs up to a door, and not to a back wall" {
  expect row_of("lane D4 cottage D3", 0) == "...o+++o..."
  expect row_of("lane D4 cottage D5", 10) == "..........."
}
