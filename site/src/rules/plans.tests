import ./helpers { scattered }

test "a plan names a motif only when it changes" {
  expect follow("cottage C3 cottage D3 pond F5").map(it => write(it)) == "cottage C3 D3 pond F5"
}

test "a village comes back from its plan, in the same order" (seed: u64, tries: u8) {
  sampler = scattered(seed, tries)
  expect follow(write(sampler)) == sampler
}

test "a plan that's garbled or breaks a rule is refused" {
  too_long = "chapel A3 H6 A4 H5 A5 H4 A6"
  expect follow(each("C3", "castle C3", "pond A1", "pond C9", "pond C3 C3", too_long)) is none
}
