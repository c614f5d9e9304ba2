import ./helpers { stitched }

table plan_for(species: Species) -> Str {
  :muslin       => "hedge B3 F3 pond C3 D5 E3"
  :emperor      => "hedge A3 H3 pond B3 B5 G5 G3"
  :pygmy        => "hedge C3 D4 C4 pond E2 B5"
  :lace_border  => "hedge B3 G3 pond C3 B4 C5 E5 F4 E3"
  :garden_tiger => "hedge B3 F3 pond B5 F5 lane C2 C6 wheat E2 E6"
  :cinnabar     => "cottage C3 E5 C5 chapel E3"
  :china_mark   => "pond C3 E5 C5 E3"
  :emerald      => "tree C3 E5 C5 E3"
  :brimstone    => "wheat C3 E5 C5 E3"
  :oak_eggar    => "lane C3 D4 C4 D3"
}

test "every kind of moth can be brought to the cloth" {
  for species in Species.all {
    homes = spaces.survey(stitched(plan_for(species))).empty
    expect homes.map(home => Species.living_in(home)) == [species]
  }
}

test "a space that just misses a rarer moth gets a Muslin" {
  plan = each(
    "hedge A3 H3 pond B3 B6 E6 E3",          // It has 36 cm².
    "hedge B3 F3 pond C3 C4 D3",             // It has 2 cm².
    "hedge B3 G3 pond C3 B4 C5 E5 E3",       // It has five sides.
    "hedge B3 F3 pond B5 E5 E2 lane C2 C6",  // It has three colors.
  )

  expect Species.living_in(spaces.survey(stitched(plan)).empty[0]) == :muslin
}
