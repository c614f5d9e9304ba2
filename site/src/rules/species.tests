import ./helpers { plot, stitched }
import ./points { Point }

table plan_for(species: Species) -> Str {
  :muslin       => "hedge B3 F3 pond C3 D5 E3"
  :emperor      => "hedge A3 H3 pond B3 B5 G5 G3"
  :pygmy        => "hedge C3 D4 C4 pond E2 B5"
  :lace_border  => "hedge B3 G3 pond C3 B4 C5 E5 F4 E3"
  :garden_tiger => "hedge B3 F3 pond B5 F5 lane C2 C6 wheat E2 E6"
  :cinnabar     => "cottage C3 E5 C5 chapel E3"
  :china_mark   => "pond C3 E5 C5 E3"
  :emerald      => "tree C3 E5 C5 E3"
  :brimstone    => "wheat C3 E5 C5 E3"
  :oak_eggar    => "lane C3 D4 C4 D3"
}

test "every kind of moth can be brought to the cloth" {
  for species in Species.all {
    homes = spaces.survey(stitched(plan_for(species))).empty
    expect homes.map(home => Species.living_in(home)) == [species]
  }
}

test "a space that just misses a rarer moth gets a Muslin" {
  plan = each(
    "hedge A3 H3 pond B3 B6 E6 E3",          // It has 36 cm².
    "hedge B3 F3 pond C3 C4 D3",             // It has 2 cm².
    "hedge B3 G3 pond C3 B4 C5 E5 E3",       // It has five sides.
    "hedge B3 F3 pond B5 E5 E2 lane C2 C6",  // It has three colors.
  )

  expect Species.living_in(spaces.survey(stitched(plan)).empty[0]) == :muslin
}

// What a player could measure of a space. Its area is in square micrometers.
data Sketch { area: Int, sides: Int, colors: Int, ring: Dye? }

fn number_named(word: Str) -> Int {
  names = "one two three four five six seven eight nine".words().list()
  (names.find(word) else panic("{word} isn't a number")) + 1
}

fn area_named(word: Str) -> Int {
  (word.to_int() else panic("{word} isn't a number")) * 100_000_000
}

// Reads a line of the moth book as a player would, with no help from the rules.
fn fits_words(haunt: Str, sketch: Sketch) -> Bool {
  line = haunt.lower_ascii()
  match line.words().list() {
    ["any", "ordinary", "space"] => true
    ["a", "hall", "of", size, "cm²", "or", "more"] => sketch.area >= area_named(size)
    ["a", "nook", "of", size, "cm²", "or", "less"] => sketch.area <= area_named(size)
    [count, "sides", "or", "more"] => sketch.sides >= number_named(count)
    ["walls", "of", count, "colors", "or", "more"] => sketch.colors >= number_named(count)
    [color, "all", "the", "way", "round"] => sketch.ring?.name == color
    else => panic("this test can't read \"{haunt}\"")
  }
}

fn drawn(sketch: Sketch) -> Space {
  octagon = "C1 F1 H3 H6 F8 C8 A6 A3".words().list().map(name => Point.of(plot(name)))

  // The first wall has all the colors but one, which the other walls have.
  first = Int(sketch.ring else :red)
  dyes = List.filled_by(sketch.colors, i => Dye.all[(first + i) % Dye.all.size])
  walls = List.filled_by(sketch.sides, side => {
    if side > 0 { dyes[..1].list() } else if sketch.ring is none { dyes[1..].list() } else { dyes }
  })

  Space { corners: octagon[..sketch.sides], walls, area: sketch.area }
}

test "a space gets the last kind whose words in the moth book it fits, on both sides of each limit" {
  rings = [none] + Dye.all.map(dye => some(dye))
  areas = List.filled_by(100, cm => (cm + 1) * 100_000_000).flat_map(it => [it - 1, it, it + 1])
  for ring in rings {
    // One color alone would be a ring.
    fewest = if ring is none { 2 } else { 1 }
    for colors in fewest..=Dye.all.size {
      for sides in 3..=8 {
        for area in areas {
          sketch = Sketch { area, sides, colors, ring }
          promised = Species.all.last_where(kind => fits_words(kind.haunt, sketch))
          expect (sketch, promised) == (sketch, some(Species.living_in(drawn(sketch))))
        }
      }
    }
  }
}
