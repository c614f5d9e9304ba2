// The five colors of thread, and what each of them can stitch.

pub table Dye | label: Str {
  red         | "Madder red"
  blue        | "Woad blue"
  green       | "Nettle green"
  gold        | "Weld gold"
  brown       | "Walnut brown"
}

// `thread_mm` is what the motif takes on the front, whether or not it joins its neighbors.
pub table Motif | label: Str | dye: Dye | thread_mm: Int {
  cottage       | "Cottage"  | :red     | 60
  chapel        | "Chapel"   | :red     | 80
  pond          | "Pond"     | :blue    | 60
  well          | "Well"     | :blue    | 50
  hedge         | "Hedge"    | :green   | 30
  tree          | "Tree"     | :green   | 50
  wheat         | "Wheat"    | :gold    | 50
  beehive       | "Beehive"  | :gold    | 40
  lane          | "Lane"     | :brown   | 30
  windmill      | "Windmill" | :brown   | 80
}
