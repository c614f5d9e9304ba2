// A picture of a moth. Its colors are in moth.css.
import ../rules/species { Species }

// These are the right-hand wings, and the left are their mirror image.
table Wings | fore: Str | hind: Str {
  broad     | "M2-10C14-24 34-29 47-23 49-12 45-1 39 6 26 8 12 5 2 0Z" | "M2-2C16 0 30 0 37 7 38 20 27 30 15 28 7 23 3 12 2-2Z"
  swept     | "M2-12C18-19 38-14 48-1 47 9 41 16 33 19 20 15 9 8 2 0Z" | "M2-2 31 13C31 25 22 32 12 30 6 23 3 12 2-2Z"
  scalloped | "M2-10C14-25 34-30 48-26Q43-20 47-15 41-10 44-4 38-1 38 6L2 0Z" | "M2-2 38 4Q35 9 38 15 31 17 32 29 23 25 18 30 13 25 8 27Z"
}

table Marking | path: Str {
  spots       | "M20-12h.1M30-17h.1M38-11h.1M29-5h.1M24 15h.1M15 17h.1"
  eyes        | "M31-11m-6 0a6 6 0 1 0 12 0 6 6 0 1 0-12 0M31-11h.1M21 16m-4 0a4 4 0 1 0 8 0 4 4 0 1 0-8 0"
  bands       | "M19-19q5 9 0 20M35-22q3 13-5 25M29 11q-5 9-16 10"
  streaks     | "M9-10Q24-13 37-6M41 3h.1M33 12h.1"
  crazing     | "M14-12 18 6M18-2l11-9M22 9l8-9 12 1M30 0l4 13"
}

table look_of(kind: Species) -> (Wings, Marking) {
  :muslin                  => (:broad, :spots)
  :emperor                 => (:broad, :eyes)
  :pygmy or :cinnabar      => (:swept, :streaks)
  :garden_tiger            => (:swept, :crazing)
  :lace_border or :emerald => (:scalloped, :bands)
  :china_mark              => (:scalloped, :eyes)
  :brimstone               => (:scalloped, :spots)
  :oak_eggar               => (:broad, :bands)
}

pub view Moth(kind: Species) {
  (wings, marking) = look_of(kind)

  <svg class="moth" data-species={kind.name} viewBox="-50 -42 100 84" aria-hidden="true">
    for side in [1, -1] {
      <g transform="scale({side} 1)">
        <path class="hind" d={wings.hind}/>
        <path class="fore" d={wings.fore}/>
        <path class="marking marking-{marking.name}" d={marking.path}/>
        <path class="feeler" d="M2-18Q5-31 15-36"/>
        <path class="feeler plume" d="M4-24Q7-32 15-36"/>
      </g>
    }
    <ellipse class="body" cy="7" rx="4.5" ry="17"/>
    <circle class="body" cy="-8" r="6.5"/>
    <circle class="body" cy="-16" r="4"/>
  </svg>
}
