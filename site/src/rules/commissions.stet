// The set villages, each with a wish that's met by changing only its order.
import ./moths { Underside }
import ./motifs { Dye }
import ./plans
import ./points { Point }
import ./restitching { are_same_motifs }
import ./sampler { Sampler }
import ./species { Species }
import ./strand_map

// One part of a wish.
pub type Part = all_housed | no_vacant_space | no_dark_space | no_tangle | resident(Species)

// `least_mm` is the least thread of any order that meets the wish.
pub table Commission | label: Str        | least_mm: Int {
  lodger             | "The Lodger"      | 478
  two_lamps          | "Two Lamps"       | 941
  no_vacancies       | "No Vacancies"    | 991
  quiet_lane         | "Quiet Lane"      | 957
  great_and_small    | "Great and Small" | 1170
  market_day         | "Market Day"      | 1684
}

table starting_plan(commission: Commission) -> Str {
  :lodger          => "cottage C3 D3 F3 F5 C5"
  :two_lamps       => "cottage B3 C3 chapel E2 cottage G3 F5 pond B6 C6 D4 well F6"
  :no_vacancies    => "lane B4 C4 D4 windmill F2 lane F5 wheat C6 D6 beehive G4 wheat E2 cottage B3 C3 E6"
  :quiet_lane      => "hedge B2 tree F2 hedge F6 tree B6 lane D2 D4 D6 windmill F4 pond B3 B4 well C4"
  :great_and_small => "hedge B2 tree G2 hedge G7 tree B7 hedge C7 cottage D2 E2 chapel A4 pond H5 H6 well E8"
  :market_day      => market_day_plan
}

const market_day_plan = """
  cottage B3 C3 chapel E2 cottage F5 pond C6 D6 well E4 tree C1 A5 G6 hedge F7 wheat G3 H3
  beehive E8 lane D3 D4 windmill G2 lane B5
  """

// The village in its starting order.
pub fn Commission.start(self) -> Sampler {
  plans.follow(starting_plan(self)) else panic("a commission keeps the rules")
}

pub fn Commission.is_own_village(self, village: Sampler) -> Bool {
  claim result == is_permutation(village.placements, @start().placements)

  are_same_motifs(village.placements, @start().placements)
}

// Returns none unless the plan is this commission's village, in some order.
pub fn Commission.order_in(self, plan: Str) -> Sampler? {
  claim if result is some(village) { is_permutation(village.placements, @start().placements) }

  village = try plans.follow(plan)
  if @is_own_village(village) { village } else { none }
}

pub fn Commission.wish(self) -> List<Part> {
  match self {
    :lodger => [:all_housed]
    :two_lamps => [:resident(:cinnabar), :resident(:china_mark)]
    :no_vacancies => [:all_housed, :no_vacant_space, :no_dark_space]
    :quiet_lane => [:all_housed, :no_tangle]
    :great_and_small => [:resident(:emperor), :resident(:pygmy)]
    :market_day => [:resident(:garden_tiger), :resident(:lace_border)]
  }
}

// What each part asks for, in the terms that the claims on `Underside.of` and `tangles` use.
spec fn is_granted(part: Part, village: Sampler) -> Bool {
  underside = Underside.of(village)
  match part {
    :all_housed => underside.settled.homes.size == village.placements.size / 3
    :no_vacant_space => underside.settled.vacant.size == 0
    :no_dark_space => underside.dark.size == 0
    :no_tangle => every point: Point { not strand_map.is_tangle(point, village.strands()) }
    :resident(kind) => any home in underside.settled.homes { Species.living_in(home) == kind }
  }
}

// The parts of the wish that this village doesn't meet.
pub fn Commission.missed_by(self, village: Sampler) -> List<Part> {
  claim every part: Part {
    result.has(part) == (@wish().has(part) and not is_granted(part, village))
  }

  @wish().filter(part => not holds(part, village))
}

fn holds(part: Part, village: Sampler) -> Bool {
  claim result == is_granted(part, village)

  underside = Underside.of(village)
  match part {
    :all_housed => underside.settled.waiting == 0
    :no_vacant_space => underside.settled.vacant.is_empty()
    :no_dark_space => underside.dark.is_empty()
    :no_tangle => {
      tangles = strand_map.tangles(village.strands())
      prove tangles.is_empty() or strand_map.is_tangle(tangles[0], village.strands())
      tangles.is_empty()
    }
    :resident(kind) => underside.settled.homes.any(home => Species.living_in(home) == kind)
  }
}

// An order that meets a commission's wish. Only this file can make one, so none can be false.
pub type Solution { pub readonly commission: Commission, pub readonly village: Sampler }
  claim @commission.is_own_village(@village)
  claim @commission.wish().all(part => is_granted(part, @village))

// Returns none if it's another village, or misses any part of the wish.
pub fn Solution.of(commission: Commission, village: Sampler) -> Solution? {
  claim (result is not none)
    == (is_permutation(village.placements, commission.start().placements)
      and commission.wish().all(part => is_granted(part, village)))
  claim if result is some(found) { found.commission == commission and found.village == village }

  is_met = commission.is_own_village(village) and commission.missed_by(village).is_empty()
  if is_met { Solution { commission, village } } else { none }
}

pub fn Commission.solution_in(self, plan: Str) -> Solution? {
  Solution.of(self, try plans.follow(plan))
}

pub fn Solution.used_mm(self) -> Int {
  claim result == Dye.all.sum(dye => @village.thread(dye).used_mm)

  @village.used_mm()
}

pub fn Solution.earns_rosette(self) -> Bool { @used_mm() <= @commission.least_mm }

// On a tie, the earlier stays.
pub fn Solution.beats(self, earlier: Solution?) -> Bool {
  claim result == (earlier is not some(held) or @used_mm() < held.used_mm())

  if earlier is some(held) { @used_mm() < held.used_mm() } else { true }
}

pub fn best_of(solutions: [Solution]) -> Solution? {
  claim (result is none) == solutions.is_empty()
  claim if result is some(best) {
    solutions.has(best) and solutions.all(other => best.used_mm() <= other.used_mm())
  }

  solutions.min_by(it => it.used_mm())
}
