import ./helpers { rerouted, stitched }
import ./motifs { Dye }
import ./restitching { with_thread_saved }
import ./threads { Placement, needed_mm }

test "no wish is met at the start, or by Save thread" {
  expect Commission.all.map(it => it.start().used_mm()) == [460, 827, 970, 917, 1083, 1702]
  for commission in Commission.all {
    expect not commission.missed_by(commission.start()).is_empty()
    expect not commission.missed_by(with_thread_saved(commission.start())).is_empty()
  }
}

table shortest_route(commission: Commission) -> Str {
  :lodger          => "F3 F5 C3 D3 C5"
  :two_lamps       => "B3 C3 G3 E2 F5 B6 F6 D4 C6"
  :no_vacancies    => "B4 C4 D4 F5 F2 G4 D6 C6 E2"
  :quiet_lane      => "D2 D6 F4 D4"
  :great_and_small => "B2 C7 G7 G2 B7 E2 D2 A4"
  :market_day      => "B3 C3 F5 E2 C6 E4 D6 A5 C1 G6 F7 H3 G3 E8 G2 D3 D4 B5"
}

test "each wish can be met with the least thread that's given for it" {
  for commission in Commission.all {
    village = rerouted(commission.start(), shortest_route(commission))
    expect commission.missed_by(village) == [] and village.used_mm() == commission.least_mm
  }
}

test "a wish for kinds is met though another moth waits" {
  village = rerouted(Commission.two_lamps.start(), shortest_route(:two_lamps))
  expect Underside.of(village).settled.waiting == 1
}

fn missed(commission: Commission, route: Str) -> List<Part> {
  commission.missed_by(rerouted(commission.start(), route))
}

test "each part can be missed by itself, and a vacant nook has no Pygmy" {
  expect missed(:lodger, "C3 F3 D3 C5 F5") == [:all_housed]
  expect missed(:great_and_small, "G7 B7 B2 G2 C7 D2 A4 E2") == [:resident(:pygmy)]
  expect missed(:quiet_lane, "B2 F2 B6 F6 D2 F4 D4 D6") == [:no_tangle]
  expect missed(:no_vacancies, "F2 B4 D4 C4 F5 C6 D6 E2 G4") == [:no_dark_space]
  expect missed(:no_vacancies, "B4 C4 D4 F5 F2 G4 C6 D6 E2") == [:no_vacant_space]
}

test "a village that has what a wish asks for is no solution, unless it's the commission's own" {
  for plan in ["", "cottage C3 E5 C5 E3", "cottage F3 F5 C3 D3 chapel C5", "pond F3 F5 C3 D3 C5"] {
    expect Commission.lodger.missed_by(stitched(plan)) == []
    expect Commission.lodger.solution_in(plan) is none
  }
}

fn orders_of(stops: [Placement]) -> List<List<Placement>> {
  if stops.is_empty() { return [[]] }
  stops.flat_map(first => orders_of(stops.filter(it => it != first)).map(rest => [first] + rest))
}

// Every way to thread the colors with less than this. How they take turns makes no difference.
fn orders_under(limit_mm: Int, village: Sampler) -> List<List<Placement>> {
  var found: List<(List<Placement>, Int)> = [([], 0)]
  for dye in Dye.all {
    routes = orders_of(village.thread(dye).stops).map(it => (it, needed_mm(it)))
    found = found.flat_map(((order, mm)) => {
      routes.filter(it => mm + it.1 < limit_mm).map(it => (order + it.0, mm + it.1))
    })
  }

  found.map(it => it.0)
}

test "no order meets a wish with less than the least" {
  set_time_limit(120s)
  commission = Commission.all[each(0..6)]
  shorter = orders_under(commission.least_mm, commission.start())
  expect not shorter.is_empty()
  for order in shorter {
    expect not commission.missed_by(Sampler.of(order)).is_empty()
  }
}
