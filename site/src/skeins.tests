// Compares the five skeins on the page with a plain model, which shares no sums with the rules.
import random
import test_tabs { BrowserTab, css, open_tab }
import ./page_helpers { open_village, plan_in, skein }
import ./rules/helpers { scattered }
import ./rules/motifs { Dye, Motif }
import ./rules/plans
import ./rules/plots
import ./rules/threads { Placement }

with test_tabs

table price_of(motif: Motif) -> (Dye, Int) {
  :cottage  => (:red, 60)
  :chapel   => (:red, 80)
  :pond     => (:blue, 60)
  :well     => (:blue, 50)
  :hedge    => (:green, 30)
  :tree     => (:green, 50)
  :wheat    => (:gold, 50)
  :beehive  => (:gold, 40)
  :lane     => (:brown, 30)
  :windmill => (:brown, 80)
}

fn used_mm(village: [Placement], dye: Dye) -> Int {
  own = village.filter(it => price_of(it.motif).0 == dye)
  var total = own.sum(it => price_of(it.motif).1)
  for i in 1..own.size {
    (from, to) = (own[i - 1].plot, own[i].plot)
    (across, down) = (F64(to.column - from.column) * 20.0, F64(to.row - from.row) * 20.0)
    total += (across * across + down * down).sqrt().ceil().to_int() else panic("it isn't that far")
  }

  total
}

fn centimeters(mm: Int) -> Text { "{(F64(mm) / 10.0).to_fixed(1).replace(".0", "")} cm" }

fn inches(count: F64) -> Text { "{count.to_fixed(1).replace(".0", "")} in" }

// In inches too, the two figures add up to the skein.
fn figures_for(used: Int, unit: Str) -> Text {
  if unit == "Centimeters" {
    return "{centimeters(used)} used, {centimeters(1200 - used)} left"
  }

  rounded = (F64(used) / 2.54).round() / 10.0
  "{inches(rounded)} used, {inches(47.2 - rounded)} left"
}

fn expect_skeins(tab: BrowserTab, village: [Placement], unit: Str) {
  expect plans.parse(plan_in(tab) else "") == village.list()
  for dye in Dye.all {
    expect skein(tab, dye.name) == figures_for(used_mm(village, dye), unit)
  }
}

test "every skein adds up through a long sitting of stitching, unpicking and undoing" {
  set_time_limit(5m)
  tab = open_village("")
  unit = each("Centimeters", "Inches")
  tab.click(unit)
  var dice = random.new(1), village = List<Placement>(), stitched = Set<Motif>(), refusals = 0
  for step in 0..90 {
    motif = Motif.all[dice.below(Motif.all.size)]
    next = Placement { motif, plot: plots.all[dice.below(plots.all.size)] }
    earlier = copy village
    if village.first_where(it => it.plot == next.plot) is some(there) {
      for target in [motif.label, "Unpick"] { tab.click(target) }
      tab.click("{there.plot.name()}, {there.motif.name}")
      village.retain(it => it.plot != next.plot)
    } else {
      tab.click(motif.label)
      tab.click("{next.plot.name()}, bare")
      if used_mm(village + [next], price_of(motif).0) <= 1200 {
        village.push(next)
        stitched.add(motif)
      } else {
        refusals += 1
      }
    }

    expect_skeins(tab, village, unit)
    if step % 9 == 0 and village != earlier {
      tab.click("Undo")
      expect_skeins(tab, earlier, unit)
      tab.click("Redo")
    }
  }

  tab.reload()
  expect_skeins(tab, village, unit)

  // The sitting was long enough to use every motif, and to run a skein down.
  expect stitched.size == Motif.all.size and refusals > 0
}

test "a phone shows the thread that's used, as well as what's left" {
  tab = open_tab("/")
  tab.resize(360, 740)
  expect tab.texts(css(".skein small")) == [
    "40.7 cm used, 79.3 cm left",
    "36.9 cm used, 83.1 cm left",
    "60.1 cm used, 59.9 cm left",
    "47 cm used, 73 cm left",
    "40.9 cm used, 79.1 cm left",
  ]
  expect not tab.overflows_horizontally(css("html"))
}

test "in any window, every skein shows both its figures, and they stay in their own place" {
  set_time_limit(5m)

  // A few motifs leave the longest figures on the skeins, and a full hoop has used the longest.
  village = scattered(3, each(9, 400))
  tab = open_village(plans.write(village))
  unit = each("Centimeters", "Inches")
  tab.click(unit)
  for (width, height) in [
    (360, 740), (479, 900), (480, 900), (740, 360), (820, 1180), (1088, 700),
  ] {
    tab.resize(width, height)
    expect_skeins(tab, village.placements, unit)
    expect not tab.overflows_horizontally(css("html"))
    figures = tab.bounding_boxes(css(".skein small > *"))
    expect figures.size == 10
    others = tab.bounding_boxes(css(".skein :is(h2, button, .bobbin)"))
    for i, figure in figures {
      expect not (figures[..i] + others).any(other => figure.overlaps(other))
    }

    expect not tab.overflows_horizontally(css(".skein, .skein small > *"))
  }
}
