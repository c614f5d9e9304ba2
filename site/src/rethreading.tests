import test_tabs { BrowserTab, css, open_tab, role, wait }
import ./page_helpers { knot, open_back, plan_in, remark, rethread, skein }
import ./rules/helpers { scattered }
import ./rules/plans

with test_tabs

const village = "cottage C3 pond B5 cottage C5 pond F6 chapel E3 cottage E5"
const rethreaded = "cottage C3 pond B5 cottage E5 pond F6 cottage C5 chapel E3"

fn is_rethreading(tab: BrowserTab) -> Bool { tab.count(css(".route")) == 1 }

test "nothing changes until the last knot, which makes one step of Undo" {
  set_time_limit(120s)
  tab = open_back(village)
  rethread(tab, :red, "C3")

  // B5's knot is blue. It's drawn at (-275, 55) of 1120 units, and the back is a mirror image.
  stand = tab.bounding_box(css(".stand"))
  tab.point_at(css(".stand"), stand.width * 835.0 / 1120.0, stand.height * 615.0 / 1120.0)
  tab.pointer_down()
  tab.pointer_up()
  for plot in ["C3", "C5"] { tab.click(knot(plot)) }

  expect remark(tab) == "The new red route is C3 C5, and takes 16 cm so far."
  expect tab.attribute(css(".route"), "points") == "-165,-165 -165,55"
  expect skein(tab, "red") == "39.7 cm used, 80.3 cm left" and plan_in(tab) == village
  expect tab.count(css(".home")) == 0 and tab.is_disabled("Undo")
  tab.click("Take back")
  for plot in ["E5", "C5", "E3"] { tab.click(knot(plot)) }

  expect plan_in(tab) == rethreaded and not is_rethreading(tab)
  expect skein(tab, "red") == "41.4 cm used, 78.6 cm left"
  expect tab.texts(css(".residents li")) == ["Cinnabar 3 sides 4.0 cm²"]
  tab.click("Undo")
  expect plan_in(tab) == village and tab.is_disabled("Undo")
}

test "a color needs two motifs, and the others fade while it's rethreaded" {
  set_time_limit(120s)
  tab = open_back("{village} wheat G3")
  tab.click("Rethread")
  expect Dye.all.filter(dye => tab.is_enabled(role(:menuitem, dye.label))) == [:red, :blue]
  tab.click(role(:menuitem, "Woad blue"))
  expect tab.texts(css(".stop")) == ["B5", "F6"] and tab.is_disabled("Take back")
  expect tab.count(css(".faded.dye-blue")) == 0 and tab.count(css(".knot.faded")) == 5
  expect tab.is_visible(css(".thread.faded.dye-red")) and tab.is_visible(css(".bold.dye-blue"))
  tab.click("Cancel")
  expect tab.count(css(".faded")) == 0
  expect open_back("cottage C3 pond D4").is_disabled("Rethread")
}

test "choosing the order that a color already has adds no step" {
  set_time_limit(120s)
  tab = open_back(village)
  rethread(tab, :red, "C3 C5 E3 E5")
  expect remark(tab) == "That's the order that it already had." and not is_rethreading(tab)
  expect plan_in(tab) == village and tab.is_disabled("Undo")
}

test "an order that the skein is too short for is refused, and can be mended" {
  set_time_limit(120s)
  tab = open_back("tree A3 A4 A5 A6 H6 H5 H4 H3")
  rethread(tab, :green, "A3 H6 A4 H5 A5 H4 A6 H3")
  expect remark(tab) == "That order needs 142.2 cm of green, but the skein is only 120 cm long."
  expect skein(tab, "green") == "66 cm used, 54 cm left" and tab.is_disabled("Undo")
  for _ in 0..4 { tab.click("Take back") }

  for plot in "A5 A6 H5 H4 H3".words() { tab.click(knot(plot)) }

  expect plan_in(tab) == "tree A3 H6 A4 A5 A6 H5 H4 H3"
}

test "a rethreading that's given up is over, and has changed nothing" {
  set_time_limit(5m)
  tab = open_back(village)
  rethread(tab, :red, "C3 E5")
  expect is_rethreading(tab)
  for step in each("Cancel", "escape", "t,t", "Pond,t", "Replay,Stop", "Shuffle,Undo").split(',') {
    if step is "escape" | "t" { tab.press(step) } else { tab.click(step) }
    wait(1s)
    expect not is_rethreading(tab)
  }

  expect plan_in(tab) == village and tab.is_disabled("Undo")
}

test "Rethread stops a replay" {
  set_time_limit(120s)
  tab = open_back(village)
  tab.click("Replay")
  rethread(tab, :red, "C3 E5 C5 E3")
  expect plan_in(tab) == rethreaded
}

test "another tab's change ends a rethreading, and isn't erased by a tab that slept through it" {
  set_time_limit(120s)
  tab = open_back(village)
  unpicked = "cottage C3 pond B5 cottage C5 pond F6 chapel E3"
  if each(false, true) {
    rethread(tab, :red, "C3 E5 C5")
    tab.store(:unsent, "village", unpicked, is_heard: false)
    tab.click(knot("E3"))
    expect remark(tab) == "The village has changed, so the rethreading is over."
  } else {
    rethread(tab, :red, "C3")
    other = open_tab("/")
    for step in ["Unpick", "E5, cottage"] { other.click(step) }
  }

  expect not is_rethreading(tab) and plan_in(tab) == unpicked and tab.count(css(".knot")) == 5
}

test "rethreading works by keyboard, and the arrows go the way that the back is seen" {
  set_time_limit(120s)
  tab = open_back(village)
  tab.press_in("Rethread", "enter")
  for key in ["t", "enter"] { tab.press(key) }

  expect tab.is_focused("Chapel at E3")
  for key in ["right", "enter", "down", "space", "backspace", "left", "enter", "tab", "enter"] {
    tab.press(key)
  }

  expect remark(tab) == "The new red route is C3 E5 C5, and takes 27.7 cm so far."
  for key in ["up", "left", "enter"] { tab.press(key) }

  expect plan_in(tab) == rethreaded and tab.is_focused("Rethread")
}

test "each button lies over its own knot, in a village that empties the skeins" {
  set_time_limit(120s)
  sampler = scattered(3, 400)
  tab = open_back(plans.write(sampler))
  route = sampler.thread(:green).stops.reversed()
  rethread(tab, :green, "")
  knots = tab.bounding_boxes(css(".knot.dye-green")).reversed()
  for i, stop in route {
    expect tab.bounding_box(knot(stop.plot.name())).overlaps(knots[i])
    tab.click(knot(stop.plot.name()))
  }

  expect plans.follow(plan_in(tab) else "")?.thread(:green).stops == route
}
