import test_tabs { BrowserTab, css, wait }
import ./page_helpers { attributes, open_back, open_village, remark }

with test_tabs

fn corners(tab: BrowserTab, selector: Str) -> List<Text> {
  points = tab.attribute(css(selector), "points") else panic("it isn't a polygon")
  points.words().list().map(it => Text(it)).sorted()
}

test "the smallest of three spaces is the one that two moths leave vacant" {
  tab = open_back("hedge A4 H4 pond B4 C5 C2 F8 F4 lane D1")
  expect remark(tab) == "2 moths have settled, each in the largest space that was still empty."
  expect tab.count(css(".home")) == 2 and tab.count(css(".resident")) == 2
  expect corners(tab, ".vacant") == ["-165,-55", "-165,55", "-275,-55"]
}

test "a moth sits in its space, and one with no space waits on the rim" {
  tab = open_village("cottage A3 D6 A6 D3 pond H4 H5")
  tab.set_reduced_motion(true)
  behind_b5 = tab.bounding_box("G5, bare")
  tab.click("Turn it over")
  expect corners(tab, ".home") == ["-220,0", "-385,165", "-55,165"]
  expect tab.bounding_box(css(".resident [data-species=cinnabar]")).overlaps(behind_b5)
  expect tab.count(css(".resident.waiting")) == 1
  expect remark(tab) == "1 moth has settled, and 1 moth waits on the rim for an empty space."
}

test "a knot in the only space keeps the moths out" {
  tab = open_back("hedge A3 H3 pond B3 B6 G6 G3 lane D4")
  expect tab.count(css(".home")) == 0
  expect corners(tab, ".dark-space") == ["-275,-165", "-275,165", "275,-165", "275,165"]
  expect remark(tab) == "2 moths wait on the rim. Cross your threads to enclose an empty space."
}

test "the back of a bare cloth says how to bring moths" {
  expect remark(open_back("")) == "Nobody is here yet. A moth comes for every 3 motifs."
}

test "the residents are listed from the largest home down, with their figures" {
  tab = open_back("hedge A4 H4 pond B4 C5 C2 F8 F4 lane D1")
  expect tab.texts(css(".census div")) == ["Roads 5", "Tangles 2", "Hammocks 2"]
  expect tab.texts(css(".residents .area")) == ["16.0 cm²", "4.0 cm²"]
  expect tab.texts(css(".residents b")) == ["Muslin", "Muslin"]
  expect tab.texts(css(".residents small")) == ["3 sides", "3 sides"]
  expect tab.name_of(css("li:first-child .walls")) == "blue, green"
  expect tab.texts(css(".footnotes p")) == ["1 space is still vacant."]
}

test "the list says why a space has no moth" {
  tab = open_back("hedge A3 H3 pond B3 B6 G6 G3 lane D4")
  expect tab.texts(css(".footnotes p"))
    == ["Nobody has settled yet.", "The ringed knot at D4 keeps moths out of 1 dark space."]
}

const hall = "hedge A3 H3 pond B3 B7 G7 G3"

test "the knots of a loop that hangs into a space are marked and named, in stitching order" {
  tab = open_back("{hall} lane C2 E4 C4 E2")
  expect tab.texts(css(".residents li")) == ["Oak Eggar 3 sides 4.0 cm²"]
  expect tab.count(css(".waiting")) == 2 and tab.count(css(".dark-space")) == 1
  expect attributes(tab, ".intruder", "transform") == ["translate(55,-55)", "translate(-165,-55)"]
  expect tab.texts(css(".intruder")) == ["E4", "C4"]
  expect tab.texts(css(".footnotes p"))
    == ["The ringed knots at E4 and C4 keep moths out of 1 dark space."]
}

test "a lone knot or a loose end is marked and named, and its other end isn't" {
  tab = open_back("{hall} {each("lane D4", "lane D1 D4")}")
  expect tab.count(css(".waiting")) == 2
  expect attributes(tab, ".intruder", "transform") == ["translate(-55,-55)"]
  expect tab.texts(css(".footnotes p")).last()
    == "The ringed knot at D4 keeps moths out of 1 dark space."
}

test "a knot in a wall isn't marked" {
  tab = open_back("{hall} lane D7")
  expect tab.count(css(".intruder")) == 0 and tab.count(css(".footnotes p")) == 0
  expect tab.texts(css(".residents li")) == ["Emperor 4 sides 80.0 cm²"]
  expect tab.count(css(".waiting")) == 1
}

test "the marks come and go with a replay" {
  tab = open_back("{hall} lane D4")
  tab.click("Replay")
  wait(3s)
  expect tab.count(css(".home")) == 1 and tab.count(css(".intruder")) == 0
  wait(1s)
  expect tab.count(css(".home")) == 0 and tab.texts(css(".intruder")) == ["D4"]
}

test "picking a resident lights up its home, until a thread is carried through it" {
  tab = open_back("hedge A4 H4 pond B4 C5 C2 F8 F4 lane D3")
  tab.click(css(".residents li:last-child button"))
  expect corners(tab, ".picked") == ["-165,-275", "-165,-55", "-55,-55"]
  tab.click("Lane")
  wait(1s)
  tab.click("B3, bare")
  tab.click("Turn it over")
  expect tab.count(css(".picked")) == 0
  expect tab.texts(css(".residents .area")) == ["16.0 cm²", "3.0 cm²", "2.0 cm²"]
}

test "only one resident is picked at a time, and picking it again puts its light out" {
  tab = open_back("hedge A4 H4 pond B4 C5 C2 F8 F4 lane D1")
  (first, second) =
    (css(".residents li:first-child button"), css(".residents li:last-child button"))
  pressed = css(".residents [aria-pressed=true]")
  for resident in [first, second] { tab.click(resident) }

  expect tab.texts(pressed) == ["Muslin 3 sides 4.0 cm²"]
  expect corners(tab, ".picked") == ["-165,-275", "-165,-55", "-55,-55"]
  tab.click(second)
  expect tab.count(pressed) == 0 and tab.count(css(".picked")) == 0
}

test "an area is rounded to the nearest tenth, and a road that meets a wall adds no side" {
  // The triangle is 4 cm wide and 1⅓ cm high, and the lane ends in the middle of its base.
  tab = open_back("hedge B6 G6 pond C6 F4 wheat E6 B4 lane D8 D6")
  expect tab.texts(css(".residents li")) == ["Muslin 3 sides 2.7 cm²"]
}

test "a blue ring still brings a China-mark when red runs along its base too" {
  tab = open_back("pond C3 E5 C5 E3 cottage B5 F5")
  expect tab.texts(css(".residents li")) == ["China-mark 3 sides 4.0 cm²"]
  expect tab.name_of(css(".walls")) == "red, blue"
}

test "a space that's both red and blue all the way round gets the later of the two kinds" {
  tab = open_back("cottage C3 E5 C5 E3 pond B2 F6 F5 B5 B6 F2")
  expect tab.texts(css(".residents li"))[0] == "China-mark 3 sides 4.0 cm²"
}

test "an area that's near a limit of the moth book is shown on its own side of that limit" {
  set_time_limit(120s)
  (plan, kind, area) = each(
    ("hedge C4 B6 G2 pond C3 B5 F6", "Muslin", "1.1 cm²"),    // It has 1.016 cm².
    ("hedge B2 G6 G2 F2 pond H5 F1", "Pygmy", "1.0 cm²"),     // It has just 1 cm².
    ("hedge D1 F7 B2 pond C7 C2 B4", "Pygmy", "1.0 cm²"),     // It has 0.962 cm².
    ("hedge D7 H4 E2 C8 pond G6 C7", "Muslin", "39.9 cm²"),   // It has 39.977 cm².
    ("hedge E1 B4 D7 pond B6 F8 D2", "Emperor", "40.0 cm²"),  // It has just 40 cm².
    ("hedge A3 E8 G6 G3 pond A5 H4", "Emperor", "40.0 cm²"),  // It has 40.029 cm².
  )
  residents = open_back(plan).texts(css(".residents li"))
  expect residents.any(it => it.starts_with("{kind} ") and it.ends_with(" {area}"))
}
