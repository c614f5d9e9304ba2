import random
import test_tabs { BrowserTab, css, open_tab, wait }
import ./page_helpers {
  earlier_in, hand_over_saves, open_commission, open_village, plan_in, rethread, route_in,
}

with test_tabs

const rosette = "Best 47.8 cm, least possible 47.8 cm Rosette"
const shortest = "F3 F5 C3 D3 C5"

fn standing(tab: BrowserTab) -> Text { tab.texts(css(".wish .standing")).join("") }

fn standings(tab: BrowserTab) -> List<Text> {
  tab.click("Commissions")
  listed = tab.texts(css(".commissions .standing"))
  tab.click("Back to the hoop")
  listed
}

fn praise(tab: BrowserTab) -> List<Text> {
  tab.texts(css(".toast[data-kind=success]")).map(it => it.replace(" ×", ""))
}

fn open_lodger() -> BrowserTab {
  tab = open_village("pond D4")
  open_commission(tab, "The Lodger")
  tab
}

test "The Lodger is met, bettered and tied, and its rosette outlasts Start over and a reload" {
  set_time_limit(5m)
  tab = open_lodger()
  expect tab.is_disabled("Show my best")
  rethread(tab, :red, "C3 F3 F5 C5 D3")
  expect tab.texts(css(".residents li")) == ["Cinnabar 4 sides 20.0 cm²"]
  expect standing(tab) == "Best 50.5 cm, least possible 47.8 cm"
  expect praise(tab) == ["You've met the wish for The Lodger, with 50.5 cm of thread."]
  wait(10s)
  rethread(tab, :red, "C3 F3 D3 C5 F5")
  expect tab.texts(css(".wish :is(.used, li)"))
    == ["50.5 cm of thread", "Every moth has a home Not met"]
  rethread(tab, :red, "F3 C5 C3 D3 F5")
  expect praise(tab) == ["You've beaten your best for The Lodger, with 49 cm of thread."]
  wait(10s)
  rethread(tab, :red, "C3 D3 F5 F3 C5")
  expect tab.texts(css(".wish :is(.used, li)")) == ["49 cm of thread", "Every moth has a home Met"]
  expect standing(tab) == "Best 49 cm, least possible 47.8 cm" and praise(tab) == []
  tab.click("Show my best")
  expect route_in(tab, :red) == "F3 C5 C3 D3 F5"
  tab.click("Undo")
  expect route_in(tab, :red) == "C3 D3 F5 F3 C5"
  rethread(tab, :red, shortest)
  expect standing(tab) == rosette and praise(tab).join("").ends_with("earns a rosette.")
  tab.click("Start over")
  tab.reload()
  expect tab.is_visible("D4, pond") and standings(tab)[0] == rosette
  open_commission(tab, "The Lodger")
  expect route_in(tab, :red) == "C3 D3 F3 F5 C5" and standing(tab) == rosette
  expect tab.stored_keys(:unsent).filter(it => it.starts_with("best/")) == ["best/lodger/478"]
}

test "the other five rosettes can be earned" {
  set_time_limit(5m)
  tab = open_village("")
  open_commission(tab, "Two Lamps")
  rethread(tab, :red, "B3 C3 G3 E2 F5")
  rethread(tab, :blue, "B6 F6 D4 C6")
  open_commission(tab, "No Vacancies")
  rethread(tab, :brown, "B4 C4 D4 F5 F2")
  rethread(tab, :gold, "G4 D6 C6 E2")
  open_commission(tab, "Quiet Lane")
  rethread(tab, :brown, "D2 D6 F4 D4")
  open_commission(tab, "Great and Small")
  rethread(tab, :green, "B2 C7 G7 G2 B7")
  rethread(tab, :red, "E2 D2 A4")
  open_commission(tab, "Market Day")
  rethread(tab, :red, "B3 C3 F5 E2")
  rethread(tab, :blue, "C6 E4 D6")
  rethread(tab, :green, "A5 C1 G6 F7")
  rethread(tab, :gold, "H3 G3 E8")
  rethread(tab, :brown, "G2 D3 D4 B5")
  expect standings(tab)
    == ["Not met yet"] + ["94.1", "99.1", "95.7", "117", "168.4"].map(least => {
      "Best {least} cm, least possible {least} cm Rosette"
    })
}

test "a wish that's met by moving a row, or by Shuffle, counts too" {
  set_time_limit(120s)
  tab = open_lodger()
  if each(false, true) {
    tab.click("Stitching order")
    tab.press_in(css(".order li:nth-child(2) button"), "space")
    for key in ["down", "down", "down", "space"] { tab.press(key) }
  } else {
    while tab.count(css(".wish .met")) == 0 { tab.click("Shuffle") }
  }

  used = tab.texts(css(".used"))[0].replace(" of thread", "")
  expect standing(tab).starts_with("Best {used},")
}

test "a tab that slept through a rosette doesn't replace it with a longer order" {
  set_time_limit(120s)
  asleep = open_lodger()
  first = open_tab("/", browser: "awake")
  open_commission(first, "The Lodger")
  rethread(first, :red, shortest)
  hand_over_saves(first, asleep)
  rethread(asleep, :red, "C3 F3 F5 C5 D3")
  expect standing(asleep) == rosette and praise(asleep) == []
  asleep.reload()
  for tab in [asleep, open_tab("/")] { expect standings(tab)[0] == rosette }
}

test "a tab that wakes shows the order, the unit and the best that it missed, and praises nothing" {
  set_time_limit(120s)
  asleep = open_lodger()
  if each(false, true) { rethread(asleep, :red, "C3 F3 D3 C5 F5") }
  asleep.hide()
  awake = open_tab("/", browser: "awake")
  open_commission(awake, "The Lodger")
  rethread(awake, :red, shortest)
  awake.click("Inches")
  hand_over_saves(awake, asleep)
  expect standing(asleep) == "Not met yet"
  asleep.show()
  expect route_in(asleep, :red) == shortest and asleep.texts(css(".used")) == ["18.8 in of thread"]
  expect standing(asleep) == "Best 18.8 in, least possible 18.8 in Rosette"
  expect asleep.is_disabled("Undo") and praise(asleep) == []
}

test "tabs share a best, and a longer one that's saved at the same moment doesn't replace it" {
  set_time_limit(120s)
  (first, second) = (open_lodger(), open_tab("/"))
  open_commission(second, "The Lodger")
  rethread(first, :red, shortest)
  expect standing(second) == rosette and praise(second) == []

  // This is what a tab would save if it had looked just before the first one saved.
  second.store(:unsent, "best/lodger/505", "cottage C3 F3 F5 C5 D3")
  first.reload()
  expect standing(second) == rosette and standings(first)[0] == rosette
}

test "a best that's garbled, misses the wish or is another village is reported, and kept aside" {
  set_time_limit(5m)
  tab = open_lodger()
  rethread(tab, :red, shortest)
  tab.click("Start over")
  open_commission(tab, "Quiet Lane")
  rethread(tab, :brown, "D2 D6 F4 D4")
  damaged = each("cottage C3 D3 F3 F5 C5", "cottage C3 E5 C5 E3", "castle")
  tab.store(:unsent, "best/lodger/478", damaged, is_heard: false)
  tab.reload()
  listed = standings(tab)
  expect listed[0] == "Your best couldn't be read" and listed[3].ends_with("95.7 cm Rosette")
  expect tab.count(css(".toast", showing: "Your best for The Lodger couldn't be read.")) == 1
  open_commission(tab, "The Lodger")
  rethread(tab, :red, "C3 F3 F5 C5 D3")
  tab.reload()
  expect standings(tab)[0] == "Best 50.5 cm, least possible 47.8 cm"
    and tab.count(css(".toast")) == 0
  expect tab.stored(:unsent, "unread/best/lodger/478") == damaged
}

test "a latest order that meets the wish counts when it's opened, if its best is missing" {
  set_time_limit(120s)
  tab = open_village("")
  tab.store(:unsent, "order/lodger", "cottage {shortest}")
  open_commission(tab, "The Lodger")
  expect standing(tab) == rosette
}

test "a best that there's no room for erases nothing, and is saved once there's room" {
  set_time_limit(120s)
  tab = open_lodger()
  rethread(tab, :red, "C3 F3 F5 C5 D3")
  tab.set_storage_full(true)
  rethread(tab, :red, shortest)
  expect standing(tab) == rosette
  expect tab.count(css(".toast", showing: "no room to save your best")) == 1
  expect tab.stored(:unsent, "best/lodger/505") == "cottage C3 F3 F5 C5 D3"
  tab.set_storage_full(false)
  tab.click("Start over")
  tab.reload()
  expect standings(tab)[0] == rosette
}

// Some routes for The Lodger, each with its length if it meets the wish.
const routes: List<(Text, Int?)> = [
  ("C3 D3 F3 F5 C5", none),
  ("C3 F3 D3 C5 F5", none),
  ("C3 F3 F5 C5 D3", 505),
  ("F3 C5 C3 D3 F5", 490),
  ("C3 D3 F5 F3 C5", 490),
]

test "whatever two tabs do in turn, the best is the first of the shortest, and my village stays" {
  set_time_limit(5m)
  tabs = [open_lodger(), open_tab("/")]
  tabs[0].store(:unsent, "earlier/tree C3", "1")
  open_commission(tabs[1], "The Lodger")
  var dice = random.new(u64(each(0..2))), seen = List<Text>()
  for _ in 0..24 {
    tab = tabs[dice.below(2)]
    match dice.below(7) {
      0 => tab.click("Start over")
      1 => tab.press(["ctrl+z", "ctrl+shift+z"][dice.below(2)])
      2 => {
        tab.reload()
        open_commission(tab, "The Lodger")
      }
      else => rethread(tab, :red, routes[dice.below(routes.size)].0)
    }

    seen.push(route_in(tab, :red))
    met = seen.filter_map(route => (route, try routes.first_where(it => it.0 == route)?.1))
    expected = met.sorted_by(it => it.1).first()
    saved = tab.stored_keys(:unsent).filter(it => it.starts_with("best/"))
    expect saved.filter_map(key => tab.stored(:unsent, key))
      == if expected is some((route, _)) { ["cottage {route}"] } else { [] }
    expect route_in(tabs[0], :red) == route_in(tabs[1], :red)
      and standing(tabs[0]) == standing(tabs[1])
    expect plan_in(tab) == "pond D4"
  }

  expect standing(tabs[0]).starts_with("Best 49 cm") and earlier_in(tabs[0]) == ["tree C3"]
}
