import test_tabs { css, open_tab, role }
import ./page_helpers { copy_query, earlier_in, open_village, plan_in, skein }
import ./rules/helpers { scattered }
import ./rules/plans

with test_tabs

test "a copied link gives a friend the same village, in the same order" {
  tab = open_village("cottage E3 pond D4 cottage C3")
  query = copy_query(tab)
  friend = open_tab("/?{query}", browser: "friend")
  friend.click("F3, bare")
  friend.reload()
  expect friend.count(role(:dialog)) == 0
  expect plan_in(friend) == "cottage E3 pond D4 cottage C3 F3"
}

test "a link asks before it takes the place of someone's own work" {
  tab = open_village("pond D4")
  tab.visit("/?village=tree-C3")
  tab.click("Keep mine")
  expect plan_in(tab) == "pond D4"
  tab.visit("/?village=tree-C3")
  tab.click("Open it")
  expect plan_in(tab) == "tree C3"
  tab.click("Undo")
  expect plan_in(tab) == "pond D4"
}

test "an older link that was cut short before a plot changes nothing" {
  tab = open_village("pond D4")
  older = each("tree-C3-cott", "tree-C3-cottage", "tree-C3-", "tree", "")
  tab.visit("/?village={older}")
  expect tab.has_text(css(".toast"), "That link is frayed") and plan_in(tab) == "pond D4"
}

test "a link with the wrong number of motifs is frayed, but an older one with no number opens" {
  set_time_limit(120s)
  tab = open_village("pond D4")
  tab.visit("/?motifs=1&village=cottage-C3-E5")
  expect tab.count(role(:dialog)) == 0 and tab.has_text(css(".toast"), "That link is frayed")
  expect tab.address() == "/" and plan_in(tab) == "pond D4"
  tab.visit("/?village=cottage-C3-E5")
  expect tab.is_visible("Open the shared village?")
  tab.click("Open it")
  expect plan_in(tab) == "cottage C3 E5" and tab.count(css("[data-motif=cottage]")) == 2
  expect skein(tab, "red") == "17.7 cm used, 102.3 cm left" and earlier_in(tab) == ["pond D4"]
}

test "a link that has lost its last motif isn't opened as a smaller village" {
  tab = open_village("cottage C3 E5 C5 E3")
  query = copy_query(tab)
  friend = open_tab("/?{query.cut_last('-').0}", browser: "friend")
  expect plan_in(friend) is none and friend.has_text(css(".toast"), "That link is frayed")
}

test "a copied link opens its own village, and if it's cut anywhere it opens none" {
  set_time_limit(5m)
  plan = plans.write(scattered(u64(each(0..2)), 4))
  tab = open_village(plan)
  query = copy_query(tab)
  tab.store(:unsent, "village", "")
  for size in 0..=query.size {
    tab.visit("/?{query.first_bytes(size)}")
    expect plan_in(tab) == if size == query.size { plan } else { "" }
  }
}

type RefusingCopier {}

RefusingCopier is Copier {
  fn write(self, _text: Str) -> Copier.write { :refused }
}

test "a link that the browser won't copy is put in a field" with Copier = RefusingCopier {} {
  tab = open_village("pond D4")
  tab.press_in("Copy link", "enter")
  expect tab.has_text(css("body"), "This browser wouldn't copy the link")
  expect tab.count(role(:field)) == 1 and tab.is_focused(role(:field))
  expect tab.value(role(:field)).ends_with("/?motifs=1&village=pond-D4")
  tab.press("escape")
  expect tab.count(role(:field)) == 0 and tab.is_focused("Copy link")
}

test "a link that there's no room to open stays in the address bar, to be tried again" {
  tab = open_village("pond D4")
  tab.set_storage_full(true)
  tab.visit("/?motifs=1&village=tree-C3")
  tab.click("Open it")
  expect tab.has_text(css(".toast"), "no room to keep your village") and plan_in(tab) == "pond D4"
  tab.set_storage_full(false)
  tab.reload()
  tab.click("Open it")
  expect plan_in(tab) == "tree C3" and tab.address() == "/"
}
