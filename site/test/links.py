#!/usr/bin/env python3
"""Kills a real Chromium, and opens a shared link as the first page afterward.

The browser then starts with an older village, and the newest only comes back a moment later.
"""
import dataclasses
import time

from chromium import SECONDS_BEFORE_THE_KILL, Tab, browser_until_killed, new_profile, serve

# Chromium saves localStorage five seconds after its first change, and then not for a minute.
SECONDS_UNTIL_SAVED = 9

TREE, PONDS = "tree C3", "pond D4 D5"


@dataclasses.dataclass
class Case:
    older: str  # The village that the browser has saved by itself.
    cottages: str  # The plots that are stitched after that.
    shared: str
    answer: str
    address: str = dataclasses.field(default_factory=serve)

    def newest(self):
        return f"{self.older} cottage {self.cottages}".strip()


CASES = [
    Case("", "C3 E5 C5 E3", TREE, "Open it"),
    Case("", "C3 E5 C5 E3", TREE, "Keep mine"),
    Case(PONDS, "C3 E5", PONDS, "Open it"),
]


def motifs_in(plan):
    """Each motif as its plot's button names it, such as "C3, tree"."""
    labels = []
    for word in plan.split():
        if word.islower():
            motif = word
        else:
            labels.append(f"{word}, {motif}")
    return labels


def link_to(plan, address):
    return f"{address}?motifs={len(motifs_in(plan))}&village={plan.replace(' ', '-')}"


def expect_village(tab, plan, complaint):
    for label in motifs_in(plan):
        tab.expect(f".taken[aria-label='{label}']", 1, complaint)
    tab.expect(".taken", len(motifs_in(plan)), complaint)


def begin(browser, case):
    if case.older:
        tab = Tab(browser, link_to(case.older, case.address))
    else:
        tab = Tab(browser, case.address)
        tab.press("Fresh cloth")
    expect_village(tab, case.older, f"A first visit didn't begin, in {case}")
    return tab


def go_on(tab, case):
    for plot in case.cottages.split():
        tab.click(f"#plot-{plot}")
    expect_village(tab, case.newest(), f"The cottages weren't stitched, in {case}")


def open_link(browser, case):
    tab = Tab(browser, link_to(case.shared, case.address))
    tab.expect("dialog[open]", 1, f"The page didn't ask, in {case}")
    assert "Open the shared village?" in tab.evaluate("document.querySelector('dialog').innerText")
    tab.press(case.answer)
    is_opened = case.answer == "Open it"
    hoop, kept = (case.shared, [case.newest()]) if is_opened else (case.newest(), [])
    expect_village(tab, hoop, f"The answer wasn't carried out, in {case}")
    tab.reload()
    expect_village(tab, hoop, f"A reload changed the village, in {case}")
    tab.expect("dialog[open]", 0, f"A reload asked again, in {case}")
    tab.press("Earlier villages")
    tab.expect(".earlier li", len(kept), f"The wrong villages were kept, in {case}")
    for plan in kept:
        tab.expect(f"[aria-label='The threads of {plan}']", 1, f"The village was lost, in {case}")
    tab.close()


def main():
    with new_profile() as profile:
        with browser_until_killed(profile) as browser:
            tabs = [begin(browser, case) for case in CASES]
            time.sleep(SECONDS_UNTIL_SAVED)
            for tab, case in zip(tabs, CASES):
                go_on(tab, case)
            time.sleep(SECONDS_BEFORE_THE_KILL)

        with browser_until_killed(profile) as browser:
            for case in CASES:
                open_link(browser, case)


main()
