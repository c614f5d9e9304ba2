#!/usr/bin/env python3
"""Kills a real Chromium, and opens a shared link as the first page afterward.

The browser then starts with an older village, and the newest only comes back a moment later.
"""
import contextlib
import dataclasses
import time

from chromium import SECONDS_BEFORE_THE_KILL, Tab, browser_until_killed, new_profile, serve

# Chromium saves localStorage five seconds after its first change, and then not for a minute.
SECONDS_UNTIL_SAVED = 9

TREE, PONDS = "tree C3", "pond D4 D5"


@dataclasses.dataclass
class Case:
    older: str  # The village that the browser has saved by itself.
    cottages: str  # The plots that are stitched after that. With none, the village is unpicked.
    shared: str
    answer: str = "Open it"
    meanwhile: list | None = None  # If the disk is slow, what's pressed while the page waits.
    address: str = dataclasses.field(default_factory=serve)

    def newest(self):
        return f"{self.older} cottage {self.cottages}".strip() if self.cottages else ""


CASES = [
    *(
        Case(older, cottages, shared, answer)
        for older, cottages in [("", "C3 E5 C5 E3"), (PONDS, "C3 E5")]
        for shared in [TREE, PONDS]
        for answer in ["Open it", "Keep mine"]
    ),
    Case(PONDS, "", TREE),
    Case(PONDS, "", PONDS),
    Case("", "C3", "cottage C3"),
    Case("", "C3", TREE, meanwhile=[]),
    Case("", "C3", TREE, meanwhile=["Commissions", "The Lodger"]),
    Case(PONDS, "C3", TREE, meanwhile=["Fresh cloth"]),
]


def motifs_in(plan):
    """Each motif as its plot's button names it, such as "C3, tree"."""
    labels = []
    for word in plan.split():
        if word.islower():
            motif = word
        else:
            labels.append(f"{word}, {motif}")
    return labels


def link_to(plan, address):
    return f"{address}?motifs={len(motifs_in(plan))}&village={plan.replace(' ', '-')}"


def expect_village(tab, plan, complaint):
    for label in motifs_in(plan):
        tab.expect(f".taken[aria-label='{label}']", 1, complaint)
    tab.expect(".taken", len(motifs_in(plan)), complaint)


@contextlib.contextmanager
def slow_disk(browser, address):
    """Keeps all of the site's IndexedDB busy, from a tab that doesn't run the page."""
    tab = Tab(browser, f"{address}icon.svg")
    tab.expect("svg", 1, "The icon didn't load")
    tab.evaluate("""indexedDB.databases().then(all => Promise.all(all.map(it => new Promise(ok => {
        indexedDB.open(it.name).onsuccess = ({ target: { result: database } }) => {
            const names = database.objectStoreNames;
            const store = database.transaction(names, "readwrite").objectStore(names[0]);
            const hold = () => store.count().onsuccess = () => { ok(); hold(); };
            hold();
        };
    }))))""")
    yield
    time.sleep(2)
    tab.close()


def begin(browser, case):
    if case.older:
        tab = Tab(browser, link_to(case.older, case.address))
    else:
        tab = Tab(browser, case.address)
        tab.press("Fresh cloth")
    expect_village(tab, case.older, f"A first visit didn't begin, in {case}")
    return tab


def go_on(tab, case):
    for plot in case.cottages.split():
        tab.click(f"#plot-{plot}")
    if not case.cottages:
        tab.press("Unpick")
        for label in motifs_in(case.older):
            tab.click(f"[aria-label='{label}']")
    expect_village(tab, case.newest(), f"The village wasn't changed, in {case}")


def open_link(browser, case):
    with contextlib.nullcontext() if case.meanwhile is None else slow_disk(browser, case.address):
        tab = Tab(browser, link_to(case.shared, case.address))
        tab.press(*case.meanwhile or [])

    # The link's question waits its turn behind another.
    if case.meanwhile == ["Fresh cloth"]:
        tab.press("Cancel")

    # The page goes by the newest village, as it would have without the crash.
    is_at_stake = case.newest() not in ["", case.shared]
    if is_at_stake:
        question = "document.querySelector('dialog[open]')?.innerText.split('\\n')[0]"
        tab.expect_value(question, "Open the shared village?", f"The page didn't ask, in {case}")
        tab.press(case.answer)
    tab.expect_value("location.search", "", f"The link was never settled, in {case}")

    is_opened = case.answer == "Open it"
    hoop = case.shared if is_opened else case.newest()
    kept = [case.newest()] if is_opened and is_at_stake else []
    expect_village(tab, hoop, f"The wrong village is in the hoop, in {case}")
    tab.reload()
    expect_village(tab, hoop, f"A reload changed the village, in {case}")
    tab.press("Earlier villages")
    tab.expect(".earlier", 1, f"Earlier villages didn't open, in {case}")
    tab.expect(".earlier li", len(kept), f"The wrong villages were kept, in {case}")
    for plan in kept:
        tab.expect(f"[aria-label='The threads of {plan}']", 1, f"The village was lost, in {case}")
    tab.close()


def main():
    with new_profile() as profile:
        with browser_until_killed(profile) as browser:
            tabs = [begin(browser, case) for case in CASES]
            time.sleep(SECONDS_UNTIL_SAVED)
            for tab, case in zip(tabs, CASES):
                go_on(tab, case)
            time.sleep(SECONDS_BEFORE_THE_KILL)

        with browser_until_killed(profile) as browser:
            for case in CASES:
                open_link(browser, case)


main()
