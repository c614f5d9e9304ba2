#!/usr/bin/env python3
"""Kills a real Chromium while someone is playing, and expects their work to be there afterward.

A page test can't do this, since its browser never loses what it has been given to store.
"""
import contextlib
import time

from chromium import SECONDS_BEFORE_THE_KILL, Tab, browser_until_killed, new_profile, serve


@contextlib.contextmanager
def tab_until_killed(profile, address):
    with browser_until_killed(profile) as browser:
        yield Tab(browser, address)


def main():
    address = serve()
    with new_profile() as profile:
        with tab_until_killed(profile, address) as tab:
            tab.expect(".motif", 24, "The example didn't load")
            tab.click(".toolbar .primary")
            tab.expect(".toast", 1, "No moth was sighted")
            tab.click(".toolbar .primary")
            tab.expect(".book .seen", 4, "The moths weren't noted")
            for count, plot in enumerate(["D1", "E1", "F1"], start=25):
                tab.click(f"#plot-{plot}")
                tab.expect(".motif", count, f"{plot} wasn't stitched")
            time.sleep(SECONDS_BEFORE_THE_KILL)

        with tab_until_killed(profile, address) as tab:
            tab.expect(".motif", 27, "The crash took some stitches")
            tab.expect(".book .seen", 4, "The crash took some of the moth book")
            tab.press("Fresh cloth", "Unpick it all")
            tab.expect(".motif", 0, "The cloth wasn't unpicked")
            tab.click("#plot-C3")
            tab.expect(".motif", 1, "C3 wasn't stitched")
            tab.press("Fresh cloth", "Unpick it all", "Earlier villages")
            tab.expect(".earlier li", 2, "The villages weren't kept")
            time.sleep(SECONDS_BEFORE_THE_KILL)

        with tab_until_killed(profile, address) as tab:
            tab.press("Earlier villages")
            tab.expect(".earlier li", 2, "The crash took an earlier village")
            tab.press("Discard", "Discard it")
            tab.expect(".earlier li", 1, "The village wasn't discarded")
            time.sleep(SECONDS_BEFORE_THE_KILL)

        with tab_until_killed(profile, address) as tab:
            tab.press("Earlier villages")
            tab.expect(".earlier .embroidery", 27, "The crash changed what was discarded")
            tab.press("Back to the hoop", "Commissions", "The Lodger")
            for route in ["C3 F3 F5 C5 D3", "F3 F5 C3 D3 C5", "C3 F3 D3 C5 F5"]:
                tab.press("Rethread", "Madder red")
                for chosen, plot in enumerate(route.split()):
                    tab.expect(".stop:not(.chosen)", 5 - chosen, "A knot wasn't chosen")
                    tab.click(f"#knot-{plot}")
            tab.expect(".rosette", 1, "The rosette wasn't earned")
            tab.press("Inches")
            time.sleep(SECONDS_BEFORE_THE_KILL)

        with tab_until_killed(profile, address) as tab:
            tab.expect(".units :last-child[aria-pressed=true]", 1, "The crash took the unit")
            tab.press("Commissions")
            tab.expect(".rosette", 1, "The crash took a best")
            tab.press("The Lodger")
            last_route = "-165,-165 165,-165 -55,-165 -165,55 165,55"
            tab.expect(f".back .thread[points='{last_route}']", 1, "The crash took an order")


main()
