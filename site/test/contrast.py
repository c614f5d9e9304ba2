#!/usr/bin/env python3
"""Looks at the page's pixels with forced colors, as a high-contrast theme has them.

A page test can neither force the colors nor read a pixel that isn't on a canvas.
"""
import json
import sys
import time

from chromium import PATIENCE_SECONDS, Tab, browser_until_killed, new_profile, serve

# This is given a picture of the window, and returns a line for each fault in it.
FAULTS = """async (png, labels, dots) => {
    const bytes = Uint8Array.from(atob(png), letter => letter.charCodeAt(0));
    const picture = await createImageBitmap(new Blob([bytes]));
    const pen = new OffscreenCanvas(picture.width, picture.height).getContext("2d");
    pen.drawImage(picture, 0, 0);

    // The colors in a box, with the commonest first.
    const colorsIn = ({ x, y, width, height }) => {
        const { data } = pen.getImageData(...[x, y, width, height].map(it => it * devicePixelRatio));
        const counts = new Map();
        for (let at = 0; at < data.length; at += 4) {
            const color = data[at] << 16 | data[at + 1] << 8 | data[at + 2];
            counts.set(color, (counts.get(color) ?? 0) + 1);
        }
        return [...counts].sort((a, b) => b[1] - a[1]).map(([color]) => color);
    };

    // These two are WCAG's formulas.
    const luminance = color => [0.0722, 0.7152, 0.2126].reduce((sum, weight, i) => {
        const part = (color >> 8 * i & 255) / 255;
        return sum + weight * (part <= 0.04045 ? part / 12.92 : ((part + 0.055) / 1.055) ** 2.4);
    }, 0);
    const contrast = (a, b) => {
        const [one, other] = [luminance(a) + 0.05, luminance(b) + 0.05];
        return Math.max(one / other, other / one);
    };

    const faults = [];
    for (const element of document.querySelectorAll(labels)) {
        const texts = document.createTreeWalker(element, NodeFilter.SHOW_TEXT);
        for (let text; text = texts.nextNode();) {
            if (!text.data.trim()) continue;
            const range = new Range();
            range.selectNode(text);
            const [ground, ...inks] = colorsIn(range.getBoundingClientRect());
            const ratio = Math.max(1, ...inks.map(ink => contrast(ink, ground)));
            if (ratio < 4.5) faults.push(`${text.data} has a contrast of ${ratio.toFixed(1)}`);
        }
    }

    for (const dot of document.querySelectorAll(dots)) {
        const dye = parseInt(getComputedStyle(dot).getPropertyValue("--middling").slice(1), 16);
        if (!colorsIn(dot.getBoundingClientRect()).includes(dye)) faults.push(`${dot.className} is gone`);
    }

    return [...new Set(faults)].join("; ");
}"""


def expect_legible(tab, complaint):
    """Looks again for as long as there are faults, since a color may still be fading in."""
    deadline = time.monotonic() + PATIENCE_SECONDS
    while True:
        png = tab.call("Page.captureScreenshot")["data"]
        faults = tab.evaluate(f"({FAULTS})(...{json.dumps([png, '[aria-pressed=true]', '.walls i'])})")
        if faults == "":
            return
        if time.monotonic() > deadline:
            sys.exit(f"{complaint}: {faults}")


def open_page(browser, scheme):
    tab = Tab(browser, serve())
    media = {"forced-colors": "active", "prefers-color-scheme": scheme, "prefers-reduced-motion": "reduce"}
    tab.call("Emulation.setEmulatedMedia", features=[{"name": k, "value": v} for k, v in media.items()])

    # The window has room for every list, and its pixels are fine enough to show a letter's color.
    tab.call("Emulation.setDeviceMetricsOverride", width=1100, height=1000, deviceScaleFactor=2, mobile=False)
    tab.expect(".motif", 24, "The example didn't load")
    return tab


def main():
    with new_profile() as profile, browser_until_killed(profile) as browser:
        for scheme in ["light", "dark"]:
            tab = open_page(browser, scheme)
            tab.expect("[aria-pressed=true]", 2, "Cottage and Centimeters aren't chosen")
            expect_legible(tab, f"On the front, in a {scheme} scheme")
            tab.press("Turn it over")
            tab.expect(".residents button", 8, "The residents aren't listed")
            tab.click(".residents button")
            tab.expect(".residents [aria-pressed=true] i", 4, "The Garden Tiger wasn't picked")
            expect_legible(tab, f"On the back, in a {scheme} scheme")
            tab.close()


main()
