#!/usr/bin/env python3
"""Looks at the page's pixels with forced colors, as a high-contrast theme has them.

A page test can neither force the colors nor read a pixel that isn't on a canvas.
"""
import json
import sys
import time

from chromium import PATIENCE_SECONDS, Tab, browser_until_killed, new_profile, serve

# A knot's button is empty, and lets the drawing show through.
CHOSEN = ":is([aria-pressed=true], [aria-selected=true]):not(.knots *)"

# This is given a picture of the window, and returns a line for each fault in it.
FAULTS = """async (png, chosen) => {
    const bytes = Uint8Array.from(atob(png), letter => letter.charCodeAt(0));
    const picture = await createImageBitmap(new Blob([bytes]));
    const pen = new OffscreenCanvas(picture.width, picture.height).getContext("2d");
    pen.drawImage(picture, 0, 0);

    // The colors in a box, with the commonest first.
    const colorsIn = ({ x, y, width, height }) => {
        const pixels = [x, y, width, height].map(it => it * devicePixelRatio);
        const { data } = pen.getImageData(...pixels);
        const counts = new Map();
        for (let at = 0; at < data.length; at += 4) {
            const color = data[at] << 16 | data[at + 1] << 8 | data[at + 2];
            counts.set(color, (counts.get(color) ?? 0) + 1);
        }
        return [...counts].sort((a, b) => b[1] - a[1]).map(([color]) => color);
    };

    // These two are WCAG's formulas.
    const luminance = color => [0.0722, 0.7152, 0.2126].reduce((sum, weight, i) => {
        const part = (color >> 8 * i & 255) / 255;
        return sum + weight * (part <= 0.04045 ? part / 12.92 : ((part + 0.055) / 1.055) ** 2.4);
    }, 0);
    const contrast = (a, b) => {
        const [one, other] = [luminance(a) + 0.05, luminance(b) + 0.05];
        return Math.max(one / other, other / one);
    };

    // What's hidden, scrolled away or under a menu is left out.
    const isInSight = (element, { left, right, top, bottom } = element.getBoundingClientRect()) => {
        const points = [left + 3, right - 3].flatMap(x => [[x, top + 3], [x, bottom - 3]]);
        const found = points.map(point => document.elementFromPoint(...point));
        return right - left > 6 && found.every(it => element.contains(it));
    };
    const inSight = query => [...document.querySelectorAll(query)].filter(it => isInSight(it));

    const faults = [];
    const texts = document.createTreeWalker(document.querySelector("main"), NodeFilter.SHOW_TEXT);
    for (let text; text = texts.nextNode();) {
        const range = new Range();
        range.selectNode(text);
        const [box, owner] = [range.getBoundingClientRect(), text.parentElement];
        if (!text.data.trim() || owner.closest("svg, :disabled, [aria-disabled=true]")) continue;
        if (!isInSight(owner, box)) continue;
        const [ground, ...inks] = colorsIn(box);
        const ratio = Math.max(1, ...inks.map(ink => contrast(ink, ground)));
        if (ratio < 4.5) faults.push(`${text.data} has a contrast of ${ratio.toFixed(1)}`);
    }

    const [page] = colorsIn({ x: 0, y: 0, width: 4, height: 4 });
    for (const element of inSight(chosen)) {
        const [ground] = colorsIn(element.getBoundingClientRect());
        if (contrast(ground, page) < 3) faults.push(`${element.textContent} doesn't look chosen`);
    }

    // Whatever stands for a thread has its color, though a bobbin's sheen shades that a little.
    for (const mark of inSight("i, .floss")) {
        const dye = parseInt(getComputedStyle(mark).getPropertyValue("--middling").slice(1), 16);
        const slack = mark.matches(".floss") ? 8 : 0;
        const isDye = color => [0, 8, 16].every(shift => {
            return Math.abs((color >> shift & 255) - (dye >> shift & 255)) <= slack;
        });
        if (!colorsIn(mark.getBoundingClientRect()).some(isDye)) {
            faults.push(`${mark.parentElement.className} has lost a color`);
        }
    }

    return [...new Set(faults)].join("; ");
}"""


def expect_legible(tab, complaint):
    """Looks again for as long as there are faults, since a color may still be fading in."""
    deadline = time.monotonic() + PATIENCE_SECONDS
    while True:
        png = tab.call("Page.captureScreenshot")["data"]
        faults = tab.evaluate(f"({FAULTS})(...{json.dumps([png, CHOSEN])})")
        if faults == "":
            return
        if time.monotonic() > deadline:
            sys.exit(f"{complaint}: {faults}")


def open_page(browser, scheme):
    tab = Tab(browser, serve())
    features = [
        {"name": "forced-colors", "value": "active"},
        {"name": "prefers-color-scheme", "value": scheme},
        {"name": "prefers-reduced-motion", "value": "reduce"},
    ]
    tab.call("Emulation.setEmulatedMedia", features=features)

    # The window has room for every list, and its pixels are fine enough to show a letter's color.
    window = {"width": 1100, "height": 1000, "deviceScaleFactor": 2, "mobile": False}
    tab.call("Emulation.setDeviceMetricsOverride", **window)
    tab.expect(".motif", 24, "The example didn't load")
    return tab


def hover(tab, selector):
    element = f"document.querySelector({json.dumps(selector)})"
    box = json.loads(tab.evaluate(f"JSON.stringify({element}.getBoundingClientRect())"))
    tab.call("Input.dispatchMouseEvent", type="mouseMoved", x=box["x"] + 9, y=box["y"] + 9)


def main():
    with new_profile() as profile, browser_until_killed(profile) as browser:
        for scheme in ["light", "dark"]:
            tab = open_page(browser, scheme)

            def look(selector, count):
                """Waits until so many match, and looks with the pointer on the first."""
                complaint = f"With {selector}, in a {scheme} scheme"
                tab.expect(selector, count, complaint)
                hover(tab, selector)
                expect_legible(tab, complaint)

            look("[aria-pressed=true]", 2)
            tab.press("Hold to the light", "Unpick", "Inches")
            look(".toolbar [aria-pressed=true]", 2)
            tab.press("Windmill", "Turn it over")
            look(".residents button", 8)
            tab.click(".residents button")
            look(".residents [aria-pressed=true]", 1)
            tab.press("Rethread")
            look("[role=menuitem] i", 5)
            tab.press("Madder red", "Stitching order")
            tab.click(".knots button")
            look(".knots [aria-pressed=true]", 1)
            tab.click(".order li button")
            look(".order [aria-pressed=true]", 1)
            tab.press("Commissions", "Market Day")
            look(".wish", 1)
            tab.close()


main()
