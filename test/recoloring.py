#!/usr/bin/env python3
"""Checks that the built page shows everything by recoloring tiles that stay put.

It's a script because a page test reads only one pixel at a time, and only from the canvas.
"""
import base64
import concurrent.futures
import functools
import subprocess
import sys

sys.dont_write_bytecode = True
from support import chromium
from support.driver import Device, open_tab

EVERY_SCENE = [
    "the opening", "a moonlit night", "a misty dawn", "a wet winter", "year 30", "a stack",
    "a tune being made",
]

# A desktop, a tablet, a phone and a sideways one, with the motion that each asks for and its scenes.
WINDOWS = [
    (Device(1440, 900), "no-preference", EVERY_SCENE),
    (Device(820, 1180), "reduce", ["the opening"]),
    (Device(360, 740), "no-preference", ["the opening", "year 30", "a stack", "a tune being made"]),
    (Device(844, 390), "reduce", ["year 30", "a stack"]),
]

# For each level of red, green or blue, how it shows at each gloss.
SHADES = [bytes(min(level * gloss // 128, 255) for gloss in range(256)) for level in range(256)]


def lay_tiles():
    """Returns each tile's pixels, with their gloss."""
    lines = subprocess.check_output(["stet", "run", "scripts/print_tiles.stet"]).splitlines()
    rows = (list(map(int, line.split())) for line in lines)
    return [(row[0::2], bytes(row[1::2])) for row in rows]


@functools.cache
def shades_giving(seen, gloss):
    return [shade for shade in SHADES if shade[gloss] == seen]


def is_one_color(channel, pixels, gloss):
    seen = bytes([channel[pixel] for pixel in pixels])
    return any(gloss.translate(shade) == seen for shade in shades_giving(seen[0], gloss[0]))


def canvas_faults(tab, tiles):
    image = base64.b64decode(tab.run("recoloring.pixels"))
    *channels, opacity = (image[first::4] for first in range(4))
    if opacity != b"\xff" * sum(len(pixels) for pixels, _ in tiles):
        return ["the canvas isn't just covered by the wall's tiles"]
    marked = sum(not all(is_one_color(channel, *tile) for channel in channels) for tile in tiles)
    return [f"tiles that aren't all one color: {marked}"] if marked else []


def screen_faults(tab, bare_tab):
    layout = tab.run("recoloring.layout")
    bare_tab.run("bare.show", tab.run("recoloring.png"), layout)
    shots = [it.call("Page.captureScreenshot", optimizeForSpeed=True) for it in (tab, bare_tab)]
    found = bare_tab.run("bare.compare", *(shot["data"] for shot in shots), layout)

    # Chromium scales a canvas in sixteenths of a pixel, and can round a few columns either way.
    if found["share"] <= 0.02 and found["worst"] <= 256 / 16:
        return []
    return ["{share:.2%} of the wall isn't as on a bare canvas, by up to {worst}".format(**found)]


def check_window(browser, site, tiles, device, motion, scenes):
    bare_tab = open_tab(browser, "data:text/html,<!doctype html>", "bare_canvas.js", device)
    tab = open_tab(browser, site + "?seed=7", "recoloring.js", device, motion)
    for scene in scenes:
        tab.run("recoloring.show", scene)

        # The pointer rests on the wall, clear of the songs, in case a style waits for it.
        frame = tab.run("recoloring.layout")["frame"]
        tab.call("Input.dispatchMouseEvent", type="mouseMoved", x=frame["x"] + 20, y=frame["y"] + 20)
        faults = canvas_faults(tab, tiles) + screen_faults(tab, bare_tab)
        faults += tab.run("recoloring.faults")
        if faults:
            sys.exit(f"At {device}, in {scene}: {'; '.join(faults)}")


def main():
    tiles, site = lay_tiles(), chromium.serve_site()

    def check(window):
        with chromium.start() as browser:
            check_window(browser, site, tiles, *window)

    with concurrent.futures.ThreadPoolExecutor(2) as pool:
        list(pool.map(check, WINDOWS))


main()
