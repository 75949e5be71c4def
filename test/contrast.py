#!/usr/bin/env python3
"""Checks that in high contrast the controls can be read by their shapes alone.

It's a script because a page test can't force colors, or read pixels that aren't on a canvas.
"""
import itertools
import sys

sys.dont_write_bytecode = True
from support import chromium
from support.driver import DESKTOP, Device, open_paused, set_device

ADDRESS = chromium.serve_site() + "?seed=7&whistle=20-103200312010"
faults = []

# Neither a beat's number nor the focus ring says what its note is.
BARE = ".beat { font-size: 0 !important } * { outline: none !important; transition: none !important }"


def shape_of(tab, name):
    """For each row of the control's pixels, which have any color but the page's."""
    clip = {side: round(length) for side, length in tab.run("contrast.placeOf", name).items()}
    shot = tab.call("Page.captureScreenshot", clip={**clip, "scale": 1})
    return tab.run("contrast.inkOf", shot["data"])


def are_alike(one, other):
    """Beats may differ in width by a pixel, so this compares their first twenty columns."""
    pairs = [pair for rows in zip(one, other) for pair in list(zip(*rows))[:20]]
    return sum(a != b for a, b in pairs) < len(pairs) / 12


def expect_unlike(where, shapes):
    for one, other in itertools.combinations(shapes, 2):
        if are_alike(shapes[one], shapes[other]):
            faults.append(f"At {where}, {one} looks like {other}")


def expect_track(where, tab):
    columns = [any(column) for column in zip(*shape_of(tab, "Years"))]
    if sum(columns) < len(columns) * 0.75:
        faults.append(f"At {where}, the slider has no track")


def check_tune():
    with open_paused(ADDRESS, "contrast.js", forced_colors="light") as tab:
        tab.run("driver.restyle", BARE)
        expect_track(DESKTOP, tab)
        tab.run("driver.press", "Whistle")
        names = ["Beat 1, low", "Beat 2, rest", "Beat 3, high", "Beat 4, middle"]
        expect_unlike(DESKTOP, {name: shape_of(tab, name) for name in names})
        if not are_alike(shape_of(tab, "Beat 1, low"), shape_of(tab, "Beat 8, low")):
            faults.append(f"At {DESKTOP}, two low notes look different")


def states_of(tab, names):
    """Presses a control through all of its states, and back to the first."""
    shapes = {}
    for presses, name in enumerate(names):
        shapes[f"{name} after {presses}"] = shape_of(tab, name)
        tab.run("driver.press", name)
    return shapes


def check_every_state():
    devices = [
        DESKTOP,
        Device(1024, 600),
        Device(360, 740, has_touch_screen=True),
        Device(844, 390, has_touch_screen=True),
        Device(360, 1300, font=24),
    ]
    for theme in ["light", "dark"]:
        with open_paused(ADDRESS, "contrast.js", forced_colors=theme) as tab:
            tab.run("driver.restyle", BARE)
            for device in devices:
                where = f"{device} in the {theme} theme"
                set_device(tab, device)
                expect_track(where, tab)
                for switch in ["Hurry", "Sound"]:
                    expect_unlike(where, states_of(tab, [switch, switch]))
                tab.run("driver.press", "Pause")
                tab.run("driver.press", "Whistle")
                notes = ["rest", "low", "middle", "high"]
                expect_unlike(where, states_of(tab, [f"Beat 12, {note}" for note in notes]))
                tab.run("driver.press", "Cancel")


check_tune()
check_every_state()
sys.exit("\n".join(faults) or None)
