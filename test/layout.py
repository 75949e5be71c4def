#!/usr/bin/env python3
"""Checks that the wall holds still as the words change, and that the words have room.

It's a script because a page test's scrollbars take up no room.
"""
import sys

sys.dont_write_bytecode = True
from support import chromium
from support.visitor import open_paused

SITE = chromium.serve_site()
faults = []


def is_inside(box, outer):
    return all(
        outer[start] <= box[start] <= outer[start] + outer[size] - box[size]
        for start, size in [("x", "width"), ("y", "height")]
    )


def look_on_day(tab, day):
    tab.run("visitor.slideTo", day)
    return tab.run("visitor.look")


def expect(where, looks, harm, is_harmless):
    harmed = [look["words"] for look in looks if not is_harmless(look)]
    if harmed:
        faults.append(f"At {where}, {harm} in {len(harmed)} of {len(looks)}, as with {harmed[0]}")


def expect_still_wall(where, looks):
    def place(look):
        return look["frame"], look["wall_width"]

    expect(where, looks, "the wall moves", lambda look: place(look) == place(looks[0]))


def expect_whole_page(where, looks):
    def shows_all(look):
        parts = [look["frame"], *look["lines"], *look["controls"]]
        is_wall_whole = look["wall_width"] == look["frame"]["width"]
        return is_wall_whole and all(is_inside(part, look["window"]) for part in parts)

    expect(where, looks, "the page scrolls", lambda look: look["page"] == look["window"])
    expect(where, looks, "something is cut off", shows_all)


def check_laptops():
    with open_paused(SITE, "?seed=7", 1366, 650) as tab:
        for size in [(1366, 650), (1024, 600), (1280, 632), (1366, 625), (1536, 730)]:
            tab.resize(*size)
            looks = [look_on_day(tab, day) for day in range(34)]
            expect_still_wall(size, looks)
            expect_whole_page(size, looks)

    with open_paused(SITE, "?seed=7&whistle=7-103200312010", 1366, 650) as tab:
        looks = [look_on_day(tab, day) for day in [7, 8]]
        assert looks[1]["words"][2:] == [
            "Wattle is gone. Myrtle takes the mound, and sings the visitor’s whistle.",
            "Myrtle swaps a tile of the jackhammer for one from the creek.",
        ]
        expect_still_wall("1366x650 with a whistle", looks)
        expect_whole_page("1366x650 with a whistle", looks)


check_laptops()
sys.exit("\n".join(faults) or None)
