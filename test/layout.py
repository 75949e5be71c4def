#!/usr/bin/env python3
"""Checks that the wall holds still as the words change, and that the words have room.

It's a script because a page test's scrollbars take up no room, and its font has one size.
"""
import random
import sys

sys.dont_write_bytecode = True
from support import chromium
from support.driver import DESKTOP, Device, open_paused, set_device

SITE = chromium.serve_site()
AXES = [("x", "width"), ("y", "height")]
faults = []

# Between them, these days have the shortest words and the longest. Late birds have long names.
STORIES = {
    "?seed=7&whistle=7-103200312010": [0, 1, 2, 7, 8, 14, 22, 33],
    "?seed=7&whistle=997-103200312010": [0, 997, 998, 1000, 1003],
    "?seed=&whistle=": [0, 1],
}


def open_story(query, device=DESKTOP):
    return open_paused(SITE + query, "layout.js", device)


def is_inside(box, outer):
    return all(
        outer[start] <= box[start] <= outer[start] + outer[size] - box[size]
        for start, size in AXES
    )


def touches(one, other):
    return all(
        one[start] < other[start] + other[size] and other[start] < one[start] + one[size]
        for start, size in AXES
    )


def expect(where, looks, harm, is_harmless):
    harmed = [look["words"] for look in looks if not is_harmless(look)]
    if harmed:
        faults.append(f"At {where}, {harm} in {len(harmed)} of {len(looks)}, as with {harmed[0]}")


def expect_still_wall(where, looks):
    def place(look):
        return look["frame"], look["wall_width"]

    expect(where, looks, "the wall moves", lambda look: place(look) == place(looks[0]))


def expect_still_page(where, looks):
    """A page that got shorter would pull the wall down, if it was scrolled to its end."""
    expect(where, looks, "the page changes size", lambda look: look["page"] == looks[0]["page"])


def expect_whole_page(where, looks):
    def shows_all(look):
        parts = [look["frame"], *look["lines"], *look["controls"]]
        is_wall_whole = look["wall_width"] == look["frame"]["width"]
        return is_wall_whole and all(is_inside(part, look["window"]) for part in parts)

    expect(where, looks, "the page scrolls", lambda look: look["page"] == look["window"])
    expect(where, looks, "something is cut off", shows_all)


def expect_clear_words(where, looks):
    def is_whole(look):
        # The page may scroll down, and its height is given to the nearest pixel.
        in_reach = {**look["window"], "height": look["page"]["height"] + 0.5}
        return all(is_inside(part, in_reach) for part in look["lines"] + look["controls"])

    def is_clear(look):
        others = [look["frame"], *look["controls"]]
        return not any(touches(line, other) for line in look["lines"] for other in others)

    expect(where, looks, "something runs off the page", is_whole)
    expect(where, looks, "the words are on a control or the wall", is_clear)


def check_laptops():
    laptop = Device(1366, 650)
    others = [Device(1024, 600), Device(1280, 632), Device(1366, 625), Device(1536, 730)]
    with open_story("?seed=7", laptop) as tab:
        for device in [laptop, *others]:
            set_device(tab, device)
            looks = tab.run("layout.tour", list(range(34)))
            expect_still_wall(device, looks)
            expect_whole_page(device, looks)

    with open_story("?seed=7&whistle=7-103200312010", laptop) as tab:
        looks = tab.run("layout.tour", [7, 8])
        assert looks[1]["words"][2:] == [
            "Wattle is gone. Myrtle takes the mound, and sings the visitor’s whistle.",
            "Myrtle swaps a tile of the jackhammer for one from the creek.",
        ]
        expect_still_wall(f"{laptop} with a whistle", looks)
        expect_whole_page(f"{laptop} with a whistle", looks)


def check_tightest_windows():
    """Each layout has the least room at its edges, and a touch screen has larger buttons."""
    for query, days in STORIES.items():
        with open_story(query) as tab:
            for width, height in [(1024, 600), (3840, 600), (1280, 800), (3840, 800)]:
                device = Device(width, height, has_touch_screen=True)
                set_device(tab, device)
                looks = tab.run("layout.tour", days) + tab.run("layout.tour", days[-2:], True)
                expect_whole_page(device, looks)


def check_large_text():
    with open_story("?seed=7", Device(360, 740)) as tab:
        for device in [Device(360, 740, font=24), Device(390, 664, font=24)]:
            set_device(tab, device)
            looks = tab.run("layout.tour", list(range(34)))
            expect_still_wall(device, looks)
            expect_clear_words(device, looks)


def any_window(rng):
    width = rng.choice([360, rng.randint(361, 1023), 1024, rng.randint(1025, 2560)])
    height = rng.choice([rng.randint(280, 599), 600, rng.randint(601, 900), rng.randint(901, 1400)])
    font = rng.choice([16, 16, 24, rng.randint(17, 23)])
    return Device(width, height, font=font, has_touch_screen=rng.random() < 0.3)


def any_phone(rng):
    """Large text has the least room here."""
    width = rng.choice([360, rng.randint(361, 600)])
    height = rng.randint(560, 950)
    font = rng.choice([24, rng.randint(16, 23)])
    return Device(width, height, font=font, has_touch_screen=rng.random() < 0.3)


def check_any_device():
    rng = random.Random(1)
    for query, days in STORIES.items():
        with open_story(query) as tab:
            for draw in [any_window] * 40 + [any_phone] * 12:
                device = draw(rng)
                set_device(tab, device)
                looks = tab.run("layout.tour", days)
                expect_still_page(device, looks)
                looks += tab.run("layout.tour", [rng.choice(days)], True)
                expect_still_page(device, looks[-2:])
                expect_still_wall(device, looks)
                expect_clear_words(device, looks)
                if device.width >= 1024 and device.height >= 600 and device.font == 16:
                    expect_whole_page(device, looks)


def check_words_that_outgrow_their_room():
    """Some fonts are much wider than any that this machine has."""
    with open_story("?seed=7") as tab:
        tab.run("driver.restyle", ".caption, .aside { letter-spacing: 0.6em }")
        sizes = [(360, 740), (360, 1000), (820, 1180), (844, 390), (1024, 600), (1280, 800)]
        for width, height in sizes:
            device = Device(width, height)
            set_device(tab, device)
            looks = tab.run("layout.tour", [2, 8], True)
            expect_still_wall(f"{device} with wide words", looks)
            expect_clear_words(f"{device} with wide words", looks)


def check_every_width():
    """A line may wrap for one more digit, which shows only in a few widths."""
    with open_story("?seed=7") as tab:
        for font in [16, 24]:
            for width in range(300, 800, 6):
                device = Device(width, 1000, font=font)
                set_device(tab, device)
                expect_still_wall(device, tab.run("layout.tour", [0, 8]))


check_laptops()
check_tightest_windows()
check_large_text()
check_any_device()
check_words_that_outgrow_their_room()
check_every_width()
sys.exit("\n".join(faults) or None)
