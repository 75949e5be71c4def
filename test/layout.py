#!/usr/bin/env python3
"""Checks that the wall holds still as the words change, and that the words have room.

It's a script because a page test's scrollbars take up no room, and its font has one size.
"""
import random
import sys

sys.dont_write_bytecode = True
from support import chromium
from support.visitor import open_paused, set_device

SITE = chromium.serve_site()
AXES = [("x", "width"), ("y", "height")]
faults = []

# Between them, these days have the shortest words and the longest. Late birds have long names.
STORIES = {
    "?seed=7&whistle=7-103200312010": [0, 1, 2, 7, 8, 14, 22, 33],
    "?seed=7&whistle=997-103200312010": [0, 997, 998, 1000, 1003],
    "?seed=&whistle=": [0, 1],
}


def is_inside(box, outer):
    return all(
        outer[start] <= box[start] <= outer[start] + outer[size] - box[size]
        for start, size in AXES
    )


def touches(one, other):
    return all(
        one[start] < other[start] + other[size] and other[start] < one[start] + one[size]
        for start, size in AXES
    )


def expect(where, looks, harm, is_harmless):
    harmed = [look["words"] for look in looks if not is_harmless(look)]
    if harmed:
        faults.append(f"At {where}, {harm} in {len(harmed)} of {len(looks)}, as with {harmed[0]}")


def expect_still_wall(where, looks):
    def place(look):
        return look["frame"], look["wall_width"]

    expect(where, looks, "the wall moves", lambda look: place(look) == place(looks[0]))


def expect_still_page(where, looks):
    """A page that got shorter would pull the wall down, if it was scrolled to its end."""
    expect(where, looks, "the page changes size", lambda look: look["page"] == looks[0]["page"])


def expect_whole_page(where, looks):
    def shows_all(look):
        parts = [look["frame"], *look["lines"], *look["controls"]]
        is_wall_whole = look["wall_width"] == look["frame"]["width"]
        return is_wall_whole and all(is_inside(part, look["window"]) for part in parts)

    expect(where, looks, "the page scrolls", lambda look: look["page"] == look["window"])
    expect(where, looks, "something is cut off", shows_all)


def expect_clear_words(where, looks):
    def is_whole(look):
        # The page may scroll down, and its height is given to the nearest pixel.
        in_reach = {**look["window"], "height": look["page"]["height"] + 0.5}
        return all(is_inside(part, in_reach) for part in look["lines"] + look["controls"])

    def is_clear(look):
        others = [look["frame"], *look["controls"]]
        return not any(touches(line, other) for line in look["lines"] for other in others)

    expect(where, looks, "something runs off the page", is_whole)
    expect(where, looks, "the words are on a control or the wall", is_clear)


def check_laptops():
    with open_paused(SITE, "?seed=7", 1366, 650) as tab:
        for size in [(1366, 650), (1024, 600), (1280, 632), (1366, 625), (1536, 730)]:
            tab.resize(*size)
            looks = tab.run("visitor.tour", list(range(34)))
            expect_still_wall(size, looks)
            expect_whole_page(size, looks)

    with open_paused(SITE, "?seed=7&whistle=7-103200312010", 1366, 650) as tab:
        looks = tab.run("visitor.tour", [7, 8])
        assert looks[1]["words"][2:] == [
            "Wattle is gone. Myrtle takes the mound, and sings the visitor’s whistle.",
            "Myrtle swaps a tile of the jackhammer for one from the creek.",
        ]
        expect_still_wall("1366x650 with a whistle", looks)
        expect_whole_page("1366x650 with a whistle", looks)


def check_tightest_windows():
    """Each layout has the least room at its edges, and a touch screen has larger buttons."""
    for query, days in STORIES.items():
        with open_paused(SITE, query, 1280, 800) as tab:
            for size in [(1024, 600), (3840, 600), (1280, 800), (3840, 800)]:
                set_device(tab, *size, has_touch_screen=True)
                looks = tab.run("visitor.tour", days) + tab.run("visitor.tour", days[-2:], True)
                expect_whole_page(size, looks)


def check_large_text():
    with open_paused(SITE, "?seed=7", 360, 740) as tab:
        for device in [(360, 740, 24), (390, 664, 24)]:
            set_device(tab, *device)
            looks = tab.run("visitor.tour", list(range(34)))
            expect_still_wall(device, looks)
            expect_clear_words(device, looks)


def any_window(rng):
    width = rng.choice([360, rng.randint(361, 1023), 1024, rng.randint(1025, 2560)])
    height = rng.choice([rng.randint(280, 599), 600, rng.randint(601, 900), rng.randint(901, 1400)])
    return width, height, rng.choice([16, 16, 24, rng.randint(17, 23)])


def any_phone(rng):
    """Large text has the least room here."""
    width = rng.choice([360, rng.randint(361, 600)])
    return width, rng.randint(560, 950), rng.choice([24, rng.randint(16, 23)])


def check_any_device():
    rng = random.Random(1)
    for query, days in STORIES.items():
        with open_paused(SITE, query, 1280, 800) as tab:
            for draw in [any_window] * 40 + [any_phone] * 12:
                device = width, height, font, _ = *draw(rng), rng.random() < 0.3
                set_device(tab, *device)
                looks = tab.run("visitor.tour", days)
                expect_still_page(device, looks)
                looks += tab.run("visitor.tour", [rng.choice(days)], True)
                expect_still_page(device, looks[-2:])
                expect_still_wall(device, looks)
                expect_clear_words(device, looks)
                if width >= 1024 and height >= 600 and font == 16:
                    expect_whole_page(device, looks)


def check_words_that_outgrow_their_room():
    """Some fonts are much wider than any that this machine has."""
    with open_paused(SITE, "?seed=7", 1280, 800) as tab:
        tab.run("visitor.restyle", ".caption, .aside { letter-spacing: 0.6em }")
        for size in [(360, 740), (360, 1000), (820, 1180), (844, 390), (1024, 600), (1280, 800)]:
            tab.resize(*size)
            looks = tab.run("visitor.tour", [2, 8], True)
            expect_still_wall(f"{size} with wide words", looks)
            expect_clear_words(f"{size} with wide words", looks)


def check_every_width():
    """A line may wrap for one more digit, which shows only in a few widths."""
    with open_paused(SITE, "?seed=7", 1280, 800) as tab:
        for font in [16, 24]:
            for width in range(300, 800, 6):
                set_device(tab, width, 1000, font)
                expect_still_wall((width, 1000, font), tab.run("visitor.tour", [0, 8]))


check_laptops()
check_tightest_windows()
check_large_text()
check_any_device()
check_words_that_outgrow_their_room()
check_every_width()
sys.exit("\n".join(faults) or None)
