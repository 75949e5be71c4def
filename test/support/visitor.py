"""Opens the built page, paused, with settings that a page test can't give its browser."""
import contextlib
import pathlib

from . import chromium

SCRIPT = pathlib.Path("test/support/visitor.js").read_text()


@contextlib.contextmanager
def open_paused(site, query, width, height, forced_colors=None):
    """The window's scrollbars take up room. `forced_colors` may be "light" or "dark"."""
    with chromium.start(has_scrollbars=True) as browser:
        tab = chromium.Tab(browser)
        tab.resize(width, height)
        wishes = [{"name": "prefers-reduced-motion", "value": "reduce"}]
        if forced_colors:
            wishes.append({"name": "forced-colors", "value": "active"})
            wishes.append({"name": "prefers-color-scheme", "value": forced_colors})
        tab.call("Emulation.setEmulatedMedia", features=wishes)
        tab.visit(site + query, SCRIPT)
        tab.run("visitor.arrive")
        yield tab


def set_device(tab, width, height, font=16, has_touch_screen=False):
    """`font` is the browser's default size."""
    tab.resize(width, height)
    tab.call("Page.setFontSizes", fontSizes={"standard": font})
    tab.call("Emulation.setTouchEmulationEnabled", enabled=has_touch_screen)
