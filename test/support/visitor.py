"""Opens the built page, paused, with settings that a page test can't give its browser."""
import contextlib
import pathlib

from . import chromium

SCRIPT = pathlib.Path("test/support/visitor.js").read_text()


@contextlib.contextmanager
def open_paused(site, query, width, height):
    """The window's scrollbars take up room."""
    with chromium.start(has_scrollbars=True) as browser:
        tab = chromium.Tab(browser)
        tab.resize(width, height)
        wishes = [{"name": "prefers-reduced-motion", "value": "reduce"}]
        tab.call("Emulation.setEmulatedMedia", features=wishes)
        tab.visit(site + query, SCRIPT)
        tab.run("visitor.arrive")
        yield tab
