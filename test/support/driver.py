"""Opens the built page, with settings that a page test can't give its browser."""
import contextlib
import dataclasses
import pathlib

from . import chromium


@dataclasses.dataclass(frozen=True)
class Device:
    """A window, in pixels. `font` is the browser's default size."""

    width: int
    height: int
    _: dataclasses.KW_ONLY
    font: int = 16
    has_touch_screen: bool = False


DESKTOP = Device(1280, 800)


def set_device(tab, device):
    tab.resize(device.width, device.height)
    tab.call("Page.setFontSizes", fontSizes={"standard": device.font})
    tab.call("Emulation.setTouchEmulationEnabled", enabled=device.has_touch_screen)


def open_tab(browser, address, script, device, motion="reduce", forced_colors=None):
    """driver.js runs in the tab first, and then `script`, which is another file of this folder.

    `motion` may be "reduce" or "no-preference", and `forced_colors` may be "light" or "dark".
    """
    tab = chromium.Tab(browser)
    set_device(tab, device)
    wishes = {"prefers-reduced-motion": motion}
    if forced_colors:
        wishes |= {"forced-colors": "active", "prefers-color-scheme": forced_colors}
    features = [{"name": name, "value": value} for name, value in wishes.items()]
    tab.call("Emulation.setEmulatedMedia", features=features)
    folder = pathlib.Path(__file__).parent
    tab.visit(address, "".join((folder / name).read_text() for name in ["driver.js", script]))
    return tab


@contextlib.contextmanager
def open_paused(address, script, device=DESKTOP, forced_colors=None):
    """The page has a browser of its own, whose scrollbars take up room."""
    with chromium.start(has_scrollbars=True) as browser:
        tab = open_tab(browser, address, script, device, forced_colors=forced_colors)
        tab.run("driver.arrive")
        yield tab
