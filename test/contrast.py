#!/usr/bin/env -S python3 -B
"""The page can be read in a high-contrast theme, light or dark. This goes by its pixels."""
import drawn
from browser import open_tab

# The window is tall enough for one picture to have the whole page.
WINDOW = (1360, 5400)


def contrast(a, b):
    """WCAG's ratio, which should be 4.5 for text and 3 for a mark."""
    def brightness(color):
        parts = (part / 255 for part in color)
        red, green, blue = (x / 12.92 if x <= 0.04045 else ((x + 0.055) / 1.055) ** 2.4 for x in parts)
        return 0.2126 * red + 0.7152 * green + 0.0722 * blue + 0.05

    return max(brightness(a) / brightness(b), brightness(b) / brightness(a))


def legibility(tab, lines):
    """How well each line's letters stand out from what's behind them. A flag doesn't count."""
    boxes = [
        box._replace(left=(box.left + box.right) / 2) if text[0] >= "🇦" else box for text, box in lines
    ]
    return [max(contrast(colors[0], it) for it in colors) for colors in tab.colors_in(boxes)]


def check_kenya_by_cash(tab, scheme):
    tab.set_theme(scheme, is_forced=True)
    tab.visit("/?to=kenya&by=cash")
    page = drawn.read(tab)
    chosen = [it for it in page.all("button") if it.attributes.get("aria-pressed") == "true"]
    assert [it.text() for it in chosen] == [
        "🇰🇪 Kenya 8.1%", "Cash pickup 8.1%", "🇰🇪 Kenya $20 mobile wallet $1,021 bank deposit",
    ]
    for button in chosen:
        assert min(legibility(tab, button.lines())) >= 4.5, f"{scheme}: can't read {button.text()}"

    [[canvas, *_]] = tab.colors_in([page.all("h1")[0].box])
    panels = "amounts seasons destinations methods rhythms customers choice-losses destination-losses"
    for panel in panels.split():
        bars = [it.box for it in page.by_id(panel).all("i") if it.box.is_visible()]
        assert bars, panel
        for color, *_ in tab.colors_in(bars):
            assert contrast(color, canvas) >= 3, f"{scheme}: a bar in #{panel} doesn't show"


with open_tab() as tab:
    tab.resize(*WINDOW)
    for scheme in ("light", "dark"):
        check_kenya_by_cash(tab, scheme)
