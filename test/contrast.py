#!/usr/bin/env -S python3 -B
"""The page can be read in a high-contrast theme, light or dark. This goes by its pixels."""
import drawn
from browser import open_tab
from scenes import EVERYDAY

# The window is tall enough for one picture to have the whole page.
WINDOW = (1360, 5400)


def contrast(a, b):
    """WCAG's ratio, which should be 4.5 for text and 3 for a mark."""
    def brightness(color):
        parts = (part / 255 for part in color)
        red, green, blue = (x / 12.92 if x <= 0.04045 else ((x + 0.055) / 1.055) ** 2.4 for x in parts)
        return 0.2126 * red + 0.7152 * green + 0.0722 * blue + 0.05

    return max(brightness(a) / brightness(b), brightness(b) / brightness(a))


def legibility(tab, lines):
    """How well each line's letters stand out from what's behind them. A flag doesn't count."""
    boxes = [
        box._replace(left=(box.left + box.right) / 2) if text[0] >= "🇦" else box for text, box in lines
    ]
    return [max(contrast(colors[0], it) for it in colors) for colors in tab.colors_in(boxes)]


def canvas_color(tab, page):
    return tab.colors_in([page.all("h2")[0].box])[0][0]


def check_kenya_by_cash(tab, scheme):
    tab.set_theme(scheme, is_forced=True)
    tab.visit("/?to=kenya&by=cash")
    page = drawn.read(tab)
    chosen = [it for it in page.all("button") if it.attributes.get("aria-pressed") == "true"]
    assert [it.text() for it in chosen] == [
        "🇰🇪 Kenya 8.1%", "Cash pickup 8.1%", "🇰🇪 Kenya $20 mobile wallet $1,021 bank deposit",
    ]
    for button in chosen:
        assert min(legibility(tab, button.lines())) >= 4.5, f"{scheme}: can't read {button.text()}"

    canvas = canvas_color(tab, page)
    panels = "amounts seasons destinations methods rhythms customers choice-losses destination-losses"
    for panel in panels.split():
        bars = [it.box for it in page.by_id(panel).all("i") if it.box.is_visible()]
        assert bars, panel
        for color, *_ in tab.colors_in(bars):
            assert contrast(color, canvas) >= 3, f"{scheme}: a bar in #{panel} doesn't show"


def check_what_is_not_chosen(tab, scheme):
    """Where an ordinary screen fades a column or a line, it's hatched or dashed."""
    tab.set_theme(scheme, is_forced=True)
    tab.visit("/?to=kenya&by=cash&amounts=100-499")
    page = drawn.read(tab)
    canvas = canvas_color(tab, page)
    columns = [it for it in page.by_id("brush").all("div") if "data-tip" in it.attributes]

    # Just cash is chosen, so a column has one part at most. This reads a row of pixels across it.
    parts = [part for it in columns for part in it.all("i") if part.box.bottom > part.box.top]
    rows = [(it.box.left + 3, it.box.bottom - 1, it.box.right - 3, it.box.bottom) for it in parts]
    solid, hatched = [], []
    for part, colors in zip(parts, tab.colors_in(rows)):
        assert any(contrast(color, canvas) >= 3 for color in colors)
        least_amount = part.parent.attributes["data-tip"].split()[0]
        (solid if len(colors) == 1 else hatched).append(least_amount)

    assert " ".join(solid) == "$100 $125 $150 $200 $250 $300 $400", f"{scheme}: {solid} are solid"
    assert " ".join(hatched) == "$40 $50 $60 $80 $500 $600 $800 $1,000 $1,250", f"{scheme}: {hatched}"

    lines = tab.call("""methods => methods.map(method => {
      const style = getComputedStyle(document.querySelector(`#gaps .by-${method}`))
      return [style.strokeDasharray == "none" ? "solid" : "dashed", style.opacity]
    })""", ["bank", "cash", "wallet"])
    assert lines == [["dashed", "1"], ["solid", "1"], ["dashed", "1"]], f"{scheme}: {lines}"


def lost_marks(tab, marks, page):
    """Each mark has to keep its series' color, as its key does, and that has to stand out."""
    nodes = {node.key: node for node in page.walk()}
    canvas = canvas_color(tab, page)
    for (node, color), seen in zip(marks, tab.colors_in([nodes[it.key].box for it, _ in marks])):
        if color not in seen or contrast(color, canvas) < 3:
            yield f"a column, bar or key in {node.place()} doesn't show in its color"


def legibility_by_node(tab, page):
    """Goes by the first line of each piece of text."""
    nodes = [node for node in page.walk() if node.own_lines and node.lines()]
    return dict(zip(nodes, legibility(tab, [node.lines()[0] for node in nodes])))


def plain_choices(tab, page):
    """What's chosen has to be edged or filled in a strong color that the other choices haven't."""
    def state(button):
        return button.attributes.get("aria-pressed") or button.attributes.get("aria-current")

    buttons = [it for it in page.all("button") if state(it) and it.box]
    boxes = (it.box for it in buttons)
    edges = tab.colors_in([(left + 8, top, right - 8, top + 3) for left, top, right, _ in boxes])
    usual = {color for it, colors in zip(buttons, edges) if state(it) == "false" for color in colors}
    canvas = canvas_color(tab, page)
    for button, (color, *_) in zip(buttons, edges):
        if state(button) != "false" and (color in usual or contrast(color, canvas) < 3):
            yield f"what's chosen in {button.place()} doesn't stand out"


def check_against_ordinary_screen(tab, scheme):
    """All that shows on an ordinary screen has to show in high contrast."""
    faults = set()
    for scene in EVERYDAY:
        tab.set_theme(scheme)
        scene.open(tab)
        page = scene.read(tab)
        assert page.all("table")[-1].box.bottom < WINDOW[1] - 200
        marks = drawn.marks(tab, page)
        shown = {node.key for node, ratio in legibility_by_node(tab, page).items() if ratio > 1.5}
        assert len(marks) >= (3 if scene.customer else 100) and len(shown) > 100

        tab.set_theme(scheme, is_forced=True)
        page = scene.read(tab)
        faults.update(lost_marks(tab, marks, page), plain_choices(tab, page))
        ratios = legibility_by_node(tab, page)
        assert shown <= {node.key for node in ratios}
        for node, ratio in ratios.items():
            if node.key in shown and ratio < 4.5:
                faults.add(f"can't read {node.text()!r} in {node.place()}")

    assert not faults, f"{scheme}:\n" + "\n".join(sorted(faults))


with open_tab() as tab:
    tab.resize(*WINDOW)
    for scheme in ("light", "dark"):
        check_kenya_by_cash(tab, scheme)
        check_what_is_not_chosen(tab, scheme)
        check_against_ordinary_screen(tab, scheme)
