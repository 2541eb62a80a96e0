#!/usr/bin/env -S python3 -B
"""The tables can be read at any width, on a touch screen and with a desktop's scroll bars."""
import re

from browser import open_tab
from scenes import WIDEST, Scene


def value_lines(cell):
    return [line for child in cell.children if child.name != "::before" for line in child.lines()]


def label_of(cell, heading):
    """What a reader sees beside a cell's value or above it, or None if there's nothing."""
    value = value_lines(cell)[0].box
    for label in (child for child in cell.children if child.name == "::before"):
        boxes = [line.box for line in label.lines()]
        is_clear = all(box.right <= value.left or box.bottom <= value.top for box in boxes)
        if boxes and is_clear and all(cell.shows(box) for box in boxes):
            return label.text()

    if heading.lines() and heading.box.spans(value) and heading.box.bottom <= value.top:
        return heading.text()


def check_one_receipt(tab):
    scene = Scene("/?to=kenya", "Baraka Wafula")
    scene.open(tab)
    for touch in (True, False):
        for width in (768, 769, 820, 834, 849, 900):
            tab.resize(width, 1180, touch)
            headings, first, *_ = scene.read(tab).all("tr")
            day, *rest = zip(first.all("th", "td"), headings.all("th"))
            assert value_lines(day[0])[0].text == "Jan 14"
            seen = [
                (label_of(cell, heading), " ".join(line.text for line in value_lines(cell)))
                for cell, heading in rest
            ]
            assert seen == [
                ("Destination", "Kenya"), ("Method", "Bank deposit"), ("Sent", "$90"),
                ("Offered rate", "127.22 KES"), ("Midmarket", "129.21 KES"), ("Fee", "$14.00"),
                ("Markup", "$1.39"), ("Total", "$15.39"), ("Cheaper that day", "Mobile wallet"),
                ("Lost", "$11.97"),
            ], f"{width} pixels, {touch=}: {seen}"


def unlabeled_values(page):
    for table in page.all("table"):
        headings, *rows = table.all("tr")
        for row in rows:
            cells = row.all("th", "td")
            is_card = cells[0].box.bottom <= cells[-1].box.top

            # A card's first value is its title.
            for cell, heading in list(zip(cells, headings.all("th"), strict=True))[is_card:]:
                name = heading.attributes["aria-label"]
                if label_of(cell, heading) != name:
                    yield f"{table.attributes['aria-label']}: a value of {name} has no label"


def cut_off_values(page):
    for table in page.all("table"):
        name = table.attributes["aria-label"]
        if not table.parent.shows(table.box):
            yield f"{name} has to be scrolled sideways"
        for cell in table.all("th", "td"):
            boxes = [line.box for line in cell.lines()] + [bar.box for bar in cell.all("i")]
            if not all(cell.box.spans(box) and cell.shows(box) for box in boxes):
                yield f"{name}: a value or a bar is cut off, or spills out of its cell"

        # Bars can be compared only if they have the same room.
        room = [bar.parent.box.right - bar.parent.box.left for bar in table.all("i")]
        if room and (max(room) - min(room) > 0.5 or min(room) < 48):
            yield f"{name}: the bars are squeezed"


def broken_numbers(page):
    """No number anywhere is split, and in a table nor is a date, or a rate from its currency."""
    def numbers(text):
        return re.findall(r"[−+]?\$?\d(?:[\d,.]*\d)?%?", text)

    for node in page.walk():
        lines = [line.text for line in node.own_lines]
        if len(lines) > 1 and numbers(node.source) != numbers("\n".join(lines)):
            yield f"a number in {node.place()} is broken across lines"

    for cell in page.all("td"):
        lines = [line.text.strip() for line in value_lines(cell)]
        if len(lines) > 1 and re.fullmatch(r"\w{3} \d+|[\d,.]+ [A-Z]{3}", " ".join(lines)):
            yield f"a date or a rate in {cell.place()} is broken across lines"


RULES = [unlabeled_values, cut_off_values, broken_numbers]

# A layout is at its tightest just before it gives way to another. These are the windows' widths
# where that happens, at 16 pixels to the rem. Each names the style sheet that goes by it.
EDGES = [
    416,  # 26rem: the trial's figures stop closing up (fairer.css).
    544,  # 34rem: the strips and the day's fields go on one line (strip.css, day_picker.css).
    768, 769,  # 48rem: the page's data tables go from cards to rows (customers.css).
    834, 835,  # The receipts' table is 48rem wide, so its cards become rows (statement.css).
    849, 850,  # The same, beside a desktop's scroll bar.
    959, 960,  # 60rem: the filters move to the side (app.css), and the ranking is narrower.
    1087, 1088,  # 68rem: the ranking's bars go back beside their figures (customers.css).
    1231, 1232,  # 77rem: the cells stop closing up (customers.css and statement.css).
]
WIDTHS = sorted({*range(320, 1400, 50), *EDGES})


def check_every_width(tab):
    faults = {}
    for scene in WIDEST:
        scene.open(tab)
        if not scene.customer:
            tab.rank_a_hundred()
        for touch in (True, False):
            for width in WIDTHS:
                tab.resize(width, touch=touch)
                page = scene.read(tab)
                assert len(page.all("table")) == (1 if scene.customer else 3)
                for fault in (fault for rule in RULES for fault in rule(page)):
                    faults.setdefault(fault, set()).add(width)

    assert not faults, "\n".join(f"{fault}, at {sorted(at)}" for fault, at in faults.items())


with open_tab() as tab:
    check_one_receipt(tab)
    check_every_width(tab)
