#!/usr/bin/env -S python3 -B
"""The tables can be read at any width, on a touch screen and with a desktop's scroll bars."""
import drawn
from browser import open_tab


def value_lines(cell):
    return [line for child in cell.children if child.name != "::before" for line in child.lines()]


def label_of(cell, heading):
    """What a reader sees beside a cell's value or above it, or None if there's nothing."""
    value = value_lines(cell)[0].box
    for label in (child for child in cell.children if child.name == "::before"):
        boxes = [line.box for line in label.lines()]
        is_beside = boxes and boxes[0].top < value.bottom and value.top < boxes[0].bottom
        if is_beside and all(cell.shows(box) and box.right <= value.left for box in boxes):
            return label.text()

    boxes = [line.box for line in heading.lines()]
    if boxes and heading.box.spans(value) and all(heading.shows(box) for box in boxes):
        return heading.text()


def check_one_receipt(tab):
    tab.visit("/?to=kenya")
    tab.open_receipts("Baraka Wafula")
    for touch in (True, False):
        for width in (768, 769, 820, 834, 849, 900):
            tab.resize(width, 1180, touch)
            headings, first, *_ = drawn.read(tab).by_id("statement").all("tr")
            day, *rest = zip(first.all("th", "td"), headings.all("th"))
            assert value_lines(day[0])[0].text == "Jan 14"
            seen = [
                (label_of(cell, heading), " ".join(line.text for line in value_lines(cell)))
                for cell, heading in rest
            ]
            assert seen == [
                ("Destination", "Kenya"), ("Method", "Bank deposit"), ("Sent", "$90"),
                ("Offered rate", "127.22 KES"), ("Midmarket", "129.21 KES"), ("Fee", "$14.00"),
                ("Markup", "$1.39"), ("Total", "$15.39"), ("Cheaper that day", "Mobile wallet"),
                ("Lost", "$11.97"),
            ], f"{width} pixels, {touch=}: {seen}"


with open_tab() as tab:
    check_one_receipt(tab)
