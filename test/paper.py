#!/usr/bin/env -S python3 -B
"""The page prints with its charts, and with no blank sheet. This reads the PDF that Chromium makes."""
import re
import zlib
from collections import Counter

import drawn
from browser import open_tab
from scenes import EVERYDAY, SHORTEST, Scene

LETTER, A4 = (8.5, 11), (8.27, 11.69)


def drawings(pdf):
    """The commands for each sheet, and for each faded part of one, by their objects' numbers."""
    commands = {}
    for found in re.finditer(rb"(\d+) 0 obj\n<<((?:(?!endobj).)*?)/Length (\d+)>> stream\n", pdf, re.S):
        number, kind, stream = found[1], found[2].strip(), pdf[found.end() :][: int(found[3])]
        if kind in (b"", b"/Filter /FlateDecode") or b"/Subtype /Form" in kind:
            commands[number] = zlib.decompress(stream) if b"/FlateDecode" in kind else stream

    return commands


def blank_sheets(pdf):
    """The numbers of the sheets that have no text, or whose text is all painted over."""
    commands = drawings(pdf)
    sheets = [commands[number] for number in re.findall(rb"/Contents (\d+) 0 R", pdf)]
    assert sheets
    on_top = (re.split(rb"\n0 0 \d{3,} \d{3,} re\nf\n", sheet)[-1] for sheet in sheets)
    return [number for number, it in enumerate(on_top, 1) if not re.search(rb" T[jJ]\n", it)]


def filled_shapes(pdf):
    """How many shapes are filled with each color."""
    counts = Counter()
    for commands in drawings(pdf).values():
        colors = [(0, 0, 0)]
        for line in commands.splitlines():
            if line == b"q":
                colors.append(colors[-1])
            elif line == b"Q":
                colors.pop()
            elif line in (b"f", b"f*"):
                counts[colors[-1]] += 1
            elif found := re.search(rb"([\d.]+) ([\d.]+) ([\d.]+) rg$", line):
                colors[-1] = tuple(round(255 * float(part)) for part in found.groups())

    return counts


def check_kenya(tab):
    tab.visit("/?to=kenya")
    shapes = filled_shapes(tab.print_to_pdf(LETTER))

    # Each method has a column in every month, and so 12 before its keys and the histogram.
    for method, color in [("bank", (47, 98, 196)), ("cash", (207, 124, 10)), ("wallet", (13, 138, 116))]:
        assert shapes[color] > 24, f"{shapes[color]} shapes print in {method}'s color"

    # There are 11 filters and 10 customers.
    for part, color in [("fee", (74, 85, 104)), ("markup", (194, 59, 59))]:
        assert shapes[color] > 21, f"{shapes[color]} shapes print in the {part}'s color"


def check_two_customers(tab):
    for scene, paper in [
        (Scene("/?to=kenya", "Baraka Wafula"), LETTER), (Scene("/?to=vietnam", "Khoa Dang"), A4)
    ]:
        scene.open(tab)
        blank = blank_sheets(tab.print_to_pdf(paper))
        assert not blank, f"{scene}: sheets {blank} are blank"


def faults_on_paper(tab, scene, paper):
    """Every mark on the screen has to print, background graphics or not, and no sheet is blank."""
    marks = drawn.marks(tab, scene.read(tab))
    on_screen = Counter(fill_of(node) for node, _ in marks)
    assert on_screen
    pdf = tab.print_to_pdf(paper)
    printed, with_backgrounds = filled_shapes(pdf), filled_shapes(tab.print_to_pdf(paper, True))
    for color, count in on_screen.items():
        if printed[color] < max(count, with_backgrounds[color]):
            yield f"{printed[color]} of {max(count, with_backgrounds[color])} marks in {color} print"
    if blank := blank_sheets(pdf):
        yield f"sheets {blank} are blank"


def fill_of(mark):
    """A color is written as rgb(47, 98, 196), or if it's a mix as color(srgb 0.69 0.76 0.9)."""
    color = mark.style["background-color"]
    scale = 255 if color.startswith("color") else 1
    return tuple(round(scale * float(part)) for part in re.findall(r"[\d.]+", color))


def check_against_screen(tab):
    faults = []
    for scene in EVERYDAY + SHORTEST:
        scene.open(tab)
        for paper in (LETTER, A4, LETTER[::-1]):
            faults += [f"{scene} on {paper}: {it}" for it in faults_on_paper(tab, scene, paper)]

    assert not faults, "\n".join(faults)


def check_every_ending(tab):
    """Wherever on a sheet the last line falls, the space below it mustn't start another."""
    for customer in (None, "Benjie Pascual"):
        scene = Scene("/?to=philippines", customer)
        scene.open(tab)
        for height in (8 + tenths / 10 for tenths in range(0, 40, 2)):
            blank = blank_sheets(tab.print_to_pdf((8.5, height)))
            assert not blank, f"{scene} on {height} inches: sheets {blank} are blank"


with open_tab() as tab:
    tab.resize(1360)
    check_kenya(tab)
    check_two_customers(tab)
    check_against_screen(tab)
    check_every_ending(tab)
