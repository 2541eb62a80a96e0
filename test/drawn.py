"""The page as Chromium laid it out. Unlike the DOM, this has each line of text where it's drawn,
including the labels that a style sheet adds."""
import re
from dataclasses import dataclass, field
from typing import NamedTuple


class Box(NamedTuple):
    left: float
    top: float
    right: float
    bottom: float

    @staticmethod
    def of(x, y, width, height):
        return Box(x, y, x + width, y + height)

    def is_visible(self):
        """Whether it's sure to cover a whole pixel."""
        return min(self.right - self.left, self.bottom - self.top) >= 2

    def spans(self, other):
        return self.left - 1 <= other.left and other.right <= self.right + 1


class Line(NamedTuple):
    text: str
    box: Box


@dataclass(eq=False)
class Node:
    name: str
    attributes: dict
    parent: "Node | None"
    # This stays the same when the page is laid out again.
    key: tuple
    children: list = field(default_factory=list)
    box: Box | None = None
    style: dict = field(default_factory=dict)
    # Its own text, before and after it's broken into lines.
    source: str = ""
    own_lines: list = field(default_factory=list)

    def walk(self):
        yield self
        for child in self.children:
            yield from child.walk()

    def all(self, *names):
        return [node for node in self.walk() if node.name in names]

    def by_id(self, wanted):
        return next((node for node in self.walk() if node.attributes.get("id") == wanted), None)

    def place(self):
        """The nearest id or tag that says where on the page this is."""
        if self.name in ("aside", "header", "main", "body"):
            return self.name
        own = self.attributes.get("id", "")
        return f"#{own}" if own and not own.startswith("column-") else self.parent.place()

    def lines(self):
        return [line for node in self.walk() for line in node.own_lines if line.text.strip()]

    def text(self):
        return " ".join(line.text.strip() for line in self.lines())

    def shows(self, box):
        """Whether something here, in this box, can be seen whole without scrolling sideways."""
        if self.style.get("overflow-x", "visible") != "visible" and not self.box.spans(box):
            return False
        if self.name in ("dialog", "html"):
            return self.box.spans(box)
        return self.parent.shows(box)


def read(tab):
    styles = ["background-color", "box-shadow", "overflow-x", "visibility"]
    snapshot = tab.send("DOMSnapshot.captureSnapshot", computedStyles=styles)
    strings, page = snapshot["strings"], snapshot["documents"][0]
    found, layout, boxes = page["nodes"], page["layout"], page["textBoxes"]
    nodes = []
    for name, above, pairs, number in zip(
        found["nodeName"], found["parentIndex"], found["attributes"], found["backendNodeId"]
    ):
        name, parent = strings[name].lower(), nodes[above] if above >= 0 else None
        attributes = {strings[key]: strings[value] for key, value in zip(pairs[::2], pairs[1::2])}
        key = (*parent.key, name) if name.startswith("::") else (number,)
        nodes.append(Node(name, attributes, parent, key))
        if parent:
            parent.children.append(nodes[-1])

    for index, bounds, values in zip(layout["nodeIndex"], layout["bounds"], layout["styles"]):
        if nodes[index].box is None:
            nodes[index].box = Box.of(*bounds)
            nodes[index].style = dict(zip(styles, (strings[value] for value in values)))

    for at, bounds, start, length in zip(
        boxes["layoutIndex"], boxes["bounds"], boxes["start"], boxes["length"]
    ):
        node = nodes[layout["nodeIndex"][at]]
        node.source = strings[layout["text"][at]]
        units = node.source.encode("utf-16-le")[2 * start : 2 * (start + length)]
        if node.style.get("visibility") != "hidden":
            node.own_lines.append(Line(units.decode("utf-16-le"), Box.of(*bounds)))

    return nodes[0]


def marks(tab, page):
    """Whatever is painted in a series' color, with that color: the columns, bars, strips and keys."""
    series = tab.call("""names => names.map(name => {
      const probe = document.body.appendChild(document.createElement("i"))
      probe.style.color = `var(--${name})`
      const color = getComputedStyle(probe).color
      probe.remove()
      return color
    })""", ["fee", "markup", "lost", "bank", "cash", "wallet"])
    return [
        (node, tuple(map(int, re.findall(r"\d+", color))))
        for node in page.walk() if node.style and node.name != "#text" and node.box.is_visible()
        for color in series if color in node.style["background-color"] + node.style["box-shadow"]
    ]
