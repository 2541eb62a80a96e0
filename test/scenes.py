"""What the scripts look at: the page at some address, or a customer's receipts there."""
from typing import NamedTuple

import drawn


class Scene(NamedTuple):
    address: str
    customer: str | None = None

    def __str__(self):
        return f"{self.customer}'s receipts at {self.address}" if self.customer else self.address

    def open(self, tab):
        tab.visit(self.address)
        if self.customer:
            tab.open_receipts(self.customer)

    def read(self, tab):
        """How it's drawn now. The page behind a customer's receipts is left out."""
        page = drawn.read(tab)
        return page.by_id("statement") if self.customer else page


# Between them, these have every kind of mark, both chosen and not.
EVERYDAY = [
    Scene("/"),
    Scene("/?to=kenya,mexico&by=cash,bank&amounts=100-499&cap=3"),
    Scene("/", "Benjie Pascual"),
]

# These have little to show: no transfers at all, and just a few receipts.
SHORTEST = [
    Scene("/?to=india&by=wallet"),
    Scene("/?to=nigeria&amounts=2000-5000", "Amaka Eze"),
]

# These have the longest names, rates and sums.
WIDEST = [
    Scene("/?to=el_salvador,guatemala,philippines&bank_fee=50&cash_fee=50&wallet_fee=50"),
    Scene("/?to=nigeria&amounts=2000-5000", "Amaka Eze"),
    Scene("/?to=vietnam&amounts=2000-5000", "Thuy Bui"),
    Scene("/", "Rosa Bonilla"),
]
