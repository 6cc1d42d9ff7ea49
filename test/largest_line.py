"""Builds a line that's at every limit on the running server."""
from client import PRODUCTS, call

TERMINALS, TANKS, BATCHES, DELIVERIES = 30, 50, 250, 1000
SECTION = 10_000_000_000 // BATCHES * 8
VOLUME = SECTION * TERMINALS
BATCH = VOLUME // BATCHES
OPENED_AT = "2020-01-01T00:00:00Z"


def product_of(n):
    """The product of the nth batch in the line, and of the nth that's queued."""
    return PRODUCTS[n % len(PRODUCTS)]


class Line:
    """A line with the most terminals and batches, and as many batches `queued`. It has no tanks."""

    def __init__(self, shipper, mix_liters):
        opened = call("POST", "/lines", {
            "name": "Largest",
            "at": OPENED_AT,
            "terminals": [
                {"name": f"T{n}", "liters": SECTION, "meters": 10_000_000, "mix_liters": mix_liters + n}
                for n in range(TERMINALS)
            ],
            "batches": [{"shipper": shipper, "product": product_of(n), "liters": BATCH} for n in range(BATCHES)],
        })
        self.path, self.terminals = f"/lines/{opened['id']}", opened["terminals"]
        self.end_path = f"/terminals/{self.terminals[-1]}"
        self.queued = [
            call("POST", f"{self.path}/batches", {"shipper": shipper, "product": product_of(n)}, quiet=True)["id"]
            for n in range(BATCHES)
        ]

    def runs(self, liters, liters_per_hour):
        return [{"batch": batch, "liters": liters, "liters_per_hour": liters_per_hour} for batch in self.queued]

    def save_plan(self, runs, deliveries, starts_at=OPENED_AT):
        call("PUT", f"{self.path}/plan", {"starts_at": starts_at, "runs": runs, "deliveries": deliveries})

    def set_margins(self, width):
        for terminal in self.terminals:
            call("PUT", f"/terminals/{terminal}/margin", {"before_liters": width, "after_liters": width}, quiet=True)

    def spans(self):
        return call("GET", f"{self.path}/fill")["spans"]


class Tanks:
    """The most tanks that a terminal may have. `clean` has one for each product, and only `slop` takes them all mixed."""

    def __init__(self, terminal):
        def add(product, mixtures):
            body = {"name": "tank", "product": product, "mixtures": mixtures, "capacity": BATCH}
            return call("POST", f"/terminals/{terminal}/tanks", body, quiet=True)["id"]

        almost_all = [PRODUCTS[:n] + PRODUCTS[n + 1:] for n in range(12, 32)]
        self.clean = {product: add(product, almost_all) for product in PRODUCTS}
        for _ in range(TANKS - len(PRODUCTS) - 1):
            add(None, almost_all)
        self.slop = add(None, almost_all[1:] + [PRODUCTS])
