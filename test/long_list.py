#!/usr/bin/env python3
"""Records many readings of the largest size on the built server, and reads them back."""
from client import PRODUCTS, call, serving

VOLUME = 1_000_000


def read_pages(path, limit):
    """Yields the items of a paged list, from its first page to its last."""
    after = ""
    while after is not None:
        page = call("GET", f"{path}?limit={limit}&after={after}", quiet=True)
        assert 1 <= len(page["items"]) <= limit
        yield from page["items"]
        after = page.get("next")


def list_readings(shipper):
    # A liter of each other product leads the last batch, whose zone fills the rest of the line.
    sizes = [1] * 31 + [VOLUME - 31]
    line = call("POST", "/lines", {
        "name": "One zone",
        "at": "2020-01-01T00:00:00Z",
        "terminals": [{"name": "End", "liters": VOLUME, "meters": 1, "mix_liters": VOLUME}],
        "batches": [{"shipper": shipper, "product": p, "liters": n} for p, n in zip(PRODUCTS, sizes)],
    })
    path, (first, *others, last) = f"/lines/{line['id']}/readings", line["batches"]
    body = {"name": "tank", "product": PRODUCTS[0], "mixtures": [PRODUCTS], "capacity": VOLUME}
    tank = call("POST", f"/terminals/{line['terminals'][0]}/tanks", body)["id"]

    newest_first = []
    for n, drawn in enumerate([[first, *others]] + [[last] * 1000] * 70):
        reading = call("POST", path, {
            "at": f"2020-01-02T00:00:00.{n:03}Z",
            "pumped": {"batch": last, "liters": len(drawn)},
            "deliveries": [{"tank": tank, "batch": b, "mixed": b != first, "liters": 1} for b in drawn],
        }, quiet=True)
        newest_first.insert(0, (reading["id"], len(drawn)))

    for limit in [1, 7, 30, 100]:
        listed = [(each["id"], len(each["deliveries"])) for each in read_pages(path, limit)]
        assert listed == newest_first


with serving() as shipper:
    list_readings(shipper)
