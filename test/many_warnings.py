#!/usr/bin/env python3
"""Gets the warnings of a batch that has the most deliveries, on the longest line, with no tank for its zone."""
from client import PRODUCTS, call, serving

TERMINALS, BATCHES, DELIVERIES = 30, 250, 1000
SECTION = 10_000_000_000 // BATCHES * 8
BATCH = SECTION * TERMINALS // BATCHES

with serving() as shipper:
    product_of = lambda n: PRODUCTS[n % len(PRODUCTS)]
    terminals = call("POST", "/lines", {
        "name": "Long zones",
        "at": "2020-01-01T00:00:00Z",
        "terminals": [
            {"name": f"T{n}", "liters": SECTION, "meters": 10_000_000, "mix_liters": BATCH * 2 + n}
            for n in range(TERMINALS)
        ],
        "batches": [{"shipper": shipper, "product": product_of(n), "liters": BATCH} for n in range(BATCHES)],
    })["terminals"]
    tank = {"name": "tank", "product": product_of(0), "capacity": BATCH}
    tanks = [call("POST", f"/terminals/{terminal}/tanks", tank, quiet=True)["id"] for terminal in terminals]
    queued = [
        call("POST", "/lines/1/batches", {"shipper": shipper, "product": product_of(n)}, quiet=True)["id"]
        for n in range(BATCHES)
    ]

    # The widest margins leave no clean fuel, so every delivery falls short and all of it goes nowhere.
    for terminal in terminals:
        call("PUT", f"/terminals/{terminal}/margin", {"before_liters": SECTION, "after_liters": SECTION}, quiet=True)
    call("PUT", "/lines/1/plan", {
        "starts_at": "2020-01-01T00:00:00Z",
        "runs": [{"batch": batch, "liters": BATCH * 3, "liters_per_hour": 20_000} for batch in queued],
        "deliveries": [{"tank": tanks[n % TERMINALS], "batch": queued[0], "liters": BATCH} for n in range(DELIVERIES)],
    })

    scheduled = [
        {**warning, "terminal": schedule["terminal"], "terminal_name": f"T{n}"}
        for n, schedule in enumerate(call("GET", "/lines/1/schedules"))
        for warning in schedule["warnings"]
        if warning.get("batch") == queued[0]
    ]
    assert call("GET", f"/batches/{queued[0]}")["warnings"] == scheduled

    token = call("POST", f"/accounts/{shipper}/token", quiet=True)["token"]
    shown = call("GET", f"/batches/{queued[0]}", token=token)["warnings"]
    unmet = [each for each in shown if each["kind"] == "unmet_delivery"]
    assert len(unmet) == DELIVERIES and unmet == [each for each in scheduled if each["kind"] == "unmet_delivery"]
    lost = [each for each in shown if each["kind"] == "no_tank"]
    assert [each["products"] for each in lost] == [[product_of(0)]] * 2
    assert sum(each["liters"] for each in lost) == BATCH * 3
