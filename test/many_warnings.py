#!/usr/bin/env python3
"""Gets the warnings of a batch that has the most deliveries, on the longest line, with no tank for its zone."""
from client import call, serving
from largest_line import BATCH, DELIVERIES, SECTION, TERMINALS, Line, product_of

with serving() as shipper:
    line = Line(shipper, mix_liters=BATCH * 2)
    batch = line.queued[0]
    tank = {"name": "tank", "product": product_of(0), "capacity": BATCH}
    tanks = [call("POST", f"/terminals/{terminal}/tanks", tank, quiet=True)["id"] for terminal in line.terminals]

    # The widest margins leave no clean fuel, so every delivery falls short and all of it goes nowhere.
    line.set_margins(SECTION)
    planned = [{"tank": tanks[n % TERMINALS], "batch": batch, "liters": BATCH} for n in range(DELIVERIES)]
    line.save_plan(line.runs(BATCH * 3, 20_000), planned)

    scheduled = [
        {**warning, "terminal": schedule["terminal"], "terminal_name": f"T{n}"}
        for n, schedule in enumerate(call("GET", f"{line.path}/schedules"))
        for warning in schedule["warnings"]
        if warning.get("batch") == batch
    ]
    assert call("GET", f"/batches/{batch}")["warnings"] == scheduled

    token = call("POST", f"/accounts/{shipper}/token", quiet=True)["token"]
    shown = call("GET", f"/batches/{batch}", token=token)["warnings"]
    unmet = [each for each in shown if each["kind"] == "unmet_delivery"]
    assert len(unmet) == DELIVERIES and unmet == [each for each in scheduled if each["kind"] == "unmet_delivery"]
    lost = [each for each in shown if each["kind"] == "no_tank"]
    assert [each["products"] for each in lost] == [[product_of(0)]] * 2
    assert sum(each["liters"] for each in lost) == BATCH * 3
