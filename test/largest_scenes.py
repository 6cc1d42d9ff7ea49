"""Sends the largest requests to the largest line, and prints how long each takes.

Each scene saves any plan that it needs, and starts with no margins and no reading that stands.
"""
from concurrent.futures import ThreadPoolExecutor

from client import call
from largest_line import BATCH, BATCHES, DELIVERIES, SECTION, TERMINALS, VOLUME, Line, Tanks, product_of

READ_AT = "2020-01-02T00:00:00.000Z"


def run_scenes(shipper, mix_liters):
    line = Line(shipper, mix_liters)
    tanks = [Tanks(terminal) for terminal in line.terminals]
    forecast_for_many_callers(line, tanks)
    refuse_one_batch_too_many(line, tanks[-1])
    record_and_void_the_whole_line(line, tanks[-1])
    forecast_with_margins(line, tanks)

    # This comes last, since its reading can't be voided.
    change_a_tank_that_took_the_whole_line(line, tanks[-1])


def forecast_for_many_callers(line, tanks):
    line.save_plan(line.runs(BATCH * 2, 10_000), deliveries_to_slop(line, tanks, "mixed"))
    call("GET", f"{line.path}/plan")
    call("GET", f"{line.end_path}/tanks")
    assert call("GET", f"{line.end_path}/schedule")["switches"]
    assert len(call("GET", f"{line.path}/schedules")) == TERMINALS
    assert call("GET", f"/batches/{line.queued[0]}")["arrivals"]
    for route, ids in [("/terminals/{}/schedule", line.terminals), ("/batches/{}", line.queued)]:
        assert all(reply["arrivals"] for reply in ask_together([route.format(n) for n in ids[:16]]))


def refuse_one_batch_too_many(line, end_tanks):
    furthest = line.spans()[-1]
    liter = {"tank": end_tanks.clean[furthest["product"]], "batch": furthest["batch"], "liters": 1}
    assert record(line, 1, [liter], status=409)["code"] == "over_quota"


def record_and_void_the_whole_line(line, end_tanks):
    opening = line.spans()
    reading = record(line, VOLUME, deliveries_of_the_whole_line(line))["id"]
    assert {span["batch"] for span in line.spans()} == {line.queued[0]}
    assert sum(tank["level"] for tank in call("GET", f"{line.end_path}/tanks")) == VOLUME
    call("GET", f"{line.path}/readings")

    # That reading starts this plan early, and all its deliveries keep room at the last terminal.
    starts_at = "2020-02-01T00:00:00.000Z"
    planned = [
        {"tank": end_tanks.clean[product_of(n % BATCHES)], "batch": line.queued[n % BATCHES], "liters": BATCH // 50}
        for n in range(DELIVERIES)
    ]
    line.save_plan(line.runs(BATCH * 3, 20_000), planned, starts_at)
    assert call("GET", f"{line.path}/schedules")[0]["switches"][0]["at"] == READ_AT

    call("DELETE", f"{line.path}/readings/{reading}")
    assert line.spans() == opening
    assert call("GET", f"{line.end_path}/schedule")["switches"][0]["at"] == starts_at


def forecast_with_margins(line, tanks):
    line.save_plan(line.runs(BATCH * 3, 20_000), deliveries_to_slop(line, tanks, "margin"))

    # Narrow margins cut each batch's clean fuel in three, and the widest take all of it.
    for width in [BATCH // 10, SECTION]:
        line.set_margins(width)
        assert all(any(each["margin"] for each in one["arrivals"]) for one in call("GET", f"{line.path}/schedules"))
        assert any(each["margin"] for each in call("GET", f"/batches/{line.queued[0]}")["arrivals"])
    line.set_margins(0)


def change_a_tank_that_took_the_whole_line(line, end_tanks):
    deliveries = [
        each if each["mixed"] else {**each, "tank": end_tanks.slop, "margin": True}
        for each in deliveries_of_the_whole_line(line)
    ]
    line.set_margins(SECTION)
    reading = record(line, VOLUME, deliveries)["id"]
    assert any(each["margin"] for each in call("GET", f"{line.path}/readings")["items"][0]["deliveries"])

    # Once that tank takes no mixtures, a plan may keep those deliveries, but they can't be voided.
    call("PUT", f"{line.end_path}/tanks/{end_tanks.slop}", {"name": "tank", "capacity": BATCH})
    line.save_plan([], deliveries)
    assert call("DELETE", f"{line.path}/readings/{reading}", status=409)["code"] == "not_enough"


def ask_together(paths):
    """Gets the paths all at once, each as a different controller."""
    def ask(path):
        account = call("POST", "/accounts", {"name": "one of many", "role": "controller"}, quiet=True)["id"]
        token = call("POST", f"/accounts/{account}/token", quiet=True)["token"]
        return call("GET", path, quiet=True, token=token)

    with ThreadPoolExecutor(len(paths)) as pool:
        return list(pool.map(ask, paths))


def record(line, liters, deliveries, status=None):
    """Sends a reading that pumps the first queued batch."""
    reading = {"at": READ_AT, "pumped": {"batch": line.queued[0], "liters": liters}, "deliveries": deliveries}
    return call("POST", f"{line.path}/readings", reading, status)


def deliveries_to_slop(line, tanks, portion):
    """The most deliveries that a plan may have, over every terminal. `portion` is "mixed" or "margin"."""
    return [
        {"tank": tanks[n % TERMINALS].slop, "batch": line.queued[n % BATCHES], portion: True, "liters": 1000}
        for n in range(DELIVERIES)
    ]


def deliveries_of_the_whole_line(line):
    """Plans to push the whole line out, and returns the deliveries that the forecast gives."""
    line.save_plan([{"batch": line.queued[0], "liters": VOLUME, "liters_per_hour": VOLUME}], [])
    deliveries = [
        {"tank": each["tank"], "batch": each["batch"], "mixed": bool(each["mixed_with"]), "liters": each["liters"]}
        for each in call("GET", f"{line.end_path}/schedule")["arrivals"]
    ]

    # Splitting some of them brings a reading up to its limit.
    for n in range(DELIVERIES - len(deliveries)):
        deliveries[n % BATCHES]["liters"] -= 1
        deliveries.append({**deliveries[n % BATCHES], "liters": 1})
    return deliveries
