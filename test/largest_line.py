"""Runs the built server on a line that's at every limit, and prints how long each request takes."""
from concurrent.futures import ThreadPoolExecutor

from client import PRODUCTS, call

TERMINALS, TANKS, BATCHES = 30, 50, 250
SECTION = 10_000_000_000 // BATCHES * 8
BATCH = SECTION * TERMINALS // BATCHES


def add_tanks(terminal):
    """Returns a tank for each product, and the one tank that takes a mixture of them all."""
    def add(product, mixtures):
        body = {"name": "tank", "product": product, "mixtures": mixtures, "capacity": BATCH}
        return call("POST", f"/terminals/{terminal}/tanks", body, quiet=True)["id"]

    almost_all = [PRODUCTS[:n] + PRODUCTS[n + 1:] for n in range(12, 32)]
    clean = {product: add(product, almost_all) for product in PRODUCTS}
    for _ in range(TANKS - len(PRODUCTS) - 1):
        add(None, almost_all)
    return clean, add(None, almost_all[1:] + [PRODUCTS])


def ask_together(paths):
    """Gets the paths all at once, each as a different controller."""
    def ask(path):
        account = call("POST", "/accounts", {"name": "one of many", "role": "controller"}, quiet=True)["id"]
        token = call("POST", f"/accounts/{account}/token", quiet=True)["token"]
        return call("GET", path, quiet=True, token=token)

    with ThreadPoolExecutor(len(paths)) as pool:
        return list(pool.map(ask, paths))


def run_line(name, shipper, mix_liters):
    print(name)
    product_of = lambda n: PRODUCTS[n % len(PRODUCTS)]
    line = call("POST", "/lines", {
        "name": name,
        "at": "2020-01-01T00:00:00Z",
        "terminals": [
            {"name": f"T{n}", "liters": SECTION, "meters": 10_000_000, "mix_liters": mix_liters + n}
            for n in range(TERMINALS)
        ],
        "batches": [{"shipper": shipper, "product": product_of(n), "liters": BATCH} for n in range(BATCHES)],
    })
    path, terminals = f"/lines/{line['id']}", line["terminals"]
    tanks = [add_tanks(terminal) for terminal in terminals]
    queued = [
        call("POST", f"{path}/batches", {"shipper": shipper, "product": product_of(n)}, quiet=True)["id"]
        for n in range(BATCHES)
    ]

    call("PUT", f"{path}/plan", {
        "starts_at": "2020-01-01T00:00:00Z",
        "runs": [{"batch": batch, "liters": BATCH * 2, "liters_per_hour": 10_000} for batch in queued],
        "deliveries": [
            {"tank": tanks[n % TERMINALS][1], "batch": queued[n % BATCHES], "mixed": True, "liters": 1000}
            for n in range(1000)
        ],
    })
    call("GET", f"{path}/plan")
    call("GET", f"/terminals/{terminals[-1]}/tanks")
    assert call("GET", f"/terminals/{terminals[-1]}/schedule")["switches"]
    assert len(call("GET", f"{path}/schedules")) == TERMINALS
    assert call("GET", f"/batches/{queued[0]}")["arrivals"]
    for route, ids in [("/terminals/{}/schedule", terminals), ("/batches/{}", queued)]:
        assert all(reply["arrivals"] for reply in ask_together([route.format(n) for n in ids[:16]]))

    # One more batch than the line may hold.
    spans = call("GET", f"{path}/fill")["spans"]
    clean, slop = tanks[-1]
    one = {"tank": clean[spans[-1]["product"]], "batch": spans[-1]["batch"], "liters": 1}
    reading = {"at": "2020-01-02T00:00:00Z", "pumped": {"batch": queued[0], "liters": 1}, "deliveries": [one]}
    assert call("POST", f"{path}/readings", reading, 409)["code"] == "over_quota"

    # One reading pushes the whole line out, in the deliveries that the forecast gives.
    volume = SECTION * TERMINALS
    call("PUT", f"{path}/plan", {
        "starts_at": "2020-01-01T00:00:00Z",
        "runs": [{"batch": queued[0], "liters": volume, "liters_per_hour": volume}],
    })
    deliveries = [
        {"tank": each["tank"], "batch": each["batch"], "mixed": bool(each["mixed_with"]), "liters": each["liters"]}
        for each in call("GET", f"/terminals/{terminals[-1]}/schedule")["arrivals"]
    ]
    # Splitting some of them brings the reading up to its limit.
    for n in range(1000 - len(deliveries)):
        deliveries[n % BATCHES]["liters"] -= 1
        deliveries.append({**deliveries[n % BATCHES], "liters": 1})
    reading.update(pumped={"batch": queued[0], "liters": volume}, deliveries=deliveries)
    recorded = call("POST", f"{path}/readings", reading)["id"]
    assert {span["batch"] for span in call("GET", f"{path}/fill")["spans"]} == {queued[0]}
    assert sum(tank["level"] for tank in call("GET", f"/terminals/{terminals[-1]}/tanks")) == volume
    call("GET", f"{path}/readings")

    # That reading starts this plan early, and all its deliveries keep room at the last terminal.
    call("PUT", f"{path}/plan", {
        "starts_at": "2020-02-01T00:00:00Z",
        "runs": [{"batch": batch, "liters": BATCH * 3, "liters_per_hour": 20_000} for batch in queued],
        "deliveries": [
            {"tank": clean[product_of(n % BATCHES)], "batch": queued[n % BATCHES], "liters": BATCH // 50}
            for n in range(1000)
        ],
    })
    assert call("GET", f"{path}/schedules")[0]["switches"][0]["at"] == "2020-01-02T00:00:00.000Z"

    call("DELETE", f"{path}/readings/{recorded}")
    assert call("GET", f"{path}/fill")["spans"] == spans
    assert call("GET", f"/terminals/{terminals[-1]}/schedule")["switches"][0]["at"] == "2020-02-01T00:00:00.000Z"

    # Narrow margins cut each batch's clean fuel in three, and the widest take all of it.
    call("PUT", f"{path}/plan", {
        "starts_at": "2020-01-01T00:00:00Z",
        "runs": [{"batch": batch, "liters": BATCH * 3, "liters_per_hour": 20_000} for batch in queued],
        "deliveries": [
            {"tank": tanks[n % TERMINALS][1], "batch": queued[n % BATCHES], "margin": True, "liters": 1000}
            for n in range(1000)
        ],
    })
    for width in [BATCH // 10, SECTION]:
        for terminal in terminals:
            call("PUT", f"/terminals/{terminal}/margin", {"before_liters": width, "after_liters": width}, quiet=True)
        assert all(any(each["margin"] for each in one["arrivals"]) for one in call("GET", f"{path}/schedules"))
        assert any(each["margin"] for each in call("GET", f"/batches/{queued[0]}")["arrivals"])

    # The largest reading again, with all its clean fuel as margin.
    reading["deliveries"] = [each if each["mixed"] else {**each, "tank": slop, "margin": True} for each in deliveries]
    recorded = call("POST", f"{path}/readings", reading)["id"]
    assert any(each["margin"] for each in call("GET", f"{path}/readings")["items"][0]["deliveries"])

    # Once that tank takes no mixtures, a plan may keep those deliveries, but they can't be voided.
    call("PUT", f"/terminals/{terminals[-1]}/tanks/{slop}", {"name": "tank", "capacity": BATCH})
    finished = {"starts_at": "2020-01-01T00:00:00Z", "runs": [], "deliveries": reading["deliveries"]}
    call("PUT", f"{path}/plan", finished)
    assert call("DELETE", f"{path}/readings/{recorded}", status=409)["code"] == "not_enough"
