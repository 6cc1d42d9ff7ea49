# Batches Along the Pipeline

A fuel pipeline carries different products back to back, so pumping one in pushes the others along.
This HTTP service works out where each batch of fuel is, and predicts when it will reach each terminal.
Controllers tell it what the meters counted and what they plan to pump. Terminal operators get the times
to switch their valves, and warnings about tank space. Shippers see where their own fuel is, and are
warned if it will fall short or have no tank. The service keeps its data in Postgres.

## Terms
- A **line** runs from one source past its **terminals**, and ends at the last. The pipe that leads to a
  terminal is that terminal's **section**. A line is always full, so as much leaves it as enters.
- A **batch** is one shipper's lot of one product, such as diesel or jet fuel.
- A **mixed zone**, or just a zone, is the stretch where two products have blended as they travel. It
  counts as the head of the batch behind it. Fuel that isn't in a zone is **clean**.
- A **tank** may take its own `product` clean, and a zone whose products are all in one of its `mixtures`.
  A **slop** tank is one that's kept for mixed fuel, and has no product of its own.
- **Margin** is the clean fuel on each side of a zone that a terminal sends to slop with it, since a real
  zone never arrives to the liter. Margin is said to **guard** that zone's mixture.
- A **delivery** is so many liters of one batch, drawn from the line into one tank.
- A **reading** records what the meters counted since the last one: the liters that were pumped in, and
  the deliveries that were made. To **void** a reading is to take it back.
- A **plan** lists the deliveries to make, and the **runs** to pump. A run is so many liters of one batch,
  at a set rate.
- The **forecast** is what will happen if the rest of the plan is followed. A terminal's part of it is its
  **schedule**.

## Running it
You need Stet and an empty database on Postgres 14 or later, and this example uses curl, jq and openssl.
Put your own database's address in the first line. The server makes its own tables, and listens on `HOST`
and `PORT`, which are 127.0.0.1 and 8080 unless you set them.

```sh
export DATABASE_URL=postgres://user:password@localhost/pipeline
export ADMIN_TOKEN=$(openssl rand -hex 16)
stet build
tmp/main > server.log 2>&1 &
curl -s -o /dev/null --retry 30 --retry-delay 1 --retry-connrefused 127.0.0.1:8080/healthz
api() { route=$1; shift; curl -s "127.0.0.1:8080$route" -H "Authorization: Bearer $ADMIN_TOKEN" "$@" | jq -c .; }
```

First open the Coast line, which has two terminals and is full of diesel. Then give it four tanks, and
plan a batch of jet fuel behind the diesel, of which Midway is to take 500,000 liters.

```sh
api /products --json '{"name": "diesel"}'
api /products --json '{"name": "jet"}'
api /accounts --json '{"name": "Acme Fuels", "role": "shipper"}'
api /lines --json '{"name": "Coast", "at": "2027-01-04T06:00:00Z",
  "terminals": [{"name": "Midway", "liters": 1000000, "meters": 20000, "mix_liters": 10000},
                {"name": "Harbor", "liters": 2000000, "meters": 40000, "mix_liters": 20000}],
  "batches": [{"shipper": 2, "product": "diesel", "liters": 3000000}]}'
api /terminals/1/tanks --json '{"name": "J1", "product": "jet", "capacity": 400000}'
api /terminals/2/tanks --json '{"name": "D1", "product": "diesel", "capacity": 5000000}'
api /terminals/2/tanks --json '{"name": "J2", "product": "jet", "capacity": 5000000}'
api /terminals/2/tanks --json '{"name": "Slop", "mixtures": [["diesel", "jet"]], "capacity": 90000}'
api /lines/1/batches --json '{"shipper": 2, "product": "jet"}'
api /lines/1/plan -X PUT --json '{"starts_at": "2027-01-04T06:00:00Z",
  "runs": [{"batch": 2, "liters": 4000000, "liters_per_hour": 500000}],
  "deliveries": [{"tank": 1, "batch": 2, "liters": 500000}]}'
```

The replies give the ids of the shipper, the line, the four tanks and the new batch.

```json
{"id":2}
{"id":1,"terminals":[1,2],"batches":[1]}
{"id":1}
{"id":2}
{"id":3}
{"id":4}
{"id":2}
```

An hour later, record the meters, and ask for Midway's schedule.

```sh
api /lines/1/readings --json '{"at": "2027-01-04T07:00:00Z", "pumped": {"batch": 2, "liters": 500000},
  "deliveries": [{"tank": 2, "batch": 1, "liters": 500000}]}'
api /terminals/1/schedule | jq -c '.switches[], .warnings[]'
```

Midway is to open J1 at 08:01:12, once the zone has gone by, and close it an hour later. It's warned that
the tank will be full before then.

```json
{"id":1}
{"at":"2027-01-04T07:00:00.000Z","to":"onward","batch":1,"mixed":false,"margin":false}
{"at":"2027-01-04T08:01:12.000Z","to":"tank","tank":1,"batch":2,"mixed":false,"margin":false}
{"at":"2027-01-04T09:01:12.000Z","to":"onward","batch":2,"mixed":false,"margin":false}
{"kind":"tank_full","tank":1,"at":"2027-01-04T08:49:12.000Z","excess_liters":100000}
```

The zone will pass Harbor from 13:00:00 to 13:02:24. Give Harbor a margin, and ask for its schedule.

```sh
api /terminals/2/margin -X PUT --json '{"before_liters": 5000, "after_liters": 10000}'
api /terminals/2/schedule | jq -c '.switches[]'
```

Harbor is to switch from D1 to Slop a little before the zone, and to J2 a little after it.

```json
{"at":"2027-01-04T07:00:00.000Z","to":"tank","tank":2,"batch":1,"mixed":false,"margin":false}
{"at":"2027-01-04T12:59:24.000Z","to":"tank","tank":4,"batch":1,"mixed":false,"margin":true}
{"at":"2027-01-04T13:03:36.000Z","to":"tank","tank":3,"batch":2,"mixed":false,"margin":false}
```

The next reading is taken while Slop is open, so it says which liters were `mixed` and which were `margin`.
The batch's own view then shows what has been delivered of it.

```sh
api /lines/1/readings --json '{"at": "2027-01-04T13:03:00Z", "pumped": {"batch": 2, "liters": 3025000},
  "deliveries": [{"tank": 1, "batch": 2, "liters": 500000},
                 {"tank": 2, "batch": 1, "liters": 2495000},
                 {"tank": 4, "batch": 1, "margin": true, "liters": 5000},
                 {"tank": 4, "batch": 2, "mixed": true, "liters": 20000},
                 {"tank": 4, "batch": 2, "margin": true, "liters": 5000}]}'
api /batches/2 | jq -c '.delivered[]'
```

```json
{"id":2}
{"terminal":1,"terminal_name":"Midway","mixed":false,"margin":false,"liters":500000}
{"terminal":2,"terminal_name":"Harbor","mixed":true,"margin":false,"liters":20000}
{"terminal":2,"terminal_name":"Harbor","mixed":false,"margin":true,"liters":5000}
```

## Routes
An admin may do all that a controller may, and a controller all that an operator may. An operator
reaches only their own terminal. A refusal has an `error` in words, and usually a `code`. A write
can be retried under an `Idempotency-Key` header. Paged lists take `after` and `limit`.

| Who | Route | What it does |
|-|-|-|
| admin | `POST /accounts` | Adds an `admin`, a `controller`, a `shipper`, or an `operator` with a `terminal` |
| admin | `POST`, `DELETE /accounts/:id/token` | Replaces or revokes the account's bearer token |
| admin | `POST /products`, `POST /lines` | Adds a product, or opens a line |
| controller | `GET /lines`, `GET /lines/:line/terminals` | Lists them |
| controller | `POST /lines/:line/batches` | Adds a batch that's yet to be pumped |
| controller | `POST`, `GET /lines/:line/readings` | Records a reading, or lists them, newest first |
| controller | `DELETE /lines/:line/readings/:id` | Voids the latest reading |
| controller | `GET /lines/:line/fill` | Where every batch and mixed zone is, or was `?at=` a time |
| controller | `PUT`, `GET /lines/:line/plan` | The pumping plan |
| controller | `GET /lines/:line/schedules` | Every terminal's schedule |
| operator | `GET /terminals/:terminal/schedule` | Valve `switches`, `arrivals` and `warnings` |
| operator | `POST`, `GET /terminals/:terminal/tanks`, `PUT …/tanks/:id` | Adds, lists or changes tanks |
| operator | `POST …/tanks/:id/adjustments` | Changes a level by `liters`, which is negative for a truck's load |
| operator | `PUT`, `GET /terminals/:terminal/margin` | Its `before_liters` and `after_liters`, each from 0 to its section's liters |
| anyone signed in | `GET /products` | Lists them |
| shipper, controller | `GET /batches`, `GET /batches/:id` | A shipper's batches, and one's position, deliveries, arrivals and `warnings` |

- **A line** lists its terminals from the source outward, each with the size of its section. A zone grows
  to a section's `mix_liters` as it enters. The opening batches are listed furthest along first.
- **A reading** is refused unless as many liters left the line as entered it. Without `pumped`, it says that
  the line stood still.
- **A void** gets `not_enough` if a tank holds less than the reading put into it, has changed product,
  or may no longer take that mixture or margin.
- **Margin,** in a forecast, is the clean fuel that passes within the terminal's `before_liters` ahead of a
  zone or `after_liters` behind one. Near two zones, it guards the one that has passed. Only a tank for the
  guarded mixture takes it. A reading may record any clean liters as margin, whatever the setting, into a
  tank that has their product in one of its `mixtures`.
- **A plan's** liters are totals for each batch, and what's been recorded is taken off them. Times are
  projected from the last reading (`as_of`), or from `starts_at` if that's later. A run may have a
  `not_before`. If the last reading pumped a batch that has a run, even a finished one, the plan is under
  way, whenever it was saved. It then waits neither for `starts_at` nor for that run's `not_before`. Later
  runs still wait for their own.
- **A planned delivery** is `not_allowed` if its tank isn't for the batch's product, or for a zone or
  margin, has it in no mixture. That applies only while it has liters left once the readings are taken
  off the plan. So leave a finished one in the plan, even if its tank is put to another use.
- **To plan a stop partway through a batch,** set its run's `not_before` to the time to resume, and
  record that the line stands still, with a reading that has no `pumped`.
- **Unplanned fuel** that reaches the end of the line goes to the tanks that may take it, in the order
  they were added. A tank's *kept room* is for the planned deliveries that it's still to get, and the rest
  is *spare*. Unplanned fuel fills the tanks' spare room, then their kept room, and then overfills the first.
- **A warning** is `tank_full`, `no_tank` for fuel that reaches the end with no tank allowed to take
  it, or `unmet_delivery` for a delivery that the plan won't complete. If a tank is above its capacity
  already, its `tank_full` is `at` the schedule's `as_of`, whatever the plan says.
- **A batch's `warnings`** are the schedules' `no_tank` and `unmet_delivery` that name it, each with its
  `terminal` and `terminal_name`. A shipper isn't told what a zone is mixed with or what margin guards. So
  they get one `no_tank` for each arrival that isn't drawn at the end of the line, with only their own product
  in `products`. The arrival whose `from` is the warning's `at` says whether it's zone or margin.

## Cautions
- **A run that's cut short is dropped with no warning.** Once a reading pumps another batch behind it, the
  rest of the run leaves the forecast. Only a delivery that was planned for those liters is warned of.
- **A delivery that's planned partway through a batch counts what the terminal has had already,** even in
  its other tanks. So add those liters to it, or its tank may never open.
- **A tank's mixtures can be changed while it holds fuel,** and the forecast then sends the new mixture in
  on top. Only a change of product needs an empty tank.
- **A void can take out fuel that trucks brought.** The service can't know what an adjustment put into a
  tank, so it can't tell if trucks have replaced the reading's fuel in a tank that may still take it.
- **Of two controllers who edit the plan together, the last to save wins.** Neither is told.
- **An older build shouldn't be run on a newer database.** It may start, and then erase what it doesn't
  know of, such as the margin that's due behind a zone.

## What's proved
These hold whenever the code that moves a line and routes its fuel gives an answer. They don't cover
what's listed under "What's only tested", such as the valve times.

**The line**
- The batches in each section add up exactly to its volume, and a reading never changes that volume.
  The spans in a line's `fill` cover it with no gap or overlap, in liters.
- The batches always lie in the order that they entered, from one end of the line to the other.
- Wherever two products meet in a section, the one behind is mixed with all that's in the fuel ahead.
- No liter loses a product as it goes through a section, so mixed fuel never turns clean. Over a whole
  reading, the number of a batch's liters that have a product in them never falls, counting what tanks
  received.
- Clean fuel never enters a section right behind a zone that's smaller than that section's `mix_liters`.

**A reading**
- It loses and makes up nothing: what the line held of each batch, plus what was pumped, is what it
  now holds plus what tanks received.
- Each tank gets just the liters named for it, of each batch's clean product, margin and zone.
- A terminal receives a batch only if that had reached it and hadn't wholly gone by.
- A tank receives only its own clean product, a zone whose products are all in one of its mixtures, or
  margin whose product is in one of them.
- Its deliveries aren't refused if they balance what was pumped, their tanks are on the line, and enough
  fuel passes for each. Enough means that what the tank may take covers that delivery and the terminal's
  earlier ones of the same fuel, counting margin as clean.

**A forecast**
- It has every terminal. All the liters still to be pumped pass the first, as many as one lets by pass
  the next, and none go on from the last.
- It sends an arrival only to a tank of that terminal that may take what the arrival is said to
  contain, or for margin, the mixture that it guards. Fuel goes `nowhere` only at the end of the line,
  when no tank there may take it.
- A tank that's sent more than it has room for gets `tank_full`, with the exact excess. Fuel that goes
  nowhere gets `no_tank`. Each liter of a delivery that's still planned is sent or is counted in an
  `unmet_delivery`.
- A tank that's overfull already gets `tank_full` at the `as_of` that the forecast is given, whenever the
  plan starts.
- No request makes a forecast without first waiting its turn.

**Single steps of a forecast,** each proved of the facts that it's given
- A clean liter is margin just if it's within the terminal's margin of a zone. If it's near two zones, it
  guards the one that has passed. It's routed as that margin. With no margin set, no liter is margin.
- At the last terminal, each tank keeps room for the planned liters that it will still get. Unplanned fuel
  never takes that room while another tank that may take the fuel has room to spare.
- If a tank there has room for its planned liters, it's overfilled only when some fuel that it's sent has
  no other place: every tank that may take that fuel ends up full.
- A run that's being pumped goes first, and loses its `not_before`. No other run loses its own.

**A batch's warnings**
- From one terminal's forecast, a batch gets just its own unmet deliveries, in order, and `no_tank`
  warnings that add up to just its liters that go nowhere. It gets no other warning.
- In the version for shippers, `no_tank` names only the batch's own product.

## What's checked at run time
A saved line is checked for its volumes, order and zones each time it's read. The database refuses to
commit a change, from any route or program, unless:
- A reading's deliveries add up to what was pumped, and are voided just when it is.
- A tank's level equals its adjustments plus its deliveries that aren't voided.
- What was pumped of each batch equals what the latest saved line holds of it plus what was delivered.
- A new delivery's tank is on the line, and may take that product, mixture or margin.

All history is kept, with no quota on adjustments. These checks add up that of a tank and of the
batches in the line, so writes slow as it grows. A tank with 100,000 deliveries adds about 20 ms, and a
batch with 15,000 adds about 70 ms. A tank with 5 million adjustments adds over a second.

## What's only tested
- **Around the proved code,** tests cover who may call each route, loading the line, tanks and plan, saving
  the result and writing the reply. They also cover data that an older build saved, that a reading counts
  once, and that one account's forecasts don't hold up the others.
- **For a line,** they check that it opens with its batches in the order given, and that a zone is no larger
  than it should be and has no product that it shouldn't. They check each span's batch, mixture and meters.
- **For a reading,** they cover sharing one zone among tanks that each take a different part of it, and the
  other grounds for refusing it, such as its time, or pumping a batch again after another has entered.
- **For a void or a plan,** they check when it's refused, and what's left of a plan once the readings are
  taken off it.
- **For a forecast,** they check these:
  - Every time is right, including a warning's, the `as_of`, and whether `starts_at` is skipped.
  - The right batch and mixture pass at each time, so a zone is never forecast as clean.
  - A delivery is made when it can be, and gets no more than was planned.
  - No `tank_full` or `unmet_delivery` is needless, and `short_liters` isn't too high.
  - Unplanned fuel fills the tanks in order, and `no_tank` names the right products.
  - Each proved step is given the right facts, such as margin settings, nearby zones, tank levels and whether
    a run is being pumped, and its answer is used unchanged.
- **For a batch's warnings,** they check that a shipper is sent the version for shippers, and that the list has
  every terminal's warnings, in order and under the right name. They also check where a `no_tank` is split,
  and that the warnings agree with the arrivals beside them.

Besides fixed examples, the tests work in these ways.
- Generated lines, forecasts, readings, voids and restarts are compared with a model that moves one liter
  at a time.
- Generated plans are carried out by their own forecasts. Recording part of one has to leave the rest as it
  was, unless unplanned margin uses up a planned delivery, as NOTES.md allows.
- Plans, voids and a batch's warnings are tried after generated changes to tanks.
- What a recorded zone covers of a plan is compared with a search of every way to count it.
- A few fixed scenes are played in two worlds that differ in one secret, and an outsider who tries every
  route has to be sent the same bytes in both. The secrets are who ships a batch, another batch's product,
  what a zone is mixed with, what margin guards, and another terminal's tank levels. NOTES.md says what a
  shipper can still infer.
- Readings are sent at the same time, and retried through crashes and lost replies.
- The scripts in test/ run the built server on lines that are at every limit, with 16 accounts asking for
  forecasts at once. They also page through the largest readings, and get a batch with 1,000 unmet deliveries.
