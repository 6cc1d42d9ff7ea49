# Batches Along the Pipeline

An HTTP service on Postgres that derives where each fuel batch sits inside a pipeline, and predicts
when it will reach each terminal's valves. Controllers record metered volumes and a pumping plan.
Terminal operators get valve times and warnings about tank space, and shippers see their own product,
with a warning if it will fall short or have no tank.

## Running it
Build it with `stet build`, and give it a database on Postgres 14 or later. It makes its own tables,
and listens on `HOST` and `PORT`, which are 127.0.0.1 and 8080 unless you set them.

    export ADMIN_TOKEN=$(openssl rand -hex 16)
    DATABASE_URL=postgres://user:password@localhost/pipeline tmp/main &

This opens a line with two terminals that's full of diesel, and plans a batch of jet fuel behind it.

    api() { path=$1; shift; curl -s "127.0.0.1:8080$path" -H "Authorization: Bearer $ADMIN_TOKEN" "$@"; echo; }
    api /products --json '{"name": "diesel"}'
    api /products --json '{"name": "jet"}'
    api /accounts --json '{"name": "Acme Fuels", "role": "shipper"}'
    api /lines --json '{"name": "Coast", "at": "2027-01-04T06:00:00Z",
      "terminals": [{"name": "Midway", "liters": 1000000, "meters": 20000, "mix_liters": 10000},
                    {"name": "Harbor", "liters": 2000000, "meters": 40000, "mix_liters": 20000}],
      "batches": [{"shipper": 2, "product": "diesel", "liters": 3000000}]}'
    api /terminals/1/tanks --json '{"name": "J1", "product": "jet", "capacity": 400000}'
    api /terminals/2/tanks --json '{"name": "D1", "product": "diesel", "capacity": 5000000}'
    api /terminals/2/tanks --json '{"name": "J2", "product": "jet", "capacity": 5000000}'
    api /terminals/2/tanks --json '{"name": "Slop", "mixtures": [["diesel", "jet"]], "capacity": 90000}'
    api /lines/1/batches --json '{"shipper": 2, "product": "jet"}'
    api /lines/1/plan -X PUT --json '{"starts_at": "2027-01-04T06:00:00Z",
      "runs": [{"batch": 2, "liters": 4000000, "liters_per_hour": 500000}],
      "deliveries": [{"tank": 1, "batch": 2, "liters": 500000}]}'

An hour later the controller records the meters. Midway is then told to open its tank at 08:01:12,
once the mixed zone has gone by, and is warned that the tank will be full at 08:49:12.

    api /lines/1/readings --json '{"at": "2027-01-04T07:00:00Z", "pumped": {"batch": 2, "liters": 500000},
      "deliveries": [{"tank": 2, "batch": 1, "liters": 500000}]}'
    api /lines/1/fill
    api /terminals/1/schedule
    api /batches/2

A real zone never arrives to the liter, so Harbor cuts wide of it. With this margin, Slop opens at
12:59:24 and not 13:00:00, and J2 at 13:03:36 and not 13:02:24. The reading is taken partway through
that cut, and records the clean fuel that went into Slop as `margin`.

    api /terminals/2/margin -X PUT --json '{"before_liters": 5000, "after_liters": 10000}'
    api /terminals/2/schedule
    api /lines/1/readings --json '{"at": "2027-01-04T13:03:00Z", "pumped": {"batch": 2, "liters": 3025000},
      "deliveries": [{"tank": 1, "batch": 2, "liters": 500000},
                     {"tank": 2, "batch": 1, "liters": 2495000},
                     {"tank": 4, "batch": 1, "margin": true, "liters": 5000},
                     {"tank": 4, "batch": 2, "mixed": true, "liters": 20000},
                     {"tank": 4, "batch": 2, "margin": true, "liters": 5000}]}'

## Routes
An admin may do all that a controller may, and a controller all that an operator may. An operator
reaches only their own terminal. A refusal has an `error` in words, and usually a `code`. A write
can be retried under an `Idempotency-Key` header. Paged lists take `after` and `limit`.

| Who | Route | What it does |
|-|-|-|
| admin | `POST /accounts` | Adds an `admin`, a `controller`, a `shipper`, or an `operator` with a `terminal` |
| admin | `POST`, `DELETE /accounts/:id/token` | Replaces or revokes the account's bearer token |
| admin | `POST /products`, `POST /lines` | Adds a product, or opens a line |
| controller | `GET /lines`, `GET /lines/:line/terminals` | Lists them |
| controller | `POST /lines/:line/batches` | Adds a batch that's yet to be pumped |
| controller | `POST`, `GET /lines/:line/readings` | Records a reading, or lists them, newest first |
| controller | `DELETE /lines/:line/readings/:id` | Voids the latest reading |
| controller | `GET /lines/:line/fill` | Where every batch and mixed zone is, or was `?at=` a time |
| controller | `PUT`, `GET /lines/:line/plan` | The pumping plan |
| controller | `GET /lines/:line/schedules` | Every terminal's schedule |
| operator | `GET /terminals/:terminal/schedule` | Valve `switches`, `arrivals` and `warnings` |
| operator | `POST`, `GET /terminals/:terminal/tanks`, `PUT …/tanks/:id` | Adds, lists or changes tanks |
| operator | `POST …/tanks/:id/adjustments` | Changes a level by `liters`, which is negative for a truck's load |
| operator | `PUT`, `GET /terminals/:terminal/margin` | Its `before_liters` and `after_liters`, each from 0 to its section's liters |
| anyone signed in | `GET /products` | Lists them |
| shipper, controller | `GET /batches`, `GET /batches/:id` | A shipper's batches, and one's position, deliveries, arrivals and `warnings` |

- **A line** lists its terminals from the source outward, each with the size of the section that leads
  to it, and ends at the last. Its opening batches are listed furthest along first.
- **A mixed zone** counts as the head of the batch behind it, and grows to a section's `mix_liters` as it
  enters. A delivery from it has `"mixed": true`.
- **A tank** takes its `product` clean, and a zone whose products are all in one of its `mixtures`.
- **Margin** is clean fuel that's cut with a zone, and is shown with `"margin": true`. In a forecast it's
  what passes within the terminal's `before_liters` ahead of a zone or `after_liters` behind one. It
  *guards* that zone's mixture, and only a tank for the mixture takes it. A reading may record any clean
  liters as margin, whatever the setting, into a tank that has their product in one of its `mixtures`.
- **A reading** has the liters since the last one, and is refused unless as many left the line as entered
  it. Without `pumped`, it says that the line stood still.
- **A void** gets `not_enough` if a tank holds less than the reading put into it, has changed product,
  or may no longer take that mixture or margin. The service can't know what an adjustment put into a
  tank. So if trucks have replaced the fuel in a tank that may still take it, a void takes out theirs.
- **A plan's** liters are totals for each batch, and what's been recorded is taken off them. Times are
  projected from the last reading (`as_of`), or from `starts_at` if that's later. A run may have a
  `not_before`. If the last reading pumped a batch that has a run, even a finished one, the plan is under
  way, whenever it was saved. It then waits neither for `starts_at` nor for that run's `not_before`. Later
  runs still wait for their own.
- **A planned delivery** is `not_allowed` if its tank isn't for the batch's product, or for a zone or
  margin, has it in no mixture. That applies only while it has liters left once the readings are taken
  off the plan. So leave a finished one in the plan, even if its tank is put to another use.
- **To plan a stop partway through a batch,** set its run's `not_before` to the time to resume, and
  record that the line stands still, with a reading that has no `pumped`.
- **Unplanned fuel** that reaches the end of the line goes to the tanks that may take it, in the order
  they were added. A tank's *kept room* is for the planned deliveries that it's still to get, and the rest
  is *spare*. Unplanned fuel fills the tanks' spare room, then their kept room, and then overfills the first.
- **A warning** is `tank_full`, `no_tank` for fuel that reaches the end with no tank allowed to take
  it, or `unmet_delivery` for a delivery that the plan won't complete. If a tank is above its capacity
  already, its `tank_full` is `at` the schedule's `as_of`, whatever the plan says.
- **A batch's `warnings`** are the schedules' `no_tank` and `unmet_delivery` that name it, each with its
  `terminal` and `terminal_name`. A shipper isn't told what a zone is mixed with or what margin guards, so
  their `no_tank` has only their own product in `products`, and isn't split where the mixture changes.
  The arrival at that terminal whose `from` is the warning's `at` says whether it's zone or margin.

## What's proved
These hold whenever the code that moves a line and routes its fuel gives an answer. Loading the line,
tanks and plan, saving the result, and writing the reply aren't proved, but are checked at run time or
tested.

**The line**
- The batches in each section add up exactly to its volume, and a reading never changes that volume.
  The spans that are shown cover it with no gap or overlap, in liters. Which batch and mixture a span
  names is only tested.
- The batches always lie in the order that they entered, from one end of the line to the other. That
  a line opens with them in the order given is only tested.
- Wherever two products meet in a section, the one behind is mixed with all that's in the fuel ahead.
- No liter loses a product as it goes through a section, so mixed fuel never turns clean. Over a whole
  reading, the number of a batch's liters that have a product in them never falls, counting what tanks
  received.
- Clean fuel never enters a section right behind a zone that's smaller than that section's `mix_liters`.
  That a zone is no larger than it should be, and has no product that it shouldn't, is only tested.

**A reading**
- It loses and makes up nothing: what the line held of each batch, plus what was pumped, is what it
  now holds plus what tanks received.
- Each tank gets just the liters named for it, of each batch's clean product, margin and zone.
- A terminal receives a batch only if that had reached it and hadn't wholly gone by.
- A tank receives only its own clean product, a zone whose products are all in one of its mixtures, or
  margin whose product is in one of them.
- It's accepted if it balances, its tanks are on the line, and enough fuel passes for each delivery.
  Enough means that what the tank may take covers that delivery and the terminal's earlier ones of the
  same fuel, counting margin as clean. Sharing one zone among tanks that each take a different part of it
  is only tested. So are the other grounds for refusing a reading, such as its time, or pumping a batch
  again after another has entered behind it.

**A forecast**
- It has every terminal. All the liters still to be pumped pass the first, as many as one lets by pass
  the next, and none go on from the last.
- It sends an arrival only to a tank of that terminal that may take what the arrival is said to
  contain, or for margin, the mixture that it guards. Fuel goes `nowhere` only at the end of the line,
  when no tank there may take it.
- A tank that's sent more than it has room for gets `tank_full`, with the exact excess. Fuel that goes
  nowhere gets `no_tank`. Each liter of a delivery that's still planned is sent or is counted in an
  `unmet_delivery`.
- A tank that's overfull already gets `tank_full` at the `as_of` that the forecast is given, whenever the
  plan starts.
- These are only tested:
  - that this `as_of` is the schedule's, and every other time, including a warning's;
  - which batch and mixture pass when, and so that a zone is never forecast as clean;
  - what's still planned, once the readings are taken off the plan;
  - that a delivery is made when it can be, and gets no more than was planned;
  - that no `tank_full` or `unmet_delivery` is needless, and that `short_liters` isn't too high;
  - the order in which unplanned fuel fills the tanks, and the products that `no_tank` names.

**Single steps of a forecast**

Each of these is proved of one step. That the forecast gives the step the right facts, such as margin
settings, nearby zones, tank levels and whether a run is being pumped, and then uses its answer
unchanged, is only tested.
- A clean liter is margin just if it's within the terminal's margin of a zone. If it's near two zones, it
  guards the one that has passed. It's routed as that margin. With no margin set, no liter is margin.
- At the last terminal, each tank keeps room for the planned liters that it will still get. Unplanned fuel
  never takes that room while another tank that may take the fuel has room to spare.
- If a tank there has room for its planned liters, it's overfilled only when some fuel that it's sent has
  no other place: every tank that may take that fuel ends up full.
- A run that's being pumped goes first, and loses its `not_before`. No other run loses its own. Skipping
  `starts_at` is only tested.

**A batch's warnings**
- From one terminal's forecast, a batch gets just its own unmet deliveries, in order, and `no_tank`
  warnings that add up to just its liters that go nowhere. It gets no other warning.
- In the version for shippers, `no_tank` names only the batch's own product.
- These are only tested:
  - that a shipper is sent that version;
  - that the list has every terminal's warnings, in order and under the right name;
  - where a `no_tank` is split, and that the warnings agree with the arrivals beside them.

**Taking turns**
- No request makes a forecast without first waiting its turn. That this keeps one account from holding up
  the others is only tested.

## What's checked at run time
A saved line is checked for its volumes, order and zones each time it's read. The database refuses to
commit a change, from any route or program, unless:
- A reading's deliveries add up to what was pumped, and are voided just when it is.
- A tank's level equals its adjustments plus its deliveries that aren't voided.
- What was pumped of each batch equals what the latest saved line holds of it plus what was delivered.
- A new delivery's tank is on the line, and may take that product, mixture or margin.

All history is kept, with no quota on adjustments. These checks add up that of a tank and of the
batches in the line, so writes slow as it grows. A tank with 100,000 deliveries adds about 20 ms, and a
batch with 15,000 adds about 70 ms. A tank with 5 million adjustments adds over a second.

## What's only tested
- **Against a model that moves one liter at a time,** on generated inputs: opening a line; the size
  and contents of zones; sharing a zone among tanks, in any order; a forecast's margins, routes, times,
  valve switches and warnings; and the server's line, tank levels and shippers' totals across readings,
  refusals, voids, adjustments, changes of a tank's product and restarts.
- **On generated plans:** a line can be run by its forecast, and recording part of one leaves the rest
  of its arrivals and warnings as they were, unless unplanned margin uses up a planned delivery, as
  NOTES.md allows. Across readings, stops, voids and new plans, schedules and shippers' arrivals wait
  just when they should. A batch's warnings are compared with the schedules and with its arrivals. After
  readings and changes to tanks, a plan is `not_allowed` just for liters that the forecast has left.
- **Against a search of every way to count a zone:** that recorded fuel covers all that it can of a plan,
  whatever its products are called.
- **On generated changes to a tank:** that a void is refused just when the tank has changed product or may
  no longer take its fuel.
- **In two worlds that differ in one secret,** where an outsider tries every route and has to be sent
  the same bytes: who ships a batch, another batch's product, what a zone is mixed with, what margin
  guards, and another terminal's tank levels. These are a few fixed scenes. NOTES.md says what a shipper
  can still infer.
- **With simultaneous requests, crashes and lost replies:** that a reading counts once.
- **By example:** distances in meters, readings that depart from the plan, data that an older build
  saved, and who may call each route.
- **On the built server:** test/largest_*.py run lines that are at every limit, with 16 accounts asking
  for forecasts at once. test/long_list.py pages through the largest readings, and test/many_warnings.py
  gets a batch that has 1,000 unmet deliveries.
