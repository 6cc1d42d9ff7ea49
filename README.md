# Batches Along the Pipeline

An HTTP service on Postgres that derives where each fuel batch sits inside a pipeline, and predicts
when it will reach each terminal's valves. Controllers record metered volumes and a pumping plan.
Terminal operators get valve times and warnings about tank space, and shippers see their own product.

## Running it
Build it with `stet build`, and give it a database on Postgres 14 or later. It makes its own tables,
and listens on `HOST` and `PORT`, which are 127.0.0.1 and 8080 unless you set them.

    export ADMIN_TOKEN=$(openssl rand -hex 16)
    DATABASE_URL=postgres://user:password@localhost/pipeline tmp/main &

This opens a line with two terminals that's full of diesel, and plans a batch of jet fuel behind it.

    api() { path=$1; shift; curl -s "127.0.0.1:8080$path" -H "Authorization: Bearer $ADMIN_TOKEN" "$@"; echo; }
    api /products --json '{"name": "diesel"}'
    api /products --json '{"name": "jet"}'
    api /accounts --json '{"name": "Acme Fuels", "role": "shipper"}'
    api /lines --json '{"name": "Coast", "at": "2027-01-04T06:00:00Z",
      "terminals": [{"name": "Midway", "liters": 1000000, "meters": 20000, "mix_liters": 10000},
                    {"name": "Harbor", "liters": 2000000, "meters": 40000, "mix_liters": 20000}],
      "batches": [{"shipper": 2, "product": "diesel", "liters": 3000000}]}'
    api /terminals/1/tanks --json '{"name": "J1", "product": "jet", "capacity": 400000}'
    api /terminals/2/tanks --json '{"name": "D1", "product": "diesel", "capacity": 5000000}'
    api /terminals/2/tanks --json '{"name": "J2", "product": "jet", "capacity": 5000000}'
    api /terminals/2/tanks --json '{"name": "Slop", "mixtures": [["diesel", "jet"]], "capacity": 90000}'
    api /lines/1/batches --json '{"shipper": 2, "product": "jet"}'
    api /lines/1/plan -X PUT --json '{"starts_at": "2027-01-04T06:00:00Z",
      "runs": [{"batch": 2, "liters": 4000000, "liters_per_hour": 500000}],
      "deliveries": [{"tank": 1, "batch": 2, "liters": 500000}]}'

An hour later the controller records the meters. Midway is then told to open its tank at 08:01:12,
once the mixed zone has gone by, and is warned that the tank will be full at 08:49:12.

    api /lines/1/readings --json '{"at": "2027-01-04T07:00:00Z", "pumped": {"batch": 2, "liters": 500000},
      "deliveries": [{"tank": 2, "batch": 1, "liters": 500000}]}'
    api /lines/1/fill
    api /terminals/1/schedule
    api /batches/2

## Routes
An admin may do all that a controller may, and a controller all that an operator may. An operator
reaches only their own terminal. A refusal has an `error` in words, and usually a `code`. A write
can be retried under an `Idempotency-Key` header. Paged lists take `after` and `limit`.

| Who | Route | What it does |
|-|-|-|
| admin | `POST /accounts` | Adds an `admin`, a `controller`, a `shipper`, or an `operator` with a `terminal` |
| admin | `POST`, `DELETE /accounts/:id/token` | Replaces or revokes the account's bearer token |
| admin | `POST /products`, `POST /lines` | Adds a product, or opens a line |
| controller | `GET /lines`, `GET /lines/:line/terminals` | Lists them |
| controller | `POST /lines/:line/batches` | Adds a batch that's yet to be pumped |
| controller | `POST`, `GET /lines/:line/readings` | Records a reading, or lists them, newest first |
| controller | `DELETE /lines/:line/readings/:id` | Voids the latest reading |
| controller | `GET /lines/:line/fill` | Where every batch and mixed zone is, or was `?at=` a time |
| controller | `PUT`, `GET /lines/:line/plan` | The pumping plan |
| controller | `GET /lines/:line/schedules` | Every terminal's schedule |
| operator | `GET /terminals/:terminal/schedule` | Valve `switches`, `arrivals` and `warnings` |
| operator | `POST`, `GET /terminals/:terminal/tanks`, `PUT …/tanks/:id` | Adds, lists or changes tanks |
| operator | `POST …/tanks/:id/adjustments` | Changes a level by `liters`, which is negative for a truck's load |
| anyone signed in | `GET /products` | Lists them |
| shipper, controller | `GET /batches`, `GET /batches/:id` | A shipper's batches, and one's position, deliveries and arrivals |

- **A line** lists its terminals from the source outward, each with the size of the section that leads
  to it, and ends at the last. Its opening batches are listed furthest along first.
- **A mixed zone** counts as the head of the batch behind it. A delivery from it has `"mixed": true`.
- **A tank** takes its `product` clean, and a zone whose products are all in one of its `mixtures`.
- **A reading** has the liters since the last one. Without `pumped`, it says that the line stood still.
- **A plan's** liters are totals for each batch, and what's been recorded is taken off them. Times are
  projected from the last reading (`as_of`), or from `starts_at` if that's later. A run may have a
  `not_before`.
- **A warning** is `tank_full`, `no_tank` for fuel that reaches the end with no tank allowed to take
  it, or `unmet_delivery` for a delivery that the plan won't complete.

## What's proved
These are about the code that moves a line and routes its fuel, for every input that it returns on.
- The batches in each section add up exactly to its volume, and a reading never changes that volume.
- A reading loses and makes up nothing: what the line held of each batch, plus what was pumped, is
  what it now holds plus what tanks received.
- The batches always lie in the order that they entered, from one end of the line to the other.
- A terminal receives a batch only if that had reached it and hadn't wholly gone by. A single draw
  gets just its liters, and is refused just when too little passes that it names and its tank may take.
- A tank receives only its own clean product, or a mixed zone whose products are all in one of its
  listed mixtures. The same goes for each tank that a forecast picks. Working out which products a
  zone contains is only tested.

## What's checked at run time, or only tested
- A saved line is checked for its volumes and order each time it's read, and the database refuses a
  reading whose deliveries don't add up to what was pumped.
- The size and contents of mixed zones, and that sound readings are accepted, are tested
  against a model that moves one liter at a time.
- Projected times, and which tanks will overflow, are tested by running generated plans by their own
  forecasts.
- Tested by example: opening a line, positions, taking readings off the plan, the other warnings,
  what's saved and shown, voiding, and who may see what.
- That a reading counts once is tested with simultaneous requests, crashes and lost replies.
- test/largest.py runs the built server on lines that are at every limit.
