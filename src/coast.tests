// Helpers for the tests that start from README.md's example, the Coast line.
import time
import ./api { Volume }
import ./deliveries { Delivery }
import ./plans { Plan, PlannedRun }
import ./scenes {
  Account, BatchSetup, LineSetup, TankSettings, TerminalSetup, add_line, add_tank, batch_of, clean,
  mixed,
}

// A time of day, such as "07:00", on the day of README.md's example.
pub fn moment(at: Str) -> Moment {
  time.parse("2027-01-04T{at}:00Z") else panic("that isn't a time of day")
}

pub fn run_of(batch: Int, liters: Volume, not_before: Str? = none) -> PlannedRun {
  PlannedRun { batch, liters, liters_per_hour: 500_000, not_before: not_before.map(moment) }
}

pub fn plan_from(starts_at: Str, runs: List<PlannedRun>, planned: List<Delivery> = []) -> Plan {
  Plan { starts_at: moment(starts_at), runs, deliveries: planned }
}

pub fn coast_line(
  batches: List<BatchSetup>,
  mix_liters: (Int, Int) = (10_000, 20_000),
) -> LineSetup {
  LineSetup {
    name: "Coast",
    at: moment("06:00"),
    terminals: [
      TerminalSetup { name: "Midway", liters: 1_000_000, meters: 20_000, mix_liters: mix_liters.0 },
      TerminalSetup { name: "Harbor", liters: 2_000_000, meters: 40_000, mix_liters: mix_liters.1 },
    ],
    batches,
  }
}

// README.md's line, with no tanks. Batch 2 is the jet fuel.
pub fn open_bare_coast() -> Account {
  scenes.add_products(["diesel", "jet"])
  acme = scenes.add_account("acme", "shipper")
  add_line(coast_line([batch_of(acme, "diesel", 3_000_000)]))
  _ = scenes.add_batch(acme, "jet")
  acme
}

pub const j1 = TankSettings { name: "J1", product: "jet", capacity: 400_000 }
pub const d1 = TankSettings { name: "D1", product: "diesel", capacity: 5_000_000 }
pub const j2 = TankSettings { name: "J2", product: "jet", capacity: 5_000_000 }
pub const slop = TankSettings { name: "Slop", mixtures: [["diesel", "jet"]], capacity: 90_000 }

// README.md doesn't have this one. It's tank 5 where a test adds it at Harbor.
pub const j4 = TankSettings { name: "J4", product: "jet", capacity: 1_000_000 }

// README.md's line and tanks. Midway has J1 (1), and Harbor has D1 (2), J2 (3) and Slop (4).
pub fn open_coast() -> Account {
  acme = open_bare_coast()
  add_tank(1, j1)
  for tank in [d1, j2, slop] { add_tank(2, tank) }
  acme
}

pub const jet_to_j1 = clean(1, 2, 500_000)

// README.md's plan, with these further deliveries.
pub fn plan_coast(more: List<Delivery>, liters: Volume = 4_000_000) {
  scenes.save_plan(plan_from("06:00", [run_of(2, liters)], [jet_to_j1] + more))
}

// Records that as much of the batch was pumped as was drawn. Returns the reading's id.
pub fn pump_until(at: Str, batch: Int, drawn: List<Delivery>) -> Int {
  liters = drawn.sum(each => Int(each.liters))
  reply = scenes.pump_at(scenes.admin(), moment(at), batch, liters, drawn)
  expect reply.status() == 201
  reply.int_at("id")
}

// README.md's first reading, which there pumps batch 2.
pub fn pump_until_seven(batch: Int) { _ = pump_until("07:00", batch, [clean(2, 1, 500_000)]) }

// README.md's example, with its tanks, its plan and its 07:00 reading.
pub fn coast_at_seven() -> Account {
  acme = open_coast()
  plan_coast([])
  pump_until_seven(2)
  acme
}

// Follows the plan from 07:00 to 13:30, by when this tank at Harbor has 230,000 liters of clean jet
// fuel. Returns the reading's id.
pub fn pump_jet_into(tank: Int) -> Int {
  drawn = [
    clean(1, 2, 500_000),
    clean(2, 1, 2_500_000),
    mixed(4, 2, 20_000),
    clean(tank, 2, 230_000),
  ]
  pump_until("13:30", 2, drawn)
}
