// Helpers that read line 1's schedules from the server, and build the warnings to expect in them.
import json
import time
import server/scenarios { TestClient }
import ./deliveries { Delivery }
import ./forecast { NoTank, TankFull, UnmetDelivery, Warning }
import ./scenes { admin }
import ./schedules { Schedule }

pub fn schedule_for(client: TestClient, terminal: Int) -> Schedule {
  json.decode<Schedule>(client.get("/terminals/{terminal}/schedule").body)
}

pub fn schedule_at(terminal: Int) -> Schedule { schedule_for(admin(), terminal) }

pub fn all_schedules() -> List<Schedule> {
  json.decode<List<Schedule>>(admin().get("/lines/1/schedules").body)
}

// Writes each switch as "08:01:12 tank 1" or "09:01:12 onward".
pub fn valves(schedule: Schedule) -> List<Text> {
  schedule.switches.map(each => {
    tank = if each.tank is some(id) { " {id}" } else { "" }
    "{time.format(each.at)[11..19]} {each.to.name}{tank}"
  })
}

// Writes each arrival as "20000 mixed of 2 to 4", which is from batch 2 and goes to tank 4.
pub fn flows(schedule: Schedule) -> List<Text> {
  schedule.arrivals.map(each => {
    portion = portion_name(not each.mixed_with.is_empty(), each.margin)
    to = if each.tank is some(id) { "to {id}" } else { Text(each.to.name) }
    "{each.liters} {portion} of {each.batch} {to}"
  })
}

pub table portion_name(is_mixed: Bool, is_margin: Bool) -> Str {
  false | false => "clean"
  false | true  => "margin"
  true  | false => "mixed"
  true  | true  => "both"
}

pub fn tank_full(tank: Int, at: Moment, excess_liters: Int) -> Warning {
  :tank_full(TankFull { tank, at, excess_liters })
}

pub fn no_tank(batch: Int, products: List<Text>, at: Moment, liters: Int) -> Warning {
  :no_tank(NoTank { batch, products, at, liters })
}

// `missing` is the part of a planned delivery that won't be made.
pub fn unmet(missing: Delivery) -> Warning {
  Delivery { tank, batch, mixed, margin, liters } = missing
  :unmet_delivery(UnmetDelivery { tank, batch, mixed, margin, short_liters: liters })
}
