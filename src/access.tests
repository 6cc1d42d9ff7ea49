// Each of these plays a scene in two worlds that differ in one secret. An outsider then tries every
// route, and has to be sent the same bytes in both.
import keys { KeyChecks }
import server/scenarios { Reply }
import server/two_worlds
import ./scenes {
  Account, People, TankSettings, add_line, add_tank, admin, batch_of, change_tank, clean, margin,
  mixed, plan_of, post_adjustment, pump, save_plan, small_line, spur, test_keys, today, with_server,
}

with scenarios, Keys, KeyChecks = test_keys()

// Adds batch 3, plans it, and pumps it until Midway has drawn some.
fn ship_jet_fuel(shipper: Account) -> Reply {
  batch = scenes.add_batch(shipper, "jet")
  save_plan(plan_of("08:00", [(batch, 900)], [clean(1, batch, 25)]))
  expect pump(admin(), "08:10", batch, 110, [clean(1, batch, 10), clean(2, 1, 100)]).status() == 201
  admin().get("/batches/{batch}")
}

test "operators and other shippers can't tell who ships a batch" {
  set_time_limit(5m)
  two_worlds.run(with_server, worlds => {
    People { controller, ann, bo } = scenes.open_line_with_tanks()
    di = scenes.add_account("di", "shipper")
    _ = worlds.secretly_either(
      owner: controller,
      outsiders: [ann.client, scenes.add_operator("mo", 1), scenes.add_operator("hal", 2)],
      () => ship_jet_fuel(bo),
      () => ship_jet_fuel(di),
    )
    worlds.also_get(["/batches/1", "/batches/3", "/terminals/1/schedule", "/terminals/2/schedule"])
  })
}

test "shippers and other operators can't tell what a terminal's tank holds" {
  set_time_limit(5m)
  two_worlds.run(with_server, worlds => {
    People { controller, ann, .. } = scenes.open_line_with_tanks()
    (midway, harbor) = (scenes.add_operator("mo", 1), scenes.add_operator("hal", 2))
    add_tank(2, TankSettings { product: "diesel" })
    save_plan(plan_of("08:00", [(2, 380)]))

    // In the second world, Ann's diesel will need both tanks.
    _ = worlds.secretly_either(
      owner: harbor,
      outsiders: [ann.client, midway],
      () => post_adjustment(harbor, 2, 2, 1),
      () => post_adjustment(harbor, 2, 2, 400),
    )
    worlds.also_get(["/batches/1", "/terminals/1/schedule", "/terminals/2/tanks"])
  })
}

// Bo's jet fuel is batch 3, behind Ann's regular. Midway is to draw all of that, so Bo's zone will
// meet Ann's batch 1. If that's diesel, part of the zone gains a third product.
fn open_behind(product: Str, ann: Account, bo: Account) {
  add_line(
    small_line(
      [batch_of(ann, product, 250), batch_of(ann, "regular", 40), batch_of(bo, "jet", 10)],
      mix_liters: (30, 10),
    )
  )

  add_tank(1, TankSettings { product: "regular", mixtures: [["diesel", "jet", "regular"]] })
  add_tank(2, TankSettings { product })
  add_tank(2, TankSettings { mixtures: [["jet", "regular"]] })
  add_tank(2, TankSettings { product: "jet" })
  add_tank(2, TankSettings { mixtures: [["diesel", "jet", "regular"]] })

  save_plan(plan_of("08:00", [(3, 500)], [mixed(1, 2, 30), clean(1, 2, 10)]))
}

// How far Bo's zone has got.
type Stage = at_source | past_midway | delivered

fn pump_until(stage: Stage, zone_tank: Int) {
  if stage is :at_source { return }
  at_midway = [mixed(1, 2, 30), clean(1, 2, 10), clean(2, 1, 90)]
  expect pump(admin(), "08:10", 3, 130, at_midway).status() == 201

  if stage is :past_midway { return }
  at_harbor = [clean(2, 1, 160), mixed(zone_tank, 3, 30), clean(4, 3, 10)]
  expect pump(admin(), "08:20", 3, 200, at_harbor).status() == 201
}

test "a shipper can't tell another batch's product, or what their zone is mixed with" {
  set_time_limit(5m)
  stage = each(Stage.all)
  two_worlds.run(with_server, worlds => {
    scenes.add_products(["diesel", "jet", "regular"])
    (ann, bo) = (scenes.add_account("ann", "shipper"), scenes.add_account("bo", "shipper"))
    _ = worlds.secretly_either(
      owner: ann.client,
      outsiders: [bo.client],
      () => {
        open_behind("diesel", ann, bo)
        pump_until(stage, zone_tank: 5)
        admin().get("/lines/1/fill")
      },
      () => {
        open_behind("jet", ann, bo)
        pump_until(stage, zone_tank: 3)
        admin().get("/lines/1/fill")
      },
    )
    worlds.also_get(["/batches/1", "/batches/3"])
  })
}

// Harbor's tanks for mixtures are given over to clean fuel. Returns its schedule.
fn strand_zones() -> Reply {
  for tank in [3, 5] { change_tank(2, tank, TankSettings { product: "jet" }) }
  admin().get("/terminals/2/schedule")
}

test "a shipper's warnings don't tell what their zone is mixed with, or where that changes" {
  set_time_limit(5m)
  two_worlds.run(with_server, worlds => {
    scenes.add_products(["diesel", "jet", "regular"])
    (ann, bo) = (scenes.add_account("ann", "shipper"), scenes.add_account("bo", "shipper"))
    _ = worlds.secretly_either(
      owner: ann.client,
      outsiders: [bo.client],
      () => {
        open_behind("diesel", ann, bo)
        strand_zones()
      },
      () => {
        open_behind("jet", ann, bo)
        strand_zones()
      },
    )
    shipment = bo.client.get("/batches/3")
    expect shipment.int_at("warnings.size") == 1 and shipment.int_at("warnings.0.liters") == 30
  })
}

// What becomes of Bo's margin. It's `stranded` if there are no tanks.
type Fate = due | delivered | stranded

// All of Bo's clean jet fuel will be margin, and its tail guards a zone with Ann's batch 3. If
// that's regular, the tail needs a tank of its own.
fn open_ahead_of(product: Str, ann: Account, bo: Account, fate: Fate) -> Reply {
  add_line(
    spur(
      today("08:00"),
      [batch_of(ann, "diesel", 10), batch_of(bo, "jet", 25), batch_of(ann, product, 65)],
      mix_liters: 10,
    )
  )

  if fate is not :stranded {
    add_tank(1, TankSettings { mixtures: [["diesel", "jet"]] })
    add_tank(1, TankSettings { mixtures: [["jet", "regular"]] })
  }

  expect scenes.put_margin(admin(), 1, 10, 10).status() == 204
  save_plan(plan_of("08:00", [(3, 500)]))
  if fate is :delivered {
    tail = margin(if product == "regular" { 2 } else { 1 }, 2, 5)
    drawn = [margin(1, 1, 10), mixed(1, 2, 10), margin(1, 2, 10), tail]
    expect pump(admin(), "08:35", 3, 35, drawn).status() == 201
  }

  admin().get("/lines/1/fill")
}

test "a shipper can't tell what their margin guards" {
  set_time_limit(5m)
  fate = each(Fate.all)
  two_worlds.run(with_server, worlds => {
    scenes.add_products(["diesel", "jet", "regular"])
    (ann, bo) = (scenes.add_account("ann", "shipper"), scenes.add_account("bo", "shipper"))
    _ = worlds.secretly_either(
      owner: ann.client,
      outsiders: [bo.client],
      () => open_ahead_of("diesel", ann, bo, fate),
      () => open_ahead_of("regular", ann, bo, fate),
    )
    worlds.also_get(["/batches/2", "/batches/3"])
  })
}
