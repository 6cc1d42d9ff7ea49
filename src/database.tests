// No route should be able to break the database's rules, so these send it plain statements.
import keys { KeyChecks }
import sql
import server/db { Tx }
import server/scenarios
import server/test_db
import ./main
import ./scenes { clean, mixed, pump, test_keys, with_server }

with scenarios, Keys, KeyChecks = test_keys()

// Reading 1 delivers all of batch 1 to tank 2. Reading 2 starts batch 3, and delivers batch 2 to
// tanks 4 and 3. Reading 3 is voided, and a truck has loaded from tank 2.
fn record_history() {
  people = scenes.open_line_with_tanks()
  (controller, diesel) = (people.controller, scenes.add_batch(people.ann, "diesel"))
  expect pump(controller, "08:10", 2, 220, [clean(2, 1, 220)]).status() == 201
  expect pump(controller, "08:20", diesel, 30, [mixed(4, 2, 20), clean(3, 2, 10)]).status() == 201
  expect pump(controller, "08:30", diesel, 5, [clean(1, 2, 5)]).status() == 201
  expect controller.delete("/lines/1/readings/3").status() == 204
  expect controller.post("/terminals/2/tanks/2/adjustments", `{"liters": -20}`).status() == 201
}

// Whether the database refuses the change for breaking that rule.
fn breaks(rule: Str, change: fn(edit Tx)) -> Bool {
  db.transaction(tx => change(edit tx)) catch e { return "{e}".contains(rule) }
  false
}

fn mark_voided(edit tx: Tx, reading: Int) {
  tx.execute("update reading set voided_by = 1 where id = {reading}")
  tx.execute("update delivery set is_voided = true where reading_id = {reading}")
}

test "a reading and its deliveries are voided together" {
  with_server(() => {
    record_history()
    with db.Pool = db.new_pool(), db.Db = test_db.of_scene() {
      rule = "reading_voids_deliveries"
      expect breaks(rule, tx => tx.execute("update reading set voided_by = 1 where id = 2"))
      expect breaks(rule, tx => tx.execute("update reading set voided_by = null where id = 3"))
    }
  })
}

test "the rules can be added to a database that has a voided reading" {
  older: Sql = """
    insert into product values ('jet');
    insert into line values (1, 'Coast');
    insert into terminal values (1, 1, 'Harbor', 100, 1, 1);
    insert into batch values (1, 1, 1, 'jet', 100);
    insert into snapshot values (1, now(), '\{"sections": [\{
      "pipe": \{"terminal": 1, "liters": 100, "meters": 1, "mix_liters": 1},
      "parcels": [\{"batch": \{"id": 1, "turn": 1, "product": "jet"}, "liters": 100}]}]}');
    insert into tank values (1, 1, 'J1', 'jet', '[]', 500, 7);
    with added as (
      insert into reading values (1, 1, now(), 1, 5, 1, 1), (2, 1, now(), 1, 7, 1, null) returning *)
    insert into delivery select id, id, 1, 1, '\{}', liters from added
    """
  test_db.run(main.main, Migrations.steps[..10], inserts: [older], () => {
    expect scenes.admin().get("/terminals/1/tanks").int_at("0.level") == 7
    expect test_db.rows("select liters from delivery where is_voided") == [["5"]]
  })
}

test "a line, a plan and a reading from before there were margins have none" {
  older: Sql = """
    insert into product values ('jet');
    insert into line values (1, 'Coast');
    insert into terminal values (1, 1, 'Harbor', 100, 1, 1);
    insert into batch values (1, 1, 1, 'jet', 100);
    insert into snapshot values (1, now(), '\{"sections": [\{
      "pipe": \{"terminal": 1, "liters": 100, "meters": 1, "mix_liters": 1},
      "parcels": [\{"batch": \{"id": 1, "turn": 1, "product": "jet"}, "liters": 100}]}]}');
    insert into tank values (1, 1, 'J1', 'jet', '[]', 500, 7);
    with added as (insert into reading values (1, 1, now(), 1, 7, 1) returning *)
    insert into delivery select id, id, 1, 1, '\{}', liters from added;
    insert into plan values (1, '\{"starts_at": "2027-03-01T08:00:00Z",
      "runs": [\{"batch": 1, "liters": 150, "liters_per_hour": 60}],
      "deliveries": [\{"tank": 1, "batch": 1, "mixed": false, "liters": 20}]}')
    """
  test_db.run(main.main, Migrations.steps[..10], inserts: [older], () => {
    admin = scenes.admin()
    expect admin.get("/terminals/1/margin").body == `{"before_liters":0,"after_liters":0}`
    expect admin.get("/lines/1/plan").json_at("deliveries.0.margin") == "false"
    expect admin.get("/lines/1/readings").json_at("items.0.deliveries.0.margin") == "false"

    expect scenes.put_margin(admin, 1, 100, 100).status() == 204
    schedule = admin.get("/terminals/1/schedule")
    expect schedule.int_at("arrivals.0.liters") == 13
    expect schedule.json_at("arrivals.0.margin") == "false"
  })
}

test "a tank's level has to equal its deliveries and adjustments" {
  with_server(() => {
    record_history()
    with db.Pool = db.new_pool(), db.Db = test_db.of_scene() {
      rule = "tank_adds_up"
      expect db.execute("update tank set level = level") == 4
      expect breaks(rule, tx => tx.execute("update tank set level = level + 1 where id = 1"))
      expect breaks(rule, tx => tx.execute("delete from adjustment"))
      expect breaks(rule, tx => tx.execute("update delivery set tank_id = 1 where tank_id = 3"))

      // A void that leaves the fuel in the tanks.
      expect breaks(rule, tx => {
        mark_voided(edit tx, reading: 2)
        tx.execute("delete from snapshot where at = '2027-03-01T08:20:00Z'")
      })
    }
  })
}

test "what was pumped of a batch has to be in the saved line, or delivered" {
  with_server(() => {
    record_history()
    with db.Pool = db.new_pool(), db.Db = test_db.of_scene() {
      rule = "line_adds_up"
      expect db.execute("update snapshot set fill = fill") == 3
      expect breaks(rule, tx => tx.execute("update reading set batch_id = 2 where id = 2"))
      expect breaks(rule, tx => tx.execute("update delivery set batch_id = 3 where tank_id = 3"))
      expect breaks(
        rule,
        tx => tx.execute("delete from snapshot where at = '2027-03-01T08:20:00Z'"),
      )
      expect breaks(rule, tx => tx.execute("delete from snapshot"))
      expect breaks(rule, tx => tx.execute("""
        update snapshot set fill = replace(fill::text, '"id": 3', '"id": 9')::jsonb
        """))

      // A void that empties the tanks, but leaves the line where it was.
      expect breaks(rule, tx => {
        mark_voided(edit tx, reading: 2)
        tx.execute("update tank set level = 0 where id in (3, 4)")
      })
    }
  })
}

test "liters can't be moved between batches that have left the line" {
  with_server(() => {
    record_history()
    expect pump(scenes.admin(), "08:40", 3, 270, [clean(3, 2, 270)]).status() == 201
    with db.Pool = db.new_pool(), db.Db = test_db.of_scene() {
      expect breaks("batch_not_overdrawn", tx => {
        tx.execute("update delivery set batch_id = 1 where tank_id = 4")
      })
    }
  })
}

// Saves the delivery of batch 2's zone again, as if it had these products.
fn redeliver_zone(edit tx: Tx, mixed_with: List<Text>) {
  tx.execute("delete from delivery where tank_id = 4")
  tx.execute("""
    insert into delivery (reading_id, tank_id, batch_id, mixed_with, liters)
    values (2, 4, 2, {mixed_with}::text[], 20)
    """)
}

test "a delivery can be saved only for a tank that may take it" {
  with_server(() => {
    record_history()
    with db.Pool = db.new_pool(), db.Db = test_db.of_scene() {
      rule = "delivery_fits_tank_2"
      expect db.transaction(tx => redeliver_zone(edit tx, ["diesel"])) succeeds
      expect breaks(rule, tx => redeliver_zone(edit tx, []))
      expect breaks(rule, tx => redeliver_zone(edit tx, ["diesel", "regular"]))

      // Two allowed mixtures don't add up to a third.
      expect breaks(rule, tx => {
        tx.execute("""
          update tank set mixtures = '[["jet", "diesel"], ["jet", "regular"]]' where id = 4
          """)
        redeliver_zone(edit tx, ["diesel", "regular"])
      })
    }
  })
}

// Saves the tank's delivery again, as margin that has these other products.
fn redeliver_as_margin(edit tx: Tx, tank: Int, mixed_with: List<Text>) {
  tx.execute("""
    with removed as (delete from delivery where tank_id = {tank} returning *)
    insert into delivery (reading_id, tank_id, batch_id, mixed_with, is_margin, liters)
    select reading_id, tank_id, batch_id, {mixed_with}::text[], true, liters from removed
    """)
}

test "margin can be saved only if it's clean, and its tank has its product in a mixture" {
  with_server(() => {
    record_history()
    with db.Pool = db.new_pool(), db.Db = test_db.of_scene() {
      rule = "delivery_fits_tank_2"
      expect db.transaction(tx => redeliver_as_margin(edit tx, 4, [])) succeeds
      expect breaks(rule, tx => redeliver_as_margin(edit tx, 4, ["diesel"]))
      expect breaks(rule, tx => redeliver_as_margin(edit tx, 3, []))
      expect breaks(rule, tx => {
        tx.execute("""
          update tank set mixtures = '[["diesel", "regular"]]' where id = 4
          """)
        redeliver_as_margin(edit tx, 4, [])
      })
    }
  })
}
