import keys { KeyChecks }
import server/scenarios
import ./coast { coast_at_seven }
import ./scenes { People, admin, clean, plan_of, pump, save_plan, test_keys, with_server }
import ./views { schedule_for, valves }

with scenarios, Keys, KeyChecks = test_keys()

test "operators get their own valve times, which follow the readings" {
  with_server(() => {
    People { controller, bo, .. } = scenes.open_line_with_tanks()
    (midway, harbor) = (scenes.add_operator("mo", 1), scenes.add_operator("hal", 2))
    expect valves(schedule_for(midway, 1)).is_empty()

    save_plan(plan_of("08:00", [(2, 380)], [clean(1, 2, 25)]))
    expect valves(schedule_for(midway, 1))
      == ["08:00:00 onward", "08:30:00 tank 1", "08:55:00 onward"]
    expect valves(schedule_for(harbor, 2))
      == ["08:00:00 tank 2", "12:05:00 tank 4", "12:25:00 tank 3"]

    // The line is ten minutes behind the plan, and Midway has drawn 10 of its 25 liters.
    expect pump(controller, "08:50", 2, 40, [clean(1, 2, 10), clean(2, 1, 30)]).status() == 201
    expect valves(schedule_for(midway, 1)) == ["08:50:00 tank 1", "09:05:00 onward"]
    expect valves(schedule_for(harbor, 2))
      == ["09:05:00 tank 2", "12:15:00 tank 4", "12:35:00 tank 3"]
    expect harbor.get("/terminals/2/schedule").text_at("arrivals.2.until")
      == "2027-03-01T13:10:00.000Z"

    expect controller.delete("/lines/1/readings/1").status() == 204
    expect valves(schedule_for(midway, 1))
      == ["08:00:00 onward", "08:30:00 tank 1", "08:55:00 onward"]

    expect controller.get("/lines/1/schedules").json_at("1")
      == harbor.get("/terminals/2/schedule").body
    for stranger in [midway, bo.client] {
      expect stranger.get("/terminals/2/schedule").status() == 403
      expect stranger.get("/lines/1/schedules").status() == 403
    }
  })
}

test "Midway's schedule is as README.md shows it" {
  with_server(() => {
    _ = coast_at_seven()
    reply = admin().get("/terminals/1/schedule")
    expect reply.json_at("switches")
      == `[{"at":"2027-01-04T07:00:00.000Z","to":"onward","batch":1,"mixed":false,"margin":false},`
        + `{"at":"2027-01-04T08:01:12.000Z","to":"tank","tank":1,"batch":2,"mixed":false,"margin":false},`
        + `{"at":"2027-01-04T09:01:12.000Z","to":"onward","batch":2,"mixed":false,"margin":false}]`
    expect reply.json_at("warnings")
      == `[{"kind":"tank_full","tank":1,"at":"2027-01-04T08:49:12.000Z","excess_liters":100000}]`
  })
}
