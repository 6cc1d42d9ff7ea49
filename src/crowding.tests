// One account's forecasts take turns, so that they don't hold up anyone else.
import keys { KeyChecks }
import tasks
import server/scenarios { TestClient }
import ./scenes { clean, pump, test_keys, with_server }

with scenarios, Keys, KeyChecks = test_keys()

fn time_to_record(at: Str) -> Duration {
  sent = Clock.monotonic()
  expect pump(scenes.admin(), at, 2, 5, [clean(2, 1, 5)]).status() == 201
  Clock.monotonic() - sent
}

// Sends `count` requests at once, which mustn't slow a reading. Returns their statuses.
fn crowd_a_reading(client: TestClient, path: Str, count: Size) -> List<Int> {
  // Computing takes no time in a scene, so a slow database stands in for a large line.
  scenarios.set_peer("sql", :slow(5ms))
  alone = time_to_record("08:10")
  (statuses, in_crowd) = tasks.all(
    () => tasks.map_index(count, _ => client.get(path).status()),
    () => {
      scenarios.wait(300ms)
      time_to_record("08:20")
    },
  )
  expect in_crowd <= alone + alone / 4
  statuses
}

test "one account's many forecasts are all answered, and don't hold up a reading" {
  set_time_limit(5m)
  (role, path) = each(
    ("shipper", "/batches/3"),
    ("operator", "/terminals/1/schedule"),
    ("controller", "/lines/1/schedules"),
  )
  with_server(() => {
    _ = scenes.open_line_with_tanks()
    caller = scenes.add_account("di", role, if role == "operator" { 1 } else { none })
    if role == "shipper" { _ = scenes.add_batch(caller, "jet") }

    // That's one for each batch that a line can hold.
    expect crowd_a_reading(caller.client, path, 250) == List.filled(250, 200)
  })
}

test "a flood of forecasts is cut short, and doesn't hold up a reading either" {
  set_time_limit(5m)
  with_server(() => {
    ann = scenes.open_line_with_tanks().ann.client

    // That's more requests than the server runs at once.
    expect Set.of(crowd_a_reading(ann, "/batches/1", 600)) == Set.of([200, 429])
    expect ann.get("/batches/1").status() == 200
  })
}
