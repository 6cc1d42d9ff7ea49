import ./samples { passing, tank_at, with_mixtures }

fn with_room(id: Int, product: Text?, room: Int) -> Tank {
  Tank { ..tank_at(1, id, product, capacity: 100), level: 100 - room }
}

fn Routing.sketch(self) -> List<(Int, Route)> {
  @cuts.map(cut => (Int(cut.parcel.liters), cut.route))
}

test "a terminal on the way takes only what's planned, from the batch's head" {
  deliveries = [
    Draw { tank: tank_at(1, 1, "jet"), batch: 2, portion: :clean, liters: 15 },
    Draw { tank: tank_at(1, 2, "jet"), batch: 2, portion: :clean, liters: 5 },
  ]
  routing = route(passing, deliveries, none)
  expect routing.sketch()
    == [(50, :onward), (10, :onward), (15, :tank(1)), (5, :tank(2)), (20, :onward)]
  expect routing.unmet.is_empty()
}

test "a delivery is unmet if too little passes, or its tank may not take the mixture" {
  deliveries = [
    Draw { tank: tank_at(1, 1, "diesel"), batch: 1, portion: :clean, liters: 60 },
    Draw { tank: tank_at(1, 2, "jet"), batch: 2, portion: :mixed, liters: 4 },
  ]
  routing = route(passing, deliveries, none)
  expect routing.sketch() == [(50, :tank(1)), (10, :onward), (40, :onward)]
  expect routing.unmet.map(delivery => (delivery.tank.id, Int(delivery.liters)))
    == [(1, 10), (2, 4)]
}

test "the last terminal fills its tanks in turn, and then overfills the first" {
  all = [
    with_room(1, "diesel", 20),
    with_room(2, "diesel", 25),
    with_room(3, none, 10),
    with_room(4, "jet", 40),
  ]
  expect route(passing, [], all).sketch()
    == [(20, :tank(1)), (25, :tank(2)), (5, :tank(1)), (10, :tank(3)), (40, :tank(4))]
}

test "an arrival isn't split where it goes from a tank's spare room into its kept room" {
  all = [with_mixtures(with_room(1, "diesel", 55), [["diesel", "jet"]])]
  deliveries = [Draw { tank: all[0], batch: 2, portion: :mixed, liters: 10 }]
  expect route(passing, deliveries, all).sketch()
    == [(50, :tank(1)), (10, :tank(1)), (40, :nowhere)]
}

test "a mixed zone has nowhere to go if only clean tanks have room" {
  all = [tank_at(1, 1, "diesel"), tank_at(1, 2, "jet")]
  expect route(passing, [], all).sketch() == [(50, :tank(1)), (10, :nowhere), (40, :tank(2))]
}
