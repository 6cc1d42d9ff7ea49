import ./samples { jet, passing, tank_at, with_mixtures }

test "a tank takes its own product, and no mixture unless that's listed" {
  (jet_tank, slop) = (tank_at(1, 7, "jet"), tank_at(1, 7, none))
  diesel_tank = with_mixtures(tank_at(1, 7, "diesel"), [["jet", "diesel"]])
  expect passing.map(parcel => jet_tank.may_take_in_forecast(parcel)) == [false, false, true]
  expect passing.map(parcel => diesel_tank.may_take_in_forecast(parcel)) == [true, true, false]
  expect passing.map(parcel => slop.may_take_in_forecast(parcel)) == [false, true, false]
}

test "two allowed mixtures don't add up to a third" {
  tank = with_mixtures(tank_at(1, 7, none), [["diesel", "regular"], ["jet", "regular"]])
  expect not tank.may_take_in_forecast(passing[1])
  expect not tank.may_take_in_forecast(Parcel {
    batch: jet,
    mixed_with: ["diesel", "regular"],
    liters: 1,
  })
}

test "a draw takes its liters, and the rest carries on" {
  (rest, receipts) =
    draw_from(passing, Draw { tank: tank_at(1, 7, "jet"), batch: 2, portion: :clean, liters: 15 })
  expect rest == [copy passing[0], copy passing[1], Parcel { batch: jet, liters: 25 }]
  expect receipts.map(receipt => copy receipt.parcel) == [Parcel { batch: jet, liters: 15 }]
}

test "a refused draw says why" {
  draw = Draw { tank: tank_at(1, 7, "jet"), batch: 2, portion: :clean, liters: 41 }
  expect draw_from(passing, draw) fails :not_passing(7, 2, 40)
  expect draw_from(passing, Draw { ..copy draw, batch: 3 }) fails :not_passing(7, 3, 0)
  expect draw_from(passing, Draw { ..copy draw, batch: 1 }) fails :not_allowed(7, 1)
  expect draw_from(passing, Draw { ..copy draw, portion: :mixed, liters: 10 }) fails :not_allowed(
    7,
    2,
  )
}
