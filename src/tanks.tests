const diesel = Batch { id: 1, turn: 1, product: "diesel" }
const jet = Batch { id: 2, turn: 2, product: "jet" }

const passing: List<Parcel> = [
  Parcel { batch: diesel, liters: 50 },
  Parcel { batch: jet, mixed_with: ["diesel"], liters: 10 },
  Parcel { batch: jet, liters: 40 },
]

fn tank_for(product: Text?, mixtures: List<List<Text>> = []) -> Tank {
  Tank { id: 7, terminal: 1, product, mixtures, capacity: 1000, level: 0 }
}

test "a tank takes its own product, and no mixture unless that's listed" {
  expect passing.map(parcel => tank_for("jet").accepts(parcel)) == [false, false, true]
  expect passing.map(parcel => tank_for("diesel", [["jet", "diesel"]]).accepts(parcel))
    == [true, true, false]
  expect passing.map(parcel => tank_for(none, [["regular", "jet", "diesel"]]).accepts(parcel))
    == [false, true, false]
}

test "two allowed mixtures don't add up to a third" {
  slop = tank_for(none, [["diesel", "regular"], ["jet", "regular"]])
  expect not slop.accepts(passing[1])
  expect not slop.accepts(Parcel { batch: jet, mixed_with: ["diesel", "regular"], liters: 1 })
}

test "a draw takes its liters, and the rest carries on" {
  (rest, receipts) =
    draw_from(passing, Draw { tank: tank_for("jet"), batch: 2, portion: :clean, liters: 15 })
  expect rest == [copy passing[0], copy passing[1], Parcel { batch: jet, liters: 25 }]
  expect receipts.map(receipt => copy receipt.parcel) == [Parcel { batch: jet, liters: 15 }]
}

test "a refused draw says why" {
  draw = Draw { tank: tank_for("jet"), batch: 2, portion: :clean, liters: 41 }
  expect draw_from(passing, draw) fails :not_passing(7, 2, 40)
  expect draw_from(passing, Draw { ..copy draw, batch: 3 }) fails :not_passing(7, 3, 0)
  expect draw_from(passing, Draw { ..copy draw, batch: 1 }) fails :not_allowed(7, 1)
  expect draw_from(passing, Draw { ..copy draw, portion: :mixed, liters: 10 }) fails :not_allowed(
    7,
    2,
  )
}
