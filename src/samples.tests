// Fuel, pipes and tanks for the tests that run without a server.
import ./linefill { Injection, Linefill }
import ./parcels { Batch, Liters, Parcel }
import ./sections { Pipe }
import ./tanks { Tank }

pub const diesel = Batch { id: 1, turn: 1, product: "diesel" }
pub const jet = Batch { id: 2, turn: 2, product: "jet" }

pub const passing: List<Parcel> = [
  Parcel { batch: diesel, liters: 50 },
  Parcel { batch: jet, mixed_with: ["diesel"], liters: 10 },
  Parcel { batch: jet, liters: 40 },
]

const pipes: List<Pipe> = [
  Pipe { terminal: 1, liters: 100, meters: 1000, mix_liters: 10 },
  Pipe { terminal: 2, liters: 200, meters: 4000, mix_liters: 20 },
]

// A line of 300 liters that has this much jet fuel, behind diesel.
pub fn opened(jet_liters: Liters = 80) -> Linefill {
  Linefill.opening(pipes, [
    Injection { batch: 1, product: "diesel", liters: 300 - jet_liters },
    Injection { batch: 2, product: "jet", liters: jet_liters },
  ])
}

// An empty tank for just that product. With none, it takes any mixture of the tests' fuels.
pub fn tank_at(terminal: Int, id: Int, product: Text?, capacity: Int = 1000) -> Tank {
  mixtures: List<List<Text>> = if product is none { [["diesel", "jet", "regular"]] } else { [] }
  Tank { id, terminal, product, mixtures: Frozen.of(mixtures), capacity, level: 0 }
}

pub fn with_mixtures(tank: Tank, mixtures: List<List<Text>>) -> Tank {
  Tank { ..tank, mixtures: Frozen.of(mixtures) }
}
