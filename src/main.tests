// Runs generated readings, voids and changes to tanks on both the server and the model.
import json { Json }
import keys { KeyChecks }
import server/scenarios { kill, start }
import ./deliveries { Delivery }
import ./model { Liter, Tube }
import ./positions { Span }
import ./scenes {
  Account, TankSettings, admin, change_tank, post_adjustment, pump, test_keys, with_server,
}

with scenarios, Keys, KeyChecks = test_keys()

type Fuel = diesel | jet
type Amount = Int where 1 <= it <= 160
type TankId = Int where 1 <= it <= 4

// What a tank is for. The model counts a tank's liters of each apart.
type Stock = diesel | jet | slop

fn stock_of(liter: Liter) -> Stock {
  if liter.is_mixed() { :slop } else if liter.product == "jet" { :jet } else { :diesel }
}

table settings_for(stock: Stock) -> TankSettings {
  :diesel => TankSettings { name: "D", product: "diesel" }
  :jet    => TankSettings { name: "J", product: "jet" }
  :slop   => TankSettings { name: "S", mixtures: [["diesel", "jet"]] }
}

// If `midway_draws`, it takes all the clean jet fuel that passes.
data Pumping { new_batch: Fuel?, liters: Amount, midway_draws: Bool }

type Action =
  | pump(Pumping)
  | pump_into_wrong_tank(Pumping)
  | void
  | load_truck(TankId, Amount)
  | unload_truck(TankId, Amount)
  | swap_tanks(Stock, Stock)
  | restart

type Actions = List<Action> where 4 <= it.size <= 14

// The line after a reading, and each liter that the reading put in a tank.
data State { reading: Int = 0, midway: Tube, harbor: Tube, drawn: List<(Int, Liter)> = [] }

// `stocks` has what each tank is for now. Midway's is the first, and Harbor has one of each.
data Model {
  states: List<State>,
  stocks: List<Stock> = [:jet, :diesel, :jet, :slop],
  adjusted: Map<(Int, Stock), Int> = Map(),
  batches: Int = 2,
}

fn Model.new() -> Model {
  diesel = Liter(1, "diesel")
  var opening = State { midway: Tube(100, 10, diesel), harbor: Tube(200, 20, diesel) }
  for _ in 0..80 {
    _ = opening.harbor.push(opening.midway.push(Liter(2, "jet")))
  }

  Model { states: [opening] }
}

fn Model.latest(self) -> State { @states[@states.size - 1] }

fn State.sent_to(self, tank: Int, stock: Stock) -> Int {
  @drawn.count(((to, liter)) => to == tank and stock_of(liter) == stock)
}

fn Model.held(self, tank: Int, stock: Stock) -> Int {
  (@adjusted.get((tank, stock)) else 0) + @states.sum(state => state.sent_to(tank, stock))
}

fn Model.level(self, tank: Int) -> Int { @held(tank, @stocks[tank - 1]) }

fn Model.harbor_tank(self, stock: Stock) -> Int {
  2 + (@stocks[1..].find(stock) else panic("Harbor has a tank for each"))
}

fn Model.state_after(self, entering: Liter, pumping: Pumping) -> State {
  var next = State { midway: @latest().midway, harbor: @latest().harbor }
  for _ in 0..pumping.liters {
    passing = next.midway.push(entering)
    if pumping.midway_draws and passing.product == "jet" and not passing.is_mixed() {
      next.drawn.push((1, passing))
    } else {
      last = next.harbor.push(passing)
      next.drawn.push((@harbor_tank(stock_of(last)), last))
    }
  }

  next
}

fn State.deliveries(self) -> List<Delivery> {
  var totals = Map<(Int, Int, Bool), Int>()
  for (tank, liter) in @drawn { totals.increment((tank, liter.batch, liter.is_mixed())) }
  totals.map(((tank, batch, mixed), liters) => Delivery { tank, batch, mixed, liters })
}

fn Model.pump(edit self, shipper: Account, pumping: Pumping, is_misread: Bool) {
  nearest = @latest().midway.liters[99]
  var entering = Liter(nearest.batch, nearest.product)
  if pumping.new_batch is some(fuel) {
    @batches = scenes.add_batch(shipper, fuel.name)
    entering = Liter(@batches, fuel.name)
  }

  next = @state_after(entering, pumping)
  var deliveries = next.deliveries()
  if is_misread {
    deliveries[0].tank =
      @harbor_tank(if @stocks[deliveries[0].tank - 1] is :diesel { :jet } else { :diesel })
  }

  at = "08:{@states.size.zero_pad(2)}"
  reply = scenes.pump(admin(), at, entering.batch, pumping.liters, deliveries)
  expect reply.status() == if is_misread { 409 } else { 201 }
  if not is_misread { @states.push(State { ..next, reading: reply.int_at("id") }) }
}

fn Model.void(edit self) {
  latest = @latest()
  status = admin().delete("/lines/1/readings/{latest.reading}").status()
  is_loaded_out = [1, 2, 3, 4].any(
    tank => Stock.all.any(stock => @held(tank, stock) < latest.sent_to(tank, stock))
  )
  expect status == if @states.size == 1 { 404 } else if is_loaded_out { 409 } else { 204 }
  if status == 204 { _ = @states.pop() }
}

fn Model.adjust(edit self, tank: Int, liters: Int) {
  level = @level(tank) + liters
  fits = if liters < 0 { level >= 0 } else { level <= 500 }
  reply = post_adjustment(admin(), min(tank, 2), tank, liters)
  expect reply.status() == if fits { 201 } else { 409 }
  if fits {
    @adjusted.get_or_insert((tank, @stocks[tank - 1]), 0) += liters
  }
}

// Two of Harbor's tanks trade what they're for. Trucks empty each, and then part fill it.
fn Model.swap_tanks(edit self, one: Stock, other: Stock) {
  (first, second) = (@harbor_tank(one), @harbor_tank(other))
  @restock(first, other)
  @restock(second, one)
}

fn Model.restock(edit self, tank: Int, stock: Stock) {
  if @level(tank) > 0 { @adjust(tank, -@level(tank)) }
  change_tank(2, tank, settings_for(stock))
  @stocks[tank - 1] = stock
  @adjust(tank, 200)
}

data Part is Json { mixed: Bool, liters: Int }

// Returns how many of the liters are mixed, and how many there are in all.
fn tally(parts_json: Str) -> (Int, Int) {
  parts = json.decode<List<Part>>(parts_json)
  (parts.filter(part => part.mixed).sum(part => part.liters), parts.sum(part => part.liters))
}

fn Model.compare(self) {
  expect scenes.levels() == [1, 2, 3, 4].map(tank => @level(tank))

  line = @latest().harbor.liters + @latest().midway.liters
  spans = json.decode<List<Span>>(admin().get("/lines/1/fill").json_at("spans"))
  expect line.reversed() == spans.flat_map(span => {
    contains = Set.of([copy span.product] + span.mixed_with)
    List.filled(span.liters, Liter { batch: span.batch, product: span.product, contains })
  })

  drawn = @states.flat_map(state => state.drawn.map(((_, liter)) => copy liter))
  for batch in 1..=@batches {
    reply = admin().get("/batches/{batch}")
    expect reply.int_at("pumped_liters") == (line + drawn).count(liter => liter.batch == batch)
    for (field, liters) in [("in_line", line[..]), ("delivered", drawn[..])] {
      own = liters.filter(liter => liter.batch == batch)
      expect tally(reply.json_at(field)) == (own.count(liter => liter.is_mixed()), own.size)
    }
  }
}

test "the line, the tanks and the shippers' views agree with the model" (actions: Actions) {
  set_time_limit(5m)
  with_server(() => {
    shipper = scenes.open_line_with_tanks().ann
    var expected = Model()
    for action in actions {
      match action {
        :pump(pumping) => expected.pump(shipper, pumping, is_misread: false)
        :pump_into_wrong_tank(pumping) => expected.pump(shipper, pumping, is_misread: true)
        :void => expected.void()
        :load_truck(tank, liters) => expected.adjust(tank, -liters)
        :unload_truck(tank, liters) => expected.adjust(tank, liters)
        :swap_tanks(one, other) => expected.swap_tanks(one, other)
        :restart => {
          kill()
          start([])
        }
      }

      expected.compare()
    }
  })
}
