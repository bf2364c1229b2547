// A fish shop: its purse, the fish on its ice and its restaurant orders. The player and every rival
// run one by the same rules, except that only the player pays forfeits.
import ./calendar { Day }
import ./fish { Crate, Freshness, Kilos, Pounds, Species, next_morning }
import ./restaurants { Restaurant }

// A restaurant pays for each kilo as it's delivered, and adds the bonus with the last one. `kg` is
// what it still wants, and `freshness` is the worst that it accepts.
pub data Order {
  restaurant: Restaurant,
  species: Species,
  kg: Kilos,
  freshness: Freshness,
  pounds_per_kg: Pounds,
  bonus: Pounds,
  due: Day,
}

// The fish is of this species, and isn't too old.
spec fn is_at_least(crate: Crate, species: Species, worst: Freshness) -> Bool {
  crate.species == species and Int(crate.freshness) >= Int(worst)
}

spec fn kg_of(crates: [Crate], species: Species, worst: Freshness) -> Int {
  crates.sum(crate => if is_at_least(crate, species, worst) { crate.kg } else { 0 })
}

pub spec fn suits(crate: Crate, order: Order) -> Bool {
  is_at_least(crate, order.species, order.freshness)
}

pub spec fn suitable_kg(crates: [Crate], order: Order) -> Int {
  kg_of(crates, order.species, order.freshness)
}

pub fn Order.accepts(self, crate: Crate) -> Bool {
  claim result == suits(crate, self)

  crate.species == @species and crate.freshness.days >= @freshness.days
}

// `order` is as it stood before the day's trade, and `sent` is the fish that it got.
pub data Delivery { order: Order, sent: List<Crate>, kg: Kilos, pounds: Pounds }

// The restaurant got only fish that it accepts, and paid the agreed price for just that.
spec fn Delivery.is_as_agreed(self) -> Bool {
  (every crate in @sent { suits(crate, @order) })
    and @kg == weight(@sent)
    and @pounds == @kg * @order.pounds_per_kg + if @kg == @order.kg { @order.bonus } else { 0 }
}

pub fn Delivery.is_complete(self) -> Bool { @kg == @order.kg }

pub fn Delivery.is_missed(self, today: Day) -> Bool { not @is_complete() and @order.due == today }

// One day's trade. There's a delivery for every order, even if it got nothing.
pub data Takings { deliveries: List<Delivery>, counter: List<Crate>, spoiled: List<Crate> }

// What the restaurants and the counter's customers pay.
pub spec fn Takings.exact_pounds(self) -> Int {
  @deliveries.sum(delivery => delivery.pounds) + @counter.sum(sold => sold.exact_value())
}

pub fn Takings.pounds(self) -> Int {
  claim result == @exact_pounds()

  @deliveries.sum(delivery => delivery.pounds) + @counter_pounds()
}

pub fn Takings.counter_pounds(self) -> Int { @counter.sum(sold => sold.market_value()) }

pub fn total_kg(crates: [Crate]) -> Int { crates.sum(crate => crate.kg) }

pub fn delivered_kg(deliveries: [Delivery]) -> Int { deliveries.sum(delivery => delivery.kg) }

spec fn weight(crates: [Crate]) -> Int { crates.sum(crate => crate.kg) }

spec fn weight_delivered(deliveries: [Delivery]) -> Int { deliveries.sum(delivery => delivery.kg) }

// The kilos of one species that have just this many days left.
spec fn kg_lasting(crates: [Crate], species: Species, days: Int) -> Int {
  crates.sum(crate => if crate.species == species and crate.freshness.days == days {
    crate.kg
  } else {
    0
  })
}

spec fn kg_sent(deliveries: [Delivery], species: Species, days: Int) -> Int {
  deliveries.sum(delivery => kg_lasting(delivery.sent, species, days))
}

// The claims check `counter_limit` against this, so neither may call the other.
spec fn demand(species: Species, day: Day) -> Int { species.counter_kg * day.trade_percent / 100 }

pub type Shop {
  pub readonly opening_purse: Pounds,
  pub readonly purse: Pounds,
  // The forfeits that the takings haven't covered yet.
  pub readonly debt: Pounds = 0,
  pub readonly stock: List<Crate> = [],
  pub readonly orders: List<Order> = [],
}
  // No two orders compete for the same fish, so a crate suits one at most.
  claim has_one_per_species(@orders)

spec fn has_one_per_species(orders: [Order]) -> Bool {
  every at, order in orders {
    every earlier in 0..at { orders[earlier].species != order.species }
  }
}

pub fn Shop.new(purse: Pounds) -> Shop { Shop { opening_purse: purse, purse } }

pub fn Shop.profit(self) -> Int { @purse - @debt - @opening_purse }

// The same money and the same fish, whatever the orders.
pub spec fn Shop.holds_same_as(self, other: Shop) -> Bool {
  @purse == other.purse
    and @debt == other.debt
    and @opening_purse == other.opening_purse
    and @stock == other.stock
}

pub fn Shop.take_order(edit self, take order: Order) {
  proved require every other in @orders { other.species != order.species }

  @orders.push(order)
}

pub fn Shop.buy(edit self, crate: Crate, price: Pounds) {
  proved require price <= @purse
  claim @purse == old @purse - price
  claim @stock == old @stock + [crate]
  claim @orders == old @orders and @debt == old @debt and @opening_purse == old @opening_purse

  @purse -= price
  @stock.push(crate)
}

// Trades for a day. Restaurants are served first, then the counter, and what's left ages overnight.
pub fn Shop.trade(edit self, day: Day) -> Takings {
  // Every kilo is delivered, sold over the counter, spoiled or still on ice.
  claim weight(old @stock)
    == weight_delivered(result.deliveries)
      + weight(result.counter)
      + weight(result.spoiled)
      + weight(@stock)

  // That holds for each species and age too. Only fish on its last day spoils, and the rest loses
  // exactly a day.
  claim every species: Species, days: Int {
    kg_lasting(old @stock, species, days)
      == kg_sent(result.deliveries, species, days)
        + kg_lasting(result.counter, species, days)
        + kg_lasting(result.spoiled, species, days)
        + kg_lasting(@stock, species, days - 1)
  }

  claim every crate in result.spoiled { crate.freshness == :tired }

  // The counter sells as much as it has customers for, out of what the restaurants left.
  claim every species: Species {
    sold = kg_of(result.counter, species, :tired)
    unsold = kg_of(result.spoiled, species, :tired) + kg_of(@stock, species, :tired)
    sold == min(demand(species, day), sold + unsold)
  }

  // The shop is paid for all that it sold, and for nothing else.
  claim @purse == old @purse + result.exact_pounds()
  claim @purse >= old @purse and @debt == old @debt and @opening_purse == old @opening_purse

  // Each order gets all that it wants, or else all on the ice that suits it.
  claim result.deliveries.size == (old @orders).size
  claim every at, delivery in result.deliveries {
    delivery.order == (old @orders)[at]
      and delivery.is_as_agreed()
      and delivery.kg == min(delivery.order.kg, suitable_kg(old @stock, delivery.order))
  }

  // What's still wanted stays on order until it's due.
  claim @orders == result.deliveries.filter_map(delivery => still_open(delivery, day))

  // Restaurants get the oldest fish that they accept, and walk-in customers pick the freshest.
  @stock.sort_by(crate => crate.freshness.days)
  var deliveries = List<Delivery>()
  for at, order in @orders {
    invariant deliveries.size == at
      and every done in 0..at { deliveries[done].order == @orders[done] }
    invariant weight(@stock) + weight_delivered(deliveries) == weight(old @stock)
    invariant every delivery in deliveries {
      delivery.is_as_agreed()
        and delivery.kg == min(delivery.order.kg, suitable_kg(old @stock, delivery.order))
    }

    invariant every kind: Species, days: Int {
      kg_lasting(@stock, kind, days) + kg_sent(deliveries, kind, days)
        == kg_lasting(old @stock, kind, days)
    }

    invariant every later in at..@orders.size {
      suitable_kg(@stock, @orders[later]) == suitable_kg(old @stock, @orders[later])
    }

    deliveries.push(deliver(edit @stock, order))
  }

  @stock.reverse()
  counter = serve_counter(edit @stock, day)
  spoiled = age_overnight(edit @stock)
  takings = Takings { deliveries, counter, spoiled }
  @orders = carry_over(takings.deliveries, day)
  @purse += takings.pounds()
  takings
}

// Adds the day's forfeits to the debt, and pays off what it can from the takings, which are in the
// purse by now. Returns what it paid. This is apart from `trade`, since rivals pay no forfeits and
// an appraisal leaves them out.
pub fn Shop.pay_forfeits(edit self, forfeits: Pounds, takings: Pounds) -> Pounds {
  proved require takings <= @purse

  owed = @debt + forfeits
  paid = min(owed, takings)
  @purse -= paid
  @debt = owed - paid
  paid
}

// This is `Shop.trade` in a form that claims can call.
pub fn after_trading(take shop: Shop, day: Day) -> (Shop, Takings) {
  takings = shop.trade(day)
  (shop, takings)
}

// However the fish is counted, the two parts add up to the whole.
spec fn splits_into(whole: [Crate], rest: [Crate], taken: [Crate]) -> Bool {
  weight(rest) + weight(taken) == weight(whole)
    and (every kind: Species, worst: Freshness {
      kg_of(rest, kind, worst) + kg_of(taken, kind, worst) == kg_of(whole, kind, worst)
    })
    and every kind: Species, days: Int {
      kg_lasting(rest, kind, days) + kg_lasting(taken, kind, days) == kg_lasting(whole, kind, days)
    }
}

// Takes up to `wanted` kilos from the front of the stock, of fish that's at least this fresh.
fn draw(edit stock: List<Crate>, species: Species, worst: Freshness, wanted: Kilos) -> List<Crate> {
  claim splits_into(old stock, stock, result)
  claim weight(result) == min(wanted, kg_of(old stock, species, worst))
  claim every crate in result { is_at_least(crate, species, worst) }

  var drawn = List<Crate>(), left = wanted
  for edit crate in stock {
    invariant splits_into(old stock, stock, drawn)
    invariant weight(drawn) == wanted - left

    kg = min(crate.kg, left)
    if kg > 0 and crate.species == species and crate.freshness.days >= worst.days {
      drawn.push(Crate { ..crate, kg })
      crate.kg -= kg
      left -= kg
    }
  }

  drawn
}

fn deliver(edit stock: List<Crate>, order: Order) -> Delivery {
  claim weight(stock) + result.kg == weight(old stock)
  claim result.order == order and result.is_as_agreed()
  claim result.kg == min(order.kg, suitable_kg(old stock, order))
  claim every kind: Species, grade: Freshness {
    if kind != order.species { kg_of(stock, kind, grade) == kg_of(old stock, kind, grade) }
  }

  claim every kind: Species, days: Int {
    kg_lasting(stock, kind, days) + kg_lasting(result.sent, kind, days)
      == kg_lasting(old stock, kind, days)
  }

  sent = draw(edit stock, order.species, order.freshness, order.kg)
  kg = total_kg(sent)
  bonus = if kg == order.kg { order.bonus } else { 0 }
  Delivery { order, sent, kg, pounds: kg * order.pounds_per_kg + bonus }
}

// The most that a shop's walk-in customers buy on this day.
pub fn counter_limit(species: Species, day: Day) -> Kilos { day.scale(species.counter_kg) }

fn serve_counter(edit stock: List<Crate>, day: Day) -> List<Crate> {
  claim splits_into(old stock, stock, result)
  claim every kind: Species {
    kg_of(result, kind, :tired) == salable_kg(old stock, kind, day)
  }

  var sold = List<Crate>()
  for at, species in Species.all {
    invariant splits_into(old stock, stock, sold)
    invariant every kind: Species {
      kg_of(sold, kind, :tired) == if Int(kind) < at { salable_kg(old stock, kind, day) } else { 0 }
    }

    drawn = draw(edit stock, species, :tired, counter_limit(species, day))
    prove Int(species) == at
    prove kg_of(drawn, species, :tired) == weight(drawn)
    prove weight(drawn) == salable_kg(old stock, species, day)
    prove every kind: Species {
      if kind != species { kg_of(drawn, kind, :tired) == 0 }
    }

    sold.append(drawn)
  }

  sold
}

spec fn salable_kg(stock: [Crate], species: Species, day: Day) -> Int {
  min(demand(species, day), kg_of(stock, species, :tired))
}

// The orders that stay open for tomorrow.
fn carry_over(deliveries: [Delivery], today: Day) -> List<Order> {
  proved require has_one_per_species(deliveries.map(delivery => delivery.order))
  claim has_one_per_species(result)

  deliveries.filter_map(delivery => still_open(delivery, today))
}

fn still_open(delivery: Delivery, today: Day) -> Order? {
  spec order = delivery.order
  claim (result is not none) == (delivery.kg < order.kg and Int(today) < Int(order.due))
  claim if result is some(rest) {
    rest.kg + delivery.kg == order.kg and rest == Order { ..order, kg: rest.kg }
  }

  if delivery.is_complete() or Int(delivery.order.due) <= Int(today) { return none }
  Order { ..delivery.order, kg: delivery.order.kg - delivery.kg }
}

// Returns what spoiled. Empty crates are thrown out.
fn age_overnight(edit stock: List<Crate>) -> List<Crate> {
  claim weight(stock) + weight(result) == weight(old stock)
  claim every crate in result { crate.freshness == :tired }
  claim every kind: Species {
    kg_of(stock, kind, :tired) + kg_of(result, kind, :tired) == kg_of(old stock, kind, :tired)
  }

  claim every kind: Species, days: Int {
    kg_lasting(stock, kind, days - 1) + kg_lasting(result, kind, days)
      == kg_lasting(old stock, kind, days)
  }

  var kept = List<Crate>(), spoiled = List<Crate>()
  for crate in stock {
    if crate.kg == 0 { continue }
    if next_morning(crate.freshness) is some(freshness) {
      kept.push(Crate { ..crate, freshness })
    } else {
      spoiled.push(crate)
    }
  }

  stock = kept
  spoiled
}

// How many more kilos this order needs than the shop has on ice for it.
pub fn Shop.shortfall(self, order: Order) -> Kilos {
  claim result == @exact_shortfall(order)

  max(order.kg - @kg_for(order), 0)
}

// The kilos on ice that suit this order.
pub fn Shop.kg_for(self, order: Order) -> Int {
  claim result == suitable_kg(@stock, order)

  total_kg(@stock.filter(crate => order.accepts(crate)))
}

pub spec fn Shop.exact_shortfall(self, order: Order) -> Int {
  max(order.kg - suitable_kg(@stock, order), 0)
}

// What some fish will bring in, and how much of it goes to restaurants and over the counter.
pub data Outlook { pounds: Int = 0, order_kg: Int = 0, counter_kg: Int = 0 }

// What this crate would add to the rest of the week's trade, if no more orders or fish came in.
pub fn Shop.appraise(self, crate: Crate, today: Day) -> Outlook {
  before = outlook(self, today)
  after = outlook(Shop { ..self, stock: @stock + [crate] }, today)
  Outlook {
    pounds: after.pounds - before.pounds,
    order_kg: after.order_kg - before.order_kg,
    counter_kg: after.counter_kg - before.counter_kg,
  }
}

fn outlook(take shop: Shop, today: Day) -> Outlook {
  var total = Outlook {}
  for day in Day.all[Int(today)..] {
    takings = shop.trade(day)
    total.pounds += takings.pounds()
    total.order_kg += delivered_kg(takings.deliveries)
    total.counter_kg += total_kg(takings.counter)
  }

  total
}
