fn cod(kg: Kilos, freshness: Freshness) -> Crate { Crate { species: :cod, kg, freshness } }

fn cod_order(kg: Kilos, freshness: Freshness, due: Day) -> Order {
  Order { restaurant: :anchor, species: :cod, kg, freshness, pounds_per_kg: 10, bonus: 15, due }
}

fn shop_with(stock: [Crate], orders: [Order]) -> Shop {
  Shop { opening_purse: 100, purse: 100, stock: copy stock, orders: copy orders }
}

test "an order is served before the counter, and what's left ages" {
  var shop = shop_with([cod(15, :prime)], [cod_order(8, :fair, :monday)])
  takings = shop.trade(:monday)
  expect takings.deliveries[0].pounds == 8 * 10 + 15
  expect takings.counter == [cod(5, :prime)]
  expect shop.stock == [cod(2, :bright)] and shop.orders.is_empty()
  expect shop.profit() == 95 + 5 * 7
}

test "part of an order earns no bonus, and the rest stays open until it's due" {
  var shop = shop_with([cod(3, :prime)], [cod_order(8, :fair, :tuesday)])
  expect shop.trade(:monday).pounds() == 30
  expect shop.orders == [cod_order(5, :fair, :tuesday)]
  expect shop.trade(:tuesday).pounds() == 0
  expect shop.orders.is_empty()
}

test "a restaurant refuses old fish, and what the counter can't sell spoils" {
  var shop = shop_with([cod(8, :tired)], [cod_order(8, :fair, :monday)])
  expect shop.shortfall(shop.orders[0]) == 8
  takings = shop.trade(:monday)
  expect delivered_kg(takings.deliveries) == 0 and takings.pounds() == 5 * 4
  expect takings.spoiled == [cod(3, :tired)] and shop.stock.is_empty()
}

test "restaurants get the oldest fish that they accept, and the counter the freshest" {
  stock = [cod(5, :prime), cod(5, :tired), cod(5, :fair)]
  var shop = shop_with(stock, [cod_order(5, :fair, :monday)])
  takings = shop.trade(:monday)
  expect takings.deliveries[0].sent == [cod(5, :fair)]
  expect takings.counter == [cod(5, :prime)] and takings.spoiled == [cod(5, :tired)]
}

test "fish that the week has no days left for is worth nothing" {
  shop = shop_with([], [])
  expect shop.appraise(cod(30, :prime), :saturday) == Outlook { pounds: 130, counter_kg: 20 }
  expect shop.appraise(cod(30, :prime), :sunday) == Outlook { pounds: 70, counter_kg: 10 }
}

type SmallCrate = Crate where it.kg <= 40
type SmallOrder = Order where 1 <= it.kg <= 40 and 1 <= it.pounds_per_kg <= 40 and it.bonus <= 50

test "an appraisal is what buying the crate really adds" (
  stock: List<SmallCrate>,
  order: SmallOrder,
  crate: SmallCrate,
  today: Day,
) {
  var without = shop_with(stock.map(held => Crate { ..held }), [order])
  appraisal = without.appraise(crate, today)
  var bought = copy without
  bought.buy(crate, 0)
  for day in Day.all[Int(today)..] {
    _ = without.trade(day)
    _ = bought.trade(day)
  }

  expect appraisal.pounds == bought.purse - without.purse and appraisal.pounds >= 0
  expect appraisal.order_kg >= 0 and appraisal.counter_kg >= 0
  expect appraisal.order_kg + appraisal.counter_kg <= crate.kg
}

// A slow model of a day's trade, which handles one kilo at a time.
data Kilo { species: Species, days: Int }
data ModelShop { purse: Int, ice: List<Kilo>, orders: List<Order> }

fn kilos(crates: [Crate]) -> List<Kilo> {
  crates
    .flat_map(crate => List.filled(crate.kg, Kilo {
      species: crate.species,
      days: crate.freshness.days,
    }))
    .sorted_by(kilo => (Int(kilo.species), kilo.days))
}

// Takes a kilo of the first of these ages that's on the ice, and returns its age.
fn ModelShop.pick(edit self, species: Species, ages: [Int]) -> Int? {
  for days in ages {
    at = @ice.find(Kilo { species, days }) else continue
    return @ice.remove(at).days
  }

  none
}

// Returns how many kilos spoiled.
fn ModelShop.trade(edit self, day: Day) -> Int {
  var orders = copy @orders
  for edit order in orders {
    oldest_first = [1, 2, 3, 4].filter(days => days >= order.freshness.days)
    while order.kg > 0 and @pick(order.species, oldest_first) is not none {
      order.kg -= 1
      @purse += order.pounds_per_kg
      if order.kg == 0 { @purse += order.bonus }
    }
  }

  @orders = orders.filter(order => order.kg > 0 and Int(order.due) > Int(day))
  for species in Species.all {
    for _ in 0..species.counter_kg * day.trade_percent / 100 {
      days = @pick(species, [4, 3, 2, 1]) else break
      @purse += species.pounds_per_kg * [60, 75, 90, 100][days - 1] / 100
    }
  }

  for edit kilo in @ice { kilo.days -= 1 }
  spoiled = @ice.count(kilo => kilo.days == 0)
  @ice.retain(kilo => kilo.days > 0)
  spoiled
}

data Morning { crates: List<SmallCrate>, orders: List<SmallOrder> }

test "a week's trade agrees with selling a kilo at a time" (mornings: [Morning; 7]) {
  var shop = Shop.new(0), model = ModelShop { purse: 0, ice: [], orders: [] }
  for day in Day.all {
    morning = mornings[Int(day)]
    for crate in morning.crates {
      shop.buy(crate, 0)
      model.ice.append(kilos([crate]))
    }

    for order in morning.orders {
      if model.orders.any(other => other.species == order.species) { continue }
      shop.take_order(order)
      model.orders.push(order)
    }

    expect total_kg(shop.trade(day).spoiled) == model.trade(day)
    expect shop.purse == model.purse and shop.orders == model.orders
    expect kilos(shop.stock) == model.ice.sorted_by(kilo => (Int(kilo.species), kilo.days))
  }
}
