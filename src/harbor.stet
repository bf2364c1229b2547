// What each morning brings: the weather, the catch and the restaurants' orders.
//
// Players pass seeds on, and a seed's week depends on every draw here, in this order. Adding,
// removing or moving one changes all that's drawn after it.
import random { Rng }
import ./calendar { Day }
import ./fish { Crate, Freshness, Species, percent_of }
import ./restaurants { Restaurant }
import ./shop { Order, Shop }

const new_orders_a_day = 2
pub const max_open_orders = 3

pub table Weather | title: Str       | lots: Size | report: Str {
  calm            | "Flat calm"      | 10         | "The whole fleet is in, and there's a bit of everything."
  frost           | "Hard frost"     | 10         | "The catch has kept beautifully. It will last on your ice."
  fog             | "Thick fog"      | 10         | "The boats sat off the bar for days. Mind the freshness."
  gale            | "Westerly gale"  | 7          | "Few boats dared the bar. Expect a scramble."
  shoal           | "Gulls wheeling" | 10         | "The fleet all found the same ground. There's a glut."
}

// Each crate's freshness is drawn from these.
fn likely_freshness(weather: Weather) -> [Freshness; 5] {
  match weather {
    :frost => [:prime, :prime, :prime, :bright, :bright]
    :fog => [:bright, :fair, :fair, :tired, :tired]
    :calm | :gale | :shoal => [:prime, :prime, :bright, :fair, :tired]
  }
}

pub data Landing { weather: Weather, crates: List<Crate> }

// Monday is always calm, to let the player find their feet.
pub fn land(edit rng: Rng, day: Day) -> Landing {
  weather = if day == :monday { Weather.calm } else { pick(edit rng, Weather.all) }
  glut = pick(edit rng, Species.all)

  // One crate of each species comes first, so that there's always a choice of orders.
  var crates = List<Crate>()
  for number in 0..weather.lots {
    extra = if weather == :shoal { glut } else { pick(edit rng, Species.all) }
    species = Species.all.get(number) else extra
    crates.push(Crate {
      species,
      kg: vary(edit rng, day.scale(species.crate_kg), 65, 140),
      freshness: pick(edit rng, likely_freshness(weather)),
    })
  }

  rng.shuffle(edit crates)
  Landing { weather, crates }
}

// A shop never has two orders for one species, or from one restaurant.
pub fn place_orders(edit rng: Rng, edit shop: Shop, day: Day, crates: [Crate]) {
  claim shop.holds_same_as(old shop)

  for _ in 0..min(new_orders_a_day, max_open_orders - shop.orders.size) {
    order = draw_order(edit rng, day, crates, shop.orders, caller: none)
    shop.take_order(Order {
      ..order,
      bonus: vary(edit rng, order.kg * order.pounds_per_kg, 10, 25),
    })
  }
}

// An order with no bonus, for a species that none of the others is for. If no caller is given, one
// is drawn. Restaurants ask for what they've heard is in, so at least one of today's crates suits
// it.
pub fn draw_order(
  edit rng: Rng,
  day: Day,
  crates: [Crate],
  others: [Order],
  caller: Restaurant?,
) -> Order {
  claim every other in others { other.species != result.species }
  claim if caller is some(who) { result.restaurant == who }

  unordered = crates.filter(crate => others.all(order => order.species != crate.species))
  sample = pick(edit rng, unordered)
  kg = vary(edit rng, sample.kg, 60, 115)
  pounds_per_kg = 1 + vary(edit rng, sample.price_per_kg(), 115, 145)
  can_wait = rng.chance(0.5)
  Order {
    restaurant: draw_caller(edit rng, others, caller),
    species: sample.species,
    kg,
    freshness: pick(edit rng, Freshness.all[..=Int(sample.freshness)]),
    pounds_per_kg,
    bonus: 0,
    due: if can_wait and day.next() is some(tomorrow) { tomorrow } else { day },
  }
}

fn draw_caller(edit rng: Rng, others: [Order], caller: Restaurant?) -> Restaurant {
  if caller is some(known) {
    skip_draw(edit rng)
    return known
  }

  pick(edit rng, Restaurant.all.filter(who => others.all(order => order.restaurant != who)))
}

// An offer's restaurant and bonus aren't left to chance, but each uses up the random number that a
// rival's order would. Without that, every seed would have other offers.
pub fn skip_draw(edit rng: Rng) { _ = rng.next() }

// Returns between `low` and `high` percent of the amount.
pub fn vary(edit rng: Rng, amount: Size, low: Size, high: Size) -> Size {
  percent_of(amount, rng.between(low, high))
}

fn pick<T: Copy>(edit rng: Rng, choices: [T]) -> T {
  claim any choice in choices { identical(choice, result) }

  rng.choice(choices) else panic("the harbor always has something to choose from")
}

test "every morning has each species, and every new order can be served from it" (seed: Int) {
  var rng = random.new(seed), shop = Shop.new(0)
  for day in Day.all {
    landing = land(edit rng, day)
    expect landing.crates.size == landing.weather.lots
    expect landing.crates.all(crate => crate.market_value() > 0)
    expect Species.all.all(species => landing.crates.any(crate => crate.species == species))

    carried_over = shop.orders.size
    place_orders(edit rng, edit shop, day, landing.crates)
    expect carried_over < shop.orders.size <= max_open_orders
    expect Set.of(shop.orders.map(order => order.species)).size == shop.orders.size
    for order in shop.orders[carried_over..] {
      expect order.kg > 0 and landing.crates.any(crate => order.accepts(crate))
    }

    _ = shop.trade(day)
  }

  expect shop.orders.is_empty()
}
