// What the boats land, and what it's worth on the open market.

pub type Pounds = Size
pub type Kilos = Size

// `crate_kg` is a typical crate, and `counter_kg` is what a shop's walk-in customers buy in a day.
// Both are for a Monday, and grow as the week gets busier.
pub table Species | title: Str | pounds_per_kg: Pounds | crate_kg: Kilos | counter_kg: Kilos {
  mackerel        | "Mackerel" | 4                     | 12              | 6
  plaice          | "Plaice"   | 6                     | 10              | 4
  cod             | "Cod"      | 7                     | 11              | 5
  crab            | "Crab"     | 10                    | 7               | 3
  turbot          | "Turbot"   | 18                    | 5               | 2
}

// `days` is how many days the fish can still be sold on, counting today.
pub table Freshness | title: Str | days: Size | percent_of_price: Size {
  tired             | "Tired"    | 1          | 60
  fair              | "Fair"     | 2          | 75
  bright            | "Bright"   | 3          | 90
  prime             | "Prime"    | 4          | 100
}

// Returns none if the fish spoils overnight.
pub table next_morning(freshness: Freshness) -> Freshness? {
  :prime  => :bright
  :bright => :fair
  :fair   => :tired
  :tired  => none
}

pub data Crate { species: Species, kg: Kilos, freshness: Freshness }

pub fn Crate.price_per_kg(self) -> Pounds {
  percent_of(@species.pounds_per_kg, @freshness.percent_of_price)
}

// What the crate would fetch if every kilo sold over the counter today. The whole room knows this.
pub fn Crate.market_value(self) -> Pounds {
  claim result == @exact_value()

  @kg * @price_per_kg()
}

// The price of a kilo is rounded down to a whole pound.
pub spec fn Crate.exact_value(self) -> Int {
  @kg * (@species.pounds_per_kg * @freshness.percent_of_price / 100)
}

// Rounds down.
pub fn percent_of(amount: Size, percent: Size) -> Size { amount * percent / 100 }

test "a crate is valued by its species, weight and freshness" {
  expect Crate { species: :cod, kg: 10, freshness: :prime }.market_value() == 70
  expect Crate { species: :cod, kg: 10, freshness: :tired }.market_value() == 40
  expect Crate { species: :turbot, kg: 5, freshness: :fair }.market_value() == 65
}

test "fish loses one day a night, and spoils when it has none left" {
  freshness = each(Freshness.all)
  expect (next_morning(freshness)?.days else 0) == freshness.days - 1
}
