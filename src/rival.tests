import ./shop { Order }

const cod = Crate { species: :cod, kg: 10, freshness: :prime }
const old_cod = Crate { species: :cod, kg: 30, freshness: :tired }
const crab = Crate { species: :crab, kg: 8, freshness: :prime }

// Morag has £150 to spend, and an order for 14 kg of bright cod.
fn morag() -> Rival {
  var shop = Shop.new(300)
  shop.take_order(Order {
    restaurant: :grand_hotel,
    species: :cod,
    kg: 14,
    freshness: :bright,
    pounds_per_kg: 10,
    bonus: 20,
    due: :monday,
  })

  Rival { who: :morag, shop, budget: 150 }
}

fn facts(rival: Rival, crate: Crate, later: [Crate]) -> Situation {
  rival.plan(crate, later, Room.new(), :monday).facts
}

test "a rival counts only the later lots that would suit its order" {
  expect facts(morag(), cod, [crab, old_cod, cod]) == Situation {
    worth: 100,
    needed_kg: 14,
    to_come_kg: 10,
    budget_left: 150,
    going_price: 52,
    purse_guess: 140,
  }
}

test "a win changes what a rival needs and can spend" {
  var rival = morag()
  rival.win(cod, 60)
  after = facts(rival, cod, [])
  expect after.needed_kg == 4 and after.budget_left == 90
  expect after.worth == 4 * 10 + 20 + 5 * 7 + 6
}

test "a rival saves for an order only while its fish is still to come and still needed" {
  var rival = morag()
  expect facts(rival, crab, [cod]).other_orders_cost == 52
  expect facts(rival, crab, [old_cod]).other_orders_cost == 0
  expect facts(rival, old_cod, [cod]).needed_kg == 0
  rival.win(Crate { ..cod, kg: 14 }, 60)
  expect facts(rival, crab, [cod]).other_orders_cost == 0
}

test "near misses add up until the next win" {
  var rival = morag()
  rival.note_near_miss()
  rival.note_near_miss()
  expect facts(rival, cod, []).near_misses == 2
  rival.win(crab, 40)
  expect facts(rival, cod, []).near_misses == 0
}
