import random

test bonus {
  4, 9, 3 => 5
  4, 9, 4 => 7
  4, 9, 5 => 9
  4, 9, 1 => 1
}

test "each restaurant with a heart and no order offers for a species of its own, which is in" (
  seed: Int,
  day: Day,
  goodwill: Goodwill,
  has_order: [Bool; 4],
) {
  var rng = random.new(seed)
  crates = harbor.land(edit rng, day).crates
  earlier = make_offers(edit rng, day, crates, [], [3; 4]).map(offer => offer.order)
  open = regulars.filter(who => has_order[Int(who)]).map(who => earlier[Int(who)])
  offers = make_offers(edit rng, day, crates, open, goodwill)

  callers = regulars.filter(who => goodwill[Int(who)] > 0 and not has_order[Int(who)])
  expect offers.size == callers.size
  orders = open + offers.map(offer => offer.order)
  expect Set.of(orders.map(order => order.species)).size == orders.size
  for at, who in callers {
    order = offers[at].order
    expect order.restaurant == who and not offers[at].is_marked
    expect order.kg > 0 and crates.any(crate => order.accepts(crate))
    expect order.due == day or order.due == day.next()
    expect order.bonus == order.kg * order.pounds_per_kg * goodwill[Int(who)] / 20
  }
}
