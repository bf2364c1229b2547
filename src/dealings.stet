// The player's dealings with the regulars: hearts, offers and forfeits. Rivals have none of these.
import random { Rng }
import ./calendar { Day }
import ./fish { Crate, Kilos, Pounds, percent_of }
import ./harbor
import ./restaurants { Regular, regular_count, regulars }
import ./shop { Delivery, Order, Takings }

pub const max_hearts = 5
pub const opening_hearts = 3
const hearts_for_filling = 1
const hearts_for_missing = 2
const bonus_percent_a_heart = 5

pub type Hearts = Int where 0 <= it <= max_hearts

// Each regular's hearts, at its position.
pub type Goodwill = [Hearts; regular_count]

// A restaurant's hearts once it has had today's delivery.
pub fn hearts_after(hearts: Hearts, delivery: Delivery, today: Day) -> Hearts {
  if delivery.is_complete() { return min(hearts + hearts_for_filling, max_hearts) }
  if delivery.is_missed(today) { max(hearts - hearts_for_missing, 0) } else { hearts }
}

// The whole bonus of each order that was missed today.
pub fn forfeits(takings: Takings, today: Day) -> Pounds {
  takings.deliveries.sum(sent => if sent.is_missed(today) { sent.order.bonus } else { 0 })
}

// `order` is what the player would owe by taking the offer.
pub data Offer { order: Order, is_marked: Bool = false }

// Neither the species nor the restaurant is the same.
pub spec fn are_apart(one: Order, other: Order) -> Bool {
  one.species != other.species and one.restaurant != other.restaurant
}

// Any of these offers could be taken together, on top of the open orders.
pub spec fn fit_together(offers: [Offer], open: [Order]) -> Bool {
  every at, offer in offers {
    (every order in open { are_apart(order, offer.order) })
      and every earlier in 0..at { are_apart(offers[earlier].order, offer.order) }
  }
}

// One offer from each restaurant that has a heart and none of the open orders.
pub fn make_offers(
  edit rng: Rng,
  day: Day,
  crates: [Crate],
  open: [Order],
  goodwill: Goodwill,
) -> List<Offer> {
  claim fit_together(result, open)
  claim every offer in result { not offer.is_marked }
  claim every who: Regular {
    is_free = goodwill[Int(who)] > 0 and not open.any(order => order.restaurant == who)
    result.any(offer => offer.order.restaurant == who) == is_free
  }

  claim every who: Regular {
    every offer in result {
      order = offer.order
      if order.restaurant == who {
        order.bonus == order.kg * order.pounds_per_kg * goodwill[Int(who)] * 5 / 100
      }
    }
  }

  var offers = List<Offer>()
  for who in regulars {
    hearts = goodwill[Int(who)]
    if hearts == 0 or open.any(order => order.restaurant == who) { continue }
    others = open + offers.map(offer => offer.order)
    order = harbor.draw_order(edit rng, day, crates, others, caller: who)
    harbor.skip_draw(edit rng)  // A seed's later offers depend on this.
    offers.push(Offer {
      order: Order { ..order, bonus: bonus(order.kg, order.pounds_per_kg, hearts) },
    })
  }

  offers
}

fn bonus(kg: Kilos, pounds_per_kg: Pounds, hearts: Hearts) -> Pounds {
  percent_of(kg * pounds_per_kg, bonus_percent_a_heart * hearts)
}
