import random
import ./persona { Persona }

const cod = Crate { species: :cod, kg: 14, freshness: :prime }
const crab = Crate { species: :crab, kg: 9, freshness: :prime }

fn auction_of(crates: [Crate]) -> Auction {
  var rng = random.new(1), rivals = Persona.all.map(who => Rival.new(who))
  for edit rival in rivals { rival.start_morning(edit rng, :monday, crates) }
  Auction.new(:monday, crates, rivals, Room.new())
}

test "the winning rival pays once, and takes the crate" {
  var auction = auction_of([cod, crab])
  auction.run_clock()
  auction.tick()
  some(:won_by_rival(seat)) = auction.lot.outcome else panic("every rival has an order for cod")
  expect auction.rivals[seat].shop.stock == [cod]
  expect auction.rivals.sum(rival => rival.spent) == auction.lot.price
  expect not auction.is_over()

  auction.next_lot()
  auction.run_clock()
  expect auction.is_over() and auction.lots().map(lot => lot.crate) == [cod, crab]
}

test "rivals who watch the player spend everything wait for the next crate" {
  var auction = auction_of([Crate { ..cod, kg: 11 }, crab, crab, crab])
  expect auction.lot.plans.all(plan => not plan.has(:player_seems_broke))
  expect auction.room.purse_guess - auction.lot.price == 2
  auction.take_player_bid()
  auction.next_lot()
  expect auction.lot.plans.all(plan => plan.has(:player_seems_broke))
}

test "rivals with an order for cod run short only when the last of it comes up" {
  var auction = auction_of([cod, crab, cod, cod])
  expect auction.lot.plans.all(plan => not plan.has(:running_short))
  for _ in 0..3 {
    auction.take_player_bid()
    auction.next_lot()
  }

  expect auction.lot.plans.all(plan => plan.has(:running_short))
}

test "overnight, the room credits the player with the market value of what they won" {
  var auction = auction_of([Crate { ..cod, kg: 10 }, crab])
  auction.take_player_bid()
  auction.next_lot()
  auction.run_clock()
  auction.close()
  expect auction.room.purse_guess == 140 - 126 + 70
}
