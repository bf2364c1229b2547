// Stand-ins for the player, and the loops that play a Week for them without a screen.
import ./fish { percent_of }
import ./restaurants { regulars }
import ./week { Week }

pub type Bidder =
  | idle
  // Bids at this share of each crate's worth to the shop.
  | by_worth(percent: Size)
  // Bids at this share of each crate's market value, whatever the shop needs.
  | by_market(percent: Size)
  // Pays the opening price for one lot a morning, at that day's position in the catch.
  | blind(positions: List<u8>)

// The most that the bidder would pay for the lot on the clock. No price falls to 0.
pub fn Bidder.limit(self, week: Week) -> Int {
  lot = week.auction.lot
  match self {
    :idle => 0
    :by_worth(percent) => percent_of(week.shop.appraise(lot.crate, week.day()).pounds, percent)
    :by_market(percent) => percent_of(lot.crate.market_value(), percent)
    :blind(positions) if positions[Int(week.day())] == week.auction.earlier.size => lot.opening
    :blind(_) => 0
  }
}

// Takes as many offers as it can, from the first restaurant on.
pub fn take_offers(edit week: Week) {
  for who in regulars { _ = week.toggle_mark(who) }
  week.take_marked_offers()
}

// Leaves any offers that are still there, plays every lot and closes the morning.
pub fn play_morning(edit week: Week, bidder: Bidder) {
  week.drop_offers()
  loop {
    limit = bidder.limit(week)

    // The tests that use a blind bidder rely on its bid never being refused.
    if bidder is :blind(_) and limit > 0 { expect week.bid() }
    while week.auction.lot.is_open() {
      if week.auction.lot.price > limit or not week.bid() { week.tick() }
    }

    if week.auction.is_over() { return week.close_morning() }
    week.next_lot()
  }
}

// Returns the week as it stood after each day's trade.
pub fn play_week(take week: Week, bidder: Bidder, takes_offers: Bool = true) -> List<Week> {
  var evenings = List<Week>()
  loop {
    if takes_offers { take_offers(edit week) }
    play_morning(edit week, bidder)
    evenings.push(week)
    week = week.next_morning() else return evenings
  }
}
