import ./bidder { Bidder, play_morning, play_week, take_offers }
import ./fish { Freshness, Species, percent_of }
import ./lot { Lot }
import ./restaurants { Restaurant }
import ./shop { Order }
import ./tactics { Reason }

// The week after each day's trade, for a player who takes every offer that they can, and bids at
// this share of each crate's worth.
fn evenings(seed: Seed, percent: Size) -> List<Week> {
  play_week(Week.new(seed), :by_worth(percent))
}

fn final_standings(seed: Seed, percent: Size) -> List<Standing> {
  evenings(seed, percent)[Int(Day.sunday)].standings()
}

// Every lot of this many weeks, from seed 0 on.
fn lots_of_weeks(count: Size, percent: Size) -> List<Lot> {
  var lots = List<Lot>()
  for seed in 0..count {
    lots += evenings(seed, percent).flat_map(week => week.auction.lots())
  }

  lots
}

test "a bid that the purse can't cover is refused until the price comes down" {
  var week = Week.new(3)
  price = week.auction.lot.price - 1
  week.shop = Shop.new(price)
  expect not week.bid()
  week.tick()
  expect week.bid() and week.shop.purse == 0 and week.spent() == price
  expect not week.bid()
}

test "the player wins a tie in the standings" {
  standings = Week.new(3).standings()
  expect standings.all(standing => standing.profit == 0) and standings[0].buyer == :player
}

test "a seed always gives the same week" {
  expect final_standings(7, 70) == final_standings(7, 70)
  expect final_standings(7, 70) != final_standings(8, 70)
}

test "every pound is accounted for, and no rival overspends" (seed: Seed, percent: u8) {
  days = evenings(seed, percent)
  expect days.size == 7

  var purse = Week.new(seed).shop.purse
  for week in days {
    takings = week.takings else panic("the morning has closed")
    expect week.shop.purse == purse - week.spent() + takings.pounds() - week.kept_back
    for seat, rival in week.auction.rivals {
      won = week.auction.lots().filter(lot => lot.outcome == :won_by_rival(seat))
      expect won.sum(lot => lot.price) == rival.spent and rival.spent <= rival.budget
    }

    purse = week.shop.purse
  }
}

// The same money, fish and orders, with any new orders after them.
fn carries_on(tomorrow: Shop, today: Shop) -> Bool {
  tomorrow.purse == today.purse
    and tomorrow.profit() == today.profit()
    and tomorrow.stock == today.stock
    and tomorrow.orders.first_items(today.orders.size) == today.orders
}

test "every shop starts the day with what it had the night before" (seed: Seed, percent: u8) {
  for week in evenings(seed, percent) {
    tomorrow = week.next_morning() else break
    expect tomorrow.shop == week.shop
    for seat, rival in week.auction.rivals {
      expect carries_on(tomorrow.auction.rivals[seat].shop, rival.shop)
    }
  }
}

fn rich_shop() -> Shop {
  var shop = Shop.new(900_000)
  shop.take_order(Order {
    restaurant: :anchor,
    species: :turbot,
    kg: 500,
    freshness: :tired,
    pounds_per_kg: 90,
    bonus: 900,
    due: :sunday,
  })

  shop
}

test "rivals treat two players alike who bid alike, whatever their purses and orders" (
  seed: Seed,
  wanted: [u8; 7],
) {
  var poor = Week.new(seed), rich = Week.new(seed)
  poor.shop = Shop.new(3000)
  rich.shop = rich_shop()
  bidder = Bidder.blind(wanted.map(number => number % 10))
  expect play_week(poor, bidder).map(week => week.auction.lots())
    == play_week(rich, bidder, takes_offers: false).map(week => week.auction.lots())
}

// A poor player bids at every price from this share of market value down, and is often refused. A
// rich one makes only the bids that won. Returns how many bids won, and how many were refused.
fn shadow_poor_player(seed: Seed, purse: Pounds, percent: Size) -> (Int, Int) {
  var poor = Week.new(seed), rich = Week.new(seed), wins = 0, refusals = 0
  poor.shop = Shop.new(purse)
  rich.shop = rich_shop()
  loop {
    expect poor.auction == rich.auction and poor.weather == rich.weather
    lot = poor.auction.lot
    if not poor.offers.is_empty() or not rich.offers.is_empty() {
      take_offers(edit poor)
      rich.drop_offers()
    } else if lot.is_open() {
      is_bidding = lot.price <= percent_of(lot.crate.market_value(), percent)
      if is_bidding and poor.bid() {
        expect rich.bid()
        wins += 1
      } else {
        if is_bidding { refusals += 1 }
        poor.tick()
        rich.tick()
      }
    } else if not poor.auction.is_over() {
      poor.next_lot()
      rich.next_lot()
    } else if poor.takings is none {
      poor.close_morning()
      rich.close_morning()
    } else {
      poor = poor.next_morning() else return (wins, refusals)
      rich = rich.next_morning() else panic("both weeks have seven mornings")
    }
  }
}

test "rivals can't tell a thin purse from a fat one, all week" (
  seed: Seed,
  purse: u8,
  percent: u8,
) {
  _ = shadow_poor_player(seed, purse, percent)
}

test "the week opens in the same way for a player who has nothing" (seed: Seed) {
  expect first_dawn(seed, Shop.new(0)).auction == Week.new(seed).auction
}

test "rivals can't tell an empty purse, or one that keeps running dry" {
  seed = each(0..5)
  expect shadow_poor_player(seed, 0, 100) is (0, refusals) and refusals > 0
  expect shadow_poor_player(seed, 60, 100) is (wins, refused) and wins > 0 and refused > 0
}

fn wins_in_twenty_weeks(percent: Size) -> Int {
  winners = List.filled_by(20, seed => final_standings(seed, percent)[0].buyer)
  winners.count(winner => winner == :player)
}

test "judgment wins about half the time, and neither idling nor grabbing ever does" {
  expect 6 <= wins_in_twenty_weeks(65) <= 14
  expect wins_in_twenty_weeks(0) == 0 and wins_in_twenty_weeks(200) == 0
}

test "each of the rivals' tactics comes up in ordinary play" {
  var seen = Set<Reason>()
  for lot in lots_of_weeks(5, 70) {
    for plan in lot.plans { seen.extend(plan.steps.map(step => step.reason)) }
  }

  expect Reason.all.all(reason => seen.has(reason))
}

test "hardly any lot is snatched in the clock's first second" {
  lots = lots_of_weeks(10, 0)
  snatched = lots.count(lot => (lot.opening - lot.price) * 10 < lot.opening - lot.reserve)
  expect snatched * 100 / lots.size < 3
}

// This morning's only crab is lot 2, which is 7 kg of prime, and lot 3, which is 4 kg of tired.
fn with_order_for_crab(freshness: Freshness, due: Day) -> Week {
  var week = Week.new(21)
  week.drop_offers()
  week.shop = Shop.new(200)
  week.shop.take_order(Order {
    restaurant: :salt_and_rye,
    species: :crab,
    kg: 4,
    freshness,
    pounds_per_kg: 9,
    bonus: 5,
    due,
  })

  week
}

// The numbers of the lots that are a last chance, for a player who buys just the one numbered here.
fn last_chances(freshness: Freshness, due: Day, bought: Int?) -> List<Int> {
  var week = with_order_for_crab(freshness, due), numbers = List<Int>()
  for number in 1..=10 {
    if week.last_chance()?.restaurant == :salt_and_rye { numbers.push(number) }
    if number == bought { expect week.bid() } else { week.run_clock() }
    expect week.last_chance() is none
    if number < 10 { week.next_lot() }
  }

  numbers
}

test last_chances {
  :tired, :monday, none  => [3]
  :tired, :monday, 2     => []
  :fair, :monday, none   => [2]
  :tired, :tuesday, none => []
  :fair, :tuesday, none  => []
}

// This morning's first offer is for 9 kg of prime cod today, and 8 kg of the catch suits it.
fn is_hopeless_with_cod(kg: Size, freshness: Freshness) -> Bool {
  var week = Week.new(120)
  week.shop.buy(Crate { species: :cod, kg, freshness }, 0)
  week.is_hopeless(week.offers[0].order)
}

test is_hopeless_with_cod {
  0, :prime  => true
  1, :prime  => false
  1, :bright => true
}

// The rivals' profits, in the order that they sit, against a player who buys one lot a morning.
fn profits_against_blind_bids(seed: Seed) -> List<Int> {
  var week = Week.new(seed)
  week.shop = Shop.new(3000)
  sunday = play_week(week, :blind([0, 1, 2, 3, 4, 5, 6]), takes_offers: false)[Int(Day.sunday)]
  sunday.auction.rivals.map(rival => rival.shop.profit())
}

// Players pass seeds on, so a change mustn't disturb the random numbers of the harbor or the
// rivals.
test profits_against_blind_bids {
  1             => [465, 429, 380, 341]
  21            => [293, 386, 460, 317]
  4_294_967_295 => [440, 441, 542, 463]
}

// The kilos and the rate of each of Monday's offers.
fn first_offers(seed: Seed) -> List<(Int, Int)> {
  Week.new(seed).offers.map(offer => (Int(offer.order.kg), Int(offer.order.pounds_per_kg)))
}

// Nor may it disturb those of the offers.
test first_offers {
  1             => [(10, 9), (4, 13), (5, 13), (6, 10)]
  21            => [(2, 26), (4, 9), (8, 5), (6, 9)]
  4_294_967_295 => [(12, 5), (15, 3), (6, 11), (3, 26)]
}

// On this Monday, Salt & Rye offers £9 a kilo for 4 kg of crab by Tuesday.
fn owing_crab(hearts: Hearts) -> Week {
  goodwill: Goodwill = [3, hearts, 3, 3]
  rivals = Persona.all.map(who => Rival.new(who))
  var week = dawn(21, :monday, Shop.new(0), goodwill, rivals, Room.new())
  expect week.toggle_mark(:salt_and_rye)
  week.take_marked_offers()
  week
}

pub fn fresh(species: Species, kg: Size) -> Crate { Crate { species, kg, freshness: :prime } }

// Takes no offer, buys nothing, and trades with what's on ice.
fn Week.sit_out_the_day(edit self) { play_morning(edit self, :idle) }

fn Week.trade_with_crab(edit self, kg: Size) {
  @shop.buy(fresh(:crab, kg), 0)
  @sit_out_the_day()
}

fn Week.paid_by_restaurants(self) -> Int {
  takings = @takings else panic("the morning has closed")
  takings.deliveries.sum(delivery => delivery.pounds)
}

fn Week.all_hearts(self) -> List<Int> { regulars.map(who => Int(@hearts(who))) }

fn Week.tomorrow(self) -> Week { @next_morning() else panic("it isn't Sunday") }

pub fn morning_after(week: Week, weather: Weather) -> Week { Week { ..week.tomorrow(), weather } }

// What a full delivery is paid, and the hearts that it leaves.
fn filled_at(hearts: Hearts) -> (Int, List<Int>) {
  var week = owing_crab(hearts)
  week.trade_with_crab(4)
  (week.paid_by_restaurants(), week.all_hearts())
}

test filled_at {
  3 => (36 + 5, [3, 4, 3, 3])
  4 => (36 + 7, [3, 5, 3, 3])
  5 => (36 + 9, [3, 5, 3, 3])
  1 => (36 + 1, [3, 2, 3, 3])
}

test "a short order costs nothing until it's due, and then two hearts, even if part was paid for" {
  var week = owing_crab(3)
  week.trade_with_crab(3)
  expect week.paid_by_restaurants() == 27 and week.all_hearts() == [3, 3, 3, 3]

  week = week.tomorrow()
  offered = week.offers.map(offer => offer.order)
  expect offered.size == 3
  expect offered.all(order => order.restaurant != :salt_and_rye and order.species != :crab)
  week.sit_out_the_day()
  expect week.paid_by_restaurants() == 0 and week.all_hearts() == [3, 1, 3, 3]

  week = week.tomorrow()
  week.sit_out_the_day()
  expect week.paid_by_restaurants() == 0 and week.all_hearts() == [3, 1, 3, 3]
}

test "an order that's finished on its second day gains one heart" {
  var week = owing_crab(3)
  week.trade_with_crab(3)
  week = week.tomorrow()
  week.trade_with_crab(1)
  expect week.paid_by_restaurants() == 9 + 5 and week.all_hearts() == [3, 4, 3, 3]
}

// These are worked out again here, from the player's keys and the fish on ice.
test "orders, hearts and forfeits agree with a plain ledger all week" (
  seed: Seed,
  percent: u8,
  keys: [[Regular; 5]; 7],
) {
  var week = Week.new(seed), hearts: List<Int> = [3, 3, 3, 3], open = List<Order>()
  var debt = 0
  names: [Restaurant; 4] = [:grand_hotel, :salt_and_rye, :chez_odile, :net_loft]
  for day in Day.all {
    offered = week.offers.map(offer => offer.order)
    var marked = List<Order>()
    for at, name in names {
      is_free = hearts[at] > 0 and open.all(order => order.restaurant != name)
      expect offered.count(order => order.restaurant == name) == if is_free { 1 } else { 0 }
    }

    for who in keys[Int(day)] {
      _ = week.toggle_mark(who)
      order = offered.first_where(offer => offer.restaurant == names[Int(who)]) else continue
      expect order.bonus == order.kg * order.pounds_per_kg * hearts[Int(who)] * 5 / 100
      if marked.has(order) {
        marked.retain(other => other != order)
      } else if open.size + marked.size < 3 {
        marked.push(order)
      }
    }

    week.take_marked_offers()
    open += offered.filter(order => marked.has(order))
    expect week.shop.orders == open and week.all_hearts() == hearts

    var ice = copy week.shop.stock, still_open = List<Order>(), missed_bonuses = 0
    (purse, profit) = (week.shop.purse, week.shop.profit())
    play_morning(edit week, :by_worth(percent))
    ice += week.auction.lots().filter(lot => lot.outcome == :won_by_player).map(lot => lot.crate)
    for order in open {
      at = names.find(order.restaurant) else panic("{order.restaurant}")
      kg = ice
        .filter(
          crate => crate.species == order.species and crate.freshness.days >= order.freshness.days
        )
        .sum(crate => crate.kg)
      if kg >= order.kg {
        hearts[at] = [1, 2, 3, 4, 5, 5][hearts[at]]
      } else if order.due == day {
        hearts[at] = [0, 0, 0, 1, 2, 3][hearts[at]]
        missed_bonuses += order.bonus
      } else {
        still_open.push(Order { ..order, kg: order.kg - kg })
      }
    }

    takings = week.takings?.pounds() else panic("the morning has closed")
    expect week.shop.purse == purse - week.spent() + max(takings - debt - missed_bonuses, 0)
    debt = max(debt + missed_bonuses - takings, 0)
    expect week.shop.debt == debt
    expect week.shop.profit() == profit - week.spent() + takings - missed_bonuses

    open = still_open
    expect week.shop.orders == open and week.all_hearts() == hearts
    week = week.next_morning() else break
  }

  expect open.is_empty()
}

pub fn small_order(restaurant: Restaurant, species: Species, bonus: Pounds, due: Day) -> Order {
  Order { restaurant, species, kg: 4, freshness: :tired, pounds_per_kg: 9, bonus, due }
}

// The player sits out the morning with £300 and this fish, and then trades.
pub fn after_trade(day: Day, orders: [Order], stock: [Crate]) -> Week {
  var week =
    dawn(21, day, Shop.new(300), [3; 4], Persona.all.map(who => Rival.new(who)), Room.new())
  week.drop_offers()
  for order in orders { week.shop.take_order(order) }
  for crate in stock { week.shop.buy(crate, 0) }
  week.sit_out_the_day()
  week
}

// What's kept back and the profit, with this much crab for an order of 4 kg at £9 and a £5 bonus.
fn crab_trade(kg: Size, today: Day, due: Day) -> (Int, Int) {
  week = after_trade(today, [small_order(:salt_and_rye, :crab, 5, due)], [fresh(:crab, kg)])
  (week.kept_back, week.shop.profit())
}

test crab_trade {
  3, :monday, :monday  => (5, 22)
  4, :monday, :monday  => (0, 41)
  1, :monday, :monday  => (5, 4)
  0, :monday, :monday  => (0, -5)
  3, :monday, :tuesday => (0, 27)
  3, :sunday, :sunday  => (5, 22)
}

// What's kept back and the profit, when two orders are missed and the takings are £9 from a
// restaurant and £7 at the counter.
fn two_misses(bonus: Pounds, other_bonus: Pounds) -> (Int, Int) {
  orders = [
    small_order(:salt_and_rye, :crab, bonus, :monday),
    small_order(:chez_odile, :plaice, other_bonus, :monday),
  ]
  week = after_trade(:monday, orders, [fresh(:crab, 1), fresh(:cod, 1)])
  (week.kept_back, week.shop.profit())
}

test two_misses {
  0, 0  => (0, 16)
  5, 10 => (15, 1)
  5, 11 => (16, 0)
  5, 12 => (16, -1)
  90, 0 => (16, -74)
}

test "a debt waits for takings without interest, and is kept back together with new forfeits" {
  var week = after_trade(:monday, [small_order(:salt_and_rye, :crab, 15, :monday)], []).tomorrow()
  week.sit_out_the_day()
  expect (week.kept_back, week.shop.debt, week.shop.purse) == (0, 15, 300)

  week = week.tomorrow()
  week.trade_with_crab(1)
  expect (week.kept_back, week.shop.debt, week.shop.purse) == (10, 5, 300)

  week = week.tomorrow()
  week.drop_offers()
  week.shop.take_order(small_order(:chez_odile, :cod, 2, :thursday))
  week.trade_with_crab(1)
  expect (week.kept_back, week.shop.debt, week.shop.purse) == (5 + 2, 0, 303)
}

test "a debt neither limits a bid nor changes what a crate is worth" {
  var week = after_trade(:monday, [small_order(:salt_and_rye, :crab, 900, :monday)], []).tomorrow()
  lot = week.auction.lot
  expect week.shop.debt > week.shop.purse
  expect week.shop.appraise(lot.crate, :tuesday) == Shop.new(300).appraise(lot.crate, :tuesday)
  expect week.bid() and week.shop.purse == 300 - lot.price and week.shop.debt == 900
}
