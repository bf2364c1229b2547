// A week of mornings, which joins the player's shop to each day's auction.
import random { Rng }
import ./auction { Auction }
import ./calendar { Day }
import ./dealings { Goodwill, Hearts, Offer, fit_together }
import ./fish { Crate, Pounds }
import ./harbor { Weather }
import ./persona { Persona }
import ./restaurants { Regular, regular_count, regulars }
import ./rival { Rival }
import ./room { Buyer, Room }
import ./shop { Order, Shop, Takings, after_trading, suitable_kg, total_kg }

const max_seed = 4_294_967_295

// A week's number, which --seed takes.
pub type Seed = Int where 0 <= it <= max_seed

pub type Week {
  pub readonly seed: Seed,
  pub readonly weather: Weather,
  pub readonly shop: Shop,
  // The restaurants' hearts as they were at dawn.
  goodwill: Goodwill,
  // This morning's offers, until the player goes into the hall.
  pub readonly offers: List<Offer>,
  pub readonly auction: Auction,
  // What the player's shop sold, once today's auction has closed.
  pub readonly takings: Takings? = none,
  // What was kept back from those takings for missed orders, today's and earlier days' together.
  pub readonly kept_back: Pounds = 0,
}
  // The player never owes more than three orders, and wouldn't by taking the marked offers.
  claim @shop.orders.size + @offers.count(offer => offer.is_marked) <= 3
  claim has_one_per_restaurant(@shop.orders)
  claim fit_together(@offers, @shop.orders)

spec fn has_one_per_restaurant(orders: [Order]) -> Bool {
  every at, order in orders {
    every earlier in 0..at { orders[earlier].restaurant != order.restaurant }
  }
}

// The two weeks differ only in the player's shop, what it sold, its offers and its hearts.
pub spec fn Week.looks_like(self, other: Week) -> Bool {
  @seed == other.seed
    and @weather == other.weather
    and identical(@auction, other.auction)
    and (@takings is none) == (other.takings is none)
}

// Each of these has its own random numbers each day. If they shared them, the number of orders that
// the player has would change the rivals' luck.
type Chance = opening_purse | harbor | player | rivals

fn dice(seed: Seed, day: Day, chance: Chance) -> Rng {
  random.stream(seed, Int(day) * Chance.all.size + Int(chance))
}

pub fn Week.new(seed: Seed) -> Week {
  // To the room, the week starts just as it would if the player had nothing.
  claim if first_dawn(seed, Shop.new(0)) returns penniless { result.looks_like(penniless) }

  // Nothing is owed or held against the player yet.
  claim result.shop.orders.is_empty() and every who: Regular { result.hearts(who) == 3 }
  claim result.shop.debt == 0

  var rng = dice(seed, :monday, :opening_purse)
  first_dawn(seed, Shop.new(rng.between(120, 170)))
}

fn first_dawn(seed: Seed, take shop: Shop) -> Week {
  proved require shop.orders.is_empty()

  goodwill: Goodwill = [dealings.opening_hearts; regular_count]
  dawn(seed, :monday, shop, goodwill, Persona.all.map(who => Rival.new(who)), Room.new())
}

fn dawn(
  seed: Seed,
  day: Day,
  take shop: Shop,
  goodwill: Goodwill,
  take rivals: List<Rival>,
  take room: Room,
) -> Week {
  proved require shop.orders.size <= 3, has_one_per_restaurant(shop.orders)

  var rng = dice(seed, day, :harbor)
  landing = harbor.land(edit rng, day)

  rng = dice(seed, day, :player)
  offers = dealings.make_offers(edit rng, day, landing.crates, shop.orders, goodwill)

  auction = open_auction(seed, day, landing.crates, rivals, room)
  Week { seed, weather: landing.weather, shop, goodwill, offers, auction }
}

// This is apart from `dawn` so that the player's shop is out of its reach.
fn open_auction(
  seed: Seed,
  day: Day,
  crates: [Crate],
  take rivals: List<Rival>,
  take room: Room,
) -> Auction {
  var rng = dice(seed, day, :rivals)
  for edit rival in rivals { rival.start_morning(edit rng, day, crates) }
  Auction.new(day, crates, rivals, room)
}

pub fn Week.day(self) -> Day { @auction.day }

pub fn Week.next_seed(self) -> Seed {
  if @seed == max_seed { 0 } else { @seed + 1 }
}

pub fn Week.hearts_at_dawn(self, who: Regular) -> Hearts { @goodwill[Int(who)] }

// These follow from the day's trade, so nothing can count an order twice.
pub fn Week.hearts(self, who: Regular) -> Hearts {
  hearts = @hearts_at_dawn(who)
  takings = @takings else return hearts
  delivery = takings.deliveries.first_where(sent => sent.order.restaurant == who) else return hearts
  dealings.hearts_after(hearts, delivery, @day())
}

fn Week.current_goodwill(self) -> Goodwill {
  var goodwill = @goodwill
  for who in regulars { goodwill[Int(who)] = @hearts(who) }
  goodwill
}

pub spec fn Week.has_same_hearts_as(self, other: Week) -> Bool {
  every who: Regular { @hearts(who) == other.hearts(who) }
}

// Each restaurant has judged its order, if it had one, by the fish that was on ice before the
// trade.
pub spec fn Week.has_hearts_earned_by(self, before: Week) -> Bool {
  every who: Regular {
    hearts = before.hearts(who)
    (before.shop.orders.any(order => order.restaurant == who) or @hearts(who) == hearts)
      and every order in before.shop.orders {
        if order.restaurant == who {
          is_filled = suitable_kg(before.shop.stock, order) >= order.kg
          is_due = order.due == before.day()
          @hearts(who)
            == if is_filled {
              min(hearts + 1, 5)
            } else if is_due {
              max(hearts - 2, 0)
            } else {
              hearts
            }
        }
      }
  }
}

// The morning was still open then, and has closed now.
pub spec fn Week.has_closed_since(self, before: Week) -> Bool {
  before.takings is none and @takings is not none
}

// The fish and the orders are as the day's trade left them. The purse has gained the takings, less
// the forfeits that are kept back from them, as far as they go. The rest stays owed.
pub spec fn Week.has_traded_since(self, before: Week) -> Bool {
  (traded, takings) = after_trading(before.shop, before.day())
  owed = before.shop.debt + before.bonuses_at_stake()
  @takings == takings
    and @kept_back == min(owed, takings.exact_pounds())
    and @shop.debt == owed - @kept_back
    and @shop.purse == before.shop.purse + takings.exact_pounds() - @kept_back
    and @shop.opening_purse == traded.opening_purse
    and @shop.stock == traded.stock
    and @shop.orders == traded.orders
}

// The profit has gained all the day's takings, and lost the whole bonus of each missed order.
pub spec fn Week.has_profit_earned_by(self, before: Week) -> Bool {
  @takings is some(takings)
    and @shop.profit() == before.shop.profit() + takings.exact_pounds() - before.bonuses_at_stake()
}

// The bonuses of the orders that are due today, and that the fish on ice can't fill.
spec fn Week.bonuses_at_stake(self) -> Int {
  @shop.orders.sum(order => {
    is_missed = order.due == @day() and suitable_kg(@shop.stock, order) < order.kg
    if is_missed { order.bonus } else { 0 }
  })
}

pub spec fn Week.marked_orders(self) -> [Order] {
  @offers.filter(offer => offer.is_marked).map(offer => offer.order)
}

pub fn Week.marked_count(self) -> Size { @offers.count(offer => offer.is_marked) }

pub fn Week.can_take_an_offer(self) -> Bool {
  not @offers.is_empty() and @shop.orders.size < harbor.max_open_orders
}

// The order is due today, and the ice and the lots that are left are too little for it together.
pub fn Week.is_hopeless(self, order: Order) -> Bool {
  suitable = @auction.crates_left().filter(crate => order.accepts(crate))
  order.due == @day() and @shop.shortfall(order) > total_kg(suitable)
}

// Marks or unmarks this restaurant's offer, if it has one. Returns false if the mark is refused
// because it would make too many orders.
pub fn Week.toggle_mark(edit self, who: Regular) -> Bool {
  at = @offers.find_where(offer => offer.order.restaurant == who) else return true
  has_room = @shop.orders.size + @marked_count() < harbor.max_open_orders
  if not @offers[at].is_marked and not has_room { return false }
  @offers[at].is_marked = not @offers[at].is_marked
  true
}

// The marked offers become orders, and the rest lapse.
pub fn Week.take_marked_offers(edit self) {
  claim @shop.orders == (old @shop).orders + (old self).marked_orders()
  claim @shop.holds_same_as(old @shop) and @offers.is_empty()

  for offer in @offers {
    if offer.is_marked { @shop.take_order(offer.order) }
  }

  @offers.clear()
}

pub fn Week.drop_offers(edit self) { @offers.clear() }

pub fn Week.tick(edit self) {
  claim @shop == old @shop

  @auction.tick()
}

pub fn Week.run_clock(edit self) {
  claim @shop == old @shop

  @auction.run_clock()
}

// Buys the lot at the price on the clock, and returns whether it did.
pub fn Week.bid(edit self) -> Bool {
  spec lot = old @auction.lot
  claim result == (lot.outcome is none and lot.price <= (old @shop).purse)
  claim if result {
    @auction.lot.outcome == :won_by_player
      and @auction.lot.price == lot.price
      and @shop.purse == (old @shop).purse - lot.price
      and @shop.stock == (old @shop).stock + [lot.crate]
  }

  // Nobody notices a bid that the player couldn't pay for.
  claim if not result { identical(self, old self) }

  if not @auction.lot.is_open() or @auction.lot.price > @shop.purse { return false }
  @shop.buy(@auction.lot.crate, @auction.lot.price)
  @auction.take_player_bid()
  true
}

pub fn Week.next_lot(edit self) {
  proved require not @auction.lot.is_open(), not @auction.is_over()

  @auction.next_lot()
}

// Everyone takes their fish back to their shop and trades for the day.
pub fn Week.close_morning(edit self) {
  require @takings is none
  proved require @takings is none, @auction.is_over(), @offers.is_empty()
  claim @auction.room.has_slept_since((old @auction).room)
  claim @has_hearts_earned_by(old self)

  // The rule for the day's money, which gives the exact purse and debt.
  claim @has_traded_since(old self)

  // These follow from that rule, and are here to catch a mistake in it: the day never costs the
  // player cash, and no forfeit is lost or counted twice.
  claim @shop.purse >= (old @shop).purse
  claim @has_profit_earned_by(old self)

  // An order that was due is over, so it can't forfeit again. The rest keep the bonus that they
  // showed.
  claim every order in @shop.orders {
    order.due != @day()
      and any taken in (old @shop).orders { order == Order { ..taken, kg: order.kg } }
  }

  // An order that has changed any hearts is over, so it can't change them again.
  claim every who: Regular {
    @hearts(who) == (old self).hearts(who)
      or every order in @shop.orders { order.restaurant != who }
  }

  @auction.close()
  takings = @shop.trade(@day())
  @kept_back = @shop.pay_forfeits(dealings.forfeits(takings, @day()), takings.pounds())
  @takings = takings
}

// Returns none after Sunday.
pub fn Week.next_morning(self) -> Week? {
  require @takings is not none
  proved require @takings is not none
  claim (result is none) == (@day() == :sunday)
  claim if result is some(tomorrow) {
    tomorrow.shop == @shop
      and tomorrow.has_same_hearts_as(self)
      and Int(tomorrow.day()) == Int(@day()) + 1
      and identical(tomorrow.auction.room, @auction.room)
  }

  dawn(@seed, try @day().next(), @shop, @current_goodwill(), @auction.rivals, @auction.room)
}

// An order that's due today and still short, if the open lot is the morning's last that suits it.
pub fn Week.last_chance(self) -> read Order? {
  if not @auction.lot.is_open() { return none }
  @shop.orders.first_where(order => {
    order.due == @day()
      and @shop.shortfall(order) > 0
      and order.accepts(@auction.lot.crate)
      and not @auction.to_come.any(crate => order.accepts(crate))
  })
}

// What the player has paid this morning.
pub fn Week.spent(self) -> Pounds {
  @auction.lots().filter(lot => lot.outcome == :won_by_player).sum(lot => lot.price)
}

pub data Standing { buyer: Buyer, profit: Int }

// The most profitable comes first, and the player wins a tie.
pub fn Week.standings(self) -> List<Standing> {
  var standings: List<Standing> = [Standing { buyer: :player, profit: @shop.profit() }]
  for rival in @auction.rivals {
    standings.push(Standing { buyer: :rival(rival.who), profit: rival.shop.profit() })
  }

  standings.sorted_by(standing => -standing.profit)
}
