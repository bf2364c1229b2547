// The game, and the game as the player last saw it.
//
// If a key is waiting when a timer falls due, term_ui delivers the timer first and draws nothing in
// between. A bid would then meet a price that was never shown, or lose to a rival who was later.
// Events that are drawn together have the same time, so that's how they're recognized.
import ./game { Game, Input }
import ./week { Seed }

pub type App {
  pub readonly game: Game,
  // The game as it was before the events at `changed_at`.
  before_change: Game,
  changed_at: Duration = 0s,
}

pub fn App.new(seed: Seed) -> App {
  game = Game.new(seed)
  App { game, before_change: game }
}

// The game that the screen is showing when an event arrives at this time.
pub fn App.on_screen(self, now: Duration) -> read Game {
  if now == @changed_at { @before_change } else { @game }
}

pub fn App.handle(edit self, input: Input, now: Duration) {
  claim identical(@on_screen(now), (old self).on_screen(now))
  claim (old @game).restarts_on(input) or @game.week.shop.purse >= (old @game).week.shop.purse

  // The screen may be frozen, so the hall never leaves a lot unless the player moves on.
  claim if (old @game).is_in_hall() and input != :proceed { @game.is_on_lot_of(old @game) }

  // Until bed, going between the recap and the shop's page changes nothing in the week.
  spec goes_to_bed = (old @game).scene == :takings and input == :proceed
  claim if (old @game).is_looking_back() and not goes_to_bed {
    @game.is_looking_back() and identical(@game.week, (old @game).week)
  }

  @remember_screen(now)
  @game.handle(input)
}

pub fn App.bid(edit self, now: Duration) {
  spec shown = (old self).on_screen(now)
  spec lot = shown.week.auction.lot

  // A bid that the player can pay for wins the crate on the screen at the price on the screen, and
  // any other bid buys nothing.
  claim if shown.is_taking_bids() and lot.outcome is none and lot.price <= shown.week.shop.purse {
    @game.week.auction.lot.outcome == :won_by_player
      and @game.week.shop.purse == shown.week.shop.purse - lot.price
      and @game.week.shop.stock == shown.week.shop.stock + [lot.crate]
  } else {
    identical(@game.week, (old @game).week)
  }

  // It leaves the orders, the debt and the hearts as they were on the screen.
  claim identical(@game.week, (old @game).week)
    or (@game.week.shop.orders == shown.week.shop.orders
      and @game.week.shop.debt == shown.week.shop.debt
      and @game.week.has_same_hearts_as(shown.week))

  // Nor does a bid move the hall on, or count as a first Q.
  claim if shown.is_on_lot_of(old @game) { @game.is_on_lot_of(shown) }
  claim if @game.is_warned() { (old @game).is_warned() }

  @remember_screen(now)
  var seen = copy @before_change
  if seen.bid() { @game = seen } else if seen.is_taking_bids() { @game.note_refused_bid() }
}

fn App.remember_screen(edit self, now: Duration) {
  if now != @changed_at { (@before_change, @changed_at) = (@game, now) }
}

spec fn App.looks_like(self, other: App) -> Bool {
  @game.looks_like(other.game)
    and @before_change.looks_like(other.before_change)
    and @changed_at == other.changed_at
}

// Take two games that differ only in the player's shop, offers and hearts. After any key or beat
// they still do, so the rivals have done exactly the same in both. The next proof covers an Enter
// that waits for a mark in just one of them.
pub fn no_input_reveals_the_shop(
  take one: App,
  take other: App,
  input: Input,
  now: Duration,
) -> ProofOnly<Bool> {
  proved require one.looks_like(other)
  proved require input != :proceed
    or one.game.is_waiting_for_mark() == other.game.is_waiting_for_mark()
  claim result

  one.handle(input, now)
  other.handle(input, now)
  proof_only(one.looks_like(other))
}

// On the page of offers, the two players may press different keys. The rivals stay the same in both
// games, which look alike again once both have gone in.
pub fn no_choice_reaches_the_rivals(
  take one: Game,
  take other: Game,
  input: Input,
  other_input: Input,
) -> ProofOnly<Bool> {
  proved require one.looks_like(other), one.scene == :offers
  claim result

  spec before = one.week
  one.handle(input)
  other.handle(other_input)
  proof_only(
    one.week.looks_like(before)
      and other.week.looks_like(before)
      and if one.scene != :offers and other.scene != :offers { one.looks_like(other) }
  )
}

// The same goes for a bid, whether both players can pay or neither can. If just one can, the room
// sees that one win, and `App.bid` claims that it sees nothing of the other.
pub fn no_bid_reveals_the_shop(take one: App, take other: App, now: Duration) -> ProofOnly<Bool> {
  proved require one.looks_like(other)
  proved require can_pay(one.on_screen(now)) == can_pay(other.on_screen(now))
  claim result

  one.bid(now)
  other.bid(now)
  proof_only(one.looks_like(other))
}

spec fn can_pay(game: Game) -> Bool { game.week.auction.lot.price <= game.week.shop.purse }
