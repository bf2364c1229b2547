// Which scene of the week the player is in, and what each input does there. It also sets the pace.
import ./restaurants { Regular }
import ./week { Seed, Week }

const showing_time = 3s

// How long the clock takes from the opening price to the reserve, whatever the crate is worth.
const fall_time = 10s

pub type Scene =
  | welcome
  | briefing
  | offers
  // The crate is on show, and the clock hasn't started.
  | showing
  | bidding
  // The lot has been won or withdrawn.
  | sold
  // Each of these holds the position of the lot that's selected.
  | recap(Size)
  | reasons(Size)
  | takings
  | week_over

// A bid isn't one of these, since it has to be matched to what was on the screen. See `App.bid`.
pub type Input =
  | beat
  | proceed
  | mark(Regular)
  | decline
  | pass
  | pause
  | ask_to_quit
  | previous
  | next
  | ask_why
  | reread
  | play_again

type Pause =
  | running
  | paused
  // The player has asked to quit in this pause, and been told that it would lose the week.
  | warned

pub type Game {
  pub readonly week: Week,
  pub readonly scene: Scene = :welcome,
  pause: Pause = :running,
  // Whether the player has tried to bid more than their purse for this lot.
  pub readonly was_bid_refused: Bool = false,
  // The restaurant whose offer the player has just tried to mark, with no room for it.
  pub readonly refused_mark: Regular? = none,
}
  // The scene agrees with the week, which keeps a morning's steps in order.
  claim match @scene {
    :welcome | :briefing | :offers | :showing | :bidding =>
      @week.auction.lot.is_open() and @week.takings is none
    :sold => not @week.auction.lot.is_open() and @week.takings is none
    :recap(_) | :reasons(_) | :takings => @week.auction.is_over() and @week.takings is not none
    :week_over => @week.day() == :sunday and @week.takings is not none
  }
  // No offer is marked before it's shown, and none is left once the player has gone in.
  claim match @scene {
    :welcome | :briefing => every offer in @week.offers { not offer.is_marked }
    :offers => true
    else => @week.offers.is_empty()
  }

// The two games differ only in what the room can't see: the player's shop, takings, offers and
// hearts, a refused bid or mark, and whether a pause has had its warning.
pub spec fn Game.looks_like(self, other: Game) -> Bool {
  @week.looks_like(other.week) and @scene == other.scene and @is_paused() == other.is_paused()
}

pub spec fn Game.is_choosing(self) -> Bool { @scene == :offers and not @is_paused() }

pub spec fn Game.is_in_hall(self) -> Bool { @scene is :showing | :bidding | :sold }

// Both games are in the hall, with the same lot of the same morning on the clock.
pub spec fn Game.is_on_lot_of(self, other: Game) -> Bool {
  @is_in_hall()
    and other.is_in_hall()
    and @week.day() == other.week.day()
    and @week.auction.earlier.size == other.week.auction.earlier.size
    and @week.auction.lot.crate == other.week.auction.lot.crate
}

pub spec fn Game.is_looking_back(self) -> Bool { @scene is :recap(_) | :reasons(_) | :takings }

pub fn Game.new(seed: Seed) -> Game { Game { week: Week.new(seed) } }

pub fn Game.is_paused(self) -> Bool { @pause != :running }

pub fn Game.is_warned(self) -> Bool { @pause == :warned }

// How long until the next beat, or none if the scene waits for the player.
pub fn Game.beat_time(self) -> Duration? {
  if @is_paused() { return none }
  lot = @week.auction.lot
  match @scene {
    :showing => showing_time
    :bidding => fall_time / (lot.opening - lot.reserve + 1)
    :welcome | :briefing | :offers | :sold | :recap(_) | :reasons(_) | :takings | :week_over => none
  }
}

pub fn Game.is_taking_bids(self) -> Bool { @scene == :bidding and not @is_paused() }

// A week isn't saved, so it can't be thrown away without a warning.
pub fn Game.can_quit(self) -> Bool {
  claim if result and not @is_warned() { @scene is :welcome | :week_over }

  @is_warned() or @scene is :welcome | :week_over
}

// Enter waits for a mark, so that a stray one can't lose an offer that could have been taken.
pub fn Game.is_waiting_for_mark(self) -> Bool {
  @scene == :offers and @week.can_take_an_offer() and @week.marked_count() == 0
}

// Returns whether the player won the lot.
pub fn Game.bid(edit self) -> Bool {
  spec before = old @week
  claim result
    == ((old self).is_taking_bids()
      and before.auction.lot.outcome is none
      and before.auction.lot.price <= before.shop.purse)
  claim if result {
    @week.auction.lot.outcome == :won_by_player
      and @week.shop.purse == before.shop.purse - before.auction.lot.price
      and @week.shop.stock == before.shop.stock + [before.auction.lot.crate]
  }

  if not @is_taking_bids() or not @week.bid() { return false }
  @scene = :sold
  true
}

pub fn Game.note_refused_bid(edit self) {
  claim identical(@week, old @week)

  @was_bid_refused = true
}

// Whether this input throws a finished week away, and starts another.
pub spec fn Game.restarts_on(self, input: Input) -> Bool {
  @scene == :week_over and input == :play_again
}

pub fn Game.handle(edit self, input: Input) {
  spec before = old self

  // Only a bid takes money from the purse.
  claim before.restarts_on(input) or @week.shop.purse >= before.week.shop.purse

  // The day's trade comes as the morning closes, and at no other time.
  claim if @week.has_closed_since(before.week) {
    @week.has_traded_since(before.week)
      and @week.has_profit_earned_by(before.week)
      and @week.has_hearts_earned_by(before.week)
  } else {
    @keeps_holdings_of(before, input) and @has_orders_taken_since(before, input)
  }

  claim @follows_offer_rules(before, input)
  claim @follows_scene_rules(before, input)

  // Only asking to quit brings the warning, and only carrying on takes it away.
  claim @is_warned() == (input == :ask_to_quit or (before.is_warned() and input != :pause))

  if input == :pause {
    @pause = if @is_paused() { :running } else { :paused }
  }

  if input == :ask_to_quit { @pause = :warned }
  if @is_paused() { return }
  match (@scene, input) {
    (:welcome, :proceed) => @scene = :briefing
    (:briefing, :proceed) => @scene = :offers
    (:offers, :mark(who)) => @refused_mark = if @week.toggle_mark(who) { none } else { who }
    (:offers, :proceed) if not @is_waiting_for_mark() => @enter_hall(takes_marked: true)
    (:offers, :decline) => @enter_hall(takes_marked: false)
    (:showing, :beat | :proceed) => @scene = :bidding
    (:bidding, :beat) => @tick()
    (:showing | :bidding, :pass) => @sit_out()
    (:sold, :proceed) => @leave_lot()
    (:recap(lot), :previous | :next) => @scene = :recap(@neighbor(lot, input))
    (:reasons(lot), :previous | :next) => @scene = :reasons(@neighbor(lot, input))
    (:recap(lot), :ask_why) => @scene = :reasons(lot)
    (:reasons(lot), :ask_why | :proceed) => @scene = :recap(lot)
    (:recap(_), :proceed) => @scene = :takings
    (:takings, :reread) => @scene = :recap(0)
    (:takings, :proceed) => @sleep()
    (:week_over, :play_again) => self = Game.new(@week.next_seed())
    else => {}
  }
}

// The list of lots wraps around.
fn Game.neighbor(self, lot: Size, input: Input) -> Size {
  (if input == :next { lot + 1 } else { lot - 1 }).floor_mod(@week.auction.lots().size)
}

fn Game.enter_hall(edit self, takes_marked: Bool) {
  proved require @scene == :offers

  if takes_marked { @week.take_marked_offers() } else { @week.drop_offers() }
  (@scene, @refused_mark) = (:showing, none)
}

fn Game.tick(edit self) {
  proved require @scene == :bidding

  @week.tick()
  if not @week.auction.lot.is_open() { @scene = :sold }
}

fn Game.sit_out(edit self) {
  proved require @scene is :showing | :bidding

  @week.run_clock()
  @scene = :sold
}

fn Game.leave_lot(edit self) {
  proved require @scene == :sold

  @was_bid_refused = false
  if @week.auction.is_over() {
    @week.close_morning()
    @scene = :recap(0)
  } else {
    @week.next_lot()
    @scene = :showing
  }
}

fn Game.sleep(edit self) {
  proved require @scene == :takings

  if @week.next_morning() is some(tomorrow) {
    (@week, @scene) = (tomorrow, :briefing)
  } else {
    @scene = :week_over
  }
}

// The rest of this file is the rules that `Game.handle` claims. In each, `self` is the game that
// `input` has made of `before`.

// The money, the fish and the hearts stay as they are, until a new week.
spec fn Game.keeps_holdings_of(self, before: Game, input: Input) -> Bool {
  before.restarts_on(input)
    or (@week.shop.holds_same_as(before.week.shop)
      and @week.shop.profit() == before.week.shop.profit()
      and @week.has_same_hearts_as(before.week))
}

// The orders change only when Enter takes the marked offers. A new week starts with nothing owed.
spec fn Game.has_orders_taken_since(self, before: Game, input: Input) -> Bool {
  if before.is_choosing() and input == :proceed {
    @week.shop.orders == before.week.shop.orders + before.week.marked_orders()
  } else if before.restarts_on(input) and not before.is_paused() {
    @week.shop.orders.is_empty() and @week.shop.debt == 0
  } else {
    @week.shop.orders == before.week.shop.orders
  }
}

spec fn Game.follows_offer_rules(self, before: Game, input: Input) -> Bool {
  // The terms never change, and a mark changes only at its own restaurant's digit.
  keeps_terms = if before.scene == :offers and @scene == :offers {
    @week.offers.size == before.week.offers.size and every at, offer in before.week.offers {
      @week.offers[at] == offer
        or (input is :mark(who)
          and offer.order.restaurant == who
          and @week.offers[at].order == offer.order)
    }
  }

  // A stray Enter can't lose an offer that could have been taken.
  waits_for_mark = if before.is_choosing() and input == :proceed {
    has_choice = before.week.offers.size > 0 and before.week.shop.orders.size < 3
    if has_choice and before.week.marked_orders().size == 0 {
      identical(self, before)
    } else {
      @scene == :showing
    }
  }

  keeps_terms and waits_for_mark
}

spec fn Game.follows_scene_rules(self, before: Game, input: Input) -> Bool {
  // A finished lot stays as it is until the player moves on.
  stays_on_lot = if before.scene == :sold and input != :proceed {
    @scene == :sold and identical(@week, before.week)
  }

  // The way back leads from the shop's page to the first sale, and does nothing anywhere else.
  rereads_from_shop = if input == :reread {
    goes_back = before.scene == :takings and not before.is_paused()
    identical(self, if goes_back { Game { ..before, scene: :recap(0) } } else { before })
  }

  stays_on_lot and rereads_from_shop
}
