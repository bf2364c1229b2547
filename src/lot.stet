// One crate on the clock. The price falls a pound at a time until someone bids or it reaches the
// reserve. A finished lot is also the record that the recap reads.
import ./fish { Crate, Pounds, percent_of }
import ./tactics { Plan, Step }

const opening_percent = 180
const reserve_percent = 25

// A rival is known by its seat, which is also the position of its plan.
pub type Outcome = won_by_player | won_by_rival(Size) | withdrawn

pub type Lot {
  pub readonly crate: Crate,
  pub readonly plans: List<Plan>,
  pub readonly opening: Pounds,
  pub readonly reserve: Pounds,
  pub readonly price: Pounds,
  pub readonly outcome: Outcome? = none,
}
  claim @reserve <= @price <= @opening
  // The clock never passes a price that a rival meant to bid at.
  claim @price == @opening or every plan in @plans { plan.limit <= @price }
  // A rival wins only at a price that it meant to pay, and nobody meant to bid sooner. A tie goes
  // to the nearer seat.
  claim if @outcome is some(:won_by_rival(seat)) {
    seat < @plans.size
      and @price <= @plans[seat].limit
      and (every plan in @plans { plan.limit <= @plans[seat].limit })
      and every nearer in 0..seat { @plans[nearer].limit < @plans[seat].limit }
  }
  claim if @outcome == :withdrawn {
    @price == @reserve and every plan in @plans { plan.limit < @reserve }
  }

pub fn Lot.new(crate: Crate, take plans: List<Plan>) -> Lot {
  claim result.crate == crate and result.plans == plans and result.outcome is none

  opening = percent_of(crate.market_value(), opening_percent)
  reserve = percent_of(crate.market_value(), reserve_percent)
  Lot { crate, plans, opening, reserve, price: opening }
}

pub fn Lot.is_open(self) -> Bool { @outcome is none }

pub spec fn Lot.cost_to(self, seat: Int) -> Int {
  if @outcome is some(:won_by_rival(winner)) and winner == seat { @price } else { 0 }
}

// The seat of the rival who'd bid first. Of two with the same limit, it's the nearer one.
pub fn Lot.keenest(self) -> Size? { @plans.find_max_by(plan => plan.limit) }

// The step that best explains when this rival would bid, or none if no step does.
pub fn Lot.deciding_step(self, seat: Size) -> Step? {
  // A limit beyond either end of the clock is explained by what put it there.
  claim if @plans[seat].limit < @reserve { @plans[seat].is_settled_by(result, @reserve) }
  claim if @plans[seat].limit >= @opening { @plans[seat].is_settled_by(result, @opening) }
  claim if @reserve <= @plans[seat].limit < @opening { result == @plans[seat].main_step() }

  plan = @plans[seat]
  if plan.limit < @reserve { return plan.last_step_across(@reserve) }
  if plan.limit >= @opening { return plan.last_step_across(@opening) }
  plan.main_step()
}

// Whether someone else took the crate when this rival was close to bidding.
pub fn Lot.was_near_miss(self, seat: Size) -> Bool {
  claim result == @was_narrowly_lost_by(seat)

  // Nobody misses a crate that they'd have left on the clock until it was withdrawn.
  claim if result { @plans[seat].limit >= @reserve }

  if @outcome is none or @outcome == :withdrawn or @outcome == :won_by_rival(seat) { return false }
  limit = @plans[seat].limit
  limit >= @reserve and limit * 5 >= @price * 4
}

pub spec fn Lot.was_narrowly_lost_by(self, seat: Int) -> Bool {
  has_lost =
    @outcome == :won_by_player or (@outcome is some(:won_by_rival(winner)) and winner != seat)
  has_lost
    and @plans.get(seat) is some(plan)
    and plan.limit >= @reserve
    and 5 * (@price - plan.limit) <= @price
}

// Ends the current price's time on the screen. A rival who wants the crate at this price gets it,
// and otherwise the price drops.
pub fn Lot.tick(edit self) {
  claim @crate == old @crate and @plans == old @plans
  claim if old @outcome is not none { self == old self }
  claim if old @outcome is none { @outcome != :won_by_player }
  claim @price == if @outcome is none { old @price - 1 } else { old @price }

  if not @is_open() { return }
  if @keenest() is some(seat) and @plans[seat].limit >= @price {
    @outcome = :won_by_rival(seat)
  } else if @price == @reserve {
    @outcome = :withdrawn
  } else {
    @price -= 1
  }
}

pub fn Lot.take_player_bid(edit self) {
  proved require @is_open()
  claim self == Lot { ..old self, outcome: :won_by_player }

  @outcome = :won_by_player
}
