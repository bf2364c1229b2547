// How a rival picks the price to bid at. A price can only be changed by a step that names its
// reason, so the steps that the recap prints are the decision itself.
part proofs/tactics

import ./fish { Kilos, Pounds, percent_of }
import ./persona { Persona }
import ./room { seems_broke }

// More near misses than this don't make a rival any angrier.
const max_grudge = 3

// All that a rival weighs up about one crate.
pub data Situation {
  // What the crate would earn in the rival's shop.
  worth: Pounds,
  // What the order that this crate suits still needs, or 0 if it suits none.
  needed_kg: Kilos = 0,
  // How much of the later lots suits that order.
  to_come_kg: Kilos = 0,
  // What the rival expects to pay for its other orders later this morning.
  other_orders_cost: Pounds = 0,
  // The lots that the rival has narrowly lost since last winning one.
  near_misses: Size = 0,
  budget_left: Pounds,
  going_price: Pounds,
  purse_guess: Pounds,
}

pub type Reason =
  | margin
  | room_pays_more
  | room_pays_less
  | running_short
  | plenty_to_come
  | beaten
  | player_seems_broke
  | not_worth_more
  | saving_for_order
  | out_of_money

// A step takes the price from one amount to another.
pub data Step { reason: Reason, from: Pounds, to: Pounds }

pub fn Step.change(self) -> Int { @to - @from }

spec fn Step.distance(self) -> Int { max(@to, @from) - min(@to, @from) }

spec fn Step.is_for_money(self) -> Bool { @reason is :out_of_money | :saving_for_order }

// The later lots can't fill the order that this crate suits.
spec fn Situation.is_short(self) -> Bool { @to_come_kg < @needed_kg }

// The room's guess is under three quarters of the going price.
spec fn Situation.player_looks_broke(self) -> Bool { 4 * @purse_guess < 3 * @going_price }

// What the rival can put toward this crate. Money for an order isn't spent on the counter.
spec fn Situation.spendable(self) -> Int {
  if @needed_kg > 0 { @budget_left } else { max(@budget_left - @other_orders_cost, 0) }
}

// What has to be so for a reason to be an honest account of a step.
spec fn is_honest(step: Step, facts: Situation) -> Bool {
  rises = step.to > step.from
  falls = step.to < step.from
  match step.reason {
    :margin => falls
    :room_pays_more => rises and step.to <= facts.going_price
    :room_pays_less => falls and step.to >= facts.going_price
    :running_short => rises and facts.is_short()
    :plenty_to_come => falls and 0 < facts.needed_kg and 2 * facts.needed_kg <= facts.to_come_kg
    :beaten => rises and facts.near_misses > 0
    :player_seems_broke => falls and facts.player_looks_broke() and not facts.is_short()
    :not_worth_more => falls and step.to == facts.worth
    :saving_for_order => falls
      and facts.needed_kg == 0
      and facts.other_orders_cost > 0
      and step.from <= facts.budget_left
      and step.to == max(facts.budget_left - facts.other_orders_cost, 0)
    :out_of_money => falls and step.to == facts.budget_left
  }
}

// The rival bids when the clock comes down to `limit`.
pub type Plan {
  pub readonly facts: Situation,
  pub readonly steps: List<Step> = [],
  pub readonly limit: Pounds,
}
  // The steps account for every pound between the crate's worth and the bid.
  claim @limit == @facts.worth + @steps.sum(step => step.to - step.from)
  claim every step in @steps { is_honest(step, @facts) }
  // They run from the one to the other without a gap.
  claim every at, step in @steps {
    step.from == if at == 0 { @facts.worth } else { @steps[at - 1].to }
  }
  claim @limit == if @steps.is_empty() { @facts.worth } else { @steps[@steps.size - 1].to }
  // If money held the rival back, it had the last word.
  claim every step in @steps {
    if step.is_for_money() { @steps[@steps.size - 1].is_for_money() }
  }

spec fn Plan.is_unconstrained(self) -> Bool {
  every step in @steps { not step.is_for_money() }
}

fn Plan.move_to(edit self, price: Pounds, reason: Reason) {
  proved require price == @limit or is_honest(Step { reason, from: @limit, to: price }, @facts)
  proved require reason is :out_of_money | :saving_for_order or @is_unconstrained()
  claim @limit == price and @facts == old @facts

  if price != @limit { @steps.push(Step { reason, from: @limit, to: price }) }
  @limit = price
}

fn Plan.cut(edit self, percent: Size, reason: Reason) {
  proved require percent <= 100, @is_unconstrained()
  proved require every to: Pounds {
    if to < @limit { is_honest(Step { reason, from: @limit, to }, @facts) }
  }

  @move_to(@limit - percent_of(@limit, percent), reason)
}

pub fn decide(who: Persona, facts: Situation) -> Plan {
  claim result.facts == facts
  claim result.limit <= facts.budget_left
  claim result.limit <= facts.worth
  claim result.limit == limit_from(habit_price(who, facts.worth, facts.going_price), who, facts)

  var plan = Plan { facts, limit: facts.worth }
  if facts.worth == 0 { return plan }
  plan.cut(who.margin, :margin)

  gap = facts.going_price - plan.limit
  if gap > 0 {
    plan.move_to(plan.limit + percent_of(gap, who.learning), :room_pays_more)
  } else {
    plan.move_to(plan.limit - percent_of(-gap, who.learning), :room_pays_less)
  }

  is_running_short = facts.to_come_kg < facts.needed_kg
  if is_running_short {
    plan.move_to(plan.limit + percent_of(facts.worth, who.panic), :running_short)
  } else if facts.needed_kg > 0 and facts.to_come_kg >= 2 * facts.needed_kg {
    plan.cut(who.patience, :plenty_to_come)
  }

  grudge = who.temper * min(facts.near_misses, max_grudge)
  plan.move_to(plan.limit + percent_of(facts.worth, grudge), :beaten)
  plan.move_to(min(plan.limit, facts.worth), :not_worth_more)

  // A rival who's running short can't risk waiting.
  if not is_running_short and seems_broke(facts.purse_guess, facts.going_price) {
    plan.cut(who.cunning, :player_seems_broke)
  }

  plan.move_to(min(plan.limit, facts.budget_left), :out_of_money)
  if facts.needed_kg == 0 {
    spare = max(facts.budget_left - facts.other_orders_cost, 0)
    plan.move_to(min(plan.limit, spare), :saving_for_order)
  }

  plan
}

// Take two situations that differ only in what's to come, where the rival is short in just one.
// There it bids sooner by at least a tenth of the crate's worth, as far as worth and budget allow.
pub proof fn jumps_earlier_when_short(who: Persona, calm: Situation, short: Situation) {
  require short == Situation { ..calm, to_come_kg: short.to_come_kg }
  require short.is_short(), not calm.is_short()
  claim if decide(who, calm) returns usual and decide(who, short) returns hurried {
    hurried.limit >= min(usual.limit + calm.worth / 10, min(calm.worth, calm.budget_left))
  }

  shortage_raises(habit_price(who, calm.worth, calm.going_price), who, calm, short)
}

// Take two that differ only in the room's guess, where the player seems broke in just one. There
// the rival waits for at least a tenth off, unless it's short or money was already holding it back.
pub proof fn waits_when_the_player_seems_broke(who: Persona, calm: Situation, broke: Situation) {
  require broke == Situation { ..calm, purse_guess: broke.purse_guess }
  require broke.player_looks_broke(), not calm.player_looks_broke()
  claim if decide(who, calm) returns usual and decide(who, broke) returns waiting {
    if calm.is_short() {
      waiting.limit == usual.limit
    } else if usual.limit == calm.spendable() {
      waiting.limit <= usual.limit
    } else {
      waiting.limit <= usual.limit - usual.limit / 10
    }
  }

  cunning_lowers(urged_price(habit_price(who, calm.worth, calm.going_price), who, calm), who)
}

pub fn Plan.has(self, reason: Reason) -> Bool { @steps.any(step => step.reason == reason) }

// The step that best explains the price. A lack of money overrides whatever came before it, and
// otherwise it's the tactic that moved the price furthest. Returns none if only habit set it.
pub fn Plan.main_step(self) -> Step? {
  claim (result is none) == @steps.all(step => step.reason == :margin)
  claim if result is some(main) { @steps.has(main) and main.reason != :margin }
  claim if result is some(main) {
    if @steps.any(step => step.is_for_money()) {
      main.is_for_money() and main.to == @limit
    } else {
      every step in @steps { step.reason == :margin or step.distance() <= main.distance() }
    }
  }

  // A rise that was taken back in full made no difference to the bid, so it never gets the credit.
  claim if result is some(main) and main.to > main.from {
    every step in @steps {
      if step.reason == :not_worth_more { step.distance() < main.distance() }
    }
  }

  if @steps.last() is some(last) and last.reason is :out_of_money | :saving_for_order {
    return last
  }

  moves = @steps.filter(step => step.reason != :margin)
  moves.max_by(step => (step.change().abs(), step.reason == :not_worth_more))
}

// This step made the difference between bidding at this price and not, and no later one undid it.
// With no step, the crate's worth had already settled the matter.
pub spec fn Plan.is_settled_by(self, cause: Step?, price: Pounds) -> Bool {
  bids = @limit >= price
  match cause {
    some(step) => (step.from >= price) != bids and any at in 0..@steps.size {
      @steps[at] == step and every later in at..@steps.size { (@steps[later].to >= price) == bids }
    }
    none => (@facts.worth >= price) == bids and every step in @steps { (step.to >= price) == bids }
  }
}

// The last step that changed whether the rival would bid at this price.
pub fn Plan.last_step_across(self, price: Pounds) -> Step? {
  claim @is_settled_by(result, price)

  bids = @limit >= price
  for at in reverse 0..@steps.size {
    if (@steps[at].from >= price) != bids { return @steps[at] }
  }

  none
}
