// An order is open, and the lots to come would just fill it.
const calm = Situation {
  worth: 100,
  needed_kg: 10,
  to_come_kg: 12,
  budget_left: 200,
  going_price: 65,
  purse_guess: 140,
}

fn limit(who: Persona, facts: Situation) -> Pounds { decide(who, facts).limit }

fn main_reason(who: Persona, facts: Situation) -> Reason? { decide(who, facts).main_step()?.reason }

test "every rival jumps earlier when running short, and later when there's plenty" {
  who = each(Persona.all)
  expect limit(who, Situation { ..calm, to_come_kg: 9 }) >= limit(who, calm) + 10
  expect limit(who, Situation { ..calm, to_come_kg: 20 }) < limit(who, calm)
  expect main_reason(who, Situation { ..calm, to_come_kg: 0 }) == :running_short
}

test "every rival waits out a player who seems broke, unless it's running short" {
  who = each(Persona.all)
  broke = Situation { ..calm, purse_guess: 20 }
  expect limit(who, broke) <= limit(who, calm) - 5
  expect main_reason(who, broke) == :player_seems_broke
  expect limit(who, Situation { ..broke, to_come_kg: 0 })
    == limit(who, Situation { ..calm, to_come_kg: 0 })
}

test "the player seems broke only below three quarters of the going price" {
  who = each(Persona.all)
  facts = Situation { ..calm, going_price: 80 }
  expect decide(who, Situation { ..facts, purse_guess: 59 }).has(:player_seems_broke)
  expect not decide(who, Situation { ..facts, purse_guess: each(60, 79) }).has(:player_seems_broke)
}

test "a rival is short below what its order needs, and has plenty from twice that" {
  to_come_kg = each(9, 10, 19, 20)
  plan = decide(each(Persona.all), Situation { ..calm, to_come_kg })
  expect plan.has(:running_short) == (to_come_kg == 9)
  expect plan.has(:plenty_to_come) == (to_come_kg == 20)
}

test "every rival follows the room's prices, and jumps earlier after near misses" {
  who = each(Persona.all)
  expect limit(who, Situation { ..calm, going_price: 95 }) > limit(who, calm)
  expect limit(who, Situation { ..calm, going_price: 35 }) < limit(who, calm)
  expect limit(who, Situation { ..calm, near_misses: 1 }) > limit(who, calm)
}

test "the steps of one decision" {
  facts = Situation { ..calm, to_come_kg: 0, near_misses: 5, budget_left: 90 }
  plan = decide(:morag, facts)
  expect plan.steps.map(step => (step.reason, step.to)) == [
    (:margin, 72),
    (:room_pays_less, 71),
    (:running_short, 85),
    (:beaten, 106),
    (:not_worth_more, 100),
    (:out_of_money, 90),
  ]
  expect main_reason(:morag, facts) == :out_of_money
}

test "a rise that was taken back in full isn't the main reason" {
  facts = Situation { worth: 2, budget_left: 79, going_price: 34, purse_guess: 191 }
  expect decide(:morag, facts).steps.map(step => (step.reason, step.to))
    == [(:room_pays_more, 8), (:not_worth_more, 2)]
  expect main_reason(:morag, facts) == :not_worth_more
}

test "money for an order isn't spent on the counter, but may go on another order" {
  facts = Situation { ..calm, other_orders_cost: 170 }
  expect limit(:morag, Situation { ..facts, needed_kg: 0 }) == 30
  expect main_reason(:morag, Situation { ..facts, needed_kg: 0 }) == :saving_for_order
  expect limit(:morag, facts) == limit(:morag, calm)
}

test "a crate that's no use gets no bid" {
  plan = decide(each(Persona.all), Situation { ..calm, worth: 0, near_misses: 3 })
  expect plan.limit == 0 and plan.steps.is_empty()
}

type Amount = Int where 0 <= it <= 600
type Weight = Int where 0 <= it <= 30

test "running short never delays a bid, and a broke player never hastens one" (
  who: Persona,
  money: [Amount; 5],
  weights: [Weight; 2],
  near_misses: Weight,
) {
  facts = Situation {
    worth: money[0],
    other_orders_cost: money[1],
    budget_left: money[2],
    going_price: money[3],
    purse_guess: money[4],
    needed_kg: weights[0],
    to_come_kg: weights[1],
    near_misses,
  }

  expect limit(who, Situation { ..facts, to_come_kg: 0 }) >= limit(who, facts)
  expect limit(who, Situation { ..facts, purse_guess: 0 }) <= limit(who, facts)
}
