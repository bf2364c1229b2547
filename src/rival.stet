// A rival buyer, with a shop, orders and a budget that the others can't see.
import random { Rng }
import ./calendar { Day }
import ./fish { Crate, Pounds }
import ./harbor
import ./persona { Persona }
import ./room { Room }
import ./shop { Shop, total_kg }
import ./tactics { Plan, Situation }

pub type Rival {
  pub readonly who: Persona,
  pub readonly shop: Shop,
  // The most that the rival may spend this morning, and what it has spent of that.
  pub readonly budget: Pounds = 0,
  pub readonly spent: Pounds = 0,
  near_misses: Size = 0,
}
  // A rival never spends more than its budget, and always has the money for the rest of it.
  claim @spent <= @budget
  claim @budget - @spent <= @shop.purse

// Rivals are established, with twice a usual budget behind them.
pub fn Rival.new(who: Persona) -> Rival { Rival { who, shop: Shop.new(2 * who.budget) } }

pub fn Rival.budget_left(self) -> Pounds { @budget - @spent }

pub fn Rival.start_morning(edit self, edit rng: Rng, day: Day, crates: [Crate]) {
  @budget = min(harbor.vary(edit rng, day.scale(@who.budget), 70, 125), @shop.purse)
  @spent = 0
  @near_misses = 0
  harbor.place_orders(edit rng, edit @shop, day, crates)
}

// Decides when to bid for a crate. Apart from the rival itself, all that this is given is public.
pub fn Rival.plan(self, crate: Crate, later: [Crate], room: Room, day: Day) -> Plan {
  claim result.limit <= @budget - @spent
  claim result.facts.budget_left == @budget - @spent
  claim result.facts.purse_guess == room.purse_guess

  var facts = Situation {
    worth: @shop.appraise(crate, day).pounds,
    near_misses: @near_misses,
    budget_left: @budget_left(),
    going_price: room.going_price(crate),
    purse_guess: room.purse_guess,
  }

  for order in @shop.orders {
    needed_kg = @shop.shortfall(order)
    suitable = later.filter(other => order.accepts(other))
    if order.accepts(crate) {
      facts.needed_kg = needed_kg
      facts.to_come_kg = total_kg(suitable)
    } else if needed_kg > 0 and suitable.map(other => room.going_price(other)).min() is some(cost) {
      facts.other_orders_cost += cost
    }
  }

  tactics.decide(@who, facts)
}

pub fn Rival.win(edit self, crate: Crate, price: Pounds) {
  proved require price <= @budget - @spent
  claim @spent == old @spent + price and @budget == old @budget
  claim @shop.purse == old @shop.purse - price and @shop.stock == old @shop.stock + [crate]

  @shop.buy(crate, price)
  @spent += price
  @near_misses = 0
}

pub fn Rival.note_near_miss(edit self) { @near_misses += 1 }

pub fn Rival.trade(edit self, day: Day) { _ = @shop.trade(day) }
