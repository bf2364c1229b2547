// A rival buyer, with a shop, orders and a budget that the others can't see.
import random { Rng }
import ./calendar { Day }
import ./fish { Crate, Pounds }
import ./harbor
import ./persona { Persona }
import ./room { Room }
import ./shop { Order, Shop, suitable_kg, suits, total_kg }
import ./tactics { Plan, Situation }

pub type Rival {
  pub readonly who: Persona,
  pub readonly shop: Shop,
  // The most that the rival may spend this morning, and what it has spent of that.
  pub readonly budget: Pounds = 0,
  pub readonly spent: Pounds = 0,
  pub readonly near_misses: Size = 0,
}
  // A rival never spends more than its budget, and always has the money for the rest of it.
  claim @spent <= @budget
  claim @budget - @spent <= @shop.purse

// Rivals are established, with twice a usual budget behind them.
pub fn Rival.new(who: Persona) -> Rival { Rival { who, shop: Shop.new(2 * who.budget) } }

pub fn Rival.budget_left(self) -> Pounds { @budget - @spent }

pub fn Rival.start_morning(edit self, edit rng: Rng, day: Day, crates: [Crate]) {
  claim @spent == 0 and @near_misses == 0
  claim @shop.holds_same_as(old @shop)

  @budget = min(harbor.vary(edit rng, day.scale(@who.budget), 70, 125), @shop.purse)
  @spent = 0
  @near_misses = 0
  harbor.place_orders(edit rng, edit @shop, day, crates)
}

// Decides when to bid for a crate. Apart from the rival itself, all that this is given is public.
pub fn Rival.plan(self, crate: Crate, later: [Crate], room: Room, day: Day) -> Plan {
  claim result.limit <= @budget - @spent
  claim result == tactics.decide(@who, result.facts)

  // Every fact that the recap can quote is true of the rival and the room.
  claim result.facts.budget_left == @budget - @spent
  claim result.facts.purse_guess == room.purse_guess
  claim result.facts.going_price == room.exact_going_price(crate)
  claim result.facts.near_misses == @near_misses
  claim result.facts.worth == @shop.appraise(crate, day).pounds
  claim every order in @shop.orders {
    if suits(crate, order) {
      result.facts.needed_kg == @shop.exact_shortfall(order)
        and result.facts.to_come_kg == suitable_kg(later, order)
    }
  }

  claim if not @shop.orders.any(order => suits(crate, order)) { result.facts.needed_kg == 0 }
  claim result.facts.other_orders_cost == @shop.orders.sum(order => {
    is_waiting = not suits(crate, order) and @shop.exact_shortfall(order) > 0
    if is_waiting { cheapest_for(order, later, room) else 0 } else { 0 }
  })

  var facts = Situation {
    worth: @shop.appraise(crate, day).pounds,
    near_misses: @near_misses,
    budget_left: @budget_left(),
    going_price: room.going_price(crate),
    purse_guess: room.purse_guess,
  }

  for at, order in @shop.orders {
    invariant every done in 0..at {
      earlier = @shop.orders[done]
      if suits(crate, earlier) {
        facts.needed_kg == @shop.exact_shortfall(earlier)
          and facts.to_come_kg == suitable_kg(later, earlier)
      }
    }

    needed_kg = @shop.shortfall(order)
    if order.accepts(crate) {
      facts.needed_kg = needed_kg
      facts.to_come_kg = total_kg(later.filter(other => order.accepts(other)))
      prove facts.to_come_kg == suitable_kg(later, order)
    } else if needed_kg > 0 and cheapest_for(order, later, room) is some(cost) {
      facts.other_orders_cost += cost
    }
  }

  tactics.decide(@who, facts)
}

// The lowest going price among the crates that suit this order.
fn cheapest_for(order: Order, crates: [Crate], room: Room) -> Pounds? {
  claim (result is not none) == crates.any(crate => suits(crate, order))
  claim if result is some(cost) {
    (any crate in crates {
      suits(crate, order) and cost == room.exact_going_price(crate)
    })
      and every crate in crates {
        if suits(crate, order) { cost <= room.exact_going_price(crate) }
      }
  }

  crates.filter(crate => order.accepts(crate)).map(crate => room.going_price(crate)).min()
}

pub fn Rival.win(edit self, crate: Crate, price: Pounds) {
  proved require price <= @budget - @spent
  claim @spent == old @spent + price and @budget == old @budget
  claim @shop.purse == old @shop.purse - price and @shop.stock == old @shop.stock + [crate]

  @shop.buy(crate, price)
  @spent += price
  @near_misses = 0
}

pub fn Rival.note_near_miss(edit self) { @near_misses += 1 }

pub fn Rival.trade(edit self, day: Day) { _ = @shop.trade(day) }
