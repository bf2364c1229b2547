// The arithmetic of `decide` in stages, so that two decisions can be compared a stage at a time.
part of tactics

spec fn share(amount: Int, percent: Int) -> Int { amount * percent / 100 }

// The price after the rival's margin, and what it has learned from the room.
spec fn habit_price(who: Persona, worth: Pounds, going_price: Pounds) -> Int {
  claim result >= 0

  price = worth - share(worth, who.margin)
  if going_price > price {
    price + share(going_price - price, who.learning)
  } else {
    price - share(price - going_price, who.learning)
  }
}

// The price after the lots to come and the rival's near misses.
spec fn urged_price(habit: Int, who: Persona, facts: Situation) -> Int {
  claim if habit >= 0 { result >= 0 }

  price = if facts.is_short() {
    habit + share(facts.worth, who.panic)
  } else if facts.needed_kg > 0 and facts.to_come_kg >= 2 * facts.needed_kg {
    habit - share(habit, who.patience)
  } else {
    habit
  }

  min(price + share(facts.worth, who.temper * min(facts.near_misses, max_grudge)), facts.worth)
}

spec fn limit_from(habit: Int, who: Persona, facts: Situation) -> Int {
  urged = urged_price(habit, who, facts)
  waits = facts.player_looks_broke() and not facts.is_short()
  min(if waits { urged - share(urged, who.cunning) } else { urged }, facts.spendable())
}

proof fn shortage_raises(habit: Int, who: Persona, calm: Situation, short: Situation) {
  require habit >= 0, short.is_short(), not calm.is_short()
  require short == Situation { ..calm, to_come_kg: short.to_come_kg }
  claim limit_from(habit, who, short)
    >= min(limit_from(habit, who, calm) + calm.worth / 10, min(calm.worth, calm.budget_left))
}

proof fn cunning_lowers(price: Int, who: Persona) {
  require price >= 0
  claim share(price, who.cunning) >= price / 10
}
