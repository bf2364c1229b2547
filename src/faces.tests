import ./fish { Crate }
import ./tactics { Situation, decide }

const cod = Crate { species: :cod, kg: 10, freshness: :prime }
const calm = Situation { worth: 100, budget_left: 200, going_price: 65, purse_guess: 140 }

fn mood_in(who: Persona, facts: Situation) -> Mood {
  mood(who, Lot.new(cod, [decide(who, facts)]), 0)
}

test "a face shows the tactic, unless it's Tobias's" {
  short = Situation { ..calm, needed_kg: 5 }
  expect mood_in(:ines, calm) == :watchful
  expect mood_in(:ines, short) == :eager
  expect mood_in(:ines, Situation { ..short, to_come_kg: 20 }) == :patient
  expect mood_in(:finn, Situation { ..calm, purse_guess: 5 }) == :sly
  expect mood_in(:morag, Situation { ..calm, near_misses: 1 }) == :cross
  expect mood_in(:tobias, short) == :unreadable
}

test "a face doesn't give away an empty purse" {
  who = each(Persona.all)
  facts = Situation { ..calm, needed_kg: each(0, 5) }
  expect mood_in(who, Situation { ..facts, budget_left: 0 }) == mood_in(who, facts)
}
