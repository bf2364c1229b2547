import ./tactics { decide }

const calm = Situation {
  worth: 100,
  needed_kg: 10,
  to_come_kg: 12,
  budget_left: 200,
  going_price: 72,
  purse_guess: 140,
}

fn summary_for(facts: Situation) -> Text { summary(decide(:morag, facts)) }

fn tactic_for(facts: Situation) -> Text {
  summary_for(facts).trim_prefix("needed 10 kg for an order, ")
}

test summary_for {
  calm                           => "needed 10 kg for an order, and kept the usual margin"
  Situation { ..calm, worth: 0 } => "had no use for it"
  Situation { ..calm, needed_kg: 0, other_orders_cost: 170 } => "wanted it for the counter, but was saving for an order"
}

test tactic_for {
  Situation { ..calm, going_price: 95 } => "and the going price was £95"
  Situation { ..calm, going_price: 40 } => "but the going price was only £40"
  Situation { ..calm, to_come_kg: 4 }   => "and jumped with only 4 kg to come"
  Situation { ..calm, to_come_kg: 25 }  => "but waited with 25 kg to come"
  Situation { ..calm, near_misses: 2 }  => "and jumped after 2 near misses"
  Situation { ..calm, purse_guess: 9 }  => "but waited because you seemed broke"
  Situation { ..calm, worth: 2 }        => "but not for more than its worth"
  Situation { ..calm, budget_left: 30 } => "but had only £30 left to spend"
}

test "each step's caption quotes the facts behind it" {
  facts = Situation { ..calm, other_orders_cost: 55, near_misses: 1 }
  expect Reason.all.map(reason => caption(reason, facts)) == [
    "Usual margin",
    "Going price was £72",
    "Going price was £72",
    "Short: only 12 kg to come",
    "Plenty: 12 kg to come",
    "Stung by 1 near miss",
    "You seemed broke, on £140",
    "Not worth any more",
    "Orders might cost £55 of £200",
    "Had only £200 left to spend",
  ]
}
