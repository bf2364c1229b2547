// The morning's closing recap. All that it says of a rival is read from the plan that the rival
// bid by, which the lot has kept.
import extra/term_ui as ui
import extra/tui { Run, Style }
import ./auction { Auction }
import ./look { line, run }
import ./lot { Lot }
import ./tactics { Reason, Situation }

// Every lot, with the main reason behind the keenest rival's price.
pub fn show_lots(auction: Auction, selected: Size) {
  ui.panel("The morning's sales, and why", height: :fill, border_style: look.frame, () => {
    for number, lot in auction.lots() {
      marker = run(if number == selected { " ▶ " } else { "   " }, look.notice)
      line([marker] + sale_runs(auction, number, lot))
      if lot.keenest() is some(seat) {
        why = "      {auction.rivals[seat].who.title} {summary(lot, seat)}."
        ui.label(why, style: Style { dim: number != selected })
      }
    }
  })
}

fn sale_runs(auction: Auction, number: Size, lot: Lot) -> List<Run> {
  var runs: List<Run> = [
    run("{number + 1}".pad_start(2) + " " + look.crate_columns(lot.crate), look.strong),
    look.pips(lot.crate.freshness),
    run("  "),
    look.buyer_name(auction.buyer(lot)),
    run(if lot.outcome == :withdrawn { " bid" } else { " paid £{lot.price}" }),
  ]

  if lot.outcome == :won_by_player and lot.keenest() is some(seat) {
    limit = lot.plans[seat].limit
    runs.push(
      run(
        if limit < lot.reserve {
          ", and no rival would have bid"
        } else {
          ", and {auction.rivals[seat].who.title} was ready at £{min(limit, lot.opening)}"
        }
      )
    )
  }

  runs
}

// What the rival wanted the crate for, and then what decided when it would bid.
fn summary(lot: Lot, seat: Size) -> Text {
  plan = lot.plans[seat]
  facts = plan.facts
  if facts.worth == 0 { return "had no use for it" }
  motive = if facts.needed_kg > 0 {
    "needed {facts.needed_kg} kg for an order"
  } else {
    "wanted it for the counter"
  }

  why = match lot.deciding_step(seat) {
    some(step) => tactic(step.reason, facts)
    none if plan.limit < lot.reserve => "but it was worth only £{facts.worth}"
    none if plan.limit >= lot.opening => "and it was worth a full £{facts.worth}"
    none => "and kept the usual margin"
  }

  "{motive}, {why}"
}

fn tactic(reason: Reason, facts: Situation) -> Text {
  match reason {
    :margin => "but the usual margin ruled it out"
    :room_pays_more => "and the going price was £{facts.going_price}"
    :room_pays_less => "but the going price was only £{facts.going_price}"
    :running_short => "and jumped with {to_come(facts)} to come"
    :plenty_to_come => "but waited with {facts.to_come_kg} kg to come"
    :beaten => "and jumped after {near_misses(facts)}"
    :player_seems_broke => "but waited because you seemed broke"
    :not_worth_more => "but not for more than its worth"
    :saving_for_order => "but was saving for an order"
    :out_of_money => "but had {budget_left(facts)} left to spend"
  }
}

fn to_come(facts: Situation) -> Text {
  if facts.to_come_kg == 0 { "none" } else { "only {facts.to_come_kg} kg" }
}

fn budget_left(facts: Situation) -> Text {
  if facts.budget_left == 0 { "nothing" } else { "only £{facts.budget_left}" }
}

fn near_misses(facts: Situation) -> Text { facts.near_misses.with_noun("near miss", "near misses") }

// Every rival's sums for one lot.
pub fn show_reasons(auction: Auction, number: Size) {
  lot = auction.lots()[number]
  line([run(" Lot ", look.strong)] + sale_runs(auction, number, lot))
  for first in 0..lot.plans.size by 2 {
    ui.row(
      height: :fill,
      () => for seat in first..min(first + 2, lot.plans.size) {
        who = auction.rivals[seat].who
        style = Style { color: look.color_of(who), bold: lot.outcome == :won_by_rival(seat) }
        ui.panel("{who.title} {intent(lot, seat)}", width: :fill, border_style: style, () => {
          sums(lot, seat)
        })
      },
    )
  }
}

fn intent(lot: Lot, seat: Size) -> Text {
  limit = lot.plans[seat].limit
  if lot.outcome == :won_by_rival(seat) {
    if limit == lot.price {
      "bought it at £{limit}"
    } else {
      "paid £{lot.price}, was ready at £{limit}"
    }
  } else if limit < lot.reserve {
    "sat out, with a limit of £{limit}"
  } else {
    "was ready at £{limit}"
  }
}

fn sums(lot: Lot, seat: Size) {
  plan = lot.plans[seat]
  facts = plan.facts
  use = if facts.needed_kg > 0 { "with {facts.needed_kg} kg to find" } else { "at the counter" }
  entry("Worth {use}", "£{facts.worth}", look.plain)
  deciding_step = lot.deciding_step(seat)
  for step in plan.steps {
    style = if deciding_step == step { look.notice } else { look.plain }
    entry(caption(step.reason, facts), look.signed_pounds(step.change()), style)
  }
}

fn entry(text: Str, amount: Str, style: Style) {
  ui.row(padding: (1, 0), () => {
    ui.label(text, style: style, width: :fill)
    ui.label(amount, style: style)
  })
}

fn caption(reason: Reason, facts: Situation) -> Text {
  match reason {
    :margin => "Usual margin"
    :room_pays_more | :room_pays_less => "Going price was £{facts.going_price}"
    :running_short => "Short: {to_come(facts)} to come"
    :plenty_to_come => "Plenty: {facts.to_come_kg} kg to come"
    :beaten => "Stung by {near_misses(facts)}"
    :player_seems_broke => "You seemed broke, on £{facts.purse_guess}"
    :not_worth_more => "Not worth any more"
    :saving_for_order => "Orders might cost £{facts.other_orders_cost} of £{facts.budget_left}"
    :out_of_money => "Had {budget_left(facts)} left to spend"
  }
}
