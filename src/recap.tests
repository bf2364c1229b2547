import ./bidder { play_week }
import ./calendar { Day }
import ./fish { Crate }
import ./screen { draw_page }
import ./tactics { Step, decide }
import ./week { Seed, Week }

const calm = Situation {
  worth: 100,
  needed_kg: 10,
  to_come_kg: 12,
  budget_left: 200,
  going_price: 72,
  purse_guess: 140,
}

// The clock runs from £113 down to £15.
fn summary_for(facts: Situation) -> Text {
  summary(Lot.new(Crate { species: :cod, kg: 9, freshness: :prime }, [decide(:morag, facts)]), 0)
}

fn tactic_for(facts: Situation) -> Text {
  summary_for(facts).trim_prefix("needed 10 kg for an order, ")
}

test summary_for {
  calm                           => "needed 10 kg for an order, and kept the usual margin"
  Situation { ..calm, worth: 0 } => "had no use for it"
  Situation { ..calm, needed_kg: 0, other_orders_cost: 170 } => "wanted it for the counter, but was saving for an order"
}

test tactic_for {
  Situation { ..calm, going_price: 95 } => "and the going price was £95"
  Situation { ..calm, going_price: 40 } => "but the going price was only £40"
  Situation { ..calm, to_come_kg: 4 }   => "and jumped with only 4 kg to come"
  Situation { ..calm, to_come_kg: 25 }  => "but waited with 25 kg to come"
  Situation { ..calm, near_misses: 2 }  => "and jumped after 2 near misses"
  Situation { ..calm, purse_guess: 9 }  => "but waited because you seemed broke"
  Situation { ..calm, worth: 2 }        => "but not for more than its worth"
  Situation { ..calm, budget_left: 30 } => "but had only £30 left to spend"
  Situation { ..calm, budget_left: 1 }  => "but had only £1 left to spend"
  Situation { ..calm, budget_left: 0 }  => "but had nothing left to spend"
  Situation { ..calm, to_come_kg: 1 }   => "and jumped with only 1 kg to come"
  Situation { ..calm, to_come_kg: 0 }   => "and jumped with none to come"
}

test "each step's caption quotes the facts behind it" {
  facts = Situation { ..calm, other_orders_cost: 55, near_misses: 1 }
  expect Reason.all.map(reason => caption(reason, facts)) == [
    "Usual margin",
    "Going price was £72",
    "Going price was £72",
    "Short: only 12 kg to come",
    "Plenty: 12 kg to come",
    "Stung by 1 near miss",
    "You seemed broke, on £140",
    "Not worth any more",
    "Orders might cost £55 of £200",
    "Had only £200 left to spend",
  ]
}

// The clock runs from £126 down to £17, and only the second seat has any money.
fn lot_with_limit(limit: Size) -> Lot {
  plans =
    [0, limit].map(budget_left => decide(:tobias, Situation { ..calm, worth: 900, budget_left }))
  Lot.new(Crate { species: :cod, kg: 10, freshness: :prime }, plans)
}

fn remark_on_players_win(limit: Size) -> Text {
  var lot = lot_with_limit(limit)
  lot.take_player_bid()
  sale_runs(Week.new(1).auction, 0, lot)[3..].map(part => part.text).join("")
}

test remark_on_players_win {
  16  => "You paid £126, and no rival would have bid"
  17  => "You paid £126, and Tobias was ready at £17"
  200 => "You paid £126, and Tobias was ready at £126"
}

fn intent_with(limit: Size, player_bids: Bool) -> Text {
  var lot = lot_with_limit(limit)
  if player_bids { lot.take_player_bid() }
  while lot.is_open() { lot.tick() }
  intent(lot, 1)
}

test intent_with {
  16, false  => "sat out, with a limit of £16"
  17, true   => "was ready at £17"
  17, false  => "bought it at £17"
  200, false => "paid £126, was ready at £200"
}

const names: List<Text> = ["Morag", "Tobias", "Inês", "Finn"]

// That day's closed auction, in a week where the player bids at this share of market value.
fn auction_on(day: Day, seed: Seed, percent: Size) -> Auction {
  play_week(Week.new(seed), :by_market(percent), takes_offers: false)[Int(day)].auction
}

test "each sale names its buyer, and gives the reason of the rival who'd have bid first" (
  day: Day,
  seed: Seed,
  percent: u8,
) {
  auction = auction_on(day, seed, percent)
  rows = draw_page(:sales(auction)).text().lines().map(row => "{row.replace("│", "").trim()}")
  for number, lot in auction.lots() {
    highest = lot.plans.map(plan => plan.limit).max()
    seat = lot.plans.find_where(plan => plan.limit == highest) else panic("there are four rivals")
    sale = match lot.outcome {
      some(:won_by_rival(_)) => "{names[seat]} paid £{lot.price}"
      some(:won_by_player) => "You paid £{lot.price}"
      else => "Nobody bid"
    }

    expect rows[1 + 2 * number].cut(',').0.ends_with(sale)
    expect rows[2 + 2 * number] == "{names[seat]} {summary(lot, seat)}."
  }
}

// What the list says of a lot, in a week where the player never bids.
fn account_of(seed: Seed, day: Day, number: Size) -> Text {
  page = draw_page(:sales(auction_on(day, seed, 0))).text()
  rows = page.lines().map(row => "{row.replace("│", "").trim()}")
  "{rows[2 * number - 1].split_text("  ").last() else ""}. {rows[2 * number]}"
}

// The first two rivals never bid, and the others paid the opening price.
test account_of {
  1, :sunday, 5     => "Nobody bid. Tobias wanted it for the counter, but it was worth only £3."
  3, :wednesday, 10 => "Nobody bid. Tobias wanted it for the counter, but the usual margin ruled it out."
  29, :monday, 2    => "Morag paid £59. Morag needed 9 kg for an order, and it was worth a full £96."
  34, :saturday, 3  => "Tobias paid £234. Tobias needed 12 kg for an order, and jumped after 2 near misses."
}

// The clock runs from £126 down to £17. At these worths, Morag's margin is her only step.
fn reason_at(worth: Size, going_price: Size) -> Text {
  plan = decide(:morag, Situation { ..calm, worth, going_price })
  lot = Lot.new(Crate { species: :cod, kg: 10, freshness: :prime }, [plan])
  summary(lot, 0).trim_prefix("needed 10 kg for an order, ")
}

test reason_at {
  16, 12   => "but it was worth only £16"
  17, 13   => "but the usual margin ruled it out"
  22, 16   => "but the usual margin ruled it out"
  23, 17   => "and kept the usual margin"
  173, 125 => "and kept the usual margin"
  174, 126 => "and it was worth a full £174"
}

// The rows of one rival's quarter of the page, with single spaces and no border.
fn box_rows(page: Str, seat: Size) -> List<Text> {
  rows = page.lines()
  tops = List.filled_by(rows.size, at => at).filter(at => rows[at].starts_with("╭")) + [rows.size]
  rows[tops[seat / 2]..tops[seat / 2 + 1]].filter_map(row => {
    var cell = ""
    for char in row.char_list()[40 * (seat % 2)..][..40] {
      if not "╭╮╰╯─│".contains("{char}") { cell.push_char(char) }
    }

    if cell.is_blank() { none } else { cell.words().list().join(" ") }
  })
}

fn step_row(step: Step, facts: Situation) -> Text {
  "{caption(step.reason, facts)} {look.signed_pounds(step.to - step.from)}"
}

test "each rival's box has its own steps, with the main one picked out" (
  day: Day,
  seed: Seed,
  percent: u8,
) {
  auction = auction_on(day, seed, percent)
  for number, lot in auction.lots() {
    page = draw_page(:reasons(auction, number))
    var main_rows = List<Text>()
    for seat, plan in lot.plans {
      facts = plan.facts
      use = if facts.needed_kg == 0 {
        "at the counter"
      } else {
        "with {facts.needed_kg} kg to find"
      }

      rows = box_rows(page.text(), seat)
      expect rows[..2] == ["{names[seat]} {intent(lot, seat)}", "Worth {use} £{facts.worth}"]
      expect rows[2..] == plan.steps.map(step => step_row(step, facts))
      if lot.deciding_step(seat) is some(step) { main_rows.push(step_row(step, facts)) }
    }

    picked_out = page.runs().flat_map(row => row.filter(part => part.style == look.notice))
    expect picked_out.map(part => part.text.words().list().join(" ")).sorted() == main_rows.sorted()
  }
}
