import ./bidder { play_week }
import ./calendar { Day }
import ./fish { Crate }
import ./player { Key, Player, at_the_offers, in_the_hall }
import ./screen { draw_page }
import ./tactics { Step, decide }
import ./week { Seed, Week }

const calm = Situation {
  worth: 100,
  needed_kg: 10,
  to_come_kg: 12,
  budget_left: 200,
  going_price: 72,
  purse_guess: 140,
}

// The clock runs from £113 down to £15.
fn summary_for(facts: Situation) -> Text {
  summary(Lot.new(Crate { species: :cod, kg: 9, freshness: :prime }, [decide(:morag, facts)]), 0)
}

fn tactic_for(facts: Situation) -> Text {
  summary_for(facts).trim_prefix("needed 10 kg for an order, ")
}

test summary_for {
  calm                           => "needed 10 kg for an order, and kept the usual margin"
  Situation { ..calm, worth: 0 } => "had no use for it"
  Situation { ..calm, needed_kg: 0, other_orders_cost: 170 } => "wanted it for the counter, but was saving for an order"
}

test tactic_for {
  Situation { ..calm, going_price: 95 } => "and the going price was £95"
  Situation { ..calm, going_price: 40 } => "but the going price was only £40"
  Situation { ..calm, to_come_kg: 4 }   => "and jumped with only 4 kg to come"
  Situation { ..calm, to_come_kg: 25 }  => "but waited with 25 kg to come"
  Situation { ..calm, near_misses: 2 }  => "and jumped after 2 near misses"
  Situation { ..calm, purse_guess: 9 }  => "but waited because you seemed broke"
  Situation { ..calm, worth: 2 }        => "but not for more than its worth"
  Situation { ..calm, budget_left: 30 } => "but had only £30 left to spend"
  Situation { ..calm, budget_left: 1 }  => "but had only £1 left to spend"
  Situation { ..calm, budget_left: 0 }  => "but had nothing left to spend"
  Situation { ..calm, to_come_kg: 1 }   => "and jumped with only 1 kg to come"
  Situation { ..calm, to_come_kg: 0 }   => "and jumped with none to come"
}

test "each step's caption quotes the facts behind it" {
  facts = Situation { ..calm, other_orders_cost: 55, near_misses: 1 }
  expect Reason.all.map(reason => caption(reason, facts)) == [
    "Usual margin",
    "Going price was £72",
    "Going price was £72",
    "Short: only 12 kg to come",
    "Plenty: 12 kg to come",
    "Stung by 1 near miss",
    "You seemed broke, on £140",
    "Not worth any more",
    "Orders might cost £55 of £200",
    "Had only £200 left to spend",
  ]
}

// The clock runs from £126 down to £17, and only the second seat has any money.
fn lot_with_limit(limit: Size) -> Lot {
  plans =
    [0, limit].map(budget_left => decide(:tobias, Situation { ..calm, worth: 900, budget_left }))
  Lot.new(Crate { species: :cod, kg: 10, freshness: :prime }, plans)
}

fn remark_on_players_win(limit: Size) -> Text {
  var lot = lot_with_limit(limit)
  lot.take_player_bid()
  sale_runs(Week.new(1).auction, 0, lot)[3..].map(part => part.text).join("")
}

test remark_on_players_win {
  16  => "You paid £126, and no rival would have bid"
  17  => "You paid £126, and Tobias was ready at £17"
  200 => "You paid £126, and Tobias was ready at £126"
}

fn intent_with(limit: Size, player_bids: Bool) -> Text {
  var lot = lot_with_limit(limit)
  if player_bids { lot.take_player_bid() }
  while lot.is_open() { lot.tick() }
  intent(lot, 1)
}

test intent_with {
  16, false  => "sat out, with a limit of £16"
  17, true   => "was ready at £17"
  17, false  => "bought it at £17"
  200, false => "paid £126, was ready at £200"
}

const names: List<Text> = ["Morag", "Tobias", "Inês", "Finn"]

// That day's closed auction, in a week where the player bids at this share of market value.
fn auction_on(day: Day, seed: Seed, percent: Size) -> Auction {
  play_week(Week.new(seed), :by_market(percent), takes_offers: false)[Int(day)].auction
}

test "each sale names its buyer, and gives the reason of the rival who'd have bid first" (
  day: Day,
  seed: Seed,
  percent: u8,
) {
  auction = auction_on(day, seed, percent)
  rows = draw_page(:sales(auction)).text().lines().map(row => "{row.replace("│", "").trim()}")
  for number, lot in auction.lots() {
    highest = lot.plans.map(plan => plan.limit).max()
    seat = lot.plans.find_where(plan => plan.limit == highest) else panic("there are four rivals")
    sale = match lot.outcome {
      some(:won_by_rival(_)) => "{names[seat]} paid £{lot.price}"
      some(:won_by_player) => "You paid £{lot.price}"
      else => "Nobody bid"
    }

    expect rows[1 + 2 * number].cut(',').0.ends_with(sale)
    expect rows[2 + 2 * number] == "{names[seat]} {summary(lot, seat)}."
  }
}

// What the list says of a lot, in a week where the player never bids.
fn account_of(seed: Seed, day: Day, number: Size) -> Text {
  page = draw_page(:sales(auction_on(day, seed, 0))).text()
  rows = page.lines().map(row => "{row.replace("│", "").trim()}")
  "{rows[2 * number - 1].split_text("  ").last() else ""}. {rows[2 * number]}"
}

// The first two rivals never bid, and the others paid the opening price.
test account_of {
  1, :sunday, 5     => "Nobody bid. Tobias wanted it for the counter, but it was worth only £3."
  3, :wednesday, 10 => "Nobody bid. Tobias wanted it for the counter, but the usual margin ruled it out."
  29, :monday, 2    => "Morag paid £59. Morag needed 9 kg for an order, and it was worth a full £96."
  34, :saturday, 3  => "Tobias paid £234. Tobias needed 12 kg for an order, and jumped after 2 near misses."
}

// The clock runs from £126 down to £17. At these worths, Morag's margin is her only step.
fn reason_at(worth: Size, going_price: Size) -> Text {
  plan = decide(:morag, Situation { ..calm, worth, going_price })
  lot = Lot.new(Crate { species: :cod, kg: 10, freshness: :prime }, [plan])
  summary(lot, 0).trim_prefix("needed 10 kg for an order, ")
}

test reason_at {
  16, 12   => "but it was worth only £16"
  17, 13   => "but the usual margin ruled it out"
  22, 16   => "but the usual margin ruled it out"
  23, 17   => "and kept the usual margin"
  173, 125 => "and kept the usual margin"
  174, 126 => "and it was worth a full £174"
}

// The rows of one rival's quarter of the page, with single spaces and no border.
fn box_rows(page: Str, seat: Size) -> List<Text> {
  rows = page.lines()
  tops = List.filled_by(rows.size, at => at).filter(at => rows[at].starts_with("╭")) + [rows.size]
  rows[tops[seat / 2]..tops[seat / 2 + 1]].filter_map(row => {
    var cell = ""
    for char in row.char_list()[40 * (seat % 2)..][..40] {
      if not "╭╮╰╯─│".contains("{char}") { cell.push_char(char) }
    }

    if cell.is_blank() { none } else { cell.words().list().join(" ") }
  })
}

fn step_row(step: Step, facts: Situation) -> Text {
  "{caption(step.reason, facts)} {look.signed_pounds(step.to - step.from)}"
}

test "each rival's box has its own steps, with the main one picked out" (
  day: Day,
  seed: Seed,
  percent: u8,
) {
  auction = auction_on(day, seed, percent)
  for number, lot in auction.lots() {
    page = draw_page(:reasons(auction, number))
    var main_rows = List<Text>()
    for seat, plan in lot.plans {
      facts = plan.facts
      use = if facts.needed_kg == 0 {
        "at the counter"
      } else {
        "with {facts.needed_kg} kg to find"
      }

      rows = box_rows(page.text(), seat)
      expect rows[..2] == ["{names[seat]} {intent(lot, seat)}", "Worth {use} £{facts.worth}"]
      expect rows[2..] == plan.steps.map(step => step_row(step, facts))
      if lot.deciding_step(seat) is some(step) { main_rows.push(step_row(step, facts)) }
    }

    picked_out = page.runs().flat_map(row => row.filter(part => part.style == look.notice))
    expect picked_out.map(part => part.text.words().list().join(" ")).sorted() == main_rows.sorted()
  }
}

// The rest of these tests reach the recap by playing the game.

// Wins the second lot and sits out the rest.
fn Player.reach_recap(edit self) {
  @press("s\r\r")
  @press(" ")
  while @app.game.scene is not :recap(_) { @press("s\r") }
}

fn in_the_shop_with_cod() -> Player {
  var player = in_the_hall(21)
  player.press("\r")
  player.press(" ")
  player.sit_out_the_rest()
  player.press("\r\r")
  player
}

fn Player.selects_first_sale(self) -> Bool { @shows("The morning's sales") and @shows("▶  1 ") }

// Whether the list of sales is showing, or would be after one of the keys that the footer offers.
fn Player.can_reach_the_sales(self) -> Bool {
  footer = @screen.lines().last() else panic("{@screen}")
  offered = footer.split_text("  ").filter_map(help => "{try help.words().first()}")
  @shows("The morning's sales") or offered.any(key => {
    var other = @twin()
    other.press(if key == "Enter" { "\r" } else { key })
    other.shows("The morning's sales")
  })
}

// Adds up the amounts at the ends of the lines in each box, and pairs that with the box's title.
fn totals_by_box(screen: Str) -> List<(Text, Int)> {
  var boxes = List<(Text, Int)>()
  for side in 0..2 {
    for row in screen.lines()[2..] {
      if row.starts_with("╭") {
        boxes.push((row.split_text("╮╭").list()[side].replace("─", "").replace("╮", "").trim(), 0))
      } else if row.starts_with("│") {
        cell = row.split_text("││").list()[side].replace("│", "")
        amount = cell.words().last() else continue
        boxes[boxes.size - 1].1 += amount.replace("£", "").to_int() else panic("{row}")
      }
    }
  }

  boxes
}

test "the recap lists every sale" {
  var player = in_the_hall(3)
  player.reach_recap()
  auction = player.app.game.week.auction
  for lot in auction.lots() {
    expect player.shows("{look.buyer_name(auction.buyer(lot)).text} paid £{lot.price}")
  }

  expect player.shows("You paid £81, and ") and not player.shows("…")
  player.press("\x1b[A")
  expect player.shows("▶ 10")
}

test "the sums in the recap add up to what each rival really bid" {
  var player = in_the_hall(each(3..6))
  player.reach_recap()
  player.press("w")
  for lot in player.app.game.week.auction.lots() {
    boxes = totals_by_box(player.screen)
    expect boxes.size == 4 and not player.shows("…")
    for (title, total) in boxes {
      expect title.ends_with("£{total}")
      if title.contains("bought it") { expect total == lot.price }
      expect total <= lot.price or lot.price == lot.opening
    }

    player.press("\x1b[B")
  }
}

test "Left and Right go around the recap's lots, in the list and in the sums" {
  var player = at_the_offers(21)
  player.press("x")
  player.sit_out_the_rest()
  player.press("\r\x1b[D")
  expect player.shows("▶ 10 ")
  player.press("\x1b[C")
  expect player.selects_first_sale()

  lots = player.app.game.week.auction.lots()
  for (keys, number) in [("\x1b[Cw", 2), ("\x1b[C", 3)] {
    player.press(keys)
    expect player.shows("Lot  {number} Crab")
    expect totals_by_box(player.screen).map(box => box.1).sorted()
      == lots[number - 1].plans.map(plan => Int(plan.limit)).sorted()
  }

  player.press("\r")
  expect player.shows("The morning's sales") and player.shows("▶  3 ")
}

test "R goes back from the shop's page to a recap that was skipped" {
  var player = in_the_hall(21)
  player.sit_out_the_rest()
  player.wait(1m)
  expect player.shows("Lot 10 of 10") and player.shows("SOLD to Morag, £39")
  player.press("\r")
  recap = player.screen
  player.press("\r")
  expect player.shows("Monday in your shop")

  player.press(each("r", "R"))
  expect player.selects_first_sale() and player.screen == recap
  expect player.screen.lines().any(row => row.contains("▶") and row.contains("Inês paid £27"))
}

test "the recap works as before after R, and R always starts at its first lot" {
  var player = in_the_hall(21)
  player.sit_out_the_rest()
  player.press("\r\rr")
  player.press("\x1b[B")
  expect player.shows("▶  2 ")
  player.press("w")
  expect player.shows("Lot  2 Crab") and player.shows("Usual margin")
  player.press("w\r")
  expect player.shows("Monday in your shop") and player.shows("R back to the recap")
  player.press("r")
  expect player.selects_first_sale()
}

test "no keys lose the recap before bed, or change the week" (
  seed: Seed,
  day: Day,
  keys: List<Key>,
) {
  var player = in_the_hall(seed)
  while player.app.game.week.day() != day or player.app.game.week.takings is none {
    player.app.handle(:decline, 0s)
    player.app.handle(:pass, 0s)
    player.app.handle(:proceed, 0s)
  }

  player.draw()
  week = player.app.game.week
  for key in keys.first_items(30) {
    if key == :enter and player.shows("to bed") { continue }
    player.press(key.bytes)
    expect player.app.game.week == week
    expect player.shows("PAUSED") or player.can_reach_the_sales()
  }
}

test "going back to the recap changes neither the day's accounts nor the rest of the week" {
  var player = in_the_shop_with_cod(), direct = in_the_shop_with_cod()
  expect player.screen.lines()
    .any(row => row.contains("Counter      5 kg") and row.contains("+£20"))
  expect player.shows("2 kg tired cod") and player.number_after("Your purse is now £") == 91 - 7
  for _ in 0..3 {
    player.press("r")
    expect player.selects_first_sale()
    player.press("\r")
    expect player.screen == direct.screen
  }

  while direct.app.game.scene != :week_over {
    player.press("1234\rs")
    direct.press("1234\rs")
    expect player.screen == direct.screen and player.app.game == direct.app.game
  }
}

test "R does nothing while paused" {
  var player = in_the_shop_with_cod()
  player.press("p")
  player.press("r")
  expect player.shows("Monday in your shop") and player.shows("PAUSED")
  player.press("p")
  expect player.shows("Monday in your shop")
}
