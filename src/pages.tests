import ./fish { Freshness }
import ./harbor { Weather }
import ./player { Boldness, Player, at_the_offers, at_the_welcome, in_the_hall, take_all }
import ./screen { draw_page, left_panel, left_rows }
import ./shop { Order }
import ./week { Seed, after_trade, fresh, morning_after, small_order }

fn between(text: Str, start: Str, end: Str) -> Text {
  rest = text.cut_text(start).1 else panic("no {start} in {text}")
  rest.cut_text(end).0.trim()
}

// The list has each species and freshness once, with all its kilos, and nothing else. A species is
// named either at the start of its row, with a capital, or after its amount.
fn expect_lists(list: Str, crates: [Crate]) {
  var held = Map<(Text, Text), Int>(), shown = Map<(Text, Text), Int>(), row: Text? = none
  for crate in crates {
    held.get_or_insert((crate.species.name, crate.freshness.name), 0) += crate.kg
  }

  words = list.replace(",", "").words().map(word => "{word}")
  for at, word in words {
    if Species.all.any(species => species.title == word) { row = word.lower_ascii() }
    kg = word.to_int() else continue
    key = (row else words[at + 3], words[at + 2])
    expect words[at + 1] == "kg" and not shown.has(key)
    shown[key] = kg
  }

  expect shown == held and (list == "Nothing") == crates.is_empty()
}

// The longest accounts that a day can have: three orders, and a forfeit that's too large to cover.
fn busy_day(day: Day, stock: [Crate]) -> Week {
  cod = small_order(:chez_odile, :cod, 9999, day)
  orders = [
    small_order(:grand_hotel, :turbot, 5, day),
    Order { ..cod, kg: 9999, freshness: :prime, pounds_per_kg: 1 },
    small_order(:net_loft, :mackerel, 5, day),
  ]
  after_trade(day, orders, stock)
}

fn expect_whole_shop_page(week: Week) {
  screen = draw_page(:shop(week)).text()
  expect not screen.contains("…") and screen.contains("Still owed £{week.shop.debt}")
  kept = if week.day() == :sunday { "Left for the gulls" } else { "Kept on ice" }
  spoiled = week.takings?.spoiled else panic("the morning has closed")
  expect_lists(between(left_panel(screen), "Spoiled overnight", kept), spoiled)
  expect_lists(between(left_panel(screen), kept, "│"), week.shop.stock)
}

fn expect_whole_briefing(week: Week) {
  screen = draw_page(:briefing(week)).text()
  (words, tip) = (left_panel(screen), advice(week.day()))
  expect not screen.contains("…")
  expect words.contains(week.weather.report) and words.ends_with(tip)
  expect_lists(between(words, "On your ice", tip), week.shop.stock)
}

type LandedCrate = Crate where 1 <= it.kg <= 33

// The lines of the shop's page down to the purse, with single spaces.
fn Player.accounts(self) -> List<Text> {
  rows = left_rows(@screen)
  total_at = rows.find_where(row => row.starts_with("Your purse")) else panic("{@screen}")
  rows[..=total_at].filter(row => row.contains("£"))
}

// Whether the last of those lines shows this gain, and the others add up to it.
fn Player.accounts_add_up_to(self, gain: Int) -> Bool {
  amounts = @accounts().filter_map(row => (try row.words().last()).replace("£", "").to_int())
  amounts.last() == gain and amounts[..amounts.size - 1].sum() == gain
}

// The lists of fish, on the briefing and the shop's page.

test "both pages show every kilo and all their words, whatever is on ice" (
  day: Day,
  weather: Weather,
  stock: List<LandedCrate>,
) {
  // Four mornings' catch is the most that a shop could hold.
  week = busy_day(day, stock.first_items(40).map(crate => Crate { ..crate }))
  expect_whole_shop_page(week)
  if day != :sunday { expect_whole_briefing(morning_after(week, weather)) }
}

test "both pages fit more of every species and freshness than the harbor could land" {
  stock = Species.all.flat_map(species => Freshness.all.flat_map(freshness => {
    List.filled(30, Crate { species, kg: 33, freshness })
  }))

  week = busy_day(each(Day.all), stock)
  expect week.kept_back > 0 and week.shop.debt > 0
  expect_whole_shop_page(week)
  if week.day() != :sunday {
    for weather in Weather.all { expect_whole_briefing(morning_after(week, weather)) }
  }
}

test "the briefing shows its whole tip with eleven crates on ice" {
  var player = at_the_offers(33)
  player.buy_lots(take_all, [(4, 51), (9, 31), (10, 49)])
  player.press("\r\r")
  player.buy_lots(take_all, [(2, 30), (4, 37), (7, 56), (9, 85)])
  player.press("\r\r")
  player.buy_lots(take_all, [(2, 73), (5, 35), (6, 77), (8, 30), (10, 40)])
  player.press("\r\r")
  player.buy_lots("x", [(1, 24), (2, 129), (4, 56), (5, 87), (7, 54), (8, 84), (10, 46)])
  player.press("\r")
  expect player.shows("Friday morning") and player.shows("On ice      79 kg")
  expect left_panel(player.screen).ends_with(
    "On your ice Mackerel 54 kg bright, 4 kg fair Plaice 4 kg fair, 12 kg tired Crab 1 kg tired "
      + "Turbot 3 kg bright, 1 kg fair "
      + "Fish on Friday: the crates are heavy and the orders are large."
  )
}

test "the shop's page shows all the fish that's left after a week of hoarding" {
  var player = at_the_offers(63)
  mornings: List<List<(Int, Int)>> = [
    [(2, 66), (5, 41), (6, 38)],
    [(3, 72), (5, 53), (7, 59)],
    [(2, 65), (4, 52), (6, 104), (7, 28)],
    [(1, 83), (2, 96), (3, 65), (5, 61), (9, 48), (10, 76)],
    [(1, 91), (4, 93), (5, 115), (8, 66), (9, 50)],
    [(4, 77), (5, 81), (6, 63), (9, 87), (10, 87)],
    [(2, 112), (4, 167), (6, 127), (7, 36), (9, 46), (10, 36)],
  ]
  for day, lots in mornings {
    if day > 0 { player.press("\r\r") }
    player.buy_lots(take_all, lots)
  }

  expect player.accounts().size == 3 + 4 and player.accounts().has("Forfeits -£22")
  expect player.number_after("Your purse is now £") == 440
  expect not player.shows("…")
  expect left_panel(player.screen).ends_with(
    "Spoiled overnight 14 kg tired mackerel, 34 kg tired plaice, 24 kg tired crab "
      + "Left for the gulls Mackerel 5 kg bright, 20 kg fair, 64 kg tired "
      + "Cod 12 kg fair, 10 kg tired Crab 10 kg bright, 19 kg fair"
  )
}

// The rest of the briefing.

test "the briefing gives the counter's limits, under the time and the weather" {
  var player = at_the_welcome(21)
  player.press("\r")
  expect player.shows("Monday 5:00 am · Flat calm")
  expect player.shows("Mackerel  Plaice    Cod       Crab      Turbot")
  expect player.shows("6 kg      4 kg      5 kg      3 kg      2 kg")
}

// The accounts, hearts and forfeits on the shop's page.

test "the day's accounts show what was sold, paid and spoiled" {
  var player = in_the_hall(3)
  player.press("\r")
  player.press(" ")
  while player.app.game.scene is not :recap(_) { player.press("s\r") }
  player.press("\r")

  // That was 12 kg of bright mackerel for £64, of which the counter takes 6 kg at £3.
  expect player.number_after("Your purse is now £") == 155 - 64 + 18
  expect ["+£18", "-£64", "-£46", "Mackerel 6 kg fair"].all(text => player.shows(text))
  player.press("\r")
  expect player.shows("Tuesday morning") and player.shows("Mackerel 6 kg fair")
}

test "the first crate in README.md earns what it says there" {
  var player = at_the_offers(21)
  player.buy_lots("4\r", [(1, 40)])
  expect player.accounts() == [
    "The Net Loft 6/6 kg cod, filled +£62",
    "Counter 1 kg +£4",
    "Paid at the auction -£40",
    "Your purse is now £147 +£26",
  ]
}

test "every day's accounts add up on the screen, and list just what spoiled" {
  set_time_limit(120s)
  var player = in_the_hall(3), delivered_kg = 0, spoiled_kg = 0
  for _ in 0..7 {
    purse = player.app.game.week.shop.purse
    player.play_until(:takings, :by_worth(80))
    expect player.accounts_add_up_to(player.app.game.week.shop.purse - purse)

    takings = player.app.game.week.takings else panic("the morning has closed")
    spoiled = Species.all
      .filter_map(species => {
        kg = takings.spoiled.filter(crate => crate.species == species).sum(crate => crate.kg)
        if kg > 0 { "{kg} kg tired {species.name}" } else { none }
      })
      .join(", ")
    expect left_panel(player.screen)
      .contains("Spoiled overnight {if spoiled.is_empty() { "Nothing" } else { spoiled }} ")
    delivered_kg += takings.deliveries.sum(delivery => delivery.kg)
    spoiled_kg += takings.spoiled.sum(crate => crate.kg)
    player.press("\r")
  }

  expect delivered_kg > 0 and spoiled_kg > 0
}

test "the shop's page accounts for every pound, in any week" (seed: Seed, percent: Boldness) {
  set_time_limit(120s)
  var player = at_the_offers(seed)
  for _ in Day.all {
    purse = player.app.game.week.shop.purse
    player.play_until(:takings, :by_worth(percent))
    gain = player.app.game.week.shop.purse - purse
    expect player.accounts_add_up_to(gain)
    expect player.number_after("Your purse is now £") == purse + gain
    expect not player.accounts().has("Forfeits -£0")
    debt = player.app.game.week.shop.debt
    expect player.number_after("Still owed £") == if debt > 0 { debt } else { none }
    player.press("\r")
  }
}

test "the shop's page shows a filled order's pay, and each change of heart" {
  var player = at_the_offers(21)
  player.press("123\rs\r\r")
  while not player.shows("SPACE buys") { player.beat() }
  player.press(" ")
  player.sit_out_the_rest()
  player.press("\r\r")
  expect player.screen.lines()
    .any(row => row.contains("4/4 kg crab, filled") and row.contains("+£41"))
  expect player.rows_from("Grand Hotel  ♥♡♡♡♡").contains("3 → 1, missed")
  expect player.rows_from("Salt & Rye   ♥♥♥♥♡").contains("3 → 4, filled")
  expect player.shows("Chez Odile   ♥♥♥♡♡") and player.shows("The Net Loft ♥♥♥♡♡")
  expect player.screen.count("→") == 2
}

test "a missed order costs its hearts once, however often the recap is read" {
  var player = at_the_offers(21)
  player.press("2\r")
  player.sit_out_until_offers()
  player.press("x")
  player.sit_out_the_rest()
  player.press("\r\r")
  for _ in 0..=3 {
    expect player.rows_from("Salt & Rye   ♥♡♡♡♡").contains("3 → 1, missed")
    player.press("r\r")
  }

  player.press("\r\r")
  expect player.shows("Wednesday's offers") and player.shows("2 Salt & Rye   ♥♡♡♡♡  Offer")
}

test "a missed order's bonus is kept back from the takings, and counts in the standings" {
  var player = at_the_offers(21), hall = at_the_offers(21)
  hall.press("14\r")
  expect hall.shows("Worth £66 to you")

  player.buy_lots("14\r", [(1, 50)])
  expect player.app.game.week.auction.lots().map(lot => Int(lot.price))
    == [50, 57, 33, 46, 64, 77, 10, 40, 52, 36]
  expect player.accounts() == [
    "Grand Hotel 0/2 kg turbot, missed +£0",
    "The Net Loft 6/6 kg cod, filled +£62",
    "Counter 1 kg +£4",
    "Forfeits -£7",
    "Paid at the auction -£50",
    "Your purse is now £130 +£9",
  ]
  expect player.shows("3. Inês       +£14") and player.shows("4. You         +£9")
  expect player.shows("Grand Hotel  ♥♡♡♡♡")
}

test "an offer that was left has no forfeit, and the rivals take no notice of one" {
  var player = at_the_offers(21), forfeiter = at_the_offers(21)
  player.buy_lots("4\r", [(1, 50)])
  expect not player.shows("Forfeits") and player.number_after("Your purse is now £") == 137

  forfeiter.buy_lots("14\r", [(1, 50)])
  expect forfeiter.app.game.week.auction == player.app.game.week.auction
}

test "the forfeits for two missed orders share a line" {
  var player = at_the_offers(21)
  player.buy_lots("14\r", [(3, 43)])
  expect player.accounts() == [
    "Grand Hotel 0/2 kg turbot, missed +£0",
    "The Net Loft 0/6 kg cod, missed +£0",
    "Counter 3 kg +£18",
    "Forfeits -£15",
    "Paid at the auction -£43",
    "Your purse is now £81 -£40",
  ]
}

test "a forfeit waits for the due day, and is paid once, however often the recap is read" {
  var player = at_the_offers(21)
  player.buy_lots("34\r", [(1, 50)])
  expect player.shows("0/8 kg plaice, open") and not player.shows("Forfeits")
  expect player.number_after("Your purse is now £") == 137

  player.press("\r\r")
  player.buy_lots("x", [(1, 81)])
  for _ in 0..=3 {
    expect player.accounts() == [
      "Chez Odile 0/8 kg plaice, missed +£0",
      "Counter 4 kg +£12",
      "Forfeits -£6",
      "Paid at the auction -£81",
      "Your purse is now £62 -£75",
    ]
    player.press("r\r")
  }

  // Wednesday needs takings, or there'd be nothing to keep a second forfeit from.
  player.press("\r\rx")
  player.play_until(:takings, :by_worth(120))
  expect player.shows("Wednesday in your shop") and not player.shows("Forfeits")
  week = player.app.game.week
  takings = week.takings?.pounds() else panic("the morning has closed")
  expect takings > 0 and week.shop.purse == 62 - week.spent() + takings
}

test "forfeits that no takings cover stay owed, and count against the profit to the end" {
  var player = at_the_offers(21)
  player.press("14\r")
  player.sit_out_the_rest()
  player.press("\r\r")
  expect player.shows("5. You        -£15") and player.shows("4. Morag      -£13")
  expect player.screen.count("3 → 1, missed") == 2 and not player.shows("Forfeits")
  expect player.accounts().last() == "Your purse is now £121 +£0"
  expect player.number_after("Still owed £") == 15

  player.sit_out_the_week()
  expect player.shows("leave with £121.") and player.number_after("Still owed £") == 15
  expect player.shows("You finish behind") and player.shows("5. You            -£15")
}

test "a crate that would make £4 leaves the player £4 better off, even with orders missed" {
  var player = at_the_offers(21)
  player.buy_lots("14\r", [(10, 50)])
  expect player.accounts().has("Forfeits -£15") and not player.shows("Still owed")
  expect player.number_after("Your purse is now £") == 80

  player.sit_out_the_week()
  expect player.shows("leave with £110.") and not player.shows("Still owed")
  expect player.shows("5. You            -£11")
}

test "what one day's takings can't cover is kept back from the next day's" {
  var player = at_the_offers(21)
  player.buy_lots("14\r", [(7, 20)])
  for _ in 0..=3 {
    expect player.accounts()[2..] == [
      "Counter 4 kg +£12",
      "Forfeits -£12",
      "Paid at the auction -£20",
      "Your purse is now £101 -£20",
    ]
    expect player.number_after("Still owed £") == 3 and player.shows("You        -£23")
    player.press("r\r")
  }

  player.press("\r\r")
  player.buy_lots("x", [(1, 81)])
  expect player.accounts() == [
    "Counter 4 kg +£12",
    "Forfeits -£3",
    "Paid at the auction -£81",
    "Your purse is now £29 -£72",
  ]
  expect player.shows("You        -£92") and not player.shows("Still owed")
}

// The last screen.

test "the last screen's verdict turns on a single pound, as the clock said it would" {
  (price, forecast, purse, words) = each(
    (54, "You'd make £0 ", 121, "You finish just where you began."),
    (55, "You'd lose £1 ", 120, "You finish behind. The gulls, at least, ate well."),
    (53, "You'd make £1 ", 122, "You finish ahead, but the old hands did better."),
  )
  var player = at_the_offers(21)
  player.press("x")
  player.wait_for_price(10, price)
  expect player.shows("Lot 10 of 10") and player.shows(forecast)
  player.press(" ")
  player.sit_out_the_week()
  expect player.number_after("leave with £") == purse and player.shows(words)
}

test "the last screen counts Sunday's forfeit" {
  week = after_trade(:sunday, [small_order(:salt_and_rye, :crab, 5, :sunday)], [fresh(:crab, 3)])
  screen = draw_page(:last(week)).text()
  expect screen.contains("leave with £322.")
  place = week.auction.rivals.count(rival => rival.shop.profit() > 22) + 1
  expect screen.contains("{place}. You            +£22")
}

test "the last screen counts a forfeit that Sunday's takings can't cover" {
  week = after_trade(:sunday, [small_order(:salt_and_rye, :crab, 5, :sunday)], [])
  screen = draw_page(:last(week)).text()
  expect screen.contains("leave with £300.") and screen.contains("Still owed £5 ")
  expect screen.contains("You finish behind") and screen.contains("You             -£5")
  expect not screen.contains("…")
}

test "the week after the highest seed can be played again too" {
  var player = in_the_hall(4_294_967_295)
  player.sit_out_the_week()
  player.press("n")
  player.sit_out_the_week()
  expect player.number_after("use --seed ") == 0
}
