import ./calendar { Day }
import ./player { Boldness, Player, at_the_offers, in_the_hall, take_all }
import ./shop { Shop }
import ./week { Seed }

fn Player.marks(self) -> List<Int> { [1, 2, 3, 4].filter(number => @shows("[✓] {number} ")) }

// The numbers of the restaurants whose rows have the warning.
fn Player.hopeless_offers(self) -> List<Int> {
  regulars
    .filter(who => @rows_from("{digit_of(who)} {who.title}").contains("Can't be filled"))
    .map(who => Int(who) + 1)
}

// Whether today's trade would miss this order even if the player were given the whole catch.
fn is_sure_to_be_missed(week: Week, order: Order) -> Bool {
  var best = Shop.new(0)
  best.take_order(order)
  for crate in week.shop.stock + week.auction.crates_left() { best.buy(crate, 0) }
  best.trade(week.day()).deliveries[0].is_missed(week.day())
}

// Choosing offers.

test "Enter takes the marked offers on the terms shown, and a fourth mark is refused" {
  var player = at_the_offers(21)
  page = player.screen
  expect player.shows("Monday's offers") and player.number_after("purse £") == 121
  for (who, terms) in [
    ("1 Grand Hotel  ♥♥♥♡♡", "2 kg turbot ●○○○ £26/kg +£7 bonus, today"),
    ("2 Salt & Rye   ♥♥♥♡♡", "4 kg crab ●○○○ £9/kg +£5 bonus, by Tue"),
    ("3 Chez Odile   ♥♥♥♡♡", "8 kg plaice ●●○○ £5/kg +£6 bonus, by Tue"),
    ("4 The Net Loft ♥♥♥♡♡", "6 kg cod ●○○○ £9/kg +£8 bonus, today"),
  ] {
    expect player.rows_from("[ ] {who}").contains(terms)
  }

  for _ in 0..5 { player.press("\r") }
  expect player.screen == page and player.shows("Enter does nothing until you mark an offer")

  player.press("1234")
  expect player.marks() == [1, 2, 3]
  expect player.shows("Can't mark The Net Loft: that would make more than 3 orders")
  player.press("24")
  expect player.marks() == [1, 3, 4] and not player.shows("Can't mark")

  player.press("\r")
  expect player.shows("Lot 1 of 10") and not player.shows("Salt & Rye")
  expect player.shows("Grand Hotel  Turbot     0/2kg ●○○○ £26/kg +£7   today")
  expect player.shows("Chez Odile   Plaice     0/8kg ●●○○  £5/kg +£6   by Tue")
  expect player.shows("The Net Loft Cod        0/6kg ●○○○  £9/kg +£8   today")
}

test "X takes no offer, whatever is marked, and neither it nor a digit works while paused" {
  var player = at_the_offers(21)
  player.press("1p2xp")
  expect player.shows("Monday's offers") and player.marks() == [1]
  player.press(each("x", "X"))
  expect player.shows("Lot 1 of 10") and player.app.game.week.shop.orders.is_empty()
  expect not player.shows("★") and not player.shows("Grand Hotel")

  player.press("\r")
  player.press(" ")
  expect player.shows("SOLD to you, £50")
  player.press("\r")
  expect player.shows("CRAB, 7 kg") and player.shows("Worth £64 to you")
}

test "open orders count toward the three, and their restaurants make no offer" {
  var player = at_the_offers(21)
  player.press("23\r")
  player.sit_out_until_offers()
  expect player.rows_from("2 Salt & Rye   ♥♥♥♡♡  Open order").contains("4 kg crab")
  expect player.rows_from("3 Chez Odile   ♥♥♥♡♡  Open order").contains("8 kg plaice")
  player.press("23\r")
  expect player.shows("Tuesday's offers") and player.marks().is_empty()
  player.press("41")
  expect player.marks() == [4] and player.shows("Can't mark Grand Hotel")
}

test "with three orders open, the page says why no offer can be taken, and Enter goes in" {
  var player = in_the_hall(3)
  player.sit_out_until_offers()
  player.press("4")
  expect player.marks().is_empty() and player.shows("[ ] 4 The Net Loft")
  expect player.shows("You can't take an offer: you already have 3 orders")
  player.press("\r")
  expect player.app.game.scene == :showing and player.app.game.week.shop.orders.size == 3
}

test "a restaurant that's let down twice leaves for the week, and is back in the next" {
  var player = at_the_offers(21), mornings_gone = 0
  while player.app.game.scene != :week_over {
    if player.app.game.scene == :offers {
      if mornings_gone > 0 or player.shows("♡♡♡♡♡") {
        expect player.shows("    1 Grand Hotel  ♡♡♡♡♡  Has left you")
        page = player.screen
        player.press("1")
        expect player.screen == page
        mornings_gone += 1
      }

      player.press("1\r")
    }

    player.press(if player.app.game.scene == :offers { "x" } else { "s\r" })
  }

  expect mornings_gone >= 4
  player.press("n\r\r")
  expect player.shows("[ ] 1 Grand Hotel  ♥♥♥♡♡")
}

test "when no restaurant has an offer, the page says why, and Enter goes in" {
  var player = in_the_hall(21), reasons = List<Text>()
  while player.app.game.scene != :week_over {
    if player.app.game.scene == :offers and not player.shows("[ ]") {
      expect player.shows("Enter into the hall")
      if player.screen.count("Has left you") == 4 {
        reasons.push("all four restaurants have left you")
      } else {
        reasons.push("each restaurant has an open order or has left you")
      }

      expect player.shows("You can't take an offer: {reasons[reasons.size - 1]}.")
      player.press("\r")
      expect player.app.game.scene == :showing
    }

    player.press("s")
    player.move_on()
  }

  expect Set.of(reasons).size == 2
}

test "a player who sits out the week changes neither the rivals nor their purse by taking offers" {
  (keys, hearts) = each(("x", "♥♥♥♡♡"), (take_all, "♡♡♡♡♡"))
  var player = at_the_offers(21), prices = List<Int>(), departures = 0
  while player.app.game.scene != :week_over {
    if player.app.game.scene == :offers { player.press(keys) }
    player.press("s")
    if player.shows("SOLD to") {
      prices.push(player.number_after(", £") else panic("{player.screen}"))
    }

    departures += player.screen.count("1 → 0, and leaves")
    player.press("\r")
  }

  expect prices[..10] == [27, 57, 33, 39, 64, 74, 12, 37, 57, 39]
  for (name, profit) in [("Inês", 508), ("Tobias", 457), ("Finn", 433), ("Morag", 362)] {
    expect player.shows("{name.pad_end(14)}+£{profit}")
  }

  expect player.number_after("leave with £") == 121
  expect regulars.all(who => player.shows("{who.title.pad_end(13)}{hearts}"))
  expect departures == if keys == "x" { 0 } else { 4 }
}

// What the page says about them.

test "each offer shows the kilos on ice and the lots that suit it" {
  var player = at_the_offers(21)
  expect player.rows_from("Grand Hotel").contains("Suitable: 0 kg on ice, lots 6, 9 ")
  expect player.rows_from("Chez Odile").contains("Suitable: 0 kg on ice, lot 5 ")
  expect player.shows(" 5 Plaice   11kg ●●○○") and player.shows(" 7 Plaice    6kg ●○○○")
}

test "fish on ice counts toward an offer only if it's fresh enough" {
  set_time_limit(120s)
  var suitable_kg = 0, too_old_kg = 0
  for seed in 0..3 {
    var player = at_the_offers(seed)
    while player.app.game.scene != :week_over {
      week = player.app.game.week
      if player.app.game.scene == :offers {
        for order in week.offers.map(offer => offer.order) {
          held = week.shop.stock.filter(crate => crate.species == order.species)
          kg = held
            .filter(crate => crate.freshness.days >= order.freshness.days)
            .sum(crate => crate.kg)
          expect player.rows_from(order.restaurant.title).contains("Suitable: {kg} kg on ice, lot")
          suitable_kg += kg
          too_old_kg += held.sum(crate => crate.kg) - kg
        }
      }

      if player.app.game.scene == :bidding {
        player.play_until(:sold, :by_worth(90))
      } else {
        player.move_on()
      }
    }
  }

  expect suitable_kg > 0 and too_old_kg > 0
}

test "an offer that can't be filled says so, marked or not, and can still be taken" {
  var player = at_the_offers(120)
  for keys in ["", "1"] {
    player.press(keys)
    expect player.hopeless_offers() == [1] and not player.shows("…")
    expect player.rows_from("Grand Hotel").contains("9 kg cod ●●●●")
    expect player.rows_from("Grand Hotel").contains("Suitable: 0 kg on ice, lot 3 ")
  }

  expect player.marks() == [1]
  player.press("\r")
  expect player.shows("Lot 1 of 10") and player.shows("Grand Hotel  Cod        0/9kg")
}

test "an offer has no warning if there's just enough for it, or if it isn't due today" {
  (seed, number, terms) = each((101, 3, "7 kg crab"), (117, 2, "10 kg mackerel"))
  player = at_the_offers(seed)
  expect player.rows_from("[ ] {number} ").contains(terms)
  expect not player.hopeless_offers().has(number)
}

test "just the offers that are sure to be missed have a warning, in any week" (
  seed: Seed,
  percent: Boldness,
) {
  var player = at_the_offers(seed)
  for _ in Day.all {
    player.play_until(:offers, :by_market(percent))
    week = player.app.game.week
    doomed = week.offers.filter(offer => is_sure_to_be_missed(week, offer.order))
    expect player.hopeless_offers()
      == regulars
        .filter(who => doomed.any(offer => offer.order.restaurant == who))
        .map(who => Int(who) + 1)
    player.play_until(:takings, :by_market(percent))
  }
}

test "the page of offers explains the hearts" {
  player = at_the_offers(21)
  expect ["gains a heart", "loses two", "5%", "At 0", "aren't money"].all(
    text => player.shows(text)
  )
}

test "the page of offers explains the forfeit" {
  player = at_the_offers(21)
  expect player.screen.words()
    .list()
    .join(" ")
    .contains(
      "forfeits its whole bonus: that's off your profit at once, and stays owed until takings cover"
    )
  expect not player.shows("…")
}
