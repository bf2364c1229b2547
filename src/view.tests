// These play the game through its real view, on a Session in place of a terminal.
import ./calendar { Day }
import ./fish { Species }
import ./game { Scene }
import ./player {
  Boldness, Player, at_the_offers, at_the_welcome, in_the_hall, take_all, to_the_last_screen,
}
import ./screen { left_panel, left_rows }
import ./week { Seed }

test "the clock waits while the game is paused or the window is too small" {
  var player = in_the_hall(3)
  player.press("\r")
  if each(true, false) {
    player.press("p")
  } else {
    player.session.resize(each((79, 24), (80, 23)))
  }

  player.draw()
  player.advance(1m)
  player.press(" ")
  lot = player.app.game.week.auction.lot
  expect lot.is_open() and lot.price == lot.opening
  expect player.shows("PAUSED") or player.shows("needs 80 columns")
}

test "it takes a second Q to quit" {
  var player = in_the_hall(3)
  player.press("q")
  expect player.shows("PAUSED") and not player.session.has_quit()
  player.press("Q")
  expect player.session.has_quit()
}

test "one Q quits from the welcome screen and the last screen, paused or not, at any size" {
  var player = at_the_welcome(3)
  if each(true, false) { player.sit_out_the_week() }
  player.press(each("", "p"))
  player.session.resize(each((80, 24), (40, 10)))
  player.press("q")
  expect player.session.has_quit()
}

test "the day's accounts show what was sold, paid and spoiled" {
  var player = in_the_hall(3)
  player.press("\r")
  player.press(" ")
  while player.app.game.scene is not :recap(_) { player.press("s\r") }
  player.press("\r")

  // That was 12 kg of bright mackerel for £64, of which the counter takes 6 kg at £3.
  expect player.number_after("Your purse is now £") == 155 - 64 + 18
  expect ["+£18", "-£64", "-£46", "Mackerel 6 kg fair"].all(text => player.shows(text))
  player.press("\r")
  expect player.shows("Tuesday morning") and player.shows("Mackerel 6 kg fair")
}

test "a whole week fits the screen, and ends with the standings" {
  set_time_limit(120s)
  seed = each(1, 2)
  var player = in_the_hall(seed, each((80, 24), (120, 32))), mornings = 0
  while player.app.game.scene != :week_over {
    game = player.app.game
    expect not player.screen.replace("Get ready…", "").contains("…")
    if game.scene == :takings { mornings += 1 }
    if game.scene == :bidding {
      // Every third lot is tried for at its opening price.
      if game.week.auction.earlier.size % 3 == 0 { player.press(" ") }
      player.press("s")
    } else {
      player.move_on()
    }
  }

  expect mornings == 7 and player.shows("You finish behind") and player.shows("5. You")
  if each(true, false) {
    player.press("n")
    expect player.shows("D A W N") and not player.shows("…")
    player.press("\r")
    expect player.shows("Monday morning") and player.app.game.week.shop.profit() == 0
    expect player.app.game.week.seed == seed + 1
  } else {
    player.press("q")
    expect player.session.has_quit()
  }
}

test "nothing is cut off on the smallest screen, in any week" (seed: Seed, percent: Boldness) {
  set_time_limit(120s)
  var player = in_the_hall(seed)
  while player.app.game.scene != :week_over {
    expect not player.screen.replace("Get ready…", "").contains("…")
    if player.app.game.scene is :recap(_) {
      player.press("w")
      for _ in player.app.game.week.auction.lots() {
        expect not player.shows("…")
        player.press("\x1b[B")
      }

      player.press("w")
    }

    if player.app.game.scene == :bidding {
      player.play_until(:sold, :by_worth(percent))
    } else {
      player.move_on()
    }
  }

  week = player.app.game.week
  expect player.number_after("leave with £") == week.shop.purse
  debt = player.number_after("Still owed £") else 0
  expect debt == week.shop.debt
  expect player.shows("You finish ahead") == (week.shop.purse - debt > week.shop.opening_purse)
  expect player.shows("ahead of them all") == (player.shows("1. You") and week.shop.profit() > 0)
}

test "every day's accounts add up on the screen, and list just what spoiled" {
  set_time_limit(120s)
  var player = in_the_hall(3), delivered_kg = 0, spoiled_kg = 0
  for _ in 0..7 {
    purse = player.app.game.week.shop.purse
    player.play_until(:takings, :by_worth(80))
    expect player.accounts_add_up_to(player.app.game.week.shop.purse - purse)

    takings = player.app.game.week.takings else panic("the morning has closed")
    spoiled = Species.all
      .filter_map(species => {
        kg = takings.spoiled.filter(crate => crate.species == species).sum(crate => crate.kg)
        if kg > 0 { "{kg} kg tired {species.name}" } else { none }
      })
      .join(", ")
    expect left_panel(player.screen)
      .contains("Spoiled overnight {if spoiled.is_empty() { "Nothing" } else { spoiled }} ")
    delivered_kg += takings.deliveries.sum(delivery => delivery.kg)
    spoiled_kg += takings.spoiled.sum(crate => crate.kg)
    player.press("\r")
  }

  expect delivered_kg > 0 and spoiled_kg > 0
}

test "the week after the highest seed can be played again too" {
  var player = in_the_hall(4_294_967_295)
  player.sit_out_the_week()
  player.press("n")
  player.sit_out_the_week()
  expect player.number_after("use --seed ") == 0
}

// Each scene in turn, with the keys that lead to it from the one before. `choice` is the keys for
// the page of offers. The recap is on its second lot, so that a jump back to the first would show.
fn tour(choice: Str) -> List<(Scene, Text)> {
  [
    (:welcome, ""),
    (:briefing, "\r"),
    (:offers, "\r"),
    (:showing, choice),
    (:bidding, "\r"),
    (:sold, "s"),
    (:recap(1), "\rs".repeat(9) + "\r\x1b[B"),
    (:reasons(1), "w"),
    (:takings, "w\r"),
    (:week_over, to_the_last_screen),
  ]
}

// Runs the check in each of those scenes, once with an offer taken and once without.
fn in_every_scene(except: [Scene], check: fn(Player)) {
  var player = at_the_welcome(21)
  for (scene, keys) in tour(each("x", "1\r")) {
    player.press(keys)
    expect player.app.game.scene == scene
    if not except.has(scene) { check(player) }
  }

  expect player.shows("The week is over")
}

fn expect_ignored(player: Player, key: Str) {
  var twin = player.twin()
  twin.press(key)
  expect twin.app.game == player.app.game and twin.screen == player.screen
}

test "R does nothing on any other screen" {
  in_every_scene(except: [:takings], player => expect_ignored(player, "r"))
}

test "a paused clock says so, and doesn't offer the crate" {
  var player = in_the_hall(21)
  player.press("\r")
  player.press(each("p", "q", "\x1b"))
  player.press(" ")
  expect player.shows("Paused at £50") and not player.shows("SPACE buys")
  expect player.number_after("Purse       £") == 121
  player.press("p")
  expect player.shows("SPACE buys at £50") and not player.shows("Paused at")
}

test "the digits and X do nothing on any other screen" {
  in_every_scene(except: [:offers], player => {
    for key in ["1", "2", "3", "4", "x", "X"] { expect_ignored(player, key) }
  })
}

test "the shop's page shows a filled order's pay, and each change of heart" {
  var player = at_the_offers(21)
  player.press("123\rs\r\r")
  while not player.shows("SPACE buys") { player.beat() }
  player.press(" ")
  player.sit_out_the_rest()
  player.press("\r\r")
  expect player.screen.lines()
    .any(row => row.contains("4/4 kg crab, filled") and row.contains("+£41"))
  expect player.rows_from("Grand Hotel  ♥♡♡♡♡").contains("3 → 1, missed")
  expect player.rows_from("Salt & Rye   ♥♥♥♥♡").contains("3 → 4, filled")
  expect player.shows("Chez Odile   ♥♥♥♡♡") and player.shows("The Net Loft ♥♥♥♡♡")
  expect player.screen.count("→") == 2
}

test "a missed order costs its hearts once, however often the recap is read" {
  var player = at_the_offers(21)
  player.press("2\r")
  player.sit_out_until_offers()
  player.press("x")
  player.sit_out_the_rest()
  player.press("\r\r")
  for _ in 0..=3 {
    expect player.rows_from("Salt & Rye   ♥♡♡♡♡").contains("3 → 1, missed")
    player.press("r\r")
  }

  player.press("\r\r")
  expect player.shows("Wednesday's offers") and player.shows("2 Salt & Rye   ♥♡♡♡♡  Offer")
}

// The lines of the shop's page down to the purse, with single spaces.
fn Player.accounts(self) -> List<Text> {
  rows = left_rows(@screen)
  total_at = rows.find_where(row => row.starts_with("Your purse")) else panic("{@screen}")
  rows[..=total_at].filter(row => row.contains("£"))
}

// Whether the last of those lines shows this gain, and the others add up to it.
fn Player.accounts_add_up_to(self, gain: Int) -> Bool {
  amounts = @accounts().filter_map(row => (try row.words().last()).replace("£", "").to_int())
  amounts.last() == gain and amounts[..amounts.size - 1].sum() == gain
}

test "a missed order's bonus is kept back from the takings, and counts in the standings" {
  var player = at_the_offers(21), hall = at_the_offers(21)
  hall.press("14\r")
  expect hall.shows("Worth £66 to you")

  player.buy_lots("14\r", [(1, 50)])
  expect player.app.game.week.auction.lots().map(lot => Int(lot.price))
    == [50, 57, 33, 46, 64, 77, 10, 40, 52, 36]
  expect player.accounts() == [
    "Grand Hotel 0/2 kg turbot, missed +£0",
    "The Net Loft 6/6 kg cod, filled +£62",
    "Counter 1 kg +£4",
    "Forfeits -£7",
    "Paid at the auction -£50",
    "Your purse is now £130 +£9",
  ]
  expect player.shows("3. Inês       +£14") and player.shows("4. You         +£9")
  expect player.shows("Grand Hotel  ♥♡♡♡♡")
}

test "an offer that was left has no forfeit, and the rivals take no notice of one" {
  var player = at_the_offers(21), forfeiter = at_the_offers(21)
  player.buy_lots("4\r", [(1, 50)])
  expect not player.shows("Forfeits") and player.number_after("Your purse is now £") == 137

  forfeiter.buy_lots("14\r", [(1, 50)])
  expect forfeiter.app.game.week.auction == player.app.game.week.auction
}

test "the forfeits for two missed orders share a line" {
  var player = at_the_offers(21)
  player.buy_lots("14\r", [(3, 43)])
  expect player.accounts() == [
    "Grand Hotel 0/2 kg turbot, missed +£0",
    "The Net Loft 0/6 kg cod, missed +£0",
    "Counter 3 kg +£18",
    "Forfeits -£15",
    "Paid at the auction -£43",
    "Your purse is now £81 -£40",
  ]
}

test "a forfeit waits for the due day, and is paid once, however often the recap is read" {
  var player = at_the_offers(21)
  player.buy_lots("34\r", [(1, 50)])
  expect player.shows("0/8 kg plaice, open") and not player.shows("Forfeits")
  expect player.number_after("Your purse is now £") == 137

  player.press("\r\r")
  player.buy_lots("x", [(1, 81)])
  for _ in 0..=3 {
    expect player.accounts() == [
      "Chez Odile 0/8 kg plaice, missed +£0",
      "Counter 4 kg +£12",
      "Forfeits -£6",
      "Paid at the auction -£81",
      "Your purse is now £62 -£75",
    ]
    player.press("r\r")
  }

  // Wednesday needs takings, or there'd be nothing to keep a second forfeit from.
  player.press("\r\rx")
  player.play_until(:takings, :by_worth(120))
  expect player.shows("Wednesday in your shop") and not player.shows("Forfeits")
  week = player.app.game.week
  takings = week.takings?.pounds() else panic("the morning has closed")
  expect takings > 0 and week.shop.purse == 62 - week.spent() + takings
}

test "the shop's page accounts for every pound, in any week" (seed: Seed, percent: Boldness) {
  set_time_limit(120s)
  var player = at_the_offers(seed)
  for _ in Day.all {
    purse = player.app.game.week.shop.purse
    player.play_until(:takings, :by_worth(percent))
    gain = player.app.game.week.shop.purse - purse
    expect player.accounts_add_up_to(gain)
    expect player.number_after("Your purse is now £") == purse + gain
    expect not player.accounts().has("Forfeits -£0")
    debt = player.app.game.week.shop.debt
    expect player.number_after("Still owed £") == if debt > 0 { debt } else { none }
    player.press("\r")
  }
}

test "forfeits that no takings cover stay owed, and count against the profit to the end" {
  var player = at_the_offers(21)
  player.press("14\r")
  player.sit_out_the_rest()
  player.press("\r\r")
  expect player.shows("5. You        -£15") and player.shows("4. Morag      -£13")
  expect player.screen.count("3 → 1, missed") == 2 and not player.shows("Forfeits")
  expect player.accounts().last() == "Your purse is now £121 +£0"
  expect player.number_after("Still owed £") == 15

  player.sit_out_the_week()
  expect player.shows("leave with £121.") and player.number_after("Still owed £") == 15
  expect player.shows("You finish behind") and player.shows("5. You            -£15")
}

test "a crate that would make £4 leaves the player £4 better off, even with orders missed" {
  var player = at_the_offers(21)
  player.buy_lots("14\r", [(10, 50)])
  expect player.accounts().has("Forfeits -£15") and not player.shows("Still owed")
  expect player.number_after("Your purse is now £") == 80

  player.sit_out_the_week()
  expect player.shows("leave with £110.") and not player.shows("Still owed")
  expect player.shows("5. You            -£11")
}

test "what one day's takings can't cover is kept back from the next day's" {
  var player = at_the_offers(21)
  player.buy_lots("14\r", [(7, 20)])
  for _ in 0..=3 {
    expect player.accounts()[2..] == [
      "Counter 4 kg +£12",
      "Forfeits -£12",
      "Paid at the auction -£20",
      "Your purse is now £101 -£20",
    ]
    expect player.number_after("Still owed £") == 3 and player.shows("You        -£23")
    player.press("r\r")
  }

  player.press("\r\r")
  player.buy_lots("x", [(1, 81)])
  expect player.accounts() == [
    "Counter 4 kg +£12",
    "Forfeits -£3",
    "Paid at the auction -£81",
    "Your purse is now £29 -£72",
  ]
  expect player.shows("You        -£92") and not player.shows("Still owed")
}

fn Player.is_warned(self) -> Bool { @shows("Q again to quit, and lose this week") }

test "the first Q of a pause only warns, even after P or Esc, and the second quits" {
  var player = in_the_hall(3)

  // Alt-Q arrives as Esc and Q.
  player.press(each("\x1bq", "pq", "qpq"))
  expect not player.session.has_quit()
  expect player.shows("PAUSED") and player.is_warned()
  player.press("q")
  expect player.session.has_quit()
}

test "Q warns in a window that's too small too, and the game is still paused once it's enlarged" {
  var player = in_the_hall(21)
  player.press("\r")
  player.session.resize((79, 24))
  player.press("q")
  expect not player.session.has_quit() and player.is_warned()
  if each(true, false) {
    player.press("q")
    expect player.session.has_quit()
  } else {
    player.session.resize((80, 24))
    player.wait(1m)
    expect player.shows("Lot 1 of 10") and player.shows("Paused at £50")
    player.press("p")
    expect player.shows("SPACE buys at £50") and not player.is_warned()
  }
}

type Move = q | alt_q | p | enter | resize

// Drawn moves seldom get as far as a second Q, so this tries every run of four.
test "just the second Q of a pause quits, and the warning shows from the first" {
  set_time_limit(120s)
  var player = at_the_offers(21), is_small = false, has_had_q = false
  for _ in 0..4 {
    move = each(Move.all)
    if move == :resize {
      is_small = not is_small
      player.session.resize((if is_small { 79 } else { 80 }, 24))
    }

    player.press(match move {
      :q => "q"
      :alt_q => "\x1bQ"
      :p => "p"
      :enter => "\r"
      :resize => ""
    })

    if move is :alt_q | :p { has_had_q = false }
    expect player.session.has_quit() == (move == :q and has_had_q)
    if player.session.has_quit() { return }
    if move is :q | :alt_q { has_had_q = true }
    expect player.is_warned() == has_had_q
    if has_had_q { expect player.app.game.is_paused }
  }
}

test "no keystroke but Ctrl-C loses a week, in any scene, paused or not, at any size" {
  set_time_limit(120s)
  pause = each("", "p")
  size = each((80, 24), (79, 24))
  in_every_scene(except: [:welcome, :week_over], visitor => {
    var start = visitor.twin()
    start.press(pause)
    for byte in 0..128 {
      if byte == 3 { continue }
      for alt in ["", "\x1b"] {
        var player = start.twin(size)
        player.press("{alt}{Char(u8(byte))}")
        expect not player.session.has_quit() and player.app.game.scene != :welcome
      }
    }
  })
}

test "the briefing shows its whole tip with eleven crates on ice" {
  var player = at_the_offers(33)
  player.buy_lots(take_all, [(4, 51), (9, 31), (10, 49)])
  player.press("\r\r")
  player.buy_lots(take_all, [(2, 30), (4, 37), (7, 56), (9, 85)])
  player.press("\r\r")
  player.buy_lots(take_all, [(2, 73), (5, 35), (6, 77), (8, 30), (10, 40)])
  player.press("\r\r")
  player.buy_lots("x", [(1, 24), (2, 129), (4, 56), (5, 87), (7, 54), (8, 84), (10, 46)])
  player.press("\r")
  expect player.shows("Friday morning") and player.shows("On ice      79 kg")
  expect left_panel(player.screen).ends_with(
    "On your ice Mackerel 54 kg bright, 4 kg fair Plaice 4 kg fair, 12 kg tired Crab 1 kg tired "
      + "Turbot 3 kg bright, 1 kg fair "
      + "Fish on Friday: the crates are heavy and the orders are large."
  )
}

test "the shop's page shows all the fish that's left after a week of hoarding" {
  var player = at_the_offers(63)
  mornings: List<List<(Int, Int)>> = [
    [(2, 66), (5, 41), (6, 38)],
    [(3, 72), (5, 53), (7, 59)],
    [(2, 65), (4, 52), (6, 104), (7, 28)],
    [(1, 83), (2, 96), (3, 65), (5, 61), (9, 48), (10, 76)],
    [(1, 91), (4, 93), (5, 115), (8, 66), (9, 50)],
    [(4, 77), (5, 81), (6, 63), (9, 87), (10, 87)],
    [(2, 112), (4, 167), (6, 127), (7, 36), (9, 46), (10, 36)],
  ]
  for day, lots in mornings {
    if day > 0 { player.press("\r\r") }
    player.buy_lots(take_all, lots)
  }

  expect player.accounts().size == 3 + 4 and player.accounts().has("Forfeits -£22")
  expect player.number_after("Your purse is now £") == 440
  expect not player.shows("…")
  expect left_panel(player.screen).ends_with(
    "Spoiled overnight 14 kg tired mackerel, 34 kg tired plaice, 24 kg tired crab "
      + "Left for the gulls Mackerel 5 kg bright, 20 kg fair, 64 kg tired "
      + "Cod 12 kg fair, 10 kg tired Crab 10 kg bright, 19 kg fair"
  )
}

type Columns = Int where 80 <= it <= 100
type Rows = Int where 24 <= it <= 36

test "nothing is cut off for a player who hoards, at any size that shows the hall" (
  seed: Seed,
  percent: Boldness,
  size: (Columns, Rows),
) {
  set_time_limit(120s)
  var player = at_the_offers(seed, (size.0, size.1))
  for day in Day.all {
    next: Scene = if day == :sunday { :week_over } else { :briefing }
    for scene in [Scene.offers, :bidding, :sold, :recap(0), :takings, next] {
      player.play_until(scene, :by_market(percent))
      expect not player.shows("…")
    }
  }
}

test "the briefing gives the counter's limits, under the time and the weather" {
  var player = at_the_welcome(21)
  player.press("\r")
  expect player.shows("Monday 5:00 am · Flat calm")
  expect player.shows("Mackerel  Plaice    Cod       Crab      Turbot")
  expect player.shows("6 kg      4 kg      5 kg      3 kg      2 kg")
}

test "each lot takes five minutes by the header, and only the last has nothing to come" {
  var player = at_the_offers(21)
  player.press("x")
  for minutes in ["00", "05", "10", "15", "20", "25", "30", "35", "40", "45"] {
    expect player.shows("Monday 5:{minutes} am")
    expect player.shows("That's the last.") == (minutes == "45")
    player.press("s\r")
  }
}

test "the last screen's verdict turns on a single pound, as the clock said it would" {
  (price, forecast, purse, words) = each(
    (54, "You'd make £0 ", 121, "You finish just where you began."),
    (55, "You'd lose £1 ", 120, "You finish behind. The gulls, at least, ate well."),
    (53, "You'd make £1 ", 122, "You finish ahead, but the old hands did better."),
  )
  var player = at_the_offers(21)
  player.press("x")
  player.wait_for_price(10, price)
  expect player.shows("Lot 10 of 10") and player.shows(forecast)
  player.press(" ")
  player.sit_out_the_week()
  expect player.number_after("leave with £") == purse and player.shows(words)
}
