import ./app { App }
import ./fish { Species }
import ./player { Key, Player, at_the_offers, in_the_hall }
import ./week { Seed }

const not_digits = ascii_set_where(byte => not byte.is_digit())

// Whether the screen has this price in large digits, at the size that an 80 by 24 terminal gives.
fn Player.shows_large(self, price: Size) -> Bool {
  var frame = tui.Frame.new((22, 5))
  pixels.draw_number(edit frame, price, :red)
  picture = frame.text()
  rows = @screen.lines()
  for top in 0..rows.size - 5 {
    if List.filled_by(5, at => rows[top + at].contains(picture.lines()[at])).all(found => found) {
      return true
    }
  }

  false
}

fn Player.press_space_for_a_minute(edit self) {
  for _ in 0..60 {
    @press(" ")
    @wait(1s)
  }
}

// What the hall shows.

test "the hall shows the crate, the lots to come, the rivals and the purse" {
  player = in_the_hall(3)
  week = player.app.game.week
  crate = week.auction.lot.crate
  expect player.shows("{crate.species.title.upper_ascii()}, {crate.kg} kg")
  expect player.shows(crate.freshness.title) and player.shows("£{week.shop.purse}")
  expect player.number_after("Market value £") == crate.market_value()
  expect week.auction.to_come.all(later => player.shows(look.crate_columns(later)))
  expect week.auction.rivals.all(rival => player.shows(rival.who.title))
  expect week.shop.orders.all(order => player.shows(order.restaurant.title))
}

test "the hall shows what each crate is worth to the player's shop" {
  var player = in_the_hall(3)
  while player.app.game.scene == :showing {
    week = player.app.game.week
    expect player.number_after("Worth £")
      == week.shop.appraise(week.auction.lot.crate, :monday).pounds
    player.press("s\r")
  }
}

test "a crate's worth comes with where its fish would go" {
  var player = at_the_offers(21), supplier = at_the_offers(21)
  player.press("x")
  expect player.shows("Worth £20 to you") and player.shows("2 kg would be wasted")
  player.press("s\r".repeat(5))
  expect player.shows("Worth £94 to you") and player.shows("It all sells at the counter")
  supplier.press("1\r" + "s\r".repeat(5))
  expect supplier.shows("Worth £127 to you") and supplier.shows("2 kg goes to your order")
}

test "the large digits always show the price that Space would pay" {
  var player = in_the_hall(3)
  player.press("\r")
  while player.app.game.scene == :bidding {
    price = player.app.game.week.auction.lot.price
    expect player.number_after("SPACE buys at £") == price
    expect player.shows_large(price) and not player.shows_large(price + 1)
    player.beat()
  }
}

test "the rivals' row shows what they've won and paid, and no other number" {
  var player = in_the_hall(each(3..6))
  while player.app.game.scene == :showing {
    player.press("s")
    auction = player.app.game.week.auction
    rows = player.screen.lines()
    top = rows.find_where(row => row.starts_with("╭") and row.contains("Morag"))
      else panic("{player.screen}")
    bottom = rows.find_where(row => row.contains("Your orders")) else panic("{player.screen}")
    panels = rows[top..bottom].join(" ").replace("£", " ").replace("│", " ")
    crates =
      List.filled_by(4, seat => auction.lots().count(lot => lot.outcome == :won_by_rival(seat)))
    expect panels.split_in(not_digits).filter_map(part => part.to_int())
      == crates + auction.rivals.map(rival => Int(rival.spent))
    expect player.number_after("They guess  £") == auction.room.purse_guess
    player.press("\r")
  }
}

test "the hall recalls the ice, the counter's limit and the last sale of the species on the clock" {
  var player = in_the_hall(21)
  player.press("\r")
  expect player.shows("Cod: 0 kg on ice · counter limit 5 kg · no sale yet today")
  player.press(" ")
  expect player.shows("Cod: 7 kg on ice · counter limit 5 kg · last sale 7 kg tired, £50")
  player.press("\r")
  expect player.shows("Crab: 0 kg on ice · counter limit 3 kg · no sale yet today")
  player.press("s\rs\r")
  expect player.shows("Lot 4 of 10") and player.shows("Prime, keeps 4 days")
  expect player.shows("Cod: 7 kg on ice · counter limit 5 kg · last sale 7 kg tired, £50")
}

test "the last sale is this morning's latest, and is never a crate that was withdrawn" {
  var player = in_the_hall(1), sales = Map<Species, Text>(), withdrawn = 0
  while player.app.game.scene != :week_over {
    if player.app.game.scene == :briefing { sales = Map() }
    if player.app.game.scene == :showing {
      week = player.app.game.week
      crate = week.auction.lot.crate
      limit = crate.species.counter_kg * week.day().trade_percent / 100
      expect player.shows("limit {limit} kg · {sales.get(crate.species) else "no sale yet"}")
      player.press("s")
      if player.shows("Withdrawn at") {
        withdrawn += 1
      } else {
        price = player.app.game.week.auction.lot.price
        sales[crate.species] = "last sale {crate.kg} kg {crate.freshness.name}, £{price}"
      }

      expect player.shows("limit {limit} kg · {sales.get(crate.species) else "no sale yet"}")
    }

    player.move_on()
  }

  expect withdrawn > 0
}

test "the last lot that suits today's order names its restaurant, until the hammer falls" {
  var player = in_the_hall(21)
  for _ in 1..9 {
    expect not player.shows("Last chance")
    player.press("s\r")
  }

  expect player.shows("TURBOT, 4 kg") and player.shows("Last chance: Grand Hotel")
  player.press("\r")
  expect player.app.game.scene == :bidding and player.shows("Last chance: Grand Hotel")
  player.press("s")
  expect not player.shows("Last chance")
}

test "the longest name fits beside its last chance" {
  var player = at_the_offers(21)
  player.press("4\r" + "s\r".repeat(7))
  expect player.shows("Lot 8 of 10") and player.shows("Last chance: The Net Loft")
}

// The clock and the bidding.

test "the clock starts by itself, and a lot that's left alone is sold, and followed at Enter" {
  var player = in_the_hall(3)
  player.beat()
  expect player.app.game.scene == :bidding
  while player.app.game.scene == :bidding { player.beat() }
  expect player.number_after(", £") == player.app.game.week.auction.lot.price
  player.press("\r")
  expect player.shows("Lot 2 of 10")
}

test "Space buys at the price on the screen, even if the next tick is already due" {
  // Count the beats that the first lot lasts if it's left alone.
  var idle = in_the_hall(3), beats = 0
  idle.press("\r")
  while idle.app.game.scene == :bidding {
    idle.beat()
    beats += 1
  }

  // On the last of them, a rival is about to take the crate.
  var player = in_the_hall(3)
  player.press("\r")
  for _ in 0..beats - each(1, 2, 5) { player.beat() }
  price = player.number_after("SPACE buys at £") else panic("{player.screen}")
  purse = player.app.game.week.shop.purse
  if each(true, false) { player.beat(" ") } else { player.press(" ") }
  expect player.number_after("SOLD to you, £") == price
  expect player.number_after("Purse       £") == purse - price
  expect player.app.game.week.auction.rivals.all(rival => rival.spent == 0)
}

// A move without a key lets a second pass.
test "the clock offers a price just when Space would pay it" (seed: Seed, moves: List<Key?>) {
  var player = in_the_hall(seed)
  player.press("\r")
  for move in moves.first_items(20) {
    if move is some(key) { player.press(key.bytes) } else { player.wait(1s) }
    var buyer = player.twin()
    buyer.press(" ")
    paid = player.app.game.week.shop.purse - buyer.app.game.week.shop.purse
    expect player.number_after("SPACE buys at £") == if paid > 0 { paid } else { none }
  }
}

test "a bid that comes after the hammer, or is typed ahead, buys nothing" {
  var player = in_the_hall(3)
  player.press("s")
  player.press(" ")
  expect player.shows("SOLD to") and not player.shows("SOLD to you")
  player.press("\r\r ")
  expect player.app.game.scene == :bidding and player.app.game.week.shop.profit() == 0
}

test "no key but Space spends anything" {
  typed = List.filled_by(94, at => "{Char(u8(33 + at))}")
  for key in typed + ["\r", "\t", "\x7f", "\x1b", "\x1b[A", "\x1b[B", "\x1b[C", "\x1b[D"] {
    var player = in_the_hall(3)
    player.press("\r")
    shop = player.app.game.week.shop
    player.press(key)
    expect player.app.game.week.shop == shop
  }
}

test "a bid beyond the purse is refused, and the clock runs on" {
  weeks = List.filled_by(50, seed => App.new(seed).game.week)
  seed = weeks.find_where(week => week.auction.lot.price > week.shop.purse + 1)
  var player = in_the_hall(seed else panic("no week opens with a crate that dear"))
  player.press("\r")
  player.beat(" ")
  lot = player.app.game.week.auction.lot
  expect player.app.game.was_bid_refused and lot.is_open() and lot.price == lot.opening - 1
  expect player.shows("over your purse")
}

test "a lot that a rival won stays until Enter, so a late Space buys nothing" {
  var player = in_the_hall(21)
  player.press("\r")
  player.wait(14s)
  player.press_space_for_a_minute()
  expect player.number_after("Purse       £") == 121 and player.shows("On ice      0 kg")
  expect player.shows("Lot 1 of 10") and player.shows("SOLD to Inês, £27")

  player.press("\r")
  expect player.shows("Lot 2 of 10") and player.shows("CRAB, 7 kg")
  player.wait(2999ms)
  expect player.shows("Opening at £126")
  player.wait(1ms)
  expect player.shows("£126 is over your purse") and player.app.game.scene == :bidding
}

test "a lot that the player won stays too, so more Spaces buy nothing more" {
  var player = in_the_hall(21)
  player.press("\r")
  player.press_space_for_a_minute()
  expect player.number_after("Purse       £") == 71 and player.shows("On ice      7 kg")
  expect player.shows("Lot 1 of 10") and player.shows("SOLD to you, £50")
}

test "every finished lot waits for Enter, whether it was sold or withdrawn" {
  var player = in_the_hall(1), withdrawn = 0
  while player.app.game.scene != :week_over {
    if player.app.game.scene == :showing {
      player.press("s")
      finished = player.screen
      player.wait(1m)
      player.press(" ")
      expect player.screen == finished and player.session.next_timeout() is none
      if player.shows("Withdrawn at") { withdrawn += 1 }
    }

    player.move_on()
  }

  expect withdrawn > 0
}
