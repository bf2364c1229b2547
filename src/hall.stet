// The auction hall: the crate, the clock, the lots to come, the rivals and the player's own shop.
import extra/term_ui as ui
import extra/tui { Color, Frame, Style }
import ./calendar { Day }
import ./faces
import ./fish { Crate }
import ./fish_art
import ./game { Game }
import ./harbor
import ./look { line, run }
import ./pixels
import ./shop { Order, Shop, counter_limit, total_kg }
import ./week { Week }

pub fn show(game: Game) {
  ui.row(height: :fill, () => {
    crate_panel(game.week)
    clock_panel(game)
    lots_panel(game.week)
  })

  species_row(game.week)
  ui.row(
    height: :fit,
    () => for seat in 0..game.week.auction.rivals.size { rival_panel(game, seat) },
  )
  shop_row(game.week)
}

// What buying the crate on the clock would add to the player's shop.
fn appraisal(week: Week) -> shop.Outlook { week.shop.appraise(week.auction.lot.crate, week.day()) }

fn crate_panel(week: Week) {
  crate = week.auction.lot.crate
  title = "Lot {week.auction.earlier.size + 1} of {week.weather.lots}"
  ui.panel(title, width: :weighted(29), border_style: look.frame, () => {
    ui.label(
      "{crate.species.title.upper_ascii()}, {crate.kg} kg",
      style: look.strong,
      align: :center,
    )
    keeps = "{crate.freshness.title}, keeps {crate.freshness.days.with_noun("day", "days")}"
    line([look.pips(crate.freshness), run(" {keeps}")], :center)
    ui.canvas((edit frame) => fish_art.draw(edit frame, crate))
    ui.label("Market value £{crate.market_value()}", align: :center)
    if week.auction.lot.outcome == :won_by_player {
      ui.label("It's yours!", style: look.good, align: :center)
      ui.label("")
    } else {
      outlook = appraisal(week)
      ui.label("Worth £{outlook.pounds} to you", style: look.notice, align: :center)
      ui.label(prospects(crate, outlook), style: look.quiet, align: :center)
    }
  })
}

fn prospects(crate: Crate, outlook: shop.Outlook) -> Text {
  unsold_kg = crate.kg - outlook.order_kg - outlook.counter_kg
  match (outlook.order_kg > 0, unsold_kg > 0) {
    (true, true) => "{outlook.order_kg} kg ordered, {unsold_kg} kg wasted"
    (true, false) => "{outlook.order_kg} kg goes to your order"
    (false, true) => "{unsold_kg} kg would be wasted"
    (false, false) => "It all sells at the counter"
  }
}

fn clock_panel(game: Game) {
  week = game.week
  lot = week.auction.lot
  ui.panel("The clock", width: :weighted(27), border_style: look.frame, () => {
    ui.canvas((edit frame) => pixels.draw_number(edit frame, lot.price, price_color(game)))
    warning = week.last_chance().map(order => "Last chance: {order.restaurant.title}")
    ui.label(warning else "", style: look.bad, align: :center)
    ui.canvas(height: :fixed(1), (edit frame) => draw_gauge(edit frame, game))
    match lot.outcome {
      none => open_lot_caption(game)
      some(:withdrawn) => clock_caption([run("Withdrawn at £{lot.price}")], "No bids.")
      some(:won_by_player) => clock_caption([run("SOLD to you, £{lot.price}", look.good)], "")
      some(:won_by_rival(_)) => {
        name = look.buyer_name(week.auction.buyer(lot))
        clock_caption([run("SOLD to "), name, run(", £{lot.price}")], "")
      }
    }
  })
}

// While the clock runs, the price is green once the player can both pay it and gain by it.
fn price_color(game: Game) -> Color {
  week = game.week
  match week.auction.buyer(week.auction.lot) {
    some(:player) => :green
    some(:rival(who)) => look.color_of(who)
    none if game.scene != :bidding => :numbered(244)
    none if week.auction.lot.price > week.shop.purse => :red
    none => if week.auction.lot.price <= appraisal(week).pounds { :green } else { :yellow }
  }
}

// A bar that drains from the opening price to the reserve. Its green end is the prices that pay.
fn draw_gauge(edit frame: Frame, game: Game) {
  lot = game.week.auction.lot
  good_price = if game.scene == :sold {
    0
  } else {
    min(appraisal(game.week).pounds, game.week.shop.purse)
  }

  cells = frame.columns - 2
  for cell in 0..cells {
    price = lot.reserve + (lot.opening - lot.reserve) * (cell + 1) / cells
    style = if price <= good_price { look.good } else { Style { dim: price > lot.price } }
    frame.put(1 + cell, 0, if price <= lot.price { "━" } else { "·" }, style)
  }
}

// The two rows under the clock's gauge.
fn clock_caption(take headline: List<tui.Run>, remark: Str) {
  line(headline, :center)
  ui.label(remark, style: look.quiet, align: :center)
}

fn open_lot_caption(game: Game) {
  week = game.week
  price = week.auction.lot.price
  if game.scene == :showing {
    return clock_caption([run("Opening at £{price}")], "Get ready…")
  }

  if price > week.shop.purse {
    style = Style { ..look.bad, reverse: game.was_bid_refused }
    clock_caption([run("£{price} is over your purse", style)], "You have £{week.shop.purse}")
  } else {
    gain = appraisal(week).pounds - price
    headline = if game.is_paused() { "Paused at £{price}" } else { "SPACE buys at £{price}" }
    ui.label(headline, style: look.strong, align: :center)
    text = if gain < 0 { "You'd lose £{-gain}" } else { "You'd make £{gain}" }
    ui.label(text, style: look.gain_style(gain), align: :center)
  }
}

fn lots_panel(week: Week) {
  ui.panel("To come", width: :fixed(24), border_style: look.frame, () => {
    for crate in week.auction.to_come { line(crate_row(week.shop, crate)) }
    if week.auction.to_come.is_empty() { ui.label("  That's the last.", style: look.quiet) }
  })
}

// A star marks a crate that one of the player's orders needs.
pub fn crate_row(shop: Shop, crate: Crate) -> List<tui.Run> {
  is_needed = shop.orders.any(order => order.accepts(crate) and shop.shortfall(order) > 0)
  [
    run(if is_needed { "★ " } else { "  " }, look.notice),
    run(look.crate_columns(crate), if is_needed { look.strong } else { look.plain }),
    look.pips(crate.freshness),
  ]
}

// What the player would otherwise have to remember about the species on the clock.
fn species_row(week: Week) {
  species = week.auction.lot.crate.species
  held_kg = total_kg(week.shop.stock.filter(crate => crate.species == species))
  sale = if week.auction.last_sale(species) is some(lot) {
    "last sale {lot.crate.kg} kg {lot.crate.freshness.name}, £{lot.price}"
  } else {
    "no sale yet today"
  }

  line([
    run(" {species.title}: ", look.strong),
    run("{held_kg} kg on ice · counter limit {counter_limit(species, week.day())} kg · {sale}"),
  ])
}

fn rival_panel(game: Game, seat: Size) {
  auction = game.week.auction
  rival = auction.rivals[seat]
  has_won = auction.lot.outcome == :won_by_rival(seat)
  style = Style { color: look.color_of(rival.who), bold: has_won }
  crates = auction.lots().count(lot => lot.outcome == :won_by_rival(seat))
  character = faces.character(rival.who)
  mood = faces.mood(rival.who, auction.lot, seat)
  ui.panel(rival.who.title, width: :fill, border_style: style, () => {
    portrait_row(character.hat, style, run(character.trade, look.quiet))
    portrait_row(mood.face, style, run(crates.with_noun("crate", "crates")))
    portrait_row(character.coat, style, run("paid £{rival.spent}"))
    tell_style = match mood {
      :eager | :cross | :sly => look.notice
      :pleased => Style { ..style, reverse: true }
      else => look.quiet
    }

    ui.label(faces.caption(rival.who, mood), style: tell_style, align: :center)
  })
}

fn portrait_row(drawing: Str, style: Style, take note: tui.Run) {
  line([run(" {drawing}  ", style), run(note.text.pad_end(10), note.style)], :center)
}

// These have no borders, since the hall has no row to spare on the smallest screen.
pub fn shop_row(week: Week) {
  ui.row(height: :fixed(harbor.max_open_orders + 1), () => {
    ui.column(width: :fill, padding: (1, 0), () => {
      ui.label("Your orders", style: look.frame)
      for order in week.shop.orders { order_row(week.shop, order, week.day()) }
    })

    ui.column(width: :fixed(24), padding: (2, 0), () => {
      ui.label("Your shop", style: look.frame)
      line([run("Purse       "), run("£{week.shop.purse}", look.notice)])
      ui.label("They guess  £{week.auction.room.purse_guess}", style: look.quiet)
      ui.label("On ice      {total_kg(week.shop.stock)} kg")
    })
  })
}

fn order_row(shop: Shop, order: Order, today: Day) {
  held_kg = order.kg - shop.shortfall(order)
  style = if held_kg == order.kg { look.good } else { look.strong }
  line([
    run(order.restaurant.title.pad_end(13)),
    run("{order.species.title.pad_end(8)} {"{held_kg}/{order.kg}kg".pad_start(7)} ", style),
    look.pips(order.freshness),
    run("£{order.pounds_per_kg}/kg".pad_start(7) + " +£{order.bonus}".pad_end(7)),
    look.deadline(order.due, today),
  ])
}
