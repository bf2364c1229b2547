// The quiet screens around the auction: the morning's news, the day's trade and the week's result.
import extra/term_ui as ui
import extra/tui { Run }
import ./calendar { Day }
import ./dealings { Hearts }
import ./faces
import ./fish { Crate, Freshness, Species }
import ./hall
import ./look { line, run }
import ./persona { Persona }
import ./quay
import ./restaurants { Regular, regulars }
import ./shop { Delivery, Takings, counter_limit, total_kg }
import ./week { Week }

pub fn welcome(week: Week) {
  ui.canvas((edit frame) => quay.draw(edit frame, 45))
  ui.label("")
  ui.label("D A W N   F I S H   A U C T I O N", style: look.notice, align: :center)
  ui.row(height: :fit, padding: (0, 1), () => {
    ui.spacer()
    ui.column(width: :fixed(72), () => {
      ui.text(
        "You have £{week.shop.purse}, a shop on Gannet Quay and a week to make it pay. Each "
          + "crate's price falls until someone bids, and SPACE buys it. Jump too soon and you "
          + "overpay. Wait too long and it's gone. Restaurants pay best, your counter sells a "
          + "few kilos a day, and the rest spoils."
      )
      ui.label("")
      for who in Persona.all {
        line([run("  "), look.buyer_name(:rival(who)), run(" {faces.character(who).gossip}")])
      }

      ui.label("")
      ui.label("They can't see your purse. But they count what you spend, and guess.")
    })

    ui.spacer()
  })
}

pub fn briefing(week: Week) {
  ui.row(height: :fill, () => {
    page("{week.day().title} morning", () => {
      ui.styled_text([run("{week.weather.title}. ", look.strong), run(week.weather.report)])
      heading("Your counter can sell this much today")
      ui.label(Species.all.map(species => species.title.pad_end(10)).join("").trim_end())
      limits = Species.all.map(species => "{counter_limit(species, week.day())} kg".pad_end(10))
      ui.label(limits.join("").trim_end())
      heading("On your ice")
      ui.text(ice_list(week.shop.stock))
      ui.spacer()
      ui.text(advice(week.day()), style: look.quiet)
    })

    ui.panel("Today's catch", width: :fixed(24), padding: (0, 1), border_style: look.frame, () => {
      for crate in week.auction.crates_left() { line(hall.crate_row(week.shop, crate)) }

      ui.spacer()
      line([run("★ ", look.notice), run("suits an order", look.quiet)])
      ui.label("● a day that it keeps", style: look.quiet)
    })
  })

  hall.shop_row(week)
}

table advice(day: Day) -> Str {
  :monday    => "An order's dots are the least freshness that it takes. Fill all of it to earn the bonus."
  :tuesday   => "Watch their faces. A rival who leans in is running short, and will jump early."
  :wednesday => "When they guess that your purse is thin, they wait. They may be wrong."
  :thursday  => "A rival who has paid out a lot may have nothing left for the last crates."
  :friday    => "Fish on Friday: the crates are heavy and the orders are large."
  :saturday  => "Prime fish that's left over can fill tomorrow's orders."
  :sunday    => "It's the last day. Whatever you don't sell is worthless."
}

pub fn shop_page(week: Week) {
  takings = week.takings else panic("the takings are shown after the morning has closed")
  ui.row(height: :fill, () => {
    page("{week.day().title} in your shop", () => accounts(week, takings))
    ui.column(width: :fixed(24), () => {
      ui.panel("Profit so far", padding: (2, 1), border_style: look.frame, () => {
        standings(week)
        debt_row(week)
      })

      ui.panel("Hearts", height: :fill, padding: (2, 1), border_style: look.frame, () => {
        for who in regulars {
          hearts_row(week, who)
          line([change_of_heart(week.hearts_at_dawn(who), week.hearts(who))])
        }
      })
    })
  })
}

fn hearts_row(week: Week, who: Regular) {
  line([run(who.title.pad_end(13)), look.hearts(week.hearts(who))])
}

fn change_of_heart(before: Hearts, after: Hearts) -> Run {
  if after == before { return run("") }
  news = if after == 0 { "and leaves" } else if after > before { "filled" } else { "missed" }
  run(" {before} → {after}, {news}", look.gain_style(after - before))
}

fn accounts(week: Week, takings: Takings) {
  for delivery in takings.deliveries {
    entry(delivery_runs(week, delivery), look.signed_pounds(delivery.pounds))
  }

  counter = run("Counter      {total_kg(takings.counter)} kg")
  entry([counter], look.signed_pounds(takings.counter_pounds()))
  if week.kept_back > 0 { entry([run("Forfeits", look.bad)], "-£{week.kept_back}") }
  entry([run("Paid at the auction")], "-£{week.spent()}")
  ui.separator()
  gain = takings.pounds() - week.kept_back - week.spent()
  ui.row(() => {
    ui.label("Your purse is now £{week.shop.purse}", style: look.strong, width: :fill)
    ui.label(look.signed_pounds(gain), style: look.gain_style(gain))
  })

  heading("Spoiled overnight")
  ui.text(
    spoiled_list(takings.spoiled),
    style: if takings.spoiled.is_empty() { look.plain } else { look.bad },
  )
  heading(if week.day().next() is none { "Left for the gulls" } else { "Kept on ice" })
  ui.text(ice_list(week.shop.stock))
}

fn delivery_runs(week: Week, delivery: Delivery) -> List<Run> {
  order = delivery.order
  status = if delivery.is_complete() {
    run("filled", look.good)
  } else if delivery.is_missed(week.day()) {
    run("missed", look.bad)
  } else {
    run("open", look.notice)
  }

  [
    run("{order.restaurant.title.pad_end(13)}{delivery.kg}/{order.kg} kg {order.species.name}, "),
    status,
  ]
}

pub fn result(week: Week) {
  ui.canvas(height: :percent(30), (edit frame) => quay.draw(edit frame, 100))
  page("The week is over", () => {
    ui.spacer()
    ui.label(verdict(week), style: look.notice, align: :center)
    purses = "You came with £{week.shop.opening_purse}, and leave with £{week.shop.purse}."
    ui.label(purses, align: :center)
    debt_row(week)
    ui.row(height: :fit, padding: (0, 1), () => {
      ui.spacer()
      ui.column(width: :fixed(22), () => standings(week))
      ui.column(width: :fixed(28), padding: (5, 0), () => {
        for who in regulars { hearts_row(week, who) }
      })

      ui.spacer()
    })

    ui.label("To play this week again, use --seed {week.seed}", style: look.quiet, align: :center)
    ui.spacer()
  })
}

fn verdict(week: Week) -> Str {
  ranking = week.standings()
  if week.shop.profit() < 0 { return "You finish behind. The gulls, at least, ate well." }
  if week.shop.profit() == 0 { return "You finish just where you began." }
  if ranking[0].buyer == :player { return "You finish ahead of them all. The quay is yours!" }
  if ranking[1].buyer == :player { return "You finish ahead, with just one rival to catch." }
  "You finish ahead, but the old hands did better."
}

fn standings(week: Week) {
  for place, standing in week.standings() {
    entry(
      [run("{place + 1}. "), look.buyer_name(standing.buyer)],
      look.signed_pounds(standing.profit),
    )
  }
}

fn debt_row(week: Week) {
  debt = week.shop.debt
  if debt > 0 {
    ui.label("Still owed £{debt}", style: look.bad, align: :center)
  }
}

// Adds together the fish of each species and freshness, so that a list has a limit to its length.
fn totals(crates: [Crate]) -> List<Crate> {
  Species.all.flat_map(species => Freshness.all.reversed().filter_map(freshness => {
    kg = total_kg(crates.filter(crate => crate.species == species and crate.freshness == freshness))
    if kg > 0 { Crate { species, kg, freshness } } else { none }
  }))
}

// A row for each species that's on ice.
fn ice_list(stock: [Crate]) -> Text {
  if stock.is_empty() { return "Nothing" }
  var rows = List<Text>()
  for kind in totals(stock).chunks_by(total => total.species) {
    amounts = kind.map(total => "{total.kg} kg {total.freshness.name}")
    rows.push(kind[0].species.title.pad_end(9) + amounts.join(", "))
  }

  rows.join("\n")
}

// Only tired fish spoils, so this takes two rows at most.
fn spoiled_list(spoiled: [Crate]) -> Text {
  if spoiled.is_empty() { return "Nothing" }
  totals(spoiled)
    .map(total => "{total.kg} kg {total.freshness.name} {total.species.name}")
    .join(", ")
}

// Only the top is padded, since a page needs its last row when the ice is full.
fn page(title: Str, children: fn()) {
  ui.panel(title, width: :fill, height: :fill, padding: (2, 0), border_style: look.frame, () => {
    ui.label("")
    children()
  })
}

fn heading(text: Str) {
  ui.label("")
  ui.label(text, style: look.strong)
}

fn entry(take runs: List<Run>, amount: Str) {
  ui.row(() => {
    ui.styled_text(runs, wraps: false, width: :fill)
    ui.label(amount)
  })
}
