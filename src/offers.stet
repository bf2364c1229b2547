// The page where the player chooses which of the restaurants' offers to take.
import extra/term_ui as ui
import extra/tui { Run }
import ./game { Game }
import ./harbor { max_open_orders }
import ./look { line, run }
import ./restaurants { Regular, digit_of, regulars }
import ./shop { Order }
import ./week { Week }

const help = """
  A filled order gains a heart, up to 5. One that's short when due loses two and
  forfeits its whole bonus: that's off your profit at once, and stays owed until
  takings cover it. Each heart adds 5% to a bonus. At 0, they go for the week.
  Hearts aren't money, and don't count in "Worth to you" or the standings.
  """

pub fn show(game: Game) {
  ui.row(height: :fill, () => {
    restaurants_panel(game.week)
    catch_panel(game.week)
  })

  ui.label(" {status(game)}", style: if game.refused_mark is none { look.notice } else { look.bad })
  ui.column(padding: (1, 0), () => ui.text(help, style: look.quiet))
}

fn restaurants_panel(week: Week) {
  title = "{week.day().title}'s offers · Your purse £{week.shop.purse}"
  ui.panel(title, width: :fill, padding: (1, 0), border_style: look.frame, () => {
    for who in regulars {
      if Int(who) > 0 { ui.label("") }
      ui.column(height: :fixed(3), () => restaurant_rows(week, who))
    }
  })
}

fn restaurant_rows(week: Week, who: Regular) {
  if week.offers.first_where(offer => offer.order.restaurant == who) is some(offer) {
    (box, state) = if offer.is_marked {
      ("[✓]", run("Marked", look.good))
    } else {
      ("[ ]", run("Offer"))
    }

    warning = if week.is_hopeless(offer.order) { "  Can't be filled" } else { "" }
    line(heading(week, who, box) + [state, run(warning, look.bad)])
    terms_rows(week, offer.order)
  } else if week.shop.orders.first_where(order => order.restaurant == who) is some(order) {
    line(heading(week, who) + [run("Open order", look.good)])
    terms_rows(week, order)
  } else {
    line(heading(week, who) + [run("Has left you", look.bad)])
  }
}

fn heading(week: Week, who: Regular, box: Str = "   ") -> List<Run> {
  [
    run("{box} ", look.good),
    run("{digit_of(who)} {who.title.pad_end(13)}", look.strong),
    look.hearts(week.hearts(who)),
    run("  "),
  ]
}

fn terms_rows(week: Week, order: Order) {
  line([
    run("    {order.kg} kg {order.species.name} "),
    look.pips(order.freshness),
    run(" £{order.pounds_per_kg}/kg +£{order.bonus} bonus, "),
    look.deadline(order.due, week.day()),
  ])

  var numbers = List<Text>()
  for at, crate in week.auction.crates_left() {
    if order.accepts(crate) { numbers.push("{at + 1}") }
  }

  lots = match numbers {
    [] => "no lot today"
    [number] => "lot {number}"
    else => "lots {numbers.join(", ")}"
  }

  ui.label("    Suitable: {week.shop.kg_for(order)} kg on ice, {lots}")
}

fn catch_panel(week: Week) {
  ui.panel("Today's catch", width: :fixed(24), border_style: look.frame, () => {
    ui.label("")
    for at, crate in week.auction.crates_left() {
      is_wanted = week.offers.any(offer => offer.order.accepts(crate))
      line([
        run("{at + 1} ".pad_start(3), look.quiet),
        run(look.crate_columns(crate), if is_wanted { look.strong } else { look.plain }),
        look.pips(crate.freshness),
      ])
    }

    ui.spacer()
    ui.text("An offer's dots are the least freshness that it takes.", style: look.quiet)
  })
}

// What Enter would do, or why a mark was refused.
fn status(game: Game) -> Text {
  week = game.week
  if not week.can_take_an_offer() { return "You can't take an offer: {obstacle(week)}." }
  if game.refused_mark is some(who) {
    return "Can't mark {who.title}: that would make more than {max_open_orders} orders."
  }

  if game.is_waiting_for_mark() { return "Enter does nothing until you mark an offer." }
  "{week.marked_count()} marked. Once you take an offer, you can't give it back."
}

fn obstacle(week: Week) -> Text {
  if week.shop.orders.size == max_open_orders {
    "you already have {max_open_orders} orders, which is the most"
  } else if week.shop.orders.is_empty() {
    "all four restaurants have left you"
  } else {
    "each restaurant has an open order or has left you"
  }
}
