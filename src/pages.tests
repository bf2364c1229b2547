import ./fish { Freshness }
import ./harbor { Weather }
import ./screen { draw_page, left_panel }
import ./shop { Order }
import ./week { after_trade, fresh, morning_after, small_order }

fn between(text: Str, start: Str, end: Str) -> Text {
  rest = text.cut_text(start).1 else panic("no {start} in {text}")
  rest.cut_text(end).0.trim()
}

// The list has each species and freshness once, with all its kilos, and nothing else. A species is
// named either at the start of its row, with a capital, or after its amount.
fn expect_lists(list: Str, crates: [Crate]) {
  var held = Map<(Text, Text), Int>(), shown = Map<(Text, Text), Int>(), row: Text? = none
  for crate in crates {
    held.get_or_insert((crate.species.name, crate.freshness.name), 0) += crate.kg
  }

  words = list.replace(",", "").words().map(word => "{word}")
  for at, word in words {
    if Species.all.any(species => species.title == word) { row = word.lower_ascii() }
    kg = word.to_int() else continue
    key = (row else words[at + 3], words[at + 2])
    expect words[at + 1] == "kg" and not shown.has(key)
    shown[key] = kg
  }

  expect shown == held and (list == "Nothing") == crates.is_empty()
}

// The longest accounts that a day can have: three orders, and a forfeit that's too large to cover.
fn busy_day(day: Day, stock: [Crate]) -> Week {
  cod = small_order("Chez Odile", :cod, 9999, day)
  orders = [
    small_order("Grand Hotel", :turbot, 5, day),
    Order { ..cod, kg: 9999, freshness: :prime, pounds_per_kg: 1 },
    small_order("The Net Loft", :mackerel, 5, day),
  ]
  after_trade(day, orders, stock)
}

fn expect_whole_shop_page(week: Week) {
  screen = draw_page(:shop(week)).text()
  expect not screen.contains("…") and screen.contains("Still owed £{week.shop.debt}")
  kept = if week.day() == :sunday { "Left for the gulls" } else { "Kept on ice" }
  spoiled = week.takings?.spoiled else panic("the morning has closed")
  expect_lists(between(left_panel(screen), "Spoiled overnight", kept), spoiled)
  expect_lists(between(left_panel(screen), kept, "│"), week.shop.stock)
}

fn expect_whole_briefing(week: Week) {
  screen = draw_page(:briefing(week)).text()
  (words, tip) = (left_panel(screen), advice(week.day()))
  expect not screen.contains("…")
  expect words.contains(week.weather.report) and words.ends_with(tip)
  expect_lists(between(words, "On your ice", tip), week.shop.stock)
}

type LandedCrate = Crate where 1 <= it.kg <= 33

test "both pages show every kilo and all their words, whatever is on ice" (
  day: Day,
  weather: Weather,
  stock: List<LandedCrate>,
) {
  // Four mornings' catch is the most that a shop could hold.
  week = busy_day(day, stock.first_items(40).map(crate => Crate { ..crate }))
  expect_whole_shop_page(week)
  if day != :sunday { expect_whole_briefing(morning_after(week, weather)) }
}

test "both pages fit more of every species and freshness than the harbor could land" {
  stock = Species.all.flat_map(species => Freshness.all.flat_map(freshness => {
    List.filled(30, Crate { species, kg: 33, freshness })
  }))

  week = busy_day(each(Day.all), stock)
  expect week.kept_back > 0 and week.shop.debt > 0
  expect_whole_shop_page(week)
  if week.day() != :sunday {
    for weather in Weather.all { expect_whole_briefing(morning_after(week, weather)) }
  }
}

test "the last screen counts Sunday's forfeit" {
  week = after_trade(:sunday, [small_order("Salt & Rye", :crab, 5, :sunday)], [fresh(:crab, 3)])
  screen = draw_page(:last(week)).text()
  expect screen.contains("leave with £322.")
  place = week.auction.rivals.count(rival => rival.shop.profit() > 22) + 1
  expect screen.contains("{place}. You            +£22")
}

test "the last screen counts a forfeit that Sunday's takings can't cover" {
  week = after_trade(:sunday, [small_order("Salt & Rye", :crab, 5, :sunday)], [])
  screen = draw_page(:last(week)).text()
  expect screen.contains("leave with £300.") and screen.contains("Still owed £5 ")
  expect screen.contains("You finish behind") and screen.contains("You             -£5")
  expect not screen.contains("…")
}
