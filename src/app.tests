// A step without an input is a bid. Steps share a frame until one of them says that it's drawn.
data Step { input: Input?, is_drawn_first: Bool }

test "no mashing of keys breaks a morning, or pays a price that wasn't drawn" (
  seed: Seed,
  steps: List<Step>,
) {
  var app = App.new(seed), now = 1s
  var drawn = copy app.game

  // Repeating the steps carries them on through the week.
  for _ in 0..20 {
    for step in steps.first_items(40) {
      if step.is_drawn_first { (drawn, now) = (app.game, now + 1s) }
      before = app.game.week.shop
      if step.input is some(input) {
        app.handle(input, now)
      } else {
        app.bid(now)
        if app.game.week.shop != before {
          expect drawn.is_taking_bids()
          expect app.game.week.shop.purse == drawn.week.shop.purse - drawn.week.auction.lot.price
        }
      }

      expect (app.game.scene == :sold)
        == (not app.game.week.auction.lot.is_open() and app.game.week.takings is none)
    }
  }
}

test "a bid overrides a pass or a pause that hasn't been drawn yet" {
  var app = App.new(3)
  for input in [Input.proceed, :proceed, :decline, :proceed] { app.handle(input, 1s) }
  app.handle(each(Input.pass, :pause), 2s)
  was_drawn = each(true, false)
  app.bid(if was_drawn { 3s } else { 2s })
  expect app.game.week.shop.profit() == if was_drawn { 0 } else { -64 }
  expect was_drawn or not app.game.is_paused()
}
