// A step without an input is a bid. Steps share a frame until one of them says that it's drawn.
data Step { input: Input?, is_drawn_first: Bool }

test "no mashing of keys breaks a morning, or pays a price that wasn't drawn" (
  seed: u32,
  steps: List<Step>,
) {
  var app = App.new(seed), now = 1s
  var drawn = copy app.game

  // Repeating the steps carries them on through the week.
  for _ in 0..20 {
    for step in steps.first_items(40) {
      if step.is_drawn_first { (drawn, now) = (app.game, now + 1s) }
      before = app.game.week.shop
      if step.input is some(input) {
        app.handle(input, now)
      } else {
        app.bid(now)
        if app.game.week.shop != before {
          expect drawn.is_taking_bids()
          expect app.game.week.shop.purse == drawn.week.shop.purse - drawn.week.auction.lot.price
        }
      }

      expect (app.game.scene == :sold)
        == (not app.game.week.auction.lot.is_open() and app.game.week.takings is none)
    }
  }
}
